// What carries over when a queue is given a new policy.
import spacing { Breach, Policy, Rule }
import ./helpers { a_and_b, drain, gaps, listed, push_all, queue_of, start }

test "a release carries over only for the tags that an old rule still counts" {
  var queue = queue_of(gaps(1h, "a b"), "a1 bc2")
  expect queue.next(start) == :item("a1") and queue.next(start + 1h) == :item("bc2")
  queue.set_policy(gaps(3h, "a b c"))
  push_all(edit queue, "b3 a4 c5")
  expect drain(edit queue, start + 1h) == "a4 c5 until:240m"
}

test "a soft rule carries a release over, until an item or a spacer takes it out of the window" {
  policy = Policy { rules: [Rule.at_most(1, :tag("a"), in_any: 3).soft()] }
  var queue = queue_of(policy, each("a1 a2", "a1 a2 3"))
  (calls, expected) = each((2, "until:60m"), (3, "a2"))
  for _ in 0..calls { _ = queue.next(start, :spacer) }
  queue.set_policy(gaps(1h, "a"))
  expect drain(edit queue) == expected
}

test "a release that one policy doesn't count is forgotten for good" {
  var queue = queue_of(gaps(1h, "a"), "a1 a2")
  expect drain(edit queue) == "a1 until:60m"
  queue.set_policy(Policy {})
  queue.set_policy(gaps(1h, "a"))
  expect drain(edit queue) == "a2"
}

test "the same rules in a new order still count a release, and are reported in that order" {
  rules: List<Rule> = [Rule.gap(1h, :tag("a")).soft(), Rule.gap(1h, :tag("b")).soft()]
  (for_a, for_b) = (Breach { rule: rules[0], tag: "a" }, Breach { rule: rules[1], tag: "b" })
  var queue = queue_of(Policy { rules }, "ab1 ab2 ab3")
  expect queue.next(start) == :item("ab1")
  expect queue.next(start) == :relaxed("ab2", [for_a, for_b])
  queue.set_policy(Policy { rules: rules.reversed() })
  expect queue.next(start) == :relaxed("ab3", [for_b, for_a])
  expect queue.next(start) == :empty
}

test "what carries over may already exceed a new rule" {
  var queue = queue_of(Policy { rules: [Rule.at_most(3, :tag("a"), in_any: 5)] }, "a1 a2 a3 a4")
  expect drain(edit queue) == "a1 a2 a3 blocked"
  queue.set_policy(Policy { rules: [Rule.at_most(1, :tag("a"), in_any: 3)] })
  expect drain(edit queue, start, :spacer) == "_ _ a4"
}

test "an item that's beyond a new slip limit isn't passed again" {
  var queue = queue_of(gaps(1h, "a"), "a1 a2 3 4 5 6")
  for name in ["a1", "3", "4", "5"] { expect queue.next(start) == :item(name) }
  queue.set_policy(Policy { ..gaps(1h, "a"), max_slip: 1 })
  expect listed(queue) == "a2:3 6:0"
  expect drain(edit queue) == "until:60m"
  expect drain(edit queue, start + 1h) == "a2 6"
}

test "a tag keeps its shortfall or excess only if its share is the same fraction" {
  (policy, expected) = each(
    (Policy { mix: a_and_b(4, 2, 2) }, "b b b b a b "),
    (Policy { mix: a_and_b(3, 2, 1) }, "a b a a b a "),
    (Policy { mix: a_and_b(2, 1, 1), max_catch_up: 1 }, "b b a b a b "),
  )

  var queue = queue_of(Policy { mix: a_and_b(2, 1, 1) }, "a a a a")
  expect drain(edit queue) == "a a a a"
  queue.set_policy(policy)
  push_all(edit queue, "a a a a a a b b b b b b")
  expect drain(edit queue).starts_with(expected)
}

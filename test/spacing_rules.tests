// Hard rules, the waits and spacers that they lead to, and then soft rules.
import spacing { Policy, Queue, Rule }
import ./helpers { apart, drain, order, push_all, queue_of, start }

test "at most two of a tag in any five releases" {
  policy = Policy { rules: [Rule.at_most(2, :tag("a"), in_any: 5)] }
  expect order(policy, "a1 a2 a3 a4 a5 b1 b2 b3 b4") == "a1 a2 b1 b2 b3 a3 a4 b4 blocked"
}

test "an item has to satisfy the rules for all of its tags" {
  rules: List<Rule> = [Rule.at_most(1, :tag("a"), in_any: 2), Rule.at_most(1, :tag("b"), in_any: 3)]
  expect order(Policy { rules }, "b1 ab2 a3 c4 c5") == "b1 a3 c4 ab2 c5"
}

test "a prefix limits each of its tags separately" {
  var queue = Queue<Text>.new(Policy { rules: [Rule.at_most(1, :prefix("by:"), in_any: 2)] })
  for name in ["ann", "ann", "bo", "bo"] { queue.push(name, ["by:{name}", "song"]) }
  expect drain(edit queue) == "ann bo ann bo"
}

test "a blocked queue goes on when another kind of item arrives" {
  var queue = queue_of(Policy { rules: [Rule.at_most(1, :tag("a"), in_any: 2)] }, "a1 a2")
  expect drain(edit queue) == "a1 blocked"
  push_all(edit queue, "b3")
  expect drain(edit queue) == "b3 a2"
}

// This is an example in README.md.
test "the queue doesn't look ahead, so it can block where another order would have fitted" {
  expect order(Policy { rules: [apart("a")] }, "b1 a2 a3") == "b1 a2 blocked"
}

test "a repeat may come exactly one gap later, and no sooner" {
  var queue = queue_of(Policy { rules: [Rule.gap(1h, :tag("a"))] }, "a1 a2 b3")
  expect drain(edit queue) == "a1 b3 until:60m"
  expect drain(edit queue, start + 1h - 1us) == "until:60m"
  expect drain(edit queue, start + 1h) == "a2"
}

test "a rate's window slides" {
  var queue = queue_of(Policy { rules: [Rule.rate(2, :tag("a"), per: 1h)] }, "a1")
  expect drain(edit queue) == "a1"
  push_all(edit queue, "a2 a3 a4")
  expect drain(edit queue, start + 50m) == "a2 until:60m"
  expect drain(edit queue, start + 1h) == "a3 until:110m"
  expect drain(edit queue, start + 1h + 50m) == "a4"
}

test "rules hold at both ends of the calendar" {
  earliest = Moment.epoch() - Duration.from_ms(Int.max_value())
  latest = Moment.epoch() + Duration.from_ms(Int.max_value())
  var queue = queue_of(Policy { rules: [Rule.gap(1h, :tag("a"))] }, "a1 a2 a3")
  expect queue.next(earliest) == :item("a1") and queue.next(earliest) == :wait(earliest + 1h)
  expect queue.next(latest) == :item("a2") and queue.next(latest) == :blocked
}

test "the largest limit and the longest window work like any others" {
  most = Int.max_value()
  expect order(Policy { rules: [Rule.at_most(most, :tag("a"), in_any: most)] }, "a1 a2") == "a1 a2"
  expect order(Policy { rules: [Rule.at_most(1, :tag("a"), in_any: most)] }, "a1 a2 b3")
    == "a1 b3 blocked"
}

test "the wait is for the first item that all of its rules allow" {
  rules: List<Rule> = [Rule.gap(10m, :tag("a")), Rule.gap(30m, :tag("b")), Rule.gap(40m, :tag("c"))]
  expect order(Policy { rules }, "abc1 c2 ab3") == "abc1 until:30m"
}

test "there's no wait for an item that time alone won't free" {
  rules: List<Rule> = [Rule.gap(10m, :tag("a")), Rule.at_most(1, :tag("a"), in_any: 2)]
  expect order(Policy { rules }, "a1 a2") == "a1 blocked"
}

test "a gap that outlasts the calendar blocks the queue" {
  policy = Policy { rules: [Rule.gap(Duration.from_ms(Int.max_value()), :tag("a"))] }
  expect order(policy, "a1 a2") == "a1 blocked"
}

test "spacers fill only the places that no item can" {
  policy = Policy { rules: [Rule.at_most(1, :tag("a"), in_any: 3)] }
  expect order(policy, "a1 a2 a3 b4", :spacer) == "a1 b4 _ a2 _ _ a3"
}

test "spacers aren't emitted while time is what's needed" {
  rules: List<Rule> = [Rule.gap(10m, :tag("a")), Rule.at_most(1, :tag("a"), in_any: 2)]
  var queue = queue_of(Policy { rules }, "a1 a2")
  expect drain(edit queue, start, :spacer) == "a1 until:10m"
  expect drain(edit queue, start + 10m, :spacer) == "_ a2"
}

test "a soft rule is relaxed only when no item is permitted, and only if the fallback says so" {
  policy = Policy { rules: [apart("a").soft()] }
  expect order(policy, "a1 a2 a3 b4", :relax) == "a1 b4 a2 a3!a"
  expect order(policy, "a1 a2 a3 b4", :spacer) == "a1 b4 a2 _ a3"
  expect order(policy, "a1 a2 a3 b4", :wait) == "a1 b4 a2 blocked"
}

test "a hard rule is never relaxed" {
  policy = Policy { rules: [apart("a"), apart("b").soft()] }
  expect order(policy, "ab1 ab2 ab3 b4", :relax) == "ab1 b4!b ab2!b blocked"
  expect order(policy, "ab1 ab2 ab3 b4", :relax_or_spacer) == "ab1 b4!b ab2!b _ ab3"
}

test "the item that breaks the fewest soft rules goes first" {
  policy = Policy { rules: [apart("a").soft(), apart("b").soft()] }
  expect order(policy, "ab1 ab2 ab3 b4") == "ab1 b4!b ab2!b ab3!a!b"
}

test "the wait leaves out soft rules that may be relaxed" {
  policy = Policy { rules: [Rule.gap(10m, :tag("a")), Rule.gap(1h, :tag("a")).soft()] }
  expect order(policy, "a1 a2", :relax) == "a1 until:10m"
  expect order(policy, "a1 a2", :wait) == "a1 until:60m"
}

test "a report names each rule and tag" {
  rules: List<Rule> = [Rule.gap(1h, :prefix("")).soft(), apart("b").soft()]
  var queue = queue_of(Policy { rules }, "ab1 ab2")
  expect queue.next(start) == :item("ab1")
  :relaxed("ab2", breaches) = queue.next(start) else panic("ab2 should be relaxed")
  expect breaches.map(breach => breach.rule) == [rules[0], rules[0], rules[1]]
  expect breaches.map(breach => "{breach}")
    == ["more than 1 of a in 3600s", "more than 1 of b in 3600s", "more than 1 of b in 2 releases"]
}

test "a rule that's listed twice is reported twice" {
  expect order(Policy { rules: [apart("a").soft(), apart("a").soft()] }, "a1 a2") == "a1 a2!a!a"
}

// When an item is due, and how far it can slip: first with a maximum, and then with `max_slip`.
import random
import spacing { Breach, Fallback, Mix, Policy, Queue, Rule }
import ./helpers { a_and_b, apart, drain, numbered, only, order, push_all, queue_of, start }

test "an item goes next once it has been passed over its maximum number of times" {
  expect order(Policy { mix: only("a") }, "b1 a2 a3 a4") == "a2 a3 a4 b1"
  expect order(Policy { mix: only("a"), max_passes: 2 }, "b1 a2 a3 a4") == "a2 a3 b1 a4"
  expect order(Policy { mix: only("a"), max_passes: 0 }, "b1 a2 a3 a4") == "b1 a2 a3 a4"
}

test "neither older items nor spacers pass an item over" {
  policy = Policy { rules: [apart("a")], mix: only("a"), max_passes: 1 }
  expect order(policy, "a1 a2 ab3 a4", :spacer) == "a1 _ a2 _ ab3 _ a4"
  expect order(Policy { ..policy, rules: [] }, "a1 a2 b3 a4 a5") == "a1 a2 a4 b3 a5"
}

test "a due item breaks soft rules under every fallback, and that's reported" {
  policy = Policy { rules: [Rule.at_most(1, :tag("a"), in_any: 9).soft()], max_passes: 1 }
  expect order(policy, "a1 a2 b3 b4", each(Fallback.all)) == "a1 b3 a2!a b4"
}

test "a due item waits for the hard rules, and no longer" {
  policy = Policy { rules: [Rule.at_most(1, :tag("a"), in_any: 4)], mix: only("b"), max_passes: 0 }
  expect order(policy, "a1 a2 b3 b4 b5 b6") == "a1 b3 b4 b5 a2 b6"
}

test "the wait for a due item leaves out the soft rules" {
  rules: List<Rule> = [Rule.gap(10m, :tag("a")), Rule.gap(1h, :tag("a")).soft()]
  expect order(Policy { rules, max_passes: 1 }, "a1 a2 b3", :wait) == "a1 b3 until:10m"
}

test "the oldest due item goes first" {
  expect order(Policy { mix: only("a"), max_passes: 1 }, "c1 b2 a3 a4") == "a3 c1 b2 a4"
}

test "a tag can raise or lower an item's maximum, and the lowest of its tags counts" {
  policy = Policy { mix: only("a"), max_passes: 2, max_passes_by_tag: [("s", 3), ("f", 1)] }
  expect order(policy, "s1 b2 fs3 a4 a5 a6") == "a4 fs3 b2 s1 a5 a6"
}

// README.md warns of this.
test "a maximum bunches input that arrives sorted by kind" {
  policy = Policy { mix: a_and_b(2, 1, 1) }
  sorted = "{numbered("a", 1, 100)} {numbered("b", 101, 200)}"
  pairs = List.filled_by(100, at => "a{at + 1} b{at + 101}")
  expect order(policy, sorted) == pairs.join(" ")
  expect order(Policy { ..policy, max_passes: 10 }, sorted)
    == "{pairs[..10].join(" ")} {numbered("a", 11, 100)} {numbered("b", 111, 200)}"
}

test "a long backlog stays in order, and no item slips further than it may" {
  policy = Policy { mix: Mix.new(2, [("a", 1), ("b", 1)]), max_passes: 100 }
  var queue = Queue<Int>.new(policy), last_a = -1, last_b = 24_999
  for turn in 0..50_000 {
    queue.push(turn, [if turn < 25_000 { "a" } else { "b" }])
  }

  for place in 0..50_000 {
    :item(turn) = queue.next(start) else panic("there are no rules to hold an item back")
    expect place <= turn + 100
    edit last = if turn < 25_000 { last_a } else { last_b }
    expect turn == last + 1
    last = turn
  }

  expect queue.next(start) == :empty
}

test "other items aren't held back for a due one that they keep blocking" {
  policy = Policy { rules: [apart("a"), apart("b")], max_passes: 0 }
  expect order(policy, "a1 ab2 b3 a4 b5 c6") == "a1 b3 a4 b5 c6 ab2"
}

// README.md gives this as the worst case. If it ever changes, so should the words there.
test "a due item with two hard-limited tags can be passed over by every later arrival" {
  policy = Policy { rules: [apart("a"), apart("b")], max_passes: 3 }
  later = "b a ".repeat(250)
  expect order(policy, "a ab {later}", each(Fallback.spacer, :relax_or_spacer)) == "a {later}_ ab"
  expect order(policy, "a ab {later}", each(Fallback.wait, :relax)) == "a {later}blocked"
}

test "with one of those two rules soft, the item slips no further than its maximum" {
  policy = Policy { rules: [apart("a"), apart("b").soft()], max_passes: 3 }
  expect order(policy, "a ab b a b a b a") == "a b a b ab!b b!b a blocked"
}

test "any number of items can pass a due one while a hard gap holds it back" {
  policy = Policy { rules: [Rule.gap(1h, :tag("a"))], max_passes: 3 }
  later = "b ".repeat(500)
  expect order(policy, "a a {later}") == "a {later}until:60m"
}

test "later arrivals are held back for an item at its slip limit" {
  policy = Policy { rules: [apart("a"), apart("b")], max_slip: 3 }
  expect order(policy, "a1 ab2 b3 a4 b5 a6 b7 a8", :spacer) == "a1 b3 a4 b5 _ ab2 _ a6 b7 a8"
}

test "if an item at its slip limit needs a spacer, another arrival doesn't help" {
  policy = Policy { rules: [apart("a"), apart("b")], max_slip: 3 }
  var queue = queue_of(policy, "a1 ab2 b3 a4 b5 a6 b7 a8")
  expect drain(edit queue) == "a1 b3 a4 b5 blocked"
  push_all(edit queue, "9")
  expect drain(edit queue) == "blocked"
  expect drain(edit queue, start, :spacer) == "_ ab2 9 a6 b7 a8"
}

test "an item at its slip limit holds back a later one that's due" {
  policy = Policy { rules: [Rule.gap(1h, :tag("a"))], max_passes_by_tag: [("u", 0)], max_slip: 1 }
  var queue = queue_of(policy, "a1 a2 3")
  expect queue.next(start) == :item("a1") and queue.next(start) == :item("3")
  push_all(edit queue, "u4")
  expect queue.next(start) == :wait(start + 1h)
  expect drain(edit queue, start + 1h) == "a2 u4"
}

test "an item at its slip limit is due, whatever its maximum, and its breaches are reported" {
  rule = Rule.gap(1h, :tag("a")).soft()
  var policy = Policy { rules: [rule], max_passes: each(5, none), max_slip: 1 }
  if each(false, true) { policy.max_passes_by_tag = [("a", 9)] }
  var queue = queue_of(policy, "a1 a2 3 4")
  expect queue.next(start, :wait) == :item("a1") and queue.next(start, :wait) == :item("3")
  expect queue.next(start, :wait) == :relaxed("a2", [Breach { rule, tag: "a" }])
  expect queue.next(start, :wait) == :item("4")
}

test "a slip limit of 0 means strict arrival order" {
  expect order(Policy { rules: [apart("a")], max_slip: 0 }, "a1 a2 b3", :spacer) == "a1 _ a2 b3"
}

test "the wait is for the oldest item at its slip limit, though a later one could go sooner" {
  rules: List<Rule> = [Rule.gap(1h, :tag("a")), Rule.gap(10m, :tag("b")), apart("c")]
  expect order(Policy { rules, max_slip: 0 }, "abc1 a2 b3 c4", each(Fallback.all))
    == "abc1 until:60m"
}

test "a lower maximum lets an item take a free place before it costs a spacer" {
  policy = Policy { rules: [apart("a")], mix: only("b"), max_slip: 3 }
  expect order(policy, "a1 ab2 b3 ab4 b5", :spacer) == "ab2 b3 ab4 _ a1 b5"
  expect order(Policy { ..policy, max_passes: 1 }, "a1 ab2 b3 ab4 b5", :spacer)
    == "ab2 b3 a1 b5 ab4"
}

// Runs 1,000 cars down a line with five options and 30 cars waiting. Returns the most times that
// any was passed over, going only by the order in which they came out, and the number of spacers.
fn run_line(max_slip: Size?, seed: Int) -> (Int, Int) {
  options = [("a", 1, 2), ("b", 2, 3), ("c", 1, 3), ("d", 2, 5), ("e", 1, 5)]
  rules = options.map(((tag, limit, in_any)) => Rule.at_most(limit, :tag(tag), in_any))
  var queue = Queue<Int>.new(Policy { rules, max_passes: 10, max_slip })
  var rng = random.new(seed), built = List<Int>(), arrivals = 0, worst = 0, spacers = 0
  while built.size < 1000 {
    while queue.size() < 30 and arrivals < 1000 {
      fitted = options.filter(((_, limit, in_any)) => rng.below(in_any) < limit)
      queue.push(arrivals, fitted.map(((tag, _, _)) => copy tag))
      arrivals += 1
    }

    match queue.next(start, :spacer) {
      :item(car) => {
        worst = max(worst, built.count(other => other > car))
        built.push(car)
      }
      :spacer => spacers += 1
      else => panic("spacers free any car")
    }
  }

  (worst, spacers)
}

// README.md has these figures.
test "on a busy line, a lower slip limit costs more spacers" {
  expect run_line(none, 1) == (124, 160)
  expect run_line(40, 1) == (40, 197)
  expect run_line(20, 1) == (20, 286)
  expect run_line(10, 1) == (10, 394)
  expect run_line(0, 1) == (0, 912)
}

test "on a busy line, cars reach the slip limit and go no further" {
  expect run_line(20, each(1..=5)).0 == 20
}

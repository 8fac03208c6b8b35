import random
import ./test/helpers {
  a_and_b, apart, drain, listed, numbered, only, order, push_all, queue_of, start, withdraw_all,
}

test "with no rules, items leave in the order that they arrived" {
  var queue = queue_of(Policy {}, "a1 2 b3 a4")
  expect queue.size() == 4
  expect drain(edit queue) == "a1 2 b3 a4"
  expect queue.size() == 0
}

test "at most two of a tag in any five releases" {
  policy = Policy { rules: [Rule.at_most(2, :tag("a"), in_any: 5)] }
  expect order(policy, "a1 a2 a3 a4 a5 b1 b2 b3 b4") == "a1 a2 b1 b2 b3 a3 a4 b4 blocked"
}

test "an item has to satisfy the rules for all of its tags" {
  rules: List<Rule> = [Rule.at_most(1, :tag("a"), in_any: 2), Rule.at_most(1, :tag("b"), in_any: 3)]
  expect order(Policy { rules }, "b1 ab2 a3 c4 c5") == "b1 a3 c4 ab2 c5"
}

test "a prefix limits each of its tags separately" {
  var queue = Queue<Text>.new(Policy { rules: [Rule.at_most(1, :prefix("by:"), in_any: 2)] })
  for name in ["ann", "ann", "bo", "bo"] { queue.push(name, ["by:{name}", "song"]) }
  expect drain(edit queue) == "ann bo ann bo"
}

test "a blocked queue goes on when another kind of item arrives" {
  var queue = queue_of(Policy { rules: [Rule.at_most(1, :tag("a"), in_any: 2)] }, "a1 a2")
  expect drain(edit queue) == "a1 blocked"
  push_all(edit queue, "b3")
  expect drain(edit queue) == "b3 a2"
}

test "a repeat may come exactly one gap later, and no sooner" {
  var queue = queue_of(Policy { rules: [Rule.gap(1h, :tag("a"))] }, "a1 a2 b3")
  expect drain(edit queue) == "a1 b3 until:60m"
  expect drain(edit queue, start + 1h - 1us) == "until:60m"
  expect drain(edit queue, start + 1h) == "a2"
}

test "a rate's window slides" {
  var queue = queue_of(Policy { rules: [Rule.rate(2, :tag("a"), per: 1h)] }, "a1")
  expect drain(edit queue) == "a1"
  push_all(edit queue, "a2 a3 a4")
  expect drain(edit queue, start + 50m) == "a2 until:60m"
  expect drain(edit queue, start + 1h) == "a3 until:110m"
  expect drain(edit queue, start + 1h + 50m) == "a4"
}

test "the wait is for the first item that all of its rules allow" {
  rules: List<Rule> = [Rule.gap(10m, :tag("a")), Rule.gap(30m, :tag("b")), Rule.gap(40m, :tag("c"))]
  expect order(Policy { rules }, "abc1 c2 ab3") == "abc1 until:30m"
}

test "there's no wait for an item that time alone won't free" {
  rules: List<Rule> = [Rule.gap(10m, :tag("a")), Rule.at_most(1, :tag("a"), in_any: 2)]
  expect order(Policy { rules }, "a1 a2") == "a1 blocked"
}

test "a gap that outlasts the calendar blocks the queue" {
  policy = Policy { rules: [Rule.gap(Duration.from_ms(Int.max_value()), :tag("a"))] }
  expect order(policy, "a1 a2") == "a1 blocked"
}

test "spacers fill only the places that no item can" {
  policy = Policy { rules: [Rule.at_most(1, :tag("a"), in_any: 3)] }
  expect order(policy, "a1 a2 a3 b4", :spacer) == "a1 b4 _ a2 _ _ a3"
}

test "spacers aren't emitted while time is what's needed" {
  rules: List<Rule> = [Rule.gap(10m, :tag("a")), Rule.at_most(1, :tag("a"), in_any: 2)]
  var queue = queue_of(Policy { rules }, "a1 a2")
  expect drain(edit queue, start, :spacer) == "a1 until:10m"
  expect drain(edit queue, start + 10m, :spacer) == "_ a2"
}

test "kinds that arrive in bunches leave in a level mix" {
  policy = Policy { mix: Mix.new(4, [("a", 2), ("b", 1), ("c", 1)]) }
  expect order(policy, "a1 a2 a3 a4 b1 b2 c1 c2") == "a1 b1 c1 a2 a3 b2 c2 a4"
}

type Share = Int where 0 <= it <= 9

test "with plenty of each kind, none gets a whole item ahead, and each round has the exact mix" (
  shares: [Share; 5],
) {
  round = shares.sum(share => Int(share))
  if round == 0 { return }
  mix = Mix.new(round, List.filled_by(5, kind => ("{kind}", Int(shares[kind]))))
  var queue = Queue<Int>.new(Policy { mix }), counts = [0; 5]
  for kind in 0..5 {
    for _ in 0..3 * round { queue.push(kind, ["{kind}"]) }
  }

  for total in 1..=3 * round {
    :item(kind) = queue.next(start) else panic("there are no rules to hold an item back")
    expect counts[kind] * round < total * shares[kind]
    counts[kind] += 1
    if total % round == 0 {
      expect counts[..] == shares.map(share => share * total / round)
    }
  }
}

test "items with none of the mix's tags make up the rest of it" {
  policy = Policy { mix: Mix.new(3, [("a", 1)]) }
  expect order(policy, "a1 a2 3 4 5 6") == "3 a1 4 5 a2 6"
}

test "an item counts toward each of its tags" {
  policy = Policy { mix: Mix.new(2, [("a", 1), ("b", 1)]) }
  expect order(policy, "ab1 ab2 a3 b4 5 6") == "ab1 5 ab2 6 a3 b4"
}

test "the mix never holds an item back when there's no other" {
  expect order(Policy { mix: Mix.new(1, [("a", 0), ("b", 1)]) }, "a1 a2 b3") == "b3 a1 a2"
}

test "a rule outweighs the mix" {
  policy = Policy { rules: [Rule.at_most(1, :tag("a"), in_any: 2)], mix: Mix.new(1, [("a", 1)]) }
  expect order(policy, "b1 b2 a3 a4") == "a3 b1 a4 b2"
}

test "a soft rule is relaxed only when no item is permitted, and only if the fallback says so" {
  policy = Policy { rules: [apart("a").soft()] }
  expect order(policy, "a1 a2 a3 b4", :relax) == "a1 b4 a2 a3!a"
  expect order(policy, "a1 a2 a3 b4", :spacer) == "a1 b4 a2 _ a3"
  expect order(policy, "a1 a2 a3 b4", :wait) == "a1 b4 a2 blocked"
}

test "a hard rule is never relaxed" {
  policy = Policy { rules: [apart("a"), apart("b").soft()] }
  expect order(policy, "ab1 ab2 ab3 b4", :relax) == "ab1 b4!b ab2!b blocked"
  expect order(policy, "ab1 ab2 ab3 b4", :relax_or_spacer) == "ab1 b4!b ab2!b _ ab3"
}

test "the item that breaks the fewest soft rules goes first" {
  policy = Policy { rules: [apart("a").soft(), apart("b").soft()] }
  expect order(policy, "ab1 ab2 ab3 b4") == "ab1 b4!b ab2!b ab3!a!b"
}

test "the wait leaves out soft rules that may be relaxed" {
  policy = Policy { rules: [Rule.gap(10m, :tag("a")), Rule.gap(1h, :tag("a")).soft()] }
  expect order(policy, "a1 a2", :relax) == "a1 until:10m"
  expect order(policy, "a1 a2", :wait) == "a1 until:60m"
}

test "a report names each rule and tag" {
  rules: List<Rule> = [Rule.gap(1h, :prefix("")).soft(), apart("b").soft()]
  var queue = queue_of(Policy { rules }, "ab1 ab2")
  expect queue.next(start) == :item("ab1")
  :relaxed("ab2", breaches) = queue.next(start) else panic("ab2 should be relaxed")
  expect breaches.map(breach => breach.rule) == [rules[0], rules[0], rules[1]]
  expect breaches.map(breach => "{breach}")
    == ["more than 1 of a in 3600s", "more than 1 of b in 3600s", "more than 1 of b in 2 releases"]
}

test "a rule that's listed twice is reported twice" {
  expect order(Policy { rules: [apart("a").soft(), apart("a").soft()] }, "a1 a2") == "a1 a2!a!a"
}

test "an item goes next once it has been passed over its maximum number of times" {
  expect order(Policy { mix: only("a") }, "b1 a2 a3 a4") == "a2 a3 a4 b1"
  expect order(Policy { mix: only("a"), max_passes: 2 }, "b1 a2 a3 a4") == "a2 a3 b1 a4"
  expect order(Policy { mix: only("a"), max_passes: 0 }, "b1 a2 a3 a4") == "b1 a2 a3 a4"
}

test "neither older items nor spacers pass an item over" {
  policy = Policy { rules: [apart("a")], mix: only("a"), max_passes: 1 }
  expect order(policy, "a1 a2 ab3 a4", :spacer) == "a1 _ a2 _ ab3 _ a4"
  expect order(Policy { ..policy, rules: [] }, "a1 a2 b3 a4 a5") == "a1 a2 a4 b3 a5"
}

test "a due item breaks soft rules under every fallback, and that's reported" {
  policy = Policy { rules: [Rule.at_most(1, :tag("a"), in_any: 9).soft()], max_passes: 1 }
  expect order(policy, "a1 a2 b3 b4", each(Fallback.all)) == "a1 b3 a2!a b4"
}

test "a due item waits for the hard rules, and no longer" {
  policy = Policy { rules: [Rule.at_most(1, :tag("a"), in_any: 4)], mix: only("b"), max_passes: 0 }
  expect order(policy, "a1 a2 b3 b4 b5 b6") == "a1 b3 b4 b5 a2 b6"
}

test "the wait for a due item leaves out the soft rules" {
  rules: List<Rule> = [Rule.gap(10m, :tag("a")), Rule.gap(1h, :tag("a")).soft()]
  expect order(Policy { rules, max_passes: 1 }, "a1 a2 b3", :wait) == "a1 b3 until:10m"
}

test "the oldest due item goes first" {
  expect order(Policy { mix: only("a"), max_passes: 1 }, "c1 b2 a3 a4") == "a3 c1 b2 a4"
}

test "a tag can raise or lower an item's maximum, and the lowest of its tags counts" {
  policy = Policy { mix: only("a"), max_passes: 2, max_passes_by_tag: [("s", 3), ("f", 1)] }
  expect order(policy, "s1 b2 fs3 a4 a5 a6") == "a4 fs3 b2 s1 a5 a6"
}

// README.md warns of this.
test "a maximum bunches input that arrives sorted by kind" {
  policy = Policy { mix: a_and_b(2, 1, 1) }
  sorted = "{numbered("a", 1, 100)} {numbered("b", 101, 200)}"
  pairs = List.filled_by(100, at => "a{at + 1} b{at + 101}")
  expect order(policy, sorted) == pairs.join(" ")
  expect order(Policy { ..policy, max_passes: 10 }, sorted)
    == "{pairs[..10].join(" ")} {numbered("a", 11, 100)} {numbered("b", 111, 200)}"
}

test "a shortage is made up in full, unless catching up is limited" {
  limit: Count? = each(none, 1)
  policy = Policy { mix: Mix.new(2, [("a", 1), ("b", 1)]), max_catch_up: limit }
  var queue = queue_of(policy, "a a a a a a")
  expect drain(edit queue) == "a a a a a a"
  push_all(edit queue, "a a a b b b b b b")
  expect drain(edit queue) == if limit is none { "b b b b b b a a a" } else { "b b a b a b a b b" }
}

test "a kind that was missing doesn't come back in a long bunch" {
  policy = Policy { mix: Mix.new(2, [("a", 1), ("b", 1)]), max_catch_up: 2 }
  var queue = queue_of(policy, "a ".repeat(20))
  expect drain(edit queue) == "a ".repeat(20).trim()
  push_all(edit queue, "a ".repeat(10) + "b ".repeat(10))
  expect drain(edit queue).starts_with("b b b b a b a b a b ")
}

type Few = Int where 1 <= it <= 6

test "with limited catching up, no kind is shut out of the places that a rule leaves" (
  shares: [Few; 3],
  plain_share: Share,
  in_any: Few,
  max_catch_up: Few,
) {
  whole = shares.sum(share => Int(share)) + plain_share
  policy = Policy {
    rules: [Rule.at_most(1, :tag("x"), in_any)],
    mix: Mix.new(whole, [("a", shares[0]), ("b", shares[1]), ("c", shares[2])]),
    max_catch_up,
  }

  // In this many releases, even a kind that began ahead, with a share of 1, comes to be owed more
  // than any that was served in the last round, and then has another round in which to go.
  round = shares.size * in_any
  longest_absence = (2 * max_catch_up + round) * whole + round
  var queue = queue_of(policy, "ax bx cx 0"), last_served = Map<Text, Int>()
  for place in 1..=3 * longest_absence {
    :item(name) = queue.next(start) else panic("a plain item is always waiting")
    push_all(edit queue, name)
    last_served[name] = place
    for kind in ["ax", "bx", "cx"] {
      expect place - (last_served.get(kind) else 0) <= longest_absence
    }
  }
}

// The next three are examples in README.md.
test "with limited catching up, two kinds both get some of the places that a rule leaves them" {
  (share, limit, expected): (Int, Count?, (Int, Int)) =
    each((2, 3, (101, 99)), (2, none, (150, 50)), (1, 3, (152, 48)), (1, none, (200, 0)))

  var queue = queue_of(
    Policy {
      rules: [Rule.at_most(1, :tag("x"), in_any: 5)],
      mix: Mix.new(10, [("a", 3), ("b", share)]),
      max_catch_up: limit,
    },
    "ax bx 0 ".repeat(1000),
  )

  first = drain(edit queue).words().list().first_items(1000).join(" ")
  expect (first.count("a"), first.count("b")) == expected
}

test "a missing kind's places are split evenly, even with a kind whose share is 0" {
  policy = Policy { mix: Mix.new(10, [("a", 4), ("b", 6), ("z", 0)]) }
  first = order(policy, "a z ".repeat(1000)).words().list().first_items(1000).join(" ")
  expect (first.count("a"), first.count("z")) == (700, 300)
}

test "the queue doesn't look ahead, so it can block where another order would have fitted" {
  expect order(Policy { rules: [apart("a")] }, "b1 a2 a3") == "b1 a2 blocked"
}

test "rules hold at both ends of the calendar" {
  earliest = Moment.epoch() - Duration.from_ms(Int.max_value())
  latest = Moment.epoch() + Duration.from_ms(Int.max_value())
  var queue = queue_of(Policy { rules: [Rule.gap(1h, :tag("a"))] }, "a1 a2 a3")
  expect queue.next(earliest) == :item("a1") and queue.next(earliest) == :wait(earliest + 1h)
  expect queue.next(latest) == :item("a2") and queue.next(latest) == :blocked
}

test "the largest limit and the longest window work like any others" {
  most = Int.max_value()
  expect order(Policy { rules: [Rule.at_most(most, :tag("a"), in_any: most)] }, "a1 a2") == "a1 a2"
  expect order(Policy { rules: [Rule.at_most(1, :tag("a"), in_any: most)] }, "a1 a2 b3")
    == "a1 b3 blocked"
}

test "other items aren't held back for a due one that they keep blocking" {
  policy = Policy { rules: [apart("a"), apart("b")], max_passes: 0 }
  expect order(policy, "a1 ab2 b3 a4 b5 c6") == "a1 b3 a4 b5 c6 ab2"
}

// README.md gives this as the worst case. If it ever changes, so should the words there.
test "a due item with two hard-limited tags can be passed over by every later arrival" {
  policy = Policy { rules: [apart("a"), apart("b")], max_passes: 3 }
  later = "b a ".repeat(250)
  expect order(policy, "a ab {later}", each(Fallback.spacer, :relax_or_spacer)) == "a {later}_ ab"
  expect order(policy, "a ab {later}", each(Fallback.wait, :relax)) == "a {later}blocked"
}

test "with one of those two rules soft, the item slips no further than its maximum" {
  policy = Policy { rules: [apart("a"), apart("b").soft()], max_passes: 3 }
  expect order(policy, "a ab b a b a b a") == "a b a b ab!b b!b a blocked"
}

test "any number of items can pass a due one while a hard gap holds it back" {
  policy = Policy { rules: [Rule.gap(1h, :tag("a"))], max_passes: 3 }
  later = "b ".repeat(500)
  expect order(policy, "a a {later}") == "a {later}until:60m"
}

test "later arrivals are held back for an item at its slip limit" {
  policy = Policy { rules: [apart("a"), apart("b")], max_slip: 3 }
  expect order(policy, "a1 ab2 b3 a4 b5 a6 b7 a8", :spacer) == "a1 b3 a4 b5 _ ab2 _ a6 b7 a8"
}

test "if an item at its slip limit needs a spacer, another arrival doesn't help" {
  policy = Policy { rules: [apart("a"), apart("b")], max_slip: 3 }
  var queue = queue_of(policy, "a1 ab2 b3 a4 b5 a6 b7 a8")
  expect drain(edit queue) == "a1 b3 a4 b5 blocked"
  push_all(edit queue, "9")
  expect drain(edit queue) == "blocked"
  expect drain(edit queue, start, :spacer) == "_ ab2 9 a6 b7 a8"
}

test "an item at its slip limit holds back a later one that's due" {
  policy = Policy { rules: [Rule.gap(1h, :tag("a"))], max_passes_by_tag: [("u", 0)], max_slip: 1 }
  var queue = queue_of(policy, "a1 a2 3")
  expect queue.next(start) == :item("a1") and queue.next(start) == :item("3")
  push_all(edit queue, "u4")
  expect queue.next(start) == :wait(start + 1h)
  expect drain(edit queue, start + 1h) == "a2 u4"
}

test "an item at its slip limit is due, whatever its maximum, and its breaches are reported" {
  rule = Rule.gap(1h, :tag("a")).soft()
  var policy = Policy { rules: [rule], max_passes: each(5, none), max_slip: 1 }
  if each(false, true) { policy.max_passes_by_tag = [("a", 9)] }
  var queue = queue_of(policy, "a1 a2 3 4")
  expect queue.next(start, :wait) == :item("a1") and queue.next(start, :wait) == :item("3")
  expect queue.next(start, :wait) == :relaxed("a2", [Breach { rule, tag: "a" }])
  expect queue.next(start, :wait) == :item("4")
}

test "a slip limit of 0 means strict arrival order" {
  expect order(Policy { rules: [apart("a")], max_slip: 0 }, "a1 a2 b3", :spacer) == "a1 _ a2 b3"
}

test "the wait is for the oldest item at its slip limit, though a later one could go sooner" {
  rules: List<Rule> = [Rule.gap(1h, :tag("a")), Rule.gap(10m, :tag("b")), apart("c")]
  expect order(Policy { rules, max_slip: 0 }, "abc1 a2 b3 c4", each(Fallback.all))
    == "abc1 until:60m"
}

test "a lower maximum lets an item take a free place before it costs a spacer" {
  policy = Policy { rules: [apart("a")], mix: only("b"), max_slip: 3 }
  expect order(policy, "a1 ab2 b3 ab4 b5", :spacer) == "ab2 b3 ab4 _ a1 b5"
  expect order(Policy { ..policy, max_passes: 1 }, "a1 ab2 b3 ab4 b5", :spacer)
    == "ab2 b3 a1 b5 ab4"
}

// Runs 1,000 cars down a line with five options and 30 cars waiting. Returns the most times that
// any was passed over, going only by the order in which they came out, and the number of spacers.
fn run_line(max_slip: Size?, seed: Int) -> (Int, Int) {
  options = [("a", 1, 2), ("b", 2, 3), ("c", 1, 3), ("d", 2, 5), ("e", 1, 5)]
  rules = options.map(((tag, limit, in_any)) => Rule.at_most(limit, :tag(tag), in_any))
  var queue = Queue<Int>.new(Policy { rules, max_passes: 10, max_slip })
  var rng = random.new(seed), built = List<Int>(), arrivals = 0, worst = 0, spacers = 0
  while built.size < 1000 {
    while queue.size() < 30 and arrivals < 1000 {
      fitted = options.filter(((_, limit, in_any)) => rng.below(in_any) < limit)
      queue.push(arrivals, fitted.map(((tag, _, _)) => copy tag))
      arrivals += 1
    }

    match queue.next(start, :spacer) {
      :item(car) => {
        worst = max(worst, built.count(other => other > car))
        built.push(car)
      }
      :spacer => spacers += 1
      else => panic("spacers free any car")
    }
  }

  (worst, spacers)
}

// README.md has these figures.
test "on a busy line, a lower slip limit costs more spacers" {
  expect run_line(none, 1) == (124, 160)
  expect run_line(40, 1) == (40, 197)
  expect run_line(20, 1) == (20, 286)
  expect run_line(10, 1) == (10, 394)
  expect run_line(0, 1) == (0, 912)
}

test "on a busy line, cars reach the slip limit and go no further" {
  expect run_line(20, each(1..=5)).0 == 20
}

test "the waiting items are listed in arrival order, with their tags and passes" {
  var queue = queue_of(Policy { rules: [Rule.gap(1h, :tag("a"))] }, "")
  expect queue.waiting().is_empty()
  push_all(edit queue, "a1 a2 3 bab4 5 a6 7")
  expect drain(edit queue) == "a1 3 5 7 until:60m"
  push_all(edit queue, "8")
  expect listed(queue) == "a2:3 bab4:2 a6:1 8:0"
  expect queue.waiting().map(waiting => waiting.tags.join(",")) == ["a", "a,b", "a", ""]
}

test "withdrawing an item at its slip limit frees what it held back" {
  policy = Policy { rules: [apart("a"), apart("b")], max_slip: 3 }
  var queue = queue_of(policy, "a1 ab2 b3 a4 b5 a6 b7 a8")
  expect drain(edit queue) == "a1 b3 a4 b5 blocked"
  expect withdraw_all(edit queue, "b7 ab2") == "ab2 b7"
  expect queue.size() == 2
  expect drain(edit queue) == "a6 blocked"
}

test "a withdrawal frees nothing that another item at the slip limit holds back" {
  var queue = queue_of(Policy { rules: [Rule.gap(1h, :tag("a"))], max_slip: 1 }, "a1 a2 a3 4 5")
  expect drain(edit queue) == "a1 4 until:60m"
  expect withdraw_all(edit queue, "a2") == "a2"
  expect drain(edit queue) == "until:60m"
  expect withdraw_all(edit queue, "a3") == "a3"
  expect drain(edit queue) == "5"
}

test "a withdrawal leaves the other items' passes as they were" {
  var queue = queue_of(Policy { rules: [Rule.gap(1h, :tag("a"))] }, "a1 a2 3 a4 5 a6 7")
  expect drain(edit queue) == "a1 3 5 7 until:60m"
  expect listed(queue) == "a2:3 a4:2 a6:1"
  expect withdraw_all(edit queue, "a4") == "a4" and listed(queue) == "a2:3 a6:1"
  expect withdraw_all(edit queue, "a2") == "a2" and listed(queue) == "a6:1"
  expect withdraw_all(edit queue, "a1") == "" and listed(queue) == "a6:1"
}

test "withdrawing every item neither ends a gap nor starts one" {
  var queue = Queue<Text>.new(Policy { rules: [Rule.gap(24h, :prefix("to:"))] })
  queue.push("1", ["to:x"])
  expect queue.next(start) == :item("1")
  queue.push("2", ["to:x"])
  queue.push("3", ["to:y"])
  expect drain(edit queue, start + 1h) == "3 until:1440m"
  expect queue.withdraw((_, _) => true) == ["2"] and queue.next(start + 1h) == :empty
  queue.push("4", ["to:z"])
  queue.push("5", ["to:x"])
  expect drain(edit queue, start + 1h) == "4 until:1440m"
  expect drain(edit queue, start + 24h) == "5"
}

test "a withdrawal's test is given each item and its tags once, in arrival order" {
  var queue = queue_of(Policy {}, "b1 bab2 3 b4"), asked = List<Text>()
  withdrawn = queue.withdraw((name, tags) => {
    asked.push("{name}:{tags.join(",")}")
    tags.has("b")
  })

  expect withdrawn == ["b1", "bab2", "b4"]
  expect asked == ["b1:b", "bab2:a,b", "3:", "b4:b"]
  expect queue.withdraw((_, _) => true) == ["3"] and queue.next(start) == :empty
}

unique type Voucher { number: Int }

test "an item needn't be one that can be copied" {
  var queue = Queue<Voucher>.new(Policy {})
  queue.push(Voucher { number: 7 }, [])
  queue.push(Voucher { number: 8 }, [])
  expect queue.waiting().map(waiting => waiting.item.number) == [7, 8]
  expect queue.request((each, _) => each.number == 7) == 1
  expect queue.withdraw((each, _) => each.number == 8).map(each => each.number) == [8]
  expect queue.next(start) is :item(voucher) and voucher.number == 7
}

test "a long backlog stays in order, and no item slips further than it may" {
  policy = Policy { mix: Mix.new(2, [("a", 1), ("b", 1)]), max_passes: 100 }
  var queue = Queue<Int>.new(policy), last_a = -1, last_b = 24_999
  for turn in 0..50_000 {
    queue.push(turn, [if turn < 25_000 { "a" } else { "b" }])
  }

  for place in 0..50_000 {
    :item(turn) = queue.next(start) else panic("there are no rules to hold an item back")
    expect place <= turn + 100
    edit last = if turn < 25_000 { last_a } else { last_b }
    expect turn == last + 1
    last = turn
  }

  expect queue.next(start) == :empty
}

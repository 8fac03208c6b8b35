// How the target mix orders the items, and how a kind catches up.
import spacing { Count, Mix, Policy, Queue, Rule }
import ./helpers { drain, order, push_all, queue_of, start }

test "kinds that arrive in bunches leave in a level mix" {
  policy = Policy { mix: Mix.new(4, [("a", 2), ("b", 1), ("c", 1)]) }
  expect order(policy, "a1 a2 a3 a4 b1 b2 c1 c2") == "a1 b1 c1 a2 a3 b2 c2 a4"
}

type Share = Int where 0 <= it <= 9

test "with plenty of each kind, none gets a whole item ahead, and each round has the exact mix" (
  shares: [Share; 5],
) {
  round = shares.sum(share => Int(share))
  if round == 0 { return }
  mix = Mix.new(round, List.filled_by(5, kind => ("{kind}", Int(shares[kind]))))
  var queue = Queue<Int>.new(Policy { mix }), counts = [0; 5]
  for kind in 0..5 {
    for _ in 0..3 * round { queue.push(kind, ["{kind}"]) }
  }

  for total in 1..=3 * round {
    :item(kind) = queue.next(start) else panic("there are no rules to hold an item back")
    expect counts[kind] * round < total * shares[kind]
    counts[kind] += 1
    if total % round == 0 {
      expect counts[..] == shares.map(share => share * total / round)
    }
  }
}

test "items with none of the mix's tags make up the rest of it" {
  policy = Policy { mix: Mix.new(3, [("a", 1)]) }
  expect order(policy, "a1 a2 3 4 5 6") == "3 a1 4 5 a2 6"
}

test "an item counts toward each of its tags" {
  policy = Policy { mix: Mix.new(2, [("a", 1), ("b", 1)]) }
  expect order(policy, "ab1 ab2 a3 b4 5 6") == "ab1 5 ab2 6 a3 b4"
}

test "the mix never holds an item back when there's no other" {
  expect order(Policy { mix: Mix.new(1, [("a", 0), ("b", 1)]) }, "a1 a2 b3") == "b3 a1 a2"
}

test "a rule outweighs the mix" {
  policy = Policy { rules: [Rule.at_most(1, :tag("a"), in_any: 2)], mix: Mix.new(1, [("a", 1)]) }
  expect order(policy, "b1 b2 a3 a4") == "a3 b1 a4 b2"
}

test "a shortage is made up in full, unless catching up is limited" {
  limit: Count? = each(none, 1)
  policy = Policy { mix: Mix.new(2, [("a", 1), ("b", 1)]), max_catch_up: limit }
  var queue = queue_of(policy, "a a a a a a")
  expect drain(edit queue) == "a a a a a a"
  push_all(edit queue, "a a a b b b b b b")
  expect drain(edit queue) == if limit is none { "b b b b b b a a a" } else { "b b a b a b a b b" }
}

test "a kind that was missing doesn't come back in a long bunch" {
  policy = Policy { mix: Mix.new(2, [("a", 1), ("b", 1)]), max_catch_up: 2 }
  var queue = queue_of(policy, "a ".repeat(20))
  expect drain(edit queue) == "a ".repeat(20).trim()
  push_all(edit queue, "a ".repeat(10) + "b ".repeat(10))
  expect drain(edit queue).starts_with("b b b b a b a b a b ")
}

type Few = Int where 1 <= it <= 6

test "with limited catching up, no kind is shut out of the places that a rule leaves" (
  shares: [Few; 3],
  plain_share: Share,
  in_any: Few,
  max_catch_up: Few,
) {
  whole = shares.sum(share => Int(share)) + plain_share
  policy = Policy {
    rules: [Rule.at_most(1, :tag("x"), in_any)],
    mix: Mix.new(whole, [("a", shares[0]), ("b", shares[1]), ("c", shares[2])]),
    max_catch_up,
  }

  // In this many releases, even a kind that began ahead, with a share of 1, comes to be owed more
  // than any that was served in the last round, and then has another round in which to go.
  round = shares.size * in_any
  longest_absence = (2 * max_catch_up + round) * whole + round
  var queue = queue_of(policy, "ax bx cx 0"), last_served = Map<Text, Int>()
  for place in 1..=3 * longest_absence {
    :item(name) = queue.next(start) else panic("a plain item is always waiting")
    push_all(edit queue, name)
    last_served[name] = place
    for kind in ["ax", "bx", "cx"] {
      expect place - (last_served.get(kind) else 0) <= longest_absence
    }
  }
}

// The next two are examples in README.md.
test "with limited catching up, two kinds both get some of the places that a rule leaves them" {
  (share, limit, expected): (Int, Count?, (Int, Int)) =
    each((2, 3, (101, 99)), (2, none, (150, 50)), (1, 3, (152, 48)), (1, none, (200, 0)))

  var queue = queue_of(
    Policy {
      rules: [Rule.at_most(1, :tag("x"), in_any: 5)],
      mix: Mix.new(10, [("a", 3), ("b", share)]),
      max_catch_up: limit,
    },
    "ax bx 0 ".repeat(1000),
  )

  first = drain(edit queue).words().list().first_items(1000).join(" ")
  expect (first.count("a"), first.count("b")) == expected
}

test "a missing kind's places are split evenly, even with a kind whose share is 0" {
  policy = Policy { mix: Mix.new(10, [("a", 4), ("b", 6), ("z", 0)]) }
  first = order(policy, "a z ".repeat(1000)).words().list().first_items(1000).join(" ")
  expect (first.count("a"), first.count("z")) == (700, 300)
}

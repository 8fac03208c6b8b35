test "a share may be anything from none to the whole" {
  expect Mix.new(4, [("a", 0), ("b", 4)]).shares.size == 2
  expect Mix.new(4, [("a", 5)]) fails :share_out_of_range("a")
  expect Mix.new(4, [("a", 1), ("b", -1)]) fails :share_out_of_range("b")
}

test "a tag can't have two shares" {
  expect Mix.new(4, [("a", 1), ("a", 2)]) fails :repeated_tag("a")
}

test "a refusal names its tag" {
  expect "{MixError.repeated_tag("a")}" == "a has more than one share"
  expect "{MixError.share_out_of_range("a")}"
    == "the share of a is negative, or more than the whole"
}

test "the largest shares don't overflow" {
  whole = Int.max_value()
  var balance = Balance.new(Mix.new(whole, [("a", whole), ("b", 0)]), each(none, whole))
  for _ in 0..1000 { balance.record(["b"]) }
  expect balance.cost(["a"]) < balance.cost([]) < balance.cost(["b"])
}

test "a surplus carries over exactly, between the smallest wholes and the largest" {
  var balance = Balance.new(Mix.new(3, [("a", 1), ("b", 2)]), none)
  for _ in 0..1000 { balance.record(["a"]) }
  for third in [Int.max_value() / 3, Int.max_value() / 3 - 1, 7, 1] {
    balance.set_mix(Mix.new(3 * third, [("b", 2 * third), ("a", third)]), Int.max_value())
    expect balance.tallies["a"].surplus == i128(third) * 2000
    expect balance.tallies["b"].surplus == i128(third) * -2000
  }
}

fn can_restore(take surpluses: List<(Text, i128)>) -> Bool {
  Balance.restore(Mix.new(4, [("a", 2)]), 1, Map.of_pairs(surpluses)) is not none
}

test "a save that no balance could have made is refused" {
  expect can_restore([("a", each(-1000, 0, 4))])
  expect not can_restore([("a", each(i128.min_value(), 1, 6))])
  expect not can_restore([]) and not can_restore([("b", 0)])
  expect not can_restore([("a", 0), ("b", 0)])
}

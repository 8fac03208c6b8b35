test "the order of an item's tags, and any repeats, don't change its lane" {
  var backlog = Backlog<Int>.new()
  backlog.push(1, ["red", "van"])
  backlog.push(2, ["van", "red", "van"])
  backlog.push(3, ["van"])
  expect backlog.lanes.keys() == [["red", "van"], ["van"]]
  expect backlog.pop(["red", "van"]) == 1 and backlog.pop(["red", "van"]) == 2
  expect backlog.lanes.size == 1 and backlog.size == 1
}

test "an item is passed over only by those that arrived after it" {
  var backlog = Backlog<Int>.new()
  for number, tag in ["a", "b", "a", "b", "b", "a"] { backlog.push(number, [tag]) }
  for _ in 0..3 { _ = backlog.pop(["b"]) }
  for passes in [3, 2, 0] {
    expect backlog.lanes[["a"]].passes == passes
    _ = backlog.pop(["a"])
  }
}

test "the order of an item's tags, and any repeats, don't change its lane" {
  var backlog = Backlog<Int>.new()
  backlog.push(1, ["red", "van"])
  backlog.push(2, ["van", "red", "van"])
  backlog.push(3, ["van"])
  expect backlog.lanes.keys() == [["red", "van"], ["van"]]
  expect backlog.pop(["red", "van"]) == 1 and backlog.pop(["red", "van"]) == 2
  expect backlog.lanes.size == 1 and backlog.size == 1
}

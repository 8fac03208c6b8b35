test "with no rules, items leave in the order that they arrived" {
  var queue = Queue<Text>.new()
  queue.push("a1", ["a"])
  queue.push("plain", [])
  queue.push("a2", ["a"])
  expect queue.size() == 3
  expect queue.next() == :item("a1") and queue.next() == :item("plain")
  expect queue.next() == :item("a2") and queue.next() == :empty
  expect queue.size() == 0
}

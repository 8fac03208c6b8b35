// Pushing items, listing them and withdrawing them.
import spacing { Policy, Queue, Rule }
import ./helpers { apart, drain, listed, push_all, queue_of, start, withdraw_all }

test "with no rules, items leave in the order that they arrived" {
  var queue = queue_of(Policy {}, "a1 2 b3 a4")
  expect queue.size() == 4
  expect drain(edit queue) == "a1 2 b3 a4"
  expect queue.size() == 0
}

test "the waiting items are listed in arrival order, with their tags and passes" {
  var queue = queue_of(Policy { rules: [Rule.gap(1h, :tag("a"))] }, "")
  expect queue.waiting().is_empty()
  push_all(edit queue, "a1 a2 3 bab4 5 a6 7")
  expect drain(edit queue) == "a1 3 5 7 until:60m"
  push_all(edit queue, "8")
  expect listed(queue) == "a2:3 bab4:2 a6:1 8:0"
  expect queue.waiting().map(waiting => waiting.tags.join(",")) == ["a", "a,b", "a", ""]
}

test "withdrawing an item at its slip limit frees what it held back" {
  policy = Policy { rules: [apart("a"), apart("b")], max_slip: 3 }
  var queue = queue_of(policy, "a1 ab2 b3 a4 b5 a6 b7 a8")
  expect drain(edit queue) == "a1 b3 a4 b5 blocked"
  expect withdraw_all(edit queue, "b7 ab2") == "ab2 b7"
  expect queue.size() == 2
  expect drain(edit queue) == "a6 blocked"
}

test "a withdrawal frees nothing that another item at the slip limit holds back" {
  var queue = queue_of(Policy { rules: [Rule.gap(1h, :tag("a"))], max_slip: 1 }, "a1 a2 a3 4 5")
  expect drain(edit queue) == "a1 4 until:60m"
  expect withdraw_all(edit queue, "a2") == "a2"
  expect drain(edit queue) == "until:60m"
  expect withdraw_all(edit queue, "a3") == "a3"
  expect drain(edit queue) == "5"
}

test "a withdrawal leaves the other items' passes as they were" {
  var queue = queue_of(Policy { rules: [Rule.gap(1h, :tag("a"))] }, "a1 a2 3 a4 5 a6 7")
  expect drain(edit queue) == "a1 3 5 7 until:60m"
  expect listed(queue) == "a2:3 a4:2 a6:1"
  expect withdraw_all(edit queue, "a4") == "a4" and listed(queue) == "a2:3 a6:1"
  expect withdraw_all(edit queue, "a2") == "a2" and listed(queue) == "a6:1"
  expect withdraw_all(edit queue, "a1") == "" and listed(queue) == "a6:1"
}

test "withdrawing every item neither ends a gap nor starts one" {
  var queue = Queue<Text>.new(Policy { rules: [Rule.gap(24h, :prefix("to:"))] })
  queue.push("1", ["to:x"])
  expect queue.next(start) == :item("1")
  queue.push("2", ["to:x"])
  queue.push("3", ["to:y"])
  expect drain(edit queue, start + 1h) == "3 until:1440m"
  expect queue.withdraw((_, _) => true) == ["2"] and queue.next(start + 1h) == :empty
  queue.push("4", ["to:z"])
  queue.push("5", ["to:x"])
  expect drain(edit queue, start + 1h) == "4 until:1440m"
  expect drain(edit queue, start + 24h) == "5"
}

test "a withdrawal's test is given each item and its tags once, in arrival order" {
  var queue = queue_of(Policy {}, "b1 bab2 3 b4"), asked = List<Text>()
  withdrawn = queue.withdraw((name, tags) => {
    asked.push("{name}:{tags.join(",")}")
    tags.has("b")
  })

  expect withdrawn == ["b1", "bab2", "b4"]
  expect asked == ["b1:b", "bab2:a,b", "3:", "b4:b"]
  expect queue.withdraw((_, _) => true) == ["3"] and queue.next(start) == :empty
}

unique type Voucher { number: Int }

test "an item needn't be one that can be copied" {
  var queue = Queue<Voucher>.new(Policy {})
  queue.push(Voucher { number: 7 }, [])
  queue.push(Voucher { number: 8 }, [])
  expect queue.waiting().map(waiting => waiting.item.number) == [7, 8]
  expect queue.request((each, _) => each.number == 7) == 1
  expect queue.withdraw((each, _) => each.number == 8).map(each => each.number) == [8]
  expect queue.next(start) is :item(voucher) and voucher.number == 7
}

// What a request marks, and when a requested item goes.
import spacing { Fallback, Policy, Queue, Rule }
import ./helpers {
  a_and_b, apart, drain, gaps, listed, numbered, only, push_all, queue_of, request_all, requested,
  restored, start, withdraw_all,
}

test "a request counts the items that meet its test, even those that were already requested" {
  var queue = queue_of(Policy {}, "a1 b2 c3 d4")
  expect request_all(edit queue, "d4") == 1
  expect request_all(edit queue, "b2 d4") == 2
  expect queue.request((_, tags) => tags.has("z")) == 0
  expect listed(queue) == "a1:0 b2:0 c3:0 d4:0" and requested(queue) == "b2 d4"
  expect drain(edit queue) == "b2 d4 a1 c3"
}

test "a request's test is given each item and its tags once, in arrival order" {
  var queue = queue_of(Policy {}, "b1 bab2 3 b4"), asked = List<Text>()
  expect request_all(edit queue, "bab2") == 1
  count = queue.request((name, tags) => {
    asked.push("{name}:{tags.join(",")}")
    tags.has("b")
  })

  expect count == 3 and requested(queue) == "b1 bab2 b4"
  expect asked == ["b1:b", "bab2:a,b", "3:", "b4:b"]
}

test "a request outlasts a restart and a new policy, and doesn't cover later arrivals" {
  var queue = queue_of(Policy {}, "a1 b2 c3")
  expect queue.request((_, tags) => tags.has("c") or tags.has("d")) == 1
  push_all(edit queue, "d4")
  queue = restored(queue)
  queue.set_policy(Policy { mix: a_and_b(2, 1, 1) })
  expect requested(queue) == "c3"
  expect drain(edit queue) == "c3 a1 b2 d4"
}

test "a request ends when its item is withdrawn" {
  var queue = queue_of(Policy {}, "a1 b2")
  expect request_all(edit queue, "b2") == 1 and withdraw_all(edit queue, "b2") == "b2"
  push_all(edit queue, "b3")
  expect requested(queue) == ""
  expect drain(edit queue) == "a1 b3"
}

test "a requested item goes first, and passes the older ones" {
  var queue = queue_of(Policy {}, "a1 b2 c3 d4")
  expect request_all(edit queue, "c3") == 1
  expect queue.next(start) == :item("c3")
  expect listed(queue) == "a1:1 b2:1 d4:0" and requested(queue) == ""
  expect drain(edit queue) == "a1 b2 d4"
}

test "requested items don't wait for the mix, but count toward it" {
  var queue = queue_of(Policy { mix: a_and_b(2, 1, 1) }, "ax1 ay2 az3 b4 b5 b6")
  expect request_all(edit queue, "ay2 az3") == 2
  expect drain(edit queue) == "ay2 az3 b4 b5 ax1 b6"
}

// A queue that has released the first of these items, and then been asked for some of the others.
fn requesting_after_first(take policy: Policy, names: Str, wanted: Str) -> Queue<Text> {
  var queue = queue_of(policy, names)
  expect queue.next(start) == :item(names.cut(' ').0)
  expect request_all(edit queue, wanted) == wanted.words().count()
  queue
}

test "others go on while a hard rule holds a requested item back" {
  var queue = requesting_after_first(gaps(1h, "a"), "a1 2 3 ax4", "ax4")
  expect queue.next(start) == :item("2")
  expect drain(edit queue, start + 1h) == "ax4 3"
}

test "a request is no reason to break a soft rule" {
  var queue = requesting_after_first(Policy { rules: [apart("a").soft()] }, "a1 ax2 ay3 4", "ay3")
  (fallback, expected): (Fallback, Str) =
    each((:relax, "4 ay3 ax2!a"), (:spacer, "4 ay3 _ ax2"), (:wait, "4 ay3 blocked"))
  expect drain(edit queue, start, fallback) == expected
}

test "a requested item is relaxed before others, but only if the fallback relaxes" {
  var queue = requesting_after_first(Policy { rules: [apart("a").soft()] }, "a1 ax2 ay3", "ay3")
  (fallback, expected): (Fallback, Str) =
    each((:relax, "ay3!a ax2!a"), (:spacer, "_ ay3 _ ax2"), (:wait, "blocked"))
  expect drain(edit queue, start, fallback) == expected
}

test "fewer breaches come before a request" {
  policy = Policy { rules: [apart("a").soft(), apart("b").soft()] }
  var queue = requesting_after_first(policy, "ab1 a2 abx3", "abx3")
  expect drain(edit queue) == "a2!a abx3!a"
}

test "the oldest request goes first, whatever the mix, and whether or not a rule is relaxed" {
  (in_any, expected) = each((1, "ax3 ab4 a2"), (2, "ax3!a ab4!a a2!a"))
  policy = Policy { rules: [Rule.at_most(1, :tag("a"), in_any).soft()], mix: only("b") }
  var queue = requesting_after_first(policy, "ab1 a2 ax3 ab4", "ax3 ab4")
  expect drain(edit queue) == expected
}

test "a requested item doesn't overtake those with identical tags, which go early for it" {
  var queue = queue_of(Policy { mix: only("b") }, "b1 a2 a3 a4 a5 b6")
  expect request_all(edit queue, "a4") == 1 and requested(queue) == "a4"
  expect drain(edit queue) == "a2 a3 a4 b1 b6 a5"
}

test "a request that can go now comes before making way for one, and then the oldest does" {
  var queue = queue_of(Policy {}, "1 a2 b3 b4 a5 c6")
  expect request_all(edit queue, "b4 a5 c6") == 3
  expect drain(edit queue) == "c6 b3 b4 a2 a5 1"
}

test "nothing goes early for a request that has been withdrawn" {
  var queue = queue_of(Policy {}, "1 a2 a3 a4")
  expect request_all(edit queue, "a3") == 1
  (unwanted, expected) = each(("a3", "1 a2 a4"), ("a2", "a3 1 a4"))
  expect withdraw_all(edit queue, unwanted) == unwanted
  expect drain(edit queue) == expected
}

test "a due item goes before a requested one" {
  var queue = queue_of(Policy { max_passes: 1 }, "a1 b2 c3")
  expect request_all(edit queue, "b2 c3") == 2
  expect drain(edit queue) == "b2 a1 c3"
}

// README.md warns of this.
test "without a maximum, a request can wait behind any number of items" {
  (max_passes, expected): (Size?, Text) =
    each((none, "{numbered("b", 3, 502)} a1 a2"), (3, "b3 b4 b5 a1 a2 {numbered("b", 6, 502)}"))

  var queue = queue_of(Policy { max_passes }, "a1 a2 {numbered("b", 3, 502)}")
  expect queue.request((name, _) => name != "a1") == 501
  expect drain(edit queue) == expected
}

test "an item that a new policy makes due goes before a requested one, even after a restart" {
  var queue = queue_of(Policy { mix: only("a") }, "b1 a2 a3 a4 a5")
  expect queue.next(start) == :item("a2") and queue.next(start) == :item("a3")
  expect request_all(edit queue, "a4") == 1
  queue.set_policy(Policy { mix: only("a"), max_passes: 1 })
  queue = restored(queue)
  expect listed(queue) == "b1:2 a4:0 a5:0" and requested(queue) == "a4"
  expect drain(edit queue) == "b1 a4 a5"
}

test "a requested item doesn't pass one that's at its slip limit" {
  policy = Policy { ..gaps(1h, "a"), max_slip: 1 }
  var queue = requesting_after_first(policy, "a1 a2 b3 4 c5", "b3 c5")
  expect drain(edit queue) == "b3 until:60m"
  expect drain(edit queue, start + 1h) == "a2 c5 4"
}

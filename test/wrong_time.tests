// A clock that's behind or ahead, and correcting the time.
import spacing { Policy, Rule }
import ./helpers {
  apart, drain, gaps, listed, push_all, queue_of, request_all, requested, restored, start,
}

const ten_years = 3653 * 24h

test "setting the clock back doesn't shorten a gap" {
  var queue = queue_of(Policy { rules: [Rule.gap(1h, :tag("a"))] }, "b1")
  expect drain(edit queue, start + 5h) == "b1"
  push_all(edit queue, "a2 a3")
  expect drain(edit queue, start) == "a2 until:360m"
  expect drain(edit queue, start + 5h + 59m) == "until:360m"
  expect drain(edit queue, start + 6h) == "a3"
}

test "after a release at a time far in the future, gaps count from that time" {
  var queue = queue_of(Policy { rules: [Rule.gap(1h, :tag("a"))] }, "b1")
  expect drain(edit queue, start + 1_000_000m) == "b1"
  push_all(edit queue, "a2 a3")
  expect drain(edit queue, start) == "a2 until:1000060m"
  expect drain(edit queue, start + 2h) == "until:1000060m"
}

test "once it's told the true time, a gap counts from then and not from a wrong time" {
  var queue = queue_of(gaps(1h, "a"), "a1 a2 a3")
  expect queue.next(start + ten_years) == :item("a1")
  expect queue.next(start + 5m) == :wait(start + ten_years + 1h)
  queue.correct_time(start + 5m)
  expect queue.next(start + 5m) == :wait(start + 65m)
  expect drain(edit queue, start + 65m) == "a2 until:125m"
}

test "the true time moves only the releases that are later, and that outlasts a restart" {
  var queue = queue_of(Policy { rules: [Rule.rate(2, :tag("a"), per: 1h)] }, "a1 a2 a3 a4")
  expect queue.next(start) == :item("a1") and queue.next(start + 40m) == :item("a2")
  save = queue.save()
  queue.correct_time(start + each(50m, 40m))
  expect queue.save() == save
  queue.correct_time(start + 10m)
  queue = restored(queue)
  expect queue.next(start + 10m) == :wait(start + 1h)
  expect drain(edit queue, start + 1h) == "a3 until:70m"
}

test "a spacer at a wrong time keeps its place, and its time is corrected like an item's" {
  var queue = queue_of(Policy { rules: [apart("a"), Rule.gap(1h, :tag("b"))] }, "a1 a2")
  expect queue.next(start) == :item("a1")
  expect queue.next(start + ten_years, :spacer) == :spacer
  queue.correct_time(start + 5m)
  push_all(edit queue, "b3 b4")
  expect drain(edit queue, start + 5m) == "a2 b3 until:65m"
}

test "the true time changes nothing before the first release" {
  var queue = queue_of(gaps(1h, "a"), "a1 a2")
  queue.correct_time(start + each(-ten_years, ten_years))
  expect drain(edit queue) == "a1 until:60m"
}

test "what a wrong time made the queue forget stays forgotten" {
  var queue = queue_of(gaps(1h, "a b"), "a1 b2 a3 b4")
  expect queue.next(start) == :item("a1") and queue.next(start + ten_years) == :item("b2")
  queue.correct_time(start + 5m)
  expect drain(edit queue, start + 5m) == "a3 until:65m"
}

test "the true time changes no release's place, and no item's passes or request" {
  var queue = queue_of(Policy { rules: [Rule.at_most(1, :tag("a"), in_any: 3)] }, "a1 a2 3 4")
  expect queue.next(start) == :item("a1") and queue.next(start + ten_years) == :item("3")
  expect request_all(edit queue, "a2") == 1
  queue.correct_time(start + 5m)
  expect listed(queue) == "a2:1 4:0" and requested(queue) == "a2"
  expect drain(edit queue, start + 5m) == "4 a2"
}

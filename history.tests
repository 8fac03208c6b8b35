import random
import tasks

fn History.stamp_count(self) -> Int { @stamps.values().sum(stamps => stamps.size) }

test "a long run of new tags needs no more memory than its windows hold" {
  var history =
    History.new([Rule.gap(1m, :prefix("to:")), Rule.at_most(5, :tag("mail"), in_any: 5)])
  for second in 0..5000 {
    history.record(["mail", "no rule:{second}", "to:{second}"], Moment.from_seconds(second))
    expect history.stamps.size < 200 and history.stamp_count() < 300
  }
}

test "mailings to many addresses each are forgotten once they leave the window" {
  // The window holds five mailings, which is 250 addresses.
  var history = History.new([Rule.gap(5m, :prefix("to:"))])
  for minute in 0..400 {
    history.record(List.filled_by(50, at => "to:{minute}.{at}"), Moment.epoch() + minute * 1m)
    expect history.stamp_count() <= 2 * 250
  }
}

type TagCount = Int where 0 <= it <= 40
type Length = Int where 1 <= it <= 12

// How many tags of the releases so far are in the window of a rule that's about them.
fn count_needed(log: [(List<Text>, Moment)], length: Int, period: Duration, now: Moment) -> Int {
  var count = 0
  for at, (tags, time) in log {
    if log.size - at < length { count += tags.count(tag => tag.starts_with("by:")) }
    if now - time < period { count += tags.count(tag => tag.starts_with("to:")) }
  }

  count
}

test "whatever is released, at most twice as much is kept as the windows have held at once" (
  most_tags: TagCount,
  length: Length,
  minutes: Length,
  seed: Int,
) {
  period = minutes * 1m
  var history =
    History.new([Rule.at_most(1, :prefix("by:"), length), Rule.gap(period, :prefix("to:")).soft()])
  var rng = random.new(seed), log = List<(List<Text>, Moment)>(), now = Moment.epoch(), peak = 0
  names = 1 + rng.below(500)
  for _ in 0..100 {
    var tags = Set<Text>()
    for _ in 0..rng.below(most_tags + 1) {
      tags.add("{["by", "to", "no rule"][rng.below(3)]}:{rng.below(names)}")
    }

    now += rng.below(3) * 1m
    history.record(tags.keys(), now)
    log.push((tags.keys(), now))
    peak = max(peak, count_needed(log, length, period, now))
    expect history.stamps.size <= history.stamp_count() <= 2 * peak
  }

  // After that many more releases, everything that has left its window is gone.
  for _ in 0..length + peak + 1 { history.record([], now + period) }
  expect history.stamps.is_empty()
}

// Each list sends one burst, and from then on just enough to stay in the window.
fn send_bursts(lists: Int, burst: Int) -> Int {
  var history = History.new([Rule.rate(2 * burst, :prefix("list:"), per: 1h)])
  var now = Moment.epoch(), started = List<Text>()
  for list in 0..lists {
    started.push("list:{list}")
    for _ in 0..burst { history.record(started.last_items(1), now) }
    for _ in 0..2 {
      now += 40m
      history.record(started, now)
    }
  }

  history.stamps.size
}

test "the room that a burst took is given back, though its tag stays in use" {
  // One burst takes about 64 KB, so all of them together would take 6 MB.
  limits = tasks.Limits { memory: 2 << 20 }
  expect tasks.isolated(limits, () => send_bursts(lists: 100, burst: 4000)) == 100
}

test "a release is remembered for as long as its longest window" {
  var history = History.new([Rule.gap(1m, :tag("a")), Rule.at_most(1, :tag("a"), in_any: 1000)])
  history.record(["a"], Moment.epoch())
  for minute in 1..1000 {
    expect not history.allows(["a"], Moment.epoch() + minute * 1m, :all_rules)
    history.record(["b"], Moment.epoch() + minute * 1m)
  }

  expect history.allows(["a"], Moment.epoch() + 1000m, :all_rules)
}

test "a save that no history could have made is refused" {
  first = SavedRelease { skipped: 0, time: Moment.epoch(), tags: Set() }
  expect History.restore([], [first, SavedRelease { ..first, skipped: 1 << 50 }]) is not none
  expect History.restore([], [first, SavedRelease { ..first, skipped: Size.largest() }]) is none
  expect History.restore([], [first, SavedRelease { ..first, time: first.time - 1us }]) is none
}

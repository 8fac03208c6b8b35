// What a caller gets by asking for each kind of hard rule, in any state that a queue can reach.
// These start from the calls that build the rules, and count the releases without using a Window.
// They count all that has carried over, and only let off a stretch in which every item with the tag
// came before the outset.

part of spacing

// No `in_any` releases in a row, or fewer, have more than `limit` items with the tag.
pub proof fn at_most_is_kept(
  queue: Queue<Int>,
  limit: Count,
  scope: Scope,
  in_any: Count,
  tag: Text,
) {
  require queue.policy.rules.has(Rule.at_most(limit, scope, in_any)), is_about(scope, tag)

  spec log = queue.history.log
  claim every end in 0..=log.size {
    log[max(end - in_any, 0)..end].count(release => release.tags.has(tag)) <= limit
      or every at in max(end - in_any, 0)..end {
        at < queue.outset.position or not log[at].tags.has(tag)
      }
  }

  prove every end in 1..=log.size {
    if any at in max(end - in_any, 0)..end {
      at >= queue.outset.position and log[at].tags.has(tag)
    } {
      log[max(end - in_any, 0)..end].count(release => release.tags.has(tag)) <= limit
    }
  } by {
    start = max(end - in_any, 0)
    last = log[end - 1].stamp
    prove count_up_to(log, tag, :releases(in_any), last) <= limit
    prove count_up_to(log[start..end], tag, :releases(in_any), last) <= limit
  }
}

// No period of length `per`, whenever it starts, has more than `limit` items with the tag.
pub proof fn rate_is_kept(
  queue: Queue<Int>,
  limit: Count,
  scope: Scope,
  per: Period,
  tag: Text,
  start: Moment,
) {
  require queue.policy.rules.has(Rule.rate(limit, scope, per)), is_about(scope, tag)

  spec log = queue.history.log
  claim log.count(
    release => release.tags.has(tag)
      and 0 <= release.stamp.time.micros() - start.micros() < per.micros()
  ) <= limit
    or every at, release in log {
      if release.tags.has(tag)
          and 0 <= release.stamp.time.micros() - start.micros() < per.micros() {
        at < queue.outset.position
      }
    }

  end = Stamp { position: log.size, time: start + (per - 1us) }
  prove if has_any_since(log, tag, :time(per), end, queue.outset) {
    count_up_to(log, tag, :time(per), end) <= limit
  }
}

// Any two items with the tag are released at least `period` apart.
pub proof fn gap_is_kept(queue: Queue<Int>, period: Period, scope: Scope, tag: Text) {
  require queue.policy.rules.has(Rule.gap(period, scope)), is_about(scope, tag)

  spec log = queue.history.log
  claim every j in 0..log.size {
    every i in 0..j {
      if j >= queue.outset.position and log[i].tags.has(tag) and log[j].tags.has(tag) {
        log[j].stamp.time.micros() - log[i].stamp.time.micros() >= period.micros()
      }
    }
  }
}

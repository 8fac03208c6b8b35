// Remembers when each tag was released, and works out what the rules allow next.

part proofs/history

import ./releases {
  Release, Stamp, count_breaches, count_within, has_no_repeats, is_about, is_carried_over,
  is_no_later, is_time_corrected, is_within, would_break, would_count,
}
import ./rules { Breach, Rule, Window }

// Whether two releases are close enough to fall in one window.
fn share_window(window: Window, earlier: Stamp, later: Stamp) -> Bool {
  claim result == is_within(window, earlier, later)

  match window {
    :releases(count) => later.position - earlier.position < count
    :time(period) => later.time - earlier.time < period
  }
}

// Whether any rule would count an earlier release of the tag against a later one.
fn is_counted(rules: [Rule], tag: Str, earlier: Stamp, later: Stamp) -> Bool {
  claim result == would_count(rules, tag, earlier, later)

  rules.any(rule => rule.scope.covers(tag) and share_window(rule.window, earlier, later))
}

const earliest_time =
  Moment.checked_from_micros(-(1 << 59)) else panic("a Moment goes back this far")

// Which of the rules an item has to keep.
pub type Enforced = all_rules | hard_rules

fn Enforced.includes(self, rule: Rule) -> Bool { self is :all_rules or not rule.is_soft }

pub type History {
  pub readonly rules: List<Rule>,
  // Each tag's releases, oldest first, less some that no rule can count any more.
  stamps: Map<Text, List<Stamp>>,
  // The earliest stamp that the next release could get: the next position, at the time of the last
  // release, or at first the earliest time that there is. So a release that no rule counts at the
  // frontier can't count against any that's still to come, and may be forgotten.
  pub readonly frontier: Stamp,
  // How many more releases and stamps, taken together, to record before forgetting old ones again.
  until_sweep: Int,
  // Each release, less the tags that were forgotten at a restore, a change of rules or a
  // correction of the time.
  pub readonly log: ProofOnly<List<Release>>,
}
  claim @frontier.position == @log.size
  claim every at, release in @log { release.stamp.position == at }
  claim every j in 0..@log.size {
    every i in 0..j { @log[i].stamp.time <= @log[j].stamp.time }
  }
  claim @frontier.time == if @log.last() is some(last) { last.stamp.time } else { earliest_time }
  claim every tag: Text {
    stands_for(stamps_of(@stamps, tag), @log, @rules, tag, @frontier)
  }

pub fn History.new(take rules: List<Rule>) -> History {
  claim result.rules == old rules and result.log.size == 0

  History {
    rules,
    stamps: Map(),
    frontier: Stamp { position: 0, time: earliest_time },
    until_sweep: 0,
    log: proof_only([]),
  }
}

// The stamp that a release would get now, which is the frontier moved on to the caller's time.
// While the caller's clock is behind the frontier, time stands still.
pub fn History.stamp(self, now: Moment) -> Stamp {
  claim result.position == @log.size
  claim result.time == if @log.last() is some(last) { max(now, last.stamp.time) } else { now }

  Stamp { ..@frontier, time: max(now, @frontier.time) }
}

pub fn History.record(edit self, tags: [Text], now: Moment) {
  proved require has_no_repeats(tags)
  claim @rules == old @rules
  claim @log == old @log + [Release { tags, stamp: (old self).stamp(now) }]

  stamp = @stamp(now)
  for at, tag in tags {
    invariant every other: Text {
      stamps_of(@stamps, other)
        == if tags[..at].has(other) {
          stamps_of(old @stamps, other) + [stamp]
        } else {
          stamps_of(old @stamps, other)
        }
    }

    @stamps.get_or_insert(tag, []).push(stamp)
  }

  @log = proof_only(@log + [Release { tags, stamp }])
  @frontier = Stamp { ..stamp, position: stamp.position + 1 }
  prove every tag: Text {
    stands_for(stamps_of(@stamps, tag), @log, @rules, tag, @frontier)
  } by {
    recording_is_safe(
      stamps_of(old @stamps, tag),
      old @log,
      @rules,
      tag,
      old @frontier,
      Release { tags, stamp },
      @frontier,
    )
  }

  @until_sweep -= 1 + tags.size
  if @until_sweep <= 0 { @sweep() }
}

// The new rules only see the releases that the old ones still count, however long ago the last
// sweep was.
pub fn History.set_rules(edit self, take rules: List<Rule>) {
  claim @rules == old rules
  claim is_carried_over(@log, old @log, old @rules)

  // A sweep visits every stamp, and only different rules could count one that has left its window.
  if rules != @rules { @sweep() }
  @log = proof_only(only_counted(@log, @rules, @frontier))
  @rules = rules
  prove every tag: Text {
    stands_for(stamps_of(@stamps, tag), @log, @rules, tag, @frontier)
  } by {
    changing_rules_is_safe(
      stamps_of(old @stamps, tag),
      old @log,
      old @rules,
      tag,
      @frontier,
      @rules,
    )
  }
}

// Each release that's later than the true time counts as made then.
pub fn History.correct_time(edit self, true_time: Moment) {
  claim @rules == old @rules
  claim is_time_corrected(@log, old @log, @rules, true_time)

  // Without this, whether a release came back into its window would depend on the last sweep.
  @sweep()
  spec swept = @stamps
  for _, edit stamps in @stamps {
    invariant every tag: Text {
      stamps_of(@stamps, tag)
        == if _rest.has(tag) {
          stamps_of(swept, tag)
        } else {
          corrected_stamps(stamps_of(swept, tag), true_time)
        }
    }

    stamps = stamps.map(stamp => Stamp { ..stamp, time: min(stamp.time, true_time) })
  }

  @log = proof_only(corrected_log(only_counted(@log, @rules, @frontier), true_time))
  @frontier.time = min(@frontier.time, true_time)
  prove every tag: Text {
    stands_for(stamps_of(@stamps, tag), @log, @rules, tag, @frontier)
  } by {
    correcting_time_is_safe(
      stamps_of(old @stamps, tag),
      old @log,
      @rules,
      tag,
      old @frontier,
      true_time,
    )
  }
}

// Forgets the releases that have left every window. The next sweep comes once as much has been
// recorded as this one leaves. So the stamps at most double in between, and sweeping takes constant
// time for each, on average.
fn History.sweep(edit self) {
  claim @rules == old @rules and @log == old @log
  claim every tag: Text {
    stamps_of(@stamps, tag) == still_counted(stamps_of(old @stamps, tag), @rules, tag, @frontier)
  }

  var kept = 0
  for tag, edit stamps in @stamps {
    invariant every other: Text {
      stamps_of(@stamps, other)
        == if _rest.has(other) {
          stamps_of(old @stamps, other)
        } else {
          still_counted(stamps_of(old @stamps, other), @rules, other, @frontier)
        }
    }

    stamps.retain(stamp => is_counted(@rules, tag, stamp, @frontier))
    stamps.shrink_to_fit()
    kept += stamps.size
  }

  @stamps.retain((_, stamps) => not stamps.is_empty())
  @until_sweep = kept
  prove every tag: Text {
    stamps_of(@stamps, tag) == still_counted(stamps_of(old @stamps, tag), @rules, tag, @frontier)
  }

  prove every tag: Text {
    stands_for(stamps_of(@stamps, tag), @log, @rules, tag, @frontier)
  } by {
    sweeping_is_safe(stamps_of(old @stamps, tag), @log, @rules, tag, @frontier)
  }
}

// A release with just the tags that a rule still counts. `skipped` is how many releases came
// between it and the one that's saved before it.
pub data SavedRelease { skipped: Size, time: Moment, tags: Set<Text> }

// The releases that a rule still counts, oldest first.
pub fn History.save(self) -> List<SavedRelease> {
  if @frontier.position == 0 { return [] }

  // The last release is always saved, since the next one's place and time follow from it.
  var counted = Map<Stamp, List<Text>>()
  counted[Stamp { ..@frontier, position: @frontier.position - 1 }] = []
  for tag, stamps in @stamps {
    for stamp in stamps {
      if is_counted(@rules, tag, stamp, @frontier) { counted.get_or_insert(stamp, []).push(tag) }
    }
  }

  stamps = counted.keys().sorted_by(stamp => stamp.position)
  List.filled_by(stamps.size, at => SavedRelease {
    skipped: if at == 0 { 0 } else { stamps[at].position - stamps[at - 1].position - 1 },
    time: stamps[at].time,
    tags: Set.of(counted[stamps[at]].sorted()),
  })
}

// Returns none if no history would have been saved that way.
pub fn History.restore(take rules: List<Rule>, releases: [SavedRelease]) -> History? {
  claim if result is some(restored) { restored.rules == old rules }

  var history = History.new(rules)
  for release in releases {
    if release.time < history.frontier.time { return none }
    if Size.of(history.frontier.position + release.skipped + 1) is none { return none }
    history.skip(release.skipped)
    history.record(release.tags.keys(), release.time)
  }

  history
}

// Records this many spacers at once, at the time of the last release.
fn History.skip(edit self, count: Size) {
  claim @rules == old @rules

  @frontier.position += count
  @log = proof_only(padded(@log, @frontier.position, @frontier.time))
  prove every tag: Text {
    stands_for(stamps_of(@stamps, tag), @log, @rules, tag, @frontier)
  } by {
    waiting_is_safe(stamps_of(@stamps, tag), old @log, @rules, tag, old @frontier, @frontier)
  }
}

// If releasing the tag now would break the rule, returns the earlier release that has to leave the
// window first.
fn History.blocker(self, rule: Rule, tag: Str, now: Moment) -> Stamp? {
  proved require @rules.has(rule)
  claim (result is not none) == would_break(@log, rule, tag, @stamp(now))
  claim if result is some(earlier) { earlier.time <= @stamp(now).time }
  claim every later: Moment {
    if later >= now {
      would_break(@log, rule, tag, @stamp(later))
        == (result is some(earlier) and is_within(rule.window, earlier, @stamp(later)))
    }
  }

  spec held = stamps_of(@stamps, tag)
  prove every time: Moment {
    would_break(@log, rule, tag, @stamp(time))
      == (is_about(rule.scope, tag)
        and held.size >= rule.limit
        and is_within(rule.window, held[held.size - rule.limit], @stamp(time)))
  } by {
    counts_agree(held, @log, @rules, tag, @frontier, rule, @stamp(time))
    one_stamp_decides(held, @frontier, rule.window, @stamp(time), rule.limit)
  }

  if not rule.scope.covers(tag) { return none }
  stamps = try @stamps.get(tag)
  earlier = try stamps.get(stamps.size - rule.limit)
  if share_window(rule.window, earlier, @stamp(now)) { earlier } else { none }
}

// Whether an item with these tags can be released now.
pub fn History.allows(self, tags: [Text], now: Moment, enforced: Enforced) -> Bool {
  claim result == every rule in @rules {
    every tag in tags {
      if would_break(@log, rule, tag, @stamp(now)) { rule.is_soft and enforced is :hard_rules }
    }
  }

  @rules.all(
    rule => not enforced.includes(rule) or tags.all(tag => @blocker(rule, tag, now) is none)
  )
}

// The rules that an item with these tags would break if it were released now.
pub fn History.breaches(self, tags: [Text], now: Moment) -> List<Breach> {
  claim every breach: Breach {
    result.has(breach)
      == (@rules.has(breach.rule)
        and tags.has(breach.tag)
        and would_break(@log, breach.rule, breach.tag, @stamp(now)))
  }

  claim result.size == count_breaches(@log, @rules, tags, @stamp(now))

  var breaches = List<Breach>()
  for rule in @rules {
    for tag in tags {
      if @blocker(rule, tag, now) is not none { breaches.push(Breach { rule, tag }) }
    }
  }

  breaches
}

// What has to happen before an item can be released: some time has to pass, or something else has
// to be released, or both.
pub data Obstacles { delay: Duration = 0s, needs_releases: Bool = false }

pub fn History.obstacles(self, tags: [Text], now: Moment, enforced: Enforced) -> Obstacles {
  claim @explains(result, @rules, tags, now, enforced)

  var obstacles = Obstacles {}
  for rule in @rules {
    if not enforced.includes(rule) { continue }
    spec before = obstacles
    for i, tag in tags {
      invariant obstacles.delay >= 0s
      invariant obstacles.needs_releases
        == (before.needs_releases
          or (rule.window is :releases(_)
            and any each in tags[..i] { would_break(@log, rule, each, @stamp(now)) }))
      invariant every later: Moment {
        if later >= now {
          @has_passed(obstacles.delay, now, later)
            == (@has_passed(before.delay, now, later)
              and (rule.window is :releases(_)
                or every each in tags[..i] { not would_break(@log, rule, each, @stamp(later)) }))
        }
      }

      earlier = @blocker(rule, tag, now) else continue
      match rule.window {
        :releases(_) => obstacles.needs_releases = true
        :time(period) => {
          elapsed = @stamp(now).time - earlier.time
          obstacles.delay = max(obstacles.delay, period - elapsed)
        }
      }
    }
  }

  obstacles
}

// The claims above are written in terms of these definitions, which are never compiled.

pub spec fn History.has_passed(self, delay: Duration, now: Moment, later: Moment) -> Bool {
  @stamp(later).time.micros() - @stamp(now).time.micros() >= delay.micros()
}

// The enforced rules of time allow the tags once the delay has passed, and no sooner. It takes
// releases as well if one of the other enforced rules forbids them.
spec fn History.explains(
  self,
  obstacles: Obstacles,
  rules: [Rule],
  tags: [Text],
  now: Moment,
  enforced: Enforced,
) -> Bool {
  obstacles.delay >= 0s
    and obstacles.needs_releases == (any rule in rules {
      (not rule.is_soft or enforced is :all_rules)
        and rule.window is :releases(_)
        and any tag in tags { would_break(@log, rule, tag, @stamp(now)) }
    })
    and every later: Moment {
      if later >= now {
        @has_passed(obstacles.delay, now, later) == every rule in rules {
          if (not rule.is_soft or enforced is :all_rules) and rule.window is :time(_) {
            every tag in tags { not would_break(@log, rule, tag, @stamp(later)) }
          }
        }
      }
    }
}

// Remembers when each tag was released, and works out what the rules allow next.

import ./rules { Breach, Rule, Window }

// When something is released. Its position is the number of releases before it.
pub data Stamp { position: Size, time: Moment }

// Whether two releases are close enough to fall in one window.
fn share_window(window: Window, earlier: Stamp, later: Stamp) -> Bool {
  match window {
    :releases(count) => later.position - earlier.position < count
    :time(period) => later.time - earlier.time < period
  }
}

// Which of the rules an item has to keep.
pub type Enforced = all_rules | hard_rules

fn Enforced.includes(self, rule: Rule) -> Bool { self is :all_rules or not rule.is_soft }

pub type History {
  pub readonly rules: List<Rule>,
  // Each tag's releases, oldest first, less some that no rule can count any more.
  stamps: Map<Text, List<Stamp>>,
  position: Size,
  last_time: Moment?,
  // The position at which to forget old releases again.
  next_sweep: Int,
}

pub fn History.new(take rules: List<Rule>) -> History {
  History { rules, stamps: Map(), position: 0, last_time: none, next_sweep: 0 }
}

// The stamp that a release would get now. If the clock has been set back, time stands still until
// it catches up.
pub fn History.stamp(self, now: Moment) -> Stamp {
  Stamp { position: @position, time: max(now, @last_time else now) }
}

pub fn History.record(edit self, tags: [Text], now: Moment) {
  stamp = @stamp(now)
  for tag in tags { @stamps.get_or_insert(tag, []).push(stamp) }
  @position += 1
  @last_time = stamp.time
  if @position >= @next_sweep { @sweep(@stamp(now)) }
}

// Forgets the releases that have left every window. The next sweep is as many releases away as
// there are stamps left, so sweeping takes constant time for each release, on average.
fn History.sweep(edit self, current: Stamp) {
  var kept = 0
  for tag, edit stamps in @stamps {
    stamps.retain(stamp => {
      @rules.any(rule => rule.scope.covers(tag) and share_window(rule.window, stamp, current))
    })

    kept += stamps.size
  }

  @stamps.retain((_, stamps) => not stamps.is_empty())
  @next_sweep = @position + kept
}

// If releasing the tag now would break the rule, returns the earlier release that has to leave the
// window first.
fn History.blocker(self, rule: Rule, tag: Str, now: Moment) -> Stamp? {
  if not rule.scope.covers(tag) { return none }
  stamps = try @stamps.get(tag)
  earlier = try stamps.get(stamps.size - rule.limit)
  if share_window(rule.window, earlier, @stamp(now)) { earlier } else { none }
}

// Whether an item with these tags can be released now.
pub fn History.allows(self, tags: [Text], now: Moment, enforced: Enforced) -> Bool {
  @rules.all(
    rule => not enforced.includes(rule) or tags.all(tag => @blocker(rule, tag, now) is none)
  )
}

// The rules that an item with these tags would break if it were released now.
pub fn History.breaches(self, tags: [Text], now: Moment) -> List<Breach> {
  var breaches = List<Breach>()
  for rule in @rules {
    for tag in tags {
      if @blocker(rule, tag, now) is not none { breaches.push(Breach { rule, tag }) }
    }
  }

  breaches
}

// What has to happen before an item can be released: some time has to pass, or something else has
// to be released, or both.
pub data Obstacles { delay: Duration = 0s, needs_releases: Bool = false }

pub fn History.obstacles(self, tags: [Text], now: Moment, enforced: Enforced) -> Obstacles {
  var obstacles = Obstacles {}
  for rule in @rules {
    if not enforced.includes(rule) { continue }
    for tag in tags {
      earlier = @blocker(rule, tag, now) else continue
      match rule.window {
        :releases(_) => obstacles.needs_releases = true
        :time(period) => {
          elapsed = @stamp(now).time - earlier.time
          obstacles.delay = max(obstacles.delay, period - elapsed)
        }
      }
    }
  }

  obstacles
}

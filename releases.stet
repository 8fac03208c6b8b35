// A release, and what the rules mean for a log of them. The log and the spec functions exist only
// for the claims, and are kept apart from the code that enforces the rules so as to check it.

import ./rules { Rule, Scope, Window }

// When something is released. Its position is the number of releases before it.
pub data Stamp { position: Size, time: Moment }

// A spacer is a release with no tags.
pub data Release { tags: List<Text>, stamp: Stamp }

pub spec fn is_about(scope: Scope, tag: Text) -> Bool {
  match scope {
    :tag(name) => name == tag
    :prefix(start) => tag.starts_with(start)
  }
}

// Whether a release is in the window that ends at `end`.
pub spec fn is_within(window: Window, stamp: Stamp, end: Stamp) -> Bool {
  match window {
    :releases(count) => stamp.position + count > end.position
    :time(period) => stamp.time.micros() + period.micros() > end.time.micros()
  }
}

pub spec fn count_within(log: [Release], tag: Text, window: Window, end: Stamp) -> Int {
  log.count(past => past.tags.has(tag) and is_within(window, past.stamp, end))
}

// Whether one more release of the tag, at this stamp, would be more than the rule allows.
pub spec fn would_break(log: [Release], rule: Rule, tag: Text, stamp: Stamp) -> Bool {
  is_about(rule.scope, tag) and count_within(log, tag, rule.window, stamp) + 1 > rule.limit
}

// A rule that would be broken for two tags counts twice.
pub spec fn count_breaches(log: [Release], rules: [Rule], tags: [Text], stamp: Stamp) -> Int {
  rules.sum(rule => tags.count(tag => would_break(log, rule, tag, stamp)))
}

// Whether some rule, hard or soft, would count a release of the tag against one at `next`.
pub spec fn would_count(rules: [Rule], tag: Text, stamp: Stamp, next: Stamp) -> Bool {
  rules.any(rule => is_about(rule.scope, tag) and is_within(rule.window, stamp, next))
}

// Each release keeps a tag exactly if one of the old rules would count that against a next release,
// at the time of the last one.
spec fn keeps_counted_tags(log: [Release], before: [Release], old_rules: [Rule]) -> Bool {
  log.size == before.size and every next: Stamp {
    every at, past in before {
      every tag: Text {
        if next.position == before.size and next.time == before[before.size - 1].stamp.time {
          log[at].tags.has(tag)
            == (past.tags.has(tag) and would_count(old_rules, tag, past.stamp, next))
        }
      }
    }
  }
}

// At a change of policy, each release keeps its place and time.
pub spec fn is_carried_over(log: [Release], before: [Release], old_rules: [Rule]) -> Bool {
  keeps_counted_tags(log, before, old_rules)
    and every at, past in before { log[at].stamp == past.stamp }
}

// When the time is corrected, each keeps its place, and its time unless that's in the future.
pub spec fn is_time_corrected(
  log: [Release],
  before: [Release],
  rules: [Rule],
  true_time: Moment,
) -> Bool {
  keeps_counted_tags(log, before, rules) and every at, past in before {
    time = if past.stamp.time > true_time { true_time } else { past.stamp.time }
    log[at].stamp == Stamp { ..past.stamp, time }
  }
}

pub spec fn is_no_later(a: Stamp, b: Stamp) -> Bool {
  a.position <= b.position and a.time <= b.time
}

pub spec fn has_no_repeats(tags: [Text]) -> Bool {
  every j in 0..tags.size {
    every i in 0..j { tags[i] != tags[j] }
  }
}

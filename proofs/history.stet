// Why a few stamps for each tag give the same answers as the whole log.

part of history

spec fn is_in_order(stamps: [Stamp], end: Stamp) -> Bool {
  (every stamp in stamps { is_no_later(stamp, end) }) and every j in 0..stamps.size {
    every i in 0..j { is_no_later(stamps[i], stamps[j]) }
  }
}

spec fn stamps_within(stamps: [Stamp], window: Window, end: Stamp) -> Int {
  stamps.count(stamp => is_within(window, stamp, end))
}

// From `since` on, every rule about the tag counts as many of these stamps as it would of the log.
spec fn stands_for(
  stamps: [Stamp],
  log: [Release],
  rules: [Rule],
  tag: Text,
  since: Stamp,
) -> Bool {
  opaque
  is_in_order(stamps, since) and every rule in rules {
    every end: Stamp {
      if is_about(rule.scope, tag) and is_no_later(since, end) {
        stamps_within(stamps, rule.window, end) == count_within(log, tag, rule.window, end)
      }
    }
  }
}

spec fn stamps_of(stamps: Map<Text, List<Stamp>>, tag: Text) -> [Stamp] {
  if stamps.get(tag) is some(found) { found } else { [] }
}

spec fn still_counted(stamps: [Stamp], rules: [Rule], tag: Text, since: Stamp) -> [Stamp] {
  stamps.filter(
    stamp => rules.any(rule => is_about(rule.scope, tag) and is_within(rule.window, stamp, since))
  )
}

proof fn recording_is_safe(
  stamps: [Stamp],
  log: [Release],
  rules: [Rule],
  tag: Text,
  since: Stamp,
  release: Release,
  next: Stamp,
) {
  require stands_for(stamps, log, rules, tag, since)
  require is_no_later(since, release.stamp), is_no_later(release.stamp, next)
  claim stands_for(
    if release.tags.has(tag) { stamps + [release.stamp] } else { stamps },
    log + [release],
    rules,
    tag,
    next,
  )
}

proof fn sweeping_is_safe(stamps: [Stamp], log: [Release], rules: [Rule], tag: Text, since: Stamp) {
  require stands_for(stamps, log, rules, tag, since)
  claim stands_for(still_counted(stamps, rules, tag, since), log, rules, tag, since)

  kept = still_counted(stamps, rules, tag, since)
  prove is_in_order(kept, since)
}

// A window holds `count` stamps exactly when it holds the one that's `count` from the end.
proof fn one_stamp_decides(stamps: [Stamp], since: Stamp, window: Window, end: Stamp, count: Int) {
  require is_in_order(stamps, since), count >= 1
  claim (stamps_within(stamps, window, end) >= count)
    == (stamps.size >= count and is_within(window, stamps[stamps.size - count], end))

  if stamps.size < count { return }

  // The stamps are in order, so a window that holds one holds all the later ones, and a window that
  // misses one misses all the earlier ones.
  at = stamps.size - count
  if is_within(window, stamps[at], end) {
    prove stamps_within(stamps[at..], window, end) == count
  } else {
    prove stamps_within(stamps[..at + 1], window, end) == 0
    prove stamps_within(stamps[at + 1..], window, end) < count
  }
}

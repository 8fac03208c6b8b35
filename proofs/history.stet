// Why a few stamps for each tag give the same answers as the whole log.

part of history

spec fn is_in_order(stamps: [Stamp], end: Stamp) -> Bool {
  (every stamp in stamps { is_no_later(stamp, end) }) and every j in 0..stamps.size {
    every i in 0..j { is_no_later(stamps[i], stamps[j]) }
  }
}

spec fn stamps_within(stamps: [Stamp], window: Window, end: Stamp) -> Int {
  stamps.count(stamp => is_within(window, stamp, end))
}

// Of these stamps, the rules still count exactly those that they would of the tag's whole log.
spec fn stands_for(
  stamps: [Stamp],
  log: [Release],
  rules: [Rule],
  tag: Text,
  since: Stamp,
) -> Bool {
  opaque
  is_in_order(stamps, since)
    and still_counted(stamps, rules, tag, since)
      == still_counted(logged(log, tag), rules, tag, since)
}

spec fn logged(log: [Release], tag: Text) -> [Stamp] {
  last = log.last() else return []
  before = logged(log[..log.size - 1], tag)
  if last.tags.has(tag) { before + [last.stamp] } else { before }
}

spec fn stamps_of(stamps: Map<Text, List<Stamp>>, tag: Text) -> [Stamp] {
  if stamps.get(tag) is some(found) { found } else { [] }
}

spec fn still_counted(stamps: [Stamp], rules: [Rule], tag: Text, since: Stamp) -> [Stamp] {
  stamps.filter(stamp => would_count(rules, tag, stamp, since))
}

spec fn only_counted(log: [Release], rules: [Rule], since: Stamp) -> [Release] {
  log.map(past => Release {
    ..past,
    tags: past.tags.filter(tag => would_count(rules, tag, past.stamp, since)),
  })
}

spec fn capped(stamp: Stamp, latest: Moment) -> Stamp {
  Stamp { ..stamp, time: min(stamp.time, latest) }
}

spec fn all_capped(stamps: [Stamp], latest: Moment) -> [Stamp] {
  stamps.map(stamp => capped(stamp, latest))
}

spec fn capped_log(log: [Release], latest: Moment) -> [Release] {
  log.map(past => Release { ..past, stamp: capped(past.stamp, latest) })
}

// The log, and then spacers at this time until it has this size.
spec fn padded(log: [Release], size: Size, time: Moment) -> [Release] {
  decreases size
  claim result.size == max(size, log.size)
  claim every at, release in result {
    if at < log.size {
      release == log[at]
    } else {
      release.stamp.position == at and release.stamp.time == time
    }
  }

  claim every tag: Text { logged(result, tag) == logged(log, tag) }

  if size <= log.size { return log }
  padded(log, size - 1, time) + [Release { tags: [], stamp: Stamp { position: size - 1, time } }]
}

// From `since` on, every rule about the tag counts as many of the stamps as it would of the log.
proof fn counts_agree(
  stamps: [Stamp],
  log: [Release],
  rules: [Rule],
  tag: Text,
  since: Stamp,
  rule: Rule,
  end: Stamp,
) {
  require stands_for(stamps, log, rules, tag, since), rules.has(rule), is_no_later(since, end)
  claim if is_about(rule.scope, tag) {
    stamps_within(stamps, rule.window, end) == count_within(log, tag, rule.window, end)
  }

  if not is_about(rule.scope, tag) { return }
  window_holds_only_counted(stamps, rules, tag, since, rule, end)
  window_holds_only_counted(logged(log, tag), rules, tag, since, rule, end)
  logged_counts_alike(log, tag, rule.window, end)
}

proof fn window_holds_only_counted(
  stamps: [Stamp],
  rules: [Rule],
  tag: Text,
  since: Stamp,
  rule: Rule,
  end: Stamp,
) {
  require rules.has(rule), is_about(rule.scope, tag), is_no_later(since, end)
  claim stamps_within(still_counted(stamps, rules, tag, since), rule.window, end)
    == stamps_within(stamps, rule.window, end)
}

proof fn logged_counts_alike(log: [Release], tag: Text, window: Window, end: Stamp) {
  claim stamps_within(logged(log, tag), window, end) == count_within(log, tag, window, end)
}

proof fn nothing_is_counted_again(
  stamps: [Stamp],
  rules: [Rule],
  tag: Text,
  since: Stamp,
  next: Stamp,
) {
  require is_no_later(since, next)
  claim still_counted(still_counted(stamps, rules, tag, since), rules, tag, next)
    == still_counted(stamps, rules, tag, next)
}

proof fn waiting_is_safe(
  stamps: [Stamp],
  log: [Release],
  rules: [Rule],
  tag: Text,
  since: Stamp,
  next: Stamp,
) {
  require stands_for(stamps, log, rules, tag, since), is_no_later(since, next)
  claim stands_for(stamps, log, rules, tag, next)

  // On both sides, what's counted later follows from what's counted now.
  nothing_is_counted_again(stamps, rules, tag, since, next)
  nothing_is_counted_again(logged(log, tag), rules, tag, since, next)
}

proof fn recording_is_safe(
  stamps: [Stamp],
  log: [Release],
  rules: [Rule],
  tag: Text,
  since: Stamp,
  release: Release,
  next: Stamp,
) {
  require stands_for(stamps, log, rules, tag, since)
  require is_no_later(since, release.stamp), is_no_later(release.stamp, next)
  claim stands_for(
    if release.tags.has(tag) { stamps + [release.stamp] } else { stamps },
    log + [release],
    rules,
    tag,
    next,
  )

  waiting_is_safe(stamps, log, rules, tag, since, next)
}

proof fn sweeping_is_safe(stamps: [Stamp], log: [Release], rules: [Rule], tag: Text, since: Stamp) {
  require stands_for(stamps, log, rules, tag, since)
  claim stands_for(still_counted(stamps, rules, tag, since), log, rules, tag, since)

  kept = still_counted(stamps, rules, tag, since)
  prove is_in_order(kept, since)
  nothing_is_counted_again(stamps, rules, tag, since, since)
}

// After a sweep, the stamps are exactly those of the log that carries over, so they suit any rules.
proof fn changing_rules_is_safe(
  stamps: [Stamp],
  log: [Release],
  rules: [Rule],
  tag: Text,
  since: Stamp,
  new_rules: [Rule],
) {
  require stands_for(stamps, log, rules, tag, since)
  claim stands_for(
    still_counted(stamps, rules, tag, since),
    only_counted(log, rules, since),
    new_rules,
    tag,
    since,
  )

  sweeping_is_safe(stamps, log, rules, tag, since)
  forgetting_matches_sweeping(log, rules, tag, since)
}

proof fn forgetting_matches_sweeping(log: [Release], rules: [Rule], tag: Text, since: Stamp) {
  claim logged(only_counted(log, rules, since), tag)
    == still_counted(logged(log, tag), rules, tag, since)

  if log.size == 0 { return }
  rest = log[..log.size - 1]
  forgetting_matches_sweeping(rest, rules, tag, since)
  prove only_counted(log, rules, since)[..log.size - 1] == only_counted(rest, rules, since)
}

// After a sweep, the stamps are exactly those of the log that carries over, and both move alike.
proof fn setting_back_is_safe(
  stamps: [Stamp],
  log: [Release],
  rules: [Rule],
  tag: Text,
  since: Stamp,
  latest: Moment,
) {
  require stands_for(stamps, log, rules, tag, since)
  claim stands_for(
    all_capped(still_counted(stamps, rules, tag, since), latest),
    capped_log(only_counted(log, rules, since), latest),
    rules,
    tag,
    capped(since, latest),
  )

  sweeping_is_safe(stamps, log, rules, tag, since)
  forgetting_matches_sweeping(log, rules, tag, since)
  capping_commutes(only_counted(log, rules, since), tag, latest)
}

proof fn capping_commutes(log: [Release], tag: Text, latest: Moment) {
  claim logged(capped_log(log, latest), tag) == all_capped(logged(log, tag), latest)

  if log.size == 0 { return }
  rest = log[..log.size - 1]
  capping_commutes(rest, tag, latest)
}

// A window holds `count` stamps exactly when it holds the one that's `count` from the end.
proof fn one_stamp_decides(stamps: [Stamp], since: Stamp, window: Window, end: Stamp, count: Int) {
  require is_in_order(stamps, since), count >= 1
  claim (stamps_within(stamps, window, end) >= count)
    == (stamps.size >= count and is_within(window, stamps[stamps.size - count], end))

  if stamps.size < count { return }

  // The stamps are in order, so a window that holds one holds all the later ones, and a window that
  // misses one misses all the earlier ones.
  at = stamps.size - count
  if is_within(window, stamps[at], end) {
    prove stamps_within(stamps[at..], window, end) == count
  } else {
    prove stamps_within(stamps[..at + 1], window, end) == 0
    prove stamps_within(stamps[at + 1..], window, end) < count
  }
}

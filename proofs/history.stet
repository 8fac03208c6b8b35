// Why a few stamps for each tag give the same answers as the whole log.

part of history

spec fn is_in_order(stamps: [Stamp], end: Stamp) -> Bool {
  (every stamp in stamps { is_no_later(stamp, end) }) and every j in 0..stamps.size {
    every i in 0..j { is_no_later(stamps[i], stamps[j]) }
  }
}

spec fn stamps_within(stamps: [Stamp], window: Window, end: Stamp) -> Int {
  stamps.count(stamp => is_within(window, stamp, end))
}

// Of these stamps, the rules still count exactly those that they would of the tag's whole log.
spec fn stands_for(
  stamps: [Stamp],
  log: [Release],
  rules: [Rule],
  tag: Text,
  frontier: Stamp,
) -> Bool {
  opaque
  is_in_order(stamps, frontier)
    and still_counted(stamps, rules, tag, frontier)
      == still_counted(logged(log, tag), rules, tag, frontier)
}

spec fn logged(log: [Release], tag: Text) -> [Stamp] {
  last = log.last() else return []
  before = logged(log[..log.size - 1], tag)
  if last.tags.has(tag) { before + [last.stamp] } else { before }
}

spec fn stamps_of(stamps: Map<Text, List<Stamp>>, tag: Text) -> [Stamp] {
  if stamps.get(tag) is some(found) { found } else { [] }
}

spec fn still_counted(stamps: [Stamp], rules: [Rule], tag: Text, frontier: Stamp) -> [Stamp] {
  stamps.filter(stamp => would_count(rules, tag, stamp, frontier))
}

spec fn only_counted(log: [Release], rules: [Rule], frontier: Stamp) -> [Release] {
  log.map(past => Release {
    ..past,
    tags: past.tags.filter(tag => would_count(rules, tag, past.stamp, frontier)),
  })
}

spec fn corrected_stamp(stamp: Stamp, true_time: Moment) -> Stamp {
  Stamp { ..stamp, time: min(stamp.time, true_time) }
}

spec fn corrected_stamps(stamps: [Stamp], true_time: Moment) -> [Stamp] {
  stamps.map(stamp => corrected_stamp(stamp, true_time))
}

spec fn corrected_log(log: [Release], true_time: Moment) -> [Release] {
  log.map(past => Release { ..past, stamp: corrected_stamp(past.stamp, true_time) })
}

// The log, and then spacers at this time until it has this size.
spec fn padded(log: [Release], size: Size, time: Moment) -> [Release] {
  decreases size
  claim result.size == max(size, log.size)
  claim every at, release in result {
    if at < log.size {
      release == log[at]
    } else {
      release.stamp.position == at and release.stamp.time == time
    }
  }

  claim every tag: Text { logged(result, tag) == logged(log, tag) }

  if size <= log.size { return log }
  padded(log, size - 1, time) + [Release { tags: [], stamp: Stamp { position: size - 1, time } }]
}

// From the frontier on, every rule about the tag counts as many of the stamps as it would of the
// log.
proof fn counts_agree(
  stamps: [Stamp],
  log: [Release],
  rules: [Rule],
  tag: Text,
  frontier: Stamp,
  rule: Rule,
  end: Stamp,
) {
  require stands_for(stamps, log, rules, tag, frontier), rules.has(rule), is_no_later(frontier, end)
  claim if is_about(rule.scope, tag) {
    stamps_within(stamps, rule.window, end) == count_within(log, tag, rule.window, end)
  }

  if not is_about(rule.scope, tag) { return }
  window_holds_only_counted(stamps, rules, tag, frontier, rule, end)
  window_holds_only_counted(logged(log, tag), rules, tag, frontier, rule, end)
  logged_counts_alike(log, tag, rule.window, end)
}

proof fn window_holds_only_counted(
  stamps: [Stamp],
  rules: [Rule],
  tag: Text,
  frontier: Stamp,
  rule: Rule,
  end: Stamp,
) {
  require rules.has(rule), is_about(rule.scope, tag), is_no_later(frontier, end)
  claim stamps_within(still_counted(stamps, rules, tag, frontier), rule.window, end)
    == stamps_within(stamps, rule.window, end)
}

proof fn logged_counts_alike(log: [Release], tag: Text, window: Window, end: Stamp) {
  claim stamps_within(logged(log, tag), window, end) == count_within(log, tag, window, end)
}

proof fn nothing_is_counted_again(
  stamps: [Stamp],
  rules: [Rule],
  tag: Text,
  frontier: Stamp,
  new_frontier: Stamp,
) {
  require is_no_later(frontier, new_frontier)
  claim still_counted(still_counted(stamps, rules, tag, frontier), rules, tag, new_frontier)
    == still_counted(stamps, rules, tag, new_frontier)
}

proof fn waiting_is_safe(
  stamps: [Stamp],
  log: [Release],
  rules: [Rule],
  tag: Text,
  frontier: Stamp,
  new_frontier: Stamp,
) {
  require stands_for(stamps, log, rules, tag, frontier), is_no_later(frontier, new_frontier)
  claim stands_for(stamps, log, rules, tag, new_frontier)

  // On both sides, what's counted later follows from what's counted now.
  nothing_is_counted_again(stamps, rules, tag, frontier, new_frontier)
  nothing_is_counted_again(logged(log, tag), rules, tag, frontier, new_frontier)
}

proof fn recording_is_safe(
  stamps: [Stamp],
  log: [Release],
  rules: [Rule],
  tag: Text,
  frontier: Stamp,
  release: Release,
  new_frontier: Stamp,
) {
  require stands_for(stamps, log, rules, tag, frontier)
  require is_no_later(frontier, release.stamp), is_no_later(release.stamp, new_frontier)
  claim stands_for(
    if release.tags.has(tag) { stamps + [release.stamp] } else { stamps },
    log + [release],
    rules,
    tag,
    new_frontier,
  )

  waiting_is_safe(stamps, log, rules, tag, frontier, new_frontier)
}

proof fn sweeping_is_safe(
  stamps: [Stamp],
  log: [Release],
  rules: [Rule],
  tag: Text,
  frontier: Stamp,
) {
  require stands_for(stamps, log, rules, tag, frontier)
  claim stands_for(still_counted(stamps, rules, tag, frontier), log, rules, tag, frontier)

  kept = still_counted(stamps, rules, tag, frontier)
  prove is_in_order(kept, frontier)
  nothing_is_counted_again(stamps, rules, tag, frontier, frontier)
}

// After a sweep, the stamps are exactly those of the log that carries over, so they suit any rules.
proof fn changing_rules_is_safe(
  stamps: [Stamp],
  log: [Release],
  rules: [Rule],
  tag: Text,
  frontier: Stamp,
  new_rules: [Rule],
) {
  require stands_for(stamps, log, rules, tag, frontier)
  claim stands_for(
    still_counted(stamps, rules, tag, frontier),
    only_counted(log, rules, frontier),
    new_rules,
    tag,
    frontier,
  )

  sweeping_is_safe(stamps, log, rules, tag, frontier)
  forgetting_matches_sweeping(log, rules, tag, frontier)
}

proof fn forgetting_matches_sweeping(log: [Release], rules: [Rule], tag: Text, frontier: Stamp) {
  claim logged(only_counted(log, rules, frontier), tag)
    == still_counted(logged(log, tag), rules, tag, frontier)

  if log.size == 0 { return }
  rest = log[..log.size - 1]
  forgetting_matches_sweeping(rest, rules, tag, frontier)
  prove only_counted(log, rules, frontier)[..log.size - 1] == only_counted(rest, rules, frontier)
}

// After a sweep, the stamps are exactly those of the log that carries over, and both move alike.
proof fn correcting_time_is_safe(
  stamps: [Stamp],
  log: [Release],
  rules: [Rule],
  tag: Text,
  frontier: Stamp,
  true_time: Moment,
) {
  require stands_for(stamps, log, rules, tag, frontier)
  claim stands_for(
    corrected_stamps(still_counted(stamps, rules, tag, frontier), true_time),
    corrected_log(only_counted(log, rules, frontier), true_time),
    rules,
    tag,
    corrected_stamp(frontier, true_time),
  )

  sweeping_is_safe(stamps, log, rules, tag, frontier)
  forgetting_matches_sweeping(log, rules, tag, frontier)
  correcting_time_commutes(only_counted(log, rules, frontier), tag, true_time)
}

proof fn correcting_time_commutes(log: [Release], tag: Text, true_time: Moment) {
  claim logged(corrected_log(log, true_time), tag) == corrected_stamps(logged(log, tag), true_time)

  if log.size == 0 { return }
  rest = log[..log.size - 1]
  correcting_time_commutes(rest, tag, true_time)
}

// A window holds `count` stamps exactly when it holds the one that's `count` from the end.
proof fn one_stamp_decides(
  stamps: [Stamp],
  frontier: Stamp,
  window: Window,
  end: Stamp,
  count: Int,
) {
  require is_in_order(stamps, frontier), count >= 1
  claim (stamps_within(stamps, window, end) >= count)
    == (stamps.size >= count and is_within(window, stamps[stamps.size - count], end))

  if stamps.size < count { return }

  // The stamps are in order, so a window that holds one holds all the later ones, and a window that
  // misses one misses all the earlier ones.
  at = stamps.size - count
  if is_within(window, stamps[at], end) {
    prove stamps_within(stamps[at..], window, end) == count
  } else {
    prove stamps_within(stamps[..at + 1], window, end) == 0
    prove stamps_within(stamps[at + 1..], window, end) < count
  }
}

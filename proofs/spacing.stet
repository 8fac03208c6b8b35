// Lemmas for the queue's claims.

part of spacing

// A window that holds the new release holds nothing that the one which ends at it doesn't.
proof fn allowed_release_keeps_hard_rules(
  log: [Release],
  rules: [Rule],
  outset: Outset,
  release: Release,
) {
  require keeps_hard_rules(log, rules, outset)
  require every rule in rules {
    every tag in release.tags {
      rule.is_soft or not would_break(log, rule, tag, release.stamp)
    }
  }

  claim keeps_hard_rules(log + [release], rules, outset)
}

// The slip limit doesn't hold back the lane with these tags, so whatever does is a release that's
// still in some rule's window.
proof fn idling_is_limited<Item: Owned>(
  queue: Queue<Item>,
  now: Moment,
  fallback: Fallback,
  tags: [Text],
) {
  require queue.backlog.lanes.has(tags), not queue.is_held_back(queue.backlog.lanes[tags].turn())
  require not queue.can_release(now, fallback)
  claim every step: Step<Item> {
    if queue.falls_back_exactly(now, fallback, step) { queue.limits_idling(fallback, step) }
  }

  prove every step: Step<Item> {
    if queue.falls_back_exactly(now, fallback, step) { queue.limits_idling(fallback, step) }
  } by {
    if step is :spacer and queue.can_go_on(now, fallback) {
      spacers_are_limited(queue, now, fallback)
    }

    if step is :wait(until) { waiting_is_limited(queue, until - 1us, until, fallback) }
    if step is :blocked {
      breach_needs_recent_release(queue, latest_time)
      passes = times_passed(queue.backlog.lanes[tags].turn(), queue.backlog.released)

      // Some rule forbids this lane even at the end of the calendar.
      prove not queue.is_within_reach(tags, passes, latest_time, fallback)
    }
  }
}

proof fn spacers_are_limited<Item: Owned>(queue: Queue<Item>, now: Moment, fallback: Fallback) {
  require queue.can_go_on(now, fallback), not queue.can_release(now, fallback)
  claim queue.limits_idling(fallback, :spacer)

  // An item that's within reach, and yet can't go, is held back by a window of releases.
  prove every rule in queue.policy.rules {
    every tag: Text {
      if rule.window is :releases(_)
          and would_break(queue.history.log, rule, tag, queue.history.stamp(now)) {
        queue.limits_idling(fallback, :spacer)
      }
    }
  }
}

proof fn waiting_is_limited<Item: Owned>(
  queue: Queue<Item>,
  too_soon: Moment,
  until: Moment,
  fallback: Fallback,
) {
  require queue.can_go_on(until, fallback), not queue.can_go_on(too_soon, fallback)
  claim any rule in queue.policy.rules { queue.may_outlast(rule, too_soon.micros()) }

  // Only a rule of time can bring an item within reach during a wait.
  prove every tags: List<Text> {
    every passes: Int {
      if queue.is_within_reach(tags, passes, until, fallback)
          and not queue.is_within_reach(tags, passes, too_soon, fallback) {
        any rule in queue.policy.rules { queue.may_outlast(rule, too_soon.micros()) }
      }
    }
  } by {
    breach_needs_recent_release(queue, too_soon)
  }
}

proof fn breach_needs_recent_release<Item: Owned>(queue: Queue<Item>, time: Moment) {
  claim every rule: Rule {
    every tag: Text {
      if rule.window is :time(_)
          and would_break(queue.history.log, rule, tag, queue.history.stamp(time)) {
        queue.may_outlast(rule, time.micros())
      }
    }
  }
}

// No item that's older than this turn, and that no hard rule is about, is due.
spec fn may_pass_others<Item: Owned>(backlog: Backlog<Item>, policy: Policy, turn: Int) -> Bool {
  every tags, lane in backlog.lanes {
    every ticket in lane.tickets() {
      if policy.is_unrestricted(tags) and ticket.turn < turn {
        not policy.makes_due(tags, times_passed(ticket.turn, backlog.released))
      }
    }
  }
}

// What `keeps_maximums` and `keeps_slip_limit` ask of one waiting item, after these releases.
spec fn Queue.is_within_limits(self, tags: [Text], turn: Int, released: [Size]) -> Bool {
  (if @policy.is_unrestricted(tags) { @policy.allowed_last_pass(tags, turn, released, @outset) })
    and if @policy.max_slip is some(most) {
      times_passed(turn, released) <= @outset.slip_limit(turn, most)
    }
}

proof fn pop_keeps_limits<Item: Owned>(
  queue: Queue<Item>,
  after: Backlog<Item>,
  key: [Text],
  item: Item,
) {
  spec before = queue.backlog

  require before.lanes.has(key), after.has_popped(before, key, item)
  require may_pass_others(before, queue.policy, before.lanes[key].turn())
  require not queue.is_held_back(before.lanes[key].turn())

  claim keeps_maximums(after, queue.policy, queue.outset)
  claim if queue.policy.max_slip is some(most) { keeps_slip_limit(after, most, queue.outset) }

  turn = before.lanes[key].turn()
  prove every tags, lane in after.lanes {
    every at, ticket in lane.tickets() { queue.is_within_limits(tags, ticket.turn, after.released) }
  } by {
    // The item was already waiting, and has one more pass if it's older than the one that went.
    prove identical(lane.tickets(), after.tickets(tags))
    prove before.lanes.has(tags)
    prove before.lanes[tags].tickets()[if tags == key { at + 1 } else { at }].turn == ticket.turn
    prove times_passed(ticket.turn, after.released)
      == times_passed(ticket.turn, before.released) + Int(ticket.turn < turn)
  }
}

// Each caller proves this again for its own type of item, so the steps keep the search short.
proof fn push_keeps_limits<Item: Owned>(
  queue: Queue<Item>,
  after: Backlog<Item>,
  tags: [Text],
  item: Item,
) {
  spec before = queue.backlog

  require after.has_pushed(before, tags, item)

  claim keeps_maximums(after, queue.policy, queue.outset)
  claim if queue.policy.max_slip is some(most) { keeps_slip_limit(after, most, queue.outset) }

  prove every key, lane in after.lanes {
    every at, ticket in lane.tickets() { queue.is_within_limits(key, ticket.turn, after.released) }
  } by {
    if at < before.tickets(key).size {
      // This item was already waiting.
      prove before.lanes.has(key) and before.lanes[key].tickets()[at].turn == ticket.turn
    } else {
      // This is the new one, which nothing has passed.
      prove ticket.turn == before.arrivals and times_passed(ticket.turn, before.released) == 0
    }
  }
}

proof fn passing_nothing_keeps_limits<Item: Owned>(queue: Queue<Item>, after: Backlog<Item>) {
  require has_no_new_turns(after.lanes, queue.backlog.lanes),
    after.released == queue.backlog.released
  claim keeps_maximums(after, queue.policy, queue.outset)
  claim if queue.policy.max_slip is some(most) { keeps_slip_limit(after, most, queue.outset) }
}

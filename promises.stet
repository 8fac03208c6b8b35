// What the queue's claims mean. None of this is compiled.

part of spacing

// What had been released when the queue was last given a policy or restored. That may already be
// beyond a limit of the policy in force, so the promise is that no later release adds to it. In a
// new queue it's nothing. Correcting the time can crowd earlier releases together, so that moves
// `position` too.
spec data Outset { position: Int, released: List<Size> }

spec fn Queue.is_at_outset(self) -> Bool {
  @outset.position == @history.log.size and @outset.released == @backlog.released
}

// No window, wherever it ends, has more of a tag than a hard rule allows, unless they all came
// before the outset.
spec fn keeps_hard_rules(log: [Release], rules: [Rule], outset: Outset) -> Bool {
  opaque
  every rule in rules {
    every tag: Text {
      every end: Stamp {
        if not rule.is_soft
            and is_about(rule.scope, tag)
            and has_any_since(log, tag, rule.window, end, outset) {
          count_up_to(log, tag, rule.window, end) <= rule.limit
        }
      }
    }
  }
}

spec fn has_any_since(
  log: [Release],
  tag: Text,
  window: Window,
  end: Stamp,
  outset: Outset,
) -> Bool {
  any at, past in log {
    at >= outset.position
      and past.tags.has(tag)
      and is_no_later(past.stamp, end)
      and is_within(window, past.stamp, end)
  }
}

spec fn count_up_to(log: [Release], tag: Text, window: Window, end: Stamp) -> Int {
  log.count(
    past => past.tags.has(tag)
      and is_no_later(past.stamp, end)
      and is_within(window, past.stamp, end)
  )
}

// Whether releasing these tags now would break this rule for this tag.
spec fn Queue.would_breach(self, tags: [Text], now: Moment, breach: Breach) -> Bool {
  @policy.rules.has(breach.rule)
    and tags.has(breach.tag)
    and would_break(@history.log, breach.rule, breach.tag, @history.stamp(now))
}

spec fn Queue.breach_count(self, tags: [Text], now: Moment) -> Int {
  count_breaches(@history.log, @policy.rules, tags, @history.stamp(now))
}

spec fn Queue.hard_rules_allow(self, tags: [Text], now: Moment) -> Bool {
  every rule in @policy.rules {
    every tag in tags {
      rule.is_soft or not would_break(@history.log, rule, tag, @history.stamp(now))
    }
  }
}

spec fn Queue.all_rules_allow(self, tags: [Text], now: Moment) -> Bool {
  every rule in @policy.rules {
    every tag in tags {
      not would_break(@history.log, rule, tag, @history.stamp(now))
    }
  }
}

spec fn Policy.is_below_slip_limit(self, passes: Int) -> Bool {
  if @max_slip is some(most) { passes < most } else { true }
}

// An item is due once it has reached `max_slip`, or any maximum that applies to it.
spec fn Policy.makes_due(self, tags: [Text], passes: Int) -> Bool {
  if not @is_below_slip_limit(passes) { return true }

  own = @max_passes_by_tag.filter(entry => tags.has(entry.0))
  if own.size > 0 {
    return not every entry in own { passes < entry.1 }
  }

  @max_passes is some(most) and not passes < most
}

spec fn Queue.is_due(self, tags: [Text], turn: Int) -> Bool {
  @policy.makes_due(tags, times_passed(turn, @backlog.released))
}

spec fn Queue.may_slip(self, turn: Int) -> Bool {
  @policy.is_below_slip_limit(times_passed(turn, @backlog.released))
}

// Whether a waiting item that arrived before this turn is at the slip limit.
spec fn Queue.is_held_back(self, turn: Int) -> Bool {
  opaque
  any _, lane in @backlog.lanes {
    any ticket in lane.tickets() { ticket.turn < turn and not @may_slip(ticket.turn) }
  }
}

// Since the outset, no item has been passed over beyond `most` times in all, whether it's waiting
// or has been released.
spec fn keeps_slip_limit<Item: Owned>(backlog: Backlog<Item>, most: Int, outset: Outset) -> Bool {
  opaque
  released = backlog.released
  (every at, turn in released {
    at < outset.released.size or times_passed(turn, released[..at]) <= outset.slip_limit(turn, most)
  })
    and every _, lane in backlog.lanes {
      every ticket in lane.tickets() {
        times_passed(ticket.turn, released) <= outset.slip_limit(ticket.turn, most)
      }
    }
}

spec fn Outset.slip_limit(self, turn: Int, most: Int) -> Int {
  max(most, times_passed(turn, @released))
}

// Whether no hard rule is about any of these tags.
spec fn Policy.is_unrestricted(self, tags: [Text]) -> Bool {
  every rule in @rules {
    every tag in tags { rule.is_soft or not is_about(rule.scope, tag) }
  }
}

// An item that no hard rule is about is never passed over once it's due.
spec fn keeps_maximums<Item: Owned>(
  backlog: Backlog<Item>,
  policy: Policy,
  outset: Outset,
) -> Bool {
  opaque
  every tags, lane in backlog.lanes {
    every ticket in lane.tickets() {
      if policy.is_unrestricted(tags) {
        policy.allowed_last_pass(tags, ticket.turn, backlog.released, outset)
      }
    }
  }
}

// If the item has been passed over since the outset, it wasn't yet due the last time.
spec fn Policy.allowed_last_pass(
  self,
  tags: [Text],
  turn: Int,
  released: [Size],
  outset: Outset,
) -> Bool {
  passes = times_passed(turn, released)
  passes == times_passed(turn, outset.released) or not @makes_due(tags, passes - 1)
}

// The tags of the last release, and the turn of the last item that was released.
spec fn Queue.last_tags(self) -> [Text] {
  if @history.log.last() is some(last) { last.tags } else { [] }
}

spec fn Queue.last_turn(self) -> Int { @backlog.released.last() else -1 }

spec fn Step.has_item(self) -> Bool { self is :item(_) | :relaxed(_, _) }

// An item comes from the front of its lane, and is logged and counted toward the mix with that
// lane's tags. A spacer is logged with none and isn't counted, and any other answer changes
// nothing.
spec fn Queue.accounts_for(self, before: Queue<Item>, now: Moment, step: Step<Item>) -> Bool {
  tags = @last_tags()
  is_logged =
    @history.log == before.history.log + [Release { tags, stamp: before.history.stamp(now) }]
  match step {
    :item(item) | :relaxed(item, _) => is_logged
      and @backlog.has_popped(before.backlog, tags, item)
      and @balance.has_recorded(before.balance, tags)
    :spacer =>
      is_logged and tags.size == 0 and identical(self, Queue { ..before, history: @history })
    :wait(_) | :blocked | :empty => identical(self, before)
  }
}

spec fn Queue.reports_breaches(self, tags: [Text], now: Moment, step: Step<Item>) -> Bool {
  match step {
    :item(_) => @all_rules_allow(tags, now)
    :relaxed(_, breaches) => breaches.size > 0
      and breaches.size == @breach_count(tags, now)
      and every breach: Breach { breaches.has(breach) == @would_breach(tags, now, breach) }
    else => true
  }
}

// If the hard rules allow a due item, wherever it is in its lane, then that item goes, or an
// older one that's due too. Here and below, the slip limit counts as a hard rule.
spec fn Queue.serves_due_items(self, before: Queue<Item>, now: Moment, step: Step<Item>) -> Bool {
  every tags, lane in before.backlog.lanes {
    every ticket in lane.tickets() {
      if before.is_due(tags, ticket.turn)
          and before.hard_rules_allow(tags, now)
          and not before.is_held_back(ticket.turn) {
        step.has_item()
          and @last_turn() <= ticket.turn
          and before.is_due(@last_tags(), @last_turn())
      }
    }
  }
}

// While some item is permitted, the queue releases one, and relaxes a rule only for a due one.
spec fn Queue.avoids_fallback(self, before: Queue<Item>, now: Moment, step: Step<Item>) -> Bool {
  every tags, lane in before.backlog.lanes {
    if before.all_rules_allow(tags, now) and not before.is_held_back(lane.turn()) {
      step is :item(_) or (step is :relaxed(_, _) and before.is_due(@last_tags(), @last_turn()))
    }
  }
}

// Whether one item would leave the mix closer to its target than another, or else as close and
// arrived no later.
spec fn Queue.suits_mix_as_well(
  self,
  tags: [Text],
  turn: Int,
  other_tags: [Text],
  other_turn: Int,
) -> Bool {
  distance = @balance.distance_after(tags)
  other_distance = @balance.distance_after(other_tags)
  distance < other_distance or (distance == other_distance and turn <= other_turn)
}

// Whether one item has as good a claim to go as another. Requests come first, and the mix only
// gives way for an item that's requested, or is ahead of one in its lane.
spec fn Queue.ranks_as_well(
  self,
  tags: [Text],
  turn: Int,
  other_tags: [Text],
  other_turn: Int,
) -> Bool {
  @backlog.lanes.get(tags) is some(lane)
    and @backlog.lanes.get(other_tags) is some(other)
    and lane.respects_requests_in(other)
    and (lane.has_request() or @suits_mix_as_well(tags, turn, other_tags, other_turn))
}

// Unless it's due, the item that goes ranks as well as any that's permitted. That's the whole order
// among those: a request that can go at once, then making way for one, then the mix, then arrival.
spec fn Queue.serves_requests_then_mix(
  self,
  before: Queue<Item>,
  now: Moment,
  step: Step<Item>,
) -> Bool {
  every tags, lane in before.backlog.lanes {
    every ticket in lane.tickets() {
      if before.all_rules_allow(tags, now) and not before.is_held_back(ticket.turn) {
        step.has_item()
          and (before.is_due(@last_tags(), @last_turn())
            or before.ranks_as_well(@last_tags(), @last_turn(), tags, ticket.turn))
      }
    }
  }
}

// The harm to a request is that it's left waiting when it could go. That only happens for the sake
// of an item that's due, or an older one that's requested too.
spec fn Queue.skips_no_ready_request(
  self,
  before: Queue<Item>,
  now: Moment,
  step: Step<Item>,
) -> Bool {
  every tags, lane in before.backlog.lanes {
    if before.is_next_requested(tags)
        and before.all_rules_allow(tags, now)
        and not before.is_held_back(lane.turn()) {
      step.has_item()
        and (before.is_due(@last_tags(), @last_turn())
          or (before.is_next_requested(@last_tags()) and @last_turn() <= lane.turn()))
    }
  }
}

// Whether the oldest item with exactly these tags is requested.
spec fn Queue.is_next_requested(self, tags: [Text]) -> Bool {
  @backlog.tickets(tags).first() is some(front) and front.is_requested
}

// These go by a fallback's name, so that they check the columns of its table.
spec fn Fallback.relaxes(self) -> Bool { self is :relax | :relax_or_spacer }
spec fn Fallback.has_spacers(self) -> Bool { self is :spacer | :relax_or_spacer }

// Whether the item at the front of some lane may go now. It may only break a soft rule if it's
// due or the fallback relaxes.
spec fn Queue.can_release(self, now: Moment, fallback: Fallback) -> Bool {
  any tags, lane in @backlog.lanes {
    not @is_held_back(lane.turn())
      and if fallback.relaxes() or @is_due(tags, lane.turn()) {
        @hard_rules_allow(tags, now)
      } else {
        @all_rules_allow(tags, now)
      }
  }
}

// Whether one item has fewer breaches than another, or else as many and ranks as well.
spec fn Queue.relaxes_as_little(
  self,
  tags: [Text],
  turn: Int,
  other_tags: [Text],
  other_turn: Int,
  now: Moment,
) -> Bool {
  count = @breach_count(tags, now)
  other_count = @breach_count(other_tags, now)
  count < other_count
    or (count == other_count and @ranks_as_well(tags, turn, other_tags, other_turn))
}

// Unless an item is due, it only breaks a soft rule if the fallback relaxes, and no item that
// the hard rules allow would do better.
spec fn Queue.relaxes_least(
  self,
  before: Queue<Item>,
  now: Moment,
  fallback: Fallback,
  step: Step<Item>,
) -> Bool {
  if step is not :relaxed(_, _) or before.is_due(@last_tags(), @last_turn()) { return true }

  fallback.relaxes() and every tags, lane in before.backlog.lanes {
    every ticket in lane.tickets() {
      if before.hard_rules_allow(tags, now) {
        before.relaxes_as_little(@last_tags(), @last_turn(), tags, ticket.turn, now)
      }
    }
  }
}

// Whether an item may go at this time, either at once or after some spacers. Enough of those empty
// any window of releases, but they do nothing for a window of time.
spec fn Queue.is_within_reach(
  self,
  tags: [Text],
  passes: Int,
  time: Moment,
  fallback: Fallback,
) -> Bool {
  every rule in @policy.rules {
    every tag in tags {
      if would_break(@history.log, rule, tag, @history.stamp(time)) {
        (rule.is_soft and (fallback.relaxes() or @policy.makes_due(tags, passes)))
          or (rule.window is :releases(_) and fallback.has_spacers())
      }
    }
  }
}

spec fn Queue.can_go_on(self, time: Moment, fallback: Fallback) -> Bool {
  any tags, lane in @backlog.lanes {
    not @is_held_back(lane.turn())
      and @is_within_reach(tags, times_passed(lane.turn(), @backlog.released), time, fallback)
  }
}

// There's only a spacer if the fallback has them, and they're all that some item needs. A wait ends
// at the first time when the queue can go on, and it's only blocked if there's no such time.
spec fn Queue.falls_back_exactly(self, now: Moment, fallback: Fallback, step: Step<Item>) -> Bool {
  match step {
    :spacer => fallback.has_spacers() and @can_go_on(now, fallback)
    :wait(until) => until > now and every later: Moment {
      if later >= now { @can_go_on(later, fallback) == (later >= until) }
    }
    :blocked => every later: Moment {
      if later >= now { not @can_go_on(later, fallback) }
    }
    :item(_) | :relaxed(_, _) | :empty => true
  }
}

const latest_time = Moment.checked_from_micros(1 << 59) else panic("a Moment goes this far")

// The harm in a fallback is a queue that stays idle. So spacers stop before they fill the longest
// window, and a wait ends within the longest period of the last release. It's only blocked by a
// window of releases when there are no spacers, or by a period that outlasts the calendar.
spec fn Queue.limits_idling(self, fallback: Fallback, step: Step<Item>) -> Bool {
  log = @history.log
  match step {
    :spacer => any rule in @policy.rules {
      rule.window is :releases(count)
        and any at, past in log { past.tags.size > 0 and log.size - at < count }
    }
    :wait(until) => any rule in @policy.rules { @may_outlast(rule, until.micros() - 1) }
    :blocked => any rule in @policy.rules {
      (rule.window is :releases(_) and not fallback.has_spacers())
        or @may_outlast(rule, latest_time.micros())
    }
    :item(_) | :relaxed(_, _) | :empty => true
  }
}

// Whether this is a rule of time, and less than its period lies between the last release and
// `micros`.
spec fn Queue.may_outlast(self, rule: Rule, micros: Int) -> Bool {
  rule.window is :time(period)
    and @history.log.last() is some(last)
    and micros - last.stamp.time.micros() < period.micros()
}

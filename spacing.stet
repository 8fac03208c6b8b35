// A release queue that keeps similar items apart.

pub module

part laws, promises, saving, proofs/spacing

import bytes { Anywhere, Bytes }
import ./backlog { Backlog, SavedBacklog, has_no_new_turns, ranks_follow_requests }
import ./envelope
import ./history { History, SavedRelease }
import ./lane { Ticket, times_passed }
import ./mix { Balance }
import ./releases {
  Release, Stamp, count_breaches, count_within, is_about, is_carried_over, is_no_later,
  is_time_corrected, is_within, would_break,
}
import ./rules

pub type Rule = rules.Rule
pub type Breach = rules.Breach
pub type Scope = rules.Scope
pub type Window = rules.Window
pub type Count = rules.Count
pub type Period = rules.Period
pub type Mix = mix.Mix
pub type MixError = mix.MixError
pub type Waiting<Item: Owned> = lane.Waiting<Item>

pub data Policy {
  rules: List<Rule> = [],
  mix: Mix = Mix.any(),
  // A tag's excess is cut to this many items. So is its shortfall, but only when an item with the
  // tag is released. Without it, a kind that has long been missing makes all of that up in a bunch.
  max_catch_up: Count? = none,
  // An item is due once this many items that arrived after it have been released. It then goes next
  // as soon as the hard rules allow. Until they do, only `max_slip` limits how far it slips.
  max_passes: Size? = none,
  // These replace `max_passes` for the items with their tags. If several apply, the lowest does.
  max_passes_by_tag: List<(Text, Size)> = [],
  // An item that has been passed over this many times, or more under an earlier policy, is due. It
  // holds back every later arrival until it has gone, even if that takes spacers or a wait.
  max_slip: Size? = none,
}

fn Policy.is_at_slip_limit(self, passes: Size) -> Bool {
  @max_slip is some(most) and passes >= most
}

fn Policy.is_due(self, tags: [Text], passes: Size) -> Bool {
  claim result == @makes_due(tags, passes)

  if @is_at_slip_limit(passes) { return true }
  if @max_passes_by_tag.any(((tag, _)) => tags.has(tag)) {
    @max_passes_by_tag.any(((tag, most)) => tags.has(tag) and passes >= most)
  } else {
    @max_passes is some(most) and passes >= most
  }
}

// What to do when no item is permitted. The queue waits if that wouldn't help.
pub table Fallback | may_relax: Bool | may_space: Bool {
  wait             | false           | false
  spacer           | false           | true
  relax            | true            | false
  relax_or_spacer  | true            | true
}

// What the caller should do next.
pub type Step<Item: Owned> =
  | item(Item)
  // The item is released, but it breaks these soft rules.
  | relaxed(Item, List<Breach>)
  // Fill one place with something that has no tags, such as a jingle or an empty carrier.
  | spacer
  // Nothing can be released before this time, unless the items or the policy change, or the time
  // is corrected.
  | wait(Moment)
  // Time won't help. It takes another fallback or policy, a withdrawal, or another item if none is
  // at `max_slip`.
  | blocked
  | empty

pub type Queue<Item: Owned> {
  policy: Policy,
  backlog: Backlog<Item>,
  history: History,
  balance: Balance,
  outset: ProofOnly<Outset>,
}
  claim @history.rules == @policy.rules
  claim identical(@balance.mix, @policy.mix) and @balance.max_catch_up == @policy.max_catch_up
  claim keeps_hard_rules(@history.log, @policy.rules, @outset)
  claim keeps_maximums(@backlog, @policy, @outset)
  claim if @policy.max_slip is some(most) { keeps_slip_limit(@backlog, most, @outset) }

pub fn Queue.new(take policy: Policy) -> Queue<Item> {
  claim identical(result.policy, old policy)
  claim result.backlog.lanes.size == 0 and result.history.log.size == 0
  claim result.backlog.released.size == 0 and result.balance.items.size == 0
  claim every tag: Text { result.balance.shortfall(tag) == 0 }
  claim result.is_at_outset()

  Queue {
    backlog: Backlog.new(),
    history: History.new(policy.rules),
    balance: Balance.new(policy.mix, policy.max_catch_up),
    outset: proof_only(Outset { position: 0, released: [] }),
    policy,
  }
}

// Waiting items keep their order, passes and requests. The new rules count an earlier release for a
// tag only if an old rule about that tag still counts it. A tag keeps its shortfall or excess only
// if its share is the same fraction as before.
pub fn Queue.set_policy(edit self, take policy: Policy) {
  claim identical(@policy, old policy) and @is_at_outset()
  claim identical(@backlog, old @backlog)
  claim is_carried_over(@history.log, (old @history).log, (old @policy).rules)
  claim @balance.carries_on_from(old @balance)

  @history.set_rules(policy.rules)
  @balance.set_mix(policy.mix, policy.max_catch_up)
  @policy = policy
  @outset = proof_only(Outset { position: @history.log.size, released: @backlog.released })
}

// Tells the queue the true time, after a clock that was ahead has been put right. If the last
// release is later than that, earlier releases carry over as at a change of policy, and each that's
// later then counts as made at the true time. Otherwise nothing changes.
pub fn Queue.correct_time(edit self, true_time: Moment) {
  claim if (old @history).log.last() is some(last) and last.stamp.time > true_time {
    is_time_corrected(@history.log, (old @history).log, @policy.rules, true_time)
      and @outset.position == @history.log.size
  } else {
    identical(self, old self)
  }

  claim identical(self, Queue { ..old self, history: @history, outset: @outset })
  claim @outset.released == (old @outset).released

  // The harm in a wrong time is a long wait. This leaves no release in the future, and `next` ends
  // a wait within one period of the last release.
  claim every release in @history.log { release.stamp.time <= true_time }

  if @history.frontier.time <= true_time { return }
  @history.correct_time(true_time)
  @outset = proof_only(Outset { ..@outset, position: @history.log.size })
}

// The number of items that are waiting.
pub fn Queue.size(self) -> Size {
  claim result == @backlog.lanes.map((_, lane) => lane.tickets().size).sum()

  @backlog.size
}

// The items that are waiting, in the order that they arrived. The list borrows from the queue, so
// copy what you need from it before you change the queue.
pub fn Queue.waiting(self) -> List<Waiting<Item>> {
  claim identical(result, @backlog.list().map(listed => listed.waiting))

  @backlog.list().map(listed => listed.waiting)
}

// Adds an item. The order of its tags doesn't matter, and nor do repeats.
pub fn Queue.push(edit self, take item: Item, tags: [Text]) {
  claim @backlog.has_pushed(old @backlog, tags, old item)
  claim identical(self, Queue { ..old self, backlog: @backlog })

  @backlog.push(item, tags)
  proof push_keeps_limits(old self, @backlog, tags, old item)
}

// Removes every waiting item that meets the test, and returns them in the order that they arrived.
// That isn't a release, so it passes nothing and counts toward no rule or mix. The test is given
// each item and its tags once, in order of arrival.
pub fn Queue.withdraw(edit self, is_unwanted: fn(Item, [Text]) -> Bool) -> List<Item> {
  claim identical(self, Queue { ..old self, backlog: @backlog })
  claim result.size == (old @backlog).size - @backlog.size
  claim any chosen: Set<Size> {
    (old @backlog).selects(chosen, is_unwanted)
      and @backlog.has_withdrawn(old @backlog, chosen)
      and any tickets: List<Ticket<Item>> {
        (old @backlog).lists_all_of(tickets, chosen)
          and identical(result, tickets.map(ticket => ticket.item))
      }
  }

  // The test is done with before anything changes, so the queue's claims hold whatever it does.
  turns = @backlog.turns_where(is_unwanted)
  withdrawn = @backlog.withdraw(turns)
  proof passing_nothing_keeps_limits(old self, @backlog)
  spec all = withdrawn
  var items = List<Item>()
  for at, Ticket { item, .. } in take withdrawn {
    invariant identical(items, all[..at].map(ticket => ticket.item))

    items.push(item)
  }

  items
}

// Requests every waiting item that meets the test, and returns how many did, counting those that
// were already requested. The test is given each item and its tags once, in order of arrival. A
// request lasts until its item is released or withdrawn.
//
// A requested item goes as soon as every rule allows, whatever the mix, though due items go first.
// So do older items with identical tags, which are released early to make way for it.
pub fn Queue.request(edit self, is_wanted: fn(Item, [Text]) -> Bool) -> Size {
  claim identical(self, Queue { ..old self, backlog: @backlog })
  claim any chosen: Set<Size> {
    (old @backlog).selects(chosen, is_wanted)
      and @backlog.has_requested(old @backlog, chosen)
      and result == (old @backlog).count_of(chosen)
  }

  turns = @backlog.turns_where(is_wanted)
  count = @backlog.request(turns)
  proof passing_nothing_keeps_limits(old self, @backlog)
  count
}

// Releases the next item, or says what to do instead. An item or a spacer counts as released at
// `now`, and any other answer leaves the queue as it was.
pub fn Queue.next(edit self, now: Moment, fallback: Fallback = :relax) -> Step<Item> {
  claim identical(@policy, old @policy)
  claim @outset == old @outset
  claim (result is :empty) == (old @backlog).lanes.is_empty()
  claim @accounts_for(old self, now, result)
  claim (old self).reports_breaches(@last_tags(), now, result)
  claim @serves_due_items(old self, now, result)
  claim @avoids_fallback(old self, now, result)
  claim @skips_no_ready_request(old self, now, result)
  claim @serves_requests_then_mix(old self, now, result)
  claim result.has_item() == (old self).can_release(now, fallback)
  claim @relaxes_least(old self, now, fallback, result)
  claim (old self).falls_back_exactly(now, fallback, result)
  claim (old self).limits_idling(fallback, result)

  if @backlog.lanes.is_empty() { return :empty }

  // If any item in a lane is due, so is the one at its front.
  prove every tags, lane in @backlog.lanes {
    every ticket in lane.tickets() {
      lane.turn() <= ticket.turn and if @is_due(tags, ticket.turn) { @is_due(tags, lane.turn()) }
    }
  }

  // No other item may go, so this one alone decides the answer.
  if @oldest_at_slip_limit() is some(tags) {
    if @history.allows(tags, now, :hard_rules) { return @release(tags, now) }
    proof idling_is_limited(self, now, fallback, tags)
    return @idle(@delay_for(tags, @backlog.lanes[tags].passes, now, fallback), now)
  }

  if @oldest_due(now) is some(tags) { return @release(tags, now) }
  if @best_permitted(now) is some(tags) { return @release(tags, now) }
  if fallback.may_relax and @best_relaxed(now) is some(tags) { return @release(tags, now) }

  proof idling_is_limited(self, now, fallback, @backlog.lanes.key_at(0))
  @idle(@shortest_delay(now, fallback), now)
}

// The answer when no item can go, given how long it is until one can, if need be after some
// spacers.
fn Queue.idle(edit self, shortest_delay: Duration?, now: Moment) -> Step<Item> {
  delay = shortest_delay else return :blocked
  if delay == 0s {
    proof allowed_release_keeps_hard_rules(@history.log, @policy.rules, @outset, Release {
      tags: [],
      stamp: @history.stamp(now),
    })

    @history.record([], now)
    return :spacer
  }

  // A gap can be so long that it ends after the last time that a Moment can hold.
  until = Moment.checked_from_micros(@history.stamp(now).time.micros() + delay.micros())
  :wait(until else return :blocked)
}

fn Queue.oldest_at_slip_limit(self) -> List<Text>? {
  claim if result is some(tags) {
    @backlog.lanes.get(tags) is some(lane) and not @may_slip(lane.turn())
  }

  claim every tags, lane in @backlog.lanes {
    @is_held_back(lane.turn()) == (result is some(oldest) and tags != oldest)
  }

  claim every turn: Int {
    @is_held_back(turn) == (result is some(oldest) and @backlog.lanes[oldest].turn() < turn)
  }

  // This saves a look at every lane.
  if @policy.max_slip is none { return none }
  @backlog.best_lane((_, lane) => lane.turn(), (_, lane) => @policy.is_at_slip_limit(lane.passes))
}

fn Queue.oldest_due(self, now: Moment) -> List<Text>? {
  claim if result is some(tags) {
    @backlog.lanes.get(tags) is some(lane)
      and @is_due(tags, lane.turn())
      and @hard_rules_allow(tags, now)
  }

  claim every tags, lane in @backlog.lanes {
    if @is_due(tags, lane.turn()) and @hard_rules_allow(tags, now) {
      result is some(chosen) and @backlog.lanes[chosen].turn() <= lane.turn()
    }
  }

  @backlog.best_lane(
    (_, lane) => lane.turn(),
    (tags, lane) => @policy.is_due(tags, lane.passes) and @history.allows(tags, now, :hard_rules),
  )
}

fn Queue.best_permitted(self, now: Moment) -> List<Text>? {
  claim if result is some(tags) {
    @backlog.lanes.has(tags) and @all_rules_allow(tags, now)
  } else {
    every tags, _ in @backlog.lanes { not @all_rules_allow(tags, now) }
  }

  claim every tags, lane in @backlog.lanes {
    if result is some(chosen) and @all_rules_allow(tags, now) {
      @ranks_as_well(chosen, @backlog.lanes[chosen].turn(), tags, lane.turn())
    }
  }

  proof ranks_follow_requests(@backlog)
  @backlog.best_lane(
    (tags, lane) => (lane.request_rank(), @balance.cost(tags), lane.turn()),
    (tags, _) => @history.allows(tags, now, :all_rules),
  )
}

fn Queue.best_relaxed(self, now: Moment) -> List<Text>? {
  claim if result is some(tags) { @backlog.lanes.has(tags) and @hard_rules_allow(tags, now) }
  claim every tags, lane in @backlog.lanes {
    if @hard_rules_allow(tags, now) {
      result is some(chosen)
        and @relaxes_as_little(chosen, @backlog.lanes[chosen].turn(), tags, lane.turn(), now)
    }
  }

  proof ranks_follow_requests(@backlog)
  @backlog.best_lane(
    (tags, lane) => (
      @history.breaches(tags, now).size,
      lane.request_rank(),
      @balance.cost(tags),
      lane.turn(),
    ),
    (tags, _) => @history.allows(tags, now, :hard_rules),
  )
}

fn Queue.release(edit self, tags: [Text], now: Moment) -> Step<Item> {
  proved require @backlog.lanes.has(tags) and @hard_rules_allow(tags, now)
  proved require not @is_held_back(@backlog.lanes[tags].turn())
  proved require may_pass_others(@backlog, @policy, @backlog.lanes[tags].turn())
  claim identical(@policy, old @policy)
  claim @outset == old @outset
  claim result.has_item() and @accounts_for(old self, now, result)
  claim @last_tags() == tags and @last_turn() == (old @backlog).lanes[tags].turn()
  claim (old self).reports_breaches(tags, now, result)
  claim if (old self).all_rules_allow(tags, now) { result is :item(_) }

  proof allowed_release_keeps_hard_rules(@history.log, @policy.rules, @outset, Release {
    tags,
    stamp: @history.stamp(now),
  })

  breaches = @history.breaches(tags, now)
  @history.record(tags, now)
  @balance.record(tags)
  item = @backlog.pop(tags)
  proof pop_keeps_limits(old self, @backlog, tags, item)
  if breaches.is_empty() { :item(item) } else { :relaxed(item, breaches) }
}

// How long it is until an item can be released, if need be after some spacers.
fn Queue.shortest_delay(self, now: Moment, fallback: Fallback) -> Duration? {
  claim if result is some(delay) { delay >= 0s }
  claim every later: Moment {
    if later >= now {
      (any tags, lane in @backlog.lanes { @is_within_reach(tags, lane.passes, later, fallback) })
        == (result is some(delay) and @history.has_passed(delay, now, later))
    }
  }

  @backlog.lanes.filter_map((tags, lane) => @delay_for(tags, lane.passes, now, fallback)).min()
}

fn Queue.delay_for(self, tags: [Text], passes: Size, now: Moment, fallback: Fallback) -> Duration? {
  claim if result is some(delay) { delay >= 0s }
  claim every later: Moment {
    if later >= now {
      @is_within_reach(tags, passes, later, fallback)
        == (result is some(delay) and @history.has_passed(delay, now, later))
    }
  }

  may_relax = fallback.may_relax or @policy.is_due(tags, passes)
  obstacles = @history.obstacles(tags, now, if may_relax { :hard_rules } else { :all_rules })
  if obstacles.needs_releases and not fallback.may_space { none } else { obstacles.delay }
}

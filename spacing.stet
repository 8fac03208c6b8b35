// A release queue that keeps similar items apart.

pub module

import ./backlog { Backlog }
import ./history { History }
import ./mix { Balance }
import ./rules

pub type Rule = rules.Rule
pub type Breach = rules.Breach
pub type Scope = rules.Scope
pub type Window = rules.Window
pub type Count = rules.Count
pub type Period = rules.Period
pub type Mix = mix.Mix
pub type MixError = mix.MixError

pub data Policy {
  rules: List<Rule> = [],
  mix: Mix = Mix.any(),
  // When a tag is more than this many items behind or ahead of its target, the rest is written off.
  // Without it, a kind that has been missing for a long time makes all of that up in one bunch.
  max_catch_up: Count? = none,
  // An item is due once this many items that arrived after it have been released. It then goes next
  // as soon as the hard rules allow. Without a maximum, an item can be passed over forever.
  max_passes: Size? = none,
  // These replace `max_passes` for the items with their tags. If several apply, the lowest does.
  max_passes_by_tag: List<(Text, Size)> = [],
}

fn Policy.is_due(self, tags: [Text], passes: Size) -> Bool {
  if @max_passes_by_tag.any(((tag, _)) => tags.has(tag)) {
    @max_passes_by_tag.any(((tag, most)) => tags.has(tag) and passes >= most)
  } else {
    @max_passes is some(most) and passes >= most
  }
}

// What to do when no item is permitted. The queue waits if that wouldn't help.
pub table Fallback | may_relax: Bool | may_space: Bool {
  wait             | false           | false
  spacer           | false           | true
  relax            | true            | false
  relax_or_spacer  | true            | true
}

// What the caller should do next.
pub type Step<Item: Owned> =
  | item(Item)
  // The item is released, but it breaks these soft rules.
  | relaxed(Item, List<Breach>)
  // Fill one place with something that has no tags, such as a jingle or an empty carrier.
  | spacer
  // Nothing can be released before this time, unless another item arrives.
  | wait(Moment)
  // Time won't help. It takes another item, or another fallback.
  | blocked
  | empty

pub type Queue<Item: Owned> {
  policy: Policy,
  backlog: Backlog<Item>,
  history: History,
  balance: Balance,
}

pub fn Queue.new(take policy: Policy) -> Queue<Item> {
  Queue {
    backlog: Backlog.new(),
    history: History.new(policy.rules),
    balance: Balance.new(policy.mix, policy.max_catch_up),
    policy,
  }
}

// The number of items that are waiting.
pub fn Queue.size(self) -> Size { @backlog.size }

// Adds an item. The order of its tags doesn't matter, and nor do repeats.
pub fn Queue.push(edit self, take item: Item, tags: [Text]) { @backlog.push(item, tags) }

// Releases the next item, or says what to do instead. An item or a spacer counts as released at
// `now`, and any other answer leaves the queue as it was.
pub fn Queue.next(edit self, now: Moment, fallback: Fallback = :relax) -> Step<Item> {
  if @backlog.lanes.is_empty() { return :empty }

  if @oldest_due(now) is some(tags) { return @release(tags, now) }
  if @best_permitted(now) is some(tags) { return @release(tags, now) }
  if fallback.may_relax and @best_relaxed(now) is some(tags) { return @release(tags, now) }

  delay = @shortest_delay(now, fallback) else return :blocked
  if delay == 0s {
    @history.record([], now)
    return :spacer
  }

  // A gap can be so long that it ends after the last time that a Moment can hold.
  until = Moment.checked_from_micros(@history.stamp(now).time.micros() + delay.micros())
  :wait(until else return :blocked)
}

fn Queue.oldest_due(self, now: Moment) -> List<Text>? {
  @backlog.best_lane(
    (_, lane) => lane.turn(),
    (tags, lane) => @policy.is_due(tags, lane.passes) and @history.allows(tags, now, :hard_rules),
  )
}

fn Queue.best_permitted(self, now: Moment) -> List<Text>? {
  @backlog.best_lane(
    (tags, lane) => (@balance.cost(tags), lane.turn()),
    (tags, _) => @history.allows(tags, now, :all_rules),
  )
}

fn Queue.best_relaxed(self, now: Moment) -> List<Text>? {
  @backlog.best_lane(
    (tags, lane) => (@history.breaches(tags, now).size, @balance.cost(tags), lane.turn()),
    (tags, _) => @history.allows(tags, now, :hard_rules),
  )
}

fn Queue.release(edit self, tags: [Text], now: Moment) -> Step<Item> {
  breaches = @history.breaches(tags, now)
  @history.record(tags, now)
  @balance.record(tags)
  item = @backlog.pop(tags)
  if breaches.is_empty() { :item(item) } else { :relaxed(item, breaches) }
}

// How long it is until an item can be released, if need be after some spacers.
fn Queue.shortest_delay(self, now: Moment, fallback: Fallback) -> Duration? {
  delays = @backlog.lanes.filter_map((tags, lane) => {
    may_relax = fallback.may_relax or @policy.is_due(tags, lane.passes)
    obstacles = @history.obstacles(tags, now, if may_relax { :hard_rules } else { :all_rules })
    if obstacles.needs_releases and not fallback.may_space { none } else { obstacles.delay }
  })

  delays.min()
}

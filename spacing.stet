// A release queue that keeps similar items apart.

pub module

import ./backlog { Backlog }
import ./history { History }
import ./rules

pub type Rule = rules.Rule
pub type Scope = rules.Scope
pub type Window = rules.Window
pub type Count = rules.Count
pub type Period = rules.Period

pub data Policy { rules: List<Rule> = [] }

// What the caller should do next.
pub type Step<Item: Owned> =
  | item(Item)
  // Items are waiting, but the rules allow none of them.
  | blocked
  | empty

pub type Queue<Item: Owned> { backlog: Backlog<Item>, history: History }

pub fn Queue.new(take policy: Policy) -> Queue<Item> {
  Queue { backlog: Backlog.new(), history: History.new(policy.rules) }
}

// The number of items that are waiting.
pub fn Queue.size(self) -> Size { @backlog.size }

// Adds an item. The order of its tags doesn't matter, and nor do repeats.
pub fn Queue.push(edit self, take item: Item, tags: [Text]) { @backlog.push(item, tags) }

// Releases the next item, if the rules allow one at this time.
pub fn Queue.next(edit self, now: Moment) -> Step<Item> {
  if @backlog.lanes.is_empty() { return :empty }

  tags = @backlog.best_lane((_, lane) => lane.turn(), (key, _) => @history.allows(key, now))
    else return :blocked
  @history.record(tags, now)
  :item(@backlog.pop(tags))
}

// A release queue that keeps similar items apart.

pub module

import ./backlog { Backlog }

// What the caller should do next.
pub type Step<Item: Owned> = item(Item) | empty

pub type Queue<Item: Owned> { backlog: Backlog<Item> }

pub fn Queue.new() -> Queue<Item> { Queue { backlog: Backlog.new() } }

// The number of items that are waiting.
pub fn Queue.size(self) -> Size { @backlog.size }

// Adds an item. The order of its tags doesn't matter, and nor do repeats.
pub fn Queue.push(edit self, take item: Item, tags: [Text]) { @backlog.push(item, tags) }

// Releases the next item.
pub fn Queue.next(edit self) -> Step<Item> {
  tags = @backlog.lanes.keys().min_by(key => @backlog.lanes[key].turn()) else return :empty
  :item(@backlog.pop(tags))
}

// The items that are waiting. Those with identical tags share a lane, and only leave from its
// front, so whatever picks the lane can't change their order.

type Entry<Item: Owned> {
  item: Item,
  // The number of items that arrived before this one.
  turn: Size,
  // How many more times it has been passed over than the entry behind it. Keeping differences lets
  // a release pass a whole run of entries without visiting each one.
  extra_passes: Size = 0,
}

pub type Lane<Item: Owned> {
  entries: Deque<Entry<Item>>,
  // How many times the item at the front has been passed over by one that arrived after it.
  pub readonly passes: Size = 0,
}

// The turn of the item at the front.
pub fn Lane.turn(self) -> Size { @entries[0].turn }

// Counts a pass against every entry that arrived before this turn.
fn Lane.pass(edit self, turn: Size) {
  var low: Size = 0, high = @entries.size
  while low < high {
    middle = (low + high) / 2
    if @entries[middle].turn < turn { low = middle + 1 } else { high = middle }
  }

  if low == 0 { return }
  @entries[low - 1].extra_passes += 1
  @passes += 1
}

fn Lane.pop(edit self) -> Entry<Item> {
  entry = @entries.pop_front() else panic("no lane is empty")
  @passes -= entry.extra_passes
  entry
}

pub type Backlog<Item: Owned> {
  // A lane's key is its tags, sorted and without repeats. No lane is empty.
  pub readonly lanes: Map<List<Text>, Lane<Item>>,
  pub readonly size: Size,
  arrivals: Size,
}

pub fn Backlog.new() -> Backlog<Item> { Backlog { lanes: Map(), size: 0, arrivals: 0 } }

pub fn Backlog.push(edit self, take item: Item, tags: [Text]) {
  edit lane = @lanes.get_or_insert(lane_key(tags), Lane { entries: Deque() })
  lane.entries.push_back(Entry { item, turn: @arrivals })
  @arrivals += 1
  @size += 1
}

// Returns the key of the eligible lane with the lowest rank. Eligibility costs more to work out, so
// it's only tested for a lane that outranks the best so far.
pub fn Backlog.best_lane<Item: Owned, Rank: Ordered + Plain>(
  self,
  rank_of: fn([Text], Lane<Item>) -> Rank,
  is_eligible: fn([Text], Lane<Item>) -> Bool,
) -> List<Text>? {
  var best: (Size, Rank)? = none
  for at in 0..@lanes.size {
    key = @lanes.key_at(at)
    lane = @lanes.value_at(at)
    rank = rank_of(key, lane)
    if best is some((_, best_rank)) and best_rank <= rank { continue }
    if is_eligible(key, lane) { best = (at, rank) }
  }

  (at, _) = try best
  copy @lanes.key_at(at)
}

// Removes the item at the front of a lane, which passes over all the older items that are left.
pub fn Backlog.pop(edit self, key: [Text]) -> Item {
  edit lane = @lanes[key]
  entry = lane.pop()
  if lane.entries.is_empty() { _ = @lanes.swap_remove(key) }
  for _, edit other in @lanes { other.pass(entry.turn) }
  @size -= 1
  take entry.item
}

fn lane_key(tags: [Text]) -> List<Text> {
  var key = tags.sorted()
  key.dedup()
  key
}

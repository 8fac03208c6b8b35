// The saved form of a backlog, and how one is rebuilt from it.

part of backlog

// All that's saved of the waiting items but the items themselves. The entries are in order of
// arrival, and each has the index of its tags in `tag_sets`.
pub data SavedBacklog { tag_sets: List<List<Text>>, entries: List<SavedEntry> }
pub data SavedEntry { tag_set: Size, passes: Size, is_requested: Bool = false }

pub fn SavedBacklog.of<Item: Owned>(waiting: [Waiting<Item>]) -> SavedBacklog {
  var indexes = Map<List<Text>, Size>(), entries = List<SavedEntry>()
  for each in waiting {
    tag_set = indexes.get_or_insert(each.tags, indexes.size)
    entries.push(SavedEntry { tag_set, passes: each.passes, is_requested: each.is_requested })
  }

  SavedBacklog { tag_sets: indexes.keys(), entries }
}

// Returns none if no backlog would have been saved that way.
pub fn Backlog.restore(saved: SavedBacklog, take items: List<Item>) -> Backlog<Item>? {
  require items.size == saved.entries.size

  // Whatever passed an item passed all the older ones too.
  if not saved.entries.map(entry => -entry.passes).is_sorted() { return none }
  most_passes = saved.entries.first()?.passes else 0
  arrivals = try Size.of(items.size + most_passes)
  proof passes_are_restored(saved.entries, 0)
  keys = saved.tag_sets.map(tags => lane_key(tags))

  var lanes = Map<List<Text>, Lane<Item>>()
  released: ProofOnly<List<Size>> = proof_only(passing_turns(saved.entries, 0))
  for at, item in take items {
    invariant lanes.map((_, each) => each.size()).sum() == at
    invariant every key, each in lanes {
      is_lane_key(key) and each.size() > 0 and each.is_sound(released, arrivals)
    }

    invariant every _, each in lanes {
      every ticket in each.tickets() {
        at > 0 and ticket.turn <= restored_turn(saved.entries, at - 1)
      }
    }

    invariant share_no_turns(lanes)

    entry = saved.entries[at]
    edit lane = lanes.get_or_insert(try keys.get(entry.tag_set), Lane.new())

    // Turns start again at the oldest item. Each release that passed that one and not this one had
    // arrived between them.
    turn = at + most_passes - entry.passes
    ticket = Ticket { turn, item, is_requested: entry.is_requested }
    lane.push(ticket, entry.passes, released, proof_only(arrivals))
  }

  Backlog { lanes, size: saved.entries.size, arrivals, released }
}

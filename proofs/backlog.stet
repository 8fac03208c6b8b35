// Why the lanes' ranks follow their requests, no two items share a turn, and a restored backlog has
// the passes that were saved.

part of backlog

pub proof fn ranks_follow_requests<Item: Owned>(backlog: Backlog<Item>) {
  claim every _, lane in backlog.lanes {
    lane.has_request() == (lane.request_rank() < Int.max_value())
  }

  claim every _, lane in backlog.lanes {
    every _, other in backlog.lanes {
      if lane.request_rank() <= other.request_rank() { lane.respects_requests_in(other) }
    }
  }
}

spec fn share_no_turns<Item: Owned>(lanes: Map<List<Text>, Lane<Item>>) -> Bool {
  opaque
  every key, lane in lanes {
    every other_key, other in lanes {
      every ticket in lane.tickets() {
        every other_ticket in other.tickets() {
          key == other_key or ticket.turn != other_ticket.turn
        }
      }
    }
  }
}

proof fn fewer_share_no_turns<Item: Owned>(
  lanes: Map<List<Text>, Lane<Item>>,
  before: Map<List<Text>, Lane<Item>>,
) {
  require share_no_turns(before), has_no_new_turns(lanes, before)
  claim share_no_turns(lanes)
}

pub proof fn same_tags_share_a_lane(a: [Text], b: [Text]) {
  require is_lane_key(a), is_lane_key(b), have_same_tags(a, b)
  claim a == b
}

spec fn restored_turn(entries: [SavedEntry], at: Int) -> Int {
  if 0 <= at < entries.size { at + entries[0].passes - entries[at].passes } else { 0 }
}

// The turns that a restored backlog counts as released. They're those between its items' turns, and
// enough after the last to make up all of its passes but `later`.
spec fn passing_turns(entries: [SavedEntry], later: Int) -> List<Size> {
  last = entries.last() else return []
  passing_turns(entries[..entries.size - 1], last.passes)
    + turns_after(restored_turn(entries, entries.size - 1), last.passes - later)
}

spec fn turns_after(turn: Int, count: Int) -> List<Size> {
  decreases count
  claim every each in result { turn < each <= turn + count }
  claim if turn >= 0 and count >= 0 and turn + count <= Size.largest() { result.size == count }

  if count <= 0 or not 0 <= turn + count <= Size.largest() { return [] }
  turns_after(turn, count - 1) + [Size(turn + count)]
}

proof fn passes_are_restored(entries: [SavedEntry], later: Size) {
  require every j in 0..entries.size {
    entries[j].passes >= later and every i in 0..j { entries[i].passes >= entries[j].passes }
  }

  require entries.size == 0 or entries.size + entries[0].passes <= Size.largest()
  decreases entries.size

  spec released = passing_turns(entries, later)
  claim every turn in released {
    entries.size > 0 and turn < entries.size + entries[0].passes - later
  }

  claim every at, entry in entries {
    times_passed(restored_turn(entries, at), released) == entry.passes - later
  }

  last = entries.last() else return
  rest = entries[..entries.size - 1]
  passes_are_restored(rest, last.passes)
}

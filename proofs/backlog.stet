// Why each lane's count of passes, and its rank for requests, are right.

part of backlog

// The entries are in order of arrival, and their differences add up to the true counts of passes.
spec fn Lane.is_sound(self, released: [Size], arrivals: Int) -> Bool {
  entries = @entries.items()
  (every entry in entries { entry.ticket.turn < arrivals })
    and (every j in 0..entries.size {
      every i in 0..j { entries[i].ticket.turn < entries[j].ticket.turn }
    })
    and @passes == @passes_at(0, released)
    and every i in 0..entries.size {
      entries[i].extra_passes == @passes_at(i, released) - @passes_at(i + 1, released)
    }
}

spec fn Lane.passes_at(self, at: Int, released: [Size]) -> Int {
  if 0 <= at < @entries.size { times_passed(@entries.items()[at].ticket.turn, released) } else { 0 }
}

spec fn is_oldest_request<Item: Owned>(oldest: Size?, entries: [Entry<Item>]) -> Bool {
  turn = oldest else return every entry in entries { not entry.ticket.is_requested }
  any at, entry in entries {
    entry.ticket.turn == turn
      and entry.ticket.is_requested
      and every i in 0..at { not entries[i].ticket.is_requested }
  }
}

pub proof fn ranks_follow_requests<Item: Owned>(backlog: Backlog<Item>) {
  claim every _, lane in backlog.lanes {
    lane.has_request() == (lane.request_rank() < Int.max_value())
  }

  claim every _, lane in backlog.lanes {
    every _, other in backlog.lanes {
      if lane.request_rank() <= other.request_rank() { lane.respects_requests_in(other) }
    }
  }
}

spec fn share_no_turns<Item: Owned>(lanes: Map<List<Text>, Lane<Item>>) -> Bool {
  opaque
  every key, lane in lanes {
    every other_key, other in lanes {
      every ticket in lane.tickets() {
        every other_ticket in other.tickets() {
          key == other_key or ticket.turn != other_ticket.turn
        }
      }
    }
  }
}

proof fn fewer_share_no_turns<Item: Owned>(
  lanes: Map<List<Text>, Lane<Item>>,
  before: Map<List<Text>, Lane<Item>>,
) {
  require share_no_turns(before), has_no_new_turns(lanes, before)
  claim share_no_turns(lanes)
}

pub proof fn same_tags_share_a_lane(a: [Text], b: [Text]) {
  require is_lane_key(a), is_lane_key(b), have_same_tags(a, b)
  claim a == b
}

spec fn restored_turn(entries: [SavedEntry], at: Int) -> Int {
  if 0 <= at < entries.size { at + entries[0].passes - entries[at].passes } else { 0 }
}

// The turns that a restored backlog counts as released. They're those between its items' turns, and
// enough after the last to make up all of its passes but `later`.
spec fn passing_turns(entries: [SavedEntry], later: Int) -> List<Size> {
  last = entries.last() else return []
  passing_turns(entries[..entries.size - 1], last.passes)
    + turns_after(restored_turn(entries, entries.size - 1), last.passes - later)
}

spec fn turns_after(turn: Int, count: Int) -> List<Size> {
  decreases count
  claim every each in result { turn < each <= turn + count }
  claim if turn >= 0 and count >= 0 and turn + count <= Size.largest() { result.size == count }

  if count <= 0 or not 0 <= turn + count <= Size.largest() { return [] }
  turns_after(turn, count - 1) + [Size(turn + count)]
}

proof fn passes_are_restored(entries: [SavedEntry], later: Size) {
  require every j in 0..entries.size {
    entries[j].passes >= later and every i in 0..j { entries[i].passes >= entries[j].passes }
  }

  require entries.size == 0 or entries.size + entries[0].passes <= Size.largest()
  decreases entries.size

  spec released = passing_turns(entries, later)
  claim every turn in released {
    entries.size > 0 and turn < entries.size + entries[0].passes - later
  }

  claim every at, entry in entries {
    times_passed(restored_turn(entries, at), released) == entry.passes - later
  }

  last = entries.last() else return
  rest = entries[..entries.size - 1]
  passes_are_restored(rest, last.passes)
}

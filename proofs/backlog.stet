// Why each lane's count of passes is right.

part of backlog

// The entries are in order of arrival, and their differences add up to the true counts of passes.
spec fn Lane.is_sound(self, released: [Size], arrivals: Int) -> Bool {
  entries = @entries.items()
  (every entry in entries { entry.turn < arrivals })
    and (every j in 0..entries.size {
      every i in 0..j { entries[i].turn < entries[j].turn }
    })
    and @passes == @passes_at(0, released)
    and every i in 0..entries.size {
      entries[i].extra_passes == @passes_at(i, released) - @passes_at(i + 1, released)
    }
}

spec fn Lane.passes_at(self, at: Int, released: [Size]) -> Int {
  if 0 <= at < @entries.size { times_passed(@entries.items()[at].turn, released) } else { 0 }
}

spec fn share_no_turns<Item: Owned>(lanes: Map<List<Text>, Lane<Item>>) -> Bool {
  opaque
  every key, lane in lanes {
    every other_key, other in lanes {
      every ticket in lane.tickets() {
        every other_ticket in other.tickets() { key == other_key or ticket.0 != other_ticket.0 }
      }
    }
  }
}

pub proof fn same_tags_share_a_lane(a: [Text], b: [Text]) {
  require is_lane_key(a), is_lane_key(b), have_same_tags(a, b)
  claim a == b
}

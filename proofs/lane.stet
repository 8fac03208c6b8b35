// What keeps a lane's count of passes, and its oldest request, right.

part of lane

// The entries are in order of arrival, and their differences add up to the true counts of passes.
pub spec fn Lane.is_sound(self, released: [Size], arrivals: Int) -> Bool {
  entries = @entries.items()
  (every entry in entries { entry.ticket.turn < arrivals })
    and (every j in 0..entries.size {
      every i in 0..j { entries[i].ticket.turn < entries[j].ticket.turn }
    })
    and @passes == @passes_at(0, released)
    and every i in 0..entries.size {
      entries[i].extra_passes == @passes_at(i, released) - @passes_at(i + 1, released)
    }
}

spec fn Lane.passes_at(self, at: Int, released: [Size]) -> Int {
  if 0 <= at < @entries.size { times_passed(@entries.items()[at].ticket.turn, released) } else { 0 }
}

spec fn is_oldest_request<Item: Owned>(oldest: Size?, entries: [Entry<Item>]) -> Bool {
  turn = oldest else return every entry in entries { not entry.ticket.is_requested }
  any at, entry in entries {
    entry.ticket.turn == turn
      and entry.ticket.is_requested
      and every i in 0..at { not entries[i].ticket.is_requested }
  }
}

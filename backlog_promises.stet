// What the backlog's claims mean. None of this is compiled.

part of backlog

pub spec fn Backlog.tickets(self, key: [Text]) -> [Ticket<Item>] {
  if @lanes.get(key) is some(lane) { lane.tickets() } else { [] }
}

// The item is at the back of the lane for its tags, unrequested, and every other item is as it was.
pub spec fn Backlog.has_pushed(self, before: Backlog<Item>, tags: [Text], item: Item) -> Bool {
  @arrivals == before.arrivals + 1 and @released == before.released and every key: List<Text> {
    if is_lane_key(key) and have_same_tags(key, tags) {
      pushed = Ticket { turn: before.arrivals, item, is_requested: false }
      identical(@tickets(key), before.tickets(key) + [pushed])
    } else {
      identical(@tickets(key), before.tickets(key))
    }
  }
}

// The item has left the front of this lane, and every other item is as it was.
pub spec fn Backlog.has_popped(self, before: Backlog<Item>, key: [Text], item: Item) -> Bool {
  tickets = before.tickets(key)
  tickets.size > 0
    and identical(tickets[0].item, item)
    and identical(@tickets(key), tickets[1..])
    and (every other: List<Text> {
      other == key or identical(@tickets(other), before.tickets(other))
    })
    and @released == before.released + [tickets[0].turn]
    and @arrivals == before.arrivals
}

pub spec fn Backlog.selects(self, turns: Set<Size>, test: fn(Item, [Text]) -> Bool) -> Bool {
  every tags, lane in @lanes {
    every ticket in lane.tickets() { turns.has(ticket.turn) == test(ticket.item, tags) }
  }
}

// Each lane has lost just the items with these turns. Nothing has been released, so no item's
// passes have changed.
pub spec fn Backlog.has_withdrawn(self, before: Backlog<Item>, turns: Set<Size>) -> Bool {
  @arrivals == before.arrivals and @released == before.released and every key: List<Text> {
    identical(@tickets(key), before.tickets(key).filter(ticket => not turns.has(ticket.turn)))
  }
}

// The items with these turns are now requested, and nothing else about any item has changed.
pub spec fn Backlog.has_requested(self, before: Backlog<Item>, turns: Set<Size>) -> Bool {
  @arrivals == before.arrivals and @released == before.released and every key: List<Text> {
    identical(@tickets(key), with_requests(before.tickets(key), turns))
  }
}

// How many waiting items have one of these turns.
pub spec fn Backlog.count_of(self, turns: Set<Size>) -> Int {
  @lanes.entry_list().sum(each => each.value.tickets().count(ticket => turns.has(ticket.turn)))
}

// The list is in order of arrival, and has every item with one of these turns.
pub spec fn Backlog.lists_all_of(self, list: [Ticket<Item>], turns: Set<Size>) -> Bool {
  (every j in 0..list.size {
    every i in 0..j { list[i].turn <= list[j].turn }
  })
    and every _, lane in @lanes {
      every ticket in lane.tickets() {
        if turns.has(ticket.turn) {
          any listed in list { identical(listed, ticket) }
        }
      }
    }
}

pub spec fn has_no_new_turns<Item: Owned>(
  lanes: Map<List<Text>, Lane<Item>>,
  before: Map<List<Text>, Lane<Item>>,
) -> Bool {
  opaque
  every key, lane in lanes {
    before.has(key) and every ticket in lane.tickets() {
      any earlier in before[key].tickets() { earlier.turn == ticket.turn }
    }
  }
}

// An item with this turn is waiting, and has the tags, passes and request that are listed for it.
pub spec fn Backlog.is_waiting(self, listed: Listed<Item>) -> Bool {
  any ticket in @tickets(listed.waiting.tags) {
    listed.describes(listed.waiting.tags, ticket, @released)
  }
}

pub spec fn is_lane_key(tags: [Text]) -> Bool {
  every j in 0..tags.size {
    every i in 0..j { tags[i] < tags[j] }
  }
}

pub spec fn have_same_tags(a: [Text], b: [Text]) -> Bool {
  (every tag in a { b.has(tag) }) and every tag in b { a.has(tag) }
}

// The waiting items that have one set of tags. They're only released from the front, so whatever
// picks the lane can't change their order.
//
// A lane's passes depend on what the other lanes release. So its methods are given the backlog's
// `released` and `arrivals`, which only their claims use.

part proofs/lane

// A waiting item. Its turn is the number of items that arrived before it.
pub data Ticket<Item: Owned> { turn: Size, item: Item, is_requested: Bool }

type Entry<Item: Owned> {
  ticket: Ticket<Item>,
  // How many more times it has been passed over than the entry behind it. Keeping differences lets
  // a release pass a whole run of entries without visiting each one.
  extra_passes: Size,
}

pub type Lane<Item: Owned> {
  entries: Deque<Entry<Item>>,
  // How many times the item at the front has been passed over by one that arrived after it.
  pub readonly passes: Size = 0,
  // The turn of the oldest item that's requested.
  oldest_request: Size? = none,
}
  claim is_oldest_request(@oldest_request, @entries.items())

pub fn Lane.new() -> Lane<Item> { Lane { entries: Deque() } }

pub fn Lane.size(self) -> Size { @entries.size }
pub fn Lane.is_empty(self) -> Bool { @entries.is_empty() }

// The turn of the item at the front.
pub fn Lane.turn(self) -> Size {
  claim result == @tickets()[0].turn

  @entries[0].ticket.turn
}

// Where requests put this lane in the order of release, lowest first. A requested item at the front
// of its lane can go at once. One that's further back can't overtake, so the items ahead of it are
// cleared next. Either way, the older request comes first. Every release compares this for every
// lane, so it's one number and not a pair.
pub fn Lane.request_rank(self) -> Int {
  turn = @oldest_request else return Int.max_value()
  if turn == @turn() { turn } else { Size.largest() + 1 + turn }
}

// Adds an entry at the back that has already been passed over this many times.
pub fn Lane.push(
  edit self,
  take ticket: Ticket<Item>,
  passes: Size,
  released: ProofOnly<List<Size>>,
  arrivals: ProofOnly<Size>,
) {
  proved require @is_sound(released, arrivals) and passes == times_passed(ticket.turn, released)
  proved require ticket.turn < arrivals and every older in @tickets() { older.turn < ticket.turn }
  claim @is_sound(released, arrivals)
  claim identical(@tickets(), (old self).tickets() + [old ticket])

  // A new arrival has no passes, so it's spared a look at the entry ahead of it.
  if passes > 0 {
    if edit @entries.last() is some(last) { last.extra_passes -= passes } else { @passes = passes }
  }

  if ticket.is_requested and @oldest_request is none { @oldest_request = ticket.turn }
  @entries.push_back(Entry { ticket, extra_passes: passes })
}

// Counts a pass against every entry that arrived before this turn.
pub fn Lane.pass(
  edit self,
  turn: Size,
  released: ProofOnly<List<Size>>,
  arrivals: ProofOnly<Size>,
) {
  proved require @is_sound(released, arrivals)
  claim @is_sound(released + [turn], arrivals)
  claim identical(@tickets(), (old self).tickets())

  var low: Size = 0, high = @entries.size
  while low < high {
    invariant every i in 0..low { @entries[i].ticket.turn < turn }
    invariant every i in high..@entries.size { @entries[i].ticket.turn >= turn }

    middle = (low + high) / 2
    if @entries[middle].ticket.turn < turn { low = middle + 1 } else { high = middle }
  }

  if low == 0 { return }
  @entries[low - 1].extra_passes += 1
  @passes += 1
}

pub fn Lane.pop(
  edit self,
  released: ProofOnly<List<Size>>,
  arrivals: ProofOnly<Size>,
) -> Ticket<Item> {
  proved require @is_sound(released, arrivals)
  claim @is_sound(released, arrivals) and result.turn < arrivals
  claim identical([result] + @tickets(), (old self).tickets())

  entry = @entries.pop_front() else panic("no lane is empty")
  @passes -= entry.extra_passes
  if entry.ticket.is_requested { @oldest_request = find_oldest_request(@entries) }
  take entry.ticket
}

fn find_oldest_request<Item: Owned>(entries: Deque<Entry<Item>>) -> Size? {
  claim is_oldest_request(result, entries.items())

  for entry in entries {
    if entry.ticket.is_requested { return entry.ticket.turn }
  }

  none
}

// Removes the items with these turns, and returns their tickets, from the front.
pub fn Lane.withdraw(
  edit self,
  turns: Set<Size>,
  released: ProofOnly<List<Size>>,
  arrivals: ProofOnly<Size>,
) -> List<Ticket<Item>> {
  proved require @is_sound(released, arrivals)

  spec tickets = (old self).tickets()
  claim @is_sound(released, arrivals)
  claim identical(@tickets(), tickets.filter(ticket => not turns.has(ticket.turn)))
  claim identical(result, tickets.filter(ticket => turns.has(ticket.turn)))
  claim @entries.size + result.size == tickets.size

  var kept = Lane<Item>.new(), withdrawn = List<Ticket<Item>>()
  spec var done = 0
  while not @entries.is_empty() {
    invariant @is_sound(released, arrivals) and kept.is_sound(released, arrivals)
    invariant done == kept.entries.size + withdrawn.size and done <= tickets.size
    invariant identical(@tickets(), tickets[done..])
    invariant identical(
      kept.tickets(),
      tickets[..done].filter(ticket => not turns.has(ticket.turn)),
    )
    invariant identical(withdrawn, tickets[..done].filter(ticket => turns.has(ticket.turn)))

    passes = @passes
    front = @pop(released, arrivals)
    prove identical(tickets[done], front)
    prove every ticket in tickets[..done] { ticket.turn < front.turn }
    spec done += 1
    if turns.has(front.turn) {
      withdrawn.push(front)
    } else {
      kept.push(front, passes, released, arrivals)
    }
  }

  self = kept
  withdrawn
}

// Requests the items with these turns, and returns how many there are.
pub fn Lane.request(
  edit self,
  turns: Set<Size>,
  released: ProofOnly<List<Size>>,
  arrivals: ProofOnly<Size>,
) -> Size {
  proved require @is_sound(released, arrivals)

  spec tickets = (old self).tickets()
  claim @is_sound(released, arrivals) and @entries.size == tickets.size
  claim identical(@tickets(), with_requests(tickets, turns))
  claim result == tickets.count(ticket => turns.has(ticket.turn))

  var count: Size = 0
  for at in 0..@entries.size {
    invariant count == tickets[..at].count(ticket => turns.has(ticket.turn))
    invariant @entries.size == tickets.size and every i, before in (old @entries).items() {
      is_requested = before.ticket.is_requested or (i < at and turns.has(before.ticket.turn))
      identical(@entries[i], Entry { ..before, ticket: Ticket { ..before.ticket, is_requested } })
    }

    if not turns.has(@entries[at].ticket.turn) { continue }
    @entries[at].ticket.is_requested = true
    count += 1
  }

  @oldest_request = find_oldest_request(@entries)
  count
}

// An item that's waiting, its tags, sorted and without repeats, how many times it has been passed
// over, and whether it's requested. The item and the tags are borrowed from the queue.
pub data Waiting<Item: Owned> { item: read Item, tags: [Text], passes: Size, is_requested: Bool }

// What a caller is shown of an item, with the turn that identifies it.
pub data Listed<Item: Owned> { turn: Size, waiting: Waiting<Item> }

// Each item with its turn, from the front.
pub fn Lane.list(
  self,
  tags: [Text],
  released: ProofOnly<List<Size>>,
  arrivals: ProofOnly<Size>,
) -> List<Listed<Item>> {
  proved require @is_sound(released, arrivals)
  claim result.size == @entries.size
  claim every at, listed in result { listed.describes(tags, @tickets()[at], released) }

  var list = List<Listed<Item>>(), passes = @passes
  for at, entry in @entries {
    invariant list.size == at and passes == @passes_at(at, released)

    ticket = entry.ticket
    waiting = Waiting { item: ticket.item, tags, passes, is_requested: ticket.is_requested }
    list.push(Listed { turn: ticket.turn, waiting })
    passes -= entry.extra_passes
  }

  list
}

// The claims above are written in terms of these definitions, which are never compiled.

// The ticket of each entry, from the front.
pub spec fn Lane.tickets(self) -> [Ticket<Item>] { @entries.items().map(entry => entry.ticket) }

// How many items that arrived after this turn have been released.
pub spec fn times_passed(turn: Int, released: [Size]) -> Int {
  released.count(other => other > turn)
}

pub spec fn with_requests<Item: Owned>(
  tickets: [Ticket<Item>],
  turns: Set<Size>,
) -> [Ticket<Item>] {
  tickets.map(ticket => Ticket {
    ..ticket,
    is_requested: ticket.is_requested or turns.has(ticket.turn),
  })
}

pub spec fn Lane.has_request(self) -> Bool {
  any ticket in @tickets() { ticket.is_requested }
}

// Whether releasing this lane's front item is fair to each request in the other lane. One at the
// front gives way only to an older request that goes at once. One that's further back gives way to
// any request that goes at once, or to clearing the way for an older one.
pub spec fn Lane.respects_requests_in(self, other: Lane<Item>) -> Bool {
  every other_at, request in other.tickets() {
    if request.is_requested {
      any at, own in @tickets() {
        own.is_requested
          and if other_at == 0 {
            at == 0 and own.turn <= request.turn
          } else {
            at == 0 or own.turn <= request.turn
          }
      }
    }
  }
}

pub spec fn Listed.describes(self, tags: [Text], ticket: Ticket<Item>, released: [Size]) -> Bool {
  @turn == ticket.turn
    and identical<Item>(@waiting.item, ticket.item)
    and @waiting.tags == tags
    and @waiting.passes == times_passed(ticket.turn, released)
    and @waiting.is_requested == ticket.is_requested
}

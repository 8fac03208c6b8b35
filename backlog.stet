// The items that are waiting. Those with identical tags share a lane.

part backlog_promises, backlog_saving, proofs/backlog

import ./lane { Lane, Listed, Ticket, Waiting, times_passed, with_requests }

pub type Backlog<Item: Owned> {
  // A lane's key is its tags, sorted and without repeats. No lane is empty.
  pub readonly lanes: Map<List<Text>, Lane<Item>>,
  pub readonly size: Size,
  pub readonly arrivals: Size,
  // The turns of the items that have been released, in that order. A restored backlog starts with
  // stand-ins for those that passed its items.
  pub readonly released: ProofOnly<List<Size>>,
}
  claim @size == @lanes.map((_, lane) => lane.size()).sum()
  claim every turn in @released { turn < @arrivals }
  claim every key, lane in @lanes {
    is_lane_key(key) and lane.size() > 0 and lane.is_sound(@released, @arrivals)
  }
  claim share_no_turns(@lanes)

pub fn Backlog.new() -> Backlog<Item> {
  claim result.lanes.size == 0 and result.released.size == 0

  Backlog { lanes: Map(), size: 0, arrivals: 0, released: proof_only([]) }
}

pub fn Backlog.push(edit self, take item: Item, tags: [Text]) {
  claim @has_pushed(old self, tags, old item)

  key = lane_key(tags)
  prove every other: List<Text> {
    (other == key) == (is_lane_key(other) and have_same_tags(other, tags))
  } by {
    if is_lane_key(other) and have_same_tags(other, tags) { same_tags_share_a_lane(other, key) }
  }

  ticket = Ticket { turn: @arrivals, item, is_requested: false }
  @arrivals += 1
  @size += 1
  edit lane = @lanes.get_or_insert(key, Lane.new())
  lane.push(ticket, passes: 0, @released, proof_only(@arrivals))
}

// Every item with its turn, in order of arrival.
pub fn Backlog.list(self) -> List<Listed<Item>> {
  claim result.size == @size
  claim every j in 0..result.size {
    every i in 0..j { result[i].turn <= result[j].turn }
  }

  claim every listed in result { @is_waiting(listed) }
  claim every _, lane in @lanes {
    every ticket in lane.tickets() {
      any listed in result { listed.turn == ticket.turn }
    }
  }

  var list = List<Listed<Item>>()
  for at in 0..@lanes.size {
    invariant list.size == @lanes.entry_list()[..at].sum(each => each.value.size())
    invariant every i in 0..at {
      every ticket in @lanes.value_at(i).tickets() {
        any listed in list { listed.turn == ticket.turn }
      }
    }

    list.append(@lanes.value_at(at).list(@lanes.key_at(at), @released, proof_only(@arrivals)))
  }

  list.sort_by_int(listed => listed.turn)
  list
}

// Returns the key of the eligible lane with the lowest rank. Eligibility costs more to work out, so
// it's only tested for a lane that outranks the best so far.
pub fn Backlog.best_lane<Item: Owned, Rank: Ordered + Plain>(
  self,
  rank_of: fn([Text], Lane<Item>) -> Rank,
  is_eligible: fn([Text], Lane<Item>) -> Bool,
) -> List<Text>? {
  var best: (Size, Rank)? = none
  for at in 0..@lanes.size {
    invariant if best is some((chosen, rank)) {
      chosen < at
        and is_eligible(@lanes.key_at(chosen), @lanes.value_at(chosen))
        and rank == @rank_at(chosen, rank_of)
    }

    // A rank's claims only apply to a call that returns, and every lane's has.
    invariant every i in 0..at { @rank_at(i, rank_of) returns _ }
    invariant every i in 0..at {
      if is_eligible(@lanes.key_at(i), @lanes.value_at(i)) {
        best is some((_, rank)) and rank <= @rank_at(i, rank_of)
      }
    }

    rank = @rank_at(at, rank_of)
    if best is some((_, best_rank)) and best_rank <= rank { continue }
    if is_eligible(@lanes.key_at(at), @lanes.value_at(at)) { best = (at, rank) }
  }

  (at, _) = try best
  copy @lanes.key_at(at)
}

fn Backlog.rank_at<Item: Owned, Rank: Ordered + Plain>(
  self,
  at: Size,
  rank_of: fn([Text], Lane<Item>) -> Rank,
) -> Rank {
  rank_of(@lanes.key_at(at), @lanes.value_at(at))
}

// Removes the item at the front of a lane, which passes over all the older items that are left.
pub fn Backlog.pop(edit self, key: [Text]) -> Item {
  proved require @lanes.has(key)
  claim @has_popped(old self, key, result)

  spec turn = @lanes[key].turn()
  edit lane = @lanes[key]
  ticket = lane.pop(@released, proof_only(@arrivals))
  if lane.is_empty() { _ = @lanes.swap_remove(key) }
  spec before = @lanes
  for _, edit other in @lanes {
    invariant every each: List<Text> {
      @lanes.has(each) == before.has(each)
        and if @lanes.get(each) is some(after) {
          identical(after.tickets(), before[each].tickets())
            and after.is_sound(
              if _rest.has(each) { @released } else { @released + [turn] },
              @arrivals,
            )
        }
    }

    invariant @lanes.map((_, each) => each.size()).sum() == @size - 1

    other.pass(ticket.turn, @released, proof_only(@arrivals))
  }

  prove has_no_new_turns(@lanes, old @lanes)
  proof fewer_share_no_turns(@lanes, old @lanes)
  @released = proof_only(@released + [ticket.turn])
  @size -= 1
  take ticket.item
}

// The turns of the items that meet the test, which is given each one once, in order of arrival.
pub fn Backlog.turns_where(self, test: fn(Item, [Text]) -> Bool) -> Set<Size> {
  claim @selects(result, test)

  list = @list()
  var turns = Set<Size>()
  for at, Listed { turn, waiting } in list {
    invariant every each: Size {
      turns.has(each) == any listed in list[..at] {
        listed.turn == each and test(listed.waiting.item, listed.waiting.tags)
      }
    }

    if test(waiting.item, waiting.tags) { turns.add(turn) }
  }

  prove every tags, lane in @lanes {
    every ticket in lane.tickets() {
      every listed in list {
        if listed.turn == ticket.turn { listed.describes(tags, ticket, @released) }
      }
    }
  }

  turns
}

// Removes the items with these turns, and returns their tickets, in order of arrival.
pub fn Backlog.withdraw(edit self, turns: Set<Size>) -> List<Ticket<Item>> {
  claim @has_withdrawn(old self, turns)
  claim has_no_new_turns(@lanes, old @lanes)
  claim result.size == old @size - @size
  claim (old self).lists_all_of(result, turns)

  var withdrawn = List<Ticket<Item>>()
  for _, edit lane in @lanes {
    invariant every key: List<Text> {
      @lanes.has(key) == (old @lanes).has(key)
        and if @lanes.get(key) is some(after) {
          after.is_sound(@released, @arrivals)
            and if _rest.has(key) {
              identical(after, (old @lanes)[key])
            } else {
              identical(
                after.tickets(),
                (old @lanes)[key].tickets().filter(ticket => not turns.has(ticket.turn)),
              )
            }
        }
    }

    invariant every key, before in old @lanes {
      every ticket in before.tickets() {
        if not _rest.has(key) and turns.has(ticket.turn) {
          any gone in withdrawn { identical(gone, ticket) }
        }
      }
    }

    invariant @lanes.map((_, each) => each.size()).sum() + withdrawn.size == @size

    withdrawn.append(lane.withdraw(turns, @released, proof_only(@arrivals)))
  }

  spec thinned = @lanes
  @lanes.retain((_, lane) => not lane.is_empty())
  prove every key, lane in @lanes { thinned.has(key) and identical(lane, thinned[key]) }
  prove every key, _ in @lanes { thinned[key].is_sound(@released, @arrivals) }
  prove has_no_new_turns(@lanes, old @lanes)
  proof fewer_share_no_turns(@lanes, old @lanes)
  @size -= withdrawn.size
  withdrawn.sort_by_int(ticket => ticket.turn)
  withdrawn
}

// Requests the items with these turns, and returns how many there are.
pub fn Backlog.request(edit self, turns: Set<Size>) -> Size {
  claim @has_requested(old self, turns)
  claim has_no_new_turns(@lanes, old @lanes)
  claim result == (old self).count_of(turns)

  var count: Size = 0
  for at in 0..@lanes.size {
    invariant @lanes.keys() == (old @lanes).keys()
    invariant every i in 0..@lanes.size {
      before = (old @lanes).value_at(i)
      after = @lanes.value_at(i)
      after.is_sound(@released, @arrivals)
        and if i < at {
          identical(after.tickets(), with_requests(before.tickets(), turns))
        } else {
          identical(after, before)
        }
    }

    invariant @lanes.map((_, each) => each.size()).sum() == @size
    invariant count == (old @lanes).entry_list()[..at]
      .sum(each => each.value.tickets().count(ticket => turns.has(ticket.turn)))

    count += @lanes.value_at(at).request(turns, @released, proof_only(@arrivals))
  }

  prove every key: List<Text> {
    @lanes.has(key) == (old @lanes).has(key)
      and if @lanes.get(key) is some(after) {
        identical(after.tickets(), with_requests((old @lanes)[key].tickets(), turns))
      }
  }

  prove has_no_new_turns(@lanes, old @lanes)
  proof fewer_share_no_turns(@lanes, old @lanes)
  count
}

fn lane_key(tags: [Text]) -> List<Text> {
  claim is_lane_key(result) and have_same_tags(result, tags)

  var key = tags.sorted()
  key.dedup()
  key
}

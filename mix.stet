// The target mix, and how far the releases so far have strayed from it.

part proofs/mix

import bytes { Bytes }
import ./releases { has_no_repeats }
import ./rules { Count }

// Each tag's share of the items, as so many out of every `out_of`.
pub type Mix { out_of: Count, shares: Map<Text, Int> }
  claim every _, share in @shares { 0 <= share <= @out_of }

pub Mix is Bytes

pub type MixError = share_out_of_range(Text) | repeated_tag(Text)

MixError is Shown {
  fn text(self) -> Text {
    match self {
      :share_out_of_range(tag) => "the share of {tag} is negative, or more than the whole"
      :repeated_tag(tag) => "{tag} has more than one share"
    }
  }
}

// The shares needn't add up to `out_of`, since an item may have several of these tags, or none.
pub fn Mix.new(out_of: Count, shares: [(Text, Int)]) -> Mix fails MixError {
  claim succeeds == is_valid_mix(out_of, shares)
  claim if succeeds { result.out_of == out_of and result.targets() == shares }

  var mix = Mix { out_of, shares: Map() }
  for at, (tag, share) in shares {
    invariant mix.out_of == out_of and mix.targets() == shares[..at]

    if not 0 <= share <= out_of { fail :share_out_of_range(tag) }
    if mix.shares.put(tag, share) is not none { fail :repeated_tag(tag) }
  }

  mix
}

// A mix with no targets, which prefers no item to any other.
pub fn Mix.any() -> Mix {
  claim result.targets().size == 0

  Mix { out_of: 1, shares: Map() }
}

// A surplus is how many more items have had the tag than its share comes to. It's multiplied by
// `out_of`, which makes it a whole number, so that ties are exact.
type Tally { share: Int, surplus: i128 }

pub type Balance {
  out_of: Count,
  pub readonly max_catch_up: Count?,
  tallies: Map<Text, Tally>,
  pub readonly mix: ProofOnly<Mix>,
  // The tags of each item that has been released.
  pub readonly items: ProofOnly<List<List<Text>>>,
}
  claim @out_of == @mix.out_of
  claim every tag: Text {
    if @tallies.get(tag) is some(tally) {
      @mix.shares.get(tag) == tally.share
        and tally.surplus == surplus(@items, tag, tally.share, @out_of, @max_catch_up)
    } else {
      not @mix.shares.has(tag)
    }
  }

pub fn Balance.new(mix: Mix, max_catch_up: Count?) -> Balance {
  claim identical(result.mix, mix) and result.max_catch_up == max_catch_up
  claim result.items.size == 0

  tallies = Map.of_pairs(mix.shares.map((tag, share) => (copy tag, Tally { share, surplus: 0 })))
  Balance { out_of: mix.out_of, max_catch_up, tallies, mix: proof_only(mix), items: proof_only([]) }
}

// A tag whose share is the same fraction as before keeps its surplus, less any excess beyond the
// new `max_catch_up`. Any other starts level.
pub fn Balance.set_mix(edit self, mix: Mix, max_catch_up: Count?) {
  var next = Balance.new(mix, max_catch_up)
  for tag, edit tally in next.tallies {
    tally.surplus = @carried_surplus(tag, tally.share, mix.out_of)
    if max_catch_up is some(most) { tally.surplus = min(tally.surplus, i128(most) * mix.out_of) }
  }

  self = next
}

fn Balance.carried_surplus(self, tag: Str, share: Int, out_of: Count) -> i128 {
  tally = @tallies.get(tag) else return 0
  if i128(tally.share) * out_of != i128(share) * @out_of { return 0 }

  // A surplus is made of shares and wholes, so the division is exact. Multiplying by the new whole
  // first could overflow.
  tally.surplus / tally.share.gcd(@out_of) * share.gcd(out_of)
}

// Each tag's surplus.
pub fn Balance.save(self) -> Map<Text, i128> {
  Map.of_pairs(@tallies.map((tag, tally) => (copy tag, tally.surplus)))
}

// Returns none if no balance would have been saved that way.
pub fn Balance.restore(mix: Mix, max_catch_up: Count?, surpluses: Map<Text, i128>) -> Balance? {
  if surpluses.size != mix.shares.size { return none }

  var balance = Balance.new(mix, max_catch_up)
  for tag, edit tally in balance.tallies {
    tally.surplus = try surpluses.get(tag)
    if not tally.is_possible(mix.out_of, max_catch_up) { return none }
  }

  balance
}

// A surplus is made of shares and wholes, and moves by at most a whole with each release.
fn Tally.is_possible(self, out_of: Count, max_catch_up: Count?) -> Bool {
  furthest = i128(Size.largest()) * out_of
  if max_catch_up is some(most) and @surplus > i128(most) * out_of { return false }
  -furthest <= @surplus <= furthest and @surplus % @share.gcd(out_of) == 0
}

// Ranks a release by how far it would leave the mix from its target, which is the sum of the
// squares of the surpluses. Every release takes each tag's share from its surplus, leaving some s.
// For the item's own tags it then adds `out_of`, so the square grows by out_of * (2s + out_of).
// Nothing else depends on the item, so the other tags and the common factor are left out.
pub fn Balance.cost(self, tags: [Text]) -> i128 {
  claim if has_no_repeats(tags) {
    @distance_after(tags) == @distance_after([]) + @out_of * result
  }

  var cost: i128 = 0
  for at, tag in tags {
    invariant if has_no_repeats(tags) {
      @distance_after(tags[..at]) == @distance_after([]) + @out_of * cost
    }

    proof one_more_tag(self, tags[..at], tag)
    tally = @tallies.get(tag) else continue
    cost += 2 * (tally.surplus - tally.share) + @out_of
  }

  cost
}

pub fn Balance.record(edit self, tags: [Text]) {
  claim identical(@mix, old @mix) and @max_catch_up == old @max_catch_up
  claim @items == old @items + [tags]

  // A kind that goes unserved is still owed all that it was, and its share of this item too.
  claim every tag, share in @mix.shares {
    tags.has(tag) or @shortfall(tag) == (old self).shortfall(tag) + share
  }

  // Once it's served, it's owed too little to come back in a long bunch.
  claim every tag in tags {
    if @max_catch_up is some(most) { @shortfall(tag) <= most * @out_of }
  }

  @items = proof_only(@items + [tags])
  bound = @max_catch_up.map(items => i128(items) * @out_of)
  for tag, edit tally in @tallies {
    if tags.has(tag) {
      // Cutting other tags' shortfalls too would make all that are far behind look alike, and the
      // one with the largest share would take every place.
      if bound is some(most) { tally.surplus = max(tally.surplus, -most) }
      tally.surplus += @out_of
    }

    tally.surplus -= tally.share
    if bound is some(most) { tally.surplus = min(tally.surplus, most) }
  }
}

// Of two kinds, the one that's short of its share is always closer to target than one that has had
// more than its share. Both shares include the item that's about to be released.
pub proof fn shortage_is_preferred(balance: Balance, short: Text, plentiful: Text) {
  require balance.max_catch_up is none

  spec mix = balance.mix
  spec total = balance.items.size + 1
  claim if mix.shares.get(short) is some(share)
      and balance.items.count(tags => tags.has(short)) * mix.out_of < total * share
      and mix.shares.get(plentiful) is some(other_share)
      and balance.items.count(tags => tags.has(plentiful)) * mix.out_of >= total * other_share {
    balance.distance_after([short]) < balance.distance_after([plentiful])
  }

  one_more_tag(balance, [], short)
  one_more_tag(balance, [], plentiful)
}

// The claims above are written in terms of these definitions, which are never compiled.

// Each tag with its share.
spec fn Mix.targets(self) -> [(Text, Int)] {
  @shares.entry_list().map(entry => (entry.key, entry.value))
}

spec fn is_valid_mix(out_of: Int, shares: [(Text, Int)]) -> Bool {
  every j in 0..shares.size {
    0 <= shares[j].1 <= out_of and every i in 0..j { shares[i].0 != shares[j].0 }
  }
}

// How far these items have put a tag ahead of its share, times `out_of`. A shortfall beyond
// `max_catch_up` is written off just before an item with the tag, and an excess after any item.
spec fn surplus(
  items: [List<Text>],
  tag: Text,
  share: Int,
  out_of: Int,
  max_catch_up: Count?,
) -> Int {
  claim if max_catch_up is some(most) {
    out_of < 0 or result <= most * out_of
  } else {
    result == items.count(tags => tags.has(tag)) * out_of - items.size * share
  }

  last = items.last() else return 0
  before = surplus(items[..items.size - 1], tag, share, out_of, max_catch_up)
  gain = (if last.has(tag) { out_of } else { 0 }) - share
  most = max_catch_up else return before + gain
  kept = if last.has(tag) { max(before, -most * out_of) } else { before }
  min(kept + gain, most * out_of)
}

// How far behind its share a tag is held to be when an item is chosen, times `out_of`.
spec fn Balance.shortfall(self, tag: Text) -> Int {
  if @tallies.get(tag) is some(tally) { -tally.surplus } else { 0 }
}

// How far the mix would be from its target after one more item with these tags. That's the sum of
// the squares of the surpluses, before any of them is written off.
pub spec fn Balance.distance_after(self, tags: [Text]) -> Int {
  opaque
  @mix.targets().sum(((tag, share)) => square(@surplus_after(tags, tag, share)))
}

spec fn Balance.surplus_after(self, tags: [Text], tag: Text, share: Int) -> Int {
  before = surplus(@items, tag, share, @mix.out_of, @max_catch_up)
  before + (if tags.has(tag) { @mix.out_of } else { 0 }) - share
}

spec fn square(n: Int) -> Int { n * n }

// The target mix, and how far the releases so far have strayed from it.

part proofs/mix

import bytes { Bytes }
import ./releases { has_no_repeats }
import ./rules { Count }

// Each tag's share of the items, as so many out of every `out_of`.
pub type Mix { out_of: Count, shares: Map<Text, Int> }
  claim every _, share in @shares { 0 <= share <= @out_of }

pub Mix is Bytes

pub type MixError = share_out_of_range(Text) | repeated_tag(Text)

MixError is Shown {
  fn text(self) -> Text {
    match self {
      :share_out_of_range(tag) => "the share of {tag} is negative, or more than the whole"
      :repeated_tag(tag) => "{tag} has more than one share"
    }
  }
}

// The shares needn't add up to `out_of`, since an item may have several of these tags, or none.
pub fn Mix.new(out_of: Count, shares: [(Text, Int)]) -> Mix fails MixError {
  claim succeeds == is_valid_mix(out_of, shares)
  claim if succeeds { result.out_of == out_of and result.targets() == shares }

  var mix = Mix { out_of, shares: Map() }
  for at, (tag, share) in shares {
    invariant mix.out_of == out_of and mix.targets() == shares[..at]

    if not 0 <= share <= out_of { fail :share_out_of_range(tag) }
    if mix.shares.put(tag, share) is not none { fail :repeated_tag(tag) }
  }

  mix
}

// A mix with no targets, which prefers no item to any other.
pub fn Mix.any() -> Mix {
  claim result.targets().size == 0

  Mix { out_of: 1, shares: Map() }
}

// A surplus is how many more items have had the tag than its share comes to. It's multiplied by
// `out_of`, which makes it a whole number, so that ties are exact.
type Tally { share: Int, surplus: i128 }

pub type Balance {
  out_of: Count,
  pub readonly max_catch_up: Count?,
  tallies: Map<Text, Tally>,
  pub readonly mix: ProofOnly<Mix>,
  // The tallies as they were when the balance was made, given its mix or restored.
  opening: ProofOnly<Map<Text, Tally>>,
  // The tags of each item that has been released since.
  pub readonly items: ProofOnly<List<List<Text>>>,
}
  claim @out_of == @mix.out_of
  claim every tag: Text {
    if @tallies.get(tag) is some(tally) {
      @mix.shares.get(tag) == tally.share
        and tally.surplus
          == surplus(@opening_surplus(tag), @items, tag, tally.share, @out_of, @max_catch_up)
    } else {
      not @mix.shares.has(tag)
    }
  }
  claim every _, tally in @tallies { is_in_units(tally.surplus, tally.share, @out_of) }
  claim every _, tally in @tallies {
    if @max_catch_up is some(most) { tally.surplus <= most * @out_of }
  }

pub fn Balance.new(mix: Mix, max_catch_up: Count?) -> Balance {
  claim identical(result.mix, mix) and result.max_catch_up == max_catch_up
  claim result.items.size == 0
  claim every tag: Text { result.shortfall(tag) == 0 }

  Balance.starting_from(mix, max_catch_up, Map())
}

// A tag that isn't in `surpluses` starts level.
fn Balance.starting_from(mix: Mix, max_catch_up: Count?, surpluses: Map<Text, i128>) -> Balance {
  proved require every tag, share in mix.shares {
    if surpluses.get(tag) is some(opening) {
      is_in_units(opening, share, mix.out_of)
        and if max_catch_up is some(most) { opening <= most * mix.out_of }
    }
  }

  claim identical(result.mix, mix) and result.max_catch_up == max_catch_up
  claim result.items.size == 0
  claim every tag, _ in mix.shares { -result.shortfall(tag) == (surpluses.get(tag) else 0) }

  tallies = Map.of_pairs(
    mix.shares.map((tag, share) => (copy tag, Tally { share, surplus: surpluses.get(tag) else 0 }))
  )
  Balance {
    out_of: mix.out_of,
    max_catch_up,
    mix: proof_only(mix),
    opening: proof_only(tallies),
    items: proof_only([]),
    tallies,
  }
}

pub fn Balance.set_mix(edit self, mix: Mix, max_catch_up: Count?) {
  claim identical(@mix, mix) and @max_catch_up == max_catch_up
  claim @carries_on_from(old self)

  carried = Map.of_pairs(
    mix.shares.map(
      (tag, share) => (copy tag, @carried_surplus(tag, share, mix.out_of, max_catch_up))
    )
  )
  self = Balance.starting_from(mix, max_catch_up, carried)
}

fn Balance.carried_surplus(
  self,
  tag: Str,
  share: Int,
  out_of: Count,
  max_catch_up: Count?,
) -> i128 {
  require 0 <= share <= out_of
  claim @carries_as(tag, result, share, out_of, max_catch_up)
  claim is_in_units(result, share, out_of)
  claim if max_catch_up is some(most) { result <= most * out_of }

  tally = @tallies.get(tag) else return 0
  if i128(tally.share) * out_of != i128(share) * @out_of { return 0 }

  // Multiplying by the new whole before dividing by the old one could overflow.
  kept = tally.surplus / surplus_unit(tally.share, @out_of) * surplus_unit(share, out_of)
  proof rescaling_is_exact(tally.surplus, tally.share, @out_of, share, out_of)
  most = max_catch_up else return kept
  min(kept, i128(most) * out_of)
}

// A surplus is made of shares and wholes, so it's a multiple of their greatest common divisor.
fn surplus_unit(share: Int, out_of: Count) -> Int {
  require share >= 0
  claim result == common_divisor(share, out_of)

  divisor = share.gcd(out_of)
  proof greatest_is_unique(share, out_of, divisor)
  divisor
}

// Each tag's surplus.
pub fn Balance.save(self) -> Map<Text, i128> {
  Map.of_pairs(@tallies.map((tag, tally) => (copy tag, tally.surplus)))
}

// Returns none if no balance would have been saved that way.
pub fn Balance.restore(mix: Mix, max_catch_up: Count?, surpluses: Map<Text, i128>) -> Balance? {
  claim if result is some(balance) {
    identical(balance.mix, mix) and balance.max_catch_up == max_catch_up
  }

  is_valid = surpluses.size == mix.shares.size and mix.shares.all((tag, share) => {
    surpluses.get(tag) is some(saved) and is_possible(saved, share, mix.out_of, max_catch_up)
  })

  if is_valid { Balance.starting_from(mix, max_catch_up, surpluses) } else { none }
}

// Whether releases could have led to this surplus. Each moves it by at most a whole.
fn is_possible(saved: i128, share: Int, out_of: Count, max_catch_up: Count?) -> Bool {
  claim if result { is_in_units(saved, share, out_of) }

  furthest = i128(Size.largest()) * out_of
  if max_catch_up is some(most) and saved > i128(most) * out_of { return false }
  -furthest <= saved <= furthest and saved % surplus_unit(share, out_of) == 0
}

// Ranks a release by how far it would leave the mix from its target, which is the sum of the
// squares of the surpluses. Every release takes each tag's share from its surplus, leaving some s.
// For the item's own tags it then adds `out_of`, so the square grows by out_of * (2s + out_of).
// Nothing else depends on the item, so the other tags and the common factor are left out.
pub fn Balance.cost(self, tags: [Text]) -> i128 {
  claim if has_no_repeats(tags) {
    @distance_after(tags) == @distance_after([]) + @out_of * result
  }

  var cost: i128 = 0
  for at, tag in tags {
    invariant if has_no_repeats(tags) {
      @distance_after(tags[..at]) == @distance_after([]) + @out_of * cost
    }

    proof one_more_tag(self, tags[..at], tag)
    tally = @tallies.get(tag) else continue
    cost += 2 * (tally.surplus - tally.share) + @out_of
  }

  cost
}

pub fn Balance.record(edit self, tags: [Text]) {
  claim identical(@mix, old @mix) and @max_catch_up == old @max_catch_up
  claim @has_recorded(old self, tags)

  // A kind that goes unserved is still owed all that it was, and its share of this item too.
  claim every tag, share in @mix.shares {
    tags.has(tag) or @shortfall(tag) == (old self).shortfall(tag) + share
  }

  // Once it's served, it's owed too little to come back in a long bunch.
  claim every tag in tags {
    if @max_catch_up is some(most) { @shortfall(tag) <= most * @out_of }
  }

  @items = proof_only(@items + [tags])
  bound = @max_catch_up.map(items => i128(items) * @out_of)
  for tag, edit tally in @tallies {
    proof a_release_keeps_units(tally.surplus, tally.share, @out_of, @max_catch_up else 0)
    if tags.has(tag) {
      // Cutting other tags' shortfalls too would make all that are far behind look alike, and the
      // one with the largest share would take every place.
      if bound is some(most) { tally.surplus = max(tally.surplus, -most) }
      tally.surplus += @out_of
    }

    tally.surplus -= tally.share
    if bound is some(most) { tally.surplus = min(tally.surplus, most) }
  }
}

// Of two kinds, the one that's short of its share is always closer to target than one that has had
// more than its share. Both shares include the item that's about to be released.
pub proof fn shortage_is_preferred(balance: Balance, short: Text, plentiful: Text) {
  require balance.max_catch_up is none

  spec mix = balance.mix
  spec total = balance.items.size + 1
  claim if mix.shares.get(short) is some(share)
      and balance.opening_surplus(short) + balance.items.count(tags => tags.has(short)) * mix.out_of
        < total * share
      and mix.shares.get(plentiful) is some(other_share)
      and balance.opening_surplus(plentiful)
          + balance.items.count(tags => tags.has(plentiful)) * mix.out_of
        >= total * other_share {
    balance.distance_after([short]) < balance.distance_after([plentiful])
  }

  one_more_tag(balance, [], short)
  one_more_tag(balance, [], plentiful)
}

// The claims above are written in terms of these definitions, which are never compiled.

// Each tag with its share.
spec fn Mix.targets(self) -> [(Text, Int)] {
  @shares.entry_list().map(entry => (entry.key, entry.value))
}

spec fn is_valid_mix(out_of: Int, shares: [(Text, Int)]) -> Bool {
  every j in 0..shares.size {
    0 <= shares[j].1 <= out_of and every i in 0..j { shares[i].0 != shares[j].0 }
  }
}

// How far a tag is ahead of its share after these items, times `out_of`. A shortfall beyond
// `max_catch_up` is written off just before an item with the tag, and an excess after any item.
spec fn surplus(
  opening: Int,
  items: [List<Text>],
  tag: Text,
  share: Int,
  out_of: Int,
  max_catch_up: Count?,
) -> Int {
  claim if max_catch_up is some(most) {
    (items.size == 0 and opening > most * out_of) or result <= most * out_of
  } else {
    result == opening + items.count(tags => tags.has(tag)) * out_of - items.size * share
  }

  last = items.last() else return opening
  before = surplus(opening, items[..items.size - 1], tag, share, out_of, max_catch_up)
  gain = (if last.has(tag) { out_of } else { 0 }) - share
  most = max_catch_up else return before + gain
  kept = if last.has(tag) { max(before, -most * out_of) } else { before }
  min(kept + gain, most * out_of)
}

// How far behind its share a tag is held to be when an item is chosen, times `out_of`.
pub spec fn Balance.shortfall(self, tag: Text) -> Int {
  if @tallies.get(tag) is some(tally) { -tally.surplus } else { 0 }
}

spec fn Balance.opening_surplus(self, tag: Text) -> Int {
  if @opening.get(tag) is some(tally) { tally.surplus } else { 0 }
}

// The item is counted, and what was carried over is left alone. So each tag's surplus has moved
// from where it was by just what this one item does to it.
pub spec fn Balance.has_recorded(self, before: Balance, tags: [Text]) -> Bool {
  @items == before.items + [tags]
    and identical(@opening, before.opening)
    and every tag, share in before.mix.shares {
      -@shortfall(tag) == surplus(
        -before.shortfall(tag),
        [tags],
        tag,
        share,
        before.mix.out_of,
        before.max_catch_up,
      )
    }
}

pub spec fn Balance.carries_on_from(self, before: Balance) -> Bool {
  @items.size == 0 and every tag, share in @mix.shares {
    before.carries_as(tag, -@shortfall(tag), share, @out_of, @max_catch_up)
  }
}

// A tag whose share is the same fraction as before is exactly as many items ahead or behind, unless
// that's an excess beyond `max_catch_up`, which is cut to it. Any other tag is level.
spec fn Balance.carries_as(
  self,
  tag: Text,
  carried: Int,
  share: Int,
  out_of: Int,
  max_catch_up: Count?,
) -> Bool {
  old_share = @mix.shares.get(tag) else return carried == 0
  if old_share * out_of != share * @out_of { return carried == 0 }

  excess = -@shortfall(tag)
  if max_catch_up is some(most) and excess > most * @out_of { return carried == most * out_of }
  carried * @out_of == excess * out_of
}

// How far the mix would be from its target after one more item with these tags. That's the sum of
// the squares of the surpluses, before any of them is written off.
pub spec fn Balance.distance_after(self, tags: [Text]) -> Int {
  opaque
  @mix.targets().sum(((tag, share)) => square(@surplus_after(tags, tag, share)))
}

spec fn Balance.surplus_after(self, tags: [Text], tag: Text, share: Int) -> Int {
  before = surplus(@opening_surplus(tag), @items, tag, share, @mix.out_of, @max_catch_up)
  before + (if tags.has(tag) { @mix.out_of } else { 0 }) - share
}

spec fn square(n: Int) -> Int { n * n }

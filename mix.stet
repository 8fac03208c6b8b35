// The target mix, and how far the releases so far have strayed from it.

import ./rules { Count }

// Each tag's share of the items, as so many out of every `out_of`.
pub type Mix { out_of: Count, shares: Map<Text, Int> }

pub type MixError = share_out_of_range(Text) | repeated_tag(Text)

MixError is Shown {
  fn text(self) -> Text {
    match self {
      :share_out_of_range(tag) => "the share of {tag} is negative, or more than the whole"
      :repeated_tag(tag) => "{tag} has more than one share"
    }
  }
}

// The shares needn't add up to `out_of`, since an item may have several of these tags, or none.
pub fn Mix.new(out_of: Count, shares: [(Text, Int)]) -> Mix fails MixError {
  claim succeeds == is_valid_mix(out_of, shares)
  claim if succeeds { result.out_of == out_of and result.targets() == shares }

  var mix = Mix { out_of, shares: Map() }
  for at, (tag, share) in shares {
    invariant mix.out_of == out_of and mix.targets() == shares[..at]
    invariant is_valid_mix(out_of, shares[..at])

    if not 0 <= share <= out_of { fail :share_out_of_range(tag) }
    if mix.shares.put(tag, share) is not none { fail :repeated_tag(tag) }
  }

  mix
}

// A mix with no targets, which prefers no item to any other.
pub fn Mix.any() -> Mix {
  claim result.targets().size == 0

  Mix { out_of: 1, shares: Map() }
}

// A surplus is how many more items have had the tag than its share comes to. It's multiplied by
// `out_of`, which makes it a whole number, so that ties are exact.
type Tally { share: Int, surplus: i128 }

pub type Balance { out_of: Count, max_catch_up: Count?, tallies: Map<Text, Tally> }

pub fn Balance.new(mix: Mix, max_catch_up: Count?) -> Balance {
  tallies = Map.of_pairs(mix.shares.map((tag, share) => (copy tag, Tally { share, surplus: 0 })))
  Balance { out_of: mix.out_of, max_catch_up, tallies }
}

// Ranks a release by how far it would leave the mix from its target, which is the sum of the
// squares of the surpluses. Every release takes each tag's share from its surplus, leaving some s.
// For the item's own tags it then adds `out_of`, so the square grows by out_of * (2s + out_of).
// Nothing else depends on the item, so the other tags and the common factor are left out.
pub fn Balance.cost(self, tags: [Text]) -> i128 {
  var cost: i128 = 0
  for tag in tags {
    tally = @tallies.get(tag) else continue
    cost += 2 * (tally.surplus - tally.share) + @out_of
  }

  cost
}

pub fn Balance.record(edit self, tags: [Text]) {
  for tag, edit tally in @tallies {
    tally.surplus -= tally.share
    if tags.has(tag) { tally.surplus += @out_of }
    if @max_catch_up is some(items) {
      bound = i128(items) * @out_of
      tally.surplus = max(-bound, min(tally.surplus, bound))
    }
  }
}

// The claims above are written in terms of these definitions, which are never compiled.

// Each tag with its share.
spec fn Mix.targets(self) -> [(Text, Int)] {
  @shares.entry_list().map(entry => (entry.key, entry.value))
}

spec fn is_valid_mix(out_of: Int, shares: [(Text, Int)]) -> Bool {
  every j in 0..shares.size {
    0 <= shares[j].1 <= out_of and every i in 0..j { shares[i].0 != shares[j].0 }
  }
}

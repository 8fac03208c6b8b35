// Why an item's cost ranks it as the whole sum of squares would.

part of mix

// One more tag on an item changes only that tag's square.
proof fn one_more_tag(balance: Balance, tags: [Text], tag: Text) {
  claim if not tags.has(tag) {
    balance.distance_after(tags + [tag]) - balance.distance_after(tags)
      == if balance.tallies.get(tag) is some(tally) {
        balance.out_of * (2 * (tally.surplus - tally.share) + balance.out_of)
      } else {
        0
      }
  }

  if tags.has(tag) { return }
  targets = balance.mix.targets()
  if targets.find_where(target => target.0 == tag) is some(at) {
    prove balance.mix.shares.get(tag) == targets[at].1
    sum_differs_at(
      targets,
      at,
      ((each, share)) => square(balance.surplus_after(tags + [tag], each, share)),
      ((each, share)) => square(balance.surplus_after(tags, each, share)),
    )
  } else {
    prove not balance.mix.shares.has(tag)
  }
}

// Why an item's cost ranks it as the whole sum of squares would, and why a surplus carries over
// exactly.

part of mix

// One more tag on an item changes only that tag's square.
proof fn one_more_tag(balance: Balance, tags: [Text], tag: Text) {
  claim if not tags.has(tag) {
    balance.distance_after(tags + [tag]) - balance.distance_after(tags)
      == if balance.tallies.get(tag) is some(tally) {
        balance.out_of * (2 * (tally.surplus - tally.share) + balance.out_of)
      } else {
        0
      }
  }

  if tags.has(tag) { return }
  targets = balance.mix.targets()
  if targets.find_where(target => target.0 == tag) is some(at) {
    prove balance.mix.shares.get(tag) == targets[at].1
    sum_differs_at(
      targets,
      at,
      ((each, share)) => square(balance.surplus_after(tags + [tag], each, share)),
      ((each, share)) => square(balance.surplus_after(tags, each, share)),
    )
  } else {
    prove not balance.mix.shares.has(tag)
  }
}

spec fn common_divisor(a: Int, b: Int) -> Int {
  decreases b
  claim if a >= 0 and b >= 0 and a + b > 0 { result > 0 }

  if b <= 0 or a < 0 { a } else { common_divisor(b, a % b) }
}

spec fn is_in_units(amount: Int, share: Int, out_of: Int) -> Bool {
  opaque
  share >= 0 and out_of > 0 and amount % common_divisor(share, out_of) == 0
}

proof fn divides_both(a: Int, b: Int) {
  require a >= 0, b >= 0, a + b > 0
  decreases b
  claim a % common_divisor(a, b) == 0 and b % common_divisor(a, b) == 0

  if b == 0 { return }
  divides_both(b, a % b)
}

proof fn is_greatest(a: Int, b: Int, divisor: Int) {
  require a >= 0, b >= 0, divisor > 0, a % divisor == 0, b % divisor == 0
  decreases b
  claim common_divisor(a, b) % divisor == 0

  if b == 0 { return }
  is_greatest(b, a % b, divisor)
}

proof fn greatest_is_unique(a: Int, b: Int, divisor: Int) {
  require a >= 0, 0 < b <= Int.max_value(), divisor > 0, a % divisor == 0, b % divisor == 0
  require every other: Int {
    if other > 0 and a % other == 0 and b % other == 0 { divisor % other == 0 }
  }

  claim divisor == common_divisor(a, b)

  divides_both(a, b)
  is_greatest(a, b, divisor)
}

proof fn divisor_scales(a: Int, b: Int, factor: Int) {
  require a >= 0, b >= 0, factor > 0
  decreases b
  claim common_divisor(a * factor, b * factor) == common_divisor(a, b) * factor

  if b == 0 { return }
  divisor_scales(b, a % b, factor)
}

// These are all the values that a release can leave.
proof fn a_release_keeps_units(amount: Int, share: Int, out_of: Int, most: Int) {
  require is_in_units(amount, share, out_of)
  claim is_in_units(amount - share, share, out_of)
  claim is_in_units(amount + out_of - share, share, out_of)
  claim is_in_units(-(most * out_of) + out_of - share, share, out_of)
  claim is_in_units(most * out_of, share, out_of)

  divides_both(share, out_of)
}

// Equal fractions have as many units to the whole.
proof fn rescaling_is_exact(amount: Int, share: Int, out_of: Int, new_share: Int, new_out_of: Int) {
  require share >= 0, out_of > 0, is_in_units(amount, share, out_of)
  require new_share >= 0, new_out_of > 0, share * new_out_of == new_share * out_of

  spec units = amount / common_divisor(share, out_of)
  spec rescaled = units * common_divisor(new_share, new_out_of)
  claim rescaled * out_of == amount * new_out_of
  claim is_in_units(rescaled, new_share, new_out_of)

  divisor_scales(share, out_of, new_out_of)
  divisor_scales(new_share, new_out_of, out_of)

  // Over a common denominator, the two fractions are the same pair of numbers.
  prove common_divisor(share, out_of) * new_out_of == common_divisor(new_share, new_out_of) * out_of
}

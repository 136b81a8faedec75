// The arithmetic of averages. Everything here takes its inputs to be in the same reference.

import math
import ./decibels { Decibels }
import ./magnitude { Magnitude, Side, highest, lowest }
import ./numbers { OutOfRange }

pub data NothingToAverage {}

NothingToAverage is Shown {
  fn text(self) -> Text { "there's nothing to take the mean of" }
}

// How much a value counts for, such as the milliseconds that it lasted.
pub type Weight = Int where it > 0

pub data Share { magnitude: Magnitude, weight: Weight }

pub fn Share.end(self, side: Side) -> Decibels? {
  // Code and claims both go through here, so they'd agree even if the sides were swapped.
  claim identical(
    result,
    if side is :lower { @magnitude.lower_end() } else { @magnitude.upper_end() },
  )

  @magnitude.end(side)
}

// Averages by power, and gives a bound if any part is one. There has to be a part.
pub fn power_mean(parts: [Magnitude]) -> Magnitude fails OutOfRange {
  claim if succeeds {
    (result is :silence) == parts.all(part => part is :silence)
      and (result is :bound(_, _)) == parts.any(part => part is :bound(_, _))
  }

  claim if succeeds and not parts.is_empty() { is_among(result, parts) }

  weighted_mean(parts.map(magnitude => Share { magnitude, weight: 1 }))
}

// Does the same, with each value counted by its weight.
pub fn weighted_mean(shares: [Share]) -> Magnitude fails OutOfRange {
  claim if succeeds { is_of_their_kind(result, shares) }
  claim if succeeds and not shares.is_empty() {
    is_among(result, shares.map(share => share.magnitude))
  }

  Magnitude.from_ends(() => has_bound(shares), side => mean_of_ends(shares, side))
}

// Returns the steady value that gives as much energy in `duration` as the shares do together.
pub fn spread(shares: [Share], duration: Weight) -> Magnitude fails OutOfRange {
  claim if succeeds { is_of_their_kind(result, shares) }

  Magnitude.from_ends(() => has_bound(shares), side => spread_ends(shares, side, duration))
}

inline fn spread_ends(shares: [Share], side: Side, duration: Weight) -> Decibels? fails OutOfRange {
  top = try highest(shares, share => share.end(side))
  top.shifted(offset_from(top, shares, side, F64(duration)))
}

// Whether a value is silence just if all the shares are, and a bound just if any is.
pub spec fn is_of_their_kind(value: Magnitude, shares: [Share]) -> Bool {
  (value is :silence) == shares.all(share => share.magnitude is :silence)
    and (value is :bound(_, _)) == shares.any(share => share.magnitude is :bound(_, _))
}

// Whether each end of a mean is no higher than that end of some part, and no lower than another's.
pub spec fn is_among(mean: Magnitude, parts: [Magnitude]) -> Bool {
  parts.any(part => is_no_higher(mean.upper_end(), part.upper_end()))
    and parts.any(part => is_no_higher(part.upper_end(), mean.upper_end()))
    and parts.any(part => is_no_higher(mean.lower_end(), part.lower_end()))
    and parts.any(part => is_no_higher(part.lower_end(), mean.lower_end()))
}

// This goes both by the gap that a comparison uses, and by the numbers that a caller reads.
spec fn is_no_higher(end: Decibels?, other: Decibels?) -> Bool {
  own = end else return true
  other is some(limit) and not (own.minus(limit) > 0.0) and not (own.value() > limit.value())
}

proof fn is_no_higher_than_itself(end: Decibels) { claim is_no_higher(end, end) }

pub fn has_bound(shares: [Share]) -> Bool { shares.any(share => share.magnitude is :bound(_, _)) }

// Averages one end of each share, or returns none if those are all silence.
inline fn mean_of_ends(shares: [Share], side: Side) -> Decibels? fails OutOfRange {
  claim if succeeds {
    (result is none) == shares.all(share => share.end(side) is none)
  }

  claim if succeeds and not shares.is_empty() {
    shares.any(share => is_no_higher(result, share.end(side)))
      and shares.any(share => is_no_higher(share.end(side), result))
  }

  top = try highest(shares, share => share.end(side))
  mean = top.shifted(offset_from(top, shares, side, F64(total_weight(shares))))

  proof is_no_higher_than_itself(top)

  // If one end has nearly all the weight, rounding can carry the mean a hair past it.
  if is_over(mean, top) { return top }
  bottom = lowest(shares, share => share.end(side)) else return mean
  proof is_no_higher_than_itself(bottom)
  if is_over(bottom, mean) { bottom } else { mean }
}

// Whether one number is higher at all, either as it's held or as a caller reads it. Those can
// differ for two that are a hair apart, on either side of half a hundredth.
fn is_over(one: Decibels, other: Decibels) -> Bool {
  one.minus(other) > 0.0 or one.value() > other.value()
}

// Returns the decibels from the highest end to the weighted sum of all the ends' powers over a
// divisor. The sum is exact, so it doesn't matter how a weight is split up. Dividing comes before
// the logarithm, so the mean of equal ends is just that end.
inline fn offset_from(top: Decibels, shares: [Share], side: Side, divisor: F64) -> F64 {
  var sum = math.ExactSum.new()
  for share in shares {
    decibels = share.end(side) else continue
    sum.add_product(F64(share.weight), F64(10.0).pow(decibels.minus(top) / 10.0))
  }

  10.0 * (sum.value() / divisor).log10()
}

pub fn total_weight(shares: [Share]) -> i128 { shares.sum(share => i128(share.weight)) }

// The arithmetic of averages. Everything here takes its inputs to be in the same reference.

import math
import ./decibels { Decibels }
import ./magnitude { Magnitude, highest }
import ./numbers { OutOfRange }

pub data NothingToAverage {}

NothingToAverage is Shown {
  fn text(self) -> Text { "there's nothing to take the mean of" }
}

// How much a value counts for, such as the milliseconds that it lasted.
pub type Weight = Int where it > 0

pub data Share { magnitude: Magnitude, weight: Weight }

// Averages by power, and gives a bound if any part is one. There has to be a part.
pub fn power_mean(parts: [Magnitude]) -> Magnitude fails OutOfRange {
  claim if succeeds {
    (result is :silence) == parts.all(part => part is :silence)
      and (result is :bound(_, _)) == parts.any(part => part is :bound(_, _))
  }

  claim if succeeds and not parts.is_empty() { is_among(result, parts) }

  weighted_mean(parts.map(magnitude => Share { magnitude, weight: 1 }))
}

// Does the same, with each value counted by its weight.
pub fn weighted_mean(shares: [Share]) -> Magnitude fails OutOfRange {
  claim if succeeds { is_of_their_kind(result, shares) }
  claim if succeeds and not shares.is_empty() {
    is_among(result, shares.map(share => share.magnitude))
  }

  upper = mean_of_ends(shares, share => share.magnitude.upper_end()) else return :silence
  if not has_bound(shares) { return :known(upper) }
  :bound(mean_of_ends(shares, share => share.magnitude.lower_end()), upper)
}

// Returns the steady value that gives as much energy in `duration` as the shares do together.
pub fn spread(shares: [Share], duration: Weight) -> Magnitude fails OutOfRange {
  claim if succeeds { is_of_their_kind(result, shares) }

  upper = spread_ends(shares, share => share.magnitude.upper_end(), duration) else return :silence
  if not has_bound(shares) { return :known(upper) }
  :bound(spread_ends(shares, share => share.magnitude.lower_end(), duration), upper)
}

fn spread_ends(shares: [Share], end_of: pure fn(Share) -> Decibels?, duration: Weight) -> Decibels?
    fails OutOfRange {
  top = try highest(shares, end_of)
  top.shifted(offset_from(top, shares, end_of, F64(duration)))
}

// Whether a value is silence just if all the shares are, and a bound just if any is.
pub spec fn is_of_their_kind(value: Magnitude, shares: [Share]) -> Bool {
  (value is :silence) == shares.all(share => share.magnitude is :silence)
    and (value is :bound(_, _)) == shares.any(share => share.magnitude is :bound(_, _))
}

// Whether each end of a mean is no higher than that end of some part, and no lower than another's.
pub spec fn is_among(mean: Magnitude, parts: [Magnitude]) -> Bool {
  parts.any(part => is_no_higher(mean.upper_end(), part.upper_end()))
    and parts.any(part => is_no_higher(part.upper_end(), mean.upper_end()))
    and parts.any(part => is_no_higher(mean.lower_end(), part.lower_end()))
    and parts.any(part => is_no_higher(part.lower_end(), mean.lower_end()))
}

// This goes both by the gap that a comparison uses, and by the numbers that a caller reads.
spec fn is_no_higher(end: Decibels?, other: Decibels?) -> Bool {
  own = end else return true
  other is some(limit) and not (own.minus(limit) > 0.0) and not (own.value() > limit.value())
}

proof fn is_no_higher_than_itself(end: Decibels) { claim is_no_higher(end, end) }

pub fn has_bound(shares: [Share]) -> Bool { shares.any(share => share.magnitude is :bound(_, _)) }

// Averages one end of each share, or returns none if those are all silence.
fn mean_of_ends(shares: [Share], end_of: pure fn(Share) -> Decibels?) -> Decibels?
    fails OutOfRange {
  claim if succeeds {
    (result is none) == shares.all(share => end_of(share) is none)
  }

  claim if succeeds and not shares.is_empty() {
    shares.any(share => is_no_higher(result, end_of(share)))
      and shares.any(share => is_no_higher(end_of(share), result))
  }

  top = try highest(shares, end_of)
  mean = top.shifted(offset_from(top, shares, end_of, F64(total_weight(shares))))

  proof is_no_higher_than_itself(top)

  // If one end has nearly all the weight, rounding can carry the mean a hair past it.
  if is_over(mean, top) { return top }
  bottom = lowest(shares, end_of) else return mean
  proof is_no_higher_than_itself(bottom)
  if is_over(bottom, mean) { bottom } else { mean }
}

// Whether one number is higher at all, either as it's held or as a caller reads it. Those can
// differ for two that are a hair apart, on either side of half a hundredth.
fn is_over(one: Decibels, other: Decibels) -> Bool {
  one.minus(other) > 0.0 or one.value() > other.value()
}

// Returns the decibels from the highest end to the weighted sum of all the ends' powers over a
// divisor. The sum is exact, so it doesn't matter how a weight is split up. Dividing comes before
// the logarithm, so the mean of equal ends is just that end.
fn offset_from(
  top: Decibels,
  shares: [Share],
  end_of: pure fn(Share) -> Decibels?,
  divisor: F64,
) -> F64 {
  var sum = math.ExactSum.new()
  for share in shares {
    decibels = end_of(share) else continue
    sum.add_product(F64(share.weight), F64(10.0).pow(decibels.minus(top) / 10.0))
  }

  10.0 * (sum.value() / divisor).log10()
}

pub fn total_weight(shares: [Share]) -> i128 { shares.sum(share => i128(share.weight)) }

// Returns the lowest of one end of each share, or none if that's silence or there are no shares.
fn lowest(shares: [Share], end_of: pure fn(Share) -> Decibels?) -> Decibels? {
  claim shares.is_empty() or shares.any(share => identical(end_of(share), result))

  var bottom: Decibels? = none
  for at, share in shares {
    invariant if bottom is none {
      at == 0
    } else {
      shares.any(one => identical(end_of(one), bottom))
    }

    decibels = try end_of(share)
    if bottom is some(so_far) and decibels.minus(so_far) >= 0.0 { continue }
    bottom = decibels
  }

  bottom
}

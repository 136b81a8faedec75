// The arithmetic of taking background noise out of a measurement.

import ./decibels { Decibels, tolerance }
import ./gain { Gain }
import ./magnitude { Magnitude }
import ./numbers { OutOfRange }

// How far a total has to be above its background for their difference to be trusted.
pub type Margin = Gain where it > 0

// At this gap, the source is about as strong as the background.
pub const default_margin: Margin = 3

pub fn subtract(total: Magnitude, background: Magnitude, margin: Margin) -> Magnitude
    fails OutOfRange {
  noise = background.upper_end() else return total
  upper = total.upper_end() else return :silence

  // The source is never more than the total. It's least with the lowest total and the most noise.
  lower = total.lower_end() else return :bound(none, upper)
  if not is_clear(lower, noise, margin) { return :bound(none, upper) }
  source = source_in(lower, noise)
  if total is :known(_) and background is :known(_) {
    :known(source)
  } else {
    :bound(source, upper)
  }
}

// The gap may fall short by a billionth of a decibel, because as floats 0.007 and -2.993 are a hair
// under 3 apart.
fn is_clear(total: Decibels, background: Decibels, margin: Margin) -> Bool {
  total.minus(background) >= F64(margin) - tolerance
}

fn source_in(total: Decibels, background: Decibels) -> Decibels fails OutOfRange {
  total.shifted(correction(total.minus(background)))
}

// Returns what to add to a total to leave out a background that's `gap` decibels below it.
pub fn correction(gap: F64) -> F64 {
  // The least margin is a hundredth, where the source is about 26.4 dB below the total. Both limits
  // leave a little room beyond that, since a gap may fall just short of its margin.
  tested claim if gap >= 0.009 { -27.0 <= result <= 0.0 }

  // The source's share of the power is 1 - e^exponent. The first form keeps its digits when that's
  // near 0, and the second when it's near 1.
  ln_10 = F64(10.0).ln()
  exponent = -gap / 10.0 * ln_10
  10.0 * if gap < 3.0 { (-exponent.expm1()).log10() } else { (-exponent.exp()).log1p() / ln_10 }
}

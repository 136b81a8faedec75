// The A and C frequency weightings, from the formulas of IEC 61672-1.

import ./gain { Gain }
import ./numbers { InvalidNumber, OutOfRange, check_positive }

// Returns the A weighting at a frequency, to the nearest hundredth of a decibel.
pub fn a_weighting(hertz: F64) -> Gain fails InvalidNumber | OutOfRange {
  check_positive("frequency", hertz)
  Gain.nearest(a_response(hertz) - a_response(1000.0))
}

// Returns the C weighting at a frequency, to the nearest hundredth of a decibel.
pub fn c_weighting(hertz: F64) -> Gain fails InvalidNumber | OutOfRange {
  check_positive("frequency", hertz)
  Gain.nearest(c_response(hertz) - c_response(1000.0))
}

fn a_response(hertz: F64) -> F64 {
  c_response(hertz) + high_pass(hertz, 107.65265) + high_pass(hertz, 737.86223)
}

fn c_response(hertz: F64) -> F64 {
  2.0 * high_pass(hertz, 20.598997) + 2.0 * low_pass(hertz, 12_194.217)
}

// These are first-order filters, in decibels. Subtracting logarithms avoids a quotient that could
// fade to 0 at an extreme frequency.
fn high_pass(hertz: F64, corner: F64) -> F64 {
  20.0 * (hertz.log10() - hertz.hypot(corner).log10())
}

fn low_pass(hertz: F64, corner: F64) -> F64 {
  20.0 * (corner.log10() - hertz.hypot(corner).log10())
}

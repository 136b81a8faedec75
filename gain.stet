import ./numbers { InvalidNumber, OutOfRange, check_positive, power_of_ten }

// A ratio in whole hundredths of a decibel, written as a literal such as `-3.01`. A loss is a
// negative gain. Gains have +, - and * by a whole number, and none of those rounds.
pub type Gain = Decimal(2)

// Returns the nearest gain to a number of decibels. A tie goes away from zero.
pub fn Gain.nearest(decibels: F64) -> Gain fails InvalidNumber | OutOfRange {
  if not decibels.is_finite() { fail InvalidNumber { what: "gain", value: decibels } }
  Gain.from_float(decibels, :half_up) else fail OutOfRange {}
}

// Returns the nearest gain that multiplies a power by `ratio`, so 2 gives 3.01 dB.
pub fn Gain.from_power_ratio(ratio: F64) -> Gain fails InvalidNumber | OutOfRange {
  check_positive("power ratio", ratio)
  Gain.nearest(10.0 * ratio.log10())
}

// Returns the nearest gain that multiplies an amplitude by `ratio`, so 2 gives 6.02 dB.
pub fn Gain.from_amplitude_ratio(ratio: F64) -> Gain fails InvalidNumber | OutOfRange {
  check_positive("amplitude ratio", ratio)
  Gain.nearest(20.0 * ratio.log10())
}

pub fn Gain.power_ratio(self) -> F64 fails OutOfRange { power_of_ten(F64(self) / 10.0) }

pub fn Gain.amplitude_ratio(self) -> F64 fails OutOfRange { power_of_ten(F64(self) / 20.0) }

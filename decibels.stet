import ./gain { Gain }
import ./numbers { OutOfRange }

// Much beyond this, a float can't tell one hundredth of a decibel from the next.
pub type Whole = Gain where -10_000_000_000_000 <= it <= 10_000_000_000_000

// Numbers of decibels that are no further apart than this count as equal, since logarithms and sums
// can round one quantity to numbers that are a hair apart.
pub const tolerance = 1e-9

// A finite number of decibels, kept as the nearest whole hundredth and what's left over. A gain
// changes only the first part, so it can be undone exactly. The second part keeps the errors from
// building up when many faint sources are added one at a time.
pub type Decibels { pub readonly whole: Whole, pub readonly rest: F64 }
  // This is half a hundredth, with room for rounding at the ends of the range.
  claim @rest.abs() <= 0.01

Decibels is Equal

pub fn Decibels.new(value: F64) -> Decibels fails OutOfRange {
  claim if value == 0.0 { succeeds and result.whole == 0 and result.rest == 0.0 }

  // Floats round more as they grow, so claims about precision need a range. 1,000 dB is beyond any
  // real level, and floats there are about 10^-13 apart. The 1001 leaves room for rounding.
  claim if value.abs() <= 1000.0 {
    succeeds and result.whole.abs() <= 1001 and (result.value() - value).abs() <= 1e-12
  }

  hundredths = (value * 100.0).round().to_int() else fail OutOfRange {}
  whole = Whole.of(Gain.units(hundredths)) else fail OutOfRange {}
  Decibels { whole, rest: value - F64(whole) }
}

// This is the highest float that `Decibels.new` accepts.
const max_value = 10_000_000_000_000.004

// At the very ends of the range, the nearest float would be refused if it were given back. So this
// returns the one beside it.
pub fn Decibels.value(self) -> F64 { (F64(@whole) + @rest).clamp(-max_value, max_value) }

pub fn Decibels.rounded_up(self) -> Gain {
  if @rest > tolerance { @whole + 0.01 } else { @whole }
}

pub fn Decibels.rounded_down(self) -> Gain {
  if @rest < -tolerance { @whole - 0.01 } else { @whole }
}

pub fn Decibels.apply(self, gain: Gain) -> Decibels fails OutOfRange {
  sum = gain.checked_add(@whole) else fail OutOfRange {}
  Decibels { whole: Whole.of(sum) else fail OutOfRange {}, rest: @rest }
}

// Adds a number that needn't be whole hundredths. If it is, nothing is rounded.
pub fn Decibels.shifted(self, offset: F64) -> Decibels fails OutOfRange {
  claim if offset == 0.0 { succeeds and identical(result, self) }

  // Any range that's well inside the limit of 10^13 would do, as the sum then can't leave it.
  claim if offset.abs() <= 1000.0 and @whole.abs() <= 9_000_000_000_000 { succeeds }

  step = Decibels(offset)
  if step.rest == 0.0 { return @apply(step.whole) }
  Decibels(@rest + step.rest).apply(@whole + step.whole)
}

// Returns the difference. The whole parts are subtracted exactly, so 63.1 is just 3 above 60.1.
pub fn Decibels.minus(self, other: Decibels) -> F64 {
  // This is the range of the claim on `new`, with room for both numbers and their gap to round.
  claim if @whole.abs() <= 1001 and other.whole.abs() <= 1001 {
    (result - (@value() - other.value())).abs() <= 3e-12
  }

  prove if @whole.abs() <= 1001 and other.whole.abs() <= 1001 {
    (F64(@whole - other.whole) - (F64(@whole) - F64(other.whole))).abs() <= 2e-12
  }

  F64(@whole - other.whole) + (@rest - other.rest)
}

// Returns the difference, to the nearest hundredth.
pub fn Decibels.gain_over(self, other: Decibels) -> Gain fails OutOfRange {
  @whole - other.whole + Decibels(@rest - other.rest).whole
}

import ./gain { Gain }
import ./numbers { OutOfRange }

// Much beyond this, a float can't tell one hundredth of a decibel from the next.
pub type Whole = Gain where -10_000_000_000_000 <= it <= 10_000_000_000_000

// Numbers of decibels that are no further apart than this count as equal, since logarithms and sums
// can round one quantity to numbers that are a hair apart.
pub const tolerance = 1e-9

// A finite number of decibels, kept as the nearest whole hundredth and what's left over. A gain
// changes only the first part, so it can be undone exactly. The second part keeps the errors from
// building up when many faint sources are added one at a time.
pub data Decibels { whole: Whole, rest: F64 }

pub fn Decibels.new(value: F64) -> Decibels fails OutOfRange {
  hundredths = (value * 100.0).round().to_int() else fail OutOfRange {}
  whole = Whole.of(Gain.units(hundredths)) else fail OutOfRange {}
  Decibels { whole, rest: value - F64(whole) }
}

pub fn Decibels.value(self) -> F64 { F64(@whole) + @rest }

pub fn Decibels.rounded_up(self) -> Gain {
  if @rest > tolerance { @whole + 0.01 } else { @whole }
}

pub fn Decibels.apply(self, gain: Gain) -> Decibels fails OutOfRange {
  sum = gain.checked_add(@whole) else fail OutOfRange {}
  Decibels { whole: Whole.of(sum) else fail OutOfRange {}, rest: @rest }
}

// Adds a number that needn't be whole hundredths. If it is, nothing is rounded.
pub fn Decibels.shifted(self, offset: F64) -> Decibels fails OutOfRange {
  step = Decibels(offset)
  if step.rest == 0.0 { return @apply(step.whole) }
  Decibels(@rest + step.rest).apply(@whole + step.whole)
}

// Returns the difference. The whole parts are subtracted exactly, so 63.1 is just 3 above 60.1.
pub fn Decibels.minus(self, other: Decibels) -> F64 {
  F64(@whole - other.whole) + (@rest - other.rest)
}

// Returns the difference, to the nearest hundredth.
pub fn Decibels.gain_over(self, other: Decibels) -> Gain fails OutOfRange {
  @whole - other.whole + Decibels(@rest - other.rest).whole
}

import ./gain { Gain }
import ./numbers { OutOfRange }

// Much beyond this, a float can't tell one hundredth of a decibel from the next.
pub type Whole = Gain where -10_000_000_000_000 <= it <= 10_000_000_000_000

// A finite number of decibels, kept as the nearest whole hundredth and what's left over. A gain
// changes only the first part, so it can be undone exactly. The second part keeps the errors from
// building up when many faint sources are added one at a time.
pub data Decibels { whole: Whole, rest: F64 }

pub fn Decibels.new(value: F64) -> Decibels fails OutOfRange {
  hundredths = (value * 100.0).round().to_int() else fail OutOfRange {}
  whole = Whole.of(Gain.units(hundredths)) else fail OutOfRange {}
  Decibels { whole, rest: value - F64(whole) }
}

pub fn Decibels.value(self) -> F64 { F64(@whole) + @rest }

pub fn Decibels.rounded_up(self) -> Gain {
  if @rest > 0.0 { @whole + 0.01 } else { @whole }
}

pub fn Decibels.apply(self, gain: Gain) -> Decibels fails OutOfRange {
  sum = gain.checked_add(@whole) else fail OutOfRange {}
  Decibels { whole: Whole.of(sum) else fail OutOfRange {}, rest: @rest }
}

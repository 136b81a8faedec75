// The arithmetic of levels. Everything here takes its inputs to be in the same reference.

import ./decibels { Decibels }
import ./gain { Gain }
import ./numbers { OutOfRange }

// An upper bound stands for some value from silence up to the bound.
pub type Magnitude = silence | known(Decibels) | at_most(Decibels)

pub fn Magnitude.apply(self, gain: Gain) -> Magnitude fails OutOfRange {
  match self {
    :silence => :silence
    :known(decibels) => :known(decibels.apply(gain))
    :at_most(decibels) => :at_most(decibels.apply(gain))
  }
}

// Nothing is below silence, so silence stays as it is.
pub fn Magnitude.as_bound(self) -> Magnitude {
  match self {
    :silence => :silence
    :known(decibels) | :at_most(decibels) => :at_most(decibels)
  }
}

pub fn Magnitude.shifted(self, offset: F64) -> Magnitude fails OutOfRange {
  match self {
    :silence => :silence
    :known(decibels) => :known(decibels.shifted(offset))
    :at_most(decibels) => :at_most(decibels.shifted(offset))
  }
}

// Returns the most that the value can be, or none for silence.
pub fn Magnitude.ceiling(self) -> Decibels? {
  match self {
    :silence => none
    :known(decibels) | :at_most(decibels) => decibels
  }
}

// Returns none if the answer depends on where a value lies under its bound.
pub fn Magnitude.is_above(self, other: Magnitude) -> Bool? {
  own = @ceiling() else return false
  if other.ceiling() is some(limit) and own.minus(limit) <= 0.0 {
    return if other is :known(_) { false } else { none }
  }

  if self is :known(_) { true } else { none }
}

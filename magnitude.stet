// The arithmetic of levels. Everything here takes its inputs to be in the same reference.

import ./decibels { Decibels }
import ./gain { Gain }
import ./numbers { OutOfRange }

// An upper bound stands for some value from silence up to the bound.
pub type Magnitude = silence | known(Decibels) | at_most(Decibels)

pub fn Magnitude.apply(self, gain: Gain) -> Magnitude fails OutOfRange {
  match self {
    :silence => :silence
    :known(decibels) => :known(decibels.apply(gain))
    :at_most(decibels) => :at_most(decibels.apply(gain))
  }
}

// Nothing is below silence, so silence stays as it is.
pub fn Magnitude.as_bound(self) -> Magnitude {
  match self {
    :silence => :silence
    :known(decibels) | :at_most(decibels) => :at_most(decibels)
  }
}

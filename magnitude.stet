// The arithmetic of levels. Everything here takes its inputs to be in the same reference.

import math
import ./decibels { Decibels, tolerance }
import ./gain { Gain }
import ./numbers { OutOfRange }

// An upper bound stands for some value from silence up to the bound.
pub type Magnitude = silence | known(Decibels) | at_most(Decibels)

pub fn Magnitude.apply(self, gain: Gain) -> Magnitude fails OutOfRange {
  match self {
    :silence => :silence
    :known(decibels) => :known(decibels.apply(gain))
    :at_most(decibels) => :at_most(decibels.apply(gain))
  }
}

// Nothing is below silence, so silence stays as it is.
pub fn Magnitude.as_bound(self) -> Magnitude {
  match self {
    :silence => :silence
    :known(decibels) | :at_most(decibels) => :at_most(decibels)
  }
}

pub fn Magnitude.shifted(self, offset: F64) -> Magnitude fails OutOfRange {
  match self {
    :silence => :silence
    :known(decibels) => :known(decibels.shifted(offset))
    :at_most(decibels) => :at_most(decibels.shifted(offset))
  }
}

// Returns the most that the value can be, or none for silence.
pub fn Magnitude.ceiling(self) -> Decibels? {
  match self {
    :silence => none
    :known(decibels) | :at_most(decibels) => decibels
  }
}

// Returns none if the answer depends on where a value lies under its bound.
pub fn Magnitude.is_above(self, other: Magnitude) -> Bool? {
  own = @ceiling() else return false
  if other.ceiling() is some(limit) and own.minus(limit) <= tolerance {
    return if other is :known(_) { false } else { none }
  }

  if self is :known(_) { true } else { none }
}

// Returns the highest value or bound, or none if they're all silent.
pub fn highest(parts: [Magnitude]) -> Decibels? {
  claim (result is none) == parts.all(part => part is :silence)

  var top: Decibels? = none
  for part in parts {
    decibels = part.ceiling() else continue
    if top is some(so_far) and decibels.minus(so_far) <= 0.0 { continue }
    top = decibels
  }

  top
}

// Adds by power. Each power is taken as a fraction of the highest, so none can overflow, and their
// sum is exact, so their order doesn't matter.
pub fn power_sum(parts: [Magnitude]) -> Magnitude fails OutOfRange {
  claim if succeeds {
    (result is :silence) == parts.all(part => part is :silence)
      and (result is :at_most(_)) == parts.any(part => part is :at_most(_))
  }

  top = highest(parts) else return :silence
  var power = math.ExactSum.new()
  for part in parts {
    if part.ceiling() is some(decibels) { power.add(F64(10.0).pow(decibels.minus(top) / 10.0)) }
  }

  sum = top.shifted(in_decibels(power))
  if parts.any(part => part is :at_most(_)) { :at_most(sum) } else { :known(sum) }
}

// Converts a positive ratio of powers, along with the part that a float would round off. That can
// be most of what a faint source added, and a running sum would lose it again at every step.
pub fn in_decibels(ratio: math.ExactSum) -> F64 {
  rounded = ratio.value()
  var remainder = copy ratio
  remainder.add(-rounded)
  10.0 * (rounded.log10() + remainder.value() / rounded / F64(10.0).ln())
}

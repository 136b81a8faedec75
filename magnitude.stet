// The arithmetic of levels. Everything here takes its inputs to be in the same reference.

import math
import ./decibels { Decibels, tolerance }
import ./gain { Gain }
import ./numbers { OutOfRange }

// A bound stands for some value between its two ends. A lower end of none is silence.
pub type Magnitude = silence | known(Decibels) | bound(lower: Decibels?, upper: Decibels)

// One of a value's two ends. A known value or silence is both of its own ends.
pub type Side = lower | upper

// Makes a value from a way to work out either end, where an end of none is silence. It only asks
// for what it needs, since each question is a pass over all of the caller's inputs. The functions
// that work out an end are `inline` too, because testing the side for every input is 10% slower.
pub inline fn Magnitude.from_ends<E>(
  is_bound: pure fn() -> Bool,
  end_on: pure fn(Side) -> Decibels? fails E,
) -> Magnitude fails E {
  upper = end_on(:upper) else return :silence
  if is_bound() { :bound(end_on(:lower), upper) } else { :known(upper) }
}

pub fn Magnitude.apply(self, gain: Gain) -> Magnitude fails OutOfRange {
  match self {
    :silence => :silence
    :known(decibels) => :known(decibels.apply(gain))
    :bound(lower, upper) => :bound(lower.map(end => end.apply(gain)), upper.apply(gain))
  }
}

// Returns a bound from silence up to this one's upper end. Nothing is below silence, so silence
// stays as it is.
pub fn Magnitude.without_lower_end(self) -> Magnitude {
  if @upper_end() is some(upper) { :bound(none, upper) } else { :silence }
}

pub fn Magnitude.shifted(self, offset: F64) -> Magnitude fails OutOfRange {
  match self {
    :silence => :silence
    :known(decibels) => :known(decibels.shifted(offset))
    :bound(lower, upper) => :bound(lower.map(end => end.shifted(offset)), upper.shifted(offset))
  }
}

// Returns the most that the value can be, or none for silence.
pub fn Magnitude.upper_end(self) -> Decibels? {
  match self {
    :silence => none
    :known(decibels) | :bound(_, decibels) => decibels
  }
}

// Returns the least that the value can be, or none for silence.
pub fn Magnitude.lower_end(self) -> Decibels? {
  match self {
    :silence => none
    :known(decibels) => decibels
    :bound(lower, _) => lower
  }
}

pub fn Magnitude.end(self, side: Side) -> Decibels? {
  match side {
    :lower => @lower_end()
    :upper => @upper_end()
  }
}

// Returns none if the answer depends on where a value lies between its ends.
pub fn Magnitude.is_above(self, other: Magnitude) -> Bool? {
  is_surely_above = exceeds(@lower_end(), other.upper_end())
  may_be_above = exceeds(@upper_end(), other.lower_end())
  if is_surely_above == may_be_above { is_surely_above } else { none }
}

// Whether one end is above another by more than rounding. An end of none is silence.
fn exceeds(end: Decibels?, other: Decibels?) -> Bool {
  own = end else return false
  limit = other else return true
  own.minus(limit) > tolerance
}

// Adds by power, and gives a bound if any part is one.
pub fn power_sum(parts: [Magnitude]) -> Magnitude fails OutOfRange {
  claim if succeeds {
    (result is :silence) == parts.all(part => part is :silence)
      and (result is :bound(_, _)) == parts.any(part => part is :bound(_, _))
  }

  Magnitude.from_ends(
    () => parts.any(part => part is :bound(_, _)),
    side => sum_of_ends(parts, side),
  )
}

// Adds one end of each part by power, or returns none if those are all silence. Each power is taken
// as a fraction of the highest, so none can overflow, and their sum is exact, so their order
// doesn't matter.
inline fn sum_of_ends(parts: [Magnitude], side: Side) -> Decibels? fails OutOfRange {
  top = try highest(parts, part => part.end(side))
  var power = math.ExactSum.new()
  for part in parts {
    if part.end(side) is some(decibels) { power.add(F64(10.0).pow(decibels.minus(top) / 10.0)) }
  }

  top.shifted(in_decibels(power))
}

// Returns the highest of one end of each part, or none if those are all silence.
pub fn highest<Part>(parts: [Part], end_of: pure fn(Part) -> Decibels?) -> Decibels? {
  claim (result is none) == parts.all(part => end_of(part) is none)
  claim result is none or parts.any(part => identical(end_of(part), result))

  var top: Decibels? = none
  for part in parts {
    decibels = end_of(part) else continue
    if top is some(so_far) and decibels.minus(so_far) <= 0.0 { continue }
    top = decibels
  }

  top
}

// Returns the lowest of one end of each part, or none if that's silence or there are no parts.
pub fn lowest<Part>(parts: [Part], end_of: pure fn(Part) -> Decibels?) -> Decibels? {
  claim parts.is_empty() or parts.any(part => identical(end_of(part), result))

  var bottom: Decibels? = none
  for at, part in parts {
    invariant if bottom is none {
      at == 0
    } else {
      parts.any(one => identical(end_of(one), bottom))
    }

    decibels = try end_of(part)
    if bottom is some(so_far) and decibels.minus(so_far) >= 0.0 { continue }
    bottom = decibels
  }

  bottom
}

// Converts a positive ratio of powers, along with the part that a float would round off. That can
// be most of what a faint source added, and a running sum would lose it again at every step.
pub fn in_decibels(ratio: math.ExactSum) -> F64 {
  rounded = ratio.value()
  var remainder = copy ratio
  remainder.add(-rounded)
  10.0 * (rounded.log10() + remainder.value() / rounded / F64(10.0).ln())
}

// Decibel values that keep absolute levels apart from gains, and power apart from amplitude.
//
// This is the one module that callers import. Each type's methods are in the module that it's from.

pub module

must only panic explicitly

import ./gain
import ./numbers

pub type Gain = gain.Gain

// The failures.
pub type InvalidNumber = numbers.InvalidNumber
pub type OutOfRange = numbers.OutOfRange

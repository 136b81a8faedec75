// Laws that take several calls to state. This file is only here for its proofs.

import ./background { Margin }
import ./decibels { Decibels }
import ./gain { Gain }
import ./level { Level, NoNumber }

pub proof fn gains_add_and_cancel(a: Gain, b: Gain) {
  claim (a + b).units == a.units + b.units
  claim a + b - b == a
}

// Once a gain has been applied, taking it off can't fail, and leaves no trace.
pub fn apply_and_undo(level: Level, gain: Gain) -> Level? {
  claim succeeds and if result is some(undone) { identical(undone, level) }

  amplified = level.apply(gain) catch _ { return none }
  amplified.apply(-gain)
}

// Applying two gains in turn is the same as applying their sum.
pub fn apply_in_turn_and_at_once(level: Level, first: Gain, second: Gain) -> (Level, Level)? {
  claim succeeds and if result is some((in_turn, at_once)) { identical(in_turn, at_once) }

  in_turn = level.apply(first).apply(second) catch _ { return none }
  (in_turn, level.apply(first.checked_add(second) else return none))
}

// Removing a known background gives the total as an upper bound if the gap between them is under
// the margin by more than rounding, and a known level otherwise.
pub fn remove_known_background(total: Level, background: Level, margin: Margin) -> ProofOnly<Bool> {
  claim if succeeds { result }

  :known(both) = total.magnitude else return proof_only(true)
  :known(noise) = background.magnitude_in(total.reference) else return proof_only(true)
  source = total.minus_background(background, margin)
  proof_only(
    if both.minus(noise) >= F64(margin) - 1e-9 {
      source.magnitude is :known(_)
    } else {
      source.magnitude is :at_most(bound) and identical(bound, both)
    }
  )
}

// One known level is above another exactly when it's higher by more than a billionth of a decibel.
pub fn compare_known_levels(level: Level, limit: Level) -> ProofOnly<Bool> {
  claim if succeeds { result }

  :known(own) = level.magnitude else return proof_only(true)
  :known(other) = limit.magnitude_in(level.reference) else return proof_only(true)
  answer = level.is_above(limit) catch _ { return proof_only(false) }
  proof_only(if own.minus(other) <= 1e-9 { not answer } else { answer })
}

// A comparison answers exactly when the best case and the worst case agree, and gives their answer.
pub fn compare_best_and_worst(level: Level, limit: Level) -> Bool {
  claim if succeeds { result }
  claim never fails NoNumber

  best = at_lowest(level).is_above(at_highest(limit))
  worst = at_highest(level).is_above(at_lowest(limit))
  answer = level.is_above(limit) catch _ { return best != worst }
  answer == best and answer == worst
}

fn at_lowest(level: Level) -> Level {
  if level.is_upper_bound() { Level.silence(level.reference) } else { level }
}

fn at_highest(level: Level) -> Level {
  :at_most(bound) = level.magnitude else return level
  Level.from_magnitude(:known(bound), level.reference)
}

// A bound is rounded to the lowest hundredth that it isn't over by more than a billionth of a
// decibel. The 1% on either side of that is room for these claims' own floats to round.
pub fn round_bound(bound: F64) -> Gain {
  require bound.abs() <= 1000.0

  claim if succeeds { bound - F64(result) <= 1.01e-9 }
  claim if succeeds { bound - (F64(result) - 0.01) >= 0.99e-9 }

  Decibels(bound).rounded_up()
}

// Laws that take several calls to state. This file is only here for its proofs.

import ./background { Margin }
import ./gain { Gain }
import ./level { Level }

pub proof fn gains_add_and_cancel(a: Gain, b: Gain) {
  claim (a + b).units == a.units + b.units
  claim a + b - b == a
}

// Once a gain has been applied, taking it off can't fail, and leaves no trace.
pub fn apply_and_undo(level: Level, gain: Gain) -> Level? {
  claim succeeds and if result is some(undone) { identical(undone, level) }

  amplified = level.apply(gain) catch _ { return none }
  amplified.apply(-gain)
}

// Applying two gains in turn is the same as applying their sum.
pub fn apply_in_turn_and_at_once(level: Level, first: Gain, second: Gain) -> (Level, Level)? {
  claim succeeds and if result is some((in_turn, at_once)) { identical(in_turn, at_once) }

  in_turn = level.apply(first).apply(second) catch _ { return none }
  (in_turn, level.apply(first.checked_add(second) else return none))
}

// Removing a known background gives the total as an upper bound if the gap between them is under
// the margin by more than rounding, and a known level otherwise.
pub fn remove_known_background(total: Level, background: Level, margin: Margin) -> ProofOnly<Bool> {
  claim if succeeds { result }

  :known(both) = total.magnitude else return proof_only(true)
  :known(noise) = background.magnitude_in(total.reference) else return proof_only(true)
  source = total.minus_background(background, margin)
  proof_only(
    if both.minus(noise) >= F64(margin) - 1e-9 {
      source.magnitude is :known(_)
    } else {
      source.magnitude is :at_most(bound) and identical(bound, both)
    }
  )
}

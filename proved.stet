// Laws that take several calls to state. This file is only here for its proofs.
//
// The laws write out their numbers, so that a slip in one of the code's constants can't change them
// too. 1e-9 is the billionth of a decibel within which two levels count as equal, and 3_600_000 is
// an hour in milliseconds. Laws about a caller's own numbers keep to 1,000 dB either way, where
// `Decibels.new` is exact to 1e-12. Their other small numbers allow for a few such errors together.

import ./background { Margin, correction }
import ./decibels { Decibels }
import ./gain { Gain }
import ./interval { Interval }
import ./level { Level, NoNumber, Reading }
import ./period { Period }
import ./reference { Reference }

// ---- What several subjects use ----

// The ends of a bound, and the value that it really has.
pub data Span { lower: F64, actual: F64, upper: F64 }
  where -1000.0 <= lower <= actual <= upper <= 1000.0

fn Span.bound(self, reference: Reference) -> Level { Level.between(@lower, @upper, reference) }

// Returns a level's lower end, as a known level or silence.
fn at_lowest(level: Level) -> Level {
  :bound(lower, _) = level.magnitude else return level
  Level.from_magnitude(if lower is some(end) { :known(end) } else { :silence }, level.reference)
}

fn at_highest(level: Level) -> Level {
  :bound(_, bound) = level.magnitude else return level
  Level.from_magnitude(:known(bound), level.reference)
}

// Returns the gap that the package finds between two of the caller's numbers.
fn gap_between(high: F64, low: F64) -> F64 {
  require high.abs() <= 1000.0, low.abs() <= 1000.0

  claim succeeds and (result - (high - low)).abs() <= 8e-12

  a = Decibels(high)
  b = Decibels(low)
  gap = a.minus(b)
  proof errors_add(gap, a.value(), b.value(), high, low)
  gap
}

proof fn errors_add(gap: F64, a: F64, b: F64, high: F64, low: F64) {
  require high.abs() <= 1000.0, low.abs() <= 1000.0
  require (a - high).abs() <= 1e-12, (b - low).abs() <= 1e-12, (gap - (a - b)).abs() <= 3e-12

  claim (gap - (high - low)).abs() <= 8e-12
}

// ---- Gains ----

pub proof fn gains_add_and_cancel(a: Gain, b: Gain) {
  claim (a + b).units == a.units + b.units
  claim a + b - b == a
}

// Once a gain has been applied, taking it off can't fail, and leaves no trace.
pub fn apply_and_undo(level: Level, gain: Gain) -> Level? {
  claim succeeds and if result is some(undone) { identical(undone, level) }

  amplified = level.apply(gain) catch _ { return none }
  amplified.apply(-gain)
}

// Applying two gains in turn is the same as applying their sum.
pub fn apply_in_turn_and_at_once(level: Level, first: Gain, second: Gain) -> (Level, Level)? {
  claim succeeds and if result is some((in_turn, at_once)) { identical(in_turn, at_once) }

  in_turn = level.apply(first).apply(second) catch _ { return none }
  (in_turn, level.apply(first.checked_add(second) else return none))
}

// ---- References ----

// A new reference does to each end what it would do to a known level.
pub fn convert_ends(level: Level, reference: Reference) -> ProofOnly<Bool> {
  claim if succeeds { result }

  converted = level.relative_to(reference)
  lowest = at_lowest(level).relative_to(reference)
  highest = at_highest(level).relative_to(reference)
  proof_only(has_ends(converted, lowest, highest))
}

// So does an impedance.
pub fn convert_ends_across(level: Level, impedance: F64, reference: Reference) -> ProofOnly<Bool> {
  claim if succeeds { result }

  converted = level.across_impedance(impedance, reference)
  lowest = at_lowest(level).across_impedance(impedance, reference)
  highest = at_highest(level).across_impedance(impedance, reference)
  proof_only(has_ends(converted, lowest, highest))
}

spec fn has_ends(level: Level, lowest: Level, highest: Level) -> Bool {
  identical(at_lowest(level), lowest) and identical(at_highest(level), highest)
}

// ---- Reading and rounding ----

// A level or a bound reads back the number that it was made from.
pub fn read_back(number: F64, reference: Reference) -> (F64, Reading, Reading) {
  require number.abs() <= 1000.0

  claim succeeds and (result.0 - number).abs() <= 1e-12
  claim if succeeds {
    result.1 is :known(found) and (found - number).abs() <= 1e-12
  }

  claim if succeeds {
    result.2 is :at_most(found) and (found - number).abs() <= 1e-12
  }

  known = Level(number, reference)
  (known.decibels(), known.reading(), Level.at_most(number, reference).reading())
}

// A bound's lower end reads back too.
pub fn read_back_lower_end(span: Span, reference: Reference) -> F64 {
  claim succeeds and (result - span.lower).abs() <= 2e-12

  proof lesser_is_near(Decibels(span.lower).value(), Decibels(span.upper).value(), span)
  span.bound(reference).lower_end()
}

proof fn lesser_is_near(lower: F64, upper: F64, span: Span) {
  require (lower - span.lower).abs() <= 1e-12, (upper - span.upper).abs() <= 1e-12

  claim (min(lower, upper) - span.lower).abs() <= 2e-12
}

// A bound is rounded to the lowest hundredth that it isn't over by more than a billionth of a
// decibel. The 1% on either side of that is room for these claims' own floats to round.
pub fn round_bound(bound: F64) -> Gain {
  require bound.abs() <= 1000.0

  claim if succeeds { bound - F64(result) <= 1.01e-9 }
  claim if succeeds { bound - (F64(result) - 0.01) >= 0.99e-9 }

  Decibels(bound).rounded_up()
}

// A lower end is rounded to the highest hundredth that it isn't under by more than a billionth.
pub fn round_lower_end(end: F64) -> Gain {
  require end.abs() <= 1000.0

  claim if succeeds { F64(result) - end <= 1.01e-9 }
  claim if succeeds { (F64(result) + 0.01) - end >= 0.99e-9 }

  Decibels(end).rounded_down()
}

// ---- Comparisons ----

// One known level is above another exactly when it's higher by more than a billionth of a decibel.
pub fn compare_known_levels(level: Level, limit: Level) -> ProofOnly<Bool> {
  claim if succeeds { result }

  :known(own) = level.magnitude else return proof_only(true)
  :known(other) = limit.magnitude_in(level.reference) else return proof_only(true)
  answer = level.is_above(limit) catch _ { return proof_only(false) }
  proof_only(if own.minus(other) <= 1e-9 { not answer } else { answer })
}

// The same goes for the caller's own numbers, give or take 1% of the billionth, so this also covers
// working out the gap.
pub fn compare_numbers(own: F64, limit: F64, reference: Reference) -> Bool {
  require own.abs() <= 1000.0, limit.abs() <= 1000.0

  claim if own - limit >= 1.01e-9 { succeeds and result }
  claim if own - limit <= 0.99e-9 { succeeds and not result }

  gap = gap_between(own, limit)
  prove if own - limit >= 1.01e-9 { gap > 1e-9 }
  prove if own - limit <= 0.99e-9 { gap <= 1e-9 }
  answer = Level(own, reference).is_above(Level(limit, reference))
  prove answer == not (gap <= 1e-9)
  answer
}

// A comparison answers exactly when the best case and the worst case agree, and gives their answer.
pub fn compare_best_and_worst(level: Level, limit: Level) -> Bool {
  claim if succeeds { result }
  claim never fails NoNumber

  best = at_lowest(level).is_above(at_highest(limit))
  worst = at_highest(level).is_above(at_lowest(limit))
  answer = level.is_above(limit) catch _ { return best != worst }
  answer == best and answer == worst
}

// Whatever a bounded level really is, any answer that a comparison gives for the bound is true of
// it, give or take 2% of the billionth.
pub fn compare_under_bound(actual: F64, bound: F64, other: F64, reference: Reference) -> Bool {
  require actual <= bound, bound.abs() <= 1000.0, other.abs() <= 1000.0, actual >= -1000.0

  claim succeeds and result

  bounded = Level.at_most(bound, reference)
  known = Level(other, reference)
  is_over = compare_numbers(bound, other, reference)
  is_under = compare_numbers(other, bound, reference)
  prove if not is_over { actual - other <= 1.02e-9 }
  prove if is_under { other - actual >= 0.98e-9 }
  is_first_true = (not bounded.is_above(known) and actual - other <= 1.02e-9) catch _ { true }
  is_second_true = (known.is_above(bounded) and other - actual >= 0.98e-9) catch _ { true }
  is_first_true and is_second_true
}

// Whatever two bounds really are between their ends, any answer that comparing them gives is true,
// give or take 2% of the billionth.
pub fn compare_between_ends(own: Span, other: Span, reference: Reference) -> Bool? {
  claim succeeds
  claim if succeeds and result == true { own.actual - other.actual >= 0.98e-9 }
  claim if succeeds and result == false { own.actual - other.actual <= 1.02e-9 }

  is_surely_above = compare_numbers(own.lower, other.upper, reference)
  may_be_above = compare_numbers(own.upper, other.lower, reference)
  prove if is_surely_above { own.actual - other.actual >= 0.98e-9 }
  prove if not may_be_above { own.actual - other.actual <= 1.02e-9 }
  own.bound(reference).is_above(other.bound(reference)) catch NoNumber(_) { return none }
}

// ---- Backgrounds ----

// Removing a known background gives the total as an upper bound if the gap between them is under
// the margin by more than rounding, and a known level otherwise. That can only fail near the ends
// of a level's range, or if the correction is outside the range that it's tested to be in.
pub fn remove_known_background(total: Level, background: Level, margin: Margin) -> ProofOnly<Bool> {
  claim succeeds and result

  :known(both) = total.magnitude else return proof_only(true)
  converted = background.magnitude_in(total.reference) catch _ { return proof_only(true) }
  :known(noise) = converted else return proof_only(true)
  gap = both.minus(noise)
  is_clear = gap >= F64(margin) - 1e-9
  source = total.minus_background(background, margin) catch _ {
    // These are the ranges in the claims on `Decibels.shifted` and `correction`.
    is_ordinary = both.whole.abs() <= 9_000_000_000_000 and -27.0 <= correction(gap) <= 0.0
    return proof_only(is_clear and not is_ordinary)
  }

  proof_only(
    if is_clear {
      source.magnitude is :known(_)
    } else {
      source.magnitude is :bound(none, bound) and identical(bound, both)
    }
  )
}

// The margin goes by the caller's own numbers too, give or take 1% of a billionth of a decibel.
pub fn remove_number(total: F64, noise: F64, margin: Margin, reference: Reference) -> Level {
  require total.abs() <= 1000.0, noise.abs() <= 1000.0, margin <= 1000

  claim if total - noise <= F64(margin) - 1.01e-9 {
    succeeds and identical(result, Level.at_most(total, reference))
  }

  claim if succeeds and total - noise >= F64(margin) - 0.99e-9 { result.reading() is :known(_) }

  gap = gap_between(total, noise)
  proof sides_of_margin(gap, total, noise, F64(margin))
  Level(total, reference).minus_background(Level(noise, reference), margin)
}

proof fn sides_of_margin(gap: F64, high: F64, low: F64, margin: F64) {
  require high.abs() <= 1000.0, low.abs() <= 1000.0, margin.abs() <= 1001.0
  require (gap - (high - low)).abs() <= 8e-12

  claim if high - low <= margin - 1.01e-9 { gap < margin - 1e-9 }
  claim if high - low >= margin - 0.99e-9 { gap >= margin - 1e-9 }
}

// If either is a bound, removing a background keeps the total's upper end. The lower end is the
// least that's left of the total at its lowest, less the background at its highest.
pub fn remove_with_bound(total: Level, background: Level, margin: Margin) -> ProofOnly<Bool> {
  claim if succeeds { result }

  if not total.is_upper_bound() and not background.is_upper_bound() { return proof_only(true) }
  source = total.minus_background(background, margin)
  least = at_lowest(total).minus_background(at_highest(background), margin)
  proof_only(
    identical(at_highest(source), at_highest(total))
      and identical(at_lowest(source), at_lowest(least))
  )
}

// ---- Periods ----

// A millisecond is in a period exactly when its hour on the clock is, and cutting an interval loses
// or gains none. Together these say that any interval's time in a period is counted right.
pub proof fn one_millisecond(period: Period, moment: Interval) {
  require moment.end == moment.start + 1

  claim period.time_in(moment) == if period.has_hour(moment.start / 3_600_000 % 24) { 1 } else { 0 }
}

pub proof fn cut_interval(period: Period, first: Interval, second: Interval, whole: Interval) {
  require whole.start == first.start, first.end == second.start, second.end == whole.end

  claim period.time_in(whole) == period.time_in(first) + period.time_in(second)
}

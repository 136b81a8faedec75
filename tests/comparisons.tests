// Comparing levels, above all near a tie, where a printed bound has to agree with a comparison.

import levels { Band, Gain, Incompatible, Level, Quantity, Reference, Spectrum, dbm, dbv, dbw, spl }
import ./helpers { Thousandths, decibels_of, plus_at_most }

test "two levels differ by a gain" {
  expect Level(0.0, dbw).gain_over(Level(-3.5, dbm)) == 33.5
  expect Level(1.004, dbm).gain_over(Level(-0.004, dbm)) == 1.01
  expect Level(0.0, dbm).gain_over(Level.silence(dbm)) fails :silence
  expect Level.silence(dbm).gain_over(each(Level.silence(dbm), Level(0.0, dbm))) fails :silence
  expect Level(0.0, dbm).gain_over(Level.at_most(-90.0, dbm)) fails :upper_bound
}

test "the gain that was applied can be read back" (thousandths: i32, hundredths: i32) {
  level = Level(F64(thousandths) / 1000.0, spl)
  expect level.apply(Gain.units(hundredths)).gain_over(level) == Gain.units(hundredths)
}

// The least and the most that a level could be, which are enough to tell every case apart.
fn extreme_values(level: Level) -> List<F64> {
  match level.reading() {
    :silence => [-F64.infinity()]
    :known(decibels) => [decibels]
    :at_most(decibels) => [level.lower_end(), decibels]
  }
}

test "a comparison answers exactly when every possible value agrees" {
  samples = [-F64.infinity(), 10.0, 10.001, 20.0].flat_map(
    decibels => List.filled(1, Level(decibels, spl)) + [Level.at_most(decibels, spl)]
  ) + [plus_at_most(10.0, 0.0), plus_at_most(10.001, 20.0), plus_at_most(20.0, 0.0)]
  left = samples[each(0..11)]
  right = samples[each(0..11)]
  answers = extreme_values(left).flat_map(a => extreme_values(right).map(b => a > b))
  if answers.has(true) and answers.has(false) {
    expect left.is_above(right) fails :upper_bound
  } else {
    expect left.is_above(right) == answers[0]
  }
}

test "a comparison converts the reference" {
  expect Level(1.0, dbw).is_above(Level(30.0, dbm))
  expect not Level(30.0, dbm).is_above(Level(0.0, dbw))
}

fn are_tied(a: Level, b: Level) -> Bool { not a.is_above(b) and not b.is_above(a) }

fn added_in_turn(source: Level, count: u8) -> Level {
  var sum = Level.silence(source.reference)
  for _ in 0..count { sum = sum.plus_independent(source) }
  sum
}

test "0.4 W after a gain of 10 dB is at a limit of 4 W" {
  expect are_tied(Level.from_linear(0.4, dbm).apply(10), Level.from_linear(4.0, dbm))
}

test "two sources of 0.5 W are at a limit of 1 W" {
  half = Level.from_linear(0.5, dbm)
  expect are_tied(half.plus_independent(half), Level.from_linear(1.0, dbm))
  expect are_tied(Level.independent_sum([half, half], dbm), Level.from_linear(1.0, dbm))
}

test "a power in dBm is neither above nor below itself in dBW" {
  expect are_tied(Level.from_linear(2.0, dbm), Level.from_linear(2.0, dbw))
  for milliwatts in 1..=1000 {
    watts = F64(milliwatts) / 1000.0
    expect are_tied(Level.from_linear(watts, dbm), Level.from_linear(watts, dbw))
  }
}

test "ten machines at 75 dB are at a limit of 85, and eleven are above it" {
  machine = Level(75.0, spl)
  limit = Level(85.0, spl)
  expect are_tied(added_in_turn(machine, 10), limit)
  expect "{added_in_turn(machine, 11)}" == "85.41 dB SPL"
  expect added_in_turn(machine, 11).is_above(limit)
}

test "ten machines of at most 75 dB aren't above 85, and may be below it" {
  sum = added_in_turn(Level.at_most(75.0, spl), 10)
  expect not sum.is_above(Level(85.0, spl))
  expect Level(85.0, spl).is_above(sum) fails :upper_bound
}

test "a millionth of a decibel over a limit counts" {
  expect Level(85.000_001, spl).is_above(Level(85.0, spl))
  expect Level.at_most(85.000_001, spl).is_above(Level(85.0, spl)) fails :upper_bound
}

test "so it does after a gain that leaves a float no room for millionths" {
  gain = Gain(each(1_000_000_000_000, -1_000_000_000_000))
  expect Level(85.000_001, spl).apply(gain).is_above(Level(85.0, spl).apply(gain))
}

test "the faintest level is above silence, and silence is above nothing" {
  expect Level(-300.0, dbm).is_above(Level.silence(dbw))
  expect not Level.silence(dbw).is_above(Level(-300.0, dbm))
  expect not Level.silence(dbw).is_above(Level.silence(dbm))
}

test "the same number in an incompatible reference isn't a tie" {
  expect Level(0.0, dbm).is_above(Level(0.0, dbv)) fails Incompatible { .. }
}

// The ways to arrive at a level, each of which rounds differently.
type Route =
  | direct
  | converted
  | amplified
  | summed
  | summed_in_turn
  | in_phase
  | without_background
  | across_and_back
  | totaled

// A route, and a reference whose size is anything from 10^-128 to 10^130.
data Way { route: Route, digits: u8, exponent: i8 }

// Returns the level of a power in watts or an amplitude in volts.
fn Way.level_of(self, quantity: Quantity, value: F64) -> Level {
  is_power = quantity is :power
  size = (F64(@digits) + 1.0) * F64(10.0).pow(F64(@exponent))
  reference = Reference(quantity, size, if is_power { "W" } else { "V" })
  direct = Level.from_linear(value, reference)
  ninth = Level.from_linear(value / if is_power { 9.0 } else { 3.0 }, reference)
  match @route {
    :direct => direct
    :converted => Level.from_linear(value, if is_power { dbm } else { dbv }).relative_to(reference)
    :amplified =>
      Level.from_linear(value / if is_power { 100.0 } else { 10.0 }, reference).apply(20)
    :summed => Level.independent_sum(List.filled(9, ninth), reference)
    :summed_in_turn => added_in_turn(ninth, 9)
    :in_phase => ninth.plus_coherent(ninth, 0.0).plus_coherent(ninth, 0.0)
    :without_background => added_in_turn(ninth, 10).minus_background(ninth)
    :across_and_back => direct
      .across_impedance(50.0, if is_power { dbv } else { dbm })
      .across_impedance(50.0, reference)
    :totaled => {
      rows = Band.series(:third_octave, 100.0, 630.0).map(band => (band, ninth))
      Spectrum.from_levels(rows, reference).merged(:octave).total()
    }
  }
}

test "a quantity is never above itself, however it's reached" (count: u32, one: Way, other: Way) {
  quantity = each(Quantity.all)
  value = (F64(count) + 1.0) / 1000.0
  expect are_tied(one.level_of(quantity, value), other.level_of(quantity, value))
}

test "just over a billionth of a decibel more is above, however it's reached" (
  count: u32,
  one: Way,
  other: Way,
) {
  quantity = each(Quantity.all)
  value = (F64(count) + 1.0) / 1000.0
  ratio = F64(10.0).pow(1.01e-9 / if quantity is :power { 10.0 } else { 20.0 })
  lower = one.level_of(quantity, value)
  higher = other.level_of(quantity, value * ratio)
  expect higher.is_above(lower) and not lower.is_above(higher)
}

test "a gap of exactly a billionth of a decibel is a tie, and any more isn't" {
  expect are_tied(Level(1e-9, spl), Level(0.0, spl))
  expect Level(1.000_000_000_000_001e-9, spl).is_above(Level(0.0, spl))
}

// An offset in trillionths of a decibel. No two are just a billionth apart, where a float could
// fall on either side.
fn any_offset() -> Int { each(-990, -5, 0, 5, 1010) }

// The model works in whole trillionths, so it never rounds.
fn possible_values(trillionths: Int, is_bound: Bool) -> List<Int> {
  drops: List<Int> = if is_bound { [0, 1, 3000, 1_000_000_000_000] } else { [0] }
  drops.map(drop => trillionths - drop)
}

test "near a tie, a comparison answers exactly when every possible value agrees" (
  thousandths: Thousandths,
) {
  own = any_offset()
  limit = any_offset()
  is_own_bound = each(false, true)
  is_limit_bound = each(false, true)
  answers = possible_values(own, is_own_bound)
    .flat_map(a => possible_values(limit, is_limit_bound).map(b => a - b > 1000))

  left = level_or_bound(decibels_of(thousandths) + F64(own) / 1e12, is_own_bound, dbm)
  right = level_or_bound(decibels_of(thousandths) + F64(limit) / 1e12 - 30.0, is_limit_bound, dbw)
  if answers.has(true) and answers.has(false) {
    expect left.is_above(right) fails :upper_bound
  } else {
    expect left.is_above(right) == answers[0]
  }
}

fn level_or_bound(decibels: F64, is_bound: Bool, reference: Reference) -> Level {
  if is_bound { Level.at_most(decibels, reference) } else { Level(decibels, reference) }
}

test "ten machines of at most 75 dB print as at most 85.00" {
  expect "{added_in_turn(Level.at_most(75.0, spl), 10)}" == "at most 85.00 dB SPL"
}

test "a bound that's a millionth of a decibel over a hundredth is still rounded up" {
  expect "{Level.at_most(85.000_001, spl)}" == "at most 85.01 dB SPL"
}

test "a bound prints as the lowest hundredth that it isn't over by more than a billionth" (
  thousandths: Thousandths,
) {
  hundredths = thousandths / 10
  trillionths = each(-5_000_000_000, -1010, -5, 0, 5, 990, 1010, 5_000_000_000)
  bound = Level.at_most(F64(hundredths) / 100.0 + F64(trillionths) / 1e12, spl)
  printed = Gain.units(if trillionths <= 1000 { hundredths } else { hundredths + 1 })
  expect "{bound}" == "at most {printed} dB SPL"
  expect not bound.is_above(Level(F64(printed), spl))
}

test "a bound of just a billionth of a decibel isn't rounded up, and any more is" {
  expect "{Level.at_most(1e-9, spl)}" == "at most 0.00 dB SPL"
  expect "{Level.at_most(1.000_000_000_000_001e-9, spl)}" == "at most 0.01 dB SPL"
}

test "millions of faint sources added one at a time are at the limit that their powers come to" {
  set_time_limit(120s)
  faint = Level.from_linear(1e-15, dbw)
  var sum = Level.from_linear(1.0, dbw)
  for _ in 0..2_200_000 { sum = sum.plus_independent(faint) }
  expect are_tied(sum, Level.from_linear(1.000_000_002_2, dbw))
}

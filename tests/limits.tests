import levels { Incompatible, Level, dbm, dbv, dbw, spl }

fn are_tied(a: Level, b: Level) -> Bool { not a.is_above(b) and not b.is_above(a) }

fn added_in_turn(source: Level, count: Int) -> Level {
  var sum = Level.silence(source.reference)
  for _ in 0..count { sum = sum.plus_independent(source) }
  sum
}

test "0.4 W after a gain of 10 dB is at a limit of 4 W" {
  expect are_tied(Level.from_linear(0.4, dbm).apply(10), Level.from_linear(4.0, dbm))
}

test "two sources of 0.5 W are at a limit of 1 W" {
  half = Level.from_linear(0.5, dbm)
  expect are_tied(half.plus_independent(half), Level.from_linear(1.0, dbm))
  expect are_tied(Level.independent_sum([half, half], dbm), Level.from_linear(1.0, dbm))
}

test "a power in dBm is neither above nor below itself in dBW" {
  expect are_tied(Level.from_linear(2.0, dbm), Level.from_linear(2.0, dbw))
  for milliwatts in 1..=1000 {
    watts = F64(milliwatts) / 1000.0
    expect are_tied(Level.from_linear(watts, dbm), Level.from_linear(watts, dbw))
  }
}

test "ten machines at 75 dB are at a limit of 85, and eleven are above it" {
  machine = Level(75.0, spl)
  limit = Level(85.0, spl)
  expect are_tied(added_in_turn(machine, 10), limit)
  expect "{added_in_turn(machine, 11)}" == "85.41 dB SPL"
  expect added_in_turn(machine, 11).is_above(limit)
}

test "ten machines of at most 75 dB aren't above 85, and may be below it" {
  sum = added_in_turn(Level.at_most(75.0, spl), 10)
  expect not sum.is_above(Level(85.0, spl))
  expect Level(85.0, spl).is_above(sum) fails :upper_bound
}

test "a millionth of a decibel over a limit counts" {
  expect Level(85.000_001, spl).is_above(Level(85.0, spl))
  expect Level.at_most(85.000_001, spl).is_above(Level(85.0, spl)) fails :upper_bound
}

test "the faintest level is above silence, and silence is above nothing" {
  expect Level(-300.0, dbm).is_above(Level.silence(dbw))
  expect not Level.silence(dbw).is_above(Level(-300.0, dbm))
  expect not Level.silence(dbw).is_above(Level.silence(dbm))
}

test "the same number in an incompatible reference isn't a tie" {
  expect Level(0.0, dbm).is_above(Level(0.0, dbv)) fails Incompatible { .. }
}

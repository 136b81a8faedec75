import levels { Gain, InvalidNumber, Level, LevelLog, OutOfRange, dba, spl }
import ./helpers { Thousandths, decibels_of, hour, message_of, plus_at_most, upper_end }

// Saves a level's ends as numbers, and makes a level from them again.
fn rebuilt(level: Level) -> Level {
  Level.between(level.lower_end(), upper_end(level), level.reference)
}

test "a bound that's rebuilt from its ends can still be compared with a limit" {
  machine = rebuilt(plus_at_most(100.0, 40.0))
  expect "{machine}" == "100.00 to 100.01 dB SPL"
  expect machine.is_above(Level(85.0, spl))
}

fn expect_same_ends_when_rebuilt(bound: Level) {
  again = rebuilt(bound)
  expect again.is_upper_bound() and again.reference == bound.reference
  expect again.lower_end() == bound.lower_end() and upper_end(again) == upper_end(bound)
}

test "any bound is rebuilt with the ends that it read back" (
  first: Thousandths,
  second: Thousandths,
  hundredths: i32,
) {
  one = decibels_of(first)
  other = decibels_of(second)
  bound = each(
    Level.at_most(one, spl),
    plus_at_most(one, other),
    // These ends are as close as rounding lets them be.
    plus_at_most(one, one - 160.0).plus_independent(Level(other, spl)),
    Level(one, spl).minus_background(Level.at_most(other, spl)),
    Level(one, spl).plus_coherent(plus_at_most(other, other), 90.0),
  )

  // The larger scale takes the ends to where a float barely holds hundredths.
  expect_same_ends_when_rebuilt(bound.apply(Gain.units(Int(hundredths) * each(1, 400_000))))
}

test "a bound that's made from its ends adds like any other" {
  bound = Level.between(60.0, 62.0, spl)
  expect "{bound.plus_independent(bound)}" == "63.01 to 65.02 dB SPL"
}

test "a bound that's made from its ends counts in a log like any other" {
  entries = [(hour, Level.between(60.0, 62.0, dba)), (hour, Level(60.0, dba))]
  log = LevelLog.from_durations(entries, dba)
  expect "{log.equivalent()}" == "60.00 to 61.12 {dba}"
  expect "{log.exposure()}" == "53.97 to 55.10 {dba}"
  expect "{log.exceeded_for(0)}" == "60.00 to 62.00 {dba}"
  expect "{log.exceeded_for(50)}" == "60.00 to 60.00 {dba}"
}

test "equal ends still make a bound" {
  bound = Level.between(50.0, 50.0, spl)
  expect "{bound}" == "50.00 to 50.00 dB SPL"
  expect bound.decibels() fails :upper_bound
}

test "an end of minus infinity is silence" {
  bound = Level.between(-F64.infinity(), 60.0, spl)
  expect bound == Level.at_most(60.0, spl) and "{bound}" == "at most 60.00 dB SPL"
  expect Level.between(-F64.infinity(), -F64.infinity(), spl) == Level.silence(spl)
}

test "a lower end above the upper is refused, however slightly" {
  expect message_of(() => Level.between(60.000_000_000_001, 60.0, spl))
    == "60.000000000001 isn't a valid lower end for a bound up to 60"
  expect Level.between(5e-324, 0.0, spl) fails InvalidNumber { .. }
  expect Level.between(60.0, -F64.infinity(), spl) fails InvalidNumber { .. }
}

test "an end that isn't a level is refused as that level would be" {
  bad = each(F64.nan(), F64.infinity(), 1e14, -1e14)
  other = each(60.0, -F64.infinity(), bad)
  message = message_of(() => Level(bad, spl))
  expect message_of(() => Level.between(bad, other, spl)) == message
  expect message_of(() => Level.between(other, bad, spl)) == message
  expect Level.between(-1e14, 60.0, spl) fails OutOfRange {}
}

test "a level at the very end of the range reads back numbers that are accepted again" {
  sign = each(1, -1)
  farthest = Gain.units(sign * 1_000_000_000_000_000)
  for hundred_thousandths in 0..500 {
    rest = F64(sign * hundred_thousandths) / 1e5
    expect_same_ends_when_rebuilt(Level.between(rest, rest, spl).apply(farthest))
    expect_same_ends_when_rebuilt(Level.at_most(rest, spl).apply(farthest))

    number = Level(rest, spl).apply(farthest).decibels()
    expect Level(number, spl).decibels() == number
    expect (number - F64(farthest)).is_near(rest, 0.002)
  }
}

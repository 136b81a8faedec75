import levels { Gain, Level, spl }
import ./helpers { Thousandths, decibels_of, plus_at_most, upper_end }

// Saves a level's ends as numbers, and makes a level from them again.
fn rebuilt(level: Level) -> Level { Level.at_most(upper_end(level), level.reference) }

test "a bound that's rebuilt from its ends can still be compared with a limit" {
  machine = rebuilt(plus_at_most(100.0, 40.0))
  expect "{machine}" == "100.00 to 100.01 dB SPL"
  expect machine.is_above(Level(85.0, spl))
}

fn expect_same_ends_when_rebuilt(bound: Level) {
  again = rebuilt(bound)
  expect again.is_upper_bound() and again.reference == bound.reference
  expect again.lower_end() == bound.lower_end() and upper_end(again) == upper_end(bound)
}

test "any bound is rebuilt with the ends that it read back" (
  first: Thousandths,
  second: Thousandths,
  hundredths: i32,
) {
  one = decibels_of(first)
  other = decibels_of(second)
  bound = each(
    Level.at_most(one, spl),
    plus_at_most(one, other),
    // These ends are as close as rounding lets them be.
    plus_at_most(one, one - 160.0).plus_independent(Level(other, spl)),
    Level(one, spl).minus_background(Level.at_most(other, spl)),
    Level(one, spl).plus_coherent(plus_at_most(other, other), 90.0),
  )

  // The larger scale takes the ends to where a float barely holds hundredths.
  expect_same_ends_when_rebuilt(bound.apply(Gain.units(Int(hundredths) * each(1, 400_000))))
}

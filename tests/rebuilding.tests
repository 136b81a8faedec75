import levels { Level, spl }
import ./helpers { plus_at_most, upper_end }

// Saves a level's ends as numbers, and makes a level from them again.
fn rebuilt(level: Level) -> Level { Level.at_most(upper_end(level), level.reference) }

test "a bound that's rebuilt from its ends can still be compared with a limit" {
  machine = rebuilt(plus_at_most(100.0, 40.0))
  expect "{machine}" == "100.00 to 100.01 dB SPL"
  expect machine.is_above(Level(85.0, spl))
}

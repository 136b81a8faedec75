import levels { Level, Reference, spl }

// From -200 to 200 dB, in thousandths, so that most aren't whole hundredths.
pub type Thousandths = Int where -200_000 <= it <= 200_000

pub fn decibels_of(thousandths: Thousandths) -> F64 { F64(thousandths) / 1000.0 }

// The textbook conversions, for the plain models to use.
pub fn power_of(decibels: F64) -> F64 { F64(10.0).pow(decibels / 10.0) }

pub fn decibels_of_power(power: F64) -> F64 { 10.0 * power.log10() }

// Returns a bound from a known level up to its independent sum with another.
pub fn plus_at_most(known: F64, bound: F64, reference: Reference = spl) -> Level {
  Level(known, reference).plus_independent(Level.at_most(bound, reference))
}

pub fn upper_end(level: Level) -> F64 {
  match level.reading() {
    :silence => -F64.infinity()
    :known(decibels) | :at_most(decibels) => decibels
  }
}

pub fn message_of<T: Owned, E: Shown>(call: fn() -> T fails E) -> Text {
  _ = call() catch e { return "{e}" }
  panic("the call should have failed")
}

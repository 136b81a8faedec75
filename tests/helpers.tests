import levels { Gain, Interval, Level, LevelLog, Margin, Reference, dba, spl }

// From -200 to 200 dB, in thousandths, so that most aren't whole hundredths.
pub type Thousandths = Int where -200_000 <= it <= 200_000

pub fn decibels_of(thousandths: Thousandths) -> F64 { F64(thousandths) / 1000.0 }

// The textbook conversions, for the plain models to use.
pub fn power_of(decibels: F64) -> F64 { F64(10.0).pow(decibels / 10.0) }

pub fn decibels_of_power(power: F64) -> F64 { 10.0 * power.log10() }

// Returns a bound from a known level up to its independent sum with another.
pub fn plus_at_most(known: F64, bound: F64, reference: Reference = spl) -> Level {
  Level(known, reference).plus_independent(Level.at_most(bound, reference))
}

pub fn upper_end(level: Level) -> F64 {
  match level.reading() {
    :silence => -F64.infinity()
    :known(decibels) | :at_most(decibels) => decibels
  }
}

// Unlike `is_near`, this takes two silences to be close.
pub fn is_close(one: F64, other: F64, tolerance: F64) -> Bool {
  one == other or one.is_near(other, tolerance)
}

// What a generated entry makes of its number. A bound that's `from` it reaches twice its power.
pub type Heard = silence | exactly | at_most | from

pub fn Heard.level(self, tenths: Int, reference: Reference) -> Level {
  decibels = F64(tenths) / 10.0
  match self {
    :silence => Level.silence(reference)
    :exactly => Level(decibels, reference)
    :at_most => Level.at_most(decibels, reference)
    :from => plus_at_most(decibels, decibels, reference)
  }
}

pub fn margin_of(hundredths: Int) -> Margin {
  Margin.of(Gain.units(hundredths)) else panic("a margin is positive")
}

pub fn message_of<T: Owned, E: Shown>(call: fn() -> T fails E) -> Text {
  _ = call() catch e { return "{e}" }
  panic("the call should have failed")
}

pub const minute = 60_000
pub const hour = 60 * minute

// Returns an interval from two times in hours.
pub fn hours(from: Int, to: Int) -> Interval { Interval(from * hour, to * hour) }

// Returns a log of durations and their levels in dB(A).
pub fn log_of(entries: [(Int, F64)]) -> LevelLog {
  LevelLog.from_durations(entries.map(entry => (entry.0, Level(entry.1, dba))), dba)
}

// Returns a log of levels in dB(A), each from one hour to another.
pub fn log_by_hour(entries: [(Int, Int, F64)]) -> LevelLog {
  LevelLog(entries.map(((from, to, decibels)) => (hours(from, to), Level(decibels, dba))), dba)
}

pub fn workers_day() -> LevelLog {
  log_of([(2 * hour, 92.0), (330 * minute, 80.0), (30 * minute, 98.0), (2 * hour, 70.0)])
}

// Nothing was measured from 11:00 to 12:00.
pub fn log_with_gap() -> LevelLog {
  LevelLog([(hours(12, 13), Level(60.0, dba)), (hours(10, 11), Level(70.0, dba))], dba)
}

// An hour at 50 dB(A), and then three hours of at most 30.
pub fn log_with_bound() -> LevelLog {
  LevelLog.from_durations([(hour, Level(50.0, dba)), (3 * hour, Level.at_most(30.0, dba))], dba)
}

// Decibel values that keep absolute levels apart from gains, and power apart from amplitude.
//
// This is the one module that callers import. Each type's methods are in the module that it's from.

pub module

must only panic explicitly

import ./average
import ./background
import ./band
import ./gain
import ./interval
import ./level
import ./level_log
import ./numbers
import ./period
import ./reference
import ./spectrum

pub type Gain = gain.Gain
pub type Quantity = reference.Quantity
pub type Reference = reference.Reference
pub type Level = level.Level
pub type Reading = level.Reading
pub type Phasor = level.Phasor
pub type Margin = background.Margin
pub type Band = band.Band
pub type Width = band.Width
pub type Spectrum = spectrum.Spectrum
pub type Gaps = spectrum.Gaps
pub type Interval = interval.Interval
pub type LevelLog = level_log.LevelLog
pub type TimeGaps = level_log.TimeGaps
pub type Period = period.Period

// The failures.
pub type InvalidNumber = numbers.InvalidNumber
pub type OutOfRange = numbers.OutOfRange
pub type NoNumber = level.NoNumber
pub type Incompatible = reference.Incompatible
pub type AlreadyWeighted = reference.AlreadyWeighted
pub type BandProblem = band.BandProblem
pub type NothingToAverage = average.NothingToAverage
pub type TimeProblem = interval.TimeProblem
pub type DifferentTimes = interval.DifferentTimes
pub type PeriodProblem = period.PeriodProblem

// Sound. The sizes are those of ISO 1683, for sound in air.
pub const spl: Reference = Reference(:amplitude, 20e-6, "Pa", symbol: "dB SPL")
pub const dba: Reference = spl.weighted("A")
pub const dbc: Reference = spl.weighted("C")
pub const sound_power: Reference = Reference(:power, 1e-12, "W", symbol: "dB SWL")
pub const sound_intensity: Reference = Reference(:power, 1e-12, "W/m²", symbol: "dB SIL")

// Radio and audio.
pub const dbw: Reference = Reference(:power, 1.0, "W", symbol: "dBW")
pub const dbm: Reference = Reference(:power, 1e-3, "W", symbol: "dBm")
pub const dbv: Reference = Reference(:amplitude, 1.0, "V", symbol: "dBV")
pub const dbu: Reference = Reference(:amplitude, F64(0.6).sqrt(), "V", symbol: "dBu")
pub const db_microvolt: Reference = Reference(:amplitude, 1e-6, "V", symbol: "dBµV")

// Vibration, also from ISO 1683.
pub const acceleration: Reference = Reference(:amplitude, 1e-6, "m/s²", symbol: "dB re 1 µm/s²")

pub const velocity: Reference = Reference(:amplitude, 1e-9, "m/s", symbol: "dB re 1 nm/s")

// From -200 to 200 dB, in thousandths, so that most aren't whole hundredths.
pub type Thousandths = Int where -200_000 <= it <= 200_000

pub fn decibels_of(thousandths: Thousandths) -> F64 { F64(thousandths) / 1000.0 }

// The textbook conversions, for the plain models to use.
pub fn power_of(decibels: F64) -> F64 { F64(10.0).pow(decibels / 10.0) }

pub fn decibels_of_power(power: F64) -> F64 { 10.0 * power.log10() }

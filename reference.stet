import ./numbers { InvalidNumber, check_positive }

// What a reference measures. Power goes as the square of amplitude, so ten times the amplitude is
// twice as many decibels as ten times the power.
pub table Quantity | decibels_per_decade: F64 {
  power            | 10.0
  amplitude        | 20.0
}

// What 0 dB stands for, such as a power of 0.001 W.
pub type Reference {
  pub readonly quantity: Quantity,
  pub readonly size: F64,
  // Units are compared by their spelling, so put a prefix such as milli in the size.
  pub readonly unit: Text,
  // The name of the frequency weighting that its levels have had, such as "A".
  pub readonly weighting: Text?,
  // What's printed after a level's number, such as "dBm".
  symbol: Text?,
}
  claim @size.is_finite() and @size > 0.0

Reference is Equal

Reference is Shown {
  fn text(self) -> Text {
    name = @symbol else "dB re {@size} {@unit} ({@quantity})"
    if @weighting is some(weighting) { "{name}, {weighting}-weighted" } else { name }
  }
}

pub data Incompatible {
  expected: Reference,
  found: Reference,
  // Whether it was `across_impedance` that refused. The two may then be compatible in other calls.
  is_across_impedance: Bool = false,
}

Incompatible is Shown {
  fn text(self) -> Text {
    found = @found.name_beside(@expected)
    expected = @expected.name_beside(@found)
    if @is_across_impedance {
      "no impedance converts a level in {found} to one in {expected}"
    } else {
      "a level in {found} can't be used as one in {expected}"
    }
  }
}

// Returns how this reference prints, but without its symbol if a different one would print alike.
fn Reference.name_beside(self, other: Reference) -> Text {
  name = "{self}"
  if self != other and name == "{other}" { "{Reference { ..self, symbol: none }}" } else { name }
}

pub data AlreadyWeighted { weighting: Text }

AlreadyWeighted is Shown {
  fn text(self) -> Text { "the levels are already {@weighting}-weighted" }
}

// Declares a reference, as in `Reference(:power, 0.001, "W", symbol: "dBm")`.
pub fn Reference.new(
  quantity: Quantity,
  size: F64,
  unit: Str,
  take symbol: Text? = none,
) -> Reference fails InvalidNumber {
  check_positive("size for a reference", size)
  Reference { quantity, size, unit, weighting: none, symbol }
}

// Returns the reference for levels that have had a frequency weighting, such as a meter's readings
// in dB(A). They only combine with levels whose weighting has the same name.
pub fn Reference.weighted(self, name: Str) -> Reference fails AlreadyWeighted {
  claim succeeds == (@weighting is none)
  claim if succeeds {
    result.weighting == name and identical(Reference { ..result, weighting: none }, self)
  }

  if @weighting is some(weighting) { fail AlreadyWeighted { weighting } }
  Reference { ..self, weighting: name }
}

// Whether the two measure the same thing, so that they differ at most by a number of decibels.
pub fn Reference.is_compatible(self, other: Reference) -> Bool {
  // Any difference but in size or symbol keeps two references apart, even in a field added later.
  claim result == identical(Reference { ..other, size: @size, symbol: @symbol }, self)

  @quantity == other.quantity and @unit == other.unit and @weighting == other.weighting
}

// Returns what to add to a level in this reference to have it in the other.
internal fn Reference.offset_to(self, other: Reference) -> F64 fails Incompatible {
  if not @is_compatible(other) { fail Incompatible { expected: other, found: self } }
  if @size == other.size { return 0.0 }
  @quantity.decibels_per_decade * (@size.log10() - other.size.log10())
}

// Does the same between an amplitude and the power that it delivers into a real impedance.
internal fn Reference.offset_across(self, impedance: F64, other: Reference) -> F64
    fails Incompatible | InvalidNumber {
  check_positive("impedance", impedance)
  if power_offset(self, other, impedance) is some(offset) { return offset }
  if power_offset(other, self, impedance) is some(offset) { return -offset }
  fail Incompatible { expected: other, found: self, is_across_impedance: true }
}

// Returns n where power = amplitude² × impedanceⁿ, or none if the units aren't related that way.
table impedance_exponent(amplitude_unit: Str, power_unit: Str) -> F64? {
  "V"            | "W"    => -1.0
  "A"            | "W"    => 1.0
  "V/m" or "Pa"  | "W/m²" => -1.0
  "A/m" or "m/s" | "W/m²" => 1.0
  else                    => none
}

// Returns the decibels of power that an amplitude of 0 dB delivers, or none if there's no relation.
fn power_offset(amplitude: Reference, power: Reference, impedance: F64) -> F64? {
  if amplitude.quantity is not :amplitude or power.quantity is not :power { return none }
  if amplitude.weighting != power.weighting { return none }
  exponent = try impedance_exponent(amplitude.unit, power.unit)
  20.0 * amplitude.size.log10() + 10.0 * exponent * impedance.log10() - 10.0 * power.size.log10()
}

import levels { Incompatible, Level, Quantity, Reference }

// A ready-made reference, and what ISO 1683 or common use says of it. The value is a physical one,
// in the unit, and the decibels are its level.
data Definition {
  reference: Reference,
  quantity: Quantity,
  unit: Text,
  value: F64,
  decibels: F64,
  symbol: Text,
}

fn Definition.new(
  reference: Reference,
  quantity: Quantity,
  unit: Str,
  value: F64,
  decibels: F64,
  symbol: Str,
) -> Definition {
  Definition { reference, quantity, unit, value, decibels, symbol }
}

fn definitions() -> List<Definition> {
  [
    Definition(levels.spl, :amplitude, "Pa", 2.0, 100.0, "dB SPL"),
    Definition(levels.dba, :amplitude, "Pa", 2.0, 100.0, "dB SPL, A-weighted"),
    Definition(levels.dbc, :amplitude, "Pa", 2.0, 100.0, "dB SPL, C-weighted"),
    Definition(levels.sound_power, :power, "W", 1.0, 120.0, "dB SWL"),
    Definition(levels.sound_intensity, :power, "W/m²", 1.0, 120.0, "dB SIL"),
    Definition(levels.dbw, :power, "W", 100.0, 20.0, "dBW"),
    Definition(levels.dbm, :power, "W", 1.0, 30.0, "dBm"),
    Definition(levels.dbv, :amplitude, "V", 10.0, 20.0, "dBV"),
    Definition(levels.dbu, :amplitude, "V", 7.745_966_692_414_834, 20.0, "dBu"),
    Definition(levels.db_microvolt, :amplitude, "V", 1.0, 120.0, "dBµV"),
    Definition(levels.acceleration, :amplitude, "m/s²", 1.0, 120.0, "dB re 1 µm/s²"),
    Definition(levels.velocity, :amplitude, "m/s", 0.001, 120.0, "dB re 1 nm/s"),
  ]
}

fn any_definition() -> Definition { definitions()[each(0..definitions().size)] }

test "each ready-made reference gives a physical value its standard level" {
  Definition { reference, quantity, unit, value, decibels, symbol } = any_definition()
  expect reference.quantity == quantity and reference.unit == unit
  expect "{reference}" == symbol
  expect Level.from_linear(value, reference).decibels().is_near(decibels, 1e-12)
  expect Level(decibels, reference).linear().is_near(value, value * 1e-12)
}

test "the only ready-made references that convert are those in watts, and those in volts" {
  from = any_definition()
  to = any_definition()
  level = Level.from_linear(from.value, from.reference)
  if from.symbol == to.symbol or (from.unit == to.unit and from.unit is "W" | "V") {
    expect level.relative_to(to.reference).linear().is_near(from.value, from.value * 1e-12)
  } else {
    expect level.relative_to(to.reference) fails Incompatible { .. }
  }
}

// Converting a level to another reference, directly or across an impedance.

import levels { Incompatible, Level, Reference, dba, dbc, dbm, dbu, dbv, dbw, spl }

test "the usual conversions" {
  expect Level(30.0, dbm).relative_to(dbw) == Level(0.0, dbw)
  expect Level(0.0, dbv).relative_to(levels.db_microvolt) == Level(120.0, levels.db_microvolt)
  expect Level(0.0, dbm).relative_to(levels.sound_power) == Level(90.0, levels.sound_power)
  expect "{Level(4.0, dbu).relative_to(dbv)}" == "1.78 dBV"
  expect "{Level(60.0, spl).relative_to(Reference(:amplitude, 1e-6, "Pa", "dB"))}" == "86.02 dB"
}

test "a change of reference keeps the physical value" (value: u32, from: u32, to: u32) {
  quantity = each(levels.Quantity.all)
  linear = F64(value) / 1e4
  level = Level.from_linear(linear, Reference(quantity, (F64(from) + 1.0) / 1e6, "V"))
  moved = level.relative_to(Reference(quantity, (F64(to) + 1.0) / 1e6, "V"))
  expect moved.linear().is_near(linear, linear * 1e-12)
}

test "silence and bounds keep their kind in another reference" {
  expect Level.silence(dbm).relative_to(dbw) == Level.silence(dbw)
  expect Level.at_most(10.0, dbm).relative_to(dbw) == Level.at_most(-20.0, dbw)
}

test "incompatible levels aren't converted or compared, even if they're silent" {
  (ours, theirs) = each((dbm, dbv), (spl, dba), (dba, dbc), (dbv, Reference(:power, 1.0, "V")))
  level = Level(10.0, ours)
  other = Level(each(10.0, -F64.infinity()), theirs)
  expect other.relative_to(ours) fails Incompatible { .. }
  expect level.gain_over(other) fails Incompatible { .. }
  expect level.is_above(other) fails Incompatible { .. }
}

test "the usual conversions across an impedance" {
  expect "{Level(0.0, dbm).across_impedance(50.0, levels.db_microvolt)}" == "106.99 dBµV"
  expect "{Level(0.0, dbu).across_impedance(600.0, dbm)}" == "0.00 dBm"
  expect "{Level(94.0, spl).across_impedance(400.0, levels.sound_intensity)}" == "94.00 dB SIL"
}

test "an amplitude of 2 across an impedance of 8 follows Ohm's law, both ways" {
  (amplitude_unit, power_unit, power) = each(
    ("V", "W", 0.5),
    ("A", "W", 32.0),
    ("V/m", "W/m²", 0.5),
    ("A/m", "W/m²", 32.0),
    ("Pa", "W/m²", 0.5),
    ("m/s", "W/m²", 32.0),
  )

  amplitude = Level.from_linear(2.0, Reference(:amplitude, 1e-6, amplitude_unit))
  delivered = amplitude.across_impedance(8.0, Reference(:power, 1e-3, power_unit))
  expect delivered.linear().is_near(power, 1e-12)
  expect delivered.across_impedance(8.0, amplitude.reference).linear().is_near(2.0, 1e-12)
}

test "an impedance doesn't join unrelated references" {
  (from, to) = each((spl, dbm), (dbm, dbw), (dbv, dbu), (dba, levels.sound_intensity))
  expect Level(0.0, from).across_impedance(50.0, to) fails Incompatible { .. }
}

test "it joins just the listed units, from amplitude to power or back, with one weighting" {
  related = ["V W", "A W", "V/m W/m²", "A/m W/m²", "Pa W/m²", "m/s W/m²"]
  var references = List<Reference>()
  for unit in ["V", "A", "V/m", "A/m", "Pa", "m/s", "m/s²", "W", "W/m²"] {
    for quantity in levels.Quantity.all {
      plain = Reference(quantity, 1.0, unit)
      references.extend([plain, plain.weighted("A"), plain.weighted("C")])
    }
  }

  for from in references {
    for to in references {
      units = if from.quantity is :amplitude {
        "{from.unit} {to.unit}"
      } else {
        "{to.unit} {from.unit}"
      }

      if from.quantity != to.quantity and from.weighting == to.weighting and related.has(units) {
        expect Level(7.0, from).across_impedance(1.0, to) == Level(7.0, to)
      } else {
        expect Level(7.0, from).across_impedance(1.0, to) fails Incompatible { .. }
      }
    }
  }
}

test "an impedance has to be positive and finite" {
  impedance = each(0.0, -50.0, F64.nan(), F64.infinity())
  expect Level(0.0, dbv).across_impedance(impedance, dbm) fails levels.InvalidNumber { .. }
}

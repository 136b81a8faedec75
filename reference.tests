test "references are compatible if they differ only in size or symbol" {
  watt = Reference(:power, 1.0, "W")
  expect watt.is_compatible(Reference(:power, 0.001, "W", symbol: "dBm"))
  expect not watt.is_compatible(Reference(:amplitude, 1.0, "W"))
  expect not watt.is_compatible(Reference(:power, 1.0, "W/m²"))
  expect not watt.is_compatible(watt.weighted("A"))
  expect not watt.weighted("C").is_compatible(watt.weighted("A"))
  expect watt.weighted("A").is_compatible(watt.weighted("A"))
}

test "a reference's size has to be positive and finite" {
  size = each(0.0, -1.0, F64.nan(), F64.infinity())
  expect Reference(:power, size, "W") fails InvalidNumber { .. }
}

test "a reference is weighted only once" {
  weighted = Reference(:amplitude, 1.0, "Pa").weighted("A")
  expect weighted.weighted(each("A", "C")) fails AlreadyWeighted { weighting: "A" }
}

test "a reference prints as its symbol, or else in full" {
  milliwatt = Reference(:power, 0.001, "W", symbol: "dBm")
  volt = Reference(:amplitude, 1.0, "V").weighted("A")
  expect "{milliwatt}" == "dBm"
  expect "{volt}" == "dB re 1 V (amplitude), A-weighted"
}

// Some of these symbols are just how another reference here prints.
fn references_that_may_print_alike() -> List<Reference> {
  symbols: List<Text?> = [none, "dBx", "dBx, A-weighted", "dB re 1 W (power)"]
  var references = List<Reference>()
  for symbol in symbols {
    for plain in [
      Reference(:power, 1.0, "W", symbol),
      Reference(:power, 1.0 + F64.epsilon(), "W", symbol),
      Reference(:power, 1.0, "mW", symbol),
      Reference(:amplitude, 1.0, "W", symbol),
    ] {
      references.extend([plain, plain.weighted("A")])
    }
  }

  references
}

// Returns how a reference that was declared with no symbol would print.
fn in_full(reference: Reference) -> Text {
  plain = Reference(reference.quantity, reference.size, reference.unit)
  if reference.weighting is some(name) { "{plain.weighted(name)}" } else { "{plain}" }
}

test "a refusal tells any two references apart, and keeps their symbols if those do" {
  (is_across_impedance, opening, middle) = each(
    (false, "a level in ", " can't be used as one in "),
    (true, "no impedance converts a level in ", " to one in "),
  )

  references = references_that_may_print_alike()
  for found in references {
    for expected in references {
      message = "{Incompatible { expected, found, is_across_impedance }}"
      (first, rest) = message.trim_prefix(opening).cut_text(middle)
      second = rest else panic("it names two references")
      expect first != second or in_full(found) == in_full(expected)
      if found == expected or "{found}" != "{expected}" {
        expect first == "{found}" and second == "{expected}"
      } else {
        expect first == in_full(found) and second == in_full(expected)
      }
    }
  }
}

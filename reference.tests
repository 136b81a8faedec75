test "references are compatible if they differ only in size or symbol" {
  watt = Reference(:power, 1.0, "W")
  expect watt.is_compatible(Reference(:power, 0.001, "W", symbol: "dBm"))
  expect not watt.is_compatible(Reference(:amplitude, 1.0, "W"))
  expect not watt.is_compatible(Reference(:power, 1.0, "W/m²"))
  expect not watt.is_compatible(watt.weighted("A"))
  expect not watt.weighted("C").is_compatible(watt.weighted("A"))
  expect watt.weighted("A").is_compatible(watt.weighted("A"))
}

test "a reference's size has to be positive and finite" {
  size = each(0.0, -1.0, F64.nan(), F64.infinity())
  expect Reference(:power, size, "W") fails InvalidNumber { .. }
}

test "a reference is weighted only once" {
  weighted = Reference(:amplitude, 1.0, "Pa").weighted("A")
  expect weighted.weighted(each("A", "C")) fails AlreadyWeighted { weighting: "A" }
}

test "a reference prints as its symbol, or else in full" {
  milliwatt = Reference(:power, 0.001, "W", symbol: "dBm")
  volt = Reference(:amplitude, 1.0, "V").weighted("A")
  expect "{milliwatt}" == "dBm"
  expect "{volt}" == "dB re 1 V (amplitude), A-weighted"
}

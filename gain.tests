test "gains add and cancel with no rounding" {
  step: Gain = 0.1
  expect step + 0.2 == 0.3
  expect step * 1000 - 100 == 0
  expect "{-step}" == "-0.10"
}

test Gain.nearest {
  3.0103 => 3.01
  1.005  => 1.01
  -1.005 => -1.01
  -0.004 => 0
}

test "the same ratio is twice as many decibels of amplitude as of power" {
  expect Gain.from_power_ratio(2.0) == 3.01
  expect Gain.from_amplitude_ratio(2.0) == 6.02
  expect Gain.from_power_ratio(0.001) == -30
  expect Gain(20).power_ratio() == 100.0
  expect Gain(20).amplitude_ratio() == 10.0
}

test "a gain survives a trip through its ratio" (hundredths: i16) {
  gain = Gain.units(hundredths)
  expect Gain.from_power_ratio(gain.power_ratio()) == gain
  expect Gain.from_amplitude_ratio(gain.amplitude_ratio()) == gain
}

test "a ratio has to be positive and finite" {
  ratio = each(0.0, -1.0, F64.nan(), F64.infinity())
  expect Gain.from_power_ratio(ratio) fails InvalidNumber { .. }
  expect Gain.from_amplitude_ratio(ratio) fails InvalidNumber { .. }
}

test "what doesn't fit is refused, and not clamped" {
  expect Gain.nearest(F64.nan()) fails InvalidNumber { .. }
  expect Gain.nearest(1e17) fails OutOfRange {}
  expect Gain(4000).power_ratio() fails OutOfRange {}
  expect Gain(-4000).power_ratio() fails OutOfRange {}
}

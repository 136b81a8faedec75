import levels { Gain, InvalidNumber, Level, OutOfRange, dbm, dbv, spl }

test "a gain moves a level by its own number, for power and for amplitude" {
  reference = each(dbm, dbv)
  expect Level(-40.0, reference).apply(12.5) == Level(-27.5, reference)
  expect Level(60.1, reference).apply(0.2).decibels() == 60.3
}

test "a level gives back the very number that it was made from" (decibels: F64) {
  if decibels.abs() <= 1e13 { expect Level(decibels, spl).decibels() == decibels }
}

test "a chain of gains is undone exactly by its sum" (thousandths: i32, steps: List<i32>) {
  start = Level(F64(thousandths) / 1000.0, dbm)
  var level = start, sum: Gain = 0
  for hundredths in steps {
    level = level.apply(Gain.units(hundredths))
    sum += Gain.units(hundredths)
  }

  expect level.apply(-sum) == start
}

test "ten times the power is 10 dB, and ten times the amplitude is 20" {
  expect Level.from_linear(0.01, dbm) == Level(10.0, dbm)
  expect Level.from_linear(10.0, dbv) == Level(20.0, dbv)
  expect Level(30.0, dbm).linear() == 1.0
  expect Level(40.0, dbv).linear() == 100.0
  expect Level.from_linear(1.0, spl).decibels().is_near(93.9794, 1e-4)
}

test "silence is zero, and no gain makes it heard" {
  silence = Level.silence(spl)
  expect silence.is_silent() and silence.reading() == :silence
  expect silence.linear() == 0.0 and silence.decibels() == -F64.infinity()
  expect Level.from_linear(0.0, spl) == silence
  expect Level(-F64.infinity(), spl) == silence
  expect Level.at_most(-F64.infinity(), spl) == silence
  expect silence.apply(Gain.units(Int.max_value())) == silence
  expect not Level(0.0, spl).is_silent()
}

test "an upper bound doesn't pass for a number" {
  bound = Level.at_most(30.0, spl).apply(5)
  expect bound.is_upper_bound() and bound.reading() == :at_most(35.0)
  expect bound.decibels() fails :upper_bound
  expect bound.linear() fails :upper_bound
}

test "a level prints to the hundredth, and a bound is rounded up" {
  expect "{Level(63.0103, spl)}" == "63.01 dB SPL"
  expect "{Level(-0.001, dbm)}" == "0.00 dBm"
  expect "{Level.at_most(63.0103, spl)}" == "at most 63.02 dB SPL"
  expect "{Level.at_most(-90.1, dbm)}" == "at most -90.10 dBm"
  expect "{Level.silence(spl)}" == "silence"
}

test "a number that isn't a level is refused" {
  expect Level(each(F64.nan(), F64.infinity()), spl) fails InvalidNumber { .. }
  expect Level.from_linear(each(-1.0, F64.nan(), F64.infinity()), spl) fails InvalidNumber { .. }
}

test "a level that can't be stored is refused" {
  expect Level(each(1.1e13, -1.1e13, 1e308), spl) fails OutOfRange {}
  expect Level(1e13, spl).apply(0.01) fails OutOfRange {}
  expect Level(1.0, spl).apply(Gain.units(Int.max_value())) fails OutOfRange {}
  expect Level(each(4000.0, -4000.0), dbm).linear() fails OutOfRange {}
}

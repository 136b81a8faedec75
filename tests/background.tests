import levels { Gain, Incompatible, Level, Margin, OutOfRange, dba, dbm, dbw, spl }
import ./helpers { Thousandths, decibels_of, decibels_of_power, margin_of, plus_at_most }
import ./helpers { power_of, upper_end }

test "the textbook corrections" {
  (gap, correction) = each((3.0, 3.0206), (6.0, 1.2563), (10.0, 0.4576), (20.0, 0.0436))
  source = Level(70.0, spl).minus_background(Level(70.0 - gap, spl))
  expect source.decibels().is_near(70.0 - correction, 1e-4)
}

test "a background that's too close, equal or higher leaves the total as an upper bound" {
  background = Level(each(57.001, 59.0, 60.0, 75.0), spl)
  expect Level(60.0, spl).minus_background(background) == Level.at_most(60.0, spl)
}

test "a gap of exactly the margin is enough, however its ends round as floats" {
  for tenths in 0..1200 {
    total = Level(F64(tenths + 30) / 10.0, dbm)
    expect not total.minus_background(Level(F64(tenths) / 10.0, dbm)).is_upper_bound()
    expect not total.minus_background(Level(F64(tenths - 300) / 10.0, dbw)).is_upper_bound()
  }
}

test "that's so between whole hundredths too" {
  expect not Level(0.007, spl).minus_background(Level(-2.993, spl)).is_upper_bound()
  expect Level(0.007, spl).minus_background(Level(-2.992_999, spl)).is_upper_bound()
}

test "the caller chooses the margin" {
  total = Level(60.0, spl)
  expect total.minus_background(Level(55.0, spl), margin: 6).is_upper_bound()
  expect total.minus_background(Level(59.99, spl), margin: 0.01).decibels().is_near(33.617, 1e-3)
  expect Margin.of(Gain(0)) is none
}

test "it agrees with subtracting plain powers" (total: Thousandths, gap: i16) {
  both = decibels_of(total)
  noise = F64(total - gap) / 1000.0
  source = Level(both, spl).minus_background(Level(noise, spl))
  if gap < 3000 {
    expect source == Level.at_most(both, spl)
  } else {
    expect source.decibels().is_near(decibels_of_power(power_of(both) - power_of(noise)), 1e-10)
  }
}

test "so it does for any margin, just under it, at it and over it" (
  total: Thousandths,
  steps: u16,
) {
  margin = margin_of(Int(steps) + 1)
  beyond = each(-1, 0, 1, 5000)
  both = decibels_of(total)
  noise = F64(total - margin.units * 10 - beyond) / 1000.0
  source = Level(both, spl).minus_background(Level(noise, spl), margin)
  if beyond < 0 {
    expect source == Level.at_most(both, spl)
  } else {
    expect source.decibels().is_near(decibels_of_power(power_of(both) - power_of(noise)), 1e-10)
  }
}

test "a clear background is removed anywhere in range, unless the source would be below it" {
  total = Level(each(1e13, 1e6, -1e6, -1e13 + 27.0), dbm)
  expect total.minus_background(total.apply(-0.01), margin: 0.01).gain_over(total) == -26.38
  expect total.minus_background(total.apply(-10)).gain_over(total) == -0.46
  expect Level(1e13, dbm).minus_background(Level(-1e13, dbm)) == Level(1e13, dbm)
  expect Level(-1e13 + 3.0, dbm).minus_background(Level(-1e13, dbm)) fails OutOfRange {}
}

test "the real source is found, or is under the bound" (thousandths: Thousandths, lead: i16) {
  actual = F64(thousandths + lead) / 1000.0
  background = Level(decibels_of(thousandths), spl)
  total = Level(actual, spl).plus_independent(background)
  match total.minus_background(background).reading() {
    :known(found) => expect found.is_near(actual, 1e-10)
    :at_most(bound) => expect actual <= bound and lead < 0
    :silence => panic("the source isn't silent")
  }
}

test "a silent background changes nothing, and a silent total holds no source" {
  level = Level(60.0, spl)
  silence = Level.silence(spl)
  expect level.minus_background(silence) == level
  expect silence.minus_background(each(level, silence, Level.at_most(60.0, spl))) == silence
}

test "a bound on either side leaves the total as the upper end" {
  bound = Level.at_most(60.0, spl)
  expect bound.minus_background(Level(40.0, spl)) == bound
  expect Level(60.0, spl).minus_background(Level.at_most(40.0, spl)).reading() == bound.reading()
}

test "a bounded background leaves a lower end, if it's clear of the margin" {
  total = Level(60.0, spl)
  expect "{total.minus_background(Level.at_most(50.0, spl))}" == "59.54 to 60.00 dB SPL"
  expect "{total.minus_background(Level.at_most(57.0, spl))}" == "56.97 to 60.00 dB SPL"

  source = total.minus_background(each(Level.at_most(58.0, spl), Level(58.5, spl)))
  expect "{source}" == "at most 60.00 dB SPL" and source.lower_end() == -F64.infinity()
}

test "so does a bounded total" {
  expect "{plus_at_most(100.0, 40.0).minus_background(Level(90.0, spl))}"
    == "99.54 to 100.01 dB SPL"
}

test "the lower end is the total's lower end less the background's upper end, at any margin" (
  total: Thousandths,
  steps: u16,
) {
  margin = margin_of(Int(steps) + 1)
  beyond = each(-5000, -1, 0, 1, 5000)
  both = decibels_of(total)
  noise = F64(total - margin.units * 10 - beyond) / 1000.0
  half = noise - decibels_of_power(2.0)
  (measured, background) = each(
    (Level(both, dbm), Level.at_most(noise, dbm)),
    (Level(both, dbm), plus_at_most(half - 30.0, half - 30.0, dbw)),
    (plus_at_most(both, both + 20.0, dbm), Level(noise, dbm)),
    (plus_at_most(both, both + 20.0, dbm), plus_at_most(half, half, dbm)),
  )

  source = measured.minus_background(background, margin)
  expect source.reading() == :at_most(upper_end(measured))
  if beyond < 0 {
    expect source.lower_end() == -F64.infinity()
  } else {
    expect source.lower_end().is_near(decibels_of_power(power_of(both) - power_of(noise)), 1e-10)
  }
}

test "an incompatible background isn't removed" {
  expect Level(60.0, spl).minus_background(Level(40.0, each(dba, dbm))) fails Incompatible { .. }
}

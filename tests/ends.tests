import levels { Band, Gain, Level, OutOfRange, Spectrum, dba, dbm, dbv, dbw, spl }
import ./helpers { Thousandths, decibels_of, plus_at_most, upper_end }

test "a known level or silence is its own lower end, and a plain bound's is silence" {
  expect Level(60.125, spl).lower_end() == 60.125
  expect Level.silence(spl).lower_end() == -F64.infinity()
  expect Level.at_most(60.0, spl).lower_end() == -F64.infinity()
}

test "a faint bound leaves a loud source as the lower end" {
  expect plus_at_most(100.0, 40.0).lower_end() == 100.0
  expect "{plus_at_most(100.0, 40.0)}" == "100.00 to 100.01 dB SPL"
}

test "however close its ends, a bound is still a bound" {
  sum = plus_at_most(100.0, each(40.0, -300.0, -1e13))
  expect sum.is_upper_bound() and sum.reading() is :at_most(_)
  expect sum.decibels() fails :upper_bound
  expect sum.linear() fails :upper_bound
  expect sum.gain_over(Level(0.0, spl)) fails :upper_bound
  expect Level(0.0, spl).gain_over(sum) fails :upper_bound
  expect sum != Level(100.0, spl)
}

test "a lower end is never over its upper end, even by rounding" {
  for thousandths in 99_000..101_000 {
    for faint in [-300.0, -70.0, -60.0, -55.0] {
      sum = plus_at_most(decibels_of(thousandths), faint)
      for level in [sum, sum.plus_independent(Level(97.0, spl))] {
        expect level.lower_end() <= upper_end(level)
      }
    }
  }
}

test "silence, or a gain and its opposite, leave both ends as they were" {
  sum = plus_at_most(100.0, 40.0)
  silence = Level.silence(spl)
  expect sum.plus_independent(silence) == sum and silence.plus_independent(sum) == sum
  expect sum.minus_background(silence) == sum
  expect sum.apply(3.25).apply(-3.25) == sum
}

test "a gain, a new reference and an impedance move both ends" {
  sum = plus_at_most(30.0, 20.0, dbm)
  expect "{sum.apply(-3.25).relative_to(dbw)}" == "-3.25 to -2.83 dBW"
  expect "{sum.across_impedance(50.0, dbv)}" == "16.98 to 17.41 dBV"
}

// The calls that move a level.
type Move = gain | reference | impedance | a_weighting | c_weighting | own_weighting | filter

fn moved(level: Level, move: Move, gain: Gain) -> Level {
  spectrum = Spectrum.from_levels([(Band.standard(:octave, 63.0), level)], dbm)
  match move {
    :gain => level.apply(gain)
    :reference => level.relative_to(dbw)
    :impedance => level.across_impedance(50.0, dbv)
    :a_weighting => spectrum.a_weighted().total()
    :c_weighting => spectrum.c_weighted().total()
    :own_weighting => spectrum.weighted("mine", _ => gain).total()
    :filter => spectrum.filtered(_ => gain).total()
  }
}

test "each end of a bound moves as a known level does" (
  known: Thousandths,
  bound: Thousandths,
  hundredths: i16,
) {
  move = each(Move.all)
  gain = Gain.units(hundredths)
  before = plus_at_most(decibels_of(known), decibels_of(bound), dbm)
  after = moved(before, move, gain)
  shift = moved(Level(0.0, dbm), move, gain).decibels()
  expect after.is_upper_bound()
  expect after.lower_end().is_near(decibels_of(known) + shift, 1e-12)
  expect upper_end(after).is_near(upper_end(before) + shift, 1e-12)
  expect moved(Level.at_most(0.0, dbm), move, gain).lower_end() == -F64.infinity()
}

test "a lower end that can't be stored is refused, and isn't dropped" {
  sum = plus_at_most(-1e13, 0.0, dbm)
  expect sum.lower_end() == -1e13
  expect sum.apply(0.01).apply(-0.01) == sum
  expect sum.apply(-0.01) fails OutOfRange {}
  expect sum.relative_to(dbw) fails OutOfRange {}
}

test "a bound prints both ends, even if they round to the same hundredth" {
  expect "{plus_at_most(60.0, 60.0)}" == "60.00 to 63.02 dB SPL"
  expect "{plus_at_most(60.0, -300.0)}" == "60.00 to 60.00 dB SPL"
  expect "{plus_at_most(-0.001, -300.0, dbm)}" == "-0.01 to 0.00 dBm"
}

test "a lower end prints as the highest hundredth that it isn't under by more than a billionth" (
  thousandths: Thousandths,
) {
  hundredths = thousandths / 10
  trillionths = each(-5_000_000_000, -1010, -990, -5, 0, 5, 1010, 5_000_000_000)
  bound = plus_at_most(F64(hundredths) / 100.0 + F64(trillionths) / 1e12, 500.0)
  printed = Gain.units(if trillionths >= -1000 { hundredths } else { hundredths - 1 })
  expect "{bound}" == "{printed} to 500.00 dB SPL"
}

test "a lower end just a billionth under a hundredth isn't rounded down, and any lower is" {
  expect "{plus_at_most(-1e-9, 500.0)}" == "0.00 to 500.00 dB SPL"
  expect "{plus_at_most(-1.000_000_000_000_001e-9, 500.0)}" == "-0.01 to 500.00 dB SPL"
}

test "a loud source and a faint bound are above a lower limit, and not above a higher one" {
  sum = plus_at_most(100.0, 40.0)
  expect sum.is_above(Level(85.0, spl))
  expect not sum.is_above(Level(101.0, spl))
  expect sum.is_above(Level(100.0, spl)) fails :upper_bound
  expect not Level(100.0, spl).is_above(sum)
}

test "two bounds compare if they're apart, and not if they overlap" {
  p = plus_at_most(60.0, 60.0)
  q = plus_at_most(70.0, 70.0)
  r = plus_at_most(62.0, 50.0)
  expect q.is_above(p) and not p.is_above(q)
  expect p.is_above(r) fails :upper_bound
  expect r.is_above(p) fails :upper_bound
}

test "a bound with a lower end is above silence, and a plain bound may not be" {
  expect plus_at_most(-300.0, 40.0).is_above(Level.silence(spl))
  expect Level.at_most(40.0, spl).is_above(Level.silence(spl)) fails :upper_bound
}

test "a lower end has to clear a limit by more than a billionth, in any reference" (
  thousandths: Thousandths,
) {
  trillionths = each(-1010, -990, 0, 990, 1010)
  bound = plus_at_most(decibels_of(thousandths) + F64(trillionths) / 1e12, 500.0, dbm)
  end = decibels_of(thousandths) - 30.0
  limit = each(Level(end, dbw), Level.at_most(end, dbw))
  if trillionths > 1000 {
    expect bound.is_above(limit)
  } else {
    expect bound.is_above(limit) fails :upper_bound
  }

  if trillionths >= -1000 {
    expect not limit.is_above(bound)
  } else {
    expect limit.is_above(bound) fails :upper_bound
  }
}

test "a machine is above its limit, though one band is lost in the background" {
  octaves = Band.series(:octave, 250.0, 1000.0)
  machine = Spectrum(octaves, [60.0, 82.0, 88.0], spl)
    .minus_background(Spectrum(octaves, [59.0, 62.0, 58.0], spl))
  expect machine.rows().map(row => "{row.1}")
    == ["at most 60.00 dB SPL", "81.96 dB SPL", "88.00 dB SPL"]

  total = machine.a_weighted().total()
  expect "{total}" == "88.48 to 88.49 dB SPL, A-weighted"
  expect total.is_above(Level(85.0, dba))
}

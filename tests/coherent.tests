import levels { Incompatible, InvalidNumber, Level, Phasor, dba, dbm, dbv, dbw, spl }
import math
import ./helpers { Thousandths, decibels_of, plus_at_most, power_of }

test "two sources at 60 dB, at each phase" {
  source = Level(60.0, each(spl, dbm))
  (degrees, expected) = each((0.0, 66.0206), (90.0, 63.0103), (-120.0, 60.0), (720.0, 66.0206))
  expect source.plus_coherent(source, degrees).decibels().is_near(expected, 1e-4)
}

test "equal and opposite sources make silence" (thousandths: Thousandths) {
  source = Level(decibels_of(thousandths), dbm)
  expect source.plus_coherent(source, each(180.0, -180.0, 3_600_000_180.0)).is_silent()
  expect source.plus_coherent(source.relative_to(dbw), 180.0).is_silent()
}

test "sources that are spread evenly around the circle make silence" (start: i16) {
  count = each(2..8)
  sources = List.filled_by(count, i => Phasor {
    level: Level(60.0, spl),
    degrees: F64(start) / 100.0 + 360.0 * F64(i) / F64(count),
  })

  expect Level.coherent_sum(sources, spl).is_silent()
}

test "adding sources one at a time loses the phase of their sum so far" {
  source = Level(60.0, spl)
  sources = [0.0, 120.0, 240.0].map(degrees => Phasor { level: source, degrees })
  expect Level.coherent_sum(sources, spl).is_silent()
  expect "{source.plus_coherent(source, 120.0).plus_coherent(source, 240.0)}" == "60.00 dB SPL"
}

test "a near miss isn't taken for silence" {
  volt = Level.from_linear(1.0, dbv)
  expect volt.plus_coherent(Level.from_linear(0.999_999_999, dbv), 180.0)
    .decibels()
    .is_near(-180.0, 1e-4)
}

test "half a degree short of opposite leaves 18.82 dB" {
  source = Level(60.0, spl)
  expect "{source.plus_coherent(source, each(179.5, -179.5, 180.5))}" == "18.82 dB SPL"
}

test "sources make silence only if what's left is 240 dB below their amplitudes" {
  // A pair that misses opposite phase by a small angle leaves half that angle of its amplitudes.
  source = Level(60.0, spl)
  expect source.plus_coherent(source, 180.0 - F64(1.9e-12).to_degrees()).is_silent()
  expect source.plus_coherent(source, 180.0 - F64(2.1e-12).to_degrees())
    .decibels()
    .is_near(-173.56, 0.01)
}

test "two sources at any fraction of a degree agree with the law of cosines" (
  thousandths: Thousandths,
  lead: i16,
  microdegrees: i32,
) {
  own = power_of(decibels_of(thousandths))
  other = own * power_of(F64(lead) / 1000.0)
  degrees = F64(microdegrees) / 1e6
  expected = own + other + 2.0 * (own * other).sqrt() * degrees.to_radians().cos()
  first = Level.from_linear(own, dbm)
  second = Level.from_linear(other, dbw)
  sum = first.plus_coherent(second, degrees)
  expect sum.reference == dbm and sum.linear().is_near(expected, (own + other) * 1e-12)

  // Only the difference between the phases counts.
  turned = [
    Phasor { level: first, degrees: 0.25 },
    Phasor { level: second, degrees: degrees + 0.25 },
  ]
  expect Level.coherent_sum(turned, dbw).linear().is_near(expected, (own + other) * 1e-12)
}

test "the sum agrees with the law of cosines" (waves: List<(Thousandths, i16)>) {
  // With a plain sum, the model's own rounding outgrows the tolerance at about 200 waves.
  var power = math.ExactSum.new(), scale = 0.0
  for (a, a_degrees) in waves {
    for (b, b_degrees) in waves {
      product = (power_of(decibels_of(a)) * power_of(decibels_of(b))).sqrt()
      power.add(product * (F64(a_degrees) - F64(b_degrees)).to_radians().cos())
      scale += product
    }
  }

  sources =
    waves.map(((n, degrees)) => Phasor { level: Level(decibels_of(n), dbw), degrees: F64(degrees) })
  expect Level.coherent_sum(sources, dbm).linear().is_near(power.value(), scale * 1e-12)
}

test "adding silence at any phase changes nothing" (thousandths: Thousandths, degrees: i16) {
  number = decibels_of(thousandths)
  level = each(Level(number, spl), Level.at_most(number, spl), plus_at_most(number, 40.0))
  expect level.plus_coherent(Level.silence(spl), F64(degrees)) == level
  expect Level.silence(spl).plus_coherent(level, F64(degrees)) == level
}

test "a bound holds whatever the bounded source really is" (loss: u16, degrees: i16) {
  known = Level(60.0, spl)
  limit = each(50.0, 60.0, 70.0)
  actual = Level(limit - F64(loss) / 100.0, spl)
  :at_most(bound) = known.plus_coherent(Level.at_most(limit, spl), F64(degrees)).reading()
    else panic("it should be a bound")
  expect known.plus_coherent(actual, F64(degrees)).decibels() <= bound + 1e-12
  expect bound.is_near(known.plus_coherent(Level(limit, spl), 0.0).decibels(), 1e-12)
}

// A source of 40 to 65.5 dB. If it has a loss, it's given as a bound that's so much too high.
data Source { tenths: u8, centidegrees: i16, loss: u8? }

test "a sum's bound holds for any mix of sources, and takes the bounded ones to be in phase" (
  sources: List<Source>,
) {
  var given = List<Phasor>(), actual = List<Phasor>(), known = List<Phasor>(), slack = 0.0
  for source in sources + [Source { tenths: 0, centidegrees: 0, loss: 0 }] {
    decibels = 40.0 + F64(source.tenths) / 10.0
    phasor = Phasor { level: Level(decibels, dbv), degrees: F64(source.centidegrees) / 100.0 }
    actual.push(phasor)
    if source.loss is some(loss) {
      given.push(Phasor { ..phasor, level: Level.at_most(decibels + F64(loss) / 10.0, dbv) })
      slack += power_of(decibels + F64(loss) / 10.0).sqrt()
    } else {
      given.push(phasor)
      known.push(phasor)
    }
  }

  :at_most(bound) = Level.coherent_sum(given, dbv).reading() else panic("it should be a bound")
  expect Level.coherent_sum(actual, dbv).decibels() <= bound + 1e-10
  expect bound.is_near(20.0 * (Level.coherent_sum(known, dbv).linear() + slack).log10(), 1e-10)
}

test "a bound is what's left when the known sources cancel" {
  bound = Level.at_most(10.0, spl)
  sources = [
    Phasor { level: Level(60.0, spl), degrees: 0.0 },
    Phasor { level: bound, degrees: 45.0 },
    Phasor { level: Level(60.0, spl), degrees: 180.0 },
  ]

  expect Level.coherent_sum(sources, spl) == bound
}

test "a sum with phases keeps a lower end, unless its sources could cancel" {
  level = Level(60.0, spl)
  sum = plus_at_most(100.0, 40.0)
  expect "{level.plus_coherent(Level.at_most(40.0, spl), 180.0)}" == "59.08 to 60.83 dB SPL"
  expect "{level.plus_coherent(Level.at_most(60.0, spl), 0.0)}" == "at most 66.03 dB SPL"
  expect "{sum.plus_coherent(Level(80.0, spl), 90.0)}" == "99.08 to 100.83 dB SPL"
  expect sum.plus_coherent(Level.silence(spl), 90.0) == sum
}

test "a source that may be far stronger, or just as strong, may cancel the rest" {
  sum = plus_at_most(60.0, 40.0)
  other = each(Level.at_most(70.0, spl), Level.at_most(1e12, spl), sum, Level(60.0, spl))
  expect sum.plus_coherent(other, 0.0).lower_end() == -F64.infinity()
  expect other.plus_coherent(sum, 0.0).lower_end() == -F64.infinity()
}

test "a source's own upper end doesn't count against it" {
  sum = plus_at_most(60.0, each(70.0, 1e12)).plus_coherent(Level(40.0, spl), 0.0)
  expect sum.lower_end().is_near(59.0849, 1e-4)
}

test "a lower end is silence only if what's left is 240 dB below the amplitudes" {
  // These are 1.9 and 2.1 trillionths short of an amplitude of 1, so the two come to about 2.
  volt = Level(0.0, dbv)
  expect volt.plus_coherent(Level.at_most(-1.65e-11, dbv), 0.0).lower_end() == -F64.infinity()
  expect volt.plus_coherent(Level.at_most(-1.824e-11, dbv), 0.0).lower_end().is_near(-233.56, 0.01)
}

// A source of 0 to 127.5 dB. With a spread, it's a bound that has that source as its lower end.
data Spread { halves: u8, centidegrees: i16, spread: u8? }

test "the lower end is the highest lower end less the other upper ends, with the known as one" (
  a: Spread,
  rest: List<Spread>,
) {
  var given: List<Phasor> = [Phasor { level: Level.at_most(0.0, dbv), degrees: 0.0 }]
  var ends: List<(F64, F64)> = [(0.0, 1.0)], x = 0.0, y = 0.0, scale = 1.0
  for source in rest + [a] {
    decibels = F64(source.halves) / 2.0
    degrees = F64(source.centidegrees) / 100.0
    power = power_of(decibels)
    scale += power.sqrt()
    if source.spread is some(spread) {
      given.push(Phasor { level: plus_at_most(decibels, F64(spread) / 2.0, dbv), degrees })
      ends.push((power.sqrt(), (power + power_of(F64(spread) / 2.0)).sqrt()))
    } else {
      given.push(Phasor { level: Level(decibels, dbv), degrees })
      x += power.sqrt() * degrees.to_radians().cos()
      y += power.sqrt() * degrees.to_radians().sin()
    }
  }

  ends.push((x.hypot(y), x.hypot(y)))
  ends.sort_by(end => -end.0)
  left = ends[0].0 - ends[1..].sum(end => end.1)
  expect power_of(Level.coherent_sum(given, dbv).lower_end())
    .sqrt()
    .is_near(max(left, 0.0), scale * 1e-11)
}

test "an incompatible source, or a phase that isn't finite, is refused" {
  level = Level(60.0, spl)
  other = Level(60.0, each(dba, dbm))
  expect level.plus_coherent(other, 0.0) fails Incompatible { .. }
  expect Level.coherent_sum([Phasor { level: other, degrees: 0.0 }], spl) fails Incompatible { .. }
  expect level.plus_coherent(level, each(F64.nan(), F64.infinity())) fails InvalidNumber { .. }
}

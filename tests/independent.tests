import levels { Band, Incompatible, Level, Spectrum, dba, dbm, dbv, dbw, spl }
import ./helpers { Thousandths, decibels_of, decibels_of_power, plus_at_most, power_of }

test "two independent sources at 60 dB make about 63, for power and for amplitude" {
  source = Level(60.0, each(spl, dbm))
  expect source.plus_independent(source).decibels().is_near(63.0103, 1e-4)
}

test "independent powers add, and independent amplitudes add by their squares" {
  expect Level.from_linear(3.0, dbw)
    .plus_independent(Level.from_linear(4.0, dbm))
    .linear()
    .is_near(7.0, 1e-12)
  expect Level.from_linear(3.0, dbv)
    .plus_independent(Level.from_linear(4.0, levels.dbu))
    .linear()
    .is_near(5.0, 1e-12)
}

test "sound power adds to dBm, since both are in watts, and the sum has the first reference" {
  sound = Level(90.0, levels.sound_power)
  radio = Level(0.0, dbm)
  expect "{sound.plus_independent(radio)}" == "93.01 dB SWL"
  expect "{radio.plus_independent(sound)}" == "3.01 dBm"
}

test "the sum agrees with adding plain powers" (first: Thousandths, rest: List<Thousandths>) {
  numbers = (rest + [first]).map(n => decibels_of(n))
  sources = numbers.map(decibels => Level(decibels, spl))
  sum = Level.independent_sum(sources, spl)
  expect sum.decibels().is_near(decibels_of_power(numbers.sum(n => power_of(n))), 1e-10)
  expect sources.all(source => not source.is_above(sum))
  expect Level.independent_sum(sources.reversed(), spl) == sum
}

test "adding silence changes nothing" (thousandths: Thousandths) {
  number = decibels_of(thousandths)
  level = each(Level(number, spl), Level.at_most(number, spl))
  silence = Level.silence(spl)
  expect level.plus_independent(silence) == level
  expect silence.plus_independent(level) == level
}

test "no sources, or only silent ones, make silence" {
  silence = Level.silence(spl)
  expect Level.independent_sum([], spl) == silence
  expect silence.plus_independent(silence) == silence
}

test "faint sources aren't lost when they're added one at a time" {
  // Each adds less than a hundredth of a decibel.
  var sum = Level(60.0, spl)
  for _ in 0..10_000 { sum = sum.plus_independent(Level(20.0, spl)) }
  expect sum.decibels().is_near(63.010299956639812, 1e-10)
}

test "levels whose powers wouldn't fit in a float still add" {
  decibels = each(5000.0, -5000.0)
  source = Level(decibels, dbm)
  expect source.plus_independent(source).decibels().is_near(decibels + 3.0103, 1e-4)
  expect Level(1e13, dbm).plus_independent(Level(-1e13, dbm)) == Level(1e13, dbm)
}

test "a sum that includes an upper bound is one" {
  expect "{Level(60.0, spl).plus_independent(Level.at_most(60.0, spl))}" == "60.00 to 63.02 dB SPL"
}

test "a sum's bound is the sum with each source at its highest" (
  first: Thousandths,
  rest: List<(Thousandths, Bool)>,
) {
  var sources: List<Level> = [Level.at_most(decibels_of(first), spl)]
  var power = power_of(decibels_of(first))
  for (thousandths, is_bound) in rest {
    decibels = decibels_of(thousandths)
    sources.push(if is_bound { Level.at_most(decibels, spl) } else { Level(decibels, spl) })
    power += power_of(decibels)
  }

  :at_most(bound) = Level.independent_sum(sources, spl).reading() else panic("it should be a bound")
  expect bound.is_near(decibels_of_power(power), 1e-10)
}

test "incompatible sources don't add, even if they're silent" {
  level = Level(60.0, spl)
  other = Level(each(60.0, -F64.infinity()), each(dba, dbm, dbv))
  expect level.plus_independent(other) fails Incompatible { .. }
  expect Level.independent_sum([level, other], spl) fails Incompatible { .. }
  expect Level.independent_sum([other], spl) fails Incompatible { .. }
}

test "the lower end of a sum, a merge or a total is the sum with each source at its lowest" (
  first: Thousandths,
  rest: List<(Thousandths?, Thousandths?)>,
) {
  var sources: List<Level> = [Level(decibels_of(first), spl)]
  var power = power_of(decibels_of(first))
  for (known, bound) in rest {
    lowest = known.map(n => decibels_of(n)) else -F64.infinity()
    sources.push(plus_at_most(lowest, bound.map(n => decibels_of(n)) else -F64.infinity()))
    power += power_of(lowest)
  }

  sum = Level.independent_sum(sources, spl)
  expect sum.lower_end().is_near(decibels_of_power(power), 1e-10)

  rows = List.filled_by(sources.size, i => (Band(F64(i), F64(i + 1)), sources[i]))
  spectrum = Spectrum.from_levels(rows, spl)
  expect spectrum.total() == sum
  expect spectrum.merged_into([Band(0.0, F64(sources.size))]).level_at(0.0) == sum
}

test "a lower end isn't lost beside an upper end that's far above it" {
  sum = plus_at_most(-5000.0, 5000.0)
  expect sum.plus_independent(sum).lower_end().is_near(-5000.0 + 3.0103, 1e-4)
}

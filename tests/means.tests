import levels { Band, Incompatible, Level, NothingToAverage, OutOfRange, Spectrum }
import levels { dba, dbm, dbv, dbw }
import ./helpers { Thousandths, decibels_of, decibels_of_power, message_of, plus_at_most }
import ./helpers { power_of, upper_end }

fn mean_of(numbers: [F64]) -> Level { Level.mean(numbers.map(number => Level(number, dba))) }

test "a mean is by power, and silence counts in it" {
  expect "{mean_of([60.0, 70.0, 80.0])}" == "75.68 {dba}"
  expect "{mean_of([60.0, -F64.infinity()])}" == "56.99 {dba}"
  expect mean_of([-F64.infinity(), -F64.infinity()]) == Level.silence(dba)
}

test "a mean with a bound in it is a bound" {
  bound = Level.at_most(60.0, dba)
  expect "{Level.mean([Level(70.0, dba), bound])}" == "66.98 to 67.41 {dba}"
  expect Level.mean([bound, bound]) == bound
}

test "a mean is in the first level's reference" {
  expect "{Level.mean([Level(30.0, dbm), Level(10.0, dbw)])}" == "37.40 dBm"
  expect "{Level.mean([Level(10.0, dbw), Level(30.0, dbm)])}" == "7.40 dBW"
}

test "the mean of any number of equal levels is just that level" {
  level = Level(each(85.0, 85.005, -0.001, 1e13, -1e13), dba)
  for count in 1..=100 {
    mean = Level.mean(List.filled(count, level))
    expect not mean.is_above(level) and not level.is_above(mean)
    expect mean == level
  }
}

test "each end of a mean agrees with averaging plain powers" (
  first: Thousandths,
  rest: List<(Thousandths?, Thousandths?)>,
) {
  var inputs: List<Level> = [Level(decibels_of(first), dba)]
  var least = power_of(decibels_of(first)), most = least
  for (known, bound) in rest {
    lower = known.map(n => decibels_of(n)) else -F64.infinity()
    extra = bound.map(n => decibels_of(n)) else -F64.infinity()
    inputs.push(plus_at_most(lower, extra, dba))
    least += power_of(lower)
    most += power_of(lower) + power_of(extra)
  }

  mean = Level.mean(if each(false, true) { inputs.reversed() } else { inputs })
  expect mean.is_upper_bound() == rest.any(input => input.1 is not none)
  expect mean.lower_end().is_near(decibels_of_power(least / F64(inputs.size)), 1e-10)
  expect upper_end(mean).is_near(decibels_of_power(most / F64(inputs.size)), 1e-10)
}

test "rounding doesn't take the mean of nearly equal levels outside them" {
  for step in 1..200 {
    high = F64(step) * 1e-17
    for count in 1..10 {
      expect 0.0 <= mean_of(List.filled(count, 0.0) + [high]).decibels() <= high
      expect 0.0 <= mean_of(List.filled(count, high) + [0.0]).decibels() <= high
    }
  }
}

test "levels whose powers wouldn't fit in a float still have a mean" {
  expect mean_of([5000.0, -5000.0]).decibels().is_near(5000.0 - 3.0103, 1e-4)
  expect mean_of([-1e13, -F64.infinity()]) fails OutOfRange {}
}

test "the mean of no levels, or of incompatible ones, is refused" {
  expect Level.mean([]) fails NothingToAverage {}
  expect message_of(() => Level.mean([])) == "there's nothing to take the mean of"
  expect Level.mean([Level(0.0, dbm), Level(0.0, dbv)]) fails Incompatible { .. }
  expect Level.mean([Level(0.0, dbm), Level.silence(dbv)]) fails Incompatible { .. }
}

test "spectra are averaged a band at a time" {
  octaves = Band.series(:octave, 500.0, 1000.0)
  mean = Spectrum.mean([Spectrum(octaves, [80.0, 70.0], dba), Spectrum(octaves, [70.0, 70.0], dba)])
  expect mean.bands == octaves
  expect mean.rows().map(row => "{row.1}") == ["77.40 {dba}", "70.00 {dba}"]
}

test "each band of a mean has the mean of that band's levels" (
  first: (Thousandths, Thousandths),
  rest: List<(Thousandths, Thousandths)>,
) {
  low = Band(1.0, 2.0)
  high = Band(2.0, 3.0)
  var spectra: List<Spectrum> = [
    Spectrum([low, high], [decibels_of(first.0), decibels_of(first.1)], dbm),
  ]

  for (known, bound) in rest {
    rows = [(high, Level.at_most(decibels_of(bound), dbw)), (low, Level(decibels_of(known), dbw))]
    spectra.push(Spectrum.from_levels(rows, dbw))
  }

  mean = Spectrum.mean(spectra)
  expect mean.reference == dbm
  for i, (_, level) in mean.rows() {
    expect level == Level.mean(spectra.map(spectrum => spectrum.rows()[i].1))
  }
}

test "the mean of no spectra, or of ones with different bands or references, is refused" {
  ours = Spectrum([Band(1.0, 2.0)], [60.0], dba)
  expect Spectrum.mean([]) fails NothingToAverage {}
  expect Spectrum.mean([ours, ours, Spectrum([Band(1.0, 3.0)], [60.0], dba)]) fails :different_bands
  expect Spectrum.mean([Spectrum([], [], dba), ours]) fails :different_bands
  expect Spectrum.mean([Spectrum([], [], dba), Spectrum([], [], dbm)]) fails Incompatible { .. }
}

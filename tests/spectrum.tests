import levels { Band, BandProblem, Incompatible, Level, Spectrum, dba, dbm, dbw, spl }
import ./helpers { Thousandths, decibels_of, decibels_of_power, message_of, power_of }

fn three_octaves(decibels: [F64]) -> Spectrum {
  Spectrum(Band.series(:octave, 500.0, 2000.0), decibels, spl)
}

test "bands are totaled by power" {
  expect "{three_octaves([60.0, 60.0, 63.0103]).total()}" == "66.02 dB SPL"
  expect three_octaves([-F64.infinity(), 60.0, -F64.infinity()]).total() == Level(60.0, spl)
  expect Spectrum([], [], spl).total() == Level.silence(spl)
}

test "a long spectrum's total agrees with adding plain powers" (numbers: [Thousandths; 10]) {
  bands = Band.series(:twenty_fourth_octave, 20.0, 20_000.0)
  decibels = List.filled_by(bands.size, i => decibels_of(numbers[i % 10]))
  expect Spectrum(bands, decibels, spl)
    .total()
    .decibels()
    .is_near(decibels_of_power(decibels.sum(n => power_of(n))), 1e-10)
}

test "bands may come in any order and any compatible reference" {
  lower = Band(100.0, 200.0)
  upper = Band(300.0, 400.0)
  spectrum = Spectrum.from_levels([(upper, Level.at_most(0.0, dbw)), (lower, Level(5.0, dbm))], dbm)
  expect spectrum.rows() == [(lower, Level(5.0, dbm)), (upper, Level.at_most(30.0, dbm))]
  expect spectrum.total().is_upper_bound()
  expect Spectrum([upper, lower], [1.0, 2.0], dbm).rows()
    == [(lower, Level(2.0, dbm)), (upper, Level(1.0, dbm))]
}

test "a frequency finds the band that holds it" {
  spectrum = Spectrum([Band(1.0, 2.0), Band(2.0, 3.0), Band(4.0, 5.0)], [10.0, 20.0, 30.0], dbm)
  expect spectrum.level_at(1.0) == Level(10.0, dbm)
  expect spectrum.level_at(2.0) == Level(20.0, dbm)
  expect spectrum.level_at(4.5) == Level(30.0, dbm)
  expect spectrum.level_at(each(0.5, 3.0, 5.0, F64.nan())) is none
}

test "bands that overlap are refused, since they'd count some frequencies twice" {
  octave = Band.standard(:octave, 1000.0)
  other = each(octave, Band.standard(:third_octave, 1250.0), Band(0.0, 708.0))
  expect Spectrum([octave, Band(5e3, 6e3), other], [1.0, 2.0, 3.0], spl) fails :overlap(_, _)
}

test "each band needs one compatible level" {
  expect three_octaves([60.0, 60.0]) fails :wrong_count(3, 2)
  expect three_octaves([60.0, 60.0, 60.0, 60.0]) fails :wrong_count(3, 4)
  expect Spectrum.from_levels([(Band(1.0, 2.0), Level(60.0, dba))], spl) fails Incompatible { .. }
}

test "a gain or a new reference reaches every band" {
  bands = [Band(1.0, 2.0), Band(2.0, 3.0)]
  spectrum = Spectrum(bands, [10.0, 20.5], dbm)
  expect spectrum.apply(-0.25) == Spectrum(bands, [9.75, 20.25], dbm)
  expect spectrum.relative_to(dbw) == Spectrum(bands, [-20.0, -9.5], dbw)
  expect spectrum.relative_to(spl) fails Incompatible { .. }
  expect Spectrum([], [], dbm).relative_to(spl) fails Incompatible { .. }
}

test "two spectra add a band at a time, in the first one's reference" {
  bands = [Band(1.0, 2.0), Band(2.0, 3.0)]
  sum = Spectrum(bands, [30.0, 10.0], dbm)
    .plus_independent(Spectrum(bands, [0.0, -F64.infinity()], dbw))
  expect sum.rows().map(row => "{row.1}") == ["33.01 dBm", "10.00 dBm"]
}

test "a band that's too close to its background is a bound, and then so is the total" {
  total = three_octaves([70.0, 60.0, 50.0])
  background = three_octaves([60.0, 55.0, 49.0])
  source = total.minus_background(background)
  expect source.rows().map(row => "{row.1}")
    == ["69.54 dB SPL", "58.35 dB SPL", "at most 50.00 dB SPL"]
  expect "{source.total()}" == "69.86 to 69.91 dB SPL"
  expect total.minus_background(background, margin: 6).level_at(1000.0) == Level.at_most(60.0, spl)
}

test "a spectrum's margin is 3 dB, unless the caller chooses a smaller one" {
  total = three_octaves([60.0, 60.0, 60.0])
  background = three_octaves([57.0, 57.01, 58.0])
  expect total.minus_background(background).rows().map(row => "{row.1}")
    == ["56.98 dB SPL", "at most 60.00 dB SPL", "at most 60.00 dB SPL"]
  expect total.minus_background(background, margin: 1).rows().map(row => "{row.1}")
    == ["56.98 dB SPL", "56.97 dB SPL", "55.67 dB SPL"]
}

test "a background in another reference is converted first" {
  bands = [Band(1.0, 2.0), Band(2.0, 3.0)]
  source = Spectrum(bands, [40.0, 40.0], dbm).minus_background(Spectrum(bands, [0.0, 9.0], dbw))
  expect source.rows().map(row => "{row.1}") == ["39.54 dBm", "at most 40.00 dBm"]
}

test "two spectra need the same bands and compatible references" {
  spectrum = three_octaves([60.0, 60.0, 60.0])
  expect spectrum.plus_independent(spectrum.a_weighted()) fails Incompatible { .. }
  expect spectrum.minus_background(spectrum.a_weighted()) fails Incompatible { .. }

  shifted = Spectrum(Band.series(:octave, 1000.0, 4000.0), [60.0, 60.0, 60.0], spl)
  other = each(shifted, spectrum.cropped(500.0, 1000.0))
  expect spectrum.plus_independent(other) fails :different_bands
  expect spectrum.minus_background(other) fails :different_bands
}

test "a caller's band with an octave's edges isn't that octave until it's merged" {
  octave = Band.standard(:octave, 1000.0)
  standard = Spectrum([octave], [60.0], spl)
  own = Spectrum([Band(octave.low, octave.high)], [60.0], spl)
  expect message_of(() => standard.plus_independent(own))
    == "the two spectra don't have the same bands"

  sum = standard.plus_independent(own.merged(:octave))
  expect sum.rows().map(row => (row.0, "{row.1}")) == [(octave, "63.01 dB SPL")]
}

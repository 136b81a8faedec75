import ./band { Band, BandProblem, are_apart, check_apart }
import ./gain { Gain }
import ./level { Level }
import ./magnitude { Magnitude, power_sum }
import ./numbers { InvalidNumber, OutOfRange }
import ./reference { AlreadyWeighted, Incompatible, Reference }
import ./weighting { a_weighting, c_weighting }

// A level for each of some frequency bands, all in one reference. There may be gaps between bands.
pub type Spectrum {
  pub readonly reference: Reference,
  // These go from low to high.
  pub readonly bands: List<Band>,
  magnitudes: List<Magnitude>,
} where bands.size == magnitudes.size
  // No frequency is in two bands, so none is counted twice.
  claim are_apart(@bands)

Spectrum is Equal

// Makes a spectrum from bands, in any order, and the decibels in each. Minus infinity is silence.
pub fn Spectrum.new(bands: [Band], decibels: [F64], take reference: Reference) -> Spectrum
    fails BandProblem | InvalidNumber | OutOfRange {
  if bands.size != decibels.size { fail BandProblem.wrong_count(bands.size, decibels.size) }
  var rows = List<(Band, Magnitude)>()
  for i, band in bands { rows.push((band, Level(decibels[i], reference).magnitude)) }
  in_order(rows, reference)
}

// Makes a spectrum from bands and their levels, in any order, and converts each to the reference.
pub fn Spectrum.from_levels(rows: [(Band, Level)], take reference: Reference) -> Spectrum
    fails BandProblem | Incompatible | OutOfRange {
  claim if rows.any(row => not row.1.reference.is_compatible(old reference)) { fails }
  claim if succeeds { result.bands.size == rows.size }

  in_order(rows.map(((band, level)) => (band, level.magnitude_in(reference))), reference)
}

fn in_order(take rows: List<(Band, Magnitude)>, take reference: Reference) -> Spectrum
    fails BandProblem {
  rows.sort_by(row => row.0.low)
  bands = rows.map(row => row.0)
  check_apart(bands)
  Spectrum { reference, bands, magnitudes: rows.map(row => row.1) }
}

// Returns each band with its level, from low to high.
pub fn Spectrum.rows(self) -> List<(Band, Level)> {
  var rows = List<(Band, Level)>()
  for i, band in @bands { rows.push((band, @as_level(@magnitudes[i]))) }
  rows
}

// Returns the level of the band that holds a frequency, or none if no band does.
pub fn Spectrum.level_at(self, hertz: F64) -> Level? {
  index = @bands.partition_point(band => band.high <= hertz)
  band = try @bands.get(index)
  if band.low <= hertz { @as_level(@magnitudes[index]) } else { none }
}

// Returns the level of all the bands together. Different bands are independent, so they add by
// power.
pub fn Spectrum.total(self) -> Level fails OutOfRange {
  claim if succeeds {
    identical(result.reference, @reference)
      and result.is_silent() == @magnitudes.all(magnitude => magnitude is :silence)
      and result.is_upper_bound() == @magnitudes.any(magnitude => magnitude is :at_most(_))
  }

  @as_level(power_sum(@magnitudes))
}

// Applies one gain to every band.
pub fn Spectrum.apply(self, gain: Gain) -> Spectrum fails OutOfRange {
  @with_magnitudes(@magnitudes.map(magnitude => magnitude.apply(gain)))
}

// Applies each band's own gain, as a wall or a filter does. The reference stays as it is.
pub fn Spectrum.filtered<E>(self, gain_for: fn(Band) -> Gain fails E) -> Spectrum
    fails E | OutOfRange {
  var magnitudes = List<Magnitude>()
  for i, band in @bands { magnitudes.push(@magnitudes[i].apply(gain_for(band))) }
  @with_magnitudes(magnitudes)
}

// Applies a frequency weighting, and records its name in the reference. The result can't be
// weighted again, or combined with levels that are unweighted or have a weighting of another name.
pub fn Spectrum.weighted<E>(self, name: Str, gain_for: fn(Band) -> Gain fails E) -> Spectrum
    fails E | AlreadyWeighted | OutOfRange {
  claim if @reference.weighting is not none { fails }
  claim if succeeds {
    result.reference.weighting == name and identical(result.bands, @bands)
  }

  reference = @reference.weighted(name)
  Spectrum { ..@filtered(gain_for), reference }
}

// Gives each band the A weighting of its center.
pub fn Spectrum.a_weighted(self) -> Spectrum fails AlreadyWeighted | InvalidNumber | OutOfRange {
  @weighted("A", band => a_weighting(band.center()))
}

// Gives each band the C weighting of its center.
pub fn Spectrum.c_weighted(self) -> Spectrum fails AlreadyWeighted | InvalidNumber | OutOfRange {
  @weighted("C", band => c_weighting(band.center()))
}

// Returns the same physical levels in another reference.
pub fn Spectrum.relative_to(self, take reference: Reference) -> Spectrum
    fails Incompatible | OutOfRange {
  claim (fails Incompatible) == not @reference.is_compatible(old reference)

  Spectrum { magnitudes: @magnitudes_in(reference), bands: @bands, reference }
}

fn Spectrum.magnitudes_in(self, reference: Reference) -> List<Magnitude>
    fails Incompatible | OutOfRange {
  claim if succeeds { result.size == @bands.size }

  offset = @reference.offset_to(reference)
  @magnitudes.map(magnitude => magnitude.shifted(offset))
}

fn Spectrum.with_magnitudes(self, take magnitudes: List<Magnitude>) -> Spectrum {
  require magnitudes.size == @bands.size

  Spectrum { reference: @reference, bands: @bands, magnitudes }
}

fn Spectrum.as_level(self, magnitude: Magnitude) -> Level {
  Level.from_magnitude(magnitude, @reference)
}

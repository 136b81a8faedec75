import ./average { NothingToAverage, is_among, power_mean }
import ./background { Margin, default_margin, subtract }
import ./band { Band, BandProblem, Width, are_apart, check_apart, has_no_gap }
import ./gain { Gain }
import ./level { Level }
import ./magnitude { Magnitude, power_sum }
import ./numbers { InvalidNumber, OutOfRange }
import ./reference { AlreadyWeighted, Incompatible, Reference }
import ./weighting { a_weighting, c_weighting }

// A level for each of some frequency bands, all in one reference. There may be gaps between bands.
pub type Spectrum {
  pub readonly reference: Reference,
  // These go from low to high.
  pub readonly bands: List<Band>,
  magnitudes: List<Magnitude>,
} where bands.size == magnitudes.size
  // No frequency is in two bands, so none is counted twice.
  claim are_apart(@bands)

Spectrum is Equal

// Makes a spectrum from bands, in any order, and the decibels in each. Minus infinity is silence.
pub fn Spectrum.new(bands: [Band], decibels: [F64], take reference: Reference) -> Spectrum
    fails BandProblem | InvalidNumber | OutOfRange {
  claim if succeeds {
    identical(result.reference, old reference)
      and result.bands.size == bands.size == decibels.size
      and every i, band in bands { result.has_row(band, Level(decibels[i], old reference)) }
  }

  if bands.size != decibels.size { fail BandProblem.wrong_count(bands.size, decibels.size) }
  var rows = List<(Band, Magnitude)>()
  for i, band in bands { rows.push((band, Level(decibels[i], reference).magnitude)) }
  in_order(rows, reference)
}

// Makes a spectrum from bands and their levels, in any order, and converts each to the reference.
pub fn Spectrum.from_levels(rows: [(Band, Level)], take reference: Reference) -> Spectrum
    fails BandProblem | Incompatible | OutOfRange {
  claim if rows.any(row => not row.1.reference.is_compatible(old reference)) { fails }
  claim if fails Incompatible(_) {
    rows.any(row => not row.1.reference.is_compatible(old reference))
  }

  claim if succeeds { result.bands.size == rows.size }
  claim if succeeds {
    identical(result.reference, old reference)
      and every (band, level) in rows { result.has_row(band, level.relative_to(old reference)) }
  }

  in_order(rows.map(((band, level)) => (band, level.magnitude_in(reference))), reference)
}

fn in_order(take rows: List<(Band, Magnitude)>, take reference: Reference) -> Spectrum
    fails BandProblem {
  rows.sort_by(row => row.0.low)
  bands = rows.map(row => row.0)
  check_apart(bands)
  Spectrum { reference, bands, magnitudes: rows.map(row => row.1) }
}

// Returns each band with its level, from low to high.
pub fn Spectrum.rows(self) -> List<(Band, Level)> {
  claim result.size == @bands.size
  claim every i, (band, level) in result {
    identical(band, @bands[i]) and identical(level, @level(i))
  }

  var rows = List<(Band, Level)>()
  for i, band in @bands { rows.push((band, @as_level(@magnitudes[i]))) }
  rows
}

// Returns the level of the band that holds a frequency, or none if no band does.
pub fn Spectrum.level_at(self, hertz: F64) -> Level? {
  claim (result is none) == not @bands.any(band => band.low <= hertz < band.high)
  claim every i, band in @bands {
    if band.low <= hertz < band.high { identical(result, @level(i)) }
  }

  index = @bands.partition_point(band => band.high <= hertz)
  band = try @bands.get(index)
  if band.low <= hertz { @as_level(@magnitudes[index]) } else { none }
}

// Returns the level of all the bands together. Different bands are independent, so they add by
// power.
pub fn Spectrum.total(self) -> Level fails OutOfRange {
  claim if succeeds {
    identical(result.reference, @reference)
      and result.is_silent() == @magnitudes.all(magnitude => magnitude is :silence)
      and result.is_upper_bound() == @has_upper_bound()
  }

  // Each band counts once.
  claim if succeeds {
    identical(result, Level.independent_sum(@magnitudes.map(part => @as_level(part)), @reference))
  }

  @as_level(power_sum(@magnitudes))
}

// Applies one gain to every band.
pub fn Spectrum.apply(self, gain: Gain) -> Spectrum fails OutOfRange {
  claim succeeds == every i in 0..@bands.size { @level(i).apply(gain) succeeds }
  claim if succeeds {
    result.is_laid_out_like(self)
      and every i in 0..@bands.size { identical(result.level(i), @level(i).apply(gain)) }
  }

  @with_magnitudes(@magnitudes.map(magnitude => magnitude.apply(gain)))
}

// Applies each band's own gain, as a wall or a filter does. The reference stays as it is.
pub fn Spectrum.filtered<E>(self, gain_for: fn(Band) -> Gain fails E) -> Spectrum
    fails E | OutOfRange {
  claim if succeeds {
    result.is_laid_out_like(self)
      and every i, band in @bands { identical(result.level(i), @level(i).apply(gain_for(band))) }
  }

  var magnitudes = List<Magnitude>()
  for i, band in @bands { magnitudes.push(@magnitudes[i].apply(gain_for(band))) }
  @with_magnitudes(magnitudes)
}

// Applies a frequency weighting, and records its name in the reference. The result can't be
// weighted again, or combined with levels that are unweighted or have a weighting of another name.
pub fn Spectrum.weighted<E>(self, name: Str, gain_for: fn(Band) -> Gain fails E) -> Spectrum
    fails E | AlreadyWeighted | OutOfRange {
  claim if @reference.weighting is not none { fails }
  claim if succeeds {
    result.reference.weighting == name and identical(result.bands, @bands)
  }

  // Each band gets its gain once.
  claim if succeeds {
    identical(result.reference, @reference.weighted(name))
      and identical(result.magnitudes, @filtered(gain_for).magnitudes)
  }

  reference = @reference.weighted(name)
  Spectrum { ..@filtered(gain_for), reference }
}

// Gives each band the A weighting of its center.
pub fn Spectrum.a_weighted(self) -> Spectrum fails AlreadyWeighted | InvalidNumber | OutOfRange {
  claim if @reference.weighting is not none { fails }
  claim if succeeds {
    identical(result.reference, @reference.weighted("A"))
      and identical(result.bands, @bands)
      and every i, band in @bands {
        identical(result.magnitudes[i], @level(i).apply(a_weighting(band.center())).magnitude)
      }
  }

  @weighted("A", band => a_weighting(band.center()))
}

// Gives each band the C weighting of its center.
pub fn Spectrum.c_weighted(self) -> Spectrum fails AlreadyWeighted | InvalidNumber | OutOfRange {
  claim if @reference.weighting is not none { fails }
  claim if succeeds {
    identical(result.reference, @reference.weighted("C"))
      and identical(result.bands, @bands)
      and every i, band in @bands {
        identical(result.magnitudes[i], @level(i).apply(c_weighting(band.center())).magnitude)
      }
  }

  @weighted("C", band => c_weighting(band.center()))
}

// Returns the same physical levels in another reference.
pub fn Spectrum.relative_to(self, take reference: Reference) -> Spectrum
    fails Incompatible | OutOfRange {
  claim (fails Incompatible) == not @reference.is_compatible(old reference)
  claim if fails OutOfRange(_) {
    any i in 0..@bands.size { not (@level(i).relative_to(old reference) succeeds) }
  }

  claim if succeeds {
    identical(result.reference, old reference)
      and identical(result.bands, @bands)
      and every i in 0..@bands.size {
        identical(result.level(i), @level(i).relative_to(old reference))
      }
  }

  Spectrum { magnitudes: @magnitudes_in(reference), bands: @bands, reference }
}

// Combines this source with an unrelated one that has the same bands, a band at a time.
pub fn Spectrum.plus_independent(self, other: Spectrum) -> Spectrum
    fails BandProblem | Incompatible | OutOfRange {
  claim (fails Incompatible) == not @reference.is_compatible(other.reference)
  claim succeeds
    == (@lines_up_with(other)
      and every i in 0..@bands.size { @level(i).plus_independent(other.level(i)) succeeds })

  claim if succeeds {
    result.is_laid_out_like(self) and every i in 0..@bands.size {
      identical(result.level(i), @level(i).plus_independent(other.level(i)))
    }
  }

  theirs = @aligned(other)
  var sums = List<Magnitude>()
  for i, own in @magnitudes { sums.push(power_sum([own, theirs[i]])) }
  @with_magnitudes(sums)
}

// Averages spectra that have the same bands, a band at a time. The result has the first one's
// reference.
pub fn Spectrum.mean(spectra: [Spectrum]) -> Spectrum
    fails BandProblem | Incompatible | NothingToAverage | OutOfRange {
  claim (fails NothingToAverage) == spectra.is_empty()
  claim if succeeds {
    result.is_laid_out_like(spectra[0])
      and spectra.all(spectrum => spectra[0].lines_up_with(spectrum))
  }

  claim if fails BandProblem(_) { spectra.any(spectrum => spectrum.bands != spectra[0].bands) }
  claim if fails Incompatible(_) {
    spectra.any(spectrum => not spectrum.reference.is_compatible(spectra[0].reference))
  }

  claim if succeeds {
    every i, mean in result.magnitudes {
      (mean is :bound(_, _)) == spectra.any(spectrum => spectrum.magnitudes[i] is :bound(_, _))
    }
  }

  claim if succeeds {
    every i, mean in result.magnitudes {
      is_among(mean, spectra.map(spectrum => spectrum.level(i).magnitude_in(result.reference)))
    }
  }

  first = spectra.first() else fail NothingToAverage {}
  rows = spectra.map(spectrum => first.aligned(spectrum))
  var means = List<Magnitude>()
  for i in 0..first.bands.size {
    column = rows.map(row => row[i])

    // The claims can be proved without this, but only by a long search.
    prove identical(
      column,
      spectra.map(spectrum => spectrum.level(i).magnitude_in(first.reference)),
    )
    means.push(power_mean(column))
  }

  first.with_magnitudes(means)
}

// Does what `Level.minus_background` does in each band, so just some bands may become upper bounds.
pub fn Spectrum.minus_background(
  self,
  background: Spectrum,
  margin: Margin = default_margin,
) -> Spectrum fails BandProblem | Incompatible | OutOfRange {
  claim (fails Incompatible) == not @reference.is_compatible(background.reference)
  claim succeeds
    == (@lines_up_with(background) and every i in 0..@bands.size {
      @level(i).minus_background(background.level(i), margin) succeeds
    })

  claim if succeeds {
    result.is_laid_out_like(self) and every i in 0..@bands.size {
      identical(result.level(i), @level(i).minus_background(background.level(i), margin))
    }
  }

  noise = @aligned(background)
  var sources = List<Magnitude>()
  for i, total in @magnitudes { sources.push(subtract(total, noise[i], margin)) }
  @with_magnitudes(sources)
}

// Returns the other spectrum's value for each of this one's bands, in this one's reference.
fn Spectrum.aligned(self, other: Spectrum) -> List<Magnitude>
    fails BandProblem | Incompatible | OutOfRange {
  claim if succeeds { result.size == @bands.size }

  magnitudes = other.magnitudes_in(@reference)
  if other.bands != @bands { fail BandProblem.different_bands }
  magnitudes
}

// Keeps the bands that have some part between two frequencies. No band is cut.
pub fn Spectrum.cropped(self, from: F64, to: F64) -> Spectrum fails InvalidNumber {
  claim succeeds == (from <= to)
  claim if succeeds {
    identical(result.reference, @reference) and every i, band in result.bands {
      from < band.high and band.low < to and @has_row(band, result.level(i))
    }
  }

  claim if succeeds {
    every i, band in @bands {
      if from < band.high and band.low < to { result.has_row(band, @level(i)) }
    }
  }

  if from.is_nan() {
    fail InvalidNumber { what: "start for the range", value: from }
  }

  if not (from <= to) { fail InvalidNumber { what: "end for the range", value: to } }
  start = @bands.partition_point(band => band.high <= from)
  end = start + @bands[start..].partition_point(band => band.low < to)
  Spectrum { reference: @reference, bands: @bands[start..end], magnitudes: @magnitudes[start..end] }
}

// What a merge does if part of a wider band has no level. Taking that part to be silent may
// understate the band, so the caller has to ask for it.
pub type Gaps = refused | silent

// Merges the bands into the standard ones that hold them, such as third octaves into octaves.
pub fn Spectrum.merged(self, width: Width, gaps: Gaps = :refused) -> Spectrum
    fails BandProblem | InvalidNumber | OutOfRange {
  claim if succeeds { result.has_upper_bound() == @has_upper_bound() }

  claim if succeeds {
    result.holds_all_of(self) and result.bands.all(wide => wide.width == width)
  }

  claim if succeeds {
    every j, wide in result.bands {
      if @sum_inside(wide) returns sum { identical(result.magnitudes[j], sum) }
    }
  }

  claim if succeeds and gaps is :refused {
    every wide in result.bands { has_no_gap(wide, @bands) }
  }

  claim if fails BandProblem.incomplete(wide) { gaps is :refused and not has_no_gap(wide, @bands) }

  var wider = @bands.map(band => Band.standard(width, band.center()))
  wider.dedup()
  @merged_into(wider, gaps)
}

// Merges the bands into wider ones, by power. Each has to lie inside one of those, since splitting
// it would take a guess at how its power is spread.
pub fn Spectrum.merged_into(self, wider: [Band], gaps: Gaps = :refused) -> Spectrum
    fails BandProblem | OutOfRange {
  claim if succeeds { result.has_upper_bound() == @has_upper_bound() }

  claim if succeeds {
    is_permutation(result.bands, wider) and result.holds_all_of(self)
  }

  claim if succeeds {
    every j, wide in result.bands { identical(result.magnitudes[j], @sum_inside(wide)) }
  }

  claim if succeeds and gaps is :refused {
    every wide in result.bands { has_no_gap(wide, @bands) }
  }

  claim if fails BandProblem.does_not_fit(band) { not wider.any(wide => is_inside(band, wide)) }
  claim if fails BandProblem.incomplete(wide) { gaps is :refused and not has_no_gap(wide, @bands) }

  bands = wider.sorted_by(band => band.low)
  check_apart(bands)

  var magnitudes = List<Magnitude>(), next = 0
  for at, wide in bands {
    // The bands before `next` are in the wide ones that are done, and the rest are above those.
    invariant every i in 0..next { bands[..at].any(done => is_inside(@bands[i], done)) }
    invariant every i in 0..next { at > 0 and @bands[i].high <= bands[at - 1].high }
    invariant if at > 0 and next < @bands.size { bands[at - 1].high <= @bands[next].low }
    invariant magnitudes.any(sum => sum is :bound(_, _))
      == @magnitudes[..next].any(part => part is :bound(_, _))
    invariant every j in 0..at { identical(magnitudes[j], @sum_inside(bands[j])) }

    start = next
    while next < @bands.size and @bands[next].low < wide.high {
      if not wide.contains(@bands[next]) { fail BandProblem.does_not_fit(@bands[next]) }
      next += 1
    }

    // So the bands that were just passed are the only ones inside this one.
    prove every i, band in @bands { is_inside(band, wide) == (start <= i < next) }
    proof inside_is_a_run(self, wide, start, next, @bands.size)
    if gaps is :refused and not wide.is_filled_by(@bands[start..next]) {
      fail BandProblem.incomplete(wide)
    }

    magnitudes.push(power_sum(@magnitudes[start..next]))
  }

  if @bands.get(next) is some(band) { fail BandProblem.does_not_fit(band) }
  Spectrum { reference: @reference, bands, magnitudes }
}

spec fn is_inside(band: Band, wide: Band) -> Bool {
  wide.low <= band.low and band.high <= wide.high
}

// Whether each of the narrow bands lies inside one of these, in the same reference.
spec fn Spectrum.holds_all_of(self, narrow: Spectrum) -> Bool {
  identical(@reference, narrow.reference)
    and every band in narrow.bands { @bands.any(wide => is_inside(band, wide)) }
}

spec fn Spectrum.sum_inside(self, wide: Band) -> Magnitude fails OutOfRange {
  power_sum(@inside(wide, @bands.size))
}

// The values of the bands that lie inside a wide one, among the first `count`.
spec fn Spectrum.inside(self, wide: Band, count: Int) -> [Magnitude] {
  require 0 <= count <= @bands.size

  claim result.size <= count

  if count == 0 { return [] }
  before = @inside(wide, count - 1)
  if is_inside(@bands[count - 1], wide) { before + [@magnitudes[count - 1]] } else { before }
}

proof fn inside_is_a_run(spectrum: Spectrum, wide: Band, start: Int, end: Int, count: Int) {
  require 0 <= start <= end <= spectrum.bands.size, 0 <= count <= spectrum.bands.size
  require every i, band in spectrum.bands { is_inside(band, wide) == (start <= i < end) }

  claim identical(
    spectrum.inside(wide, count),
    spectrum.magnitudes[min(start, count)..min(end, count)],
  )

  if count > 0 { inside_is_a_run(spectrum, wide, start, end, count - 1) }
}

// The level that `rows` gives for the band at an index.
spec fn Spectrum.level(self, index: Int) -> Level {
  require 0 <= index < @bands.size

  @as_level(@magnitudes[index])
}

spec fn Spectrum.has_row(self, band: Band, level: Level) -> Bool {
  any i in 0..@bands.size { identical(@bands[i], band) and identical(@level(i), level) }
}

// Whether the two have the same bands and the same reference, with its weighting.
spec fn Spectrum.is_laid_out_like(self, other: Spectrum) -> Bool {
  identical(@bands, other.bands) and identical(@reference, other.reference)
}

spec fn Spectrum.lines_up_with(self, other: Spectrum) -> Bool {
  @reference.is_compatible(other.reference) and @bands == other.bands
}

spec fn Spectrum.has_upper_bound(self) -> Bool {
  @magnitudes.any(magnitude => magnitude is :bound(_, _))
}

fn Spectrum.magnitudes_in(self, reference: Reference) -> List<Magnitude>
    fails Incompatible | OutOfRange {
  claim if succeeds { result.size == @bands.size }

  offset = @reference.offset_to(reference)
  @magnitudes.map(magnitude => magnitude.shifted(offset))
}

fn Spectrum.with_magnitudes(self, take magnitudes: List<Magnitude>) -> Spectrum {
  require magnitudes.size == @bands.size

  Spectrum { reference: @reference, bands: @bands, magnitudes }
}

fn Spectrum.as_level(self, magnitude: Magnitude) -> Level {
  Level.from_magnitude(magnitude, @reference)
}

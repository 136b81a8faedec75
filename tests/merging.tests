import levels { Band, BandProblem, InvalidNumber, Level, Spectrum, Width, dbm, spl }
import ./helpers { Thousandths, decibels_of, power_of }

fn flat_thirds(from: F64, to: F64) -> Spectrum {
  bands = Band.series(:third_octave, from, to)
  Spectrum(bands, List.filled(bands.size, 60.0), spl)
}

test "three equal third octaves make an octave that's 4.77 dB higher" {
  octaves = flat_thirds(25.0, 20_000.0).merged(:octave)
  expect octaves.bands == Band.series(:octave, 31.5, 16_000.0)
  for (_, level) in octaves.rows() { expect "{level}" == "64.77 dB SPL" }
}

test "an octave that lacks a third is refused, unless the caller crops it or calls it silent" {
  thirds = flat_thirds(20.0, 40.0)
  expect thirds.merged(:octave) fails BandProblem.incomplete(Band.standard(:octave, 16.0))
  expect thirds.cropped(25.0, 40.0).merged(:octave).bands == [Band.standard(:octave, 31.5)]
  expect thirds.merged(:octave, gaps: :silent).level_at(16.0) == Level(60.0, spl)
}

test "an octave that lacks all of its thirds is left out, and isn't refused" {
  bands = Band.series(:third_octave, 100.0, 160.0) + Band.series(:third_octave, 400.0, 630.0)
  octaves = Spectrum(bands, List.filled(6, 60.0), spl).merged(:octave)
  expect octaves.rows().map(row => "{row.0}: {row.1}")
    == ["125 Hz octave: 64.77 dB SPL", "500 Hz octave: 64.77 dB SPL"]
  expect octaves.level_at(250.0) is none
}

test "a lone 1/12 octave doesn't pass for a whole third of an octave" {
  twelfth = Spectrum([Band.standard(:twelfth_octave, 1010.0)], [60.0], spl)
  third = Band.standard(:third_octave, 1000.0)
  expect twelfth.merged(:third_octave) fails BandProblem.incomplete(third)
  expect twelfth.merged(:third_octave, gaps: :silent) == Spectrum([third], [60.0], spl)
}

// How many bands of each width make an octave.
table per_octave(width: Width) -> Int {
  :octave               => 1
  :third_octave         => 3
  :sixth_octave         => 6
  :twelfth_octave       => 12
  :twenty_fourth_octave => 24
}

test "each width merges into every wider one, and only if no band is missing" (
  octaves_up: i8,
  pick: u8,
) {
  narrow = each(Width.all)
  wide = each(Width.all)
  octave = Band.standard(:octave, 1000.0 * F64(2.0).pow(F64(octaves_up)))
  bands = Band.series(narrow, octave.low, octave.high.nextafter(0.0))
  expect bands.size == per_octave(narrow)
  rows = bands.map(band => (band, Level(0.0, levels.dbw)))
  spectrum = Spectrum.from_levels(rows, levels.dbw)
  if per_octave(wide) > per_octave(narrow) {
    expect spectrum.merged(wide, gaps: :silent) fails :does_not_fit(_)
    return
  }

  merged = spectrum.merged(wide)
  count = per_octave(narrow) / per_octave(wide)
  expect merged.bands == Band.series(wide, octave.low, octave.high.nextafter(0.0))
  for (_, level) in merged.rows() { expect level.linear().is_near(F64(count), 1e-12) }
  if count == 1 { return }

  missing = Int(pick) % bands.size
  holed = Spectrum.from_levels(rows[..missing] + rows[missing + 1..], levels.dbw)
  lacking = merged.bands[missing / count]
  expect holed.merged(wide) fails BandProblem.incomplete(lacking)
  expect holed.merged(wide, gaps: :silent).total().linear().is_near(F64(bands.size - 1), 1e-12)
}

test "a band is never split" {
  octaves = flat_thirds(800.0, 1250.0).merged(:octave)
  expect octaves.merged(:third_octave, gaps: :silent) fails :does_not_fit(_)
  expect octaves.merged(:octave) == octaves
}

test "only the wider band that holds a bound becomes one" {
  rows = [
    (Band(0.0, 1.0), Level(10.0, dbm)),
    (Band(1.0, 2.0), Level.at_most(10.0, dbm)),
    (Band(2.0, 3.0), Level(10.0, dbm)),
  ]

  merged = Spectrum.from_levels(rows, dbm).merged_into([Band(2.0, 3.0), Band(0.0, 2.0)])
  expect merged.rows().map(row => "{row.1}") == ["10.00 to 13.02 dBm", "10.00 dBm"]
}

test "cropping keeps the bands that reach into the range" {
  bands = [Band(1.0, 2.0), Band(2.0, 3.0), Band(3.0, 4.0)]
  spectrum = Spectrum(bands, [10.0, 20.0, 30.0], dbm)
  expect spectrum.cropped(2.0, 3.0) == Spectrum([bands[1]], [20.0], dbm)
  expect spectrum.cropped(2.9, F64.infinity()) == Spectrum(bands[1..], [20.0, 30.0], dbm)
  expect spectrum.cropped(5.0, 6.0).total().is_silent()
  expect spectrum.cropped(3.0, 2.0) fails InvalidNumber { .. }
  expect spectrum.cropped(F64.nan(), 2.0) fails InvalidNumber { .. }
}

test "cropping at a band's rounded edges takes in its neighbor, and at its name doesn't" {
  octaves = Spectrum(Band.series(:octave, 63.0, 250.0), [60.0, 60.0, 80.0], spl)
  by_edges = octaves.cropped(90.0, 180.0)
  expect by_edges.bands == Band.series(:octave, 125.0, 250.0)
  expect "{by_edges.total()}" == "80.04 dB SPL"

  by_name = octaves.cropped(125.0, 125.0)
  expect by_name.bands == [Band.standard(:octave, 125.0)]
  expect "{by_name.total()}" == "60.00 dB SPL"
}

// Lays bands end to end, with edges at whole hertz so that two layouts often share them.
data Slot { hertz: SlotWidth, is_gap: Bool }
type SlotWidth = Int where 1 <= it <= 3
type Layout = List<Slot> where it.size <= 8

fn bands_of(layout: [Slot], scale: F64) -> List<Band> {
  var bands = List<Band>(), low = 0.0
  for slot in layout {
    high = low + F64(slot.hertz) * scale
    if not slot.is_gap { bands.push(Band(low, high)) }
    low = high
  }

  bands
}

fn is_inside(band: Band, wide: Band) -> Bool { wide.low <= band.low and band.high <= wide.high }

test "a merge agrees with a plain search" (
  narrow: Layout,
  wide: Layout,
  numbers: [Thousandths; 8],
) {
  bands = bands_of(narrow, 1.0)
  wider = bands_of(wide, 2.0)
  decibels = numbers[..bands.size].map(n => decibels_of(n))
  spectrum = Spectrum(bands, decibels, levels.dbw)
  gaps = each(levels.Gaps.all)

  all_fit = bands.all(band => wider.any(outer => is_inside(band, outer)))
  all_filled = bands.sum(band => band.high - band.low) == wider.sum(band => band.high - band.low)
  if not all_fit or (gaps is :refused and not all_filled) {
    expect spectrum.merged_into(wider.reversed(), gaps) fails BandProblem(_)
    return
  }

  merged = spectrum.merged_into(wider.reversed(), gaps)
  expect merged.bands == wider
  for (outer, level) in merged.rows() {
    var power = 0.0
    for i, band in bands {
      if is_inside(band, outer) { power += power_of(decibels[i]) }
    }

    expect level.linear().is_near(power, power * 1e-12)
  }

  total = spectrum.total().linear()
  expect merged.total().linear().is_near(total, total * 1e-12)
}

test "a sliver that ends on a standard edge is merged into the band below it, and no other" {
  // Nineteen bins of 1000/19 Hz end a hair under 1000, so cutting the next one there leaves this.
  sliver = Band(19.0 * (1000.0 / 19.0), 1000.0)
  wide = Band.standard(:sixth_octave, 950.0)
  spectrum = Spectrum([Band(wide.low, sliver.low), sliver], [60.0, -100.0], spl)
  expect spectrum.merged(:sixth_octave, each(levels.Gaps.all)).bands == [wide]
}

// Returns the float that's so many floats above a positive one.
fn floats_above(hertz: F64, count: Int) -> F64 { F64.from_bits(u64(Int(hertz.bits()) + count)) }

test "a merge gives just the standard band that holds a band, and refuses one that none holds" (
  width: Width,
  octaves_up: i8,
) {
  wide = Band.standard(width, 1000.0 * F64(2.0).pow(F64(octaves_up)))
  var edges: List<F64> = [0.0, wide.center()]
  for count in -2..=2 {
    edges.extend([floats_above(wide.low, count), floats_above(wide.high, count)])
  }

  nearby = Band.series(width, wide.low / 2.0, wide.high * 2.0)
  for low in edges {
    for high in edges.filter(edge => edge > low) {
      band = Band(low, high)
      spectrum = Spectrum([band], [60.0], spl)
      if nearby.first_where(outer => is_inside(band, outer)) is some(holder) {
        expect spectrum.merged(width, gaps: :silent) == Spectrum([holder], [60.0], spl)
      } else {
        expect spectrum.merged(width, gaps: :silent) fails BandProblem.does_not_fit(band)
      }
    }
  }
}

import levels { AlreadyWeighted, Band, Gain, Incompatible, Level, Spectrum, dba, dbc, spl }
import ./helpers { decibels_of_power }

// The published tables, for the third octaves from 10 Hz to 20 kHz.
const a_table = [
  -70.4, -63.4, -56.7, -50.5, -44.7, -39.4, -34.6, -30.2, -26.2, -22.5, -19.1, -16.1, -13.4, -10.9,
  -8.6, -6.6, -4.8, -3.2, -1.9, -0.8, 0.0, 0.6, 1.0, 1.2, 1.3, 1.2, 1.0, 0.5, -0.1, -1.1, -2.5,
  -4.3, -6.6, -9.3,
]

const c_table = [
  -14.3, -11.2, -8.5, -6.2, -4.4, -3.0, -2.0, -1.3, -0.8, -0.5, -0.3, -0.2, -0.1, 0.0, 0.0, 0.0,
  0.0, 0.0, 0.0, 0.0, 0.0, 0.0, -0.1, -0.2, -0.3, -0.5, -0.8, -1.3, -2.0, -3.0, -4.4, -6.2, -8.5,
  -11.2,
]

fn flat(bands: [Band]) -> Spectrum { Spectrum(bands, List.filled(bands.size, 0.0), spl) }

test "A and C agree with the published tables, which are rounded to a tenth" {
  spectrum = flat(Band.series(:third_octave, 10.0, 20_000.0))
  (weighted, published, reference) =
    each((spectrum.a_weighted(), a_table, dba), (spectrum.c_weighted(), c_table, dbc))

  expect weighted.bands.size == published.size and weighted.reference == reference
  expect weighted.level_at(1000.0) == Level(0.0, reference)
  for i, (_, level) in weighted.rows() {
    expect level.gain_over(Level(published[i], reference)).abs() <= 0.05
  }
}

// The responses of IEC 61672-1, annex E, as powers. The poles are worked out as it says, so they
// share no constant with the code.
fn c_power(hertz: F64) -> F64 {
  low = F64(10.0).pow(1.5)
  high = F64(10.0).pow(3.9)
  d = F64(0.5).sqrt()
  c = (low * high).powi(2)
  b = (1e6 + c / 1e6 - d * (low.powi(2) + high.powi(2))) / (1.0 - d)
  root = (b * b - 4.0 * c).sqrt()
  square = hertz.powi(2)
  (square / ((square + (-b - root) / 2.0) * (square + (-b + root) / 2.0))).powi(2)
}

fn a_power(hertz: F64) -> F64 {
  middle = F64(10.0).pow(2.45)
  second = (3.0 - F64(5.0).sqrt()) / 2.0 * middle
  third = (3.0 + F64(5.0).sqrt()) / 2.0 * middle
  square = hertz.powi(2)
  c_power(hertz) * square.powi(2) / ((square + second.powi(2)) * (square + third.powi(2)))
}

test "A and C are the standard's formulas at each band's center, to the nearest hundredth" {
  own = List.filled_by(200, i => Band(F64(i) * 100.0, F64(i + 1) * 100.0))
  is_standard = each(true, false)
  spectrum = flat(if is_standard { Band.series(:twenty_fourth_octave, 1.0, 1e5) } else { own })
  a_rows = spectrum.a_weighted().rows()
  for i, (band, c_level) in spectrum.c_weighted().rows() {
    hertz = if is_standard { (band.low * band.high).sqrt() } else { (band.low + band.high) / 2.0 }
    a_level = a_rows[i].1
    expect a_level.decibels().is_near(decibels_of_power(a_power(hertz) / a_power(1e3)), 0.005_001)
    expect c_level.decibels().is_near(decibels_of_power(c_power(hertz) / c_power(1e3)), 0.005_001)
  }
}

test "a weighted total combines only with levels of the same weighting" {
  total = flat([Band.standard(:octave, 1000.0)]).a_weighted().total()
  expect "{total.plus_independent(Level(0.0, dba))}" == "3.01 dB SPL, A-weighted"
  expect total.plus_independent(Level(0.0, each(spl, dbc))) fails Incompatible { .. }
}

test "a spectrum isn't weighted twice" {
  weighted = flat([Band(1.0, 2.0)]).a_weighted()
  expect weighted.a_weighted() fails AlreadyWeighted { weighting: "A" }
  expect weighted.c_weighted() fails AlreadyWeighted { weighting: "A" }
  expect weighted.weighted("mine", _ => 0) fails AlreadyWeighted { weighting: "A" }
}

test "nor after anything else has been done to it" {
  weighted = flat(Band.series(:third_octave, 800.0, 1250.0)).a_weighted()
  changed = each(
    weighted.apply(1),
    weighted.filtered(_ => 1),
    weighted.cropped(900.0, 1100.0),
    weighted.merged(:octave),
    weighted.plus_independent(weighted),
    weighted.minus_background(weighted),
    Spectrum.from_levels(weighted.rows(), dba),
  )

  expect changed.a_weighted() fails AlreadyWeighted { weighting: "A" }
  expect changed.relative_to(spl) fails Incompatible { .. }
  expect Spectrum.from_levels(changed.rows(), spl) fails Incompatible { .. }
}

fn shelf(band: Band) -> Gain {
  if band.low < 2.0 { -6 } else { 0.5 }
}

test "a caller's weighting is recorded, and a filter isn't" {
  bands = [Band(1.0, 2.0), Band(2.0, 3.0)]
  expect flat(bands).weighted("shelf", shelf) == Spectrum(bands, [-6.0, 0.5], spl.weighted("shelf"))
  expect flat(bands).filtered(shelf) == Spectrum(bands, [-6.0, 0.5], spl)
}

data NotInTable {}

test "a caller's own failure passes through" {
  gains = Map<Int, Gain>()
  expect flat([Band(1.0, 2.0)])
    .filtered(_ => gains.get(1) else fail NotInTable {}) fails NotInTable {}
}

test "a band from 0 Hz, or at an extreme frequency, can be weighted" {
  weighted = flat([Band(0.0, 20.0), Band(1e300, F64.max_value())]).a_weighted()
  expect weighted.level_at(0.0) == Level(-70.43, dba)
  expect weighted.total() == Level(-70.43, dba)
}

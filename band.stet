import ./numbers { InvalidNumber, OutOfRange, check_positive, power_of_ten }

// The widths of the standard base-ten bands of IEC 61260. A step is a twenty-fourth of an octave.
pub table Width        | steps: Int | title: Str {
  octave               | 24         | "octave"
  third_octave         | 8          | "1/3 octave"
  sixth_octave         | 4          | "1/6 octave"
  twelfth_octave       | 2          | "1/12 octave"
  twenty_fourth_octave | 1          | "1/24 octave"
}

// A range of frequencies, in hertz.
pub type Band {
  pub readonly low: F64,
  pub readonly high: F64,
  // This is none unless the band is a standard one.
  pub readonly width: Width?,
} where 0.0 <= low < high

Band is Equal

Band is Shown {
  fn text(self) -> Text {
    if @width is some(width) { "{@nominal()} Hz {width.title}" } else { "{@low} to {@high} Hz" }
  }
}

// Makes a band of your own, such as a radio channel. Edges are compared exactly, so give two bands
// that touch the very same number.
pub fn Band.new(low: F64, high: F64) -> Band fails InvalidNumber {
  if not (low.is_finite() and low >= 0.0) { fail InvalidNumber { what: "lower edge", value: low } }
  if not (high.is_finite() and high > low) {
    fail InvalidNumber { what: "upper edge", value: high }
  }

  Band { low, high, width: none }
}

// Returns the standard band that holds a frequency. An edge belongs to the band above it.
pub fn Band.standard(width: Width, hertz: F64) -> Band fails InvalidNumber | OutOfRange {
  claim if succeeds { result.width == width }

  numbered(width, number_at(width, hertz))
}

// Returns the standard bands from the one that holds `from` to the one that holds `to`.
pub fn Band.series(width: Width, from: F64, to: F64) -> List<Band>
    fails InvalidNumber | OutOfRange {
  first = number_at(width, from)
  last = number_at(width, to)
  if to < from { fail InvalidNumber { what: "end for the range", value: to } }
  var bands = List<Band>()
  for number in first..=last { bands.push(numbered(width, number)) }
  bands
}

// Returns the geometric middle of a standard band, and the plain middle of any other, as for a
// channel or the bin of a Fourier transform.
pub fn Band.center(self) -> F64 {
  // Looking up a band by its center finds that band, and not the one above.
  claim if @width is none { @low <= result < @high }

  middle = if @width is none { @low + (@high - @low) / 2.0 } else { @low.sqrt() * @high.sqrt() }

  // In a band that's one float wide, the middle can round up to the edge, which isn't in the band.
  if middle < @high { middle } else { @low }
}

// The digits of the names of a decade's third octaves.
const preferred_digits = [100, 125, 160, 200, 250, 315, 400, 500, 630, 800]

// Returns the frequency that the band is known by, such as 31.5 for the one at 31.62.
pub fn Band.nominal(self) -> F64 {
  width = @width else return @center()
  decades = @center().log10()
  if width is :octave | :third_octave {
    tenths = nearest_int(decades * 10.0)
    F64.from_decimal(preferred_digits[tenths.floor_mod(10)], tenths.floor_div(10) - 2)
  } else {
    exponent = decades.floor() - 2.0
    F64.from_decimal(nearest_int(F64(10.0).pow(decades - exponent)), nearest_int(exponent))
  }
}

pub fn Band.contains(self, other: Band) -> Bool { @low <= other.low and other.high <= @high }

// The bands of each width are numbered from the one that starts where the 1 kHz octave does.
fn numbered(width: Width, number: i32) -> Band fails OutOfRange {
  low = edge(width, number)
  high = edge(width, Int(number) + 1)
  if not (0.0 <= low < high) { fail OutOfRange {} }
  Band { low, high, width }
}

// A decade has 80 steps, and band 0 starts this many above 1 Hz.
const steps_to_band_zero = 228.0

// Every width counts in the same steps, so an edge that two bands share is the very same float.
fn edge(width: Width, number: Int) -> F64 fails OutOfRange {
  power_of_ten((F64(number) * F64(width.steps) + steps_to_band_zero) / 80.0)
}

fn number_at(width: Width, hertz: F64) -> i32 fails InvalidNumber | OutOfRange {
  check_positive("frequency", hertz)

  // The logarithm only finds the nearest edge. Comparing with that edge settles the side exactly.
  nearest = nearest_int((hertz.log10() * 80.0 - steps_to_band_zero) / F64(width.steps))
  if hertz < edge(width, nearest) { nearest - 1 } else { nearest }
}

// Everything that's rounded here comes from the logarithm of a positive float, or has three digits.
fn nearest_int(value: F64) -> i32 {
  // Floats reach about 324 decades from 1, and each decade has 80 steps.
  claim result.abs() <= 30_000

  i32(value.round().to_int(-30_000, 30_000) else panic("floats span under 30,000 steps from 1 Hz"))
}

// Why some bands can't be used together.
pub type BandProblem =
  | overlap(Band, Band)
  | wrong_count(bands: Int, levels: Int)
  // This band isn't inside any one of those that it was to be merged into.
  | does_not_fit(Band)
  // Part of this wider band has no level.
  | incomplete(Band)
  // Two spectra don't have the same bands.
  | different_bands

BandProblem is Shown {
  fn text(self) -> Text {
    match self {
      :overlap(lower, upper) => "the bands {lower} and {upper} overlap"
      :wrong_count(bands, levels) => "there are {bands} bands but {levels} levels"
      :does_not_fit(band) => "the band {band} isn't inside any one of the wider bands"
      :incomplete(band) => "part of the band {band} has no level"
      :different_bands => "the two spectra don't have the same bands"
    }
  }
}

// Whether the bands go from low to high, and no frequency is in two of them.
internal spec fn are_apart(bands: [Band]) -> Bool {
  every i in 1..bands.size { bands[i - 1].high <= bands[i].low }
}

// The bands have to be sorted by their lower edges.
internal fn check_apart(bands: [Band]) fails BandProblem {
  claim succeeds == are_apart(bands)
  claim if fails { fails BandProblem.overlap(_, _) }

  for i in 1..bands.size {
    if bands[i - 1].high > bands[i].low { fail BandProblem.overlap(bands[i - 1], bands[i]) }
  }
}

// Whether every frequency in the wide band is in one of the parts.
internal spec fn has_no_gap(wide: Band, parts: [Band]) -> Bool {
  every hertz: F64 {
    if wide.low <= hertz < wide.high { parts.any(part => part.low <= hertz < part.high) }
  }
}

// Whether the parts, in order, run from one edge of this band to the other with no gap.
internal fn Band.is_filled_by(self, parts: [Band]) -> Bool {
  claim if result { has_no_gap(self, parts) }
  claim if are_apart(parts) and parts.all(part => @contains(part)) and has_no_gap(self, parts) {
    result
  }

  var reached = @low
  spec are_tidy = are_apart(parts) and parts.all(part => @contains(part))
  for at, part in parts {
    invariant every hertz: F64 {
      if @low <= hertz < reached { parts[..at].any(done => done.low <= hertz < done.high) }
    }

    invariant reached == if at == 0 { @low } else { parts[at - 1].high }

    // Where the parts don't meet, `reached` is a frequency that none of them holds.
    prove if are_tidy and part.low != reached {
      @low <= reached < @high and not parts.any(other => other.low <= reached < other.high)
    }

    if part.low != reached { return false }
    reached = part.high
  }

  prove if are_tidy and reached != @high {
    @low <= reached < @high and not parts.any(other => other.low <= reached < other.high)
  }

  reached == @high
}

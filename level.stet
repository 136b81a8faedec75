import ./average { NothingToAverage, is_among, power_mean }
import ./background { Margin, default_margin, subtract }
import ./decibels { Decibels }
import ./gain { Gain }
import ./magnitude { Magnitude, power_sum }
import ./numbers { InvalidNumber, OutOfRange, check_positive, power_of_ten }
import ./phase
import ./reference { Incompatible, Reference }

// An absolute level, which is silence, a known number of decibels or an upper bound. A bound has a
// lower end too, which may be silence.
// `==` compares how two levels are written, so 30 dBm isn't equal to 0 dBW.
pub type Level { pub readonly reference: Reference, internal magnitude: Magnitude }

Level is Equal

// A level's number, in decibels from its reference.
pub type Reading = silence | known(F64) | at_most(F64)

// Why a level has no number to give.
pub type NoNumber = silence | upper_bound

NoNumber is Shown {
  fn text(self) -> Text {
    match self {
      :silence => "silence has no finite number of decibels"
      :upper_bound => "only bounds on the level are known"
    }
  }
}

// A bound's ends are rounded outward, so that what's printed still holds, to a billionth of a
// decibel.
Level is Shown {
  fn text(self) -> Text {
    match @magnitude {
      :silence => "silence"
      :known(decibels) => "{decibels.whole} {@reference}"
      :bound(none, upper) => "at most {upper.rounded_up()} {@reference}"
      :bound(some(lower), upper) => "{lower.rounded_down()} to {upper.rounded_up()} {@reference}"
    }
  }
}

// Makes a known level, as in `Level(60.0, spl)`. Minus infinity is silence.
pub fn Level.new(decibels: F64, take reference: Reference) -> Level
    fails InvalidNumber | OutOfRange {
  if decibels == -F64.infinity() { return Level.silence(reference) }
  if not decibels.is_finite() { fail InvalidNumber { what: "level", value: decibels } }
  Level { reference, magnitude: :known(Decibels(decibels)) }
}

pub fn Level.silence(take reference: Reference) -> Level {
  Level { reference, magnitude: :silence }
}

// Makes an upper bound, such as for a reading that's below a meter's range. Its lower end is
// silence.
pub fn Level.at_most(decibels: F64, take reference: Reference) -> Level
    fails InvalidNumber | OutOfRange {
  claim if succeeds {
    if decibels == -F64.infinity() { result.is_silent() } else { result.is_upper_bound() }
  }

  claim if succeeds { result.lower_end() == -F64.infinity() }

  level = Level(decibels, reference)
  Level { ..level, magnitude: level.magnitude.without_lower_end() }
}

// Makes a bound from its two ends, such as those that `lower_end` and `reading` gave. It's a bound
// even if they're equal. Minus infinity is silence.
pub fn Level.between(lower: F64, upper: F64, take reference: Reference) -> Level
    fails InvalidNumber | OutOfRange {
  claim succeeds
    == (lower <= upper
      and Level(lower, old reference) succeeds
      and Level(upper, old reference) succeeds)
  claim if succeeds {
    if upper == -F64.infinity() { result.is_silent() } else { result.is_upper_bound() }
  }

  claim if succeeds {
    identical(result.reference, old reference)
      and identical(result.magnitude.lower_end(), Level(lower, old reference).magnitude.lower_end())
      and identical(result.magnitude.upper_end(), Level(upper, old reference).magnitude.upper_end())
  }

  lowest = Level(lower, reference).magnitude
  highest = Level(upper, reference).magnitude
  if lower > upper {
    fail InvalidNumber { what: "lower end for a bound up to {upper}", value: lower }
  }

  top = highest.upper_end() else return Level.silence(reference)
  Level { reference, magnitude: :bound(lowest.lower_end(), top) }
}

// Makes a level from a power or an RMS amplitude, in the reference's unit. Zero is silence.
pub fn Level.from_linear(value: F64, take reference: Reference) -> Level
    fails InvalidNumber | OutOfRange {
  if value == 0.0 { return Level.silence(reference) }
  check_positive(reference.quantity.name, value)
  decades = value.log10() - reference.size.log10()
  Level(decades * reference.quantity.decibels_per_decade, reference)
}

internal fn Level.from_magnitude(magnitude: Magnitude, take reference: Reference) -> Level {
  Level { reference, magnitude }
}

pub fn Level.is_silent(self) -> Bool { @magnitude is :silence }

pub fn Level.is_upper_bound(self) -> Bool { @magnitude is :bound(_, _) }

// This is the only way to get a bound's upper end, so a caller can't overlook that it's one.
pub fn Level.reading(self) -> Reading {
  claim (result is :at_most(_)) == @is_upper_bound() and (result is :silence) == @is_silent()

  match @magnitude {
    :silence => :silence
    :known(decibels) => :known(decibels.value())
    :bound(_, upper) => :at_most(upper.value())
  }
}

// Returns the least that the level can be, in decibels from its reference. That's a known level's
// own number, and minus infinity for silence.
pub fn Level.lower_end(self) -> F64 {
  claim match @reading() {
    :silence => result == -F64.infinity()
    :known(decibels) => result == decibels
    :at_most(upper) => result <= upper
  }

  match @magnitude {
    :silence | :bound(none, _) => -F64.infinity()
    :known(decibels) => decibels.value()
    // The ends are rounded separately, so two that nearly meet could come out the wrong way round.
    :bound(some(lower), upper) => min(lower.value(), upper.value())
  }
}

// Returns the level in decibels from its reference. Silence is minus infinity.
pub fn Level.decibels(self) -> F64 fails NoNumber {
  claim fails == @is_upper_bound()

  match @reading() {
    :silence => -F64.infinity()
    :known(decibels) => decibels
    :at_most(_) => fail NoNumber.upper_bound
  }
}

// Returns the power or the RMS amplitude, in the reference's unit. Silence is zero.
pub fn Level.linear(self) -> F64 fails NoNumber | OutOfRange {
  claim if @is_upper_bound() { fails NoNumber }

  if @is_silent() { return 0.0 }
  power_of_ten(@decibels() / @reference.quantity.decibels_per_decade + @reference.size.log10())
}

// Returns the level after a gain or a loss. The opposite gain gives back exactly this level.
pub fn Level.apply(self, gain: Gain) -> Level fails OutOfRange {
  // Each end moves by just the gain's hundredths, unless that takes one beyond 10^13 dB.
  claim succeeds
    == (has_room(@magnitude.lower_end(), gain) and has_room(@magnitude.upper_end(), gain))
  claim if succeeds {
    is_moved(@magnitude.lower_end(), gain, result.magnitude.lower_end())
      and is_moved(@magnitude.upper_end(), gain, result.magnitude.upper_end())
  }

  claim if succeeds {
    identical(result.reference, @reference)
      and result.is_silent() == @is_silent()
      and result.is_upper_bound() == @is_upper_bound()
  }

  Level { reference: @reference, magnitude: @magnitude.apply(gain) }
}

// Whether an end stays within 10^13 dB, which is 10^15 hundredths. The limit is written out, so
// that a slip in the range of `Whole` can't change the claim too.
spec fn has_room(end: Decibels?, gain: Gain) -> Bool {
  decibels = end else return true
  (decibels.whole.units + gain.units).abs() <= 1_000_000_000_000_000
}

spec fn is_moved(end: Decibels?, gain: Gain, moved: Decibels?) -> Bool {
  before = end else return moved is none
  moved is some(after)
    and after.whole.units == before.whole.units + gain.units
    and identical(after.rest, before.rest)
}

// Returns the same physical level in another reference, so 30 dBm becomes 0 dBW.
pub fn Level.relative_to(self, take reference: Reference) -> Level fails Incompatible | OutOfRange {
  claim (fails Incompatible) == not @reference.is_compatible(old reference)
  claim if succeeds {
    identical(result.reference, old reference)
      and result.is_silent() == @is_silent()
      and result.is_upper_bound() == @is_upper_bound()
  }

  claim if @reference.is_compatible(old reference) and @reference.size == (old reference).size {
    succeeds and identical(result.magnitude, @magnitude)
  }

  Level { magnitude: @magnitude_in(reference), reference }
}

// Converts an amplitude to the power that it delivers into a real impedance, or back, so 0 dBm
// across 50 ohms is 106.99 dBµV. The units have to be V or A with W, or else V/m, A/m, Pa or m/s
// with W/m².
pub fn Level.across_impedance(self, impedance: F64, take reference: Reference) -> Level
    fails Incompatible | InvalidNumber | OutOfRange {
  claim if succeeds {
    identical(result.reference, old reference)
      and result.reference.quantity != @reference.quantity
      and result.reference.weighting == @reference.weighting
      and result.is_silent() == @is_silent()
      and result.is_upper_bound() == @is_upper_bound()
  }

  Level { magnitude: @magnitude.shifted(@reference.offset_across(impedance, reference)), reference }
}

// Whatever uses two levels together gets the second from here, which is what checks its reference.
internal fn Level.magnitude_in(self, reference: Reference) -> Magnitude
    fails Incompatible | OutOfRange {
  claim if @reference.is_compatible(reference) and @reference.size == reference.size {
    succeeds and identical(result, @magnitude)
  }

  @magnitude.shifted(@reference.offset_to(reference))
}

// Returns the nearest gain that takes the other level to this one, such as a signal-to-noise ratio.
pub fn Level.gain_over(self, other: Level) -> Gain fails Incompatible | NoNumber | OutOfRange {
  claim (fails Incompatible) == not @reference.is_compatible(other.reference)
  claim if @is_upper_bound() or other.is_upper_bound() { fails }

  match (@magnitude, other.magnitude_in(@reference)) {
    (:known(to), :known(from)) => to.gain_over(from)
    (:silence, _) | (_, :silence) => fail NoNumber.silence
    (:bound(_, _), _) | (_, :bound(_, _)) => fail NoNumber.upper_bound
  }
}

// Whether this level is higher than another, such as a limit, by more than a billionth of a
// decibel. It fails if that depends on where a bound lies between its ends.
pub fn Level.is_above(self, other: Level) -> Bool fails Incompatible | NoNumber | OutOfRange {
  claim (fails Incompatible) == not @reference.is_compatible(other.reference)
  claim if fails OutOfRange(_) { not (other.relative_to(@reference) succeeds) }

  @magnitude.is_above(other.magnitude_in(@reference)) else fail NoNumber.upper_bound
}

// Combines unrelated sources, whose powers add, so two at 60 dB make 63.01. That's so whether the
// reference measures power or amplitude. No sources at all make silence.
pub fn Level.independent_sum(sources: [Level], take reference: Reference) -> Level
    fails Incompatible | OutOfRange {
  spec are_compatible = sources.all(source => source.reference.is_compatible(old reference))

  claim if not are_compatible { fails }
  claim if fails Incompatible(_) { not are_compatible }
  claim if succeeds {
    identical(result.reference, old reference)
      and result.is_silent() == sources.all(source => source.is_silent())
      and result.is_upper_bound() == sources.any(source => source.is_upper_bound())
  }

  // No bound, however wide, takes away the lower end that another source gives the sum.
  claim if succeeds {
    (result.magnitude.lower_end() is none)
      == sources.all(source => source.magnitude.lower_end() is none)
  }

  Level { magnitude: power_sum(sources.map(source => source.magnitude_in(reference))), reference }
}

// Combines this source with an unrelated one. The result has this level's reference.
pub fn Level.plus_independent(self, other: Level) -> Level fails Incompatible | OutOfRange {
  claim (fails Incompatible) == not @reference.is_compatible(other.reference)
  claim if succeeds {
    identical(result.reference, @reference)
      and result.is_silent() == (@is_silent() and other.is_silent())
      and result.is_upper_bound() == (@is_upper_bound() or other.is_upper_bound())
  }

  claim if succeeds {
    identical(result, Level.independent_sum([self, other], @reference))
  }

  Level {
    reference: @reference,
    magnitude: power_sum([@magnitude, other.magnitude_in(@reference)]),
  }
}

// Averages levels by power, such as readings at several positions, so 60 and 70 dB make 67.40. The
// result has the first one's reference.
pub fn Level.mean(levels: [Level]) -> Level fails Incompatible | NothingToAverage | OutOfRange {
  spec are_compatible = levels.all(level => level.reference.is_compatible(levels[0].reference))

  claim (fails NothingToAverage) == levels.is_empty()
  claim if not are_compatible { fails }
  claim if fails Incompatible(_) { not are_compatible }
  claim if succeeds {
    identical(result.reference, levels[0].reference)
      and result.is_silent() == levels.all(level => level.is_silent())
      and result.is_upper_bound() == levels.any(level => level.is_upper_bound())
  }

  claim if succeeds {
    is_among(result.magnitude, levels.map(level => level.magnitude_in(levels[0].reference)))
  }

  first = levels.first() else fail NothingToAverage {}
  parts = levels.map(level => level.magnitude_in(first.reference))
  Level { reference: first.reference, magnitude: power_mean(parts) }
}

// A source at a known phase. The sources in one sum have to be at the same frequency.
pub data Phasor { level: Level, degrees: F64 }

// Combines sources whose amplitudes add, so two at 60 dB make 66.02 in phase and silence in
// opposite phase. If the reference measures power, an amplitude is the square root of a power.
pub fn Level.coherent_sum(sources: [Phasor], take reference: Reference) -> Level
    fails Incompatible | InvalidNumber | OutOfRange {
  spec are_compatible = sources.all(source => source.level.reference.is_compatible(old reference))

  claim if not are_compatible { fails }
  claim if fails Incompatible(_) { not are_compatible }
  claim if succeeds {
    identical(result.reference, old reference)
      and result.is_upper_bound() == sources.any(source => source.level.is_upper_bound())
  }

  parts = sources.map(source => source.level.part_in(reference, source.degrees))
  Level { reference, magnitude: phase.amplitude_sum(parts) }
}

// Combines this source with one that's some degrees ahead of it or behind it. The result has this
// level's reference.
pub fn Level.plus_coherent(self, other: Level, degrees: F64) -> Level
    fails Incompatible | InvalidNumber | OutOfRange {
  claim (fails Incompatible) == not @reference.is_compatible(other.reference)
  claim if succeeds {
    result.is_upper_bound() == (@is_upper_bound() or other.is_upper_bound())
  }

  spec pair = [Phasor { level: self, degrees: 0.0 }, Phasor { level: other, degrees }]
  claim if succeeds and Level.coherent_sum(pair, @reference) returns sum { identical(result, sum) }

  parts = [phase.Part { magnitude: @magnitude, degrees: 0.0 }, other.part_in(@reference, degrees)]
  Level { reference: @reference, magnitude: phase.amplitude_sum(parts) }
}

fn Level.part_in(self, reference: Reference, degrees: F64) -> phase.Part
    fails Incompatible | InvalidNumber | OutOfRange {
  magnitude = @magnitude_in(reference)
  if not degrees.is_finite() { fail InvalidNumber { what: "phase", value: degrees } }
  phase.Part { magnitude, degrees }
}

// Returns the level of a source alone, given this total and the independent background in it. If
// the total isn't at least `margin` above the background, or either is only a bound, the result is
// a bound up to the total's upper end. Its lower end is silence, unless the total's lower end is at
// least `margin` above the background's upper end.
pub fn Level.minus_background(self, background: Level, margin: Margin = default_margin) -> Level
    fails Incompatible | OutOfRange {
  claim (fails Incompatible) == not @reference.is_compatible(background.reference)
  claim if succeeds {
    identical(result.reference, @reference) and result.is_silent() == @is_silent()
  }

  claim if succeeds and background.is_silent() { identical(result, self) }
  claim if background.is_silent() and @reference.is_compatible(background.reference) { succeeds }
  claim if succeeds and not @is_silent() and (@is_upper_bound() or background.is_upper_bound()) {
    result.is_upper_bound()
  }

  Level {
    reference: @reference,
    magnitude: subtract(@magnitude, background.magnitude_in(@reference), margin),
  }
}

# levels
This is a Stet package for calculating with decibels, in programs about sound, radio or vibration. Decibels are easy to get wrong as plain numbers. For example, two unrelated fans of 60 dB each make 63 dB together, and not 120. The package keeps each level with the thing that it's measured against, does the right kind of addition, and refuses to mix levels that don't belong together. It works on single levels, on levels by frequency band and on levels over time.

## Getting started
Add the package to your program with `stet add PATH/TO/THIS/FOLDER acoustics/levels`. This program adds two sources, applies a loss and removes background noise. The comments show what it prints.

```stet
import acoustics/levels { Level, spl }

fn main() {
  fan = Level(60.0, spl)
  both = fan.plus_independent(fan)
  Console.print("{both}")  // 63.01 dB SPL

  // A wall takes off 20.5 dB.
  Console.print("{both.apply(-20.5)}")  // 42.51 dB SPL

  // A meter reads 70 dB with a machine on, and 60 dB with it off.
  measured = Level(70.0, spl)
  machine = measured.minus_background(Level(60.0, spl))
  Console.print("{machine}")  // 69.54 dB SPL
  Console.print("{machine.is_above(Level(65.0, spl))}")  // true

  // With a background of 69 dB, only an upper bound on the machine can be known.
  Console.print("{measured.minus_background(Level(69.0, spl))}")  // at most 70.00 dB SPL
}
```

demo/main.stet is a longer tour. Before you rely on a result, read [Mistakes to avoid](#mistakes-to-avoid).

## Levels, gains and references
A `Reference` says what 0 dB stands for, and whether that's a power or an amplitude. You can declare your own, as in `Reference(:amplitude, 1e-6, "Pa")`, or use `spl`, `dba`, `dbc`, `sound_power`, `sound_intensity`, `dbw`, `dbm`, `dbv`, `dbu`, `db_microvolt`, `acceleration` or `velocity`. Two references are compatible if they have the same quantity, unit and weighting. Levels in compatible references are converted for you, and the result is in the first one's reference unless you name another.

A `Gain` is a change of level in whole hundredths of a decibel, such as `-3.25`. You can add and subtract gains, and multiply one by a whole number. `Gain.nearest`, `from_power_ratio` and `from_amplitude_ratio` round a number to a gain, and `power_ratio` and `amplitude_ratio` go back.

A `Level` is a known number of decibels, silence or a bound. A bound says that the level lies between two ends, and prints as "59.54 to 60.00 dB SPL", or as "at most 60.00 dB SPL" if its lower end is silence. Levels have no `+`, so you have to say which kind of addition you mean.

| To | Call |
|-|-|
| Make one | `Level(decibels, reference)`, `Level.from_linear`, `Level.silence` |
| Make a bound | `Level.at_most(upper, reference)`, `Level.between(lower, upper, reference)` |
| Read it | `decibels()` or `linear()`, which fail for a bound. `reading()` gives a bound's upper end and `lower_end()` its lower, so you can save those and pass them to `Level.between` later |
| Apply a gain | `apply(gain)` |
| Add unrelated sources | `plus_independent(other)`, `Level.independent_sum(levels, reference)` |
| Add sources at known phases | `plus_coherent(other, degrees)`, `Level.coherent_sum(phasors, reference)` |
| Remove background noise | `minus_background(background, margin: 3)`. If the total is less than the margin above the background, you get the total as an upper bound |
| Average several by power | `Level.mean(levels)` |
| Change the reference | `relative_to(reference)`, or between power and amplitude `across_impedance(ohms, reference)` |
| Compare | `gain_over(other)`, or `is_above(other)`, which takes levels within a billionth of a decibel to be equal. It fails if the answer depends on where a bound lies between its ends |

A call that can't give a true answer fails, with one of the failures that levels.stet lists. NOTES.md has the finer rules.

## Levels by frequency
A `Spectrum` has a level for each `Band`. `Band.standard` and `Band.series` give the standard bands, from octaves down to 1/24 octaves, and `Band(low, high)` makes one of your own.

```stet
import acoustics/levels { Band, Spectrum, spl }

fn main() {
  thirds = Spectrum(Band.series(:third_octave, 400.0, 630.0), [64.0, 62.5, 61.0], spl)
  Console.print("{thirds.total()}")  // 67.44 dB SPL
  Console.print("{thirds.a_weighted().total()}")  // 63.96 dB SPL, A-weighted
}
```

| To | Call |
|-|-|
| Make one | `Spectrum(bands, decibels, reference)`, `Spectrum.from_levels(rows, reference)` |
| Read it | `total()`, `rows()`, `level_at(hertz)`, `cropped(from, to)` |
| Weight it | `a_weighted()`, `c_weighted()`, `weighted(name, band => gain)` |
| Pass it through a wall or a filter | `filtered(band => gain)` |
| Merge it into wider bands | `merged(:octave)`, `merged_into(bands)`. If part of a wider band has no level, these fail unless you pass `gaps: :silent` |
| Work a band at a time | `apply`, `relative_to`, `plus_independent`, `minus_background`, `Spectrum.mean(spectra)` |

## Levels over time
A `LevelLog` has a steady level for each `Interval`, which runs from its start until just before its end. Times are whole milliseconds, from 0 to 10^13, after a midnight that you pick.

```stet
import acoustics/levels { Interval, Level, LevelLog, dba }

const hour = 3_600_000

fn main() {
  // The meter was off from 12:00 to 13:00. Hour 31 is 07:00 on the second day.
  entries = [
    (Interval(7 * hour, 12 * hour), Level(62.0, dba)),
    (Interval(13 * hour, 19 * hour), Level(58.0, dba)),
    (Interval(19 * hour, 23 * hour), Level(55.0, dba)),
    (Interval(23 * hour, 31 * hour), Level(48.0, dba)),
  ]

  site = LevelLog(entries, dba)
  Console.print("{site.equivalent(Interval(18 * hour, 20 * hour))}")  // 56.75 dB SPL, A-weighted

  _ = site.day_evening_night() catch e {
    Console.print("{e}")  // the log has no entry from 43200000 to 46800000 ms
  }

  Console.print("{site.day_evening_night(gaps: :skipped)}")  // 59.59 dB SPL, A-weighted
}
```

| To | Call |
|-|-|
| Make one | `LevelLog(entries, reference)`, in any order but with no overlaps, or `LevelLog.from_durations(entries, reference)` |
| Read it | `entries()`, in order of time |
| Add an unrelated source's log | `plus_independent(other)` |
| Remove a log of background noise | `minus_background(background, margin: 3)` |
| Get the mean by power over time | `equivalent()` |
| Spread the same energy over 8 hours | `exposure()`, or over another time `exposure(duration: milliseconds)` |
| Get the day-evening-night level | `day_evening_night()`, or with your own periods `day_evening_night(periods: [Period(7, 22), Period(22, 7, 10)])` |
| Find the level exceeded for some of the time | `exceeded_for(percent)`, the lowest level such that at most that percent of the time is higher. Nothing is interpolated |

The last four calls take a `window`, which by default runs from the log's first start to its last end. An entry counts for just its part inside. Time in the window that has no entry is refused, unless you pass `gaps: :skipped` to leave it out, or `gaps: :silent` to count it as silence.

The day-evening-night level is a mean over 24 hours, in which the day runs from 07:00, the evening from 19:00 with a penalty of 5 dB, and the night from 23:00 with 10 dB. A window that's shorter than a day is refused unless you skip gaps.

Two logs are added or subtracted a moment at a time. Time that only one of them has is refused, unless you pass `gaps: :skipped` to leave it out of the result, or `gaps: :silent` to take the other log for silence then. In `minus_background`, only the background is taken for silence.

## Mistakes to avoid
Most of these give you a wrong number with no error.

### With levels
- **Chaining `plus_coherent` loses the phase.** Three sources of 60 dB at 0°, 120° and 240° cancel, but adding them one at a time gives 60 dB. Use `Level.coherent_sum` for three sources or more.
- **Units are compared by their spelling alone.** "mW" doesn't combine with "W", so write a milliwatt as `0.001, "W"`. Sound power does combine with dBm, since both are in watts, so give a reference its own unit if it has to stay apart.
- **`==` compares how levels are written,** so 30 dBm isn't equal to 0 dBW. Compare them with `is_above` or `gain_over`.
- **Rounding can decide a comparison** in extreme cases, such as sources that cancel to about 90 dB below themselves. There, use `gain_over`, which rounds to a hundredth of a decibel.
- **A margin that isn't above 0 panics,** and so does adding or multiplying gains beyond about 9 × 10^16 dB. Check numbers that come from outside first, with `Margin.of` for a margin.

### With spectra
- **A total doesn't notice missing bands,** and `merged` leaves out a wider band that has no levels at all. Check that your bands span the range that you need.
- **A band gets the weighting of its center,** however wide it is, so weight before you merge. Thirds of 80, 60 and 60 dB from 25 to 40 Hz make 35.85 dB(A) if they're weighted first, and 40.65 if they're merged first.
- **A band of your own is weighted at its plain middle,** so `Band(22.4, 45.0)` comes out 1.4 dB(A) above the standard 31.5 Hz octave. For octaves and their fractions, use `Band.standard` or `Band.series`.
- **Cropping keeps whole bands.** `cropped(90.0, 180.0)` keeps the 125 Hz octave and also the 250 Hz one, which starts at 177.8 Hz. Crop by the bands' names, as in `cropped(125.0, 125.0)`, and not by their rounded edges.
- **A band's level is for the whole band, and isn't a density.** If you have a level per hertz, first add 10 log10 of the band's width in hertz.

### With logs
- **The default window can't tell that a meter started late or stopped early.** Pass the window that should have been measured, so that the missing time is refused.
- **Skipping gaps can cut the ends off a combined log, leaving no gap to refuse.** An hour at 60 dB and three at 90 average 88.75, but after adding a log of 50 for just the first hour, they average 60.41. Make both logs cover the same time, or pass the full window when you ask for a level.
- **With `gaps: :silent`, a sum takes either log for silence,** even one whose meter was only off. If just your source is off at times, give it entries of `Level.silence` instead.
- **An exposure is the same with gaps skipped or silent, so it may be understated.** Fill each gap with an entry, which can be an estimate, or `Level.at_most` of the most that it could have been.
- **Durations start at midnight,** which matters to a day-evening-night level. In `from_durations`, 12 hours at 60 dB, 4 at 55 and 8 at 50 give 65.16, but laid from 07:00 they give 60.00. Make such a log from intervals.
- **Two logs are taken to count from the same midnight,** which can't be checked. Shift one's times to match before you combine them.
- **Clock changes aren't known.** Every day has 24 hours, so after the clocks change, the periods are an hour off the local time. Start a new log at the change, with its times counted by the new clock.
- **Adding thousands of logs in a loop takes minutes,** since each call goes through the whole sum so far. Add them in pairs, and then add those sums in pairs.

## What's proved and what's only tested
Stet's prover shows that these rules hold for every input, whenever the call succeeds. `stet prove --list-claims` gives their exact terms, and the smaller rules that are proved too.
- Gains add and cancel exactly, and the opposite gain gives back the very same level.
- Levels, spectra or logs with incompatible references are never added, subtracted or averaged, and such levels are never compared.
- A bound is still a bound after a gain, a new reference, a sum or a mean of levels, and so is the total of a spectrum that has one. `decibels()` and `linear()` never read one.
- If a known total falls short of the margin above a known background, by more than a billionth of a decibel, removing the background gives the total as an upper bound.
- One known level is above another exactly when it's higher by more than a billionth of a decibel. A comparison with a bound only answers if its best and worst cases agree.
- A total or a merge counts each band once, and a weighted spectrum can't be weighted again.
- A log's entries never overlap. With gaps refused, a window that has a gap gets no answer, and a day-evening-night level needs 24 measured hours in a row.
- When logs are added or subtracted, each moment of the result has the level that the same call gives for their two levels. Removing a background never gives a level for time that the total lacks.

The rest is only tested, even where a rule above relies on it:
- **The numbers themselves aren't proved** wherever they come from a logarithm. That includes sums, means, background corrections, conversions between references, band edges, weightings, and a log's equivalent level, exposure and day-evening-night level. Tests compare them with textbook formulas on generated inputs, and the A and C weightings with the published tables.
- Tests check that the true result lies between a bound's ends, that a saved bound can be rebuilt, and that cutting or reordering a log's entries changes no answer.
- They cover the defaults, such as the margin of 3 dB and refusing gaps. They also cover the ready-made references, the values in a reference, band or period that you make, your own weightings and filters, printing and the messages of failures.
- Scripts check that a month of one-second entries takes seconds, and that a program doesn't compile if it uses a level as a gain. `stet test --scripts` runs them along with the tests.

Two rules are checked on every call, and the number is put back if rounding broke them. A mean or an equivalent level stays between the highest and the lowest level in it, and `lower_end()` is never over the upper end. Two internal assumptions are checked too, and would panic: that waves in phase don't cancel, and that a band's number is small.

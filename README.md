# levels
Decibels for sound, radio and vibration. A level isn't a gain, power isn't amplitude, and two independent sources at 60 dB make 63.

Add it to a program with `stet add PATH/TO/THIS/FOLDER acoustics/levels`, and then:

```stet
import acoustics/levels { Band, Level, Reference, Spectrum, dbm, dbw, spl }

fn main() {
  fan = Level(60.0, spl)
  Console.print("{fan.plus_independent(fan)}")  // 63.01 dB SPL
  Console.print("{fan.plus_coherent(fan, degrees: 0.0)}")  // 66.02 dB SPL
  Console.print("{fan.plus_coherent(fan, degrees: 180.0)}")  // silence
  Console.print("{Level(20.0, dbm).apply(-3.25).relative_to(dbw)}")  // -13.25 dBW

  match fan.minus_background(Level(58.5, spl)).reading() {
    :known(decibels) => Console.print("the fan makes {decibels} dB")
    :at_most(decibels) => Console.print("the fan makes {decibels} dB or less")  // This one, with 60.
    :silence => Console.print("the fan is off")
  }

  machine = Level(100.0, spl).plus_independent(Level.at_most(40.0, spl))
  Console.print("{machine}")  // 100.00 to 100.01 dB SPL
  Console.print("{machine.is_above(Level(85.0, spl))}")  // true

  thirds = Spectrum(Band.series(:third_octave, 400.0, 630.0), [64.0, 62.5, 61.0], spl)
  Console.print("{thirds.merged(:octave).total()}")  // 67.44 dB SPL
  Console.print("{thirds.a_weighted().total()}")  // 63.96 dB SPL, A-weighted

  underwater = Reference(:amplitude, 1e-6, "Pa", symbol: "dB re 1 µPa")
  Console.print("{Level.from_linear(1.0, underwater)}")  // 120.00 dB re 1 µPa
}
```

demo/main.stet is a longer tour.

## What's in it
A **Gain** is a ratio in whole hundredths of a decibel, written as a literal such as `-3.25`. Gains have `+`, `-` and `*` by a whole number. `Gain.nearest`, `from_power_ratio` and `from_amplitude_ratio` round to one, and `power_ratio` and `amplitude_ratio` go back.

A **Reference** says what 0 dB is, and whether that's `:power` or `:amplitude`. Two are compatible if they have the same quantity, unit and weighting, and then levels are converted for you. Units are compared by spelling, so write a milliwatt as `0.001, "W"`. These are ready to use: `spl`, `dba`, `dbc`, `sound_power`, `sound_intensity`, `dbw`, `dbm`, `dbv`, `dbu`, `db_microvolt`, `acceleration` and `velocity`.

A **Level** is silence, a known number of decibels or an upper bound. A bound has a lower end too, which is silence for `Level.at_most`, and it stays a bound however close its ends are. A level has no `+`, so you have to say which kind of addition you mean.

| To | Call |
|-|-|
| Make one | `Level(decibels, reference)`, `Level.from_linear`, `Level.at_most`, `Level.between(lower, upper, reference)`, `Level.silence` |
| Read it | `reading()`, which gives a bound's upper end, and `lower_end()`. `decibels()` and `linear()` fail for a bound |
| Apply a gain | `apply(gain)` |
| Add unrelated sources | `plus_independent(other)`, `Level.independent_sum(levels, reference)` |
| Add sources at known phases | `plus_coherent(other, degrees)`, `Level.coherent_sum(phasors, reference)` |
| Remove background noise | `minus_background(background, margin: 3)`. Under the margin, you get the total as an upper bound |
| Average several by power | `Level.mean(levels)`, in the first one's reference |
| Change the reference | `relative_to(reference)`, or between power and amplitude `across_impedance(ohms, reference)` |
| Compare | `gain_over(other)`, `is_above(other)` |

`is_above` says yes if this level's lower end is above the other's upper end, and no if its upper end isn't above the other's lower end. Otherwise it fails with `NoNumber`. A known level or silence is both of its own ends.

In `is_above`, two numbers within **a billionth of a decibel** of each other count as equal, whether they're known levels or the ends of bounds. So 0.4 W after a gain of 10 dB isn't above a limit of 4 W, though rounding leaves their numbers a hair apart. Rounding can exceed a billionth in extreme cases, such as sources that cancel to about 90 dB below themselves.

To save a bound, keep the numbers from `lower_end()` and `reading()`, and give them to `Level.between` later. That makes a bound even if the two are equal. A lower end of minus infinity is the same as `Level.at_most`, and minus infinity for both is silence. It refuses a lower end that's above the upper, however slightly, and an end that `Level` would refuse.

A bound prints as "100.00 to 100.01 dB SPL", or as "at most 100.01 dB SPL" if its lower end is silence. The upper end is rounded up and the lower end down, except that one within a billionth of a decibel of a whole hundredth prints as that hundredth.

A **Spectrum** has a level for each **Band**. Bands are the standard ones, from octaves down to 1/24 octaves (`Band.standard`, `Band.series`), or your own (`Band(low, high)`).

| To | Call |
|-|-|
| Make one | `Spectrum(bands, decibels, reference)`, `Spectrum.from_levels(rows, reference)` |
| Read it | `total()`, `rows()`, `level_at(hertz)`, `cropped(from, to)` |
| Weight it | `a_weighted()`, `c_weighted()`, `weighted(name, band => gain)` |
| Pass it through a wall or a filter | `filtered(band => gain)` |
| Merge it into wider bands | `merged(:octave)`, `merged_into(bands)`. If part of a wider band has no level, these fail unless you pass `gaps: :silent` |
| Work a band at a time | `apply`, `relative_to`, `plus_independent`, `minus_background`, `Spectrum.mean(spectra)` |

Three things can give you a wrong number with no error:
- **A total doesn't notice missing bands.** It covers just those that it's given, so check that yours span the range that you need.
- **Weight before you merge.** A band gets the weighting of its center, however wide it is. Thirds of 80, 60 and 60 dB from 25 to 40 Hz make 35.85 dB(A) if they're weighted first, and 40.65 if they're merged first.
- **Use standard bands for octaves** and their fractions, from `Band.standard` or `Band.series`. A band of your own is weighted at its plain middle, so `Band(22.4, 45.0)` comes out 1.4 dB(A) above the standard 31.5 Hz octave.

A **LevelLog** has a steady level for each **Interval**, which runs from its start until just before its end. Times are whole milliseconds, from 0 to 10^13, after a midnight that you pick. Here are a worker's day, a site's log, and what a new pump would do to the site:

```stet
import acoustics/levels { Interval, Level, LevelLog, dba }

const minute = 60_000
const hour = 60 * minute

fn main() {
  tasks = [(2 * hour, 92.0), (330 * minute, 80.0), (30 * minute, 98.0), (2 * hour, 70.0)]
  day = LevelLog.from_durations(tasks.map(task => (task.0, Level(task.1, dba))), dba)
  Console.print("{day.equivalent()}")  // 88.39 dB SPL, A-weighted
  Console.print("{day.exposure()}")  // 89.35 dB SPL, A-weighted
  Console.print("{day.exposure().is_above(Level(85.0, dba))}")  // true

  // The meter was off from 12:00 to 13:00. Hour 31 is 07:00 on the second day.
  entries = [
    (Interval(7 * hour, 12 * hour), Level(62.0, dba)),
    (Interval(13 * hour, 19 * hour), Level(58.0, dba)),
    (Interval(19 * hour, 23 * hour), Level(55.0, dba)),
    (Interval(23 * hour, 31 * hour), Level(48.0, dba)),
  ]

  site = LevelLog(entries, dba)
  _ = site.day_evening_night() catch e {
    Console.print("{e}")  // the log has no entry from 43200000 to 46800000 ms
  }

  Console.print("{site.day_evening_night(gaps: :skipped)}")  // 59.59 dB SPL, A-weighted
  Console.print("{site.exceeded_for(90, gaps: :skipped)}")  // 48.00 dB SPL, A-weighted
  Console.print("{site.equivalent(Interval(18 * hour, 20 * hour))}")  // 56.75 dB SPL, A-weighted

  // The pump would slow down at 21:00.
  running = [
    (Interval(7 * hour, 21 * hour), Level(55.0, dba)),
    (Interval(21 * hour, 31 * hour), Level(45.0, dba)),
  ]

  pump = LevelLog(running, dba)
  _ = site.plus_independent(pump) catch e {
    Console.print("{e}")  // only one of the two logs covers 43200000 to 46800000 ms
  }

  with_pump = site.plus_independent(pump, gaps: :skipped)
  Console.print("{with_pump.day_evening_night(gaps: :skipped)}")  // 61.02 dB SPL, A-weighted
  Console.print("{with_pump.exceeded_for(90, gaps: :skipped)}")  // 49.76 dB SPL, A-weighted
}
```

| To | Call |
|-|-|
| Make one | `LevelLog(entries, reference)`, in any order but with no overlaps, or `LevelLog.from_durations(entries, reference)`, end to end from 0 |
| Read it | `entries()`, in order of time |
| Add an unrelated source's log | `plus_independent(other)` |
| Remove a log of background noise | `minus_background(background, margin: 3)` |
| Get the mean by power over time | `equivalent()` |
| Spread the same energy over 8 hours | `exposure()`, or over another time `exposure(duration: milliseconds)` |
| Get the day-evening-night level | `day_evening_night()`, or with your own periods `day_evening_night(periods: [Period(7, 22), Period(22, 7, 10)])` |
| Find the level exceeded for some of the time | `exceeded_for(percent)`, the lowest level such that at most that percent of the time is higher. Nothing is interpolated |

Each of the last four is an answer, and takes a `window`, which by default runs from the first start to the last end. An entry counts for just its part inside. Time in the window that has no entry is refused, unless you pass `gaps: :skipped` to leave it out, or `gaps: :silent` to count it as silence. A window with no time to count is refused. If an entry that counts is a bound, so is the answer, unless its upper end is silence.

The day is 07:00 to 19:00. The evening runs to 23:00 with a penalty of 5 dB, and the night to 07:00 with 10 dB. Their equivalent levels are weighted by their 12, 4 and 8 hours, however much of each was measured, and a period with no time to count is refused. Your own periods have to cover the 24 hours exactly once. With any periods, a window that's shorter than a day is refused unless you pass `gaps: :skipped`, and that goes for the default window too.

Adding or removing a log works a moment at a time, by the rules for two levels, so just some entries may become bounds. The result is a log like any other, in the first one's reference, and is cut wherever an entry of either starts or ends. **Both logs' times have to count from the same midnight,** which can't be checked.

Time that neither log has stays a gap. Time that only one has is refused with `DifferentTimes`, unless you pass `gaps: :skipped` to leave it out of the result, or `gaps: :silent` to take the other log for silence then. In a sum, that goes for whichever log lacks the time, so above it would make the site silent while its meter was off. If only your source is off at times, give it entries of `Level.silence`. In `minus_background`, only the background is taken for silence, so the result has just the total's times.

**Clock changes aren't known.** Every day has 24 hours, so after the clocks go forward or back, the periods are an hour off the local time, and there's no error. Start a new log at the change, with its times counted by the new clock.

A call that can't give a true answer fails, with `Incompatible`, `NoNumber`, `AlreadyWeighted`, `BandProblem`, `NothingToAverage`, `TimeProblem`, `DifferentTimes`, `PeriodProblem`, `InvalidNumber` or `OutOfRange`. `across_impedance` fails with `Incompatible` for any two references that no impedance converts, even dBm and dBW, which `relative_to` does. NOTES.md has the finer rules, including how each call works out a bound's ends.

## What's proved
Each line is about calls that succeed, unless it says when a call succeeds or fails. These are only tested, wherever a line relies on them:
- **Converting** between references of different sizes, such as dBm and dBW. The proofs start from the converted numbers.
- **The defaults:** that gaps are refused, the margin of 3 dB, the 8 hours of an exposure, and the hours and penalties of day, evening and night.
- That a `Reference`, a `Band` or a `Period` holds the values that you made it from.

**Gains and references**
- Gains add and cancel exactly. A gain moves a level, or each end of a bound, by just its own number, the opposite gain gives back the very same level, and two gains in turn equal their sum.
- Levels or spectra with incompatible references are never added, subtracted, compared or converted by `relative_to`, and compatible ones are never refused as incompatible.
- Converting to a compatible reference of the same size always succeeds, and leaves the number exactly as it was.
- A new reference or an impedance does to each end of a bound just what it would do to a known level.

**Backgrounds**
- If a known total is less than the margin above a known background, removing that always succeeds. It gives the total as an upper bound, with silence as its lower end.
- If it's at least the margin above, removing the background gives a known level, or else fails with `OutOfRange`. How much it takes off is only tested. If that's from 0 to 27 dB, as the tests find, the call can't fail for a total within 9 × 10^12 dB of its reference.
- If the total or the background is a bound, the result has the total's upper end. Its lower end is the one that you'd get from the total at its lower end and the background at its upper end.

**Comparisons**
- One known level is above another exactly when the gap between them is more than a billionth of a decibel.
- A comparison with a bound answers exactly when its two extreme cases agree, and gives their answer. Those are this level at its lowest against the other at its highest, and the reverse.

**Precision and rounding, for numbers that you give within 1,000 dB of one reference.** Other levels are only tested for these.
- `decibels()` and `reading()` give back the number that a level or a bound was made from, give or take a trillionth of a decibel. `lower_end()` gives a bound's lower end within two trillionths.
- A comparison goes by the difference of your two numbers, give or take 1% of a billionth of a decibel. So does the test of a background against a margin of up to 1,000 dB.
- If a comparison with a bound answers, the answer is true whichever of those numbers each bound really is, give or take 2% of that billionth.
- A bound's upper end is rounded up to a hundredth and its lower end down, unless it's within a billionth of one, give or take 1% of that billionth. Printing the rounded ends is only tested.

**Bounds, silence and sums**
- For levels and spectra, a gain, a new reference, a sum, a weighting, a merge or a total that starts with an upper bound ends with one. So does removing a background from anything but silence. An upper bound is never read by `decibels()` or `linear()`, and `reading()` always marks it.
- `Level.between` succeeds exactly when both ends would be accepted as levels and the lower isn't above the upper. It gives a bound with just those ends, or silence if both are minus infinity.
- `lower_end()` gives a known level's own number, and minus infinity for silence or `Level.at_most`.
- The lower end of an independent sum is silence exactly when the lower ends of all its sources are. Its size is only tested.
- A silent level stays silent under any gain. An independent sum of levels is silent exactly when all of them are. Removing a compatible silence from a level always succeeds, and changes nothing.
- `plus_independent` and `plus_coherent` give the same level as `independent_sum` and `coherent_sum` of their two sources.

**Spectra**
- A spectrum's bands never overlap. Making one keeps each band with its own level, and `rows` and `level_at` give that level back. `cropped` keeps just the bands that reach into the range, unchanged.
- `apply`, `relative_to`, `plus_independent` and `minus_background` give each band just what that call gives its level, with the same margin. They fail only if it would, or the references are incompatible, or the bands differ.
- A total is the independent sum of all the bands, each counted once. A merge puts each band inside one of the wider ones, and gives each of those the independent sum of just the bands inside it.
- Unless you pass `gaps: :silent`, every frequency in a merged band had a level before the merge. But `merged` leaves out a wider band that has no levels at all, with no error. That it picks the right standard bands is only tested.
- A merge only calls a band incomplete if part of it has no level, and `merged_into` only says that a band doesn't fit if it doesn't.
- The center of a band of your own is inside it.
- A and C give each band the curve's gain at its center, once. A weighted spectrum can't be weighted again, and it stays weighted through a gain, a new reference, a sum, a background, a crop, a merge and a total. Your own curve or filter is only tested.

**Means and logs**
- A mean of levels is in the first one's reference. It's silent exactly when all of them are, and a bound exactly when any is. A mean of spectra has the first one's reference and bands, and a band is a bound exactly when it is in any of them. A mean of nothing, of incompatible references or of different bands is refused, and no other mean is refused for those reasons.
- An interval is accepted exactly when its end is after its start, and both are from 0 to 10^13.
- A log's entries never overlap, and it's only refused for an overlap if two of them have one. Making one keeps each interval with its own level, durations are laid end to end from 0, and `entries` gives them back in order of time.
- Every answer starts by picking out the time that counts. That has each measured moment of the window once, at its entry's level. It has the unmeasured moments only if you pass `gaps: :silent`, and then as silence. That the equivalent level, the exposure and the day-evening-night level average this time rightly is only tested.
- Unless you choose otherwise, all four answers are refused if any moment of the window has no entry. The refusal names the window's first gap. The default window runs from the first start to the last end, so pass your own to catch a meter that started late or stopped early.
- Each answer is in the log's reference. It's a bound exactly when an entry that reaches into the window is, except that the level exceeded may be silence instead.
- A day-evening-night level is refused unless each hour of the day is in just one period. An entry's time in a period is just its milliseconds that fall in the period's hours, over any number of days.
- If you don't skip gaps, a day-evening-night level is refused unless every moment of some 24 hours in a row counts. If gaps are refused, that means that all of them were measured. It's only refused as shorter than a day if you didn't skip gaps and there are no such 24 hours. Which refusal you get when several apply is only tested.
- The level exceeded is the lowest level that counts such that at most the given percent of the time is higher. With bounds, that holds for the upper ends and for the lower ends separately. Telling which of two levels is higher is only tested here.

**Adding and removing logs.** With `gaps: :silent`, these lines take a background, or either log of a sum, to be silent wherever only the other log has an entry.
- Each entry of the result has just the level that the same call gives for the two logs' levels, at every moment of the entry, with both ends of a bound and the same margin. The result is in the first log's reference.
- The result has just the moments that both logs have. With `gaps: :silent`, a sum has those that either has, and removing a background gives just the total's. Each entry runs from one start or end in either log to the very next. Adding in either order gives the same times.
- The calls fail in exactly three cases: the references are incompatible, the call on levels would fail at one of the result's moments, or some moment is in just one log and you didn't say what to do with it. Which time a refusal names is only tested.
- A sum is a bound wherever either log is, except in time that you skipped. Removing a background never leaves silence where the total was measured and wasn't silent, and never gives a level, not even silence, for time that the total lacks.

## What's only tested
Every number that comes from a logarithm is only tested: sums, means, equivalent levels, exposures, day-evening-night levels, background corrections, the size of each end of a bound, changes of reference, conversions to and from linear values and ratios, band edges, and the weighting curves. The tests compare them with plain textbook formulas on generated inputs, and the A and C weightings with the standard's formulas and published tables. These are only tested too:
- Whatever values the bounded inputs really have, the true result lies between the two ends, apart from rounding. The tests draw chains of gains, sums and backgrounds, and logs with each of their answers.
- A bound that's rebuilt from the ends that it reads back is accepted, and reads back the same ends.
- Reordering a log's entries, or cutting them into pieces, changes no answer.
- Each band of a mean of spectra is the mean of that band's levels.
- Adding two logs in either order gives the same physical quantities, apart from rounding.
- A month of one-second entries takes seconds, and so does adding or removing another. test/month.stet runs one.
- Time that's left out when two logs are combined costs almost nothing, so correcting 720 hourly logs by a month's background takes seconds too. test/short_logs.stet runs that.
- Which lower end a sum with phases has, and when that's silence.
- What a refusal's message says.
- A quantity is never above itself, when it's reached in different ways and references.
- Very faint sources or backgrounds don't make a running sum drift.
- `gain_over` gives the nearest gain, and a band's center is its middle.
- Adding silence to a level changes nothing, and sources cancel to silence only at 240 dB down.
- Each ready-made reference has its standard size, quantity and unit, and `across_impedance` joins just the units that it lists.
- Valid bands and levels are accepted when a spectrum is made, weighted or merged, and valid inputs to a mean or a log get an answer.

The compiler refuses a level that's used as a gain, an operator on levels, and a change to a level's reference from outside. test/misuse.sh checks that it still does, and `stet test --scripts` runs that.

## What's checked at run time
Each end of a mean or an equivalent level is checked on every call against the highest and the lowest of the ends that count in it, and is put back to that one if rounding took it past. It's proved that this keeps it between them. In the same way, `lower_end()` is checked against a bound's upper end, so it's never over it.

Two internal assumptions are checked on every call, and would panic: that waves in phase don't cancel, and that a band's number is small. Adding or multiplying gains panics beyond about 9 × 10^16 dB, as any integer overflow does. Passing a margin that isn't above 0 panics too, so check one from outside with `Margin.of`.

# levels
Decibels for sound, radio and vibration. A level isn't a gain, power isn't amplitude, and two independent sources at 60 dB make 63.

Add it to a program with `stet add PATH/TO/THIS/FOLDER acoustics/levels`, and then:

```stet
import acoustics/levels { Band, Level, Reference, Spectrum, dbm, dbw, spl }

fn main() {
  fan = Level(60.0, spl)
  Console.print("{fan.plus_independent(fan)}")  // 63.01 dB SPL
  Console.print("{fan.plus_coherent(fan, degrees: 0.0)}")  // 66.02 dB SPL
  Console.print("{fan.plus_coherent(fan, degrees: 180.0)}")  // silence
  Console.print("{Level(20.0, dbm).apply(-3.25).relative_to(dbw)}")  // -13.25 dBW

  match fan.minus_background(Level(58.5, spl)).reading() {
    :known(decibels) => Console.print("the fan makes {decibels} dB")
    :at_most(decibels) => Console.print("the fan makes {decibels} dB or less")  // This one, with 60.
    :silence => Console.print("the fan is off")
  }

  thirds = Spectrum(Band.series(:third_octave, 400.0, 630.0), [64.0, 62.5, 61.0], spl)
  Console.print("{thirds.merged(:octave).total()}")  // 67.44 dB SPL
  Console.print("{thirds.a_weighted().total()}")  // 63.96 dB SPL, A-weighted

  underwater = Reference(:amplitude, 1e-6, "Pa", symbol: "dB re 1 µPa")
  Console.print("{Level.from_linear(1.0, underwater)}")  // 120.00 dB re 1 µPa
}
```

demo/main.stet is a longer tour.

## What's in it
A **Gain** is a ratio in whole hundredths of a decibel, written as a literal such as `-3.25`. Gains have `+`, `-` and `*` by a whole number. `Gain.nearest`, `from_power_ratio` and `from_amplitude_ratio` round to one, and `power_ratio` and `amplitude_ratio` go back.

A **Reference** says what 0 dB is, and whether that's `:power` or `:amplitude`. Two are compatible if they have the same quantity, unit and weighting, and then levels are converted for you. Units are compared by spelling, so write a milliwatt as `0.001, "W"`. These are ready to use: `spl`, `dba`, `dbc`, `sound_power`, `sound_intensity`, `dbw`, `dbm`, `dbv`, `dbu`, `db_microvolt`, `acceleration` and `velocity`.

A **Level** is silence, a known number of decibels or an upper bound. It has no `+`, so you have to say which kind of addition you mean.

| To | Call |
|-|-|
| Make one | `Level(decibels, reference)`, `Level.from_linear`, `Level.at_most`, `Level.silence` |
| Read it | `reading()`, or `decibels()` and `linear()`, which fail for an upper bound |
| Apply a gain | `apply(gain)` |
| Add unrelated sources | `plus_independent(other)`, `Level.independent_sum(levels, reference)` |
| Add sources at known phases | `plus_coherent(other, degrees)`, `Level.coherent_sum(phasors, reference)` |
| Remove background noise | `minus_background(background, margin: 3)`. Under the margin, you get the total as an upper bound |
| Change the reference | `relative_to(reference)`, or between power and amplitude `across_impedance(ohms, reference)` |
| Compare | `gain_over(other)`, `is_above(other)` |

In `is_above`, two numbers within **a billionth of a decibel** of each other count as equal, whether they're known levels or upper bounds. So 0.4 W after a gain of 10 dB isn't above a limit of 4 W, though rounding leaves their numbers a hair apart. Rounding can exceed a billionth in extreme cases, such as sources that cancel to about 100 dB below themselves.

An upper bound that's no more than a billionth of a decibel over a whole hundredth prints as that hundredth, and any other is rounded up.

A **Spectrum** has a level for each **Band**. Bands are the standard ones, from octaves down to 1/24 octaves (`Band.standard`, `Band.series`), or your own (`Band(low, high)`).

| To | Call |
|-|-|
| Make one | `Spectrum(bands, decibels, reference)`, `Spectrum.from_levels(rows, reference)` |
| Read it | `total()`, `rows()`, `level_at(hertz)`, `cropped(from, to)` |
| Weight it | `a_weighted()`, `c_weighted()`, `weighted(name, band => gain)` |
| Pass it through a wall or a filter | `filtered(band => gain)` |
| Merge it into wider bands | `merged(:octave)`, `merged_into(bands)`. If part of a wider band has no level, these fail unless you pass `gaps: :silent` |
| Work a band at a time | `apply`, `relative_to`, `plus_independent`, `minus_background` |

A call that can't give a true answer fails, with `Incompatible`, `NoNumber`, `AlreadyWeighted`, `BandProblem`, `InvalidNumber` or `OutOfRange`. NOTES.md has the finer rules.

## What's proved
- Gains add and cancel exactly. A gain moves a level by just its own number, the opposite gain gives back the very same level, and two gains in turn equal their sum.
- Levels or spectra with incompatible references are never added, subtracted, compared or converted by `relative_to`, and compatible ones are never refused as incompatible.
- Removing a known background from a known level gives the total as an upper bound if the gap is under the margin, and a known level otherwise. Working out the gap is only tested.
- One known level is above another exactly when the gap between them is more than a billionth of a decibel. Working out the gap is only tested.
- A comparison with an upper bound answers exactly when it comes out the same for silence and for the bound itself, and gives that answer. The values in between are only tested.
- A number within 1,000 dB of its reference, given as an upper bound, is rounded to the lowest hundredth that it isn't over by more than a billionth of a decibel, give or take 1% of that billionth. Printing it, and rounding a bound that was worked out, are only tested.
- A gain, a new reference, a sum, a weighting, a merge or a total that starts with an upper bound ends with one. So does removing a background from anything but silence. An upper bound is never read by `decibels()` or `linear()`.
- A silent level stays silent under any gain. An independent sum of levels is silent exactly when all of them are, and removing silence from a level changes nothing.
- A spectrum's bands never overlap. After `merged_into`, each of them lies inside one of the wider bands. A weighted spectrum can't be weighted again.

The proofs about weighting cover the built-in A and C, and your own curve is only tested.

## What's only tested
Every number that comes from a logarithm is only tested: sums, background corrections, the size of an upper bound, changes of reference, band edges, and the levels of merged bands. The tests compare them with plain textbook formulas on generated inputs, and the A and C weightings with the published tables. That a quantity is never above itself is tested too, by reaching it in different ways and references.

Two internal assumptions are checked at run time: that waves in phase don't cancel, and that a band's number is small. Adding or multiplying gains panics beyond about 9 × 10^16 dB, as any integer overflow does.

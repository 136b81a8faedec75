# Notes

## Open questions about the spec
There are none.

## Rules that must always hold
1. Gains add and cancel exactly, both among themselves and on a level.
2. Levels with incompatible references never combine, and a level is never used as a gain.
3. Independent sources add by power, and sources with a known phase add by amplitude.
4. A background that's too close to the total gives an upper bound, and nothing that's worked out from a bound passes for a known level, however close its ends are.
5. Silence is a level like any other: no gain makes it heard, and adding or removing it changes nothing.
6. Changing a level's reference never changes the physical quantity that it stands for.
7. No band is lost or counted twice when a spectrum is merged or totaled, and none is weighted twice.
8. A level is above another exactly when it's higher by more than a billionth of a decibel, so never when they stand for the same physical quantity, whichever compatible reference each is in. Comparisons go by the numbers that levels hold, so this stops where rounding exceeds that billionth, as in deep cancellation.
9. Whatever values the bounded inputs really have, the true result lies between its two ends, apart from rounding, and a comparison answers only if every value between the ends gives the same answer.
10. A bound that's rebuilt from the two ends that it reads back is still a bound, with the same ends apart from rounding.
11. A mean or an equivalent level is never above the highest level that counts in it, nor below the lowest.
12. Every moment counts once: reordering a log's entries, or cutting one into pieces at the same level, moves no answer by more than a billionth of a decibel.
13. Unless the caller chose that, time that wasn't measured is never skipped or taken for silence, and a day-evening-night level never rests on a day that was only partly measured.
14. When a log is added to another or removed from it, each entry of the result has just the level that the same call gives for their two levels at that time, with both of its ends if it's a bound. Adding in either order gives the same times and the same physical quantities.
15. Removing a background never gives a level, not even silence, for time that the total lacks.

## The ends of a bound
A known level or silence is both of its own ends, and `Level.at_most` has silence as its lower end. As a number, an end that's silence is minus infinity.
- A gain, a new reference, an impedance, a weighting or a filter moves both ends alike.
- In an independent sum, a merge or a total, each end is the independent sum of those ends.
- In a sum with phases, the known sources are first summed into one. The upper end takes all the sources to be in phase. The lower end is the highest of their lower ends, less the other sources' upper ends, by amplitude. If nothing is left, by the 240 dB rule below, it's silence. A bounded source's own phase isn't used, so the ends may be further apart than they have to be.
- If the total or the background is a bound, removing the background gives a bound, however wide the gap. Its upper end is the total's. Its lower end is the total's lower end less the background's upper end, by power, if those are at least the margin apart, and otherwise silence.
- In a mean or an answer from a log, each end is worked out from those ends of the inputs. If any input that counts is a bound, so is the answer, unless its upper end is silence.
- `is_above` says yes if this level's lower end is above the other's upper end, and no if its upper end isn't above the other's lower end, each by rule 8. Otherwise it fails with `NoNumber`.
- A bound's upper end prints rounded up and its lower end rounded down, except that one within a billionth of a decibel of a whole hundredth prints as that hundredth.
- `Level.between` makes a bound even if its ends are equal, unless both are silence. It refuses an end that isn't a level just as `Level` would, and a lower end that's above the upper, however slightly, with `InvalidNumber`.

## Spectra
- A standard band is weighted at its exact center, and not at its name. The center of a band that's only one float wide is its lower edge.
- Standard bands are the base-ten ones. A frequency on an edge belongs to the band above. Those narrower than a third of an octave are named to three digits, as in 8790 Hz.
- Edges are compared exactly. A merge never splits a band, and refuses one that isn't inside any of the wider bands.
- Cropping leaves out a band that only touches the range at an edge.
- Spectra only combine if they have the same bands, of the same kind, so a caller's own band isn't the standard one with the same edges.

## Logs
- An interval that's refused, two that overlap and a gap are named in milliseconds. The gap that's named is the window's first, by just its part inside the window.
- A window may reach beyond the entries, and that time is a gap like any other. A log may be empty, and then a window that you give is all one gap. A window with no time to count is refused.
- A gap that's taken for silence gives a period time to count, and can be the level that's exceeded.
- A day-evening-night level weights each period's equivalent level by the period's hours, however much of it was measured. It refuses a period with no time to count, and periods that don't cover the 24 hours exactly once.
- A day-evening-night level is only refused as shorter than a day if nothing else refuses it. A window of 24 hours or more needn't start at any one hour, or be whole days.
- A period's hours are from 0 to 24, and both of those are midnight. One that ends at the hour when it starts lasts the whole day.
- For the level exceeded, a level is higher than another however small the gap, down to about 10^-18 dB. Going by a billionth instead would move no answer by more than that billionth.
- Two logs that are combined are cut wherever an entry of either starts or ends, and nowhere else. Neighbors at the same level aren't joined.
- Time that neither of two logs has stays a gap when they're combined, whatever `gaps` is.
- Two logs are refused for their times with `DifferentTimes`, which names the first time that only one has, for as long as that log has entries and the other has none.
- Two logs with incompatible references are refused for that, whatever their times, and even if they're empty.

## Other rules
- A level, and each end of a bound that isn't silence, has to be within 10^13 dB of its reference, because a float soon stops holding hundredths beyond that. So does one that's converted to be compared or combined, and a period's level before and after its gain.
- A level never reads back a number that would be refused. Within half a hundredth of the limit, it may read back the float beside the nearest one, for rule 10.
- A call fails with `OutOfRange` even if only a bound's lower end would go out of range. Making that end silence would stop a gain from being undone, against rule 1.
- `across_impedance` joins V or A with W, and V/m, A/m, Pa or m/s with W/m². It fails with `Incompatible` for any other references, even dBm and dBW, which `relative_to` converts.
- Converting to a compatible reference of the same size leaves a level's number exactly as it was.
- Where two different references would print alike in a refusal, each is named as it would print with no symbol.
- Refusing any bound says "only bounds on the level are known".
- A level keeps its fractions of a hundredth. A known one prints to the nearest hundredth. In printing and in `gain_over`, half a hundredth may go either way.
- Silence has a reference too, and is refused where that's incompatible. Its `decibels()` is minus infinity.
- A gap to the background of exactly the margin is enough. It may fall short by a billionth of a decibel, to allow for rounding.
- A background that's higher than the total isn't an error, since noise varies between measurements. It gives an upper bound, so no background makes a total that was heard into silence.
- Sources cancel to silence if what's left is 240 dB or more below the sum of their amplitudes, since rounding can't be told from signal much further down.
- Weightings are compared by name, so a caller's own curve named "A" combines with the built-in one.
- A mean of no levels or spectra is refused.

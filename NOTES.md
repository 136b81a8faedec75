# Notes

## Open questions about the spec
- **How close is "too close"?** Standards ask for 3 dB or 6 dB between a total and its background. The default is 3 dB, a gap of exactly 3 dB is enough, and the caller can choose another margin.
- **Which upper bound?** It's the total, uncorrected, since that holds whatever the background did. Some standards take off a fixed correction first.
- **Which references are incompatible?** Those that differ in unit, in power or amplitude, or in weighting. References that differ only in size, such as dBm and dBW, are converted and combine.

## Rules that must always hold
1. Gains add and cancel exactly, both among themselves and on a level.
2. Levels with incompatible references never combine, and a level is never used as a gain.
3. Independent sources add by power, and sources with a known phase add by amplitude.
4. A background that's too close to the total gives an upper bound, and nothing that's worked out from an upper bound passes for a known level.
5. Silence is a level like any other: no gain makes it heard, and adding or removing it changes nothing.
6. Changing a level's reference never changes the physical quantity that it stands for.
7. No band is lost or counted twice when a spectrum is merged or totaled, and none is weighted twice.

## Other rules
- A level has to be within 10^13 dB of its reference, because a float soon stops holding hundredths beyond that.
- A level keeps its fractions of a hundredth. It prints to the nearest hundredth, and an upper bound is rounded up.
- `==` compares how levels are written, so 30 dBm isn't equal to 0 dBW.
- When two levels or spectra combine, the result has the first one's reference.
- Silence has a reference too, and is refused where that's incompatible. Its `decibels()` is minus infinity.
- A gap to the background may fall short of the margin by a billionth of a decibel, to allow for rounding.
- A background that's higher than the total isn't an error, since noise varies between measurements. It gives an upper bound.
- If the total or the background is itself an upper bound, removing the background gives the total as an upper bound, however wide the gap.
- Sources cancel to silence if what's left is 240 dB or more below the sum of their amplitudes, since rounding can't be told from signal much further down.
- In a sum with phases, a source that's only bounded is taken to be in phase with the rest, so the bound may be higher than it has to be.
- `is_above` answers for an upper bound only if every value under the bound gives the same answer.
- Weightings are told apart by name alone, so a caller's own curve named "A" combines with the built-in one.
- A band gets the A or C weighting of its exact center, however wide it is, so weight before you merge. The center of a caller's own band is its plain middle.
- Standard bands are the base-ten ones. A frequency on an edge belongs to the band above.
- Edges are compared exactly. A merge never splits a band, and refuses one that isn't inside any of the wider bands.

# Notes

## Open questions about the spec
- **What if rounding itself comes to more than a billionth of a decibel?** It can when sources cancel to about 100 dB below themselves, or when billions of very faint ones are added one at a time. Rules 8 and 9 then disagree, and `is_above` goes by the numbers that the levels hold, as rule 9 says.

## Rules that must always hold
1. Gains add and cancel exactly, both among themselves and on a level.
2. Levels with incompatible references never combine, and a level is never used as a gain.
3. Independent sources add by power, and sources with a known phase add by amplitude.
4. A background that's too close to the total gives an upper bound, and nothing that's worked out from an upper bound passes for a known level.
5. Silence is a level like any other: no gain makes it heard, and adding or removing it changes nothing.
6. Changing a level's reference never changes the physical quantity that it stands for.
7. No band is lost or counted twice when a spectrum is merged or totaled, and none is weighted twice.
8. A level is never above another that stands for the same physical quantity, whichever compatible reference each is in.
9. A level that's more than a billionth of a decibel above another is called above it.
10. A comparison with an upper bound answers only if every value under the bound gives the same answer.

## Other rules
- A level has to be within 10^13 dB of its reference, because a float soon stops holding hundredths beyond that. So does one that's converted to be compared or combined.
- A level keeps its fractions of a hundredth. A known one prints to the nearest hundredth.
- `==` compares how levels are written, so 30 dBm isn't equal to 0 dBW.
- When two levels or spectra combine, the result has the first one's reference.
- Silence has a reference too, and is refused where that's incompatible. Its `decibels()` is minus infinity.
- A gap to the background of exactly the margin is enough. It may fall short by a billionth of a decibel, to allow for rounding.
- A background that's higher than the total isn't an error, since noise varies between measurements. It gives an upper bound.
- If the total or the background is itself an upper bound, removing the background gives the total as an upper bound, however wide the gap.
- Sources cancel to silence if what's left is 240 dB or more below the sum of their amplitudes, since rounding can't be told from signal much further down.
- In a sum with phases, a source that's only bounded is taken to be in phase with the rest, so the bound may be higher than it has to be.
- Weightings are told apart by name alone, so a caller's own curve named "A" combines with the built-in one.
- A band gets the A or C weighting of its exact center, however wide it is, so weight before you merge. The center of a caller's own band is its plain middle.
- Standard bands are the base-ten ones. A frequency on an edge belongs to the band above.
- Edges are compared exactly. A merge never splits a band, and refuses one that isn't inside any of the wider bands.
- Cropping leaves out a band that only touches the range at an edge.
- Two spectra have the same bands only if those are of the same kind, so a caller's own band isn't the standard one with the same edges.

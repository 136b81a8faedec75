# Notes

## Open questions about the spec
- **What if rounding itself comes to more than a billionth of a decibel?** It can when sources cancel to about 90 dB below themselves, which magnifies the rounding in their own numbers. In dBµV, 19 V against an opposite 18.99981 V is 2 billionths of a decibel from 0.00019 V. It could also after hundreds of millions of faint sources, added one at a time. Rules 8 and 9 then disagree, and `is_above` goes by the numbers that the levels hold, as rule 9 says. A wider tolerance would only move the depth.
- **Should an upper bound also keep a lower one?** It doesn't, so 100 dB plus at most 40 dB is just "at most 100.01", and `is_above` can't say that it's over a limit of 85. One faint band near its background does that to a whole spectrum's total. Likewise, 60 dB less a background of at most 0 dB is just "at most 60".
- **Should a background far above its total be refused?** A total of 60 dB less a background of 90 gives "at most 60", though the two were probably swapped.
- **Should a total refuse gaps, as a merge does?** The 125 and 500 Hz octaves are totaled with no word about 250 Hz. `merged` also skips a wider band that has no levels at all.
- **Should weighting a merged or very wide band be refused?** It gets the gain at its center. Thirds of 80, 60 and 60 dB from 25 to 40 Hz make 35.85 dB(A) if they're weighted first, and 40.65 if they're merged first. A caller's own 22.4 to 45 Hz band comes out 1.4 dB(A) above the standard 31.5 Hz octave.
- **Should a merge be able to split a band?** It never does, so the bins of a Fourier transform can't be merged into standard bands until the caller has cut them at the edges.
- **Is the same name enough to make references compatible?** Sound power and dBm are both in "W", so 90 dB SWL plus 0 dBm is 93.01 dB SWL. A caller's own curve named "A" combines with the built-in one.
- **Which way should half a hundredth round?** `Gain.nearest` goes away from zero, but printing and `gain_over` may go either way. 60.125 dB prints as 60.13, and its gain over 0 dB is 60.12.
- **How should bands narrower than a third of an octave be named?** They get three digits, as in 8790 Hz. IEC 61260 may call for two when the first is 5 or more, as in 8800. That has to be checked against the standard.

## Rules that must always hold
1. Gains add and cancel exactly, both among themselves and on a level.
2. Levels with incompatible references never combine, and a level is never used as a gain.
3. Independent sources add by power, and sources with a known phase add by amplitude.
4. A background that's too close to the total gives an upper bound, and nothing that's worked out from an upper bound passes for a known level.
5. Silence is a level like any other: no gain makes it heard, and adding or removing it changes nothing.
6. Changing a level's reference never changes the physical quantity that it stands for.
7. No band is lost or counted twice when a spectrum is merged or totaled, and none is weighted twice.
8. A level is never above another that stands for the same physical quantity, whichever compatible reference each is in.
9. A level that's more than a billionth of a decibel above another is called above it.
10. A comparison with an upper bound answers only if every value under the bound gives the same answer.

## Other rules
- A level has to be within 10^13 dB of its reference, because a float soon stops holding hundredths beyond that. So does one that's converted to be compared or combined.
- A level keeps its fractions of a hundredth. A known one prints to the nearest hundredth.
- `==` compares how levels are written, so 30 dBm isn't equal to 0 dBW.
- When two levels or spectra combine, the result has the first one's reference.
- Silence has a reference too, and is refused where that's incompatible. Its `decibels()` is minus infinity.
- A gap to the background of exactly the margin is enough. It may fall short by a billionth of a decibel, to allow for rounding.
- A background that's higher than the total isn't an error, since noise varies between measurements. It gives an upper bound.
- If the total or the background is itself an upper bound, removing the background gives the total as an upper bound, however wide the gap.
- Sources cancel to silence if what's left is 240 dB or more below the sum of their amplitudes, since rounding can't be told from signal much further down.
- In a sum with phases, a source that's only bounded is taken to be in phase with the rest, so the bound may be higher than it has to be.
- Weightings are told apart by name alone, so a caller's own curve named "A" combines with the built-in one.
- A band gets the A or C weighting of its exact center, however wide it is, so weight before you merge. The center of a caller's own band is its plain middle, or its lower edge if it's only one float wide.
- Standard bands are the base-ten ones. A frequency on an edge belongs to the band above.
- Edges are compared exactly. A merge never splits a band, and refuses one that isn't inside any of the wider bands.
- Cropping leaves out a band that only touches the range at an edge.
- Two spectra have the same bands only if those are of the same kind, so a caller's own band isn't the standard one with the same edges.

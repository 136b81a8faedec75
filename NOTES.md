# Notes

## Open questions about the spec
- **How close is "too close"?** Standards ask for 3 dB or 6 dB between a total and its background. The default is 3 dB, a gap of exactly 3 dB is enough, and the caller can choose another margin.
- **Which upper bound?** It's the total, uncorrected, since that holds whatever the background did. Some standards take off a fixed correction first.
- **Which references are incompatible?** Those that differ in unit, in power or amplitude, or in weighting. References that differ only in size, such as dBm and dBW, are converted and combine.

## Rules that must always hold
1. Gains add and cancel exactly, both among themselves and on a level.
2. Levels with incompatible references never combine, and a level is never used as a gain.
3. Independent sources add by power, and sources with a known phase add by amplitude.
4. A background that's too close to the total gives an upper bound, and nothing that's worked out from an upper bound passes for a known level.
5. Silence is a level like any other: no gain makes it heard, and adding or removing it changes nothing.
6. Changing a level's reference never changes the physical quantity that it stands for.
7. No band is lost or counted twice when a spectrum is merged or totaled, and none is weighted twice.

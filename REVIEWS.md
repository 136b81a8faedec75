# Reviews

## 2027-01-07, at b5bd1c6
One bug, which is slowness. I found no wrong answer and no panic.

### What I tried
All of it was from a separate program that adds the package.
- 36,000 random cases against a 60-digit model written from the rules: chains of gains, sums, phases, means and backgrounds in four references, with bounds, silence and ties; weighted and merged spectra of each width; and logs that were combined up to twice, with each answer, window and choice of `gaps`, at times up to the limit. Every number, cut and refusal agreed.
- README.md's two programs, and some 70 edge cases: the ends of each range, NaN, empty input and the gaps that README.md and NOTES.md name.
- Times for a month of one-second entries that are all tied, reversed or all different, for a million bands and for a million phases. No call took over 2 s.

### Bug: combining a short log with a long one takes minutes over a month of hourly logs
**Input.** A background meter has one log of 30 days: 2,592,000 one-second entries at 50 dB(A). The site's meter gives a log for each of those 720 hours, of 3,600 one-second entries at 60. Each hour is corrected by the background:

```stet
hours.map(hour => hour.minus_background(month, gaps: :skipped).equivalent())
```

**The right answer** is 59.54 for each hour, in seconds. The results have 2,592,000 entries in all, and README.md says that a month of those takes seconds. The same 720 answers take 0.7 s if the site's hours come as one log, and 0.5 s if the background comes in hours too. `gaps: :skipped` is the documented way to use a longer background, and no call crops a log.

**What it did.** It gave the right levels after 196 s, in a program from `stet build`. One hour's call takes 8 ms against a day of background, 83 ms against ten days and 268 ms against thirty, for the same 3,600 entries. `plus_independent` is as slow, with the long log first: adding each of 720 one-entry logs to the month, with `gaps: :skipped`, took 190 s.

### For the owner to decide
These follow the rules as they're written, but each could hurt a user, and gives no error. Levels are in dB(A) unless they're for bands.
1. **`gaps: :silent` can't be limited to one of two logs.** Take 60 from 08:00 to 12:00, less a background of 50 from 07:00 to 13:00. That's refused by default. `:skipped` gives an equivalent level of 59.54, but `:silent` gives 57.78, since the total gains two hours of silence. A hole in the total becomes a silent entry too, which no later answer refuses. And where the background is missing, the total comes back as a known level.
2. **`gaps: :skipped` can cut the ends off a log.** An hour at 60 and three at 90 make 88.75. Add a pump that has only the first hour, at 50, and the sum's equivalent level is 60.41, with no gap left to refuse. A bound in the lost hours vanishes as well.
3. **For the exposure, skipped time is the same as silence.** 86 from 08:00 to 10:00 and from 14:00 to 16:00 gives 82.99 either way, which passes a limit of 85, though the equivalent level with `:skipped` is 86.00. The ticket asked for this, but README.md doesn't warn of it, and the comment on `TimeGaps` says that skipping takes the time "to be like the rest".
4. **One hour can stand for a whole night.** A log of 60 from 07:00, 55 from 19:00 and 40 from 23:00 until midnight gets a day-evening-night level of 58.45. The seven missing hours are only refused if you pass a window.
5. **`from_durations` starts at midnight.** 12 hours at 60, 4 at 55 and 8 at 50, meant as day, evening and night, give 65.16 and not 60.00.
6. **Missing bands can pass for silence.** A spectrum cropped to a range where it has no bands totals silence. `merged(:octave)` refuses an octave that lacks one third, but not one that lacks all three.
7. **References go by unit alone.** 90 dB of sound power plus 0 dBm is 93.01 dB SWL, and a flat curve that's named "A" combines with dB(A).

# Reviews

## 2027-01-07, at b5bd1c6
One bug, which is slowness. I found no wrong answer and no panic.

### What I tried
All of it was from a separate program that adds the package.
- 36,000 random cases against a 60-digit model written from the rules: chains of gains, sums, phases, means and backgrounds in four references, with bounds, silence and ties; weighted and merged spectra of each width; and logs that were combined up to twice, with each answer, window and choice of `gaps`, at times up to the limit. Every number, cut and refusal agreed.
- README.md's two programs, and some 70 edge cases: the ends of each range, NaN, empty input and the gaps that README.md and NOTES.md name.
- Times for a month of one-second entries that are all tied, reversed or all different, for a million bands and for a million phases. No call took over 2 s.

### Bug: combining a short log with a long one takes minutes over a month of hourly logs
**Input.** A background meter has one log of 30 days: 2,592,000 one-second entries at 50 dB(A). The site's meter gives a log for each of those 720 hours, of 3,600 one-second entries at 60. Each hour is corrected by the background:

```stet
hours.map(hour => hour.minus_background(month, gaps: :skipped).equivalent())
```

**The right answer** is 59.54 for each hour, in seconds. The results have 2,592,000 entries in all, and README.md says that a month of those takes seconds. The same 720 answers take 0.7 s if the site's hours come as one log, and 0.5 s if the background comes in hours too. `gaps: :skipped` is the documented way to use a longer background, and no call crops a log.

**What it did.** It gave the right levels after 196 s, in a program from `stet build`. One hour's call takes 8 ms against a day of background, 83 ms against ten days and 268 ms against thirty, for the same 3,600 entries. `plus_independent` is as slow, with the long log first: adding each of 720 one-entry logs to the month, with `gaps: :skipped`, took 190 s.

### For the owner to decide
These follow the rules as they're written, but each could hurt a user, and gives no error. Levels are in dB(A) unless they're for bands.
1. **`gaps: :silent` can't be limited to one of two logs.** Take 60 from 08:00 to 12:00, less a background of 50 from 07:00 to 13:00. That's refused by default. `:skipped` gives an equivalent level of 59.54, but `:silent` gives 57.78, since the total gains two hours of silence. A hole in the total becomes a silent entry too, which no later answer refuses. And where the background is missing, the total comes back as a known level.
2. **`gaps: :skipped` can cut the ends off a log.** An hour at 60 and three at 90 make 88.75. Add a pump that has only the first hour, at 50, and the sum's equivalent level is 60.41, with no gap left to refuse. A bound in the lost hours vanishes as well.
3. **For the exposure, skipped time is the same as silence.** 86 from 08:00 to 10:00 and from 14:00 to 16:00 gives 82.99 either way, which passes a limit of 85, though the equivalent level with `:skipped` is 86.00. The ticket asked for this, but README.md doesn't warn of it, and the comment on `TimeGaps` says that skipping takes the time "to be like the rest".
4. **One hour can stand for a whole night.** A log of 60 from 07:00, 55 from 19:00 and 40 from 23:00 until midnight gets a day-evening-night level of 58.45. The seven missing hours are only refused if you pass a window.
5. **`from_durations` starts at midnight.** 12 hours at 60, 4 at 55 and 8 at 50, meant as day, evening and night, give 65.16 and not 60.00.
6. **Missing bands can pass for silence.** A spectrum cropped to a range where it has no bands totals silence. `merged(:octave)` refuses an octave that lacks one third, but not one that lacks all three.
7. **References go by unit alone.** 90 dB of sound power plus 0 dBm is 93.01 dB SWL, and a flat curve that's named "A" combines with dB(A).

## 2027-01-07, a second review, at 2ddf442
I found no new bug. The code hasn't changed since the review above, so its bug is still open.

### What I tried
I kept to what that review doesn't list, mostly from a separate program that adds the package.
- **JavaScript and Wasm.** All 238 tests pass as each, and my edge cases print the same as natively. Bands that are made in a `const` equal those made at run time. Adding to a month's log takes 14 s in JavaScript, and no other call that I timed there took over 4 s.
- **Getting round the types.** Some 25 misuses that test/misuse.sh doesn't have, such as editing a spectrum's bands in place, calling a private module or passing money as a gain. None compiled.
- **Every standard band** of each width from 10^-300 to 10^300 Hz, 92,005 in all. Each is found again by its name, its center and the first and last frequency in it.
- **Long chains.** 2,000 sums of 20 logs, in three references, with ties, silence and bounds. Reordering them, or moving them by whole days to today's Unix times, changed no answer. Adding a log and removing it again always gave the source back, or a bound that held it. Ten million trips from dBu through dBV and dBm and back moved a level by 2 × 10^-8 dB.
- **Other large jobs.** A year of one-second entries takes up to 11 s a call, and 7.5 GB at the peak. A day of one-second spectra in thirds of an octave is weighted, merged, added or averaged in about half a second. A month's level exceeded for all 101 percents takes 33 s, and its level for the hour from each minute takes 6 s.

### For the owner to decide
These go on from the list above. They follow the rules as they're written, and the first three give a misleading number with no error.

8. **Chaining `plus_coherent` loses the phase.** Three sources of 60 dB at 0°, 120° and 240° cancel, and `coherent_sum` says so. But `a.plus_coherent(b, 120.0).plus_coherent(c, 240.0)` gives 60.00, since the last angle counts from the first sum, whose phase the caller is never told. With 180° in place of 240°, the chain gives silence, where the three make 60.00. README.md lists the two calls side by side, with no warning.
9. **Cropping at a band's rounded edges takes in its neighbor.** Take octaves of 60, 60 and 80 dB at 63, 125 and 250 Hz. `cropped(90.0, 180.0)`, meant as the 125 Hz octave, totals 80.04 and not 60.00, since the next octave starts at 177.8 Hz. `cropped(112.0, 141.0)` on thirds keeps the 100 Hz band as well as the 125 Hz one.
10. **A spectrum of densities is totaled as if it held powers.** With a reference in "W/Hz", two 1 kHz bands of -100 dBm/Hz merge to "-96.99 dBm/Hz". Their density is still -100, and their power is -66.99 dBm. README.md doesn't say that a band's level has to be for the whole band.
11. **Adding many short logs in a loop takes minutes.** Take a month of 6,000 passing trains, each a log of 60 one-second entries. `all = all.plus_independent(pass, gaps: :silent)` took 163 s, and adding them in pairs, and then pairs of those, took 0.7 s for the same 61.81. Unlike the bug above, each call's time is in proportion to its result, so I don't count it as one. But logs have no call like `Level.independent_sum`, so the loop is what a user would write.
12. **A bound with a lower end can't be saved and read back.** A level can't go into JSON, and no call makes one from two ends. "100.00 to 100.01", rebuilt from `reading()`, is "at most 100.01", which can no longer be compared with a limit of 85.
13. **A refusal can name the same reference twice.** Converting from `Reference(:power, 1.0, "mW", symbol: "dBm")` to `dbm` is refused, as README.md leads you to expect, but the message is "a level in dBm can't be used as one in dBm".

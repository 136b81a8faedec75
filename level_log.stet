import ./average { Share, Weight, is_among, spread, weighted_mean }
import ./background { Margin, default_margin, subtract }
import ./exceeded { Percent, are_ends_exceeded, exceeded }
import ./interval { DifferentTimes, Interval, TimeProblem, all_time, ms_per_day, ms_per_hour }
import ./level { Level }
import ./magnitude { Magnitude, power_sum }
import ./numbers { InvalidNumber, OutOfRange }
import ./period {
  Period, PeriodProblem, check_cover, cover_once, day_evening_and_night, is_in_some_period,
}
import ./reference { Incompatible, Reference }

// Levels over time, all in one reference. There may be gaps between its entries.
// It isn't called Log, since that's the port that programs write their messages to.
pub type LevelLog {
  pub readonly reference: Reference,
  // These go from early to late.
  stretches: List<Stretch>,
}
  // No moment is in two entries, so none is counted twice.
  claim are_apart(@stretches)

LevelLog is Equal

// A value that's steady through an interval.
data Stretch { interval: Interval, magnitude: Magnitude }

// Makes a log from intervals and their levels, in any order, and converts each to the reference.
pub fn LevelLog.new(entries: [(Interval, Level)], take reference: Reference) -> LevelLog
    fails Incompatible | OutOfRange | TimeProblem {
  claim if entries.any(entry => not entry.1.reference.is_compatible(old reference)) { fails }
  claim if fails Incompatible(_) {
    entries.any(entry => not entry.1.reference.is_compatible(old reference))
  }

  claim if fails TimeProblem(_) {
    any i, (one, _) in entries {
      any j, (other, _) in entries { i != j and one.start < other.end and other.start < one.end }
    }
  }

  claim if succeeds { result.stretches.size == entries.size }
  claim if succeeds {
    identical(result.reference, old reference) and every (interval, level) in entries {
      result.has_entry(interval, level.relative_to(old reference))
    }
  }

  var stretches = entries.map(((interval, level)) => Stretch {
    interval,
    magnitude: level.magnitude_in(reference),
  })

  stretches.sort_by_int(stretch => stretch.interval.start)
  for i in 1..stretches.size {
    earlier = stretches[i - 1].interval
    later = stretches[i].interval
    if earlier.end > later.start { fail TimeProblem.overlap(earlier, later) }
  }

  LevelLog { reference, stretches }
}

// Makes a log from durations in milliseconds and their levels, laid end to end from 0.
pub fn LevelLog.from_durations(entries: [(Int, Level)], take reference: Reference) -> LevelLog
    fails Incompatible | InvalidNumber | OutOfRange | TimeProblem {
  claim if succeeds {
    identical(result.reference, old reference) and result.stretches.size == entries.size
  }

  claim if succeeds {
    every i, stretch in result.stretches {
      stretch.interval.start == (if i == 0 { 0 } else { result.stretches[i - 1].interval.end })
        and stretch.interval.end == stretch.interval.start + entries[i].0
        and identical(stretch.magnitude, entries[i].1.relative_to(old reference).magnitude)
    }
  }

  var stretches = List<Stretch>(), start = 0
  for (duration, level) in entries {
    end = start.checked_add(duration)
      else fail InvalidNumber { what: "duration", value: F64(duration) }
    stretches.push(Stretch {
      interval: Interval(start, end),
      magnitude: level.magnitude_in(reference),
    })

    start = end
  }

  LevelLog { reference, stretches }
}

// Returns each interval with its level, from early to late.
pub fn LevelLog.entries(self) -> List<(Interval, Level)> {
  claim result.size == @stretches.size
  claim every i, (interval, level) in result {
    interval == @stretches[i].interval and identical(level, @as_level(@stretches[i].magnitude))
  }

  @stretches.map(stretch => (stretch.interval, @as_level(stretch.magnitude)))
}

// What to do with time that has no entry, in a window or in one of two logs. Skipping it takes it
// to be like the rest, and silence may understate it, so the caller has to ask for either.
pub type TimeGaps = refused | skipped | silent

// Returns the mean by power, with each entry weighted by its time in the window. Here and below,
// the default window runs from the first start to the last end.
pub fn LevelLog.equivalent(self, window: Interval? = none, gaps: TimeGaps = :refused) -> Level
    fails OutOfRange | TimeProblem {
  claim if gaps is :refused and @has_gap(window) { fails TimeProblem.gap(_) }
  claim if succeeds {
    identical(result.reference, @reference) and result.is_upper_bound() == @has_bound_in(window)
  }

  claim if succeeds {
    is_among(result.magnitude, @counted(window, gaps).map(stretch => stretch.magnitude))
  }

  @as_level(weighted_mean(by_duration(@counted(window, gaps))))
}

// Returns the level that would give the window's energy in `duration` milliseconds.
pub fn LevelLog.exposure(
  self,
  window: Interval? = none,
  gaps: TimeGaps = :refused,
  duration: Int = 8 * ms_per_hour,
) -> Level fails InvalidNumber | OutOfRange | TimeProblem {
  claim if gaps is :refused and @has_gap(window) { fails }
  claim if succeeds {
    identical(result.reference, @reference) and result.is_upper_bound() == @has_bound_in(window)
  }

  if duration <= 0 {
    fail InvalidNumber { what: "duration", value: F64(duration) }
  }

  @as_level(spread(by_duration(@counted(window, gaps)), duration))
}

// Takes each period's equivalent level with its gain, and averages those by the periods' hours,
// however much of each was measured. The periods have to cover the 24 hours exactly once, and the
// window has to be at least that long unless gaps are skipped.
pub fn LevelLog.day_evening_night(
  self,
  window: Interval? = none,
  gaps: TimeGaps = :refused,
  periods: [Period] = day_evening_and_night,
) -> Level fails OutOfRange | PeriodProblem | TimeProblem {
  claim if gaps is :refused and @has_gap(window) { fails }
  claim if succeeds {
    identical(result.reference, @reference) and result.is_upper_bound() == @has_bound_in(window)
  }

  claim if succeeds { cover_once(periods) }

  // Unless the caller skips gaps, no time of day is missing from the answer.
  claim if succeeds and gaps is not :skipped { @counts_whole_day(window, gaps) }
  claim if fails TimeProblem.shorter_than_a_day {
    gaps is not :skipped and not @counts_whole_day(window, gaps)
  }

  check_cover(periods)
  counted = @counted(window, gaps)
  prove every stretch in counted {
    periods.any(period => period.time_in(stretch.interval) > 0)
  } by {
    is_in_some_period(stretch.interval, periods)
  }

  mean = weighted_mean(periods.map(period => share_of_day(period, counted)))

  // This comes last, since the other refusals say more, such as which period has no time.
  if gaps is not :skipped and @window(window).duration() < ms_per_day {
    fail TimeProblem.shorter_than_a_day
  }

  spec start = @window(window).start
  prove if gaps is not :skipped {
    every time in start..start + 86_400_000 { @should_count(time, window, gaps) }
  }

  @as_level(mean)
}

fn share_of_day(period: Period, counted: [Stretch]) -> Share fails OutOfRange | PeriodProblem {
  claim (fails PeriodProblem) == counted.all(stretch => period.time_in(stretch.interval) == 0)
  claim if succeeds {
    (result.magnitude is :bound(_, _)) == counted.any(
      stretch => stretch.magnitude is :bound(_, _) and period.time_in(stretch.interval) > 0
    )
  }

  shares = counted.filter_map(stretch => Share {
    magnitude: stretch.magnitude,
    weight: try Weight.of(period.time_in(stretch.interval)),
  })

  if shares.is_empty() { fail PeriodProblem.no_time_in(period) }
  Share { magnitude: weighted_mean(shares).apply(period.gain), weight: period.hours() }
}

// Returns the lowest level in the window such that at most `percent` of the counted time is higher.
// So 0 gives the highest level and 100 the lowest, and nothing is interpolated.
pub fn LevelLog.exceeded_for(
  self,
  percent: Int,
  window: Interval? = none,
  gaps: TimeGaps = :refused,
) -> Level fails InvalidNumber | TimeProblem {
  claim if gaps is :refused and @has_gap(window) { fails }
  claim if succeeds {
    identical(result.reference, @reference)
      and result.is_upper_bound() == (@has_bound_in(window) and not result.is_silent())
  }

  claim (fails InvalidNumber) == not (0 <= percent <= 100)
  claim if succeeds {
    are_ends_exceeded(result.magnitude, by_duration(@counted(window, gaps)), percent)
  }

  checked = Percent.of(percent) else fail InvalidNumber { what: "percentage", value: F64(percent) }
  @as_level(exceeded(by_duration(@counted(window, gaps)), checked))
}

fn by_duration(stretches: [Stretch]) -> List<Share> {
  claim result.size == stretches.size
  claim every i, stretch in stretches {
    identical(result[i].magnitude, stretch.magnitude)
      and result[i].weight == stretch.interval.end - stretch.interval.start
  }

  stretches.map(stretch => Share {
    magnitude: stretch.magnitude,
    weight: stretch.interval.duration(),
  })
}

// Returns the time that counts, from early to late. Every answer starts from here.
fn LevelLog.counted(self, chosen: Interval?, gaps: TimeGaps) -> List<Stretch> fails TimeProblem {
  claim if succeeds { not result.is_empty() and are_apart(result) }

  // Just the moments that should count do, and each at the level that it should.
  claim if succeeds {
    every time: Int { covers(result, time) == @should_count(time, chosen, gaps) }
  }

  claim if succeeds {
    every stretch in result {
      @is_cut_from_entry(stretch) or (gaps is :silent and @is_silent_gap(stretch))
    }
  }

  claim if succeeds {
    result.any(piece => piece.magnitude is :bound(_, _)) == @has_bound_in(chosen)
  }

  claim if gaps is :refused and @has_gap(chosen) { fails TimeProblem.gap(_) }
  claim if fails TimeProblem.gap(gap) { gaps is :refused and @is_first_gap(gap, chosen) }
  claim if fails {
    (fails TimeProblem.gap(_)) or every time: Int { not @should_count(time, chosen, gaps) }
  }

  window = @window(chosen)
  first = @stretches.partition_point(stretch => stretch.interval.end <= window.start)
  var counted = List<Stretch>(), reached = window.start
  for at in first..@stretches.size {
    // The window is done up to `reached`, and no entry that's left has any of that part.
    invariant reached
      == if at == first { window.start } else { min(@stretches[at - 1].interval.end, window.end) }
    invariant window.start <= reached <= window.end
    invariant every i in 0..at { min(@stretches[i].interval.end, window.end) <= reached }
    invariant every i in at..@stretches.size {
      reached <= max(@stretches[i].interval.start, window.start)
        and window.start < @stretches[i].interval.end
    }

    invariant are_apart(counted) and counted.all(piece => piece.interval.end <= reached)
    invariant every time: Int {
      covers(counted, time) == (time < reached and @should_count(time, chosen, gaps))
    }

    invariant every piece in counted {
      @is_cut_from_entry(piece) or (gaps is :silent and @is_silent_gap(piece))
    }

    invariant if gaps is :refused {
      every time in window.start..reached { covers(@stretches, time) }
    }

    invariant counted.any(piece => piece.magnitude is :bound(_, _))
      == any i in first..at { @stretches[i].magnitude is :bound(_, _) }

    stretch = @stretches[at]
    inside = stretch.interval.clipped(window.start, window.end) else break
    if window.clipped(reached, inside.start) is some(gap) { count_gap(edit counted, gap, gaps) }
    counted.push(Stretch { interval: inside, magnitude: stretch.magnitude })
    reached = inside.end
  }

  if window.clipped(reached, window.end) is some(gap) { count_gap(edit counted, gap, gaps) }
  if counted.is_empty() { fail TimeProblem.no_time }
  counted
}

fn count_gap(edit counted: List<Stretch>, gap: Interval, gaps: TimeGaps) fails TimeProblem {
  match gaps {
    :refused => fail TimeProblem.gap(gap)
    :skipped => {}
    :silent => counted.push(Stretch { interval: gap, magnitude: :silence })
  }
}

// Combines this source with an unrelated one, a moment at a time, in this log's reference. Their
// times have to count from the same midnight. `gaps` says what to do with time that only one of
// them has, and time that neither has stays a gap.
pub fn LevelLog.plus_independent(self, other: LevelLog, gaps: TimeGaps = :refused) -> LevelLog
    fails DifferentTimes | Incompatible | OutOfRange {
  claim (fails Incompatible) == not @reference.is_compatible(other.reference)
  claim if gaps is :refused and not @has_same_times(other) { fails }
  claim if fails DifferentTimes(_) { gaps is :refused and not @has_same_times(other) }
  claim if fails OutOfRange(_) {
    any time: Int {
      @should_combine(other, time, gaps, gaps)
        and not (@level_at(time).plus_independent(other.level_at(time)) succeeds)
    }
  }

  claim if succeeds { result.is_laid_out_from(self, other, gaps, gaps) }
  claim if succeeds {
    every stretch in result.stretches {
      every time in stretch.interval.start..stretch.interval.end {
        identical(
          result.as_level(stretch.magnitude),
          @level_at(time).plus_independent(other.level_at(time)),
        )
      }
    }
  }

  // No bound is hidden by a sum, unless the caller skipped its time.
  claim if succeeds {
    every time: Int {
      if (gaps is not :skipped or covers(result.stretches, time))
          and (@level_at(time).is_upper_bound() or other.level_at(time).is_upper_bound()) {
        result.level_at(time).is_upper_bound()
      }
    }
  }

  @combined(other, gaps, gaps, (own, theirs) => power_sum([own, theirs]))
}

// Does what `Level.minus_background` does at each moment, so just some entries may become bounds.
// The two logs' times are treated as in `plus_independent`, except that only the background is ever
// taken for silence. So the result has no time that this total lacks.
pub fn LevelLog.minus_background(
  self,
  background: LevelLog,
  margin: Margin = default_margin,
  gaps: TimeGaps = :refused,
) -> LevelLog fails DifferentTimes | Incompatible | OutOfRange {
  claim (fails Incompatible) == not @reference.is_compatible(background.reference)
  claim if gaps is :refused and not @has_same_times(background) { fails }
  claim if fails DifferentTimes(_) { gaps is :refused and not @has_same_times(background) }
  claim if fails OutOfRange(_) {
    any time: Int {
      @should_combine(background, time, :skipped, gaps)
        and not (@level_at(time).minus_background(background.level_at(time), margin) succeeds)
    }
  }

  claim if succeeds { result.is_laid_out_from(self, background, :skipped, gaps) }
  claim if succeeds {
    every stretch in result.stretches {
      every time in stretch.interval.start..stretch.interval.end {
        identical(
          result.as_level(stretch.magnitude),
          @level_at(time).minus_background(background.level_at(time), margin),
        )
      }
    }
  }

  // Time that the total lacks never gets a level, not even silence.
  claim if succeeds {
    every time: Int {
      if covers(result.stretches, time) { covers(@stretches, time) }
    }
  }

  // No background, however high, makes a source that was heard pass for silence.
  claim if succeeds {
    every stretch in result.stretches {
      if stretch.magnitude is :silence { @level_at(stretch.interval.start).is_silent() }
    }
  }

  total_gaps: TimeGaps = if gaps is :silent { :skipped } else { gaps }
  @combined(background, total_gaps, gaps, (total, noise) => subtract(total, noise, margin))
}

// Cuts time wherever an entry of either log starts or ends, and combines their values in each
// piece. `own_gaps` says what to do with time that just this log lacks, and `their_gaps` with time
// that just the other does.
fn LevelLog.combined(
  self,
  other: LevelLog,
  own_gaps: TimeGaps,
  their_gaps: TimeGaps,
  combine: pure fn(Magnitude, Magnitude) -> Magnitude fails OutOfRange,
) -> LevelLog fails DifferentTimes | Incompatible | OutOfRange {
  claim (fails Incompatible) == not @reference.is_compatible(other.reference)
  claim if any time: Int { @should_refuse(other, time, own_gaps, their_gaps) } { fails }
  claim if fails DifferentTimes(_) {
    any time: Int { @should_refuse(other, time, own_gaps, their_gaps) }
  }

  claim if fails OutOfRange(_) {
    any time: Int {
      @should_combine(other, time, own_gaps, their_gaps)
        and not (other.level_at(time).magnitude_in(@reference) returns second
          and combine(@magnitude_at(time), second) succeeds)
    }
  }

  claim if succeeds { result.is_laid_out_from(self, other, own_gaps, their_gaps) }
  claim if succeeds {
    every stretch in result.stretches {
      every time in stretch.interval.start..stretch.interval.end {
        other.level_at(time).magnitude_in(@reference) returns second
          and combine(@magnitude_at(time), second) returns expected
          and identical(stretch.magnitude, expected)
      }
    }
  }

  offset = other.reference.offset_to(@reference)
  var stretches = List<Stretch>(), reached = 0
  loop {
    // All the time before `reached` is done.
    decreases all_time.end - reached
    invariant reached == 0
      or reached == all_time.end
      or @is_cut_at(reached)
      or other.is_cut_at(reached)
    invariant are_apart(stretches) and stretches.all(stretch => stretch.interval.end <= reached)
    invariant every time: Int {
      covers(stretches, time)
        == (time < reached and @should_combine(other, time, own_gaps, their_gaps))
    }

    invariant every time in 0..reached { not @should_refuse(other, time, own_gaps, their_gaps) }

    invariant stretches.all(stretch => @is_piece(other, stretch.interval))

    (own, own_cut) = @steady_from(reached)
    (theirs, their_cut) = other.steady_from(reached)
    piece = all_time.clipped(reached, min(own_cut, their_cut)) else break
    reached = piece.end
    match (own, own_gaps, theirs, their_gaps) {
      // A gap that's skipped is crossed in one step, however many entries the other log has in it.
      (none, :skipped, _, _) => reached = own_cut
      (_, _, none, :skipped) => reached = their_cut
      (none, _, none, _) => {}
      (none, :refused, _, _) => fail DifferentTimes { interval: other.extended(piece, own_cut) }
      (_, _, none, :refused) => fail DifferentTimes { interval: @extended(piece, their_cut) }
      (some(_), _, some(_), _) | (none, :silent, _, _) | (_, _, none, :silent) => {
        magnitude = combine(own else :silence, (theirs else :silence).shifted(offset))
        stretches.push(Stretch { interval: piece, magnitude })
      }
    }
  }

  LevelLog { reference: @reference, stretches }
}

// Returns the value at a time, or none in a gap, and the next time that an entry starts or ends. If
// none does, that's the last time of all.
fn LevelLog.steady_from(self, time: Int) -> (Magnitude?, Int) {
  claim result.1 <= all_time.end and if time < all_time.end { time < result.1 }
  claim @is_cut_at(result.1) or (result.0 is none and result.1 == all_time.end)
  claim every later in time + 1..result.1 { not @is_cut_at(later) }
  claim every later in time..result.1 {
    covers(@stretches, later) == (result.0 is not none)
      and identical(@magnitude_at(later), result.0 else :silence)
  }

  at = @stretches.partition_point(stretch => stretch.interval.end <= time)
  next = @stretches.get(at) else return (none, all_time.end)
  if time < next.interval.start {
    (none, next.interval.start)
  } else {
    (next.magnitude, next.interval.end)
  }
}

// Extends a piece of an entry through the entries that follow with no gap, but not beyond `limit`.
fn LevelLog.extended(self, piece: Interval, limit: Int) -> Interval {
  var whole = piece
  for stretch in @stretches {
    if stretch.interval.start > whole.end { break }
    if stretch.interval.clipped(whole.end, limit) is some(more) { whole = whole.through(more) }
  }

  whole
}

fn LevelLog.window(self, chosen: Interval?) -> Interval fails TimeProblem {
  claim if succeeds {
    every time: Int { @is_in_window(time, chosen) == result.holds(time) }
  }

  chosen else @extent() else fail TimeProblem.no_time
}

// Returns the time from the first start to the last end, or none if the log is empty.
fn LevelLog.extent(self) -> Interval? {
  first = try @stretches.first()
  last = try @stretches.last()
  first.interval.through(last.interval)
}

fn LevelLog.as_level(self, magnitude: Magnitude) -> Level {
  Level.from_magnitude(magnitude, @reference)
}

// Adding in either order gives the same times. This is only here for its proof, which needs the
// logs' private fields.
internal fn add_in_either_order(
  first: LevelLog,
  second: LevelLog,
  gaps: TimeGaps,
) -> (LevelLog, LevelLog) {
  claim if succeeds {
    every one in result.0.stretches {
      result.1.stretches.any(other => other.interval == one.interval)
    }
  }

  (first.plus_independent(second, gaps), second.plus_independent(first, gaps))
}

// Whether the stretches go from early to late, and no moment is in two of them.
spec fn are_apart(stretches: [Stretch]) -> Bool {
  every i in 1..stretches.size { stretches[i - 1].interval.end <= stretches[i].interval.start }
}

spec fn covers(stretches: [Stretch], time: Int) -> Bool {
  stretches.any(stretch => stretch.interval.holds(time))
}

spec fn LevelLog.has_entry(self, interval: Interval, level: Level) -> Bool {
  any stretch in @stretches {
    stretch.interval == interval and identical(@as_level(stretch.magnitude), level)
  }
}

spec fn LevelLog.is_in_window(self, time: Int, chosen: Interval?) -> Bool {
  if chosen is some(window) { return window.holds(time) }
  not @stretches.is_empty()
    and @stretches[0].interval.start <= time < @stretches[@stretches.size - 1].interval.end
}

spec fn LevelLog.has_bound_in(self, chosen: Interval?) -> Bool {
  any entry in @stretches {
    entry.magnitude is :bound(_, _)
      and if chosen is some(window) {
        entry.interval.start < window.end and window.start < entry.interval.end
      }
  }
}

spec fn LevelLog.should_count(self, time: Int, window: Interval?, gaps: TimeGaps) -> Bool {
  @is_in_window(time, window) and (gaps is :silent or covers(@stretches, time))
}

// Whether every moment of some 24 hours in a row counts.
spec fn LevelLog.counts_whole_day(self, window: Interval?, gaps: TimeGaps) -> Bool {
  any start: Int {
    every time in start..start + 86_400_000 { @should_count(time, window, gaps) }
  }
}

spec fn LevelLog.is_unmeasured(self, time: Int, window: Interval?) -> Bool {
  @is_in_window(time, window) and not covers(@stretches, time)
}

spec fn LevelLog.has_gap(self, window: Interval?) -> Bool {
  any time: Int { @is_unmeasured(time, window) }
}

// Whether this is all of the unmeasured time in the window, up to and including its own end.
spec fn LevelLog.is_first_gap(self, gap: Interval, window: Interval?) -> Bool {
  every time: Int {
    if time <= gap.end { @is_unmeasured(time, window) == gap.holds(time) }
  }
}

spec fn LevelLog.is_cut_from_entry(self, piece: Stretch) -> Bool {
  any entry in @stretches {
    entry.interval.start <= piece.interval.start
      and piece.interval.end <= entry.interval.end
      and identical(piece.magnitude, entry.magnitude)
  }
}

spec fn LevelLog.is_silent_gap(self, piece: Stretch) -> Bool {
  piece.magnitude is :silence and every entry in @stretches {
    entry.interval.end <= piece.interval.start or piece.interval.end <= entry.interval.start
  }
}

// Returns the value of the entry that has a time, or silence if none does.
spec fn LevelLog.magnitude_at(self, time: Int) -> Magnitude {
  entry = @stretches.first_where(stretch => stretch.interval.holds(time)) else return :silence
  entry.magnitude
}

spec fn LevelLog.level_at(self, time: Int) -> Level { @as_level(@magnitude_at(time)) }

spec fn LevelLog.is_cut_at(self, time: Int) -> Bool {
  any entry in @stretches { entry.interval.start == time or entry.interval.end == time }
}

spec fn LevelLog.has_same_times(self, other: LevelLog) -> Bool {
  every time: Int { covers(@stretches, time) == covers(other.stretches, time) }
}

spec fn LevelLog.should_combine(
  self,
  other: LevelLog,
  time: Int,
  own_gaps: TimeGaps,
  their_gaps: TimeGaps,
) -> Bool {
  if covers(@stretches, time) {
    covers(other.stretches, time) or their_gaps is :silent
  } else {
    covers(other.stretches, time) and own_gaps is :silent
  }
}

spec fn LevelLog.should_refuse(
  self,
  other: LevelLog,
  time: Int,
  own_gaps: TimeGaps,
  their_gaps: TimeGaps,
) -> Bool {
  if covers(@stretches, time) {
    not covers(other.stretches, time) and their_gaps is :refused
  } else {
    covers(other.stretches, time) and own_gaps is :refused
  }
}

// Whether an interval runs from one cut in either log to the very next.
spec fn LevelLog.is_piece(self, other: LevelLog, piece: Interval) -> Bool {
  (@is_cut_at(piece.start) or other.is_cut_at(piece.start))
    and (@is_cut_at(piece.end) or other.is_cut_at(piece.end))
    and every time in piece.start + 1..piece.end {
      not @is_cut_at(time) and not other.is_cut_at(time)
    }
}

spec fn LevelLog.is_laid_out_from(
  self,
  first: LevelLog,
  second: LevelLog,
  first_gaps: TimeGaps,
  second_gaps: TimeGaps,
) -> Bool {
  identical(@reference, first.reference)
    and @stretches.all(stretch => first.is_piece(second, stretch.interval))
    and every time: Int {
      covers(@stretches, time) == first.should_combine(second, time, first_gaps, second_gaps)
    }
}

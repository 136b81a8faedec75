import ./average { Share, Weight, spread, weighted_mean }
import ./exceeded { Percent, exceeded }
import ./interval { Interval, TimeProblem, ms_per_hour }
import ./level { Level }
import ./magnitude { Magnitude }
import ./numbers { InvalidNumber, OutOfRange }
import ./period { Period, PeriodProblem, check_cover, day_evening_and_night }
import ./reference { Incompatible, Reference }

// Levels over time, all in one reference. There may be gaps between its entries.
// It isn't called Log, since that's the port that programs write their messages to.
pub type LevelLog {
  pub readonly reference: Reference,
  // These go from early to late.
  stretches: List<Stretch>,
}

LevelLog is Equal

// A value that's steady through an interval.
data Stretch { interval: Interval, magnitude: Magnitude }

// Makes a log from intervals and their levels, in any order, and converts each to the reference.
pub fn LevelLog.new(entries: [(Interval, Level)], take reference: Reference) -> LevelLog
    fails Incompatible | OutOfRange | TimeProblem {
  var stretches = entries.map(((interval, level)) => Stretch {
    interval,
    magnitude: level.magnitude_in(reference),
  })

  stretches.sort_by_int(stretch => stretch.interval.start)
  for i in 1..stretches.size {
    earlier = stretches[i - 1].interval
    later = stretches[i].interval
    if earlier.end > later.start { fail TimeProblem.overlap(earlier, later) }
  }

  LevelLog { reference, stretches }
}

// Makes a log from durations in milliseconds and their levels, laid end to end from 0.
pub fn LevelLog.from_durations(entries: [(Int, Level)], take reference: Reference) -> LevelLog
    fails Incompatible | InvalidNumber | OutOfRange | TimeProblem {
  var stretches = List<Stretch>(), start = 0
  for (duration, level) in entries {
    end = start.checked_add(duration)
      else fail InvalidNumber { what: "duration", value: F64(duration) }
    stretches.push(Stretch {
      interval: Interval(start, end),
      magnitude: level.magnitude_in(reference),
    })

    start = end
  }

  LevelLog { reference, stretches }
}

// Returns each interval with its level, from early to late.
pub fn LevelLog.entries(self) -> List<(Interval, Level)> {
  @stretches.map(stretch => (stretch.interval, @as_level(stretch.magnitude)))
}

// What to do with time in a window that has no entry. Skipping it takes it to be like the rest, and
// silence may understate it, so the caller has to ask for either.
pub type TimeGaps = refused | skipped | silent

// Returns the mean by power, with each entry weighted by its time in the window. Here and below,
// the default window runs from the first start to the last end.
pub fn LevelLog.equivalent(self, window: Interval? = none, gaps: TimeGaps = :refused) -> Level
    fails OutOfRange | TimeProblem {
  @as_level(weighted_mean(by_duration(@counted(window, gaps))))
}

// Returns the level that would give the window's energy in `duration` milliseconds.
pub fn LevelLog.exposure(
  self,
  window: Interval? = none,
  gaps: TimeGaps = :refused,
  duration: Int = 8 * ms_per_hour,
) -> Level fails InvalidNumber | OutOfRange | TimeProblem {
  if duration <= 0 {
    fail InvalidNumber { what: "duration", value: F64(duration) }
  }

  @as_level(spread(by_duration(@counted(window, gaps)), duration))
}

// Takes each period's equivalent level with its gain, and averages those by the periods' hours,
// however much of each was measured. The periods have to cover the 24 hours exactly once.
pub fn LevelLog.day_evening_night(
  self,
  window: Interval? = none,
  gaps: TimeGaps = :refused,
  periods: [Period] = day_evening_and_night,
) -> Level fails OutOfRange | PeriodProblem | TimeProblem {
  check_cover(periods)
  counted = @counted(window, gaps)
  @as_level(weighted_mean(periods.map(period => share_of_day(period, counted))))
}

fn share_of_day(period: Period, counted: [Stretch]) -> Share fails OutOfRange | PeriodProblem {
  shares = counted.filter_map(stretch => Share {
    magnitude: stretch.magnitude,
    weight: try Weight.of(period.time_in(stretch.interval)),
  })

  if shares.is_empty() { fail PeriodProblem.no_time_in(period) }
  Share { magnitude: weighted_mean(shares).apply(period.gain), weight: period.hours() }
}

// Returns the lowest level in the window such that at most `percent` of the counted time is higher.
// So 0 gives the highest level and 100 the lowest, and nothing is interpolated.
pub fn LevelLog.exceeded_for(
  self,
  percent: Int,
  window: Interval? = none,
  gaps: TimeGaps = :refused,
) -> Level fails InvalidNumber | TimeProblem {
  checked = Percent.of(percent) else fail InvalidNumber { what: "percentage", value: F64(percent) }
  @as_level(exceeded(by_duration(@counted(window, gaps)), checked))
}

fn by_duration(stretches: [Stretch]) -> List<Share> {
  stretches.map(stretch => Share {
    magnitude: stretch.magnitude,
    weight: stretch.interval.duration(),
  })
}

// Returns the time that counts, from early to late. Every answer starts from here.
fn LevelLog.counted(self, chosen: Interval?, gaps: TimeGaps) -> List<Stretch> fails TimeProblem {
  window = chosen else @extent() else fail TimeProblem.no_time
  first = @stretches.partition_point(stretch => stretch.interval.end <= window.start)
  var counted = List<Stretch>(), reached = window.start
  for stretch in @stretches[first..] {
    inside = stretch.interval.between(window.start, window.end) else break
    if window.between(reached, inside.start) is some(gap) { count_gap(edit counted, gap, gaps) }
    counted.push(Stretch { interval: inside, magnitude: stretch.magnitude })
    reached = inside.end
  }

  if window.between(reached, window.end) is some(gap) { count_gap(edit counted, gap, gaps) }
  if counted.is_empty() { fail TimeProblem.no_time }
  counted
}

fn count_gap(edit counted: List<Stretch>, gap: Interval, gaps: TimeGaps) fails TimeProblem {
  match gaps {
    :refused => fail TimeProblem.gap(gap)
    :skipped => {}
    :silent => counted.push(Stretch { interval: gap, magnitude: :silence })
  }
}

// Returns the time from the first start to the last end, or none if the log is empty.
fn LevelLog.extent(self) -> Interval? {
  first = try @stretches.first()
  last = try @stretches.last()
  first.interval.through(last.interval)
}

fn LevelLog.as_level(self, magnitude: Magnitude) -> Level {
  Level.from_magnitude(magnitude, @reference)
}

// The four answers that a log gives, and the time that counts in them.

part of level_log

// Returns the mean by power, with each entry weighted by its time in the window. Here and below,
// the default window runs from the first start to the last end.
pub fn LevelLog.equivalent(self, window: Interval? = none, gaps: TimeGaps = :refused) -> Level
    fails OutOfRange | TimeProblem {
  claim if gaps is :refused and @has_gap(window) { fails TimeProblem.gap(_) }
  claim if succeeds {
    identical(result.reference, @reference) and result.is_upper_bound() == @has_bound_in(window)
  }

  claim if succeeds {
    is_among(result.magnitude, @counted(window, gaps).map(stretch => stretch.magnitude))
  }

  @as_level(weighted_mean(by_duration(@counted(window, gaps))))
}

// Returns the level that would give the window's energy in `duration` milliseconds.
pub fn LevelLog.exposure(
  self,
  window: Interval? = none,
  gaps: TimeGaps = :refused,
  duration: Int = 8 * ms_per_hour,
) -> Level fails InvalidNumber | OutOfRange | TimeProblem {
  claim if gaps is :refused and @has_gap(window) { fails }
  claim if succeeds {
    identical(result.reference, @reference) and result.is_upper_bound() == @has_bound_in(window)
  }

  if duration <= 0 {
    fail InvalidNumber { what: "duration", value: F64(duration) }
  }

  @as_level(spread(by_duration(@counted(window, gaps)), duration))
}

// Takes each period's equivalent level with its gain, and averages those by the periods' hours,
// however much of each was measured. The periods have to cover the 24 hours exactly once, and the
// window has to be at least that long unless gaps are skipped.
pub fn LevelLog.day_evening_night(
  self,
  window: Interval? = none,
  gaps: TimeGaps = :refused,
  periods: [Period] = day_evening_and_night,
) -> Level fails OutOfRange | PeriodProblem | TimeProblem {
  claim if gaps is :refused and @has_gap(window) { fails }
  claim if succeeds {
    identical(result.reference, @reference) and result.is_upper_bound() == @has_bound_in(window)
  }

  claim if succeeds { cover_once(periods) }

  // Unless the caller skips gaps, no time of day is missing from the answer.
  claim if succeeds and gaps is not :skipped { @counts_whole_day(window, gaps) }
  claim if fails TimeProblem.shorter_than_a_day {
    gaps is not :skipped and not @counts_whole_day(window, gaps)
  }

  check_cover(periods)
  counted = @counted(window, gaps)
  prove every stretch in counted {
    periods.any(period => period.time_in(stretch.interval) > 0)
  } by {
    is_in_some_period(stretch.interval, periods)
  }

  mean = weighted_mean(periods.map(period => share_of_day(period, counted)))

  // This comes last, since the other refusals say more, such as which period has no time.
  if gaps is not :skipped and @window(window).duration() < ms_per_day {
    fail TimeProblem.shorter_than_a_day
  }

  spec start = @window(window).start
  prove if gaps is not :skipped {
    every time in start..start + whole_day { @should_count(time, window, gaps) }
  }

  @as_level(mean)
}

fn share_of_day(period: Period, counted: [Stretch]) -> Share fails OutOfRange | PeriodProblem {
  claim (fails PeriodProblem) == counted.all(stretch => period.time_in(stretch.interval) == 0)
  claim if succeeds {
    (result.magnitude is :bound(_, _)) == counted.any(
      stretch => stretch.magnitude is :bound(_, _) and period.time_in(stretch.interval) > 0
    )
  }

  shares = counted.filter_map(stretch => Share {
    magnitude: stretch.magnitude,
    weight: try Weight.of(period.time_in(stretch.interval)),
  })

  if shares.is_empty() { fail PeriodProblem.no_time_in(period) }
  Share { magnitude: weighted_mean(shares).apply(period.gain), weight: period.hours() }
}

// Returns the lowest level in the window such that at most `percent` of the counted time is higher.
// So 0 gives the highest level and 100 the lowest, and nothing is interpolated.
pub fn LevelLog.exceeded_for(
  self,
  percent: Int,
  window: Interval? = none,
  gaps: TimeGaps = :refused,
) -> Level fails InvalidNumber | TimeProblem {
  claim if gaps is :refused and @has_gap(window) { fails }
  claim if succeeds {
    identical(result.reference, @reference)
      and result.is_upper_bound() == (@has_bound_in(window) and not result.is_silent())
  }

  claim (fails InvalidNumber) == not (0 <= percent <= 100)
  claim if succeeds {
    are_ends_exceeded(result.magnitude, by_duration(@counted(window, gaps)), percent)
  }

  checked = Percent.of(percent) else fail InvalidNumber { what: "percentage", value: F64(percent) }
  @as_level(exceeded(by_duration(@counted(window, gaps)), checked))
}

fn by_duration(stretches: [Stretch]) -> List<Share> {
  claim result.size == stretches.size
  claim every i, stretch in stretches {
    identical(result[i].magnitude, stretch.magnitude)
      and result[i].weight == stretch.interval.end - stretch.interval.start
  }

  stretches.map(stretch => Share {
    magnitude: stretch.magnitude,
    weight: stretch.interval.duration(),
  })
}

// Returns the time that counts, from early to late. Every answer starts from here.
fn LevelLog.counted(self, chosen: Interval?, gaps: TimeGaps) -> List<Stretch> fails TimeProblem {
  claim if succeeds { not result.is_empty() and are_apart(result) }

  // Just the moments that should count do, and each at the level that it should.
  claim if succeeds {
    every time: Int { covers(result, time) == @should_count(time, chosen, gaps) }
  }

  claim if succeeds {
    every stretch in result {
      @is_cut_from_entry(stretch) or (gaps is :silent and @is_silent_gap(stretch))
    }
  }

  claim if succeeds {
    result.any(piece => piece.magnitude is :bound(_, _)) == @has_bound_in(chosen)
  }

  claim if gaps is :refused and @has_gap(chosen) { fails TimeProblem.gap(_) }
  claim if fails TimeProblem.gap(gap) { gaps is :refused and @is_first_gap(gap, chosen) }
  claim if fails {
    (fails TimeProblem.gap(_)) or every time: Int { not @should_count(time, chosen, gaps) }
  }

  window = @window(chosen)
  first = @stretches.partition_point(stretch => stretch.interval.end <= window.start)
  var counted = List<Stretch>(), reached = window.start
  for at in first..@stretches.size {
    // The window is done up to `reached`, and no entry that's left has any of that part.
    invariant reached
      == if at == first { window.start } else { min(@stretches[at - 1].interval.end, window.end) }
    invariant window.start <= reached <= window.end
    invariant every i in 0..at { min(@stretches[i].interval.end, window.end) <= reached }
    invariant every i in at..@stretches.size {
      reached <= max(@stretches[i].interval.start, window.start)
        and window.start < @stretches[i].interval.end
    }

    invariant are_apart(counted) and counted.all(piece => piece.interval.end <= reached)
    invariant every time: Int {
      covers(counted, time) == (time < reached and @should_count(time, chosen, gaps))
    }

    invariant every piece in counted {
      @is_cut_from_entry(piece) or (gaps is :silent and @is_silent_gap(piece))
    }

    invariant if gaps is :refused {
      every time in window.start..reached { covers(@stretches, time) }
    }

    invariant counted.any(piece => piece.magnitude is :bound(_, _))
      == any i in first..at { @stretches[i].magnitude is :bound(_, _) }

    stretch = @stretches[at]
    inside = stretch.interval.clipped(window.start, window.end) else break
    if window.clipped(reached, inside.start) is some(gap) { count_gap(edit counted, gap, gaps) }
    counted.push(Stretch { interval: inside, magnitude: stretch.magnitude })
    reached = inside.end
  }

  if window.clipped(reached, window.end) is some(gap) { count_gap(edit counted, gap, gaps) }
  if counted.is_empty() { fail TimeProblem.no_time }
  counted
}

fn count_gap(edit counted: List<Stretch>, gap: Interval, gaps: TimeGaps) fails TimeProblem {
  match gaps {
    :refused => fail TimeProblem.gap(gap)
    :skipped => {}
    :silent => counted.push(Stretch { interval: gap, magnitude: :silence })
  }
}

fn LevelLog.window(self, chosen: Interval?) -> Interval fails TimeProblem {
  claim if succeeds {
    every time: Int { @is_in_window(time, chosen) == result.holds(time) }
  }

  chosen else @extent() else fail TimeProblem.no_time
}

// Returns the time from the first start to the last end, or none if the log is empty.
fn LevelLog.extent(self) -> Interval? {
  first = try @stretches.first()
  last = try @stretches.last()
  first.interval.through(last.interval)
}

spec fn LevelLog.is_in_window(self, time: Int, chosen: Interval?) -> Bool {
  if chosen is some(window) { return window.holds(time) }
  not @stretches.is_empty()
    and @stretches[0].interval.start <= time < @stretches[@stretches.size - 1].interval.end
}

spec fn LevelLog.has_bound_in(self, chosen: Interval?) -> Bool {
  any entry in @stretches {
    entry.magnitude is :bound(_, _)
      and if chosen is some(window) {
        entry.interval.start < window.end and window.start < entry.interval.end
      }
  }
}

spec fn LevelLog.should_count(self, time: Int, window: Interval?, gaps: TimeGaps) -> Bool {
  @is_in_window(time, window) and (gaps is :silent or covers(@stretches, time))
}

// The milliseconds in 24 hours. Claims use this, so that a slip in `ms_per_day` can't change them.
const whole_day = 86_400_000

// Whether every moment of some 24 hours in a row counts.
spec fn LevelLog.counts_whole_day(self, window: Interval?, gaps: TimeGaps) -> Bool {
  any start: Int {
    every time in start..start + whole_day { @should_count(time, window, gaps) }
  }
}

spec fn LevelLog.is_unmeasured(self, time: Int, window: Interval?) -> Bool {
  @is_in_window(time, window) and not covers(@stretches, time)
}

spec fn LevelLog.has_gap(self, window: Interval?) -> Bool {
  any time: Int { @is_unmeasured(time, window) }
}

// Whether this is all of the unmeasured time in the window, up to and including its own end.
spec fn LevelLog.is_first_gap(self, gap: Interval, window: Interval?) -> Bool {
  every time: Int {
    if time <= gap.end { @is_unmeasured(time, window) == gap.holds(time) }
  }
}

spec fn LevelLog.is_cut_from_entry(self, piece: Stretch) -> Bool {
  any entry in @stretches {
    entry.interval.start <= piece.interval.start
      and piece.interval.end <= entry.interval.end
      and identical(piece.magnitude, entry.magnitude)
  }
}

spec fn LevelLog.is_silent_gap(self, piece: Stretch) -> Bool {
  piece.magnitude is :silence and every entry in @stretches {
    entry.interval.end <= piece.interval.start or piece.interval.end <= entry.interval.start
  }
}

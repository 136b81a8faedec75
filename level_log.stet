// Making a log and reading it back. The rest is in parts, so that a log's fields can stay private.

part log_answers, log_combining

import ./average { Share, Weight, is_among, spread, weighted_mean }
import ./background { Margin, default_margin, subtract }
import ./exceeded { Percent, are_ends_exceeded, exceeded }
import ./interval { DifferentTimes, Interval, TimeProblem, all_time, ms_per_day, ms_per_hour }
import ./level { Level }
import ./magnitude { Magnitude, power_sum }
import ./numbers { InvalidNumber, OutOfRange }
import ./period {
  Period, PeriodProblem, check_cover, cover_once, day_evening_and_night, is_in_some_period,
}
import ./reference { Incompatible, Reference }

// Levels over time, all in one reference. There may be gaps between its entries.
// It isn't called Log, since that's the port that programs write their messages to.
pub type LevelLog {
  pub readonly reference: Reference,
  // These go from early to late.
  stretches: List<Stretch>,
}
  // No moment is in two entries, so none is counted twice.
  claim are_apart(@stretches)

LevelLog is Equal

// A value that's steady through an interval.
data Stretch { interval: Interval, magnitude: Magnitude }

// What to do with time that has no entry, in a window or in one of two logs. Skipping it or taking
// it for silence can both mislead, so the caller has to ask for either.
pub type TimeGaps =
  | refused
  // The time is left out. An average or the level exceeded is then of the rest, an exposure is the
  // same as with silence, and a combined log lacks that time.
  | skipped
  // The time counts as silence. But a total is never taken for silence to remove a background.
  | silent

// Makes a log from intervals and their levels, in any order, and converts each to the reference.
pub fn LevelLog.new(entries: [(Interval, Level)], take reference: Reference) -> LevelLog
    fails Incompatible | OutOfRange | TimeProblem {
  claim if entries.any(entry => not entry.1.reference.is_compatible(old reference)) { fails }
  claim if fails Incompatible(_) {
    entries.any(entry => not entry.1.reference.is_compatible(old reference))
  }

  claim if fails TimeProblem(_) {
    any i, (one, _) in entries {
      any j, (other, _) in entries { i != j and one.start < other.end and other.start < one.end }
    }
  }

  claim if succeeds { result.stretches.size == entries.size }
  claim if succeeds {
    identical(result.reference, old reference) and every (interval, level) in entries {
      result.has_entry(interval, level.relative_to(old reference))
    }
  }

  var stretches = entries.map(((interval, level)) => Stretch {
    interval,
    magnitude: level.magnitude_in(reference),
  })

  stretches.sort_by_int(stretch => stretch.interval.start)
  for i in 1..stretches.size {
    earlier = stretches[i - 1].interval
    later = stretches[i].interval
    if earlier.end > later.start { fail TimeProblem.overlap(earlier, later) }
  }

  LevelLog { reference, stretches }
}

// Makes a log from durations in milliseconds and their levels, laid end to end from 0.
pub fn LevelLog.from_durations(entries: [(Int, Level)], take reference: Reference) -> LevelLog
    fails Incompatible | InvalidNumber | OutOfRange | TimeProblem {
  claim if succeeds {
    identical(result.reference, old reference) and result.stretches.size == entries.size
  }

  claim if succeeds {
    every i, stretch in result.stretches {
      stretch.interval.start == (if i == 0 { 0 } else { result.stretches[i - 1].interval.end })
        and stretch.interval.end == stretch.interval.start + entries[i].0
        and identical(stretch.magnitude, entries[i].1.relative_to(old reference).magnitude)
    }
  }

  var stretches = List<Stretch>(), start = 0
  for (duration, level) in entries {
    end = start.checked_add(duration)
      else fail InvalidNumber { what: "duration", value: F64(duration) }
    stretches.push(Stretch {
      interval: Interval(start, end),
      magnitude: level.magnitude_in(reference),
    })

    start = end
  }

  LevelLog { reference, stretches }
}

// Returns each interval with its level, from early to late.
pub fn LevelLog.entries(self) -> List<(Interval, Level)> {
  claim result.size == @stretches.size
  claim every i, (interval, level) in result {
    interval == @stretches[i].interval and identical(level, @as_level(@stretches[i].magnitude))
  }

  @stretches.map(stretch => (stretch.interval, @as_level(stretch.magnitude)))
}

fn LevelLog.as_level(self, magnitude: Magnitude) -> Level {
  Level.from_magnitude(magnitude, @reference)
}

// Whether the stretches go from early to late, and no moment is in two of them.
spec fn are_apart(stretches: [Stretch]) -> Bool {
  every i in 1..stretches.size { stretches[i - 1].interval.end <= stretches[i].interval.start }
}

spec fn covers(stretches: [Stretch], time: Int) -> Bool {
  stretches.any(stretch => stretch.interval.holds(time))
}

spec fn LevelLog.has_entry(self, interval: Interval, level: Level) -> Bool {
  any stretch in @stretches {
    stretch.interval == interval and identical(@as_level(stretch.magnitude), level)
  }
}

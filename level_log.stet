import ./interval { Interval, TimeProblem }
import ./level { Level }
import ./magnitude { Magnitude }
import ./numbers { InvalidNumber, OutOfRange }
import ./reference { Incompatible, Reference }

// Levels over time, all in one reference. There may be gaps between its entries.
// It isn't called Log, since that's the port that programs write their messages to.
pub type LevelLog {
  pub readonly reference: Reference,
  // These go from early to late.
  stretches: List<Stretch>,
}

LevelLog is Equal

// A value that's steady through an interval.
data Stretch { interval: Interval, magnitude: Magnitude }

// Makes a log from intervals and their levels, in any order, and converts each to the reference.
pub fn LevelLog.new(entries: [(Interval, Level)], take reference: Reference) -> LevelLog
    fails Incompatible | OutOfRange | TimeProblem {
  var stretches = entries.map(((interval, level)) => Stretch {
    interval,
    magnitude: level.magnitude_in(reference),
  })

  stretches.sort_by_int(stretch => stretch.interval.start)
  for i in 1..stretches.size {
    earlier = stretches[i - 1].interval
    later = stretches[i].interval
    if earlier.end > later.start { fail TimeProblem.overlap(earlier, later) }
  }

  LevelLog { reference, stretches }
}

// Makes a log from durations in milliseconds and their levels, laid end to end from 0.
pub fn LevelLog.from_durations(entries: [(Int, Level)], take reference: Reference) -> LevelLog
    fails Incompatible | InvalidNumber | OutOfRange | TimeProblem {
  var stretches = List<Stretch>(), start = 0
  for (duration, level) in entries {
    end = start.checked_add(duration)
      else fail InvalidNumber { what: "duration", value: F64(duration) }
    stretches.push(Stretch {
      interval: Interval(start, end),
      magnitude: level.magnitude_in(reference),
    })

    start = end
  }

  LevelLog { reference, stretches }
}

// Returns each interval with its level, from early to late.
pub fn LevelLog.entries(self) -> List<(Interval, Level)> {
  @stretches.map(stretch => (stretch.interval, @as_level(stretch.magnitude)))
}

fn LevelLog.as_level(self, magnitude: Magnitude) -> Level {
  Level.from_magnitude(magnitude, @reference)
}

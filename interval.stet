// Times are whole milliseconds after a midnight that the caller picks.

import ./numbers { InvalidNumber }

pub const ms_per_hour = 3_600_000
pub const ms_per_day = 24 * ms_per_hour

// This is a little over 300 years.
pub const last_time = 10_000_000_000_000

// The time from a start until just before an end.
pub type Interval { pub readonly start: Int, pub readonly end: Int }
  where 0 <= start < end <= last_time

Interval is Equal

Interval is Shown {
  fn text(self) -> Text { "{@start} to {@end} ms" }
}

internal const all_time: Interval = Interval { start: 0, end: last_time }

// Makes an interval from two times in milliseconds, each from 0 to 10^13.
pub fn Interval.new(start: Int, end: Int) -> Interval fails InvalidNumber | TimeProblem {
  // The limit is written out, so that a slip in `last_time` can't change this claim too.
  claim succeeds == (0 <= start < end <= 10_000_000_000_000)
  claim if succeeds { result.start == start and result.end == end }

  if end <= start { fail TimeProblem.end_not_after_start(start, end) }
  if start < 0 { fail InvalidNumber { what: "start time", value: F64(start) } }
  if end > last_time { fail InvalidNumber { what: "end time", value: F64(end) } }
  Interval { start, end }
}

// Returns the length in milliseconds.
pub fn Interval.duration(self) -> Int { @end - @start }

internal spec fn Interval.holds(self, time: Int) -> Bool { @start <= time < @end }

// Returns the part of this interval that's between two times, or none if no part is.
internal fn Interval.clipped(self, from: Int, to: Int) -> Interval? {
  start = max(@start, from)
  end = min(@end, to)
  if start < end { Interval { start, end } } else { none }
}

// Returns the shortest interval that holds both.
internal fn Interval.through(self, other: Interval) -> Interval {
  Interval { start: min(@start, other.start), end: max(@end, other.end) }
}

// Why some times can't be used.
pub type TimeProblem =
  | end_not_after_start(start: Int, end: Int)
  | overlap(Interval, Interval)
  // This is the first part of the window that has no entry.
  | gap(Interval)
  // All of the window was skipped, or the log is empty and no window was given.
  | no_time
  // A day-evening-night level needs a window of 24 hours, unless gaps are skipped.
  | shorter_than_a_day

TimeProblem is Shown {
  fn text(self) -> Text {
    match self {
      :end_not_after_start(start, end) => "the end at {end} ms isn't after the start at {start} ms"
      :overlap(earlier, later) => "the entries from {earlier} and from {later} overlap"
      :gap(gap) => "the log has no entry from {gap}"
      :no_time => "the window has no time to count"
      :shorter_than_a_day => "the window is shorter than a day"
    }
  }
}

// Why two logs can't be combined. This is the first time that one has and the other doesn't.
pub data DifferentTimes { interval: Interval }

DifferentTimes is Shown {
  fn text(self) -> Text { "only one of the two logs covers {@interval}" }
}

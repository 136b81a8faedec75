// Parts of the day. Every day has 24 hours, since clock changes aren't known.

import ./gain { Gain }
import ./interval { Interval, last_time, ms_per_day, ms_per_hour }
import ./numbers { InvalidNumber }

// Both 0 and 24 are midnight.
type Hour = Int where 0 <= it <= 24

// The same hours of every day, and the gain that's put on their level as a penalty.
pub type Period { pub readonly from: Hour, pub readonly to: Hour, pub readonly gain: Gain }

Period is Equal

Period is Shown {
  fn text(self) -> Text { "{on_the_clock(@from)} to {on_the_clock(@to)}" }
}

fn on_the_clock(hour: Int) -> Text { "{hour.zero_pad(2)}:00" }

// Makes a period from two hours of the day, so `Period(23, 7, 10)` is the night with its 10 dB. One
// that ends at the hour when it starts lasts the whole day.
pub fn Period.new(from: Int, to: Int, gain: Gain = 0) -> Period fails InvalidNumber {
  Period { from: checked_hour(from), to: checked_hour(to), gain }
}

fn checked_hour(hour: Int) -> Hour fails InvalidNumber {
  Hour.of(hour) else fail InvalidNumber { what: "hour of the day", value: F64(hour) }
}

pub const day_evening_and_night: List<Period> = [
  Period(7, 19),
  Period(19, 23, 5),
  Period(23, 7, 10),
]

// Returns how many hours of each day the period has.
pub fn Period.hours(self) -> Int {
  // The remainder goes round the clock, so 23 to 7 is 8 hours. Taking 1 off before it and adding 1
  // after makes the answer 1 to 24 and not 0 to 23, so 7 to 7 is the whole day.
  (@to - @from - 1).floor_mod(24) + 1
}

// Returns how many of an interval's milliseconds are in the period, over any number of days.
internal fn Period.time_in(self, interval: Interval) -> Int {
  claim 0 <= result <= interval.duration()
  claim if @has_hour(interval.start / ms_per_hour % 24) { result > 0 }

  @time_until(interval.end) - @time_until(interval.start)
}

// Counts the period's milliseconds up to a time, from when it starts on the day before the first.
fn Period.time_until(self, time: Int) -> Int {
  require 0 <= time <= last_time

  elapsed = time + (24 - @from) * ms_per_hour
  length = @hours() * ms_per_hour
  elapsed / ms_per_day * length + min(elapsed % ms_per_day, length)
}

// Why some periods can't be used. An hour is named by when it starts.
pub type PeriodProblem =
  | not_covered(hour: Int)
  | covered_twice(hour: Int)
  // None of this period is in the window, or all of it there was skipped.
  | no_time_in(Period)

PeriodProblem is Shown {
  fn text(self) -> Text {
    match self {
      :not_covered(hour) => "no period has the hour from {on_the_clock(hour)}"
      :covered_twice(hour) => "more than one period has the hour from {on_the_clock(hour)}"
      :no_time_in(period) => "the window has no time to count in the period from {period}"
    }
  }
}

internal fn check_cover(periods: [Period]) fails PeriodProblem {
  claim succeeds == cover_once(periods)

  for hour in 0..24 {
    count = periods.count(period => (hour - period.from).floor_mod(24) < period.hours())
    if count == 0 { fail PeriodProblem.not_covered(hour) }
    if count > 1 { fail PeriodProblem.covered_twice(hour) }
  }
}

// Whether the hour that starts at this one on the clock is in the period.
internal spec fn Period.has_hour(self, hour: Int) -> Bool {
  from = @from % 24
  to = @to % 24
  if from < to { from <= hour < to } else { from <= hour or hour < to }
}

internal spec fn cover_once(periods: [Period]) -> Bool {
  every hour in 0..24 { periods.count(period => period.has_hour(hour)) == 1 }
}

internal proof fn is_in_some_period(interval: Interval, periods: [Period]) {
  require cover_once(periods)

  claim periods.any(period => period.time_in(interval) > 0)

  hour = interval.start / ms_per_hour % 24
  prove periods.count(period => period.has_hour(hour)) == 1
}

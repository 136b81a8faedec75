import levels { Gain, Interval, InvalidNumber, Level, LevelLog, OutOfRange, Period, dba }
import ./helpers { hour, hours, log_by_hour, log_of, message_of }

test "the evening and the night have penalties" {
  expect "{log_by_hour([(0, 24, 60.0)]).day_evening_night()}" == "66.40 {dba}"
}

test "levels that just make up for the penalties aren't above the day's" {
  level = log_by_hour([(7, 19, 60.0), (19, 23, 55.0), (23, 31, 50.0)]).day_evening_night()
  expect level == Level(60.0, dba) and not level.is_above(Level(60.0, dba))
}

test "durations start at midnight, and not when the day's period does" {
  from_midnight = log_of([(12 * hour, 60.0), (4 * hour, 55.0), (8 * hour, 50.0)])
  from_seven = log_by_hour([(7, 19, 60.0), (19, 23, 55.0), (23, 31, 50.0)])
  expect "{from_midnight.day_evening_night()}" == "65.16 {dba}"
  expect "{from_seven.day_evening_night()}" == "60.00 {dba}"
}

test "periods are weighted by their hours, however much of each was measured" {
  expect "{log_by_hour([(7, 31, 60.0), (31, 43, 70.0)]).day_evening_night()}" == "68.20 {dba}"
}

test "one entry may last for 300 years" {
  expect log_of([(10_000_000_000_000, 60.0)]).day_evening_night()
    == log_of([(24 * hour, 60.0)]).day_evening_night()
}

test "a period with no time to count is refused" {
  log = log_by_hour([(7, 23, 60.0)])
  expect message_of(() => log.day_evening_night())
    == "the window has no time to count in the period from 23:00 to 07:00"
  expect log.day_evening_night(gaps: :silent) fails :no_time_in(_)
  expect log.day_evening_night(hours(0, 24), :skipped) fails :no_time_in(night)
    and night == Period(23, 7, 10)
}

test "a night that wasn't measured is a gap, unless the caller takes it for silence" {
  log = log_by_hour([(7, 23, 60.0)])
  expect log.day_evening_night(hours(0, 24)) fails :gap(gap) and gap == hours(0, 7)
  expect "{log.day_evening_night(hours(0, 24), :silent)}" == "60.12 {dba}"
}

test "a bound in any period makes the answer one" {
  log = LevelLog([(hours(7, 23), Level(60.0, dba)), (hours(23, 31), Level.at_most(50.0, dba))], dba)
  expect "{log.day_evening_night()}" == "60.11 to 61.34 {dba}"
}

test "the caller may give other periods" {
  log = log_by_hour([(0, 24, 60.0)])
  periods = [Period(7, 22), Period(22, 7, 10)]
  expect "{log.day_evening_night(periods: periods)}" == "66.41 {dba}"
  expect log.day_evening_night(periods: periods.reversed())
    == log.day_evening_night(periods: periods)
}

test "midnight is 0 or 24, and a period that ends when it starts is the whole day" {
  log = log_by_hour([(0, 6, 50.0), (6, 24, 60.0)])
  whole_day = each(Period(0, 24, -3), Period(0, 0, -3), Period(24, 0, -3), Period(7, 7, -3))
  expect log.day_evening_night(periods: [whole_day]) == log.equivalent().apply(-3)

  periods = [Period(each(0, 24), 6, 10), Period(6, each(0, 24))]
  expect log.day_evening_night(periods: periods) == Level(60.0, dba)
}

test "periods have to cover the 24 hours exactly once" {
  log = log_by_hour([(0, 24, 60.0)])
  expect message_of(() => log.day_evening_night(periods: [Period(7, 22), Period(23, 7)]))
    == "no period has the hour from 22:00"
  expect message_of(() => log.day_evening_night(periods: [Period(7, 22), Period(22, 8)]))
    == "more than one period has the hour from 07:00"
  expect log.day_evening_night(periods: []) fails :not_covered(0)
  expect log.day_evening_night(periods: [Period(0, 24), Period(5, 5)]) fails :covered_twice(0)

  // These add up to 24 hours.
  expect log.day_evening_night(periods: [Period(0, 12), Period(11, 23)]) fails :covered_twice(11)
}

test "an hour that isn't on the clock, or a gain that's too large, is refused" {
  expect message_of(() => Period(7, 25)) == "25 isn't a valid hour of the day"
  expect Period(-1, 7) fails InvalidNumber { .. }

  periods = [Period(0, 24, Gain.units(Int.max_value()))]
  expect log_of([(1, 60.0)]).day_evening_night(periods: periods) fails OutOfRange {}
}

test "a period starts on its hour, to the millisecond" {
  log = log_by_hour([(0, 48, 60.0)])
  expect log.day_evening_night(Interval(7 * hour, 23 * hour + 1), :skipped) succeeds
  expect log.day_evening_night(Interval(7 * hour - 1, 23 * hour), :skipped) succeeds
  expect log.day_evening_night(Interval(19 * hour, 31 * hour)) fails :no_time_in(_)
}

fn until_midnight() -> LevelLog { log_by_hour([(7, 19, 60.0), (19, 23, 55.0), (23, 24, 40.0)]) }

const too_short = "the window is shorter than a day"

test "one hour doesn't stand for a whole night, unless the caller skips gaps" {
  log = until_midnight()
  expect message_of(() => log.day_evening_night()) == too_short
  expect message_of(() => log.day_evening_night(gaps: :silent)) == too_short
  expect "{log.day_evening_night(gaps: :skipped)}" == "58.45 {dba}"
  expect "{log.equivalent()}" == "58.93 {dba}"
}

test "the caller's own periods need a whole day too" {
  log = until_midnight()
  periods = [Period(7, 22), Period(22, 7, 10)]
  expect message_of(() => log.day_evening_night(periods: periods)) == too_short
  expect "{log.day_evening_night(gaps: :skipped, periods: periods)}" == "60.61 {dba}"
}

test "a gap is named whether or not the window has a whole day" {
  log = until_midnight()
  expect log.day_evening_night(hours(7, 31)) fails :gap(gap) and gap == hours(24, 31)
  expect log.day_evening_night(hours(7, 30)) fails :gap(shorter) and shorter == hours(24, 30)
  expect "{log.day_evening_night(hours(7, 31), :silent)}" == "58.27 {dba}"
}

test "a window of 24 hours is enough, and a millisecond less isn't" {
  log = log_by_hour([(0, 48, 60.0)])
  short = Interval(7 * hour, 31 * hour - 1)
  expect "{log.day_evening_night(hours(7, 31))}" == "66.40 {dba}"
  expect message_of(() => log.day_evening_night(short)) == too_short
  expect "{log.day_evening_night(short, :skipped)}" == "66.40 {dba}"
}

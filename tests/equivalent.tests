import levels { Interval, Level, LevelLog, TimeGaps, dba }
import ./helpers { Thousandths, decibels_of, hour, hours, log_of, log_with_bound, log_with_gap }
import ./helpers { message_of, minute, workers_day }

test "each entry is weighted by its time" { expect "{workers_day().equivalent()}" == "88.39 {dba}" }

test "a gap is refused and named, unless the caller skips it or takes it for silence" {
  log = log_with_gap()
  expect log.equivalent() fails :gap(gap) and gap == hours(11, 12)
  expect message_of(() => log.equivalent()) == "the log has no entry from 39600000 to 43200000 ms"
  expect "{log.equivalent(gaps: :skipped)}" == "67.40 {dba}"
  expect "{log.equivalent(gaps: :silent)}" == "65.64 {dba}"
}

test "an entry counts for just its part inside the window" {
  window = Interval(10 * hour + 30 * minute, 12 * hour + 15 * minute)
  expect "{log_with_gap().equivalent(window, :skipped)}" == "68.45 {dba}"
  expect "{log_with_gap().equivalent(window, :silent)}" == "64.77 {dba}"
  expect log_with_gap().equivalent(hours(12, 13)) == Level(60.0, dba)
}

test "the gap that's named is the first, as far as it's in the window" {
  log = log_with_gap()
  expect log.equivalent(hours(9, 15)) fails :gap(before) and before == hours(9, 10)
  expect log.equivalent(hours(12, 15)) fails :gap(after) and after == hours(13, 15)
  expect log.equivalent(Interval(10 * hour, 11 * hour + 1)) fails :gap(sliver)
    and sliver == Interval(11 * hour, 11 * hour + 1)
}

test "a window with no entry is refused if that's skipped, and silence if it's silent" {
  log = each(log_with_gap(), LevelLog([], dba))
  expect log.equivalent(hours(11, 12)) fails :gap(gap) and gap == hours(11, 12)
  expect log.equivalent(hours(11, 12), :skipped) fails :no_time
  expect log.equivalent(hours(11, 12), :silent) == Level.silence(dba)
}

test "a window of no length is refused, and an empty log has no window of its own" {
  expect message_of(() => workers_day().equivalent(Interval(5, 5)))
    == "the end at 5 ms isn't after the start at 5 ms"
  expect message_of(() => LevelLog([], dba).equivalent(gaps: each(TimeGaps.all)))
    == "the window has no time to count"
}

test "a bound makes the answer one, but only if it's in the window" {
  level = log_with_bound().equivalent()
  expect "{level}" == "43.97 to 44.11 {dba}"
  expect level.is_above(Level(40.0, dba))
  expect message_of(() => level.is_above(Level(44.0, dba))) == "only bounds on the level are known"
  expect log_with_bound().equivalent(hours(0, 1)) == Level(50.0, dba)
  expect log_with_bound().equivalent(Interval(0, hour + 1)).is_upper_bound()
}

test "one millisecond in 300 years doesn't round the answer outside the levels" (
  usual: Thousandths,
  step: i8,
) {
  long = decibels_of(usual) / each(1.0, 1e5)
  brief = long + F64(step) / 1000.0
  level = log_of([(9_999_999_999_999, long), (1, brief)]).equivalent().decibels()
  expect Level(min(long, brief), dba).decibels() <= level <= Level(max(long, brief), dba).decibels()
}

test "an answer that's a hair over half a hundredth doesn't read as under it" {
  expect log_of([(9_999_999_999_999, 54.805), (1, 54.808)]).equivalent().decibels() == 54.805
}

test "a brief loud entry and a long faint one both count in full" {
  level = log_of([(9_999_999_999_999, 0.0), (1, 130.0)]).equivalent()
  expect level.decibels().is_near(3.010299956639595, 1e-12)
}

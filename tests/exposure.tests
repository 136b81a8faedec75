import levels { Interval, InvalidNumber, Level, OutOfRange, dba }
import ./helpers { hour, hours, log_of, log_with_bound, log_with_gap, message_of, minute }
import ./helpers { workers_day }

test "a day's energy is spread over 8 hours" {
  expect "{workers_day().exposure()}" == "89.35 {dba}"
}

test "an exposure that just meets a limit isn't above it" {
  exposure = log_of([(48 * minute, 95.0)]).exposure()
  expect "{exposure}" == "85.00 {dba}"
  expect not exposure.is_above(Level(85.0, dba))
  expect log_of([(48 * minute + 1, 95.0)]).exposure().is_above(Level(85.0, dba))
}

test "the caller may give any positive duration" {
  log = log_of([(10_000, 80.0)])
  expect "{log.exposure(duration: 1000)}" == "90.00 {dba}"
  expect "{log.exposure(duration: Int.max_value())}" == "-69.65 {dba}"
  expect message_of(() => log.exposure(duration: 0)) == "0 isn't a valid duration"
  expect log.exposure(duration: -1) fails InvalidNumber { .. }
}

test "a gap is refused, and adds no energy whether it's skipped or silent" {
  log = log_with_gap()
  expect log.exposure() fails :gap(gap) and gap == hours(11, 12)
  expect "{log.exposure(gaps: :skipped)}" == "61.38 {dba}"
  expect log.exposure(gaps: :silent) == log.exposure(gaps: :skipped)
  expect log.exposure(hours(11, 12), :skipped) fails :no_time
  expect log.exposure(hours(11, 12), :silent) == Level.silence(dba)
}

test "each end of an exposure comes from those ends of the entries" {
  expect "{log_with_bound().exposure()}" == "40.96 to 41.10 {dba}"
  expect "{log_with_bound().exposure(hours(1, 4), duration: 3 * hour)}" == "at most 30.00 {dba}"
}

test "an exposure only fails for its size if it's out of range itself" {
  faintest = log_of([(1, -1e13)])
  expect faintest.exposure(Interval(0, hour), :silent, duration: 1) == Level(-1e13, dba)
  expect faintest.exposure() fails OutOfRange {}
}

import levels { Gain, InvalidNumber, Level, LevelLog, dba }
import ./helpers { hour, hours, log_of, log_with_bound, log_with_gap, message_of, minute }

test "the level exceeded is one of the log's own, and isn't interpolated" {
  entries = List.filled_by(10, i => (minute, 41.0 + F64(i)))
  log = log_of(if each(false, true) { entries.reversed() } else { entries })
  expect [0, 10, 50, 89, 90, 100].map(percent => log.exceeded_for(percent).decibels())
    == [50.0, 49.0, 45.0, 42.0, 41.0, 41.0]
}

test "it goes by time, and not by the count of entries" {
  log = log_of([(9 * minute, 40.0), (minute, 80.0)])
  expect log.exceeded_for(9) == Level(80.0, dba)
  expect log.exceeded_for(10) == Level(40.0, dba)
}

test "one millisecond in 300 years can decide it" {
  tenth = 1_000_000_000_000
  expect log_of([(9 * tenth, 40.0), (tenth, 80.0)]).exceeded_for(10) == Level(40.0, dba)
  expect log_of([(9 * tenth - 1, 40.0), (tenth + 1, 80.0)]).exceeded_for(10) == Level(80.0, dba)
}

test "levels are told apart where a float can't tell them apart" {
  gain: Gain = each(0, 9_999_999_999_999, -9_999_999_999_999)
  low = Level(0.00499, dba).apply(gain)
  high = Level(each(0.004_990_000_001, 0.00501), dba).apply(gain)
  entries = each([(1, low), (1, high)], [(1, high), (1, low)])
  log = LevelLog.from_durations(entries, dba)
  expect log.exceeded_for(0) == high and log.exceeded_for(100) == low
}

test "a gap is refused, left out or counted as the lowest level, as the caller chose" {
  log = log_with_gap()
  expect log.exceeded_for(0) fails :gap(gap) and gap == hours(11, 12)
  expect log.exceeded_for(40, gaps: :skipped) == Level(70.0, dba)
  expect log.exceeded_for(100, gaps: :skipped) == Level(60.0, dba)
  expect log.exceeded_for(40, gaps: :silent) == Level(60.0, dba)
  expect log.exceeded_for(67, gaps: :silent) == Level.silence(dba)
  expect log.exceeded_for(50, hours(11, 12), :skipped) fails :no_time
}

test "any bound in the window makes the answer one, unless it's silence" {
  log = log_with_bound()
  expect "{log.exceeded_for(10)}" == "50.00 to 50.00 {dba}"
  expect "{log.exceeded_for(90)}" == "at most 30.00 {dba}"
  expect log.exceeded_for(10, hours(0, 1)) == Level(50.0, dba)
  expect log.exceeded_for(90, hours(0, 8), :silent) == Level.silence(dba)
}

test "the two ends may come from different entries" {
  log = LevelLog.from_durations([(hour, Level(50.0, dba)), (hour, Level.at_most(70.0, dba))], dba)
  expect "{log.exceeded_for(0)}" == "50.00 to 70.00 {dba}"
  expect "{log.exceeded_for(100)}" == "at most 50.00 {dba}"
}

test "a percentage is from 0 to 100" {
  log = log_of([(minute, 40.0)])
  expect message_of(() => log.exceeded_for(101)) == "101 isn't a valid percentage"
  expect log.exceeded_for(-1) fails InvalidNumber { .. }
}

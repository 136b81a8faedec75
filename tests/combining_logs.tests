import levels { DifferentTimes, Incompatible, Interval, Level, LevelLog, OutOfRange, TimeGaps }
import levels { dba, dbm, dbw, spl }
import ./helpers { hour, hours, log_by_hour, log_of, log_with_gap, message_of, minute }

fn an_hour_at(level: Level) -> LevelLog { LevelLog([(hours(0, 1), level)], level.reference) }

fn printed(level: Level) -> Text { "{level}".trim_suffix(" {dba}") }

fn rows(log: LevelLog) -> List<(Interval, Text)> {
  log.entries().map(((interval, level)) => (interval, printed(level)))
}

fn street() -> LevelLog { log_by_hour([(8, 10, 60.0), (10, 12, 55.0)]) }

fn pump() -> LevelLog { log_by_hour([(8, 9, 50.0), (9, 11, 58.0), (11, 12, 50.0)]) }

test "a sum is cut wherever either log is, in whichever order they're added" {
  sum = each(street().plus_independent(pump()), pump().plus_independent(street()))
  expect rows(sum) == [
    (hours(8, 9), "60.41"),
    (hours(9, 10), "62.12"),
    (hours(10, 11), "59.76"),
    (hours(11, 12), "56.19"),
  ]

  expect printed(sum.equivalent()) == "60.10"
  expect printed(sum.exceeded_for(50)) == "59.76"
}

test "one long entry is added to each of the entries beside it" {
  site = log_by_hour([(7, 19, 60.0), (19, 23, 55.0), (23, 31, 50.0)])
  sum = site.plus_independent(log_by_hour([(7, 31, 45.0)]))
  expect rows(sum) == [(hours(7, 19), "60.14"), (hours(19, 23), "55.41"), (hours(23, 31), "51.19")]
  expect printed(sum.day_evening_night()) == "60.56"
}

test "a source adds nothing while it's silent" {
  running = Interval(9 * hour, 9 * hour + 30 * minute)
  entries = [
    (hours(8, 9), Level.silence(dba)),
    (running, Level(70.0, dba)),
    (Interval(running.end, 12 * hour), Level.silence(dba)),
  ]

  expect rows(street().plus_independent(LevelLog(entries, dba))) == [
    (hours(8, 9), "60.00"),
    (running, "70.41"),
    (Interval(running.end, 10 * hour), "60.00"),
    (hours(10, 12), "55.00"),
  ]
}

test "sources that take turns are loud all the time, and equal neighbors aren't joined" {
  one = log_of([(hour, 40.0), (hour, 60.0)])
  other = log_of([(hour, 60.0), (hour, 40.0)])
  expect printed(one.exceeded_for(90)) == "40.00" and printed(other.exceeded_for(90)) == "40.00"

  sum = one.plus_independent(other)
  expect rows(sum) == [(hours(0, 1), "60.04"), (hours(1, 2), "60.04")]
  expect printed(sum.exceeded_for(90)) == "60.04"
}

test "a sum is a bound only while a source is" {
  source =
    LevelLog.from_durations([(hour, Level.at_most(60.0, dba)), (hour, Level(60.0, dba))], dba)
  sum = log_by_hour([(0, 2, 70.0)]).plus_independent(source)
  expect rows(sum) == [(hours(0, 1), "70.00 to 70.42"), (hours(1, 2), "70.41")]
}

test "a sum has the first log's reference" {
  in_dbm = an_hour_at(Level(30.0, dbm))
  in_dbw = an_hour_at(Level(0.0, dbw))
  expect rows(in_dbm.plus_independent(in_dbw)) == [(hours(0, 1), "33.01 dBm")]
  expect rows(in_dbw.plus_independent(in_dbm)) == [(hours(0, 1), "3.01 dBW")]
  expect in_dbm.plus_independent(an_hour_at(Level(1e13, dbw))) fails OutOfRange {}
}

test "removing a background gives a bound only while it's under the margin" {
  total = log_by_hour([(8, 10, 65.0), (10, 12, 58.0)])
  background = log_by_hour([(8, 11, 55.0), (11, 12, 57.0)])
  source = total.minus_background(background)
  expect rows(source)
    == [(hours(8, 10), "64.54"), (hours(10, 11), "54.98"), (hours(11, 12), "at most 58.00")]
  expect printed(source.equivalent()) == "61.76 to 62.20"

  cautious = total.minus_background(background, margin: 6)
  expect rows(cautious)
    == [(hours(8, 10), "64.54"), (hours(10, 11), "at most 58.00"), (hours(11, 12), "at most 58.00")]

  expect printed(cautious.equivalent()) == "61.53 to 62.41"
}

test "removing a bound leaves both ends" {
  source = an_hour_at(Level(60.0, dba)).minus_background(an_hour_at(Level.at_most(50.0, dba)))
  expect rows(source) == [(hours(0, 1), "59.54 to 60.00")]
}

test "a background is converted to the total's reference" {
  source = an_hour_at(Level(40.0, dbm)).minus_background(an_hour_at(Level(0.0, dbw)))
  expect rows(source) == [(hours(0, 1), "39.54 dBm")]
}

test "a sum can be combined again" {
  source = street().plus_independent(pump()).minus_background(pump())
  expect rows(source) == [
    (hours(8, 9), "60.00"),
    (hours(9, 10), "60.00"),
    (hours(10, 11), "at most 59.77"),
    (hours(11, 12), "55.00"),
  ]
}

test "incompatible logs are refused, whatever their times, and even if they're empty" {
  weighted = each(an_hour_at(Level(60.0, dba)), street(), LevelLog([], dba))
  plain = each(an_hour_at(Level(60.0, spl)), LevelLog([], spl))
  expect weighted.plus_independent(plain) fails Incompatible { .. }
  expect plain.plus_independent(weighted) fails Incompatible { .. }
  expect weighted.minus_background(plain) fails Incompatible { .. }
  expect plain.minus_background(weighted) fails Incompatible { .. }
}

test "two empty logs make an empty one" {
  expect LevelLog([], dbm).plus_independent(LevelLog([], dbw)) == LevelLog([], dbm)
}

test "logs can reach from the first millisecond to the last" {
  last = 10_000_000_000_000
  sum = log_of([(1, 60.0), (last - 1, 50.0)])
    .plus_independent(log_of([(last - 1, 50.0), (1, 60.0)]))
  expect rows(sum) == [
    (Interval(0, 1), "60.41"),
    (Interval(1, last - 1), "53.01"),
    (Interval(last - 1, last), "60.41"),
  ]
}

test "a gap that both logs have is still a gap in their sum" {
  sum = log_with_gap().plus_independent(log_with_gap(), gaps: each(TimeGaps.all))
  expect rows(sum) == [(hours(10, 11), "73.01"), (hours(12, 13), "63.01")]
  expect message_of(() => sum.equivalent()) == "the log has no entry from {hours(11, 12)}"
}

test "time that only one log has is refused, and all of the first such time is named" {
  (source, named) = each(
    (log_by_hour([(11, 12, 50.0)]), hours(8, 11)),
    (log_by_hour([(8, 9, 50.0)]), hours(9, 12)),
    (log_by_hour([(8, 9, 50.0), (11, 13, 50.0)]), hours(9, 11)),
    (log_by_hour([(8, 13, 50.0), (13, 14, 50.0), (15, 16, 50.0)]), hours(12, 14)),
    (log_by_hour([(12, 13, 50.0)]), hours(8, 12)),
    (log_by_hour([]), hours(8, 12)),
  )

  message = "only one of the two logs covers {named}"
  expect street().plus_independent(source) fails DifferentTimes { .. }
  expect message_of(() => street().plus_independent(source)) == message
  expect message_of(() => source.plus_independent(street())) == message
  expect message_of(() => street().minus_background(source)) == message
  expect message_of(() => source.minus_background(street())) == message
}

test "time that only one log has can be left out" {
  other = log_by_hour([(9, 10, 50.0), (11, 13, 50.0)])
  expect rows(street().plus_independent(other, gaps: :skipped))
    == [(hours(9, 10), "60.41"), (hours(11, 12), "56.19")]
  expect rows(street().minus_background(other, gaps: :skipped))
    == [(hours(9, 10), "59.54"), (hours(11, 12), "53.35")]
  expect street().plus_independent(log_by_hour([]), gaps: :skipped) == log_by_hour([])
}

test "or the other log can be taken for silence then" {
  other = log_by_hour([(9, 11, 50.0), (13, 14, 50.0)])
  expect rows(street().plus_independent(other, gaps: :silent)) == [
    (hours(8, 9), "60.00"),
    (hours(9, 10), "60.41"),
    (hours(10, 11), "56.19"),
    (hours(11, 12), "55.00"),
    (hours(13, 14), "50.00"),
  ]

  expect rows(street().minus_background(other, gaps: :silent)) == [
    (hours(8, 9), "60.00"),
    (hours(9, 10), "59.54"),
    (hours(10, 11), "53.35"),
    (hours(11, 12), "55.00"),
  ]
}

test "skipping gaps can cut off a log's end, and then there's no gap to refuse" {
  site = log_by_hour([(8, 9, 60.0), (9, 12, 90.0)])
  expect printed(site.equivalent()) == "88.75"

  sum = site.plus_independent(log_by_hour([(8, 9, 50.0)]), gaps: :skipped)
  expect rows(sum) == [(hours(8, 9), "60.41")]
  expect printed(sum.equivalent()) == "60.41"
}

test "a background that runs longer adds no silent time to its total" {
  total = log_by_hour([(8, 12, 60.0)])
  background = log_by_hour([(7, 13, 50.0)])
  source = total.minus_background(background, gaps: :silent)
  expect rows(source) == [(hours(8, 12), "59.54")]
  expect printed(source.equivalent()) == "59.54"
  expect log_by_hour([]).minus_background(background, gaps: :silent) == log_by_hour([])
  expect rows(total.plus_independent(background, gaps: :silent))
    == [(hours(7, 8), "50.00"), (hours(8, 12), "60.41"), (hours(12, 13), "50.00")]
}

test "a hole in a total is still a gap once its background is removed" {
  total = log_by_hour([(8, 10, 60.0), (11, 13, 60.0)])
  background = log_by_hour([(7, 12, 50.0)])
  expect total.minus_background(background) fails DifferentTimes { interval: hours(7, 8) }

  source = total.minus_background(background, gaps: :silent)
  expect rows(source)
    == [(hours(8, 10), "59.54"), (hours(11, 12), "59.54"), (hours(12, 13), "60.00")]
  expect source.equivalent() fails :gap(gap) and gap == hours(10, 11)
  expect printed(source.equivalent(gaps: :skipped)) == "59.66"
}

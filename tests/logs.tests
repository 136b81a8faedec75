import levels { Incompatible, Interval, InvalidNumber, Level, LevelLog, OutOfRange }
import levels { dba, dbm, dbw, spl }
import ./helpers { message_of }

test "entries come in any order, and are read back in order of time" {
  early = (Interval(0, 5), Level(60.0, dba))
  middle = (Interval(5, 6), Level.at_most(30.0, dba))
  late = (Interval(9, 10_000_000_000_000), Level.silence(dba))
  log = LevelLog([late, early, middle], dba)
  expect log.entries() == [early, middle, late]
  expect log == LevelLog([middle, late, early], dba)
  expect LevelLog([], dba).entries().is_empty()
}

test "entries are converted to the log's reference" {
  level = Level(0.0, dbw)
  log = each(LevelLog([(Interval(0, 1), level)], dbm), LevelLog.from_durations([(1, level)], dbm))
  expect log.reference == dbm
  expect log.entries() == [(Interval(0, 1), Level(30.0, dbm))]
}

test "an entry that can't be converted is refused" {
  expect LevelLog([(Interval(0, 1), Level(60.0, spl))], dba) fails Incompatible { .. }
  expect LevelLog.from_durations([(1, Level.silence(spl))], dba) fails Incompatible { .. }
  expect LevelLog([(Interval(0, 1), Level(1e13, dbw))], dbm) fails OutOfRange {}
}

test "overlapping entries are refused, naming their times" {
  level = Level(60.0, dba)
  entries = [(Interval(1999, 3000), level), (Interval(0, 2000), level)]
  expect message_of(() => LevelLog(entries, dba))
    == "the entries from 0 to 2000 ms and from 1999 to 3000 ms overlap"
}

test "a log is refused exactly when some moment is in two entries" {
  var intervals = List<Interval>()
  for end in 1..=4 {
    for start in 0..end { intervals.push(Interval(start, end)) }
  }

  for a in intervals {
    for b in intervals {
      for c in intervals {
        entries = [a, b, c].map(interval => (interval, Level(60.0, dba)))
        if [0, 1, 2, 3].any(time => [a, b, c].count(it => it.start <= time < it.end) > 1) {
          expect LevelLog(entries, dba) fails :overlap(_, _)
        } else {
          expect LevelLog(entries, dba).entries().size == 3
        }
      }
    }
  }
}

test "an end has to be after its start" {
  expect Interval(5, 5) fails :end_not_after_start(5, 5)
  expect message_of(() => Interval(7, 5)) == "the end at 5 ms isn't after the start at 7 ms"
}

test "times are from 0 to 10^13" {
  expect Interval(0, 10_000_000_000_000).duration() == 10_000_000_000_000
  expect message_of(() => Interval(-1, 5)) == "-1 isn't a valid start time"
  expect message_of(() => Interval(0, 10_000_000_000_001))
    == "10000000000001 isn't a valid end time"
}

test "durations are laid end to end from 0" {
  loud = Level(90.0, dba)
  quiet = Level(40.0, dba)
  expect LevelLog.from_durations([(3, loud), (4, quiet), (1, loud)], dba).entries()
    == [(Interval(0, 3), loud), (Interval(3, 7), quiet), (Interval(7, 8), loud)]
}

test "a duration has to be positive, and to end by the last time" {
  level = Level(60.0, dba)
  expect LevelLog.from_durations([(5, level), (0, level)], dba) fails :end_not_after_start(5, 5)
  expect LevelLog.from_durations([(5, level), (-9, level)], dba) fails :end_not_after_start(5, -4)

  too_long = each(9_999_999_999_996, Int.max_value())
  expect LevelLog.from_durations([(5, level), (too_long, level)], dba) fails InvalidNumber { .. }
}

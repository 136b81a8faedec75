// Compares the sum and the difference of two logs with a plain model, which goes through them a
// millisecond at a time.

import levels { DifferentTimes, Interval, Level, LevelLog, Reference, TimeGaps, dbm, dbw }
import ./helpers { Heard, is_close, margin_of, upper_end }

// The levels are close together, so that they fall on both sides of a margin.
type Tenths = Int where 400 <= it <= 500

// What a log does in one millisecond. After a gap, there's no entry to go on.
type Tick = gap | goes_on | starts(Heard, Tenths)
type Ticks = List<(Tick, Tick)> where it.size <= 16

type Hundredths = Int where 1 <= it <= 800
type Call = add | remove(margin: Hundredths)

data Case { ticks: Ticks, is_second_in_dbw: Bool, gaps: TimeGaps }

fn log_from(ticks: [Tick], reference: Reference) -> LevelLog {
  var entries = List<(Interval, Level)>()
  for time, tick in ticks {
    match tick {
      :gap => {}
      :starts(heard, tenths) => entries.push((Interval(time, time + 1), heard.level(tenths, dbm)))
      :goes_on => if edit entries.last_where(entry => entry.0.end == time) is some(entry) {
        entry.0 = Interval(entry.0.start, time + 1)
      }
    }
  }

  LevelLog(entries, reference)
}

fn Case.logs(self) -> (LevelLog, LevelLog) {
  (
    log_from(@ticks.map(pair => pair.0), dbm),
    log_from(@ticks.map(pair => pair.1), if @is_second_in_dbw { dbw } else { dbm }),
  )
}

fn Call.on_levels(self, first: Level, second: Level) -> Level {
  match self {
    :add => first.plus_independent(second)
    :remove(margin) => first.minus_background(second, margin_of(margin))
  }
}

fn Call.on_logs(self, first: LevelLog, second: LevelLog, gaps: TimeGaps) -> LevelLog {
  match self {
    :add => first.plus_independent(second, gaps)
    :remove(margin) => first.minus_background(second, margin_of(margin), gaps)
  }
}

fn level_at(log: LevelLog, time: Int) -> Level? {
  log.entries().first_where(entry => entry.0.start <= time < entry.0.end).map(entry => entry.1)
}

fn is_cut_at(log: LevelLog, time: Int) -> Bool {
  log.entries().any(entry => entry.0.start == time or entry.0.end == time)
}

fn expect_like_model(call: Call, first: LevelLog, second: LevelLog, gaps: TimeGaps, end: Int) {
  var expected = List<(Interval, Level)>()
  for time in 0..end {
    present = [level_at(first, time) is not none, level_at(second, time) is not none]
    if not present.has(true) or (present.has(false) and gaps is :skipped) { continue }
    if present.has(false) and gaps is :refused {
      var until = time
      while present == [level_at(first, until) is not none, level_at(second, until) is not none] {
        until += 1
      }

      expect call.on_logs(first, second, gaps) fails DifferentTimes {
        interval: Interval(time, until),
      }

      return
    }

    // Where there's no total, there's nothing to remove a background from.
    if call is :remove(_) and not present[0] { continue }

    level = call.on_levels(
      level_at(first, time) else Level.silence(first.reference),
      level_at(second, time) else Level.silence(second.reference),
    )

    var start = time
    if not is_cut_at(first, time) and not is_cut_at(second, time) {
      start = (expected.pop() else panic("an entry goes on")).0.start
    }

    expected.push((Interval(start, time + 1), level))
  }

  expect call.on_logs(first, second, gaps).entries() == expected
}

test "each entry, each cut and each refusal agrees with the model" (case: Case, call: Call) {
  (first, second) = case.logs()
  expect_like_model(call, first, second, case.gaps, case.ticks.size)
}

test "so they do for every way to lay out two logs in three milliseconds" {
  // Each entry has its own level, so that none can pass for another.
  var logs = List<LevelLog>()
  for code in 0..27 {
    ticks = List.filled_by(
      3,
      at => [Tick.gap, :goes_on, :starts(:exactly, 400 + 40 * at)][code / 3.pow(at) % 3],
    )
    logs.push_unique(log_from(ticks, dbm))
  }

  expect logs.size == 13
  call = each(Call.add, :remove(300))
  gaps = each(TimeGaps.all)
  for first in logs {
    for second in logs { expect_like_model(call, first, second, gaps, 3) }
  }
}

test "adding in either order gives the same times and the same quantities" (case: Case) {
  (first, second) = case.logs()
  forward = first.plus_independent(second, case.gaps).entries() catch DifferentTimes(refusal) {
    expect second.plus_independent(first, case.gaps) fails DifferentTimes {
      interval: refusal.interval,
    }

    return
  }

  backward = second.plus_independent(first, case.gaps).entries()
  expect forward.map(entry => entry.0) == backward.map(entry => entry.0)
  for i, (_, one) in forward {
    other = backward[i].1.relative_to(dbm)
    expect one.is_upper_bound() == other.is_upper_bound()
    expect is_close(one.lower_end(), other.lower_end(), 1e-12)
      and is_close(upper_end(one), upper_end(other), 1e-12)
  }
}

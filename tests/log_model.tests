// Compares every answer from a log with a plain model, which has a number for each half hour.

import levels { Gain, Interval, Level, LevelLog, Period, PeriodProblem, TimeGaps, TimeProblem, dba }
import ./helpers { Heard, decibels_of_power, hour, is_close, power_of, upper_end }

const slot = hour / 2

// There are few levels, so that some are the same.
type Tenths = Int where 400 <= it <= 430
type Slots = Int where 1 <= it <= 30

// Nothing is logged during a run that has no `heard`.
data Run { slots: Slots, heard: Heard?, tenths: Tenths }
type Runs = List<Run> where it.size <= 12

type Hour = Int where 0 <= it <= 23
type Percent = Int where 0 <= it <= 100

type Question =
  | equivalent
  | exposure(Slots)
  | day_evening_night
  | two_periods(start: Hour, length: Hour, hundredths: i16)
  | exceeded_for(Percent)

// The window is a first slot and a length, in which the slots are counted in threes.
data Case { runs: Runs, window: (Hour, Slots)?, gaps: TimeGaps, question: Question }

fn Run.level(self) -> Level? { @heard.map(heard => heard.level(@tenths, dba)) }

fn Case.entries(self) -> List<(Interval, Level)> {
  var entries = List<(Interval, Level)>(), start = 0
  for run in @runs {
    end = start + run.slots * slot
    if run.level() is some(level) { entries.push((Interval(start, end), level)) }
    start = end
  }

  entries
}

fn Case.window_slots(self) -> (Int, Int)? {
  (first, length) = try @window
  (3 * first, 3 * (first + length))
}

fn Question.periods(self) -> List<Period> {
  :two_periods(start, length, hundredths) =
    self else return [Period(7, 19, 0), Period(19, 23, 5), Period(23, 7, 10)]
  end = (start + length) % 24
  first = Period(start, end, Gain.units(hundredths))
  if length == 0 { [first] } else { [first, Period(end, start)] }
}

// Returns the package's answer, or none if it's refused.
fn Case.ask(self, entries: [(Interval, Level)]) -> Level? {
  log = LevelLog(entries, dba)
  window = @window_slots().map(((first, end)) => Interval(first * slot, end * slot))
  {
    match @question {
      :equivalent => log.equivalent(window, @gaps)
      :exposure(slots) => log.exposure(window, @gaps, duration: slots * slot)
      :day_evening_night => log.day_evening_night(window, @gaps)
      :two_periods(_, _, _) => log.day_evening_night(window, @gaps, @question.periods())
      :exceeded_for(percent) => log.exceeded_for(percent, window, @gaps)
    }
  } catch e {
    match e {
      TimeProblem(_) | PeriodProblem(_) => return none
      else => panic("nothing else should be wrong")
    }
  }
}

data Counted { hour_of_day: Int, level: Level }

// Returns each slot that counts, or none if a gap or the window is refused.
fn Case.counted(self) -> List<Counted>? {
  slots = @runs.flat_map(run => List.filled(run.slots, run))
  (first, end) = @window_slots()
    else (
      try slots.find_where(run => run.heard is not none),
      1 + try slots.find_last_where(run => run.heard is not none),
    )

  needs_day = @question is :day_evening_night | :two_periods(_, _, _) and @gaps is not :skipped
  if needs_day and (end - first) * slot < 24 * hour { return none }

  var counted = List<Counted>()
  for at in first..end {
    level = slots.get(at)?.level() else match @gaps {
      :refused => return none
      :skipped => continue
      :silent => Level.silence(dba)
    }

    counted.push(Counted { hour_of_day: at / 2 % 24, level })
  }

  counted
}

// Returns the answer if each level is really the number that `value` gives, or none for a refusal.
fn Question.plain_answer(self, counted: [Counted], value: pure fn(Level) -> F64) -> F64? {
  if counted.is_empty() { return none }
  numbers = counted.map(one => value(one.level))
  energy = numbers.sum(number => power_of(number))
  match self {
    :equivalent => decibels_of_power(energy / F64(numbers.size))
    :exposure(slots) => decibels_of_power(energy / F64(slots))
    :exceeded_for(percent) => numbers
      .filter(number => 100 * numbers.count(other => other > number) <= percent * numbers.size)
      .min()
    :day_evening_night | :two_periods(_, _, _) => {
      var power = 0.0
      for period in @periods() {
        var own_hours: List<Int> = [period.from]
        while (period.from + own_hours.size) % 24 != period.to {
          own_hours.push((period.from + own_hours.size) % 24)
        }

        inside = counted.filter(one => own_hours.has(one.hour_of_day))
        if inside.is_empty() { return none }
        mean = inside.sum(one => power_of(value(one.level))) / F64(inside.size)
        power += mean * power_of(F64(period.gain)) * F64(own_hours.size) / 24.0
      }

      decibels_of_power(power)
    }
  }
}

test "each end of every answer agrees with the model, and so does each refusal" (case: Case) {
  counted = case.counted() else []
  expected = case.question.plain_answer(counted, level => upper_end(level))
  answer = case.ask(case.entries())
  expect (answer is none) == (expected is none)

  found = answer else return
  upper = expected else return
  lower = case.question.plain_answer(counted, level => level.lower_end()) else panic("it answered")
  expect is_close(upper_end(found), upper, 1e-10) and is_close(found.lower_end(), lower, 1e-10)
  expect found.is_upper_bound()
    == (upper.is_finite() and counted.any(one => one.level.is_upper_bound()))
}

test "whatever the bounds really are, the true answer lies between the ends" (
  case: Case,
  seed: u8,
) {
  answer = case.ask(case.entries()) else return
  counted = case.counted() else panic("it answered")
  actual = List.filled_by(counted.size, i => {
    level = counted[i].level
    part = F64((i + 1) * Int(seed) % 11) / 10.0
    power = (1.0 - part) * power_of(level.lower_end()) + part * power_of(upper_end(level))
    Counted { ..counted[i], level: Level(decibels_of_power(power), dba) }
  })

  truth = case.question.plain_answer(actual, level => upper_end(level)) else panic("it answered")
  expect answer.lower_end() - 1e-10 <= truth <= upper_end(answer) + 1e-10
}

test "cutting entries at any millisecond and reordering them changes no answer" (
  case: Case,
  cuts: List<u32>,
) {
  var pieces = case.entries()
  for cut in cuts {
    if pieces.is_empty() { break }
    (interval, level) = pieces.remove(Int(cut) % pieces.size)
    at = interval.start + Int(cut) % interval.duration()
    pieces.push((Interval(at, interval.end), level))
    if at > interval.start { pieces.push((Interval(interval.start, at), level)) }
  }

  expect case.ask(pieces.reversed()) == case.ask(case.entries())
}

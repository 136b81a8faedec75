// Combines short logs with a month of one-second entries, 720 times over. A call that went through
// all of the month would make that take minutes.
import levels { Interval, Level, LevelLog, TimeGaps, dba }

const second = 1000
const hour = 3600 * second
const hour_count = 720

data Wrong { job: Text, found: Text }

Wrong is Shown {
  fn text(self) -> Text { "{@job} is wrong: {@found}" }
}

// Returns a log with an entry for each second from a start.
fn each_second(start: Int, count: Int, decibels: F64) -> LevelLog {
  entries = List.filled_by(count, at => {
    (Interval(start + at * second, start + (at + 1) * second), Level(decibels, dba))
  })

  LevelLog(entries, dba)
}

// Runs a job for the start of each hour, and gives up as soon as it has taken too long.
fn for_each_hour<E>(job: Str, step: fn(Int) fails E) {
  started = Clock.monotonic()
  for at in 0..hour_count {
    step(at * hour)
    taken = Clock.monotonic() - started
    if taken > 30s { fail Wrong { job, found: "{at + 1} calls took {taken}" } }
  }
}

fn check(job: Str, found: LevelLog, size: Int, equivalent: Str) {
  summary = "{found.entries().size} entries of {found.equivalent()}"
  if summary != "{size} entries of {equivalent} {dba}" { fail Wrong { job, found: summary } }
}

fn correct_each_hour(month: LevelLog, gaps: TimeGaps) {
  job = "correcting each hour with gaps {gaps}"
  for_each_hour(job, start => {
    check(job, each_second(start, 3600, 60.0).minus_background(month, gaps: gaps), 3600, "59.54")
  })
}

fn add_first_seconds(month: LevelLog) {
  job = "adding each hour's first second"
  for_each_hour(job, start => {
    short = each_second(start, 1, 60.0)
    check(job, short.plus_independent(month, gaps: :skipped), 1, "60.41")
    check(job, month.plus_independent(short, gaps: :skipped), 1, "60.41")
  })
}

fn main() {
  month = each_second(0, hour_count * 3600, 50.0)
  correct_each_hour(month, :skipped)
  correct_each_hour(month, :silent)
  add_first_seconds(month)
}

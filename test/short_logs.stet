// Combines short logs with a month of one-second entries, 720 times over. A call that went through
// all of the month would make that take minutes.
import levels { Interval, Level, LevelLog, TimeGaps, dba }

const second = 1000
const hour = 3600 * second
const hour_count = 720

data Wrong { job: Text, found: Text }

Wrong is Shown {
  fn text(self) -> Text { "{@job} is wrong: {@found}" }
}

// Returns a log with an entry for each second from a start.
fn each_second(start: Int, count: Int, decibels: F64) -> LevelLog {
  entries = List.filled_by(count, at => {
    (Interval(start + at * second, start + (at + 1) * second), Level(decibels, dba))
  })

  LevelLog(entries, dba)
}

// Runs a job for the start of each hour, and gives up as soon as it has taken too long.
fn for_each_hour<E>(job: Str, step: fn(Int) fails E) {
  started = Clock.monotonic()
  for at in 0..hour_count {
    step(at * hour)
    taken = Clock.monotonic() - started
    if taken > 30s { fail Wrong { job, found: "{at + 1} calls took {taken}" } }
  }
}

fn check(job: Str, found: LevelLog, size: Int, equivalent: Str) {
  summary = "{found.entries().size} entries of {found.equivalent()}"
  if summary != "{size} entries of {equivalent} {dba}" { fail Wrong { job, found: summary } }
}

fn correct_each_hour(month: LevelLog, gaps: TimeGaps) {
  job = "correcting each hour with gaps {gaps}"
  for_each_hour(job, start => {
    check(job, each_second(start, 3600, 60.0).minus_background(month, gaps: gaps), 3600, "59.54")
  })
}

fn add_first_seconds(month: LevelLog) {
  job = "adding each hour's first second"
  for_each_hour(job, start => {
    short = each_second(start, 1, 60.0)
    check(job, short.plus_independent(month, gaps: :skipped), 1, "60.41")
    check(job, month.plus_independent(short, gaps: :skipped), 1, "60.41")
  })
}

// Every call that leaves out the time that only the long log has.
type Call =
  | short_plus_long
  | long_plus_short
  | short_less_long
  | long_less_short
  | short_less_silent

fn Call.run(self, short: LevelLog, long: LevelLog) -> LevelLog {
  match self {
    :short_plus_long => short.plus_independent(long, gaps: :skipped)
    :long_plus_short => long.plus_independent(short, gaps: :skipped)
    :short_less_long => short.minus_background(long, gaps: :skipped)
    :long_less_short => long.minus_background(short, gaps: :skipped)
    :short_less_silent => short.minus_background(long, gaps: :silent)
  }
}

// The long log's time may be before, between or after a short one's entries, each of one second.
fn check_every_layout(long: LevelLog) {
  last_hour = (hour_count - 1) * hour
  layouts: List<List<Int>> = [[], [0], [last_hour], [0, last_hour], [2 * last_hour]]
  for starts in layouts {
    short = LevelLog(starts.map(start => (Interval(start, start + second), Level(60.0, dba))), dba)
    for call in Call.all {
      job = "{call} with entries from {starts}"
      size = starts.count(start => start <= last_hour or call is :short_less_silent)
      for_each_hour(job, _ => {
        found = call.run(short, long).entries().size
        if found != size { fail Wrong { job, found: "{found} entries" } }
      })
    }
  }
}

// Returns a month in which every other second is a gap.
fn patchy_month() -> LevelLog {
  entries = List.filled_by(hour_count * 1800, at => {
    (Interval(2 * at * second, (2 * at + 1) * second), Level(50.0, dba))
  })

  LevelLog(entries, dba)
}

fn main() {
  month = each_second(0, hour_count * 3600, 50.0)
  check_every_layout(month)
  check_every_layout(patchy_month())
  correct_each_hour(month, :skipped)
  correct_each_hour(month, :silent)
  add_first_seconds(month)
}

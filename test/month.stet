// Runs a month of one-second entries, given out of order, through every answer of a log, and
// combines it with other logs.
import levels { Interval, Level, LevelLog, dba }

const second = 1000
const hour = 3600 * second
const count = 30 * 24 * 3600

data Wrong { what: Text, found: Text }

Wrong is Shown {
  fn text(self) -> Text { "{@what} is wrong: {@found}" }
}

fn check(what: Str, found: Level, expected: Str) {
  if "{found}" != "{expected} {dba}" { fail Wrong { what, found: "{found}" } }
}

fn check_combined(what: Str, combined: LevelLog, equivalent: Str) {
  size = combined.entries().size
  if size != count { fail Wrong { what: "the size of {what}", found: "{size}" } }
  check(what, combined.equivalent(), equivalent)
}

// Returns a month at 50 dB(A), in entries of some milliseconds each.
fn steady(duration: Int) -> LevelLog {
  LevelLog.from_durations(List.filled(count * second / duration, (duration, Level(50.0, dba))), dba)
}

fn main() {
  started = Clock.monotonic()
  var entries = List<(Interval, Level)>()
  for i in 0..count {
    // This step shares no factor with the count, so it reaches each second once.
    at = i * 1_000_003 % count
    level = Level(if at % 2 == 0 { 50.0 } else { 60.0 }, dba)
    entries.push((Interval(at * second, (at + 1) * second), level))
  }

  log = LevelLog(entries, dba)
  for at in 0..720 {
    check("hour {at}", log.equivalent(Interval(at * hour, (at + 1) * hour)), "57.40")
  }

  check("the day-evening-night level", log.day_evening_night(), "63.80")
  check("the level exceeded", log.exceeded_for(90), "50.00")
  check("the exposure", log.exposure(), "76.95")

  for duration in [hour, second] {
    other = steady(duration)
    check_combined("the sum with entries of {duration} ms", log.plus_independent(other), "58.13")
    check_combined(
      "what's left after entries of {duration} ms",
      log.minus_background(other),
      "56.53 to 56.99",
    )
  }

  taken = Clock.monotonic() - started
  if taken > 60s { fail Wrong { what: "the time taken", found: "{taken}" } }
}

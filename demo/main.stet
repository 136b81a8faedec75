// A tour of the package: a pair of fans, a radio link, a noise survey and two logs.
import levels { Band, Gain, Interval, Level, LevelLog, Spectrum, db_microvolt, dba, dbm, spl }

fn two_fans() {
  fan = Level(60.0, spl)
  Console.print("Two fans at {fan}")
  Console.print("  unrelated:      {fan.plus_independent(fan)}")
  Console.print("  in phase:       {fan.plus_coherent(fan, degrees: 0.0)}")
  Console.print("  opposite phase: {fan.plus_coherent(fan, degrees: 180.0)}")
}

fn radio_link() {
  antenna: Gain = 2.15
  path: Gain = -100.05
  sent = Level.from_linear(0.1, dbm)
  received = sent.apply(antenna + path + antenna)
  Console.print("A radio link that sends {sent}")
  Console.print("  received:       {received}")
  Console.print("  across 50 ohms: {received.across_impedance(50.0, db_microvolt)}")
  Console.print("  over the noise: {received.gain_over(Level(-101.0, dbm))} dB")

  _ = received.plus_independent(Level(60.0, spl)) catch e { Console.print("  plus a fan:     {e}") }
}

fn noise_survey() {
  bands = Band.series(:third_octave, 100.0, 630.0)
  running = Spectrum(bands, [58.0, 61.5, 60.0, 66.0, 71.5, 68.0, 64.0, 62.5, 61.0], spl)
  stopped = Spectrum(bands, [56.5, 55.0, 53.0, 52.0, 50.5, 49.0, 48.0, 47.5, 46.0], spl)

  // Weighting comes before merging, since narrower bands follow the curve more closely.
  pump = running.minus_background(stopped).a_weighted()
  Console.print("A pump, without its background")
  for (band, level) in pump.merged(:octave).rows() { Console.print("  {band}:  {level}") }
  Console.print("  total:          {pump.total()}")
}

const minute = 60_000
const hour = 60 * minute

fn workers_day() {
  tasks = [(2 * hour, 92.0), (330 * minute, 80.0), (30 * minute, 98.0), (2 * hour, 70.0)]
  day = LevelLog.from_durations(tasks.map(task => (task.0, Level(task.1, dba))), dba)
  Console.print("A worker's day of 10 hours")
  Console.print("  equivalent:     {day.equivalent()}")
  Console.print("  exposure:       {day.exposure()}")
}

fn site_log() {
  entries = [
    (Interval(7 * hour, 12 * hour), Level(62.0, dba)),
    (Interval(13 * hour, 19 * hour), Level(58.0, dba)),
    (Interval(19 * hour, 23 * hour), Level(55.0, dba)),
    (Interval(23 * hour, 31 * hour), Level(48.0, dba)),
  ]

  site = LevelLog(entries, dba)
  Console.print("A site's day-evening-night level, with the meter off for an hour")
  _ = site.day_evening_night() catch e { Console.print("  as it is:       {e}") }
  Console.print("  gap skipped:    {site.day_evening_night(gaps: :skipped)}")

  // The pump's log covers the hour that the site's doesn't, so that's left out of the sum too.
  running = [
    (Interval(7 * hour, 21 * hour), Level(55.0, dba)),
    (Interval(21 * hour, 31 * hour), Level(45.0, dba)),
  ]

  with_pump = site.plus_independent(LevelLog(running, dba), gaps: :skipped)
  Console.print("  with a pump:    {with_pump.day_evening_night(gaps: :skipped)}")
}

fn main() {
  two_fans()
  radio_link()
  noise_survey()
  workers_day()
  site_log()
}

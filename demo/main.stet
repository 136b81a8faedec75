// A tour of the package: a pair of fans, a radio link and a noise survey.
import levels { Band, Gain, Level, Spectrum, db_microvolt, dbm, spl }

fn two_fans() {
  fan = Level(60.0, spl)
  Console.print("Two fans at {fan}")
  Console.print("  unrelated:      {fan.plus_independent(fan)}")
  Console.print("  in phase:       {fan.plus_coherent(fan, degrees: 0.0)}")
  Console.print("  opposite phase: {fan.plus_coherent(fan, degrees: 180.0)}")
}

fn radio_link() {
  antenna: Gain = 2.15
  path: Gain = -100.05
  sent = Level.from_linear(0.1, dbm)
  received = sent.apply(antenna + path + antenna)
  Console.print("A radio link that sends {sent}")
  Console.print("  received:       {received}")
  Console.print("  across 50 ohms: {received.across_impedance(50.0, db_microvolt)}")
  Console.print("  over the noise: {received.gain_over(Level(-101.0, dbm))} dB")

  _ = received.plus_independent(Level(60.0, spl)) catch e { Console.print("  plus a fan:     {e}") }
}

fn noise_survey() {
  bands = Band.series(:third_octave, 100.0, 630.0)
  running = Spectrum(bands, [58.0, 61.5, 60.0, 66.0, 71.5, 68.0, 64.0, 62.5, 61.0], spl)
  stopped = Spectrum(bands, [56.5, 55.0, 53.0, 52.0, 50.5, 49.0, 48.0, 47.5, 46.0], spl)

  // Weighting comes before merging, since narrower bands follow the curve more closely.
  pump = running.minus_background(stopped).a_weighted()
  Console.print("A pump, without its background")
  for (band, level) in pump.merged(:octave).rows() { Console.print("  {band}:  {level}") }
  Console.print("  total:          {pump.total()}")
}

fn main() {
  two_fans()
  radio_link()
  noise_survey()
}

import levels { Band, Level, Spectrum, dba, dbm, dbu, dbv, dbw, spl }

fn message_of<T: Owned, E: Shown>(call: fn() -> T fails E) -> Text {
  _ = call() catch e { return "{e}" }
  panic("the call should have failed")
}

test "a failure about a level says what was wrong" {
  level = Level(60.0, spl)
  expect message_of(() => Level.from_linear(-2.0, dbm)) == "-2 isn't a valid power"
  expect message_of(() => Level(1e14, dbm)) == "the value is too large or too small to be stored"
  expect message_of(() => level.relative_to(dbm)) == "a level in dB SPL can't be used as one in dBm"
  expect message_of(() => dba.weighted("C")) == "the levels are already A-weighted"
  expect message_of(() => Level.at_most(1.0, spl).decibels())
    == "only an upper bound on the level is known"
  expect message_of(() => level.gain_over(Level.silence(spl)))
    == "silence has no finite number of decibels"
}

test "a refusal across an impedance doesn't call compatible references unusable" {
  expect message_of(() => Level(0.0, dbm).across_impedance(50.0, dbw))
    == "no impedance converts a level in dBm to one in dBW"
  expect message_of(() => Level(0.0, dbv).across_impedance(50.0, dbu))
    == "no impedance converts a level in dBV to one in dBu"
  expect message_of(() => Level(0.0, dbv).plus_independent(Level(0.0, dbm)))
    == "a level in dBm can't be used as one in dBV"
}

test "a failure about bands names them" {
  third = Spectrum([Band.standard(:third_octave, 1000.0)], [60.0], spl)
  expect message_of(() => third.merged(:octave)) == "part of the band 1000 Hz octave has no level"
  expect message_of(() => third.merged_into([]))
    == "the band 1000 Hz 1/3 octave isn't inside any one of the wider bands"
  expect message_of(() => third.merged_into([Band(2.0, 4.0), Band(1.0, 3.0)]))
    == "the bands 1 to 3 Hz and 2 to 4 Hz overlap"
}

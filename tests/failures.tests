import levels { Band, Level, Quantity, Reference, Spectrum, dba, dbm, dbu, dbv, dbw, spl }
import ./helpers { message_of, plus_at_most }

test "a failure about a level says what was wrong" {
  level = Level(60.0, spl)
  expect message_of(() => Level.from_linear(-2.0, dbm)) == "-2 isn't a valid power"
  expect message_of(() => Level(1e14, dbm)) == "the value is too large or too small to be stored"
  expect message_of(() => level.relative_to(dbm)) == "a level in dB SPL can't be used as one in dBm"
  expect message_of(() => dba.weighted("C")) == "the levels are already A-weighted"
  expect message_of(() => Level.at_most(1.0, spl).decibels())
    == "only bounds on the level are known"
  expect message_of(() => level.gain_over(Level.silence(spl)))
    == "silence has no finite number of decibels"
}

test "whichever call refuses a bound, it says that only bounds are known" {
  bound = each(Level.at_most(60.0, spl), plus_at_most(50.0, 60.0))
  between = Level(55.0, spl)
  message = "only bounds on the level are known"
  expect message_of(() => bound.decibels()) == message
  expect message_of(() => bound.linear()) == message
  expect message_of(() => bound.gain_over(between)) == message
  expect message_of(() => bound.is_above(between)) == message
}

test "a refusal across an impedance doesn't call compatible references unusable" {
  expect message_of(() => Level(0.0, dbm).across_impedance(50.0, dbw))
    == "no impedance converts a level in dBm to one in dBW"
  expect message_of(() => Level(0.0, dbv).across_impedance(50.0, dbu))
    == "no impedance converts a level in dBV to one in dBu"
  expect message_of(() => Level(0.0, dbv).plus_independent(Level(0.0, dbm)))
    == "a level in dBm can't be used as one in dBV"
}

// Returns the message of a call that's refused, or none if it succeeds.
fn refusal_of<T: Owned, E: Shown>(call: fn() -> T fails E) -> Text? {
  _ = call() catch e { return "{e}" }
  none
}

fn references_of_every_kind() -> List<Reference> {
  var references = List<Reference>()
  for unit in ["V", "W", "Pa", "W/m²"] {
    for quantity in Quantity.all {
      plain = Reference(quantity, 1.0, unit)
      references.extend([plain, plain.weighted("A"), Reference(quantity, 0.001, unit)])
    }
  }

  references
}

test "whichever call refuses two references, what it says of them is true" {
  references = references_of_every_kind()
  band = Band(1.0, 2.0)
  for from in references {
    for to in references {
      found = Level(0.0, from)
      own = Level(0.0, to)
      theirs = Spectrum([band], [0.0], from)
      ours = Spectrum([band], [0.0], to)
      refusals = [
        refusal_of(() => found.relative_to(to)),
        refusal_of(() => own.gain_over(found)),
        refusal_of(() => own.is_above(found)),
        refusal_of(() => own.plus_independent(found)),
        refusal_of(() => own.plus_coherent(found, 0.0)),
        refusal_of(() => own.minus_background(found)),
        refusal_of(() => Level.independent_sum([found], to)),
        refusal_of(() => Level.mean([own, found])),
        refusal_of(() => Level.coherent_sum([levels.Phasor { level: found, degrees: 0.0 }], to)),
        refusal_of(() => Spectrum.from_levels([(band, found)], to)),
        refusal_of(() => theirs.relative_to(to)),
        refusal_of(() => ours.plus_independent(theirs)),
        refusal_of(() => Spectrum.mean([ours, theirs])),
        refusal_of(() => levels.LevelLog([(levels.Interval(0, 1), found)], to)),
        refusal_of(() => levels.LevelLog.from_durations([(1, found)], to)),
        refusal_of(() => ours.minus_background(theirs)),
      ]

      for refusal in refusals {
        if from.is_compatible(to) {
          expect refusal is none
        } else {
          expect refusal == "a level in {from} can't be used as one in {to}"
        }
      }

      // Which references an impedance does join is tested in conversions.tests.
      if refusal_of(() => found.across_impedance(50.0, to)) is some(message) {
        expect message == "no impedance converts a level in {from} to one in {to}"
      }
    }
  }
}

test "a failure about bands names them" {
  third = Spectrum([Band.standard(:third_octave, 1000.0)], [60.0], spl)
  expect message_of(() => third.merged(:octave)) == "part of the band 1000 Hz octave has no level"
  expect message_of(() => third.merged_into([]))
    == "the band 1000 Hz 1/3 octave isn't inside any one of the wider bands"
  expect message_of(() => third.merged_into([Band(2.0, 4.0), Band(1.0, 3.0)]))
    == "the bands 1 to 3 Hz and 2 to 4 Hz overlap"
}

test "a refusal doesn't name two references by the same symbol" {
  own_dbm = Reference(:power, 1.0, "mW", symbol: "dBm")
  expect message_of(() => Level(0.0, own_dbm).relative_to(dbm))
    == "a level in dB re 1 mW (power) can't be used as one in dB re 0.001 W (power)"
  expect message_of(() => Level(0.0, dbm).plus_independent(Level(0.0, dbv)))
    == "a level in dBV can't be used as one in dBm"
  expect message_of(() => Level(0.0, dbm).across_impedance(50.0, dbm))
    == "no impedance converts a level in dBm to one in dBm"
}

// A source that's far below a level moves it by a hair. Any error in that repeats each time that a
// running sum meets such a source, so it has to be far smaller than a comparison's billionth.

import levels { Gain, Level, dbw }
import ./helpers { power_of }

// A level that's a whole gain and a bit, and a source that's from 60 to 300 dB below it.
data Pair { gain: i16, bit: Bit, tenths_below: Depth }
type Bit = Int where -4 <= it <= 4
type Depth = Int where 600 <= it <= 3000

fn Pair.start(self) -> F64 { F64(@bit) / 1000.0 }

fn Pair.below(self) -> F64 { F64(@tenths_below) / 10.0 }

fn Pair.level(self) -> Level { Level(@start(), dbw).apply(Gain.units(@gain)) }

fn Pair.faint(self) -> Level { @level().apply(Gain.units(-10 * @tenths_below)) }

// Whether the result is the level with its power changed by a fraction. It may be off by two
// billionths of a billionth of a decibel, and by a trillionth of the faint source's `strength`.
fn Pair.is_changed_by(self, result: Level, fraction: F64, strength: F64) -> Bool {
  not result.is_upper_bound() and @has_lower_end_changed_by(result, fraction, strength)
}

fn Pair.has_lower_end_changed_by(self, result: Level, fraction: F64, strength: F64) -> Bool {
  // With the gain taken off, a float has room for such a small change.
  moved = result.apply(-Gain.units(@gain)).lower_end() - @start()

  // This is 10 log10(1 + fraction), in a form that never adds the fraction to 1.
  expected = 20.0 * (fraction / (2.0 + fraction)).atanh() / F64(10.0).ln()
  moved.is_near(expected, 2e-18 + strength * 1e-12)
}

test "a faint independent source adds just its own power" (pair: Pair) {
  power = power_of(-pair.below())
  expect pair.is_changed_by(pair.level().plus_independent(pair.faint()), power, power)
  expect pair.is_changed_by(pair.faint().plus_independent(pair.level()), power, power)
}

test "a faint source at any phase adds just its own amplitude" (pair: Pair, degrees: i16) {
  amplitude = power_of(-pair.below()).sqrt()
  fraction = amplitude * (2.0 * F64(Int(degrees) % 360).to_radians().cos() + amplitude)
  sum = pair.level().plus_coherent(pair.faint(), F64(degrees))
  expect pair.is_changed_by(sum, fraction, amplitude)
}

test "a faint background takes away just its own power" (pair: Pair) {
  power = power_of(-pair.below())
  expect pair.is_changed_by(pair.level().minus_background(pair.faint()), -power, power)
}

test "a faint bound lowers a lower end by just what it could take away" (pair: Pair) {
  power = power_of(-pair.below())
  amplitude = power.sqrt()
  bound = Level.at_most(pair.start(), dbw).apply(Gain.units(pair.gain - 10 * pair.tenths_below))
  sum = pair.level().plus_coherent(bound, 0.0)
  expect pair.has_lower_end_changed_by(sum, amplitude * (amplitude - 2.0), amplitude)
  expect pair.has_lower_end_changed_by(pair.level().minus_background(bound), -power, power)
}

// Works with bounds while a plain model works with the values that they really have. The model
// knows nothing of ends, so it doesn't share a mistake in the rules for them.

import levels { Gain, Level, NoNumber, dbv }
import ./helpers { power_of, upper_end }

// A source whose real level is from 0 to 63.75 dB. It may be given as a bound, which reaches some
// tenths of a decibel above that, and either some tenths below it or down to silence.
data Source { quarters: u8, given: Given }
type Given = exactly | at_most(above: u8) | between(below: u8, above: u8)

type Step =
  | gain(i8)
  | add(Source)
  | add_at_phase(Source, eighths_of_a_turn: i8)
  | remove(Source)
  | remove_from(Source)

fn Source.decibels(self) -> F64 { F64(@quarters) / 4.0 }

fn Source.level(self) -> Level {
  match @given {
    :exactly => Level(@decibels(), dbv)
    :at_most(above) => Level.at_most(@decibels() + F64(above) / 10.0, dbv)
    :between(below, above) =>
      Level.between(@decibels() - F64(below) / 10.0, @decibels() + F64(above) / 10.0, dbv)
  }
}

// A level, its true power, and the most power that went into it, which sets the model's rounding.
data Run { level: Level, power: F64, scale: F64 }

fn Run.new(source: Source) -> Run {
  Run {
    level: source.level(),
    power: power_of(source.decibels()),
    scale: power_of(source.decibels()),
  }
}

fn Run.after(self, step: Step) -> Run {
  match step {
    :gain(tenths) => {
      ratio = power_of(F64(tenths) / 10.0)
      level = @level.apply(Gain.units(10 * Int(tenths)))
      Run { level, power: @power * ratio, scale: @scale * ratio }
    }
    :add(source) => {
      other = Run(source)
      @joined(other, @level.plus_independent(other.level), @power + other.power)
    }
    :add_at_phase(source, eighths) => {
      other = Run(source)
      degrees = 45.0 * F64(eighths)
      along = @power.sqrt() + other.power.sqrt() * degrees.to_radians().cos()
      across = other.power.sqrt() * degrees.to_radians().sin()
      @joined(other, @level.plus_coherent(other.level, degrees), along.powi(2) + across.powi(2))
    }
    :remove(source) => @without(Run(source))
    :remove_from(source) => Run(source).without(self)
  }
}

// If the background is really the higher, there's no source at all.
fn Run.without(self, noise: Run) -> Run {
  @joined(noise, @level.minus_background(noise.level), max(@power - noise.power, 0.0))
}

fn Run.joined(self, other: Run, level: Level, power: F64) -> Run {
  Run { level, power, scale: max(max(@scale, other.scale), power) }
}

// Taking the root of what's left of a subtraction leaves half of a float's digits.
fn Run.rounding(self) -> F64 { @scale * 1e-7 }

test "the true result lies between the ends, and no comparison contradicts it" (
  start: Source,
  steps: List<Step>,
  limit: Source,
) {
  other = Run(limit)
  var run = Run(start)
  for step in steps {
    was_bound = run.level.is_upper_bound()
    run = run.after(step)
    expect run.level.is_upper_bound() or not was_bound
    expect power_of(run.level.lower_end()) <= run.power + run.rounding()
    expect power_of(upper_end(run.level)) >= run.power - run.rounding()
    expect_true_comparison(run, other)
    expect_true_comparison(other, run)
  }
}

fn expect_true_comparison(one: Run, other: Run) {
  is_above = one.level.is_above(other.level) catch NoNumber(_) { return }
  rounding = one.rounding() + other.rounding()
  expect if is_above {
    one.power > other.power - rounding
  } else {
    one.power < other.power + rounding
  }
}

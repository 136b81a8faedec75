// The arithmetic of sources whose phases are known.

import math
import ./decibels { Decibels }
import ./magnitude { Magnitude, highest, in_decibels }
import ./numbers { OutOfRange }

// What's left of a cancellation is only trusted if it's more than this fraction of the amplitudes
// that went in, which is 240 dB down. Rounding alone leaves up to about a hundredth of that.
const rounding_noise = 1e-12

pub data Part { magnitude: Magnitude, degrees: F64 }

data Wave { decibels: Decibels, degrees: F64 }

// Adds by amplitude and phase. Each phase has to be finite.
pub fn amplitude_sum(parts: [Part]) -> Magnitude fails OutOfRange {
  claim if succeeds {
    (result is :bound(_, _)) == parts.any(part => part.magnitude is :bound(_, _))
  }

  claim if parts.all(part => part.magnitude is :silence) { succeeds and result is :silence }

  var known = List<Wave>(), sources = List<Magnitude>()
  for at, part in parts {
    // The claims can be proved without these, but only by a long search.
    invariant known.is_empty() == not parts[..at].any(done => done.magnitude is :known(_))
    invariant sources.is_empty() == not parts[..at].any(done => done.magnitude is :bound(_, _))

    match part.magnitude {
      :silence => {}
      :known(decibels) => known.push(Wave { decibels, degrees: part.degrees.floor_mod(360.0) })
      :bound(_, _) => sources.push(part.magnitude)
    }
  }

  known_sum = superpose(known)
  if sources.is_empty() {
    return if known_sum is some(sum) { :known(sum) } else { :silence }
  }

  // Phases are set aside from here on, so the ends hold whatever the bounded sources' phases are.
  if known_sum is some(sum) { sources.push(:known(sum)) }
  :bound(least_sum(sources), greatest_sum(sources))
}

// Takes the sources to be at their upper ends and in phase. They can't all be silent.
fn greatest_sum(sources: [Magnitude]) -> Decibels fails OutOfRange {
  waves = sources.filter_map(source => Wave { decibels: try source.upper_end(), degrees: 0.0 })
  superpose(waves) else panic("waves that are all in phase don't cancel")
}

// Takes the highest lower end, and sets the other sources against it at their upper ends. Returns
// none if they could cancel it.
fn least_sum(sources: [Magnitude]) -> Decibels? fails OutOfRange {
  top = try highest(sources, source => source.lower_end())
  top_at = sources.find_where(source => source.lower_end() == top)
  var left = math.ExactSum.new(), gross = 1.0
  left.add(1.0)
  for at, source in sources {
    if at != top_at and source.upper_end() is some(decibels) {
      // This may overflow to infinity, which rightly leaves nothing.
      amplitude = F64(10.0).pow(decibels.minus(top) / 20.0)
      left.add(-amplitude)
      gross += amplitude
    }
  }

  if left.value() <= gross * rounding_noise { return none }
  top.shifted(2.0 * in_decibels(left))
}

// Returns none if there are no waves, or they cancel.
fn superpose(waves: [Wave]) -> Decibels? fails OutOfRange {
  // Measuring from the highest wave rules out overflow, and leaves a lone wave exactly as it was.
  top = try waves.max_by(wave => wave.decibels.value())
  var in_phase = math.ExactSum.new(), quadrature = math.ExactSum.new(), gross = 0.0
  for wave in waves {
    amplitude = F64(10.0).pow(wave.decibels.minus(top.decibels) / 20.0)
    angle = (wave.degrees - top.degrees).to_radians()
    in_phase.add(amplitude * angle.cos())
    quadrature.add(amplitude * angle.sin())
    gross += amplitude
  }

  along = in_phase.value()
  across = quadrature.value()
  if along.hypot(across) <= gross * rounding_noise { return none }

  // What `along` rounded off may be all of a faint wave, so the power has to include it.
  in_phase.add(-along)
  var power = math.ExactSum.new()
  power.add_product(along, along)
  power.add_product(2.0 * along, in_phase.value())
  power.add_product(across, across)
  top.decibels.shifted(in_decibels(power))
}

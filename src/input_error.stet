// How far the numbers that a stride is given can be from those that the inquiry means. That's only
// rounding, but a sensitive motion magnifies it as it does any other error.
import ./inquiry { Fault }
import ./seconds { Interval, Seconds }
import ./vector { Vector, zero }

// A seized wheel stops on a whole microsecond, so its level is out in that one. That does no more
// than an error of its slope times half a microsecond would, all through its slowing. Since that's
// a limit and not an estimate, it needs only a part of the rules' margin.
const stop_error_in_seconds = 1e-8

pub data InputError {
  torque: Vector = zero,  // These two are of the sums over the other parts.
  wheels: Vector = zero,
  level_share: F64 = 0.0,
}

pub inline fn InputError.in_level(self, level: F64, slope: F64) -> F64 {
  level.abs().mul_add(@level_share, slope.abs() * stop_error_in_seconds)
}

// What rounding may do to a sum, given the sum of its terms' magnitudes. The real error's direction
// isn't known, so this takes one that no symmetry of a spacecraft would hide. An axis that has only
// zeros has no error, so a spin that's exactly about the middle axis stays certain.
pub fn of_sum(magnitudes: Vector) -> Vector {
  magnitudes.times(Vector(1.0, -0.73, 0.59)).scaled(F64.epsilon())
}

// The share by which the suspect's level can be out, which may rise as the flight goes on.
pub type LevelError { at_first: F64, per_microsecond: F64 }

pub fn LevelError.new(fault: Fault?, step: Interval) -> LevelError {
  // A level that changes is rounded in every step, and often the same way.
  piling_up = F64.epsilon() / F64(step.units)
  if fault is some(:leak(leak)) and leak.decay is some(decay) {
    // A stride takes a fading torque by Simpson's rule, so comparing the two can't show this error.
    from_fading = (F64(step.units) / F64(decay.units)).powi(4) / 2880.0
    return LevelError { at_first: F64.epsilon() + from_fading, per_microsecond: piling_up }
  }

  per_microsecond = if fault is some(:seized_wheel(_)) { piling_up } else { 0.0 }
  LevelError { at_first: F64.epsilon(), per_microsecond }
}

pub fn LevelError.share_after(self, elapsed: Seconds) -> F64 {
  @at_first + @per_microsecond * F64(elapsed.units)
}

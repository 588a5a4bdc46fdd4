// One step of a rigid body's rotation, by the classic fourth-order Runge-Kutta method.
//
// What's integrated is the angular momentum H of the body and its wheels together, in body axes:
//
//     dH/dt = torque + H × rate, where rate = inverse inertia · (H - the wheels' momentum)
//
// So momentum that a wheel loses always goes to the body, however suddenly the wheel stops.
//
// One part of the spacecraft is the suspect, and a single number, its level, says what it's doing:
// a thruster's throttle, a leak's torque or a wheel's momentum. That lets one formula with no
// branches serve every kind of fault.
import ./input_error { InputError }
import ./vector { Matrix, Vector, zero }

// What the level stands for. The hot loops have a copy for each, without the terms that are zero.
pub type Kind = steady_torque | fading_torque | wheel

// What stays the same throughout a replay.
pub data Body {
  inverse_inertia: Matrix,
  torque_per_level: Vector,    // This is zero if the suspect is a wheel.
  momentum_per_level: Vector,  // This is zero unless the suspect is a wheel.
}

// A stretch of time with no sudden change in it, and what all but the suspect do during it.
pub data Stride {
  seconds: F64,
  torque: Vector,
  wheels_at_middle: Vector,
  wheels_at_end: Vector,
  fade: F64,  // The share of the suspect's level that's left after half of the stride.
  error: InputError = InputError {},
}

// What differs from one case to the next.
pub data Motion {
  momentum: Vector,  // In N m s.
  rate: Vector,      // In radians a second.
  level: F64,
  slope: F64,  // The level's change in a second.
  doubt: F64,  // An estimate of the error in any axis of `rate`, from all the steps so far.
  drift: Vector = zero,  // The error in `momentum`, as nearly as it's known, with its direction.
}

pub inline fn Body.advance(self, stride: Stride, motion: Motion) -> Motion {
  end = @move(stride, motion)
  (middle, own_error) = @look_back(stride, motion, end)
  drift = @carry_drift(stride, motion, middle, end).plus(own_error)

  // The strides' errors normally add up to far more than the drift, unless the motion magnifies
  // them. The doubt never falls again, since a prediction that was far out may only seem to return.
  doubt = vector.greater(@inverse_inertia.times(drift).sum_of_magnitudes(), end.doubt)
  Motion { ..end, doubt, drift }
}

// Brings the suspect to rest at once. The body gets any momentum that it still had.
pub fn Body.end_fault(self, motion: Motion) -> Motion {
  rate = motion.rate.plus_scaled(@inverse_inertia.times(@momentum_per_level), motion.level)
  Motion { ..motion, rate, level: 0.0, slope: 0.0 }
}

// Takes the stride, and adds its error to the doubt, but leaves the drift as it was.
inline fn Body.move(self, stride: Stride, motion: Motion) -> Motion {
  half = stride.seconds * 0.5
  sixth = stride.seconds * (1.0 / 6.0)
  rise = motion.slope * half
  level_at_middle = motion.level.mul_add(stride.fade, rise)
  level = level_at_middle.mul_add(stride.fade, rise)

  torque_at_start = stride.torque.plus_scaled(@torque_per_level, motion.level)
  torque_at_middle = stride.torque.plus_scaled(@torque_per_level, level_at_middle)
  torque_at_end = stride.torque.plus_scaled(@torque_per_level, level)
  wheels_at_middle = stride.wheels_at_middle.plus_scaled(@momentum_per_level, level_at_middle)
  wheels_at_end = stride.wheels_at_end.plus_scaled(@momentum_per_level, level)

  start = motion.momentum
  k1 = torque_at_start.plus_cross(start, motion.rate)
  k2 = @change(start.plus_scaled(k1, half), torque_at_middle, wheels_at_middle)
  k3 = @change(start.plus_scaled(k2, half), torque_at_middle, wheels_at_middle)
  k4 = @change(start.plus_scaled(k3, stride.seconds), torque_at_end, wheels_at_end)
  momentum = start.plus_scaled(k1.plus(k4).plus_scaled(k2.plus(k3), 2.0), sixth)
  rate = @inverse_inertia.times(momentum.minus(wheels_at_end))

  // Putting k5 in place of k4 gives a third-order method. The two differ by about that one's error,
  // which is normally far more than this one's.
  k5 = torque_at_end.plus_cross(momentum, rate)
  doubt = k5.minus(k4).sum_of_magnitudes().mul_add(sixth * @rate_per_momentum(), motion.doubt)

  Motion { momentum, rate, level, slope: motion.slope, doubt, drift: motion.drift }
}

// A state at which the momentum's change is found, or a small error in one.
data Stage { momentum: Vector, rate: Vector }

// Returns the middle of a stride that's been taken, and about the error that it made, rounding
// included. That's how it differs from Simpson's rule along the cubic through its two ends.
inline fn Body.look_back(self, stride: Stride, start: Motion, end: Motion) -> (Stage, Vector) {
  level = start.level.mul_add(stride.fade, start.slope * (stride.seconds * 0.5))
  at_start = @change_at(stride, start.level, start.momentum, start.rate)
  at_end = @change_at(stride, end.level, end.momentum, end.rate)
  gone = end.momentum.minus(start.momentum)
  middle = @stage(
    start.momentum
      .plus_scaled(gone, 0.5)
      .plus_scaled(at_start.minus(at_end), stride.seconds * 0.125),
    stride.wheels_at_middle.plus_scaled(@momentum_per_level, level),
  )

  at_middle = @change_at(stride, level, middle.momentum, middle.rate)
  sum = at_start.plus(at_end).plus_scaled(at_middle, 4.0)
  (middle, gone.plus_scaled(sum, stride.seconds * (-1.0 / 6.0)))
}

// Returns what the stride makes of the drift so far, and of the errors in its inputs. It takes the
// same kind of step as `move`, by the equations that a small error obeys. So the drift grows, turns
// and shrinks just as a real error would.
inline fn Body.carry_drift(
  self,
  stride: Stride,
  start: Motion,
  middle: Stage,
  end: Motion,
) -> Vector {
  level = stride.error.in_level(start.level, start.slope)
  torque = stride.error.torque.plus_scaled(@torque_per_level, level)
  wheels = stride.error.wheels.plus_scaled(@momentum_per_level, level)

  (drift, half) = (start.drift, stride.seconds * 0.5)
  k1 = @stage(drift, wheels).effect(torque, start.momentum, start.rate)
  k2 = @stage(drift.plus_scaled(k1, half), wheels).effect(torque, middle.momentum, middle.rate)
  k3 = @stage(drift.plus_scaled(k2, half), wheels).effect(torque, middle.momentum, middle.rate)
  k4 = @stage(drift.plus_scaled(k3, stride.seconds), wheels).effect(torque, end.momentum, end.rate)
  drift.plus_scaled(k1.plus(k4).plus_scaled(k2.plus(k3), 2.0), stride.seconds * (1.0 / 6.0))
}

inline fn Body.stage(self, momentum: Vector, wheels: Vector) -> Stage {
  Stage { momentum, rate: @inverse_inertia.times(momentum.minus(wheels)) }
}

inline fn Body.change_at(
  self,
  stride: Stride,
  level: F64,
  momentum: Vector,
  rate: Vector,
) -> Vector {
  stride.torque.plus_scaled(@torque_per_level, level).plus_cross(momentum, rate)
}

// What this error in a state, and that one in the torque, do to the momentum's change.
inline fn Stage.effect(self, torque: Vector, momentum: Vector, rate: Vector) -> Vector {
  torque.plus_cross(@momentum, rate).plus_cross(momentum, @rate)
}

inline fn Body.change(self, momentum: Vector, torque: Vector, wheels: Vector) -> Vector {
  torque.plus_cross(momentum, @stage(momentum, wheels).rate)
}

// No entry of a positive definite matrix is larger than the largest on its diagonal.
inline fn Body.rate_per_momentum(self) -> F64 {
  max(@inverse_inertia.x.x, max(@inverse_inertia.y.y, @inverse_inertia.z.z))
}

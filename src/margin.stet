// How far a plain replay can be from the Taylor series, for every case of a batch. This is a bound
// and not an estimate. It adds up what the series leave out, what the plain steps leave out and the
// rounding of both, and follows how the motion amplifies them.
import ./ellipsoid { Ellipsoid }
import ./input_error { InputError }
import ./majorant { Expansion, Majorant }
import ./model { Model }
import ./motion { Motion }
import ./seconds
import ./series { Extent, Field, Order }
import ./vector { Matrix, Vector }

// The relative error that's allowed for in any short computation, including the turn to the
// principal axes. It's 512 units in the last place, where the longest needs under 100.
pub const rounding = 512.0 * F64.epsilon()

// This is added to errors, so that underflow can't matter.
pub const least_error = 1e-50

// A leap's series are cut off where they would add this share to the margin so far.
const share_of_margin = 0.002

pub type Margin {
  step: F64,  // The plain replay's, in seconds.
  wheel_scale: F64,
  pub readonly region: Ellipsoid = Ellipsoid(0.0),  // It holds the difference in momentum.
  pub readonly drift: Ellipsoid = Ellipsoid(0.0),   // It holds each plain replay's drift.
  strides: F64 = 0.0,                               // No case has taken more since its onset.
  largest_level: F64 = 0.0,
  pub readonly doubt: F64 = 0.0,  // No case's is greater, up to the end of the last leap.
}

pub fn Margin.new(model: Model) -> Margin {
  Margin { step: seconds.between(0, model.step), wheel_scale: model.wheel_scale }
}

// A case joins with the plain replay's own motion, so it adds nothing to the difference.
pub fn Margin.admit(edit self, level: F64) { @largest_level = max(@largest_level, level.abs()) }

// The cases that join at one onset bring the doubt and the drift that the healthy flight has then.
pub fn Margin.inherit(edit self, motion: Motion) {
  @doubt = max(@doubt, motion.doubt)
  @drift = @drift.widened_to(motion.drift.length())
}

pub fn majorant_of(field: Field, extent: Extent) -> Majorant {
  (low, high, frame) = (extent.low, extent.high, field.frame)
  level = max(low.level.abs(), high.level.abs())
  rate_per_level = frame.rate_of(field.momentum_per_level)
  Majorant {
    momentum: extent.largest_momentum,
    torque: longest(field.torque, field.torque_per_level, low.level, high.level),
    fading_torque: if field.fade_rate == 0.0 { 0.0 } else { field.torque_per_level.norm() * level },
    fade_rate: field.fade_rate,
    wheel_rate: longest(frame.rate_of(field.wheels), rate_per_level, low.level, high.level),
    wheel_change: longest(frame.rate_of(field.wheel_torque), rate_per_level, low.slope, high.slope),
    asymmetry: 0.5 * (frame.inverse_moments.largest() - frame.inverse_moments.smallest()),
  }
}

// A vector that moves along a line is longest at one of the ends.
inline fn longest(base: Vector, direction: Vector, low: F64, high: F64) -> F64 {
  max(base.plus_scaled(direction, low).norm(), base.plus_scaled(direction, high).norm())
}

// A limit on how fast any lane's momentum is changing, from how fast it would at their middle.
fn fastest_change(field: Field, extent: Extent, majorant: Majorant) -> F64 {
  (low, high, frame) = (extent.low, extent.high, field.frame)
  (middle, level) = (low.momentum.plus(high.momentum).scaled(0.5), 0.5 * (low.level + high.level))
  rate = frame.rate_of(middle.minus(field.wheels.plus_scaled(field.momentum_per_level, level)))
  per_momentum = majorant.wheel_rate + majorant.asymmetry * (majorant.momentum + middle.norm())
  per_level = field.torque_per_level.norm()
    + majorant.momentum * frame.rate_of(field.momentum_per_level).norm()
  field.torque.plus_scaled(field.torque_per_level, level).plus_cross(middle, rate).norm()
    + per_momentum * high.momentum.minus(middle).norm()
    + per_level * (high.level - level)
}

// What's known about a leap before it's taken.
pub type Leap {
  pub readonly seconds: F64,
  pub readonly order: Order,
  pub readonly rate_error: F64,  // At any time in the leap, in radians a second.
  pub readonly past_cubic: F64,  // What a rate's terms after the fourth add up to, at most.
  majorant: Majorant,
  expansion: Expansion,
  growth: F64,           // No difference in momentum grows by a larger factor.
  steepness: F64,        // A limit on the equations' Jacobian.
  added: F64,            // What the leap adds to the difference.
  radius: F64,           // A limit on the difference, at any time in the leap.
  momentum: F64,         // A limit on its length, in the plain strides that end in the leap.
  strides: F64,          // A limit on the number of those,
  stride_error: F64,     // on the error of one,
  stride_rounding: F64,  // and on its rounding.
}

// Returns none if the errors are too large to bound, or anything isn't finite. `goal` is an error
// in momentum that's too small to be worth another term.
pub fn Margin.begin(
  edit self,
  field: Field,
  extent: Extent,
  majorant: Majorant,
  seconds: F64,
  goal: F64,
  may_stop: Bool,
) -> Leap? {
  // The plain strides that end in this leap can begin up to a step before it. Only a torque changes
  // the momentum's length, and the extra hundredth is for the errors that are added below.
  period = seconds + @step
  faded = if majorant.fade_rate == 0.0 { 0.0 } else { (majorant.fade_rate * period).expm1() }
  torque = majorant.torque + majorant.fading_torque * faded
  momentum = 1.01 * (majorant.momentum + @region.radius + torque * period) + 1e6 * least_error
  wide = Majorant {
    ..majorant,
    momentum,
    torque,
    fading_torque: majorant.fading_torque * (1.0 + faded),
    wheel_rate: majorant.wheel_rate + majorant.wheel_change * period,
  }

  stride = try wide.stride_error(@step)

  // A lane whose wheel stops begins a new series then. The two parts' defects add up to less than
  // that of a whole leap.
  start = if may_stop { wide } else { majorant }
  expansion = start.expand(seconds, goal + share_of_margin * @region.radius)

  // Besides the whole steps, there's one at each end, and the side trip to a sample.
  strides = seconds / @step + 3.0
  @strides += strides

  // These come from rounding. A plain replay's level drifts a little in every stride.
  inverse_moment = field.frame.inverse_moments.largest()
  drift = 8.0 * F64.epsilon() * @strides * @largest_level
  wheel_error = rounding * (momentum + @wheel_scale) + field.momentum_per_level.norm() * drift
  torque_error = rounding * (field.torque.norm() + torque)
    + field.torque_per_level.norm() * (drift + rounding * @largest_level)
    + 2.0 * momentum * inverse_moment * wheel_error

  stride_rounding = F64.epsilon() * momentum + @step * torque_error

  // A lane's wheel stops just when it should, and a plain replay's up to a microsecond sooner.
  from_stop = if may_stop { momentum * majorant.wheel_change * 1e-12 } else { 0.0 }
  added = expansion.defect
    + from_stop
    + strides * (stride.momentum + stride_rounding)
    + rounding * (momentum + expansion.speed)
    + least_error
  if not (added <= 0.005 * momentum) { return none }

  steepness = wide.wheel_rate + 2.2 * wide.asymmetry * momentum

  // The part of the Jacobian that isn't a rotation is at most the asymmetry times the momentum.
  growth = (1.1 * wide.asymmetry * momentum * seconds).exp()
  radius = growth * (@region.radius + added)

  // The doubt comes from the momentum's change, which is often far slower than its length allows.
  pushed = period * (wide.wheel_change * momentum + wide.fade_rate * wide.fading_torque)
  speed = (steepness * period).exp() * (fastest_change(field, extent, majorant) + pushed)
    + steepness * radius
    + torque_error
  slopes = (try wide.slowed_to(speed).stride_error(@step)).slopes
    + 2.0 * (torque_error + steepness * rounding * momentum)
  @doubt += strides * 3.0.sqrt() * slopes * @step / 6.0 * inverse_moment

  Leap {
    seconds,
    order: expansion.order,
    rate_error: 1.01 * inverse_moment * (radius + wheel_error) + least_error,
    past_cubic: 1.01 * inverse_moment * expansion.rest,
    majorant,
    expansion,
    growth,
    steepness,
    added,
    radius,
    momentum,
    strides,
    stride_error: stride.momentum,
    stride_rounding,
  }
}

// Carries the difference through the leap by the Jacobian at the middle of the batch, and allows
// for how far each lane's own can be from that.
pub fn Margin.finish(
  edit self,
  field: Field,
  leap: Leap,
  before: Extent,
  after: Extent,
  error: InputError,
) {
  (seconds, frame) = (leap.seconds, field.frame)
  low = before.low.momentum.plus(after.low.momentum).scaled(0.5)
  high = before.high.momentum.plus(after.high.momentum).scaled(0.5)
  low_level = before.low.level + 0.5 * seconds * before.low.slope
  high_level = before.high.level + 0.5 * seconds * before.high.slope
  wheels = field.wheels
    .plus_scaled(field.wheel_torque, 0.5 * seconds)
    .plus_scaled(field.momentum_per_level, 0.5 * (low_level + high_level))

  // `map` is the exponential of `turn`, as far as its cube.
  turn = frame.jacobian(low.plus(high).scaled(0.5), wheels).scaled(seconds)
  square = turn.after(turn)
  map = Matrix.identity()
    .plus_scaled(turn, 1.0)
    .plus_scaled(square, 0.5)
    .plus_scaled(square.after(turn), 1.0 / 6.0)
  from_series = square.norm() * square.norm() / 24.0

  // A lane's mean momentum is within a twelfth of its bend from the mean of its two ends. The last
  // term is for the difference itself, and for the slight kink where a new series begins.
  off_center = 0.5 * high.minus(low).norm() + leap.expansion.bend / 12.0 + 4.0 * leap.radius
  wheels_off_center =
    0.5 * (high_level - low_level) * frame.rate_of(field.momentum_per_level).norm()
  from_spread = seconds * (2.0 * leap.majorant.asymmetry * off_center + wheels_off_center)

  // A Jacobian that changes during the leap acts as its mean does, apart from this.
  change =
    2.0 * leap.majorant.asymmetry * leap.expansion.speed + leap.majorant.wheel_change * seconds
  from_change = leap.steepness * change * seconds * seconds / 6.0

  wobble = from_series + from_spread + from_change + 1e-9
  @region = @region.mapped(map, leap.growth * (wobble * @region.radius + leap.added), leap.radius)

  // A stride's derivative is out by the derivative of its error, which is of the fifth degree.
  slip = 20.0 * leap.strides * leap.stride_error / leap.momentum
  added = slip * @drift.radius + @added_drift(field, leap, before, error)
  limit = leap.growth * (@drift.radius + added)
  @drift = @drift.mapped(map, leap.growth * (wobble * @drift.radius + added), limit)
  @doubt = max(@doubt, 1.01 * 3.0.sqrt() * frame.inverse_moments.largest() * limit)
}

// A limit on what the leap's strides add to a drift. What each takes for its own error is less
// than twice the limit on the real one.
fn Margin.added_drift(self, field: Field, leap: Leap, before: Extent, error: InputError) -> F64 {
  level = error.in_level(@largest_level, max(-before.low.slope, before.high.slope))
  wheels = error.wheels.norm() + field.momentum_per_level.norm() * level
  torque = error.torque.norm()
    + field.torque_per_level.norm() * level
    + leap.momentum * field.frame.inverse_moments.largest() * wheels
  2.0 * leap.strides * (leap.stride_error + leap.stride_rounding + @step * torque) + least_error
}

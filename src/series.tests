import random { Rng }
import ./motion { Body, Motion, Stride }
import ./vector { zero }

const moments = Vector(0.010, 0.013, 0.008)
const to_rate = Matrix.diagonal(moments.x, moments.y, moments.z)

fn any_vector(edit rng: Rng, scale: F64) -> Vector {
  Vector(rng.float() - 0.5, rng.float() - 0.5, rng.float() - 0.5).scaled(scale)
}

fn any_field(edit rng: Rng) -> Field {
  is_wheel = rng.chance(0.4)
  Field {
    frame: Frame {
      from_body: Matrix.identity(),
      to_body: Matrix.identity(),
      inverse_moments: moments,
    },
    torque: any_vector(edit rng, 1.0),
    wheels: any_vector(edit rng, 5.0),
    wheel_torque: any_vector(edit rng, 0.5),
    torque_per_level: if is_wheel { zero } else { any_vector(edit rng, 1.0) },
    momentum_per_level: if is_wheel { any_vector(edit rng, 1.0) } else { zero },
    fade_rate: if is_wheel or rng.chance(0.5) { 0.0 } else { 0.3 },
  }
}

fn any_lanes(edit rng: Rng, field: Field, count: Int) -> SeriesLanes {
  var lanes = SeriesLanes()
  for _ in 0..count {
    slope = if field.momentum_per_level == zero { 0.0 } else { rng.float() - 0.5 }
    lanes.push(State { momentum: any_vector(edit rng, 20.0), level: rng.float(), slope })
  }

  lanes
}

// Follows the state with 200 steps of the plain integrator.
fn stepped(field: Field, state: State, seconds: F64) -> Motion {
  Field { torque_per_level, momentum_per_level, .. } = field
  body = Body { inverse_inertia: to_rate, torque_per_level, momentum_per_level }
  State { momentum, level, slope } = state
  rate = to_rate.times(momentum.minus(field.wheels.plus_scaled(momentum_per_level, level)))
  var motion = Motion { momentum, rate, level, slope, doubt: 0.0 }
  step = seconds / 200.0
  for i in 0..200 {
    motion = body.advance(
      Stride {
        seconds: step,
        torque: field.torque,
        wheels_at_middle: field.wheels.plus_scaled(field.wheel_torque, (F64(i) + 0.5) * step),
        wheels_at_end: field.wheels.plus_scaled(field.wheel_torque, (F64(i) + 1.0) * step),
        fade: (-0.5 * step * field.fade_rate).exp(),
      },
      motion,
    )
  }

  motion
}

test "a leap goes where many short steps do" (seed: u64) {
  var rng = random.new(seed)
  field = any_field(edit rng)
  before = any_lanes(edit rng, field, 18)
  var lanes = copy before, watch = Watch(), found = List<(Size, Vector)>()
  lanes.leap(field, 2.0, max_order, keeps_terms: true)
  watch.reset(lanes.size)
  lanes.find_strays(to_rate, 0.25, Vector(9.0, 9.0, 9.0), zero, edit watch, edit found)
  expect found.map(each => each.0) == List.filled_by(18, i => i)
  for (i, rate) in found {
    end = stepped(field, before.get(i), 2.0)
    expect lanes.get(i).momentum.minus(end.momentum).length() < 1e-11
    expect lanes.get(i).level.is_near(end.level, 1e-13)
    expect rate.minus(stepped(field, before.get(i), 0.5).rate).length() < 1e-13
  }
}

test "the extent and the envelope just hold the busy lanes" (seed: u64) {
  var rng = random.new(seed)
  field = any_field(edit rng)
  var lanes = any_lanes(edit rng, field, rng.between(4, 50))
  for _ in 0..3 { lanes.swap_remove(rng.below(lanes.size)) }
  states = List.filled_by(lanes.size, i => lanes.get(i))
  extent = lanes.extent()
  expect extent.low.momentum.y == states.map(state => state.momentum.y).min()
  expect extent.high.momentum.z == states.map(state => state.momentum.z).max()
  expect extent.low.slope == (states.map(state => state.slope) + [0.0]).min()
  expect extent.high.level == states.map(state => state.level).max()
  expect extent.largest_momentum
    == states.map(state => state.momentum.dot(state.momentum).sqrt()).max()

  var watch = Watch(), found = List<(Size, Vector)>()
  lanes.leap(field, 2.0, 3, keeps_terms: true)
  share = rng.float()
  (low, high) = lanes.envelope(to_rate).at(share)
  (middle, reach) = (low.plus(high).scaled(0.5), high.minus(low).scaled(0.5))
  watch.reset(lanes.size)
  lanes.find_strays(
    to_rate,
    share,
    middle,
    reach.plus(Vector(1e-15, 1e-15, 1e-15)),
    edit watch,
    edit found,
  )
  expect found.is_empty()
}

test "a lane strays only once, and never from a gap" {
  var rng = random.new(1), watch = Watch(), found = List<(Size, Vector)>()
  field = any_field(edit rng)
  var lanes = any_lanes(edit rng, field, 3)
  lanes.leap(field, 1.0, 5, keeps_terms: true)
  watch.reset(3)
  lanes.find_strays(
    to_rate,
    1.0,
    Vector(F64.nan(), F64.nan(), F64.nan()),
    zero,
    edit watch,
    edit found,
  )
  expect found.is_empty()

  for _ in 0..2 {
    lanes.find_strays(to_rate, 1.0, Vector(F64.nan(), 9.0, F64.nan()), zero, edit watch, edit found)
    expect found.size == 3
  }
}

test "a wheel that stops during a leap stays stopped" (seed: u64) {
  var rng = random.new(seed), lanes = SeriesLanes()
  field = Field {
    ..any_field(edit rng),
    torque_per_level: zero,
    momentum_per_level: any_vector(edit rng, 1.0),
    fade_rate: 0.0,
  }

  waits = [0.0, 0.3, 2.0, 5.0]
  states =
    waits.map(wait => State { momentum: any_vector(edit rng, 20.0), level: wait, slope: -1.0 })
  for state in states { lanes.push(state) }
  lanes.leap(field, 2.0, max_order, keeps_terms: false)
  for i, state in states {
    wait = min(waits[i], 2.0)
    stopped = State { momentum: stepped(field, state, wait).momentum, level: 0.0, slope: 0.0 }
    later = Field { ..field, wheels: field.wheels.plus_scaled(field.wheel_torque, wait) }
    expect lanes.get(i).momentum.minus(stepped(later, stopped, 2.0 - wait).momentum).length()
      < 1e-11
    expect lanes.get(i).level == waits[i] - wait and (lanes.get(i).slope == 0.0) == (i < 3)
  }
}

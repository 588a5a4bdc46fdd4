import random { Rng }
import ./motion { Body, Motion, Stride }
import ./vector { Matrix, Vector, zero }

// For dy/dt = y², from 1, every term is a power of the time.
const squaring = Majorant {
  momentum: 1.0,
  torque: 0.0,
  fading_torque: 0.0,
  fade_rate: 0.0,
  wheel_rate: 0.0,
  wheel_change: 0.0,
  asymmetry: 1.0,
}

test "terms are taken until they're below the goal, and the defect covers the others" {
  expansion = squaring.expand(0.1, 3e-7)
  expect expansion.order == 6 and expansion.rest.is_near(1.11e-4, 1e-18)
  expect expansion.speed.is_near(0.123456, 1e-15) and expansion.bend.is_near(0.02743, 1e-15)
  expect 1e-7 < expansion.defect < 1.2e-7
}

test "a stride that's too long has no bound" { expect squaring.stride_error(0.2) is none }

// Sizes range over powers of ten, so that each part of the equation is sometimes the largest.
fn any_vector(edit rng: Rng, scale: F64) -> Vector {
  Vector(rng.normal(), rng.normal(), rng.normal()).scaled(scale * 0.1.powi(rng.below(4)))
}

test "a stride's error and its doubt are within the bounds" (seed: u64) {
  var rng = random.new(seed)
  moments = Vector(1.0, 1.0, 1.0).plus(any_vector(edit rng, 0.15))
  inverse_inertia = Matrix.diagonal(moments.x, moments.y, moments.z)
  body = Body {
    inverse_inertia,
    torque_per_level: any_vector(edit rng, 0.1),
    momentum_per_level: zero,
  }

  (momentum, torque) = (any_vector(edit rng, 0.3), any_vector(edit rng, 0.1))
  (wheels, wheel_torque) = (any_vector(edit rng, 0.1), any_vector(edit rng, 0.1))
  fade_rate = if rng.chance(0.5) { 0.0 } else { 0.2 }
  majorant = Majorant {
    momentum: momentum.length(),
    torque: torque.plus(body.torque_per_level).length(),
    fading_torque: body.torque_per_level.length(),
    fade_rate,
    wheel_rate: moments.times(wheels).length(),
    wheel_change: moments.times(wheel_torque).length(),
    asymmetry: 0.5 * (moments.largest() - moments.smallest()),
  }

  bound = majorant.stride_error(0.5) else return
  rate = moments.times(momentum.minus(wheels))
  var ends = List<Motion>()
  for count in [1, 32] {
    var motion = Motion { momentum, rate, level: 1.0, slope: 0.0, doubt: 0.0 }
    seconds = 0.5 / F64(count)
    for i in 0..count {
      stride = Stride {
        seconds,
        torque,
        wheels_at_middle: wheels.plus_scaled(wheel_torque, (F64(i) + 0.5) * seconds),
        wheels_at_end: wheels.plus_scaled(wheel_torque, (F64(i) + 1.0) * seconds),
        fade: (-0.5 * seconds * fade_rate).exp(),
      }

      motion = body.advance(stride, motion)
    }

    ends.push(motion)
  }

  rounding = 1e-14
  expect ends[0].momentum.minus(ends[1].momentum).length() <= bound.momentum + rounding
  expect ends[0].doubt <= 3.0.sqrt() * bound.slopes * 0.5 / 6.0 * moments.largest() + rounding
  expect ends[0].drift.length() <= 2.0 * bound.momentum + rounding

  speed = torque.plus(body.torque_per_level).plus_cross(momentum, rate).length()
  expect majorant.slowed_to(speed).stride_error(0.5) is some(slowed)
    and slowed.slopes <= bound.slopes + rounding
    and ends[0].doubt <= 3.0.sqrt() * slowed.slopes * 0.5 / 6.0 * moments.largest() + rounding
}

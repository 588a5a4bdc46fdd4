import random { Rng }
import ./principal
import ./series { SeriesLanes, State }
import ./vector { zero }

fn any_vector(edit rng: Rng, size: F64) -> Vector {
  Vector(rng.normal(), rng.normal(), rng.normal()).scaled(size)
}

// Two cases that are far apart share a margin, and each has a twin that's nudged away from it. The
// margin follows the motion at their middle, which can be quite unlike either's. This returns the
// largest share of the margin that a nudge grew to.
fn expect_nudges_within_margin(seed: u64) -> F64 {
  var rng = random.new(seed), lanes = SeriesLanes(), largest = 0.0
  inertia = Matrix.diagonal(1.0, 1.0 + rng.float(), 2.0 + rng.float())
  frame = principal.frame(inertia) else panic("the axes are principal already")
  has_wheel = rng.chance(0.3)
  field = Field {
    frame,
    torque: any_vector(edit rng, 0.1.powi(rng.below(6))),
    wheels: any_vector(edit rng, 0.1.powi(rng.below(6))),
    wheel_torque: zero,
    torque_per_level: zero,
    momentum_per_level: if has_wheel { any_vector(edit rng, 1.0) } else { zero },
    fade_rate: 0.0,
  }

  nudge = 1e-4
  middle = any_vector(edit rng, 0.1.powi(rng.below(3)))
  spread = any_vector(edit rng, 0.1.powi(rng.below(4)))
  for side in [-1.0, 1.0] {
    state = State { momentum: middle.plus_scaled(spread, side), level: side * spread.x, slope: 0.0 }
    lanes.push(state)
    for _ in 0..7 {
      direction = any_vector(edit rng, 1.0)
      lanes.push(State {
        ..state,
        momentum: state.momentum.plus_scaled(direction, nudge / direction.length()),
      })
    }
  }

  var margin = Margin { step: 1e-3, wheel_scale: 10.0, region: Ellipsoid(nudge) }
  for _ in 0..8 {
    before = lanes.extent()
    majorant = majorant_of(field, before)
    leap =
      margin.begin(field, before, majorant, 0.2 / majorant.pace(), 0.0, may_stop: false) else break
    lanes.leap(field, leap.seconds, series.max_order, keeps_terms: false)
    margin.finish(field, leap, before, lanes.extent(), InputError {})
    for lane in 0..lanes.size {
      distance = lanes.get(lane).momentum.minus(lanes.get(lane / 8 * 8).momentum).length()
      expect distance <= margin.region.radius
      largest = max(largest, distance / margin.region.radius)
    }
  }

  largest
}

test "the margin holds an error in any case of a wide batch" (seed: u64) {
  _ = expect_nudges_within_margin(seed)
}

test "the margin holds an error in a batch that needs the exponential's later terms" {
  expect expect_nudges_within_margin(32_103) > 0.9
}

// These compare the integrator with motions that have a closed form.
import ./vector { zero }

const inertia = Matrix.diagonal(100.0, 100.0, 160.0)

const top = Body {
  inverse_inertia: Matrix.diagonal(1.0 / 100.0, 1.0 / 100.0, 1.0 / 160.0),
  torque_per_level: zero,
  momentum_per_level: zero,
}

fn spinning(rate: Vector) -> Motion {
  Motion { momentum: inertia.times(rate), rate, level: 0.0, slope: 0.0, doubt: 0.0 }
}

fn coast(body: Body, start: Motion, seconds: F64, steps: Int, fade: F64 = 1.0) -> Motion {
  stride = Stride {
    seconds: seconds / F64(steps),
    torque: zero,
    wheels_at_middle: zero,
    wheels_at_end: zero,
    fade,
  }

  var motion = start
  for _ in 0..steps { motion = body.advance(stride, motion) }
  motion
}

// A symmetric top's rate circles its axis, at (160 - 100) / 100 times its spin.
fn precession_error(steps: Int) -> (F64, F64) {
  end = coast(top, spinning(Vector(0.1, 0.0, 0.5)), 100.0, steps)
  angle = 0.6 * 0.5 * 100.0
  (end.rate.minus(Vector(0.1 * angle.cos(), 0.1 * angle.sin(), 0.5)).length(), end.doubt)
}

test "a top precesses as the textbook says" { expect precession_error(1000).0 < 1e-7 }

test "half the step gives a sixteenth of the error" {
  expect 15.0 < precession_error(500).0 / precession_error(1000).0 < 17.0
}

test "the doubt covers the real error, even when the step is far too long" {
  (error, doubt) = precession_error(each(8, 15, 30, 100, 1000, 10_000))
  expect error < doubt
}

test "the drift is the real error in size and direction, to within a quarter" {
  end = coast(top, spinning(Vector(0.1, 0.0, 0.5)), 100.0, each(200, 1000, 10_000))
  error = end.momentum.minus(inertia.times(Vector(0.1 * 30.0.cos(), 0.1 * 30.0.sin(), 0.5)))
  expect end.drift.minus(error).length() < 0.25 * error.length()
}

// The wobble is about the middle axis, so it grows.
test "a drift grows as a real error does, and the doubt keeps up" {
  moments = Matrix.diagonal(300.0, 200.0, 110.0)
  body = Body { ..top, inverse_inertia: moments.inverse() else panic("it's an inertia") }
  (momentum, nudge) = (Vector(1e-4, 70.0, 0.0), Vector(1e-9, 0.0, -1e-9))
  ends = [momentum, momentum.plus(nudge)].map(each => {
    rate = body.inverse_inertia.times(each)
    coast(body, Motion { ..spinning(zero), momentum: each, rate, drift: nudge }, 80.0, 8000)
  })

  error = ends[1].momentum.minus(ends[0].momentum)
  expect error.length() > 1e-4 and ends[0].drift.minus(error).length() < 1e-3 * error.length()
  expect ends[0].doubt >= ends[1].rate.minus(ends[0].rate).length()
}

test "a fading torque gives its whole impulse" {
  body = Body { ..top, torque_per_level: Vector(0.0, 0.0, 1.0) }
  end = coast(body, Motion { ..spinning(zero), level: 2.0 }, 20.0, 200, fade: (-0.05 / 4.0).exp())
  expect end.rate.z.is_near(2.0 * 4.0 * (1.0 - (-5.0).exp()) / 160.0, 1e-9)
}

test "a wheel that slows down hands its momentum to the body" {
  body = Body { ..top, momentum_per_level: Vector(1.0, 0.0, 0.0) }
  start = Motion { ..spinning(zero), momentum: Vector(5.0, 0.0, 0.0), level: 5.0, slope: -0.5 }
  expect coast(body, start, 10.0, 100).rate.x.is_near(5.0 / 100.0, 1e-12)
}

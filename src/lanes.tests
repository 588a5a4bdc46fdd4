import ./vector { Axis, Matrix, zero }

const body = Body {
  inverse_inertia: Matrix.diagonal(0.01, 0.02, 0.015),
  torque_per_level: Vector(0.1, 0.0, -0.2),
  momentum_per_level: Vector(0.0, 1.0, 0.0),
}

const stride = Stride {
  seconds: 0.1,
  torque: Vector(0.0, 0.3, 0.0),
  wheels_at_middle: Vector(1.0, 0.0, 0.0),
  wheels_at_end: Vector(1.1, 0.0, 0.0),
  fade: 0.99,
}

fn some_motion(seed: Int) -> Motion {
  n = F64(seed)
  momentum = Vector(n.sin(), n.cos(), (2.0 * n).sin())
  Motion {
    momentum,
    rate: body.inverse_inertia.times(momentum),
    level: n.cos(),
    slope: 0.1,
    doubt: 0.0,
  }
}

type Action = push(u8) | remove(u8) | advance | check(x: i8?, y: i8?, z: i8?)

test "lanes act as a plain list of motions does" (actions: List<Action>, start: u8) {
  var lanes = Lanes(), plain = List.filled_by(start % 40, i => some_motion(i))
  for motion in plain { lanes.push(motion) }

  for action in actions {
    match action {
      :push(seed) => {
        lanes.push(some_motion(seed))
        plain.push(some_motion(seed))
      }
      :remove(index) => if not plain.is_empty() {
        lanes.swap_remove(index % plain.size)
        _ = plain.swap_remove(index % plain.size)
      }
      :advance => {
        lanes.advance(body, stride)
        plain = plain.map(motion => body.advance(stride, motion))
      }
      :check(x, y, z) => {
        sample = Sample(2, 0, reading(x), reading(y), reading(z))
        tolerance = Vector(0.5, 1.0, 0.7)
        var found = List<Size>(), expected = List<Size>()
        lanes.find_misses(sample, tolerance, edit found)
        for i, motion in plain {
          if Axis.all.any(axis => sample.misses(axis, motion.rate, tolerance.along(axis))) {
            expected.push(i)
          }
        }

        expect found == expected
      }
    }

    expect List.filled_by(lanes.size, i => lanes.get(i)) == plain
  }
}

fn reading(hundredths: i8?) -> F64? { F64(try hundredths) / 100.0 }

test "an idle lane is never reported" {
  var lanes = Lanes(), found = List<Size>()
  lanes.push(Motion { ..some_motion(1), rate: zero })
  sample = Sample(2, 0, 9.0, none, none)
  lanes.find_misses(sample, Vector(1.0, 1.0, 1.0), edit found)
  expect found == [0]
}

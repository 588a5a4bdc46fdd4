// The body's principal axes, in which its inertia is diagonal and Euler's equations are shortest.
import ./vector { Matrix, Vector }

// Jacobi's method doubles its correct digits in each round.
const rounds = 8

// How far the axes may be from square, or from making the matrix diagonal.
const max_residual = 16.0 * F64.epsilon()

pub data Frame {
  from_body: Matrix,  // A rotation. Its rows are the principal axes.
  to_body: Matrix,
  inverse_moments: Vector,
}

// Returns none if the axes can't be found to within rounding.
pub fn frame(inverse_inertia: Matrix) -> Frame? {
  var axes = [Vector(1.0, 0.0, 0.0), Vector(0.0, 1.0, 0.0), Vector(0.0, 0.0, 1.0)]
  for turn in 0..3 * rounds {
    (i, j) = (turn % 3, (turn + 1) % 3)
    (a, b) = (axes[i], axes[j])
    coupling = a.dot(inverse_inertia.times(b))
    gap = a.dot(inverse_inertia.times(a)) - b.dot(inverse_inertia.times(b))
    if coupling == 0.0 { continue }

    angle = 0.5 * (2.0 * coupling / gap).atan()
    axes[i] = unit(a.scaled(angle.cos()).plus_scaled(b, angle.sin()))
    axes[j] = unit(b.scaled(angle.cos()).plus_scaled(a, -angle.sin()))
  }

  from_body = Matrix { x: axes[0], y: axes[1], z: axes[2] }
  to_body = from_body.transposed()
  turned = from_body.after(inverse_inertia).after(to_body)
  moments = Vector(turned.x.x, turned.y.y, turned.z.z)
  skew = from_body.after(to_body).plus_scaled(Matrix.identity(), -1.0)
  leftover = turned.plus_scaled(Matrix.diagonal(moments.x, moments.y, moments.z), -1.0)
  if not (skew.norm() <= max_residual) { return none }
  if not (leftover.scaled(1.0 / moments.largest()).norm() <= max_residual) { return none }
  Frame { from_body, to_body, inverse_moments: moments }
}

fn unit(vector: Vector) -> Vector { vector.scaled(1.0 / vector.length()) }

// The factors c in Euler's equations for a free body: dHx/dt = cx Hy Hz, and so on around.
pub inline fn Frame.coupling(self) -> Vector {
  @inverse_moments.previous().minus(@inverse_moments.next())
}

// The rate that a momentum in the principal axes gives, in those axes.
pub inline fn Frame.rate_of(self, momentum: Vector) -> Vector { @inverse_moments.times(momentum) }

pub inline fn Frame.to_rate(self) -> Matrix {
  Matrix.diagonal(@inverse_moments.x, @inverse_moments.y, @inverse_moments.z)
}

// How the momentum's change in a second depends on the momentum, in the principal axes.
pub inline fn Frame.jacobian(self, momentum: Vector, wheels: Vector) -> Matrix {
  by_previous = @rate_of(wheels).next().plus_times(@coupling(), momentum.next())
  by_next = @rate_of(wheels).previous().negated().plus_times(@coupling(), momentum.previous())
  Matrix {
    x: Vector(0.0, by_next.x, by_previous.x),
    y: Vector(by_previous.y, 0.0, by_next.y),
    z: Vector(by_next.z, by_previous.z, 0.0),
  }
}

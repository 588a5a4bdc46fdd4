// A region around zero that an error is known to be in, as the motion stretches and turns it.
//
// A ball would do for minutes, but it has to allow for the worst stretch in every leap, and so
// grows exponentially. A real tumble mostly shears, and an ellipsoid can follow that for hours.
import ./vector { Matrix }

// The region is where a ball and an ellipsoid overlap. The ellipsoid is the points p for which
// (p · d)² <= d · shape d in every direction d.
pub type Ellipsoid { shape: Matrix, pub readonly radius: F64 }

pub fn Ellipsoid.new(radius: F64) -> Ellipsoid {
  Ellipsoid { shape: Matrix.identity().scaled(radius * radius), radius }
}

// Returns a region that holds this one, and every point that's within `length` of zero.
pub fn Ellipsoid.widened_to(self, length: F64) -> Ellipsoid {
  Ellipsoid {
    shape: @shape.plus_scaled(Matrix.identity(), length * length),
    radius: max(@radius, length),
  }
}

// Returns a region that holds every `map` p + e, where p is in this one and e is at most `extra`
// long, as far as those are within `limit` of zero.
pub fn Ellipsoid.mapped(self, map: Matrix, extra: F64, limit: F64) -> Ellipsoid {
  turned = map.after(@shape).after(map.transposed())

  // Any weight above zero would hold the sum of the two, and this one does so with the least trace.
  weight = mean_of_diagonal(turned).sqrt() + 0.001 * extra
  shape = turned.scaled(1.0 / weight).plus_scaled(Matrix.identity(), extra).scaled(weight + extra)

  mean = mean_of_diagonal(shape)
  if not (mean < limit * limit) { return Ellipsoid(limit) }

  // Three eigenvalues with this mean and this spread can't have a larger one among them.
  largest = mean + (2.0 / 3.0).sqrt() * shape.plus_scaled(Matrix.identity(), -mean).norm()
  Ellipsoid { shape, radius: min(largest.sqrt(), limit) }
}

fn mean_of_diagonal(matrix: Matrix) -> F64 { (matrix.x.x + matrix.y.y + matrix.z.z) * (1.0 / 3.0) }

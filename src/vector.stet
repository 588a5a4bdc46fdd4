// Vectors and matrices in the spacecraft's own axes. What the integrator calls is `inline`, so that
// it can be vectorized across lanes.

pub table Axis {
  x
  y
  z
}

pub data Vector { x: F64, y: F64, z: F64 }

// The fields are the rows.
pub data Matrix { x: Vector, y: Vector, z: Vector }

pub const zero = Vector { x: 0.0, y: 0.0, z: 0.0 }

pub fn Vector.new(x: F64, y: F64, z: F64) -> Vector { Vector { x, y, z } }

pub inline fn Vector.along(self, axis: Axis) -> F64 {
  match axis {
    :x => @x
    :y => @y
    :z => @z
  }
}

pub inline fn Vector.plus(self, other: Vector) -> Vector {
  Vector { x: @x + other.x, y: @y + other.y, z: @z + other.z }
}

pub inline fn Vector.minus(self, other: Vector) -> Vector {
  Vector { x: @x - other.x, y: @y - other.y, z: @z - other.z }
}

pub inline fn Vector.scaled(self, factor: F64) -> Vector {
  Vector { x: @x * factor, y: @y * factor, z: @z * factor }
}

pub inline fn Vector.plus_scaled(self, other: Vector, factor: F64) -> Vector {
  Vector {
    x: other.x.mul_add(factor, @x),
    y: other.y.mul_add(factor, @y),
    z: other.z.mul_add(factor, @z),
  }
}

// Multiplies axis by axis.
pub inline fn Vector.times(self, other: Vector) -> Vector {
  Vector { x: @x * other.x, y: @y * other.y, z: @z * other.z }
}

pub inline fn Vector.plus_times(self, a: Vector, b: Vector) -> Vector {
  Vector { x: a.x.mul_add(b.x, @x), y: a.y.mul_add(b.y, @y), z: a.z.mul_add(b.z, @z) }
}

pub inline fn Vector.negated(self) -> Vector { Vector { x: -@x, y: -@y, z: -@z } }

// Unlike `min` and `max`, these are one instruction each, and may lose a NaN.
pub inline fn lesser(a: F64, b: F64) -> F64 {
  if a < b { a } else { b }
}

pub inline fn greater(a: F64, b: F64) -> F64 {
  if a > b { a } else { b }
}

pub inline fn Vector.lesser(self, other: Vector) -> Vector {
  Vector { x: lesser(@x, other.x), y: lesser(@y, other.y), z: lesser(@z, other.z) }
}

pub inline fn Vector.greater(self, other: Vector) -> Vector {
  Vector { x: greater(@x, other.x), y: greater(@y, other.y), z: greater(@z, other.z) }
}

// These give each axis the value of the next one around, or of the one before.
pub inline fn Vector.next(self) -> Vector { Vector { x: @y, y: @z, z: @x } }

pub inline fn Vector.previous(self) -> Vector { Vector { x: @z, y: @x, z: @y } }

pub inline fn Vector.smallest(self) -> F64 { min(@x, min(@y, @z)) }

pub inline fn Vector.largest(self) -> F64 { max(@x, max(@y, @z)) }

// Adds the cross product of `a` and `b`.
pub inline fn Vector.plus_cross(self, a: Vector, b: Vector) -> Vector {
  Vector {
    x: a.y.mul_add(b.z, (-a.z).mul_add(b.y, @x)),
    y: a.z.mul_add(b.x, (-a.x).mul_add(b.z, @y)),
    z: a.x.mul_add(b.y, (-a.y).mul_add(b.x, @z)),
  }
}

pub inline fn Vector.dot(self, other: Vector) -> F64 {
  @x.mul_add(other.x, @y.mul_add(other.y, @z * other.z))
}

pub inline fn Vector.magnitudes(self) -> Vector { Vector { x: @x.abs(), y: @y.abs(), z: @z.abs() } }

pub inline fn Vector.sum_of_magnitudes(self) -> F64 { @x.abs() + @y.abs() + @z.abs() }

// This is quicker than `length`, but can overflow or underflow.
pub inline fn Vector.norm(self) -> F64 { @dot(self).sqrt() }

// A NaN exceeds nothing.
pub inline fn Vector.exceeds(self, limit: Vector) -> Bool {
  (@x > limit.x) | (@y > limit.y) | (@z > limit.z)
}

// No axis is further from zero than this, or a NaN.
pub spec fn Vector.is_within(self, limit: F64) -> Bool {
  @x.abs() <= limit and @y.abs() <= limit and @z.abs() <= limit
}

pub spec fn Vector.is_between(self, low: Vector, high: Vector) -> Bool {
  low.is_at_most(self) and @is_at_most(high)
}

pub spec fn Vector.is_at_most(self, other: Vector) -> Bool {
  @x <= other.x and @y <= other.y and @z <= other.z
}

pub fn Vector.length(self) -> F64 { @x.hypot(@y).hypot(@z) }

pub fn Matrix.diagonal(x: F64, y: F64, z: F64) -> Matrix {
  Matrix { x: Vector(x, 0.0, 0.0), y: Vector(0.0, y, 0.0), z: Vector(0.0, 0.0, z) }
}

pub inline fn Matrix.times(self, vector: Vector) -> Vector {
  Vector { x: @x.dot(vector), y: @y.dot(vector), z: @z.dot(vector) }
}

pub fn Matrix.identity() -> Matrix { Matrix.diagonal(1.0, 1.0, 1.0) }

pub fn Matrix.magnitudes(self) -> Matrix {
  Matrix { x: @x.magnitudes(), y: @y.magnitudes(), z: @z.magnitudes() }
}

pub inline fn Matrix.transposed(self) -> Matrix {
  Matrix { x: Vector(@x.x, @y.x, @z.x), y: Vector(@x.y, @y.y, @z.y), z: Vector(@x.z, @y.z, @z.z) }
}

// The product, which has the effect of `first` and then of this matrix.
pub inline fn Matrix.after(self, first: Matrix) -> Matrix {
  columns = first.transposed()
  Matrix { x: columns.times(@x), y: columns.times(@y), z: columns.times(@z) }
}

pub inline fn Matrix.scaled(self, factor: F64) -> Matrix {
  Matrix { x: @x.scaled(factor), y: @y.scaled(factor), z: @z.scaled(factor) }
}

pub inline fn Matrix.plus_scaled(self, other: Matrix, factor: F64) -> Matrix {
  Matrix {
    x: @x.plus_scaled(other.x, factor),
    y: @y.plus_scaled(other.y, factor),
    z: @z.plus_scaled(other.z, factor),
  }
}

// The Frobenius norm. The matrix stretches no vector by more.
pub inline fn Matrix.norm(self) -> F64 { (@x.dot(@x) + @y.dot(@y) + @z.dot(@z)).sqrt() }

// Returns none unless the matrix is symmetric and positive definite, as an inertia is.
pub fn Matrix.inverse(self) -> Matrix? {
  if @x.y != @y.x or @x.z != @z.x or @y.z != @z.y { return none }

  (x, y, z) = (zero.plus_cross(@y, @z), zero.plus_cross(@z, @x), zero.plus_cross(@x, @y))
  determinant = @x.dot(x)
  if not (@x.x > 0.0 and z.z > 0.0 and determinant > 0.0) { return none }

  factor = 1.0 / determinant
  if not (determinant.is_finite() and factor.is_finite()) { return none }
  Matrix { x: x.scaled(factor), y: y.scaled(factor), z: z.scaled(factor) }
}

test "the inverse undoes the matrix" {
  matrix = Matrix { x: Vector(9.0, 1.0, -2.0), y: Vector(1.0, 7.0, 0.5), z: Vector(-2.0, 0.5, 5.0) }
  inverse = matrix.inverse() else panic("the matrix is positive definite")
  vector = Vector(0.3, -1.1, 2.0)
  expect inverse.times(matrix.times(vector)).minus(vector).length() < 1e-14
}

test "a matrix that can't be an inertia has no inverse" {
  expect Matrix.diagonal(1.0, 1.0, 0.0).inverse() is none
  expect Matrix.diagonal(1.0, -1.0, -1.0).inverse() is none
  expect Matrix.diagonal(-1.0, -1.0, 1.0).inverse() is none
  expect Matrix { ..Matrix.diagonal(1.0, 1.0, 1.0), x: Vector(1.0, 0.1, 0.0) }.inverse() is none
}

// A vector for each of n SIMD lanes. In a `simd fn`, a `for k in 0..n` over these becomes vector
// instructions.
import ./vector { Vector }

pub data Rows<n> { x: [F64; n], y: [F64; n], z: [F64; n] }

pub inline fn zeros<n>() -> Rows<n> { Rows { x: [0.0; n], y: [0.0; n], z: [0.0; n] } }

pub inline fn Rows.get(self, k: Int) -> Vector { Vector { x: @x[k], y: @y[k], z: @z[k] } }

pub inline fn Rows.set(edit self, k: Int, vector: Vector) {
  @x[k] = vector.x
  @y[k] = vector.y
  @z[k] = vector.z
}

// None of the numbers may be a NaN.
pub inline fn least(row: [F64; 16]) -> F64 {
  claim if every k in 0..16 { not row[k].is_nan() } {
    (every k in 0..16 { result <= row[k] }) and any k in 0..16 { result == row[k] }
  }

  fold(row, (a, b) => vector.lesser(a, b))
}

pub inline fn greatest(row: [F64; 16]) -> F64 {
  claim if every k in 0..16 { not row[k].is_nan() } {
    (every k in 0..16 { result >= row[k] }) and any k in 0..16 { result == row[k] }
  }

  fold(row, (a, b) => vector.greater(a, b))
}

pub spec fn are_ordinary(rows: Rows<16>) -> Bool {
  every k in 0..16 { rows.get(k).is_within(1e8) }
}

pub inline fn least_of(rows: Rows<16>) -> Vector {
  claim if are_ordinary(rows) {
    result.is_within(1e8) and every k in 0..16 { result.is_at_most(rows.get(k)) }
  }

  Vector(least(rows.x), least(rows.y), least(rows.z))
}

pub inline fn greatest_of(rows: Rows<16>) -> Vector {
  claim if are_ordinary(rows) {
    result.is_within(1e8) and every k in 0..16 { rows.get(k).is_at_most(result) }
  }

  Vector(greatest(rows.x), greatest(rows.y), greatest(rows.z))
}

// Joins the halves, and then their halves, so that each round is one instruction.
inline fn fold(row: [F64; 16], join: fn(F64, F64) -> F64) -> F64 {
  var eight = [0.0; 8], four = [0.0; 4]
  for k in 0..8 { eight[k] = join(row[k], row[k + 8]) }
  for k in 0..4 { four[k] = join(eight[k], eight[k + 4]) }
  join(join(four[0], four[2]), join(four[1], four[3]))
}

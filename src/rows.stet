// A vector for each of n SIMD lanes. In a `simd fn`, a `for k in 0..n` over these becomes vector
// instructions.
import ./vector { Vector }

pub data Rows<n> { x: [F64; n], y: [F64; n], z: [F64; n] }

pub inline fn zeros<n>() -> Rows<n> { Rows { x: [0.0; n], y: [0.0; n], z: [0.0; n] } }

pub inline fn Rows.get(self, k: Int) -> Vector { Vector { x: @x[k], y: @y[k], z: @z[k] } }

pub inline fn Rows.set(edit self, k: Int, vector: Vector) {
  @x[k] = vector.x
  @y[k] = vector.y
  @z[k] = vector.z
}

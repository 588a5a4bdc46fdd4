import random { Rng }
import ./vector { Vector, zero }

fn any_vector(edit rng: Rng) -> Vector { Vector(rng.normal(), rng.normal(), rng.normal()) }

test "an error that's always pushed outward stays in the region" (seed: u64) {
  var rng = random.new(seed), region = Ellipsoid(1.0), error = Vector(0.6, 0.0, -0.8)
  for _ in 0..50 {
    twist = Matrix { x: any_vector(edit rng), y: any_vector(edit rng), z: any_vector(edit rng) }
    map = Matrix.identity().plus_scaled(twist, 0.2)
    extra = 0.1.powi(rng.below(4))
    error = map.times(error)
    error = error.scaled(1.0 + extra / error.length())
    region = region.mapped(map, extra, if rng.chance(0.2) { 1.1 * error.length() } else { 1e9 })
    expect error.length() <= region.radius * (1.0 + 1e-12)
  }
}

// A ball would have grown 17,000 times.
test "under a steady shear, the region grows as the error does" {
  shear = Matrix { ..Matrix.identity(), x: Vector(1.0, 0.1, 0.0) }
  var region = Ellipsoid(1.0)
  for _ in 0..200 {
    region = region.mapped(shear, 1e-6, 1.05 * region.radius + 0.01)
  }

  expect 20.0 < region.radius < 21.0
}

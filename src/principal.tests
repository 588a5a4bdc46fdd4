fn expect_diagonal(inertia: Matrix) {
  inverse = inertia.inverse() else return
  found = frame(inverse) else panic("an inertia has principal axes")
  expect vector.zero.plus_cross(found.from_body.x, found.from_body.y).dot(found.from_body.z) > 0.99

  momentum = Vector(0.3, -1.1, 2.0)
  rate = found.to_body.times(found.rate_of(found.from_body.times(momentum)))
  expect rate.minus(inverse.times(momentum)).length() < 1e-14 * found.inverse_moments.largest()
}

test "a rate is the same by way of the principal axes" (moments: [u8; 3], products: [i8; 3]) {
  (xy, xz, yz) = (F64(products[0]), F64(products[1]), F64(products[2]))
  expect_diagonal(Matrix {
    x: Vector(300.0 + F64(moments[0]), xy, xz),
    y: Vector(xy, 300.0 + F64(moments[1]), yz),
    z: Vector(xz, yz, 300.0 + F64(moments[2])),
  })
}

test "a ball has principal axes, and so does a body that's very nearly one" {
  product = each(0.0, 1e-300, 1e-15, 1e-9)
  expect_diagonal(Matrix {
    x: Vector(5.0, product, product),
    y: Vector(product, 5.0, product),
    z: Vector(product, product, 5.0),
  })
}

test "the Jacobian is the derivative of H × rate" {
  found = frame(Matrix.diagonal(0.3, 0.5, 0.4)) else panic("it's diagonal already")
  (at, wheels, shift) = (Vector(1.0, -2.0, 0.7), Vector(0.4, 0.9, -1.5), Vector(0.2, 0.3, -0.1))
  changes = [at.minus(shift), at.plus(shift)].map(
    momentum => vector.zero.plus_cross(momentum, found.rate_of(momentum.minus(wheels)))
  )
  expected = changes[1].minus(changes[0]).scaled(0.5)
  expect found.jacobian(at, wheels).times(shift).minus(expected).length() < 1e-15
}

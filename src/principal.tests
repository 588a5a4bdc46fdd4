fn expect_diagonal(inertia: Matrix) {
  inverse = inertia.inverse() else return
  found = frame(inverse) else panic("an inertia has principal axes")
  expect vector.zero.plus_cross(found.from_body.x, found.from_body.y).dot(found.from_body.z) > 0.99

  momentum = Vector(0.3, -1.1, 2.0)
  rate = found.to_body.times(found.rate_of(found.from_body.times(momentum)))
  expect rate.minus(inverse.times(momentum)).length() < 1e-14 * found.inverse_moments.largest()
}

test "a rate is the same by way of the principal axes" (moments: [u8; 3], products: [i8; 3]) {
  (xy, xz, yz) = (F64(products[0]), F64(products[1]), F64(products[2]))
  expect_diagonal(Matrix {
    x: Vector(300.0 + F64(moments[0]), xy, xz),
    y: Vector(xy, 300.0 + F64(moments[1]), yz),
    z: Vector(xz, yz, 300.0 + F64(moments[2])),
  })
}

test "a ball has principal axes, and so does a body that's very nearly one" {
  product = each(0.0, 1e-300, 1e-15, 1e-9)
  expect_diagonal(Matrix {
    x: Vector(5.0, product, product),
    y: Vector(product, 5.0, product),
    z: Vector(product, product, 5.0),
  })
}

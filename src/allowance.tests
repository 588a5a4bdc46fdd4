import ./fixtures { edited, inquiry_text, with_uncertainty }
import ./inquiry { Fault, Leak, to_vector }
import ./model { healthy }
import ./reference
import ./vector { Vector, zero }

// Each has an uncertain value, a piece of the fixture's text, and that piece in its variants.
const values: List<(Text, Text, Text, Text)> = [
  (`"inertia": [[0, 2, 0], [2, 0, 0], [0, 0, 0]]`, "3, -2], [3,", "5, -2], [5,", "1, -2], [1,"),
  (`"initial_rate": [0, 0, 0.5]`, "-0.3, 2]", "-0.3, 2.5]", "-0.3, 1.5]"),
  (`"thrust": {"B": 0.5}`, "[0, -0.6, 0]", "[0, -0.9, 0]", "[0, -0.3, 0]"),
  (`"momentum": {"X": 2}`, `"momentum": 1.5`, `"momentum": 3.5`, `"momentum": -0.5`),
]

// The wheel's variants stop at other times than it does, and the lowered one spins the other way.
test "the allowance is the sum of each value's larger distance, by the reference's rates" {
  faults: List<Fault?> = [
    none,
    :stuck_thruster("B"),
    :leak(Leak { axis: [1.0, -2.0, 2.0], decay: 3 }),
    :seized_wheel("X"),
  ]

  fault = faults[each(0..4)]
  times: List<Seconds> = [0, 3, 5.25, 7, 10.05, 15]
  own = reference.true_rates(inquiry.read(inquiry_text), fault, 0.5, 4.5, times)
  var expected = List.filled(times.size, 0.0)
  for (_, piece, raised, lowered) in values {
    up = reference.true_rates(inquiry.read(edited(piece, raised)), fault, 0.5, 4.5, times)
    down = reference.true_rates(inquiry.read(edited(piece, lowered)), fault, 0.5, 4.5, times)
    for i, rates in own {
      (a, b) =
        (to_vector(up[i]).minus(to_vector(rates)), to_vector(down[i]).minus(to_vector(rates)))
      expected[i] += max(a.length(), b.length())
    }
  }

  model = Model(inquiry.read(with_uncertainty(values.map(value => value.0).join(", "))), fault)
  case = if fault is none { healthy } else { model.case(0.5, 4.5) }
  var flight = Flight(model), others = VariantFlights(model)
  for i, time in times {
    allowance = others.allowance(model, case, time, flight.predict(model, case, time))
    expect allowance.size.is_near(expected[i], 1e-5)
    expect allowance.size - allowance.error - 1e-12 <= allowance.least <= allowance.size
  }
}

// Both are in degrees a second.
fn spinning(rate: F64, doubt: F64) -> Motion {
  Motion {
    momentum: zero,
    rate: Vector(0.6, 0.0, -0.8).scaled(rate / degrees_per_radian),
    level: 0.0,
    slope: 0.0,
    doubt: doubt / degrees_per_radian,
  }
}

test "a distance has the errors of both its flights" {
  share = no_allowance.plus_share(spinning(1.0, 1e-4), spinning(4.0, 2e-3), spinning(-1.0, 1e-4))
  expect share.size.is_near(3.0, 1e-12) and share.error.is_near(2.1, 1e-12)
  expect share.least.is_near(1.8, 1e-12)
}

test "a variant that blows up leaves the other shares certain" {
  (own, wild) = (spinning(0.0, 0.0), spinning(F64.nan(), F64.nan()))
  (raised, lowered) = each((wild, own), (own, wild))
  total = no_allowance.plus_share(own, spinning(2.0, 0.0), own).plus_share(own, raised, lowered)
  expect total.size.is_nan() and total.error.is_nan() and total.least.is_near(2.0, 1e-12)
}

// Why `rounding` leaves room enough, an axis at a time.
part of clearance

proof fn clears_axis(
  clearance: Clearance,
  sample: Sample,
  rate: Vector,
  motion: Motion,
  axis: Axis,
) {
  require clearance.is_ordinary(sample),
    clearance.is_near(rate, motion),
    clearance.is_clear(sample, rate, axis)

  claim not misses(sample, axis, motion, clearance.tolerance.along(axis))

  if sample.reading(axis) is some(measured) {
    stays_within(
      in_degrees(motion, axis),
      rate.along(axis),
      measured,
      clearance.tolerance.along(axis),
      clearance.error,
    )
  }
}

proof fn envelope_clears_axis(
  clearance: Clearance,
  sample: Sample,
  low: Vector,
  high: Vector,
  cubic: Vector,
  motion: Motion,
  axis: Axis,
) {
  require clearance.is_ordinary(sample), clearance.clears_all(sample, low, high)
  require cubic.is_between(low, high), low.is_within(1e9), high.is_within(1e9)
  require in_degrees(motion, axis).abs() <= 1e8,
    (cubic.along(axis) - in_degrees(motion, axis)).abs() <= clearance.error + clearance.slack

  claim not misses(sample, axis, motion, clearance.tolerance.along(axis))

  if sample.reading(axis) is some(measured) {
    (tolerance, error, slack) = (clearance.tolerance.along(axis), clearance.error, clearance.slack)
    limit = tolerance * (1.0 - rounding) - error - slack
    prove not (vector.greater(high.along(axis) - measured, measured - low.along(axis)) > limit)

    range_stays_within(
      in_degrees(motion, axis),
      low.along(axis),
      cubic.along(axis),
      high.along(axis),
      measured,
      tolerance,
      error,
      slack,
    )
  }
}

proof fn contradicts_on_axis(
  clearance: Clearance,
  sample: Sample,
  rate: Vector,
  motion: Motion,
  axis: Axis,
) {
  require clearance.is_ordinary(sample),
    clearance.is_near(rate, motion),
    clearance.is_sure_to_contradict(sample, rate, axis)

  claim surely_contradicts(sample, axis, motion, no_allowance, clearance.tolerance)

  (measured, tolerance) = (sample.readings.along(axis), clearance.tolerance.along(axis))
  needed = tolerance + leeway(clearance.doubt, tolerance)
  allows_for(motion.doubt, clearance.doubt, tolerance)
  stays_beyond(in_degrees(motion, axis), rate.along(axis), measured, needed, clearance.error)
}

// The leeway for a greater doubt is enough for a lesser one.
proof fn allows_for(doubt: F64, most: F64, tolerance: F64) {
  require 0.0 <= doubt <= most <= 1e8, 1e-12 <= tolerance <= 1e8

  claim tolerance <= tolerance + leeway(most, tolerance) <= 1e14
  claim tolerance + min(1000.0 * doubt * degrees_per_radian, 0.0001 * tolerance)
    <= tolerance + leeway(most, tolerance)
  claim 1000.0 * doubt * degrees_per_radian <= 0.1 * tolerance
    or tolerance + 1000.0 * doubt * degrees_per_radian <= tolerance + leeway(most, tolerance)
}

proof fn stays_within(predicted: F64, rate: F64, measured: F64, tolerance: F64, error: F64) {
  require predicted.abs() <= 1e9, rate.abs() <= 1e9, measured.abs() <= 1e9
  require 1e-12 <= tolerance <= 1e8, 0.0 <= error <= tolerance
  require (rate - predicted).abs() <= error,
    (rate - measured).abs() <= tolerance * (1.0 - rounding) - error

  claim (predicted - measured).abs() <= tolerance

  triangle(predicted, rate, measured, error, tolerance * (1.0 - rounding) - error)
}

proof fn range_stays_within(
  predicted: F64,
  low: F64,
  cubic: F64,
  high: F64,
  measured: F64,
  tolerance: F64,
  error: F64,
  slack: F64,
) {
  require predicted.abs() <= 1e9, -1e9 <= low <= cubic <= high <= 1e9, measured.abs() <= 1e9
  require 1e-12 <= tolerance <= 1e8, 0.0 <= error <= tolerance, 0.0 <= slack <= 1e8
  require (cubic - predicted).abs() <= error + slack
  require not (vector.greater(high - measured, measured - low)
    > tolerance * (1.0 - rounding) - error - slack)

  claim (predicted - measured).abs() <= tolerance

  limit = tolerance * (1.0 - rounding) - error - slack
  prove cubic - measured <= high - measured <= limit
  prove measured - cubic <= measured - low <= limit
  flip(cubic, measured)
  if cubic >= measured { prove 0.0 <= cubic - measured } else { prove 0.0 <= measured - cubic }
  prove 0.0 <= limit and slack <= tolerance
  prove (cubic - measured).abs() <= widened(limit)
  triangle(predicted, cubic, measured, error + slack, widened(limit))
}

proof fn stays_beyond(predicted: F64, rate: F64, measured: F64, needed: F64, error: F64) {
  require predicted.abs() <= 1e9, rate.abs() <= 1e9, measured.abs() <= 1e9
  require 1e-12 <= needed <= 1e14, 0.0 <= error <= needed
  require (rate - predicted).abs() <= error,
    (rate - measured).abs() > needed * (1.0 + rounding) + error

  claim (predicted - measured).abs() > needed

  flip(predicted, rate)
  if (predicted - measured).abs() <= needed {
    triangle(rate, predicted, measured, widened(error), needed)
  }
}

// The triangle inequality, for differences that are rounded.
proof fn triangle(a: F64, b: F64, c: F64, near: F64, far: F64) {
  require a.abs() <= 1e9, b.abs() <= 1e9, c.abs() <= 1e9, 0.0 <= near <= 1e10, 0.0 <= far <= 1e10
  require (b - a).abs() <= near, (b - c).abs() <= far

  claim (a - c).abs() <= (near + far) * 1.00000000000002 + 1e-27

  flip(c, b)
  flip(a, b)
}

// The prover takes the worst case of each rounding, so it doesn't know that these two are equal.
proof fn flip(a: F64, b: F64) {
  require a.abs() <= 1e9, b.abs() <= 1e9

  claim (a - b).abs() <= widened((b - a).abs())
}

spec fn widened(x: F64) -> F64 { x * 1.000000000000002 + 1e-28 }

// Bounds the errors of a leap and of a plain step, for many cases at once.
//
// Replace each vector in Euler's equations by a limit on its length, and each minus by a plus:
//
//     dy/dt = torque + fading_torque (exp(fade_rate t) - 1) + (wheel_rate + wheel_change t) y
//             + asymmetry y²
//
// Every term of y's Taylor series is then at least as long as that of any case's momentum, and the
// same goes for a Runge-Kutta step's series in its own length. So what a method leaves out of y,
// which is cheap to find, bounds what it leaves out of every case.
import ./series { Order, max_order, reciprocals }

pub data Majorant {
  momentum: F64,  // The y that it starts from.
  torque: F64,
  fading_torque: F64,  // The part of `torque` that fades.
  fade_rate: F64,
  wheel_rate: F64,  // The rate that the wheels' momentum would give the body.
  wheel_change: F64,
  // Half the spread of the inverse moments. The rest of the inverse inertia is a multiple of the
  // identity, which drops out of H × rate.
  asymmetry: F64,
}

inline fn Majorant.change(self, time: F64, y: F64) -> F64 {
  faded = if @fading_torque == 0.0 { 0.0 } else { @fading_torque * (@fade_rate * time).expm1() }
  @torque + faded + (@wheel_rate + @wheel_change * time + @asymmetry * y) * y
}

// For cases whose momentum changes no faster than `speed` at first. A series depends on the start
// only through that change and its derivatives, so taking torque away leaves every term a limit.
pub fn Majorant.slowed_to(self, speed: F64) -> Majorant {
  Majorant { ..self, torque: @torque - max(@change(0.0, @momentum) - speed, 0.0) }
}

// Roughly, the share by which the motion changes in a second. Only speed depends on this.
pub fn Majorant.pace(self) -> F64 {
  steady = @asymmetry * @momentum + 0.5 * (@wheel_rate + @fade_rate)
  steady + (@asymmetry * @torque + 0.5 * @wheel_change).sqrt()
}

// Limits on a series that's cut off after `order`, in the share of the leap that has passed.
pub data Expansion {
  order: Order,
  terms: [F64; 4],  // Limits on the first four terms,
  rest: F64,        // and on all the others together.
  speed: F64,       // A limit on the first derivative,
  bend: F64,        // and on the second.
  defect: F64,      // By how much it breaks the equations, added up over the leap.
}

// Takes terms until what's left looks smaller than `goal`, or there are `most`.
pub fn Majorant.expand(self, seconds: F64, goal: F64, most: Order = max_order) -> Expansion {
  var y = [0.0; max_order + 1], torque = @fading_torque, speed = 0.0, bend = 0.0, rest = 0.0
  rise = @wheel_change * seconds
  y[0] = @momentum
  y[1] = seconds * (@torque + (@wheel_rate + @asymmetry * y[0]) * y[0])
  by_latest = @wheel_rate + 2.0 * @asymmetry * y[0]

  var order = 1
  while order < most {
    var products = 0.0
    for i in 1..order { products = y[i].mul_add(y[order - i], products) }
    torque *= @fade_rate * seconds * reciprocals[order]
    others = @asymmetry.mul_add(products, rise.mul_add(y[order - 1], torque))
    term = by_latest.mul_add(y[order], others) * (seconds * reciprocals[order + 1])
    if order >= 3 and term < goal { break }

    order += 1
    y[order] = term
    speed += F64(order) * term
    bend += F64(order * (order - 1)) * term
    if order > 3 { rest += term }
  }

  // The defect's own terms are all of this order or higher, which is what the division is for.
  speed += y[1]
  end = y[0] + (y[1] + (y[2] + (y[3] + rest)))
  defect = (seconds * @change(seconds, end) - speed).abs() * reciprocals[order + 1]
  Expansion { order, terms: [y[0], y[1], y[2], y[3]], rest, speed, bend, defect }
}

// Limits on what one of `Body.advance`'s strides does, apart from rounding.
pub data StrideError {
  momentum: F64,  // How far it ends from the true motion.
  slopes: F64,    // How far apart k4 and k5 are, which the doubt is made from.
}

// This holds for any stride of up to `seconds`. It returns none if that's too long to say.
pub fn Majorant.stride_error(self, seconds: F64) -> StrideError? {
  k1 = @change(0.0, @momentum)
  k2 = @change(0.5 * seconds, @momentum + 0.5 * seconds * k1)
  k3 = @change(0.5 * seconds, @momentum + 0.5 * seconds * k2)
  k4 = @change(seconds, @momentum + seconds * k3)
  (trial, rise) = (seconds * k3, seconds * (1.0 / 6.0) * (k1 + 2.0 * (k2 + k3) + k4))

  // With this steepness or less, a defect grows by at most a third in the stride.
  steepness = @wheel_rate + @wheel_change * seconds + 2.0 * @asymmetry * (@momentum + trial + rise)
  if not (steepness * seconds <= 0.25) { return none }

  // The stride has the true series' first four terms, so it's out by at most the rest of each.
  Expansion { terms, rest: fourth, defect, .. } = @expand(seconds, 0.0, most: 4)
  momentum = (rise - (terms[1] + terms[2] + terms[3] + fourth)).abs() + 1.5 * defect

  // k4 and k5 are taken at momenta whose first two terms agree. Their third terms are each at least
  // three quarters of the true one, and that much of them cancels.
  gap = trial + rise - 2.0 * (terms[1] + terms[2]) - 1.5 * terms[3]
  StrideError { momentum, slopes: steepness * gap.abs() }
}

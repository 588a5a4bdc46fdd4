// How well the board knows its spacecraft, and the variants of the inquiry that follow from that.
import ./inquiry { Inquiry, Triple, to_matrix }

// An inertia that's singular as it was entered can round either way. So a variant's has to stay
// positive definite with this share taken off each moment.
const rounding_share = 1e-12

// Each number is how far a value may be off, either way.
pub data Uncertainty {
  inertia: [Triple; 3] = [[0.0; 3]; 3],  // In kg m².
  initial_rate: Triple = [0.0; 3],       // In degrees a second.
  thrust: Map<Text, F64> = Map(),        // As a fraction of each thruster's torque.
  momentum: Map<Text, F64> = Map(),      // Each wheel's at the start, in N m s.
}

pub data BadUncertainty { place: Text, problem: Text }

pub BadUncertainty is Shown {
  fn text(self) -> Text { "\"{@place}\": {@problem}" }
}

// An inquiry with one value moved. Its inertia is kept beside it, since that needn't be a real
// body's.
pub data Variant { inquiry: Inquiry, inertia: [Triple; 3] }

// A value that may be off. A mirrored pair in the inertia is one, with `row` at most `column`.
type Value = inertia(row: Size, column: Size) | rate(Size) | thrust(Text) | momentum(Text)

// Returns each value that the uncertainty has a number for, with that number.
fn Uncertainty.spreads(self) -> List<(Value, F64)> {
  var all = List<(Value, F64)>()
  for row in 0..3 {
    for column in row..3 { all.push((:inertia(row, column), @inertia[row][column])) }
  }

  for axis, spread in @initial_rate { all.push((:rate(axis), spread)) }
  for name, fraction in @thrust { all.push((:thrust(name), fraction)) }
  for name, spread in @momentum { all.push((:momentum(name), spread)) }

  all
}

// Returns two for each uncertain value, with the raised one first.
pub fn variants(inquiry: Inquiry) -> List<Variant> {
  var all = List<Variant>()
  for (value, spread) in inquiry.uncertainty.spreads() {
    if spread == 0.0 { continue }

    for change in [spread, -spread] {
      all.push(moved(inquiry, value, change) else panic("the uncertainty has been checked"))
    }
  }

  all
}

// Returns none if the inquiry has no such part.
fn moved(inquiry: Inquiry, value: Value, change: F64) -> Variant? {
  var inertia: [Triple; 3] = inquiry.inertia, initial_rate = inquiry.initial_rate
  var thrusters = copy inquiry.thrusters, wheels = copy inquiry.wheels
  match value {
    :inertia(row, column) => {
      inertia[row][column] += change
      inertia[column][row] = inertia[row][column]
    }
    :rate(axis) => initial_rate[axis] += change
    :thrust(name) => {
      at = try inquiry.thrusters.find_where(each => each.name == name)
      for axis in 0..3 { thrusters[at].torque[axis] *= 1.0 + change }
    }
    :momentum(name) => {
      at = try inquiry.wheels.find_where(each => each.name == name)
      wheels[at].momentum += change
    }
  }

  uncertainty = Uncertainty {}
  varied = Inquiry { ..inquiry, initial_rate, thrusters, wheels, uncertainty, theories: [] }
  Variant { inquiry: varied, inertia }
}

// Fails if a number makes no sense, or doesn't suit the rest of the inquiry.
pub fn check(inquiry: Inquiry) {
  for (value, spread) in inquiry.uncertainty.spreads() {
    problem = problem_with(inquiry, value, spread) else continue
    fail BadUncertainty { place: "uncertainty.{value.place()}", problem }
  }
}

fn problem_with(inquiry: Inquiry, value: Value, spread: F64) -> Str? {
  if spread < 0.0 { return "can't be negative" }
  if value is :thrust(_) and spread > 1.0 { return "must be from 0 to 1" }
  if value is :inertia(row, column) and inquiry.uncertainty.inertia[column][row] != spread {
    return "must be the same as its mirror image, since the table is symmetric"
  }

  for change in [spread, -spread] {
    variant = moved(inquiry, value, change) else {
      return if value is :thrust(_) {
        "no thruster has that name"
      } else {
        "no wheel has that name"
      }
    }

    if variant.inertia != inquiry.inertia and not variant.is_positive_definite() {
      return "gives a variant whose inertia isn't positive definite"
    }
  }

  none
}

fn Variant.is_positive_definite(self) -> Bool {
  var least = @inertia
  for axis in 0..3 {
    least[axis][axis] -= rounding_share * @inquiry.inertia[axis][axis]
  }

  to_matrix(@inertia).inverse() is not none and to_matrix(least).inverse() is not none
}

fn Value.place(self) -> Text {
  match self {
    :inertia(row, column) => "inertia[{row}][{column}]"
    :rate(axis) => "initial_rate[{axis}]"
    :thrust(name) => "thrust.{name}"
    :momentum(name) => "momentum.{name}"
  }
}

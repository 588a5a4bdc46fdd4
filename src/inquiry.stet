// What the board enters: the spacecraft, the commands that it was sent, and the theories to try.
import json { Json }
import ./seconds { Interval, Time }
import ./uncertainty { Uncertainty }
import ./vector { Matrix, Vector }

pub data Inquiry {
  inertia: Inertia,        // In kg m², with the wheels free to spin.
  start: Time,             // On the record's clock.
  initial_rate: Triple,    // In degrees a second, at the start.
  noise: [Positive; 3],    // A reading's standard deviation on each axis, in degrees a second.
  sigmas: Positive = 5.0,  // How many of those a reading may be from the prediction.
  step: Interval = 0.1,
  thrusters: List<Thruster> = [],
  wheels: List<Wheel> = [],
  uncertainty: Uncertainty = Uncertainty {},
  glitch: GlitchRule? = none,
  theories: List<Theory>,
}
  where are_distinct(thrusters.map(each => each.name)), "two thrusters have the same name",
    are_distinct(wheels.map(each => each.name)), "two wheels have the same name",
    are_distinct(theories.map(each => each.name)), "two theories have the same name"

Inquiry is Json { null_is_none = false }

pub type Triple = [F64; 3]
pub type Positive = F64 where it > 0.0, "must be above 0"
pub type Throttle = F64 where 0.0 <= it <= 1.0, "must be from 0 to 1"
pub type Direction = Triple where 1e-100 < to_vector(it).length() < 1e100, "must have a direction"
pub type Inertia = [Triple; 3] where is_inertia(to_matrix(it)), "can't be a real body's inertia"
pub type Name = Text where is_name(it), "must be one line of text that isn't blank"

// The torque is that at full thrust, in N m.
pub data Thruster { name: Name, torque: Triple, commands: List<Firing> = [] }
  where are_apart(commands.map(each => (each.from, each.to))), "has commands that overlap"

pub data Firing { from: Time, to: Time, throttle: Throttle = 1.0 }
  where from < to, "must end after it begins"

// The momentum is that at the start, in N m s.
pub data Wheel { name: Name, axis: Direction, momentum: F64, commands: List<Drive> = [] }
  where are_apart(commands.map(each => (each.from, each.to))), "has commands that overlap"

// The motor's torque on the wheel, in N m. The body gets the opposite.
pub data Drive { from: Time, to: Time, torque: F64 } where from < to, "must end after it begins"

// A reading only counts if it's within `jump` deg/s of another on its axis that's at most `within`
// seconds away. Those at its own time don't count.
pub data GlitchRule { jump: Positive, within: Interval }

// Each pair of a size and an onset is one case.
pub data Theory { name: Name, fault: Fault, size: Sizes, onset: Onsets }

// A range always includes `to`, so its last step may be shorter. One with a single value needs no
// step.
pub data Sizes { from: Amount, to: Amount, step: Amount? }
  where from <= to, "must not end before it begins",
    (step else 0) > 0 or (step is none and from == to), "needs a step above 0"

pub data Onsets { from: Time, to: Time, step: Interval? }
  where from <= to, "must not end before it begins",
    step is not none or from == to, "needs a step above 0"

pub type Fault = stuck_thruster(Name) | leak(Leak) | seized_wheel(Name)

// The torque is about `axis`. It falls by a factor of e every `decay` seconds, or else is steady.
pub data Leak { axis: Direction, decay: Interval? }

// A fault's size. It's exact, so that a size in the report is the very one that was replayed.
pub type Amount = Decimal(9) where -1_000_000_000 <= it <= 1_000_000_000

pub fn read(text: [u8]) -> Inquiry {
  inquiry = json.decode_strict<Inquiry>(text, accepts_non_finite: false)
  uncertainty.check(inquiry)
  inquiry
}

// In binary, 1.95 is more than 0.05 below 2, and 3 times 0.15 is less than 0.45. So the tolerance
// gets a hair, of these shares of itself and of the initial rate. That's more than reading the
// numbers, and turning the rates to radians and back, could round away. The rounding that builds up
// in flight has a second hair, which `weigh` in replay.stet adds in a steady spin.
const hair_of_tolerance = 1e-11
const hair_of_rate = 4.0 * F64.epsilon()

pub fn Inquiry.tolerance(self) -> Vector {
  Vector(@noise[0], @noise[1], @noise[2])
    .scaled(@sigmas * (1.0 + hair_of_tolerance))
    .plus_scaled(to_vector(@initial_rate).magnitudes(), hair_of_rate)
}

pub fn Sizes.count(self) -> Int {
  (@to - @from).units.ceil_div((@step else return 1).units) + 1
}

pub fn Onsets.count(self) -> Int {
  (@to - @from).units.ceil_div((@step else return 1).units) + 1
}

pub fn Sizes.values(self) -> List<Amount> {
  claim is_range(result.map(each => each.units), @from.units, @to.units, @step?.units else 1)

  step = @step else return [@from]
  List.filled_by(@count(), i => min(@from + step * i, @to))
}

pub fn Onsets.values(self) -> List<Time> {
  claim is_range(result.map(each => each.units), @from.units, @to.units, @step?.units else 1)

  step = @step else return [@from]
  List.filled_by(@count(), i => min(@from + step * i, @to))
}

// The values go from `from` by `step`, and `to` takes the place of the first to reach or pass it.
spec fn is_range(values: [Int], from: Int, to: Int, step: Int) -> Bool {
  (every i, value in values { value == min(from + step * i, to) })
    and from + step * (values.size - 2) < to <= from + step * (values.size - 1)
}

pub fn to_vector(triple: Triple) -> Vector { Vector(triple[0], triple[1], triple[2]) }

pub fn to_unit_vector(direction: Direction) -> Vector {
  to_vector(direction).scaled(1.0 / to_vector(direction).length())
}

pub fn to_matrix(rows: [Triple; 3]) -> Matrix {
  Matrix { x: to_vector(rows[0]), y: to_vector(rows[1]), z: to_vector(rows[2]) }
}

// No body's moment about one axis exceeds the other two together, so that's a typing mistake. A
// flat body is right at the limit, and gets 1% for rounding.
fn is_inertia(matrix: Matrix) -> Bool {
  // A moment is at most 1.01 times the other two if it's at most this share of all three. The last
  // term is for a body that has just that share.
  largest_share = 1.01 / 2.01 + 1e-12

  // This is positive definite if that holds about every axis, and not only about x, y and z.
  trace = matrix.x.x + matrix.y.y + matrix.z.z
  room = Matrix.identity().scaled(largest_share).plus_scaled(matrix, -1.0 / trace)
  matrix.inverse() is not none and room.inverse() is not none
}

fn is_name(text: Str) -> Bool {
  not text.is_blank()
    and not text.chars.any(char => char is '\n' | '\t' or char.is_unsafe_to_print())
}

fn are_distinct(names: [Text]) -> Bool { Set.of(names).size == names.size }

fn are_apart(periods: [(Time, Time)]) -> Bool {
  sorted = periods.sorted()
  every i in 1..sorted.size { sorted[i - 1].1 <= sorted[i].0 }
}

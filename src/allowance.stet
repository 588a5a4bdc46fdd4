// How much further a reading may be from a prediction, because the spacecraft isn't known exactly.
import ./course { is_on_way }
import ./model { Case, Model, healthy }
import ./motion { Motion }
import ./record { degrees_per_radian }
import ./replay { Flight, possible_error }
import ./seconds { Seconds }
import ./vector
import ./rules

// All are in degrees a second. A variant that has outrun the integrator makes the first two NaNs.
pub data Allowance {
  size: F64,
  error: F64,  // How far the integrator could have put `size` out, with the doubt's margin.
  // What's left of it, whatever that error is. A variant that can't be predicted adds nothing to
  // this, but takes nothing from the other shares.
  least: F64,
}

pub const no_allowance = Allowance { size: 0.0, error: 0.0, least: 0.0 }

// Adds one uncertain value's share, given a case's motion and those in the value's variants.
pub inline fn Allowance.plus_share(
  self,
  own: Motion,
  raised: Motion,
  lowered: Motion,
) -> Allowance {
  claim identical(result, rules.with_share(self, own, raised, lowered))

  (up, down) = (distance(own, raised), distance(own, lowered))
  Allowance {
    size: @size + max(up.size, down.size),
    error: @error + max(up.error, down.error),
    least: @least + max(up.least, down.least),
  }
}

inline fn distance(own: Motion, other: Motion) -> Allowance {
  size = other.rate.minus(own.rate).norm() * degrees_per_radian
  error = possible_error(own.doubt + other.doubt)
  Allowance { size, error, least: vector.greater(size - error, 0.0) }
}

// One case's flights in the variants of its model, by the plain replay's steps.
pub type VariantFlights { pub readonly flights: List<Flight> }

pub spec fn VariantFlights.are_on_way(self, model: Model, case: Case, time: Seconds) -> Bool {
  @flights.size == model.variants.size and every i, variant in model.variants {
    is_on_way(variant, course.case_in(variant, case), @flights[i], time)
  }
}

pub fn VariantFlights.new(model: Model) -> VariantFlights {
  claim every case: Case, time: Seconds { result.are_on_way(model, case, time) }

  VariantFlights { flights: model.variants.map(variant => Flight(variant)) }
}

// Takes the healthy flights up to the step that `time` falls in.
pub fn VariantFlights.fly_to(edit self, model: Model, time: Seconds) {
  claim every later: Seconds {
    if time <= later and (old self).are_on_way(model, healthy, later) {
      @are_on_way(model, healthy, later)
    }
  }

  for i, edit flight in @flights { flight.fly_to(model.variants[i], healthy, time) }
}

// Times have to be asked for in order. `own` is the case's prediction.
pub fn VariantFlights.allowance(
  edit self,
  model: Model,
  case: Case,
  time: Seconds,
  own: Motion,
) -> Allowance {
  proved require @are_on_way(model, case, time)
  claim @are_on_way(model, case, time)
  claim identical(result, rules.shares(model, case, time, own, model.uncertain_count()))

  var total = no_allowance
  for value in 0..model.uncertain_count() {
    invariant identical(total, rules.shares(model, case, time, own, value))

    raised = @predict(model, 2 * value, case, time)
    lowered = @predict(model, 2 * value + 1, case, time)
    total = total.plus_share(own, raised, lowered)
  }

  total
}

fn VariantFlights.predict(
  edit self,
  model: Model,
  index: Size,
  case: Case,
  time: Seconds,
) -> Motion {
  proved require @are_on_way(model, case, time)
  claim @are_on_way(model, case, time)
  claim identical(result, rules.in_variant(model, index, case, time))

  variant = model.variants[index]
  @flights[index].predict(variant, variant.adopt(case), time)
}

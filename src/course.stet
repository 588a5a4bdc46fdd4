// Where the plain replay's steps take a case, in the terms that claims use. None of this is run.
// A course never depends on the record, so a gap can't change a prediction.
import ./model { Case, Model, Step, healthy, seizure }
import ./motion { Motion }
import ./replay { Flight }
import ./seconds { Seconds, Time, end_of_time }

pub spec fn prediction(model: Model, case: Case, time: Seconds) -> Motion {
  flight = flight_at(model, case, time)
  carried(model, case, flight.step, flight.motion, flight.step.from, time)
}

// A variant's case with the same size and onset. Only a seized wheel's differs, since it slows from
// the momentum that it has in that variant.
pub spec fn case_in(variant: Model, case: Case) -> Case {
  if variant.fault is not some(:seized_wheel(_)) { return case }
  onset = Time.of(case.onset) else return case
  span = variant.spans.get(variant.spans.partition_point(each => each.to <= onset)) else return case
  if not fits(onset.units - span.from.units) { return case }
  seizure(onset, span.level_at(onset), case.size)
}

// The flight at the beginning of the step that `time` falls in.
pub spec fn flight_at(model: Model, case: Case, time: Seconds) -> Flight {
  flown(model, case, Flight(model), time)
}

pub spec fn is_on_course(model: Model, case: Case, flight: Flight) -> Bool {
  identical(flight, flight_at(model, case, flight.step.from))
}

// The flight is on course, and hasn't passed this time.
pub spec fn is_on_way(model: Model, case: Case, flight: Flight, time: Seconds) -> Bool {
  is_on_course(model, case, flight) and flight.step.from <= max(time, model.first_step.from)
}

pub spec fn flown(model: Model, case: Case, flight: Flight, time: Seconds) -> Flight {
  decreases max(time.units - flight.step.to.units + 1, 0)
  claim result.step.from >= flight.step.from
  claim result.step.from <= time or identical(result, flight)

  step = flight.step
  if step.to > time { return flight }
  next = step_after(model, step) else return flight
  motion = carried(model, case, step, flight.motion, step.from, step.to)
  flown(model, case, Flight { step: next, motion }, time)
}

// Takes a motion from `now` to `to`, within one step, which is split where the fault begins or
// ends.
pub spec fn carried(
  model: Model,
  case: Case,
  step: Step,
  motion: Motion,
  now: Seconds,
  to: Seconds,
) -> Motion {
  decreases max(to.units - now.units, 0)

  if now >= to { return motion }
  change = if now < case.onset { case.onset } else if now < case.ends { case.ends } else { to }
  until = min(change, to)
  if not can_stride(model, step, now, until) { return motion }

  span = model.spans[step.span]
  start = if now < case.onset {
    Motion { ..motion, level: span.level_at(now), slope: span.slope }
  } else if now == case.onset {
    Motion { ..motion, level: case.level, slope: case.slope }
  } else if now == case.ends {
    model.body.end_fault(motion)
  } else {
    motion
  }

  carried(model, case, step, model.body.advance(model.stride(step, now, until), start), until, to)
}

// A step ends at the next multiple of the model's, or at a command. This is none after the last.
pub spec fn step_after(model: Model, step: Step) -> Step? {
  claim if result is some(next) { next.from == step.to }

  current = model.spans.get(step.span) else return none
  span = if step.to == current.to { step.span + 1 } else { step.span }
  next = model.spans.get(span) else return none
  (from, length) = (step.to.units, model.step.units)
  to = min(from + length - (from - model.first_step.from.units) % length, next.to.units)
  if to <= from { return none }
  Step { from: step.to, to: Seconds.units(to), span }
}

// This only rules out a step that isn't the model's, on which the code would panic.
pub spec fn can_stride(model: Model, step: Step, from: Seconds, to: Seconds) -> Bool {
  span = model.spans.get(step.span) else return false
  fits(from.units)
    and fits(to.units)
    and fits(to.units - from.units)
    and fits(from.units - span.from.units)
    and fits(to.units - model.first_step.from.units)
}

spec fn fits(number: Int) -> Bool { Int.min_value() <= number <= Int.max_value() }

// Flying on from where a flight stopped is the same as flying from the start.
pub proof fn resumes(model: Model, case: Case, flight: Flight, time: Seconds) {
  require is_on_course(model, case, flight)

  claim is_on_course(model, case, flown(model, case, flight, time))
  claim if is_on_way(model, case, flight, time) {
    identical(flown(model, case, flight, time), flight_at(model, case, time))
  }

  stays_on_course(model, case, Flight(model), time)
  if flight.step.from <= time {
    stops_change_nothing(model, case, Flight(model), flight.step.from, time)
  }
}

proof fn stops_change_nothing(
  model: Model,
  case: Case,
  flight: Flight,
  stop: Seconds,
  time: Seconds,
) {
  require stop <= time

  claim identical(
    flown(model, case, flown(model, case, flight, stop), time),
    flown(model, case, flight, time),
  )
}

proof fn stays_on_course(model: Model, case: Case, flight: Flight, time: Seconds) {
  claim identical(
    flown(model, case, flight, flown(model, case, flight, time).step.from),
    flown(model, case, flight, time),
  )
}

// Up to its onset, a case flies just as the healthy spacecraft does.
pub proof fn is_healthy_until_onset(model: Model, case: Case, time: Seconds) {
  require time <= case.onset, time <= end_of_time

  claim identical(flight_at(model, case, time), flight_at(model, healthy, time))
  claim identical(prediction(model, case, time), prediction(model, healthy, time))

  flies_as_healthy(model, case, Flight(model), time)
}

proof fn flies_as_healthy(model: Model, case: Case, flight: Flight, time: Seconds) {
  require time <= case.onset, time <= end_of_time

  claim identical(flown(model, case, flight, time), flown(model, healthy, flight, time))
}

// So a step that ends by the onset takes both to the same motion.
pub proof fn is_carried_as_healthy(
  model: Model,
  case: Case,
  flight: Flight,
  unharmed: Flight,
  to: Seconds,
) {
  require is_on_course(model, case, flight), is_on_course(model, healthy, unharmed)
  require flight.step == unharmed.step, flight.step.from < to <= min(case.onset, end_of_time)

  claim identical(
    carried(model, case, flight.step, flight.motion, flight.step.from, to),
    carried(model, healthy, flight.step, unharmed.motion, flight.step.from, to),
  )

  is_healthy_until_onset(model, case, flight.step.from)
}

// A flight that's on course gives the prediction for any time in its step.
pub proof fn predicts(model: Model, case: Case, flight: Flight, time: Seconds) {
  require is_on_course(model, case, flight), flight.step.from <= time < flight.step.to

  claim identical(flight_at(model, case, time), flight)
  claim identical(
    prediction(model, case, time),
    carried(model, case, flight.step, flight.motion, flight.step.from, time),
  )

  resumes(model, case, flight, time)
}

pub proof fn moves_on(model: Model, case: Case, flight: Flight, next: Step) {
  require is_on_course(model, case, flight), step_after(model, flight.step) == next

  claim is_on_course(model, case, Flight {
    step: next,
    motion: carried(model, case, flight.step, flight.motion, flight.step.from, flight.step.to),
  })

  resumes(model, case, flight, flight.step.to)
}

// The fault began before the step, and doesn't end in it. So it's the same step for all such cases.
pub spec fn is_unsplit_after_onset(case: Case, step: Step) -> Bool {
  case.onset < step.from and (case.ends < step.from or case.ends >= step.to)
}

pub proof fn takes_one_stride(model: Model, case: Case, step: Step, motion: Motion, to: Seconds) {
  require is_unsplit_after_onset(case, step),
    step.from < to <= step.to,
    can_stride(model, step, step.from, to)

  claim identical(
    carried(model, case, step, motion, step.from, to),
    model.body.advance(model.stride(step, step.from, to), motion),
  )
}

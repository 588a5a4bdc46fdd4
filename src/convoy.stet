// Flies several cases of one model side by side, by the plain replay's very steps. It's for a
// variant, which is only asked for predictions, so it knows nothing of the record.
import ./course { is_on_course, prediction }
import ./lanes { Lanes }
import ./model { Case, Model, Step, healthy }
import ./motion { Motion }
import ./replay { Flight }
import ./seconds { Seconds }

pub type Convoy {
  pub readonly model: read Model,
  pub readonly cases: List<Case>,
  departure: Flight,  // The healthy flight, which is each case's until its onset.
  lanes: Lanes,       // Each case's motion, at the beginning of the departure's step.
  pub readonly time: Seconds,
  predictions: Lanes,  // And at that time.
}
  claim are_on_course(@model, @cases, @departure, @lanes)
  claim are_predictions(@model, @cases, @time, @predictions)

spec fn are_on_course(model: Model, cases: [Case], departure: Flight, lanes: Lanes) -> Bool {
  is_on_course(model, healthy, departure)
    and lanes.size == cases.size
    and every lane, case in cases {
      is_on_course(model, case, Flight { step: departure.step, motion: lanes.at(lane) })
    }
}

spec fn are_predictions(model: Model, cases: [Case], time: Seconds, lanes: Lanes) -> Bool {
  lanes.size == cases.size
    and every lane, case in cases { identical(lanes.at(lane), prediction(model, case, time)) }
}

// No case's fault may begin before `time`.
pub fn Convoy.new(model: Model, take cases: List<Case>, time: Seconds) -> Convoy {
  require time <= seconds.end_of_time, every case in cases { time <= case.onset }

  claim identical(result.model, model) and identical(result.cases, cases)

  var departure = Flight(model), lanes = Lanes(), predictions = Lanes()
  motion = departure.predict(model, healthy, time)
  for _ in cases {
    lanes.push(departure.motion)
    predictions.push(motion)
  }

  Convoy { model, cases, departure, lanes, time, predictions }
}

// Times have to be asked for in order.
pub fn Convoy.predict(edit self, lane: Size, time: Seconds) -> Motion {
  claim identical(result, prediction(@model, @cases[lane], time))

  if time != @time { @fly_to(time) }
  @predictions.get(lane)
}

// Moves the last case into the gap.
pub fn Convoy.swap_remove(edit self, lane: Size) {
  _ = @cases.swap_remove(lane)
  @lanes.swap_remove(lane)
  @predictions.swap_remove(lane)
}

fn Convoy.fly_to(edit self, time: Seconds) {
  require @departure.step.from <= time

  claim @time == time

  // The old predictions are of no more use, so they lend their memory to each step.
  while @departure.step.to <= time {
    step = @departure.step
    motion = carry(@model, @cases, @departure, @lanes, step.to, edit @predictions)
    swap(edit @lanes, edit @predictions)
    @departure = Flight { step: @model.step_after(step), motion }
  }

  _ = carry(@model, @cases, @departure, @lanes, time, edit @predictions)
  @time = time
}

// Sets `ends` to each case's motion at a time within the departure's step, or at its end. Returns
// the healthy motion then.
fn carry(
  model: Model,
  cases: [Case],
  departure: Flight,
  starts: Lanes,
  to: Seconds,
  edit ends: Lanes,
) -> Motion {
  step = departure.step
  ends.copy_from(starts)
  if to == step.from { return departure.motion }

  unharmed = model.carry(healthy, step, departure.motion, to)
  ends.advance(model.body, model.stride(step, step.from, to))
  for lane, case in cases {
    if case.onset >= step.to {
      ends.set(lane, unharmed)
    } else if case.onset >= step.from or step.from <= case.ends < step.to {
      ends.set(lane, model.carry(case, step, starts.get(lane), to))
    }
  }

  unharmed
}

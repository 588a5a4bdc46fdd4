// Flies several cases of one model side by side, by the plain replay's very steps. Unlike the
// sweep, it knows nothing of the record, and only gives predictions.
import ./course { is_on_course, is_on_way, prediction }
import ./lanes { Lanes }
import ./model { Case, Model, Step, healthy }
import ./motion { Motion }
import ./replay { Flight }
import ./seconds { Seconds }

pub type Convoy {
  pub readonly model: read Model,
  pub readonly cases: List<Case>,
  departure: Flight,  // The healthy flight, which is each case's until its onset.
  lanes: Lanes,       // Each case's motion, at the beginning of the departure's step.
  pub readonly time: Seconds,
  predictions: Lanes,  // And at that time.
}
  claim are_on_course(@model, @cases, @departure, @lanes)
  claim are_predictions(@model, @cases, @time, @predictions)

spec fn are_on_course(model: Model, cases: [Case], departure: Flight, lanes: Lanes) -> Bool {
  is_on_course(model, healthy, departure)
    and lanes.size == cases.size
    and every lane, case in cases {
      is_on_course(model, case, Flight { step: departure.step, motion: lanes.at(lane) })
    }
}

spec fn are_predictions(model: Model, cases: [Case], time: Seconds, lanes: Lanes) -> Bool {
  lanes.size == cases.size
    and every lane, case in cases { identical(lanes.at(lane), prediction(model, case, time)) }
}

// No case's fault may begin before `time`. `from` is a healthy flight that's nearly there.
pub fn Convoy.new(model: Model, take cases: List<Case>, from: Flight, time: Seconds) -> Convoy {
  require time <= seconds.end_of_time, every case in cases { time <= case.onset }

  proved require is_on_way(model, healthy, from, time)
  claim identical(result.model, model) and identical(result.cases, cases)

  var departure = from, lanes = Lanes(), predictions = Lanes()
  motion = departure.predict(model, healthy, time)
  for count in 0..cases.size {
    invariant lanes.size == count and predictions.size == count
    invariant every i in 0..count {
      identical(lanes.at(i), departure.motion) and identical(predictions.at(i), motion)
    }

    lanes.push(departure.motion)
    predictions.push(motion)
  }

  prove every case in cases {
    is_on_course(model, case, departure) and identical(prediction(model, case, time), motion)
  } by {
    course.is_healthy_until_onset(model, case, time)
  }

  Convoy { model, cases, departure, lanes, time, predictions }
}

// Times have to be asked for in order.
pub fn Convoy.predict(edit self, lane: Size, time: Seconds) -> Motion {
  claim identical(result, prediction(@model, @cases[lane], time))

  if time != @time { @fly_to(time) }
  @predictions.get(lane)
}

// Moves the last case into the gap.
pub fn Convoy.swap_remove(edit self, lane: Size) {
  _ = @cases.swap_remove(lane)
  @lanes.swap_remove(lane)
  @predictions.swap_remove(lane)
}

fn Convoy.fly_to(edit self, time: Seconds) {
  require @departure.step.from <= time <= seconds.end_of_time

  claim @time == time

  // The old predictions are of no more use, so they lend their memory to each step.
  while @departure.step.to <= time {
    (step, next) = (@departure.step, @model.step_after(@departure.step))
    motion = carry(@model, @cases, @departure, @lanes, step.to, edit @predictions)
    prove every lane, case in @cases {
      is_on_course(@model, case, Flight { step: next, motion: @predictions.at(lane) })
    } by {
      course.moves_on(@model, case, Flight { step, motion: @lanes.at(lane) }, next)
    }

    proof course.moves_on(@model, healthy, @departure, next)
    swap(edit @lanes, edit @predictions)
    @departure = Flight { step: next, motion }
  }

  _ = carry(@model, @cases, @departure, @lanes, time, edit @predictions)
  prove every lane, case in @cases {
    identical(@predictions.at(lane), prediction(@model, case, time))
  } by {
    course.predicts(@model, case, Flight { step: @departure.step, motion: @lanes.at(lane) }, time)
  }

  @time = time
}

spec fn carried_to(model: Model, case: Case, step: Step, motion: Motion, to: Seconds) -> Motion {
  course.carried(model, case, step, motion, step.from, to)
}

// Sets `ends` to each case's motion at a time within the departure's step, or at its end. Returns
// the healthy motion then.
fn carry(
  model: Model,
  cases: [Case],
  departure: Flight,
  starts: Lanes,
  to: Seconds,
  edit ends: Lanes,
) -> Motion {
  proved require are_on_course(model, cases, departure, starts),
    departure.step.from <= to <= departure.step.to,
    to <= seconds.end_of_time
  claim identical(result, carried_to(model, healthy, departure.step, departure.motion, to))
  claim ends.size == cases.size and every lane, case in cases {
    identical(ends.at(lane), carried_to(model, case, departure.step, starts.at(lane), to))
  }

  step = departure.step
  ends.copy_from(starts)
  if to == step.from { return departure.motion }

  unharmed = model.carry(healthy, step, departure.motion, to)
  ends.advance(model.body, model.stride(step, step.from, to))
  for lane, case in cases {
    invariant ends.size == cases.size and every i, each in cases {
      identical(
        ends.at(i),
        if i < lane {
          carried_to(model, each, step, starts.at(i), to)
        } else {
          model.body.advance(model.stride(step, step.from, to), starts.at(i))
        },
      )
    }

    if case.onset >= step.to {
      proof course.is_carried_as_healthy(
        model,
        case,
        Flight { step, motion: starts.at(lane) },
        departure,
        to,
      )
      ends.set(lane, unharmed)
    } else if case.onset >= step.from or step.from <= case.ends < step.to {
      ends.set(lane, model.carry(case, step, starts.get(lane), to))
    } else {
      proof course.takes_one_stride(model, case, step, starts.at(lane), to)
    }
  }

  unharmed
}

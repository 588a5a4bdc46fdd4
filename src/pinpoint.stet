// Works out what a plain replay predicts for each of many cases at one time, to the last bit. It
// looks at no sample on the way, so it's for cases whose verdicts are known already.
import ./bare_lanes { BareLanes }
import ./baseline { Plan }
import ./model { Case, Step }
import ./motion { Motion, Stride }
import ./replay { Flight }
import ./seconds { Seconds }
import ./vector { Vector, zero }

// Between events, the lanes take up to this many steps at a time.
const longest_run = 32

pub data Query { case: Case, time: Seconds } where case.onset < time

// Something that happens to a query's case, and takes it out of its lane for that step.
data Event { time: Seconds, query: Size }

// The cases that are in flight, all at the beginning of the same step.
type Fleet {
  lanes: BareLanes,
  query_in: List<Size> = [],  // For each lane.
  lane_of: List<Size?>,       // For each query.
}

fn Fleet.add(edit self, query: Size, motion: Motion) {
  @lane_of[query] = @lanes.size
  @query_in.push(query)
  @lanes.push(motion)
}

fn Fleet.remove(edit self, query: Size, lane: Size) -> Motion {
  @lane_of[@query_in[@query_in.size - 1]] = lane
  @lane_of[query] = none
  _ = @query_in.swap_remove(lane)
  @lanes.swap_remove(lane)
}

// Returns each query's rate, in radians a second. The motions have to stay finite until then.
pub fn rates(plan: Plan, queries: [Query]) -> List<Vector> {
  model = plan.model
  events = events_of(queries)
  var rates = List.filled(queries.size, zero), last_seen = List<Step?>.filled(queries.size, none)
  var fleet = Fleet { lanes: BareLanes(model.body), lane_of: List.filled(queries.size, none) }
  var departure = Flight(model), step = departure.step, singles = List<(Size, Motion)>(), next = 0
  var strides = List<Stride>()
  while next < events.size {
    if fleet.lanes.size == 0 {
      plan.seek(edit departure, events[next].time)
      step = departure.step
    }

    while events.get(next) is some(Event { time, query }) and time < step.to {
      next += 1
      if replace(edit last_seen[query], step) == step { continue }

      Query { case, time: goal } = queries[query]
      motion = if fleet.lane_of[query] is some(lane) {
        fleet.remove(query, lane)
      } else {
        plan.seek(edit departure, time)
        departure.motion
      }

      if goal < step.to {
        rates[query] = model.carry(case, step, motion, goal).rate
      } else if case.onset == step.from and case.ends >= step.to {
        fleet.add(query, Motion { ..motion, level: case.level, slope: case.slope })
      } else {
        singles.push((query, model.carry(case, step, motion, step.to)))
      }
    }

    if next == events.size { break }

    span = step.span
    strides.clear()
    loop {
      strides.push(model.stride(step, step.from, step.to))
      step = model.step_after(step)
      is_quiet = singles.is_empty() and step.span == span and step.to <= events[next].time
      if not is_quiet or strides.size == longest_run { break }
    }

    fleet.lanes.advance(strides)
    for (query, motion) in singles { fleet.add(query, motion) }
    singles.clear()
  }

  rates
}

fn events_of(queries: [Query]) -> List<Event> {
  var events = List<Event>()
  for query, Query { case, time } in queries {
    events.extend([Event { time: case.onset, query }, Event { time, query }])
    if case.ends < time { events.push(Event { time: case.ends, query }) }
  }

  events.sort_by_int(event => event.time.units)
  events
}

// The healthy spacecraft's flight under one theory. Until its onset, every case of the theory flies
// just that way, so this part is worked out once.
import ./allowance { VariantFlights }
import ./course { flight_at, is_on_course, is_on_way }
import ./grid { Cell, Grid }
import ./model { Case, Model, healthy }
import ./record { Record }
import ./replay { Flight, Verdict }
import ./rules { agrees_before, is_verdict }
import ./seconds { Seconds, Time, end_of_time }

pub type Baseline {
  pub readonly verdict: Verdict,
  decided_at: Seconds,        // Each sample before this agrees with the healthy spacecraft.
  checkpoints: List<Flight>,  // These are in order, and the first is the start.
  in_variants: List<Flight>,  // One for each, at the first onset, or else at the start.
}

pub spec fn Baseline.is_for(self, model: Model, record: Record) -> Bool {
  is_verdict(@verdict, model, healthy, record)
    and @decided_at
      == (record.samples.get(rules.last_used(@verdict, record))?.time else -end_of_time)
    and (every flight in @checkpoints { is_on_course(model, healthy, flight) })
    and are_on_course(model, @in_variants)
}

spec fn are_on_course(model: Model, flights: [Flight]) -> Bool {
  flights.size == model.variants.size
    and every i, variant in model.variants { is_on_course(variant, healthy, flights[i]) }
}

// `onsets` are in order, and say where flights will be wanted most.
pub fn Baseline.new(model: Model, record: Record, onsets: [Time]) -> Baseline {
  claim result.is_for(model, record)

  var flight = Flight(model), checkpoints: List<Flight> = [Flight(model)], passed = 0
  var others = VariantFlights(model), in_variants = others.flights
  for index, sample in record.samples {
    invariant if record.samples.get(index) is some(next) {
      is_on_way(model, healthy, flight, next.time) and others.are_on_way(model, healthy, next.time)
    }

    invariant every each in checkpoints { is_on_course(model, healthy, each) }
    invariant are_on_course(model, in_variants)
    invariant agrees_before(record, index, model, healthy)

    if passed == 0 and onsets.first() is some(onset) and onset < sample.time {
      others.fly_to(model, onset)
      in_variants = others.flights
    }

    while onsets.get(passed) is some(onset) and onset < sample.time {
      invariant is_on_way(model, healthy, flight, sample.time)

      flight.fly_to(model, healthy, onset)
      if checkpoints[checkpoints.size - 1].step != flight.step { checkpoints.push(flight) }
      passed += 1
    }

    motion = flight.predict(model, healthy, sample.time)
    allowance = others.allowance(model, healthy, sample.time, motion)
    if replay.judge(record, index, motion, allowance) is some(verdict) {
      return Baseline { verdict, decided_at: sample.time, checkpoints, in_variants }
    }
  }

  // The record is empty.
  Baseline { verdict: :fits, decided_at: -end_of_time, checkpoints, in_variants }
}

// A fault that begins after the healthy spacecraft's verdict is in can't change that verdict.
pub fn Baseline.decides(self, onset: Seconds) -> Bool { onset >= @decided_at }

// All that a theory's cases share.
pub type Plan {
  pub readonly model: read Model,
  pub readonly record: read Record,
  pub readonly baseline: read Baseline,
}
  claim @baseline.is_for(@model, @record)

pub fn Plan.new(model: Model, record: Record, baseline: Baseline) -> Plan {
  proved require baseline.is_for(model, record)

  Plan { model, record, baseline }
}

// The cases are in order of onset, and the baseline decides none of them.
pub spec fn Plan.leaves_open(self, cases: [Case]) -> Bool {
  (every j in 0..cases.size {
    every i in 0..j { cases[i].onset <= cases[j].onset }
  }) and every case in cases { @model.first_step.from <= case.onset < @baseline.decided_at }
}

// The grid has this case, and the baseline doesn't decide it.
pub spec fn Plan.is_open(self, grid: Grid, number: Int) -> Bool {
  grid.onsets.get(number / grid.sizes.size) is some(onset) and onset < @baseline.decided_at
}

// Returns the grid's cases with these numbers.
pub fn Plan.cases(self, grid: Grid, numbers: [Size]) -> List<Case> {
  proved require every j in 0..numbers.size {
    every i in 0..j { numbers[i] <= numbers[j] }
  }

  proved require every number in numbers { @is_open(grid, number) }
  claim result.size == numbers.size and @leaves_open(result)
  claim every i, number in numbers { identical(result[i], grid.case_at(@model, number)) }

  numbers.map(number => grid.case(@model, number))
}

pub fn Plan.cases_at(self, grid: Grid, cells: [Cell]) -> List<Case> {
  proved require every j in 0..cells.size {
    every i in 0..j { cells[i].row <= cells[j].row }
  }

  proved require every cell in cells { @is_open(grid, cell.row * grid.sizes.size + cell.column) }
  claim result.size == cells.size and @leaves_open(result)
  claim every i, cell in cells {
    identical(result[i], grid.case_at(@model, cell.row * grid.sizes.size + cell.column))
  }

  cells.map(cell => @model.case(grid.sizes[cell.column], grid.onsets[cell.row]))
}

// Returns how many of the grid's cases the baseline doesn't decide. They come first.
pub fn Plan.open_count(self, grid: Grid) -> Size {
  claim every number in 0..grid.sizes.size * grid.onsets.size {
    @is_open(grid, number) == (number < result)
  }

  claim result <= grid.sizes.size * grid.onsets.size

  grid.onsets.partition_point(onset => not @baseline.decides(onset)) * grid.sizes.size
}

// Brings a healthy flight forward, to the step that `time` falls in.
pub fn Plan.seek(self, edit flight: Flight, time: Seconds) {
  claim if is_on_way(@model, healthy, old flight, time) {
    identical(flight, flight_at(@model, healthy, time))
      and is_on_way(@model, healthy, flight, time)
      and time < flight.step.to
  }

  proof if is_on_course(@model, healthy, flight) { course.resumes(@model, healthy, flight, time) }
  if time < flight.step.to { return }

  checkpoints = @baseline.checkpoints
  nearest = checkpoints[checkpoints.partition_point(each => each.step.from <= time) - 1]
  if nearest.step.from > flight.step.from { flight = nearest }
  flight.fly_to(@model, healthy, time)
}

// Returns a healthy flight in this variant that hasn't passed `time`.
pub fn Plan.departure_in(self, variant: Size, time: Seconds) -> Flight {
  claim is_on_way(@model.variants[variant], healthy, result, time)

  flight = @baseline.in_variants[variant]
  if flight.step.from <= time { flight } else { Flight(@model.variants[variant]) }
}

// A case that the baseline decides has the baseline's verdict. Any other is still standing at its
// onset.
pub proof fn settles(plan: Plan, case: Case) {
  claim if plan.baseline.decides(case.onset) {
    is_verdict(plan.baseline.verdict, plan.model, case, plan.record)
  }

  claim if not plan.baseline.decides(case.onset) {
    case.onset < end_of_time
      and (plan.record.samples.is_empty()
        or case.onset < plan.record.samples[plan.record.samples.size - 1].time)
      and every i, sample in plan.record.samples {
        if sample.time <= case.onset { rules.agrees(plan.record, i, plan.model, case) }
      }
  }

  (model, record) = (plan.model, plan.record)
  record.is_in_order()
  prove every sample in record.samples {
    if sample.time <= case.onset {
      identical(
        course.prediction(model, case, sample.time),
        course.prediction(model, healthy, sample.time),
      )
    }
  } by {
    course.is_healthy_until_onset(model, case, sample.time)
  }

  prove every i, sample in record.samples {
    if sample.time <= case.onset {
      identical(
        rules.allowance_at(record, i, model, case),
        rules.allowance_at(record, i, model, healthy),
      )
    }
  } by {
    own = course.prediction(model, case, sample.time)
    rules.has_healthy_shares(model, case, sample.time, own, model.variants.size / 2)
  }
}

// The spacecraft under one theory: how its fault acts, and how a case moves from step to step.
import ./course { carried }
import ./input_error { InputError, LevelError }
import ./inquiry { Amount, Fault, Inquiry, Triple, to_matrix, to_unit_vector, to_vector }
import ./motion { Body, Motion, Stride }
import ./record { degrees_per_radian }
import ./schedule { Span }
import ./seconds { Interval, Seconds, Time, end_of_time }
import ./uncertainty
import ./vector { zero }

// A leak that fades faster than this would be integrated badly, in a way that the doubt can't see.
const min_steps_per_decay = 10

// By then, a leak's torque is lost in rounding. Left to fade further, it would become a subnormal
// number, on which processors are very slow.
const decays_until_empty = 50.0

pub type Model {
  pub readonly body: Body,
  pub readonly initial: Motion,
  pub readonly fault: Fault?,
  pub readonly decay: Interval?,
  start: Time,
  pub readonly first_step: Step,
  pub readonly step: Interval,
  pub readonly spans: List<Span>,
  pub readonly wheel_scale: F64,
  level_error: LevelError,
  // Each uncertain value has two, side by side. They have no variants of their own.
  pub readonly variants: List<Model>,
}
  claim @first_step.from == @start

// One size and onset of a fault. The suspect follows its commands until `onset`. Then it takes this
// level and slope, and from `ends` on it's at rest.
pub data Case { size: Amount, onset: Seconds, level: F64, slope: F64, ends: Seconds }

pub const healthy = Case { size: 0, onset: end_of_time, level: 0.0, slope: 0.0, ends: end_of_time }

// Steps end at multiples of the inquiry's step and at commands. They never depend on the record, so
// a gap in it can't change a prediction.
pub data Step { from: Seconds, to: Seconds, span: Size } where from < to

pub data BadTheory { problem: Text }

// With no fault, the only case is `healthy`.
pub fn Model.new(inquiry: Inquiry, fault: Fault?) -> Model {
  var model = exact(inquiry, inquiry.inertia, fault)
  for variant in uncertainty.variants(inquiry) {
    model.variants.push(exact(variant.inquiry, variant.inertia, fault))
  }

  model
}

pub fn Model.is_uncertain(self) -> Bool { not @variants.is_empty() }

pub fn Model.uncertain_count(self) -> Size { @variants.size / 2 }

pub fn Model.taken_as_exact(self) -> Model { Model { ..self, variants: [] } }

fn exact(inquiry: Inquiry, rows: [Triple; 3], fault: Fault?) -> Model {
  inertia = to_matrix(rows)
  var body = Body {
    inverse_inertia: inertia.inverse() else panic("an inertia has an inverse"),
    torque_per_level: zero,
    momentum_per_level: zero,
  }

  var decay: Interval? = none
  match fault {
    none => {}
    some(:stuck_thruster(name)) => {
      thruster = inquiry.thrusters.first_where(each => each.name == name)
        else fail BadTheory { problem: "no thruster is named {name}" }
      body.torque_per_level = to_vector(thruster.torque)
    }
    some(:leak(leak)) => {
      if leak.decay is some(time) and time.units / min_steps_per_decay < inquiry.step.units {
        fail BadTheory {
          problem: "the decay must last {min_steps_per_decay} steps: shorten the step",
        }
      }

      body.torque_per_level = to_unit_vector(leak.axis)
      decay = leak.decay
    }
    some(:seized_wheel(name)) => {
      wheel = inquiry.wheels.first_where(each => each.name == name)
        else fail BadTheory { problem: "no wheel is named {name}" }
      body.momentum_per_level = to_unit_vector(wheel.axis)
    }
  }

  spans = schedule.spans(inquiry, fault)
  rate = to_vector(inquiry.initial_rate).scaled(1.0 / degrees_per_radian)
  wheels = spans[0].wheels.plus_scaled(body.momentum_per_level, spans[0].level)
  momentum = inertia.times(rate).plus(wheels)
  gross = inertia.magnitudes().times(rate.magnitudes()).plus(momentum.magnitudes())
  initial = Motion {
    momentum,
    rate,
    level: spans[0].level,
    slope: spans[0].slope,
    doubt: 0.0,
    drift: input_error.of_sum(gross),
  }

  (start, step, wheel_scale) = (inquiry.start, inquiry.step, schedule.wheel_scale(inquiry))
  first_step = Step { from: start, to: min(start + step, spans[0].to), span: 0 }
  level_error = LevelError(fault, step)
  Model {
    body,
    initial,
    fault,
    decay,
    start,
    first_step,
    step,
    spans,
    wheel_scale,
    level_error,
    variants: [],
  }
}

// Fails if a case with this size and onset would make no sense.
pub fn Model.check(self, size: Amount, onset: Time) {
  if onset < @start {
    fail BadTheory { problem: "an onset is before the start, at {seconds.show(@start)} s" }
  }

  if @fault is some(:stuck_thruster(_)) and not (0 <= size <= 1) {
    fail BadTheory { problem: "a stuck thruster's size is its throttle, from 0 to 1" }
  }

  if @fault is some(:seized_wheel(_)) and size < 0 {
    fail BadTheory { problem: "a seized wheel's size is its friction, which can't be negative" }
  }
}

pub fn Model.case(self, size: Amount, onset: Time) -> Case {
  require onset >= @start

  claim result.onset == onset and result.onset >= @first_step.from

  if @fault is some(:seized_wheel(_)) { return @seized(size, onset) }

  level = F64(size.units) / 1e9
  decay = @decay else return Case { size, onset, level, slope: 0.0, ends: end_of_time }
  ends =
    later(onset, (decays_until_empty * seconds.between(0, decay) * 1e6).round()) else end_of_time
  Case { size, onset, level, slope: 0.0, ends }
}

// Returns this model's case with the same size and onset as another model's. Only a wheel's
// differs, since it may have had another momentum.
pub fn Model.adopt(self, case: Case) -> Case {
  claim identical(result, course.case_in(self, case))

  if @fault is not some(:seized_wheel(_)) { return case }
  @seized(case.size, Time.of(case.onset) else return case)  // The healthy case has no such onset.
}

fn Model.seized(self, size: Amount, onset: Time) -> Case {
  span = @spans[@spans.partition_point(span => span.to <= onset)]
  seizure(onset, span.level_at(onset), size)
}

// Friction slows the wheel evenly until it stops. The fault ends on the last whole microsecond
// before that, and what's left goes at once. So the level is the true one at every time that a
// sample can have. A wheel that would stop within the first microsecond takes all of that one.
pub fn seizure(onset: Time, momentum: F64, size: Amount) -> Case {
  friction = min(F64(size.units) / 1e9, momentum.abs() * 1e6)
  ends = later(onset, (momentum.abs() / friction * 1e6).floor()) else end_of_time
  Case { size, onset, level: momentum, slope: -friction.copysign(momentum), ends }
}

// Returns a time that's at least a microsecond after `time`, or none if it's too far off to matter.
fn later(time: Time, microseconds: F64) -> Seconds? {
  time + Seconds.units(max(try microseconds.to_int(0, end_of_time.units), 1))
}

pub fn Model.step_after(self, step: Step) -> Step {
  claim result.from == step.to
  claim course.step_after(self, step) == result

  from = step.to
  span = if from == @spans[step.span].to { step.span + 1 } else { step.span }
  next_multiple = from + Seconds.units(@step.units - (from - @start).units % @step.units)
  Step { from, to: min(next_multiple, @spans[span].to), span }
}

// `from` and `to` have to be within the step.
pub fn Model.stride(self, step: Step, from: Seconds, to: Seconds) -> Stride {
  claim course.can_stride(self, step, from, to)

  span = @spans[step.span]
  length = seconds.between(from, to)
  elapsed = seconds.between(span.from, from)
  Stride {
    seconds: length,
    torque: span.torque,
    wheels_at_middle: span.wheels_at(elapsed + 0.5 * length),
    wheels_at_end: span.wheels_at(elapsed + length),
    fade: if @decay is some(decay) {
      (-0.5 * length / seconds.between(0, decay)).exp()
    } else {
      1.0
    },
    error: @input_error(span, to),
  }
}

// For a stride in this span that ends at `time`. It's no less for a later one.
pub fn Model.input_error(self, span: Span, time: Seconds) -> InputError {
  InputError {
    torque: input_error.of_sum(span.gross_torque),
    wheels: input_error.of_sum(span.gross_wheels),
    level_share: @level_error.share_after(time - @start),
  }
}

// Takes a case's motion from the beginning of a step to a time within it, or to its end. The step
// is split where the fault begins or ends, so those needn't fall on the grid.
pub fn Model.carry(self, case: Case, step: Step, start: Motion, to: Seconds) -> Motion {
  claim identical(result, carried(self, case, step, start, step.from, to))

  var motion = start, now = step.from
  while now < to {
    invariant identical(
      carried(self, case, step, motion, now, to),
      carried(self, case, step, start, step.from, to),
    )

    span = @spans[step.span]
    if now < case.onset {
      motion = Motion { ..motion, level: span.level_at(now), slope: span.slope }
    } else if now == case.onset {
      motion = Motion { ..motion, level: case.level, slope: case.slope }
    } else if now == case.ends {
      motion = @body.end_fault(motion)
    }

    change = if now < case.onset { case.onset } else if now < case.ends { case.ends } else { to }
    until = min(change, to)
    motion = @body.advance(@stride(step, now, until), motion)
    now = until
  }

  motion
}

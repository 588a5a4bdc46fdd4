// Cuts time at each command's beginning and end, and adds up what the parts do in between.
import ./inquiry { Fault, Inquiry, Wheel, to_unit_vector, to_vector }
import ./seconds { Seconds }
import ./vector { Vector, zero }

// A period in which no command begins or ends. The suspect part is kept apart from the others,
// since it stops following its commands when it fails.
pub data Span {
  from: Seconds,
  to: Seconds,
  torque: Vector = zero,        // The other thrusters' torque.
  wheels: Vector = zero,        // The other wheels' momentum, at `from`.
  wheel_torque: Vector = zero,  // The change of that in a second.
  level: F64 = 0.0,             // The suspect's commanded level, at `from`.
  slope: F64 = 0.0,             // The change of that in a second.
  // What `torque` and the other wheels' momentum would reach, if no part ever opposed another.
  gross_torque: Vector = zero,
  gross_wheels: Vector = zero,
}

pub fn Span.wheels_at(self, elapsed: F64) -> Vector { @wheels.plus_scaled(@wheel_torque, elapsed) }

pub fn Span.level_at(self, time: Seconds) -> F64 { @level + @slope * seconds.between(@from, time) }

// The spans follow one another, from the inquiry's start to the end of time.
pub fn spans(inquiry: Inquiry, fault: Fault?) -> List<Span> {
  var spans = idle_spans(inquiry)
  for thruster in inquiry.thrusters {
    is_suspect = fault is some(:stuck_thruster(name)) and name == thruster.name
    for firing in thruster.commands {
      for i in count_before(spans, firing.from)..count_before(spans, firing.to) {
        edit span = spans[i]
        if is_suspect {
          span.level = firing.throttle
        } else {
          torque = to_vector(thruster.torque)
          span.torque = span.torque.plus_scaled(torque, firing.throttle)
          span.gross_torque = span.gross_torque.plus_scaled(torque.magnitudes(), firing.throttle)
        }
      }
    }
  }

  for wheel in inquiry.wheels {
    add_wheel(edit spans, wheel, fault is some(:seized_wheel(name)) and name == wheel.name)
  }

  spans
}

// A momentum that the wheels together never reach, and beside which the spans' rounding is slight.
pub fn wheel_scale(inquiry: Inquiry) -> F64 {
  var total = 0.0
  for wheel in inquiry.wheels {
    total += wheel.momentum.abs()
    for drive in wheel.commands {
      total += drive.torque.abs() * seconds.between(drive.from, drive.to)
    }
  }

  total * (1.0 + 0.01 * F64(inquiry.wheels.size))
}

// Returns how many spans begin before this time.
pub fn count_before(spans: [Span], time: Seconds) -> Int {
  spans.partition_point(span => span.from < time)
}

fn idle_spans(inquiry: Inquiry) -> List<Span> {
  var edges: List<Seconds> = [inquiry.start, seconds.end_of_time]
  for thruster in inquiry.thrusters {
    for firing in thruster.commands { edges.extend([firing.from, firing.to]) }
  }

  for wheel in inquiry.wheels {
    for drive in wheel.commands { edges.extend([drive.from, drive.to]) }
  }

  edges.retain(edge => edge >= inquiry.start)
  edges.sort()
  edges.dedup()
  List.filled_by(edges.size - 1, i => Span { from: edges[i], to: edges[i + 1] })
}

fn add_wheel(edit spans: [Span], wheel: Wheel, is_suspect: Bool) {
  var torques = List.filled(spans.size, 0.0)
  for drive in wheel.commands {
    torques[count_before(spans, drive.from)..count_before(spans, drive.to)].fill(drive.torque)
  }

  axis = to_unit_vector(wheel.axis)
  var momentum = wheel.momentum
  for i, edit span in spans {
    gain = torques[i] * seconds.between(span.from, span.to)
    if is_suspect {
      span.level = momentum
      span.slope = torques[i]
    } else {
      span.wheels = span.wheels.plus_scaled(axis, momentum)
      span.wheel_torque = span.wheel_torque.plus_scaled(axis, torques[i])
      span.gross_wheels =
        span.gross_wheels.plus_scaled(axis.magnitudes(), momentum.abs() + gain.abs())
    }

    momentum += gain
  }
}

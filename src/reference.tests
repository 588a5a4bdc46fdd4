// A slow model of the spacecraft, which shares no arithmetic with the program. It follows Euler's
// equations as the textbook has them, I·dw/dt = torque - dh/dt - w × (I·w + h), by the midpoint
// rule in ticks of 2 ms. Commands and onsets have to fall on its ticks.
import math { pi }
import ./inquiry { Fault, Inquiry, Triple }
import ./seconds { Seconds }

const tick: Seconds = 0.002
const tick_length = 0.002

// Returns the rates at these times, which are in order, in degrees a second.
pub fn true_rates(
  inquiry: Inquiry,
  fault: Fault?,
  size: F64,
  onset: Seconds,
  times: [Seconds],
) -> List<Triple> {
  var now: Seconds = inquiry.start, rate = add([0.0; 3], inquiry.initial_rate, pi / 180.0)
  var wheels = inquiry.wheels.map(wheel => wheel.momentum), rates = List<Triple>()
  for time in times {
    while now < time {
      active: Fault? = if now >= onset { fault } else { none }
      var torque = thrust(inquiry, active, size, now)
      if active is some(:leak(leak)) {
        age = F64((now - onset).units) / 1e6 + tick_length / 2.0
        left = if leak.decay is some(decay) { (-age * 1e6 / F64(decay.units)).exp() } else { 1.0 }
        torque = add(torque, unit(leak.axis), size * left)
      }

      var before = [0.0; 3], middle = [0.0; 3]
      for i, wheel in inquiry.wheels {
        var drive = wheel.commands.first_where(each => each.from <= now < each.to)?.torque else 0.0
        if active is some(:seized_wheel(name)) and name == wheel.name {
          drive = (-wheels[i] / tick_length).clamp(-size, size)
        }

        torque = add(torque, unit(wheel.axis), -drive)
        before = add(before, unit(wheel.axis), wheels[i])
        middle = add(middle, unit(wheel.axis), wheels[i] + drive * tick_length / 2.0)
        wheels[i] += drive * tick_length
      }

      halfway = add(rate, acceleration(inquiry.inertia, rate, before, torque), tick_length / 2.0)
      rate = add(rate, acceleration(inquiry.inertia, halfway, middle, torque), tick_length)
      now += tick
    }

    rates.push(add([0.0; 3], rate, 180.0 / pi))
  }

  rates
}

fn thrust(inquiry: Inquiry, fault: Fault?, size: F64, now: Seconds) -> Triple {
  var torque = [0.0; 3]
  for thruster in inquiry.thrusters {
    is_stuck = fault is some(:stuck_thruster(name)) and name == thruster.name
    commanded = thruster.commands.first_where(each => each.from <= now < each.to)?.throttle else 0.0
    torque = add(torque, thruster.torque, if is_stuck { size } else { commanded })
  }

  torque
}

// Solves for dw/dt by Cramer's rule.
fn acceleration(inertia: [Triple; 3], rate: Triple, wheels: Triple, torque: Triple) -> Triple {
  (a, b, c) = (inertia[0], inertia[1], inertia[2])
  momentum = add([dot(a, rate), dot(b, rate), dot(c, rate)], wheels, 1.0)
  net = add(torque, cross(rate, momentum), -1.0)
  minors = [dot(net, cross(b, c)), dot(a, cross(net, c)), dot(a, cross(b, net))]
  add([0.0; 3], minors, 1.0 / dot(a, cross(b, c)))
}

fn add(a: Triple, b: Triple, k: F64) -> Triple {
  [a[0] + k * b[0], a[1] + k * b[1], a[2] + k * b[2]]
}

fn dot(a: Triple, b: Triple) -> F64 { a[0] * b[0] + a[1] * b[1] + a[2] * b[2] }

fn cross(a: Triple, b: Triple) -> Triple {
  [a[1] * b[2] - a[2] * b[1], a[2] * b[0] - a[0] * b[2], a[0] * b[1] - a[1] * b[0]]
}

fn unit(a: Triple) -> Triple { add([0.0; 3], a, 1.0 / dot(a, a).sqrt()) }

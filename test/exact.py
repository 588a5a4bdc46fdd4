"""Follows a spacecraft by Taylor series, in 50-digit arithmetic. It shares nothing with the program.

The inquiry's numbers are Decimals or integers. It starts at 0, and each command lasts throughout.
"""
import decimal
import operator
from decimal import Decimal

decimal.getcontext().prec = 50
PI = Decimal("3.14159265358979323846264338327950288419716939937511")
ORDER = 24
ZERO = [Decimal(0)] * 3


def add(a, b, factor=1):
    return [p + factor * q for p, q in zip(a, b)]


def dot(a, b):
    return sum(map(operator.mul, a, b))


def cross(a, b):
    return [a[1] * b[2] - a[2] * b[1], a[2] * b[0] - a[0] * b[2], a[0] * b[1] - a[1] * b[0]]


def unit(a):
    return add(ZERO, a, 1 / Decimal(dot(a, a)).sqrt())


def leap(inertia, rate, wheels, wheel_torque, torques, seconds):
    """Solves I dw/dt = torque - dh/dt + (I w + h) x w, where `torques` is the torque's series."""
    a, b, c = inertia
    inverse = [add(ZERO, row, 1 / Decimal(dot(a, cross(b, c)))) for row in (cross(b, c), cross(c, a), cross(a, b))]
    rates, momenta = [rate], []
    for n in range(ORDER):
        momenta.append(add([dot(row, rates[n]) for row in inertia], [wheels, wheel_torque, ZERO][min(n, 2)]))
        h, w = list(zip(*momenta)), list(zip(*reversed(rates)))
        turning = [dot(h[i - 2], w[i - 1]) - dot(h[i - 1], w[i - 2]) for i in range(3)]
        net = add(add(torques[n], turning), wheel_torque, -1 if n == 0 else 0)
        rates.append([dot(row, net) / (n + 1) for row in inverse])
    end = ZERO
    for term in reversed(rates):
        end = add(term, end, seconds)
    return end


def true_rates(inquiry, fault, size, onset, times):
    """Yields the rates in deg/s at these times, for a spin of up to about 30 deg/s."""
    rate, now = add(ZERO, inquiry["initial_rate"], PI / 180), Decimal(0)
    seized = [each for each in inquiry["wheels"] if each["name"] == fault.get("seized_wheel")]
    stop = onset + abs(seized[0]["momentum"]) / size if seized else onset
    for time in times:
        while now < time:
            torques, wheels, wheel_torque = [ZERO] * ORDER, ZERO, ZERO
            for thruster in inquiry["thrusters"]:
                is_stuck = now >= onset and thruster["name"] == fault.get("stuck_thruster")
                throttle = size if is_stuck else sum(each["throttle"] for each in thruster["commands"])
                torques[0] = add(torques[0], thruster["torque"], throttle)
            if now >= onset and "leak" in fault:
                decay = Decimal(fault["leak"]["decay"])
                term = size * ((onset - now) / decay).exp()
                for n in range(ORDER):
                    torques[n] = add(torques[n], unit(fault["leak"]["axis"]), term)
                    term /= -decay * (n + 1)
            for wheel in inquiry["wheels"]:
                momentum = Decimal(wheel["momentum"])
                if now >= onset and wheel in seized:
                    friction = size.copy_sign(momentum) if now < stop else 0
                    momentum = friction * (stop - now)
                    wheel_torque = add(ZERO, unit(wheel["axis"]), -friction)
                wheels = add(wheels, unit(wheel["axis"]), momentum)

            until = min(each for each in (now + 1, time, onset, stop) if each > now)
            rate, now = leap(inquiry["inertia"], rate, wheels, wheel_torque, torques, until - now), until
        yield [float(each * 180 / PI) for each in rate]

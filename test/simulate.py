"""Makes a noisy, patchy record of a stuck thruster. It shares nothing with the program.

Run by itself, it prints example/rates.csv.
"""
import json
import math
import pathlib
import random

EXAMPLE = pathlib.Path(__file__).resolve().parent.parent / "example"
TICKS_PER_SECOND = 20


def add(a, b, factor=1.0):
    return [p + factor * q for p, q in zip(a, b)]


def dot(a, b):
    return sum(p * q for p, q in zip(a, b))


def cross(a, b):
    return [a[1] * b[2] - a[2] * b[1], a[2] * b[0] - a[0] * b[2], a[0] * b[1] - a[1] * b[0]]


def commanded(part, field, default, time):
    active = (each for each in part["commands"] if each["from"] <= time < each["to"])
    return next((each.get(field, default) for each in active), 0.0)


def true_rates(inquiry, stuck, throttle, onset, duration):
    """Yields the rates in deg/s at each tick, by Euler's equations."""
    a, b, c = inertia = inquiry["inertia"]
    inverse = [[v / dot(a, cross(b, c)) for v in row] for row in (cross(b, c), cross(c, a), cross(a, b))]
    wheels = [(wheel, [v / math.hypot(*wheel["axis"]) for v in wheel["axis"]]) for wheel in inquiry["wheels"]]
    rate, stored = [math.radians(v) for v in inquiry["initial_rate"]], [0.0] * 3
    for wheel, axis in wheels:
        stored = add(stored, axis, wheel["momentum"])
    dt = 1 / TICKS_PER_SECOND
    for tick in range(duration * TICKS_PER_SECOND + 1):
        yield [math.degrees(v) for v in rate]
        time = (tick + 0.5) * dt
        drive = [0.0] * 3
        for wheel, axis in wheels:
            drive = add(drive, axis, commanded(wheel, "torque", 0.0, time))
        torque = [-v for v in drive]
        for thruster in inquiry["thrusters"]:
            is_stuck = thruster["name"] == stuck and time > onset
            level = throttle if is_stuck else commanded(thruster, "throttle", 1.0, time)
            torque = add(torque, thruster["torque"], level)

        def acceleration(w, elapsed):
            momentum = add([dot(row, w) for row in inertia], add(stored, drive, elapsed))
            net = add(torque, cross(w, momentum), -1.0)
            return [dot(row, net) for row in inverse]

        k1 = acceleration(rate, 0.0)
        k2 = acceleration(add(rate, k1, dt / 2), dt / 2)
        k3 = acceleration(add(rate, k2, dt / 2), dt / 2)
        k4 = acceleration(add(rate, k3, dt), dt)
        rate = add(rate, add(add(k1, k4), add(k2, k3), 2.0), dt / 6)
        stored = add(stored, drive, dt)


def record(inquiry, rates, ticks_per_sample, blackout, seed=1):
    """Returns CSV that has no rows during the blackout, and loses a tenth of the other readings."""
    rng = random.Random(seed)
    rows = ["time,x,y,z"]
    for tick, rate in enumerate(rates):
        time = tick / TICKS_PER_SECOND
        if tick % ticks_per_sample == 0 and not blackout[0] < time < blackout[1]:
            noisy = [f"{rng.gauss(v, sigma):.4f}" for v, sigma in zip(rate, inquiry["noise"])]
            rows.append(",".join([f"{time:g}"] + ["" if rng.random() < 0.1 else v for v in noisy]))
    return "\n".join(rows) + "\n"


def example_inquiry():
    return json.loads((EXAMPLE / "inquiry.json").read_text())


def example_record():
    return (EXAMPLE / "rates.csv").read_text()


if __name__ == "__main__":
    inquiry = example_inquiry()
    rates = true_rates(inquiry, "B1", throttle=0.12, onset=131, duration=300)
    print(record(inquiry, rates, ticks_per_sample=20, blackout=(118, 150)), end="")

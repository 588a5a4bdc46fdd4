"""Writes the load that the program is tuned on, into the current folder.

That's rates.csv, a two-hour record in which thruster T3 sticks while the signal is lost; first.json,
with 2 million cases; and second.json, with fine ranges around the survivors of the first.
"""
import json
import pathlib
import random
import sys

sys.dont_write_bytecode = True
sys.path.append(str(pathlib.Path(__file__).resolve().parent.parent / "test"))
import simulate

DURATION, BLACKOUT = 7200, (3000, 3900)
STUCK, THROTTLE, ONSET = "T3", 0.02, 3400
TORQUES = [[1.5, 0.1, 0.2], [0.2, 1.4, -0.5], [-0.2, 0.2, 1.5], [0.9, -0.9, 0.8]]
AXES = [[1, 0, 0], [0, 1, 0], [0, 0, 1], [1, 1, 1]]


def commands(rng, shortest, longest, setting, until=DURATION):
    """Returns 25 commands, spread over the time."""
    period = until / 25
    starts = [round(period * i + rng.uniform(0, period - longest), 1) for i in range(25)]
    return [{"from": at, "to": round(at + rng.uniform(shortest, longest), 1), **setting()} for at in starts]


def spacecraft(rng):
    """The stuck thruster isn't commanded after the signal is lost, so a leak can pass for it."""
    def firings(name):
        until = BLACKOUT[0] if name == STUCK else DURATION
        return commands(rng, 0.3, 2, lambda: {"throttle": rng.choice([0.5, 1])}, until)

    torques = [[sign * v for v in torque] for torque in TORQUES for sign in (1, -1)]
    return {
        "inertia": [[2100, 35, -20], [35, 1850, 25], [-20, 25, 1500]],
        "start": 0,
        "initial_rate": [0.02, -0.06, 0.1],
        "noise": [0.01, 0.01, 0.01],
        "sigmas": 6,
        "thrusters": [
            {"name": f"T{i + 1}", "torque": torque, "commands": firings(f"T{i + 1}")}
            for i, torque in enumerate(torques)
        ],
        "wheels": [
            {"name": f"W{i + 1}", "axis": axis, "momentum": round(rng.uniform(8, 20), 1) * rng.choice([1, -1]),
             "commands": commands(rng, 10, 60, lambda: {"torque": round(rng.uniform(-0.04, 0.04), 3)})}
            for i, axis in enumerate(AXES)
        ],
    }


def record(rng, craft):
    rates = list(simulate.true_rates(craft, STUCK, THROTTLE, ONSET, DURATION))
    rows = ["time,x,y,z"]
    for i in range(1, DURATION * 8):
        time = round(i / 8 + rng.uniform(-0.003, 0.003), 4)
        if BLACKOUT[0] < time < BLACKOUT[1] or rng.random() < 0.05:
            continue
        tick, part = divmod(time * simulate.TICKS_PER_SECOND, 1)
        rate = [a + part * (b - a) for a, b in zip(rates[int(tick)], rates[int(tick) + 1])]
        cells = ["" if rng.random() < 0.05 else f"{rng.gauss(v, 0.01):.5f}" for v in rate]
        rows.append(",".join([str(time)] + cells))
    return "\n".join(rows) + "\n"


def theory(name, fault, size, onset):
    size, onset = (dict(zip(("from", "to", "step"), span)) for span in (size, onset))
    return {"name": name, "fault": fault, "size": size, "onset": onset}


def stuck(name, *ranges):
    return theory(f"{name} stuck", {"stuck_thruster": name}, *ranges)


def leak(index, *ranges):
    return theory(f"Leak beside T{2 * index + 1}", {"leak": {"axis": TORQUES[index], "decay": 1_000_000}}, *ranges)


def seized(name, *ranges):
    return theory(f"{name} seized", {"seized_wheel": name}, *ranges)


def write(seed=1):
    rng = random.Random(seed)
    craft = spacecraft(rng)
    onsets = (BLACKOUT[1] - 1200, BLACKOUT[1], 2)
    first = [stuck(each["name"], (0, 0.1, 0.0005), onsets) for each in craft["thrusters"]]
    first += [leak(index, (0, 0.15, 0.00075), onsets) for index in range(4)]
    first += [seized(each["name"], (0, 0.15, 0.00075), onsets) for each in craft["wheels"]]
    near = (ONSET - 15, ONSET + 15, 0.1)
    second = [stuck(STUCK, (0.0198, 0.0202, 0.000002), near), leak(1, (0.0297, 0.0303, 0.000003), near)]

    pathlib.Path("rates.csv").write_text(record(rng, craft))
    for name, theories in (("first", first), ("second", second)):
        pathlib.Path(f"{name}.json").write_text(json.dumps({**craft, "theories": theories}))


if __name__ == "__main__":
    write(*map(int, sys.argv[1:]))

#!/usr/bin/env python3
"""Checks that with an uncertainty, quiet hours before the first onset cost `fit` about what they cost
one `replay`. It compares processor time, which depends little on what else the machine is doing.
"""
import resource
import sys

sys.dont_write_bytecode = True
import program

RECORD = "time,x,y,z\n100,0,0,0\n150,0.311,0,0\n200,1.130,0,0\n"


def timed_run(command, inquiry, *options):
    """Returns the output, and the processor time that it took."""
    before = resource.getrusage(resource.RUSAGE_CHILDREN).ru_utime
    output = program.run(command, inquiry, RECORD, *options)
    return output, resource.getrusage(resource.RUSAGE_CHILDREN).ru_utime - before


def check(label, inquiry, hours, *options):
    """Returns the output, which the hours mustn't change, since the spacecraft is at rest."""
    early = {**inquiry, "start": -3600 * hours}
    for _ in range(3):  # One timing can be unlucky, but flying the hours again is slow every time.
        _, one_replay = timed_run("replay", early, "--theory", "no fault")
        expected, without = timed_run("fit", inquiry, *options)
        output, with_hours = timed_run("fit", early, *options)
        print(f"{label}: {without:.2f} s, or {with_hours:.2f} s with the hours, and a replay takes {one_replay:.2f} s")
        assert output == expected

        # "no fault" and the theory each fly the hours, and a fit between cases is replayed. The rest is slack.
        if with_hours < 2 * without + 6 * one_replay:
            return output
    raise AssertionError("the hours cost too much")


STUCK = {
    "inertia": [[420, 0, 0], [0, 360, 0], [0, 0, 250]], "start": 0, "initial_rate": [0, 0, 0],
    "noise": [0.01, 0.01, 0.01], "thrusters": [{"name": "A", "torque": [1, 0, 0]}],
    "uncertainty": {"inertia": [[8.4, 0, 0], [0, 7.2, 0], [0, 0, 5]]},
    "theories": [{"name": "A stuck", "fault": {"stuck_thruster": "A"},
                  "size": {"from": 0, "to": 1, "step": 0.0005}, "onset": {"from": 100, "to": 160, "step": 2}}],
}
report = check("62,031 cases", STUCK, 12, "--brief")
assert "\nA stuck   62,031        151          0     61,880\n" in report
assert report.endswith("""
A stuck
  onset (s)  throttle          cases
  124        0.1025 to 0.1035  3
  126        0.105 to 0.1125   16
  128        0.108 to 0.1225   30
  130        0.111 to 0.126    31
  132        0.1145 to 0.1295  31
  134        0.118 to 0.1335   32
  136        0.134 to 0.1375   8
""")

# Each way of trying cases gets a turn: a large grid, and a search that finds a fit or finds none.
FAULTS = [{"stuck_thruster": "A"}, {"leak": {"axis": [1, 0, 0], "decay": 3000}}, {"seized_wheel": "W"}]
UNCERTAINTIES = [{"thrust": {"A": 0.02}}, STUCK["uncertainty"], {"momentum": {"W": 0.2}}]
WAYS = [("survives,", 0, 0.002), ("survives between cases,", 0, 0.5), (None, 0.5, 0.25)]
for fault, uncertainty in zip(FAULTS, UNCERTAINTIES):
    for verdict, least, step in WAYS:
        theory = {**STUCK["theories"][0], "fault": fault, "size": {"from": least, "to": 1, "step": step}}
        wheel = {"name": "W", "axis": [1, 0, 0], "momentum": 30}
        inquiry = {**STUCK, "wheels": [wheel], "uncertainty": uncertainty, "theories": [theory]}
        check(f"{fault} by {step}", inquiry, 3)
        rows = check("its CSV", inquiry, 3, "--csv")
        assert verdict in rows if verdict else "survives" not in rows

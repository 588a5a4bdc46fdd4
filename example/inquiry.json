{
  "inertia": [[420, 6, -4], [6, 360, 3], [-4, 3, 250]],
  "start": 0,
  "initial_rate": [0.02, -0.06, 0.5],
  "noise": [0.01, 0.01, 0.01],
  "thrusters": [
    {"name": "A1", "torque": [1.6, 0, 0.2], "commands": [{"from": 20, "to": 22}]},
    {"name": "A2", "torque": [-1.6, 0, -0.2], "commands": [{"from": 60, "to": 62}]},
    {"name": "B1", "torque": [0, 1.5, 0.3], "commands": [{"from": 90, "to": 91, "throttle": 0.5}]}
  ],
  "wheels": [
    {"name": "pitch", "axis": [0, 1, 0.2], "momentum": 14,
     "commands": [{"from": 30, "to": 70, "torque": 0.02}]}
  ],
  "theories": [
    {"name": "Thruster A1 stuck", "fault": {"stuck_thruster": "A1"},
     "size": {"from": 0, "to": 0.5, "step": 0.01}, "onset": {"from": 100, "to": 160, "step": 1}},
    {"name": "Thruster B1 stuck", "fault": {"stuck_thruster": "B1"},
     "size": {"from": 0.05, "to": 0.25, "step": 0.001}, "onset": {"from": 100, "to": 160, "step": 0.5}},
    {"name": "Leak beside B1", "fault": {"leak": {"axis": [0, 1, 0.2], "decay": 3000}},
     "size": {"from": 0.1, "to": 0.3, "step": 0.002}, "onset": {"from": 100, "to": 160, "step": 0.5}},
    {"name": "Pitch wheel seized", "fault": {"seized_wheel": "pitch"},
     "size": {"from": 0.1, "to": 0.3, "step": 0.002}, "onset": {"from": 100, "to": 160, "step": 0.5}}
  ]
}

{"inertia": [[420, 6, -4], [6, 360, 3], [-4, 3, 250]], "start": 0, "initial_rate": [0.01036598264383599, 0.17625282601180273, -0.08689680905023454], "noise": [0.0016299899120967866, 0.0016299899120967866, 0.0016299899120967866], "thrusters": [{"name": "A1", "torque": [1.6, 0, 0.2], "commands": [{"from": 20, "to": 22}]}, {"name": "A2", "torque": [-1.6, 0, -0.2], "commands": [{"from": 60, "to": 62}]}, {"name": "B1", "torque": [0, 1.5, 0.3], "commands": [{"from": 90, "to": 91, "throttle": 0.5}]}], "wheels": [{"name": "pitch", "axis": [0, 1, 0.2], "momentum": 14, "commands": [{"from": 30, "to": 70, "torque": 0.02}]}], "theories": [{"name": "Thruster A1 stuck", "fault": {"stuck_thruster": "A1"}, "size": {"from": 0, "to": 1, "step": 0.02}, "onset": {"from": 100, "to": 160, "step": 1}}, {"name": "Thruster B1 stuck", "fault": {"stuck_thruster": "B1"}, "size": {"from": 0, "to": 1, "step": 0.02}, "onset": {"from": 100, "to": 160, "step": 1}}, {"name": "Leak beside B1", "fault": {"leak": {"axis": [0, 1, 0.2], "decay": 3000}}, "size": {"from": 0, "to": 1, "step": 0.02}, "onset": {"from": 100, "to": 160, "step": 1}}, {"name": "Pitch wheel seized", "fault": {"seized_wheel": "pitch"}, "size": {"from": 0, "to": 1, "step": 0.02}, "onset": {"from": 100, "to": 160, "step": 1}}], "step": 0.1}
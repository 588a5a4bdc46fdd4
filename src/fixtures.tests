// A small inquiry that has one of everything, for the other modules' tests.

pub const inquiry_text = """
  \{
    "inertia": [[120, 3, -2], [3, 100, 1.5], [-2, 1.5, 80]],
    "start": 0,
    "initial_rate": [0.5, -0.3, 2],
    "noise": [0.01, 0.01, 0.02],
    "thrusters": [
      \{"name": "A", "torque": [0.5, 0, 0.1], "commands": [\{"from": 2, "to": 3.25}]},
      \{"name": "B", "torque": [0, -0.6, 0], "commands": [
        \{"from": 12, "to": 14, "throttle": 0.5}, \{"from": 4.05, "to": 5}
      ]}
    ],
    "wheels": [
      \{"name": "X", "axis": [2, 0, 0], "momentum": 1.5, "commands": [
        \{"from": 1, "to": 9.33, "torque": 0.05}
      ]},
      \{"name": "S", "axis": [1, 1, 1], "momentum": -2}
    ],
    "theories": [
      \{"name": "stuck", "fault": \{"stuck_thruster": "B"},
        "size": \{"from": 0, "to": 1, "step": 0.25}, "onset": \{"from": 4, "to": 8, "step": 1}},
      \{"name": "leak", "fault": \{"leak": \{"axis": [0, -1, 0], "decay": 30}},
        "size": \{"from": -0.3, "to": 0.6, "step": 0.3}, "onset": \{"from": 5, "to": 7, "step": 0.75}},
      \{"name": "seized", "fault": \{"seized_wheel": "X"},
        "size": \{"from": 0.5, "to": 0.5}, "onset": \{"from": 6, "to": 6}}
    ]
  }
  """

// Returns the inquiry with one piece of its text replaced.
pub fn edited(before: Str, after: Str) -> Text {
  if inquiry_text.count(before) != 1 { panic("the piece should appear once") }
  inquiry_text.replace(before, after)
}

// Returns the inquiry with an uncertainty that has these fields.
pub fn with_uncertainty(fields: Str, text: Str = inquiry_text) -> Text {
  text.replace(`"theories"`, "\"uncertainty\": \{{fields}}, \"theories\"")
}

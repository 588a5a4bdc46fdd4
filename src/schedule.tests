import ./fixtures { edited, inquiry_text }

test "time is cut at every command" {
  cut = spans(inquiry.read(inquiry_text), none)
  expect cut.map(span => span.from) == [0, 1, 2, 3.25, 4.05, 5, 9.33, 12, 14]
  expect cut.map(span => span.to) == [1, 2, 3.25, 4.05, 5, 9.33, 12, 14, seconds.end_of_time]
  expect cut.map(span => span.torque.y) == [0.0, 0.0, 0.0, 0.0, -0.6, 0.0, 0.0, -0.3, 0.0]
}

test "a suspect thruster's commands are kept apart" {
  cut = spans(inquiry.read(inquiry_text), :stuck_thruster("B"))
  expect cut.map(span => span.level) == [0.0, 0.0, 0.0, 0.0, 1.0, 0.0, 0.0, 0.5, 0.0]
  expect cut.all(span => span.torque.y == 0.0) and cut[2].torque == Vector(0.5, 0.0, 0.1)
}

test "a wheel's momentum builds up over its commands" {
  cut = spans(inquiry.read(inquiry_text), :seized_wheel("X"))
  expect cut[3].level_at(4).is_near(1.5 + 3.0 * 0.05, 1e-12)
  expect cut[8].level_at(99).is_near(1.5 + 8.33 * 0.05, 1e-12)
  expect cut[8].wheels.x.is_near(-2.0 / 3.0.sqrt(), 1e-12)
}

test "only the part of a command that's after the start counts" {
  cut = spans(inquiry.read(edited(`"start": 0`, `"start": 4.5`)), :seized_wheel("X"))
  expect cut.map(span => span.from) == [4.5, 5, 9.33, 12, 14]
  expect cut[0].torque == Vector(0.0, -0.6, 0.0) and cut[0].level == 1.5 and cut[0].slope == 0.05
}

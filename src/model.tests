import ./fixtures { edited, inquiry_text }
import ./inquiry { Leak }

fn model_of(fault: Fault?) -> Model { Model(inquiry.read(inquiry_text), fault) }

test "steps stay on the grid, and also end at commands" {
  model = Model(inquiry.read(edited(`"noise"`, `"step": 1.5, "noise"`)), none)
  var step = model.first_step, ends = List<Seconds>()
  while step.to <= 6 {
    ends.push(step.to)
    step = model.step_after(step)
  }

  expect ends == [1, 1.5, 2, 3, 3.25, 4.05, 4.5, 5, 6]
}

test "a wheel seizes with the momentum that its commands had given it" {
  case = model_of(:seized_wheel("X")).case(0.25, 6)
  expect case.level.is_near(1.75, 1e-12) and case.slope.is_near(-0.25, 1e-12) and case.ends == 13
  expect model_of(:seized_wheel("S")).case(4, 6)
    == Case { size: 4, onset: 6, level: -2.0, slope: 4.0, ends: 6.5 }
}

test "a wheel with no friction coasts, and one with a great deal stops at once" {
  model = model_of(:seized_wheel("S"))
  expect model.case(0, 6) == Case { size: 0, onset: 6, level: -2.0, slope: 0.0, ends: end_of_time }
  expect model.case(1_000_000_000, 6).ends == 6.000001
  expect seizure(6, 0.0, each(0, 1)).slope == 0.0
  expect seizure(1, 10.0, 3000)
    == Case { size: 3000, onset: 1, level: 10.0, slope: -3000.0, ends: 1.003333 }
}

test "a theory that makes no sense is refused" {
  expect model_of(:stuck_thruster("X")) fails BadTheory { problem: "no thruster is named X" }
  expect model_of(:seized_wheel("A")) fails BadTheory { problem: "no wheel is named A" }
  expect model_of(:leak(Leak { axis: [1.0, 0.0, 0.0], decay: 0.999 })) fails BadTheory { .. }
  expect model_of(:stuck_thruster("A")).check(each(-0.1, 1.1), 0) fails BadTheory { .. }
  expect model_of(:seized_wheel("X")).check(-0.1, 0) fails BadTheory { .. }
  expect model_of(:seized_wheel("X")).check(1, -0.1) fails BadTheory { .. }
  model_of(:leak(Leak { axis: [1.0, 0.0, 0.0], decay: 1 })).check(-5, 0)
}

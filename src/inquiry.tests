import ./fixtures { edited, inquiry_text }

fn refusal(before: Str, after: Str) -> Text {
  _ = read(edited(before, after)) catch e { return "{e}" }
  "accepted"
}

test "what's left out has a default" {
  inquiry = read(inquiry_text)
  expect inquiry.step == 0.1
  expect inquiry.sigmas == 5.0
  expect inquiry.thrusters[0].commands[0].throttle == 1.0
}

test "the tolerance is that many sigmas, and a hair" {
  hair = read(inquiry_text).tolerance().minus(Vector(0.05, 0.05, 0.1))
  expect 0.0 < hair.smallest() and hair.largest() < 2e-12
}

test "a range includes its end just once, whether or not a step lands on it" {
  theories = read(inquiry_text).theories
  expect theories[1].size.values() == [-0.3, 0, 0.3, 0.6]
  expect theories[1].onset.values() == [5, 5.75, 6.5, 7]
  expect theories[2].size.values() == [0.5] and theories[2].onset.values() == [6]
}

test "a step may pass the end by as much as it can" {
  expect Sizes { from: 0, to: 1, step: 5 }.values() == [0, 1]
  expect Sizes { from: 999_999_999, to: 1_000_000_000, step: 1_000_000_000 }.values()
    == [999_999_999, 1_000_000_000]
  expect Onsets { from: -999_999_999_999, to: 1_000_000_000_000, step: 1_000_000_000_000 }.values()
    == [-999_999_999_999, 1, 1_000_000_000_000]
}

test "an impossible inertia is refused" {
  expected = `"inertia": can't be a real body's inertia`
  expect refusal("[3, 100", "[4, 100") == expected
  expect refusal("80]", "-80]") == expected
  expect refusal("120", "1200") == expected
}

// Its diagonal is the fixture's, but its principal moments are about 19, 80 and 201.
test "an inertia whose mistake is in a product of inertia is refused" {
  expect refusal("3, -2], [3,", "90, -2], [90,") == `"inertia": can't be a real body's inertia`
}

// Whether a body with these principal moments is accepted, in axes that are mirrored across
// `normal`.
fn is_accepted(moments: Vector, normal: Vector) -> Bool {
  outer = Matrix {
    x: normal.scaled(normal.x),
    y: normal.scaled(normal.y),
    z: normal.scaled(normal.z),
  }

  mirror = Matrix.identity().plus_scaled(outer, -2.0 / normal.dot(normal))
  Matrix { x, y, z } = mirror.after(Matrix.diagonal(moments.x, moments.y, moments.z)).after(mirror)
  Inertia.of([[x.x, x.y, x.z], [x.y, y.y, y.z], [x.z, y.z, z.z]]) is not none
}

test "an inertia is accepted by its body's shape, whatever the axes or the scale" (
  others: [u8; 2],
  tilt: [i8; 3],
  power: i8,
) {
  (a, b) = (1.0 + F64(others[0]), 1.0 + F64(others[1]))
  normal = Vector(F64(tilt[0]) + 0.5, F64(tilt[1]), F64(tilt[2]))
  for share in [1.0, 1.009, 1.01, 1.011, 1.5, 10.0] {
    moments = Vector(a, (a + b) * share, b).scaled(10.0.powi(power / 10))
    expect is_accepted(moments, normal) == (share <= 1.01)
  }

  expect is_accepted(Vector(a, max(a, b), b), normal)
}

test "commands to one part may touch but not overlap" {
  expect refusal(`"to": 5}`, `"to": 12}`) == "accepted"
  expect refusal(`"to": 5}`, `"to": 12.1}`) == `"thrusters[1]": has commands that overlap`
  expect refusal(`"to": 5}`, `"to": 4}`) == `"thrusters[1].commands[1]": must end after it begins`
}

test "a mistake in an inquiry is refused with its place" {
  expect refusal("0.02]", "0]") == `"noise[2]": must be above 0`
  expect refusal("[2, 0, 0]", "[0, 0, 0]") == `"wheels[0].axis": must have a direction`
  expect refusal(`, "step": 0.25`, "") == `"theories[0].size": needs a step above 0`
  expect refusal("0.25", "0") == `"theories[0].size": needs a step above 0`
  expect refusal(`"to": 8`, `"to": 3`) == `"theories[0].onset": must not end before it begins`
  expect refusal(`"name": "leak"`, `"name": "stuck"`).contains("two theories have the same name")
  expect refusal(`"name": "leak"`, `"name": "a\nb"`).starts_with(`"theories[1].name": must be one`)
  expect refusal(`"throttle": 0.5`, `"throttle": 2`).ends_with(`throttle": must be from 0 to 1`)
  expect refusal(`"start": 0,`, "").starts_with(`"start"`)
  expect refusal(`"decay"`, `"decoy"`).contains("decoy")
  expect refusal("-2}", "1e999}").starts_with(`"wheels[1].momentum"`)
}

fn glitch_refusal(value: Str) -> Text { refusal(`"theories"`, "\"glitch\": {value}, \"theories\"") }

test "a glitch needs a jump and a time, both above 0, and nothing else" {
  expect read(inquiry_text).glitch is none
  expect glitch_refusal(`{"jump": 1e-12, "within": 0.000001}`) == "accepted"
  expect glitch_refusal(`{"jump": 0.5}`) == `"glitch.within": is needed`
  expect glitch_refusal(`{"within": 3}`) == `"glitch.jump": is needed`
  expect glitch_refusal(`{"jump": 0, "within": 3}`) == `"glitch.jump": must be above 0`
  expect glitch_refusal(`{"jump": -1, "within": 3}`) == `"glitch.jump": must be above 0`
  expect glitch_refusal(`{"jump": 1e999, "within": 3}`) == `"glitch.jump": is out of range`
  expect glitch_refusal(`{"jump": 1, "within": 0}`) == `"glitch.within": must be more than 0`
  expect glitch_refusal(`{"jump": 1, "within": 1.0000001}`)
    == `"glitch.within": must have at most 6 digits after the point`
  expect glitch_refusal(`{"jump": 1, "within": 3, "axis": "x"}`).starts_with(`"glitch": line 18`)
  expect glitch_refusal("[0.5, 3]") == `"glitch": must be an object`
}

test "a null glitch is refused, though a null decay or step means that there's none" {
  expect glitch_refusal("null") == `"glitch": is null`
  expect refusal(`"decay": 30`, `"decay": null`) == "accepted"
  expect refusal(`"to": 6}`, `"to": 6, "step": null}`) == "accepted"
}

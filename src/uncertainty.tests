import ./fixtures { inquiry_text, with_uncertainty }

fn variants_for(fields: Str) -> List<Variant> { variants(inquiry.read(with_uncertainty(fields))) }

fn refusal(fields: Str, text: Str = inquiry_text) -> Text {
  _ = inquiry.read(with_uncertainty(fields, text)) catch e { return "{e}" }
  "accepted"
}

test "only a number above 0 is an uncertain value" {
  expect variants(inquiry.read(inquiry_text)).is_empty() and variants_for("").is_empty()
  expect variants_for(`"initial_rate": [0, -0.0, 0], "thrust": {"A": 0}`).is_empty()
  expect variants_for(`"initial_rate": [1, 0, 1e-300], "momentum": {"S": 1, "X": 0}`).size == 6
}

// The variants are the fixture with this piece of its text raised, and lowered.
fn expect_variants(fields: Str, piece: Str, raised: Str, lowered: Str) {
  found = variants_for(fields).map(each => Inquiry { ..each.inquiry, inertia: each.inertia })
  expect found == [raised, lowered][..].map(moved => {
    Inquiry { ..inquiry.read(fixtures.edited(piece, moved)), theories: [] }
  })
}

test "a variant moves one value alone" {
  expect_variants(`"inertia": [[0, 0, 0], [0, 0, 0], [0, 0, 4]]`, "80]", "84]", "76]")
  expect_variants(`"initial_rate": [0, 0, 0.5]`, "-0.3, 2]", "-0.3, 2.5]", "-0.3, 1.5]")
  expect_variants(`"thrust": {"A": 1}`, "[0.5, 0, 0.1]", "[1, 0, 0.2]", "[0, 0, 0]")
  expect_variants(`"momentum": {"S": 3}`, "-2}", "1}", "-5}")
}

test "a mirrored pair is one value, and moves together" {
  fields = `"inertia": [[0, 2, 0], [2, 0, 0], [0, 0, 0]]`
  expect_variants(fields, "3, -2], [3,", "5, -2], [5,", "1, -2], [1,")
}

test "a number that makes no sense is refused with its place" {
  expect refusal(`"inertia": [[0, 0, 0], [0, -1, 0], [0, 0, 0]]`)
    == `"uncertainty.inertia[1][1]": can't be negative`
  expect refusal(`"initial_rate": [0, 0, -1]`) == `"uncertainty.initial_rate[2]": can't be negative`
  expect refusal(`"momentum": {"X": -1}`) == `"uncertainty.momentum.X": can't be negative`
  expect refusal(`"thrust": {"A": -0.1}`) == `"uncertainty.thrust.A": can't be negative`
  expect refusal(`"thrust": {"A": 1.01}`) == `"uncertainty.thrust.A": must be from 0 to 1`
  expect refusal(`"initial_rate": [0, 0]`).starts_with(`"uncertainty.initial_rate`)
  expect refusal(`"thrust": {"A": 0.1, "A": 0.2}`).starts_with(`"uncertainty.thrust`)
}

test "an asymmetric table is refused with its place" {
  (rows, place) = each(
    ("[0, 1, 0], [0, 0, 0], [0, 0, 0]", "[0][1]"),
    ("[0, 0, 0], [0, 0, 0], [-1, 0, 0]", "[0][2]"),
    ("[0, 0, 0], [0, 0, 1], [0, 2, 0]", "[1][2]"),
  )
  expect refusal("\"inertia\": [{rows}]")
    .starts_with("\"uncertainty.inertia{place}\": must be the same")
}

test "an unknown field or name is refused, even with nothing uncertain" {
  expect refusal(`"noise": [1, 1, 1]`).starts_with(`"uncertainty": line 18: the name at`)
  expect refusal(`"thrust": {"X": 0}`) == `"uncertainty.thrust.X": no thruster has that name`
  expect refusal(`"momentum": {"A": 1}`) == `"uncertainty.momentum.A": no wheel has that name`
}

const not_definite = "gives a variant whose inertia isn't positive definite"

fn with_inertia(rows: Str) -> Text {
  fixtures.edited("[120, 3, -2], [3, 100, 1.5], [-2, 1.5, 80]", rows)
}

// With a product of -2, it's the lowered variant that fails, and with one of 3 the raised.
test "a variant's inertia has to be positive definite" {
  expect refusal(`"inertia": [[0, 0, 0], [0, 0, 0], [0, 0, 80]]`)
    == "\"uncertainty.inertia[2][2]\": {not_definite}"
  expect refusal(`"inertia": [[0, 0, 97], [0, 0, 0], [97, 0, 0]]`)
    == "\"uncertainty.inertia[0][2]\": {not_definite}"
  expect refusal(`"inertia": [[0, 108, 0], [108, 0, 0], [0, 0, 0]]`)
    == "\"uncertainty.inertia[0][1]\": {not_definite}"
}

test "rounding never lets a variant with a singular inertia through" {
  for tenths in 3..100 {
    (moment, spread) = (F64(tenths) / 10.0, F64(tenths - 1) / 10.0)
    body = with_inertia("[{moment}, 0.1, 0], [0.1, {moment}, 0], [0, 0, {moment}]")
    expect refusal("\"inertia\": [[0, {spread}, 0], [{spread}, 0, 0], [0, 0, 0]]", body)
      .ends_with(not_definite)
  }
}

test "a flat body can be uncertain" {
  plate = with_inertia("[300, 0, 0], [0, 200, 0], [0, 0, 100]")
  expect refusal(`"inertia": [[60, 0, 0], [0, 40, 0], [0, 0, 99.999]]`, plate) == "accepted"
}

// How numbers are written in reports.
import ./inquiry { Amount }
import ./vector { Vector }

pub fn size(amount: Amount) -> Text { amount.text().without_trailing_zeros() }

// A number that has this many places, without its trailing zeros.
pub spec fn decimal_text(units: Int, places: Int) -> [u8] {
  one = 10.power(max(places, 0))
  (if units < 0 { "-".bytes } else { [] })
    + signed_decimal(units.abs() / one)
    + fraction_text(units.abs() % one, places)
}

spec fn fraction_text(fraction: Int, places: Int) -> [u8] {
  if fraction <= 0 { return [] }
  if fraction % 10 == 0 { return fraction_text(fraction / 10, places - 1) }
  ".".bytes + zero_padded(fraction, places)
}

// Adds a size or a time, without trailing zeros.
pub inline fn add_decimal<D: Decimal>(edit text: Text, number: D) {
  claim text == old text + decimal_text(number.units, D.places)

  if number.units < 0 { text.push('-') }
  one = 10.pow(D.places)
  text.add_int(number.units.abs() / one)
  var fraction = number.units.abs() % one, places = D.places
  if fraction == 0 { return }

  while fraction % 10 == 0 {
    invariant fraction > 0
      and fraction_text(fraction, places) == fraction_text(number.units.abs() % one, D.places)

    (fraction, places) = (fraction / 10, places - 1)
  }

  text.push('.')
  text.add_padded(fraction, places)
}

// Writes a number in full, with the fewest digits that read back as it.
pub fn exact(value: F64) -> Text {
  var text = ""
  text.add_f64(value)
  text
}

// Writes a rate in degrees a second, to a thousandth of its tolerance or better.
pub fn rate(value: F64, tolerance: F64) -> Text { fixed(value, places_for(tolerance)) }

// An allowance is for all three axes, so it's written as the finest of them is.
pub fn allowance(value: F64, tolerance: Vector) -> Text { rate(value, tolerance.smallest()) }

fn places_for(tolerance: F64) -> Int { (3.0 - tolerance.log10()).ceil().to_int_clamped(0, 20) }

fn fixed(value: F64, places: Int) -> Text {
  text = value.to_fixed(places)
  if text.trim_chars(minus_zero).is_empty() { text.trim_prefix("-") } else { text }
}

// Writes many rates that have the same tolerance, as `rate` does. `scale` is 10 to the `places`.
pub type Precision { places: Int, scale: F64 }

pub fn Precision.new(tolerance: F64) -> Precision {
  places = places_for(tolerance)
  Precision { places, scale: F64.from_decimal(1, places) }
}

pub fn precisions(tolerance: Vector) -> [Precision; 3] {
  [Precision(tolerance.x), Precision(tolerance.y), Precision(tolerance.z)]
}

// Returns the rate in units of its last place, or none if that's too large, or too near a tie, to
// find by one multiplication.
inline fn Precision.units(self, value: F64) -> F64? {
  scaled = value * @scale
  nearest = scaled.round_half_even()
  if not ((scaled - nearest).abs() < 0.5 - 2.0 * F64.epsilon() * scaled.abs()) { return none }
  nearest
}

// True means that all the rates from `low` to `high` are written alike. False means nothing.
pub fn Precision.are_alike(self, low: F64, high: F64) -> Bool {
  // Each of them is less than half of the last place from the same number.
  claim every rate: F64 {
    if result and -1e9 <= low <= rate <= high <= 1e9 and 1.0 <= @scale <= 1e20 {
      (rate * @scale - (low * @scale).round_half_even()).abs() < 0.5
    }
  }

  units = @units(low) else return false
  if @units(high) != units { return false }
  prove every rate: F64 {
    if -1e9 <= low <= rate <= high <= 1e9 and 1.0 <= @scale <= 1e20 {
      (rate * @scale - units).abs() < 0.5
    }
  } by {
    prove low * @scale <= rate * @scale <= high * @scale
    prove (low * @scale - units).abs() < 0.5 and (high * @scale - units).abs() < 0.5
    prove units.abs() <= 1e30
    prove low * @scale - units <= rate * @scale - units <= high * @scale - units
  }

  true
}

pub fn Precision.add_rate(self, edit text: Text, value: F64) {
  units = @units(value)?.to_int() else return text.add(fixed(value, @places))
  if units < 0 { text.push('-') }
  text.add_padded(units.abs(), @places + 1)
  if @places > 0 { text.insert(text.size - @places, ".") }
}

const minus_zero = ascii_set("-0.")

expect size(0.250) == "0.25" and size(10) == "10"
expect rate(-1.23456789, 0.05) == "-1.23457" and rate(-1e-9, 0.05) == "0.00000"

test "a decimal is added as the library writes it" (units: i32, zeros: u8) {
  amount = Amount.units(Int(units) * 10.pow(zeros % 9))
  var text = ""
  add_decimal(edit text, amount)
  expect text == size(amount)
}

test "a rate is added as it's written, even at a tie" (any_rate: F64, eighths: i16, power: i8) {
  tolerance = 10.0.powi(power / 5)
  for value in [any_rate, F64(eighths) / 8.0, F64(eighths) * tolerance * 0.0005] {
    var text = ""
    Precision(tolerance).add_rate(edit text, value)
    expect text == rate(value, tolerance)
  }
}

expect Precision(0.05).are_alike(0.123451, 0.123454)
  and not Precision(0.05).are_alike(0.123454, 0.123456)

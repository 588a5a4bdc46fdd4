// How numbers are written in reports.
import ./inquiry { Amount }

pub fn size(amount: Amount) -> Text { amount.text().without_trailing_zeros() }

// Adds a size or a time, without trailing zeros.
pub inline fn add_decimal<D: Decimal>(edit text: Text, number: D) {
  if number.units < 0 { text.push('-') }
  one = 10.pow(D.places)
  text.add_int(number.units.abs() / one)
  var fraction = number.units.abs() % one, places = D.places
  if fraction == 0 { return }

  while fraction % 10 == 0 { (fraction, places) = (fraction / 10, places - 1) }
  text.push('.')
  text.add_padded(fraction, places)
}

// Writes a rate in degrees a second, to a thousandth of its tolerance or better.
pub fn rate(value: F64, tolerance: F64) -> Text {
  text = value.to_fixed((3.0 - tolerance.log10()).ceil().to_int_clamped(0, 20))
  if text.trim_chars(minus_zero).is_empty() { text.trim_prefix("-") } else { text }
}

const minus_zero = ascii_set("-0.")

expect size(0.250) == "0.25" and size(10) == "10"
expect rate(-1.23456789, 0.05) == "-1.23457" and rate(-1e-9, 0.05) == "0.00000"

test "a decimal is added as the library writes it" (units: i32, zeros: u8) {
  amount = Amount.units(Int(units) * 10.pow(zeros % 9))
  var text = ""
  add_decimal(edit text, amount)
  expect text == size(amount)
}

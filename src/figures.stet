// How numbers are written in reports.
import ./inquiry { Amount }

pub fn size(amount: Amount) -> Text { amount.text().without_trailing_zeros() }

// Writes a rate in degrees a second, to a thousandth of its tolerance or better.
pub fn rate(value: F64, tolerance: F64) -> Text {
  text = value.to_fixed((3.0 - tolerance.log10()).ceil().to_int_clamped(0, 20))
  if text.trim_chars(minus_zero).is_empty() { text.trim_prefix("-") } else { text }
}

const minus_zero = ascii_set("-0.")

expect size(0.250) == "0.25" and size(10) == "10"
expect rate(-1.23456789, 0.05) == "-1.23457" and rate(-1e-9, 0.05) == "0.00000"

// Reads the usual kind of record several times faster than a general CSV reader can. That's one
// with no quotes, whose numbers are short and have no exponents or spaces. It refuses nothing: for
// any other record it returns none, and the general reader has the last word.
import ./record { Sample }
import ./seconds { Time }

// Up to this many digits are exact in an F64, so one division rounds a number correctly.
const max_digits = 15
const powers_of_ten: List<Int> = List.filled_by(max_digits + 1, n => 10.pow(n))

const end_of_cell = ascii_set(",\r\n\"")

type Column = time | x | y | z | other

// `digits` over 10 to the `places`.
data Number { is_negative: Bool, digits: Int, places: Int }

// Rows with no reading are left out, and the rest stay in the file's order.
pub fn read(text: Str, start: Time) -> List<Sample>? {
  (header, rest) = text.cut('\n')
  columns = try read_header(header.trim_suffix("\r"))
  rows = (try rest).bytes
  var samples = List<Sample>(), at: Size = 0, line: Size = 1
  samples.reserve_exact(rows.count(byte => byte == '\n') + 1)
  while at < rows.size {
    line += 1
    if skip_line_end(rows, edit at) { continue }

    var time: Number? = none, x: F64? = none, y: F64? = none, z: F64? = none
    for i, column in columns {
      if i > 0 {
        if rows.get(at) != ',' { return none }
        at += 1
      }

      match column {
        :time => time = read_number(rows, edit at)
        :x => x = read_rate(rows, edit at)
        :y => y = read_rate(rows, edit at)
        :z => z = read_rate(rows, edit at)
        :other => at += rows[at..].find_in(end_of_cell) else rows.size - at
      }
    }

    if at < rows.size and not skip_line_end(rows, edit at) { return none }
    if x is none and y is none and z is none { continue }

    sample = Sample(line, try to_time(try time), x, y, z)
    if sample.time < start { return none }
    samples.push(sample)
  }

  samples
}

fn read_header(header: Str) -> List<Column>? {
  if header.has('"') or header.has('\r') or not header.is_ascii() { return none }

  names = header.split(',').map(name => name.trim().lower_ascii())
  if Set.of(names).size < names.size { return none }
  if not ["time", "x", "y", "z"].all(name => names.has(name)) { return none }
  names.map(name => Column.from_name(name) else :other)
}

inline fn skip_line_end(rows: [u8], edit at: Size) -> Bool {
  size = if rows[at] == '\n' { 1 } else if rows[at..].starts_with("\r\n") { 2 } else { 0 }
  at += size
  size > 0
}

inline fn read_rate(rows: [u8], edit at: Size) -> F64? {
  if rows[at..].starts_with("NaN") or rows[at..].starts_with("nan") {
    at += 3
    return none
  }

  Number { is_negative, digits, places } = try read_number(rows, edit at)
  size = F64(digits) / F64(powers_of_ten[places])
  if is_negative { -size } else { size }
}

// If this returns none it takes nothing, so anything but an empty cell then fails to end.
inline fn read_number(rows: [u8], edit at: Size) -> Number? {
  is_negative = rows.get(at) == '-'
  var end = at + Int(is_negative), digits = 0
  whole = read_digits(rows, edit end, edit digits, max_digits)
  var places = 0
  if rows.get(end) == '.' {
    end += 1
    places = read_digits(rows, edit end, edit digits, max_digits - whole)
    if places == 0 { return none }
  }

  if whole == 0 { return none }
  at = end
  Number { is_negative, digits, places }
}

// Returns how many digits it took.
inline fn read_digits(rows: [u8], edit at: Int, edit number: Int, most: Int) -> Int {
  var count = 0
  while count < most and rows.get(at) is some(byte) and byte.is_digit() {
    number = number * 10 + Int(byte - '0')
    (at, count) = (at + 1, count + 1)
  }

  count
}

// A time with more places would need rounding.
inline fn to_time(number: Number) -> Time? {
  units = try number.digits.checked_mul(try powers_of_ten.get(6 - number.places))
  Time.of(seconds.Seconds.units(if number.is_negative { -units } else { units }))
}

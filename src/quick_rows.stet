// Reads the usual kind of record a line at a time, several times faster than a general CSV reader
// can. That's one in ASCII with no quotes, whose numbers are short and have no exponents or spaces.
// It refuses nothing: any other record is only `Unusual`, and the general reader has the last word.
import ./record { Sample }
import ./seconds { Time }

// Up to this many digits are exact in an F64, so one division rounds a number correctly.
const max_digits = 15
const powers_of_ten: List<Int> = List.filled_by(max_digits + 1, n => 10.pow(n))

const ordinary = ascii_set_where(byte => byte is ' '..='~' and byte != ',' and byte != '"')

type Column = time | x | y | z | other

// `digits` over 10 to the `places`.
data Number { is_negative: Bool, digits: Int, places: Int }

pub type Unusual {}

// `samples` are in the file's order.
pub type QuickRows {
  start: Time,
  columns: List<Column> = [],
  line: Size = 0,
  pub samples: List<Sample> = [],
}

pub fn QuickRows.new(start: Time) -> QuickRows { QuickRows { start } }

pub fn QuickRows.has_header(self) -> Bool { @line > 0 }

// The line has no line ending.
pub fn QuickRows.add(edit self, line: [u8]) {
  @line += 1
  if @line == 1 {
    @columns = read_header(line) else fail Unusual {}
    return
  }

  if line.is_empty() { return }

  var at: Size = 0, time: Number? = none, x: F64? = none, y: F64? = none, z: F64? = none
  for i, column in @columns {
    if i > 0 {
      if line.get(at) != ',' { fail Unusual {} }
      at += 1
    }

    match column {
      :time => time = read_number(line, edit at)
      :x => x = read_rate(line, edit at)
      :y => y = read_rate(line, edit at)
      :z => z = read_rate(line, edit at)
      :other => at = line.skip(at, ordinary)
    }
  }

  if at < line.size { fail Unusual {} }
  if x is none and y is none and z is none { return }

  exact = to_time(time else fail Unusual {}) else fail Unusual {}
  if exact < @start { fail Unusual {} }
  @samples.push(Sample(@line, exact, x, y, z))
}

fn read_header(line: [u8]) -> List<Column>? {
  if not line.all(byte => byte == ',' or ordinary.has(byte)) { return none }

  names = (try line.utf8()).split(',').map(name => name.trim().lower_ascii())
  if Set.of(names).size < names.size { return none }
  if not ["time", "x", "y", "z"].all(name => names.has(name)) { return none }
  names.map(name => Column.from_name(name) else :other)
}

inline fn read_rate(line: [u8], edit at: Size) -> F64? {
  if line[at..].starts_with("NaN") or line[at..].starts_with("nan") {
    at += 3
    return none
  }

  Number { is_negative, digits, places } = try read_number(line, edit at)
  size = F64(digits) / F64(powers_of_ten[places])
  if is_negative { -size } else { size }
}

// If this returns none it takes nothing, so anything but an empty cell then fails to end.
inline fn read_number(line: [u8], edit at: Size) -> Number? {
  is_negative = line.get(at) == '-'
  var end = at + Int(is_negative), digits = 0
  whole = read_digits(line, edit end, edit digits, max_digits)
  var places = 0
  if line.get(end) == '.' {
    end += 1
    places = read_digits(line, edit end, edit digits, max_digits - whole)
    if places == 0 { return none }
  }

  if whole == 0 { return none }
  at = end
  Number { is_negative, digits, places }
}

// Returns how many digits it took.
inline fn read_digits(line: [u8], edit at: Int, edit number: Int, most: Int) -> Int {
  var count = 0
  while count < most and line.get(at) is some(byte) and byte.is_digit() {
    number = number * 10 + Int(byte - '0')
    (at, count) = (at + 1, count + 1)
  }

  count
}

// A time with more places would need rounding.
inline fn to_time(number: Number) -> Time? {
  units = try number.digits.checked_mul(try powers_of_ten.get(6 - number.places))
  Time.of(seconds.Seconds.units(if number.is_negative { -units } else { units }))
}

// Reads the usual kind of record a line at a time, several times faster than a general CSV reader
// can. That's one in ASCII with no quotes, whose numbers are short and have no exponents or spaces.
// It refuses nothing: any other record is only `Unusual`, and the general reader has the last word.
import ./record { Sample }
import ./seconds { Time }

// Up to this many digits are exact in an F64, so one division rounds a number correctly.
const max_digits = 15
const powers_of_ten: List<Int> = List.filled_by(max_digits + 1, n => 10.pow(n))

const ordinary = ascii_set_where(byte => byte is ' '..='~' and byte != ',' and byte != '"')

type Column = time | x | y | z | other

// `digits` over 10 to the `places`.
data Number { is_negative: Bool, digits: Int, places: Int }

pub type Unusual {}

// `samples` are in the file's order.
pub type QuickRows {
  start: Time,
  columns: List<Column> = [],
  pub readonly line: Size = 0,  // How many lines have been added.
  pub samples: List<Sample> = [],
}

pub fn QuickRows.new(start: Time) -> QuickRows { QuickRows { start } }

pub fn QuickRows.has_header(self) -> Bool { @line > 0 }

// The line has no line ending.
pub fn QuickRows.add(edit self, line: [u8]) {
  // A row that's taken has a cell for each column. It adds a sample with just those cells' numbers
  // and gaps, unless it has only gaps.
  claim if succeeds and old @line > 0 and not line.is_empty() {
    cell_start(line, @columns.size) == line.size + 1 and @has_read(line, old self)
  }

  @line += 1
  if @line == 1 {
    @columns = read_header(line) else fail Unusual {}
    return
  }

  if line.is_empty() { return }

  var at: Size = 0, time: Number? = none, x: F64? = none, y: F64? = none, z: F64? = none
  for i, column in @columns {
    invariant at <= line.size and (i > 0 or at == 0)
    invariant if i == 0 or at == line.size or line[at] == ',' {
      (i == 0 or cell_start(line, i) == at + 1)
        and is_rate(x, cell_of(line, @columns[..i], :x))
        and is_rate(y, cell_of(line, @columns[..i], :y))
        and is_rate(z, cell_of(line, @columns[..i], :z))
        and if time is some(number) { number.is_in(cell_of(line, @columns[..i], :time)) }
    }

    if i > 0 {
      if line.get(at) != ',' { fail Unusual {} }
      at += 1
    }

    match column {
      :time => time = read_number(line, edit at)
      :x => x = read_rate(line, edit at)
      :y => y = read_rate(line, edit at)
      :z => z = read_rate(line, edit at)
      :other => at = line.skip(at, ordinary)
    }
  }

  if at < line.size { fail Unusual {} }
  if x is none and y is none and z is none { return }

  exact = to_time(time else fail Unusual {}) else fail Unusual {}
  if exact < @start { fail Unusual {} }
  @samples.push(Sample(@line, exact, x, y, z))
}

fn read_header(line: [u8]) -> List<Column>? {
  if not line.all(byte => byte == ',' or ordinary.has(byte)) { return none }

  names = (try line.utf8()).split(',').map(name => name.trim().lower_ascii())
  if Set.of(names).size < names.size { return none }
  if not ["time", "x", "y", "z"].all(name => names.has(name)) { return none }
  names.map(name => Column.from_name(name) else :other)
}

inline fn read_rate(line: [u8], edit at: Size) -> F64? {
  proved require at <= line.size
  claim old at <= at <= line.size
    and (every i in old at..at { line[i] != ',' })
    and is_rate(result, line[old at..at])

  if line[at..].starts_with("NaN") or line[at..].starts_with("nan") {
    at += 3
    return none
  }

  Number { is_negative, digits, places } = try read_number(line, edit at)
  size = F64(digits) / F64(powers_of_ten[places])
  if is_negative { -size } else { size }
}

// If this returns none it takes nothing, so anything but an empty cell then fails to end.
inline fn read_number(line: [u8], edit at: Size) -> Number? {
  proved require at <= line.size
  claim old at <= at <= line.size and every i in old at..at { line[i] != ',' }
  claim if result is some(number) { number.is_in(line[old at..at]) } else { at == old at }

  is_negative = line.get(at) == '-'
  var end = at + Int(is_negative), digits = 0
  whole = read_digits(line, edit end, edit digits, max_digits)
  var places = 0
  if line.get(end) == '.' {
    end += 1
    places = read_digits(line, edit end, edit digits, max_digits - whole)
    if places == 0 { return none }
  }

  if whole == 0 { return none }
  at = end
  Number { is_negative, digits, places }
}

// Returns how many digits it took.
inline fn read_digits(line: [u8], edit at: Int, edit number: Int, most: Int) -> Int {
  proved require 0 <= at <= line.size
  claim at == old at + result and at <= line.size and 0 <= result <= max(most, 0)
  claim (every i in old at..at { line[i].is_digit() })
    and number == with_digits(old number, line[old at..at])

  var count = 0
  while count < most and line.get(at) is some(byte) and byte.is_digit() {
    number = number * 10 + Int(byte - '0')
    (at, count) = (at + 1, count + 1)
  }

  count
}

// A time with more places would need rounding.
inline fn to_time(number: Number) -> Time? {
  claim if result is some(time) and number.places >= 0 { number.is_exactly(time) }

  units = try number.digits.checked_mul(try powers_of_ten.get(6 - number.places))
  Time.of(seconds.Seconds.units(if number.is_negative { -units } else { units }))
}

// What a row's text means, for claims.

spec fn QuickRows.has_read(self, line: [u8], before: QuickRows) -> Bool {
  (x, y, z) =
    (cell_of(line, @columns, :x), cell_of(line, @columns, :y), cell_of(line, @columns, :z))
  if identical(@samples, before.samples) {
    return is_rate(none, x) and is_rate(none, y) and is_rate(none, z)
  }

  sample = @samples.last() else return false
  identical(@samples, before.samples + [sample])
    and sample.line == before.line + 1
    and sample.time >= @start
    and is_time(sample.time, cell_of(line, @columns, :time))
    and is_rate(sample.reading(:x), x)
    and is_rate(sample.reading(:y), y)
    and is_rate(sample.reading(:z), z)
}

// Where a cell begins. Past the last one, that's beyond the line.
spec fn cell_start(line: [u8], index: Int) -> Int {
  claim result >= 0

  if index <= 0 { 0 } else { cell_end(line, cell_start(line, index - 1)) + 1 }
}

spec fn cell_end(line: [u8], from: Int) -> Int {
  decreases max(line.size - from, 0)
  claim result >= from

  byte = line.get(from) else return from
  if byte == ',' { from } else { cell_end(line, from + 1) }
}

// The cell that's under this column.
spec fn cell_of(line: [u8], columns: [Column], column: Column) -> [u8] {
  last = columns.last() else return []
  if last != column { return cell_of(line, columns[..columns.size - 1], column) }

  from = cell_start(line, columns.size - 1)
  if cell_end(line, from) <= line.size { line[from..cell_end(line, from)] } else { [] }
}

// The cell is a minus or none, some digits, and perhaps a point and more digits.
spec fn Number.is_in(self, cell: [u8]) -> Bool {
  from = Int(@is_negative)
  point = if @places == 0 { cell.size } else { cell.size - @places - 1 }
  if not (@places >= 0 and from < point) { return false }

  (whole, fraction) = (cell[from..point], cell[cell.size - @places..])
  (not @is_negative or cell[0] == '-')
    and (@places == 0 or cell[point] == '.')
    and (every byte in whole { byte.is_digit() })
    and (every byte in fraction { byte.is_digit() })
    and whole.size + fraction.size <= 15
    and @digits == with_digits(with_digits(0, whole), fraction)
}

spec fn with_digits(number: Int, digits: [u8]) -> Int {
  last = digits.last() else return number
  with_digits(number, digits[..digits.size - 1]) * 10 + last - '0'
}

spec fn Number.is_exactly(self, time: Time) -> Bool {
  0 <= @places <= 6
    and time.units == (if @is_negative { -@digits } else { @digits }) * 10.power(6 - @places)
}

spec fn is_time(time: Time, cell: [u8]) -> Bool {
  any number: Number { number.is_in(cell) and number.is_exactly(time) }
}

// A gap is a blank or a NaN, and anything else is its digits divided by a power of ten.
spec fn is_rate(rate: F64?, cell: [u8]) -> Bool {
  value = rate else return cell.is_empty() or cell == "NaN".bytes or cell == "nan".bytes
  any number: Number { number.is_in(cell) and number.is_rate(value) }
}

spec fn Number.is_rate(self, rate: F64) -> Bool {
  if not (0 <= @places <= 15) { return false }
  size = F64(@digits) / F64(10.power(@places))
  not rate.is_nan() and identical(rate, if @is_negative { -size } else { size })
}

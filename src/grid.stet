// A theory's cases: each of its sizes at each of its onsets.
import ./inquiry { Amount }
import ./model { Case, Model, healthy }
import ./seconds { Time }

// The cases are numbered by onset, and then by size.
pub data Grid { sizes: List<Amount>, onsets: List<Time> }
  where not sizes.is_empty(), onsets.is_sorted()

pub fn Grid.case_count(self) -> Size { @sizes.size * @onsets.size }

pub fn Grid.size_of(self, number: Size) -> Amount { @sizes[number % @sizes.size] }

pub fn Grid.onset_of(self, number: Size) -> Time { @onsets[number / @sizes.size] }

// Any size and onset, which needn't be one of a grid's cases.
pub data Point { size: Amount, onset: Time }

pub fn Grid.point(self, number: Size) -> Point {
  Point { size: @size_of(number), onset: @onset_of(number) }
}

pub fn Grid.corners(self) -> List<Point> {
  (width, count) = (@sizes.size, @case_count())
  [0, width - 1, count - width, count - 1][..].map(number => @point(number))
}

pub fn Grid.case(self, model: Model, number: Size) -> Case {
  claim identical(result, @case_at(model, number))
  claim result.onset == @onset_of(number) and result.onset >= model.first_step.from

  model.case(@size_of(number), @onset_of(number))
}

// The same, for claims, where it has to have a value for any number.
pub spec fn Grid.case_at(self, model: Model, number: Int) -> Case {
  if number < 0 { return healthy }
  onset = @onsets.get(number / @sizes.size) else return healthy
  known_case(model, @sizes[number % @sizes.size], onset) else healthy
}

// To a proof, this is none if the model refuses the onset.
pub fn known_case(model: Model, size: Amount, onset: Time) -> Case? { model.case(size, onset) }

pub data Cell { row: Size, column: Size }

// Splits the sizes into `count` strips, and returns one strip's cases from `first` up to `end`.
pub fn Grid.strip(self, first: Size, end: Size, strip: Size, count: Size) -> List<Cell> {
  claim every cell in result { first <= cell.row * @sizes.size + cell.column < end }
  claim every j in 0..result.size {
    every i in 0..j { result[i].row <= result[j].row }
  }

  width = @sizes.size
  var cells = List<Cell>()
  for row in first / width..end.ceil_div(width) {
    from = max(strip * width / count, first - row * width)
    to = min((strip + 1) * width / count, end - row * width)
    for column in from..to { cells.push(Cell { row, column }) }
  }

  cells
}

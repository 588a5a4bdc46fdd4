// A theory's cases: each of its sizes at each of its onsets.
import ./inquiry { Amount }
import ./model { Case, Model }
import ./seconds { Time }

// The cases are numbered by onset, and then by size.
pub data Grid { sizes: List<Amount>, onsets: List<Time> }
  where not sizes.is_empty(), onsets.is_sorted()

pub fn Grid.case_count(self) -> Size { @sizes.size * @onsets.size }

pub fn Grid.size_of(self, number: Size) -> Amount { @sizes[number % @sizes.size] }

pub fn Grid.onset_of(self, number: Size) -> Time { @onsets[number / @sizes.size] }

pub fn Grid.case(self, model: Model, number: Size) -> Case {
  claim result.onset == @onset_of(number) and result.onset >= model.first_step.from

  model.case(@size_of(number), @onset_of(number))
}

pub data Cell { row: Size, column: Size }

// Splits the sizes into `count` strips, and returns one strip's cases from `first` up to `end`.
pub fn Grid.strip(self, first: Size, end: Size, strip: Size, count: Size) -> List<Cell> {
  width = @sizes.size
  var cells = List<Cell>()
  for row in first / width..end.ceil_div(width) {
    from = max(strip * width / count, first - row * width)
    to = min((strip + 1) * width / count, end - row * width)
    for column in from..to { cells.push(Cell { row, column }) }
  }

  cells
}

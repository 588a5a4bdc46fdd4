// Covers a grid with rectangles whose cells are alike, so that a report can name every case exactly
// without a line for each.

// The ranges include both ends.
pub data Patch { key: Int, first_row: Size, last_row: Size, first_column: Size, last_column: Size }

pub fn Patch.cell_count(self) -> Int {
  (@last_row - @first_row + 1) * (@last_column - @first_column + 1)
}

pub spec fn Patch.holds(self, row: Int, column: Int) -> Bool {
  @first_row <= row <= @last_row and @first_column <= column <= @last_column
}

// Says that the patches hold each cell that comes before this one exactly once, and no others.
spec fn cover_up_to(patches: [Patch], width: Int, end_row: Int, end_column: Int) -> Bool {
  every row: Int, column: Int {
    patches.count(patch => patch.holds(row, column))
      == if 0 <= row
          and 0 <= column < width
          and (row < end_row or (row == end_row and column < end_column)) {
            1
          } else {
            0
          }
  }
}

pub spec fn Patch.is_true_to(self, keys: [Int], width: Int) -> Bool {
  every row: Int, column: Int {
    if @holds(row, column) { keys.get(row * width + column) == @key }
  }
}

// `keys` has the cells row by row. Each run of one key in a row becomes a patch, or else extends
// the patch that's exactly above it.
pub fn cover(keys: [Int], width: Size) -> List<Patch> {
  require width > 0, keys.size % width == 0

  claim cover_up_to(result, width, keys.size / width, 0)
  claim every patch in result { patch.is_true_to(keys, width) }

  var patches = List<Patch>()
  var latest = List<Size?>.filled(width, none)  // The last patch to begin in each column.
  for row in 0..keys.size / width {
    cells = keys[row * width..(row + 1) * width]
    var first_column = 0
    for last_column, key in cells {
      invariant cover_up_to(patches, width, row, first_column)
      invariant every patch in patches { patch.is_true_to(keys, width) }
      invariant every column, entry in latest {
        if entry is some(at) {
          at < patches.size
            and patches[at].first_column == column
            and patches[at].first_row <= patches[at].last_row
        }
      }

      invariant 0 <= first_column <= last_column and (last_column < width or first_column == width)
      invariant every column in first_column..last_column { cells[column] == cells[last_column] }

      if cells.get(last_column + 1) == key { continue }

      if latest[first_column] is some(above) and patches[above].is_above(row, last_column, key) {
        patches[above].last_row = row
      } else {
        latest[first_column] = patches.size
        patches.push(Patch { key, first_row: row, last_row: row, first_column, last_column })
      }

      first_column = last_column + 1
    }
  }

  patches
}

fn Patch.is_above(self, row: Size, last_column: Size, key: Int) -> Bool {
  @last_row + 1 == row and @last_column == last_column and @key == key
}

test "rows that are alike are merged" {
  expect cover([7, 7, 8, 7, 7, 9, 7, 9, 9], 3) == [
    Patch { key: 7, first_row: 0, last_row: 1, first_column: 0, last_column: 1 },
    Patch { key: 8, first_row: 0, last_row: 0, first_column: 2, last_column: 2 },
    Patch { key: 9, first_row: 1, last_row: 1, first_column: 2, last_column: 2 },
    Patch { key: 7, first_row: 2, last_row: 2, first_column: 0, last_column: 0 },
    Patch { key: 9, first_row: 2, last_row: 2, first_column: 1, last_column: 2 },
  ]
}

test "in every small grid, each cell is in exactly one patch, which has its key" {
  width = each(1, 2, 3, 4, 6)
  for bits in 0..1 << 12 {
    keys = List.filled_by(12, cell => (bits >> cell) & 1)
    var painted = List<Int?>.filled(12, none)
    for patch in cover(keys, width) {
      for row in patch.first_row..=patch.last_row {
        for column in patch.first_column..=patch.last_column {
          expect replace(edit painted[row * width + column], patch.key) is none
        }
      }
    }

    expect every cell in 0..12 { painted[cell] == keys[cell] }
  }
}

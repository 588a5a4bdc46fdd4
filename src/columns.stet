// A long table of ASCII cells, laid out as `unicode.format_table` would with far less memory.

// Write a cell to `text`, and then end it. Every row needs the same number of cells.
pub type Columns { pub text: Text = "", ends: List<Size> = [], widths: List<Size> }

pub fn Columns.new(headings: [Str]) -> Columns {
  var columns = Columns { widths: List.filled(headings.size, 0) }
  for heading in headings {
    columns.text.add(heading)
    columns.end_cell()
  }

  columns
}

pub inline fn Columns.end_cell(edit self) { @ends.push(@text.size) }

// Adds the table to `output`, with each line indented by two spaces.
pub fn Columns.lay_out(take self, edit output: List<u8>) {
  count = @widths.size
  var start = 0
  for row in 0..@ends.size / count {
    for column, end in @ends[row * count..(row + 1) * count] {
      @widths[column] = max(@widths[column], end - start)
      start = end
    }
  }

  var at = output.size
  output.grow_by(@ends.size / count * (@widths.sum() + 2 * count + 1), ' ')
  start = 0
  for row in 0..@ends.size / count {
    for column, end in @ends[row * count..(row + 1) * count] {
      output[at + 2..at + 2 + end - start].copy_from(@text.bytes[start..end])
      at += 2 + if column + 1 < count { @widths[column] } else { end - start }
      start = end
    }

    output[at] = '\n'
    at += 1
  }

  output.truncate(at)
}

test "each column is as wide as its widest cell, and no line ends in spaces" {
  var columns = Columns(["a", "long", "c"]), output = concat(["title\n"])
  for cell in ["wider", "b", "last"] {
    columns.text.add(cell)
    columns.end_cell()
  }

  columns.lay_out(edit output)
  expect output.utf8_lossy() == "title\n  a      long  c\n  wider  b     last\n"
}

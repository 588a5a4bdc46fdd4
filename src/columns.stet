// A long table of ASCII cells, laid out as `unicode.format_table` would with far less memory.

// Write a cell to `text`, and then end it. Every row needs the same number of cells.
pub type Columns {
  pub text: Text = "",
  ended: Size = 0,  // How much of the text is in cells that have ended.
  sizes: List<u16> = [],
  count: Size,
}

pub fn Columns.new(headings: [Str]) -> Columns {
  var columns = Columns { count: headings.size }
  for heading in headings {
    columns.text.add(heading)
    columns.end_cell()
  }

  columns
}

// A cell holds at most two numbers, and no number takes 500 characters.
pub inline fn Columns.end_cell(edit self) {
  @sizes.push(u16(@text.size - @ended))
  @ended = @text.size
}

// Adds the table to `output`, with each line indented by two spaces.
pub fn Columns.lay_out(self, edit output: List<u8>) {
  var widths = List.filled(@count, 0)
  for row in @sizes.chunks(@count) {
    for column, size in row { widths[column] = max(widths[column], size) }
  }

  var at = output.size, start = 0
  output.grow_by(@sizes.size / @count * (widths.sum() + 2 * @count + 1), ' ')
  for row in @sizes.chunks(@count) {
    for column, size in row {
      output[at + 2..at + 2 + size].copy_from(@text.bytes[start..start + size])
      at += 2 + if column + 1 < @count { widths[column] } else { size }
      start += size
    }

    output[at] = '\n'
    at += 1
  }

  output.truncate(at)
}

test "each column is as wide as its widest cell, and no line ends in spaces" {
  var columns = Columns(["a", "long", "c"]), output = concat(["title\n"])
  for cell in ["wider", "b", "last"] {
    columns.text.add(cell)
    columns.end_cell()
  }

  columns.lay_out(edit output)
  expect output.utf8_lossy() == "title\n  a      long  c\n  wider  b     last\n"
}

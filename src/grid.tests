test "the strips hold each case once" (width: u8, first: u8, length: u8, count: u8) {
  grid = Grid { sizes: List.filled(1 + width % 20, 0), onsets: List.filled(512, 0) }
  var numbers = List<Int>()
  for strip in 0..=count % 8 {
    for cell in grid.strip(first, Int(first) + length, strip, 1 + count % 8) {
      numbers.push(cell.row * grid.sizes.size + cell.column)
    }
  }

  expect numbers.sorted() == List.filled_by(length, i => first + i)
}

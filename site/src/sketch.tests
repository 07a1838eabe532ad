test "a drawing reads back as the same squares, moved to the corner" (squares: List<(i8, i8)>) {
  cells = squares.map(((x, y)) => Cell { x: x % 8, y: y % 8 })
  corner = bounds(cells).corner
  read_back = drawn(drawing_of(cells)).map(cell => cell.plus(corner))
  expect Set.of(read_back).same_as(Set.of(cells))
}

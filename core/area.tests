// These go a little past each edge of a board that's 66 by 4.
type Column = Int where -2 <= it < 68
type Row = Int where -1 <= it < 5

fn in_reading_order(cells: [Cell]) -> List<Cell> {
  Set.of(cells).keys().sorted_by(cell => (cell.row, cell.column))
}

test "an area has the cells that were added, if they're on the board" (
  places: List<(Column, Row)>,
  probe: Cell,
) {
  layout = Layout(66, 4)
  cells = places.map(((column, row)) => Cell(column, row))
  var canvas = Canvas(layout)
  for at, cell in cells {
    is_new = layout.has(cell) and not cells[..at].has(cell)
    expect (canvas.add(Piece.of(cell)).bits != 0) == is_new
  }

  area = Area.of(canvas.drain())
  expected = in_reading_order(cells.filter(cell => layout.has(cell)))
  expect area.cells() == expected and area.count() == expected.size
  expect (cells + [probe]).all(cell => area.has(cell) == expected.has(cell))
  expect canvas.drain().is_empty() and canvas.words.all(word => word == 0)
}

test "a step moves each cell of a piece to its neighbor" (bits: u32, direction: Direction) {
  layout = Layout(66, 4)
  for row in 0..4 {
    for strip in 0..3 {
      piece = Piece { row, strip, bits }
      var canvas = Canvas(layout)
      canvas.add_step(piece, direction)
      neighbors = Area.of([piece]).cells().map(cell => cell.neighbor(direction))
      expect Area.of(canvas.drain()).cells() == neighbors.filter(cell => layout.has(cell))
    }
  }
}

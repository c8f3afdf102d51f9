import ./area { Area }

fn cells_of(frame: Frame, window: [u32]) -> List<Cell> { Area.of(frame.pieces(window)).cells() }

// Expects a frame to show every cell within the radius in its place, and nothing off the board.
fn expect_covers<n>(frame: Frame, layout: Layout, center: Cell, radius: Int) {
  var plane = layout.empty_plane(), near = List<Cell>()
  for row in 0..layout.height {
    for column in 0..layout.width {
      if center.distance(Cell(column, row)) <= radius { near.push(Cell(column, row)) }
    }
  }

  for cell in near { layout.set(edit plane, cell) }
  expect cells_of(frame, frame.load<n>(plane)) == near
  expect cells_of(frame, frame.only<n>(center)) == [center]
  on_board = Set.of(cells_of(frame, frame.on_board<n>(layout)))
  expect on_board.all(cell => layout.has(cell)) and near.all(cell => on_board.has(cell))
}

type Extent = Int where 1 <= it <= 70
type Radius = Int where 0 <= it <= 20

test "a frame covers its radius" (width: Extent, height: Extent, x: u8, y: u8, radius: Radius) {
  layout = Layout(width, height)
  center = Cell(x % width, y % height)
  match Frame.around(layout, center, radius) {
    none => expect radius > 15 and max(width, height) > 32
    some(frame) if frame.rows == short_rows =>
      expect_covers<short_rows>(frame, layout, center, radius)
    some(frame) => {
      expect radius > 7
      expect_covers<tall_rows>(frame, layout, center, radius)
    }
  }
}

test "a step moves each cell to its neighbor" (window: [u32; 16], direction: Direction) {
  layout = Layout(32, 16)
  frame = Frame.around(layout, Cell(0, 0), 32) else panic("the board is one frame")
  expected = cells_of(frame, window).map(cell => cell.neighbor(direction))
  expect cells_of(frame, step(window, direction)) == expected.filter(cell => layout.has(cell))
}

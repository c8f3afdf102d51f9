import ./area { Area, Piece }

fn cells_of<n>(frame: Frame, window: [u32; n]) -> List<Cell> {
  var pieces = List<Piece>()
  for band in 0..n / short_rows {
    for side, block in frame.split(window, band) {
      (strip, top) = (frame.left / strip_width + side, frame.top + band * short_rows)
      for lane, bits in block {
        if bits != 0 { pieces.push(Piece { row: top + lane, strip, bits }) }
      }
    }
  }

  Area.of(pieces).cells()
}

// Expects a frame to say whether it has every cell within the radius, and if so to show each in its
// place. It returns the answer.
fn covers<n>(layout: Layout, center: Cell, radius: Int) -> Bool {
  frame = Frame.around<n>(layout, center)
  var plane = layout.empty_plane(), near = List<Cell>()
  for row in 0..layout.height {
    for column in 0..layout.width {
      if center.distance(Cell(column, row)) <= radius { near.push(Cell(column, row)) }
    }
  }

  for cell in near { layout.set(edit plane, cell) }
  only = frame.only<n>(center)
  is_covered =
    frame.has_rows_near(layout, only, radius) and frame.has_columns_near(layout, only, radius)
  expect cells_of(frame, only) == [center]
  expect (cells_of(frame, frame.load<n>(plane, 0)) == near) == is_covered
  is_covered
}

type Extent = Int where 1 <= it <= 70
type Radius = Int where 0 <= it <= 20

test "a frame covers its radius" (width: Extent, height: Extent, x: u8, y: u8, radius: Radius) {
  layout = Layout(width, height)
  center = Cell(x % width, y % height)
  expect covers<short_rows>(layout, center, radius) or radius > 7
  expect covers<tall_rows>(layout, center, radius) or (radius > 15 and max(width, height) > 32)
}

test "a tall frame shows a short one's cells in their places" (
  height: Extent,
  y: u8,
  window: Block,
) {
  (layout, center) = (Layout(32, height), Cell(0, y % height))
  (short, tall) =
    (Frame.around<short_rows>(layout, center), Frame.around<tall_rows>(layout, center))
  expect cells_of(tall, tall.heighten(short, window)) == cells_of(short, window)
}

test "a step moves each cell of a window to its neighbor" (
  window: [u32; 16],
  direction: Direction,
) {
  layout = Layout(32, 16)
  frame = Frame.around<16>(layout, Cell(0, 0))
  expected = cells_of(frame, window).map(cell => cell.neighbor(direction))
  expect cells_of(frame, step(window, direction)) == expected.filter(cell => layout.has(cell))
}

// Why cross products put directions in order, and what they say of a cell's corners.
part of wedges

proof fn cuts_are_ordered(a: Cut, b: Cut, point: Point) {
  require point.is_ahead(), a.precedes(point) != b.precedes(point)

  spec turn = b.x * a.y - b.y * a.x
  claim a.precedes(point) == (2 * turn > a.bias - b.bias)

  if a.y == 0 or b.y == 0 { return }
  slopes_chain(a.x, a.y, point, b.x, b.y)
}

// A direction crosses a cell if it's past one of the two inner corners, and short of an outer one.
proof fn corners_decide(point: Point, cell: Point) {
  require point.is_ahead(), cell.is_ahead()

  spec (x, y, thirds) = (3 * cell.x, 3 * cell.y, 3 * offset(point, cell))
  claim point.x * (y + 1) - point.y * (x - 3) == thirds + point.x + 3 * point.y
  claim point.x * (y + 2) - point.y * x == thirds + 2 * point.x
  claim point.x * (y - 1) - point.y * (x + 3) == thirds - point.x - 3 * point.y
  claim point.x * (y - 2) - point.y * x == thirds - 2 * point.x
  claim (cell.x > 0 or thirds >= 0) and (cell.y > 0 or thirds <= 0)
  claim if cell.x == 1 or cell.x == 3 * cell.y + 2 {
    follows_seam(point, cell) == (thirds + point.x + 3 * point.y == 0)
  }
}

proof fn inner_cut_bounds_cells(inner: Cut, point: Point, cell: Point) {
  require point.is_ahead(), cell.is_ahead(), inner.precedes(point), touches(point, cell)

  spec (top, side) = (max(3 * cell.y - 2, 0), 3 * (cell.x + 1))
  claim top * inner.x / (3 * inner.y) <= cell.x

  if cell.y == 0 { return }
  slopes_chain(inner.x, inner.y, point, side, top)
}

proof fn outer_cut_bounds_cells(outer: Cut, point: Point, cell: Point) {
  require point.is_ahead(), cell.is_ahead(), not outer.precedes(point), touches(point, cell)

  spec (bottom, side) = (3 * cell.y + 2, 3 * (cell.x - 1))
  claim outer.y == 0 or cell.x <= bottom * outer.x / (3 * outer.y) + 1

  if outer.y == 0 { return }
  slopes_chain(outer.x, outer.y, point, side, bottom)
}

// If a point's direction is between those of (x, y) and (other_x, other_y), it says which is first.
proof fn slopes_chain(x: Int, y: Int, point: Point, other_x: Int, other_y: Int) {
  require y > 0, point.y > 0, other_y > 0

  spec (past, short) = (point.x * y - point.y * x, other_x * point.y - other_y * point.x)
  spec turn = other_x * y - other_y * x
  claim if past >= 0 and short >= 0 { turn >= Int(past + short > 0) }
  claim if past <= 0 and short <= 0 { turn <= -Int(past + short < 0) }

  // The turn is a weighted sum of the other two, so it has their sign.
  prove past * other_y + short * y == point.y * turn
}

// Seen from either end, a line only crosses cells that are toward its other end, or straight away.
pub proof fn crossed_cells_lie_along(point: Point, cell: Point) {
  require point.is_ahead()
  claim if crosses(point, cell) {
    lies_along(point, cell.x, cell.y) and lies_along(point, point.x - cell.x, point.y - cell.y)
  }
}

// Only a shallow line crosses a second cell of its end's row.
pub spec fn lies_along(point: Point, x: Int, y: Int) -> Bool {
  not (x < 0 and y > 0)
    and not (x > 0 and y < 0)
    and (y != 0 or x.abs() < 2 or point.x > 3 * point.y)
}

// Twice the steps that it takes to go some half cells and some rows.
pub spec fn length(x: Int, y: Int) -> Int { y.abs() + max(x.abs(), y.abs()) }

pub proof fn touched_cells_are_in_order(point: Point, cell: Point) {
  require point.is_ahead(), touches(point, cell)
  require (point.x + point.y) % 2 == 0, (cell.x + cell.y) % 2 == 0

  spec longer = max(length(cell.x, cell.y), length(point.x - cell.x, point.y - cell.y))
  claim (longer < length(point.x, point.y)) == (cell.is_ahead() and cell.is_before(point))

  crossed_cells_lie_along(point, cell)
}

// A direction that's parallel to the edge between two cells goes through its middle just when that
// edge is a seam.
pub proof fn only_seams_are_followed(point: Point, a: Point, b: Point) {
  require point.is_ahead()

  spec (x, y) = (b.x - a.x, b.y - a.y)
  spec is_parallel = (point.x == 0 and x.abs() == 2 and y == 0)
    or (point.x == 3 * point.y and x.abs() == 1 and y == -x)
  claim runs_between(point, a, b) == (is_parallel and offset(point, a) + offset(point, b) == 0)
}

// Bounds on a set of cells, which keep a lamp from lighting more of the board than it's asked to.
import ./grid { Cell }
import ./intervals { Interval }
import ./planes { Layout }
import ./quadrants { Quadrant, across }

// An octagon around some cells, which limits their x, their y, x + y and x - y. A rectangle
// wouldn't say how many steps away the furthest of them is.
pub data Hull { xs: Interval, ys: Interval, sums: Interval, differences: Interval }

pub fn Hull.of(cells: [Cell]) -> Hull {
  claim every cell in cells { result.surrounds(cell) }

  nothing = Interval { least: 1 << 60, most: -(1 << 60) }
  var hull = Hull { xs: nothing, ys: nothing, sums: nothing, differences: nothing }
  for cell in cells {
    (x, y) = (across(cell), cell.row)
    hull = Hull {
      xs: hull.xs.including(x),
      ys: hull.ys.including(y),
      sums: hull.sums.including(x + y),
      differences: hull.differences.including(x - y),
    }
  }

  hull
}

pub fn Hull.of_board(layout: Layout) -> Hull {
  claim every cell: Cell {
    if layout.has(cell) { result.surrounds(cell) }
  }

  (x, y) = (2 * layout.width - 1, layout.height - 1)
  Hull {
    xs: Interval { least: 0, most: x },
    ys: Interval { least: 0, most: y },
    sums: Interval { least: 0, most: x + y },
    differences: Interval { least: -y, most: x },
  }
}

// These have every cell that's within some steps of one in the hull.
pub inline fn Hull.rows_near(self, steps: Size) -> Interval {
  Interval { least: @ys.least - steps, most: @ys.most + steps }
}

pub inline fn Hull.columns_near(self, steps: Size) -> Interval {
  Interval { least: (@xs.least >> 1) - steps, most: (@xs.most >> 1) + steps }
}

// Returns the part of it that's in a quadrant, and within some steps of the eye.
pub inline fn Hull.within(self, steps: Size) -> Hull {
  Hull {
    ..self,
    xs: @xs.within(0, 2 * steps),
    ys: @ys.within(0, steps),
    sums: @sums.within(0, 2 * steps),
  }
}

// This is only false if none of it is that many steps from the eye.
pub inline fn Hull.extends_to(self, steps: Size) -> Bool {
  not (@xs.is_empty() or @ys.is_empty() or @sums.is_empty())
    and max(@ys.most, @sums.most / 2) >= steps
}

// Returns the same octagon, in a quadrant's terms.
pub inline fn Hull.seen_in(self, quadrant: Quadrant) -> Hull {
  claim every cell: Cell {
    @surrounds(cell) == result.has(quadrant.x_of(cell), quadrant.y_of(cell))
  }

  (x, y) = (across(quadrant.eye), quadrant.eye.row)
  sums = @sums.seen_from(x + y, quadrant.is_east)
  differences = @differences.seen_from(x - y, quadrant.is_east)
  is_mirrored = quadrant.is_east != quadrant.is_south
  Hull {
    xs: @xs.seen_from(x, quadrant.is_east),
    ys: @ys.seen_from(y, quadrant.is_south),
    sums: if is_mirrored { differences } else { sums },
    differences: if is_mirrored { sums } else { differences },
  }
}

// The claims above are written in terms of these definitions, which are never compiled.

pub spec fn Hull.has(self, x: Int, y: Int) -> Bool {
  @xs.has(x) and @ys.has(y) and @sums.has(x + y) and @differences.has(x - y)
}

pub spec fn Hull.surrounds(self, cell: Cell) -> Bool { @has(cell.half_cells(), cell.row) }

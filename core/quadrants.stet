// A quarter of the board, as it's seen from one cell. Each is mirrored so that `x` counts half
// cells away from that eye and `y` counts rows away from it, which lets one search serve all four.
import ./area { Piece }
import ./grid { Cell, steps_between }
import ./planes { Layout, strip_width }

pub data Quadrant { eye: Cell, is_east: Bool, is_south: Bool }

// Where a cell is in a quadrant.
pub data Point { x: Int, y: Int }

pub inline fn Quadrant.point(self, cell: Cell) -> Point {
  claim @is_at(cell, result)

  (east, south) = (across(cell) - across(@eye), cell.row - @eye.row)
  Point { x: if @is_east { east } else { -east }, y: if @is_south { south } else { -south } }
}

// Returns the cells of one row whose x is in an interval.
pub inline fn Quadrant.span(self, y: Int, xs: Interval) -> Span {
  claim every cell: Cell {
    result.has(cell) == (@y_of(cell) == y and xs.has(@x_of(cell)))
  }

  row = if @is_south { @eye.row + y } else { @eye.row - y }
  middle = across(@eye) - (row & 1)
  eastward = xs.seen_from(0, @is_east)
  Span { row, west: (middle + eastward.least + 1) >> 1, east: (middle + eastward.most) >> 1 }
}

inline fn across(cell: Cell) -> Int { 2 * cell.column + (cell.row & 1) }

// The cells of a row from one column to another, including both.
pub data Span { row: Int, west: Int, east: Int }

// Returns its cells in a strip, which is between those of its ends.
pub inline fn Span.piece(self, strip: Int) -> Piece {
  claim result.row == @row and result.strip == strip
  claim every cell: Cell {
    result.holds(cell) == (cell.column >> 5 == strip and @has(cell))
  }

  from_west = u32.max_value() <<% max(@west - strip * strip_width, 0)
  to_east = u32.max_value() >> max((strip + 1) * strip_width - 1 - @east, 0)
  Piece { row: @row, strip, bits: from_west & to_east }
}

// The numbers from one to another, including both.
pub data Interval { least: Int, most: Int }

pub inline fn Interval.within(self, least: Int, most: Int) -> Interval {
  Interval { least: max(@least, least), most: min(@most, most) }
}

pub inline fn Interval.size(self) -> Int { max(@most - @least + 1, 0) }

pub inline fn Interval.is_empty(self) -> Bool { @least > @most }

inline fn Interval.including(self, number: Int) -> Interval {
  Interval { least: min(@least, number), most: max(@most, number) }
}

inline fn Interval.seen_from(self, zero: Int, is_forward: Bool) -> Interval {
  if is_forward { return Interval { least: @least - zero, most: @most - zero } }
  Interval { least: zero - @most, most: zero - @least }
}

// An octagon around some cells, which limits their x, their y, x + y and x - y. A rectangle
// wouldn't say how many steps away the furthest of them is.
pub data Hull { xs: Interval, ys: Interval, sums: Interval, differences: Interval }

pub fn Hull.of(cells: [Cell]) -> Hull {
  claim every cell in cells { result.surrounds(cell) }

  nothing = Interval { least: 1 << 60, most: -(1 << 60) }
  var hull = Hull { xs: nothing, ys: nothing, sums: nothing, differences: nothing }
  for cell in cells {
    (x, y) = (across(cell), cell.row)
    hull = Hull {
      xs: hull.xs.including(x),
      ys: hull.ys.including(y),
      sums: hull.sums.including(x + y),
      differences: hull.differences.including(x - y),
    }
  }

  hull
}

pub fn Hull.of_board(layout: Layout) -> Hull {
  claim every cell: Cell {
    if layout.has(cell) { result.surrounds(cell) }
  }

  (x, y) = (2 * layout.width - 1, layout.height - 1)
  Hull {
    xs: Interval { least: 0, most: x },
    ys: Interval { least: 0, most: y },
    sums: Interval { least: 0, most: x + y },
    differences: Interval { least: -y, most: x },
  }
}

// These have every cell that's within some steps of one in the hull.
pub inline fn Hull.rows_near(self, steps: Size) -> Interval {
  Interval { least: @ys.least - steps, most: @ys.most + steps }
}

pub inline fn Hull.columns_near(self, steps: Size) -> Interval {
  Interval { least: (@xs.least >> 1) - steps, most: (@xs.most >> 1) + steps }
}

// Returns the part of it that's in the quadrant, and within some steps of the eye.
pub inline fn Hull.within(self, steps: Size) -> Hull {
  Hull {
    ..self,
    xs: @xs.within(0, 2 * steps),
    ys: @ys.within(0, steps),
    sums: @sums.within(0, 2 * steps),
  }
}

// This is only false if none of it is that many steps from the eye.
pub inline fn Hull.extends_to(self, steps: Size) -> Bool {
  not (@xs.is_empty() or @ys.is_empty() or @sums.is_empty())
    and max(@ys.most, @sums.most / 2) >= steps
}

// Returns the same octagon, in a quadrant's terms.
pub inline fn Hull.seen_in(self, quadrant: Quadrant) -> Hull {
  claim every cell: Cell {
    @surrounds(cell) == result.has(quadrant.x_of(cell), quadrant.y_of(cell))
  }

  (x, y) = (across(quadrant.eye), quadrant.eye.row)
  sums = @sums.seen_from(x + y, quadrant.is_east)
  differences = @differences.seen_from(x - y, quadrant.is_east)
  is_mirrored = quadrant.is_east != quadrant.is_south
  Hull {
    xs: @xs.seen_from(x, quadrant.is_east),
    ys: @ys.seen_from(y, quadrant.is_south),
    sums: if is_mirrored { differences } else { sums },
    differences: if is_mirrored { sums } else { differences },
  }
}

// The claims above are written in terms of these definitions, which are never compiled.

pub spec fn Quadrant.x_of(self, cell: Cell) -> Int {
  east = cell.half_cells() - @eye.half_cells()
  if @is_east { east } else { -east }
}

pub spec fn Quadrant.y_of(self, cell: Cell) -> Int {
  if @is_south { cell.row - @eye.row } else { @eye.row - cell.row }
}

pub spec fn Quadrant.has(self, cell: Cell) -> Bool { @x_of(cell) >= 0 and @y_of(cell) >= 0 }

pub spec fn Quadrant.is_at(self, cell: Cell, point: Point) -> Bool {
  point.x == @x_of(cell) and point.y == @y_of(cell)
}

// A cell's point. One that's too far off to have a point is put behind the eye.
pub spec fn Quadrant.at(self, cell: Cell) -> Point {
  opaque

  claim if @eye.is_finite() and cell.is_finite() { @is_at(cell, result) }

  if not @eye.is_finite() or not cell.is_finite() { return Point { x: -1, y: -1 } }
  Point { x: @x_of(cell), y: @y_of(cell) }
}

// It's in the quadrant, and isn't the eye.
pub spec fn Point.is_ahead(self) -> Bool { @x >= 0 and @y >= 0 and @x + @y > 0 }

// Points go row by row, and outward in each row.
pub spec fn Point.is_before(self, other: Point) -> Bool {
  @y < other.y or (@y == other.y and @x < other.x)
}

pub spec fn Span.has(self, cell: Cell) -> Bool {
  cell.row == @row and @west <= cell.column <= @east
}

pub spec fn Interval.has(self, number: Int) -> Bool { @least <= number <= @most }

pub spec fn Hull.has(self, x: Int, y: Int) -> Bool {
  @xs.has(x) and @ys.has(y) and @sums.has(x + y) and @differences.has(x - y)
}

pub spec fn Hull.surrounds(self, cell: Cell) -> Bool { @has(cell.half_cells(), cell.row) }

// Mirroring keeps distances.
pub proof fn steps_are_kept(quadrant: Quadrant, a: Cell, b: Cell) {
  spec x = (quadrant.x_of(b) - quadrant.x_of(a)).abs()
  spec y = (quadrant.y_of(b) - quadrant.y_of(a)).abs()
  claim 2 * steps_between(a, b) == y + max(x, y)
}

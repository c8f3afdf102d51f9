// A quarter of the board, as it's seen from one cell. Each is mirrored so that `x` counts half
// cells away from that eye and `y` counts rows away from it, which lets one search serve all four.
import ./area { Piece }
import ./grid { Cell, steps_between }
import ./intervals { Interval }
import ./planes { strip_width }

pub data Quadrant { eye: Cell, is_east: Bool, is_south: Bool }

// Where a cell is in a quadrant.
pub data Point { x: Int, y: Int }

pub inline fn Quadrant.point(self, cell: Cell) -> Point {
  claim @is_at(cell, result)

  (east, south) = (across(cell) - across(@eye), cell.row - @eye.row)
  Point { x: if @is_east { east } else { -east }, y: if @is_south { south } else { -south } }
}

// Returns the cells of one row whose x is in an interval.
pub inline fn Quadrant.span(self, y: Int, xs: Interval) -> Span {
  claim every cell: Cell {
    result.has(cell) == (@y_of(cell) == y and xs.has(@x_of(cell)))
  }

  row = if @is_south { @eye.row + y } else { @eye.row - y }
  middle = across(@eye) - (row & 1)
  eastward = xs.seen_from(0, @is_east)
  Span { row, west: (middle + eastward.least + 1) >> 1, east: (middle + eastward.most) >> 1 }
}

// How many half cells a cell is from the west.
pub inline fn across(cell: Cell) -> Int { 2 * cell.column + (cell.row & 1) }

// The cells of a row from one column to another, including both.
pub data Span { row: Int, west: Int, east: Int }

// Returns its cells in a strip, which is between those of its ends.
pub inline fn Span.piece(self, strip: Int) -> Piece {
  claim result.row == @row and result.strip == strip
  claim every cell: Cell {
    result.holds(cell) == (cell.column >> 5 == strip and @has(cell))
  }

  from_west = u32.max_value() <<% max(@west - strip * strip_width, 0)
  to_east = u32.max_value() >> max((strip + 1) * strip_width - 1 - @east, 0)
  Piece { row: @row, strip, bits: from_west & to_east }
}

// The claims above are written in terms of these definitions, which are never compiled.

pub spec fn Quadrant.x_of(self, cell: Cell) -> Int {
  east = cell.half_cells() - @eye.half_cells()
  if @is_east { east } else { -east }
}

pub spec fn Quadrant.y_of(self, cell: Cell) -> Int {
  if @is_south { cell.row - @eye.row } else { @eye.row - cell.row }
}

pub spec fn Quadrant.has(self, cell: Cell) -> Bool { @x_of(cell) >= 0 and @y_of(cell) >= 0 }

pub spec fn Quadrant.is_at(self, cell: Cell, point: Point) -> Bool {
  point.x == @x_of(cell) and point.y == @y_of(cell)
}

// A cell's point. One that's too far off to have a point is put behind the eye.
pub spec fn Quadrant.at(self, cell: Cell) -> Point {
  opaque

  claim if @eye.is_finite() and cell.is_finite() { @is_at(cell, result) }

  if not @eye.is_finite() or not cell.is_finite() { return Point { x: -1, y: -1 } }
  Point { x: @x_of(cell), y: @y_of(cell) }
}

// It's in the quadrant, and isn't the eye.
pub spec fn Point.is_ahead(self) -> Bool { @x >= 0 and @y >= 0 and @x + @y > 0 }

// Points go row by row, and outward in each row.
pub spec fn Point.is_before(self, other: Point) -> Bool {
  @y < other.y or (@y == other.y and @x < other.x)
}

pub spec fn Span.has(self, cell: Cell) -> Bool {
  cell.row == @row and @west <= cell.column <= @east
}

// Mirroring keeps distances.
pub proof fn steps_are_kept(quadrant: Quadrant, a: Cell, b: Cell) {
  spec x = (quadrant.x_of(b) - quadrant.x_of(a)).abs()
  spec y = (quadrant.y_of(b) - quadrant.y_of(a)).abs()
  claim 2 * steps_between(a, b) == y + max(x, y)
}

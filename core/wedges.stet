// The directions in which a quadrant's eye can look, and those that a cell hides from it. They go
// outward from the one where x is 0 to the one where y is, and are compared exactly.
part proofs/wedges

import ./hulls { Hull }
import ./intervals { Interval }
import ./quadrants { Point }

// A cut divides the directions in two. It's just before the direction of (x, y) if its bias is 0,
// and just after it if that's 1.
pub type Cut { x: Int, y: Int, bias: Int }
  claim @x >= 0 and 0 <= @bias <= 1 and (@y > 0 or (@y == 0 and @x == 1 and @bias == 1))

const first_cut = Cut { x: 0, y: 1, bias: 0 }
const last_cut = Cut { x: 1, y: 0, bias: 1 }

// The point may be outside the quadrant.
inline fn Cut.new(x: Int, y: Int, is_after: Bool) -> Cut {
  claim every point: Point {
    if point.is_ahead() {
      result.precedes(point) == (x < 0 or (y > 0 and point.x * y - point.y * x >= Int(is_after)))
    }
  }

  if x < 0 { first_cut } else if y <= 0 { last_cut } else { Cut { x, y, bias: Int(is_after) } }
}

inline fn Cut.is_before(self, other: Cut) -> Bool {
  claim every point: Point {
    if point.is_ahead() and @precedes(point) != other.precedes(point) { result == @precedes(point) }
  } by {
    cuts_are_ordered(self, other, point)
  }

  2 * (other.x * @y - other.y * @x) > @bias - other.bias
}

inline fn earlier(a: Cut, b: Cut) -> Cut {
  claim every point: Point {
    if point.is_ahead() {
      result.precedes(point) == (a.precedes(point) or b.precedes(point))
    }
  }

  if a.is_before(b) { a } else { b }
}

inline fn later(a: Cut, b: Cut) -> Cut {
  claim every point: Point {
    if point.is_ahead() {
      result.precedes(point) == (a.precedes(point) and b.precedes(point))
    }
  }

  if a.is_before(b) { b } else { a }
}

// Returns the least x that's past the cut in a row. Nothing is past the last cut.
inline fn Cut.first_x(self, y: Int) -> Int {
  require @y > 0
  claim every point: Point {
    if point.y == y and y >= 0 { @precedes(point) == (point.x >= result) }
  }

  (y * @x + @bias + @y - 1) / @y
}

// The directions between two cuts. It may be just one, since a shot can pass between two corners.
pub data Wedge { inner: Cut, outer: Cut }

// Returns the last row in which it has a point that's within some limits.
pub inline fn Wedge.last_row(self, limits: Point) -> Int {
  claim result <= limits.y
  claim every point: Point {
    if @has(point) and point.x <= limits.x and point.y <= limits.y { point.y <= result }
  }

  if @inner.x == 0 { limits.y } else { min(limits.x * @inner.y / @inner.x, limits.y) }
}

// Returns the x of the points of a row that are in it. The limit stands for no end.
pub inline fn Wedge.inside(self, y: Int, limit: Int) -> Interval {
  claim every point: Point {
    if point.is_ahead() and point.y == y and point.x <= limit { result.has(point.x) == @has(point) }
  }

  Interval {
    least: @inner.first_x(y),
    most: if @outer.y == 0 { limit } else { @outer.first_x(y) - 1 },
  }
}

// The same for the cells that it may touch. A cell extends two thirds of a row up and down, and
// half a cell to each side.
pub inline fn Wedge.touched(self, y: Int, limit: Int) -> Interval {
  claim every point: Point {
    every cell: Point {
      if @has(point)
          and touches(point, cell)
          and cell.is_ahead()
          and cell.y == y
          and cell.x <= limit {
        result.has(cell.x)
      }
    }
  } by {
    inner_cut_bounds_cells(@inner, point, cell)
    outer_cut_bounds_cells(@outer, point, cell)
  }

  Interval {
    least: max(3 * y - 2, 0) * @inner.x / (3 * @inner.y),
    most: if @outer.y == 0 { limit } else { (3 * y + 2) * @outer.x / (3 * @outer.y) + 1 },
  }
}

// Returns a wedge that has all of a hull, which is in the quadrant.
pub inline fn Wedge.around(hull: Hull) -> Wedge {
  proved require hull.xs.least >= 0
  claim every point: Point {
    if point.is_ahead() and hull.has(point.x, point.y) { result.has(point) }
  }

  Wedge {
    inner: Cut(hull.xs.least, hull.ys.most + 1, is_after: false),
    outer: Cut(hull.xs.most, hull.ys.least, is_after: true),
  }
}

// Returns the directions that cross a cell. Its corners are counted in thirds, and which two are
// outermost depends on where it is. If its seam is closed, the line along that is hidden too.
pub inline fn Wedge.behind(cell: Point, is_closed: Bool) -> Wedge {
  proved require cell.is_ahead() and if is_closed { cell.x == 1 or cell.x == 3 * cell.y + 2 }
  claim every point: Point {
    if point.is_ahead() { result.has(point) == is_behind(point, cell, is_closed) }
  } by {
    corners_decide(point, cell)
  }

  (x, y) = (3 * cell.x, 3 * cell.y)
  Wedge {
    inner: earlier(Cut(x - 3, y + 1, not is_closed), Cut(x, y + 2, is_after: true)),
    outer: later(Cut(x + 3, y - 1, is_after: false), Cut(x, y - 2, is_after: false)),
  }
}

// A cell has a seam if the edge on its inner side points straight at the eye. This returns the cell
// across that edge.
pub inline fn across_seam(cell: Point) -> Point? {
  claim every other: Point { (result == other) == is_seam(cell, other) }

  if cell.x == 1 { return Point { x: -1, y: cell.y } }
  if cell.x == 3 * cell.y + 2 { return Point { x: cell.x - 1, y: cell.y + 1 } }
  none
}

// Returns what's left on each side of a shadow.
pub inline fn Wedge.without(self, shadow: Wedge) -> (Wedge, Wedge) {
  claim every point: Point {
    (result.0.has(point) or result.1.has(point)) == (@has(point) and not shadow.has(point))
  }

  (
    Wedge { inner: @inner, outer: earlier(@outer, shadow.inner) },
    Wedge { inner: later(@inner, shadow.outer), outer: @outer },
  )
}

pub inline fn Wedge.is_empty(self) -> Bool {
  claim every point: Point {
    if @has(point) { not result }
  }

  not @inner.is_before(@outer)
}

// The claims above are written in terms of these definitions, which are never compiled.

pub spec fn Cut.precedes(self, point: Point) -> Bool {
  opaque

  claim if result and point.y >= 0 { @y > 0 }

  point.x * @y - point.y * @x >= @bias
}

pub spec fn Wedge.has(self, point: Point) -> Bool {
  point.is_ahead() and @inner.precedes(point) and not @outer.precedes(point)
}

// A cross product, which grows with the distance of a cell's center from the direction of a point.
pub spec fn offset(point: Point, cell: Point) -> Int {
  opaque

  point.x * cell.y - point.y * cell.x
}

// A cell's half width across a direction, in thirds. No corner's offset differs more than this from
// its center's.
pub spec fn half_width(point: Point) -> Int { point.x + max(point.x, 3 * point.y) }

pub spec fn crosses(point: Point, cell: Point) -> Bool {
  3 * offset(point, cell).abs() < half_width(point)
}

pub spec fn follows_seam(point: Point, cell: Point) -> Bool {
  (cell.x == 1 and point.x == 0) or (cell.x == 3 * cell.y + 2 and point.x == 3 * point.y)
}

pub spec fn touches(point: Point, cell: Point) -> Bool {
  crosses(point, cell) or follows_seam(point, cell)
}

pub spec fn is_behind(point: Point, cell: Point, is_closed: Bool) -> Bool {
  crosses(point, cell) or (is_closed and follows_seam(point, cell))
}

pub spec fn is_seam(cell: Point, other: Point) -> Bool {
  (cell.x == 1 and other.x == -1 and other.y == cell.y)
    or (cell.x == 3 * cell.y + 2 and other.x == cell.x - 1 and other.y == cell.y + 1)
}

// The direction of a point is along the seam between two cells.
pub spec fn runs_between(point: Point, a: Point, b: Point) -> Bool {
  (is_seam(a, b) and follows_seam(point, a)) or (is_seam(b, a) and follows_seam(point, b))
}

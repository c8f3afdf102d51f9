// The directions in which a quadrant's eye can look, and those that a cell hides from it. They go
// outward from the one where x is 0 to the one where y is, and are compared exactly.
import ./quadrants { Hull, Interval, Point }

// A cut divides the directions in two. It's just before the direction of (x, y) if its bias is 0,
// and just after it if that's 1.
pub type Cut { x: Int, y: Int, bias: Int }

const first_cut = Cut { x: 0, y: 1, bias: 0 }
const last_cut = Cut { x: 1, y: 0, bias: 1 }

// The point may be outside the quadrant.
inline fn Cut.new(x: Int, y: Int, is_after: Bool) -> Cut {
  if x < 0 { first_cut } else if y <= 0 { last_cut } else { Cut { x, y, bias: Int(is_after) } }
}

inline fn Cut.is_before(self, other: Cut) -> Bool {
  2 * (other.x * @y - other.y * @x) > @bias - other.bias
}

inline fn earlier(a: Cut, b: Cut) -> Cut {
  if a.is_before(b) { a } else { b }
}

inline fn later(a: Cut, b: Cut) -> Cut {
  if a.is_before(b) { b } else { a }
}

// Returns the last row in which a point with this x is past the cut, or the limit if that's less.
pub inline fn Cut.last_y(self, x: Int, limit: Int) -> Int {
  if @x == 0 { limit } else { min(x * @y / @x, limit) }
}

// The directions between two cuts. It may be just one, since a shot can pass between two corners.
pub data Wedge { inner: Cut, outer: Cut }

// Returns the x of the points of a row that are in it, up to a limit.
pub inline fn Wedge.inside(self, y: Int, limit: Int) -> Interval {
  Interval {
    least: (y * @inner.x + @inner.bias + @inner.y - 1) / @inner.y,
    most: if @outer.y == 0 {
      limit
    } else {
      (y * @outer.x + @outer.bias + @outer.y - 1) / @outer.y - 1
    },
  }
}

// The same for the cells that it may touch. A cell reaches two thirds of a row up and down, and
// half a cell to each side.
pub inline fn Wedge.touched(self, y: Int, limit: Int) -> Interval {
  Interval {
    least: max(3 * y - 2, 0) * @inner.x / (3 * @inner.y),
    most: if @outer.y == 0 { limit } else { (3 * y + 2) * @outer.x / (3 * @outer.y) + 1 },
  }
}

// Returns a wedge that has all of a hull, which is in the quadrant.
pub inline fn Wedge.around(hull: Hull) -> Wedge {
  Wedge {
    inner: Cut(hull.xs.least, hull.ys.most + 1, is_after: false),
    outer: Cut(hull.xs.most, hull.ys.least, is_after: true),
  }
}

// Returns the directions that cross a cell. Its corners are counted in thirds, and which two are
// outermost depends on where it is. If its seam is closed, the line along that is hidden too.
pub inline fn Wedge.behind(cell: Point, is_closed: Bool) -> Wedge {
  (x, y) = (3 * cell.x, 3 * cell.y)
  Wedge {
    inner: earlier(Cut(x - 3, y + 1, not is_closed), Cut(x, y + 2, is_after: true)),
    outer: later(Cut(x + 3, y - 1, is_after: false), Cut(x, y - 2, is_after: false)),
  }
}

// A cell has a seam if the edge on its inner side points straight at the eye. This returns the cell
// across that edge.
pub inline fn across_seam(cell: Point) -> Point? {
  if cell.x == 1 { return Point { x: -1, y: cell.y } }
  if cell.x == 3 * cell.y + 2 { return Point { x: cell.x - 1, y: cell.y + 1 } }
  none
}

// Returns what's left on each side of a shadow.
pub inline fn Wedge.without(self, shadow: Wedge) -> (Wedge, Wedge) {
  (
    Wedge { inner: @inner, outer: earlier(@outer, shadow.inner) },
    Wedge { inner: later(@inner, shadow.outer), outer: @outer },
  )
}

pub inline fn Wedge.is_empty(self) -> Bool { not @inner.is_before(@outer) }

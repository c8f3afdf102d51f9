// Says whether lines of fire are clear. Cells of one row that are the same way from their targets
// have lines of the same shape, so one walk follows up to 32 of them, with a bit for each.
import ./area { Piece }
import ./board { Board }
import ./grid { Cell, Direction }
import ./planes { strip_width }
import ./units { Occupancy }

// A line is some steps in one direction, and some in the next one clockwise.
data Course { first: Direction, firsts: Int, seconds: Int }

inline fn Course.new(start: Cell, end: Cell) -> Course {
  south = end.row - start.row
  south_east = end.column - start.column + (end.row + 1) / 2 - (start.row + 1) / 2
  east = south_east - south
  if south >= 0 {
    if east >= 0 { return Course { first: :east, firsts: east, seconds: south } }
    if south_east >= 0 {
      return Course { first: :south_east, firsts: south_east, seconds: -east }
    }

    return Course { first: :south_west, firsts: south, seconds: -south_east }
  }

  if east <= 0 {
    return Course { first: :west, firsts: -east, seconds: -south }
  }

  if south_east <= 0 {
    return Course { first: :north_west, firsts: -south_east, seconds: east }
  }

  Course { first: :north_east, firsts: -south, seconds: south_east }
}

// What a shot can pass through. The unit that makes it has left the cells of `vacated`.
pub type Sight { board: read Board, occupancy: read Occupancy, vacated: Piece }

pub fn Sight.new(board: Board, occupancy: Occupancy, shooter: Cell?) -> Sight {
  vacated = shooter.map(cell => Piece.of(cell)) else Piece { row: 0, strip: 0, bits: 0 }
  Sight { board, occupancy, vacated }
}

// Both cells have to be on the board.
pub fn Sight.is_clear(self, start: Cell, end: Cell) -> Bool { @clear_lanes(start, end, 1) != 0 }

// Bit k of the lanes stands for the line that's k columns east of the given one. This returns those
// whose lines are clear.
//
// The line passes between two neighboring cells of each ring around its start, and can only meet
// those. It crosses one of them or both, or else it runs along the edge between them.
pub inline fn Sight.clear_lanes(self, start: Cell, end: Cell, lanes: u32) -> u32 {
  course = Course(start, end)
  (first, second) = (course.first, course.first.clockwise())
  length = course.firsts + course.seconds

  // The gap between two neighbors counts as `length`, and a cell reaches a third of this far.
  reach = length + max(course.firsts, course.seconds)
  var clear = lanes, left = start, gap = 0
  for _ in 1..length {
    gap += course.seconds
    is_turn = gap >= length
    if is_turn { gap -= length }
    left = left.neighbor(if is_turn { second } else { first })
    right = left.neighbor(second.clockwise())
    (crosses_left, crosses_right) = (3 * gap < reach, 3 * (length - gap) < reach)
    if crosses_left { clear &= @open_from(left) }
    if crosses_right { clear &= @open_from(right) }
    if not crosses_left and not crosses_right { clear &= @open_from(left) | @open_from(right) }
    if clear == 0 { break }
  }

  clear
}

// Returns a bit for each of the 32 cells from this one eastward, which is set if it doesn't block.
inline fn Sight.open_from(self, cell: Cell) -> u32 {
  strip = planes.strip_of(cell)
  both = u64(@open_in(strip, cell.row)) | (u64(@open_in(strip + 1, cell.row)) << strip_width)
  u32.wrap(both >> (cell.column & (strip_width - 1)))
}

inline fn Sight.open_in(self, strip: Int, row: Int) -> u32 {
  on_board = @board.layout.bits_on_board(strip, row)
  if on_board == 0 { return 0 }
  index = @board.layout.index(strip, row)
  vacated = if strip == @vacated.strip and row == @vacated.row { @vacated.bits } else { 0 }
  on_board & ~@board.cover[index] & (vacated | ~@occupancy.units_in(index))
}

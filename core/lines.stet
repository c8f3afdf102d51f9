// Says whether lines of fire are clear. Cells of one row that are the same way from their targets
// have lines of the same shape, so one walk follows up to 32 of them, with a bit for each.
part proofs/lines

import ./area { Piece, any_holds }
import ./board { Board }
import ./grid { Cell, Direction, steps_between }
import ./planes { strip_width }
import ./rules { Line, is_raised, is_taken, others }
import ./units { Attack, Occupancy, Unit }

// A line is some steps in one direction, and some in the next one clockwise.
data Course { first: Direction, firsts: Int, seconds: Int }

inline fn Course.new(start: Cell, end: Cell) -> Course {
  proved require is_lane_start(start) and is_lane_start(end)
  claim result.is_of(Line { start, end }) and result.length() <= 1 << 57

  south = end.row - start.row
  south_east = end.column - start.column + (end.row + 1) / 2 - (start.row + 1) / 2
  east = south_east - south
  if south >= 0 {
    if east >= 0 { return Course { first: :east, firsts: east, seconds: south } }
    if south_east >= 0 {
      return Course { first: :south_east, firsts: south_east, seconds: -east }
    }

    return Course { first: :south_west, firsts: south, seconds: -south_east }
  }

  if east <= 0 {
    return Course { first: :west, firsts: -east, seconds: -south }
  }

  if south_east <= 0 {
    return Course { first: :north_west, firsts: -south_east, seconds: east }
  }

  Course { first: :north_east, firsts: -south, seconds: south_east }
}

// What a shot can pass through. The unit that makes it has left the cells of `vacated`.
pub type Sight {
  pub readonly board: read Board,
  occupancy: read Occupancy,
  vacated: Piece,
  pub readonly units: ProofOnly<List<Unit>>,
}
  claim @occupancy.marks.layout == @board.layout
  claim every cell: Cell {
    is_taken(@units, cell) == (is_taken(@occupancy.units, cell) and not @vacated.holds(cell))
  }

pub fn Sight.new(board: Board, occupancy: Occupancy, shooter: Cell?) -> Sight {
  spec units = if shooter is some(cell) { others(occupancy.units, cell) } else { occupancy.units }
  proved require occupancy.marks.layout == board.layout
  claim identical(result.board, board) and result.units == units

  vacated = shooter.map(cell => Piece.of(cell)) else Piece { row: 0, strip: 0, bits: 0 }
  Sight { board, occupancy, vacated, units: proof_only(units) }
}

pub fn Sight.is_clear(self, start: Cell, end: Cell) -> Bool {
  claim result == rules.is_clear(@board, @units, Line { start, end })

  if not @board.has(start) or not @board.has(end) { return false }
  if @board.has_high(start) or @board.has_high(end) { return @is_raised_line_clear(start, end) }
  @clear_lanes(start, end, 1, raised_lanes: 0) != 0
}

// This is kept out of `is_clear`, where a second walk would slow down the first.
fn Sight.is_raised_line_clear(self, start: Cell, end: Cell) -> Bool {
  proved require @board.has(start) and @board.has(end) and is_raised(@board, Line { start, end })
  claim result == rules.is_clear(@board, @units, Line { start, end })

  @clear_lanes(start, end, 1, raised_lanes: 1) != 0
}

// Bit k of the lanes stands for the line that's k columns east of the given one. This returns those
// whose lines are clear. The raised lanes are those with a high end, which pass over units.
//
// The line passes between two neighboring cells of each ring around its start, and can only meet
// those. It crosses one of them or both, or else it runs along the edge between them.
pub inline fn Sight.clear_lanes(
  self,
  start: Cell,
  end: Cell,
  lanes: u32,
  raised_lanes: u32,
) -> u32 {
  spec line = Line { start, end }
  proved require is_lane_start(start) and is_lane_start(end)
  proved require every lane in 0..32 {
    if has_bit32(lanes, lane) {
      @board.has(east_of(start, lane))
        and @board.has(east_of(end, lane))
        and has_bit32(raised_lanes, lane) == is_raised(@board, in_lane(line, lane))
    }
  }

  claim every lane in 0..32 {
    has_bit32(result, lane)
      == (has_bit32(lanes, lane) and rules.is_clear(@board, @units, in_lane(line, lane)))
  }

  course = Course(start, end)
  (first, second) = (course.first, course.first.clockwise())
  length = course.firsts + course.seconds

  // Across the line, the gap between two neighbors counts as `length`, and this is in thirds.
  half_width = length + max(course.firsts, course.seconds)
  var clear = lanes, left = start, gap = 0
  proof lanes_have_rings(self, course, line)
  for ring in 1..length {
    invariant length == 0 or course.is_beside(line, ring - 1, left, gap)
    invariant every lane in 0..32 {
      has_bit32(clear, lane)
        == (has_bit32(lanes, lane) and @is_clear_to(in_lane(line, lane), first, ring - 1))
    }

    proof walk_goes_on(course, line, ring - 1, left, gap)
    gap += course.seconds
    is_turn = gap >= length
    if is_turn { gap -= length }
    left = left.neighbor(if is_turn { second } else { first })
    right = left.neighbor(second.clockwise())
    proof lanes_pass_ring(self, course, line, ring, left, gap)
    (crosses_left, crosses_right) = (3 * gap < half_width, 3 * (length - gap) < half_width)
    if crosses_left { clear &= @open_from(left, raised_lanes) }
    if crosses_right { clear &= @open_from(right, raised_lanes) }
    if not crosses_left and not crosses_right {
      clear &= @open_from(left, raised_lanes) | @open_from(right, raised_lanes)
    }

    if clear == 0 { break }
  }

  clear
}

// Returns a bit for each of the 32 cells from this one eastward, which is set if it doesn't block
// its lane.
inline fn Sight.open_from(self, cell: Cell, raised_lanes: u32) -> u32 {
  proved require cell.is_finite()
  claim every lane in 0..32 {
    has_bit32(result, lane) == @is_open(east_of(cell, lane), has_bit32(raised_lanes, lane))
  }

  (strip, shift) = (planes.strip_of(cell), cell.column & (strip_width - 1))
  shifted = u64(raised_lanes) << shift
  west = @open_in(strip, cell.row, raised_lanes: u32.wrap(shifted))
  east = @open_in(strip + 1, cell.row, raised_lanes: u32(shifted >> strip_width))
  u32.wrap((u64(west) | (u64(east) << strip_width)) >> shift)
}

// Returns those of a piece's cells that block a line, which may be a raised one.
pub inline fn Sight.obstacles_in(self, piece: Piece, is_raised: Bool) -> Piece {
  claim every cell: Cell {
    result.holds(cell) == (piece.holds(cell) and rules.blocks(@board, @units, cell, is_raised))
  }

  piece.only(~@open_in(piece.strip, piece.row, if is_raised { u32.max_value() } else { 0 }))
}

// The same as `open_from`, for the cells of one word. No unit blocks a raised lane.
inline fn Sight.open_in(self, strip: Int, row: Int, raised_lanes: u32) -> u32 {
  claim every cell: Cell {
    if cell.row == row and cell.column >> 5 == strip {
      has_bit32(result, cell.column & 31)
        == @is_open(cell, has_bit32(raised_lanes, cell.column & 31))
    }
  }

  on_board = @board.layout.bits_on_board(strip, row)
  if on_board == 0 { return 0 }
  proof area.piece_is_word(@board.layout, Piece { row, strip, bits: 0 })
  index = @board.layout.index(strip, row)
  vacated = if strip == @vacated.strip and row == @vacated.row { @vacated.bits } else { 0 }
  on_board & ~@board.cover[index] & (raised_lanes | vacated | ~@occupancy.units_in(index))
}

// The claims above are written in terms of these definitions, which are never compiled.

// A target is in an attack's range from one cell, and has a clear line from it if that's needed.
pub spec fn hits_from_cell(sight: Sight, attack: Attack, origin: Cell, target: Cell) -> Bool {
  attack.min_range <= steps_between(origin, target) <= attack.max_range
    and (not attack.is_direct
      or rules.is_clear(sight.board, sight.units, Line { start: origin, end: target }))
}

// The same, from any of all the cells that the attack can be made from.
pub spec fn hits_from_origins(
  sight: Sight,
  attack: Attack,
  origins: [Piece],
  target: Cell,
) -> Bool {
  opaque

  any origin: Cell {
    any_holds(origins, origin) and hits_from_cell(sight, attack, origin, target)
  }
}

spec fn Sight.is_open(self, cell: Cell, raised: Bool) -> Bool {
  not rules.blocks(@board, @units, cell, raised)
}

// Lane 0 may be a little way off the board, to the east or the west.
pub spec fn is_lane_start(cell: Cell) -> Bool {
  -64 <= cell.column <= (1 << 56) + 64 and 0 <= cell.row <= 1 << 56
}

pub spec fn east_of(cell: Cell, lane: Int) -> Cell {
  if cell.is_finite() and 0 <= lane < 32 {
    Cell { ..cell, column: cell.column + lane }
  } else {
    cell
  }
}

pub spec fn in_lane(line: Line, lane: Int) -> Line {
  Line { start: east_of(line.start, lane), end: east_of(line.end, lane) }
}

// A frame is a part of the board that's 32 columns by 16 or 32 rows, and a window is a bitboard of
// one. A window fits in a few vector registers, with a row in each lane.
import ./area { Piece }
import ./grid { Cell, Direction }
import ./planes { Layout, strip_width }

pub const short_rows = 16
pub const tall_rows = planes.min_stride

// A radius up to this one always fits in a frame.
pub const max_radius = 15

// A frame may straddle two strips. Its top row is even, so a lane is odd just when its row is.
pub type Frame {
  pub readonly rows: Size,
  top: Size,
  strip: Size,
  // How many of that strip's columns are west of the frame.
  shift: Int where 0 <= it < strip_width,
  // The indexes of its top row's two words. They're the same if it's all in one strip.
  pub readonly west: Size,
  pub readonly east: Size,
}

// Returns a frame that has all of the board's cells within some distance of one, if any frame does.
pub inline fn Frame.around(layout: Layout, center: Cell, radius: Int) -> Frame? {
  require layout.has(center), radius >= 0

  (left, right) = (max(center.column - radius, 0), min(center.column + radius, layout.width - 1))
  (top, bottom) = (max(center.row - radius, 0) & ~1, min(center.row + radius, layout.height - 1))
  if right - left >= strip_width or bottom - top >= tall_rows { return none }

  rows = if bottom - top < short_rows { short_rows } else { tall_rows }
  first_row = min(top, layout.stride - rows)
  (west_strip, east_strip) = (left / strip_width, right / strip_width)
  Frame {
    rows,
    top: first_row,
    strip: west_strip,
    shift: if west_strip == east_strip { 0 } else { left % strip_width },
    west: layout.index(west_strip, first_row),
    east: layout.index(east_strip, first_row),
  }
}

// Returns the part of a plane that's in the frame.
pub inline fn Frame.load<n>(self, plane: [u32]) -> [u32; n] {
  (west, east) = (plane[@west..@west + n], plane[@east..@east + n])
  var window = [u32(0); n]

  // The east word is shifted twice, so that none of it is left if the frame is in one strip.
  for k in 0..n {
    window[k] = (west[k] >> @shift) | ((east[k] <<% 1) <<% (31 - @shift))
  }

  window
}

// Returns a window of one cell.
pub inline fn Frame.only<n>(self, cell: Cell) -> [u32; n] {
  lane = u32(cell.row - @top)
  bit = u32(1) << (cell.column - @left())
  var window = [u32(0); n]
  for k in 0..n {
    window[k] = if u32(k) == lane { bit } else { 0 }
  }

  window
}

// Returns a window of the cells that are on the board.
pub inline fn Frame.on_board<n>(self, layout: Layout) -> [u32; n] {
  @rectangle<n>(Cell(0, 0), Cell(layout.width, layout.height))
}

// Returns a window of the cells whose column and row are both within some distance of a cell's.
pub inline fn Frame.square<n>(self, center: Cell, radius: Int) -> [u32; n] {
  start = Cell(center.column - radius, center.row - radius)
  @rectangle<n>(start, Cell(center.column + radius + 1, center.row + radius + 1))
}

// The end's column and row aren't included, and whatever is outside the frame is cut off.
inline fn Frame.rectangle<n>(self, start: Cell, end: Cell) -> [u32; n] {
  bits = @columns_before(end.column) & ~@columns_before(start.column)
  (first, last) = (u32((start.row - @top).clamp(0, n)), u32((end.row - @top).clamp(0, n)))
  var window = [u32(0); n]
  for k in 0..n {
    window[k] = if (first <= u32(k)) & (u32(k) < last) { bits } else { 0 }
  }

  window
}

inline fn Frame.columns_before(self, column: Int) -> u32 {
  u32((1 << (column - @left()).clamp(0, strip_width)) - 1)
}

inline fn Frame.left(self) -> Int { @strip * strip_width + @shift }

// Returns the parts of a window's row that are in the frame's west and east strips.
pub inline fn Frame.split(self, row: u32) -> (u32, u32) {
  (row <<% @shift, (row >> 1) >> (31 - @shift))
}

// Returns a window's cells, in reading order.
pub fn Frame.pieces(self, window: [u32]) -> List<Piece> {
  var pieces = List<Piece>()
  pieces.reserve(2 * window.size)
  for lane, bits in window {
    (west, east) = @split(bits)
    if west != 0 {
      pieces.push(Piece { row: @top + lane, strip: @strip, bits: west })
    }

    if east != 0 {
      pieces.push(Piece { row: @top + lane, strip: @strip + 1, bits: east })
    }
  }

  pieces
}

// Moves every cell of a window a step. Those that leave the frame are lost.
pub inline fn step<n>(window: [u32; n], direction: Direction) -> [u32; n] {
  var from_row = [u32(0); n], moved = [u32(0); n]
  match direction {
    :east | :west => from_row = window
    :south_east | :south_west => for k in 0..n {
      from_row[k] = if k > 0 { window[k - 1] } else { 0 }
    }
    :north_east | :north_west => for k in 0..n {
      from_row[k] = if k < n - 1 { window[k + 1] } else { 0 }
    }
  }

  // A step to an even row comes from an odd one, which sits further east, and the other way about.
  match direction {
    :east => for k in 0..n { moved[k] = from_row[k] <<% 1 }
    :west => for k in 0..n { moved[k] = from_row[k] >> 1 }
    :south_east | :north_east => for k in 0..n { moved[k] = from_row[k] <<% (1 - (k & 1)) }
    :south_west | :north_west => for k in 0..n { moved[k] = from_row[k] >> (k & 1) }
  }

  moved
}

// Returns the cells that are beside any of a window's.
pub inline fn neighbors<n>(window: [u32; n]) -> [u32; n] {
  level = either(step(window, :east), step(window, :west))
  south = either(step(window, :south_east), step(window, :south_west))
  north = either(step(window, :north_east), step(window, :north_west))
  either(level, either(south, north))
}

pub inline fn is_empty<n>(window: [u32; n]) -> Bool {
  var bits: u32 = 0
  for k in 0..n { bits |= window[k] }
  bits == 0
}

pub inline fn either<n>(a: [u32; n], b: [u32; n]) -> [u32; n] { combine(a, b, (x, y) => x | y) }

pub inline fn both<n>(a: [u32; n], b: [u32; n]) -> [u32; n] { combine(a, b, (x, y) => x & y) }

pub inline fn without<n>(a: [u32; n], b: [u32; n]) -> [u32; n] { combine(a, b, (x, y) => x & ~y) }

pub inline fn combine<n>(a: [u32; n], b: [u32; n], operation: fn(u32, u32) -> u32) -> [u32; n] {
  var window = [u32(0); n]
  for k in 0..n { window[k] = operation(a[k], b[k]) }
  window
}

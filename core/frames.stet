// A frame is a part of the board that's 32 columns by 16 or 32 rows, and a window is a bitboard of
// one. A window fits in a few vector registers, with a row in each lane.
part proofs/frames

import ./grid { Cell, Direction }
import ./planes { Layout, strip_width }
import ./rules { Region }

pub const short_rows = 16
pub const tall_rows = planes.min_stride

// A frame has at least this many columns on each side of its center, unless the board ends first.
pub const frame_radius = 15

// Some rows of one strip, which is how a search hands over the cells that it has found.
pub type Block = [u32; short_rows]

// A frame may straddle two strips. Its top row is even, so a lane is odd just when its row is.
pub type Frame {
  pub readonly top: Size,
  pub readonly left: Size,
  // The indexes of its top row's two words. They're the same if it's all in one strip.
  pub readonly west: Size,
  pub readonly east: Size,
  pub readonly layout: ProofOnly<Layout>,
}
  claim @top % 2 == 0 and @left + strip_width <= max(@layout.width, strip_width)
  claim @west == (@left >> 5) * @layout.stride + @top
  claim @east == if @left & 31 == 0 { @west } else { @west + @layout.stride }

pub spec fn Frame.region(self, rows: Int) -> Region {
  Region { left: @left, top: @top, right: @left + strip_width, bottom: @top + rows }
}

// Says whether a window of the frame has a cell of the board.
pub spec fn Frame.shows(self, window: [u32], cell: Cell) -> Bool {
  opaque

  claim if result { @region(window.size).has(cell) }

  @region(window.size).has(cell) and has_bit32(window[cell.row - @top], cell.column - @left)
}

// The frame is one of the layout's, and has a cell as near its middle as the board's edges allow.
pub spec fn Frame.is_around(self, layout: Layout, center: Cell, rows: Int) -> Bool {
  @layout == layout
    and @top + rows <= layout.stride
    and @region(rows).has(center)
    and @region(rows).has_columns_near(layout, center, frame_radius)
}

// Returns the frame of n rows that has a cell in its middle, or as near as the board's edges allow.
pub inline fn Frame.around<n>(layout: Layout, center: Cell) -> Frame {
  require layout.has(center)
  claim result.is_around(layout, center, n)
  claim result.left == max(min(center.column - frame_radius, layout.width - strip_width), 0)
  claim result.top == max(min(center.row - (n / 2 - 1), layout.height + 1 - n), 0) / 2 * 2

  left = max(min(center.column - frame_radius, layout.width - strip_width), 0)
  top = max(min(center.row - (n / 2 - 1), layout.height + 1 - n), 0) & ~1
  west = layout.index(left / strip_width, top)
  Frame {
    top,
    left,
    west,
    east: if left % strip_width == 0 { west } else { west + layout.stride },
    layout: proof_only(layout),
  }
}

// Returns the part of a plane that's in the frame. The plane starts at an offset in some words.
pub inline fn Frame.load<n>(self, words: [u32], offset: Size) -> [u32; n] {
  claim if @top + n <= @layout.stride {
    every cell: Cell {
      @shows(result, cell) == (@region(n).has(cell) and @layout.bit(words, offset, cell))
    }
  } by {
    window_is_loaded(self, words, offset, result)
  }

  (west, east) =
    (words[offset + @west..offset + @west + n], words[offset + @east..offset + @east + n])
  shift = @left & (strip_width - 1)
  in_west = u32.max_value() <<% shift
  window_of<n>(k => ((west[k] & in_west) | (east[k] & ~in_west)).rotate_right(shift))
}

// Loads each of several planes that follow each other, and checks their bounds just once.
pub inline fn Frame.load_each<n, count>(self, layout: Layout, words: [u32]) -> [[u32; n]; count] {
  require @west <= @east, (count - 1) * layout.size + @east + n <= words.size
  claim if @top + n <= @layout.stride {
    every plane in 0..count {
      every cell: Cell {
        @shows(result[plane], cell)
          == (@region(n).has(cell) and @layout.bit(words, plane * layout.size, cell))
      }
    }
  }

  var windows = [[u32(0); n]; count]
  for plane in 0..count {
    invariant if @top + n <= @layout.stride {
      every i in 0..plane {
        every cell: Cell {
          @shows(windows[i], cell)
            == (@region(n).has(cell) and @layout.bit(words, i * layout.size, cell))
        }
      }
    }

    windows[plane] = @load<n>(words, plane * layout.size)
  }

  windows
}

// Returns a window of one cell.
pub inline fn Frame.only<n>(self, cell: Cell) -> [u32; n] {
  claim if @region(n).has(cell) {
    every other: Cell { @shows(result, other) == (other == cell) }
  }

  lane = u32(cell.row - @top)
  bit = u32(1) << (cell.column - @left)
  window_of<n>(k => if u32(k) == lane { bit } else { 0 })
}

// Returns a window of a short frame, as a tall frame around the same cell sees it.
pub inline fn Frame.heighten(self, short: Frame, window: Block) -> [u32; tall_rows] {
  claim if short.left == @left and @top <= short.top <= @top + short_rows {
    every cell: Cell { @shows(result, cell) == short.shows(window, cell) }
  }

  above = u32(short.top - @top)
  window_of<tall_rows>(k => {
    lane = u32(k) -% above
    bits = window[Int(lane & 15)]
    if lane < short_rows { bits } else { 0 }
  })
}

// Says whether the frame has all of the board's rows that are within some distance of a window's.
pub inline fn Frame.has_rows_near<n>(self, layout: Layout, window: [u32; n], margin: Int) -> Bool {
  claim if result {
    every cell: Cell {
      if @shows(window, cell) { @region(n).has_rows_near(layout, cell, margin) }
    }
  }

  has_margin(used_rows(window), margin, @top, n, layout.height)
}

pub inline fn Frame.has_columns_near<n>(
  self,
  layout: Layout,
  window: [u32; n],
  margin: Int,
) -> Bool {
  claim if result {
    every cell: Cell {
      if @shows(window, cell) { @region(n).has_columns_near(layout, cell, margin) }
    }
  }

  var columns: u32 = 0
  for k in 0..n {
    invariant every i in 0..k {
      every bit in 0..32 {
        if has_bit32(window[i], bit) { has_bit32(columns, bit) }
      }
    }

    columns |= window[k]
  }

  has_margin(columns, margin, @left, strip_width, layout.width)
}

// A frame has `size` of the board's `total` rows or columns, from `start`, and a bit is set for
// each that's in use. This says whether each end has a margin of unused ones, or is the board's
// edge.
pub inline fn has_margin(used: u64, margin: Int, start: Int, size: Int, total: Int) -> Bool {
  claim every k in 0..64 {
    if result and has_bit(used, k) {
      (start == 0 or k >= margin) and (start + size >= total or k + margin < size)
    }
  }

  (start == 0 or used.trailing_zeros() >= margin)
    and (start + size >= total or used.bit_width() + margin <= size)
}

// Returns a band of a window's rows, as a block for each strip that the frame may be in.
pub inline fn Frame.split<n>(self, window: [u32; n], band: Size) -> [Block; 2] {
  require band < n / short_rows
  claim every cell: Cell {
    are_in_blocks(@left >> 5, @top + band * short_rows, result, cell)
      == (@shows(window, cell) and (cell.row - @top) >> 4 == band)
  } by {
    row_is_split(self, window, band, result, cell)
  }

  claim if @left & 31 == 0 {
    every bits in result[1] { bits == 0 }
  }

  shift = @left & (strip_width - 1)
  in_west = u32.max_value() <<% shift
  rows = window_of<short_rows>(k => window[band * short_rows + k].rotate_left(shift))
  [window_of<short_rows>(k => rows[k] & in_west), window_of<short_rows>(k => rows[k] & ~in_west)]
}

// Says whether a cell is in one of some blocks, which are side by side from a strip on.
pub spec fn are_in_blocks(strip: Int, top: Int, blocks: [Block], cell: Cell) -> Bool {
  blocks.get((cell.column >> 5) - strip) is some(block)
    and block.get(cell.row - top) is some(bits)
    and has_bit32(bits, cell.column & 31)
}

// Moves every cell of a window a step. Those that leave the frame are lost.
pub inline fn step<n>(window: [u32; n], direction: Direction) -> [u32; n] {
  claim every frame: Frame {
    every cell: Cell {
      frame.shows(result, cell)
        == (frame.region(n).has(cell) and frame.shows(window, cell.neighbor(direction.opposite())))
    }
  } by {
    unfold frame.shows(result, cell)
    if frame.region(n).has(cell) {
      unfold frame.shows(window, cell.neighbor(direction.opposite()))
    }

    cases direction
  }

  // A step to an even row comes from an odd one, which sits further east, and the other way about.
  match direction {
    :east => window_of<n>(k => window[k] <<% 1)
    :west => window_of<n>(k => window[k] >> 1)
    :south_east => slant_east(to_south(window))
    :south_west => slant_west(to_south(window))
    :north_east => slant_east(to_north(window))
    :north_west => slant_west(to_north(window))
  }
}

inline fn to_south<n>(window: [u32; n]) -> [u32; n] {
  claim every k in 0..n {
    result[k] == if k > 0 { window[k - 1] } else { 0 }
  }

  var moved = [u32(0); n]
  for k in 0..n {
    moved[k] = if k > 0 { window[k - 1] } else { 0 }
  }

  moved
}

inline fn to_north<n>(window: [u32; n]) -> [u32; n] {
  claim every k in 0..n {
    result[k] == if k < n - 1 { window[k + 1] } else { 0 }
  }

  var moved = [u32(0); n]
  for k in 0..n {
    moved[k] = if k < n - 1 { window[k + 1] } else { 0 }
  }

  moved
}

inline fn slant_east<n>(window: [u32; n]) -> [u32; n] {
  window_of<n>(k => window[k] <<% (1 - (k & 1)))
}

inline fn slant_west<n>(window: [u32; n]) -> [u32; n] { window_of<n>(k => window[k] >> (k & 1)) }

// Returns the cells that are beside any of a window's. It adds rather than shifts to go east, since
// more of a processor's units can add.
pub inline fn neighbors<n>(window: [u32; n]) -> [u32; n] {
  claim every frame: Frame {
    every cell: Cell {
      frame.shows(result, cell)
        == (frame.region(n).has(cell)
          and any side: Direction { frame.shows(window, cell.neighbor(side)) })
    }
  } by {
    neighbors_are_shown(frame, window, result, cell)
  }

  east = window_of<n>(k => window[k] +% window[k])
  west = window_of<n>(k => window[k] >> 1)
  touched = window_of<n>(k => window[k] | (if k & 1 == 1 { east[k] } else { west[k] }))
  either(either(to_south(touched), to_north(touched)), either(east, west))
}

// Finding a bit for each row takes one instruction, and merging all the rows would take several.
pub inline fn is_empty<n>(window: [u32; n]) -> Bool {
  claim result == every k in 0..n { window[k] == 0 }
  claim if result {
    every frame: Frame {
      every cell: Cell { not frame.shows(window, cell) }
    }
  }

  merged = window_of<short_rows>(k => window[k] | window[n - short_rows + k])
  used_rows(merged) == 0
}

pub inline fn used_rows<n>(window: [u32; n]) -> u32 {
  claim every k in 0..32 { has_bit32(result, k) == (k < n and window[k] != 0) }
  claim (result == 0) == every k in 0..n { window[k] == 0 }

  var rows: u32 = 0
  for k in 0..n {
    rows |= if window[k] != 0 { u32(1) << k } else { 0 }
  }

  rows
}

pub inline fn either<n>(a: [u32; n], b: [u32; n]) -> [u32; n] {
  claim every frame: Frame {
    every cell: Cell {
      frame.shows(result, cell) == (frame.shows(a, cell) or frame.shows(b, cell))
    }
  }

  window_of<n>(k => a[k] | b[k])
}

pub inline fn both<n>(a: [u32; n], b: [u32; n]) -> [u32; n] {
  claim every frame: Frame {
    every cell: Cell {
      frame.shows(result, cell) == (frame.shows(a, cell) and frame.shows(b, cell))
    }
  }

  window_of<n>(k => a[k] & b[k])
}

pub inline fn without<n>(a: [u32; n], b: [u32; n]) -> [u32; n] {
  claim every frame: Frame {
    every cell: Cell {
      frame.shows(result, cell) == (frame.shows(a, cell) and not frame.shows(b, cell))
    }
  }

  window_of<n>(k => a[k] & ~b[k])
}

pub inline fn window_of<n>(row: fn(Int) -> u32) -> [u32; n] {
  claim every k in 0..n { result[k] == row(k) }

  var window = [u32(0); n]
  for k in 0..n { window[k] = row(k) }
  window
}

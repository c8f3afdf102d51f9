// Why a window's bits are the cells that they should be.
part of frames

// A row that straddles two words, with its first cell at some bit of the western one.
pub spec fn straddled(west: u32, east: u32, shift: Int) -> u32 {
  require 0 <= shift < 32
  claim every k in 0..32 {
    has_bit32(result, k)
      == if k + shift < 32 { has_bit32(west, k + shift) } else { has_bit32(east, k + shift - 32) }
  } by bits

  in_west = u32.max_value() <<% shift
  ((west & in_west) | (east & ~in_west)).rotate_right(shift)
}

proof fn window_is_loaded(frame: Frame, words: [u32], offset: Int, window: [u32]) {
  require frame.top + window.size <= frame.layout.stride,
    0 <= offset,
    offset + frame.east + window.size <= words.size
  require every k in 0..window.size {
    window[k]
      == straddled(words[offset + frame.west + k], words[offset + frame.east + k], frame.left & 31)
  }

  claim every cell: Cell {
    frame.shows(window, cell)
      == (frame.region(window.size).has(cell) and frame.layout.bit(words, offset, cell))
  } by {
    if frame.region(window.size).has(cell) {
      prove frame.layout.word_of(cell)
        == cell.row
          - frame.top
          + if cell.column >> 5 == frame.left >> 5 { frame.west } else { frame.east }
    }
  }
}

// The cells of a row that are beside those of the row above or below it.
spec fn touched_by(window: [u32], k: Int) -> u32 {
  bits = window.get(k) else return 0
  bits | (if k & 1 == 1 { bits +% bits } else { bits >> 1 })
}

proof fn neighbors_are_shown(frame: Frame, window: [u32], beside: [u32], cell: Cell) {
  require beside.size == window.size, window.size <= tall_rows
  require every k in 0..window.size {
    beside[k]
      == (touched_by(window, k - 1) | touched_by(window, k + 1))
        | ((window[k] +% window[k]) | (window[k] >> 1))
  }

  claim frame.shows(beside, cell)
    == (frame.region(window.size).has(cell)
      and any side: Direction { frame.shows(window, cell.neighbor(side)) })

  if not frame.region(window.size).has(cell) { return }
}

pub proof fn zeros_show_nothing(frame: Frame, window: [u32]) {
  require every bits in window { bits == 0 }
  claim every cell: Cell { not frame.shows(window, cell) }
}

// The part of a row that falls in the western of the two words that it straddles, or the eastern.
pub spec fn spilled(bits: u32, shift: Int, is_west: Bool) -> u32 {
  require 0 <= shift < 32
  claim every k in 0..32 {
    has_bit32(result, k) == has_bit32(bits, if is_west { k - shift } else { k + 32 - shift })
  } by bits

  in_west = u32.max_value() <<% shift
  bits.rotate_left(shift) & if is_west { in_west } else { ~in_west }
}

proof fn row_is_split(frame: Frame, window: [u32], band: Int, blocks: [Block; 2], cell: Cell) {
  require 0 <= band, (band + 1) * short_rows <= window.size <= tall_rows
  require every k in 0..short_rows {
    blocks[0][k] == spilled(window[band * short_rows + k], frame.left & 31, true)
      and blocks[1][k] == spilled(window[band * short_rows + k], frame.left & 31, false)
  }

  claim are_in_blocks(frame.left >> 5, frame.top + band * short_rows, blocks, cell)
    == (frame.shows(window, cell) and (cell.row - frame.top) >> 4 == band)
}

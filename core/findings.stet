// Where a search puts the cells that it finds for a unit. Each of them is put there just once.
import ./area { Piece, any_holds, are_on }
import ./fields { Field, Tiles, field_bands }
import ./frames { Block, Frame, are_in_blocks, short_rows }
import ./grid { Cell }
import ./numbers { Numbers }
import ./planes { Layout, strip_width }

pub type Findings = counts(Numbers) | pieces(List<Piece>)

pub inline fn Findings.add_window<n>(edit self, layout: Layout, frame: Frame, window: [u32; n]) {
  proved require @is_ready(layout) and frame.layout == layout and frame.top + n <= layout.stride
  claim @follows(old self, layout)
  claim every cell: Cell {
    if layout.has(cell) {
      @tally(cell) == (old self).tally(cell) + Int(frame.shows(window, cell))
    }
  }

  for band in 0..n / short_rows {
    invariant every cell: Cell {
      if layout.has(cell) {
        @tally(cell)
          == (old self).tally(cell)
            + Int(frame.shows(window, cell) and (cell.row - frame.top) >> 4 < band)
      }
    }

    @add_band(
      layout,
      frame.left / strip_width,
      frame.top + band * short_rows,
      frame.split(window, band),
    )
  }
}

pub inline fn Findings.add_tiles(edit self, layout: Layout, field: Field, all: Tiles) {
  proved require @is_ready(layout) and field.layout == layout
  claim @follows(old self, layout)
  claim every cell: Cell {
    if layout.has(cell) {
      @tally(cell) == (old self).tally(cell) + Int(field.shows(all, cell))
    }
  }

  for band in 0..field_bands {
    invariant every cell: Cell {
      if layout.has(cell) {
        @tally(cell)
          == (old self).tally(cell)
            + Int(field.shows(all, cell) and field.tile_at(cell) >> 1 < band)
      }
    }

    if fields.is_empty(fields.either(all[2 * band], all[2 * band + 1])) { continue }
    @add_band(
      layout,
      field.left / strip_width,
      field.top + band * short_rows,
      field.split(all, band),
    )
  }
}

pub inline fn Findings.add_pieces(edit self, layout: Layout, take found: List<Piece>) {
  proved require @is_ready(layout) and are_on(layout, found)
  claim @follows(old self, layout)
  claim every cell: Cell {
    @tally(cell) == (old self).tally(cell) + Int(any_holds(found, cell))
  }

  match edit self {
    :counts(counts) => count_pieces(layout, found, edit counts)
    :pieces(pieces) => pieces.append(found)
  }
}

// Findings keep their kind, so whoever made them can prove which of these two to call.
pub inline fn Findings.into_pieces(take self) -> List<Piece> {
  proved require self is :pieces(_)

  :pieces(pieces) = take self else panic("they're counts")
  pieces
}

pub inline fn Findings.into_counts(take self) -> Numbers {
  proved require self is :counts(_)

  :counts(counts) = take self else panic("they're pieces")
  counts
}

inline fn count_pieces(layout: Layout, pieces: [Piece], edit counts: Numbers) {
  proved require counts.layout == layout and are_on(layout, pieces)
  claim counts.layout == layout
  claim every cell: Cell {
    counts.value(cell) == (old counts).value(cell) + Int(any_holds(pieces, cell))
  }

  for piece in pieces {
    proof area.piece_is_word(layout, piece)
    counts.increment(layout.index(piece.strip, piece.row), piece.bits)
  }
}

// Adds some blocks that are side by side. The last may be off the planes, if it's empty.
inline fn Findings.add_band<count>(
  edit self,
  layout: Layout,
  strip: Size,
  top: Size,
  blocks: [Block; count],
) {
  proved require @follows(self, layout) and @is_before(0, top) and top + short_rows <= layout.stride
  proved require every side in 0..count {
    has_strip(layout, strip + side) or every bits in blocks[side] { bits == 0 }
  }

  claim @follows(old self, layout) and @is_before(0, top + short_rows)
  claim every cell: Cell {
    if layout.has(cell) {
      @tally(cell) == (old self).tally(cell) + Int(are_in_blocks(strip, top, blocks, cell))
    }
  }

  for side in 0..count {
    invariant every cell: Cell {
      if layout.has(cell) {
        @tally(cell)
          == (old self).tally(cell)
            + Int(are_in_blocks(strip, top, blocks, cell) and cell.column >> 5 < strip + side)
      }
    }

    if not frames.is_empty(blocks[side]) { @add_block(layout, strip + side, top, blocks[side]) }
  }
}

// Some of a block's cells may be off the board. They're counted, since no one can ask about them.
inline fn Findings.add_block(edit self, layout: Layout, strip: Size, top: Size, block: Block) {
  proved require @follows(self, layout)
    and @is_before(strip, top)
    and has_strip(layout, strip)
    and top + short_rows <= layout.stride
  claim @follows(old self, layout) and @is_before(strip + 1, top)
  claim every cell: Cell {
    if layout.has(cell) {
      @tally(cell) == (old self).tally(cell) + Int(is_in_block(strip, top, block, cell))
    }
  }

  match edit self {
    :counts(counts) => counts.increment_block(layout.index(strip, top), block)
    :pieces(pieces) => list_block(layout, strip, top, block, edit pieces)
  }
}

simd fn list_block(layout: Layout, strip: Int, top: Int, block: Block, edit pieces: List<Piece>) {
  proved require are_on(layout, pieces) and are_before(pieces, strip, top)
  claim are_on(layout, pieces) and are_before(pieces, strip + 1, top)
  claim every cell: Cell {
    if layout.has(cell) {
      Int(any_holds(pieces, cell))
        == Int(any_holds(old pieces, cell)) + Int(is_in_block(strip, top, block, cell))
    }
  }

  var lanes = frames.used_rows(block)
  pieces.reserve(short_rows)
  while lanes != 0 {
    invariant are_on(layout, pieces) and are_before(pieces, strip + 1, top)

    invariant every piece in pieces {
      piece.strip != strip or not has_bit32(lanes, piece.row - top)
    }

    invariant every cell: Cell {
      if layout.has(cell) {
        (any piece in pieces { piece.holds(cell) })
          == ((any piece in old pieces { piece.holds(cell) })
            or is_in_block(strip, top, block, cell) and not has_bit32(lanes, cell.row - top))
      }
    }

    proof area.lowest_bit_is_cleared(lanes)
    lane = lanes.trailing_zeros()
    lanes &= lanes - 1
    bits = block[lane] & layout.bits_on_board(strip, top + lane)
    if bits != 0 { pieces.push(Piece { row: top + lane, strip, bits }) }
  }
}

// The claims above are written in terms of these definitions, which are never compiled.

// How many times a cell has been found.
pub spec fn Findings.tally(self, cell: Cell) -> Int {
  match self {
    :counts(counts) => counts.value(cell)
    :pieces(pieces) => Int(any_holds(pieces, cell))
  }
}

// Counts can take any number of units' cells, and pieces just one's.
pub spec fn Findings.is_ready(self, layout: Layout) -> Bool {
  match self {
    :counts(counts) => counts.layout == layout
    :pieces(pieces) => pieces.size == 0
  }
}

// They're of the same kind as some earlier findings, and belong to a board.
pub spec fn Findings.follows(self, earlier: Findings, layout: Layout) -> Bool {
  match self {
    :counts(counts) => earlier is :counts(_) and counts.layout == layout
    :pieces(pieces) => earlier is :pieces(_) and are_on(layout, pieces)
  }
}

spec fn Findings.is_before(self, strip: Int, top: Int) -> Bool {
  if self is :pieces(pieces) { are_before(pieces, strip, top) }
}

// The pieces are all above a block, or to its west.
spec fn are_before(pieces: [Piece], strip: Int, top: Int) -> Bool {
  every piece in pieces {
    piece.row < top or (piece.row < top + short_rows and piece.strip < strip)
  }
}

spec fn has_strip(layout: Layout, strip: Int) -> Bool {
  strip < if layout.stride == planes.min_stride { 1 } else { max(layout.strips, 2) }
}

spec fn is_in_block(strip: Int, top: Int, block: Block, cell: Cell) -> Bool {
  cell.column >> 5 == strip
    and block.get(cell.row - top) is some(bits)
    and has_bit32(bits, cell.column & 31)
}

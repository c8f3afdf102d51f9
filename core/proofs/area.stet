// Why sorting pieces, and drawing them on a canvas, loses and repeats no cell.
part of area

pub proof fn lowest_bit_is_cleared(bits: u32) {
  require bits != 0
  claim bits.trailing_zeros() < 32 and has_bit32(bits, bits.trailing_zeros())
  claim every k in 0..32 {
    if has_bit32(bits, k) { k >= bits.trailing_zeros() }
  } by bits

  claim (bits & (bits - 1)).count_ones() == bits.count_ones() - 1 by bits
  claim every k in 0..32 {
    has_bit32(bits & (bits - 1), k) == (has_bit32(bits, k) and k != bits.trailing_zeros())
  } by bits
}

pub proof fn bits_are_within(bits: u32) {
  claim every k in 0..32 {
    if has_bit32(bits, k) { bits.trailing_zeros() <= k < bits.bit_width() }
  } by bits

  claim if bits != 0 {
    has_bit32(bits, bits.trailing_zeros()) and has_bit32(bits, bits.bit_width() - 1)
  } by bits
}

spec fn index_of(layout: Layout, piece: Piece) -> Int { piece.strip * layout.stride + piece.row }

// A piece's cells are the ones at its index.
pub proof fn piece_is_word(layout: Layout, piece: Piece) {
  require 0 <= piece.strip < layout.strips, 0 <= piece.row < layout.height
  claim 0 <= piece.strip * layout.stride + piece.row < layout.size
  claim every cell: Cell {
    layout.is_at(piece.strip * layout.stride + piece.row, cell) == piece.is_at(cell)
  }
}

// Each word that isn't 0 has been touched, just once.
spec fn is_tracked(layout: Layout, words: [u32], touched: [Piece]) -> Bool {
  opaque

  words.size == layout.size
    and are_on(layout, touched)
    and (every piece in touched {
      words.get(index_of(layout, piece)) is some(word) and word != 0
    })
    and every cell: Cell {
      if layout.bit(words, 0, cell) {
        layout.has(cell) and any piece in touched { piece.is_at(cell) }
      }
    }
}

proof fn piece_is_added(
  layout: Layout,
  before: [u32],
  noted: [Piece],
  added: Piece,
  words: [u32],
  touched: [Piece],
) {
  spec at = index_of(layout, added)

  require is_tracked(layout, before, noted),
    added.is_on(layout),
    added.bits != 0,
    0 <= at < before.size
  require words == before.with_item_at(at, before[at] | added.bits)
  require touched == if before[at] == 0 { noted + [added] } else { noted }

  claim is_tracked(layout, words, touched)
  claim every cell: Cell {
    layout.bit(words, 0, cell) == (layout.bit(before, 0, cell) or added.holds(cell))
  }

  claim every cell: Cell {
    if added.is_at(cell) {
      layout.bit(before, 0, cell) == has_bit32(before[at], cell.column & 31)
    }
  }

  piece_is_word(layout, added)

  if before[at] != 0 {
    prove layout.bit(
      before,
      0,
      Cell(added.strip * strip_width + before[at].trailing_zeros(), added.row),
    )
  }
}

// The first few touched words have been moved to pieces.
spec fn is_drained(
  layout: Layout,
  before: [u32],
  touched: [Piece],
  words: [u32],
  pieces: [Piece],
  done: Int,
) -> Bool {
  words.size == before.size
    and pieces.size == touched.size
    and (every i in 0..words.size { words[i] == 0 or words[i] == before[i] })
    and every i in 0..pieces.size {
      at = index_of(layout, touched[i])
      pieces[i].row == touched[i].row
        and pieces[i].strip == touched[i].strip
        and 0 <= at < words.size
        and if i < done {
          words[at] == 0 and pieces[i].bits == before[at]
        } else {
          words[at] == before[at]
        }
    }
}

proof fn all_is_drained(
  layout: Layout,
  before: [u32],
  touched: [Piece],
  words: [u32],
  pieces: [Piece],
) {
  require is_tracked(layout, before, touched),
    is_drained(layout, before, touched, words, pieces, pieces.size)
  claim is_tracked(layout, words, []) and every cell: Cell { not layout.bit(words, 0, cell) }
  claim are_on(layout, pieces)
    and every cell: Cell { any_holds(pieces, cell) == layout.bit(before, 0, cell) }
}

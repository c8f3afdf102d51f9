// Sets of cells, as sparse bitboards. They only hold the words that aren't 0, so the work and the
// memory depend on how far a unit gets, and not on the size of the board.
part proofs/area

import ./grid { Cell, Direction }
import ./planes { Layout, Plane, strip_width }

// One word of a bitboard, and where it belongs.
pub data Piece { row: Int, strip: Int, bits: u32 }

pub fn Piece.of(cell: Cell) -> Piece {
  claim every other: Cell { result.holds(other) == (other == cell) }
  claim result.is_at(cell)

  Piece { row: cell.row, strip: planes.strip_of(cell), bits: planes.bit_of(cell) }
}

// Returns just those of its cells that are in a mask.
pub inline fn Piece.only(self, mask: u32) -> Piece { Piece { ..self, bits: @bits & mask } }

pub inline fn Piece.westmost(self) -> Cell {
  proved require @bits != 0
  claim @holds(result) and every cell: Cell {
    if @holds(cell) { result.column <= cell.column }
  }

  proof bits_are_within(@bits)
  Cell(@strip * strip_width + @bits.trailing_zeros(), @row)
}

pub inline fn Piece.eastmost(self) -> Cell {
  proved require @bits != 0
  claim @holds(result) and every cell: Cell {
    if @holds(cell) { cell.column <= result.column }
  }

  proof bits_are_within(@bits)
  Cell(@strip * strip_width + @bits.bit_width() - 1, @row)
}

// Moves all of its cells a step. That gives two pieces, since one cell may cross to the next strip.
pub inline fn Piece.step(self, direction: Direction) -> [Piece; 2] {
  claim every cell: Cell {
    if cell.is_finite() {
      (result[0].holds(cell) or result[1].holds(cell))
        == @holds(cell.neighbor(direction.opposite()))
    }
  } by {
    cases direction
  }

  row = @row + direction.rows
  columns = direction.columns_from(@row)
  (stayed, crossed) = match columns {
    1 => (@bits <<% 1, @bits >> 31)
    -1 => (@bits >> 1, @bits <<% 31)
    else => (@bits, u32(0))
  }

  [
    Piece { row, strip: @strip, bits: stayed },
    Piece { row, strip: @strip + columns, bits: crossed },
  ]
}

// The pieces are in reading order, and none is empty, so equal sets have equal lists.
pub type Area { internal readonly pieces: List<Piece> }
  claim every j in 0..@pieces.size {
    every i in 0..j { @pieces[i].is_before(@pieces[j]) }
  }

pub Area is Equal

// Each piece has to have some cells, and be at a different word.
internal fn Area.of(take pieces: List<Piece>) -> Area {
  proved require are_apart(pieces)
  claim every cell: Cell { result.holds(cell) == any_holds(pieces, cell) }

  pieces.sort_by(piece => (piece.row, piece.strip))
  Area { pieces }
}

pub fn Area.has(self, cell: Cell) -> Bool {
  claim result == @holds(cell)

  wanted = Piece.of(cell)
  at = @pieces.partition_point(piece => (piece.row, piece.strip) < (wanted.row, wanted.strip))
  @pieces.get(at) is some(piece) and piece.only(wanted.bits) == wanted
}

// Returns how many cells it has.
pub fn Area.count(self) -> Int { @pieces.sum(piece => piece.bits.count_ones()) }

// Returns its cells row by row, each from west to east.
pub fn Area.cells(self) -> List<Cell> {
  claim every cell: Cell { result.has(cell) == @holds(cell) }
  claim are_in_reading_order(result) and result.size == @count()

  var cells = List<Cell>()
  for at, piece in @pieces {
    invariant every cell: Cell {
      cells.has(cell) == any i in 0..at { @pieces[i].holds(cell) }
    }

    invariant are_in_reading_order(cells)
      and cells.size == @pieces[..at].sum(each => each.bits.count_ones())

    var bits = piece.bits
    spec before = cells
    while bits != 0 {
      invariant every k in 0..32 {
        if has_bit32(bits, k) { has_bit32(piece.bits, k) }
      }

      invariant every cell: Cell {
        cells.has(cell)
          == (before.has(cell) or piece.holds(cell) and not has_bit32(bits, cell.column & 31))
      }

      invariant are_in_reading_order(cells)
        and cells.size + bits.count_ones() == before.size + piece.bits.count_ones()
      invariant every cell in cells {
        every k in 0..32 {
          if has_bit32(bits, k) {
            (cell.row, cell.column) < (piece.row, piece.strip * strip_width + k)
          }
        }
      }

      proof lowest_bit_is_cleared(bits)
      cells.push(Cell { column: piece.strip * strip_width + bits.trailing_zeros(), row: piece.row })
      bits &= bits - 1
    }
  }

  cells
}

// Merges pieces that fall on the same word. It's made once and reused, since emptying it only
// visits the words that were touched.
pub type Canvas { pub readonly layout: Layout, words: Plane, touched: List<Piece> }
  claim is_tracked(@layout, @words, @touched)

pub fn Canvas.new(layout: Layout) -> Canvas {
  claim result.layout == layout and result.is_clear()

  words = layout.empty_plane()
  Canvas { layout, words, touched: [] }
}

// Adds the cells of a piece that are on the board, and returns those that weren't already there.
pub inline fn Canvas.add(edit self, piece: Piece) -> ignorable Piece {
  claim @layout == old @layout and result.row == piece.row and result.strip == piece.strip
  claim every cell: Cell {
    @holds(cell) == ((old self).holds(cell) or piece.holds(cell) and @layout.has(cell))
  }

  claim every cell: Cell {
    result.holds(cell) == (piece.holds(cell) and @layout.has(cell) and not (old self).holds(cell))
  }

  if piece.bits == 0 { return piece }
  added = piece.only(@layout.bits_on_board(piece.strip, piece.row))
  if added.bits == 0 { return added }

  edit word = @words[@layout.index(piece.strip, piece.row)]
  before = word
  word |= added.bits
  if before == 0 { @touched.push(added) }
  proof piece_is_added(@layout, old @words, old @touched, added, @words, @touched)
  added.only(~before)
}

pub inline fn Canvas.add_all(edit self, pieces: [Piece]) {
  claim @layout == old @layout
  claim every cell: Cell {
    @holds(cell) == ((old self).holds(cell) or @layout.has(cell) and any_holds(pieces, cell))
  }

  for piece in pieces { @add(piece) }
}

// Returns the cells of a word that are on the board, and haven't been added.
pub inline fn Canvas.missing(self, strip: Int, row: Int) -> Piece {
  require 0 <= strip < @layout.strips, 0 <= row < @layout.height
  claim result.row == row and result.strip == strip
  claim every cell: Cell {
    result.holds(cell) == (result.is_at(cell) and @layout.has(cell) and not @holds(cell))
  }

  bits = @layout.bits_on_board(strip, row) & ~@words[@layout.index(strip, row)]
  Piece { row, strip, bits }
}

pub inline fn Canvas.has(self, cell: Cell) -> Bool {
  claim result == @holds(cell)

  @layout.is_set(@words, cell)
}

// Returns those of a piece's cells that have been added.
pub inline fn Canvas.among(self, piece: Piece) -> Piece {
  proved require every cell: Cell {
    if piece.holds(cell) { @layout.has(cell) }
  }

  claim every cell: Cell { result.holds(cell) == (piece.holds(cell) and @holds(cell)) }

  piece.only(@words[@layout.index(piece.strip, piece.row)])
}

// Adds the cells that are a step away from a piece's.
pub inline fn Canvas.add_step(edit self, piece: Piece, direction: Direction) {
  claim @layout == old @layout
  claim every cell: Cell {
    @holds(cell)
      == ((old self).holds(cell)
        or @layout.has(cell) and piece.holds(cell.neighbor(direction.opposite())))
  }

  parts = piece.step(direction)
  @add(parts[0])
  @add(parts[1])
}

// Empties it, and returns what it held, as one piece for each word that wasn't 0.
pub fn Canvas.drain(edit self) -> List<Piece> {
  claim @layout == old @layout and @is_clear()
  claim are_on(@layout, result)
    and every cell: Cell { any_holds(result, cell) == (old self).holds(cell) }

  var pieces = copy @touched
  for at, edit piece in pieces {
    invariant is_drained(@layout, old @words, @touched, @words, pieces, at)

    piece.bits = replace(edit @words[@layout.index(piece.strip, piece.row)], 0)
  }

  proof all_is_drained(@layout, old @words, @touched, @words, pieces)
  @touched.clear()
  pieces
}

// The claims above are written in terms of these definitions, which are never compiled.

internal spec fn Area.holds(self, cell: Cell) -> Bool { any_holds(@pieces, cell) }

spec fn are_in_reading_order(cells: [Cell]) -> Bool {
  every j in 0..cells.size {
    every i in 0..j {
      (cells[i].row, cells[i].column) < (cells[j].row, cells[j].column)
    }
  }
}

pub spec fn Canvas.holds(self, cell: Cell) -> Bool { @layout.bit(@words, 0, cell) }

pub spec fn Canvas.is_clear(self) -> Bool {
  every cell: Cell { not @holds(cell) }
}

pub spec fn Piece.is_at(self, cell: Cell) -> Bool {
  cell.row == @row and cell.column >> 5 == @strip
}

pub spec fn Piece.holds(self, cell: Cell) -> Bool {
  @is_at(cell) and has_bit32(@bits, cell.column & 31)
}

pub spec fn Piece.is_before(self, other: Piece) -> Bool {
  @row < other.row or (@row == other.row and @strip < other.strip)
}

pub spec fn any_holds(pieces: [Piece], cell: Cell) -> Bool {
  opaque

  any piece in pieces { piece.holds(cell) }
}

// No two pieces are at the same word.
pub spec fn are_apart(pieces: [Piece]) -> Bool {
  every j in 0..pieces.size {
    every i in 0..j {
      pieces[i].row != pieces[j].row or pieces[i].strip != pieces[j].strip
    }
  }
}

// The pieces are at different words of a board, and all their cells are on it.
pub spec fn are_on(layout: Layout, pieces: [Piece]) -> Bool {
  are_apart(pieces) and every piece in pieces { piece.is_on(layout) }
}

pub spec fn Piece.is_on(self, layout: Layout) -> Bool {
  0 <= @strip < layout.strips and 0 <= @row < layout.height and every cell: Cell {
    if @holds(cell) { layout.has(cell) }
  }
}

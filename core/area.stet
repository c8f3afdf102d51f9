// Sets of cells, as sparse bitboards. They only hold the words that aren't 0, so the work and the
// memory depend on how far a unit gets, and not on the size of the board.
import ./grid { Cell, Direction }
import ./planes { Layout, Plane, strip_width }

// One word of a bitboard, and where it belongs.
pub data Piece { row: Int, strip: Int, bits: u32 }

pub fn Piece.of(cell: Cell) -> Piece {
  Piece { row: cell.row, strip: planes.strip_of(cell), bits: planes.bit_of(cell) }
}

// Returns just those of its cells that are in a mask.
pub inline fn Piece.only(self, mask: u32) -> Piece { Piece { ..self, bits: @bits & mask } }

// Moves all of its cells a step. That gives two pieces, since one cell may cross to the next strip.
pub inline fn Piece.step(self, direction: Direction) -> [Piece; 2] {
  row = @row + direction.rows
  columns = direction.columns_from(@row)
  (stayed, crossed) = match columns {
    1 => (@bits <<% 1, @bits >> 31)
    -1 => (@bits >> 1, @bits <<% 31)
    else => (@bits, u32(0))
  }

  [
    Piece { row, strip: @strip, bits: stayed },
    Piece { row, strip: @strip + columns, bits: crossed },
  ]
}

// The pieces are in reading order, and none is empty, so equal sets have equal lists.
pub type Area { internal readonly pieces: List<Piece> }

pub Area is Equal

// Each piece has to have some cells, and be at a different word.
internal fn Area.of(take pieces: List<Piece>) -> Area {
  pieces.sort_by(piece => (piece.row, piece.strip))
  Area { pieces }
}

pub fn Area.has(self, cell: Cell) -> Bool {
  wanted = Piece.of(cell)
  at = @pieces.partition_point(piece => (piece.row, piece.strip) < (wanted.row, wanted.strip))
  @pieces.get(at) is some(piece) and piece.only(wanted.bits) == wanted
}

// Returns how many cells it has.
pub fn Area.count(self) -> Int { @pieces.sum(piece => piece.bits.count_ones()) }

// Returns its cells row by row, each from west to east.
pub fn Area.cells(self) -> List<Cell> {
  var cells = List<Cell>()
  for piece in @pieces {
    var bits = piece.bits
    while bits != 0 {
      cells.push(Cell { column: piece.strip * strip_width + bits.trailing_zeros(), row: piece.row })
      bits &= bits - 1
    }
  }

  cells
}

// Merges pieces that fall on the same word. It's made once and reused, since emptying it only
// visits the words that were touched.
pub type Canvas { layout: Layout, words: Plane, touched: List<Piece> }

pub fn Canvas.new(layout: Layout) -> Canvas {
  Canvas { layout, words: layout.empty_plane(), touched: [] }
}

// Adds the cells of a piece that are on the board, and returns those that weren't already there.
pub inline fn Canvas.add(edit self, piece: Piece) -> ignorable Piece {
  if piece.bits == 0 { return piece }
  added = piece.only(@layout.bits_on_board(piece.strip, piece.row))
  if added.bits == 0 { return added }

  edit word = @words[@layout.index(piece.strip, piece.row)]
  before = word
  word |= added.bits
  if before == 0 { @touched.push(added) }
  added.only(~before)
}

// Adds the cells that are a step away from a piece's.
pub inline fn Canvas.add_step(edit self, piece: Piece, direction: Direction) {
  for part in piece.step(direction) { @add(part) }
}

// Empties it, and returns what it held, as one piece for each word that wasn't 0.
pub fn Canvas.drain(edit self) -> List<Piece> {
  pieces = @touched.map(piece => {
    Piece { ..piece, bits: replace(edit @words[@layout.index(piece.strip, piece.row)], 0) }
  })

  @touched.clear()
  pieces
}

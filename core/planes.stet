// Bitboards of any size. The board is cut into strips of 32 columns, and a plane has a word for
// each row of each strip, whose lowest bit is the westmost cell. A strip's rows are next to each
// other in memory, since a unit's surroundings are a few rows of one or two strips.
import ./grid { Cell }

pub const strip_width = 32

// A strip is padded to an even number of rows, and to at least this many, so that a frame always
// fits in it (frames.stet).
pub const min_stride = 32

// A board that's larger than a frame is padded until a field fits in it (fields.stet).
pub const field_rows = 64

// One bit for each cell of a board. Bits that aren't on the board are always 0.
pub type Plane = List<u32>

// Says where each cell's bit is. The stride is the number of words in a strip.
pub type Layout {
  pub readonly width: Size,
  pub readonly height: Size,
  pub readonly strips: Size,
  pub readonly stride: Size,
  // The number of words in a plane.
  pub readonly size: Size,
}
  claim (@strips - 1) * strip_width < @width <= @strips * strip_width
  claim @height <= @stride and @stride % 2 == 0
  claim if @strips <= 1 and @height <= min_stride {
    @stride == min_stride and @size == min_stride
  } else {
    @stride >= field_rows and @size == max(@strips, 2) * @stride
  }

pub fn Layout.new(width: Size, height: Size) -> Layout {
  claim result.width == width and result.height == height

  strips = width.ceil_div(strip_width)
  if strips <= 1 and height <= min_stride {
    return Layout { width, height, strips, stride: min_stride, size: min_stride }
  }

  stride = max(height.round_up(2), field_rows)
  Layout { width, height, strips, stride, size: max(strips, 2) * stride }
}

// Says whether one frame has the whole board.
pub fn Layout.is_small(self) -> Bool { @stride == min_stride }

pub fn Layout.has(self, cell: Cell) -> Bool {
  0 <= cell.column < @width and 0 <= cell.row < @height
}

pub fn Layout.empty_plane(self) -> Plane {
  claim result.size == @size and every cell: Cell { not @bit(result, 0, cell) }

  List.filled(@size, u32(0))
}

pub fn Layout.index(self, strip: Int, row: Int) -> Int { strip * @stride + row }

pub fn Layout.index_of(self, cell: Cell) -> Int {
  require @has(cell)
  claim result == @word_of(cell)

  @index(strip_of(cell), cell.row)
}

// Returns the bits of a word that are on the board, which is none of them if the word isn't.
pub fn Layout.bits_on_board(self, strip: Int, row: Int) -> u32 {
  claim every k in 0..32 {
    has_bit32(result, k) == (0 <= strip * strip_width + k < @width and 0 <= row < @height)
  }

  claim result == 0 or (0 <= strip < @strips and 0 <= row < @height)

  if not (0 <= strip < @strips and 0 <= row < @height) { return 0 }
  u32.max_value() >> max((strip + 1) * strip_width - @width, 0)
}

pub fn Layout.is_set(self, plane: [u32], cell: Cell) -> Bool {
  claim result == @bit(plane, 0, cell)

  plane[@index_of(cell)] & bit_of(cell) != 0
}

pub fn Layout.set(self, edit plane: [u32], cell: Cell) {
  claim every other: Cell {
    @bit(plane, 0, other) == (other == cell or @bit(old plane, 0, other))
  }

  plane[@index_of(cell)] |= bit_of(cell)
}

// A shift rounds down, as a cell that's west of the board needs.
pub fn strip_of(cell: Cell) -> Int { cell.column >> 5 }

pub fn bit_of(cell: Cell) -> u32 { u32(1) << (cell.column & (strip_width - 1)) }

// Says whether a plane has room for a cell, which is on the board or in its padding.
pub spec fn Layout.covers(self, cell: Cell) -> Bool {
  strips = if @stride == min_stride { 1 } else { max(@strips, 2) }
  0 <= cell.column < strips * strip_width and 0 <= cell.row < @stride
}

// The index of the word that has a cell.
pub spec fn Layout.word_of(self, cell: Cell) -> Int { (cell.column >> 5) * @stride + cell.row }

// Says whether a cell is in the plane that starts at an offset in some words.
pub spec fn Layout.bit(self, words: [u32], offset: Int, cell: Cell) -> Bool {
  opaque

  claim if result { @covers(cell) }

  @covers(cell)
    and words.get(offset + @word_of(cell)) is some(word)
    and has_bit32(word, cell.column & 31)
}

pub spec fn Layout.is_at(self, index: Int, cell: Cell) -> Bool {
  @covers(cell) and @word_of(cell) == index
}

// Says whether a cell is among some bits that belong at an index.
pub spec fn Layout.in_word(self, index: Int, bits: u32, cell: Cell) -> Bool {
  @is_at(index, cell) and has_bit32(bits, cell.column & 31)
}

pub proof fn word_is_in_plane(layout: Layout, cell: Cell) {
  about layout.word_of(cell)

  require layout.covers(cell)

  claim 0 <= layout.word_of(cell) < layout.size
}

pub proof fn cells_are_apart(layout: Layout, a: Cell, b: Cell) {
  require layout.covers(a), layout.covers(b), layout.word_of(a) == layout.word_of(b)
  claim a.row == b.row and a.column >> 5 == b.column >> 5
}

// A plane has the same cells, wherever its words are.
pub proof fn same_plane(layout: Layout, a: [u32], a_at: Int, b: [u32], b_at: Int) {
  require every i in 0..layout.size { (a.get(a_at + i) else 0) == (b.get(b_at + i) else 0) }
  claim every cell: Cell { layout.bit(a, a_at, cell) == layout.bit(b, b_at, cell) }
}

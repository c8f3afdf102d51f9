// Why a tile's bits are the cells that they should be.
part of fields

// A row of a tile, or the nearest one of the tile above or below it.
spec fn row_of(above: Tile, here: Tile, below: Tile, k: Int) -> u64 {
  if k < 0 { above[tile_rows - 1] } else if k >= tile_rows { below[0] } else { here[k] }
}

// A row that straddles three words.
spec fn straddled(west: u32, middle: u32, east: u32, shift: Int) -> u64 {
  require 0 <= shift < 32

  (u64(frames.straddled(middle, east, shift)) <<% 32) | u64(frames.straddled(west, middle, shift))
}

pub proof fn halves_are_joined(low: u32, high: u32) {
  claim every k in 0..64 {
    has_bit((u64(high) <<% 32) | u64(low), k)
      == if k < 32 { has_bit32(low, k) } else { has_bit32(high, k - 32) }
  } by bits
}

proof fn band_is_loaded(
  field: Field,
  words: [u32],
  offset: Int,
  band: Int,
  loaded: [Tile; 2],
  cell: Cell,
) {
  spec (at, shift, k) = (offset + band * short_rows, field.left & 31, (cell.row - field.top) & 15)

  require field.region().has(cell),
    field.tile_at(cell) >> 1 == band,
    offset >= 0,
    field.east + at + short_rows <= words.size
  require loaded[k >> 3][k & 7] == straddled(
    words[field.west + at + k],
    words[field.middle + at + k],
    words[field.east + at + k],
    shift,
  )

  claim field.marks(loaded[field.tile_at(cell) & 1], cell) == field.layout.bit(words, offset, cell)

  spec (west, middle, east) =
    (words[field.west + at + k], words[field.middle + at + k], words[field.east + at + k])
  spec strip = (cell.column >> 5) - (field.left >> 5)
  halves_are_joined(frames.straddled(west, middle, shift), frames.straddled(middle, east, shift))
  prove field.layout.covers(cell)
  prove 0 <= strip <= 2
  prove field.layout.word_of(cell)
    == cell.row
      - field.top
      + if strip == 0 { field.west } else if strip == 1 { field.middle } else { field.east }
}

proof fn rows_are_added(field: Field, rows: u64, tile: Tile, index: Int) {
  require 0 <= index < field_tiles

  spec added = rows | (u64(used_rows(tile)) <<% (index * tile_rows))
  claim every k in 0..64 {
    if has_bit(rows, k) { has_bit(added, k) }
  }

  claim every cell: Cell {
    if field.marks(tile, cell) and field.tile_at(cell) == index {
      has_bit(added, cell.row - field.top)
    }
  }
}

proof fn unfold_beside(
  field: Field,
  above: Tile,
  here: Tile,
  below: Tile,
  cell: Cell,
  side: Direction,
) {
  require field.region().has(cell)

  spec other = cell.neighbor(side)
  claim field.marks_beside(above, here, below, cell, side)
    == (field.region().has(other)
      and has_bit(
        row_of(above, here, below, ((cell.row - field.top) & 7) + side.rows),
        other.column - field.left,
      ))
}

// The cells of a row that are beside those in it, or in the rows above and below it.
spec fn touched(here: u64, straight: u64, is_even: Bool) -> u64 {
  claim every k in 0..64 {
    has_bit(result, k)
      == (has_bit(here, k - 1)
        or has_bit(here, k + 1)
        or has_bit(straight, k)
        or has_bit(straight, if is_even { k - 1 } else { k + 1 }))
  } by bits

  (eastward, westward) = if is_even { (here | straight, here) } else { (here, here | straight) }
  straight | ((eastward +% eastward) | (westward >> 1))
}

proof fn neighbors_are_marked(
  field: Field,
  above: Tile,
  here: Tile,
  below: Tile,
  beside: Tile,
  cell: Cell,
) {
  spec k = (cell.row - field.top) & 7

  require beside[k] == touched(
    here[k],
    row_of(above, here, below, k - 1) | row_of(above, here, below, k + 1),
    k % 2 == 0,
  )
  require is_edged(above, below, field.tile_at(cell))

  claim field.marks(beside, cell)
    == any side: Direction { field.marks_beside(above, here, below, cell, side) }

  if not field.region().has(cell) { return }
  unfold_beside(field, above, here, below, cell, :south_east)
  unfold_beside(field, above, here, below, cell, :south_west)
  unfold_beside(field, above, here, below, cell, :north_west)
  unfold_beside(field, above, here, below, cell, :north_east)
  spec (column, slant) = (cell.column - field.left, if k % 2 == 0 { -1 } else { 1 })
  spec (upper, lower) = (row_of(above, here, below, k - 1), row_of(above, here, below, k + 1))
  prove k % 2 == cell.row & 1
  prove field.marks_beside(above, here, below, cell, :east) == has_bit(here[k], column + 1)
  prove field.marks_beside(above, here, below, cell, :west) == has_bit(here[k], column - 1)
  prove field.marks_beside(above, here, below, cell, :north_west)
    == has_bit(upper, column + min(slant, 0))
  prove field.marks_beside(above, here, below, cell, :north_east)
    == has_bit(upper, column + max(slant, 0))
  prove field.marks_beside(above, here, below, cell, :south_west)
    == has_bit(lower, column + min(slant, 0))
  prove field.marks_beside(above, here, below, cell, :south_east)
    == has_bit(lower, column + max(slant, 0))
}

pub proof fn no_cells_are_marked(field: Field) {
  claim every cell: Cell { not field.marks(no_cells, cell) }
}

proof fn a_word_has_a_bit(word: u64) {
  require word != 0
  claim word.trailing_zeros() < 64 and has_bit(word, word.trailing_zeros())
}

pub proof fn a_tile_is_empty_or_marks(field: Field, tile: Tile) {
  claim every k in 0..tile_rows {
    tile[k] == 0 or any cell: Cell { field.marks(tile, cell) }
  } by {
    spec cell = Cell(field.left + tile[k].trailing_zeros(), field.top + k)
    a_word_has_a_bit(tile[k])
    unfold field.marks(tile, cell)
    prove field.marks(tile, cell)
  }
}

// The part of a row that falls in one of the three words that it straddles.
spec fn spilled(bits: u64, shift: Int, strip: Int) -> u32 {
  require 0 <= shift < 32, 0 <= strip < 3

  (low, high) = (u32.wrap(bits), u32.wrap(bits >> 32))
  match strip {
    0 => frames.spilled(low, shift, true)
    1 => frames.spilled(low, shift, false) | frames.spilled(high, shift, true)
    else => frames.spilled(high, shift, false)
  }
}

proof fn row_is_spilled(bits: u64, shift: Int, strip: Int, k: Int) {
  require 0 <= shift < 32, 0 <= strip < 3, 0 <= k < 32
  claim has_bit32(spilled(bits, shift, strip), k) == has_bit(bits, strip * 32 + k - shift) by bits
}

proof fn band_is_split(
  field: Field,
  tiles: Tiles,
  band: BandIndex,
  blocks: [Block; 3],
  cell: Cell,
) {
  spec (shift, strip, k) = (
    field.left & 31,
    (cell.column >> 5) - (field.left >> 5),
    cell.row - field.top - band * short_rows,
  )

  require if 0 <= k < short_rows and 0 <= strip < 3 {
    blocks[strip][k] == spilled(tiles[2 * band + (k >> 3)][k & 7], shift, strip)
  }

  claim frames.are_in_blocks(field.left >> 5, field.top + band * short_rows, blocks, cell)
    == (field.shows(tiles, cell) and field.tile_at(cell) >> 1 == band)

  if not (0 <= k < short_rows and 0 <= strip < 3) { return }
  row_is_spilled(tiles[2 * band + (k >> 3)][k & 7], shift, strip, cell.column & 31)
}

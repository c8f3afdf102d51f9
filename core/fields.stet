// A field is a part of the board that's 64 columns by 64 rows, for a unit that gets too far for a
// frame. Its bitboards are too large for the registers, so they're worked on a tile at a time.
part proofs/fields

import ./frames { Block, has_margin, short_rows }
import ./grid { Cell, Direction }
import ./planes { Layout, field_rows, strip_width }
import ./rules { Region }

pub const tile_rows = 8
pub const field_tiles = field_rows / tile_rows
const field_columns = 2 * strip_width

// A field has at least this many rows and columns on each side of its center, unless the board ends
// first.
const field_radius = 31

// Eight rows of a field, which is one vector.
pub type Tile = [u64; tile_rows]
pub type TileIndex = Int where 0 <= it < field_tiles

// A band is two tiles, which are as tall as a block.
pub const field_bands = field_tiles / 2
pub type BandIndex = Int where 0 <= it < field_bands

// A bitboard of a whole field.
pub type Tiles = [Tile; field_tiles]

pub const no_cells: Tile = [0; tile_rows]
const even_rows: Tile = tile_of(k => if k % 2 == 0 { u64.max_value() } else { 0 })

// A field may straddle three strips. Its top row is even, so a lane is odd just when its row is.
pub type Field {
  pub readonly top: Size,
  pub readonly left: Size,
  // The indexes of its top row's words. The last two are the same if it's all in two strips.
  west: Size,
  middle: Size,
  east: Size,
  pub readonly layout: ProofOnly<Layout>,
}
  claim @top % 2 == 0 and @top + field_rows <= @layout.stride
  claim @left + field_columns <= max(@layout.width, field_columns)
  claim @west == (@left >> 5) * @layout.stride + @top and @middle == @west + @layout.stride
  claim @east == if @left & 31 == 0 { @middle } else { @middle + @layout.stride }

pub spec fn Field.region(self) -> Region {
  Region { left: @left, top: @top, right: @left + field_columns, bottom: @top + field_rows }
}

// The index of the tile that a cell of the board is in.
pub spec fn Field.tile_at(self, cell: Cell) -> Int { (cell.row - @top) >> 3 }

// Says whether a tile has a cell of the field, supposing that it's the tile for that cell's row.
pub spec fn Field.marks(self, tile: Tile, cell: Cell) -> Bool {
  opaque

  claim if result { @region().has(cell) }

  @region().has(cell) and has_bit(tile[(cell.row - @top) & 7], cell.column - @left)
}

pub spec fn Field.shows(self, tiles: [Tile], cell: Cell) -> Bool {
  tiles.get(@tile_at(cell)) is some(tile) and @marks(tile, cell)
}

// Says whether a cell's neighbor is in the cell's tile, or the one above or below it.
pub spec fn Field.marks_beside(
  self,
  above: Tile,
  here: Tile,
  below: Tile,
  cell: Cell,
  side: Direction,
) -> Bool {
  if not @region().has(cell) { return false }
  other = cell.neighbor(side)
  if @tile_at(other) < @tile_at(cell) { return @marks(above, other) }
  if @tile_at(other) > @tile_at(cell) { @marks(below, other) } else { @marks(here, other) }
}

// Returns the field that has a cell in its middle, or as near as the board's edges allow.
pub inline fn Field.around(layout: Layout, center: Cell) -> Field {
  require layout.has(center), not layout.is_small()
  claim result.layout == layout and result.region().has(center)

  left = max(min(center.column - field_radius, layout.width - field_columns), 0)
  top = max(min(center.row - field_radius, layout.stride - field_rows), 0) & ~1
  west = layout.index(left / strip_width, top)
  middle = west + layout.stride
  Field {
    top,
    left,
    west,
    middle,
    east: if left % strip_width == 0 { middle } else { middle + layout.stride },
    layout: proof_only(layout),
  }
}

// Returns the part of a plane that's in one band. The plane starts at an offset in some words.
pub inline fn Field.load(self, words: [u32], offset: Size, band: BandIndex) -> [Tile; 2] {
  claim every cell: Cell {
    if @region().has(cell) and @tile_at(cell) >> 1 == band {
      @marks(result[@tile_at(cell) & 1], cell) == @layout.bit(words, offset, cell)
    }
  } by {
    band_is_loaded(self, words, offset, band, result, cell)
  }

  at = offset + band * short_rows
  west = words[@west + at..@west + at + short_rows]
  middle = words[@middle + at..@middle + at + short_rows]
  east = words[@east + at..@east + at + short_rows]
  shift = @left & (strip_width - 1)
  in_west = u32.max_value() <<% shift
  low = frames.window_of<short_rows>(
    k => ((west[k] & in_west) | (middle[k] & ~in_west)).rotate_right(shift)
  )
  high = frames.window_of<short_rows>(
    k => ((middle[k] & in_west) | (east[k] & ~in_west)).rotate_right(shift)
  )
  var rows = [u64(0); short_rows]
  for k in 0..short_rows { rows[k] = (u64(high[k]) <<% 32) | u64(low[k]) }
  [tile_of(k => rows[k]), tile_of(k => rows[tile_rows + k])]
}

pub inline fn Field.load_all(self, plane: [u32]) -> Tiles {
  claim every cell: Cell {
    @shows(result, cell) == (@region().has(cell) and @layout.bit(plane, 0, cell))
  }

  var tiles = [no_cells; field_tiles]
  for band in 0..field_bands {
    invariant every cell: Cell {
      if @region().has(cell) and @tile_at(cell) >> 1 < band {
        @shows(tiles, cell) == @layout.bit(plane, 0, cell)
      }
    }

    loaded = @load(plane, 0, band)
    tiles[2 * band] = loaded[0]
    tiles[2 * band + 1] = loaded[1]
  }

  tiles
}

pub inline fn Field.row_of(self, cell: Cell) -> Int { cell.row - @top }

// Returns the tile that a cell is in, with just that cell.
pub inline fn Field.only(self, cell: Cell) -> Tile {
  claim every other: Cell {
    if @region().has(cell) and @tile_at(other) == @tile_at(cell) {
      @marks(result, other) == (other == cell)
    }
  }

  lane = u64((cell.row - @top) & (tile_rows - 1))
  bit = u64(1) << (cell.column - @left)
  tile_of(k => if u64(k) == lane { bit } else { 0 })
}

// Says whether the field has all of the board's cells that are within some distance of the given
// ones.
pub inline fn Field.has_cells_near(self, layout: Layout, tiles: Tiles, margin: Int) -> Bool {
  claim every cell: Cell {
    if result and @shows(tiles, cell) {
      @region().has_rows_near(layout, cell, margin)
        and @region().has_columns_near(layout, cell, margin)
    }
  }

  var rows: u64 = 0, merged = no_cells, columns: u64 = 0
  for index in 0..field_tiles {
    invariant every cell: Cell {
      if @shows(tiles, cell) and @tile_at(cell) < index {
        has_bit(rows, cell.row - @top) and @marks(merged, cell)
      }
    }

    proof rows_are_added(self, rows, tiles[index], index)
    rows |= u64(used_rows(tiles[index])) << (index * tile_rows)
    merged = either(merged, tiles[index])
  }

  for k in 0..tile_rows {
    invariant every i in 0..k {
      every bit in 0..64 {
        if has_bit(merged[i], bit) { has_bit(columns, bit) }
      }
    }

    columns |= merged[k]
  }

  prove every cell: Cell {
    if @marks(merged, cell) { has_bit(columns, cell.column - @left) }
  }

  has_margin(rows, margin, @top, field_rows, layout.height)
    and has_margin(columns, margin, @left, field_columns, layout.width)
}

// Returns a band's cells, as a block for each strip that the field may be in.
pub inline fn Field.split(self, tiles: Tiles, band: BandIndex) -> [Block; 3] {
  claim every cell: Cell {
    frames.are_in_blocks(@left >> 5, @top + band * short_rows, result, cell)
      == (@shows(tiles, cell) and @tile_at(cell) >> 1 == band)
  } by {
    band_is_split(self, tiles, band, result, cell)
  }

  claim if @left & 31 == 0 {
    every bits in result[2] { bits == 0 }
  }

  shift = @left & (strip_width - 1)
  in_west = u32.max_value() <<% shift
  (upper, lower) = (tiles[2 * band], tiles[2 * band + 1])
  var rows = [u64(0); short_rows]
  for k in 0..tile_rows { rows[k] = upper[k] }
  for k in 0..tile_rows { rows[tile_rows + k] = lower[k] }
  low = frames.window_of<short_rows>(k => u32.wrap(rows[k]).rotate_left(shift))
  high = frames.window_of<short_rows>(k => u32.wrap(rows[k] >> 32).rotate_left(shift))
  [
    frames.window_of<short_rows>(k => low[k] & in_west),
    frames.window_of<short_rows>(k => (low[k] & ~in_west) | (high[k] & in_west)),
    frames.window_of<short_rows>(k => high[k] & ~in_west),
  ]
}

// Returns the cells of a tile that a step leads to, from it or from the tile above or below it.
pub inline fn step(above: Tile, here: Tile, below: Tile, direction: Direction) -> Tile {
  claim every field: Field {
    every cell: Cell {
      if is_edged(above, below, field.tile_at(cell)) {
        field.marks(result, cell)
          == field.marks_beside(above, here, below, cell, direction.opposite())
      }
    }
  } by {
    unfold field.marks(result, cell)
    if field.region().has(cell) {
      unfold_beside(field, above, here, below, cell, direction.opposite())
    }

    cases direction
  }

  match direction {
    :east => tile_of(k => here[k] <<% 1)
    :west => tile_of(k => here[k] >> 1)
    :south_east => slant_east(to_south(above, here))
    :south_west => slant_west(to_south(above, here))
    :north_east => slant_east(to_north(here, below))
    :north_west => slant_west(to_north(here, below))
  }
}

inline fn to_south(above: Tile, here: Tile) -> Tile {
  claim every k in 0..tile_rows { result[k] == row_of(above, here, no_cells, k - 1) }

  var moved = no_cells
  for k in 0..tile_rows {
    moved[k] = if k > 0 { here[k - 1] } else { above[tile_rows - 1] }
  }

  moved
}

inline fn to_north(here: Tile, below: Tile) -> Tile {
  claim every k in 0..tile_rows { result[k] == row_of(no_cells, here, below, k + 1) }

  var moved = no_cells
  for k in 0..tile_rows {
    moved[k] = if k < tile_rows - 1 { here[k + 1] } else { below[0] }
  }

  moved
}

inline fn slant_east(tile: Tile) -> Tile { tile_of(k => tile[k] <<% (1 - (k & 1))) }

inline fn slant_west(tile: Tile) -> Tile { tile_of(k => tile[k] >> (k & 1)) }

// Returns the cells of a tile that any step leads to.
pub inline fn neighbors(above: Tile, here: Tile, below: Tile) -> Tile {
  claim every field: Field {
    every cell: Cell {
      if is_edged(above, below, field.tile_at(cell)) {
        field.marks(result, cell)
          == any side: Direction { field.marks_beside(above, here, below, cell, side) }
      }
    }
  } by {
    neighbors_are_marked(field, above, here, below, result, cell)
  }

  straight = either(to_south(above, here), to_north(here, below))
  eastward = tile_of(k => here[k] | (straight[k] & even_rows[k]))
  westward = tile_of(k => here[k] | (straight[k] & ~even_rows[k]))
  beside = tile_of(k => straight[k] | ((eastward[k] +% eastward[k]) | (westward[k] >> 1)))

  prove every k in 0..tile_rows { beside[k] == touched(here[k], straight[k], k % 2 == 0) }

  beside
}

pub inline fn is_empty(tile: Tile) -> Bool {
  claim result == every k in 0..tile_rows { tile[k] == 0 }
  claim if result {
    every field: Field {
      every cell: Cell { not field.marks(tile, cell) }
    }
  }

  used_rows(tile) == 0
}

pub inline fn used_rows(tile: Tile) -> u8 {
  claim every k in 0..64 { has_bit(result, k) == (k < tile_rows and tile[k] != 0) }
  claim (result == 0) == every k in 0..tile_rows { tile[k] == 0 }

  var rows: u8 = 0
  for k in 0..tile_rows {
    rows |= if tile[k] != 0 { u8(1) << k } else { 0 }
  }

  rows
}

pub inline fn either(a: Tile, b: Tile) -> Tile {
  claim every field: Field {
    every cell: Cell {
      field.marks(result, cell) == (field.marks(a, cell) or field.marks(b, cell))
    }
  }

  tile_of(k => a[k] | b[k])
}

pub inline fn both(a: Tile, b: Tile) -> Tile {
  claim every field: Field {
    every cell: Cell {
      field.marks(result, cell) == (field.marks(a, cell) and field.marks(b, cell))
    }
  }

  tile_of(k => a[k] & b[k])
}

pub inline fn without(a: Tile, b: Tile) -> Tile {
  claim every field: Field {
    every cell: Cell {
      field.marks(result, cell) == (field.marks(a, cell) and not field.marks(b, cell))
    }
  }

  tile_of(k => a[k] & ~b[k])
}

pub inline fn tile_of(row: fn(Int) -> u64) -> Tile {
  claim every k in 0..tile_rows { result[k] == row(k) }

  var tile = no_cells
  for k in 0..tile_rows { tile[k] = row(k) }
  tile
}

pub inline fn tiles_of(tile: fn(TileIndex) -> Tile) -> Tiles {
  claim every index in 0..field_tiles { result[index] == tile(index) }

  var tiles = [no_cells; field_tiles]
  for index in 0..field_tiles { tiles[index] = tile(index) }
  tiles
}

// These are the same operations, on whole fields.

pub inline fn step_all(tiles: Tiles, direction: Direction) -> Tiles {
  claim every field: Field {
    every cell: Cell {
      field.shows(result, cell)
        == (field.region().has(cell) and field.shows(tiles, cell.neighbor(direction.opposite())))
    }
  }

  var moved = [no_cells; field_tiles]
  for index in 0..field_tiles {
    invariant every field: Field {
      every cell: Cell {
        if field.region().has(cell) and field.tile_at(cell) < index {
          field.shows(moved, cell) == field.shows(tiles, cell.neighbor(direction.opposite()))
        }
      }
    }

    moved[index] =
      step(tile_or_none(tiles, index - 1), tiles[index], tile_or_none(tiles, index + 1), direction)
  }

  moved
}

pub inline fn all_neighbors(tiles: Tiles) -> Tiles {
  claim every field: Field {
    every cell: Cell { field.shows(result, cell) == field.shows_beside(tiles, cell) }
  }

  var beside = [no_cells; field_tiles]
  for index in 0..field_tiles {
    invariant every field: Field {
      every cell: Cell {
        if field.tile_at(cell) < index {
          field.shows(beside, cell) == field.shows_beside(tiles, cell)
        }
      }
    }

    (above, below) = (tile_or_none(tiles, index - 1), tile_or_none(tiles, index + 1))
    beside[index] = neighbors(above, tiles[index], below)
  }

  beside
}

inline fn tile_or_none(tiles: Tiles, index: Int) -> Tile {
  if 0 <= index < field_tiles { tiles[index] } else { no_cells }
}

pub inline fn all_either(a: Tiles, b: Tiles) -> Tiles {
  claim every field: Field {
    every cell: Cell {
      field.shows(result, cell) == (field.shows(a, cell) or field.shows(b, cell))
    }
  }

  tiles_of(index => either(a[index], b[index]))
}

pub inline fn all_both(a: Tiles, b: Tiles) -> Tiles {
  claim every field: Field {
    every cell: Cell {
      field.shows(result, cell) == (field.shows(a, cell) and field.shows(b, cell))
    }
  }

  tiles_of(index => both(a[index], b[index]))
}

pub inline fn all_without(a: Tiles, b: Tiles) -> Tiles {
  claim every field: Field {
    every cell: Cell {
      field.shows(result, cell) == (field.shows(a, cell) and not field.shows(b, cell))
    }
  }

  tiles_of(index => without(a[index], b[index]))
}

pub inline fn are_empty(tiles: Tiles) -> Bool {
  claim if result {
    every field: Field {
      every cell: Cell { not field.shows(tiles, cell) }
    }
  }

  var merged = no_cells
  for index in 0..field_tiles {
    invariant every field: Field {
      every cell: Cell {
        if field.shows(tiles, cell) and field.tile_at(cell) < index { field.marks(merged, cell) }
      }
    }

    merged = either(merged, tiles[index])
  }

  is_empty(merged)
}

pub spec fn Field.shows_beside(self, tiles: [Tile], cell: Cell) -> Bool {
  @region().has(cell) and any side: Direction { @shows(tiles, cell.neighbor(side)) }
}

// Three tiles have the cells of a bitboard that are in the tile at an index, and around it.
pub spec fn Field.are_around(
  self,
  tiles: [Tile],
  index: Int,
  above: Tile,
  here: Tile,
  below: Tile,
) -> Bool {
  is_edged(above, below, index) and every cell: Cell {
    if @region().has(cell) and @tile_at(cell) == index {
      every side: Direction {
        @marks_beside(above, here, below, cell, side) == @shows(tiles, cell.neighbor(side))
      }
    }
  }
}

// There's nothing above the first tile, or below the last.
pub spec fn is_edged(above: Tile, below: Tile, index: Int) -> Bool {
  every k in 0..tile_rows {
    (index > 0 or above[k] == 0) and (index < field_tiles - 1 or below[k] == 0)
  }
}

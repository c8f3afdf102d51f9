// A field is a part of the board that's 64 columns by 64 rows, for a unit that gets too far for a
// frame. Its bitboards are too large for the registers, so they're worked on a tile at a time.
import ./frames { Block, has_margin, short_rows }
import ./grid { Cell, Direction }
import ./planes { Layout, field_rows, strip_width }

pub const tile_rows = 8
pub const field_tiles = field_rows / tile_rows
const field_columns = 2 * strip_width

// A field has at least this many rows and columns on each side of its center, unless the board ends
// first.
const field_radius = 31

// Eight rows of a field, which is one vector.
pub type Tile = [u64; tile_rows]
pub type TileIndex = Int where 0 <= it < field_tiles

// A band is two tiles, which are as tall as a block.
const field_bands = field_tiles / 2
pub type BandIndex = Int where 0 <= it < field_bands

// A bitboard of a whole field.
pub type Tiles = [Tile; field_tiles]

pub const no_cells: Tile = [0; tile_rows]
const even_rows: Tile = tile_of(k => if k % 2 == 0 { u64.max_value() } else { 0 })

// A field may straddle three strips. Its top row is even, so a lane is odd just when its row is.
pub type Field {
  top: Size,
  left: Size,
  // The indexes of its top row's words. The last two are the same if it's all in two strips.
  west: Size,
  middle: Size,
  east: Size,
}

// Returns the field that has a cell in its middle, or as near as the board's edges allow.
pub inline fn Field.around(layout: Layout, center: Cell) -> Field {
  require layout.has(center), not layout.is_small()

  left = max(min(center.column - field_radius, layout.width - field_columns), 0)
  top = max(min(center.row - field_radius, layout.stride - field_rows), 0) & ~1
  west = layout.index(left / strip_width, top)
  middle = west + layout.stride
  Field {
    top,
    left,
    west,
    middle,
    east: if left % strip_width == 0 { middle } else { middle + layout.stride },
  }
}

// Returns the part of a plane that's in one band. The plane starts at an offset in some words.
pub inline fn Field.load(self, words: [u32], offset: Size, band: BandIndex) -> [Tile; 2] {
  at = offset + band * short_rows
  west = words[@west + at..@west + at + short_rows]
  middle = words[@middle + at..@middle + at + short_rows]
  east = words[@east + at..@east + at + short_rows]
  shift = @left & (strip_width - 1)
  in_west = u32.max_value() <<% shift
  low = frames.window_of<short_rows>(
    k => ((west[k] & in_west) | (middle[k] & ~in_west)).rotate_right(shift)
  )
  high = frames.window_of<short_rows>(
    k => ((middle[k] & in_west) | (east[k] & ~in_west)).rotate_right(shift)
  )
  var rows = [u64(0); short_rows]
  for k in 0..short_rows { rows[k] = (u64(high[k]) <<% 32) | u64(low[k]) }
  [tile_of(k => rows[k]), tile_of(k => rows[tile_rows + k])]
}

pub inline fn Field.load_all(self, plane: [u32]) -> Tiles {
  var tiles = [no_cells; field_tiles]
  for band in 0..field_bands {
    loaded = @load(plane, 0, band)
    tiles[2 * band] = loaded[0]
    tiles[2 * band + 1] = loaded[1]
  }

  tiles
}

pub inline fn Field.row_of(self, cell: Cell) -> Int { cell.row - @top }

// Returns the tile that a cell is in, with just that cell.
pub inline fn Field.only(self, cell: Cell) -> Tile {
  lane = u64((cell.row - @top) & (tile_rows - 1))
  bit = u64(1) << (cell.column - @left)
  tile_of(k => if u64(k) == lane { bit } else { 0 })
}

// Says whether the field has all of the board's cells that are within some distance of the given
// ones.
pub inline fn Field.has_cells_near(self, layout: Layout, tiles: Tiles, margin: Int) -> Bool {
  var rows: u64 = 0, merged = no_cells, columns: u64 = 0
  for index in 0..field_tiles {
    rows |= u64(used_rows(tiles[index])) << (index * tile_rows)
    merged = either(merged, tiles[index])
  }

  for k in 0..tile_rows { columns |= merged[k] }
  has_margin(rows, margin, @top, field_rows, layout.height)
    and has_margin(columns, margin, @left, field_columns, layout.width)
}

// Hands over some cells, as blocks with their strips and their top rows.
pub inline fn Field.split(self, tiles: Tiles, put: fn(Int, Int, Block)) {
  shift = @left & (strip_width - 1)
  in_west = u32.max_value() <<% shift
  for part in 0..field_rows / short_rows {
    (upper, lower) = (tiles[2 * part], tiles[2 * part + 1])
    if is_empty(either(upper, lower)) { continue }
    var rows = [u64(0); short_rows]
    for k in 0..tile_rows { rows[k] = upper[k] }
    for k in 0..tile_rows { rows[tile_rows + k] = lower[k] }
    low = frames.window_of<short_rows>(k => u32.wrap(rows[k]).rotate_left(shift))
    high = frames.window_of<short_rows>(k => u32.wrap(rows[k] >> 32).rotate_left(shift))
    blocks = [
      frames.window_of<short_rows>(k => low[k] & in_west),
      frames.window_of<short_rows>(k => (low[k] & ~in_west) | (high[k] & in_west)),
      frames.window_of<short_rows>(k => high[k] & ~in_west),
    ]

    for side in 0..3 {
      if not frames.is_empty(blocks[side]) {
        put(@left / strip_width + side, @top + part * short_rows, blocks[side])
      }
    }
  }
}

// Returns the cells of a tile that a step leads to, from it or from the tile above or below it.
pub inline fn step(above: Tile, here: Tile, below: Tile, direction: Direction) -> Tile {
  match direction {
    :east => tile_of(k => here[k] <<% 1)
    :west => tile_of(k => here[k] >> 1)
    :south_east => slant_east(to_south(above, here))
    :south_west => slant_west(to_south(above, here))
    :north_east => slant_east(to_north(here, below))
    :north_west => slant_west(to_north(here, below))
  }
}

inline fn to_south(above: Tile, here: Tile) -> Tile {
  var moved = no_cells
  for k in 0..tile_rows {
    moved[k] = if k > 0 { here[k - 1] } else { above[tile_rows - 1] }
  }

  moved
}

inline fn to_north(here: Tile, below: Tile) -> Tile {
  var moved = no_cells
  for k in 0..tile_rows {
    moved[k] = if k < tile_rows - 1 { here[k + 1] } else { below[0] }
  }

  moved
}

inline fn slant_east(tile: Tile) -> Tile { tile_of(k => tile[k] <<% (1 - (k & 1))) }

inline fn slant_west(tile: Tile) -> Tile { tile_of(k => tile[k] >> (k & 1)) }

// Returns the cells of a tile that any step leads to.
pub inline fn neighbors(above: Tile, here: Tile, below: Tile) -> Tile {
  straight = either(to_south(above, here), to_north(here, below))
  eastward = tile_of(k => here[k] | (straight[k] & even_rows[k]))
  westward = tile_of(k => here[k] | (straight[k] & ~even_rows[k]))
  tile_of(k => straight[k] | ((eastward[k] +% eastward[k]) | (westward[k] >> 1)))
}

pub inline fn is_empty(tile: Tile) -> Bool { used_rows(tile) == 0 }

pub inline fn used_rows(tile: Tile) -> u8 {
  var rows: u8 = 0
  for k in 0..tile_rows {
    rows |= if tile[k] != 0 { u8(1) << k } else { 0 }
  }

  rows
}

pub inline fn either(a: Tile, b: Tile) -> Tile { tile_of(k => a[k] | b[k]) }

pub inline fn both(a: Tile, b: Tile) -> Tile { tile_of(k => a[k] & b[k]) }

pub inline fn without(a: Tile, b: Tile) -> Tile { tile_of(k => a[k] & ~b[k]) }

pub inline fn tile_of(row: fn(Int) -> u64) -> Tile {
  var tile = no_cells
  for k in 0..tile_rows { tile[k] = row(k) }
  tile
}

pub inline fn tiles_of(tile: fn(TileIndex) -> Tile) -> Tiles {
  var tiles = [no_cells; field_tiles]
  for index in 0..field_tiles { tiles[index] = tile(index) }
  tiles
}

// Makes each tile from itself and the ones above and below it.
pub inline fn map_around(tiles: Tiles, tile: fn(Tile, Tile, Tile) -> Tile) -> Tiles {
  tiles_of(index => {
    above = if index > 0 { tiles[index - 1] } else { no_cells }
    below = if index < field_tiles - 1 { tiles[index + 1] } else { no_cells }
    tile(above, tiles[index], below)
  })
}

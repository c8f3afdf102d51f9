// Finds where a unit can go, when all of that is in one field. It's the search of windows.stet, but
// a wave only visits the tiles that the unit has got to, and their terrain isn't read until then.
import ./board { Board }
import ./goings { Going, slots }
import ./grid { Direction }
import ./ranges { Ranges }
import ./tiles {
  BandIndex, Field, Tile, TileIndex, Tiles, all_both, all_either, all_neighbors, all_without, both,
  either, field_tiles, no_cells, tile_of, tile_rows, tiles_of, without,
}
import ./units { Occupancy, Unit, mark_of }

// The planes that each wave reads, for one tile.
data Patch { grounds: [Tile; slots], banks: Tile, rivers: [Tile; 6] }

// Scratch space, which can be passed from one search to the next.
pub type Notes { patches: List<Patch> = [], history: List<Tiles> = [] }

pub fn Notes.new() -> Notes { Notes {} }

// The cells that a unit has got to. Until the last wave, it has just those that the unit can go on
// from. The extra tile stays empty.
type Reached = [Tile; field_tiles + 1]

// The tiles that a search has got to.
data Extent { first: TileIndex, last: TileIndex }

// Returns the cells where a unit can end its move, or none if the field may not have all the cells
// that are within a margin of those.
pub inline fn stops(
  board: Board,
  occupancy: Occupancy,
  unit: Unit,
  going: Going,
  waves: Size,
  field: Field,
  margin: Int,
  edit notes: Notes,
) -> Tiles? {
  (home, start) = (TileIndex(field.row_of(unit.cell) / tile_rows), field.only(unit.cell))
  (occupied, enemies) = units_in(occupancy, field, unit.side)
  var blocked = all_either(enemies, all_neighbors(enemies))

  // Only entering a zone stops a unit, so it can leave the one that it starts in.
  var reached = [no_cells; field_tiles + 1]
  reached[home] = start
  if going.is_even {
    reach_evenly(going, waves, field, field.row_of(unit.cell), blocked, edit reached)
  } else if waves > 0 {
    span = going.span(waves)
    if notes.history.size < 2 * span { notes.history.grow_to(2 * span, [no_cells; field_tiles]) }
    if notes.patches.is_empty() {
      notes.patches.grow_to(field_tiles, Patch {
        grounds: [no_cells; slots],
        banks: no_cells,
        rivers: [no_cells; 6],
      })
    }

    reach(
      board,
      going,
      waves,
      field,
      home,
      edit blocked,
      edit reached,
      edit notes.patches,
      edit notes.history[..span],
      edit notes.history[span..2 * span],
    )
  }

  if not field.has_cells_near(board.layout, tiles_of(index => reached[index]), max(margin, 1)) {
    return none
  }

  tiles_of(
    index => either(
      without(reached[index], occupied[index]),
      if index == home { start } else { no_cells },
    )
  )
}

// Takes in any tile that the next wave could step into, and calls `enter` for each band that's new.
inline fn Extent.widen(edit self, reached: Reached, enter: fn(BandIndex)) {
  if @first > 0 and tiles.used_rows(reached[@first]) & 1 != 0 {
    @first -= 1
    if @first % 2 == 1 { enter(@first / 2) }
  }

  if @last < field_tiles - 1 and tiles.used_rows(reached[@last]) >> (tile_rows - 1) != 0 {
    @last += 1
    if @last % 2 == 0 { enter(@last / 2) }
  }
}

// Adds a wave. Its cells in each tile come from what had been reached in and around that tile.
inline fn Extent.advance(
  self,
  edit reached: Reached,
  wave: fn(TileIndex, Tile, Tile, Tile) -> Tile,
) {
  var above = no_cells, here = reached[@first], index: Size = @first
  while index <= @last {
    below = reached[index + 1]
    reached[index] = either(here, wave(index, above, here, below))
    (above, here) = (here, below)
    index += 1
  }
}

// Adds every wave to `reached`. The last one may stop anywhere, so `blocked` is emptied for it. The
// borders and the fords are rings, as in windows.stet.
inline fn reach(
  board: Board,
  going: Going,
  waves: Size,
  field: Field,
  home: TileIndex,
  edit blocked: Tiles,
  edit reached: Reached,
  edit patches: [Patch],
  edit borders: [Tiles],
  edit fords: [Tiles],
) {
  require patches.size == field_tiles, borders.size.is_power_of_two(), fords.size == borders.size

  mask = borders.size - 1
  var lags = [0; slots]
  for slot in 0..slots { lags[slot] = min(going.delays[slot] - 1, waves) }
  var extent = Extent { first: home, last: home }, spent: Size = 0

  // Rivers make no difference until a wave gets to a bank.
  enter_grounds(board, going, field, home / 2, edit patches, edit borders)
  var on_banks = both(reached[home], patches[home].banks)
  while spent < waves and tiles.is_empty(on_banks) {
    extent.widen(reached, band => {
      enter_grounds(board, going, field, band, edit patches, edit borders)
    })

    if spent == waves - 1 { blocked = [no_cells; field_tiles] }
    extent.advance(edit reached, (index, above, here, below) => {
      border = tiles.neighbors(above, here, below)
      wave = without(
        entered(going, field, patches[index], index, lags, spent, border, edit borders),
        blocked[index],
      )
      on_banks = either(on_banks, both(wave, patches[index].banks))
      wave
    })

    spent += 1
  }

  if spent == waves { return }
  for band in extent.first / 2..=extent.last / 2 {
    enter_rivers(board, field, band, edit patches, edit fords)
  }

  toll = min(going.toll, waves)
  while spent < waves {
    extent.widen(reached, band => {
      enter_grounds(board, going, field, band, edit patches, edit borders)
      enter_rivers(board, field, band, edit patches, edit fords)
    })

    if spent == waves - 1 { blocked = [no_cells; field_tiles] }
    extent.advance(edit reached, (index, above, here, below) => {
      var border = fords[spent & mask][index], ford = no_cells
      for side in 0..6 {
        landed = tiles.step(above, here, below, Direction.all[side])
        ford = either(ford, landed)
        border = either(border, without(landed, patches[index].rivers[(side + 3) % 6]))
      }

      if spent + toll < waves { fords[(spent + toll) & mask][index] = ford }
      without(
        entered(going, field, patches[index], index, lags, spent, border, edit borders),
        blocked[index],
      )
    })

    spent += 1
  }
}

// Notes a tile's latest border, and returns its cells that one more point pays for.
inline fn entered(
  going: Going,
  field: Field,
  patch: Patch,
  index: TileIndex,
  lags: [Int; slots],
  spent: Size,
  border: Tile,
  edit borders: [Tiles],
) -> Tile {
  require borders.size.is_power_of_two()

  mask = borders.size - 1
  borders[spent & mask][index] = border
  var wave = both(border, patch.grounds[0])
  for slot in 1..slots {
    wave = either(wave, both(borders[(spent - lags[slot]) & mask][index], patch.grounds[slot]))
  }

  if going.is_simple { return wave }
  for ground in going.grounds[going.slotted..] {
    if ground.delay > spent + 1 { break }
    cells = field.load(going.planes, ground.offset, index / 2)[index % 2]
    wave = either(wave, both(borders[(spent + 1 - ground.delay) & mask][index], cells))
  }

  wave
}

// Reads a band's grounds and banks, and forgets the borders that the last search left in it.
simd fn enter_grounds(
  board: Board,
  going: Going,
  field: Field,
  band: BandIndex,
  edit patches: [Patch],
  edit borders: [Tiles],
) {
  require patches.size == field_tiles

  (upper, lower) = (2 * band, 2 * band + 1)
  for edit border in borders { (border[upper], border[lower]) = (no_cells, no_cells) }
  for slot in 0..slots {
    cells = field.load(going.planes, slot * board.layout.size, band)
    (patches[upper].grounds[slot], patches[lower].grounds[slot]) = (cells[0], cells[1])
  }

  banks = if going.toll == 0 { [no_cells; 2] } else { field.load(board.banks, 0, band) }
  (patches[upper].banks, patches[lower].banks) = (banks[0], banks[1])
}

// Reads a band's rivers, and forgets the fords that the last search left in it.
simd fn enter_rivers(
  board: Board,
  field: Field,
  band: BandIndex,
  edit patches: [Patch],
  edit fords: [Tiles],
) {
  require patches.size == field_tiles

  (upper, lower) = (2 * band, 2 * band + 1)
  for edit ford in fords { (ford[upper], ford[lower]) = (no_cells, no_cells) }
  for side in 0..6 {
    cells = field.load(board.rivers, side * board.layout.size, band)
    (patches[upper].rivers[side], patches[lower].rivers[side]) = (cells[0], cells[1])
  }
}

// This is `reach` for a gait that pays the same for every step, and so needs no history. Each wave
// is taken to get a row further, which is quicker than looking to see if it did.
inline fn reach_evenly(
  going: Going,
  waves: Size,
  field: Field,
  row: Int,
  blocked: Tiles,
  edit reached: Reached,
) {
  ground = field.load_all(going.planes)
  var free = all_without(ground, blocked)
  for spent in 1..=waves {
    extent = Extent {
      first: max(row - spent, 0) / tile_rows,
      last: min((row + spent) / tile_rows, field_tiles - 1),
    }

    if spent == waves { free = ground }
    extent.advance(
      edit reached,
      (index, above, here, below) => both(tiles.neighbors(above, here, below), free[index]),
    )
  }
}

// Returns the cells that hold any unit, and those that hold an enemy of a side.
inline fn units_in(occupancy: Occupancy, field: Field, side: Size) -> (Tiles, Tiles) {
  var differing = differences(occupancy, field, side, 1), digit = 2
  while digit < occupancy.marks.digits {
    more = differences(occupancy, field, side, digit)
    differing = all_either(differing, more)
    digit += 1
  }

  occupied = field.load_all(occupancy.marks.plane(0))
  (occupied, all_both(occupied, differing))
}

// Returns the cells where a digit isn't the same as in a side's mark.
inline fn differences(occupancy: Occupancy, field: Field, side: Size, digit: Int) -> Tiles {
  marks = field.load_all(occupancy.marks.plane(digit))
  own = u64.wrap(-((mark_of(side) >> digit) & 1))
  tiles_of(index => tile_of(k => marks[index][k] ^ own))
}

pub inline fn strikes(ranges: Ranges, origins: Tiles) -> Tiles {
  ranges.strikes(
    origins,
    (all, direction) => tiles.step_all(all, direction),
    all => all_neighbors(all),
    (a, b) => all_either(a, b),
    (a, b) => all_without(a, b),
    all => tiles.are_empty(all),
  )
}

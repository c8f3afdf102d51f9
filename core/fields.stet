// Finds where a unit can go, when all of that is in one field. It's the search of windows.stet, but
// a wave only visits the tiles that the unit has got to, and their terrain isn't read until then.
import ./board { Board }
import ./goings { Going, held_grounds }
import ./grid { Direction }
import ./ranges { Ranges }
import ./tiles {
  BandIndex, Field, Tile, TileIndex, Tiles, both, either, field_tiles, map_around, no_cells,
  tile_of, tile_rows, tiles_of, without,
}
import ./units { Occupancy, Unit, mark_of }

// The planes that each wave reads, for one tile.
data Patch { fastest: Tile, held: [Tile; held_grounds], rivers: [Tile; 6] }

// Scratch space, which can be passed from one search to the next.
pub type Notes { patches: List<Patch> = [], history: List<Tiles> = [] }

pub fn Notes.new() -> Notes { Notes {} }

// The cells that a unit has got to. Until the last wave, it has just those that the unit can go on
// from. The extra tile stays empty.
type Reached = [Tile; field_tiles + 1]

// The tiles that a search has got to.
data Extent { first: TileIndex, last: TileIndex }

// Returns the cells where a unit can end its move, or none if the field may not have all the cells
// that are within a margin of those.
pub inline fn stops(
  board: Board,
  occupancy: Occupancy,
  unit: Unit,
  going: Going,
  waves: Size,
  field: Field,
  margin: Int,
  edit notes: Notes,
) -> Tiles? {
  (home, start) = (field.tile_at(unit.cell), field.only(unit.cell))
  (occupied, enemies) = units_in(occupancy, field, unit.side)
  var blocked =
    map_around(enemies, (above, here, below) => either(here, tiles.neighbors(above, here, below)))

  // Only entering a zone stops a unit, so it can leave the one that it starts in.
  var reached = [no_cells; field_tiles + 1]
  reached[home] = start
  if going.is_even {
    reach_evenly(going, waves, field, home, edit blocked, edit reached)
  } else if waves > 0 {
    span = going.span(waves)
    if notes.history.size < 2 * span { notes.history.grow_to(2 * span, [no_cells; field_tiles]) }
    if notes.patches.is_empty() {
      notes.patches.grow_to(field_tiles, Patch {
        fastest: no_cells,
        held: [no_cells; held_grounds],
        rivers: [no_cells; 6],
      })
    }

    reach(
      board,
      going,
      waves,
      field,
      home,
      edit blocked,
      edit reached,
      edit notes.patches,
      edit notes.history[..span],
      edit notes.history[span..2 * span],
    )
  }

  if not field.has_cells_near(board.layout, tiles_of(index => reached[index]), max(margin, 1)) {
    return none
  }

  tiles_of(
    index => either(
      without(reached[index], occupied[index]),
      if index == home { start } else { no_cells },
    )
  )
}

// Takes in any tile that the next wave could step into, and calls `enter` for each band that's new.
inline fn Extent.widen(edit self, reached: Reached, enter: fn(BandIndex)) {
  if @first > 0 and reached[@first][0] != 0 {
    @first -= 1
    if @first % 2 == 1 { enter(@first / 2) }
  }

  if @last < field_tiles - 1 and reached[@last][tile_rows - 1] != 0 {
    @last += 1
    if @last % 2 == 0 { enter(@last / 2) }
  }
}

// Adds a wave. Its cells in each tile come from what had been reached in and around that tile.
inline fn Extent.advance(
  self,
  edit reached: Reached,
  blocked: Tiles,
  wave: fn(TileIndex, Tile, Tile, Tile) -> Tile,
) {
  var above = no_cells, here = reached[@first], index: Size = @first
  while index <= @last {
    below = reached[index + 1]
    reached[index] = either(here, without(wave(index, above, here, below), blocked[index]))
    (above, here) = (here, below)
    index += 1
  }
}

inline fn reach(
  board: Board,
  going: Going,
  waves: Size,
  field: Field,
  home: TileIndex,
  edit blocked: Tiles,
  edit reached: Reached,
  edit patches: [Patch],
  edit borders: [Tiles],
  edit fords: [Tiles],
) {
  require patches.size == field_tiles, borders.size.is_power_of_two(), fords.size == borders.size

  mask = borders.size - 1
  var delays = [0; held_grounds]
  for slot in 0..held_grounds {
    delays[slot] = min(going.grounds[going.held[slot]].delay - 1, waves)
  }

  toll = min(going.toll, waves)
  has_unheld = going.unheld < going.grounds.size

  var extent = Extent { first: home, last: home }
  enter(board, going, field, home / 2, edit patches, edit borders, edit fords)
  for spent in 0..waves {
    extent.widen(
      reached,
      band => enter(board, going, field, band, edit patches, edit borders, edit fords),
    )
    if spent == waves - 1 { blocked = [no_cells; field_tiles] }
    extent.advance(edit reached, blocked, (index, above, here, below) => {
      patch = patches[index]
      var border = no_cells, ford = no_cells
      for side in 0..6 {
        landed = tiles.step(above, here, below, Direction.all[side])
        ford = either(ford, landed)
        border = either(border, without(landed, patch.rivers[(side + 3) % 6]))
      }

      if spent + toll < waves { fords[(spent + toll) & mask][index] = ford }
      border = either(border, fords[spent & mask][index])
      borders[spent & mask][index] = border
      var wave = both(border, patch.fastest)
      for slot in 0..held_grounds {
        wave = either(wave, both(borders[(spent - delays[slot]) & mask][index], patch.held[slot]))
      }

      if has_unheld {
        for ground in going.grounds[going.unheld..] {
          if ground.delay > spent + 1 { break }
          wave = either(
            wave,
            both(
              borders[(spent + 1 - ground.delay) & mask][index],
              field.load(ground.cells, index / 2)[index % 2],
            ),
          )
        }
      }

      wave
    })
  }
}

// Reads a band's terrain, and forgets what the last search left in it.
simd fn enter(
  board: Board,
  going: Going,
  field: Field,
  band: BandIndex,
  edit patches: [Patch],
  edit borders: [Tiles],
  edit fords: [Tiles],
) {
  require patches.size == field_tiles, fords.size == borders.size

  (upper, lower) = (2 * band, 2 * band + 1)
  for slot in 0..borders.size {
    (borders[slot][upper], borders[slot][lower]) = (no_cells, no_cells)
    (fords[slot][upper], fords[slot][lower]) = (no_cells, no_cells)
  }

  fastest = if going.grounds[0].delay == 1 {
    field.load(going.grounds[0].cells, band)
  } else {
    [no_cells; 2]
  }

  (patches[upper].fastest, patches[lower].fastest) = (fastest[0], fastest[1])
  for slot in 0..held_grounds {
    held = field.load(going.grounds[going.held[slot]].cells, band)
    (patches[upper].held[slot], patches[lower].held[slot]) = (held[0], held[1])
  }

  for side in 0..6 {
    rivers = field.load(board.rivers[side], band)
    (patches[upper].rivers[side], patches[lower].rivers[side]) = (rivers[0], rivers[1])
  }
}

// This is `reach` for a gait that pays the same for every step, and so needs no history.
inline fn reach_evenly(
  going: Going,
  waves: Size,
  field: Field,
  home: TileIndex,
  edit blocked: Tiles,
  edit reached: Reached,
) {
  ground = field.load_all(going.grounds[0].cells)
  var extent = Extent { first: home, last: home }
  for spent in 0..waves {
    extent.widen(reached, _ => {})
    if spent == waves - 1 { blocked = [no_cells; field_tiles] }
    extent.advance(
      edit reached,
      blocked,
      (index, above, here, below) => both(tiles.neighbors(above, here, below), ground[index]),
    )
  }
}

// Returns the cells that hold any unit, and those that hold an enemy of a side.
inline fn units_in(occupancy: Occupancy, field: Field, side: Size) -> (Tiles, Tiles) {
  var differing = differences(occupancy, field, side, 1), digit = 2
  while digit < occupancy.marks.digits {
    more = differences(occupancy, field, side, digit)
    differing = tiles_of(index => either(differing[index], more[index]))
    digit += 1
  }

  occupied = field.load_all(occupancy.marks.plane(0))
  (occupied, tiles_of(index => both(occupied[index], differing[index])))
}

// Returns the cells where a digit isn't the same as in a side's mark.
inline fn differences(occupancy: Occupancy, field: Field, side: Size, digit: Int) -> Tiles {
  marks = field.load_all(occupancy.marks.plane(digit))
  own = u64.wrap(-((mark_of(side) >> digit) & 1))
  tiles_of(index => tile_of(k => marks[index][k] ^ own))
}

pub inline fn strikes(ranges: Ranges, origins: Tiles) -> Tiles {
  ranges.strikes(
    origins,
    (all, direction) => map_around(
      all,
      (above, here, below) => tiles.step(above, here, below, direction),
    ),
    all => map_around(all, (above, here, below) => tiles.neighbors(above, here, below)),
    (a, b) => tiles_of(index => either(a[index], b[index])),
    (a, b) => tiles_of(index => without(a[index], b[index])),
    all => {
      var merged = no_cells
      for index in 0..field_tiles { merged = either(merged, all[index]) }
      tiles.is_empty(merged)
    },
  )
}

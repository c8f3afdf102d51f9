// Finds where a unit can go, when all of that is in one field. It's the search of windows.stet, but
// a wave only visits the tiles that the unit has got to, and their terrain isn't read until then.
import ./board { Board }
import ./goings { Going, held_grounds }
import ./grid { Direction }
import ./ranges { Ranges }
import ./tiles {
  Field, Tile, TileIndex, Tiles, both, either, field_tiles, map_around, no_cells, tile_of,
  tile_rows, tiles_of, without,
}
import ./units { Occupancy, Unit, mark_of }

// The planes that each wave reads, for one tile.
data Patch { fastest: Tile, held: [Tile; held_grounds], rivers: [Tile; 6] }

// Scratch space, which can be passed from one search to the next.
pub type Notes { patches: List<Patch> = [], history: List<Tiles> = [] }

pub fn Notes.new() -> Notes { Notes {} }

// The cells that a unit has got to. Until the last wave, it has just those that the unit can go on
// from. The extra tile stays empty.
type Reached = [Tile; field_tiles + 1]

// The tiles that a search has got to.
data Extent { first: TileIndex, last: TileIndex }

// Returns the cells where a unit can end its move, or none if the field may not have all the cells
// that are within a margin of those.
pub inline fn stops(
  board: Board,
  occupancy: Occupancy,
  unit: Unit,
  going: Going,
  waves: Size,
  field: Field,
  margin: Int,
  edit notes: Notes,
) -> Tiles? {
  (home, start) = (field.tile_at(unit.cell), field.only(unit.cell))
  (occupied, enemies) = units_in(occupancy, field, unit.side)
  var blocked =
    map_around(enemies, (above, here, below) => either(here, tiles.neighbors(above, here, below)))

  // Only entering a zone stops a unit, so it can leave the one that it starts in.
  var reached = [no_cells; field_tiles + 1]
  reached[home] = start
  if going.is_even {
    reach_evenly(going, waves, field, home, edit blocked, edit reached)
  } else if waves > 0 {
    span = going.span(waves)
    if notes.history.size < 2 * span { notes.history.grow_to(2 * span, [no_cells; field_tiles]) }
    if notes.patches.is_empty() {
      notes.patches.grow_to(field_tiles, Patch {
        fastest: no_cells,
        held: [no_cells; held_grounds],
        rivers: [no_cells; 6],
      })
    }

    reach(
      board,
      going,
      waves,
      field,
      home,
      edit blocked,
      edit reached,
      edit notes.patches,
      edit notes.history[..span],
      edit notes.history[span..2 * span],
    )
  }

  if not field.has_cells_near(board.layout, tiles_of(index => reached[index]), max(margin, 1)) {
    return none
  }

  tiles_of(
    index => either(
      without(reached[index], occupied[index]),
      if index == home { start } else { no_cells },
    )
  )
}

// Takes in any tile that the next wave could step into, and calls `enter` for it.
inline fn Extent.widen(edit self, reached: Reached, enter: fn(TileIndex)) {
  if @first > 0 and reached[@first][0] != 0 {
    @first -= 1
    enter(@first)
  }

  if @last < field_tiles - 1 and reached[@last][tile_rows - 1] != 0 {
    @last += 1
    enter(@last)
  }
}

// Adds a wave. Its cells in each tile come from what had been reached in and around that tile.
inline fn Extent.advance(
  self,
  edit reached: Reached,
  blocked: Tiles,
  wave: fn(TileIndex, Tile, Tile, Tile) -> Tile,
) {
  var above = no_cells, here = reached[@first], index: Size = @first
  while index <= @last {
    below = reached[index + 1]
    reached[index] = either(here, without(wave(index, above, here, below), blocked[index]))
    (above, here) = (here, below)
    index += 1
  }
}

inline fn reach(
  board: Board,
  going: Going,
  waves: Size,
  field: Field,
  home: TileIndex,
  edit blocked: Tiles,
  edit reached: Reached,
  edit patches: [Patch],
  edit borders: [Tiles],
  edit fords: [Tiles],
) {
  require patches.size == field_tiles, borders.size.is_power_of_two(), fords.size == borders.size

  mask = borders.size - 1
  var delays = [0; held_grounds]
  for slot in 0..held_grounds {
    delays[slot] = min(going.grounds[going.held[slot]].delay - 1, waves)
  }

  toll = min(going.toll, waves)
  has_unheld = going.unheld < going.grounds.size

  var extent = Extent { first: home, last: home }
  enter(board, going, field, home, edit patches[home], edit borders, edit fords)
  for spent in 0..waves {
    extent.widen(
      reached,
      index => enter(board, going, field, index, edit patches[index], edit borders, edit fords),
    )
    if spent == waves - 1 { blocked = [no_cells; field_tiles] }
    extent.advance(edit reached, blocked, (index, above, here, below) => {
      patch = patches[index]
      var border = no_cells, ford = no_cells
      for side in 0..6 {
        landed = tiles.step(above, here, below, Direction.all[side])
        ford = either(ford, landed)
        border = either(border, without(landed, patch.rivers[(side + 3) % 6]))
      }

      if spent + toll < waves { fords[(spent + toll) & mask][index] = ford }
      border = either(border, fords[spent & mask][index])
      borders[spent & mask][index] = border
      var wave = both(border, patch.fastest)
      for slot in 0..held_grounds {
        wave = either(wave, both(borders[(spent - delays[slot]) & mask][index], patch.held[slot]))
      }

      if has_unheld {
        for ground in going.grounds[going.unheld..] {
          if ground.delay > spent + 1 { break }
          wave = either(
            wave,
            both(
              borders[(spent + 1 - ground.delay) & mask][index],
              field.load(ground.cells, index),
            ),
          )
        }
      }

      wave
    })
  }
}

// Reads a tile's terrain, and forgets what the last search left in it.
inline fn enter(
  board: Board,
  going: Going,
  field: Field,
  index: TileIndex,
  edit patch: Patch,
  edit borders: [Tiles],
  edit fords: [Tiles],
) {
  for edit border in borders { border[index] = no_cells }
  for edit ford in fords { ford[index] = no_cells }
  patch.fastest = if going.grounds[0].delay == 1 {
    field.load(going.grounds[0].cells, index)
  } else {
    no_cells
  }

  for slot in 0..held_grounds {
    patch.held[slot] = field.load(going.grounds[going.held[slot]].cells, index)
  }

  for side in 0..6 { patch.rivers[side] = field.load(board.rivers[side], index) }
}

// This is `reach` for a gait that pays the same for every step, and so needs no history.
inline fn reach_evenly(
  going: Going,
  waves: Size,
  field: Field,
  home: TileIndex,
  edit blocked: Tiles,
  edit reached: Reached,
) {
  plane = going.grounds[0].cells
  var ground = [no_cells; field_tiles], extent = Extent { first: home, last: home }
  ground[home] = field.load(plane, home)
  for spent in 0..waves {
    extent.widen(reached, index => { ground[index] = field.load(plane, index) })
    if spent == waves - 1 { blocked = [no_cells; field_tiles] }
    extent.advance(
      edit reached,
      blocked,
      (index, above, here, below) => both(tiles.neighbors(above, here, below), ground[index]),
    )
  }
}

// Returns the cells that hold any unit, and those that hold an enemy of a side.
inline fn units_in(occupancy: Occupancy, field: Field, side: Size) -> (Tiles, Tiles) {
  var occupied = [no_cells; field_tiles], differing = [no_cells; field_tiles]
  for digit in 0..occupancy.marks.digits {
    plane = occupancy.marks.plane(digit)
    own = u64.wrap(-((mark_of(side) >> digit) & 1))
    for index in 0..field_tiles {
      marks = field.load(plane, index)
      occupied[index] = either(occupied[index], marks)
      differing[index] = tile_of(k => differing[index][k] | (marks[k] ^ own))
    }
  }

  (occupied, tiles_of(index => both(occupied[index], differing[index])))
}

pub inline fn strikes(ranges: Ranges, origins: Tiles) -> Tiles {
  ranges.strikes(
    origins,
    (all, direction) => map_around(
      all,
      (above, here, below) => tiles.step(above, here, below, direction),
    ),
    all => map_around(all, (above, here, below) => tiles.neighbors(above, here, below)),
    (a, b) => tiles_of(index => either(a[index], b[index])),
    (a, b) => tiles_of(index => without(a[index], b[index])),
    all => {
      var merged = no_cells
      for index in 0..field_tiles { merged = either(merged, all[index]) }
      tiles.is_empty(merged)
    },
  )
}

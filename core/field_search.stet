// Finds where a unit can go, when all of that is in one field. It's the same search as in
// frame_search.stet, but a wave only visits the tiles that the unit has got to, and their terrain
// isn't read until then.
part proofs/field_search

import ./board { Board }
import ./fields {
  BandIndex, Field, Tile, TileIndex, Tiles, all_both, all_either, all_neighbors, all_without, both,
  either, field_tiles, no_cells, tile_of, tile_rows, tiles_of, without,
}
import ./goings { Going, slots }
import ./grid { Cell, Direction }
import ./numbers
import ./ranges { Ranges, far }
import ./rules { Move, View, is_enemy, is_taken, place, steps_land }
import ./units { Occupancy, Unit, mark_of }

// The planes that each wave reads, for one tile.
data Patch { grounds: [Tile; slots], banks: Tile, rivers: [Tile; 6] }

// Scratch space, which can be passed from one search to the next.
pub type Notes { patches: List<Patch> = [], history: List<Tiles> = [] }

pub fn Notes.new() -> Notes { Notes {} }

// The cells that a unit has got to. Until the last wave, it has just those that the unit can go on
// from. The extra tile stays empty.
type Reached = [Tile; field_tiles + 1]

// Returns the cells where a unit can end its move, or none if the field may not have all the cells
// that are within a margin of those.
pub inline fn stops(
  board: Board,
  occupancy: Occupancy,
  unit: Unit,
  going: Going,
  waves: Size,
  field: Field,
  margin: Int,
  edit notes: Notes,
) -> Tiles? {
  spec move = occupancy.move(board, unit)
  proved require occupancy.suits(board, unit) and move.counts_in(going, waves)
  proved require field.layout == board.layout and field.region().has(unit.cell)
  claim if result is some(all) {
    every cell: Cell { field.shows(all, cell) == move.can_stop(cell) }
  }

  claim if result is not none {
    move.has_rows_in(field.region(), margin) and move.has_columns_in(field.region(), margin)
  }

  view: ProofOnly<View> = proof_only(View { move, going, region: field.region() })
  (home, start) = (TileIndex(field.row_of(unit.cell) / tile_rows), field.only(unit.cell))
  (occupied, enemies) = units_in(occupancy, field, unit.side)
  var blocked = all_either(enemies, all_neighbors(enemies))
  prove every cell: Cell { field.shows(blocked, cell) == view.is_blocked(cell) }

  // Only entering a zone stops a unit, so it can leave the one that it starts in.
  var reached = [no_cells; field_tiles + 1]
  reached[home] = start
  proof fields.no_cells_are_marked(field)
  proof rules.the_first_wave(view)
  prove is_reached(view, field, reached, 0)
  if going.is_even {
    search_evenly(going, waves, field, field.row_of(unit.cell), blocked, view, edit reached)
  } else if waves > 0 {
    span = going.span(waves)
    if notes.history.size < 2 * span { notes.history.grow_to(2 * span, [no_cells; field_tiles]) }
    if notes.patches.is_empty() {
      notes.patches.grow_to(field_tiles, Patch {
        grounds: [no_cells; slots],
        banks: no_cells,
        rivers: [no_cells; 6],
      })
    }

    search_anyhow(
      board,
      Search.new(going, waves, field, home, view),
      edit blocked,
      edit reached,
      edit notes.patches,
      edit notes.history[..span],
      edit notes.history[span..2 * span],
    )
  }

  prove is_reached(view, field, reached, waves)
  all = tiles_of(index => reached[index])
  prove every cell: Cell { field.shows(all, cell) == field.shows(reached, cell) }
  if not field.has_cells_near(board.layout, all, max(margin, 1)) { return none }

  proof units.units_are_on_board(occupancy)
  proof the_last_wave_has_all(view)
  proof rules.the_view_is_right(view)
  var free = all_without(all, occupied)
  free[home] = either(free[home], start)
  free
}

// A search that's under way. The tiles from `first` to `last` are the ones that it has got to.
data Search {
  going: read Going,
  waves: Size,
  field: Field,
  // How many borders before the latest one each slot is entered from.
  lags: [Int; slots],
  first: TileIndex,
  last: TileIndex,
  spent: Size,
  view: ProofOnly<View>,
}

inline fn Search.new(
  going: Going,
  waves: Size,
  field: Field,
  home: TileIndex,
  view: ProofOnly<View>,
) -> Search {
  claim identical(result.going, going)
    and result.waves == waves
    and result.field == field
    and identical(result.view, view)
  claim result.first == home and result.last == home and result.spent == 0
  claim every slot in 0..slots { result.lags[slot] == min(going.delays[slot] - 1, waves) }

  var lags = [0; slots]
  for slot in 0..slots { lags[slot] = min(going.delays[slot] - 1, waves) }
  Search { going, waves, field, lags, first: home, last: home, spent: 0, view }
}

// Adds every wave to `reached`, for any gait. The borders and the fords are circular buffers, as in
// frame_search.stet.
inline fn search_anyhow(
  board: Board,
  take search: Search,
  edit blocked: Tiles,
  edit reached: Reached,
  edit patches: [Patch],
  edit borders: [Tiles],
  edit fords: [Tiles],
) {
  require patches.size == field_tiles, borders.size.is_power_of_two(), fords.size == borders.size
  spec view = (old search).view
  spec field = (old search).field
  proved require search.is_set_up(board, borders.size) and search.spent == 0 and search.waves > 0
  proved require search.first == field.tile_at(view.move.unit.cell) and search.last == search.first
  proved require is_reached(view, field, reached, 0) and is_blocking(view, field, blocked)
  claim is_reached(view, field, reached, view.waves())

  // Rivers make no difference until a wave gets to a bank.
  home = search.first
  search.enter(board, home / 2, false, edit patches, edit borders, edit fords)
  var on_banks = both(reached[home], patches[home].banks)
  proof search_starts(search, reached, patches, on_banks)
  while search.spent < search.waves and fields.is_empty(on_banks) {
    // `reached` is the model's wave, and the buffers are right for each band that's been entered.
    invariant search.is_under_way(blocked, reached, patches, borders, fords, false)
    invariant are_banks_noted(view, field, search.spent, on_banks)
    invariant view.going.toll == 0 or view.is_inland(search.spent - 1)

    on_banks = search.advance(
      board,
      false,
      edit blocked,
      edit reached,
      edit patches,
      edit borders,
      edit fords,
    )
  }

  if search.spent == search.waves { return }
  proof fields.a_tile_is_empty_or_marks(field, on_banks)
  for band in search.first / 2..search.last / 2 + 1 {
    invariant every cell: Cell {
      if search.has_entered(cell) {
        search.is_ready(
          patches,
          borders,
          fords,
          search.spent,
          field.tile_at(cell) >> 1 < band,
          cell,
        )
      }
    }

    spec before = fords
    enter_rivers(board, search.field, band, edit patches, edit fords)
    proof rivers_are_entered(search, band, before, fords)
  }

  while search.spent < search.waves {
    // The same holds from here on, with the rivers and the fords too.
    invariant search.is_under_way(blocked, reached, patches, borders, fords, true)

    _ = search.advance(
      board,
      true,
      edit blocked,
      edit reached,
      edit patches,
      edit borders,
      edit fords,
    )
  }
}

// Adds a wave. Its cells in each tile come from what had been reached in and around that tile. The
// last one may stop anywhere, so `blocked` is emptied for it. Until the search goes over rivers,
// this returns the wave's cells that are on banks, merged into one tile.
inline fn Search.advance(
  edit self,
  board: Board,
  is_wet: Bool,
  edit blocked: Tiles,
  edit reached: Reached,
  edit patches: [Patch],
  edit borders: [Tiles],
  edit fords: [Tiles],
) -> Tile {
  spec view = old @view
  spec field = old @field
  proved require @is_set_up(board, borders.size) and @spent < @waves and @may_go(is_wet)
  proved require @is_under_way(blocked, reached, patches, borders, fords, is_wet)
  claim @is_set_up(board, borders.size)
    and identical(@view, view)
    and @field == field
    and @spent == old @spent + 1
  claim @is_under_way(blocked, reached, patches, borders, fords, is_wet)
  claim is_wet or are_banks_noted(view, field, @spent, result)

  @widen(board, is_wet, reached, edit patches, edit borders, edit fords)
  if @spent == @waves - 1 { blocked = [no_cells; field_tiles] }
  proof fields.no_cells_are_marked(field)
  proof a_wave_is_added(view, @spent)
  proof unfold view.is_inland(@spent)

  var above = no_cells, here = reached[@first], index: Size = @first, on_banks = no_cells
  while index <= @last {
    invariant @first <= index <= @last + 1
      and borders.size == old borders.size
      and fords.size == borders.size
    invariant is_sliding(old reached, reached, @first, index, above, here)
    invariant every cell: Cell {
      field.shows(reached, cell)
        == has_reached(view, @spent + Int(field.tile_at(cell) < index), cell)
    }

    invariant every cell: Cell {
      if @has_entered(cell) {
        @is_ready(
          patches,
          borders,
          fords,
          @spent + Int(@first <= field.tile_at(cell) < index),
          is_wet,
          cell,
        )
      }
    }

    invariant is_wet or are_banks_noted_above(view, field, @spent + 1, index, on_banks)

    below = reached[index + 1]
    proof tiles_are_around(field, old reached, @first, index, above, here, below)
    spec (old_borders, old_fords) = (borders, fords)
    prove @is_in(index, Cell(field.left, field.top + index * tile_rows))
    prove is_wet or @going.toll != 0 or patches[index].banks == no_cells
    border = if is_wet {
      @wet_border(patches[index], index, above, here, below, edit fords)
    } else {
      @dry_border(index, above, here, below)
    }

    wave = without(@entered(patches[index], index, border, edit borders), blocked[index])
    proof other_tiles_are_kept(self, old_borders, borders, index)
    proof other_tiles_are_kept(self, old_fords, fords, index)
    if not is_wet {
      on_banks = either(on_banks, both(wave, patches[index].banks))
    }

    reached[index] = either(here, wave)
    (above, here) = (here, below)
    index += 1
  }

  proof untouched_cells_are_idle(self, borders, fords, is_wet)
  proof unfold view.is_inland(@spent + 1)
  @spent += 1
  on_banks
}

// Takes in any tile that the next wave could step into, and enters each band that's new.
inline fn Search.widen(
  edit self,
  board: Board,
  is_wet: Bool,
  reached: Reached,
  edit patches: [Patch],
  edit borders: [Tiles],
  edit fords: [Tiles],
) {
  proved require @is_set_up(board, borders.size) and @spent < @waves
  proved require is_reached(@view, @field, reached, @spent)
    and @has_tiles_for(@spent - 1)
    and @are_ready(patches, borders, fords, is_wet)
  claim identical(self, Search { ..old self, first: @first, last: @last })
  claim @has_tiles_for(@spent) and @are_ready(patches, borders, fords, is_wet)

  proof steps_stay_near(self, reached)
  if @first > 0 and fields.used_rows(reached[@first]) & 1 != 0 {
    if @first % 2 == 0 {
      @enter(board, @first / 2 - 1, is_wet, edit patches, edit borders, edit fords)
    }

    @first -= 1
  }

  if @last < field_tiles - 1 and fields.used_rows(reached[@last]) >> (tile_rows - 1) != 0 {
    if @last % 2 == 1 {
      @enter(board, @last / 2 + 1, is_wet, edit patches, edit borders, edit fords)
    }

    @last += 1
  }
}

// Gets a band ready, before any step has led to it.
inline fn Search.enter(
  self,
  board: Board,
  band: BandIndex,
  is_wet: Bool,
  edit patches: [Patch],
  edit borders: [Tiles],
  edit fords: [Tiles],
) {
  proved require @is_set_up(board, borders.size) and fords.size == borders.size
  proved require every cell: Cell {
    if @view.touches(@spent - 1, cell) { @field.tile_at(cell) >> 1 != band }
  }

  claim every cell: Cell {
    if @field.region().has(cell)
        and (@field.tile_at(cell) >> 1 == band
          or @is_ready(old patches, old borders, old fords, @spent, is_wet, cell)) {
      @is_ready(patches, borders, fords, @spent, is_wet, cell)
    }
  } by {
    band_is_entered(self, band, is_wet, old borders, old fords, borders, fords, cell)
  }

  enter_grounds(board, @going, @field, band, edit patches, edit borders)
  if is_wet { enter_rivers(board, @field, band, edit patches, edit fords) }
}

// Returns a tile's border, if no river is in the way.
inline fn Search.dry_border(self, index: TileIndex, above: Tile, here: Tile, below: Tile) -> Tile {
  proved require @is_valid() and @may_go(false) and @is_leaving(index, above, here, below)
  claim @is_border(index, result) by { rules.dry_borders_touch(@view, @spent) }

  fields.neighbors(above, here, below)
}

// Returns a tile's border, and notes its steps as a ford.
inline fn Search.wet_border(
  self,
  patch: Patch,
  index: TileIndex,
  above: Tile,
  here: Tile,
  below: Tile,
  edit fords: [Tiles],
) -> Tile {
  require fords.size.is_power_of_two()
  proved require @is_set_up(@view.move.board, fords.size)
    and @spent < @waves
    and @may_go(true)
    and @is_leaving(index, above, here, below)
  proved require every cell: Cell {
    if @is_in(index, cell) {
      has_rivers(@view.move.board, @field, patch.rivers, cell) and @expects(fords, @spent, cell)
    }
  }

  claim @is_border(index, result) and only_differ_at(old fords, fords, index)
  claim every cell: Cell {
    if @is_in(index, cell) { @expects(fords, @spent + 1, cell) }
  }

  (toll, mask) = (@going.toll, fords.size - 1)
  var border = fords[@spent & mask][index], ford = no_cells
  proof fields.no_cells_are_marked(@field)
  for side in 0..6 {
    invariant every cell: Cell {
      if @is_in(index, cell) {
        @field.marks(ford, cell) == steps_land(@view, @spent, side, false, cell)
      }
    }

    invariant every cell: Cell {
      if @is_in(index, cell) {
        @field.marks(border, cell)
          == (@field.marks(fords[@spent & mask][index], cell)
            or steps_land(@view, @spent, side, true, cell))
      }
    }

    proof rules.one_more_side(@view, @spent, side)
    landed = fields.step(above, here, below, Direction.all[side])
    prove every cell: Cell {
      if @is_in(index, cell) {
        @field.marks(patch.rivers[(side + 3) % 6], cell)
            == @view.move.board.river(cell, Direction.all[side].opposite())
          and @field.marks(landed, cell)
            == @view.leaves(@spent, cell.neighbor(Direction.all[side].opposite()))
      }
    }

    ford = either(ford, landed)
    border = either(border, without(landed, patch.rivers[(side + 3) % 6]))
  }

  proof rules.all_six_sides(@view, @spent)
  if @spent + toll < @waves { fords[(@spent + toll) & mask][index] = ford }
  prove every cell: Cell {
    if @is_in(index, cell) {
      @field.marks(border, cell) == @view.borders(@spent, cell)
        and @expects(fords, @spent + 1, cell)
    }
  } by {
    ford_is_kept(self, old fords, fords, cell)
  }

  border
}

// Notes a tile's latest border, and returns its cells that one more point pays for.
inline fn Search.entered(
  self,
  patch: Patch,
  index: TileIndex,
  border: Tile,
  edit borders: [Tiles],
) -> Tile {
  require borders.size.is_power_of_two()
  proved require @is_set_up(@view.move.board, borders.size)
    and @spent < @waves
    and @is_border(index, border)
  proved require every cell: Cell {
    if @is_in(index, cell) {
      has_grounds(@going, @field, patch.grounds, cell) and @remembers(borders, @spent, cell)
    }
  }

  claim only_differ_at(old borders, borders, index)
  claim every cell: Cell {
    if @is_in(index, cell) {
      @field.marks(result, cell) == @view.enters(@spent + 1, cell)
        and @remembers(borders, @spent + 1, cell)
    }
  }

  mask = borders.size - 1
  borders[@spent & mask][index] = border
  prove every cell: Cell {
    if @is_in(index, cell) { @remembers(borders, @spent + 1, cell) }
  } by {
    border_is_kept(self, old borders, borders, cell)
  }

  proof rules.grounds_make_a_wave(@view, @spent + 1)
  var wave = both(border, patch.grounds[0])
  for slot in 1..slots {
    invariant every cell: Cell {
      if @is_in(index, cell) {
        @field.marks(wave, cell) == enters_slots(@view, @spent + 1, slot, cell)
      }
    }

    proof border_is_recalled(self, borders, index, @lags[slot], @going.delays[slot])
    wave = either(wave, both(borders[(@spent - @lags[slot]) & mask][index], patch.grounds[slot]))
  }

  if @going.is_simple { return wave }
  proof rules.no_other_grounds(@view, @spent + 1)
  for at, ground in @going.grounds[@going.slotted..] {
    invariant every cell: Cell {
      if @is_in(index, cell) {
        @field.marks(wave, cell)
          == (enters_slots(@view, @spent + 1, slots, cell)
            or @view.enters_others(@spent + 1, @going.slotted + at, cell))
      }
    }

    proof rules.one_more_ground(@view, @spent + 1, @going.slotted + at)
    if ground.delay > @spent + 1 { break }
    proof border_is_recalled(self, borders, index, ground.delay - 1, ground.delay)
    cells = @field.load(@going.planes, ground.offset, index / 2)[index % 2]
    wave = either(wave, both(borders[(@spent + 1 - ground.delay) & mask][index], cells))
  }

  wave
}

// Reads a band's grounds and banks, and forgets the borders that the last search left in it.
simd fn enter_grounds(
  board: Board,
  going: Going,
  field: Field,
  band: BandIndex,
  edit patches: [Patch],
  edit borders: [Tiles],
) {
  require patches.size == field_tiles
  proved require field.layout == board.layout
  claim is_wiped(old borders, borders, band)
  claim every i in 0..field_tiles {
    patches[i].rivers == (old patches)[i].rivers
      and (i >> 1 == band or patches[i] == (old patches)[i])
  }

  claim every cell: Cell {
    if field.region().has(cell) and field.tile_at(cell) >> 1 == band {
      has_grounds(going, field, patches[field.tile_at(cell)].grounds, cell)
        and has_banks(board, going, field, patches[field.tile_at(cell)].banks, cell)
    }
  }

  (upper, lower) = (2 * band, 2 * band + 1)
  wipe(edit borders, band)
  for slot in 0..slots {
    invariant every i in 0..slot {
      is_loaded(
        field,
        going.planes,
        i * board.layout.size,
        band,
        patches[upper].grounds[i],
        patches[lower].grounds[i],
      )
    }

    cells = field.load(going.planes, slot * board.layout.size, band)
    (patches[upper].grounds[slot], patches[lower].grounds[slot]) = (cells[0], cells[1])
  }

  banks = if going.toll == 0 { [no_cells; 2] } else { field.load(board.banks, 0, band) }
  (patches[upper].banks, patches[lower].banks) = (banks[0], banks[1])
}

// Reads a band's rivers, and forgets the fords that the last search left in it.
simd fn enter_rivers(
  board: Board,
  field: Field,
  band: BandIndex,
  edit patches: [Patch],
  edit fords: [Tiles],
) {
  require patches.size == field_tiles
  proved require field.layout == board.layout
  claim is_wiped(old fords, fords, band) and only_rivers_differ(old patches, patches, band)
  claim every cell: Cell {
    if field.region().has(cell) and field.tile_at(cell) >> 1 == band {
      has_rivers(board, field, patches[field.tile_at(cell)].rivers, cell)
    }
  }

  (upper, lower) = (2 * band, 2 * band + 1)
  wipe(edit fords, band)
  for side in 0..6 {
    invariant every i in 0..side {
      is_loaded(
        field,
        board.rivers,
        i * board.layout.size,
        band,
        patches[upper].rivers[i],
        patches[lower].rivers[i],
      )
    }

    cells = field.load(board.rivers, side * board.layout.size, band)
    (patches[upper].rivers[side], patches[lower].rivers[side]) = (cells[0], cells[1])
  }
}

inline fn wipe(edit buffer: [Tiles], band: BandIndex) {
  claim is_wiped(old buffer, buffer, band)

  for edit all in buffer { (all[2 * band], all[2 * band + 1]) = (no_cells, no_cells) }
}

// Adds every wave for a gait that pays the same for every step, and so needs no history. Each wave
// is taken to get a row further, which is quicker than looking to see if it did.
inline fn search_evenly(
  going: Going,
  waves: Size,
  field: Field,
  row: Int,
  blocked: Tiles,
  view: ProofOnly<View>,
  edit reached: Reached,
) {
  proved require is_viewed(view, going, waves, field)
    and going.is_even
    and row == view.move.unit.cell.row - field.top
  proved require is_reached(view, field, reached, 0) and is_blocking(view, field, blocked)
  claim is_reached(view, field, reached, waves)

  ground = field.load_all(going.planes)
  var free = all_without(ground, blocked)
  proof rules.grounds_make_a_wave(view, 0)
  for spent in 0..waves {
    invariant is_reached(view, field, reached, spent)
    invariant every cell: Cell {
      spent == waves
        or field.shows(free, cell) == (field.shows(ground, cell) and not view.is_blocked(cell))
    }

    first: TileIndex = max(row - spent - 1, 0) / tile_rows
    last: TileIndex = min((row + spent + 1) / tile_rows, field_tiles - 1)
    if spent == waves - 1 { free = ground }
    proof an_even_wave_is_added(view, spent)
    spec before = reached

    var above = no_cells, here = reached[first], index: Size = first
    while index <= last {
      invariant first <= index <= last + 1
        and is_sliding(before, reached, first, index, above, here)
      invariant every cell: Cell {
        field.shows(reached, cell)
          == has_reached(view, spent + Int(field.tile_at(cell) < index), cell)
      }

      below = reached[index + 1]
      proof tiles_are_around(field, before, first, index, above, here, below)
      reached[index] = either(here, both(fields.neighbors(above, here, below), free[index]))
      (above, here) = (here, below)
      index += 1
    }
  }
}

// Returns the cells that hold any unit, and those that hold an enemy of a side.
inline fn units_in(occupancy: Occupancy, field: Field, side: Size) -> (Tiles, Tiles) {
  proved require occupancy.knows(side) and field.layout == occupancy.marks.layout
  claim every cell: Cell {
    field.shows(result.0, cell) == (field.region().has(cell) and is_taken(occupancy.units, cell))
      and field.shows(result.1, cell)
        == (field.region().has(cell) and is_enemy(occupancy.units, side, cell))
  } by {
    units.mark_says(occupancy, cell, side)
    units.digits_say(occupancy, cell, side)
  }

  var differing = differences(occupancy, field, side, 1), digit = 2
  while digit < occupancy.marks.digits {
    invariant 2 <= digit <= occupancy.marks.digits
    invariant every cell: Cell {
      if field.region().has(cell) and field.layout.bit(occupancy.marks.words, 0, cell) {
        field.shows(differing, cell) == occupancy.differs(side, cell, digit)
      }
    }

    differing = all_either(differing, differences(occupancy, field, side, digit))
    digit += 1
  }

  proof numbers.plane_is_apart(occupancy.marks, 0)
  occupied = field.load_all(occupancy.marks.plane(0))
  (occupied, all_both(occupied, differing))
}

// Returns the cells where a digit isn't the same as in a side's mark.
inline fn differences(occupancy: Occupancy, field: Field, side: Size, digit: Int) -> Tiles {
  proved require field.layout == occupancy.marks.layout and 0 <= digit < occupancy.marks.digits
  claim every cell: Cell {
    if field.region().has(cell) {
      field.shows(result, cell)
        == (field.layout.bit(occupancy.marks.words, digit * field.layout.size, cell)
          != numbers.has_digit(mark_of(side), digit))
    }
  }

  marks = field.load_all(occupancy.marks.plane(digit))
  half = u64(numbers.repeated_digit(mark_of(side), digit))
  own = half | (half << 32)
  differing = tiles_of(index => tile_of(k => marks[index][k] ^ own))
  prove own == if numbers.has_digit(mark_of(side), digit) { u64.max_value() } else { 0 }
  prove every cell: Cell {
    if field.region().has(cell) {
      field.shows(differing, cell) == (field.shows(marks, cell) != (own != 0))
    }
  }

  differing
}

pub inline fn strikes(
  ranges: Ranges,
  origins: Tiles,
  move: ProofOnly<Move>,
  field: Field,
) -> Tiles {
  proved require every cell: Cell { field.shows(origins, cell) == move.can_stop(cell) }
  claim every cell: Cell {
    field.shows(result, cell) == ranges.hit(move, field.region(), far, cell)
  }

  ranges.strikes(
    origins,
    (all, direction) => fields.step_all(all, direction),
    all => all_neighbors(all),
    (a, b) => all_either(a, b),
    (a, b) => all_without(a, b),
    all => fields.are_empty(all),
    move,
    Tiling { field },
  )
}

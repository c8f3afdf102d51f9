// Why a search in a field keeps up with the model in views.stet.
part of field_search

// What a search should have got to, after some waves.
spec fn has_reached(view: View, spent: Int, cell: Cell) -> Bool {
  if spent < view.waves() {
    view.leaves(spent, cell)
  } else {
    cell == view.move.unit.cell or view.enters(spent, cell)
  }
}

spec fn is_reached(view: View, field: Field, reached: Reached, spent: Int) -> Bool {
  reached[field_tiles] == no_cells
    and every cell: Cell { field.shows(reached, cell) == has_reached(view, spent, cell) }
}

spec fn is_blocking(view: View, field: Field, blocked: Tiles) -> Bool {
  every cell: Cell { field.shows(blocked, cell) == view.is_blocked(cell) }
}

spec fn is_viewed(view: View, going: Going, waves: Int, field: Field) -> Bool {
  view.is_valid()
    and identical(view.going, going)
    and waves == view.waves()
    and field.layout == view.move.board.layout
    and view.region == field.region()
}

spec fn Search.is_valid(self) -> Bool { is_viewed(@view, @going, @waves, @field) }

spec fn Search.is_set_up(self, board: Board, span: Int) -> Bool {
  @is_valid()
    and identical(board, @view.move.board)
    and @view.has_room(span)
    and @spent <= @waves
    and every slot in 0..slots { @lags[slot] == min(@going.delays[slot] - 1, @waves) }
}

// A search has to go over rivers once it has got to a bank, and only can if they cost something.
spec fn Search.may_go(self, is_wet: Bool) -> Bool {
  if is_wet { @going.toll != 0 } else { @going.toll == 0 or @view.is_inland(@spent) }
}

spec fn Search.is_in(self, index: Int, cell: Cell) -> Bool {
  @field.region().has(cell) and @field.tile_at(cell) == index
}

spec fn Search.has_entered(self, cell: Cell) -> Bool {
  @field.region().has(cell) and @first >> 1 <= @field.tile_at(cell) >> 1 <= @last >> 1
}

// The tiles that it has got to have every cell that a step from some wave leads to.
spec fn Search.has_tiles_for(self, wave: Int) -> Bool {
  @first <= @field.tile_at(@view.move.unit.cell) <= @last and every cell: Cell {
    if @view.touches(wave, cell) { @first <= @field.tile_at(cell) <= @last }
  }
}

spec fn has_grounds(going: Going, field: Field, grounds: [Tile; slots], cell: Cell) -> Bool {
  every slot in 0..slots {
    field.marks(grounds[slot], cell)
      == field.layout.bit(going.planes, slot * field.layout.size, cell)
  }
}

spec fn has_banks(board: Board, going: Going, field: Field, banks: Tile, cell: Cell) -> Bool {
  if going.toll == 0 {
    banks == no_cells
  } else {
    field.marks(banks, cell) == board.layout.bit(board.banks, 0, cell)
  }
}

spec fn has_rivers(board: Board, field: Field, rivers: [Tile; 6], cell: Cell) -> Bool {
  every side in 0..6 {
    field.marks(rivers[side], cell)
      == board.layout.bit(board.rivers, side * board.layout.size, cell)
  }
}

// The buffer says whether a cell was on the border of each of the last few waves before some wave.
spec fn Search.remembers(self, buffer: [Tiles], end: Int, cell: Cell) -> Bool {
  are_borders(@view, @field, buffer, end, cell)
}

spec fn are_borders(view: View, field: Field, buffer: [Tiles], end: Int, cell: Cell) -> Bool {
  opaque

  every wave in end - buffer.size..end {
    buffer.get(place(wave, buffer.size)) is some(all)
      and field.shows(all, cell) == view.borders(wave, cell)
  }
}

spec fn Search.expects(self, buffer: [Tiles], spent: Int, cell: Cell) -> Bool {
  are_fords(@view, @field, buffer, spent, cell)
}

spec fn are_fords(view: View, field: Field, buffer: [Tiles], spent: Int, cell: Cell) -> Bool {
  opaque

  every wave in spent..spent + buffer.size {
    buffer.get(place(wave, buffer.size)) is some(all)
      and view.is_ford(spent, wave, cell, field.shows(all, cell))
  }
}

// The scratch space has all that the next wave needs to know about a cell.
spec fn Search.is_ready(
  self,
  patches: [Patch],
  borders: [Tiles],
  fords: [Tiles],
  spent: Int,
  is_wet: Bool,
  cell: Cell,
) -> Bool {
  patches.get(@field.tile_at(cell)) is some(patch)
    and has_grounds(@going, @field, patch.grounds, cell)
    and has_banks(@view.move.board, @going, @field, patch.banks, cell)
    and @remembers(borders, spent, cell)
    and if is_wet {
      has_rivers(@view.move.board, @field, patch.rivers, cell) and @expects(fords, spent, cell)
    }
}

spec fn Search.are_ready(
  self,
  patches: [Patch],
  borders: [Tiles],
  fords: [Tiles],
  is_wet: Bool,
) -> Bool {
  patches.size == field_tiles and fords.size == borders.size and every cell: Cell {
    if @has_entered(cell) { @is_ready(patches, borders, fords, @spent, is_wet, cell) }
  }
}

spec fn Search.is_under_way(
  self,
  blocked: Tiles,
  reached: Reached,
  patches: [Patch],
  borders: [Tiles],
  fords: [Tiles],
  is_wet: Bool,
) -> Bool {
  is_reached(@view, @field, reached, @spent)
    and (@spent == @waves or is_blocking(@view, @field, blocked))
    and @has_tiles_for(@spent - 1)
    and @are_ready(patches, borders, fords, is_wet)
}

spec fn Search.is_leaving(self, index: Int, above: Tile, here: Tile, below: Tile) -> Bool {
  fields.is_edged(above, below, index) and every cell: Cell {
    if @is_in(index, cell) {
      every side: Direction {
        @field.marks_beside(above, here, below, cell, side)
          == @view.leaves(@spent, cell.neighbor(side))
      }
    }
  }
}

spec fn Search.is_border(self, index: Int, border: Tile) -> Bool {
  every cell: Cell {
    if @is_in(index, cell) { @field.marks(border, cell) == @view.borders(@spent, cell) }
  }
}

spec fn enters_slots(view: View, wave: Int, count: Int, cell: Cell) -> Bool {
  view.enters_slot(wave, 0, cell)
    or (count > 1 and view.enters_slot(wave, 1, cell))
    or (count > 2 and view.enters_slot(wave, 2, cell))
    or (count > 3 and view.enters_slot(wave, 3, cell))
}

// A pass down the tiles has changed those above an index, and keeps the old ones that it needs.
spec fn is_sliding(
  before: Reached,
  reached: Reached,
  first: Int,
  index: Int,
  above: Tile,
  here: Tile,
) -> Bool {
  0 <= first <= index <= field_tiles
    and here == before[index]
    and above == (if index == first { no_cells } else { before[index - 1] })
    and every i in index..field_tiles + 1 { reached[i] == before[i] }
}

spec fn are_banks_noted_above(
  view: View,
  field: Field,
  spent: Int,
  index: Int,
  on_banks: Tile,
) -> Bool {
  every cell: Cell {
    if view.going.toll == 0 {
      not field.marks(on_banks, cell)
    } else {
      field.marks(on_banks, cell)
        or field.tile_at(cell) >= index
        or not view.leaves(spent, cell)
        or not field.layout.bit(view.move.board.banks, 0, cell)
    }
  }
}

// The tile is empty if rivers cost nothing, and otherwise only if no bank has been reached.
spec fn are_banks_noted(view: View, field: Field, spent: Int, on_banks: Tile) -> Bool {
  (view.going.toll != 0 or every cell: Cell { not field.marks(on_banks, cell) })
    and (view.going.toll == 0
      or view.is_inland(spent)
      or any cell: Cell { field.marks(on_banks, cell) })
}

spec fn only_differ_at(before: [Tiles], buffer: [Tiles], index: Int) -> Bool {
  buffer.size == before.size and every i in 0..buffer.size {
    every other in 0..field_tiles { other == index or buffer[i][other] == before[i][other] }
  }
}

spec fn is_wiped(before: [Tiles], buffer: [Tiles], band: Int) -> Bool {
  buffer.size == before.size and every i in 0..buffer.size {
    every index in 0..field_tiles {
      buffer[i][index] == if index >> 1 == band { no_cells } else { before[i][index] }
    }
  }
}

spec fn only_rivers_differ(before: [Patch], patches: [Patch], band: Int) -> Bool {
  patches.size == before.size and every i in 0..patches.size {
    patches[i].grounds == before[i].grounds
      and patches[i].banks == before[i].banks
      and (i >> 1 == band or patches[i].rivers == before[i].rivers)
  }
}

spec fn is_loaded(
  field: Field,
  words: [u32],
  offset: Int,
  band: Int,
  upper: Tile,
  lower: Tile,
) -> Bool {
  every cell: Cell {
    if field.region().has(cell) and field.tile_at(cell) >> 1 == band {
      field.marks(if field.tile_at(cell) & 1 == 0 { upper } else { lower }, cell)
        == field.layout.bit(words, offset, cell)
    }
  }
}

proof fn the_last_wave_has_all(view: View) {
  require view.is_valid()
  claim every cell: Cell {
    if view.leaves(view.waves() - 1, cell) { has_reached(view, view.waves(), cell) }
  }

  rules.borders_grow(view, view.waves() - 1, view.waves())
}

proof fn a_wave_is_added(view: View, spent: Int) {
  require view.is_valid(), 0 <= spent < view.waves()
  claim every cell: Cell {
    has_reached(view, spent + 1, cell)
      == (view.leaves(spent, cell)
        or view.enters(spent + 1, cell)
          and (spent + 1 == view.waves() or not view.is_blocked(cell)))
  }

  claim every cell: Cell {
    view.leaves(spent + 1, cell)
      == (view.leaves(spent, cell) or view.enters(spent + 1, cell) and not view.is_blocked(cell))
  }

  claim every cell: Cell {
    if view.enters(spent + 1, cell) { view.touches(spent, cell) }
  } by {
    rules.borders_are_touched(view, spent + 1 - view.delay(cell), spent, cell)
  }

  claim every cell: Cell {
    if view.leaves(spent, cell) and cell != view.move.unit.cell {
      view.touches(spent, cell) and view.touches(spent - 1, cell)
    }
  }

  rules.borders_grow(view, spent, spent + 1)
}

proof fn an_even_wave_is_added(view: View, spent: Int) {
  require view.is_valid(), view.going.is_even, 0 <= spent < view.waves()
  claim every cell: Cell {
    has_reached(view, spent + 1, cell)
      == (view.leaves(spent, cell)
        or view.region.has(cell)
          and view.delay(cell) == 1
          and (spent + 1 == view.waves() or not view.is_blocked(cell))
          and any side: Direction { view.leaves(spent, cell.neighbor(side)) })
  }

  claim every cell: Cell {
    if view.leaves(spent, cell) { (cell.row - view.move.unit.cell.row).abs() <= spent }
  } by {
    rules.waves_are_near(view, spent, cell)
  }

  claim every cell: Cell {
    if has_reached(view, spent + 1, cell) {
      (cell.row - view.move.unit.cell.row).abs() <= spent + 1
    }
  }

  rules.even_waves(view, spent + 1)
}

proof fn tiles_are_around(
  field: Field,
  reached: Reached,
  first: Int,
  index: Int,
  above: Tile,
  here: Tile,
  below: Tile,
) {
  require 0 <= first <= index < field_tiles,
    here == reached[index],
    below == reached[index + 1],
    reached[field_tiles] == no_cells
  require above == if index == first { no_cells } else { reached[index - 1] }
  require every cell: Cell {
    if field.shows(reached, cell) { field.tile_at(cell) >= first }
  }

  claim field.are_around(reached, index, above, here, below)
}

proof fn search_starts(search: Search, reached: Reached, patches: [Patch], on_banks: Tile) {
  spec (view, field, home) = (search.view, search.field, search.first)

  require search.is_valid(),
    search.waves > 0,
    is_reached(view, field, reached, 0),
    home == field.tile_at(view.move.unit.cell)
  require patches.size == field_tiles
  require every cell: Cell {
    if search.is_in(home, cell) {
      has_banks(view.move.board, search.going, field, patches[home].banks, cell)
    }
  }

  require every cell: Cell {
    field.marks(on_banks, cell)
      == (field.marks(reached[home], cell) and field.marks(patches[home].banks, cell))
  }

  claim are_banks_noted(view, field, 0, on_banks) and view.is_inland(-1)
}

// A step only leaves the tiles that have been got to from their top row or their bottom one.
proof fn steps_stay_near(search: Search, reached: Reached) {
  spec (view, field, first, last) = (search.view, search.field, search.first, search.last)

  require search.is_valid(),
    search.spent < search.waves,
    is_reached(view, field, reached, search.spent),
    search.has_tiles_for(search.spent - 1)

  claim every cell: Cell {
    if view.touches(search.spent, cell) {
      first - Int(reached[first][0] != 0)
        <= field.tile_at(cell)
        <= last + Int(reached[last][tile_rows - 1] != 0)
    }
  }

  a_wave_is_added(view, search.spent)
  prove every cell: Cell {
    if view.leaves(search.spent, cell) {
      first * tile_rows + Int(reached[first][0] == 0)
        <= cell.row - field.top
        < (last + 1) * tile_rows - Int(reached[last][tile_rows - 1] == 0)
    }
  } by {
    prove field.shows(reached, cell)
  }
}

// Empty buffers are right about a cell that no step has led to.
proof fn blank_buffers_are_right(search: Search, buffer: [Tiles], cell: Cell) {
  spec (view, spent) = (search.view, search.spent)

  require search.is_valid(), search.field.region().has(cell)
  require every i in 0..buffer.size { buffer[i][search.field.tile_at(cell)] == no_cells }

  claim if not view.touches(spent - 1, cell) {
    search.remembers(buffer, spent, cell) and search.expects(buffer, spent, cell)
  }

  claim if view.is_inland(spent - 1) { search.expects(buffer, spent, cell) }

  if view.is_inland(spent - 1) { rules.no_ford_is_due(view, spent) }
  if not view.touches(spent - 1, cell) { rules.untouched_cells_are_clear(view, spent - 1, cell) }
}

proof fn band_is_entered(
  search: Search,
  band: Int,
  is_wet: Bool,
  old_borders: [Tiles],
  old_fords: [Tiles],
  borders: [Tiles],
  fords: [Tiles],
  cell: Cell,
) {
  spec is_new = search.field.tile_at(cell) >> 1 == band

  require search.is_valid(), search.field.region().has(cell), is_wiped(old_borders, borders, band)
  require not is_wet or is_wiped(old_fords, fords, band)
  require not is_new or not search.view.touches(search.spent - 1, cell)

  claim if is_new or search.remembers(old_borders, search.spent, cell) {
    search.remembers(borders, search.spent, cell)
  }

  claim if is_wet and (is_new or search.expects(old_fords, search.spent, cell)) {
    search.expects(fords, search.spent, cell)
  }

  if is_new {
    blank_buffers_are_right(search, borders, cell)
    if is_wet { blank_buffers_are_right(search, fords, cell) }
  }
}

proof fn rivers_are_entered(search: Search, band: Int, before: [Tiles], fords: [Tiles]) {
  require search.is_valid(), search.view.is_inland(search.spent - 1), is_wiped(before, fords, band)
  claim every cell: Cell {
    if search.field.region().has(cell)
        and (search.field.tile_at(cell) >> 1 == band
          or search.expects(before, search.spent, cell)) {
      search.expects(fords, search.spent, cell)
    }
  } by {
    if search.field.tile_at(cell) >> 1 == band { blank_buffers_are_right(search, fords, cell) }
  }
}

proof fn border_is_kept(search: Search, before: [Tiles], buffer: [Tiles], cell: Cell) {
  spec (view, field, spent) = (search.view, search.field, search.spent)

  require view.has_room(before.size),
    buffer.size == before.size,
    search.remembers(before, spent, cell)
  require every i in 0..buffer.size {
    field.shows(buffer[i], cell)
      == if i == place(spent, buffer.size) {
        view.borders(spent, cell)
      } else {
        field.shows(before[i], cell)
      }
  }

  claim search.remembers(buffer, spent + 1, cell)

  rules.places_differ(spent, buffer.size)
}

proof fn border_is_recalled(
  search: Search,
  buffer: [Tiles],
  index: TileIndex,
  lag: Int,
  delay: Int,
) {
  spec (view, field, spent) = (search.view, search.field, search.spent)

  require view.has_room(buffer.size), spent < view.waves(), view.is_lag(lag, delay, buffer.size)
  require every cell: Cell {
    if search.is_in(index, cell) { search.remembers(buffer, spent + 1, cell) }
  }

  claim every cell: Cell {
    if search.is_in(index, cell) {
      field.marks(buffer[place(spent - lag, buffer.size)][index], cell)
        == view.borders(spent + 1 - delay, cell)
    }
  }
}

proof fn ford_is_kept(search: Search, before: [Tiles], buffer: [Tiles], cell: Cell) {
  spec (view, field, spent, toll, span) =
    (search.view, search.field, search.spent, search.going.toll, before.size)

  require search.is_valid(),
    view.has_room(span),
    toll != 0,
    spent < search.waves,
    search.expects(before, spent, cell),
    buffer.size == span
  require every i in 0..span {
    field.shows(buffer[i], cell)
      == if spent + toll < search.waves and i == place(spent + toll, span) {
        view.touches(spent, cell)
      } else {
        field.shows(before[i], cell)
      }
  }

  claim view.borders(spent, cell)
    == (field.shows(before[place(spent, span)], cell) or view.lands(spent, false, cell))
  claim search.expects(buffer, spent + 1, cell)

  unfold are_fords(view, field, before, spent, cell)
  rules.fords_move_on(view, spent, span)
  rules.places_differ(spent, span)
  if spent + toll < view.waves() { rules.places_differ(spent + toll, span) }
  prove every wave in spent + 1..spent + 1 + span {
    view.is_ford(spent + 1, wave, cell, field.shows(buffer[place(wave, span)], cell))
  } by {
    cases wave == spent + span, wave == spent + toll
    prove view.is_ford(
      spent,
      if wave == spent + span { spent } else { wave },
      cell,
      field.shows(before[place(wave, span)], cell),
    )
  }

  unfold are_fords(view, field, buffer, spent + 1, cell)
}

// Changing one tile of a buffer leaves what it says of the others' cells.
proof fn other_tiles_are_kept(search: Search, before: [Tiles], buffer: [Tiles], index: Int) {
  require only_differ_at(before, buffer, index)
  claim every spent: Int {
    every cell: Cell {
      if search.field.region().has(cell)
          and search.field.tile_at(cell) != index
          and search.remembers(before, spent, cell) {
        search.remembers(buffer, spent, cell)
      }
    }
  }

  claim every spent: Int {
    every cell: Cell {
      if search.field.region().has(cell)
          and search.field.tile_at(cell) != index
          and search.expects(before, spent, cell) {
        search.expects(buffer, spent, cell)
      }
    }
  }
}

// The buffers needn't be written for a cell that no step has led to.
proof fn untouched_cells_are_idle(search: Search, borders: [Tiles], fords: [Tiles], is_wet: Bool) {
  spec (view, field, spent) = (search.view, search.field, search.spent)

  require search.is_valid(),
    view.has_room(borders.size),
    fords.size == borders.size,
    spent < search.waves,
    search.may_go(is_wet)

  claim every cell: Cell {
    if not view.touches(spent, cell) and search.remembers(borders, spent, cell) {
      search.remembers(borders, spent + 1, cell)
    }
  } by {
    rules.untouched_cells_are_clear(view, spent, cell)
  }

  claim every cell: Cell {
    if is_wet and not view.touches(spent, cell) and search.expects(fords, spent, cell) {
      search.expects(fords, spent + 1, cell)
    }
  } by {
    unfold are_fords(view, field, fords, spent, cell)
    rules.fords_move_on(view, spent, fords.size)

    ford_is_kept(search, fords, fords, cell)
  }

  rules.places_differ(spent, borders.size)
}

// These tell the proof of `Ranges.strikes` which cells a field's bitboard stands for.
data Tiling { field: Field }

Tiling is ranges.Place {
  Bitboard = Tiles

  spec fn region(self) -> rules.Region { @field.region() }

  spec fn shows(self, all: Tiles, cell: Cell) -> Bool { @field.shows(all, cell) }
}

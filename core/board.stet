// The part of a game that stays the same from one placement to the next: the terrain, the rivers,
// and what they cost. It's turned into bitboards once, so that no query has to.
part proofs/board

import bytes { Bytes }
import json { Json }
import ./goings { Going }
import ./grid { Cell, Direction }
import ./planes { Layout, Plane }

// The movement points that it takes to enter a cell. No step is free.
pub type Cost = Size where it >= 1

// A way of getting about, such as on foot, on horseback or by boat.
pub data Gait is Json, Bytes {
  // The cost of entering each kind of terrain, or none where that's impossible.
  costs: List<Cost?>,
  // The extra points for crossing a river, or none if that's impossible.
  river: Size?,
}

// A river along one side of a cell. It's also along the facing side of that cell's neighbor.
pub data River is Json, Bytes { cell: Cell, side: Direction }

pub type BoardError = uneven_row(Int) | unknown_terrain(Cell) | river_off_board(Cell)

BoardError is Shown {
  fn text(self) -> Text {
    match self {
      :uneven_row(row) => "row {row} isn't as long as row 0"
      :unknown_terrain(cell) => "a gait doesn't list the terrain at {cell}"
      :river_off_board(cell) => "the river at {cell} is off the board"
    }
  }
}

pub type Board {
  internal readonly layout: Layout,
  // For each direction, a plane of the cells that have a river on that side.
  internal readonly rivers: List<u32>,
  // The cells that have a river on any side.
  internal readonly banks: Plane,
  // For each gait.
  internal readonly goings: List<Going>,
  // The cells whose terrain blocks fire.
  internal readonly cover: Plane,
  // The cells whose terrain is high, or none if no kind is.
  internal readonly high_ground: Plane?,
}
  claim is_sound(@layout, @rivers, @banks, @goings)

// The kind of terrain in a cell is `terrain[row][column]`, which is an index into each gait's
// costs. The kinds in `blocking` block fire, and those in `high` are high, whatever they cost.
pub fn Board.new(
  terrain: [List<Size>],
  rivers: [River],
  gaits: [Gait],
  blocking: [Size] = [],
  high: [Size] = [],
) -> Board fails BoardError {
  claim succeeds == is_valid(terrain, rivers, gaits)
  claim if succeeds {
    result.goings.size == gaits.size
      and every cell: Cell { result.has(cell) == is_on(terrain, cell) }
  }

  // Each step costs what the caller's terrain, rivers and gaits say.
  claim if succeeds {
    every index, gait in gaits {
      every start: Cell {
        every direction: Direction {
          result.charge(index, start, direction)
            == listed_cost(terrain, rivers, gait, start, direction)
        }
      }
    }
  }

  // Just the cells of the blocking kinds block fire, and just those of the high kinds are high.
  claim if succeeds {
    every cell: Cell {
      result.is_cover(cell) == is_of_kinds(terrain, blocking, cell)
        and result.is_high(cell) == is_of_kinds(terrain, high, cell)
    }
  }

  layout = Layout(terrain.first()?.size else 0, terrain.size)
  if terrain.find_where(row => row.size != layout.width) is some(row) { fail :uneven_row(row) }

  by_side = river_planes(layout, rivers)
  var all_goings = List<Going>()
  for at, gait in gaits {
    invariant all_goings.size == at

    all_goings.push(going_of(layout, terrain, rivers, gait))
  }

  banks = List.filled_by(layout.size, index => banks_in(by_side, index))
  words = by_side.flatten()
  proof rivers_are_flattened(layout, rivers, by_side, words)
  proof banks_are_merged(layout, by_side, banks)
  proof new_board_is_sound(layout, terrain, rivers, gaits, words, banks, all_goings)
  cover = cells_of_kinds(layout, terrain, blocking)
  high_ground = if high.is_empty() { none } else { cells_of_kinds(layout, terrain, high) }
  board = Board { layout, banks, rivers: words, goings: all_goings, cover, high_ground }
  prove every index, gait in gaits {
    every start: Cell {
      every direction: Direction {
        board.charge(index, start, direction)
          == listed_cost(terrain, rivers, gait, start, direction)
      }
    }
  } by {
    unfold board.charge(index, start, direction)
  }

  board
}

fn going_of(layout: Layout, terrain: [List<Size>], rivers: [River], gait: Gait) -> Going {
  proved require is_shape_of(layout, terrain)
  claim succeeds == lists_all(gait, terrain)
  claim if succeeds { is_going_of(layout, terrain, rivers, gait, result) }

  Going(layout, grounds(layout, terrain, gait), gait.river, not rivers.is_empty())
}

fn river_planes(layout: Layout, rivers: [River]) -> List<Plane> {
  claim succeeds == every river in rivers { layout.has(river.cell) }
  claim if succeeds { are_rivers(layout, rivers, result) }

  var by_side = Direction.all.map(_ => layout.empty_plane())
  for at, river in rivers {
    // The planes have both banks of each river so far, and nothing else.
    invariant are_rivers(layout, rivers[..at], by_side)

    spec before = by_side
    if not layout.has(river.cell) { fail BoardError.river_off_board(river.cell) }
    layout.set(edit by_side[Int(river.side)], river.cell)
    across = river.cell.neighbor(river.side)
    if layout.has(across) { layout.set(edit by_side[Int(river.side.opposite())], across) }
    proof river_is_added(layout, rivers, at, before, by_side)
  }

  by_side
}

fn banks_in(rivers: [Plane], index: Int) -> u32 {
  proved require every plane in rivers { 0 <= index < plane.size }
  claim every k in 0..32 {
    has_bit32(result, k) == any plane in rivers { has_bit32(plane[index], k) }
  }

  var banks: u32 = 0
  for plane in rivers { banks |= plane[index] }

  banks
}

// Returns the cells that a gait can enter for each cost.
fn grounds(layout: Layout, terrain: [List<Size>], gait: Gait) -> Map<Cost, Plane> {
  proved require is_shape_of(layout, terrain)
  claim succeeds == lists_all(gait, terrain)
  claim if succeeds { are_grounds(layout, terrain, gait, result, terrain.size, 0) }

  var by_cost = Map<Cost, Plane>()
  for row, kinds in terrain {
    for column, kind in kinds {
      invariant are_grounds(layout, terrain, gait, by_cost, row, column)
      invariant every i in 0..column { kinds[i] < gait.costs.size }

      cell = Cell { column, row }
      if kind >= gait.costs.size { fail BoardError.unknown_terrain(cell) }
      cost = gait.costs[kind] else continue
      layout.set(edit by_cost.get_or_insert_by(cost, () => layout.empty_plane()), cell)
    }
  }

  by_cost
}

fn cells_of_kinds(layout: Layout, terrain: [List<Size>], kinds: [Size]) -> Plane {
  proved require is_shape_of(layout, terrain)
  claim every cell: Cell {
    layout.bit(result, 0, cell) == is_of_kinds(terrain, kinds, cell)
  }

  var plane = layout.empty_plane()
  if kinds.is_empty() { return plane }
  wanted = Set.of(kinds)
  for row, row_kinds in terrain {
    for column, kind in row_kinds {
      // The plane has the wanted cells that come before this one.
      invariant every cell: Cell {
        layout.bit(plane, 0, cell)
          == ((cell.row < row or cell.row == row and cell.column < column)
            and is_of_kinds(terrain, kinds, cell))
      }

      if wanted.has(kind) { layout.set(edit plane, Cell { column, row }) }
    }
  }

  plane
}

pub fn Board.width(self) -> Size { @layout.width }

pub fn Board.height(self) -> Size { @layout.height }

pub fn Board.has(self, cell: Cell) -> Bool { @layout.has(cell) }

pub fn Board.has_river(self, cell: Cell, side: Direction) -> Bool {
  claim result == (@has(cell) and @river(cell, side))

  @has(cell) and @layout.is_set(@rivers[Int(side) * @layout.size..], cell)
}

// Returns what the terrain and any river charge a gait for one step. It's none if they forbid the
// step, or if either end of it is off the board.
pub fn Board.step_cost(self, gait: Size, start: Cell, direction: Direction) -> Int? {
  require gait < @goings.size
  claim if result is some(cost) { cost >= 1 }
  claim result == @charge(gait, start, direction)

  proof going_is_sound(self, gait)
  if not @has(start) { return none }
  end = start.neighbor(direction)
  if not @has(end) { return none }
  going = @goings[gait]
  cost = try going.entry_cost(@layout, end)
  if @has_river(start, direction) { cost + try going.river } else { cost }
}

internal inline fn Board.has_high(self, cell: Cell) -> Bool {
  claim result == @is_high(cell)

  @high_ground is some(plane) and @layout.is_set(plane, cell)
}

// Returns the high cells of a word that's on the board.
internal inline fn Board.high_in(self, strip: Int, row: Int) -> u32 {
  proved require 0 <= strip < @layout.strips and 0 <= row < @layout.height
  claim every cell: Cell {
    if cell.row == row and cell.column >> 5 == strip {
      has_bit32(result, cell.column & 31) == @is_high(cell)
    }
  }

  plane = @high_ground else return 0
  plane[@layout.index(strip, row)]
}

// Returns a bit for each direction in which a cell has a river.
internal inline fn Board.rivers_at(self, cell: Cell) -> u8 {
  claim every side in 0..6 { has_side(result, side) == @river(cell, Direction.all[side]) }
  claim result < 64

  if not @layout.is_set(@banks, cell) { return 0 }
  var sides: u8 = 0
  for side in 0..6 {
    invariant sides >> side == 0
    invariant every i in 0..side { has_side(sides, i) == @river(cell, Direction.all[i]) }

    sides |= u8(Int(@layout.is_set(@rivers[side * @layout.size..], cell))) << side
  }

  sides
}

// The claims above are written in terms of these definitions, which are never compiled. The first
// ones only read what the caller gave.

pub spec fn is_on(terrain: [List<Size>], cell: Cell) -> Bool {
  0 <= cell.row < terrain.size and 0 <= cell.column < terrain[cell.row].size
}

spec fn lists_all(gait: Gait, terrain: [List<Size>]) -> Bool {
  every kinds in terrain {
    every kind in kinds { kind < gait.costs.size }
  }
}

spec fn is_valid(terrain: [List<Size>], rivers: [River], gaits: [Gait]) -> Bool {
  (every kinds in terrain { kinds.size == terrain[0].size })
    and (every river in rivers { is_on(terrain, river.cell) })
    and every gait in gaits { lists_all(gait, terrain) }
}

// What a gait pays to enter a cell, or 0 if it can't.
spec fn listed_entry(terrain: [List<Size>], gait: Gait, cell: Cell) -> Int {
  if not is_on(terrain, cell) { return 0 }
  if gait.costs.get(terrain[cell.row][cell.column]) is some(some(cost)) { cost } else { 0 }
}

spec fn is_of_kinds(terrain: [List<Size>], kinds: [Size], cell: Cell) -> Bool {
  is_on(terrain, cell) and kinds.has(terrain[cell.row][cell.column])
}

// A river may have been listed from either bank.
spec fn is_listed(rivers: [River], cell: Cell, side: Direction) -> Bool {
  cell.is_finite() and any river in rivers {
    (river.cell == cell and river.side == side)
      or (river.cell == cell.neighbor(side) and river.side == side.opposite())
  }
}

pub spec fn listed_cost(
  terrain: [List<Size>],
  rivers: [River],
  gait: Gait,
  start: Cell,
  direction: Direction,
) -> Int? {
  if not is_on(terrain, start) or not start.is_finite() { return none }
  entry = listed_entry(terrain, gait, start.neighbor(direction))
  if entry == 0 { return none }
  if is_listed(rivers, start, direction) { entry + try gait.river } else { entry }
}

// The same, read from the board's planes.
internal spec fn Board.charge(self, gait: Int, start: Cell, direction: Direction) -> Int? {
  opaque

  claim if result is some(cost) { cost >= 1 and @has(start) }

  if not @layout.has(start) { return none }
  going = try @goings.get(gait)
  entry = going.price(@layout, start.neighbor(direction))
  if entry == 0 { return none }
  if @river(start, direction) { entry + try going.river } else { entry }
}

internal spec fn Board.river(self, cell: Cell, side: Direction) -> Bool {
  @layout.bit(@rivers, Int(side) * @layout.size, cell)
}

internal spec fn Board.is_cover(self, cell: Cell) -> Bool { @layout.bit(@cover, 0, cell) }

internal spec fn Board.is_high(self, cell: Cell) -> Bool {
  opaque

  @high_ground is some(plane) and @layout.bit(plane, 0, cell)
}

pub spec fn has_side(sides: u8, side: Int) -> Bool { 0 <= side < 8 and (sides >> side) & 1 == 1 }

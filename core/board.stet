// The part of a game that stays the same from one placement to the next: the terrain, the rivers,
// and what they cost. It's turned into bitboards once, so that no query has to.
import ./goings { Going }
import ./grid { Cell, Direction }
import ./planes { Layout, Plane }

// The movement points that it takes to enter a cell. No step is free.
pub type Cost = Size where it >= 1

// A way of getting about, such as on foot, on horseback or by boat.
pub data Gait {
  // The cost of entering each kind of terrain, or none where that's impossible.
  costs: List<Cost?>,
  // The extra points for crossing a river, or none if that's impossible.
  river: Size?,
}

// A river along one side of a cell. It's also along the facing side of that cell's neighbor.
pub data River { cell: Cell, side: Direction }

pub type BoardError = uneven_row(Int) | unknown_terrain(Cell) | river_off_board(Cell)

BoardError is Shown {
  fn text(self) -> Text {
    match self {
      :uneven_row(row) => "row {row} isn't as long as row 0"
      :unknown_terrain(cell) => "a gait doesn't list the terrain at {cell}"
      :river_off_board(cell) => "the river at {cell} is off the board"
    }
  }
}

pub type Board {
  internal readonly layout: Layout,
  // For each direction, a plane of the cells that have a river on that side.
  internal readonly rivers: List<u32>,
  // The cells that have a river on any side.
  internal readonly banks: Plane,
  // For each gait.
  internal readonly goings: List<Going>,
}

// The kind of terrain in a cell is `terrain[row][column]`, which is an index into each gait's
// costs.
pub fn Board.new(terrain: [List<Size>], rivers: [River], gaits: [Gait]) -> Board fails BoardError {
  layout = Layout(terrain.first()?.size else 0, terrain.size)
  if terrain.find_where(row => row.size != layout.width) is some(row) { fail :uneven_row(row) }

  by_side = river_planes(layout, rivers)
  Board {
    layout,
    banks: List.filled_by(layout.size, index => banks_in(by_side, index)),
    rivers: by_side.flatten(),
    goings: gaits.map(
      gait => Going(layout, grounds(layout, terrain, gait), gait.river, not rivers.is_empty())
    ),
  }
}

fn river_planes(layout: Layout, rivers: [River]) -> List<Plane> {
  var by_side = Direction.all.map(_ => layout.empty_plane())
  for river in rivers {
    if not layout.has(river.cell) { fail BoardError.river_off_board(river.cell) }
    layout.set(edit by_side[Int(river.side)], river.cell)
    across = river.cell.neighbor(river.side)
    if layout.has(across) { layout.set(edit by_side[Int(river.side.opposite())], across) }
  }

  by_side
}

fn banks_in(rivers: [Plane], index: Int) -> u32 {
  var banks: u32 = 0
  for plane in rivers { banks |= plane[index] }
  banks
}

// Returns the cells that a gait can enter for each cost.
fn grounds(layout: Layout, terrain: [List<Size>], gait: Gait) -> Map<Cost, Plane> {
  var by_cost = Map<Cost, Plane>()
  for row, kinds in terrain {
    for column, kind in kinds {
      cell = Cell { column, row }
      if kind >= gait.costs.size { fail BoardError.unknown_terrain(cell) }
      cost = gait.costs[kind] else continue
      layout.set(edit by_cost.get_or_insert_by(cost, () => layout.empty_plane()), cell)
    }
  }

  by_cost
}

pub fn Board.width(self) -> Size { @layout.width }

pub fn Board.height(self) -> Size { @layout.height }

pub fn Board.has(self, cell: Cell) -> Bool { @layout.has(cell) }

pub fn Board.has_river(self, cell: Cell, side: Direction) -> Bool {
  @has(cell) and @layout.is_set(@rivers[Int(side) * @layout.size..], cell)
}

// Returns what the terrain and any river charge a gait for one step. It's none if they forbid the
// step, or if either end of it is off the board.
pub fn Board.step_cost(self, gait: Size, start: Cell, direction: Direction) -> Int? {
  require gait < @goings.size
  claim if result is some(cost) { cost >= 1 }

  if not @has(start) { return none }
  end = start.neighbor(direction)
  if not @has(end) { return none }
  going = @goings[gait]
  cost = try going.entry_cost(@layout, end)
  if @has_river(start, direction) { cost + try going.river } else { cost }
}

// Returns a bit for each direction in which a cell has a river.
internal inline fn Board.rivers_at(self, cell: Cell) -> u8 {
  if not @layout.is_set(@banks, cell) { return 0 }
  var sides: u8 = 0
  for side in 0..6 {
    sides |= u8(Int(@layout.is_set(@rivers[side * @layout.size..], cell))) << side
  }

  sides
}

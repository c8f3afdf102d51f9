// The geometry of the grid. Cells have a point at the top, rows are numbered from north to south,
// and each odd row sits half a cell further east than the even ones.
//
//     (0, 0)  (1, 0)  (2, 0)
//         (0, 1)  (1, 1)  (2, 1)
//     (0, 2)  (1, 2)  (2, 2)

pub data Cell { column: Int, row: Int }

Cell is Shown {
  fn text(self) -> Text { "({@column}, {@row})" }
}

// The six sides of a cell, clockwise. A step goes some half cells east, and some rows south.
pub table Direction | half_cells: Int | rows: Int {
  east              | 2               | 0
  south_east        | 1               | 1
  south_west        | -1              | 1
  west              | -2              | 0
  north_west        | -1              | -1
  north_east        | 1               | -1
}

pub fn Direction.opposite(self) -> Direction {
  claim result.half_cells == -@half_cells and result.rows == -@rows

  Direction.all[(Int(self) + 3) % 6]
}

pub fn Direction.clockwise(self) -> Direction { Direction.all[(Int(self) + 1) % 6] }

// Returns how a step from the given row changes the column.
pub inline fn Direction.columns_from(self, row: Int) -> Int {
  claim -1 <= result <= 1

  (@half_cells + (row & 1)) >> 1
}

pub fn Cell.new(column: Int, row: Int) -> Cell { Cell { column, row } }

// Returns the cell on the given side of this one, which may be off the board.
pub fn Cell.neighbor(self, direction: Direction) -> Cell {
  claim @distance(result) == 1

  Cell { column: @column + direction.columns_from(@row), row: @row + direction.rows }
}

// Returns the fewest steps between two cells, whatever is in the way.
pub fn Cell.distance(self, other: Cell) -> Int {
  claim result >= 0 and (result == 0) == (self == other)

  rows = (@row - other.row).abs()
  half_cells = (2 * (@column - other.column) + (@row & 1) - (other.row & 1)).abs()

  // Each change of row also covers half a cell sideways.
  rows + max(half_cells - rows, 0) / 2
}

// Says whether a cell is near enough to (0, 0) that no step or distance from it overflows.
pub spec fn Cell.is_finite(self) -> Bool { @column.abs() <= 1 << 58 and @row.abs() <= 1 << 58 }

pub proof fn steps_lead_back(cell: Cell, direction: Direction) {
  require cell.is_finite()
  claim cell.neighbor(direction).neighbor(direction.opposite()) == cell
  claim direction.opposite().opposite() == direction
}

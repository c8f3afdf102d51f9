// The geometry of the grid. Cells have a point at the top, rows are numbered from north to south,
// and each odd row sits half a cell further east than the even ones.
//
//     (0, 0)  (1, 0)  (2, 0)
//         (0, 1)  (1, 1)  (2, 1)
//     (0, 2)  (1, 2)  (2, 2)

import bytes { Bytes }
import json { Json }

pub data Cell is Json, Bytes { column: Int, row: Int }

Cell is Shown {
  fn text(self) -> Text { "({@column}, {@row})" }
}

// The six sides of a cell, clockwise. A step goes some half cells east, and some rows south.
pub table Direction | half_cells: Int | rows: Int {
  east              | 2               | 0
  south_east        | 1               | 1
  south_west        | -1              | 1
  west              | -2              | 0
  north_west        | -1              | -1
  north_east        | 1               | -1
}

pub fn Direction.opposite(self) -> Direction {
  claim result.half_cells == -@half_cells and result.rows == -@rows

  Direction.all[(Int(self) + 3) % 6]
}

pub fn Direction.clockwise(self) -> Direction { Direction.all[(Int(self) + 1) % 6] }

// Returns how a step from the given row changes the column.
pub inline fn Direction.columns_from(self, row: Int) -> Int {
  claim -1 <= result <= 1

  (@half_cells + (row & 1)) >> 1
}

pub fn Cell.new(column: Int, row: Int) -> Cell { Cell { column, row } }

// Returns the cell on the given side of this one, which may be off the board.
pub fn Cell.neighbor(self, direction: Direction) -> Cell {
  claim @distance(result) == 1

  Cell { column: @column + direction.columns_from(@row), row: @row + direction.rows }
}

// Returns the fewest steps between two cells, whatever is in the way.
pub fn Cell.distance(self, other: Cell) -> Int {
  claim result >= 0 and (result == 0) == (self == other)
  claim result == steps_between(self, other)

  rows = (@row - other.row).abs()
  half_cells = (2 * (@column - other.column) + (@row & 1) - (other.row & 1)).abs()

  // Each change of row also covers half a cell sideways.
  rows + max(half_cells - rows, 0) / 2
}

// Says whether a cell is near enough to (0, 0) that no step or distance from it overflows.
internal spec fn Cell.is_finite(self) -> Bool { @column.abs() <= 1 << 58 and @row.abs() <= 1 << 58 }

pub proof fn steps_lead_back(cell: Cell, direction: Direction) {
  require cell.is_finite()
  claim cell.neighbor(direction).neighbor(direction.opposite()) == cell
  claim direction.opposite().opposite() == direction
}

// How many half cells a cell is from the west.
internal spec fn Cell.half_cells(self) -> Int { 2 * @column + (@row & 1) }

// The distance, with no limit on its size. The next two lemmas show that it's the fewest steps.
pub spec fn steps_between(a: Cell, b: Cell) -> Int {
  opaque

  claim result >= (a.row - b.row).abs() and result >= (a.column - b.column).abs()
  claim (result == 0) == (a == b)

  (rows, half_cells) = ((a.row - b.row).abs(), (a.half_cells() - b.half_cells()).abs())
  max(rows, (rows + half_cells) / 2)
}

pub proof fn a_step_is_one(start: Cell, cell: Cell, side: Direction) {
  require cell.is_finite()
  claim (steps_between(start, cell.neighbor(side)) - steps_between(start, cell)).abs() <= 1
}

pub proof fn some_step_is_nearer(start: Cell, cell: Cell) {
  require cell.is_finite(), cell != start
  claim any side: Direction {
    steps_between(start, cell.neighbor(side)) == steps_between(start, cell) - 1
  }

  spec is_east = cell.half_cells() > start.half_cells()
  spec side: Direction = if cell.row == start.row {
    if is_east { :west } else { :east }
  } else if cell.row > start.row {
    if is_east { :north_west } else { :north_east }
  } else if is_east {
    :south_west
  } else {
    :south_east
  }

  prove steps_between(start, cell.neighbor(side)) == steps_between(start, cell) - 1
}

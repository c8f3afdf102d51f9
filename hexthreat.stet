// Movement areas, threat counts and least exposed routes for a tactics game on a hex grid.

pub module

import ./core/grid

// A place on the grid, written `Cell(column, row)`. Odd rows sit half a cell further east.
pub type Cell = grid.Cell

// One of a cell's six sides.
pub type Direction = grid.Direction

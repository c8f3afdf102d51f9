// Movement areas, threat counts and least exposed routes for a tactics game on a hex grid.

pub module

import ./core/area
import ./core/board
import ./core/grid
import ./core/placement
import ./core/routes
import ./core/threats
import ./core/units

// A place on the grid, written `Cell(column, row)`. Odd rows sit half a cell further east.
pub type Cell = grid.Cell

// One of a cell's six sides.
pub type Direction = grid.Direction

// The terrain and rivers of a rectangular map. Make it once, with `Board(terrain, rivers, gaits)`,
// and add `blocking: kinds` if some kinds of terrain block fire, or `high: kinds` if some are high.
pub type Board = board.Board

// What each kind of terrain, and crossing a river, costs one kind of unit.
pub type Gait = board.Gait

pub type Cost = board.Cost
pub type River = board.River
pub type BoardError = board.BoardError

// A unit's cell, its side and what it can do. Units of different sides are enemies.
pub type Unit = units.Unit

// The least and greatest distance at which a unit can attack, and whether it needs a clear line or
// has to stay where it is. `Attack {}` reaches its neighbors.
pub type Attack = units.Attack

pub type PlacementError = units.PlacementError

// A set of cells, with `has`, `count` and `cells`.
pub type Area = area.Area

// How many enemies can strike each cell, with `at` and `at_least`.
pub type ThreatMap = threats.ThreatMap

// The cells of one move, with its cost and its exposure.
pub type Route = routes.Route

// Some units on a board, which is what you ask questions of. Make one for each placement that you
// imagine, with `Placement(board, units)`.
pub type Placement = placement.Placement

// The rules of NOTES.md, a cell at a time. The package's claims are written in these terms, which
// are never compiled, and which know nothing of bitboards.
part proofs/moves, proofs/rings, proofs/views, proofs/history, proofs/geometry

import ./board { Board }
import ./grid { Cell, Direction, steps_between }
import ./units { Attack, Unit }

pub spec fn is_taken(units: [Unit], cell: Cell) -> Bool {
  opaque

  any unit in units { unit.cell == cell }
}

pub spec fn is_enemy(units: [Unit], side: Int, cell: Cell) -> Bool {
  opaque

  any unit in units { unit.cell == cell and unit.side != side }
}

pub spec fn is_zone(units: [Unit], side: Int, cell: Cell) -> Bool {
  opaque

  cell.is_finite() and any direction: Direction { is_enemy(units, side, cell.neighbor(direction)) }
}

// The units that are left when one has gone from a cell.
pub spec fn others(units: [Unit], cell: Cell) -> [Unit] { units.filter(unit => unit.cell != cell) }

// A line with a high end is raised, and passes over units.
pub spec fn is_raised(board: Board, line: Line) -> Bool {
  board.is_high(line.start) or board.is_high(line.end)
}

// A cell off the board blocks fire too, so that no shot slips around the end of a wall.
pub spec fn blocks(board: Board, units: [Unit], cell: Cell, raised: Bool) -> Bool {
  opaque

  not board.has(cell) or board.is_cover(cell) or (is_taken(units, cell) and not raised)
}

// No blocking cell is crossed, and no edge is followed that has one on both sides.
pub spec fn is_clear(board: Board, units: [Unit], line: Line) -> Bool {
  opaque

  claim if result { board.has(line.start) and board.has(line.end) }

  raised = is_raised(board, line)
  board.has(line.start) and board.has(line.end) and every cell: Cell {
    if line.passes(cell) and blocks(board, units, cell, raised) {
      not line.crosses(cell) and every side: Direction {
        not (line.follows(cell, side) and blocks(board, units, cell.neighbor(side), raised))
      }
    }
  }
}

// The terrain or the board's rim is in a line's way. This says nothing of units or of height, so
// that it can't share a mistake about them with `is_clear`.
pub spec fn is_walled_off(board: Board, line: Line) -> Bool {
  opaque

  any cell: Cell {
    line.passes(cell)
      and is_wall(board, cell)
      and (line.crosses(cell) or any side: Direction {
        line.follows(cell, side) and is_wall(board, cell.neighbor(side))
      })
  }
}

pub spec fn is_wall(board: Board, cell: Cell) -> Bool {
  not board.has(cell) or board.is_cover(cell)
}

// The straight line between the centers of two cells.
pub spec data Line { start: Cell, end: Cell }

// A cell is between the line's ends, and is neither of them.
pub spec fn Line.passes(self, cell: Cell) -> Bool {
  length = steps_between(@start, @end)
  cell.is_finite() and steps_between(@start, cell) < length and steps_between(cell, @end) < length
}

// It goes through the inside of a cell, which has corners on both sides of it.
pub spec fn Line.crosses(self, cell: Cell) -> Bool {
  opaque

  (any side: Direction { @corner(cell, side) < 0 })
    and any side: Direction { @corner(cell, side) > 0 }
}

// It runs along one of a cell's edges, so the corners at both ends of that are on it.
pub spec fn Line.follows(self, cell: Cell, side: Direction) -> Bool {
  opaque

  any before: Direction {
    before.clockwise() == side and @corner(cell, before) == 0 and @corner(cell, side) == 0
  }
}

// Says which side of the line a corner of a cell is on, by its sign. The corner is at the clockwise
// end of one of the cell's edges, in the middle of the three cells that meet there.
pub spec fn Line.corner(self, cell: Cell, side: Direction) -> Int {
  @offset(cell) + @offset(cell.neighbor(side)) + @offset(cell.neighbor(side.clockwise()))
}

// A cross product, which grows with the distance of a cell's center to the right of the line.
pub spec fn Line.offset(self, cell: Cell) -> Int {
  opaque

  (@end.half_cells() - @start.half_cells()) * (cell.row - @start.row)
    - (@end.row - @start.row) * (cell.half_cells() - @start.half_cells())
}

// One unit's move, with all the units standing where they are.
pub spec data Move { board: Board, units: List<Unit>, unit: Unit }

// What it costs to step into a cell from its neighbor on one side, or none if that's not allowed.
// Only entering a zone stops a unit, so it can leave the one that it starts in.
pub spec fn Move.step_into(self, cell: Cell, side: Direction) -> Int? {
  opaque

  claim if result is some(cost) {
    cost >= 1 and @board.has(cell) and @board.has(cell.neighbor(side))
  }

  if not @board.has(cell) or is_enemy(@units, @unit.side, cell) { return none }
  start = cell.neighbor(side)
  if start != @unit.cell and is_zone(@units, @unit.side, start) { return none }
  @board.charge(@unit.gait, start, side.opposite())
}

// Says whether the unit can get to a cell for this many points, or fewer.
pub spec fn Move.reaches(self, cell: Cell, points: Int) -> Bool {
  opaque

  decreases max(points + 1, 0)
  claim if result { points >= 0 and (cell == @unit.cell or @board.has(cell)) }

  if points < 0 { return false }
  cell == @unit.cell or any side: Direction {
    @step_into(cell, side) is some(cost) and @reaches(cell.neighbor(side), points - cost)
  }
}

// It may pass through its friends, but the only unit's cell that it can stop on is its own.
pub spec fn Move.can_stop(self, cell: Cell) -> Bool {
  cell == @unit.cell or (@reaches(cell, @unit.allowance) and not is_taken(@units, cell))
}

pub spec fn Move.can_strike(self, target: Cell) -> Bool {
  opaque

  any stop: Cell { @is_firing_position(stop, target) }
}

pub spec fn Move.is_firing_position(self, stop: Cell, target: Cell) -> Bool {
  opaque

  @board.has(target)
    and @can_stop(stop)
    and any attack in @unit.attacks { @can_use(attack, stop, target) }
}

// A unit that moves and then shoots has left its old cell.
pub spec fn Move.can_use(self, attack: Attack, stop: Cell, target: Cell) -> Bool {
  attack.min_range <= steps_between(stop, target) <= attack.max_range
    and (not attack.is_standing or stop == @unit.cell)
    and (not attack.is_direct
      or is_clear(@board, others(@units, @unit.cell), Line { start: stop, end: target }))
}

// How many of a side's enemies can strike a cell. Each counts once, if it can strike it at all.
pub spec fn threat(board: Board, units: [Unit], side: Int, cell: Cell) -> Int {
  strikers(board, units, units, side, cell)
}

// The same, counting only the listed units.
pub spec fn strikers(board: Board, units: [Unit], listed: [Unit], side: Int, cell: Cell) -> Int {
  opaque

  claim 0 <= result <= listed.size

  listed.count(unit => unit.side != side and Move { board, units, unit }.can_strike(cell))
}

// The threats to the moving unit on a cell. It shields nothing once it has left its own.
pub spec fn Move.risk(self, cell: Cell) -> Int {
  opaque

  claim 0 <= result <= @units.size

  threat(@board, others(@units, @unit.cell), @unit.side, cell)
}

// The sum of the risks of the cells that a route enters, which is all but its first.
pub spec fn Move.exposure(self, cells: [Cell]) -> Int {
  if cells.size == 0 { 0 } else { cells[1..].sum(cell => @risk(cell)) }
}

// The most exposure that a way may have, and the most points that it may cost.
pub spec data Budget { exposure: Int, points: Int }

// Says whether the unit can get to a cell within a budget, by any way at all.
pub spec fn Move.gets_to(self, cell: Cell, budget: Budget) -> Bool {
  opaque

  decreases max(budget.points + 1, 0)
  claim if result { budget.exposure >= 0 and budget.points >= 0 }

  if budget.exposure < 0 or budget.points < 0 { return false }
  cell == @unit.cell or any side: Direction {
    @step_into(cell, side) is some(cost)
      and @gets_to(cell.neighbor(side), @before(cell, cost, budget))
  }
}

// What a budget leaves for the way up to its last step.
pub spec fn Move.before(self, cell: Cell, cost: Int, budget: Budget) -> Budget {
  Budget { exposure: budget.exposure - @risk(cell), points: budget.points - cost }
}

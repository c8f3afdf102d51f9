// The rules of NOTES.md, a cell at a time. The package's claims are written in these terms, which
// are never compiled, and which know nothing of bitboards.
part proofs/moves, proofs/rings, proofs/views, proofs/history

import ./board { Board }
import ./grid { Cell, Direction, steps_between }
import ./units { Unit }

pub spec fn is_taken(units: [Unit], cell: Cell) -> Bool {
  opaque

  any unit in units { unit.cell == cell }
}

pub spec fn is_enemy(units: [Unit], side: Int, cell: Cell) -> Bool {
  opaque

  any unit in units { unit.cell == cell and unit.side != side }
}

pub spec fn is_zone(units: [Unit], side: Int, cell: Cell) -> Bool {
  opaque

  cell.is_finite() and any direction: Direction { is_enemy(units, side, cell.neighbor(direction)) }
}

// The units that are left when one has gone from a cell.
pub spec fn others(units: [Unit], cell: Cell) -> [Unit] { units.filter(unit => unit.cell != cell) }

// One unit's move, with all the units standing where they are.
pub spec data Move { board: Board, units: List<Unit>, unit: Unit }

// What it costs to step into a cell from its neighbor on one side, or none if that's not allowed.
// Only entering a zone stops a unit, so it can leave the one that it starts in.
pub spec fn Move.step_into(self, cell: Cell, side: Direction) -> Int? {
  opaque

  claim if result is some(cost) {
    cost >= 1 and @board.has(cell) and @board.has(cell.neighbor(side))
  }

  if not @board.has(cell) or is_enemy(@units, @unit.side, cell) { return none }
  start = cell.neighbor(side)
  if start != @unit.cell and is_zone(@units, @unit.side, start) { return none }
  @board.charge(@unit.gait, start, side.opposite())
}

// Says whether the unit can get to a cell for this many points, or fewer.
pub spec fn Move.reaches(self, cell: Cell, points: Int) -> Bool {
  opaque

  decreases max(points + 1, 0)
  claim if result { points >= 0 and (cell == @unit.cell or @board.has(cell)) }

  if points < 0 { return false }
  cell == @unit.cell or any side: Direction {
    @step_into(cell, side) is some(cost) and @reaches(cell.neighbor(side), points - cost)
  }
}

// It may pass through its friends, but the only unit's cell that it can stop on is its own.
pub spec fn Move.can_stop(self, cell: Cell) -> Bool {
  cell == @unit.cell or (@reaches(cell, @unit.allowance) and not is_taken(@units, cell))
}

pub spec fn Move.can_strike(self, target: Cell) -> Bool {
  opaque

  @board.has(target) and any stop: Cell {
    @can_stop(stop) and is_in_range(@unit, steps_between(stop, target))
  }
}

pub spec fn is_in_range(unit: Unit, distance: Int) -> Bool {
  any attack in unit.attacks { attack.min_range <= distance <= attack.max_range }
}

// How many of a side's enemies can strike a cell. Each counts once, if it can strike it at all.
pub spec fn threat(board: Board, units: [Unit], side: Int, cell: Cell) -> Int {
  strikers(board, units, units, side, cell)
}

// The same, counting only the listed units.
pub spec fn strikers(board: Board, units: [Unit], listed: [Unit], side: Int, cell: Cell) -> Int {
  opaque

  claim 0 <= result <= listed.size

  listed.count(unit => unit.side != side and Move { board, units, unit }.can_strike(cell))
}

// The threats to the moving unit on a cell. It shields nothing once it has left its own.
pub spec fn Move.risk(self, cell: Cell) -> Int {
  opaque

  claim 0 <= result <= @units.size

  threat(@board, others(@units, @unit.cell), @unit.side, cell)
}

// The sum of the risks of the cells that a route enters, which is all but its first.
pub spec fn Move.exposure(self, cells: [Cell]) -> Int {
  if cells.size == 0 { 0 } else { cells[1..].sum(cell => @risk(cell)) }
}

// The most exposure that a way may have, and the most points that it may cost.
pub spec data Budget { exposure: Int, points: Int }

// Says whether the unit can get to a cell within a budget, by any way at all.
pub spec fn Move.gets_to(self, cell: Cell, budget: Budget) -> Bool {
  opaque

  decreases max(budget.points + 1, 0)
  claim if result { budget.exposure >= 0 and budget.points >= 0 }

  if budget.exposure < 0 or budget.points < 0 { return false }
  cell == @unit.cell or any side: Direction {
    @step_into(cell, side) is some(cost)
      and @gets_to(cell.neighbor(side), @before(cell, cost, budget))
  }
}

// What a budget leaves for the way up to its last step.
pub spec fn Move.before(self, cell: Cell, cost: Int, budget: Budget) -> Budget {
  Budget { exposure: budget.exposure - @risk(cell), points: budget.points - cost }
}

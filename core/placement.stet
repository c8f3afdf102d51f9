// The questions that a game can ask about some units on a board.
import ./area { Area }
import ./board { Board }
import ./grid { Cell, Direction, steps_between }
import ./guides { Guide }
import ./lines { Sight }
import ./places { Bounds }
import ./routes { Route, Trip }
import ./rules { Budget, Line, Move, is_enemy, is_walled_off, is_zone, threat }
import ./scout
import ./shots
import ./strikes
import ./threats { ThreatMap }
import ./units { Occupancy, PlacementError, Unit, are_placed }

// It borrows the board and the units, and is cheap to make. Its methods name a unit by its index,
// and change nothing.
pub type Placement { board: read Board, units: [Unit], occupancy: Occupancy }
  claim @occupancy.units == @units and @occupancy.marks.layout == @board.layout
  claim are_placed(@board.layout, @board.goings.size, @units)

pub fn Placement.new(board: Board, units: [Unit]) -> Placement fails PlacementError {
  claim succeeds == are_placed(board.layout, board.goings.size, units)
  claim if succeeds { identical(result.board, board) and result.units == units }

  Placement { board, units, occupancy: Occupancy(board, units) }
}

// Returns the cells where a unit can end its move, including the one that it's on.
pub fn Placement.movement_area(self, unit: Size) -> Area {
  require unit < @units.size

  claim every cell: Cell { result.has(cell) == @move(unit).can_stop(cell) }

  // It never has another unit's cell, or one off the board.
  claim every cell: Cell {
    if result.has(cell) {
      @board.has(cell) and every index, other in @units { index == unit or other.cell != cell }
    }
  }

  scout.movement_area(@board, @occupancy, @units[unit])
}

// Returns the cells that a unit can attack this turn, with or without moving first.
pub fn Placement.strike_area(self, unit: Size) -> Area {
  require unit < @units.size

  claim every cell: Cell { result.has(cell) == @move(unit).can_strike(cell) }

  strikes.strike_area(@board, @occupancy, @units[unit])
}

// Returns the cells where a unit can stop, and from which one of its attacks can strike a target.
pub fn Placement.firing_positions(self, unit: Size, target: Cell) -> Area {
  require unit < @units.size

  claim every cell: Cell {
    result.has(cell) == @move(unit).is_firing_position(cell, target)
  }

  // It has one exactly when the target is in its strike area.
  claim (any cell: Cell { result.has(cell) }) == @move(unit).can_strike(target)

  // No unit screens a target from a direct attack that's made from high ground.
  claim every cell: Cell {
    every attack in @units[unit].attacks {
      if @board.has(target)
          and @move(unit).can_stop(cell)
          and @board.is_high(cell)
          and attack.min_range <= steps_between(cell, target) <= attack.max_range
          and (not attack.is_standing or cell == @units[unit].cell) {
        result.has(cell) or is_walled_off(@board, Line { start: cell, end: target })
      }
    }
  } by {
    rules.walls_decide(@board, rules.others(@units, @units[unit].cell), Line {
      start: cell,
      end: target,
    })
  }

  // However high it stands, it takes an attack that isn't direct to strike behind terrain.
  claim every cell: Cell {
    if result.has(cell) and is_walled_off(@board, Line { start: cell, end: target }) {
      any attack in @units[unit].attacks { not attack.is_direct }
    }
  } by {
    rules.walls_decide(@board, rules.others(@units, @units[unit].cell), Line {
      start: cell,
      end: target,
    })
  }

  if not @board.has(target) { return Area.of([]) }
  shooter = @units[unit]
  stops = scout.movement_area(@board, @occupancy, shooter).pieces
  Area.of(shots.positions(Sight(@board, @occupancy, shooter.cell), shooter, stops, target))
}

// Says whether a direct attack could be made from one cell to another, with every unit where it
// stands. It's false if either is off the board.
pub fn Placement.is_line_clear(self, start: Cell, end: Cell) -> Bool {
  claim result == rules.is_clear(@board, @units, Line { start, end })
  claim result == rules.is_clear(@board, @units, Line { start: end, end: start }) by {
    rules.lines_go_both_ways(@board, @units, start, end)
  }

  // The rest don't rely on how the rules draw a line. Nothing hides a cell from its neighbor.
  spec are_on_board = @board.has(start) and @board.has(end)
  claim if steps_between(start, end) <= 1 { result == are_on_board }

  // A shot along a row is stopped by any obstacle in between, and by nothing else.
  spec raised = @board.is_high(start) or @board.is_high(end)
  claim if are_on_board and start.row == end.row and start.column < end.column {
    result == every cell: Cell {
      if cell.row == start.row and start.column < cell.column < end.column {
        not rules.blocks(@board, @units, cell, raised)
      }
    }
  } by {
    lines.rows_are_straight(@board, @units, Line { start, end })
  }

  // No shot slips out between six obstacles, at any angle.
  claim if result and steps_between(start, end) > 1 {
    any side: Direction {
      not rules.blocks(@board, @units, start.neighbor(side), raised)
    }
  }

  // No height lets a shot through terrain, and nothing but terrain stops one from high ground.
  claim if is_walled_off(@board, Line { start, end }) { not result }
  claim if are_on_board and @board.is_high(start) {
    result or is_walled_off(@board, Line { start, end })
  }

  sight = Sight(@board, @occupancy, none)
  proof rules.walls_decide(@board, @units, Line { start, end })
  proof if rules.is_clear(@board, @units, Line { start, end }) and steps_between(start, end) > 1 {
    lines.shots_need_a_way_out(sight, Line { start, end })
  }

  sight.is_clear(start, end)
}

// Returns how many of a side's enemies can strike each cell. Each enemy is taken by itself, with
// all the other units where they stand.
pub fn Placement.threats_to(self, side: Size) -> ThreatMap {
  claim every cell: Cell {
    result.count(cell) == if @board.has(cell) { threat(@board, @units, side, cell) } else { 0 }
  }

  // No cell has more threats than there are enemies.
  claim every cell: Cell {
    result.count(cell) <= @units.count(unit => unit.side != side)
  }

  ThreatMap.of(@board, @occupancy, @units, side, none)
}

// Returns the least exposed route that takes a unit to a goal in this move, or none if the goal
// isn't in its movement area. Of equally exposed routes, it returns one of the cheapest.
//
// The threats are counted with the unit off the board, since it shields nothing once it has left.
pub fn Placement.safest_route(self, unit: Size, goal: Cell) -> Route? {
  require unit < @units.size

  spec move = @move(unit)
  spec trip = @trip(@units[unit], goal)
  claim (result is not none) == move.can_stop(goal)

  claim if result is some(route) { trip.is_legal(route) }
  claim if result is some(route) { route.exposure == move.exposure(route.cells) }

  // No way there that the unit can afford is less exposed, or as exposed and cheaper.
  claim every budget: Budget {
    if result is some(route)
        and move.gets_to(goal, budget)
        and budget.points <= move.unit.allowance {
      route.beats(budget)
    }
  }

  // A player can't write down a legal route that's safer.
  claim every rival: Route {
    if trip.is_legal(rival) {
      result is some(route) and route.exposure <= move.exposure(rival.cells)
    }
  } by {
    routes.legal_routes_are_ways(trip, rival)
  }

  // A player who follows it never leaves the board, or walks on past an enemy.
  claim if result is some(route) {
    every at in 1..route.cells.size {
      @board.has(route.cells[at])
        and not is_enemy(@units, @units[unit].side, route.cells[at])
        and (at == route.cells.size - 1 or not is_zone(@units, @units[unit].side, route.cells[at]))
    }
  } by {
    if result is some(route) { routes.legal_routes_keep_clear(trip, route) }
  }

  mover = @units[unit]
  proof if move.reaches(goal, mover.allowance) {
    rules.what_is_reached_has_a_way(move, goal, Budget {
      exposure: mover.allowance * @units.size,
      points: mover.allowance,
    })
  }

  if not @board.has(goal) or (goal != mover.cell and @occupancy.has_unit(goal)) { return none }

  guide = try Guide(@board, @occupancy, mover, goal)
  @trip(mover, goal).safest_route(guide, @threats_without(mover, guide.extent()))
}

// Returns the threats to a unit that has left its cell. They're only right within some bounds.
fn Placement.threats_without(self, mover: Unit, bounds: Bounds) -> ThreatMap {
  spec move = @occupancy.move(@board, mover)
  proved require @units.has(mover)
  claim every cell: Cell {
    if @board.has(cell) and bounds.has(cell) { result.count(cell) == move.risk(cell) }
  } by {
    rules.the_mover_is_no_striker(move, cell)
  }

  occupancy = @occupancy.without(mover.cell)
  ThreatMap.of(@board, occupancy, @units, mover.side, bounds)
}

fn Placement.trip(self, unit: Unit, goal: Cell) -> Trip {
  Trip { board: @board, occupancy: @occupancy, unit, goal }
}

internal spec fn Placement.move(self, unit: Int) -> Move {
  require 0 <= unit < @units.size

  Move { board: @board, units: @units, unit: @units[unit] }
}

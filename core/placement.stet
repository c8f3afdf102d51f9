// The questions that a game can ask about some units on a board.
import ./area { Area }
import ./board { Board }
import ./grid { Cell }
import ./guides { Bounds, Guide }
import ./routes { Route, Trip }
import ./rules { is_enemy, is_zone }
import ./scout
import ./threats { ThreatMap }
import ./units { Occupancy, PlacementError, Unit, are_placed }

// It borrows the board and the units, and is cheap to make. Its methods name a unit by its index,
// and change nothing.
pub type Placement { board: read Board, units: [Unit], occupancy: Occupancy }
  claim @occupancy.units == @units and @occupancy.marks.layout == @board.layout
  claim are_placed(@board.layout, @board.goings.size, @units)

pub fn Placement.new(board: Board, units: [Unit]) -> Placement fails PlacementError {
  claim succeeds == are_placed(board.layout, board.goings.size, units)
  claim if succeeds { identical(result.board, board) and result.units == units }

  Placement { board, units, occupancy: Occupancy(board, units) }
}

// Returns the cells where a unit can end its move, including the one that it's on.
pub fn Placement.movement_area(self, unit: Size) -> Area {
  require unit < @units.size

  scout.area(@board, @occupancy, @units[unit], :stops)
}

// Returns the cells that a unit can attack this turn, with or without moving first.
pub fn Placement.strike_area(self, unit: Size) -> Area {
  require unit < @units.size

  scout.area(@board, @occupancy, @units[unit], :strikes)
}

// Returns how many of a side's enemies can strike each cell. Each enemy is taken by itself, with
// all the other units where they stand.
pub fn Placement.threats_to(self, side: Size) -> ThreatMap {
  ThreatMap.of(@board, @occupancy, @units, unit => unit.side != side)
}

// Returns the least exposed route that takes a unit to a goal in this move, or none if the goal
// isn't in its movement area. Of equally exposed routes, it returns one of the cheapest.
//
// The threats are counted with the unit off the board, since it shields nothing once it has left.
pub fn Placement.safest_route(self, unit: Size, goal: Cell) -> Route? {
  require unit < @units.size

  claim if result is some(route) { @trip(@units[unit], goal).is_legal(route) }

  // A player who follows it never leaves the board, or walks on past an enemy.
  claim if result is some(route) {
    every at in 1..route.cells.size {
      @board.has(route.cells[at])
        and not is_enemy(@units, @units[unit].side, route.cells[at])
        and (at == route.cells.size - 1 or not is_zone(@units, @units[unit].side, route.cells[at]))
    }
  }

  mover = @units[unit]
  proof rules.steps_keep_off_enemies(@trip(mover, goal).move())
  if not @board.has(goal) or (goal != mover.cell and @occupancy.has_unit(goal)) { return none }

  guide = try Guide(@board, @occupancy, mover, goal)
  @trip(mover, goal).safest_route(guide, @threats_without(mover, guide.extent()))
}

// Returns the threats to a unit that has left its cell. They're only right within some bounds.
fn Placement.threats_without(self, mover: Unit, bounds: Bounds) -> ThreatMap {
  proved require @units.has(mover)

  occupancy = @occupancy.without(mover.cell)
  proof units.sides_are_known(occupancy)
  ThreatMap.of(
    @board,
    occupancy,
    @units,
    other => other.side != mover.side and @may_strike(other, bounds),
  )
}

fn Placement.trip(self, unit: Unit, goal: Cell) -> Trip {
  Trip { board: @board, occupancy: @occupancy, unit, goal }
}

// This is only false if the enemy is too far away, even on the cheapest ground.
inline fn Placement.may_strike(self, enemy: Unit, bounds: Bounds) -> Bool {
  steps = bounds.gap_to(enemy.cell) - enemy.longest_range()
  steps <= enemy.allowance and steps <= enemy.most_steps(@board)
}

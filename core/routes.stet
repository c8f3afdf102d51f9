// Finds the least exposed route that a unit can afford.
//
// The safest way to a cell may be too dear to go on from, so one route to each cell isn't enough.
// The search takes routes in order of exposure, and follows each one that gets to its cell more
// cheaply than all those before it.
import ./board { Board }
import ./grid { Cell, Direction }
import ./threats { ThreatMap }
import ./units { Occupancy, Unit }

pub data Route {
  // From the unit's own cell to the goal, including both.
  cells: List<Cell>,
  // The movement points that it spends.
  cost: Int,
  // The sum of the threat counts of the cells that it enters.
  exposure: Int,
}

// The end of a route from the unit's cell. The rest of it is the trail at index `previous`. The
// first trail is the route that goes nowhere.
data Trail { cell: Cell, cost: Int, exposure: Int, previous: Size }

// A trail that's waiting to be followed.
data Lead { exposure: Int, cost: Int, trail: Size }

fn is_before(a: Lead, b: Lead) -> Bool { (a.exposure, a.cost) < (b.exposure, b.cost) }

// Of the least exposed routes, this returns one of the cheapest.
pub fn safest(
  board: Board,
  occupancy: Occupancy,
  threats: ThreatMap,
  unit: Unit,
  goal: Cell,
) -> Route? {
  if not board.has(goal) or (goal != unit.cell and occupancy.has_unit(goal)) { return none }

  var trails: List<Trail> = [Trail { cell: unit.cell, cost: 0, exposure: 0, previous: 0 }]
  var leads = Heap<Lead>(), cheapest = Map<Cell, Int>()
  leads.push(Lead { exposure: 0, cost: 0, trail: 0 }, is_before)
  while leads.pop(is_before) is some(lead) {
    trail = trails[lead.trail]
    if trail.cell == goal { return route_of(trails, lead.trail) }
    if is_beaten(cheapest, trail.cell, trail.cost) { continue }
    cheapest[trail.cell] = trail.cost

    // Only entering a zone stops a unit, so it can leave the one that it starts in.
    if lead.trail != 0 and occupancy.is_in_zone(unit.side, trail.cell) { continue }
    for direction in Direction.all {
      cost = trail.cost + (board.step_cost(unit.gait, trail.cell, direction) else continue)
      cell = trail.cell.neighbor(direction)
      if cost > unit.allowance or occupancy.has_enemy(unit.side, cell) { continue }
      if is_beaten(cheapest, cell, cost) { continue }

      exposure = trail.exposure + threats.at(cell)
      leads.push(Lead { exposure, cost, trail: trails.size }, is_before)
      trails.push(Trail { cell, cost, exposure, previous: lead.trail })
    }
  }

  none
}

// Says whether a route that's already been followed, and so is as safe, was also as cheap.
fn is_beaten(cheapest: Map<Cell, Int>, cell: Cell, cost: Int) -> Bool {
  cheapest.get(cell) is some(known) and known <= cost
}

fn route_of(trails: [Trail], last: Size) -> Route {
  var cells: List<Cell> = [trails[last].cell], at = last
  while at != 0 {
    at = trails[at].previous
    cells.push(trails[at].cell)
  }

  cells.reverse()
  Route { cells, cost: trails[last].cost, exposure: trails[last].exposure }
}

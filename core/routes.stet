// Finds the least exposed route that a unit can afford.
//
// The safest way to a cell may be too dear to go on from, so one route to each cell isn't enough.
// The search takes routes in order of the best totals that they could end with, and follows each
// one that gets to its cell more cheaply than all those before it. Two searches back from the goal
// say what each cell has left to pay, at the least, which rules out most routes early.
import ./board { Board }
import ./grid { Cell, Direction }
import ./threats { ThreatMap }
import ./units { Occupancy, Unit }

pub data Route {
  // From the unit's own cell to the goal, including both.
  cells: List<Cell>,
  // The movement points spent on getting to each of those cells, and in all.
  spent: List<Int>,
  cost: Int,
  // The sum of the threat counts of the cells that it enters.
  exposure: Int,
}

pub data Trip { board: read Board, occupancy: read Occupancy, unit: read Unit, goal: Cell }

data Totals { exposure: Int, cost: Int }

fn Totals.plus(self, other: Totals) -> Totals {
  Totals { exposure: @exposure + other.exposure, cost: @cost + other.cost }
}

// The end of a route from the unit's cell. The rest of it is the trail at index `previous`. The
// first trail is the route that goes nowhere.
data Trail { cell: Cell, totals: Totals, previous: Size }

// Something that's waiting in a search's queue.
data Lead<T> { totals: Totals, item: T }

fn is_before<T>(a: Lead<T>, b: Lead<T>) -> Bool {
  (a.totals.exposure, a.totals.cost) < (b.totals.exposure, b.totals.cost)
}

// Of the least exposed routes, this returns one of the cheapest.
pub fn Trip.safest_route(self, threats: ThreatMap) -> Route? {
  claim if result is some(route) { @is_legal(route) }

  if not @board.has(@goal) or (@goal != @unit.cell and @occupancy.has_unit(@goal)) { return none }

  going = @board.goings[@unit.gait]
  cheapest_left = @search_back(
    _ => 0,
    (cell, cost) => {
      cost <= @unit.allowance
        and @unit.cell.distance(cell) <= going.most_steps(@unit.allowance - cost)
    },
  )

  safest_left = @search_back(cell => threats.at(cell), (cell, _) => cheapest_left.has(cell))

  start = Trail { cell: @unit.cell, totals: Totals { exposure: 0, cost: 0 }, previous: 0 }
  var trails: List<Trail> = [start], leads = Heap<Lead<Size>>(), followed = Map<Cell, Int>()
  leads.push(Lead { totals: try safest_left.get(start.cell), item: 0 }, is_before)
  while leads.pop(is_before) is some(lead) {
    invariant @are_legal(trails)

    trail = trails[lead.item]
    if trail.cell == @goal { return @route_of(trails, lead.item) }
    if is_beaten(followed, trail.cell, trail.totals.cost) { continue }
    followed[trail.cell] = trail.totals.cost

    for direction in Direction.all {
      invariant @are_legal(trails) and lead.item < trails.size and trails[lead.item] == trail

      cost = @step_cost(trail.cell, direction) else continue
      cell = trail.cell.neighbor(direction)
      totals = trail.totals.plus(Totals { exposure: threats.at(cell), cost })
      cheapest = cheapest_left.get(cell) else continue
      if totals.cost > @unit.allowance or cheapest.cost > @unit.allowance - totals.cost { continue }
      if is_beaten(followed, cell, totals.cost) { continue }

      safest = safest_left.get(cell) else panic("both searches back reach the same cells")
      leads.push(Lead { totals: totals.plus(safest), item: trails.size }, is_before)
      trails.push(Trail { cell, totals, previous: lead.item })
    }
  }

  none
}

// Returns what a step costs the unit, or none if it may not take it.
fn Trip.step_cost(self, start: Cell, direction: Direction) -> Int? {
  cost = try @board.step_cost(@unit.gait, start, direction)
  end = start.neighbor(direction)
  if end == @unit.cell or @occupancy.has_enemy(@unit.side, end) { return none }

  // Only entering a zone stops a unit, so it can leave the one that it starts in.
  if start != @unit.cell and @occupancy.is_in_zone(@unit.side, start) { return none }
  cost
}

// Returns the least totals from each cell to the goal, with exposure counting first. It only goes
// through cells that are worth it, given the cost that they have left.
fn Trip.search_back(
  self,
  threat: fn(Cell) -> Int,
  is_worth_it: fn(Cell, Int) -> Bool,
) -> Map<Cell, Totals> {
  var left = Map<Cell, Totals>(), leads = Heap<Lead<Cell>>()
  leads.push(Lead { totals: Totals { exposure: 0, cost: 0 }, item: @goal }, is_before)
  while leads.pop(is_before) is some(lead) {
    if left.has(lead.item) { continue }
    left[lead.item] = lead.totals
    exposure = threat(lead.item)
    for direction in Direction.all {
      cell = lead.item.neighbor(direction)
      if left.has(cell) { continue }
      cost = @step_cost(cell, direction.opposite()) else continue

      // Any cost over the allowance is as bad as another, and adding them all up could overflow.
      totals = Totals {
        exposure: lead.totals.exposure + exposure,
        cost: min(lead.totals.cost + cost, @unit.allowance + 1),
      }

      if is_worth_it(cell, totals.cost) { leads.push(Lead { totals, item: cell }, is_before) }
    }
  }

  left
}

// Says whether a route that's already been followed, and so is as safe, was also as cheap.
fn is_beaten(followed: Map<Cell, Int>, cell: Cell, cost: Int) -> Bool {
  followed.get(cell) is some(known) and known <= cost
}

fn Trip.route_of(self, trails: [Trail], last: Size) -> Route {
  proved require @are_legal(trails) and last < trails.size
  claim @is_walk(result) and result.cells.last() == trails[last].cell

  var back: List<Trail> = [trails[last]], at = last
  while at != 0 {
    invariant back[0] == trails[last] and back[back.size - 1] == trails[at]
    invariant every i in 1..back.size {
      @is_step(back[i].cell, back[i - 1].cell, back[i - 1].totals.cost - back[i].totals.cost)
    }

    at = trails[at].previous
    back.push(trails[at])
  }

  back.reverse()
  Route {
    cells: back.map(trail => trail.cell),
    spent: back.map(trail => trail.totals.cost),
    cost: trails[last].totals.cost,
    exposure: trails[last].totals.exposure,
  }
}

// The claims above are written in terms of these definitions, which are never compiled.

// A legal route ends at the goal, and not on another unit.
pub spec fn Trip.is_legal(self, route: Route) -> Bool {
  @is_walk(route)
    and route.cells.last() == @goal
    and (@goal == @unit.cell or not @occupancy.has_unit(@goal))
}

// It starts at the unit's cell, takes legal steps, and pays for each of them within the allowance.
spec fn Trip.is_walk(self, route: Route) -> Bool {
  route.cells.first() == @unit.cell
    and route.spent.size == route.cells.size
    and route.spent.first() == 0
    and route.spent.last() == route.cost
    and route.cost <= @unit.allowance
    and every i in 1..route.cells.size {
      @is_step(route.cells[i - 1], route.cells[i], route.spent[i] - route.spent[i - 1])
    }
}

// A step goes to a neighbor that holds no enemy, for what the board charges. Only a route's first
// step can be from a cell in a zone, since no step leads back to the unit's own cell.
spec fn Trip.is_step(self, start: Cell, end: Cell, cost: Int) -> Bool {
  end != @unit.cell
    and not @occupancy.has_enemy(@unit.side, end)
    and (start == @unit.cell or not @occupancy.is_in_zone(@unit.side, start))
    and any direction: Direction {
      start.neighbor(direction) == end and @board.step_cost(@unit.gait, start, direction) == cost
    }
}

spec fn Trip.are_legal(self, trails: [Trail]) -> Bool {
  trails.size >= 1
    and trails[0].cell == @unit.cell
    and trails[0].totals.cost == 0
    and (every trail in trails { trail.totals.cost <= @unit.allowance })
    and every i in 1..trails.size {
      trails[i].previous < i
        and @is_step(
          trails[trails[i].previous].cell,
          trails[i].cell,
          trails[i].totals.cost - trails[trails[i].previous].totals.cost,
        )
    }
}

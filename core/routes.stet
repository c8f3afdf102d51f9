// Finds the least exposed route that a unit can afford.
//
// The safest way to a cell may be too dear to go on from, so one route to each cell isn't enough.
// The search takes routes in order of the best totals that they could end with, and follows each
// one that gets to its cell more cheaply than all those before it. A guide says what each cell has
// left to pay, at the least, which rules out most routes early.
part proofs/routes

import bytes { Bytes }
import json { Json }
import ./board { Board }
import ./grid { Cell, Direction }
import ./guides { Guide }
import ./leads { Lead, Leads, Totals }
import ./rules { Budget, Move, is_taken }
import ./threats { ThreatMap }
import ./units { Occupancy, Unit }

// Room for this many saves most searches from growing their lists.
const expected_trails = 32

pub data Route is Json, Bytes {
  // From the unit's own cell to the goal, including both.
  cells: List<Cell>,
  // The movement points spent on getting to each of those cells, and in all.
  spent: List<Int>,
  cost: Int,
  // The sum of the threat counts of the cells that it enters.
  exposure: Int,
}

pub data Trip { board: read Board, occupancy: read Occupancy, unit: read Unit, goal: Cell }

// The end of a route from the unit's cell. The rest of it is the trail at index `previous`. The
// first trail is the route that goes nowhere.
data Trail { cell: Cell, totals: Totals, previous: Size }

// Of the least exposed routes, this returns one of the cheapest. The threat map only has to be
// right for the guide's spots.
pub fn Trip.safest_route(self, take guide: Guide, threats: ThreatMap) -> Route? {
  proved require guide.knows_cheapest()
    and identical(guide.quest.move, @move())
    and guide.quest.goal == @goal
  proved require @goal == @unit.cell or not is_taken(@occupancy.units, @goal)
  proved require every spot in guide.spots { threats.count(spot.cell) == @move().risk(spot.cell) }
  claim if result is some(route) {
    @is_legal(route) and route.exposure == @move().exposure(route.cells)
  }

  claim every budget: Budget {
    if @move().gets_to(@goal, budget) and budget.points <= @unit.allowance {
      result is some(route) and route.beats(budget)
    }
  }

  guide.find_safest(@board.goings[@unit.gait], @unit.allowance, threats)

  start = Trail { cell: @unit.cell, totals: Totals { exposure: 0, cost: 0 }, previous: 0 }
  var trails = List<Trail>(), leads = Leads<Size>(expected_trails)
  trails.reserve(expected_trails)
  trails.push(start)
  leads.push(Lead { totals: start.totals, item: 0 })

  // For each spot, the least cost of the routes that have been followed from it. They're as safe as
  // any that come later, so a later one has to be cheaper.
  var followed = List.filled(guide.spots.size, @unit.allowance + 1)
  spec var search = Search { trails, leads, followed, done: [], level: 0 }
  while leads.pop() is some(lead) {
    invariant search.trails == trails
      and identical(search.leads, leads)
      and search.followed == followed
    invariant @is_under_way(guide, search)

    trail = trails[lead.item]
    if trail.cell == @goal {
      proof the_first_to_arrive_is_best(self, guide, search, lead)
      return @route_of(trails, lead.item)
    }

    here = guide.find(trail.cell) else panic("every trail ends at a spot")
    spec left = leads
    if trail.totals.cost < followed[here] {
      followed[here] = trail.totals.cost
      @follow(guide, lead, followed, edit trails, edit leads)
    }

    spec next = Search {
      trails,
      leads,
      followed,
      done: search.done_after(lead, here),
      level: lead.totals.exposure,
    }

    proof search_goes_on(self, guide, search, lead, left, next)
    spec search = next
  }

  proof no_way_is_left(self, guide, search)
  none
}

// Adds a trail for each step that's worth taking from the end of a lead's.
inline fn Trip.follow(
  self,
  guide: Guide,
  lead: Lead<Size>,
  followed: [Int],
  edit trails: List<Trail>,
  edit leads: Leads<Size>,
) {
  proved require @is_guided(guide)
    and @are_queued(guide, trails, leads, lead.totals.exposure)
    and is_lead_of(guide, trails, lead)
  proved require followed.size == guide.spots.size
  claim @are_queued(guide, trails, leads, lead.totals.exposure)
    and have_grown(old trails, old leads, trails, leads)
  claim every direction: Direction {
    @has_tried(guide, followed, trails, leads, trails[lead.item], direction)
  }

  trail = trails[lead.item]
  prove every direction: Direction {
    @move().step_into(trail.cell.neighbor(direction), direction.opposite())
      == @charge(trail.cell, direction)
  } by {
    rules.step_is_allowed(@move(), trail.cell, direction)
  }

  // Only entering a zone stops a unit, so it can leave the one that it starts in.
  if trail.cell != @unit.cell and @occupancy.is_in_zone(@unit.side, trail.cell) { return }
  for at, direction in Direction.all {
    invariant @are_queued(guide, trails, leads, lead.totals.exposure)
      and have_grown(old trails, old leads, trails, leads)
    invariant every other: Direction {
      if Int(other) < at { @has_tried(guide, followed, trails, leads, trail, other) }
    }

    cell = trail.cell.neighbor(direction)
    next = guide.find(cell) else continue
    spot = guide.spots[next]

    // A river can only add to this, and most steps are ruled out without looking for one.
    limit = min(@unit.allowance - spot.cheapest, followed[next] - 1)
    if trail.totals.cost + spot.entry > limit { continue }
    if cell == @unit.cell or @occupancy.has_enemy(@unit.side, cell) { continue }
    cost = @board.step_cost(@unit.gait, trail.cell, direction) else continue
    totals = trail.totals.plus(Totals { exposure: spot.threat, cost })
    if totals.cost > limit { continue }

    spec (old_trails, old_leads) = (trails, leads)
    leads.push(Lead { totals: totals.plus(spot.safest), item: trails.size })
    trails.push(Trail { cell, totals, previous: lead.item })
    proof trail_is_added(self, guide, lead, direction, old_trails, old_leads, trails, leads)
  }
}

fn Trip.route_of(self, trails: [Trail], last: Size) -> Route {
  proved require @are_legal(trails) and last < trails.size
  claim @is_walk(result) and result.cells.last() == trails[last].cell
  claim result.cost == trails[last].totals.cost and result.exposure == trails[last].totals.exposure
  claim result.exposure == @move().exposure(result.cells)

  var back: List<Trail> = [trails[last]], at = last
  while at != 0 {
    invariant back[0] == trails[last] and back[back.size - 1] == trails[at]
    invariant every i in 1..back.size { @extends(back[i - 1], back[i]) }

    at = trails[at].previous
    back.push(trails[at])
  }

  back.reverse()
  proof rules.risks_add_up(
    @move(),
    back.map(trail => trail.cell),
    back.map(trail => trail.totals.exposure),
  )
  Route {
    cells: back.map(trail => trail.cell),
    spent: back.map(trail => trail.totals.cost),
    cost: trails[last].totals.cost,
    exposure: trails[last].totals.exposure,
  }
}

// The claims above are written in terms of these definitions, which are never compiled.

// It's less exposed than a budget allows, or as exposed and no dearer.
internal spec fn Route.beats(self, budget: Budget) -> Bool {
  @exposure < budget.exposure or (@exposure == budget.exposure and @cost <= budget.points)
}

// A legal route ends at the goal, and not on another unit.
pub spec fn Trip.is_legal(self, route: Route) -> Bool {
  @is_walk(route)
    and route.cells.last() == @goal
    and (@goal == @unit.cell or not is_taken(@occupancy.units, @goal))
}

// It starts at the unit's cell, takes legal steps, and pays for each of them within the allowance.
spec fn Trip.is_walk(self, route: Route) -> Bool {
  route.cells.first() == @unit.cell
    and route.spent.size == route.cells.size
    and route.spent.first() == 0
    and route.spent.last() == route.cost
    and route.cost <= @unit.allowance
    and every i in 1..route.cells.size {
      @is_step(route.cells[i - 1], route.cells[i], route.spent[i] - route.spent[i - 1])
    }
}

// A step goes to a neighbor that holds no enemy, for what the board charges. Only a route's first
// step can be from a cell in a zone, since no step leads back to the unit's own cell.
spec fn Trip.is_step(self, start: Cell, end: Cell, cost: Int) -> Bool {
  end != @unit.cell and any side: Direction {
    @move().step_into(end, side) == cost and end.neighbor(side) == start
  }
}

pub spec fn Trip.move(self) -> Move { @occupancy.move(@board, @unit) }

// A trail is another one and a step, with what that adds to its totals.
spec fn Trip.extends(self, trail: Trail, previous: Trail) -> Bool {
  @is_step(previous.cell, trail.cell, trail.totals.cost - previous.totals.cost)
    and trail.totals.exposure == previous.totals.exposure + @move().risk(trail.cell)
}

spec fn Trip.are_legal(self, trails: [Trail]) -> Bool {
  trails.size >= 1
    and trails[0].cell == @unit.cell
    and trails[0].totals == Totals { exposure: 0, cost: 0 }
    and (every trail in trails {
      trail.totals.cost <= @unit.allowance and trail.totals.exposure >= 0
    })
    and every i in 1..trails.size {
      trails[i].previous < i and @extends(trails[i], trails[trails[i].previous])
    }
}

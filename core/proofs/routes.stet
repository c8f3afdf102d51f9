// Why the first trail to get to the goal is the best, and why one does whenever it can.
part of routes

// The trails in `done` have been followed. The level is the exposure of the latest lead.
spec data Search {
  trails: List<Trail>,
  leads: Leads<Size>,
  followed: List<Int>,
  done: List<Trail>,
  level: Int,
}

spec fn Search.done_after(self, lead: Lead<Size>, here: Int) -> [Trail] {
  if @trails.get(lead.item) is some(trail)
      and @followed.get(here) is some(cost)
      and trail.totals.cost < cost {
    @done + [trail]
  } else {
    @done
  }
}

spec fn Trip.is_guided(self, guide: Guide) -> Bool {
  guide.leads_on()
    and identical(guide.quest.move, @move())
    and guide.quest.goal == @goal
    and @unit.gait < @board.goings.size
    and every spot in guide.spots { spot.threat == @move().risk(spot.cell) }
}

// What a step costs, from the side of the cell that it leaves.
spec fn Trip.charge(self, start: Cell, direction: Direction) -> Int? {
  if not @board.has(start)
      or rules.is_enemy(@occupancy.units, @unit.side, start.neighbor(direction)) {
    return none
  }

  if start != @unit.cell and rules.is_zone(@occupancy.units, @unit.side, start) { return none }
  @board.charge(@unit.gait, start, direction)
}

// A lead has its trail's totals and the least that's left, except that the first has nothing.
spec fn is_lead_of(guide: Guide, trails: [Trail], lead: Lead<Size>) -> Bool {
  trails.get(lead.item) is some(trail)
    and guide.spots.get(guide.index_of(trail.cell)) is some(spot)
    and if lead.item == 0 {
      lead.totals == trail.totals
    } else {
      lead.totals.exposure == trail.totals.exposure + spot.safest.exposure
        and lead.totals.cost == trail.totals.cost + spot.safest.cost
    }
}

spec fn Trip.are_queued(
  self,
  guide: Guide,
  trails: [Trail],
  leads: Leads<Size>,
  level: Int,
) -> Bool {
  @are_legal(trails) and every lead: Lead<Size> {
    if leads.holds(lead) {
      is_lead_of(guide, trails, lead) and lead.totals.exposure >= level
    }
  }
}

spec fn have_grown(
  old_trails: [Trail],
  old_leads: Leads<Size>,
  trails: [Trail],
  leads: Leads<Size>,
) -> Bool {
  old_trails.size <= trails.size
    and (every i in 0..old_trails.size { trails[i] == old_trails[i] })
    and every lead: Lead<Size> {
      if old_leads.holds(lead) { leads.holds(lead) }
    }
}

spec fn Trail.is_within(self, cell: Cell, budget: Budget) -> Bool {
  @cell == cell and @totals.exposure <= budget.exposure and @totals.cost <= budget.points
}

// A trail that's still in the queue gets to a cell within a budget.
spec fn is_open(trails: [Trail], leads: Leads<Size>, cell: Cell, budget: Budget) -> Bool {
  opaque

  any lead: Lead<Size> {
    leads.holds(lead) and trails.get(lead.item) is some(trail) and trail.is_within(cell, budget)
  }
}

// One that's been followed does.
spec fn is_done(done: [Trail], cell: Cell, budget: Budget) -> Bool {
  opaque

  any trail in done { trail.is_within(cell, budget) }
}

spec fn Search.covers(self, cell: Cell, budget: Budget) -> Bool {
  is_open(@trails, @leads, cell, budget) or is_done(@done, cell, budget)
}

// The totals of a trail after one more step, if that leads to a spot, and leaves enough to go on
// with.
spec fn Trip.after(self, guide: Guide, trail: Trail, direction: Direction) -> Budget? {
  if not @board.has(trail.cell) { return none }
  cell = trail.cell.neighbor(direction)
  cost = try @move().step_into(cell, direction.opposite())
  spot = try guide.spots.get(guide.index_of(cell))
  if cell == @unit.cell or trail.totals.cost + cost + spot.cheapest > @unit.allowance {
    return none
  }

  Budget { exposure: trail.totals.exposure + spot.threat, points: trail.totals.cost + cost }
}

spec fn Trip.has_tried(
  self,
  guide: Guide,
  followed: [Int],
  trails: [Trail],
  leads: Leads<Size>,
  trail: Trail,
  direction: Direction,
) -> Bool {
  if @after(guide, trail, direction) is some(budget) {
    is_open(trails, leads, trail.cell.neighbor(direction), budget)
      or (followed.get(guide.index_of(trail.cell.neighbor(direction))) is some(cost)
        and cost <= budget.points)
  }
}

spec fn Trip.is_followed(self, guide: Guide, search: Search, trail: Trail) -> Bool {
  opaque

  trail.cell != @goal and every direction: Direction {
    if @after(guide, trail, direction) is some(budget) {
      search.covers(trail.cell.neighbor(direction), budget)
    }
  }
}

// The exposure that any trail to a spot has at least, if its lead is no better than a level.
spec fn least_exposure(level: Int, spot: guides.Spot) -> Int {
  max(level - spot.safest.exposure, 0)
}

// The route that goes nowhere is covered, and so is each step from a trail that's been followed. A
// spot's entry in `followed` is the cost of such a trail, which is as safe as any to come.
spec fn Trip.is_under_way(self, guide: Guide, search: Search) -> Bool {
  opaque

  @are_queued(guide, search.trails, search.leads, search.level)
    and search.covers(@unit.cell, Budget { exposure: 0, points: 0 })
    and (every trail in search.done { @is_followed(guide, search, trail) })
    and @has_records(guide, search)
}

spec fn Trip.has_records(self, guide: Guide, search: Search) -> Bool {
  search.followed.size == guide.spots.size and every i, spot in guide.spots {
    search.followed[i] > @unit.allowance or is_done(search.done, spot.cell, Budget {
      exposure: least_exposure(search.level, spot),
      points: search.followed[i],
    })
  }
}

proof fn more_is_done(done: [Trail], cell: Cell, budget: Budget, longer: [Trail], larger: Budget) {
  require is_done(done, cell, budget),
    done.is_prefix_of(longer),
    budget.exposure <= larger.exposure,
    budget.points <= larger.points
  claim is_done(longer, cell, larger)
}

// A step never makes the best totals that a trail could end with any better.
proof fn steps_are_no_better(trip: Trip, guide: Guide, start: Cell, direction: Direction) {
  require trip.is_guided(guide), trip.board.has(start)

  spec cell = start.neighbor(direction)
  claim cell.neighbor(direction.opposite()) == start
  claim if cell != trip.unit.cell
      and trip.move().step_into(cell, direction.opposite()) is some(cost)
      and guide.spots.get(guide.index_of(start)) is some(here)
      and guide.spots.get(guide.index_of(cell)) is some(next) {
    here.safest.is_within(next.safest.exposure + next.threat, next.safest.cost + cost)
  }
}

proof fn trail_is_added(
  trip: Trip,
  guide: Guide,
  lead: Lead<Size>,
  direction: Direction,
  old_trails: [Trail],
  old_leads: Leads<Size>,
  trails: [Trail],
  leads: Leads<Size>,
) {
  require trip.is_guided(guide),
    trip.are_queued(guide, old_trails, old_leads, lead.totals.exposure),
    is_lead_of(guide, old_trails, lead)
  require trails.size == old_trails.size + 1, have_grown(old_trails, old_leads, trails, leads)

  spec (previous, trail) = (old_trails[lead.item], trails[old_trails.size])
  spec budget = Budget { exposure: trail.totals.exposure, points: trail.totals.cost }

  require trip.after(guide, previous, direction) == budget,
    trail.cell == previous.cell.neighbor(direction),
    trail.previous == lead.item
  require any added: Lead<Size> { leads.holds(added) and added.item == old_trails.size }
  require every other: Lead<Size> {
    if leads.holds(other) and not old_leads.holds(other) {
      other.item == old_trails.size and is_lead_of(guide, trails, other)
    }
  }

  claim trip.are_queued(guide, trails, leads, lead.totals.exposure)
    and is_open(trails, leads, trail.cell, budget)
  claim every cell: Cell {
    every other: Budget {
      if is_open(old_trails, old_leads, cell, other) { is_open(trails, leads, cell, other) }
    }
  }

  steps_are_no_better(trip, guide, previous.cell, direction)
}

// The best lead has been taken from the queue.
spec fn Search.has_popped(self, lead: Lead<Size>, left: Leads<Size>) -> Bool {
  @is_best(lead) and every other: Lead<Size> {
    if @leads.holds(other) { other == lead or left.holds(other) } else { not left.holds(other) }
  }
}

spec fn Search.is_best(self, lead: Lead<Size>) -> Bool {
  @leads.holds(lead) and every other: Lead<Size> {
    if @leads.holds(other) {
      lead.totals.is_within(other.totals.exposure, other.totals.cost)
    }
  }
}

proof fn search_goes_on(
  trip: Trip,
  guide: Guide,
  search: Search,
  lead: Lead<Size>,
  left: Leads<Size>,
  next: Search,
) {
  require trip.is_guided(guide),
    trip.is_under_way(guide, search),
    search.has_popped(lead, left),
    is_lead_of(guide, search.trails, lead)

  spec trail = search.trails[lead.item]
  spec here = guide.index_of(trail.cell)

  require trail.cell != trip.goal, search.followed.size == guide.spots.size
  require next.level == lead.totals.exposure, next.done == search.done_after(lead, here)
  require next.followed
    == search.followed.with_item_at(here, min(search.followed[here], trail.totals.cost))
  require trip.are_queued(guide, next.trails, next.leads, next.level),
    have_grown(search.trails, left, next.trails, next.leads)
  require trail.totals.cost >= search.followed[here] or every direction: Direction {
    trip.has_tried(guide, next.followed, next.trails, next.leads, trail, direction)
  }

  claim trip.is_under_way(guide, next)

  records_are_kept(trip, guide, search, trail, next)
  all_stays_covered(search, lead, left, next)
  prove every earlier in search.done { trip.is_followed(guide, next, earlier) } by {
    unfold trip.is_followed(guide, search, earlier)
    unfold trip.is_followed(guide, next, earlier)
  }

  if trail.totals.cost < search.followed[here] { trail_is_followed(trip, guide, next, trail) }
  unfold trip.is_under_way(guide, next)
}

proof fn records_are_kept(trip: Trip, guide: Guide, search: Search, trail: Trail, next: Search) {
  spec here = guide.index_of(trail.cell)

  require trip.has_records(guide, search),
    0 <= here < guide.spots.size,
    guide.spots[here].cell == trail.cell,
    search.level <= next.level
  require least_exposure(next.level, guide.spots[here]) == trail.totals.exposure
  require next.followed
    == search.followed.with_item_at(here, min(search.followed[here], trail.totals.cost))
  require next.done
    == if trail.totals.cost < search.followed[here] { search.done + [trail] } else { search.done }

  claim trip.has_records(guide, next)
}

proof fn all_stays_covered(search: Search, lead: Lead<Size>, left: Leads<Size>, next: Search) {
  require lead.item < search.trails.size,
    search.has_popped(lead, left),
    have_grown(search.trails, left, next.trails, next.leads)

  spec trail = search.trails[lead.item]
  spec own = Budget { exposure: trail.totals.exposure, points: trail.totals.cost }

  require search.done.is_prefix_of(next.done), is_done(next.done, trail.cell, own)

  claim every cell: Cell {
    every budget: Budget {
      if is_done(search.done, cell, budget) { next.covers(cell, budget) }
    }
  }

  claim every cell: Cell {
    every budget: Budget {
      if is_open(search.trails, search.leads, cell, budget) { next.covers(cell, budget) }
    }
  }
}

proof fn trail_is_followed(trip: Trip, guide: Guide, search: Search, trail: Trail) {
  require trip.is_guided(guide), trip.has_records(guide, search), trail.cell != trip.goal
  require guide.spots.get(guide.index_of(trail.cell)) is some(spot)
    and least_exposure(search.level, spot) == trail.totals.exposure
  require every direction: Direction {
    trip.has_tried(guide, search.followed, search.trails, search.leads, trail, direction)
  }

  claim trip.is_followed(guide, search, trail)

  prove every direction: Direction {
    if trip.after(guide, trail, direction) is some(budget) {
      search.covers(trail.cell.neighbor(direction), budget)
    }
  } by {
    spec cell = trail.cell.neighbor(direction)
    steps_are_no_better(trip, guide, trail.cell, direction)
    if trip.after(guide, trail, direction) is some(budget)
        and search.followed[guide.index_of(cell)] <= budget.points {
      spec index = guide.index_of(cell)
      spec record = Budget {
        exposure: least_exposure(search.level, guide.spots[index]),
        points: search.followed[index],
      }

      more_is_done(search.done, cell, record, search.done, budget)
    }
  }
}

// Some lead could end as well as a way to a spot could.
spec fn Search.rivals(self, spot: guides.Spot, budget: Budget) -> Bool {
  any lead: Lead<Size> {
    @leads.holds(lead)
      and lead.totals.is_within(
        budget.exposure + spot.safest.exposure,
        budget.points + spot.safest.cost,
      )
  }
}

// Any way to a spot that leaves enough to go on with has been matched, or has a rival in the queue.
proof fn ways_are_matched(trip: Trip, guide: Guide, search: Search, cell: Cell, budget: Budget) {
  require trip.is_guided(guide), trip.is_under_way(guide, search), guide.index_of(cell) >= 0

  spec (move, spot) = (trip.move(), guide.spots[guide.index_of(cell)])

  require move.gets_to(cell, budget), budget.points + spot.cheapest <= trip.unit.allowance

  claim is_done(search.done, cell, budget) or search.rivals(spot, budget)

  decreases budget.points

  if cell == trip.unit.cell {
    prove search.covers(cell, Budget { exposure: 0, points: 0 }) by {
      unfold trip.is_under_way(guide, search)
    }

    covered_is_matched(trip, guide, search, cell, Budget { exposure: 0, points: 0 }, budget)
    return
  }

  unfold move.gets_to(cell, budget)
  prove every side: Direction {
    if move.step_into(cell, side) is some(cost)
        and move.gets_to(cell.neighbor(side), move.before(cell, cost, budget)) {
      is_done(search.done, cell, budget) or search.rivals(spot, budget)
    }
  } by {
    if move.step_into(cell, side) is some(cost) {
      spec (start, earlier) = (cell.neighbor(side), move.before(cell, cost, budget))
      rules.ways_reach(move, start, earlier)
      rules.more_points_reach(
        move,
        start,
        earlier.points,
        trip.unit.allowance - spot.cheapest - cost,
      )
      prove guide.spots.get(guide.index_of(start)) is some(other)
          and other.cheapest <= spot.cheapest + cost by {
        unfold guide.has_all_ways()
      }

      ways_are_matched(trip, guide, search, start, earlier)
      grid.steps_lead_back(cell, side)
      steps_are_no_better(trip, guide, start, side.opposite())
      if is_done(search.done, start, earlier) {
        step_is_matched(trip, guide, search, cell, side, cost, budget)
      }
    }
  }
}

proof fn covered_is_matched(
  trip: Trip,
  guide: Guide,
  search: Search,
  cell: Cell,
  budget: Budget,
  larger: Budget,
) {
  require trip.is_guided(guide),
    trip.is_under_way(guide, search),
    guide.index_of(cell) >= 0,
    search.covers(cell, budget)
  require budget.exposure <= larger.exposure, budget.points <= larger.points
  claim is_done(search.done, cell, larger)
    or search.rivals(guide.spots[guide.index_of(cell)], larger)
}

proof fn step_is_matched(
  trip: Trip,
  guide: Guide,
  search: Search,
  cell: Cell,
  side: Direction,
  cost: Int,
  budget: Budget,
) {
  require trip.is_guided(guide),
    trip.is_under_way(guide, search),
    guide.index_of(cell) >= 0,
    cell != trip.unit.cell
  require trip.move().step_into(cell, side) == cost

  spec (start, spot, earlier) =
    (cell.neighbor(side), guide.spots[guide.index_of(cell)], trip.move().before(cell, cost, budget))

  require is_done(search.done, start, earlier), budget.points + spot.cheapest <= trip.unit.allowance

  claim is_done(search.done, cell, budget) or search.rivals(spot, budget)

  trail = search.done.first_where(each => each.is_within(start, earlier)) else return
  spec after = Budget {
    exposure: trail.totals.exposure + spot.threat,
    points: trail.totals.cost + cost,
  }

  prove trip.is_followed(guide, search, trail)
  grid.steps_lead_back(cell, side)
  prove trip.after(guide, trail, side.opposite()) == after
  prove search.covers(cell, after)
  covered_is_matched(trip, guide, search, cell, after, budget)
}

// No trail is followed on from the goal, so each way there has a rival in the queue.
proof fn ways_have_rivals(trip: Trip, guide: Guide, search: Search, budget: Budget) {
  require trip.is_guided(guide),
    trip.is_under_way(guide, search),
    trip.move().gets_to(trip.goal, budget),
    budget.points <= trip.unit.allowance
  claim any lead: Lead<Size> {
    search.leads.holds(lead) and lead.totals.is_within(budget.exposure, budget.points)
  }

  ways_are_matched(trip, guide, search, trip.goal, budget)
}

proof fn the_first_to_arrive_is_best(trip: Trip, guide: Guide, search: Search, lead: Lead<Size>) {
  require trip.is_guided(guide), trip.is_under_way(guide, search), search.is_best(lead)
  claim every budget: Budget {
    if trip.move().gets_to(trip.goal, budget) and budget.points <= trip.unit.allowance {
      lead.totals.is_within(budget.exposure, budget.points)
    }
  } by {
    ways_have_rivals(trip, guide, search, budget)
  }
}

proof fn no_way_is_left(trip: Trip, guide: Guide, search: Search) {
  require trip.is_guided(guide),
    trip.is_under_way(guide, search),
    every lead: Lead<Size> { not search.leads.holds(lead) }
  claim every budget: Budget {
    if trip.move().gets_to(trip.goal, budget) { budget.points > trip.unit.allowance }
  } by {
    ways_have_rivals(trip, guide, search, budget)
  }
}

proof fn steps_are_a_way(trip: Trip, route: Route, at: Int) {
  require trip.is_walk(route), 0 <= at < route.cells.size
  claim trip.move().gets_to(route.cells[at], Budget {
    exposure: trip.move().exposure(route.cells[..at + 1]),
    points: route.spent[at],
  })

  if at > 0 {
    steps_are_a_way(trip, route, at - 1)
    prove trip.is_step(route.cells[at - 1], route.cells[at], route.spent[at] - route.spent[at - 1])
  }
}

// A legal route is a way to the goal, within its own totals.
pub proof fn legal_routes_are_ways(trip: Trip, route: Route) {
  require trip.is_legal(route)

  spec budget = Budget { exposure: trip.move().exposure(route.cells), points: route.cost }
  claim trip.move().gets_to(trip.goal, budget) and trip.move().can_stop(trip.goal)

  steps_are_a_way(trip, route, route.cells.size - 1)
  rules.ways_reach(trip.move(), trip.goal, budget)
  rules.more_points_reach(trip.move(), trip.goal, route.cost, trip.unit.allowance)
}

pub proof fn legal_routes_keep_clear(trip: Trip, route: Route) {
  require trip.is_legal(route)

  spec (units, side, last) = (trip.occupancy.units, trip.unit.side, route.cells.size - 1)
  claim every at in 1..route.cells.size {
    trip.board.has(route.cells[at])
      and not rules.is_enemy(units, side, route.cells[at])
      and (at == last or not rules.is_zone(units, side, route.cells[at]))
  } by {
    prove trip.is_step(route.cells[at - 1], route.cells[at], route.spent[at] - route.spent[at - 1])
    if at < last {
      prove trip.is_step(
        route.cells[at],
        route.cells[at + 1],
        route.spent[at + 1] - route.spent[at],
      )
    }
  }

  rules.steps_keep_off_enemies(trip.move())
}

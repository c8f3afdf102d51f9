// Why a guide drops no cell that a route could use, and never says that too much is left to pay.
part of guides

const no_steps = Steps { spot: 0, sides: 0 }

spec fn Quest.home(self) -> Cell { @move.unit.cell }

spec fn Quest.is_valid(self) -> Bool {
  @move.unit.gait < @move.board.goings.size
    and identical(@going, @move.board.goings[@move.unit.gait])
    and @move.board.has(@home())
    and @move.board.has(@goal)
}

// Some points would pay for some steps, on the cheapest ground.
spec fn Quest.affords(self, steps: Int, points: Int) -> Bool {
  opaque

  claim if result { points >= 0 }

  points >= 0 and steps <= @going.steps_for(points)
}

// The unit may get to a cell with some points to spare.
spec fn Quest.is_near(self, cell: Cell, spare: Int) -> Bool {
  @affords(steps_between(@home(), cell), @allowance() - spare)
}

spec fn Quest.entry(self, cell: Cell) -> Int {
  if cell == @home() { 0 } else { @going.price(@move.board.layout, cell) }
}

spec fn Quest.is_closed(self, cell: Cell) -> Bool { cell != @home() and @entry(cell) == 0 }

// No route goes on from the cell.
spec fn Quest.is_dead_end(self, cell: Cell) -> Bool {
  cell != @home()
    and (@entry(cell) == 0
      or is_enemy(@move.units, @move.unit.side, cell)
      or is_zone(@move.units, @move.unit.side, cell))
}

spec fn has_only_zones(places: Places, units: [Unit], side: Int) -> Bool {
  every cell: Cell {
    places.mark(cell) == unseen
      or (places.mark(cell) == ruled_out
        and (is_enemy(units, side, cell) or is_zone(units, side, cell)))
  }
}

spec fn Guide.is_for(self, board: Board, unit: Unit) -> Bool {
  @quest.is_valid() and identical(board, @quest.move.board) and identical(unit, @quest.move.unit)
}

spec fn Guide.is_bounded(self) -> Bool {
  every cell: Cell {
    if @quest.move.board.has(cell)
        and steps_between(@quest.home(), cell) + steps_between(@quest.goal, cell)
          <= @quest.going.steps_for(@quest.allowance()) {
      @places.bounds.surrounds(cell)
    }
  }
}

spec fn Guide.has_no_leads(self) -> Bool {
  every lead: Lead<Steps> { not @leads.holds(lead) }
}

spec fn Guide.is_blank(self) -> Bool {
  @spots.size == 0
    and @has_no_leads()
    and @is_bounded()
    and steps_between(@quest.home(), @quest.goal) <= @quest.going.steps_for(@quest.allowance())
    and @places.mark(@quest.home()) == unseen
    and has_only_zones(@places, @quest.move.units, @quest.move.unit.side)
}

// What the terrain and any river charge for stepping into a spot from one side.
spec fn Spot.fare(self, going: Going, side: Direction) -> Int? {
  if @entry == 0 { return none }
  if has_side(@rivers, Int(side)) { @entry + try going.river } else { @entry }
}

spec fn Spot.matches(self, quest: Quest) -> Bool {
  quest.move.board.has(@cell)
    and @entry == quest.entry(@cell)
    and not quest.is_closed(@cell)
    and @rivers < 64
    and every side: Direction {
      has_side(@rivers, Int(side))
        == (quest.going.toll != 0 and quest.move.board.river(@cell, side))
    }
}

// A lead is for some steps into a spot, with the totals of going on from there.
spec fn is_offer(lead: Lead<Steps>, going: Going, allowance: Int, spot: Spot) -> Bool {
  spot.entry != 0
    and lead.item.sides < 64
    and lead.totals.exposure == spot.safest.exposure + spot.threat
    and min(spot.safest.cost + spot.entry, allowance + 1) <= lead.totals.cost <= allowance + 1
    and every side: Direction {
      if has_side(lead.item.sides, Int(side)) { spot.fare(going, side) is not none }
    }
}

spec fn has_offers(
  before: Leads<Steps>,
  leads: Leads<Steps>,
  going: Going,
  allowance: Int,
  index: Int,
  spot: Spot,
) -> Bool {
  every lead: Lead<Steps> {
    if before.holds(lead) {
      leads.holds(lead)
    } else {
      not leads.holds(lead) or (lead.item.spot == index and is_offer(lead, going, allowance, spot))
    }
  }
}

// A lead has a step into a spot, for no more than it's worth.
spec fn has_step(lead: Lead<Steps>, index: Int, spot: Spot, side: Direction, fare: Int) -> Bool {
  lead.item.spot == index
    and has_side(lead.item.sides, Int(side))
    and lead.totals.is_within(spot.safest.exposure + spot.threat, spot.safest.cost + fare)
}

spec fn is_offered(
  leads: Leads<Steps>,
  going: Going,
  index: Int,
  spot: Spot,
  side: Direction,
) -> Bool {
  if spot.fare(going, side) is some(fare) {
    any lead: Lead<Steps> {
      leads.holds(lead) and has_step(lead, index, spot, side, fare)
    }
  }
}

spec fn Guide.has_added(self, before: Guide, cell: Cell, cost: Int) -> Bool {
  index = before.spots.size
  spot = @spots.last() else return false
  identical(@quest, before.quest)
    and @places.bounds == before.places.bounds
    and @spots == before.spots + [spot]
    and spot.cell == cell
    and spot.cheapest == cost
    and spot.is_fresh()
    and spot.matches(@quest)
    and (every other: Cell {
      @places.mark(other)
        == if other == cell { first_spot + index } else { before.places.mark(other) }
    })
    and has_offers(before.leads, @leads, @quest.going, @quest.allowance(), index, spot)
    and every side: Direction {
      is_offered(@leads, @quest.going, index, spot, side) or spot.leads_too_far(@quest, side)
    }
}

spec fn Spot.is_fresh(self) -> Bool {
  @threat == 0 and @safest.exposure == 0 and @safest.cost == @cheapest
}

spec fn Spot.leads_too_far(self, quest: Quest, side: Direction) -> Bool {
  @cell.is_finite()
    and if @fare(quest.going, side) is some(fare) {
      not quest.is_near(@cell.neighbor(side), @cheapest + fare)
    }
}

// A spot was found by a step into an earlier one.
spec fn has_parent(quest: Quest, spots: [Spot], index: Int) -> Bool {
  opaque

  0 <= index < spots.size and any i in 0..index {
    any side: Direction {
      spots[i].cell.is_finite()
        and spots[i].fare(quest.going, side) is not none
        and spots[i].cell.neighbor(side) == spots[index].cell
    }
  }
}

// Each spot is in its place, and near enough to both the unit and the goal.
spec fn are_listed(quest: Quest, spots: [Spot], places: Places) -> Bool {
  (if spots.size == 0 {
    quest.is_closed(quest.goal)
  } else {
    spots[0].cell == quest.goal and spots[0].cheapest == 0
  })
    and (every cell: Cell {
      places.mark(cell) < first_spot
        or (spots.get(places.mark(cell) - first_spot) is some(spot) and spot.cell == cell)
    })
    and every i, spot in spots {
      places.mark(spot.cell) == first_spot + i
        and places.bounds.surrounds(spot.cell)
        and spot.matches(quest)
        and quest.is_near(spot.cell, spot.cheapest)
        and quest.affords(steps_between(quest.goal, spot.cell), spot.cheapest)
        and (i == 0 or has_parent(quest, spots, i))
    }
}

// A way from a cell to the goal, for some cost, would tell the guide nothing new.
spec fn is_settled(quest: Quest, spots: [Spot], places: Places, cell: Cell, cost: Int) -> Bool {
  opaque

  if spots.get(places.mark(cell) - first_spot) is some(spot) { return spot.cheapest <= cost }
  not quest.is_near(cell, cost) or (places.mark(cell) == ruled_out and quest.is_dead_end(cell))
}

spec fn Guide.is_settled_by(self, spot: Spot, side: Direction) -> Bool {
  spot.cell.is_finite()
    and if spot.fare(@quest.going, side) is some(fare) {
      is_settled(@quest, @spots, @places, spot.cell.neighbor(side), spot.cheapest + fare)
    }
}

// The step is one of those that are being taken, which have the totals of the level.
spec fn is_pending(
  pending: Steps,
  level: Totals,
  going: Going,
  index: Int,
  spot: Spot,
  side: Direction,
) -> Bool {
  spot.fare(going, side) is some(fare)
    and has_step(Lead { totals: level, item: pending }, index, spot, side, fare)
}

// No lead is cheaper than the level, every cell that's been seen is settled at that level, and each
// step into a spot is settled or still to be taken.
spec fn Guide.is_seeking_cheapest(self, level: Int, pending: Steps) -> Bool {
  opaque

  @quest.is_valid()
    and @is_bounded()
    and are_listed(@quest, @spots, @places)
    and 0 <= level <= @quest.allowance() + 1
    and (every spot in @spots { spot.is_fresh() })
    and (every cell: Cell {
      @places.mark(cell) == unseen or is_settled(@quest, @spots, @places, cell, level)
    })
    and (every lead: Lead<Steps> {
      if @leads.holds(lead) {
        lead.totals.cost >= level
          and @spots.get(lead.item.spot) is some(spot)
          and is_offer(lead, @quest.going, @quest.allowance(), spot)
      }
    })
    and every i, spot in @spots {
      every side: Direction {
        @is_settled_by(spot, side)
          or is_offered(@leads, @quest.going, i, spot, side)
          or is_pending(pending, Totals { exposure: 0, cost: level }, @quest.going, i, spot, side)
      }
    }
}

// The steps that are being taken are into a spot, for at least what that costs, from cells that
// haven't been seen.
spec fn Guide.are_unseen(self, pending: Steps, end: Cell, cost: Int) -> Bool {
  @spots.get(pending.spot) is some(spot)
    and spot.cell == end
    and @places.bounds.surrounds(end)
    and spot.entry != 0
    and spot.cheapest + spot.entry <= cost
    and every side: Direction {
      if has_side(pending.sides, Int(side)) {
        spot.fare(@quest.going, side) is not none and @places.mark(end.neighbor(side)) == unseen
      }
    }
}

spec fn Guide.has_cheapest(self) -> Bool {
  @quest.is_valid()
    and @has_no_leads()
    and are_listed(@quest, @spots, @places)
    and every spot in @spots {
      spot.is_fresh() and every side: Direction { @is_settled_by(spot, side) }
    }
}

proof fn more_points_afford(quest: Quest, steps: Int, points: Int, fewer: Int, more: Int) {
  require quest.affords(steps, points), fewer <= steps, points <= more
  claim quest.affords(fewer, more)
}

proof fn steps_add_up(quest: Quest, steps: Int, points: Int, more_steps: Int, more_points: Int) {
  require quest.affords(steps, points), quest.affords(more_steps, more_points)
  claim quest.affords(steps + more_steps, points + more_points)
}

proof fn an_entry_affords_a_step(quest: Quest, cell: Cell) {
  require quest.is_valid(), quest.entry(cell) != 0
  claim quest.affords(1, quest.entry(cell))

  going_is_sound(quest.move.board, quest.move.unit.gait)
}

proof fn settled_stays_settled(
  quest: Quest,
  spots: [Spot],
  places: Places,
  cost: Int,
  dearer: Int,
) {
  require cost <= dearer
  claim every cell: Cell {
    if is_settled(quest, spots, places, cell, cost) {
      is_settled(quest, spots, places, cell, dearer)
    }
  }
}

proof fn neighbors_are_no_nearer(quest: Quest, spot: Spot) {
  spec (steps, spare) =
    (steps_between(quest.home(), spot.cell) - 1, quest.allowance() - spot.cheapest - spot.entry)

  require spot.cell.is_finite()

  claim every side: Direction {
    spot.leads_too_far(quest, side) or (spare >= 0 and steps <= quest.going.steps_for(spare))
  } by {
    grid.a_step_is_one(quest.home(), spot.cell, side)
  }
}

proof fn the_goal_is_near(guide: Guide) {
  require guide.quest.is_valid(), guide.is_blank()
  claim guide.places.bounds.surrounds(guide.quest.goal)
    and guide.quest.is_near(guide.quest.goal, 0)
    and guide.quest.affords(0, 0)
}

proof fn far_steps_are_settled(guide: Guide, spot: Spot) {
  require are_listed(guide.quest, guide.spots, guide.places)
  claim every side: Direction {
    if spot.leads_too_far(guide.quest, side) { guide.is_settled_by(spot, side) }
  } by {
    if spot.fare(guide.quest.going, side) is some(fare) {
      far_cells_are_settled(guide, spot.cell.neighbor(side), spot.cheapest + fare)
    }
  }
}

proof fn far_cells_are_settled(guide: Guide, cell: Cell, cost: Int) {
  spec (quest, steps) = (guide.quest, steps_between(guide.quest.home(), cell))

  require are_listed(quest, guide.spots, guide.places), not quest.is_near(cell, cost)

  claim is_settled(quest, guide.spots, guide.places, cell, cost)

  if guide.spots.get(guide.places.mark(cell) - first_spot) is some(spot) and spot.cheapest > cost {
    more_points_afford(
      quest,
      steps,
      quest.allowance() - spot.cheapest,
      steps,
      quest.allowance() - cost,
    )
  }
}

proof fn cheapest_is_queued(guide: Guide, level: Int, lead: Lead<Steps>) {
  require guide.is_seeking_cheapest(level, no_steps), guide.leads.holds(lead)
  claim lead.totals.cost >= level >= 0
    and guide.spots.get(lead.item.spot) is some(spot)
    and spot.is_fresh()
    and guide.places.bounds.surrounds(spot.cell)
    and is_offer(lead, guide.quest.going, guide.quest.allowance(), spot)
}

// The best lead has been taken from the queue, and nothing else has changed.
spec fn Guide.has_popped(self, before: Guide, lead: Lead<Steps>) -> Bool {
  identical(self, Guide { ..before, leads: @leads })
    and before.leads.holds(lead)
    and every other: Lead<Steps> {
      if before.leads.holds(other) {
        lead.totals.is_within(other.totals.exposure, other.totals.cost)
          and (other == lead or @leads.holds(other))
      } else {
        not @leads.holds(other)
      }
    }
}

proof fn cheapest_is_taken(before: Guide, guide: Guide, level: Int, lead: Lead<Steps>, sides: u8) {
  spec (quest, cost) = (before.quest, lead.totals.cost)

  require before.is_seeking_cheapest(level, no_steps), guide.has_popped(before, lead)
  require cost > quest.allowance()
    or (guide.spots.get(lead.item.spot) is some(spot)
      and spot.cell.is_finite()
      and every side: Direction {
        has_side(sides, Int(side))
          == (has_side(lead.item.sides, Int(side))
            and guide.places.mark(spot.cell.neighbor(side)) == unseen)
      })

  claim guide.is_seeking_cheapest(cost, Steps { spot: lead.item.spot, sides })

  spec pending = Steps { spot: lead.item.spot, sides }
  unfold before.is_seeking_cheapest(level, no_steps)
  settled_stays_settled(quest, guide.spots, guide.places, level, cost)
  prove every i, spot in guide.spots {
    every side: Direction {
      guide.is_settled_by(spot, side)
        or is_offered(guide.leads, quest.going, i, spot, side)
        or is_pending(pending, Totals { exposure: 0, cost }, quest.going, i, spot, side)
    }
  } by {
    if spot.fare(quest.going, side) is some(fare) and has_step(lead, i, spot, side, fare) {
      settled_stays_settled(quest, guide.spots, guide.places, cost, spot.cheapest + fare)
      if cost > quest.allowance() {
        far_cells_are_settled(guide, spot.cell.neighbor(side), spot.cheapest + fare)
      }
    }
  }

  unfold guide.is_seeking_cheapest(cost, pending)
}

// A cell has been ruled out, or been given a spot.
spec fn Guide.has_seen(self, before: Guide, cell: Cell, cost: Int) -> Bool {
  if before.quest.is_near(cell, cost)
      and before.quest.move.board.has(cell)
      and not before.quest.is_closed(cell) {
    return @has_added(before, cell, cost)
  }

  identical(self, Guide { ..before, places: @places })
    and @places.bounds == before.places.bounds
    and every other: Cell {
      @places.mark(other) == if other == cell { ruled_out } else { before.places.mark(other) }
    }
}

proof fn cell_is_listed(before: Guide, guide: Guide, cost: Int, parent: Int, side: Direction) {
  spec (quest, end) = (before.quest, before.spots[parent])

  require 0 <= parent < before.spots.size,
    quest.is_valid(),
    before.is_bounded(),
    are_listed(quest, before.spots, before.places)
  require end.fare(quest.going, side) is not none, end.cheapest + end.entry <= cost
  require before.places.mark(end.cell.neighbor(side)) == unseen,
    guide.has_seen(before, end.cell.neighbor(side), cost)

  claim are_listed(quest, guide.spots, guide.places)

  if guide.spots.size == before.spots.size { return }
  spec cell = end.cell.neighbor(side)
  spec (out, back) = (steps_between(quest.home(), cell), steps_between(quest.goal, cell))
  an_entry_affords_a_step(quest, end.cell)
  grid.a_step_is_one(quest.goal, end.cell, side)
  more_points_afford(
    quest,
    steps_between(quest.goal, end.cell) + 1,
    end.cheapest + end.entry,
    back,
    cost,
  )
  steps_add_up(quest, out, quest.allowance() - cost, back, cost)
  prove every i in 1..guide.spots.size { has_parent(quest, guide.spots, i) } by {
    prove guide.spots[parent] == end
  }
}

proof fn cell_is_seen(
  before: Guide,
  guide: Guide,
  cost: Int,
  pending: Steps,
  side: Direction,
  sides: u8,
) {
  spec (quest, end) = (before.quest, before.spots[pending.spot].cell)

  require pending.spot < before.spots.size,
    before.is_seeking_cheapest(cost, pending),
    before.are_unseen(pending, end, cost)
  require has_side(pending.sides, Int(side)), guide.has_seen(before, end.neighbor(side), cost)
  require every other: Direction {
    has_side(sides, Int(other)) == (has_side(pending.sides, Int(other)) and other != side)
  }

  claim guide.is_seeking_cheapest(cost, Steps { ..pending, sides })
    and guide.are_unseen(Steps { ..pending, sides }, end, cost)

  spec (cell, left) = (end.neighbor(side), Steps { ..pending, sides })
  unfold before.is_seeking_cheapest(cost, pending)
  cell_is_listed(before, guide, cost, pending.spot, side)
  going_is_sound(quest.move.board, quest.move.unit.gait)
  prove every i in 0..before.spots.size { guide.spots[i] == before.spots[i] }
  prove is_settled(quest, guide.spots, guide.places, cell, cost) by {
    unfold is_settled(quest, guide.spots, guide.places, cell, cost)
  }

  prove every other: Cell {
    every total: Int {
      if is_settled(quest, before.spots, before.places, other, total) {
        is_settled(quest, guide.spots, guide.places, other, total)
      }
    }
  } by {
    unfold is_settled(quest, before.spots, before.places, other, total)
    if other == cell {
      far_cells_are_settled(guide, cell, total)
    } else {
      unfold is_settled(quest, guide.spots, guide.places, other, total)
    }
  }

  prove every other: Direction { other == side or end.neighbor(other) != cell }
  prove every i, spot in guide.spots {
    every other: Direction {
      guide.is_settled_by(spot, other)
        or is_offered(guide.leads, quest.going, i, spot, other)
        or is_pending(left, Totals { exposure: 0, cost }, quest.going, i, spot, other)
    }
  } by {
    if i == before.spots.size {
      far_steps_are_settled(guide, spot)
    } else {
      prove spot == before.spots[i]
      prove if before.is_settled_by(spot, other) { guide.is_settled_by(spot, other) }
      prove if is_offered(before.leads, quest.going, i, spot, other) {
        is_offered(guide.leads, quest.going, i, spot, other)
      }

      if spot.fare(quest.going, other) is some(fare)
          and is_pending(pending, Totals { exposure: 0, cost }, quest.going, i, spot, other) {
        prove spot.is_fresh() and cost <= spot.cheapest + fare
        settled_stays_settled(quest, guide.spots, guide.places, cost, spot.cheapest + fare)
        prove if other == side {
          guide.is_settled_by(spot, other)
        } else {
          is_pending(left, Totals { exposure: 0, cost }, quest.going, i, spot, other)
        }
      }
    }
  }

  prove guide.are_unseen(left, end, cost)
  unfold guide.is_seeking_cheapest(cost, left)

  // The other parts, one at a time. A caller's prover has no saved search to find them with.
  prove guide.quest.is_valid() and guide.is_bounded() and guide.are_unseen(left, end, cost)
  prove every spot in guide.spots { spot.is_fresh() }
  prove every other: Cell {
    guide.places.mark(other) == unseen or is_settled(quest, guide.spots, guide.places, other, cost)
  }

  prove every lead: Lead<Steps> {
    if guide.leads.holds(lead) {
      lead.totals.cost >= cost
        and guide.spots.get(lead.item.spot) is some(spot)
        and is_offer(lead, quest.going, quest.allowance(), spot)
    }
  }
}

proof fn cheapest_ends(before: Guide, guide: Guide, level: Int) {
  require before.is_seeking_cheapest(level, no_steps), before.has_no_leads(), guide.has_no_leads()
  require identical(guide, Guide { ..before, leads: guide.leads })
  claim guide.has_cheapest()

  unfold before.is_seeking_cheapest(level, no_steps)
}

proof fn fares_are_steps(quest: Quest, spot: Spot) {
  require quest.is_valid(), spot.matches(quest)
  claim every side: Direction {
    if quest.move.step_into(spot.cell, side) is some(cost) {
      spot.entry <= cost and (spot.cell == quest.home() or spot.fare(quest.going, side) == cost)
    }
  }

  rules.steps_in_planes(quest.move, spot.cell)
  going_is_sound(quest.move.board, quest.move.unit.gait)
}

proof fn a_way_is_kept(guide: Guide, index: Int, side: Direction, cost: Int) {
  spec (quest, move, spot) = (guide.quest, guide.quest.move, guide.spots[index])

  require 0 <= index < guide.spots.size,
    guide.has_cheapest(),
    spot.cell != quest.home(),
    move.step_into(spot.cell, side) == cost

  spec (start, points) = (spot.cell.neighbor(side), quest.allowance() - spot.cheapest - cost)
  claim if guide.index_of(start) >= 0 or move.reaches(start, points) {
    guide.spots.get(guide.index_of(start)) is some(other) and other.cheapest <= spot.cheapest + cost
  }

  fares_are_steps(quest, spot)
  prove guide.is_settled_by(spot, side)
  unfold is_settled(quest, guide.spots, guide.places, start, spot.cheapest + cost)
  if not move.reaches(start, points) { return }
  rules.reach_is_near(move, start, points)
  unfold quest.affords(steps_between(quest.home(), start), points)
  rules.steps_in_planes(move, spot.cell)
  rules.steps_in_planes(move, start)
  unfold move.reaches(start, points)
}

proof fn a_way_leads_home(guide: Guide, index: Int, points: Int) {
  spec (quest, move, spot) = (guide.quest, guide.quest.move, guide.spots[index])

  require 0 <= index < guide.spots.size,
    guide.has_cheapest(),
    move.reaches(spot.cell, points),
    points + spot.cheapest <= quest.allowance()

  claim guide.index_of(quest.home()) >= 0

  decreases points

  if spot.cell == quest.home() { return }
  prove every side: Direction {
    if move.step_into(spot.cell, side) is some(cost)
        and move.reaches(spot.cell.neighbor(side), points - cost) {
      guide.index_of(quest.home()) >= 0
    }
  } by {
    if move.step_into(spot.cell, side) is some(cost) {
      rules.more_points_reach(
        move,
        spot.cell.neighbor(side),
        points - cost,
        quest.allowance() - spot.cheapest - cost,
      )
      a_way_is_kept(guide, index, side, cost)
      a_way_leads_home(guide, guide.index_of(spot.cell.neighbor(side)), points - cost)
    }
  }
}

proof fn a_way_is_found(guide: Guide) {
  spec (quest, move) = (guide.quest, guide.quest.move)

  require guide.has_cheapest(), move.reaches(quest.goal, quest.allowance())

  claim guide.index_of(quest.home()) >= 0

  rules.steps_in_planes(move, quest.goal)
  a_way_leads_home(guide, 0, quest.allowance())
}

// Only the leads and the spots' safest ways differ.
spec fn Guide.is_alike(self, other: Guide) -> Bool {
  identical(@quest, other.quest)
    and identical(@places, other.places)
    and @spots.size == other.spots.size
    and every i in 0..@spots.size {
      @spots[i] == Spot { ..other.spots[i], safest: @spots[i].safest }
    }
}

// The spots and their threats are in place, and any safest ways are still to be found.
spec fn Guide.is_noted(self) -> Bool {
  @quest.is_valid() and @has_no_leads() and @has_spots() and @has_all_ways() and @has_parents()
}

spec fn Guide.has_parents(self) -> Bool {
  every i, spot in @spots {
    spot.matches(@quest) and @index_of(spot.cell) == i and (i == 0 or has_parent(@quest, @spots, i))
  }
}

proof fn parents_are_kept(quest: Quest, before: [Spot], spots: [Spot]) {
  require spots.size == before.size
  require every i in 0..spots.size {
    spots[i].cell == before[i].cell
      and spots[i].entry == before[i].entry
      and spots[i].rivers == before[i].rivers
  }

  claim every i in 0..spots.size {
    if has_parent(quest, before, i) { has_parent(quest, spots, i) }
  }
}

proof fn threats_are_noted(before: Guide, guide: Guide) {
  spec (quest, move) = (before.quest, before.quest.move)

  require before.knows_cheapest(),
    identical(guide, Guide { ..before, spots: guide.spots }),
    guide.spots.size == before.spots.size
  require every i, spot in guide.spots {
    spot.threat >= 0 and spot == Spot { ..before.spots[i], threat: spot.threat }
  }

  claim guide.is_noted()
  claim if every spot in guide.spots { spot.threat == 0 } { guide.is_consistent() }

  unfold before.knows_cheapest()
  parents_are_kept(quest, before.spots, guide.spots)
  prove every i, spot in guide.spots {
    every side: Direction {
      if move.step_into(spot.cell, side) is some(cost) { spot.entry <= cost }
    }
  } by {
    fares_are_steps(quest, before.spots[i])
  }

  prove every i, spot in guide.spots {
    every side: Direction {
      if spot.cell != quest.home()
          and move.step_into(spot.cell, side) is some(cost)
          and (guide.index_of(spot.cell.neighbor(side)) >= 0
            or move.reaches(spot.cell.neighbor(side), quest.allowance() - spot.cheapest - cost)) {
        guide.spots.get(guide.index_of(spot.cell.neighbor(side))) is some(other)
          and other.cheapest <= spot.cheapest + cost
      }
    }
  } by {
    if move.step_into(spot.cell, side) is some(cost) { a_way_is_kept(before, i, side, cost) }
  }

  prove guide.has_spots()
  prove guide.has_parents()
  unfold guide.has_all_ways()
  unfold guide.is_consistent()
}

// A step into a spot has been taken, if it's from a spot.
spec fn Guide.is_relaxed(self, is_found: [Bool], spot: Spot, side: Direction) -> Bool {
  spot.cell.is_finite()
    and if spot.fare(@quest.going, side) is some(fare)
        and @spots.get(@index_of(spot.cell.neighbor(side))) is some(other) {
          is_found.get(@places.mark(other.cell)) == true
            and other.safest.is_within(spot.safest.exposure + spot.threat, spot.safest.cost + fare)
        }
}

// No lead is better than the level, no spot that's been found is worse, and each step into one of
// those has been taken or is still to be.
spec fn Guide.is_seeking_safest(self, is_found: [Bool], level: Totals, pending: Steps) -> Bool {
  opaque

  @quest.is_valid()
    and @has_spots()
    and @has_parents()
    and is_found.size == first_spot + @spots.size
    and is_found[0]
    and is_found[1]
    and is_found[first_spot]
    and level.exposure >= 0
    and level.cost >= 0
    and level.cost <= @quest.allowance() + 1
    and (every lead: Lead<Steps> {
      if @leads.holds(lead) {
        level.is_within(lead.totals.exposure, lead.totals.cost)
          and lead.item.spot < @spots.size
          and lead.item.sides < 64
          and 0 <= lead.totals.cost <= @quest.allowance() + 1
      }
    })
    and every i, spot in @spots {
      if is_found[first_spot + i] {
        spot.safest.is_within(level.exposure, level.cost) and every side: Direction {
          @is_relaxed(is_found, spot, side)
            or is_offered(@leads, @quest.going, i, spot, side)
            or is_pending(pending, level, @quest.going, i, spot, side)
        }
      }
    }
}

spec fn Guide.are_unfound(self, is_found: [Bool], end: Cell, sides: u8) -> Bool {
  @places.bounds.surrounds(end) and every side: Direction {
    if has_side(sides, Int(side)) { is_found.get(@places.mark(end.neighbor(side))) == false }
  }
}

proof fn safest_starts(noted: Guide, guide: Guide, is_found: [Bool]) {
  require noted.is_noted(),
    identical(guide, Guide { ..noted, leads: guide.leads }),
    is_found.size == first_spot + guide.spots.size
  require every i, found in is_found { found == (i <= first_spot) }
  require has_offers(
    noted.leads,
    guide.leads,
    guide.quest.going,
    guide.quest.allowance(),
    0,
    guide.spots[0],
  )
  require every side: Direction {
    is_offered(guide.leads, guide.quest.going, 0, guide.spots[0], side)
  }

  claim guide.is_seeking_safest(is_found, Totals { exposure: 0, cost: 0 }, no_steps)
}

proof fn safest_is_known(guide: Guide, is_found: [Bool], level: Totals, pending: Steps) {
  require guide.is_seeking_safest(is_found, level, pending)
  claim is_found.size == first_spot + guide.spots.size and is_found[0] and is_found[1]
  claim every cell: Cell { guide.places.mark(cell) < is_found.size }
  claim every spot in guide.spots {
    spot.rivers < 64 and guide.places.bounds.surrounds(spot.cell)
  }

  claim every lead: Lead<Steps> {
    if guide.leads.holds(lead) { lead.item.spot < guide.spots.size and lead.item.sides < 64 }
  }
}

proof fn safest_is_taken(
  before: Guide,
  guide: Guide,
  is_found: [Bool],
  level: Totals,
  lead: Lead<Steps>,
  sides: u8,
) {
  require before.is_seeking_safest(is_found, level, no_steps), guide.has_popped(before, lead)
  require guide.spots.get(lead.item.spot) is some(spot)
    and spot.cell.is_finite()
    and every side: Direction {
      has_side(sides, Int(side))
        == (has_side(lead.item.sides, Int(side))
          and is_found.get(guide.places.mark(spot.cell.neighbor(side))) == false)
    }

  claim guide.is_seeking_safest(is_found, lead.totals, Steps { spot: lead.item.spot, sides })

  spec (going, pending) = (guide.quest.going, Steps { spot: lead.item.spot, sides })
  unfold before.is_seeking_safest(is_found, level, no_steps)
  prove every i, spot in guide.spots {
    every side: Direction {
      if is_found[first_spot + i] {
        guide.is_relaxed(is_found, spot, side)
          or is_offered(guide.leads, going, i, spot, side)
          or is_pending(pending, lead.totals, going, i, spot, side)
      }
    }
  } by {
    if spot.fare(going, side) is some(fare) { cases has_step(lead, i, spot, side, fare) }
  }

  unfold guide.is_seeking_safest(is_found, lead.totals, pending)
}

proof fn spots_are_kept(before: Guide, guide: Guide) {
  require guide.is_alike(before), before.has_spots(), before.has_parents()
  require guide.spots[0] == before.spots[0],
    every spot in guide.spots { spot.safest.exposure >= 0 and spot.safest.cost >= 0 }
  claim guide.has_spots() and guide.has_parents()

  parents_are_kept(guide.quest, before.spots, guide.spots)
}

proof fn safest_is_found(
  before: Guide,
  guide: Guide,
  was_found: [Bool],
  is_found: [Bool],
  level: Totals,
  pending: Steps,
  side: Direction,
  sides: u8,
) {
  spec (going, end) = (before.quest.going, before.spots[pending.spot].cell)

  require pending.spot < before.spots.size,
    before.is_seeking_safest(was_found, level, pending),
    before.are_unfound(was_found, end, pending.sides)

  spec index = before.index_of(end.neighbor(side))

  require has_side(pending.sides, Int(side)),
    0 <= index < before.spots.size,
    was_found.size == first_spot + before.spots.size
  require is_found == was_found.with_item_at(first_spot + index, true)
  require identical(guide.quest, before.quest), identical(guide.places, before.places)
  require guide.spots
    == before.spots.with_item_at(index, Spot { ..before.spots[index], safest: level })
  require has_offers(
    before.leads,
    guide.leads,
    going,
    guide.quest.allowance(),
    index,
    guide.spots[index],
  )
  require every other: Direction {
    is_offered(guide.leads, going, index, guide.spots[index], other)
  }

  require every other: Direction {
    has_side(sides, Int(other)) == (has_side(pending.sides, Int(other)) and other != side)
  }

  claim guide.is_seeking_safest(is_found, level, Steps { ..pending, sides })
    and guide.are_unfound(is_found, end, sides)

  spec left = Steps { ..pending, sides }
  prove not was_found[first_spot + index]
  spots_are_kept(before, guide)
  prove every other: Direction { other == side or end.neighbor(other) != end.neighbor(side) }
  prove guide.are_unfound(is_found, end, sides)
  prove every i, spot in guide.spots {
    every other: Direction {
      if is_found[first_spot + i] {
        guide.is_relaxed(is_found, spot, other)
          or is_offered(guide.leads, going, i, spot, other)
          or is_pending(left, level, going, i, spot, other)
      }
    }
  } by {
    if i != index {
      prove spot == before.spots[i] and was_found[first_spot + i]
      cases before.is_relaxed(was_found, spot, other),
        is_offered(before.leads, going, i, spot, other)
    }
  }

  unfold guide.is_seeking_safest(is_found, level, left)
}

// Every spot is found, since each has a parent.
proof fn spot_is_found(guide: Guide, is_found: [Bool], index: Int) {
  require guide.has_spots(),
    guide.has_parents(),
    is_found.size == first_spot + guide.spots.size,
    is_found[first_spot],
    0 <= index < guide.spots.size
  require every i, spot in guide.spots {
    every side: Direction {
      if is_found[first_spot + i] { guide.is_relaxed(is_found, spot, side) }
    }
  }

  claim is_found[first_spot + index]
  decreases index

  if index == 0 { return }
  prove every i in 0..index { is_found[first_spot + i] } by { spot_is_found(guide, is_found, i) }
  unfold has_parent(guide.quest, guide.spots, index)
}

proof fn safest_ends(noted: Guide, before: Guide, guide: Guide, is_found: [Bool], level: Totals) {
  require noted.is_noted(),
    before.is_alike(noted),
    before.is_seeking_safest(is_found, level, no_steps),
    before.has_no_leads()
  require identical(guide, Guide { ..before, leads: guide.leads })
  claim guide.leads_on()

  prove every i in 0..before.spots.size { is_found[first_spot + i] } by {
    spot_is_found(before, is_found, i)
  }

  prove guide.has_all_ways()

  prove every i, spot in guide.spots {
    every side: Direction {
      if spot.cell != guide.quest.home()
          and guide.quest.move.step_into(spot.cell, side) is some(cost)
          and guide.spots.get(guide.index_of(spot.cell.neighbor(side))) is some(other) {
        other.safest.is_within(spot.safest.exposure + spot.threat, spot.safest.cost + cost)
      }
    }
  } by {
    fares_are_steps(guide.quest, spot)
    prove is_found[first_spot + i] and before.is_relaxed(is_found, spot, side)
  }
}

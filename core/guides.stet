// Two searches back from a route's goal, which say what each cell has left to pay, at the least.
//
// A step costs what the cell that it enters does, plus any toll. So going backward, every step into
// a cell is taken at once, and the first step that gets to a cell is its best.
part proofs/guides

import ./board { Board, going_is_sound, has_side }
import ./goings { Going }
import ./grid { Cell, Direction, steps_between }
import ./leads { Lead, Leads, Totals }
import ./places { Bounds, Places }
import ./planes { strip_width }
import ./rules { Move, is_enemy, is_zone }
import ./threats { ThreatMap }
import ./units { Occupancy, Unit }
import ./area

// A cell that a route might go through.
pub data Spot {
  cell: Cell,
  // What it costs to enter, or 0 for the unit's own cell, which no step leads back to.
  entry: Int,
  threat: Int = 0,
  // What's left to pay by the cheapest way to the goal, and by the safest.
  cheapest: Int,
  safest: Totals,
  // A bit for each direction in which it has a river.
  rivers: u8,
}

// The steps into a spot from some of its sides, which have a bit each.
data Steps { spot: u32, sides: u8 }

// Room for this many saves most searches from growing their lists.
const expected_spots = 64

const all_sides: u8 = 63

// What a place holds until it has a spot. Spots are numbered from `first_spot`.
const unseen: u32 = 0
const ruled_out: u32 = 1
const first_spot = 2

pub type Guide {
  pub readonly spots: List<Spot>,
  // These are for all the cells that a route could go through, and a rim around those.
  places: Places,
  leads: Leads<Steps>,
  pub readonly quest: ProofOnly<Quest>,
}

// Finds the cells from which a unit could afford to get to the goal, after getting there from its
// own cell over the cheapest ground. It returns none if the unit's own cell isn't one of them.
pub fn Guide.new(board: Board, occupancy: Occupancy, unit: Unit, goal: Cell) -> Guide? {
  require board.has(goal)
  spec move = occupancy.move(board, unit)
  proved require occupancy.suits(board, unit)
  claim if result is some(guide) {
    identical(guide.quest.move, move) and guide.quest.goal == goal and guide.knows_cheapest()
  } else {
    not move.reaches(goal, unit.allowance)
  }

  going = board.goings[unit.gait]
  quest: ProofOnly<Quest> = proof_only(Quest { move, going, goal })
  steps = going.most_steps(unit.allowance)
  proof if move.reaches(goal, unit.allowance) { rules.reach_is_near(move, goal, unit.allowance) }
  if unit.cell.distance(goal) > steps { return none }

  var guide = Guide {
    spots: [],
    places: Places(bounds_between(board, unit.cell, goal, steps)),
    leads: Leads(expected_spots),
    quest,
  }

  guide.spots.reserve(expected_spots)
  rule_out_zones(edit guide.places, occupancy, unit)
  guide.find_cheapest(board, unit, goal)
  proof if move.reaches(goal, unit.allowance) { a_way_is_found(guide) }
  if guide.find(unit.cell) is none { return none }
  guide
}

// Returns bounds that surround each cell of the board that some steps from start to goal could
// visit.
inline fn bounds_between(board: Board, start: Cell, goal: Cell, steps: Size) -> Bounds {
  proved require board.has(start) and board.has(goal)
  claim every cell: Cell {
    if board.has(cell) and steps_between(start, cell) + steps_between(goal, cell) <= steps {
      result.surrounds(cell)
    }
  }

  (west, east) = (min(start.column, goal.column), max(start.column, goal.column))
  (north, south) = (min(start.row, goal.row), max(start.row, goal.row))
  (spare_columns, spare_rows) = ((steps - (east - west) + 1) / 2, (steps - (south - north)) / 2)
  Bounds {
    first: Cell(max(west - spare_columns, 0) - 1, max(north - spare_rows, 0) - 1),
    last: Cell(
      min(east + spare_columns + 1, board.width()),
      min(south + spare_rows + 1, board.height()),
    ),
  }
}

// Returns the index of a cell's spot, if it has one.
pub inline fn Guide.find(self, cell: Cell) -> Size? {
  proved require @covers(cell)
  claim (result else -1) == @index_of(cell)

  place = @places.get(cell)
  if place < first_spot { none } else { Int(place) - first_spot }
}

// Returns the least bounds that have all the spots.
pub fn Guide.extent(self) -> Bounds {
  claim every spot in @spots { result.has(spot.cell) }

  var first = @places.bounds.last, last = @places.bounds.first
  for spot in @spots {
    first = Cell(min(first.column, spot.cell.column), min(first.row, spot.cell.row))
    last = Cell(max(last.column, spot.cell.column), max(last.row, spot.cell.row))
  }

  Bounds { first, last }
}

// Notes each spot's threat, and the least totals from it to the goal, with exposure counting first.
pub fn Guide.find_safest(edit self, going: Going, allowance: Size, threats: ThreatMap) {
  proved require @knows_cheapest()
    and identical(going, @quest.going)
    and allowance == @quest.allowance()
  claim identical(@quest, old @quest) and @leads_on()
  claim @spots.size == old @spots.size and every i, spot in @spots {
    spot.cell == (old @spots)[i].cell and spot.threat == threats.count(spot.cell)
  }

  var is_threatened = false
  for at, edit spot in @spots {
    invariant is_threatened or every i in 0..at { @spots[i].threat == 0 }

    spot.threat = threats.at(spot.cell)
    is_threatened = is_threatened | (spot.threat > 0)
  }

  // With no threats, the cheapest ways are the safest.
  proof threats_are_noted(old self, self)
  if not is_threatened { return }

  spec noted = self
  var is_found = List.filled(first_spot + @spots.size, false)
  is_found[..first_spot + 1].fill(true)
  offer(edit @leads, going, allowance, 0, @spots[0])
  spec var level = Totals { exposure: 0, cost: 0 }, before = self
  proof safest_starts(noted, self, is_found)
  while @leads.pop() is some(lead) {
    invariant identical(before, self)
      and @is_alike(noted)
      and @is_seeking_safest(is_found, level, no_steps)

    proof safest_is_known(before, is_found, level, no_steps)
    end = @spots[Int(lead.item.spot)].cell
    var sides = lead.item.sides & @places.sides_where(end, place => not is_found[Int(place)])
    proof safest_is_taken(before, self, is_found, level, lead, sides)
    spec level = lead.totals
    while sides != 0 {
      invariant @is_alike(noted)
        and @is_seeking_safest(is_found, level, Steps { spot: lead.item.spot, sides })
      invariant sides < 64 and @are_unfound(is_found, end, sides)

      spec (earlier, was_found, pending) = (self, is_found, sides)
      side = take_side(edit sides)
      place = Int(@places.get(end.neighbor(side)))
      is_found[place] = true
      @spots[place - first_spot].safest = lead.totals
      offer(edit @leads, going, allowance, place - first_spot, @spots[place - first_spot])
      proof safest_is_found(
        earlier,
        self,
        was_found,
        is_found,
        level,
        Steps { spot: lead.item.spot, sides: pending },
        side,
        sides,
      )
    }

    spec before = self
  }

  proof safest_ends(noted, before, self, is_found, level)
}

// Removes the first of some sides, and returns it.
inline fn take_side(edit sides: u8) -> Direction {
  proved require 0 < sides < 64
  claim sides < 64 and has_side(old sides, Int(result))
  claim every side: Direction {
    has_side(sides, Int(side)) == (has_side(old sides, Int(side)) and side != result)
  }

  side = Direction.all[sides.trailing_zeros()]
  sides &= sides - 1
  side
}

// No route goes on from an enemy's cell or a zone, unless that's where it starts.
fn rule_out_zones(edit places: Places, occupancy: Occupancy, unit: Unit) {
  proved require occupancy.knows(unit.side)
    and places.bounds.has(unit.cell)
    and every cell: Cell { places.mark(cell) == unseen }
  claim places.bounds == old places.bounds
    and places.mark(unit.cell) == unseen
    and has_only_zones(places, occupancy.units, unit.side)

  layout = occupancy.marks.layout
  (first, last) = (places.bounds.first, places.bounds.last)
  for strip in max(first.column, 0) / strip_width
      ..min(last.column, layout.width - 1) / strip_width + 1 {
    invariant places.bounds == old places.bounds
      and has_only_zones(places, occupancy.units, unit.side)

    for row in max(first.row, 0)..min(last.row + 1, layout.height) {
      index = layout.index(strip, row)
      if occupancy.units_in(index) == 0 { continue }
      var enemies = occupancy.enemies_in(unit.side, index)
      while enemies != 0 {
        invariant every cell: Cell {
          if layout.in_word(index, enemies, cell) { is_enemy(occupancy.units, unit.side, cell) }
        }

        proof area.lowest_bit_is_cleared(enemies)
        enemy = Cell(strip * strip_width + enemies.trailing_zeros(), row)
        prove layout.in_word(index, enemies, enemy)
        enemies &= enemies - 1
        if places.bounds.gap_to(enemy) > 0 { continue }
        places.put(enemy, ruled_out)
        for direction in Direction.all {
          cell = enemy.neighbor(direction)
          prove is_zone(occupancy.units, unit.side, cell) by {
            grid.steps_lead_back(enemy, direction)
          }

          if places.bounds.gap_to(cell) == 0 { places.put(cell, ruled_out) }
        }
      }
    }
  }

  places.put(unit.cell, unseen)
}

fn Guide.find_cheapest(edit self, board: Board, unit: Unit, goal: Cell) {
  proved require @is_for(board, unit) and goal == @quest.goal and @is_blank()
  claim identical(@quest, old @quest) and @places.bounds == old @places.bounds and @has_cheapest()

  going = board.goings[unit.gait]
  proof the_goal_is_near(self)
  @add_spot(board, going, unit, goal, 0)
  spec var level = 0, before = self
  while @leads.pop() is some(lead) {
    invariant identical(before, self)
      and identical(@quest, old @quest)
      and @places.bounds == old @places.bounds
    invariant @is_seeking_cheapest(level, no_steps)

    cost = lead.totals.cost
    proof cheapest_is_queued(before, level, lead)
    if cost > unit.allowance {
      proof cheapest_is_taken(before, self, level, lead, 0)
      spec level = cost
      spec before = self
      continue
    }

    steps = going.most_steps(unit.allowance - cost)
    end = @spots[Int(lead.item.spot)].cell
    var sides = lead.item.sides & @places.sides_where(end, place => place == unseen)
    proof cheapest_is_taken(before, self, level, lead, sides)
    spec level = cost
    while sides != 0 {
      invariant @is_seeking_cheapest(level, Steps { spot: lead.item.spot, sides })
      invariant sides < 64 and @are_unseen(Steps { spot: lead.item.spot, sides }, end, cost)

      spec (earlier, pending) = (self, Steps { spot: lead.item.spot, sides })
      side = take_side(edit sides)
      cell = end.neighbor(side)

      // Any later way to the cell would be no cheaper.
      @places.put(cell, ruled_out)
      proof unfold @quest.affords(steps_between(unit.cell, cell), unit.allowance - cost)
      if unit.cell.distance(cell) <= steps and board.has(cell) {
        @add_spot(board, going, unit, cell, cost)
      }

      proof cell_is_seen(earlier, self, cost, pending, side, sides)
    }

    spec before = self
  }

  proof cheapest_ends(before, self, level)
}

// Adds a spot for a cell, unless the unit would have to enter it and can't.
inline fn Guide.add_spot(edit self, board: Board, going: Going, unit: Unit, cell: Cell, cost: Int) {
  proved require @is_for(board, unit)
    and identical(going, @quest.going)
    and board.has(cell)
    and @covers(cell)
    and cost >= 0
  claim if @quest.is_closed(cell) {
    identical(self, old self)
  } else {
    @has_added(old self, cell, cost)
  }

  proof going_is_sound(board, unit.gait)
  entry = if cell == unit.cell { 0 } else { going.entry_cost(board.layout, cell) else return }
  spot = Spot {
    cell,
    entry,
    cheapest: cost,
    safest: Totals { exposure: 0, cost },
    rivers: if going.toll == 0 { 0 } else { board.rivers_at(cell) },
  }

  @places.put(cell, u32(first_spot + @spots.size))

  // The steps into it are only worth queuing if the nearest cell beside it could be kept.
  spare = unit.allowance - cost - entry
  if spare >= 0 and unit.cell.distance(cell) - 1 <= going.most_steps(spare) {
    offer(edit @leads, going, unit.allowance, @spots.size, spot)
  }

  proof neighbors_are_no_nearer(@quest, spot)
  @spots.push(spot)
}

// Queues the steps into a spot, by the totals of going on from it in the safest way so far.
inline fn offer(edit leads: Leads<Steps>, going: Going, allowance: Size, index: Int, spot: Spot) {
  proved require spot.rivers < 64
  claim has_offers(old leads, leads, going, allowance, index, spot)
  claim every side: Direction { is_offered(leads, going, index, spot, side) }

  if spot.entry == 0 { return }

  // Any cost over the allowance is as bad as another, and adding them all up could overflow.
  dry = Totals {
    exposure: spot.safest.exposure + spot.threat,
    cost: min(spot.safest.cost + spot.entry, allowance + 1),
  }

  leads.push(Lead {
    totals: dry,
    item: Steps { spot: u32(index), sides: all_sides & ~spot.rivers },
  })

  if spot.rivers != 0 and going.river is some(toll) {
    wet = Totals { ..dry, cost: min(dry.cost + toll, allowance + 1) }
    leads.push(Lead { totals: wet, item: Steps { spot: u32(index), sides: spot.rivers } })
  }
}

// The claims above are written in terms of these definitions, which are never compiled.

// A unit's move toward a goal.
pub spec data Quest { move: Move, going: Going, goal: Cell }

pub spec fn Quest.allowance(self) -> Int { @move.unit.allowance }

pub spec fn Guide.covers(self, cell: Cell) -> Bool { @places.bounds.has(cell) }

// The index of a cell's spot, or -1 if it has none.
pub spec fn Guide.index_of(self, cell: Cell) -> Int { max(@places.mark(cell) - first_spot, -1) }

// The guide has just been made.
pub spec fn Guide.knows_cheapest(self) -> Bool {
  opaque

  @has_cheapest() and @index_of(@quest.move.unit.cell) >= 0
}

// All that the search for a route relies on.
pub spec fn Guide.leads_on(self) -> Bool { @has_spots() and @has_all_ways() and @is_consistent() }

// Each spot is in its place, and says what it costs to enter. The goal's has nothing left to pay.
pub spec fn Guide.has_spots(self) -> Bool {
  @index_of(@quest.goal) == 0
    and @index_of(@quest.move.unit.cell) >= 0
    and (every cell: Cell {
      @index_of(cell) < 0 or (@spots.get(@index_of(cell)) is some(spot) and spot.cell == cell)
    })
    and @spots[0].cheapest == 0
    and @spots[0].safest == Totals { exposure: 0, cost: 0 }
    and every spot in @spots {
      @quest.move.board.has(spot.cell)
        and @places.bounds.surrounds(spot.cell)
        and spot.cheapest >= 0
        and spot.threat >= 0
        and spot.safest.exposure >= 0
        and spot.safest.cost >= 0
        and every side: Direction {
          if @quest.move.step_into(spot.cell, side) is some(cost) { spot.entry <= cost }
        }
    }
}

// If the unit can afford to get to a spot by some step, and on to the goal by the cheapest way,
// then that step starts from a spot, whose cheapest way is no dearer than going by it.
pub spec fn Guide.has_all_ways(self) -> Bool {
  opaque

  every spot in @spots {
    every side: Direction {
      if spot.cell != @quest.move.unit.cell
          and @quest.move.step_into(spot.cell, side) is some(cost)
          and @quest.move.reaches(
            spot.cell.neighbor(side),
            @quest.allowance() - spot.cheapest - cost,
          ) {
        @spots.get(@index_of(spot.cell.neighbor(side))) is some(other)
          and other.cheapest <= spot.cheapest + cost
      }
    }
  }
}

// No spot's safest way is worse than a step to another spot, and then that one's.
pub spec fn Guide.is_consistent(self) -> Bool {
  opaque

  every spot in @spots {
    every side: Direction {
      if spot.cell != @quest.move.unit.cell
          and @quest.move.step_into(spot.cell, side) is some(cost)
          and @spots.get(@index_of(spot.cell.neighbor(side))) is some(other) {
        other.safest.is_within(spot.safest.exposure + spot.threat, spot.safest.cost + cost)
      }
    }
  }
}

// What follows from the rules alone.
part of rules

import ../board { going_is_sound, rivers_are_sound }

// A step that the board charges for is allowed, unless an enemy stops it.
pub proof fn step_is_allowed(move: Move, start: Cell, direction: Direction) {
  spec (end, side) = (start.neighbor(direction), direction.opposite())

  require move.board.has(start), move.unit.gait < move.board.goings.size

  claim end.neighbor(side) == start
  claim move.step_into(end, side)
    == if is_enemy(move.units, move.unit.side, end)
        or (start != move.unit.cell and is_zone(move.units, move.unit.side, start)) {
          none
        } else {
          move.board.charge(move.unit.gait, start, direction)
        }

  going_is_sound(move.board, move.unit.gait)
}

pub proof fn steps_keep_off_enemies(move: Move) {
  claim every cell: Cell {
    every side: Direction {
      if move.step_into(cell, side) is not none {
        not is_enemy(move.units, move.unit.side, cell)
          and (cell.neighbor(side) == move.unit.cell
            or not is_zone(move.units, move.unit.side, cell.neighbor(side)))
      }
    }
  }
}

pub proof fn more_points_reach(move: Move, cell: Cell, points: Int, more: Int) {
  require move.reaches(cell, points), points <= more
  claim move.reaches(cell, more)
  decreases points

  unfold move.reaches(cell, points)
  prove every side: Direction {
    if move.step_into(cell, side) is some(cost)
        and move.reaches(cell.neighbor(side), points - cost) {
      move.reaches(cell.neighbor(side), more - cost)
    }
  } by {
    if move.step_into(cell, side) is some(cost) {
      more_points_reach(move, cell.neighbor(side), points - cost, more - cost)
    }
  }
}

// A step costs the price of the cell that it enters, and the toll of any river on that side.
pub proof fn steps_in_planes(move: Move, cell: Cell) {
  require move.unit.gait < move.board.goings.size, cell.is_finite()

  spec (board, going) = (move.board, move.board.goings[move.unit.gait])
  spec price = going.price(board.layout, cell)
  claim every side: Direction {
    move.step_into(cell, side)
      == if price == 0
          or not move.may_leave(cell.neighbor(side))
          or is_enemy(move.units, move.unit.side, cell) {
            none
          } else if not board.river(cell, side) {
            price
          } else if going.river is some(toll) {
            price + toll
          } else {
            none
          }
  } by {
    grid.steps_lead_back(cell, side)
  }

  claim every side: Direction {
    if board.has(cell) and board.has(cell.neighbor(side)) {
      board.river(cell, side) == board.river(cell.neighbor(side), side.opposite())
    }
  } by {
    grid.steps_lead_back(cell, side)
  }

  going_is_sound(board, move.unit.gait)
  rivers_are_sound(board)
}

pub spec fn Move.may_leave(self, cell: Cell) -> Bool {
  @board.has(cell) and (cell == @unit.cell or not is_zone(@units, @unit.side, cell))
}

// No step costs less than the cheapest ground, which limits how far some points can take a unit.
pub proof fn steps_cost_at_least(move: Move, cheapest: Int) {
  require move.unit.gait < move.board.goings.size
  require every ground in move.board.goings[move.unit.gait].grounds { ground.cost >= cheapest }
  claim every cell: Cell {
    every side: Direction {
      if move.step_into(cell, side) is some(cost) { cost >= cheapest }
    }
  }
}

pub proof fn reach_is_limited(move: Move, cheapest: Int, cell: Cell, points: Int) {
  require move.unit.gait < move.board.goings.size, cheapest >= 1, move.reaches(cell, points)
  require every ground in move.board.goings[move.unit.gait].grounds { ground.cost >= cheapest }
  claim steps_between(move.unit.cell, cell) * cheapest <= points
  decreases points

  unfold move.reaches(cell, points)
  steps_cost_at_least(move, cheapest)
  prove every side: Direction {
    if move.step_into(cell, side) is some(cost)
        and move.reaches(cell.neighbor(side), points - cost) {
      steps_between(move.unit.cell, cell) * cheapest <= points
    }
  } by {
    grid.a_step_is_one(move.unit.cell, cell, side)
    if move.step_into(cell, side) is some(cost) {
      reach_is_limited(move, cheapest, cell.neighbor(side), points - cost)
    }
  }
}

pub proof fn stops_are_near_in_waves(move: Move, going: Going, waves: Int, cell: Cell) {
  require move.counts_in(going, waves), move.can_stop(cell)
  claim steps_between(move.unit.cell, cell) * going.least_delay <= waves

  if cell != move.unit.cell {
    reach_is_limited(move, going.least_delay * going.scale, cell, move.unit.allowance)
  }
}

pub proof fn reach_is_near(move: Move, cell: Cell, points: Int) {
  require move.unit.gait < move.board.goings.size, move.reaches(cell, points)

  spec going = move.board.goings[move.unit.gait]
  claim steps_between(move.unit.cell, cell) <= going.steps_for(points) <= points

  spec cheapest = if going.grounds.first() is some(ground) { ground.cost } else { points + 1 }
  reach_is_limited(move, cheapest, cell, points)
}

pub proof fn strikes_are_near(move: Move, cell: Cell) {
  require move.unit.gait < move.board.goings.size, move.can_strike(cell)

  spec (home, steps) =
    (move.unit.cell, move.board.goings[move.unit.gait].steps_for(move.unit.allowance))
  claim steps <= move.unit.allowance
  claim any attack in move.unit.attacks {
    max((cell.column - home.column).abs(), (cell.row - home.row).abs()) <= steps + attack.max_range
  }

  prove every stop: Cell {
    if move.can_stop(stop) { steps_between(home, stop) <= steps }
  } by {
    if stop != home { reach_is_near(move, stop, move.unit.allowance) }
  }
}

// Taking a unit off the list changes no count of its own side's enemies.
pub proof fn the_mover_is_no_striker(move: Move, cell: Cell) {
  spec rest = others(move.units, move.unit.cell)

  require every unit in move.units { unit.cell != move.unit.cell or unit.side == move.unit.side }

  claim strikers(move.board, rest, move.units, move.unit.side, cell) == move.risk(cell)
}

// Running totals that grow by each cell's risk end with the exposure.
pub proof fn risks_add_up(move: Move, cells: [Cell], totals: [Int]) {
  require cells.size >= 1, totals.size == cells.size, totals[0] == 0
  require every i in 1..cells.size { totals[i] == totals[i - 1] + move.risk(cells[i]) }
  claim move.exposure(cells) == totals[cells.size - 1]

  if cells.size > 1 {
    risks_add_up(move, cells[..cells.size - 1], totals[..cells.size - 1])
  }
}

pub proof fn ways_reach(move: Move, cell: Cell, budget: Budget) {
  require move.gets_to(cell, budget)
  claim move.reaches(cell, budget.points)
  decreases budget.points

  unfold move.gets_to(cell, budget)
  prove every side: Direction {
    if move.step_into(cell, side) is some(cost)
        and move.gets_to(cell.neighbor(side), move.before(cell, cost, budget)) {
      move.reaches(cell.neighbor(side), budget.points - cost)
    }
  } by {
    if move.step_into(cell, side) is some(cost) {
      ways_reach(move, cell.neighbor(side), move.before(cell, cost, budget))
    }
  }
}

// No step is free, and no cell has more threats than there are units.
pub proof fn what_is_reached_has_a_way(move: Move, cell: Cell, budget: Budget) {
  require move.reaches(cell, budget.points), budget.exposure >= budget.points * move.units.size
  claim move.gets_to(cell, budget)
  decreases budget.points

  unfold move.reaches(cell, budget.points)
  prove every side: Direction {
    if move.step_into(cell, side) is some(cost)
        and move.reaches(cell.neighbor(side), budget.points - cost) {
      move.gets_to(cell.neighbor(side), move.before(cell, cost, budget))
    }
  } by {
    if move.step_into(cell, side) is some(cost) {
      what_is_reached_has_a_way(move, cell.neighbor(side), move.before(cell, cost, budget))
    }
  }
}

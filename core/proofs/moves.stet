// What follows from the rules alone.
part of rules

// A step that the board charges for is allowed, unless an enemy stops it.
pub proof fn step_is_allowed(move: Move, start: Cell, direction: Direction) {
  spec (end, side) = (start.neighbor(direction), direction.opposite())

  require move.board.has(start), move.unit.gait < move.board.goings.size

  claim end.neighbor(side) == start
  claim move.step_into(end, side)
    == if is_enemy(move.units, move.unit.side, end)
        or (start != move.unit.cell and is_zone(move.units, move.unit.side, start)) {
          none
        } else {
          move.board.charge(move.unit.gait, start, direction)
        }

  grid.steps_lead_back(start, direction)
  board.going_is_sound(move.board, move.unit.gait)
  unfold move.step_into(end, side)
  unfold move.board.charge(move.unit.gait, start, direction)
}

pub proof fn steps_keep_off_enemies(move: Move) {
  claim every cell: Cell {
    every side: Direction {
      if move.step_into(cell, side) is not none {
        not is_enemy(move.units, move.unit.side, cell)
          and (cell.neighbor(side) == move.unit.cell
            or not is_zone(move.units, move.unit.side, cell.neighbor(side)))
      }
    }
  } by {
    unfold move.step_into(cell, side)
  }
}

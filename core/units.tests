import ./board { Gait }

fn meadow() -> Board {
  Board(List.filled(4, List.filled(4, 0)), [], [Gait { costs: [1], river: 0 }])
}

fn unit_at(column: Int, row: Int, side: Size) -> Unit {
  Unit { cell: Cell(column, row), side, allowance: 1 }
}

test "a unit is the enemy of every side but its own" (side: Size, other: Size) {
  occupancy = Occupancy(meadow(), [unit_at(0, 0, side), unit_at(3, 3, other)])
  expect occupancy.has_unit(Cell(0, 0)) and not occupancy.has_unit(Cell(1, 0))
  expect not occupancy.has_enemy(side, Cell(0, 0))
  expect occupancy.has_enemy(other, Cell(0, 0)) == (side != other)
}

test "a zone is the cells beside an enemy" {
  occupancy = Occupancy(meadow(), [unit_at(1, 1, 1)])
  cell = Cell(each(0..4), each(0..4))
  expect occupancy.is_in_zone(0, cell) == (cell.distance(Cell(1, 1)) == 1)
  expect not occupancy.is_in_zone(1, cell)
}

test "a bad placement is refused" {
  expect Occupancy(meadow(), [unit_at(0, 0, 0), unit_at(4, 0, 0)]) fails :off_board(1)
  expect Occupancy(meadow(), [unit_at(0, Int.min_value(), 0)]) fails :off_board(0)
  expect Occupancy(meadow(), [unit_at(2, 2, 0), unit_at(2, 2, each(0, 1))]) fails :cell_taken(1)
  expect Occupancy(meadow(), [Unit { ..unit_at(0, 0, 0), gait: 1 }]) fails :unknown_gait(0)
}

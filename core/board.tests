// The kinds of terrain are grass, forest and water.
const on_foot = Gait { costs: [1, 2, none], river: 3 }
const on_wheels = Gait { costs: [1, 5, none], river: none }

test "a step costs what the cell that it enters costs that gait" {
  board = Board([[0, 1, 2]], [], [on_foot, on_wheels])
  expect board.step_cost(0, Cell(0, 0), :east) == 2 and board.step_cost(1, Cell(0, 0), :east) == 5
  expect board.step_cost(0, Cell(1, 0), :west) == 1
  expect board.step_cost(0, Cell(1, 0), :east) is none
}

test "a river is crossed from either bank, and only along its own edge" {
  river = River { cell: Cell(0, 0), side: :south_east }
  board = Board([[0, 0], [1, 0]], [river, river], [on_foot, on_wheels])
  expect board.step_cost(0, Cell(0, 0), :south_east) == 5
  expect board.step_cost(0, Cell(0, 1), :north_west) == 4
  expect board.step_cost(0, Cell(0, 1), :north_east) == 1
  expect board.step_cost(1, Cell(0, 0), :south_east) is none
  expect board.step_cost(1, Cell(0, 1), :north_west) is none
}

test "a river can run between two strips, or along the board's rim" {
  rivers = [River { cell: Cell(31, 0), side: :east }, River { cell: Cell(0, 0), side: :west }]
  board = Board([List.filled(40, 0)], rivers, [on_foot])
  expect board.step_cost(0, Cell(32, 0), :west) == 4 and board.step_cost(0, Cell(32, 0), :east) == 1
  expect board.has_river(Cell(0, 0), :west)
}

test "no step starts or ends off the board" (cell: Cell, direction: Direction) {
  board = Board([[0]], [], [on_foot])
  expect board.step_cost(0, cell, direction) is none
}

test "a bad board is refused" {
  expect Board([[0, 0], [0, 0], [0]], [], [on_foot]) fails :uneven_row(2)
  expect Board([[0, 3]], [], [on_foot]) fails :unknown_terrain(Cell { column: 1, row: 0 })
  expect Board(
    [[0]],
    [River { cell: Cell(0, 1), side: :north_west }],
    [on_foot],
  ) fails :river_off_board(Cell { column: 0, row: 1 })
}

test "a board may have no cells" { expect not Board([], [], [on_foot]).has(Cell(0, 0)) }

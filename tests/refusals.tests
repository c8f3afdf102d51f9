import hexthreat { Board, Cell, Gait, Placement, River, Unit }

fn refusal(terrain: [List<Size>], rivers: [River], units: [Unit]) -> Text {
  board = Board(terrain, rivers, [Gait { costs: [1], river: 0 }]) catch error { return "{error}" }
  _ = Placement(board, units) catch error { return "{error}" }
  "accepted"
}

test "a refusal says what's at fault" {
  unit = Unit { cell: Cell(0, 0), side: 0, allowance: 1 }
  river = River { cell: Cell(1, 0), side: :west }
  expect refusal([[0]], [], [unit]) == "accepted"
  expect refusal([[0], []], [], []) == "row 1 isn't as long as row 0"
  expect refusal([[0, 1]], [], []) == "a gait doesn't list the terrain at (1, 0)"
  expect refusal([[0]], [river], []) == "the river at (1, 0) is off the board"
  expect refusal([], [], [unit]) == "unit 0 is off the board"
  expect refusal([[0]], [], [unit, unit]) == "unit 1 is on the same cell as an earlier unit"
  expect refusal([[0]], [], [Unit { ..unit, gait: 1 }])
    == "unit 0 has a gait that the board doesn't have"
}

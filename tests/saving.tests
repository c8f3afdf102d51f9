import bytes { Bytes }
import hexthreat { Attack, Board, Cell, Gait, Placement, River, Route, Unit }
import json { Json }

data Game { units: List<Unit>, rivers: List<River>, gaits: List<Gait>, cursor: Cell, plan: Route? }
Game is Json, Bytes

fn game() -> Game {
  gun = Attack { min_range: 2, max_range: 3, is_direct: true, is_standing: true }
  units: List<Unit> = [Unit { cell: Cell(1, 2), side: 0, allowance: 1 << 56, attacks: [gun] }]
  rivers: List<River> = [River { cell: Cell(0, 1), side: :east }]
  gaits: List<Gait> = [Gait { costs: [1, 2, none], river: none }]
  board = Board([[0, 1, 0], [0, 2, 0], [0, 0, 0]], rivers, gaits)
  plan = Placement(board, units).safest_route(0, Cell(1, 0)) else panic("it has points to spare")
  Game { units, rivers, gaits, cursor: Cell(-1, 5), plan }
}

test "a saved game loads back equal" {
  expect json.decode<Game>(json.encode(game())) == game()
  expect bytes.try_decode<Game>(bytes.encode(game())) == game()
}

test "a cell is an object in JSON, and prints as a pair" {
  expect json.encode(Cell(-1, 5)) == `{"column":-1,"row":5}`
  expect "{Cell(-1, 5)}" == "(-1, 5)"
}

test "JSON that's edited to hold an impossible value fails to load" {
  (saved, edited) = each(
    (`"max_range":3`, `"max_range":1`),
    (`"costs":[1,`, `"costs":[0,`),
    (`"side":0`, `"side":-1`),
    (`"side":"east"`, `"side":"north"`),
    ("72057594037927936", "72057594037927937"),
  )
  expect json.decode<Game>(json.encode(game()).replace(saved, edited)) fails json.Error { .. }
}

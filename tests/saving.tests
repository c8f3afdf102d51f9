import bytes { Bytes }
import hexthreat { Attack, Board, Cell, Gait, Placement, River, Route, Unit }
import json { Json }
import ./scenes { open_board }

data Game { units: List<Unit>, rivers: List<River>, gaits: List<Gait>, cursor: Cell, plan: Route? }
Game is Json, Bytes

fn game() -> Game {
  gun = Attack { min_range: 2, max_range: 3, is_direct: true, is_standing: true }
  units: List<Unit> = [Unit { cell: Cell(1, 2), side: 0, allowance: 1 << 56, attacks: [gun] }]
  rivers: List<River> = [River { cell: Cell(0, 1), side: :east }]
  gaits: List<Gait> = [Gait { costs: [1, 2, none], river: none }]
  board = Board([[0, 1, 0], [0, 2, 0], [0, 0, 0]], rivers, gaits)
  plan = Placement(board, units).safest_route(0, Cell(1, 0)) else panic("it has points to spare")
  Game { units, rivers, gaits, cursor: Cell(-1, 5), plan }
}

test "a saved game loads back equal" {
  expect json.decode<Game>(json.encode(game())) == game()
  expect bytes.try_decode<Game>(bytes.encode(game())) == game()
}

test "a cell is an object in JSON, and prints as a pair" {
  expect json.encode(Cell(-1, 5)) == `{"column":-1,"row":5}`
  expect "{Cell(-1, 5)}" == "(-1, 5)"
}

test "in JSON a side is a word, a closed cost is null, and a river toll of none is left out" {
  expect json.encode(River { cell: Cell(0, 1), side: :south_east })
    == `{"cell":{"column":0,"row":1},"side":"south_east"}`
  expect json.encode(Gait { costs: [1, 2, none], river: none }) == `{"costs":[1,2,null]}`
}

test "a game's bytes fail to load if they're cut short anywhere" {
  saved = bytes.encode(game())
  for size in 0..saved.size { expect bytes.try_decode<Game>(saved[..size]) is none }
}

test "a unit loads with its defaults, and only a placement refuses it for being off the board" {
  unit = json.decode<Unit>(`{"cell":{"column":9,"row":2},"side":1,"allowance":3,"attacks":[{}]}`)
  attack = Attack { min_range: 1, max_range: 1, is_direct: false, is_standing: false }
  expect unit == Unit { cell: Cell(9, 2), side: 1, allowance: 3, gait: 0, attacks: [attack] }
  board = open_board(3, 3).board()
  expect Placement(board, [unit]) fails error and "{error}" == "unit 0 is off the board"
}

test "JSON that's edited to hold an impossible value fails to load" {
  (saved, edited) = each(
    (`"max_range":3`, `"max_range":1`),
    (`"costs":[1,`, `"costs":[0,`),
    (`"side":0`, `"side":-1`),
    (`"side":"east"`, `"side":"north"`),
    ("72057594037927936", "72057594037927937"),
  )
  expect json.decode<Game>(json.encode(game()).replace(saved, edited)) fails json.Error { .. }
}

fn expect_round_trips<T: Json + Bytes<bytes.Anywhere> + Equal>(value: T) {
  expect json.try_decode<T>(json.encode(value)) == value
  expect bytes.try_decode<T>(bytes.encode(value)) == value
}

test "any game loads back equal, and so does each part by itself" (any_game: Game) {
  expect_round_trips(any_game)
  expect_round_trips(any_game.units)
  expect_round_trips(any_game.rivers)
  expect_round_trips(any_game.gaits)
  expect_round_trips(any_game.cursor)
  for unit in any_game.units { expect_round_trips(unit.attacks) }
  if any_game.plan is some(route) { expect_round_trips(route) }
}

// These are written like an Attack and a Gait, but can hold any numbers.
data LooseAttack is Json, Bytes { min_range: Int, max_range: Int }
data LooseGait is Json, Bytes { costs: List<Int?>, river: Int? }

test "an attack loads just if it could have been made" {
  (min_range, max_range) = (each(-1, 0, 1, 2), each(0, 1, 2, 1 << 56, (1 << 56) + 1))
  (loose, is_valid) = (LooseAttack { min_range, max_range }, 0 <= min_range <= max_range <= 1 << 56)
  expect (json.try_decode<Attack>(json.encode(loose)) is not none) == is_valid
  expect (bytes.try_decode<Attack>(bytes.encode(loose)) is not none) == is_valid
}

test "a gait loads just if it could have been made" {
  (cost, river) = (each(-1, 0, 1, 1 << 56, (1 << 56) + 1), each(-1, 0))
  (loose, is_valid) =
    (LooseGait { costs: [cost, none], river }, 1 <= cost <= 1 << 56 and river >= 0)
  expect (json.try_decode<Gait>(json.encode(loose)) is not none) == is_valid
  expect (bytes.try_decode<Gait>(bytes.encode(loose)) is not none) == is_valid
}

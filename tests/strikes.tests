import hexthreat { Attack, Placement }
import ./plain { Rules }
import ./scenes { Scene, drawn, generated }

fn strikes(rows: [Str], allowance: Size, attacks: [Attack]) -> List<Text> {
  var scene = drawn(rows, allowance)
  scene.units[0].attacks = attacks
  board = scene.board()
  scene.picture_of(Placement(board, scene.units).strike_area(0))
}

fn range(min_range: Size, max_range: Size) -> Attack { Attack { min_range, max_range } }

test "a unit that stays put strikes a ring, over any terrain" {
  rows = [". . . . .", " . # # . .", ". # @ E .", " . # # . .", ". . . . ."]
  expect strikes(rows, 0, [range(2, 2)]) == ["-ooo-", "o--o-", "o---o", "o--o-", "-ooo-"]
}

test "what's too near one stop may be in range of another" {
  expect strikes(["...#@.#..."], 1, [range(3, 3)]) == ["-oo----oo-"]
  expect strikes(["#@..#.."], 2, [range(2, 2)]) == ["oo-ooo-"]
}

test "a unit doesn't strike from a friend's cell" {
  expect strikes(["@F..."], 1, [range(2, 2)]) == ["--o--"]
}

test "attacks may leave gaps between them" {
  expect strikes(["@......"], 0, [range(4, 5), range(1, 1)]) == ["-o--oo-"]
  expect strikes(["@.."], 0, [range(0, 0)]) == ["o--"]
  expect strikes(["@.."], 2, []) == ["---"]
}

test "the longest range takes no longer than crossing the board" {
  expect strikes(["@", ".", ".", "."], 0, [range(2, 1 << 56)]) == ["-", "-", "o", "o"]
}

test "strike areas agree with the plain version" (seed: u64) {
  scene = generated(seed)
  board = scene.board()
  placement = Placement(board, scene.units)
  rules = Rules(scene)
  for index, unit in scene.units {
    expect placement.strike_area(index).cells() == rules.strikes(unit)
  }
}

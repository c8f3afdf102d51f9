import hexthreat { Attack, Cell, Cost, Placement, Unit }
import ./plain { Rules }
import ./scenes { Scene, drawn, generated }

fn strikes(rows: [Str], allowance: Size, attacks: [Attack]) -> List<Text> {
  var scene = drawn(rows, allowance)
  scene.units[0].attacks = attacks
  board = scene.board()
  scene.picture_of(Placement(board, scene.units).strike_area(0))
}

fn range(min_range: Size, max_range: Size) -> Attack { Attack { min_range, max_range } }

test "a unit that stays put strikes a ring, over any terrain" {
  rows = [". . . . .", " . # # . .", ". # @ E .", " . # # . .", ". . . . ."]
  expect strikes(rows, 0, [range(2, 2)]) == ["-ooo-", "o--o-", "o---o", "o--o-", "-ooo-"]
}

test "what's too near one stop may be in range of another" {
  expect strikes(["...#@.#..."], 1, [range(3, 3)]) == ["-oo----oo-"]
  expect strikes(["#@..#.."], 2, [range(2, 2)]) == ["oo-ooo-"]
}

test "a unit doesn't strike from a friend's cell" {
  expect strikes(["@F..."], 1, [range(2, 2)]) == ["--o--"]
}

test "attacks may leave gaps between them" {
  expect strikes(["@......"], 0, [range(4, 5), range(1, 1)]) == ["-o--oo-"]
  expect strikes(["@.."], 0, [range(0, 0)]) == ["o--"]
  expect strikes(["@.."], 2, []) == ["---"]
}

test "the longest range takes no longer than crossing the board" {
  expect strikes(["@", ".", ".", "."], 0, [range(2, 1 << 56)]) == ["-", "-", "o", "o"]
}

test "strike areas agree with the plain version" (seed: u64) {
  scene = generated(seed)
  board = scene.board()
  placement = Placement(board, scene.units)
  rules = Rules(scene)
  for index, unit in scene.units {
    expect placement.strike_area(index).cells() == rules.strikes(unit)
  }
}

// With a little added to each cost, they have no common factor, so units with such large allowances
// get the sparse search, wherever they stand. No route is long enough for that to add up to 999.
test "the answers are the same when every cost and allowance is a thousand times as large" (
  seed: u64,
) {
  scene = generated(seed)
  added = each(0, 1)
  var scaled = copy scene
  for edit gait in scaled.gaits {
    gait.costs = gait.costs.map(cost => cost.map(points => Cost(points * 1000 + added)))
    gait.river = gait.river.map(points => Size(points * 1000 + 2 * added))
  }

  for edit unit in scaled.units { unit.allowance = unit.allowance * 1000 + 999 }

  (board, scaled_board) = (scene.board(), scaled.board())
  placement = Placement(board, scene.units)
  scaled_placement = Placement(scaled_board, scaled.units)
  for index in 0..scene.units.size {
    expect scaled_placement.movement_area(index) == placement.movement_area(index)
    expect scaled_placement.strike_area(index) == placement.strike_area(index)
  }
}

// A wrong frame would only show when a unit gets to its rim, which takes open ground.
test "a unit in the open strikes a hexagon, at each size where the search changes" {
  (allowance, reach) =
    each((6, 1), (7, 1), (2, 5), (14, 1), (15, 1), (0, 15), (0, 16), (15, 0), (16, 0))
  center = Cell(each(16, 17, 31, 32, 46), each(20, 21))
  var scene = drawn(["@"], allowance)
  scene.terrain = List.filled(42, List.filled(66, 1))
  scene.units[0] = Unit { ..scene.units[0], cell: center, attacks: [range(0, reach)] }
  board = scene.board()
  expect Placement(board, scene.units).strike_area(0).cells()
    == scene.cells().filter(cell => cell.distance(center) <= allowance + reach)
}

// The road makes every unit look fast, and only those that are near it get far.
test "a road may or may not take a unit out of its frame" {
  var scene = drawn(["@"], each(17, 18, 19, 20))
  scene.terrain = List.filled(44, List.filled(66, 3))
  for column in 0..66 { scene.terrain[20][column] = 1 }
  for row in 0..44 { scene.terrain[row][60] = 1 }
  cell = each(Cell(30, 22), Cell(31, 23), Cell(58, 30), Cell(30, 35))
  scene.units[0] = Unit { ..scene.units[0], cell, attacks: [range(1, each(1, 2))] }
  board = scene.board()
  placement = Placement(board, scene.units)
  rules = Rules(scene)
  struck = rules.strikes(scene.units[0])
  expect placement.movement_area(0).cells() == rules.stops(scene.units[0])
  expect placement.strike_area(0).cells() == struck
  expect placement.threats_to(1).at_least(1).cells() == struck
}

test "a long range reaches the far corner of a board that fits one frame" {
  var scene = drawn(["@"], 0)
  scene.terrain = List.filled(each(16, 32), List.filled(32, 1))
  scene.units[0].attacks = [range(1, 1000)]
  board = scene.board()
  expect Placement(board, scene.units).strike_area(0).cells() == scene.cells()[1..]
}

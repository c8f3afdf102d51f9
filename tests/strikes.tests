import hexthreat { Attack, Cell, Cost, Placement, River, Unit }
import /core/scout { Method }
import /core/units { Occupancy }
import ./fixtures { friend, ordinary }
import ./plain { Rules }
import ./questions { strike_area, strikes }
import ./scenes { Scene, armed, campaign, generated, open_board }

test "a unit that stays put strikes a ring, over any terrain" {
  rows = [". . . . .", " . # # . .", ". # @ E .", " . # # . .", ". . . . ."]
  expect strikes(armed(rows, 0, [ordinary(2, 2)])) == ["-ooo-", "o--o-", "o---o", "o--o-", "-ooo-"]
}

test "what's too near one stop may be in range of another" {
  expect strikes(armed(["...#@.#..."], 1, [ordinary(3, 3)])) == ["-oo----oo-"]
  expect strikes(armed(["#@..#.."], 2, [ordinary(2, 2)])) == ["oo-ooo-"]
}

test "a unit doesn't strike from a friend's cell" {
  expect strikes(armed(["@F..."], 1, [ordinary(2, 2)])) == ["--o--"]
}

test "attacks may leave gaps between them" {
  expect strikes(armed(["@......"], 0, [ordinary(4, 5), ordinary(1, 1)])) == ["-o--oo-"]
  expect strikes(armed(["@.."], 0, [ordinary(0, 0)])) == ["o--"]
  expect strikes(armed(["@.."], 2, [])) == ["---"]
}

test "the longest range takes no longer than crossing the board" {
  expect strikes(armed(["@", ".", ".", "."], 0, [ordinary(2, 1 << 56)])) == ["-", "-", "o", "o"]
}

test "strike areas agree with the plain version" (seed: u64) {
  scene = generated(seed)
  board = scene.board()
  placement = Placement(board, scene.units)
  rules = Rules(scene)
  for index, unit in scene.units {
    expect placement.strike_area(index).cells() == rules.strikes(unit)
  }
}

test "areas are the same when every cost and allowance is a thousand times as large" (seed: u64) {
  expect_same_when_scaled(generated(seed), each(0, 1))
}

test "the sparse search agrees with frames and fields across a large board" (seed: u64) {
  // A cell that's a point dearer than the road makes sure that no gait pays the same for every
  // step.
  var scene = campaign(seed)
  scene.rivers.push(River { cell: Cell(0, 0), side: :east })
  scene.terrain[0][0] = scene.gaits[0].costs.size
  for edit gait in scene.gaits { gait.costs.push(gait.costs[0].map(cost => Cost(cost + 1))) }
  expect_same_when_scaled(scene, 1)
  expect methods(scene.scaled(1)).all(method => method is :sparse)
}

// Returns the search that finds each unit's movement area.
fn methods(scene: Scene) -> List<Method> {
  board = scene.board()
  occupancy = Occupancy(board, scene.units)
  scene.units.map(unit => scout.method(board, occupancy, unit, :stops))
}

fn expect_same_when_scaled(scene: Scene, added: Int) {
  scaled = scene.scaled(added)
  (board, scaled_board) = (scene.board(), scaled.board())
  placement = Placement(board, scene.units)
  scaled_placement = Placement(scaled_board, scaled.units)
  for index in 0..scene.units.size {
    expect scaled_placement.movement_area(index) == placement.movement_area(index)
    expect scaled_placement.strike_area(index) == placement.strike_area(index)
  }
}

// A wrong frame would only show when a unit gets to its rim, which takes open ground.
test "a unit in the open strikes a hexagon, at each size where the search changes" {
  (allowance, range) =
    each((6, 1), (7, 1), (2, 5), (14, 1), (15, 1), (0, 15), (0, 16), (15, 0), (16, 0))
  center = Cell(each(16, 17, 31, 32, 46), each(20, 21))
  scene = open_board(66, 42, [friend(center, allowance, [ordinary(0, range)])])
  expect strike_area(scene).cells()
    == scene.cells().filter(cell => cell.distance(center) <= allowance + range)
}

test "a unit in the open strikes a hexagon, at each size where it outgrows a field" {
  (allowance, range) = each((27, 0), (28, 0), (30, 1), (31, 1), (32, 0), (3, 28), (3, 29))
  center = Cell(each(31, 32, 40), each(34, 35))
  scene = open_board(76, 70, [friend(center, allowance, [ordinary(0, range)])])
  expect strike_area(scene).cells()
    == scene.cells().filter(cell => cell.distance(center) <= allowance + range)
}

test "a range that's too long for a field's searches reaches the far corner of one" {
  longest = each(62, 63, 64, 1000)
  scene = open_board(64, 64, [friend(Cell(0, 0), 0, [ordinary(1, longest)])])
  expect strike_area(scene).cells()
    == scene.cells()[1..].filter(cell => cell.distance(Cell(0, 0)) <= longest)
}

// The road makes every unit look fast, and only those that are near it get far.
test "a road may or may not take a unit out of its frame" {
  cell = each(Cell(30, 22), Cell(31, 23), Cell(58, 30), Cell(30, 35))
  unit = friend(cell, each(17, 18, 19, 20), [ordinary(1, each(1, 2))])
  var scene = open_board(66, 44, [unit], cost: 3)
  for column in 0..66 { scene.terrain[20][column] = 1 }
  for row in 0..44 { scene.terrain[row][60] = 1 }
  board = scene.board()
  placement = Placement(board, scene.units)
  rules = Rules(scene)
  struck = rules.strikes(unit)
  expect placement.movement_area(0).cells() == rules.stops(unit)
  expect placement.strike_area(0).cells() == struck
  expect placement.threats_to(1).at_least(1).cells() == struck
}

test "a unit on a road gets to the very last column of its frame, and past it" {
  unit = friend(Cell(33, 0), each(13..=17), [ordinary(0, each(0, 1, 2))])
  var scene = open_board(66, 3, [unit], cost: 3)
  scene.terrain[0] = List.filled(66, 1)
  expect strike_area(scene).cells() == Rules(scene).strikes(unit)
}

test "a long range reaches the far corner of a board that fits one frame" {
  scene = open_board(32, each(16, 32), [friend(Cell(0, 0), 0, [ordinary(1, 1000)])])
  expect strike_area(scene).cells() == scene.cells()[1..]
}

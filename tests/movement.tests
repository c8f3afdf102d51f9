import hexthreat { Cell, Gait, Placement, River }
import ./plain { Rules }
import ./questions { route, stops, threats }
import ./scenes { Scene, campaign, drawn, extreme, generated, walled }

test "a unit spends its whole allowance, and no more" {
  expect stops(drawn(["....@22."], 3)) == ["-ooooo--"]
  expect stops(drawn(["....@22."], 4)) == ["ooooooo-"]
  expect stops(drawn([".@."], 0)) == ["-o-"]
}

test "a unit goes around terrain that's dear or closed" {
  expect stops(drawn(["@ 9 . #", " . . # ."], 4)) == ["o-o-", "oo--"]
}

test "a unit passes through friends, and doesn't stop on them" {
  expect stops(drawn(["@FF.F."], 4)) == ["o--o--"]
}

test "a unit stops when it enters a zone" {
  expect stops(drawn(["@ . . . .", " # # E # #"], 9)) == ["ooo--", "-----"]
}

test "a unit can leave the zone that it starts in, but not through an enemy" {
  expect stops(drawn(["..@E.."], 9)) == ["ooo---"]
  expect stops(drawn([". @ . .", " # E # #"], 9)) == ["ooo-", "----"]
}

test "a friend in a zone closes the way" {
  expect stops(drawn(["@ . F . .", " # # T # #"], 9)) == ["oo---", "-----"]
}

test "an enemy with no attacks threatens nothing, but still has a zone" {
  var scene = walled(["@ . . . .", " # # E # #"], 9)
  scene.units[1].attacks = []
  expect threats(scene) == ["00000", "00000"]
  expect stops(scene) == ["ooo--", "-----"] and route(scene, Cell(3, 0)) is none
}

test "a river costs extra, or can't be crossed" {
  var scene = drawn(["@...."], 5)
  scene.rivers = [River { cell: Cell(2, 0), side: :west }]
  expect stops(scene) == ["oooo-"]
  scene.gaits[0].river = none
  expect stops(scene) == ["oo---"]
}

test "a zone reaches across a river" {
  var scene = drawn(["@ . .", " # E #"], 9)
  scene.rivers = [River { cell: Cell(1, 0), side: :south_east }]
  expect stops(scene) == ["oo-", "---"]
}

test "a unit can leave terrain that it couldn't enter" {
  var scene = drawn(["@.#"], 2)
  scene.terrain[0][0] = 0
  expect stops(scene) == ["oo-"]
  scene.gaits[0].costs[1] = none
  expect stops(scene) == ["o--"]
}

test "the dearest of many kinds of terrain is paid for exactly, however far a unit gets" {
  beyond = each(2, 5, 25)
  expect stops(drawn(["@9{".".repeat(40)}345"], 9 + beyond))
    == ["o".repeat(2 + beyond) + "-".repeat(43 - beyond)]
}

test "the largest costs and allowances take no longer than small ones" {
  var scene = drawn(["..@..."], 1 << 56)
  scene.gaits = [Gait { costs: [1, 1 << 55], river: 1 << 56 }]
  scene.rivers = [River { cell: Cell(0, 0), side: :east }]
  expect stops(scene) == ["-oooo-"]
}

test "movement areas agree with the plain version" (seed: u64) {
  expect_plain_stops(generated(seed))
}

test "movement areas agree with the plain version across a large board" (seed: u64) {
  expect_plain_stops(campaign(seed))
}

test "movement areas agree with the plain version when the numbers are extreme" (seed: u64) {
  expect_plain_stops(extreme(seed))
}

fn expect_plain_stops(scene: Scene) {
  board = scene.board()
  placement = Placement(board, scene.units)
  rules = Rules(scene)
  for index, unit in scene.units {
    expect placement.movement_area(index).cells() == rules.stops(unit)
  }
}

import hexthreat { Attack, Cell, Placement, Unit }
import /core/scout
import /core/units { Occupancy }
import ./plain { Rules }
import ./questions { threats }
import ./scenes { Scene, campaign, drawn, extreme, generated }

test "every other side's units are counted, and friends aren't" {
  expect threats(drawn(["F....E...T..."], 1)) == ["0001111211110"]
  expect threats(drawn(["@.F"], 1)) == ["000"]
  expect threats(drawn(["..."], 1)) == ["000"]
}

test "an enemy counts once, however many ways it can attack" {
  var scene = drawn([". . .", " . E .", ". . ."], 5)
  scene.units[0].attacks = [Attack {}, Attack {}, Attack { min_range: 0, max_range: 3 }]
  expect threats(scene) == ["111", "111", "111"]
}

test "a unit shields the cells behind it" { expect threats(drawn(["E..@..."], 9)) == ["1111000"] }

test "enemies of different sides get in each other's way" {
  expect threats(drawn(["E.E...."], 4)) == ["2222221"]
  expect threats(drawn(["E.T...."], 4)) == ["2221111"]
}

test "a count doesn't overflow, whatever the number of enemies" {
  enemies = each(1, 2, 15, 16, 255, 256)
  var scene = drawn(List.filled(16, "................"), 0)

  // An allowance as large as the second gets the sparse search.
  archer = drawn(["E"], each(0, 1000)).units[0]
  for cell in scene.cells()[..enemies] {
    scene.units.push(Unit { ..archer, cell, attacks: [Attack { min_range: 0, max_range: 12 }] })
  }

  board = scene.board()
  map = Placement(board, scene.units).threats_to(0)
  method = scout.method(board, Occupancy(board, scene.units), scene.units[0], :strikes)
  expect (method is :sparse) == (archer.allowance > 0)
  expect map.at(Cell(8, 7)) == enemies
  expect map.at_least(enemies).has(Cell(8, 7)) and map.at_least(enemies + 1).count() == 0
}

test "nothing off the board is threatened" (cell: Cell) {
  scene = drawn(["E."], 1)
  board = scene.board()
  expect Placement(board, scene.units).threats_to(0).at(cell) == Int(board.has(cell))
}

// Only unit 0 is armed, so a threat map and a strike area are two ways to the same cells.
test "areas with the same cells are equal, whichever call made them" (seed: u64) {
  var scene = generated(seed)
  for edit unit in scene.units[1..] { unit.attacks = [] }
  board = scene.board()
  placement = Placement(board, scene.units)
  map = placement.threats_to(scene.units[0].side + 1)
  expect map.at_least(1) == placement.strike_area(0)

  var areas = List.filled_by(4, least => map.at_least(least))
  areas.extend([placement.movement_area(0), placement.strike_area(0)])
  for a in areas {
    for b in areas { expect (a == b) == (a.cells() == b.cells()) }
  }
}

test "threat counts agree with the plain version" (seed: u64) {
  expect_plain_threats(generated(seed), Size(seed % 4))
}

test "threat counts agree with the plain version across a large board" (seed: u64) {
  set_time_limit(120s)
  expect_plain_threats(campaign(seed), Size(seed % 4))
}

test "threat counts agree with the plain version when the numbers are extreme" (seed: u64) {
  set_time_limit(120s)
  scene = extreme(seed)
  expect_plain_threats(scene, scene.units[0].side)
}

fn expect_plain_threats(scene: Scene, side: Size) {
  board = scene.board()
  map = Placement(board, scene.units).threats_to(side)
  expected = Rules(scene).threats_to(side)
  cells = scene.cells()
  expect cells.map(cell => map.at(cell)) == cells.map(cell => expected.get(cell) else 0)
  for least in 0..=scene.units.size + 1 {
    expect map.at_least(least).cells() == cells.filter(cell => (expected.get(cell) else 0) >= least)
  }
}

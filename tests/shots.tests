import hexthreat { Attack, Cell, Placement, Unit }
import ./plain { Rules }
import ./scenes { Scene, campaign, extreme, generated, walled }

fn direct(min_range: Size, max_range: Size) -> Attack {
  Attack { min_range, max_range, is_direct: true }
}

fn standing(min_range: Size, max_range: Size) -> Attack {
  Attack { min_range, max_range, is_standing: true }
}

fn armed(rows: [Str], allowance: Size, attacks: [Attack]) -> Scene {
  var scene = walled(rows, allowance)
  scene.units[0].attacks = attacks
  scene
}

fn strikes(scene: Scene) -> List<Text> {
  board = scene.board()
  scene.picture_of(Placement(board, scene.units).strike_area(0))
}

test "a direct attack strikes a wall, and nothing behind it" {
  expect strikes(armed(["@.#..."], 0, [direct(1, 5)])) == ["-oo---"]
  expect strikes(armed(["@.#..."], 0, [Attack { max_range: 5 }])) == ["-ooooo"]
}

test "a unit shoots across the cell that it has left, but not across a friend" {
  expect strikes(armed([".@...."], 1, [direct(3, 3)])) == ["---ooo"]
  expect strikes(armed([".@F..."], 1, [direct(3, 3)])) == ["------"]
}

test "the terrain that a unit has left still blocks" {
  var scene = armed([".@...."], 1, [direct(3, 3)])
  scene.terrain[0][1] = 0
  expect strikes(scene) == ["----oo"]
}

test "a unit that has left its cell doesn't close the edge beside it" {
  scene = armed(["# . #", " # @ #", "# # #"], 1, [direct(2, 2)])
  board = scene.board()
  expect Placement(board, scene.units).strike_area(0).has(Cell(1, 2))
}

test "a standing attack is only made from the unit's own cell" {
  expect strikes(armed(["@........"], 2, [Attack {}, standing(5, 6)])) == ["oooo-oo--"]
}

test "only a direct standing attack is blocked" {
  expect strikes(armed([".@.#.."], 1, [standing(0, 3)])) == ["ooooo-"]
  gun = Attack { ..standing(0, 3), is_direct: true }
  expect strikes(armed([".@.#.."], 1, [gun])) == ["oooo--"]
}

test "a unit screens the cells behind it, until it sets off" {
  var scene = walled(["E..@..."], 2)
  scene.units[1] = Unit { ..scene.units[1], allowance: 0, attacks: [direct(1, 6)] }
  board = scene.board()
  placement = Placement(board, scene.units)
  threats = placement.threats_to(0)
  expect scene.cells().map(cell => threats.at(cell)) == [0, 1, 1, 1, 0, 0, 0]
  expect placement.safest_route(0, Cell(5, 0)).map(route => (route.cost, route.exposure)) == (2, 2)
}

test "an enemy counts once, whatever sorts of attack it has" {
  attacks = [Attack { min_range: 0, max_range: 2 }, direct(0, 3), direct(1, 2), standing(0, 3)]
  scene = armed(["@....."], 1, attacks)
  board = scene.board()
  threats = Placement(board, scene.units).threats_to(1)
  expect scene.cells().map(cell => threats.at(cell)) == [1, 1, 1, 1, 1, 0]
}

test "the longest direct range crosses several strips, and stops at the board's edge" {
  var scene = armed(["@"], each(0, 3), [direct(0, 1 << 56)])
  (width, height) = each((130, 3), (1, 130), (70, 70))
  scene.terrain = List.filled(height, List.filled(width, 1))
  scene.units[0].cell = each(Cell(0, 0), Cell(width - 1, height - 1))
  board = scene.board()
  expect Placement(board, scene.units).strike_area(0).cells() == scene.cells()
}

test "strikes and threats of every sort agree with the plain version" (seed: u64) {
  set_time_limit(120s)
  expect_plain_strikes(generated(seed).with_fire(seed))
}

test "they agree across a large board" (seed: u64) {
  set_time_limit(120s)
  expect_plain_strikes(campaign(seed).with_fire(seed))
}

test "they agree when the numbers are extreme" (seed: u64) {
  set_time_limit(120s)
  expect_plain_strikes(extreme(seed).with_fire(seed))
}

fn expect_plain_strikes(scene: Scene) {
  (board, rules, side) = (scene.board(), Rules(scene), scene.units[0].side)
  placement = Placement(board, scene.units)
  var counts = Map<Cell, Int>()
  for index, unit in scene.units {
    struck = rules.strikes(unit)
    expect placement.strike_area(index).cells() == struck
    if unit.side == side { continue }
    for cell in struck { counts.increment(cell) }
  }

  (threats, cells) = (placement.threats_to(side), scene.cells())
  expect cells.map(cell => threats.at(cell)) == cells.map(cell => counts.get(cell) else 0)
}

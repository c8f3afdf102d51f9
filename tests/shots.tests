import hexthreat { Attack, Cell, Placement, Unit }
import random
import ./fixtures { direct, enemy, friend, ordinary, standing, unlimited }
import ./plain { Rules }
import ./questions { positions, strike_area, strikes, threats, totals }
import ./scenes {
  Scene, armed, campaign, extreme, generated, highlands, long_shots, open_board, walled,
}

test "a direct attack strikes a wall, and nothing behind it" {
  expect strikes(armed(["@.#..."], 0, [direct(1, 5)])) == ["-oo---"]
  expect strikes(armed(["@.#..."], 0, [Attack { max_range: 5 }])) == ["-ooooo"]
}

test "a unit shoots across the cell that it has left, but not across a friend" {
  expect strikes(armed([".@...."], 1, [direct(3, 3)])) == ["---ooo"]
  expect strikes(armed([".@F..."], 1, [direct(3, 3)])) == ["------"]
}

test "the terrain that a unit has left still blocks" {
  var scene = armed([".@...."], 1, [direct(3, 3)])
  scene.terrain[0][1] = 0
  expect strikes(scene) == ["----oo"]
}

test "a unit that has left its cell doesn't close the edge beside it" {
  scene = armed(["# . #", " # @ #", "# # #"], 1, [direct(2, 2)])
  expect strike_area(scene).has(Cell(1, 2))
}

test "a standing attack is only made from the unit's own cell" {
  expect strikes(armed(["@........"], 2, [Attack {}, standing(5, 6)])) == ["oooo-oo--"]
}

test "only a direct standing attack is blocked" {
  expect strikes(armed([".@.#.."], 1, [standing(0, 3)])) == ["ooooo-"]
  gun = Attack { ..standing(0, 3), is_direct: true }
  expect strikes(armed([".@.#.."], 1, [gun])) == ["oooo--"]
}

test "a unit screens the cells behind it, until it sets off" {
  var scene = walled(["E..@..."], 2)
  scene.units[1] = Unit { ..scene.units[1], allowance: 0, attacks: [direct(1, 6)] }
  expect threats(scene) == ["0111000"] and totals(scene, Cell(5, 0)) == (2, 2)
}

test "an enemy's own friend screens its shot, even one that could step aside" {
  (screen, count) = each((Cell(1, 1), 0), (Cell(1, 0), 1))
  units = [friend(Cell(5, 1), 1), enemy(Cell(0, 1), 0, [direct(1, 5)]), enemy(screen, 1)]
  scene = open_board(6, 3, units)
  expect threats(scene)[1].ends_with("{count}") and totals(scene, Cell(4, 1)) == (1, count)
}

test "an enemy counts once, whatever sorts of attack it has" {
  attacks = [Attack { min_range: 0, max_range: 2 }, direct(0, 3), direct(1, 2), standing(0, 3)]
  expect threats(armed(["@....."], 1, attacks), side: 1) == ["111110"]
}

test "the longest direct range crosses several strips, and stops at the board's edge" {
  (width, height) = each((130, 3), (1, 130), (70, 70))
  corner = each(Cell(0, 0), Cell(width - 1, height - 1))
  scene = open_board(width, height, [friend(corner, each(0, 3), [direct(0, unlimited)])])
  expect strike_area(scene).cells() == scene.cells()
}

// A range of 40 is walked, and one of 41 casts shadows.
test "one more cell of direct range only adds the cells at that range" {
  shorter = past_a_wall(40)
  longer = past_a_wall(41)
  expect shorter.size == 104 and longer.size == 106
  expect longer.filter(cell => not shorter.has(cell)) == [Cell(42, 0), Cell(42, 2)]
}

fn past_a_wall(range: Size) -> List<Cell> {
  unit = friend(Cell(0, 1), 1, [direct(2, range)])
  strike_area(open_board(60, 3, [unit]).with_walls([Cell(20, 1)])).cells()
}

test "a unit screens a long direct attack unless that's from high ground, but never its route" {
  var scene = open_board(60, 1, [friend(Cell(50, 0), 3), enemy(Cell(0, 0), 0, [direct(1, 52)])])
  (kind, last) = each((1, 50), (2, 52))
  if kind == 2 { scene.high = [2] }
  scene.terrain[0][0] = kind
  expect threats(scene) == ["0" + "1".repeat(last) + "0".repeat(59 - last)]
  expect totals(scene, Cell(53, 0)) == (3, 2)
}

test "a unit's long attacks of each sort are merged, and it counts once" {
  gun = Attack { ..standing(55, unlimited), is_direct: true }
  unit = friend(Cell(1, 0), 1, [direct(45, 50), gun, ordinary(59, 59)])
  scene = open_board(60, 1, [unit]).with_walls([Cell(57, 0)])
  struck = [45, 46, 47, 48, 49, 50, 51, 52, 56, 57, 59].map(column => Cell(column, 0))
  expect strike_area(scene).cells() == struck
  expect threats(scene, side: 1) == scene.picture(cell => "{Int(struck.has(cell))}")
}

test "strikes and threats of every sort agree with the plain version" (seed: u64) {
  set_time_limit(120s)
  expect_plain_strikes(generated(seed).with_fire(seed))
}

test "direct and standing attacks agree with the plain version across a large board" (seed: u64) {
  set_time_limit(120s)
  expect_plain_strikes(campaign(seed).with_fire(seed))
}

test "direct and standing attacks agree with the plain version with extreme numbers" (seed: u64) {
  set_time_limit(120s)
  expect_plain_strikes(extreme(seed).with_fire(seed))
}

test "direct and standing attacks agree with the plain version among hills" (seed: u64) {
  set_time_limit(120s)
  expect_plain_strikes(highlands(seed))
}

// The plain version tries every stop for each hidden cell, so this keeps the moves short.
test "direct and standing attacks agree with the plain version at long range" (seed: u64) {
  set_time_limit(120s)
  var scene = long_shots(seed)
  for edit unit in scene.units { unit.allowance %= 4 }
  expect_plain_strikes(scene)
}

fn expect_plain_strikes(scene: Scene) {
  (board, rules, side) = (scene.board(), Rules(scene), scene.units[0].side)
  placement = Placement(board, scene.units)
  var counts = Map<Cell, Int>()
  for index, unit in scene.units {
    struck = rules.strikes(unit)
    expect placement.strike_area(index).cells() == struck
    if unit.side == side { continue }
    for cell in struck { counts.increment(cell) }
  }

  (map, cells) = (placement.threats_to(side), scene.cells())
  expect cells.map(cell => map.at(cell)) == cells.map(cell => counts.get(cell) else 0)
}

test "a firing position may be behind the cell that the unit has left" {
  expect positions(armed([".@...."], 1, [direct(3, 3)]), Cell(3, 0)) == [Cell(0, 0)]
  expect positions(armed([".@F..."], 1, [direct(3, 3)]), Cell(3, 0)) == []
}

test "each attack gives its own firing positions" {
  scene = armed(["@........"], 2, [Attack {}, standing(5, 6)])
  expect positions(scene, Cell(1, 0)) == [Cell(0, 0), Cell(2, 0)]
  expect positions(scene, Cell(5, 0)) == [Cell(0, 0)]
  expect positions(scene, Cell(7, 0)) == [] and positions(scene, Cell(9, 0)) == []
}

test "a target may be empty, occupied or closed, but not off the board" (target: Cell) {
  scene = armed(["@.F#E"], 0, [Attack { min_range: 0, max_range: 1 << 56 }])
  expect positions(scene, Cell(each(0..5), 0)) == [Cell(0, 0)]
  expect positions(scene, target).size == Int(scene.cells().has(target))
}

// The enemy is unit 1. Returns its firing positions against unit 0, and the threat count there.
fn behind_a_wall(allowance: Size) -> (List<Cell>, Int) {
  var scene = walled(["......", "......", "E..#@.", "......", "......"], allowance)
  scene.units[1].attacks = [direct(2, 3), direct(3, 4)]
  board = scene.board()
  (
    positions(scene, Cell(4, 2), unit: 1),
    Placement(board, scene.units).threats_to(0).at(Cell(4, 2)),
  )
}

test "an enemy has to go around a wall for a shot, and counts once however many it has" {
  expect behind_a_wall(1) == ([], 0)
  expect behind_a_wall(2) == ([Cell(1, 0), Cell(1, 4)], 1)
  expect behind_a_wall(3)
    == ([Cell(1, 0), Cell(2, 0), Cell(2, 1), Cell(2, 3), Cell(1, 4), Cell(2, 4)], 1)
}

test "firing positions agree with the plain version" (seed: u64) {
  set_time_limit(120s)
  scene = (if seed % 4 == 0 { extreme(seed) } else { generated(seed) }).with_fire(seed)
  expect_plain_positions(scene, seed)
}

test "firing positions agree with the plain version where some ground is high" (seed: u64) {
  set_time_limit(120s)
  expect_plain_positions(highlands(seed), seed)
}

fn expect_plain_positions(scene: Scene, seed: u64) {
  (board, rules) = (scene.board(), Rules(scene))
  placement = Placement(board, scene.units)
  var rng = random.new(seed)
  for index, unit in scene.units {
    struck = placement.strike_area(index).cells()
    for target in rng.sample(struck, 2) + rng.sample(scene.cells(), 1) {
      found = placement.firing_positions(index, target)
      expect found.cells() == rules.firing_positions(unit, target)
      expect (found == placement.movement_area(index)) == (found.cells() == rules.stops(unit))
    }
  }
}

test "a unit has a firing position against just the cells of its strike area" (seed: u64) {
  set_time_limit(120s)
  expect_positions_against_strikes(generated(seed).with_fire(seed))
}

// Its strike area is found by casting shadows, and its firing positions by walking lines.
test "a unit has a firing position against just the cells that it strikes at long range" (
  seed: u64,
) {
  set_time_limit(120s)
  expect_positions_against_strikes(long_shots(seed))
}

fn expect_positions_against_strikes(scene: Scene) {
  board = scene.board()
  placement = Placement(board, scene.units)
  (struck, nowhere) = (placement.strike_area(0), placement.firing_positions(0, Cell(-1, 0)))
  for target in scene.cells() {
    expect (placement.firing_positions(0, target) != nowhere) == struck.has(target)
  }
}

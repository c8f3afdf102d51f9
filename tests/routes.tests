import hexthreat { Attack, Cell, Direction, Placement, River, Route, Unit }
import random
import ./fixtures { enemy, friend, ordinary }
import ./plain { Rules }
import ./questions { route, totals }
import ./scenes { Scene, campaign, drawn, extreme, generated, highlands, open_board }

// Makes every enemy stay where it is, and attack at just one distance.
fn with_towers(take scene: Scene, range: Size) -> Scene {
  for edit unit in scene.units[1..] {
    unit.allowance = 0
    unit.attacks = [Attack { min_range: range, max_range: range }]
  }

  scene
}

// The tower at (1, 0) covers (1, 2) and (2, 2), on the straight road east.
fn two_roads(allowance: Size) -> Scene {
  with_towers(drawn(["# E # # # #", " # # # # # #", "@ . . . . .", " . . . # # #"], allowance), 2)
}

test "a route goes the long way to stay out of range" {
  expect route(two_roads(4), Cell(3, 2)) == Route {
    cells: [Cell(0, 2), Cell(0, 3), Cell(1, 3), Cell(2, 3), Cell(3, 2)],
    spent: [0, 1, 2, 3, 4],
    cost: 4,
    exposure: 0,
  }
}

test "a route takes the risk when the safe way to a cell leaves too little to go on with" {
  expect totals(two_roads(6), Cell(5, 2)) == (6, 0)
  expect totals(two_roads(5), Cell(5, 2)) == (5, 2)
  expect totals(two_roads(4), Cell(5, 2)) is none
}

test "of equally safe routes, the cheapest is chosen" {
  var scene = drawn(["@ 5 .", " . . #"], 1 << 56)
  expect totals(scene, Cell(2, 0)) == (3, 0)
  scene.rivers = [River { cell: Cell(0, 1), side: :east }]
  expect totals(scene, Cell(2, 0)) == (5, 0)
}

test "a route says what it has spent at each cell, with a river's toll in its step" {
  var scene = drawn(["@.2."], 6)
  scene.rivers = [River { cell: Cell(1, 0), side: :east }]
  expect route(scene, Cell(3, 0))?.spent == [0, 1, 5, 6]
  scene.units[0].allowance = 5
  expect route(scene, Cell(3, 0)) is none and route(scene, Cell(2, 0))?.cost == 5
}

test "a route passes through a friend, but can't end on one" {
  expect totals(drawn(["@F."], 2), Cell(2, 0)) == (2, 0)
  expect route(drawn(["@F."], 2), Cell(1, 0)) is none
}

test "a route may end in a zone, but not go on from it" {
  scene = drawn(["@ . . . .", " # # E # #"], 9)
  expect totals(scene, Cell(2, 0)) == (2, 2)
  expect route(scene, Cell(3, 0)) is none and route(scene, Cell(2, 1)) is none
}

test "a unit that retreats doesn't shield its own way back" {
  expect totals(drawn(["E.@...."], 4), Cell(6, 0)) == (4, 3)
}

test "staying put costs nothing, and no route leaves the board" (goal: Cell) {
  expect route(drawn(["@E"], 0), Cell(0, 0))
    == Route { cells: [Cell(0, 0)], spent: [0], cost: 0, exposure: 0 }
  expect (route(drawn(["@"], 9), goal) is none) == (goal != Cell(0, 0))
}

// Walks a route by the plain rules, and expects it to be legal and to add up to what it says.
fn expect_legal(rules: Rules, unit: Unit, threats: Map<Cell, Int>, found: Route, goal: Cell) {
  expect found.cells.first() == unit.cell and found.cells.last() == goal
  var cost = 0, exposure = 0
  for at in 1..found.cells.size {
    step = rules.step(unit, found.cells[at - 1], found.cells[at], at == 1)
    cost += step else panic("step {at} of {found.cells} is illegal")
    expect found.spent[at] == cost
    exposure += threats.get(found.cells[at]) else 0
  }

  expect cost <= unit.allowance and rules.may_stop(unit, goal)
  expect found.cost == cost and found.exposure == exposure
}

test "routes are legal, and as safe and as cheap as the plain version's" (seed: u64) {
  expect_plain_routes(generated(seed), seed)
}

test "routes agree with the plain version across a large board" (seed: u64) {
  set_time_limit(120s)
  expect_plain_routes(campaign(seed), seed)
}

test "routes agree with the plain version under direct and standing attacks" (seed: u64) {
  set_time_limit(120s)
  expect_plain_routes(generated(seed).with_fire(seed), seed)
}

test "routes agree with the plain version where some ground is high" (seed: u64) {
  set_time_limit(120s)
  expect_plain_routes(highlands(seed), seed)
}

// Tries some goals that unit 0 can stop on, and some from the whole board. The dearest goals are
// always tried, since their routes go nearest to the guide's bounds.
fn expect_plain_routes(scene: Scene, seed: u64) {
  unit = scene.units[0]
  board = scene.board()
  placement = Placement(board, scene.units)
  rules = Rules(scene)
  threats = rules.threats_without(unit)
  best = rules.safest(unit, threats)

  var rng = random.new(seed)
  dearest = best.entry_list().sorted_by(entry => entry.value.1).map(entry => entry.key)
  for goal in rng.sample(best.keys(), 8) + rng.sample(scene.cells(), 4) + dearest.last_items(4) {
    found = placement.safest_route(0, goal)
    expect found.map(each => (each.exposure, each.cost)) == best.get(goal)
    expect (found is not none) == placement.movement_area(0).has(goal)
    if found is some(each) { expect_legal(rules, unit, threats, each, goal) }
  }
}

// The plain version keeps a map for each point, so it can't say which of these routes is safest.
test "routes are found, and are legal, when the numbers are extreme" (seed: u64) {
  set_time_limit(120s)
  scene = extreme(seed)
  (unit, board, rules) = (scene.units[0], scene.board(), Rules(scene))
  placement = Placement(board, scene.units)
  threats = rules.threats_without(unit)
  stops = rules.stops(unit)

  var rng = random.new(seed)
  for goal in rng.sample(stops, 8) + rng.sample(scene.cells(), 4) {
    found = placement.safest_route(0, goal)
    expect (found is not none) == stops.has(goal)
    if found is some(each) { expect_legal(rules, unit, threats, each, goal) }
  }
}

test "a safe road with more tolls than an Int can add up is passed over" {
  road = ".".repeat(300)
  var scene =
    with_towers(drawn(["@{road}", ".{road}", "#".repeat(301), "E".repeat(301)], 1 << 56), 2)
  scene.gaits[0].river = 1 << 56
  scene.rivers = List.filled_by(300, column => River { cell: Cell(column, 0), side: :east })
  expect route(scene, Cell(300, 0))?.cells.last() == Cell(300, 0)
}

// Towers behind a wall put rings of danger all along a rough valley. The unit can afford only some
// of the detours, so it has to pass up early ones for better ones later.
test "a unit spends its spare points on the detours that help most" (seed: u64) {
  var rng = random.new(seed)
  rows: List<Text> = ["@" + ".".repeat(15)] + List.filled(3, ".".repeat(16))
  var scene = drawn((rows + ["#".repeat(16), "E".repeat(16)]).map(row => row[..]), 0)
  for edit kinds in scene.terrain[..4] { kinds = List.filled_by(16, _ => Size(rng.between(1, 5))) }
  for edit tower in scene.units[1..] {
    range = rng.between(2, 7)
    tower.attacks = [Attack { min_range: range, max_range: range }]
  }

  threats = Rules(scene).threats_without(scene.units[0])
  for allowance in 28..=48 by 4 {
    scene.units[0].allowance = allowance
    best = Rules(scene).safest(scene.units[0], threats)
    for row in 0..4 {
      goal = Cell(15, row)
      expect route(scene, goal).map(found => (found.exposure, found.cost)) == best.get(goal)
    }
  }
}

// Each step costs 2, so the enemy needs a spare point for the fifth, which brings it in range.
test "an enemy that can only just strike a route is counted" {
  (direction, range, spare) = (each(Direction.all), each(1, 3), each(0, 1))
  goal = Cell(15, 15).neighbor(direction)
  var far = goal
  for _ in 0..5 + range { far = far.neighbor(direction) }
  units = [friend(Cell(15, 15), 2), enemy(far, 9 + spare, [ordinary(1, range)])]
  expect totals(open_board(31, 31, units, cost: 2), goal) == (2, spare)
}

fn turned(along: Int, aside: Int, is_across: Bool) -> Cell {
  if is_across { Cell(aside, along) } else { Cell(along, aside) }
}

// The wall's one gap is as far aside as the unit can afford to go.
test "a route may spend all its points on a detour, to any side" {
  (is_across, gap, shift) = (each(false, true), each(3, 21), each(0, 1))
  (start, goal) = (turned(11 + shift, 12, is_across), turned(13 + shift, 12, is_across))
  wall = List.filled_by(26, aside => turned(12 + shift, aside, is_across))
  var scene = open_board(26, 26, [friend(start, 99)]).with_walls(wall[..gap] + wall[gap + 1..])
  (_, cost) = Rules(scene).safest(scene.units[0], Map()).get(goal) else panic("there's a gap")
  scene.units[0].allowance = cost
  expect totals(scene, goal) == (cost, 0)
  scene.units[0].allowance = cost - 1
  expect totals(scene, goal) is none
}

test "a unit that can enter no terrain can still stay put" {
  var scene = drawn(["@..E"], 9)
  scene.gaits[0].costs[1] = none
  expect totals(scene, Cell(0, 0)) == (0, 0) and totals(scene, Cell(1, 0)) is none
}

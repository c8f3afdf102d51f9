import /tests/plain { Rules }
import /tests/scenes { Scene }

fn drawn_up(battle: Battle) -> Scene {
  var rng = random.new(1)
  terrain = any_map(edit rng, battle)
  Scene {
    units: armies(edit rng, battle, terrain),
    terrain,
    rivers: rivers(battle),
    gaits,
    blocking: blocking(battle),
    high: high(battle),
  }
}

// The plain version takes too long over the largest battles.
test "the benchmark's threats and routes agree with the plain version" {
  set_time_limit(120s)
  scene = drawn_up(battles[each(0, 1, 3, 4, 6, 7)])
  board = scene.board()
  placement = Placement(board, scene.units)
  (threats, expected) = (placement.threats_to(0), Rules(scene).threats_to(0))
  cells = scene.cells()
  expect cells.map(cell => threats.at(cell)) == cells.map(cell => expected.get(cell) else 0)

  // This is one of the cavalry.
  mover = 7
  (rules, unit) = (Rules(scene), scene.units[mover])
  best = rules.safest(unit, rules.threats_without(unit))
  expect placement.movement_area(mover).count() == best.size
  for goal, totals in best {
    expect placement.safest_route(mover, goal).map(route => (route.exposure, route.cost)) == totals
  }
}

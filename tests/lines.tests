import hexthreat { Board, Cell, Direction, Gait, Placement, River, Unit }
import random
import ./plain { Rules }
import ./questions { is_clear }
import ./scenes { Scene, campaign, drawn, generated, highlands, open_board, walled }

test "a line along an edge is stopped only if both sides block" {
  (start, end, west, east) = (Cell(1, 0), Cell(1, 2), Cell(0, 1), Cell(1, 1))
  (one, other) = each((west, east), (east, west))
  var scene = open_board(5, 5).with_walls([one])
  expect is_clear(scene, start, end)
  expect not is_clear(open_board(5, 5).with_walls([one, other]), start, end)
  scene.units.push(Unit { cell: other, side: 0, allowance: 0 })
  expect not is_clear(scene, start, end)
}

test "each edge is judged by itself, and a cell off the board blocks" {
  scene = open_board(5, 5).with_walls([Cell(0, 1), Cell(1, 3)])
  expect is_clear(scene, Cell(1, 0), Cell(1, 4))
  expect not is_clear(scene, Cell(0, 0), Cell(0, 2))
  expect is_clear(scene, Cell(0, 2), Cell(0, 4))
}

test "no shot slips around the east end of a wall, wherever the strips end" {
  last = each(0, 4, 30, 31, 32, 63, 64)
  expect is_clear(open_board(last + 1, 4), Cell(last, 1), Cell(last, 3))
  expect not is_clear(
    open_board(last + 1, 4).with_walls([Cell(last, 2)]),
    Cell(last, 1),
    Cell(last, 3),
  )
}

test "terrain that's closed and blocks is like the board's rim, and a lake isn't" {
  expect not is_clear(open_board(2, 3).with_walls([Cell(0, 1)]), Cell(0, 0), Cell(0, 2))

  // Terrain 1 is a wall, and 2 is left out of the map.
  var scene = Scene {
    terrain: [[2, 0, 0], [2, 1, 0], [2, 0, 0]],
    rivers: [],
    gaits: [Gait { costs: [1, none, none], river: 0 }],
    units: [],
    blocking: [1, 2],
  }

  expect not is_clear(scene, Cell(1, 0), Cell(1, 2))
  scene.blocking = [1]
  expect is_clear(scene, Cell(1, 0), Cell(1, 2))
}

// Adds two columns on the east and two rows on the south, which are left out as README.md advises.
fn with_margin(take scene: Scene) -> Scene {
  outside = scene.gaits[0].costs.size
  for edit gait in scene.gaits { gait.costs.push(none) }
  scene.blocking.push(outside)
  for edit kinds in scene.terrain { kinds.grow_by(2, outside) }
  scene.terrain.grow_by(2, List.filled(scene.terrain[0].size, outside))
  scene
}

test "a shaped map has the same moves and strikes as a board with that rim" (seed: u64) {
  scene = highlands(seed)
  (board, larger) = (scene.board(), with_margin(scene).board())
  (rimmed, shaped) = (Placement(board, scene.units), Placement(larger, scene.units))
  for unit in 0..scene.units.size {
    expect shaped.movement_area(unit) == rimmed.movement_area(unit)
    expect shaped.strike_area(unit).cells().filter(cell => board.has(cell))
      == rimmed.strike_area(unit).cells()
  }
}

test "a line is stopped by each cell that it crosses, but not by a corner" {
  (start, end) = (Cell(0, 0), Cell(4, 1))
  wall = each(Cell(1, 0), Cell(2, 0), Cell(2, 1), Cell(3, 1))
  expect not is_clear(open_board(5, 2).with_walls([wall]), start, end)
  expect is_clear(
    open_board(5, 2).with_walls([Cell(0, 1), Cell(1, 1), Cell(3, 0), Cell(4, 0)]),
    start,
    end,
  )
}

test "no line that leaves the board is clear" (cell: Cell) {
  scene = open_board(5, 2)
  expect not is_clear(scene, Cell(0, 0), Cell(5, 0))
  expect is_clear(scene, Cell(0, 0), cell) == scene.cells().has(cell)
  expect is_clear(scene, cell, cell) == scene.cells().has(cell)
}

test "the end cells never block" {
  expect is_clear(walled([each("#.#", "@.E", "#.E")], 0), Cell(0, 0), Cell(2, 0))
  scene = walled(["###", "###", "###"], 0)
  expect is_clear(scene, Cell(1, 1), Cell(1, 1))
  expect is_clear(scene, Cell(1, 1), Cell(1, 1).neighbor(each(Direction.all)))
}

test "any unit blocks, and rivers and zones don't" {
  expect not is_clear(walled([each(".@.", ".F.", ".E.", ".T.")], 0), Cell(0, 0), Cell(2, 0))
  var scene = walled(["@ . . .", " . E . ."], 0)
  scene.rivers = Direction.all.map(side => River { cell: Cell(1, 0), side })
  expect is_clear(scene, Cell(0, 0), Cell(3, 0))
}

test "only the kinds that a board names block, whatever they cost" {
  var scene = drawn([".#.2."], 0)
  expect is_clear(scene, Cell(0, 0), Cell(4, 0))
  scene.blocking = [2, 1 << 56, 2]
  expect is_clear(scene, Cell(0, 0), Cell(2, 0)) and not is_clear(scene, Cell(2, 0), Cell(4, 0))
  board = Board([[0, 1, 0]], [], [Gait { costs: [1, none], river: 0 }])
  expect Placement(board, []).is_line_clear(Cell(0, 0), Cell(2, 0))
}

// The wall goes on each cell in turn, so this finds just which cells each line crosses.
test "one wall casts the plain version's shadow, in every direction" {
  set_time_limit(120s)
  center = Cell(7, each(6, 7))
  for wall in open_board(15, 14).cells() {
    scene = open_board(15, 14).with_walls([wall])
    (board, rules) = (scene.board(), Rules(scene))
    placement = Placement(board, [])
    for cell in scene.cells() {
      expect placement.is_line_clear(center, cell) == rules.is_clear(center, cell)
    }
  }
}

test "lines agree with the plain version, both ways" (seed: u64) {
  set_time_limit(120s)
  expect_plain_lines(
    (if seed % 4 == 0 { campaign(seed) } else { generated(seed) }).with_fire(seed),
    seed,
  )
}

test "lines agree with the plain version where some ground is high" (seed: u64) {
  set_time_limit(120s)
  expect_plain_lines(highlands(seed), seed)
}

fn expect_plain_lines(scene: Scene, seed: u64) {
  (board, rules, cells) = (scene.board(), Rules(scene), scene.cells())
  placement = Placement(board, scene.units)
  var rng = random.new(seed)
  for start in rng.sample(cells, 4) + [scene.units[0].cell] {
    near = cells.filter(cell => cell.distance(start) <= 5)
    for end in rng.sample(near, 20) + rng.sample(cells, 10) {
      expected = rules.is_clear(start, end)
      expect placement.is_line_clear(start, end) == expected
      expect placement.is_line_clear(end, start) == expected
    }
  }
}

// The games that the tests play, drawn by hand or generated.
import hexthreat { Area, Attack, Board, Cell, Cost, Direction, Gait, River, Unit }
import random { Rng }
import /core/strikes { max_walked_range }

pub data Scene {
  terrain: List<List<Size>>,
  rivers: List<River>,
  gaits: List<Gait>,
  units: List<Unit>,
  blocking: List<Size> = [],
  high: List<Size> = [],
}

pub fn Scene.board(self) -> Board { Board(@terrain, @rivers, @gaits, @blocking, @high) }

pub fn Scene.cells(self) -> List<Cell> {
  var cells = List<Cell>()
  for row, kinds in @terrain {
    for column in 0..kinds.size { cells.push(Cell(column, row)) }
  }

  cells
}

// Returns a line for each row, with a symbol for each cell.
pub fn Scene.picture(self, symbol: fn(Cell) -> Text) -> List<Text> {
  List.filled_by(@terrain.size, row => {
    List.filled_by(@terrain[row].size, column => symbol(Cell(column, row))).join("")
  })
}

// Draws an o for each cell of an area.
pub fn Scene.picture_of(self, area: Area) -> List<Text> {
  @picture(cell => if area.has(cell) { "o" } else { "-" })
}

// Terrain 0 can't be entered, and each other kind up to 9 costs its number. Crossing a river costs
// 2 more.
pub fn mapped(terrain: [List<Size>], units: [Unit]) -> Scene {
  gait = Gait { costs: [none, 1, 2, 3, 4, 5, 6, 7, 8, 9], river: 2 }
  Scene { terrain, rivers: [], gaits: [gait], units }
}

// Every cell costs the same.
pub fn open_board(width: Size, height: Size, units: [Unit] = [], cost: Size = 1) -> Scene {
  mapped(List.filled(height, List.filled(width, cost)), units)
}

// A wall can't be entered, and blocks fire.
pub fn Scene.with_walls(take self, walls: [Cell]) -> Scene {
  for wall in walls { @terrain[wall.row][wall.column] = 0 }
  @blocking = [0]
  self
}

// Reads a drawing in which a period costs 1, a digit costs that much, and # can't be entered. The
// other cells cost 1 and hold a unit with the given allowance: @ is unit 0, F is a friend of it, E
// is an enemy, and T is of a third side. All attack their neighbors.
pub fn drawn(rows: [Str], allowance: Size) -> Scene {
  var terrain = List<List<Size>>(), units = List<Unit>()
  for row, line in rows {
    var kinds = List<Size>()
    for column, symbol in line.replace(" ", "").bytes {
      kinds.push(if symbol == '#' { 0 } else { symbol.to_digit(10) else 1 })
      side = (if symbol == '@' { 0 } else { "FET".find(symbol) }) else continue
      unit = Unit { cell: Cell(column, row), side, allowance, attacks: [Attack {}] }
      units.insert(if symbol == '@' { 0 } else { units.size }, unit)
    }

    terrain.push(kinds)
  }

  mapped(terrain, units)
}

// The same, but each # is a wall, which blocks fire.
pub fn walled(rows: [Str], allowance: Size) -> Scene {
  Scene { ..drawn(rows, allowance), blocking: [0] }
}

// The same, and unit 0 has the given attacks.
pub fn armed(rows: [Str], allowance: Size, attacks: [Attack]) -> Scene {
  var scene = walled(rows, allowance)
  scene.units[0].attacks = attacks
  scene
}

// Makes a scene whose units are close enough to get in each other's way. The sizes favor the ends
// of strips, and the allowances go from nothing to more than enough to cross the board.
pub fn generated(seed: u64) -> Scene {
  generated_in(seed, [
    (1, 40),
    (40, 1),
    (5, 6),
    (9, 9),
    (32, 5),
    (33, 7),
    (70, 4),
    (7, 37),
    (36, 35),
  ])
}

fn generated_in(seed: u64, sizes: [(Int, Int)]) -> Scene {
  var rng = random.new(seed)
  (width, height) = pick(edit rng, sizes)
  rough = pick(edit rng, [0.0, 0.2, 0.7])
  terrain = List.filled_by(height, _ => {
    List.filled_by(width, _ => Size(if rng.chance(rough) { rng.below(4) } else { 0 }))
  })

  gaits = List.filled_by(2, _ => any_gait(edit rng))
  var scene = Scene { terrain, rivers: [], gaits, units: [] }
  cells = scene.cells()
  for _ in 0..pick(edit rng, [0, cells.size / 8, cells.size]) {
    scene.rivers.push(River { cell: pick(edit rng, cells), side: pick(edit rng, Direction.all) })
  }

  center = pick(edit rng, cells)
  spread = pick(edit rng, [3, 6, 70])
  for cell in rng.sample(cells.filter(each => each.distance(center) <= spread), rng.between(1, 9)) {
    scene.units.push(any_unit(edit rng, cell))
  }

  scene
}

// Makes a larger scene, with many kinds of terrain, and roads that take some units a long way. Most
// units stand on or near a road, so that they get to the rims of their frames and fields.
pub fn campaign(seed: u64) -> Scene {
  var rng = random.new(seed)
  (width, height) =
    pick(edit rng, [(30, 24), (20, 90), (90, 20), (64, 64), (65, 65), (97, 71), (128, 80)])
  kinds = pick(edit rng, [3, 4, 9])
  (road_column, road_row) = (rng.below(width), rng.below(height))
  terrain = List.filled_by(height, row => {
    List.filled_by(width, column => {
      if row == road_row or column == road_column {
        0
      } else if rng.chance(0.6) {
        1
      } else {
        Size(rng.between(1, kinds - 1))
      }
    })
  })

  dearest = pick(edit rng, [4, 8, 9, 20])
  gaits: List<Gait> = [Gait { costs: List.filled(kinds, Cost(rng.between(1, 2))), river: 0 }]
    + List.filled_by(2, _ => road_gait(edit rng, kinds, dearest))
  var scene = Scene { terrain, rivers: [], gaits, units: [] }
  for _ in 0..pick(edit rng, [0, 20, width * height / 4]) {
    cell = Cell(rng.below(width), rng.below(height))
    scene.rivers.push(River { cell, side: pick(edit rng, Direction.all) })
  }

  for _ in 0..6 {
    (column, row, aside) = (rng.below(width), rng.below(height), pick(edit rng, [0, 0, 1, 2, 9]))
    cell = if rng.chance(0.5) {
      Cell((road_column + aside) % width, row)
    } else {
      Cell(column, (road_row + aside) % height)
    }

    if scene.units.any(unit => unit.cell == cell) { continue }
    scene.units.push(Unit {
      ..any_unit(edit rng, cell),
      allowance: rng.between(5, pick(edit rng, [14, 36])),
      gait: rng.below(3),
    })
  }

  scene
}

fn road_gait(edit rng: Rng, kinds: Size, dearest: Int) -> Gait {
  var costs: List<Cost?> = [Cost(rng.between(1, 2)), Cost(rng.between(2, 3))]
  while costs.size < kinds {
    costs.push(if rng.chance(0.15) { none } else { Cost(rng.between(2, dearest)) })
  }

  Gait { costs, river: if rng.chance(0.2) { none } else { rng.below(dearest + 1) } }
}

// Multiplies every cost and allowance by a thousand, which changes no area. Nor does adding a point
// to each cost, as long as no route has 300 steps. But then the costs seldom have a common factor,
// so most units get the sparse search. A test that counts on that has to check it.
pub fn Scene.scaled(self, added: Int) -> Scene {
  var scaled = copy self
  for edit gait in scaled.gaits {
    gait.costs = gait.costs.map(cost => cost.map(points => Cost(points * 1000 + added)))
    gait.river = gait.river.map(points => Size(points * 1000 + 2 * added))
  }

  for edit unit in scaled.units { unit.allowance = unit.allowance * 1000 + 999 }
  scaled
}

// Makes a generated scene, with about half of its numbers swapped for ones at the limit of a search
// or of a Size.
pub fn extreme(seed: u64) -> Scene {
  var scene = generated(seed), rng = random.new(~seed)
  for edit gait in scene.gaits {
    gait.costs = gait.costs.map(cost => cost.map(points => Cost(or_limit(edit rng, points))))
    gait.river = gait.river.map(points => or_limit(edit rng, points))
  }

  sides = List.filled_by(8, side => or_limit(edit rng, side))
  for edit unit in scene.units {
    unit.side = sides[unit.side]
    unit.allowance = or_limit(edit rng, unit.allowance)
    for edit attack in unit.attacks {
      (a, b) = (or_limit(edit rng, attack.min_range), or_limit(edit rng, attack.max_range))
      attack = Attack { min_range: min(a, b), max_range: max(a, b) }
    }
  }

  scene
}

// Makes some of a scene's kinds of terrain block fire, and most of its attacks direct, standing or
// both.
pub fn Scene.with_fire(self, seed: u64) -> Scene {
  var scene = copy self, rng = random.new(seed ^ 1)
  scene.blocking = List.filled_by(rng.below(4), _ => Size(rng.between(1, 4)))
  for edit unit in scene.units {
    for edit attack in unit.attacks {
      attack = Attack { ..attack, is_direct: rng.chance(0.7), is_standing: rng.chance(0.3) }
    }
  }

  scene
}

// Makes a scene with lines of fire, where one or two kinds of terrain are high. Unit 0 has a crowd
// of unarmed friends, so that someone is often in the way.
pub fn highlands(seed: u64) -> Scene {
  var scene = generated(seed).with_fire(seed), rng = random.new(seed ^ 2)
  scene.high = List.filled_by(rng.between(1, 2), _ => Size(rng.below(4)))
  near = scene.cells().filter(cell => cell.distance(scene.units[0].cell) <= 4)
  for cell in rng.sample(near, 8) {
    if scene.units.any(unit => unit.cell == cell) { continue }
    scene.units.push(Unit { cell, side: scene.units[0].side, allowance: 0 })
  }

  scene
}

// Makes a scene with lines of fire, whose board and attacks are too long for those to be walked.
pub fn long_shots(seed: u64) -> Scene {
  long = max_walked_range + 1
  sizes = [(1, long), (long, 1), (70, 4), (5, long + 4), (long, 16)]
  var scene = generated_in(seed, sizes).with_fire(seed), rng = random.new(seed ^ 3)
  scene.high = List.filled_by(rng.below(3), _ => Size(rng.below(4)))
  for edit unit in scene.units {
    for edit attack in unit.attacks {
      min_range = pick(edit rng, [0, 1, 2, 10, 30, long])
      max_range = pick(edit rng, [long, long + 10, 1 << 56])
      attack = Attack { ..attack, min_range, max_range, is_direct: true }
    }
  }

  scene
}

const limits: List<Size> = [8, 9, 62, 63, 64, 500, 501, 1 << 32, 1 << 55, (1 << 56) - 1, 1 << 56]

fn or_limit(edit rng: Rng, number: Size) -> Size {
  if rng.chance(0.5) { pick(edit rng, limits) } else { number }
}

fn any_gait(edit rng: Rng) -> Gait {
  cheapest = pick(edit rng, [1, 1, 1, 2, 5])
  var costs: List<Cost?> = [cheapest]
  for _ in 0..3 {
    costs.push(if rng.chance(0.2) { none } else { cheapest + rng.below(4) })
  }

  Gait { costs, river: if rng.chance(0.25) { none } else { rng.below(4) } }
}

fn any_unit(edit rng: Rng, cell: Cell) -> Unit {
  Unit {
    cell,
    side: pick(edit rng, [0, 0, 0, 1, 1, 1, 2, 7]),
    allowance: rng.below(pick(edit rng, [5, 9, 18, 45])),
    gait: rng.below(2),
    attacks: List.filled_by(pick(edit rng, [0, 1, 1, 1, 2, 3]), _ => any_attack(edit rng)),
  }
}

fn any_attack(edit rng: Rng) -> Attack {
  min_range = pick(edit rng, [0, 1, 1, 1, 1, 2, 3, 6])
  Attack { min_range, max_range: min_range + pick(edit rng, [0, 0, 0, 1, 1, 2, 5, 30]) }
}

fn pick<T: Copy>(edit rng: Rng, choices: [T]) -> T { choices[rng.below(choices.size)] }

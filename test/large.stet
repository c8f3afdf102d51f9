// Runs the built package at full size: thousands of placements on all cores, and then a board of a
// million cells. Each answer is compared with one that's found another way.
import hexthreat { Attack, Board, Cell, Direction, Gait, Placement, River, Unit }
import random
import /core/scout
import /core/units { Occupancy }

data Game { board: Board, units: List<Unit> }

// Scaling every cost and allowance changes no answer, and nor does a toll that's a point dearer
// than its scale. But then costs have no common factor, which rules out the vector searches.
fn game(width: Size, unit_count: Size, scale: Int) -> Game {
  var rng = random.new(7)
  terrain = List.filled_by(width, _ => List.filled_by(width, _ => Size(max(rng.between(-6, 3), 0))))
  rivers = List.filled_by(width * width / 4, _ => {
    River { cell: Cell(rng.below(width), rng.below(width)), side: Direction.all[rng.below(6)] }
  })

  var cells = Set<Cell>()
  while cells.size < unit_count { cells.add(Cell(rng.below(width), rng.below(width))) }
  units = cells.keys().map(cell => {
    attack = Attack { min_range: rng.between(1, 2), max_range: rng.between(2, 3) }
    Unit {
      cell,
      side: rng.below(3),
      allowance: scale * (rng.between(1, 14) + 1) - 1,
      attacks: [attack],
    }
  })

  gait = Gait { costs: [scale, 2 * scale, 3 * scale, none], river: scale + Int(scale > 1) }
  Game { board: Board(terrain, rivers, [gait], blocking: [2]), units }
}

// Gives each unit a bow or a gun as well.
fn Game.with_fire(take self) -> Game {
  bow = Attack { min_range: 2, max_range: 5, is_direct: true }
  gun = Attack { min_range: 3, max_range: 10, is_direct: true, is_standing: true }
  for index, edit unit in @units {
    unit.attacks.push(if index % 2 == 0 { bow } else { gun })
  }

  self
}

// The comparisons below would show nothing if both games got the same search.
fn check_methods(near: Game, far: Game) {
  if sparse_searches(near) != 0 { panic("a unit of the unscaled game gets the sparse search") }
  if sparse_searches(far) != far.units.size { panic("a scaled unit misses the sparse search") }
}

fn sparse_searches(game: Game) -> Int {
  occupancy = Occupancy(game.board, game.units)
  game.units.count(unit => scout.method(game.board, occupancy, unit, :strikes) is :sparse)
}

// Returns how many cells would be under two threats or more, with unit 0 on the given cell.
fn danger(game: Game, cell: Cell) -> Int? {
  var units = copy game.units
  units[0].cell = cell
  placement = Placement(game.board, units) catch _ { return none }
  placement.threats_to(units[0].side).at_least(2).count()
}

fn check_placements() {
  (near, far) = (game(48, 24, 1), game(48, 24, 1000))
  check_methods(near, far)
  cells = List.filled_by(48 * 48, at => Cell(at % 48, at / 48))
  var found = List.filled(cells.size, 0)
  found.parallel_each((at, edit count) => { count = danger(near, cells[at]) else -1 })
  if found.count(count => count < 0) != 23 {
    panic("just the other units' cells should be refused")
  }

  for at, cell in cells {
    if found[at] != (danger(far, cell) else -1) { panic("the two searches differ for {cell}") }
  }
}

fn check_large_board(near: Game, far: Game) {
  check_methods(near, far)
  placement = Placement(near.board, near.units)
  far_placement = Placement(far.board, far.units)
  var expected = List.filled(1000 * 1000, 0)
  for index, unit in near.units {
    if unit.side == 0 { continue }
    for cell in far_placement.strike_area(index).cells() {
      expected[cell.row * 1000 + cell.column] += 1
    }
  }

  threats = placement.threats_to(0)
  for at, count in expected {
    if threats.at(Cell(at % 1000, at / 1000)) != count { panic("the count at index {at} is wrong") }
  }

  for index in 0..100 {
    goal = placement.movement_area(index).cells()[0]
    if placement.safest_route(index, goal) is none { panic("unit {index} has no route to {goal}") }
  }
}

// The other units are the only obstacles, so some lines are clear for hundreds of cells.
fn check_unlimited_range(take units: List<Unit>) {
  board = Board(List.filled(1000, List.filled(1000, Size(0))), [], [Gait { costs: [1], river: 0 }])
  units[0].attacks = [
    Attack { min_range: 0, max_range: 1 << 56, is_direct: true, is_standing: true },
  ]
  placement = Placement(board, units)
  (gun, struck) = (units[0].cell, placement.strike_area(0))
  if struck.cells().all(cell => cell.distance(gun) < 100) { panic("no long line is clear") }

  for at in 0..1000 * 1000 {
    cell = Cell(at % 1000, at / 1000)
    is_clear = placement.is_line_clear(cell, gun)
    if struck.has(cell) != is_clear { panic("the strike area and the line differ for {cell}") }
    if placement.firing_positions(0, cell).count() != Int(is_clear) {
      panic("the firing positions and the line differ for {cell}")
    }
  }
}

// A line with a high end is as clear as it would be on level ground with no units.
fn check_high_ground(take units: List<Unit>) {
  var rng = random.new(7)
  terrain = List.filled_by(1000, _ => List.filled_by(1000, _ => Size(max(rng.between(-12, 3), 0))))
  (gaits, high) = ([Gait { costs: [1, 2, 2, none], river: 0 }], [Size(1), 2])
  level = Board(terrain, [], gaits, blocking: [2, 3])
  hilly = Board(terrain, [], gaits, blocking: [2, 3], high: high)
  for edit unit in units {
    unit.attacks = [Attack { min_range: 0, max_range: 10, is_direct: true, is_standing: true }]
  }

  (empty, crowded, placement) =
    (Placement(level, []), Placement(level, units), Placement(hilly, units))
  for index, unit in units {
    struck = placement.strike_area(index)
    for at in 0..21 * 21 {
      cell = Cell(unit.cell.column + at % 21 - 10, unit.cell.row + at / 21 - 10)
      if not level.has(cell) or cell.distance(unit.cell) > 10 { continue }
      is_raised = [unit.cell, cell].any(end => high.has(terrain[end.row][end.column]))
      is_clear = (if is_raised { empty } else { crowded }).is_line_clear(unit.cell, cell)
      if struck.has(cell) != is_clear or placement.is_line_clear(cell, unit.cell) != is_clear {
        panic("unit {index}'s line to {cell} is wrong")
      }
    }
  }
}

fn main() {
  check_placements()
  (near, far) = (game(1000, 20_000, 1), game(1000, 20_000, 1000))
  check_large_board(near, far)
  check_large_board(near.with_fire(), far.with_fire())
  check_unlimited_range(near.units)
  check_high_ground(near.units)
}

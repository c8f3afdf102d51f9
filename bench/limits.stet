// Times the cases that SPEED.md warns are slow. It takes six minutes, and 2.6 GB. To measure the
// memory of one part, name it.
//
//     limits [towers | costs | board | route | range | direct | cover]
import hexthreat { Board, Cell, Cost, Gait, Placement, Unit }
import random
import /tests/fixtures {
  direct, enemy, firing_range, forest, friend, hill, open, ordinary, unlimited, wall,
}

// The side of a square of one kind of ground.
const patch_width = 6

fn time<T, E>(name: Str, query: fn() -> T fails E) -> T fails E {
  start = Clock.monotonic()
  answer = query()
  Console.print("  {name.pad_end(26)}{Clock.monotonic() - start}")
  answer
}

// Times a unit's route from the corner, with all the points that it could want, and then with some
// percent of what that route cost.
fn march(board: Board, towers: [Unit], goal: Cell, percent: Int) {
  var units = [friend(Cell(0, 0), unlimited)] + towers
  for name in ["safest route", "with {percent}% of its points"] {
    route = time(name, () => Placement(board, units).safest_route(0, goal))
    units[0].allowance = (route?.cost else panic("the goal is out of reach")) * percent / 100
  }
}

// Towers watch the fast ground, so every point that a route saves costs it some safety. That's the
// hard case for a unit that can't afford its safest way.
fn march_past_towers(width: Size) {
  var rng = random.new(1)
  is_fast = List.filled_by(width, _ => List.filled_by(width, _ => rng.below(2) == 0))
  terrain = List.filled_by(width, row => {
    List.filled_by(width, column => {
      usual = if is_fast[row / patch_width][column / patch_width] { 0 } else { 2 }
      Size(if rng.chance(0.1) { rng.below(3) } else { usual })
    })
  })

  board = Board(terrain, [], [Gait { costs: [10, 17, 31], river: 0 }])
  var towers = List<Unit>()
  for row in patch_width / 2..width - patch_width / 2 + 1 by patch_width {
    for column in patch_width / 2..width - patch_width / 2 + 1 by patch_width {
      if not is_fast[row / patch_width][column / patch_width] { continue }
      towers.push(enemy(Cell(column, row), 0, [ordinary(1, 4)]))
    }
  }

  Console.print("A march past towers, across a board of width {width}")
  march(board, towers, Cell(width - 1, width - 1), percent: 70)
}

// A board keeps a bitboard for each different cost, and each wave looks at all that it can afford.
fn walk_over_many_costs(width: Size, kinds: Size) {
  var rng = random.new(1)
  terrain = List.filled_by(width, _ => List.filled_by(width, _ => Size(rng.below(kinds))))
  gait = Gait { costs: List.filled_by(kinds, kind => Cost.of(kinds + kind)), river: 0 }
  board = Board(terrain, [], [gait])
  unit = Unit { cell: Cell(width / 2, width / 2), side: 0, allowance: 20 * kinds }
  Console.print("A walk over {kinds} different costs, on a board of width {width}")
  _ = time("movement area", () => Placement(board, [unit]).movement_area(0))
}

// Each cell's cost is random, from 1 to the dearest, and then rounded up to a multiple of a step.
fn random_costs(width: Size, dearest: Size, step: Size) -> Board {
  var rng = random.new(1)
  terrain = List.filled_by(width, _ => List.filled_by(width, _ => Size(rng.below(dearest))))
  gait = Gait {
    costs: List.filled_by(dearest, kind => Cost.of((kind + 1).round_up(step))),
    river: 0,
  }

  Console.print("Costs up to {dearest} in steps of {step}, on a board of width {width}")
  time("board", () => Board(terrain, [], [gait]))
}

// With many costs, few routes to a cell tie, so there are more to weigh.
fn march_over_many_costs(step: Size) {
  board = random_costs(256, 1000, step)
  var towers = List<Unit>()
  for row in 4..256 by 8 {
    for column in 4..256 by 8 { towers.push(enemy(Cell(column, row), 0, [ordinary(1, 40)])) }
  }

  march(board, towers, Cell(255, 255), percent: 50)
}

// The sparse search moves every stop once for each cell of range.
fn strike_from_everywhere(width: Size) {
  board = firing_range(width, width, (_, _) => open)
  unit = friend(Cell(0, 0), unlimited, [ordinary(1, unlimited)])
  Console.print("A unit with no limit on its move or its range, on a board of width {width}")
  _ = time("movement area", () => Placement(board, [unit]).movement_area(0))
  _ = time("strike area", () => Placement(board, [unit]).strike_area(0))
}

fn woodland(edit rng: random.Rng, forests: F64) -> Size {
  if rng.chance(forests) { forest } else { open }
}

// Firing positions walk each line until something blocks it, so open ground is their hard case.
fn shoot_without_limit(width: Size, height: Size, forests: F64, allowance: Size) {
  var rng = random.new(1)
  board = firing_range(width, height, (_, _) => woodland(edit rng, forests))
  unit = friend(Cell(width / 2, height / 2), allowance, [direct(1, unlimited)])
  Console.print("Direct fire with {allowance} points, on {width} by {height} with {forests} forest")
  _ = time("strike area", () => Placement(board, [unit]).strike_area(0))
  _ = time("firing positions", () => Placement(board, [unit]).firing_positions(0, Cell(0, 0)))
}

// A strike area is slow if it has both many stops and many hidden cells, and those see a long way.
fn shoot_past_cover(name: Str, allowance: Size, range: (Size, Size), kind: fn(Int) -> Size) {
  board = firing_range(1000, 1000, (column, _) => kind(column))
  unit = friend(Cell(500, 500), allowance, [direct(range.0, range.1)])
  Console.print("Direct fire past {name}, with {allowance} points and a range of {range}")
  _ = time("strike area", () => Placement(board, [unit]).strike_area(0))
}

fn shoot_past_any_cover() {
  var rng = random.new(1)
  shoot_past_cover("a wall", unlimited, (1, unlimited), column => {
    if column == 750 { wall } else { open }
  })

  shoot_past_cover("thin forest and hills", 20, (1, unlimited), _ => {
    if rng.chance(0.005) { forest } else if rng.chance(0.1) { hill } else { open }
  })

  shoot_past_cover("forest", 200, (1, unlimited), _ => woodland(edit rng, 0.02))
  shoot_past_cover("forest", unlimited, (500, unlimited), _ => woodland(edit rng, 0.02))
  shoot_past_cover("dense forest", unlimited, (30, 40), _ => woodland(edit rng, 0.3))
}

fn is_wanted(part: Str) -> Bool { Env.args().all(name => name == part) }

fn main() {
  if is_wanted("towers") {
    for width in [128, 256, 500] { march_past_towers(width) }
  }

  if is_wanted("costs") {
    for kinds in [10, 1000, 65_536] { walk_over_many_costs(256, kinds) }
  }

  if is_wanted("board") {
    for step in [1000, 1] { _ = random_costs(1000, 10_000, step) }
  }

  if is_wanted("route") {
    for step in [100, 1] { march_over_many_costs(step) }
  }

  if is_wanted("range") {
    for width in [256, 1000] { strike_from_everywhere(width) }
  }

  if is_wanted("direct") {
    for width in [64, 256, 1000] {
      for forests in [0.0, 0.3] {
        for allowance in [0, 5, unlimited] { shoot_without_limit(width, width, forests, allowance) }
      }
    }

    shoot_without_limit(100_000, 1, 0.0, 0)
  }

  if is_wanted("cover") { shoot_past_any_cover() }
}

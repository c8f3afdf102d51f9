// Times a computer player's turns in some battles. The totals that it prints depend only on the
// answers, down to each route's cells, so a change that's only meant to be faster keeps them.
//
//     turns [TURNS]
import hexthreat { Attack, Board, Cell, Gait, Placement, River, Unit }
import random { Rng }

// With lines of fire, forests and hills block, archers are direct, and guns are direct and
// standing. With heights, hills are high too.
data Battle {
  width: Size,
  height: Size,
  units_per_side: Size,
  has_lines: Bool = false,
  has_heights: Bool = false,
}

const battles = [
  Battle { width: 30, height: 24, units_per_side: 20 },
  Battle { width: 64, height: 48, units_per_side: 40 },
  Battle { width: 128, height: 80, units_per_side: 100 },
  Battle { width: 30, height: 24, units_per_side: 20, has_lines: true },
  Battle { width: 64, height: 48, units_per_side: 40, has_lines: true },
  Battle { width: 128, height: 80, units_per_side: 100, has_lines: true },
  Battle { width: 30, height: 24, units_per_side: 20, has_lines: true, has_heights: true },
  Battle { width: 64, height: 48, units_per_side: 40, has_lines: true, has_heights: true },
]

const open = 0
const forest = 1
const hills = 2
const water = 3
const road = 4

const foot = 0
const horse = 1
const wheels = 2
const flight = 3

const gaits = [
  Gait { costs: [2, 4, 5, none, 1], river: 4 },
  Gait { costs: [2, 6, 7, none, 1], river: 6 },
  Gait { costs: [2, none, 8, none, 1], river: none },
  Gait { costs: [2, 2, 2, 2, 2], river: 0 },
]

fn is_road(cell: Cell) -> Bool { cell.row % 16 == 8 or cell.column % 20 == 10 }

fn any_terrain(edit rng: Rng, cell: Cell) -> Size {
  if is_road(cell) { return road }
  match rng.below(10) {
    0 | 1 => forest
    2 => hills
    3 => water
    else => open
  }
}

fn any_map(edit rng: Rng, battle: Battle) -> List<List<Size>> {
  List.filled_by(battle.height, row => {
    List.filled_by(battle.width, column => any_terrain(edit rng, Cell(column, row)))
  })
}

// Each river runs from north to south, and has a bridge wherever a road meets it.
fn rivers(battle: Battle) -> List<River> {
  var rivers = List<River>()
  for column in 15..battle.width by 30 {
    for row in 0..battle.height {
      cell = Cell(column, row)
      if not is_road(cell) { rivers.push(River { cell, side: :east }) }
      if row % 2 == 1 {
        rivers.extend([River { cell, side: :north_east }, River { cell, side: :south_east }])
      }
    }
  }

  rivers
}

fn blocking(battle: Battle) -> List<Size> {
  if battle.has_lines { [forest, hills] } else { [] }
}

fn high(battle: Battle) -> List<Size> {
  if battle.has_heights { [hills] } else { [] }
}

fn any_unit(edit rng: Rng, battle: Battle, number: Int, cell: Cell, side: Size) -> Unit {
  sword = Attack {}
  bow = Attack { min_range: 2, max_range: 3, is_direct: battle.has_lines }
  gun = Attack { ..bow, min_range: 3, max_range: 10, is_standing: battle.has_lines }
  unit = Unit { cell, side, allowance: rng.between(8, 12), gait: foot, attacks: [sword] }
  match number % 10 {
    0..=4 => unit
    5 | 6 => Unit { ..unit, attacks: [sword, bow] }
    7 => Unit { ..unit, allowance: rng.between(18, 24), gait: horse }
    8 => Unit { ..unit, allowance: 6, gait: wheels, attacks: [gun] }
    else => Unit {
      ..unit,
      allowance: rng.between(24, 36),
      gait: flight,
      attacks: [Attack { max_range: 2 }],
    }
  }
}

// Each army stands between a fifth and eleven twentieths of the way from its own edge.
fn armies(edit rng: Rng, battle: Battle, terrain: [List<Size>]) -> List<Unit> {
  var units = List<Unit>()
  for side in 0..2 {
    while units.size < (side + 1) * battle.units_per_side {
      depth = rng.between(battle.width / 5, battle.width * 11 / 20)
      cell =
        Cell(if side == 0 { depth } else { battle.width - 1 - depth }, rng.below(battle.height))
      if terrain[cell.row][cell.column] == water or units.any(unit => unit.cell == cell) {
        continue
      }

      units.push(any_unit(edit rng, battle, units.size, cell, side))
    }
  }

  units
}

data Tally { calls: Int = 0, total: Int = 0, time: Duration = 0s }

fn Tally.print(self, name: Str, turns: Int) {
  each = F64(@time.micros()) / F64(@calls)
  Console.print("  {@calls / turns} {name} a turn, {each.to_fixed(2)} us each, total {@total}")
}

// Imagines a unit on each of some cells, and adds up the threats to its whole side.
fn imagine(board: Board, edit units: [Unit], mover: Size, cells: [Cell], edit tally: Tally) {
  start = Clock.monotonic()
  (home, side) = (units[mover].cell, units[mover].side)
  for cell in cells {
    units[mover].cell = cell
    threats = Placement(board, units).threats_to(side)
    for unit in units {
      if unit.side == side { tally.total += threats.at(unit.cell) }
    }
  }

  units[mover].cell = home
  tally.calls += cells.size
  tally.time += Clock.monotonic() - start
}

fn find_routes(placement: Placement, mover: Size, cells: [Cell], edit tally: Tally) {
  start = Clock.monotonic()
  for tenth in 0..10 {
    goal = cells[cells.size * tenth / 10]
    route = placement.safest_route(mover, goal) else panic("the goal is in the movement area")
    tally.total += route.exposure + route.cost + route.cells.sum(cell => cell.column * cell.row)
  }

  tally.calls += 10
  tally.time += Clock.monotonic() - start
}

// Asks whether a unit has a clear line to each other unit, and where it could strike each from.
fn take_aim(placement: Placement, units: [Unit], mover: Size, edit lines: Tally, edit aims: Tally) {
  start = Clock.monotonic()
  lines.total += units.count(unit => placement.is_line_clear(units[mover].cell, unit.cell))
  middle = Clock.monotonic()
  aims.total += units.sum(unit => placement.firing_positions(mover, unit.cell).count())
  lines.calls += units.size
  lines.time += middle - start
  aims.calls += units.size
  aims.time += Clock.monotonic() - middle
}

// The sides take turns, and the armies are drawn up afresh for each.
fn fight(battle: Battle, turns: Int) {
  var rng = random.new(1), placements = Tally {}, routes = Tally {}
  var lines = Tally {}, aims = Tally {}
  terrain = any_map(edit rng, battle)
  start = Clock.monotonic()
  board = Board(terrain, rivers(battle), gaits, blocking(battle), high(battle))
  Console.print("{battle}, made in {Clock.monotonic() - start}")
  for turn in 0..turns {
    var units = armies(edit rng, battle, terrain)
    for mover in 0..units.size {
      if units[mover].side != turn % 2 { continue }
      cells = Placement(board, units).movement_area(mover).cells()
      imagine(board, edit units, mover, cells, edit placements)
      find_routes(Placement(board, units), mover, cells, edit routes)
      if battle.has_lines {
        take_aim(Placement(board, units), units, mover, edit lines, edit aims)
      }
    }
  }

  placements.print("placements", turns)
  routes.print("routes", turns)
  if battle.has_lines {
    lines.print("lines", turns)
    aims.print("firing positions", turns)
  }

  Console.print("  {(Clock.monotonic() - start) / turns} a turn")
}

fn main() {
  turns = Env.args().first()?.to_int() else 20
  for battle in battles { fight(battle, turns) }
}

// Times each kind of query on generated battles. The totals that it prints depend only on the
// answers, so they should be the same after a change that's only meant to be faster.
import hexthreat { Attack, Board, Cell, Direction, Gait, Placement, River, Unit }
import random { Rng }

// The board is a square. Each unit's allowance is between half of the given one and all of it.
data Battle { width: Size, units_per_side: Size, allowance: Size, placements: Size }

const battles = [
  Battle { width: 32, units_per_side: 20, allowance: 5, placements: 100_000 },
  Battle { width: 64, units_per_side: 50, allowance: 12, placements: 20_000 },
  Battle { width: 256, units_per_side: 200, allowance: 40, placements: 100 },
  Battle { width: 1000, units_per_side: 10_000, allowance: 8, placements: 100 },
]

// The kinds of terrain are grass, forest, hills and water.
const gaits = [
  Gait { costs: [1, 2, 3, none], river: 2 },
  Gait { costs: [1, 3, 4, none], river: none },
]

fn any_cell(edit rng: Rng, width: Size) -> Cell { Cell(rng.below(width), rng.below(width)) }

fn any_board(edit rng: Rng, width: Size) -> Board {
  kinds: List<Size> = [0, 0, 0, 0, 0, 0, 1, 1, 2, 3]
  terrain = List.filled_by(width, _ => List.filled_by(width, _ => kinds[rng.below(kinds.size)]))
  rivers = List.filled_by(width * width / 5, _ => {
    River { cell: any_cell(edit rng, width), side: Direction.all[rng.below(6)] }
  })

  Board(terrain, rivers, gaits)
}

// Returns a cell that isn't taken, and takes it.
fn claim_cell(edit rng: Rng, width: Size, edit taken: Set<Cell>) -> Cell {
  loop {
    cell = any_cell(edit rng, width)
    if taken.add(cell) { return cell }
  }
}

fn any_unit(edit rng: Rng, battle: Battle, cell: Cell, side: Size) -> Unit {
  Unit {
    cell,
    side,
    allowance: rng.between(battle.allowance / 2, battle.allowance),
    gait: rng.below(gaits.size),
    attacks: if rng.chance(0.3) {
      [Attack {}, Attack { min_range: 2, max_range: 2 }]
    } else {
      [Attack {}]
    },
  }
}

fn time<E>(name: Str, calls: Size, query: fn(Int) -> Int fails E) fails E {
  start = Clock.monotonic()
  var total = 0
  for call in 0..calls { total += query(call) }
  each = F64((Clock.monotonic() - start).micros()) / F64(calls)
  Console.print("  {name.pad_end(26)}{each.to_fixed(2).pad_start(10)} us   total {total}")
}

fn fight(battle: Battle) {
  var rng = random.new(1), taken = Set<Cell>()
  board = any_board(edit rng, battle.width)
  var units = List.filled_by(2 * battle.units_per_side, index => {
    cell = claim_cell(edit rng, battle.width, edit taken)
    any_unit(edit rng, battle, cell, index % 2)
  })

  free = List.filled_by(200, _ => claim_cell(edit rng, battle.width, edit taken))
  Console.print("{battle}")
  time("placement and threat map", battle.placements, call => {
    moved = call % units.size
    home = replace(edit units[moved].cell, free[call % free.size])
    threats = Placement(board, units).threats_to(0)
    units[moved].cell = home
    threats.at(home)
  })

  placement = Placement(board, units)
  time(
    "movement area",
    battle.placements,
    call => placement.movement_area(call % units.size).count(),
  )
  time("strike area", battle.placements, call => placement.strike_area(call % units.size).count())

  goals = List.filled_by(20, unit => rng.choice(placement.movement_area(unit).cells()))
  time("safest route", battle.placements / 5, call => {
    unit = call % goals.size
    route = placement.safest_route(unit, goals[unit] else panic("a unit can always stay put"))
    route?.exposure else panic("the goal is in the movement area")
  })
}

// One unit crosses the whole board, past towers that don't move. It's timed with all the points
// that it could want, and then with too few for the safest way, which is the hard case.
fn march(width: Size) {
  var rng = random.new(1), taken = Set<Cell>()
  board = any_board(edit rng, width)
  var units: List<Unit> = [Unit { cell: Cell(5, 5), side: 0, allowance: 1 << 56 }]
  taken.add(units[0].cell)
  for _ in 0..width * width / 100 {
    cell = claim_cell(edit rng, width, edit taken)
    units.push(Unit { cell, side: 1, allowance: 0, attacks: [Attack { max_range: 8 }] })
  }

  area = Placement(board, units).movement_area(0)
  goal = area.cells().last() else panic("a unit can always stay put")
  Console.print("A march across a board of width {width}")
  time("movement area", 1, _ => Placement(board, units).movement_area(0).count())
  for name in ["safest route", "safest route, in a hurry"] {
    time(name, 1, _ => {
      route = Placement(board, units).safest_route(0, goal) else panic("the goal is out of reach")
      units[0].allowance = route.cost * 9 / 10
      route.exposure
    })
  }
}

fn main() {
  for battle in battles { fight(battle) }
  for width in [64, 256, 500] { march(width) }
}

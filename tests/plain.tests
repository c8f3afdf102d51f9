// The plain version, written from the spec a cell at a time. It shares the package's data types,
// and calls none of its code.
import hexthreat { Cell, Direction, Unit }
import ./scenes { Scene }

pub type Rules { scene: Scene, rivers: Set<(Cell, Cell)> }

pub fn Rules.new(take scene: Scene) -> Rules {
  var rivers = Set<(Cell, Cell)>()
  for river in scene.rivers {
    across = beside(river.cell, river.side)
    rivers.extend([(river.cell, across), (across, river.cell)])
  }

  Rules { scene, rivers }
}

fn beside(cell: Cell, direction: Direction) -> Cell {
  west = if cell.row % 2 == 0 { cell.column - 1 } else { cell.column }
  match direction {
    :east => Cell { column: cell.column + 1, row: cell.row }
    :west => Cell { column: cell.column - 1, row: cell.row }
    :north_west => Cell { column: west, row: cell.row - 1 }
    :north_east => Cell { column: west + 1, row: cell.row - 1 }
    :south_west => Cell { column: west, row: cell.row + 1 }
    :south_east => Cell { column: west + 1, row: cell.row + 1 }
  }
}

// This goes by cube coordinates, which the package doesn't use.
fn distance(a: Cell, b: Cell) -> Int {
  x = (a.column - a.row.floor_div(2)) - (b.column - b.row.floor_div(2))
  z = a.row - b.row
  max(max(x.abs(), z.abs()), (x + z).abs())
}

// Returns what it costs a unit to go on from one cell to another, or none if it may not.
pub fn Rules.step(self, unit: Unit, start: Cell, end: Cell, is_first: Bool) -> Int? {
  if distance(start, end) != 1 { return none }
  for other in @scene.units {
    if other.side == unit.side { continue }
    if other.cell == end or (distance(other.cell, start) == 1 and not is_first) { return none }
  }

  gait = @scene.gaits[unit.gait]
  cost = try gait.costs[try (try @scene.terrain.get(end.row)).get(end.column)]
  if @rivers.has((start, end)) { cost + try gait.river } else { cost }
}

pub fn Rules.may_stop(self, unit: Unit, cell: Cell) -> Bool {
  cell == unit.cell or @scene.units.all(other => other.cell != cell)
}

// Returns the cells where a unit can end its move, in reading order.
pub fn Rules.stops(self, unit: Unit) -> List<Cell> {
  var cheapest = Map.of_pairs([(unit.cell, 0)]), queue = Deque<Cell>()
  queue.push_back(unit.cell)
  while queue.pop_front() is some(cell) {
    spent = cheapest.get(cell) else panic("a queued cell has been reached")
    for direction in Direction.all {
      next = beside(cell, direction)
      total = spent + (@step(unit, cell, next, spent == 0) else continue)
      if total > unit.allowance or (cheapest.get(next) is some(known) and known <= total) {
        continue
      }

      cheapest[next] = total
      queue.push_back(next)
    }
  }

  cheapest.keys().filter(cell => @may_stop(unit, cell)).sorted_by(cell => (cell.row, cell.column))
}

// Returns the cells that a unit can attack this turn, in reading order.
pub fn Rules.strikes(self, unit: Unit) -> List<Cell> {
  stops = @stops(unit)
  @scene.cells().filter(target => {
    unit.attacks.any(attack => {
      stops.any(stop => attack.min_range <= distance(stop, target) <= attack.max_range)
    })
  })
}

// Returns how many of a side's enemies can strike each cell, leaving out the cells that none can.
pub fn Rules.threats_to(self, side: Size) -> Map<Cell, Int> {
  var counts = Map<Cell, Int>()
  for unit in @scene.units {
    if unit.side == side { continue }
    for cell in @strikes(unit) { counts.increment(cell) }
  }

  counts
}

// Returns the least exposure, and then the least cost, with which a unit can stop on each cell. It
// keeps the least exposure for every cell and every exact number of points spent.
pub fn Rules.safest(self, unit: Unit, threats: Map<Cell, Int>) -> Map<Cell, (Int, Int)> {
  var by_spent = List.filled(unit.allowance + 1, Map<Cell, Int>()), best = Map<Cell, (Int, Int)>()
  by_spent[0][unit.cell] = 0
  for spent in 0..=unit.allowance {
    for cell, exposure in copy by_spent[spent] {
      if @may_stop(unit, cell) {
        edit known = best.get_or_insert(cell, (exposure, spent))
        if exposure < known.0 { known = (exposure, spent) }
      }

      for direction in Direction.all {
        next = beside(cell, direction)
        total = spent + (@step(unit, cell, next, spent == 0) else continue)
        if total > unit.allowance { continue }
        after = exposure + (threats.get(next) else 0)
        edit least = by_spent[total].get_or_insert(next, after)
        least = min(least, after)
      }
    }
  }

  best
}

// The plain version, written from the spec a cell at a time. It shares the package's data types,
// and calls none of its code.
import hexthreat { Attack, Cell, Direction, Unit }
import ./scenes { Scene }

pub type Rules { scene: Scene, rivers: Set<(Cell, Cell)> }

pub fn Rules.new(take scene: Scene) -> Rules {
  var rivers = Set<(Cell, Cell)>()
  for river in scene.rivers {
    across = beside(river.cell, river.side)
    rivers.extend([(river.cell, across), (across, river.cell)])
  }

  Rules { scene, rivers }
}

fn beside(cell: Cell, direction: Direction) -> Cell {
  west = if cell.row % 2 == 0 { cell.column - 1 } else { cell.column }
  match direction {
    :east => Cell { column: cell.column + 1, row: cell.row }
    :west => Cell { column: cell.column - 1, row: cell.row }
    :north_west => Cell { column: west, row: cell.row - 1 }
    :north_east => Cell { column: west + 1, row: cell.row - 1 }
    :south_west => Cell { column: west, row: cell.row + 1 }
    :south_east => Cell { column: west + 1, row: cell.row + 1 }
  }
}

// This goes by cube coordinates, which the package doesn't use.
fn distance(a: Cell, b: Cell) -> Int {
  x = (a.column - a.row.floor_div(2)) - (b.column - b.row.floor_div(2))
  z = a.row - b.row
  max(max(x.abs(), z.abs()), (x + z).abs())
}

// Returns what it costs a unit to go on from one cell to another, or none if it may not.
pub fn Rules.step(self, unit: Unit, start: Cell, end: Cell, is_first: Bool) -> Int? {
  if distance(start, end) != 1 { return none }
  for other in @scene.units {
    if other.side == unit.side { continue }
    if other.cell == end or (distance(other.cell, start) == 1 and not is_first) { return none }
  }

  gait = @scene.gaits[unit.gait]
  cost = try gait.costs[try (try @scene.terrain.get(end.row)).get(end.column)]
  if @rivers.has((start, end)) { cost + try gait.river } else { cost }
}

pub fn Rules.may_stop(self, unit: Unit, cell: Cell) -> Bool {
  cell == unit.cell or @scene.units.all(other => other.cell != cell)
}

// Returns the cells where a unit can end its move, in reading order.
pub fn Rules.stops(self, unit: Unit) -> List<Cell> {
  var cheapest = Map.of_pairs([(unit.cell, 0)]), queue = Deque<Cell>()
  queue.push_back(unit.cell)
  while queue.pop_front() is some(cell) {
    spent = cheapest.get(cell) else panic("a queued cell has been reached")
    for direction in Direction.all {
      next = beside(cell, direction)
      total = spent + (@step(unit, cell, next, spent == 0) else continue)
      if total > unit.allowance or (cheapest.get(next) is some(known) and known <= total) {
        continue
      }

      cheapest[next] = total
      queue.push_back(next)
    }
  }

  cheapest.keys().filter(cell => @may_stop(unit, cell)).sorted_by(cell => (cell.row, cell.column))
}

// The points whose x is `times` their y, give or take `radius`, are between two parallel edges of
// the hexagon around (0, 0). The three bands overlap in just that hexagon. Here x counts half
// cells, and y counts rows.
const bands = [(0, 1), (3, 2), (-3, 2)]

// A fraction of the way along a line. `whole` is positive.
data Part { part: Int, whole: Int }

fn Part.is_before(self, other: Part) -> Bool { @part * other.whole < other.part * @whole }

fn across(cell: Cell, times: Int) -> Int {
  2 * cell.column + cell.row.floor_mod(2) - times * cell.row
}

pub type Meeting = apart | inside | along_edge

// Cuts the line down to its part in each band in turn, and sees whether more than a point is left.
pub fn meeting(start: Cell, end: Cell, cell: Cell) -> Meeting {
  var first = Part { part: 0, whole: 1 }, last = Part { part: 1, whole: 1 }, is_on_rim = false
  for (times, radius) in bands {
    gap = across(cell, times) - across(start, times)
    speed = across(end, times) - across(start, times)
    if speed == 0 {
      if gap.abs() > radius { return :apart }
      if gap.abs() == radius { is_on_rim = true }
      continue
    }

    enters = Part { part: gap * speed.sign() - radius, whole: speed.abs() }
    leaves = Part { part: gap * speed.sign() + radius, whole: speed.abs() }
    if first.is_before(enters) { first = enters }
    if leaves.is_before(last) { last = leaves }
  }

  if not first.is_before(last) { :apart } else if is_on_rim { :along_edge } else { :inside }
}

fn Rules.kind(self, cell: Cell) -> Size? { try (try @scene.terrain.get(cell.row)).get(cell.column) }

fn Rules.is_high(self, cell: Cell) -> Bool { @kind(cell) is some(kind) and @scene.high.has(kind) }

fn Rules.blocks(self, cell: Cell, vacated: Cell?, is_raised: Bool) -> Bool {
  kind = @kind(cell) else return true
  if @scene.blocking.has(kind) { return true }
  not is_raised and vacated != cell and @scene.units.any(unit => unit.cell == cell)
}

// Says whether a line is clear, when a unit may have left its cell. It spreads from the start to
// every cell that the line meets.
pub fn Rules.is_clear(self, start: Cell, end: Cell, vacated: Cell? = none) -> Bool {
  if @kind(start) is none or @kind(end) is none { return false }
  is_raised = @is_high(start) or @is_high(end)
  var met: List<Cell> = [start], at = 0
  while met.get(at) is some(reached) {
    cell = reached
    at += 1
    is_obstacle = cell != start and cell != end and @blocks(cell, vacated, is_raised)
    here = meeting(start, end, cell)
    if is_obstacle and here is :inside { return false }
    for direction in Direction.all {
      next = beside(cell, direction)
      there = meeting(start, end, next)
      if there is :apart { continue }
      if is_obstacle and there is :along_edge and @blocks(next, vacated, is_raised) { return false }

      met.push_unique(next)
    }
  }

  true
}

fn Rules.can_use(self, unit: Unit, attack: Attack, stop: Cell, target: Cell) -> Bool {
  if attack.is_standing and stop != unit.cell { return false }
  attack.min_range <= distance(stop, target) <= attack.max_range
    and (not attack.is_direct or @is_clear(stop, target, vacated: unit.cell))
}

// Returns the cells that a unit can attack this turn, in reading order.
pub fn Rules.strikes(self, unit: Unit) -> List<Cell> {
  stops = @stops(unit)
  @scene.cells().filter(target => {
    unit.attacks.any(attack => { stops.any(stop => @can_use(unit, attack, stop, target)) })
  })
}

// Returns the cells from which a unit can attack a target this turn, in reading order.
pub fn Rules.firing_positions(self, unit: Unit, target: Cell) -> List<Cell> {
  if @kind(target) is none { return [] }
  @stops(unit).filter(stop => unit.attacks.any(attack => @can_use(unit, attack, stop, target)))
}

// Returns how many of a side's enemies can strike each cell, leaving out the cells that none can.
pub fn Rules.threats_to(self, side: Size) -> Map<Cell, Int> {
  var counts = Map<Cell, Int>()
  for unit in @scene.units {
    if unit.side == side { continue }
    for cell in @strikes(unit) { counts.increment(cell) }
  }

  counts
}

// Returns the threats that a unit's routes are exposed to, which are counted with it off the board.
pub fn Rules.threats_without(self, mover: Unit) -> Map<Cell, Int> {
  others = @scene.units.filter(unit => unit.cell != mover.cell)
  Rules(Scene { ..@scene, units: others }).threats_to(mover.side)
}

// Returns the least exposure, and then the least cost, with which a unit can stop on each cell. It
// keeps the least exposure for every cell and every exact number of points spent.
pub fn Rules.safest(self, unit: Unit, threats: Map<Cell, Int>) -> Map<Cell, (Int, Int)> {
  var by_spent = List.filled(unit.allowance + 1, Map<Cell, Int>()), best = Map<Cell, (Int, Int)>()
  by_spent[0][unit.cell] = 0
  for spent in 0..=unit.allowance {
    for cell, exposure in copy by_spent[spent] {
      if @may_stop(unit, cell) {
        edit known = best.get_or_insert(cell, (exposure, spent))
        if exposure < known.0 { known = (exposure, spent) }
      }

      for direction in Direction.all {
        next = beside(cell, direction)
        total = spent + (@step(unit, cell, next, spent == 0) else continue)
        if total > unit.allowance { continue }
        after = exposure + (threats.get(next) else 0)
        edit least = by_spent[total].get_or_insert(next, after)
        least = min(least, after)
      }
    }
  }

  best
}

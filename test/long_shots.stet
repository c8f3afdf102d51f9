// Times long direct attacks in the built package, and checks their answers. Each limit is counted
// in a yardstick that's timed on this machine, so a slow one gets longer.
import hexthreat { Board, Cell, Placement, Unit }
import random { Rng }
import /tests/fixtures { direct, enemy, firing_range, forest, friend, hill, open, unlimited, wall }

const any_range = direct(1, unlimited)

fn cells_of(board: Board) -> List<Cell> {
  List.filled_by(board.width() * board.height(), at => Cell(at % board.width(), at / board.width()))
}

// The yardstick is how long it takes to walk a quarter of a million lines, which is under a second.
data Timer { yardstick: Duration }

fn Timer.new() -> Timer {
  board = firing_range(500, 500, (_, _) => open)
  (placement, cells) = (Placement(board, []), cells_of(board))
  start = Clock.monotonic()
  check("the yardstick", cells.all(cell => placement.is_line_clear(Cell(250, 250), cell)))
  Timer { yardstick: Clock.monotonic() - start }
}

fn Timer.time<T, E>(self, name: Str, yardsticks: Int, query: fn() -> T fails E) -> T fails E {
  start = Clock.monotonic()
  answer = query()
  (taken, limit) = (Clock.monotonic() - start, @yardstick * yardsticks)
  Console.print("{name.pad_end(24)}{taken} of {limit}")
  if taken > limit { panic("that took too long") }
  answer
}

fn check(name: Str, is_right: Bool) {
  if not is_right { panic("{name} has the wrong answer") }
}

fn check_area(timer: Timer, name: Str, yardsticks: Int, board: Board, unit: Unit, count: Int) {
  struck = timer.time(name, yardsticks, () => Placement(board, [unit]).strike_area(0))
  check(name, struck.count() == count)
}

fn check_small_wall(timer: Timer) {
  board = firing_range(256, 256, (column, _) => if column == 192 { wall } else { open })
  units = [friend(Cell(128, 128), 40, [any_range]), enemy(Cell(250, 5), 1)]
  placement = Placement(board, units)
  threats = timer.time("threats behind a wall", 1, () => placement.threats_to(1))
  check("that map", threats.at_least(1).count() == 49_376 and threats.at_least(2).count() == 0)
  route = timer.time("a step behind a wall", 1, () => placement.safest_route(1, Cell(251, 5)))
  check("that route", route?.cost == 1 and route?.exposure == 0)
  fast = Unit { ..units[0], allowance: unlimited }
  check_area(timer, "a wall and any move", 8, board, fast, 49_408)
}

fn check_large_boards(timer: Timer) {
  slow = friend(Cell(500, 500), 20, [any_range])
  fast = Unit { ..slow, allowance: unlimited }
  walled = firing_range(1000, 1000, (column, _) => if column == 750 { wall } else { open })
  check_area(timer, "a long wall", 11, walled, slow, 750_694)

  block = firing_range(1000, 1000, (c, r) => {
    if 125 <= c <= 134 and 125 <= r <= 134 { wall } else { open }
  })

  check_area(timer, "a block and any move", 14, block, fast, 999_936)

  woods = firing_range(1000, 1000, (c, r) => {
    if (c * c + 3 * r * r + c * r + c) % 53 == 0 { forest } else { open }
  })

  check_area(timer, "scattered forest", 12, woods, slow, 283_934)

  plain = firing_range(1000, 1000, (_, _) => open)
  distant = Unit { ..fast, attacks: [direct(1000, unlimited)] }
  check_area(timer, "a least range", 14, plain, distant, 749_500)
}

// The armies face each other across the middle of a board that's 256 wide.
fn soldier_at(cell: Cell) -> Unit {
  Unit { cell, side: cell.column / 128, allowance: 10, attacks: [direct(1, 400)] }
}

fn check_armies(timer: Timer) {
  board = firing_range(256, 256, (_, _) => open)
  cells = cells_of(board)
  units = cells.filter(cell => cell.column % 16 == 8 and cell.row % 16 == 8).map(soldier_at)

  threats = timer.time("two armies", 11, () => Placement(board, units).threats_to(0))
  check("their total", cells.sum(cell => threats.at(cell)) == 8_228_699)
  check("a corner", threats.at(Cell(0, 0)) == 121 and threats.at(Cell(255, 255)) == 128)
  check("their overlap", threats.at_least(128).count() == 39_833)
}

// Of the scenes that were tried, this kind gains the least over walking lines.
fn check_scattered_armies(timer: Timer) {
  var rng = random.new(1)
  board = firing_range(256, 256, (_, _) => {
    if rng.chance(0.01) { forest } else if rng.chance(0.1) { hill } else { open }
  })

  units = rng.sample(cells_of(board), 64).map(soldier_at)

  placement = Placement(board, units)
  threats = timer.time("armies, woods and hills", 20, () => placement.threats_to(0))
  for cell in rng.sample(cells_of(board), 100) {
    strikers = List.filled_by(units.size, index => {
      units[index].side == 1 and placement.firing_positions(index, cell).count() > 0
    })

    check("a count", threats.at(cell) == strikers.count(can_strike => can_strike))
  }
}

// What hides part of a drawn board from its unit. A fence is a wall with gaps, and a rank is a wall
// of units.
type Cover = nothing | wall | fence | pen | block | woods | rank

// Draws a board whose cover is anywhere and at any angle, and a unit that's somewhere on it.
fn any_scene(edit rng: Rng, cover: Cover) -> (Board, List<Unit>) {
  (home, spot) = (Cell(rng.below(256), rng.below(256)), Cell(rng.below(256), rng.below(256)))
  (east, south, size) = (rng.between(-8, 8), rng.between(1, 8), rng.between(10, 100))
  hills = [0.0, 0.05, 0.5][rng.below(3)]
  min_range = if cover is :nothing { rng.between(200, 350) } else { [1, 1, 50][rng.below(3)] }
  allowance = [20, 60, unlimited][rng.below(3)]
  var units: List<Unit> = [friend(home, allowance, [direct(min_range, unlimited)])]
  kinds = List.filled_by(256 * 256, at => {
    cell = Cell(at % 256, at / 256)
    aside = east * (cell.column - spot.column) + south * (cell.row - spot.row)
    is_in_line = aside.abs() < east.abs() + south
    match cover {
      :nothing => {}
      :wall => if is_in_line { return wall }
      :fence => if is_in_line and rng.chance(0.9) { return wall }
      :pen => if cell.distance(home) == size { return wall }
      :block => if cell.distance(spot) < size { return wall }
      :woods => if rng.below(size) == 0 { return forest }
      :rank => if is_in_line and cell != home { units.push(enemy(cell)) }
    }

    if rng.chance(hills) { hill } else { open }
  })

  (firing_range(256, 256, (column, row) => kinds[row * 256 + column]), units)
}

fn check_any_scenes(timer: Timer) {
  var rng = random.new(1)
  for cover in Cover.all {
    for number in 0..6 {
      (board, units) = any_scene(edit rng, cover)
      (name, placement) = ("{cover.name} {number}", Placement(board, units))
      struck = timer.time(name, 3, () => placement.strike_area(0))
      targets = rng.sample(cells_of(board), 20)
      check(name, targets.filter(cell => struck.has(cell)) == walk_to(targets, board, units))
    }
  }
}

// Returns the targets that unit 0 can strike, by walking lines from its stops.
fn walk_to(targets: [Cell], board: Board, units: [Unit]) -> List<Cell> {
  stops = Placement(board, units).movement_area(0).cells()
  (others, min_range) = (Placement(board, units[1..]), units[0].attacks[0].min_range)
  targets.filter(target => {
    stops.any(stop => stop.distance(target) >= min_range and others.is_line_clear(stop, target))
  })
}

fn main() {
  timer = Timer()
  check_small_wall(timer)
  check_large_boards(timer)
  check_armies(timer)
  check_scattered_armies(timer)
  check_any_scenes(timer)
}

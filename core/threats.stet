// How many enemies can strike each cell.
import ./area { Area, Piece }
import ./board { Board }
import ./findings { Findings }
import ./grid { Cell }
import ./places { Bounds }
import ./numbers { Numbers, count_digits }
import ./rules
import ./strikes { Spotter }
import ./units { Occupancy, Unit }

pub type ThreatMap { counts: Numbers }

internal spec fn ThreatMap.count(self, cell: Cell) -> Int {
  if @has(cell) { @counts.value(cell) } else { 0 }
}

internal spec fn ThreatMap.has(self, cell: Cell) -> Bool { @counts.layout.has(cell) }

// Counts a side's enemies. Each one's attacks are merged into one set of cells before that's added,
// which is why it can't count twice. If there are bounds, it leaves out the enemies that are too
// far from them, so the counts are only right within those.
internal inline fn ThreatMap.of(
  board: Board,
  occupancy: Occupancy,
  units: [Unit],
  side: Size,
  bounds: Bounds?,
) -> ThreatMap {
  proved require every unit in units { unit.side == side or occupancy.suits(board, unit) }
  claim every cell: Cell { result.has(cell) == board.has(cell) }
  claim every cell: Cell {
    if is_asked(board, bounds, cell) {
      result.count(cell) == rules.strikers(board, occupancy.units, units, side, cell)
    }
  }

  var spotter = Spotter(board, occupancy)
  var found = Findings.counts(Numbers.for_counting(board.layout, units.size))
  for at, unit in units {
    invariant found is :counts(_) and found.is_ready(board.layout)
    invariant every cell: Cell {
      if is_asked(board, bounds, cell) {
        found.tally(cell) == rules.strikers(board, occupancy.units, units[..at], side, cell)
      }
    }

    if unit.side == side { continue }
    if bounds is some(near) and not may_strike(board, occupancy, unit, near) { continue }
    spotter.find_strikes(unit, edit found)
  }

  ThreatMap { counts: found.into_counts() }
}

// This is only false if the enemy is too far away, even on the cheapest ground.
inline fn may_strike(board: Board, occupancy: Occupancy, enemy: Unit, bounds: Bounds) -> Bool {
  proved require occupancy.suits(board, enemy)
  claim every cell: Cell {
    if bounds.has(cell) and occupancy.move(board, enemy).can_strike(cell) { result }
  } by {
    rules.strikes_are_near(occupancy.move(board, enemy), cell)
  }

  steps = bounds.gap_to(enemy.cell) - enemy.longest_range()
  steps <= enemy.allowance and steps <= enemy.most_steps(board)
}

// Returns how many enemies can strike a cell. None can strike one that's off the board.
pub inline fn ThreatMap.at(self, cell: Cell) -> Int {
  claim result == @count(cell)

  if @counts.layout.has(cell) { @counts.get<count_digits>(cell) } else { 0 }
}

// Returns the cells that this many enemies or more can strike.
pub fn ThreatMap.at_least(self, enemies: Size) -> Area {
  claim every cell: Cell {
    result.holds(cell) == (@has(cell) and @count(cell) >= enemies)
  }

  layout = @counts.layout
  var pieces = List<Piece>()
  for row in 0..layout.height {
    for strip in 0..layout.strips {
      invariant @are_listed(pieces, enemies, row, strip)

      proof area.piece_is_word(layout, Piece { row, strip, bits: 0 })
      bits = @counts.at_least(layout.index(strip, row), enemies) & layout.bits_on_board(strip, row)
      if bits != 0 { pieces.push(Piece { row, strip, bits }) }
    }
  }

  Area.of(pieces)
}

spec fn is_asked(board: Board, bounds: Bounds?, cell: Cell) -> Bool {
  board.has(cell) and if bounds is some(near) { near.has(cell) }
}

// The pieces have the cells with enough threats, up to a strip of a row.
spec fn ThreatMap.are_listed(self, pieces: [Piece], enemies: Int, row: Int, strip: Int) -> Bool {
  area.are_apart(pieces)
    and (every piece in pieces {
      piece.row < row or (piece.row == row and piece.strip < strip)
    })
    and every cell: Cell {
      (any piece in pieces { piece.holds(cell) })
        == (@has(cell)
          and @count(cell) >= enemies
          and (cell.row < row or (cell.row == row and cell.column >> 5 < strip)))
    }
}

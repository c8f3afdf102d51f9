// How many enemies can strike each cell.
import ./area { Area, Piece }
import ./board { Board }
import ./grid { Cell }
import ./numbers { Numbers, count_digits }
import ./scout
import ./units { Occupancy, Unit }

pub type ThreatMap { counts: Numbers }

// Counts the units that pass a test. Each one's attacks are merged into one set of
// cells before that's added, which is why it can't count twice.
internal fn ThreatMap.of(
  board: Board,
  occupancy: Occupancy,
  units: [Unit],
  is_counted: fn(Unit) -> Bool,
) -> ThreatMap {
  proved require every unit in units { occupancy.suits(board, unit) or not is_counted(unit) }

  ThreatMap { counts: scout.counts(board, occupancy, units, is_counted) }
}

// Returns how many enemies can strike a cell. None can strike one that's off the board.
pub inline fn ThreatMap.at(self, cell: Cell) -> Int {
  if @counts.layout.has(cell) { @counts.get<count_digits>(cell) } else { 0 }
}

// Returns the cells that this many enemies or more can strike.
pub fn ThreatMap.at_least(self, enemies: Size) -> Area {
  layout = @counts.layout
  var pieces = List<Piece>()
  for row in 0..layout.height {
    for strip in 0..layout.strips {
      bits = @counts.at_least(layout.index(strip, row), enemies) & layout.bits_on_board(strip, row)
      if bits != 0 { pieces.push(Piece { row, strip, bits }) }
    }
  }

  Area.of(pieces)
}

// Units, attacks and boards for the tests, the scripts and the benchmarks. A built program can't
// import a .tests file, so they're in a module.
import hexthreat { Attack, Board, Cell, Gait, Unit }

// The largest allowance or range.
pub const unlimited = 1 << 56

pub fn ordinary(min_range: Size, max_range: Size) -> Attack { Attack { min_range, max_range } }

pub fn direct(min_range: Size, max_range: Size) -> Attack {
  Attack { min_range, max_range, is_direct: true }
}

pub fn standing(min_range: Size, max_range: Size) -> Attack {
  Attack { min_range, max_range, is_standing: true }
}

// A unit of side 0.
pub fn friend(cell: Cell, allowance: Size = 0, attacks: [Attack] = []) -> Unit {
  Unit { cell, side: 0, allowance, attacks }
}

// A unit of side 1.
pub fn enemy(cell: Cell, allowance: Size = 0, attacks: [Attack] = []) -> Unit {
  Unit { cell, side: 1, allowance, attacks }
}

// The kinds of terrain on a firing range. Forests and walls block fire, and hills are high. Walls
// are closed, and the rest cost 1.
pub const open = 0
pub const forest = 1
pub const wall = 2
pub const hill = 3

// The function gives the kind of terrain at a column and a row. Hills are only named as high if
// there are some, since a board with no high ground is quicker.
pub fn firing_range(width: Size, height: Size, kind: fn(Int, Int) -> Size) -> Board {
  terrain = List.filled_by(height, row => List.filled_by(width, column => kind(column, row)))
  high: List<Size> = if terrain.any(kinds => kinds.has(hill)) { [hill] } else { [] }
  Board(terrain, [], [Gait { costs: [1, 1, none, 1], river: 0 }], [forest, wall], high)
}

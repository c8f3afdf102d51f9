// Units and attacks for the tests, the scripts and the benchmarks. A built program can't import a
// .tests file, so they're in a module.
import hexthreat { Attack, Cell, Unit }

// The largest allowance or range.
pub const unlimited = 1 << 56

pub fn ordinary(min_range: Size, max_range: Size) -> Attack { Attack { min_range, max_range } }

pub fn direct(min_range: Size, max_range: Size) -> Attack {
  Attack { min_range, max_range, is_direct: true }
}

pub fn standing(min_range: Size, max_range: Size) -> Attack {
  Attack { min_range, max_range, is_standing: true }
}

// A unit of side 0.
pub fn friend(cell: Cell, allowance: Size = 0, attacks: [Attack] = []) -> Unit {
  Unit { cell, side: 0, allowance, attacks }
}

// A unit of side 1.
pub fn enemy(cell: Cell, allowance: Size = 0, attacks: [Attack] = []) -> Unit {
  Unit { cell, side: 1, allowance, attacks }
}

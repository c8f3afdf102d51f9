// The rules of NOTES.md, a cell at a time. The package's claims are written in these terms, which
// are never compiled, and which know nothing of bitboards.
import ./grid { Cell, Direction }
import ./units { Unit }

pub spec fn is_taken(units: [Unit], cell: Cell) -> Bool {
  opaque

  any unit in units { unit.cell == cell }
}

pub spec fn is_enemy(units: [Unit], side: Int, cell: Cell) -> Bool {
  opaque

  any unit in units { unit.cell == cell and unit.side != side }
}

pub spec fn is_zone(units: [Unit], side: Int, cell: Cell) -> Bool {
  opaque

  cell.is_finite() and any direction: Direction { is_enemy(units, side, cell.neighbor(direction)) }
}

// The units that are left when one has gone from a cell.
pub spec fn others(units: [Unit], cell: Cell) -> [Unit] { units.filter(unit => unit.cell != cell) }

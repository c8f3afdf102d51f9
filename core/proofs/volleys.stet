// How far each side of the race has got.
part of volleys

// Only targets have been added, and they include all that the tried origins can hit.
spec fn is_under_way(
  sight: Sight,
  attack: Attack,
  origins: [Piece],
  before: Canvas,
  struck: Canvas,
  untried: [Cell],
) -> Bool {
  struck.layout == before.layout
    and (every cell: Cell {
      if before.holds(cell) {
        struck.holds(cell)
      } else if struck.holds(cell) {
        hits_from_origins(sight, attack, origins, cell)
      }
    })
    and every stop: Cell {
      if untried.has(stop) {
        any_holds(origins, stop)
      } else if any_holds(origins, stop) {
        every cell: Cell {
          if hits_from_cell(sight, attack, stop, cell) { struck.holds(cell) }
        }
      }
    }
}

// Each target that comes before a cell has been added.
spec fn is_done_before(
  sight: Sight,
  attack: Attack,
  origins: [Piece],
  struck: Canvas,
  next: Cell,
) -> Bool {
  every cell: Cell {
    if hits_from_origins(sight, attack, origins, cell)
        and (cell.row, cell.column) < (next.row, next.column) {
      struck.holds(cell)
    }
  }
}

proof fn shots_go_both_ways(sight: Sight, attack: Attack, target: Cell) {
  claim every stop: Cell {
    hits_from_cell(sight, attack, stop, target) == hits_from_cell(sight, attack, target, stop)
  } by {
    lines.lines_go_both_ways(sight.board, sight.units, stop, target)
  }
}

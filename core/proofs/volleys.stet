// How far each side of the race has got.
part of volleys

spec fn Volley.hits(self, cell: Cell) -> Bool { hits_from_origins(@sight, @attack, @origins, cell) }

spec fn Volley.is_of(self, sight: Sight, attack: Attack, origins: [Piece]) -> Bool {
  identical(@sight, sight) and @attack == attack and @origins == origins
}

// Only how far it has got may differ.
spec fn Volley.is_like(self, other: Volley) -> Bool {
  identical(self, Volley { ..other, untried: @untried, rng: @rng, lamp: @lamp, race: @race })
}

// The canvas has just its origins, and each of its bounds has all that it should.
spec fn Volley.is_valid(self) -> Bool {
  board = @sight.board
  @attack.is_direct and @origin_canvas.layout == board.layout and every cell: Cell {
    @origin_canvas.holds(cell) == any_holds(@origins, cell)
      and (if any_holds(@origins, cell) { board.has(cell) and @around_origins.surrounds(cell) })
      and (if board.has(cell) { @everywhere.surrounds(cell) })
      and (if @hits(cell) { @rows.has(cell.row) and @columns.has(cell.column) })
      and if @rows.has(cell.row) and @columns.has(cell.column) { board.has(cell) }
  }
}

// Only targets have been added, and they include all that the tried origins can hit.
spec fn Volley.is_under_way(self, before: Canvas, struck: Canvas) -> Bool {
  @is_valid()
    and struck.layout == @sight.board.layout
    and (every cell: Cell {
      if before.holds(cell) { struck.holds(cell) } else if struck.holds(cell) { @hits(cell) }
    })
    and every origin: Cell {
      if @untried.has(origin) {
        any_holds(@origins, origin)
      } else if any_holds(@origins, origin) {
        every cell: Cell {
          if hits_from_cell(@sight, @attack, origin, cell) { struck.holds(cell) }
        }
      }
    }
}

// Each target that comes before a cell has been added.
spec fn Volley.is_done_before(self, struck: Canvas, next: Cell) -> Bool {
  every cell: Cell {
    if @hits(cell) and (cell.row, cell.column) < (next.row, next.column) { struck.holds(cell) }
  }
}

proof fn shots_go_both_ways(sight: Sight, attack: Attack, target: Cell) {
  claim every origin: Cell {
    hits_from_cell(sight, attack, origin, target) == hits_from_cell(sight, attack, target, origin)
  } by {
    rules.lines_go_both_ways(sight.board, sight.units, origin, target)
  }
}

// What the rules say of a line of fire, in terms of its offset from each cell's center. Both the
// walk (lines.stet) and the beams (beams.stet) are proved from this.
part of rules

// One cell stops a line that's taken to be raised or not.
pub spec fn Line.is_stopped_at(
  self,
  board: Board,
  units: [Unit],
  raised: Bool,
  cell: Cell,
) -> Bool {
  opaque

  @passes(cell)
    and blocks(board, units, cell, raised)
    and (@crosses(cell) or any side: Direction {
      @follows(cell, side) and blocks(board, units, cell.neighbor(side), raised)
    })
}

pub spec fn Line.gets_through(self, board: Board, units: [Unit], raised: Bool) -> Bool {
  opaque

  every cell: Cell { not @is_stopped_at(board, units, raised, cell) }
}

pub proof fn clear_lines_get_through(board: Board, units: [Unit], line: Line) {
  spec raised = is_raised(board, line)
  claim is_clear(board, units, line)
    == (board.has(line.start) and board.has(line.end) and line.gets_through(board, units, raised))

  unfold is_clear(board, units, line)
  unfold line.gets_through(board, units, raised)
}

// How far a step goes to the right of the line.
pub spec fn Line.drift(self, side: Direction) -> Int {
  (east, south) = (@end.half_cells() - @start.half_cells(), @end.row - @start.row)
  match side {
    :east => -2 * south
    :south_east => east - south
    :south_west => east + south
    :west => 2 * south
    :north_west => south - east
    :north_east => -east - south
  }
}

// A cell's half width across the line, in thirds. No corner's offset differs more than this from
// its center's.
pub spec fn Line.half_width(self) -> Int {
  (x, y) = ((@end.half_cells() - @start.half_cells()).abs(), (@end.row - @start.row).abs())
  x + max(x, 3 * y)
}

// It's parallel to the edge on one side of a cell, so it drifts as far to both of that edge's ends.
pub spec fn Line.is_parallel(self, side: Direction) -> Bool {
  @drift(side.opposite().clockwise().clockwise()) == @drift(side.clockwise())
}

pub proof fn a_step_drifts(line: Line, cell: Cell, side: Direction) {
  require cell.is_finite()
  claim line.offset(cell.neighbor(side)) == line.offset(cell) + line.drift(side)
}

proof fn corner_is_known(line: Line, cell: Cell, side: Direction) {
  require cell.is_finite()
  claim line.corner(cell, side)
    == 3 * line.offset(cell) + line.drift(side) + line.drift(side.clockwise())

  // A corner is between a cell and two of its neighbors.
  a_step_drifts(line, cell, side)
  a_step_drifts(line, cell, side.clockwise())
}

// A line crosses a cell if it's less than half a width from its center.
pub proof fn crossing_is_known(line: Line, cell: Cell) {
  require cell.is_finite()
  claim line.crosses(cell) == (3 * line.offset(cell).abs() < line.half_width())

  corner_is_known(line, cell, :east)
  corner_is_known(line, cell, :south_east)
  corner_is_known(line, cell, :south_west)
  corner_is_known(line, cell, :west)
  corner_is_known(line, cell, :north_west)
  corner_is_known(line, cell, :north_east)
}

// A line follows an edge if it goes through its middle, and is parallel to it.
pub proof fn edge_is_known(line: Line, cell: Cell, side: Direction) {
  require cell.is_finite()
  claim line.follows(cell, side)
    == (line.offset(cell) + line.offset(cell.neighbor(side)) == 0 and line.is_parallel(side))

  // An edge begins at the corner that ends the one before it.
  spec before = side.opposite().clockwise().clockwise()
  prove before.clockwise() == side
  prove line.follows(cell, side)
    == (line.corner(cell, before) == 0 and line.corner(cell, side) == 0)
  a_step_drifts(line, cell, side)
}

// Turning a line around only swaps its left and its right.
pub proof fn lines_go_both_ways(board: Board, units: [Unit], start: Cell, end: Cell) {
  spec (line, back) = (Line { start, end }, Line { start: end, end: start })
  claim is_clear(board, units, line) == is_clear(board, units, back)

  prove every cell: Cell { back.offset(cell) == -line.offset(cell) }
  prove every cell: Cell { back.passes(cell) == line.passes(cell) }
  prove every cell: Cell {
    if cell.is_finite() { back.crosses(cell) == line.crosses(cell) }
  }

  prove every cell: Cell {
    every side: Direction {
      if cell.is_finite() { back.follows(cell, side) == line.follows(cell, side) }
    }
  }
}

// A wall stops any line, and nothing else stops one from high ground.
pub proof fn walls_decide(board: Board, units: [Unit], line: Line) {
  claim if is_walled_off(board, line) { not is_clear(board, units, line) }
  claim if board.has(line.start) and board.has(line.end) and board.is_high(line.start) {
    is_clear(board, units, line) or is_walled_off(board, line)
  }

  unfold is_walled_off(board, line)
  unfold is_clear(board, units, line)
}

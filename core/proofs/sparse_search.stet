// Why the sparse search finds just the cells that the rules allow.
part of sparse_search

spec fn Sweep.has_layout(self, layout: Layout) -> Bool {
  @reached.layout == layout
    and @wave.layout == layout
    and @dry.layout == layout
    and @wet.layout == layout
}

spec fn first_hold(pieces: [Piece], count: Int, cell: Cell) -> Bool {
  any i in 0..min(count, pieces.size) { pieces[i].holds(cell) }
}

proof fn all_hold(pieces: [Piece]) {
  claim every cell: Cell {
    any_holds(pieces, cell) == first_hold(pieces, pieces.size, cell)
  }
}

proof fn plane_masks_piece(layout: Layout, words: [u32], offset: Int, piece: Piece, mask: u32) {
  require piece.is_on(layout), words.get(offset + piece.strip * layout.stride + piece.row) == mask
  claim every cell: Cell {
    if piece.holds(cell) {
      has_bit32(mask, cell.column & 31) == layout.bit(words, offset, cell)
    }
  }
}

proof fn steps_come_back(piece: Piece, direction: Direction, part: Int, enemies: Piece) {
  require 0 <= piece.strip < 1 << 56, 0 <= piece.row < 1 << 56, 0 <= part < 2

  spec (beside, back) = (piece.step(direction)[part], enemies.step(direction.opposite()))

  require enemies.row == beside.row, enemies.strip == beside.strip, enemies.bits & ~beside.bits == 0

  claim every cell: Cell {
    if piece.is_at(cell) {
      has_bit32(back[0].bits | back[1].bits, cell.column & 31)
        == enemies.holds(cell.neighbor(direction))
    }
  }
}

// A step from a piece leads to a cell, in one of the first few directions, and over a river or not.
spec fn steps_to(board: Board, piece: Piece, directions: Int, is_wet: Bool, cell: Cell) -> Bool {
  opaque

  board.has(cell) and any side: Direction {
    Int(side.opposite()) < directions
      and piece.holds(cell.neighbor(side))
      and board.river(cell.neighbor(side), side.opposite()) == is_wet
  }
}

proof fn one_more_direction(board: Board, piece: Piece, at: Int, is_wet: Bool, part: Piece) {
  require 0 <= at < 6

  spec direction = Direction.all[at]

  require every cell: Cell {
    part.holds(cell) == (piece.holds(cell) and board.river(cell, direction) == is_wet)
  }

  claim every cell: Cell {
    steps_to(board, piece, at + 1, is_wet, cell)
      == (steps_to(board, piece, at, is_wet, cell)
        or board.has(cell) and part.holds(cell.neighbor(direction.opposite())))
  }
}

// A step from one of a wave's first few pieces lands on a cell.
spec fn lands(
  move: Move,
  wave: [Piece],
  count: Int,
  is_first: Bool,
  is_wet: Bool,
  cell: Cell,
) -> Bool {
  opaque

  move.board.has(cell) and any side: Direction {
    start = cell.neighbor(side)
    first_hold(wave, count, start)
      and (is_first or not is_zone(move.units, move.unit.side, start))
      and move.board.river(start, side.opposite()) == is_wet
  }
}

proof fn piece_lands(move: Move, wave: [Piece], at: Int, is_first: Bool, leaving: Piece) {
  require 0 <= at < wave.size
  require every cell: Cell {
    leaving.holds(cell)
      == (wave[at].holds(cell) and (is_first or not is_zone(move.units, move.unit.side, cell)))
  }

  claim every cell: Cell {
    every is_wet: Bool {
      lands(move, wave, at + 1, is_first, is_wet, cell)
        == (lands(move, wave, at, is_first, is_wet, cell)
          or steps_to(move.board, leaving, 6, is_wet, cell))
    }
  }
}

spec fn arrives(arrivals: Arrivals, total: Int, cell: Cell) -> Bool {
  opaque

  arrivals.get(total) is some(pieces) and any piece in pieces { piece.holds(cell) }
}

spec fn joins(
  layout: Layout,
  going: Going,
  landed: [Piece],
  spent: Int,
  allowance: Int,
  total: Int,
  cell: Cell,
) -> Bool {
  any_holds(landed, cell)
    and spent < total <= allowance
    and going.price(layout, cell) == total - spent
}

spec fn is_scheduled(
  before: Arrivals,
  layout: Layout,
  going: Going,
  landed: [Piece],
  spent: Int,
  allowance: Int,
  after: Arrivals,
) -> Bool {
  (every total: Int {
    if after.has(total) { before.has(total) or spent < total <= allowance }
  })
    and every total: Int {
      every cell: Cell {
        arrives(after, total, cell)
          == (arrives(before, total, cell)
            or joins(layout, going, landed, spent, allowance, total, cell))
      }
    }
}

// A cell has been reached, or will be for no more than some points.
spec fn is_covered(reached: Canvas, arrivals: Arrivals, cell: Cell, points: Int) -> Bool {
  reached.holds(cell) or any total: Int { arrives(arrivals, total, cell) and total <= points }
}

// All that's been found can be reached, and each step from a cell that's been reached is covered.
spec fn is_under_way(move: Move, reached: Canvas, arrivals: Arrivals) -> Bool {
  opaque

  (every total: Int {
    if arrivals.has(total) { 0 <= total <= move.unit.allowance }
  })
    and (every total: Int {
      every cell: Cell {
        if arrives(arrivals, total, cell) { move.reaches(cell, total) }
      }
    })
    and (every cell: Cell {
      if reached.holds(cell) { move.reaches(cell, move.unit.allowance) }
    })
    and is_covered(reached, arrivals, move.unit.cell, 0)
    and every cell: Cell {
      every side: Direction {
        every points: Size {
          if is_next(move, cell, side, points)
              and move.step_into(cell, side) is not none
              and reached.holds(cell.neighbor(side)) {
            is_covered(reached, arrivals, cell, points)
          }
        }
      }
    }
}

// The unit can afford to get to a cell by a step from one side, for no more than some points.
spec fn is_next(move: Move, cell: Cell, side: Direction, points: Int) -> Bool {
  opaque

  points <= move.unit.allowance
    and move.step_into(cell, side) is some(cost)
    and move.reaches(cell.neighbor(side), points - cost)
}

proof fn search_starts(move: Move, reached: Canvas, arrivals: Arrivals, start: Piece) {
  require reached.is_clear(), every cell: Cell { start.holds(cell) == (cell == move.unit.cell) }
  require arrivals.get(0) == [start], every total: Int { total == 0 or arrivals.get(total) is none }
  require every total: Int { arrivals.has(total) == (total == 0) }
  claim is_under_way(move, reached, arrivals)
}

// Whatever costs less than every wave to come has been reached.
proof fn cheaper_is_reached(
  move: Move,
  reached: Canvas,
  arrivals: Arrivals,
  cell: Cell,
  points: Int,
) {
  require is_under_way(move, reached, arrivals),
    move.reaches(cell, points),
    points <= move.unit.allowance
  require every total: Int {
    if arrivals.get(total) is not none { total > points }
  }

  claim reached.holds(cell)
  decreases points

  prove every total: Int {
    if arrives(arrivals, total, cell) { total > points }
  } by {
    unfold arrives(arrivals, total, cell)
  }

  unfold move.reaches(cell, points)
  prove every side: Direction {
    if move.step_into(cell, side) is some(cost)
        and move.reaches(cell.neighbor(side), points - cost) {
      reached.holds(cell.neighbor(side)) and is_next(move, cell, side, points)
    }
  } by {
    unfold is_next(move, cell, side, points)
    if move.step_into(cell, side) is some(cost) {
      cheaper_is_reached(move, reached, arrivals, cell.neighbor(side), points - cost)
    }
  }

  unfold is_under_way(move, reached, arrivals)
}

spec fn is_popped(queued: Arrivals, spent: Int, pieces: [Piece], left: Arrivals) -> Bool {
  queued.has(spent)
    and queued.get(spent) == pieces
    and left.get(spent) is none
    and every total: Int {
      (total == spent or left.get(total) == queued.get(total))
        and (if queued.get(total) is not none { total >= spent })
        and (if left.has(total) { queued.has(total) })
    }
}

// The wave's cells can be reached for the points that have been spent, and for no fewer.
spec fn is_cheapest(move: Move, spent: Int, wave: [Piece]) -> Bool {
  0 <= spent <= move.unit.allowance and every cell: Cell {
    if any_holds(wave, cell) {
      move.board.has(cell)
        and move.reaches(cell, spent)
        and (spent == 0) == (cell == move.unit.cell)
        and every points: Int {
          if move.reaches(cell, points) { points >= spent }
        }
    }
  }
}

proof fn wave_is_cheapest(
  move: Move,
  before: Canvas,
  queued: Arrivals,
  spent: Int,
  pieces: [Piece],
  left: Arrivals,
  wave: [Piece],
) {
  // A lemma's Int can be any size, but what's known of the queue only covers 64 bits.
  require Int.min_value() <= spent <= Int.max_value()
  require is_under_way(move, before, queued), is_popped(queued, spent, pieces, left)
  require every cell: Cell {
    any_holds(wave, cell)
      == (any_holds(pieces, cell) and move.board.has(cell) and not before.holds(cell))
  }

  claim is_cheapest(move, spent, wave)

  prove every cell: Cell {
    every points: Int {
      if any_holds(wave, cell) and move.reaches(cell, points) { points >= spent }
    }
  } by {
    cheaper_is_reached(move, before, queued, cell, points)
  }
}

// A step from the wave gets to a cell for some total that the unit can afford.
spec fn follows(move: Move, spent: Int, wave: [Piece], total: Int, cell: Cell) -> Bool {
  total <= move.unit.allowance and any side: Direction {
    move.step_into(cell, side) is some(cost)
      and cost == total - spent
      and any_holds(wave, cell.neighbor(side))
  }
}

spec fn is_extended(
  move: Move,
  spent: Int,
  wave: [Piece],
  left: Arrivals,
  arrivals: Arrivals,
) -> Bool {
  every total: Int {
    every cell: Cell {
      arrives(arrivals, total, cell)
        == (arrives(left, total, cell) or follows(move, spent, wave, total, cell))
    }
  }
}

proof fn steps_are_scheduled(
  move: Move,
  spent: Int,
  wave: [Piece],
  dry: [Piece],
  wet: [Piece],
  left: Arrivals,
  after_dry: Arrivals,
  arrivals: Arrivals,
) {
  require move.unit.gait < move.board.goings.size, is_cheapest(move, spent, wave)

  spec (layout, going, allowance) =
    (move.board.layout, move.board.goings[move.unit.gait], move.unit.allowance)

  require every cell: Cell {
    any_holds(dry, cell)
      == (lands(move, wave, wave.size, spent == 0, false, cell)
        and not is_enemy(move.units, move.unit.side, cell))
  }

  require every cell: Cell {
    any_holds(wet, cell)
      == (lands(move, wave, wave.size, spent == 0, true, cell)
        and not is_enemy(move.units, move.unit.side, cell))
  }

  require is_scheduled(left, layout, going, dry, spent, allowance, after_dry)
  require if going.river is some(toll) {
    is_scheduled(after_dry, layout, going, wet, spent + toll, allowance, arrivals)
  } else {
    identical(arrivals, after_dry)
  }

  claim is_extended(move, spent, wave, left, arrivals)

  all_hold(wave)
  prove every total: Int {
    every cell: Cell {
      follows(move, spent, wave, total, cell)
        == (joins(layout, going, dry, spent, allowance, total, cell)
          or going.river is some(toll)
            and joins(layout, going, wet, spent + toll, allowance, total, cell))
    }
  } by {
    unfold lands(move, wave, wave.size, spent == 0, false, cell)
    unfold lands(move, wave, wave.size, spent == 0, true, cell)
    if move.board.has(cell) { rules.steps_in_planes(move, cell) }
  }
}

proof fn search_goes_on(
  move: Move,
  before: Canvas,
  queued: Arrivals,
  spent: Int,
  pieces: [Piece],
  left: Arrivals,
  wave: [Piece],
  reached: Canvas,
  arrivals: Arrivals,
) {
  require move.board.has(move.unit.cell),
    is_under_way(move, before, queued),
    is_popped(queued, spent, pieces, left)
  require is_cheapest(move, spent, wave), is_extended(move, spent, wave, left, arrivals)
  require every cell: Cell {
    any_holds(wave, cell)
      == (any_holds(pieces, cell) and move.board.has(cell) and not before.holds(cell))
  }

  require every cell: Cell {
    reached.holds(cell) == (before.holds(cell) or any_holds(wave, cell))
  }

  require every total: Int {
    if arrivals.has(total) { left.has(total) or spent < total <= move.unit.allowance }
  }

  claim is_under_way(move, reached, arrivals)

  prove every total: Int {
    every cell: Cell {
      arrives(queued, total, cell)
        == (arrives(left, total, cell) or total == spent and any_holds(pieces, cell))
    }
  }

  prove every total: Int {
    every cell: Cell {
      if arrives(arrivals, total, cell) { move.reaches(cell, total) }
    }
  }

  prove every cell: Cell {
    if any_holds(wave, cell) { move.reaches(cell, move.unit.allowance) }
  } by {
    rules.more_points_reach(move, cell, spent, move.unit.allowance)
  }

  prove every cell: Cell {
    every total: Int {
      if arrives(queued, total, cell) { reached.holds(cell) or arrives(arrivals, total, cell) }
    }
  }

  prove every cell: Cell {
    every side: Direction {
      every points: Size {
        if is_next(move, cell, side, points)
            and move.step_into(cell, side) is not none
            and any_holds(wave, cell.neighbor(side)) {
          is_covered(reached, arrivals, cell, points)
        }
      }
    }
  } by {
    if move.step_into(cell, side) is some(cost) {
      prove spent + cost <= points and arrives(arrivals, spent + cost, cell)
    }
  }
}

proof fn search_ends(move: Move, reached: Canvas, arrivals: Arrivals) {
  require is_under_way(move, reached, arrivals), every total: Int { arrivals.get(total) is none }
  claim every cell: Cell {
    reached.holds(cell) == move.reaches(cell, move.unit.allowance)
  } by {
    if move.reaches(cell, move.unit.allowance) {
      cheaper_is_reached(move, reached, arrivals, cell, move.unit.allowance)
    }
  }
}

spec fn whole_board(move: Move) -> Region {
  Region { left: 0, top: 0, right: move.board.layout.width, bottom: move.board.layout.height }
}

// The canvas has only cells that can be struck. It has all those on the first few sides of each
// ring, and on the next side of the first few rings.
spec fn are_struck(move: Move, struck: Canvas, sides: Int, rings: Int) -> Bool {
  (every cell: Cell {
    if struck.holds(cell) { move.has_in_range(cell) }
  })
    and every cell: Cell {
      every side: Direction {
        every distance: Size {
          if move.has_side(whole_board(move), side, distance, cell)
              and is_in_range(move.unit, distance)
              and (Int(side) < sides or Int(side) == sides and distance < rings) {
            struck.holds(cell)
          }
        }
      }
    }
}

proof fn side_is_struck(move: Move, before: Canvas, struck: Canvas, at: Int, distance: Size) {
  require 0 <= at < 6, are_struck(move, before, at, distance)
  require every cell: Cell {
    struck.holds(cell)
      == (before.holds(cell)
        or is_in_range(move.unit, distance)
          and move.has_side(whole_board(move), Direction.all[at], distance, cell))
  }

  claim are_struck(move, struck, at, distance + 1)

  prove every cell: Cell {
    if struck.holds(cell) and not before.holds(cell) { move.has_in_range(cell) }
  }
}

proof fn side_is_done(move: Move, struck: Canvas, at: Int, rings: Int) {
  require 0 <= at < 6,
    rings >= 0,
    are_struck(move, struck, at, rings),
    move.stays_in(whole_board(move))

  spec (whole, side) = (whole_board(move), Direction.all[at])

  require (every attack in move.unit.attacks {
    not attack.is_ordinary() or attack.max_range < rings
  }) or every cell: Cell { not move.has_side(whole, side, rings, cell) }

  claim are_struck(move, struck, at + 1, 0)

  prove every distance: Size {
    every cell: Cell {
      if distance >= rings and is_in_range(move.unit, distance) {
        not move.has_side(whole, side, distance, cell)
      }
    }
  } by {
    rules.an_empty_side_stays_empty(move, whole, side, rings, distance)
  }
}

proof fn all_is_struck(move: Move, struck: Canvas) {
  require are_struck(move, struck, 6, 0)
  claim every cell: Cell { struck.holds(cell) == move.has_in_range(cell) } by {
    prove every distance: Size {
      if move.board.has(cell)
          and move.has_ring(distance, cell)
          and is_in_range(move.unit, distance) {
        struck.holds(cell)
      }
    } by {
      rules.ring_has_six_sides(move, whole_board(move), distance, cell)
    }
  }
}

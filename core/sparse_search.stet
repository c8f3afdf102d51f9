// Finds where a unit can go and strike, however far that is, with sparse bitboards.
//
// Wave n is the cells that the unit first reaches by spending n points. Each wave takes a step in
// all six directions, and the cells that it lands on join later waves, by what they cost. A wave
// that gets no cells is never visited, so large costs take no longer than small ones.
part proofs/sparse_search

import sorted { SortedMap }
import ./area { Canvas, Piece, any_holds, are_on }
import ./board { Board, going_is_sound }
import ./goings { Going, Ground }
import ./grid { Cell, Direction }
import ./planes { Layout }
import ./rules { Move, Region, is_enemy, is_in_range, is_taken, is_zone }
import ./units { Occupancy, Unit }

// Scratch space for one board, which is empty between calls.
pub type Sweep {
  reached: Canvas,
  wave: Canvas,
  // Where the wave's steps land, for those that don't cross a river and those that do.
  dry: Canvas,
  wet: Canvas,
}

// The cells that will join each later wave, unless an earlier one reaches them.
type Arrivals = SortedMap<Int, List<Piece>>

pub spec fn Sweep.is_clear(self, layout: Layout) -> Bool {
  @has_layout(layout)
    and @reached.is_clear()
    and @wave.is_clear()
    and @dry.is_clear()
    and @wet.is_clear()
}

pub fn Sweep.new(layout: Layout) -> Sweep {
  claim result.is_clear(layout)

  Sweep { reached: Canvas(layout), wave: Canvas(layout), dry: Canvas(layout), wet: Canvas(layout) }
}

// Returns the cells where a unit can end its move.
pub fn Sweep.stops(edit self, board: Board, occupancy: Occupancy, unit: Unit) -> List<Piece> {
  spec move = occupancy.move(board, unit)
  proved require occupancy.suits(board, unit) and @is_clear(board.layout)
  claim @is_clear(board.layout) and are_on(board.layout, result)
  claim every cell: Cell { any_holds(result, cell) == move.can_stop(cell) }

  going = board.goings[unit.gait]
  start = Piece.of(unit.cell)
  var arrivals = Arrivals.new()
  _ = arrivals.put(0, [start])
  proof search_starts(move, @reached, arrivals, start)
  spec var queued = arrivals
  while arrivals.pop_first() is some(next) {
    invariant identical(queued, arrivals)
      and arrivals.is_valid()
      and is_under_way(move, @reached, arrivals)

    spent = next.key
    spec (before, left) = (@reached, arrivals)
    prove is_popped(queued, spent, next.value, left)
    @arrive(next.value)
    wave = @wave.drain()
    @leave(board, occupancy, unit, wave, spent == 0)
    dry = without_enemies(@dry.drain(), occupancy, unit.side)
    wet = without_enemies(@wet.drain(), occupancy, unit.side)
    schedule(edit arrivals, board.layout, going, dry, spent, unit.allowance)
    spec after_dry = arrivals
    if going.river is some(toll) {
      schedule(edit arrivals, board.layout, going, wet, spent + toll, unit.allowance)
    }

    proof wave_is_cheapest(move, before, queued, spent, next.value, left, wave)
    proof steps_are_scheduled(move, spent, wave, dry, wet, left, after_dry, arrivals)
    proof search_goes_on(move, before, queued, spent, next.value, left, wave, @reached, arrivals)
    spec queued = arrivals
  }

  proof search_ends(move, @reached, queued)
  reached = @reached.drain()
  for at, piece in reached {
    invariant @wave.layout == board.layout
    invariant every cell: Cell {
      @wave.holds(cell) == (first_hold(reached, at, cell) and not is_taken(move.units, cell))
    }

    proof area.piece_is_word(board.layout, piece)
    @wave.add(piece.only(~occupancy.units_in(board.layout.index(piece.strip, piece.row))))
  }

  @wave.add(start)
  @wave.drain()
}

// Makes a wave of those of some cells that haven't been reached yet.
fn Sweep.arrive(edit self, pieces: [Piece]) {
  spec layout = old @reached.layout
  proved require @has_layout(layout) and @wave.is_clear()
  claim @has_layout(layout) and identical(@dry, old @dry) and identical(@wet, old @wet)
  claim every cell: Cell {
    @reached.holds(cell) == ((old @reached).holds(cell) or @wave.holds(cell))
  }

  claim every cell: Cell {
    @wave.holds(cell)
      == (any_holds(pieces, cell) and layout.has(cell) and not (old @reached).holds(cell))
  }

  for piece in pieces { @wave.add(@reached.add(piece)) }
}

// Takes every step from a wave. Only entering a zone stops a unit, so it can leave the one that it
// starts in.
fn Sweep.leave(
  edit self,
  board: Board,
  occupancy: Occupancy,
  unit: Unit,
  wave: [Piece],
  is_first: Bool,
) {
  spec move = occupancy.move(board, unit)
  proved require occupancy.suits(board, unit)
    and @has_layout(board.layout)
    and are_on(board.layout, wave)
  proved require @dry.is_clear() and @wet.is_clear()
  claim @has_layout(board.layout)
    and identical(@reached, old @reached)
    and identical(@wave, old @wave)
  claim every cell: Cell {
    @dry.holds(cell) == lands(move, wave, wave.size, is_first, false, cell)
      and @wet.holds(cell) == lands(move, wave, wave.size, is_first, true, cell)
  }

  for at, piece in wave {
    invariant every cell: Cell {
      @dry.holds(cell) == lands(move, wave, at, is_first, false, cell)
        and @wet.holds(cell) == lands(move, wave, at, is_first, true, cell)
    }

    leaving = if is_first { piece } else { piece.only(~zones_in(piece, occupancy, unit.side)) }
    proof piece_lands(move, wave, at, is_first, leaving)
    @step(board, leaving)
  }
}

// Returns the cells that a unit strikes with its ordinary attacks, from any of its stops.
//
// The ring at some distance from a cell has six sides. Each side is where that many steps lead, if
// they all go in one of two adjacent directions, so the sides grow outward apart from each other.
// Taking one disc from another wouldn't do, since what's too near one stop may be in range of the
// next.
pub fn Sweep.strikes(edit self, board: Board, occupancy: Occupancy, unit: Unit) -> List<Piece> {
  spec move = occupancy.move(board, unit)
  proved require occupancy.suits(board, unit) and @is_clear(board.layout)
  claim @is_clear(board.layout) and are_on(board.layout, result)
  claim every cell: Cell { any_holds(result, cell) == move.has_in_range(cell) }

  stops = @stops(board, occupancy, unit)
  longest = unit.longest_ordinary_range()
  spec whole = whole_board(move)
  proof rules.sides_start(move, whole)
  for at, direction in Direction.all {
    invariant @has_layout(board.layout) and @wave.is_clear() and @dry.is_clear() and @wet.is_clear()

    var side = stops, distance = 0
    while not side.is_empty() {
      invariant @has_layout(board.layout)
        and @wave.is_clear()
        and @dry.is_clear()
        and @wet.is_clear()
      invariant 0 <= distance <= longest and are_struck(move, @reached, at, distance)
      invariant every cell: Cell {
        any_holds(side, cell) == move.has_side(whole, direction, distance, cell)
      }

      spec before = @reached
      if unit.has_ordinary_range(distance) { @reached.add_all(side) }
      proof side_is_struck(move, before, @reached, at, distance)
      if distance == longest { break }
      side = grown(edit @wave, side, direction)
      proof rules.sides_grow(move, whole, direction, distance)
      distance += 1
    }

    proof all_hold(side)
    proof side_is_done(move, @reached, at, if side.is_empty() { distance } else { distance + 1 })
  }

  proof all_is_struck(move, @reached)
  @reached.drain()
}

// Returns the same side of the next ring. The canvas is scratch space.
inline fn grown(edit canvas: Canvas, side: [Piece], direction: Direction) -> List<Piece> {
  spec first = direction.opposite()
  spec second = direction.clockwise().opposite()
  proved require canvas.is_clear()
  claim canvas.layout == old canvas.layout and canvas.is_clear()
  claim every cell: Cell {
    any_holds(result, cell)
      == (canvas.layout.has(cell)
        and (any_holds(side, cell.neighbor(first)) or any_holds(side, cell.neighbor(second))))
  }

  for at, piece in side {
    invariant every cell: Cell {
      canvas.holds(cell)
        == (canvas.layout.has(cell)
          and (first_hold(side, at, cell.neighbor(first))
            or first_hold(side, at, cell.neighbor(second))))
    }

    canvas.add_step(piece, direction)
    canvas.add_step(piece, direction.clockwise())
  }

  canvas.drain()
}

fn Sweep.step(edit self, board: Board, piece: Piece) {
  proved require @has_layout(board.layout) and piece.is_on(board.layout)
  claim @has_layout(board.layout)
    and identical(@reached, old @reached)
    and identical(@wave, old @wave)
  claim every cell: Cell {
    @dry.holds(cell) == ((old @dry).holds(cell) or steps_to(board, piece, 6, false, cell))
      and @wet.holds(cell) == ((old @wet).holds(cell) or steps_to(board, piece, 6, true, cell))
  }

  index = board.layout.index(piece.strip, piece.row)
  for at, direction in Direction.all {
    invariant every cell: Cell {
      @dry.holds(cell) == ((old @dry).holds(cell) or steps_to(board, piece, at, false, cell))
        and @wet.holds(cell) == ((old @wet).holds(cell) or steps_to(board, piece, at, true, cell))
    }

    river = board.rivers[Int(direction) * board.layout.size + index]
    proof plane_masks_piece(
      board.layout,
      board.rivers,
      Int(direction) * board.layout.size,
      piece,
      river,
    )
    proof one_more_direction(board, piece, at, false, piece.only(~river))
    proof one_more_direction(board, piece, at, true, piece.only(river))
    @dry.add_step(piece.only(~river), direction)
    @wet.add_step(piece.only(river), direction)
  }
}

// Puts each cell that a step landed on in the wave that has paid for it, if the unit can afford to.
fn schedule(
  edit arrivals: Arrivals,
  layout: Layout,
  going: Going,
  landed: [Piece],
  spent: Int,
  allowance: Size,
) {
  proved require arrivals.is_valid()
    and going.fits(layout)
    and every piece in landed { piece.is_on(layout) }
  claim arrivals.is_valid()
    and is_scheduled(old arrivals, layout, going, landed, spent, allowance, arrivals)

  for at, ground in going.grounds {
    invariant every total: Int {
      every cell: Cell {
        arrives(arrivals, total, cell)
          == (arrives(old arrivals, total, cell)
            or (joins(layout, going, landed, spent, allowance, total, cell)
              and any i in 0..at { going.grounds[i].cost == total - spent }))
      }
    }

    invariant every total: Int {
      if arrivals.has(total) { (old arrivals).has(total) or spent < total <= allowance }
    }

    total = spent + ground.cost
    if total > allowance { return }
    entered = in_ground(layout, going, ground, landed)
    if not entered.is_empty() { add_arrivals(edit arrivals, total, entered) }
  }
}

inline fn in_ground(layout: Layout, going: Going, ground: Ground, landed: [Piece]) -> List<Piece> {
  proved require every piece in landed { piece.is_on(layout) }
  claim every cell: Cell {
    any_holds(result, cell)
      == (any_holds(landed, cell) and layout.bit(going.planes, ground.offset, cell))
  }

  var entered = List<Piece>()
  for at, piece in landed {
    invariant every cell: Cell {
      (any part in entered { part.holds(cell) })
        == (first_hold(landed, at, cell) and layout.bit(going.planes, ground.offset, cell))
    }

    cells = going.planes[ground.offset + layout.index(piece.strip, piece.row)]
    part = piece.only(cells)
    if part.bits != 0 { entered.push(part) }
  }

  entered
}

inline fn add_arrivals(edit arrivals: Arrivals, total: Int, take pieces: List<Piece>) {
  proved require arrivals.is_valid()
  claim arrivals.is_valid() and every other: Int {
    arrivals.has(other) == (other == total or (old arrivals).has(other))
  }

  claim every other: Int {
    every cell: Cell {
      arrives(arrivals, other, cell)
        == (arrives(old arrivals, other, cell) or other == total and any_holds(pieces, cell))
    }
  } by {
    unfold arrives(arrivals, other, cell)
  }

  arrivals.get_or_insert(total, []).append(pieces)
}

fn without_enemies(take pieces: List<Piece>, occupancy: Occupancy, side: Size) -> List<Piece> {
  spec layout = occupancy.marks.layout
  proved require occupancy.knows(side) and every piece in pieces { piece.is_on(layout) }
  claim every piece in result { piece.is_on(layout) }
  claim every cell: Cell {
    any_holds(result, cell)
      == (any_holds(pieces, cell) and not is_enemy(occupancy.units, side, cell))
  }

  spec before = pieces
  for at, edit piece in pieces {
    invariant pieces.size == before.size and every i in at..pieces.size { pieces[i] == before[i] }
    invariant every i in 0..at {
      pieces[i].is_on(layout) and every cell: Cell {
        pieces[i].holds(cell)
          == (before[i].holds(cell) and not is_enemy(occupancy.units, side, cell))
      }
    }

    piece.bits &= ~enemies_in(piece, occupancy, side)
  }

  pieces
}

// Returns the bits of a piece whose cells hold an enemy. The piece may be off the board.
inline fn enemies_in(piece: Piece, occupancy: Occupancy, side: Size) -> u32 {
  proved require occupancy.knows(side)
  claim every cell: Cell {
    if piece.holds(cell) {
      has_bit32(result, cell.column & 31) == is_enemy(occupancy.units, side, cell)
    }
  }

  layout = occupancy.marks.layout
  if piece.bits & layout.bits_on_board(piece.strip, piece.row) == 0 { return 0 }
  piece.bits & occupancy.enemies_in(side, layout.index(piece.strip, piece.row))
}

// Returns the bits of a piece whose cells are beside an enemy.
fn zones_in(piece: Piece, occupancy: Occupancy, side: Size) -> u32 {
  proved require occupancy.knows(side) and piece.is_on(occupancy.marks.layout)
  claim every cell: Cell {
    if piece.holds(cell) {
      has_bit32(result, cell.column & 31) == is_zone(occupancy.units, side, cell)
    }
  }

  var zones: u32 = 0
  for at, direction in Direction.all {
    invariant every cell: Cell {
      if piece.holds(cell) {
        has_bit32(zones, cell.column & 31) == any other: Direction {
          Int(other) < at and is_enemy(occupancy.units, side, cell.neighbor(other))
        }
      }
    }

    zones |= facing_enemies(piece, occupancy, side, direction)
  }

  zones
}

// Returns the bits of a piece whose cells have an enemy in one direction. It steps out to find the
// enemies, and steps back from them.
inline fn facing_enemies(
  piece: Piece,
  occupancy: Occupancy,
  side: Size,
  direction: Direction,
) -> u32 {
  proved require occupancy.knows(side) and piece.is_on(occupancy.marks.layout)
  claim every cell: Cell {
    if piece.holds(cell) {
      has_bit32(result, cell.column & 31)
        == is_enemy(occupancy.units, side, cell.neighbor(direction))
    }
  } by {
    grid.steps_lead_back(cell, direction)
  }

  var facing: u32 = 0
  parts = piece.step(direction)
  for at, beside in parts {
    invariant every cell: Cell {
      if piece.holds(cell) {
        has_bit32(facing, cell.column & 31)
          == ((at > 0 and parts[0].holds(cell.neighbor(direction))
              or at > 1 and parts[1].holds(cell.neighbor(direction)))
            and is_enemy(occupancy.units, side, cell.neighbor(direction)))
      }
    }

    enemies = beside.only(enemies_in(beside, occupancy, side))
    if enemies.bits == 0 { continue }
    back = enemies.step(direction.opposite())
    proof steps_come_back(piece, direction, at, enemies)
    facing |= back[0].bits | back[1].bits
  }

  facing
}

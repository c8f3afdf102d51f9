// Finds where a unit can go, when all of that is in one frame. It's the same search as in
// sparse_search.stet, but each wave is a whole window, and takes a dozen or two vector
// instructions.
//
// A wave here has all the cells that some points can pay for, including those of earlier waves. Its
// border is the cells that a step from it leads to, once any river has been paid for. So the next
// wave is the cells of each ground that were on the border as long ago as that ground costs.
part proofs/frame_search

import ./board { Board }
import ./frames { Frame, both, either, neighbors, step, window_of, without }
import ./goings { Going, simple_span, slots }
import ./grid { Cell, Direction }
import ./numbers
import ./ranges { Ranges, far }
import ./rules { Move, View, is_enemy, is_taken, place, steps_land }
import ./units { Occupancy, Unit, mark_of }

// A search returns the cells that a step was paid into, and those that one was taken from.
data Visited<n> { entered: [u32; n], left: [u32; n] }

// Returns the cells where a unit can end its move, or none if it may get out of the frame. The
// history is scratch space, which can be passed from one call to the next.
pub inline fn stops<n>(
  board: Board,
  occupancy: Occupancy,
  unit: Unit,
  going: Going,
  waves: Size,
  frame: Frame,
  edit history: List<[u32; n]>,
) -> [u32; n]? {
  spec move = occupancy.move(board, unit)
  proved require occupancy.suits(board, unit) and move.counts_in(going, waves)
  proved require frame.is_around(board.layout, unit.cell, n)
  claim if result is some(window) {
    every cell: Cell { frame.shows(window, cell) == move.can_stop(cell) }
  }

  view: ProofOnly<View> = proof_only(View { move, going, region: frame.region(n) })
  start = frame.only<n>(unit.cell)
  proof if waves == 0 { rules.no_waves_go_nowhere(view) }
  if waves == 0 { return start }

  (occupied, enemies) = units_in<n>(occupancy, frame, unit.side)
  blocked = either(enemies, neighbors(enemies))
  prove every cell: Cell { frame.shows(blocked, cell) == view.is_blocked(cell) }

  visited = if going.is_simple {
    search_simply(board, going, waves, frame, start, blocked, view)
  } else {
    search_anyhow(board, going, waves, frame, start, blocked, view, edit history)
  }

  if not frame.has_rows_near(board.layout, visited.left, 1) { return none }
  if waves > frames.frame_radius and not frame.has_columns_near(board.layout, visited.left, 1) {
    return none
  }

  prove every cell: Cell {
    if view.leaves(waves - 1, cell) { (cell.column - unit.cell.column).abs() < waves }
  } by {
    rules.waves_are_near(view, waves - 1, cell)
  }

  proof rules.the_view_is_right(view)
  either(without(visited.entered, occupied), start)
}

// Searches for a simple gait, whose history fits on the stack.
inline fn search_simply<n>(
  board: Board,
  going: Going,
  waves: Size,
  frame: Frame,
  start: [u32; n],
  blocked: [u32; n],
  view: ProofOnly<View>,
) -> Visited<n> {
  proved require is_framed(view, board, going, waves, frame, n)
    and is_opening(view, frame, start, blocked)
    and going.is_simple
  claim result.is_right(view, frame)

  proof rules.grounds_make_a_wave(view, 0)
  if going.is_even {
    return search_evenly(
      frame.load<n>(going.planes, 0),
      waves,
      start,
      blocked,
      view,
      proof_only(frame),
    )
  }

  var borders = [[u32(0); n]; simple_span]
  grounds = frame.load_each<n, slots>(board.layout, going.planes)
  lags = [going.delays[2] - 1, going.delays[3] - 1]
  var search = Search.new(grounds, lags, start, blocked, view)
  proof search_starts(search, frame, borders)
  if search.advance_to_bank(board, going, waves, frame, edit borders, true) is some(visited) {
    return visited
  }

  var fords = [[u32(0); n]; simple_span]
  search.advance_over_rivers(board, going, waves, frame, edit borders, edit fords, true)
}

// Searches for any gait.
inline fn search_anyhow<n>(
  board: Board,
  going: Going,
  waves: Size,
  frame: Frame,
  start: [u32; n],
  blocked: [u32; n],
  view: ProofOnly<View>,
  edit history: List<[u32; n]>,
) -> Visited<n> {
  proved require is_framed(view, board, going, waves, frame, n)
    and is_opening(view, frame, start, blocked)
  claim result.is_right(view, frame)

  proof rules.grounds_make_a_wave(view, 0)
  span = going.span(waves)
  history.clear()
  history.grow_to(2 * span, [u32(0); n])
  grounds = frame.load_each<n, slots>(board.layout, going.planes)
  lags = [min(going.delays[2] - 1, waves), min(going.delays[3] - 1, waves)]
  var search = Search.new(grounds, lags, start, blocked, view)
  proof search_starts(search, frame, history[..span])
  if search.advance_to_bank(board, going, waves, frame, edit history[..span], false)
      is some(visited) {
    return visited
  }

  search.advance_over_rivers(
    board,
    going,
    waves,
    frame,
    edit history[..span],
    edit history[span..],
    false,
  )
}

// A search that's under way. The borders of its last few waves are kept apart, in a circular
// buffer.
data Search<n> {
  grounds: [[u32; n]; slots],
  // How many borders before the latest one the last two slots are entered from.
  lags: [Int; 2],
  start: [u32; n],
  blocked: [u32; n],
  spent: Size,
  // The latest wave, without the cells that the unit can't go on from.
  leaving: [u32; n],
  last_border: [u32; n],
  view: ProofOnly<View>,
}

inline fn Search.new(
  grounds: [[u32; n]; slots],
  lags: [Int; 2],
  start: [u32; n],
  blocked: [u32; n],
  view: ProofOnly<View>,
) -> Search<n> {
  // Only entering a zone stops a unit, so it can leave the one that it starts in.
  Search { grounds, lags, start, blocked, spent: 0, leaving: start, last_border: [u32(0); n], view }
}

// Rivers make no difference until a wave gets to a bank. This returns none if one does.
inline fn Search.advance_to_bank(
  edit self,
  board: Board,
  going: Going,
  waves: Size,
  frame: Frame,
  edit borders: [[u32; n]],
  is_simple: Bool,
) -> Visited<n>? {
  spec view = old @view
  proved require is_framed(view, board, going, waves, frame, n)
    and (going.is_simple or not is_simple)
  proved require @spent == 0 and is_under_way(self, frame, borders)
  claim identical(@view, view)
  claim if result is some(visited) {
    visited.is_right(view, frame)
  } else {
    is_under_way(self, frame, borders) and going.toll != 0 and view.is_inland(@spent - 1)
  }

  banks = if going.toll == 0 { [u32(0); n] } else { frame.load<n>(board.banks, 0) }
  while frames.is_empty(both(@leaving, banks)) {
    invariant identical(@view, view) and is_under_way(self, frame, borders)
    invariant going.toll == 0 or view.is_inland(@spent - 1)

    proof bank_is_not_reached(self, frame, borders, banks)
    if @advance(going, waves, frame, neighbors(@leaving), edit borders, is_simple)
        is some(visited) {
      return visited
    }
  }

  none
}

// The fords are a buffer of where each wave's steps lead, whether or not they cross a river. Each
// is kept in the place of the wave that will have paid its toll.
inline fn Search.advance_over_rivers(
  edit self,
  board: Board,
  going: Going,
  waves: Size,
  frame: Frame,
  edit borders: [[u32; n]],
  edit fords: [[u32; n]],
  is_simple: Bool,
) -> Visited<n> {
  require fords.size.is_power_of_two()
  spec view = old @view
  proved require is_framed(view, board, going, waves, frame, n)
    and (going.is_simple or not is_simple)
  proved require is_under_way(self, frame, borders)
    and going.toll != 0
    and view.is_inland(@spent - 1)
  proved require fords.size == borders.size and are_blank(fords)
  claim result.is_right(view, frame)

  rivers = frame.load_each<n, 6>(board.layout, board.rivers)
  (toll, mask) = (going.toll, fords.size - 1)
  proof fords_start(self, frame, borders, fords)
  loop {
    invariant identical(@view, view) and is_under_way(self, frame, borders)
    invariant fords.size == borders.size and are_fords(view, frame, fords, @spent)

    proof what_is_known(self, frame, borders)
    var border = fords[@spent & mask], ford = [u32(0); n]
    proof frames.zeros_show_nothing(frame, ford)
    for side in 0..6 {
      invariant every cell: Cell {
        frame.shows(ford, cell) == steps_land(view, @spent, side, false, cell)
      }

      invariant every cell: Cell {
        frame.shows(border, cell)
          == (frame.shows(fords[@spent & mask], cell) or steps_land(view, @spent, side, true, cell))
      }

      proof rules.one_more_side(view, @spent, side)
      prove every cell: Cell {
        frame.shows(rivers[(side + 3) % 6], cell)
          == (view.region.has(cell) and view.move.board.river(cell, Direction.all[side].opposite()))
      }

      landed = step(@leaving, Direction.all[side])
      ford = either(ford, landed)
      border = either(border, without(landed, rivers[(side + 3) % 6]))
    }

    proof rules.all_six_sides(view, @spent)
    spec before = fords
    if @spent + toll < waves { fords[(@spent + toll) & mask] = ford }
    proof ford_is_kept(view, frame, before, @spent, ford, border, fords)
    if @advance(going, waves, frame, border, edit borders, is_simple) is some(visited) {
      return visited
    }
  }
}

// Spends a point, given the latest wave's border, and returns the answer if that was the last. A
// simple gait has no grounds without slots, so the code for those is left out.
inline fn Search.advance(
  edit self,
  going: Going,
  waves: Size,
  frame: Frame,
  border: [u32; n],
  edit borders: [[u32; n]],
  is_simple: Bool,
) -> Visited<n>? {
  require borders.size.is_power_of_two()
  spec view = old @view
  proved require is_framed(view, view.move.board, going, waves, frame, n)
    and (going.is_simple or not is_simple)
  proved require is_under_way(self, frame, borders) and is_border(view, frame, border, @spent)
  claim identical(@view, view) and @spent == old @spent + 1
  claim if result is some(visited) {
    visited.is_right(view, frame)
  } else {
    is_under_way(self, frame, borders)
  }

  proof rules.grounds_make_a_wave(view, @spent + 1)
  mask = borders.size - 1
  borders[@spent & mask] = border
  proof border_is_kept(view, frame, old borders, @spent, border, borders)
  others = if is_simple { [u32(0); n] } else { unslotted(going, frame, borders, @spent, @view) }
  proof if is_simple { frames.zeros_show_nothing(frame, others) }
  var slower = either(others, both(@last_border, @grounds[1]))
  for slot in 0..2 {
    invariant every cell: Cell {
      frame.shows(slower, cell) == is_slower(view, @spent + 1, slot, cell)
    }

    proof border_is_recalled(view, frame, borders, @spent, @lags[slot], going.delays[2 + slot])
    slower = either(slower, both(borders[(@spent - @lags[slot]) & mask], @grounds[2 + slot]))
  }

  @spent += 1
  if @spent >= waves {
    return Visited { entered: either(slower, both(border, @grounds[0])), left: @leaving }
  }

  // The border is the last thing to be ready, so it's the last to be used.
  @leaving = either(
    both(border, without(@grounds[0], @blocked)),
    without(either(slower, @start), without(@blocked, @start)),
  )
  @last_border = border
  none
}

// Returns the cells of the grounds without slots that one more point pays for.
inline fn unslotted<n>(
  going: Going,
  frame: Frame,
  borders: [[u32; n]],
  spent: Size,
  view: ProofOnly<View>,
) -> [u32; n] {
  proved require is_framed(view, view.move.board, going, view.waves(), frame, n)
  proved require spent < view.waves()
    and view.has_room(borders.size)
    and are_borders(view, frame, borders, spent + 1)
  claim every cell: Cell {
    frame.shows(result, cell) == view.enters_others(spent + 1, going.grounds.size, cell)
  }

  var wave = [u32(0); n]
  proof rules.grounds_make_a_wave(view, spent + 1)
  for at, ground in going.grounds[going.slotted..] {
    invariant every cell: Cell {
      frame.shows(wave, cell) == view.enters_others(spent + 1, going.slotted + at, cell)
    }

    if ground.delay > spent + 1 { break }
    proof border_is_recalled(view, frame, borders, spent, ground.delay - 1, ground.delay)
    border = borders[(spent + 1 - ground.delay) & (borders.size - 1)]
    wave = either(wave, both(border, frame.load<n>(going.planes, ground.offset)))
  }

  wave
}

// Searches for a gait that pays the same for every step, and so needs no history.
inline fn search_evenly<n>(
  ground: [u32; n],
  waves: Size,
  start: [u32; n],
  blocked: [u32; n],
  view: ProofOnly<View>,
  frame: ProofOnly<Frame>,
) -> Visited<n> {
  proved require is_framed(view, view.move.board, view.going, waves, frame, n)
    and is_opening(view, frame, start, blocked)
    and view.going.is_even
  proved require every cell: Cell {
    frame.shows(ground, cell) == (view.region.has(cell) and view.delay(cell) == 1)
  }

  claim result.is_right(view, frame)

  free = without(ground, blocked)
  var leaving = start
  proof rules.the_first_wave(view)
  for spent in 1..waves {
    invariant every cell: Cell { frame.shows(leaving, cell) == view.leaves(spent - 1, cell) }

    proof rules.even_waves(view, spent)
    leaving = either(leaving, both(neighbors(leaving), free))
  }

  proof rules.even_waves(view, waves)
  Visited { entered: both(neighbors(leaving), ground), left: leaving }
}

// Returns the cells that hold any unit, and those that hold an enemy of a side.
inline fn units_in<n>(occupancy: Occupancy, frame: Frame, side: Size) -> ([u32; n], [u32; n]) {
  proved require occupancy.knows(side)
    and frame.layout == occupancy.marks.layout
    and frame.top + n <= frame.layout.stride
  claim every cell: Cell {
    frame.shows(result.0, cell) == (frame.region(n).has(cell) and is_taken(occupancy.units, cell))
      and frame.shows(result.1, cell)
        == (frame.region(n).has(cell) and is_enemy(occupancy.units, side, cell))
  } by {
    units.mark_says(occupancy, cell, side)
    units.digits_say(occupancy, cell, side)
  }

  marks = occupancy.marks
  lowest = frame.load_each<n, 2>(marks.layout, marks.words)
  var differing = differences(lowest[1], side, 1), digit = 2
  while digit < marks.digits {
    invariant every cell: Cell {
      if frame.shows(lowest[0], cell) {
        frame.shows(differing, cell) == occupancy.differs(side, cell, digit)
      }
    }

    proof numbers.plane_is_apart(marks, digit)
    differing = either(differing, differences(frame.load<n>(marks.plane(digit), 0), side, digit))
    digit += 1
  }

  (lowest[0], both(lowest[0], differing))
}

// Returns the cells where a digit of the marks isn't the same as in a side's.
inline fn differences<n>(marks: [u32; n], side: Size, digit: Int) -> [u32; n] {
  claim every frame: Frame {
    every cell: Cell {
      frame.shows(result, cell)
        == (frame.region(n).has(cell)
          and frame.shows(marks, cell) != numbers.has_digit(mark_of(side), digit))
    }
  }

  own = numbers.repeated_digit(mark_of(side), digit)
  window_of<n>(k => marks[k] ^ own)
}

pub inline fn strikes<n>(
  ranges: Ranges,
  origins: [u32; n],
  move: ProofOnly<Move>,
  frame: Frame,
) -> [u32; n] {
  proved require every cell: Cell { frame.shows(origins, cell) == move.can_stop(cell) }
  claim every cell: Cell {
    frame.shows(result, cell) == ranges.hit(move, frame.region(n), far, cell)
  }

  ranges.strikes(
    origins,
    (window, direction) => step(window, direction),
    window => neighbors(window),
    (a, b) => either(a, b),
    (a, b) => without(a, b),
    window => frames.is_empty(window),
    move,
    Framing<n> { frame },
  )
}

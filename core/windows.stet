// Finds where a unit can go, when all of that is in one frame. It's the same search as in
// waves.stet, but each wave is a whole window, and takes a dozen or two vector instructions.
//
// A wave here has all the cells that some points can pay for, including those of earlier waves. Its
// border is the cells that a step from it leads to, once any river has been paid for. So the next
// wave is the cells of each ground that were on the border as long ago as that ground costs.
import ./board { Board }
import ./goings { Going, held_grounds }
import ./frames { Frame, both, either, neighbors, step, window_of, without }
import ./grid { Direction }
import ./numbers
import ./ranges { Ranges }
import ./units { Occupancy, Unit, mark_of }

// Returns the cells where a unit can end its move, or none if it may get out of the frame. The
// history is scratch space, which can be passed from one call to the next.
pub inline fn stops<n>(
  board: Board,
  occupancy: Occupancy,
  unit: Unit,
  going: Going,
  waves: Size,
  frame: Frame,
  edit history: List<[u32; n]>,
) -> [u32; n]? {
  start = frame.only<n>(unit.cell)
  if waves == 0 { return start }

  (occupied, enemies) = units_in<n>(occupancy, frame, unit.side)
  blocked = either(enemies, neighbors(enemies))
  (reached, left) = if going.is_even {
    reach_evenly(frame.load<n>(going.grounds[0].cells), waves, start, blocked)
  } else {
    span = going.span(waves)
    if history.size < 2 * span { history.grow_to(2 * span, [u32(0); n]) }
    reach(
      board,
      going,
      waves,
      frame,
      start,
      blocked,
      edit history[..span],
      edit history[span..2 * span],
    )
  }

  if not frame.has_rows_near(board.layout, left, 1) { return none }
  if waves > frames.frame_radius and not frame.has_columns_near(board.layout, left, 1) {
    return none
  }

  either(without(reached, occupied), start)
}

// Returns the cells that a step was paid into, and those that one was taken from.
inline fn reach<n>(
  board: Board,
  going: Going,
  waves: Size,
  frame: Frame,
  start: [u32; n],
  blocked: [u32; n],
  edit borders: [[u32; n]],
  edit fords: [[u32; n]],
) -> ([u32; n], [u32; n]) {
  require borders.size.is_power_of_two(), fords.size == borders.size

  empty = [u32(0); n]
  mask = borders.size - 1
  for edit border in borders { border = empty }

  fastest = if going.grounds[0].delay == 1 { frame.load<n>(going.grounds[0].cells) } else { empty }
  var held = [empty; held_grounds], delays = [0; held_grounds]
  for slot in 0..held_grounds {
    ground = going.grounds[going.held[slot]]
    held[slot] = frame.load<n>(ground.cells)
    delays[slot] = min(ground.delay - 1, waves)
  }

  // Only entering a zone stops a unit, so it can leave the one that it starts in.
  var leaving = start, spent = 0

  // Rivers make no difference until a wave gets to a bank.
  banks = if going.toll == 0 { empty } else { frame.load<n>(board.banks) }
  while frames.is_empty(both(leaving, banks)) {
    border = neighbors(leaving)
    borders[spent & mask] = border
    wave = either(both(border, fastest), entered(going, frame, held, delays, borders, spent))
    spent += 1
    if spent == waves { return (wave, leaving) }
    leaving = either(start, without(wave, blocked))
  }

  var rivers = [empty; 6]
  for side in 0..6 { rivers[side] = frame.load<n>(board.rivers[side]) }
  first_crossing = spent + going.toll
  loop {
    var border = empty, ford = empty
    if spent >= first_crossing { border = fords[(spent - going.toll) & mask] }
    for side in 0..6 {
      landed = step(leaving, Direction.all[side])
      ford = either(ford, landed)
      border = either(border, without(landed, rivers[(side + 3) % 6]))
    }

    fords[spent & mask] = ford
    borders[spent & mask] = border
    wave = either(both(border, fastest), entered(going, frame, held, delays, borders, spent))
    spent += 1
    if spent == waves { return (wave, leaving) }
    leaving = either(start, without(wave, blocked))
  }
}

// Returns the cells of the slower grounds that are paid for by one more point than has been spent.
inline fn entered<n>(
  going: Going,
  frame: Frame,
  held: [[u32; n]; held_grounds],
  delays: [Int; held_grounds],
  borders: [[u32; n]],
  spent: Size,
) -> [u32; n] {
  require borders.size.is_power_of_two()

  mask = borders.size - 1
  var wave = [u32(0); n]
  for slot in 0..held_grounds {
    wave = either(wave, both(borders[(spent - delays[slot]) & mask], held[slot]))
  }

  var at = going.unheld
  while at < going.grounds.size and going.grounds[at].delay <= spent + 1 {
    ground = going.grounds[at]
    wave =
      either(wave, both(borders[(spent + 1 - ground.delay) & mask], frame.load<n>(ground.cells)))
    at += 1
  }

  wave
}

// This is `reach` for a gait that pays the same for every step, and so needs no history.
inline fn reach_evenly<n>(
  ground: [u32; n],
  waves: Size,
  start: [u32; n],
  blocked: [u32; n],
) -> ([u32; n], [u32; n]) {
  free = without(ground, blocked)
  var leaving = start
  for _ in 1..waves { leaving = either(leaving, both(neighbors(leaving), free)) }
  (both(neighbors(leaving), ground), leaving)
}

// Returns the cells that hold any unit, and those that hold an enemy of a side.
inline fn units_in<n>(occupancy: Occupancy, frame: Frame, side: Size) -> ([u32; n], [u32; n]) {
  occupied = frame.load<n>(occupancy.marks.plane(0))
  var differing = differences<n>(occupancy, frame, side, 1), digit = 2
  while digit < occupancy.marks.digits {
    differing = either(differing, differences<n>(occupancy, frame, side, digit))
    digit += 1
  }

  (occupied, both(occupied, differing))
}

// Returns the cells where a digit isn't the same as in a side's mark.
inline fn differences<n>(occupancy: Occupancy, frame: Frame, side: Size, digit: Int) -> [u32; n] {
  marks = frame.load<n>(occupancy.marks.plane(digit))
  own = numbers.repeated_digit(mark_of(side), digit)
  window_of<n>(k => marks[k] ^ own)
}

pub inline fn strikes<n>(ranges: Ranges, origins: [u32; n]) -> [u32; n] {
  ranges.strikes(
    origins,
    (window, direction) => step(window, direction),
    window => neighbors(window),
    (a, b) => either(a, b),
    (a, b) => without(a, b),
    window => frames.is_empty(window),
  )
}

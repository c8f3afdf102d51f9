// Finds where a unit can go, when all of that is in one frame. It's the same search as in
// waves.stet, but each wave is a whole window, and takes a dozen or two vector instructions.
//
// A wave here has all the cells that some points can pay for, including those of earlier waves. Its
// border is the cells that a step from it leads to, once any river has been paid for. So the next
// wave is the cells of each ground that were on the border as long ago as that ground costs.
import ./board { Board }
import ./frames { Frame, both, either, neighbors, step, window_of, without }
import ./goings { Going, simple_span, slots }
import ./grid { Direction }
import ./numbers
import ./ranges { Ranges }
import ./units { Occupancy, Unit, mark_of }

// A search returns the cells that a step was paid into, and those that one was taken from.
pub data Reach<n> { entered: [u32; n], left: [u32; n] }

// Returns the cells where a unit can end its move, or none if it may get out of the frame. The
// closure does the search, from the unit's cell and the cells that it can't go on from.
pub inline fn stops<n>(
  board: Board,
  occupancy: Occupancy,
  unit: Unit,
  waves: Size,
  frame: Frame,
  search: fn([u32; n], [u32; n]) -> Reach<n>,
) -> [u32; n]? {
  start = frame.only<n>(unit.cell)
  if waves == 0 { return start }

  (occupied, enemies) = units_in<n>(occupancy, frame, unit.side)
  reach = search(start, either(enemies, neighbors(enemies)))
  if not frame.has_rows_near(board.layout, reach.left, 1) { return none }
  if waves > frames.frame_radius and not frame.has_columns_near(board.layout, reach.left, 1) {
    return none
  }

  either(without(reach.entered, occupied), start)
}

// Searches for a simple gait, whose history fits on the stack.
pub inline fn reach_simply<n>(
  board: Board,
  going: Going,
  waves: Size,
  frame: Frame,
  start: [u32; n],
  blocked: [u32; n],
) -> Reach<n> {
  if going.is_even {
    return reach_evenly(frame.load<n>(going.planes, 0), waves, start, blocked)
  }

  var borders = [[u32(0); n]; simple_span]
  grounds = frame.load_each<n, slots>(board.layout, going.planes)
  lags = [going.delays[2] - 1, going.delays[3] - 1]
  var search = Search.new(grounds, lags, start, blocked)
  if search.advance_to_bank(board, going, waves, frame, edit borders, (_, _) => [u32(0); n])
      is some(reach) {
    return reach
  }

  var fords = [[u32(0); n]; simple_span]
  search.advance_over_rivers(
    board,
    going,
    waves,
    frame,
    edit borders,
    edit fords,
    (_, _) => [u32(0); n],
  )
}

// Searches for any gait. The history is scratch space, which can be passed from one call to the
// next.
pub inline fn reach_anyhow<n>(
  board: Board,
  going: Going,
  waves: Size,
  frame: Frame,
  start: [u32; n],
  blocked: [u32; n],
  edit history: List<[u32; n]>,
) -> Reach<n> {
  span = going.span(waves)
  history.clear()
  history.grow_to(2 * span, [u32(0); n])
  grounds = frame.load_each<n, slots>(board.layout, going.planes)
  lags = [min(going.delays[2] - 1, waves), min(going.delays[3] - 1, waves)]
  var search = Search.new(grounds, lags, start, blocked)
  if search.advance_to_bank(
    board,
    going,
    waves,
    frame,
    edit history[..span],
    (borders, spent) => unslotted(going, frame, borders, spent),
  ) is some(reach) {
    return reach
  }

  search.advance_over_rivers(
    board,
    going,
    waves,
    frame,
    edit history[..span],
    edit history[span..],
    (borders, spent) => unslotted(going, frame, borders, spent),
  )
}

// A search that's under way. The borders of its last few waves are kept apart, in a ring.
data Search<n> {
  grounds: [[u32; n]; slots],
  // How many borders before the latest one the last two slots are entered from.
  lags: [Int; 2],
  start: [u32; n],
  blocked: [u32; n],
  spent: Size,
  // The latest wave, without the cells that the unit can't go on from.
  leaving: [u32; n],
  last_border: [u32; n],
}

inline fn Search.new(
  grounds: [[u32; n]; slots],
  lags: [Int; 2],
  start: [u32; n],
  blocked: [u32; n],
) -> Search<n> {
  // Only entering a zone stops a unit, so it can leave the one that it starts in.
  Search { grounds, lags, start, blocked, spent: 0, leaving: start, last_border: [u32(0); n] }
}

// Rivers make no difference until a wave gets to a bank. This returns none if one does.
inline fn Search.advance_to_bank(
  edit self,
  board: Board,
  going: Going,
  waves: Size,
  frame: Frame,
  edit borders: [[u32; n]],
  others: fn([[u32; n]], Size) -> [u32; n],
) -> Reach<n>? {
  banks = if going.toll == 0 { [u32(0); n] } else { frame.load<n>(board.banks, 0) }
  while frames.is_empty(both(@leaving, banks)) {
    if @advance(neighbors(@leaving), waves, edit borders, others) is some(reach) { return reach }
  }

  none
}

// The fords are a ring of where each wave's steps lead, whether or not they cross a river. Each is
// kept in the place of the wave that will have paid its toll.
inline fn Search.advance_over_rivers(
  edit self,
  board: Board,
  going: Going,
  waves: Size,
  frame: Frame,
  edit borders: [[u32; n]],
  edit fords: [[u32; n]],
  others: fn([[u32; n]], Size) -> [u32; n],
) -> Reach<n> {
  require fords.size.is_power_of_two()

  rivers = frame.load_each<n, 6>(board.layout, board.rivers)
  (toll, mask) = (going.toll, fords.size - 1)
  loop {
    var border = fords[@spent & mask], ford = [u32(0); n]
    for side in 0..6 {
      landed = step(@leaving, Direction.all[side])
      ford = either(ford, landed)
      border = either(border, without(landed, rivers[(side + 3) % 6]))
    }

    if @spent + toll < waves { fords[(@spent + toll) & mask] = ford }
    if @advance(border, waves, edit borders, others) is some(reach) { return reach }
  }
}

// Spends a point, given the latest wave's border, and returns the answer if that was the last.
// `others` gives the cells that it pays for in any grounds that have no slots.
inline fn Search.advance(
  edit self,
  border: [u32; n],
  waves: Size,
  edit borders: [[u32; n]],
  others: fn([[u32; n]], Size) -> [u32; n],
) -> Reach<n>? {
  require borders.size.is_power_of_two()

  mask = borders.size - 1
  borders[@spent & mask] = border
  var slower = either(others(borders, @spent), both(@last_border, @grounds[1]))
  for slot in 0..2 {
    slower = either(slower, both(borders[(@spent - @lags[slot]) & mask], @grounds[2 + slot]))
  }

  @spent += 1
  if @spent >= waves {
    return Reach { entered: either(slower, both(border, @grounds[0])), left: @leaving }
  }

  // The border is the last thing to be ready, so it's the last to be used.
  @leaving = either(
    both(border, without(@grounds[0], @blocked)),
    without(either(slower, @start), without(@blocked, @start)),
  )
  @last_border = border
  none
}

// Returns the cells of the grounds without slots that one more point pays for.
inline fn unslotted<n>(going: Going, frame: Frame, borders: [[u32; n]], spent: Size) -> [u32; n] {
  var wave = [u32(0); n]
  for ground in going.grounds[going.slotted..] {
    if ground.delay > spent + 1 { break }
    border = borders[(spent + 1 - ground.delay) & (borders.size - 1)]
    wave = either(wave, both(border, frame.load<n>(going.planes, ground.offset)))
  }

  wave
}

// Searches for a gait that pays the same for every step, and so needs no history.
inline fn reach_evenly<n>(
  ground: [u32; n],
  waves: Size,
  start: [u32; n],
  blocked: [u32; n],
) -> Reach<n> {
  free = without(ground, blocked)
  var leaving = start
  for _ in 1..waves { leaving = either(leaving, both(neighbors(leaving), free)) }
  Reach { entered: both(neighbors(leaving), ground), left: leaving }
}

// Returns the cells that hold any unit, and those that hold an enemy of a side.
inline fn units_in<n>(occupancy: Occupancy, frame: Frame, side: Size) -> ([u32; n], [u32; n]) {
  marks = occupancy.marks
  lowest = frame.load_each<n, 2>(marks.layout, marks.words)
  var differing = differences(lowest[1], side, 1), digit = 2
  while digit < marks.digits {
    differing = either(differing, differences(frame.load<n>(marks.plane(digit), 0), side, digit))
    digit += 1
  }

  (lowest[0], both(lowest[0], differing))
}

// Returns the cells where a digit of the marks isn't the same as in a side's.
inline fn differences<n>(marks: [u32; n], side: Size, digit: Int) -> [u32; n] {
  own = numbers.repeated_digit(mark_of(side), digit)
  window_of<n>(k => marks[k] ^ own)
}

pub inline fn strikes<n>(ranges: Ranges, origins: [u32; n]) -> [u32; n] {
  ranges.strikes(
    origins,
    (window, direction) => step(window, direction),
    window => neighbors(window),
    (a, b) => either(a, b),
    (a, b) => without(a, b),
    window => frames.is_empty(window),
  )
}

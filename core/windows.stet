// Finds where a unit can go and strike, when all of that is in one frame. It's the same search as
// in waves.stet, but each wave is a whole window, and takes a few dozen vector instructions.
import ./board { Board }
import ./frames { Frame, both, combine, either, neighbors, step, without }
import ./grid { Direction }
import ./numbers
import ./planes
import ./units { Occupancy, Unit, mark_of }

// Every point takes a wave here, even an empty one, so past this the sparse search is better.
const max_allowance = 500

pub type Question = stops | strikes

// A frame to search in. If the unit stays within `radius` rows and columns of its cell, the frame
// has every cell that the answer depends on.
pub data Plan { frame: Frame, radius: Int }

pub inline fn plan_for(board: Board, unit: Unit, question: Question) -> Plan? {
  if unit.allowance > max_allowance { return none }
  steps = unit.most_steps(board)
  range = if question is :strikes { unit.longest_range() } else { 0 }

  // Enemies beyond this frame don't matter, since a unit at its rim can't afford another step.
  if Frame.around(board.layout, unit.cell, steps + range) is some(frame) {
    return Plan { frame, radius: steps }
  }

  // One road on the board makes `steps` large for every unit, though few get that far. So try the
  // largest frame, with a rim that's wide enough to show the next step and the longest attack.
  radius = frames.max_radius - max(range, 1)
  if radius < 0 { return none }
  Plan { frame: try Frame.around(board.layout, unit.cell, frames.max_radius), radius }
}

// Returns none if the unit gets further than the plan allows. The history is scratch space, which
// can be passed from one call to the next.
pub simd fn search<n>(
  board: Board,
  occupancy: Occupancy,
  unit: Unit,
  plan: Plan,
  question: Question,
  edit history: List<u32>,
) -> [u32; n]? {
  require plan.frame.rows == n, unit.allowance <= max_allowance

  history.grow_to(2 * n * unit.allowance, 0)
  frame = plan.frame
  (occupied, enemies) = units_in<n>(occupancy, frame, unit.side)
  reached = reach(board, unit, frame, enemies, edit history)
  if not frames.is_empty(without(reached, frame.square<n>(unit.cell, plan.radius))) { return none }

  stops = either(without(reached, occupied), frame.only<n>(unit.cell))
  match question {
    :stops => stops
    :strikes => both(strikes(stops, unit), frame.on_board<n>(board.layout))
  }
}

// Returns the cells that a unit can get to, including those of its friends.
//
// The history has two windows for each number of points that has been spent. One is where that
// wave's steps lead. The other is the cells whose border can be crossed for that many points, by a
// dry step from that wave or a wet one from an earlier wave.
inline fn reach<n>(
  board: Board,
  unit: Unit,
  frame: Frame,
  enemies: [u32; n],
  edit history: [u32],
) -> [u32; n] {
  going = board.goings[unit.gait]
  zones = neighbors(enemies)
  var rivers = [[u32(0); n]; 6]
  for side in 0..6 { rivers[side] = frame.load<n>(board.rivers[side]) }

  // Only entering a zone stops a unit, so it can leave the one that it starts in.
  start = frame.only<n>(unit.cell)
  var leaving = start, closed = either(enemies, start)
  for spent in 0..unit.allowance {
    var stepped = [u32(0); n], crossed = [u32(0); n]
    for side in 0..6 {
      landed = step(leaving, Direction.all[side])
      stepped = either(stepped, landed)
      crossed = either(crossed, without(landed, rivers[(side + 3) % 6]))
    }

    remember(edit history, 2 * spent, stepped)
    if going.river is some(toll) and toll <= spent {
      crossed = either(crossed, recall<n>(history, 2 * (spent - toll)))
    }

    remember(edit history, 2 * spent + 1, crossed)

    var wave = [u32(0); n]
    for ground in going.grounds {
      before = spent + 1 - ground.cost
      if before < 0 { break }
      wave = either(wave, both(recall<n>(history, 2 * before + 1), frame.load<n>(ground.cells)))
    }

    leaving = without(without(wave, closed), zones)
    closed = either(closed, wave)
  }

  without(closed, enemies)
}

// Returns the cells that hold any unit, and those that hold an enemy of a side.
inline fn units_in<n>(occupancy: Occupancy, frame: Frame, side: Size) -> ([u32; n], [u32; n]) {
  var occupied = [u32(0); n], differing = [u32(0); n]
  for digit in 0..occupancy.marks.digits {
    marks = frame.load<n>(occupancy.marks.plane(digit))
    own = numbers.repeated_digit(mark_of(side), digit)
    occupied = either(occupied, marks)
    differing = combine(differing, marks, (so_far, mark) => so_far | (mark ^ own))
  }

  (occupied, both(occupied, differing))
}

// This grows the six sides of a ring outward, as Sweep.strikes does.
inline fn strikes<n>(origins: [u32; n], unit: Unit) -> [u32; n] {
  var struck = if unit.strikes_at(0) { origins } else { [u32(0); n] }
  var sides = [origins; 6]

  // A frame that a longer range fits in holds the whole board, and no two cells are further apart.
  for distance in 1..=min(unit.longest_range(), planes.strip_width + n) {
    var ring = [u32(0); n]
    for side in 0..6 {
      (first, second) = (Direction.all[side], Direction.all[(side + 1) % 6])
      sides[side] = either(step(sides[side], first), step(sides[side], second))
      ring = either(ring, sides[side])
    }

    if unit.strikes_at(distance) { struck = either(struck, ring) }
  }

  struck
}

inline fn remember<n>(edit history: [u32], slot: Int, window: [u32; n]) {
  edit words = history[slot * n..slot * n + n]
  for k in 0..n { words[k] = window[k] }
}

inline fn recall<n>(history: [u32], slot: Int) -> [u32; n] {
  words = history[slot * n..slot * n + n]
  var window = [u32(0); n]
  for k in 0..n { window[k] = words[k] }
  window
}

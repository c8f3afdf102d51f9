// Units, and the bitboards that say where each side's units stand.
part proofs/units

import bytes { Bytes }
import json { Json }
import ./board { Board }
import ./grid { Cell, Direction }
import ./numbers { Numbers, has_digit }
import ./planes { Layout, strip_width }
import ./rules { Move, is_enemy, is_taken, is_zone, others }

// One way to attack the cells whose distance is in its range.
pub data Attack is Json, Bytes {
  min_range: Size = 1,
  max_range: Size = 1,
  // It needs a clear line from the cell that it's made from to its target.
  is_direct: Bool = false,
  // It can be made only from the cell where the unit is now.
  is_standing: Bool = false,
} where min_range <= max_range

// An ordinary attack is made from any cell where the unit can stop, whatever is in the way.
internal inline fn Attack.is_ordinary(self) -> Bool { not @is_direct and not @is_standing }

internal inline fn Attack.covers(self, distance: Int) -> Bool {
  @min_range <= distance <= @max_range
}

// Units of the same side are friends, and all others are their enemies.
pub data Unit is Json, Bytes {
  cell: Cell,
  side: Size,
  // The movement points that it may spend.
  allowance: Size,
  // An index into the gaits that the board was made with.
  gait: Size = 0,
  // It may use any one of these in a turn.
  attacks: List<Attack> = [],
}

internal inline fn Unit.most_steps(self, board: Board) -> Size {
  board.goings[@gait].most_steps(@allowance)
}

internal inline fn Unit.has_ordinary_range(self, distance: Int) -> Bool {
  claim result == rules.is_in_range(self, distance)

  @attacks.any(attack => attack.is_ordinary() and attack.covers(distance))
}

internal inline fn Unit.longest_ordinary_range(self) -> Size {
  claim every attack in @attacks { not attack.is_ordinary() or attack.max_range <= result }

  var longest: Size = 0
  for attack in @attacks {
    if attack.is_ordinary() { longest = max(longest, attack.max_range) }
  }

  longest
}

internal inline fn Unit.longest_range(self) -> Size {
  claim every attack in @attacks { attack.max_range <= result }

  var longest: Size = 0
  for attack in @attacks { longest = max(longest, attack.max_range) }
  longest
}

// Each case has the index of the unit that's at fault.
pub type PlacementError = off_board(Int) | cell_taken(Int) | unknown_gait(Int)

PlacementError is Shown {
  fn text(self) -> Text {
    match self {
      :off_board(index) => "unit {index} is off the board"
      :cell_taken(index) => "unit {index} is on the same cell as an earlier unit"
      :unknown_gait(index) => "unit {index} has a gait that the board doesn't have"
    }
  }
}

// A cell's mark is 0 if it's empty. Otherwise its lowest digit is 1, and the rest are its unit's
// side. So two sides take two planes, and a thousand take eleven.
pub type Occupancy { pub readonly marks: Numbers, pub readonly units: ProofOnly<List<Unit>> }
  claim are_marks(@marks, @units)

pub inline fn mark_of(side: Size) -> Int { 2 * side + 1 }

pub fn Occupancy.new(board: Board, units: [Unit]) -> Occupancy fails PlacementError {
  claim succeeds == are_placed(board.layout, board.goings.size, units)
  claim if succeeds {
    result.units == units and result.marks.layout == board.layout
  }

  (layout, gaits) = (board.layout, board.goings.size)
  var words = List.filled(2 * layout.size, u32(0))
  sides = mark_units(layout, gaits, units, edit words[..layout.size], edit words[layout.size..])

  var marks = Numbers.of_two_digits(layout, words)

  if sides > 1 {
    for at, unit in units {
      invariant marks.layout == layout
        and every i in 0..at { marks.value(units[i].cell) == mark_of(units[i].side) }
      invariant every cell: Cell {
        marks.value(cell) == 0 or any other in units { other.cell == cell }
      }

      marks.set(unit.cell, mark_of(unit.side))
    }
  }

  Occupancy { marks, units: proof_only(units) }
}

// Sets the lowest two digits of each unit's mark, and returns the bits of all the sides, merged.
inline fn mark_units(
  layout: Layout,
  gaits: Size,
  units: [Unit],
  edit occupied: [u32],
  edit odd: [u32],
) -> Int fails PlacementError {
  require odd.size == occupied.size
  proved require occupied.size == layout.size
    and every i in 0..odd.size { occupied[i] == 0 and odd[i] == 0 }
  claim succeeds == are_placed(layout, gaits, units)
  claim if succeeds {
    are_marked(layout, units, occupied, odd) and every unit in units { unit.side <= result }
  }

  var sides = 0
  for index, unit in units {
    invariant are_placed(layout, gaits, units[..index])
      and are_marked(layout, units[..index], occupied, odd)
    invariant sides >= 0 and every i in 0..index { units[i].side <= sides }

    if not layout.has(unit.cell) { fail :off_board(index) }
    if unit.gait >= gaits { fail :unknown_gait(index) }
    (at, shift) = (layout.index_of(unit.cell), unit.cell.column & (strip_width - 1))
    proof unfold layout.bit(occupied, 0, unit.cell)
    if (occupied[at] >> shift) & 1 != 0 { fail :cell_taken(index) }
    spec (was_occupied, was_odd) = (occupied, odd)
    occupied[at] |= u32(1) << shift
    odd[at] |= u32(unit.side & 1) << shift
    proof bit_is_added(layout, was_occupied, occupied, unit.cell, 1)
    proof bit_is_added(layout, was_odd, odd, unit.cell, u32(unit.side & 1))
    sides |= unit.side
  }

  sides
}

pub fn Occupancy.without(take self, cell: Cell) -> Occupancy {
  claim result.units == others(@units, cell) and result.marks.layout == @marks.layout

  @marks.set(cell, 0)
  @units = proof_only(others(@units, cell))
  self
}

pub fn Occupancy.has_unit(self, cell: Cell) -> Bool {
  claim result == is_taken(@units, cell)

  @mark_at(cell) != 0
}

// The cell may be off the board.
pub fn Occupancy.has_enemy(self, side: Size, cell: Cell) -> Bool {
  claim result == is_enemy(@units, side, cell)

  mark = @mark_at(cell)
  mark != 0 and mark != mark_of(side)
}

// Most cells are empty, which the lowest digit shows by itself.
fn Occupancy.mark_at(self, cell: Cell) -> Int {
  claim result == @marks.value(cell)

  proof {
    mark_says(self, cell, 0)
    numbers.planes_are_digits(@marks, cell)
  }

  if not @marks.layout.has(cell) { return 0 }
  if not @marks.layout.is_set(@marks.words, cell) { return 0 }
  var mark = 0
  for digit in 0..@marks.digits {
    invariant mark == numbers.low_digits(@marks.layout, @marks.words, cell, digit)

    proof digit_is_read(@marks, cell, digit)
    mark |= Int(@marks.layout.is_set(@marks.plane(digit), cell)) << digit
  }

  mark
}

// Says whether a unit of the given side has to stop when it enters a cell.
pub fn Occupancy.is_in_zone(self, side: Size, cell: Cell) -> Bool {
  claim if cell.is_finite() { result == is_zone(@units, side, cell) }

  proof unfold is_zone(@units, side, cell)
  Direction.all.any(direction => @has_enemy(side, cell.neighbor(direction)))
}

// Returns the occupied cells of the word at an index.
pub fn Occupancy.units_in(self, index: Int) -> u32 {
  claim every cell: Cell {
    if @marks.layout.is_at(index, cell) {
      has_bit32(result, cell.column & 31) == is_taken(@units, cell)
    }
  } by {
    mark_says(self, cell, 0)
  }

  @marks.word(0, index)
}

// Returns the cells of the word at an index that hold enemies of a side that has units.
pub fn Occupancy.enemies_in(self, side: Size, index: Int) -> u32 {
  claim every cell: Cell {
    if @knows(side) and @marks.layout.is_at(index, cell) {
      has_bit32(result, cell.column & 31) == is_enemy(@units, side, cell)
    }
  } by {
    mark_says(self, cell, side)
    digits_say(self, cell, side)
  }

  var differing: u32 = 0
  for digit in 0..@marks.digits {
    invariant every cell: Cell {
      if @marks.layout.is_at(index, cell) {
        has_bit32(differing, cell.column & 31) == @differs(side, cell, digit)
      }
    }

    differing |= @marks.word(digit, index) ^ numbers.repeated_digit(mark_of(side), digit)
  }

  differing & @units_in(index)
}

// The units are on different cells of the board, and each has one of its gaits.
pub spec fn are_placed(layout: Layout, gaits: Int, units: [Unit]) -> Bool {
  (every unit in units { layout.has(unit.cell) and unit.gait < gaits })
    and every j in 0..units.size {
      every i in 0..j { units[i].cell != units[j].cell }
    }
}

// Says whether a side has any units, so that the planes have all the digits of its mark.
pub spec fn Occupancy.knows(self, side: Int) -> Bool {
  opaque

  any unit in @units { unit.side == side }
}

// Says whether a cell's mark and a side's differ in any of their lowest digits.
pub spec fn Occupancy.differs(self, side: Size, cell: Cell, digits: Int) -> Bool {
  any digit in 0..digits {
    @marks.layout.bit(@marks.words, digit * @marks.layout.size, cell)
      != has_digit(mark_of(side), digit)
  }
}

// What every search needs of a unit and the occupancy around it.
pub spec fn Occupancy.suits(self, board: Board, unit: Unit) -> Bool {
  @marks.layout == board.layout
    and board.has(unit.cell)
    and unit.gait < board.goings.size
    and @knows(unit.side)
}

pub spec fn Occupancy.move(self, board: Board, unit: Unit) -> Move {
  Move { board, units: @units, unit }
}

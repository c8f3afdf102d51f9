// Units, and the bitboards that say where each side's units stand.
import ./board { Board }
import ./grid { Cell, Direction }
import ./numbers { Numbers }
import ./planes { Layout, strip_width }

// One way to attack. It reaches every cell whose distance is in its range, whatever is in between.
pub data Attack { min_range: Size = 1, max_range: Size = 1 } where min_range <= max_range

// Units of the same side are friends, and all others are their enemies.
pub data Unit {
  cell: Cell,
  side: Size,
  // The movement points that it may spend.
  allowance: Size,
  // An index into the gaits that the board was made with.
  gait: Size = 0,
  // It may use any of these from any cell where it can end its move.
  attacks: List<Attack> = [],
}

internal inline fn Unit.most_steps(self, board: Board) -> Size {
  board.goings[@gait].most_steps(@allowance)
}

internal inline fn Unit.strikes_at(self, distance: Int) -> Bool {
  @attacks.any(attack => attack.min_range <= distance <= attack.max_range)
}

internal inline fn Unit.longest_range(self) -> Size {
  var longest: Size = 0
  for attack in @attacks { longest = max(longest, attack.max_range) }
  longest
}

// Each case has the index of the unit that's at fault.
pub type PlacementError = off_board(Int) | cell_taken(Int) | unknown_gait(Int)

PlacementError is Shown {
  fn text(self) -> Text {
    match self {
      :off_board(index) => "unit {index} is off the board"
      :cell_taken(index) => "unit {index} is on the same cell as an earlier unit"
      :unknown_gait(index) => "unit {index} has a gait that the board doesn't have"
    }
  }
}

// A cell's mark is 0 if it's empty. Otherwise its lowest digit is 1, and the rest are its unit's
// side. So two sides take two planes, and a thousand take eleven.
pub type Occupancy { pub readonly marks: Numbers }

pub inline fn mark_of(side: Size) -> Int { 2 * side + 1 }

pub fn Occupancy.new(board: Board, units: [Unit]) -> Occupancy fails PlacementError {
  (layout, gaits) = (board.layout, board.goings.size)
  var words = List.filled(2 * layout.size, u32(0))
  sides = mark_units(layout, gaits, units, edit words[..layout.size], edit words[layout.size..])

  var marks = Numbers.of_two_digits(layout, words)
  if sides > 1 {
    for unit in units { marks.set(unit.cell, mark_of(unit.side)) }
  }

  Occupancy { marks }
}

// Sets the lowest two digits of each unit's mark, and returns the bits of all the sides, merged.
inline fn mark_units(
  layout: Layout,
  gaits: Size,
  units: [Unit],
  edit occupied: [u32],
  edit odd: [u32],
) -> Int fails PlacementError {
  require odd.size == occupied.size

  var sides = 0
  for index, unit in units {
    if not layout.has(unit.cell) { fail :off_board(index) }
    if unit.gait >= gaits { fail :unknown_gait(index) }
    (at, shift) = (layout.index_of(unit.cell), unit.cell.column & (strip_width - 1))
    if (occupied[at] >> shift) & 1 != 0 { fail :cell_taken(index) }
    occupied[at] |= u32(1) << shift
    odd[at] |= u32(unit.side & 1) << shift
    sides |= unit.side
  }

  sides
}

pub fn Occupancy.without(take self, cell: Cell) -> Occupancy {
  @marks.set(cell, 0)
  self
}

pub fn Occupancy.has_unit(self, cell: Cell) -> Bool { @mark_at(cell) != 0 }

// The cell may be off the board.
pub fn Occupancy.has_enemy(self, side: Size, cell: Cell) -> Bool {
  mark = @mark_at(cell)
  mark != 0 and mark != mark_of(side)
}

// Most cells are empty, which the lowest digit shows by itself.
fn Occupancy.mark_at(self, cell: Cell) -> Int {
  if not @marks.layout.has(cell) { return 0 }
  if not @marks.layout.is_set(@marks.words, cell) { return 0 }
  var mark = 0
  for digit in 0..@marks.digits {
    mark |= Int(@marks.layout.is_set(@marks.plane(digit), cell)) << digit
  }

  mark
}

// Says whether a unit of the given side has to stop when it enters a cell.
pub fn Occupancy.is_in_zone(self, side: Size, cell: Cell) -> Bool {
  Direction.all.any(direction => @has_enemy(side, cell.neighbor(direction)))
}

// Returns the occupied cells of the word at an index.
pub fn Occupancy.units_in(self, index: Int) -> u32 { @marks.word(0, index) }

// Returns the cells of the word at an index that hold enemies of a side that has units.
pub fn Occupancy.enemies_in(self, side: Size, index: Int) -> u32 {
  var differing: u32 = 0
  for digit in 0..@marks.digits {
    differing |= @marks.word(digit, index) ^ numbers.repeated_digit(mark_of(side), digit)
  }

  differing & @units_in(index)
}

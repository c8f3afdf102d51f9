// Why the marks say where the caller's units stand.
part of units

// Each unit's cell has its side's mark, and no other cell has one.
spec fn are_marks(marks: Numbers, units: [Unit]) -> Bool {
  opaque

  (every unit in units {
    marks.layout.has(unit.cell) and marks.value(unit.cell) == mark_of(unit.side)
  })
    and every cell: Cell {
      marks.value(cell) == 0 or any unit in units { unit.cell == cell }
    }
}

spec fn are_marked(layout: Layout, units: [Unit], occupied: [u32], odd: [u32]) -> Bool {
  (every unit in units {
    layout.bit(occupied, 0, unit.cell) and layout.bit(odd, 0, unit.cell) == (unit.side & 1 == 1)
  })
    and every cell: Cell {
      if layout.bit(occupied, 0, cell) or layout.bit(odd, 0, cell) {
        any unit in units { unit.cell == cell }
      }
    }
}

proof fn bit_is_added(layout: Layout, before: [u32], words: [u32], cell: Cell, bit: u32) {
  spec at = layout.word_of(cell)

  require layout.has(cell), bit <= 1, before.size == layout.size, words.size == layout.size
  require every i in 0..words.size {
    words[i] == if i == at { before[i] | (bit <<% (cell.column & 31)) } else { before[i] }
  }

  claim every other: Cell {
    layout.bit(words, 0, other) == (layout.bit(before, 0, other) or other == cell and bit == 1)
  } by {
    if layout.is_at(at, other) { planes.cells_are_apart(layout, cell, other) }
  }
}

pub proof fn mark_says(occupancy: Occupancy, cell: Cell, side: Size) {
  spec (marks, units) = (occupancy.marks, occupancy.units)
  claim is_taken(units, cell) == (marks.value(cell) != 0)
  claim is_taken(units, cell) == marks.layout.bit(marks.words, 0, cell)
  claim is_enemy(units, side, cell)
    == (marks.value(cell) != 0 and marks.value(cell) != mark_of(side))
  claim if is_taken(units, cell) { marks.layout.has(cell) }

  numbers.planes_are_digits(marks, cell)
}

pub proof fn digits_say(occupancy: Occupancy, cell: Cell, side: Size) {
  spec marks = occupancy.marks
  claim if occupancy.knows(side) {
    occupancy.differs(side, cell, marks.digits) == (marks.value(cell) != mark_of(side))
  }

  if not occupancy.knows(side) { return }
  if occupancy.units.first_where(unit => unit.side == side) is some(unit) {
    numbers.planes_are_digits(marks, unit.cell)
  }

  numbers.planes_are_digits(marks, cell)
  if not occupancy.differs(side, cell, marks.digits) {
    numbers.digits_decide(marks, cell, mark_of(side))
  }
}

proof fn digit_is_read(marks: Numbers, cell: Cell, digit: Int) {
  spec (layout, words) = (marks.layout, marks.words)

  require 0 <= digit < marks.digits

  claim digit * layout.size + layout.size <= words.size
  claim numbers.low_digits(layout, words, cell, digit + 1)
    == numbers.low_digits(layout, words, cell, digit)
      | (Int(layout.bit(words[digit * layout.size..][..layout.size], 0, cell)) << digit)

  planes.same_plane(
    layout,
    words[digit * layout.size..][..layout.size],
    0,
    words,
    digit * layout.size,
  )
  numbers.digit_is_added(numbers.low_digits(layout, words, cell, digit), digit)
}

pub proof fn units_are_on_board(occupancy: Occupancy) {
  claim every unit in occupancy.units { occupancy.marks.layout.has(unit.cell) }
}

// A number for each cell of a rectangle, which is where a guide notes what it knows of them.
import ./board { has_side }
import ./grid { Cell, Direction }
import ./planes

// The cells from `first` to `last`, in both their columns and their rows.
pub data Bounds { first: Cell, last: Cell }

pub spec fn Bounds.has(self, cell: Cell) -> Bool {
  @first.column <= cell.column <= @last.column and @first.row <= cell.row <= @last.row
}

// Returns a number of steps that it takes at least, to get from a cell to any of these.
pub inline fn Bounds.gap_to(self, cell: Cell) -> Int {
  claim result >= 0 and (result == 0) == @has(cell)

  columns = max(@first.column - cell.column, cell.column - @last.column)
  max(max(columns, 0), max(@first.row - cell.row, cell.row - @last.row))
}

pub type Places { pub readonly bounds: Bounds, width: Int, marks: List<u32> }
  claim @width == @bounds.last.column - @bounds.first.column + 1
  claim @marks.size == @width * (@bounds.last.row - @bounds.first.row + 1)

// Returns places that all hold 0.
pub inline fn Places.new(bounds: Bounds) -> Places {
  claim result.bounds == bounds and every cell: Cell { result.mark(cell) == 0 }

  width = bounds.last.column - bounds.first.column + 1
  Places {
    bounds,
    width,
    marks: List.filled(width * (bounds.last.row - bounds.first.row + 1), u32(0)),
  }
}

pub inline fn Places.get(self, cell: Cell) -> u32 {
  proved require @bounds.has(cell)
  claim result == @mark(cell)

  @marks[@index_of(cell)]
}

pub inline fn Places.put(edit self, cell: Cell, mark: u32) {
  proved require @bounds.has(cell)
  claim @bounds == old @bounds
  claim every other: Cell {
    @mark(other) == if other == cell { mark } else { (old self).mark(other) }
  }

  @marks[@index_of(cell)] = mark
}

// Returns a bit for each side of a cell, which is set if the place there passes a test.
pub inline fn Places.sides_where(self, cell: Cell, test: fn(u32) -> Bool) -> u8 {
  proved require @bounds.surrounds(cell)
  claim result < 64 and every side: Direction {
    has_side(result, Int(side)) == test(@mark(cell.neighbor(side)))
  }

  at = @index_of(cell)
  var sides: u8 = 0
  for side in 0..6 {
    invariant sides >> side == 0
    invariant every other: Direction {
      if Int(other) < side {
        has_side(sides, Int(other)) == test(@mark(cell.neighbor(other)))
      }
    }

    direction = Direction.all[side]
    mark = @marks[at + direction.rows * @width + direction.columns_from(cell.row)]
    prove mark == @mark(cell.neighbor(direction))

    sides |= u8(Int(test(mark))) << side
  }

  sides
}

inline fn Places.index_of(self, cell: Cell) -> Int {
  (cell.row - @bounds.first.row) * @width + (cell.column - @bounds.first.column)
}

// What a cell's place holds, or 0 if it has none.
pub spec fn Places.mark(self, cell: Cell) -> u32 {
  opaque

  claim result == 0 or @bounds.has(cell)

  if not @bounds.has(cell) { return 0 }
  @marks.get((cell.row - @bounds.first.row) * @width + (cell.column - @bounds.first.column)) else 0
}

// They have a cell and all its neighbors.
pub spec fn Bounds.surrounds(self, cell: Cell) -> Bool {
  @first.column < cell.column < @last.column
    and @first.row < cell.row < @last.row
    and cell.is_finite()
}

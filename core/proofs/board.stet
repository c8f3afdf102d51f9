// Why a board's planes hold what the caller gave, and what the searches may assume of them.
part of board

import ../goings { costs_at }

spec fn is_sound(layout: Layout, rivers: [u32], banks: [u32], all_goings: [Going]) -> Bool {
  opaque

  has_sound_rivers(layout, rivers, banks)
    and every going in all_goings { is_sound_going(layout, rivers, going) }
}

// A river is on both of its banks.
spec fn has_sound_rivers(layout: Layout, rivers: [u32], banks: [u32]) -> Bool {
  every cell: Cell {
    every side: Direction {
      if layout.bit(rivers, Int(side) * layout.size, cell) {
        layout.has(cell)
          and layout.bit(banks, 0, cell)
          and if layout.has(cell.neighbor(side)) {
            layout.bit(rivers, Int(side.opposite()) * layout.size, cell.neighbor(side))
          }
      }
    }
  }
}

spec fn is_sound_going(layout: Layout, rivers: [u32], going: Going) -> Bool {
  going.fits(layout)
    and (going.tolls_match(true)
      or going.toll == 0 and every cell: Cell {
        every side: Direction { not layout.bit(rivers, Int(side) * layout.size, cell) }
      })
}

pub proof fn rivers_are_sound(board: Board) {
  claim has_sound_rivers(board.layout, board.rivers, board.banks)
}

pub proof fn going_is_sound(board: Board, gait: Int) {
  require 0 <= gait < board.goings.size
  claim is_sound_going(board.layout, board.rivers, board.goings[gait])
  claim every cell: Cell {
    if board.goings[gait].price(board.layout, cell) != 0 { board.layout.has(cell) }
  }
}

spec fn is_shape_of(layout: Layout, terrain: [List<Size>]) -> Bool {
  terrain.size == layout.height and every kinds in terrain { kinds.size == layout.width }
}

// The planes have the cells that come before a column of a row.
spec fn are_grounds(
  layout: Layout,
  terrain: [List<Size>],
  gait: Gait,
  by_cost: Map<Cost, Plane>,
  row: Int,
  column: Int,
) -> Bool {
  (every _, plane in by_cost { plane.size == layout.size }) and every cell: Cell {
    every cost: Cost {
      costs_at(layout, by_cost, cost, cell)
        == ((cell.row < row or cell.row == row and cell.column < column)
          and listed_entry(terrain, gait, cell) == cost)
    }
  }
}

spec fn is_going_of(
  layout: Layout,
  terrain: [List<Size>],
  rivers: [River],
  gait: Gait,
  going: Going,
) -> Bool {
  going.fits(layout)
    and going.river == gait.river
    and going.tolls_match(rivers.size > 0)
    and every cell: Cell {
      going.price(layout, cell) == listed_entry(terrain, gait, cell)
    }
}

spec fn are_rivers(layout: Layout, rivers: [River], by_side: [Plane]) -> Bool {
  by_side.size == 6
    and (every plane in by_side { plane.size == layout.size })
    and (every river in rivers { layout.has(river.cell) })
    and every cell: Cell {
      every side: Direction {
        layout.bit(by_side[Int(side)], 0, cell)
          == (layout.has(cell) and is_listed(rivers, cell, side))
      }
    }
}

proof fn river_is_added(
  layout: Layout,
  rivers: [River],
  at: Int,
  before: [Plane],
  by_side: [Plane],
) {
  require 0 <= at < rivers.size,
    layout.has(rivers[at].cell),
    are_rivers(layout, rivers[..at], before)
  require by_side.size == 6, every plane in by_side { plane.size == layout.size }
  require every cell: Cell {
    every side: Direction {
      layout.bit(by_side[Int(side)], 0, cell)
        == (layout.bit(before[Int(side)], 0, cell)
          or (cell == rivers[at].cell and side == rivers[at].side)
          or (layout.has(cell)
            and cell == rivers[at].cell.neighbor(rivers[at].side)
            and side == rivers[at].side.opposite()))
    }
  }

  claim are_rivers(layout, rivers[..at + 1], by_side)

  grid.steps_lead_back(rivers[at].cell, rivers[at].side)
}

proof fn rivers_are_flattened(layout: Layout, rivers: [River], by_side: [Plane], words: [u32]) {
  require are_rivers(layout, rivers, by_side), words == by_side.flat_map(plane => plane)
  claim every cell: Cell {
    every side: Direction {
      layout.bit(words, Int(side) * layout.size, cell) == layout.bit(by_side[Int(side)], 0, cell)
    }
  }

  prove by_side == [by_side[0], by_side[1], by_side[2], by_side[3], by_side[4], by_side[5]]
  prove words == by_side[0] + by_side[1] + by_side[2] + by_side[3] + by_side[4] + by_side[5]
  prove every side in 0..6 {
    every cell: Cell {
      layout.bit(words, side * layout.size, cell) == layout.bit(by_side[side], 0, cell)
    }
  } by {
    prove every i in 0..layout.size { words.get(side * layout.size + i) == by_side[side][i] } by {
      cases side
    }

    planes.same_plane(layout, words, side * layout.size, by_side[side], 0)
  }
}

proof fn banks_are_merged(layout: Layout, by_side: [Plane], banks: [u32]) {
  require banks.size == layout.size, every plane in by_side { plane.size == layout.size }
  require every index in 0..layout.size {
    every k in 0..32 {
      has_bit32(banks[index], k) == any plane in by_side { has_bit32(plane[index], k) }
    }
  }

  claim every plane in by_side {
    every cell: Cell {
      if layout.bit(plane, 0, cell) { layout.bit(banks, 0, cell) }
    }
  }
}

proof fn new_board_is_sound(
  layout: Layout,
  terrain: [List<Size>],
  rivers: [River],
  gaits: [Gait],
  words: [u32],
  banks: [u32],
  all_goings: [Going],
) {
  require all_goings.size == gaits.size
  require every i in 0..gaits.size {
    is_going_of(layout, terrain, rivers, gaits[i], all_goings[i])
  }

  require every cell: Cell {
    every side: Direction {
      layout.bit(words, Int(side) * layout.size, cell)
          == (layout.has(cell) and is_listed(rivers, cell, side))
        and if layout.bit(words, Int(side) * layout.size, cell) { layout.bit(banks, 0, cell) }
    }
  }

  claim is_sound(layout, words, banks, all_goings)

  prove every cell: Cell {
    every side: Direction {
      if layout.has(cell) and is_listed(rivers, cell, side) {
        is_listed(rivers, cell.neighbor(side), side.opposite())
      }
    }
  } by {
    grid.steps_lead_back(cell, side)
  }
}

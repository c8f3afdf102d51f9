// The ring at some distance from a unit's stops has six sides, which grow apart from each other.
part of rules

// A rectangle of cells, from `left` and `top` up to `right` and `bottom`, which it doesn't include.
pub spec data Region { left: Int, top: Int, right: Int, bottom: Int }

pub spec fn Region.has(self, cell: Cell) -> Bool {
  @left <= cell.column < @right and @top <= cell.row < @bottom and cell.is_finite()
}

// One of the unit's ordinary attacks can strike a cell. Rings only find those.
pub spec fn Move.has_in_range(self, target: Cell) -> Bool {
  opaque

  @board.has(target) and any stop: Cell {
    @can_stop(stop) and is_in_range(@unit, steps_between(stop, target))
  }
}

pub spec fn is_in_range(unit: Unit, distance: Int) -> Bool {
  any attack in unit.attacks {
    attack.is_ordinary() and attack.min_range <= distance <= attack.max_range
  }
}

pub spec fn Move.stays_in(self, region: Region) -> Bool {
  every cell: Cell {
    if @can_stop(cell) { region.has(cell) }
  }
}

// Steps in one direction, and in the next one clockwise, lead from an origin to a cell.
spec fn is_on_side(origin: Cell, cell: Cell, side: Direction, distance: Int) -> Bool {
  opaque

  (east, south) = (cell.half_cells() - origin.half_cells(), cell.row - origin.row)
  match side {
    :east => 0 <= south <= distance and east + south == 2 * distance
    :south_east => south == distance and east.abs() <= distance
    :south_west => 0 <= south <= distance and south - east == 2 * distance
    :west => 0 <= -south <= distance and -east - south == 2 * distance
    :north_west => -south == distance and east.abs() <= distance
    :north_east => 0 <= -south <= distance and east - south == 2 * distance
  }
}

// One of the two ways back toward the origin stays in any rectangle that has both ends.
proof fn side_grows(region: Region, origin: Cell, cell: Cell, side: Direction, distance: Int) {
  require region.has(origin), region.has(cell), distance >= 0

  spec (first, second) =
    (cell.neighbor(side.opposite()), cell.neighbor(side.clockwise().opposite()))
  claim is_on_side(origin, cell, side, distance + 1)
    == (region.has(first) and is_on_side(origin, first, side, distance)
      or region.has(second) and is_on_side(origin, second, side, distance))
}

pub spec fn Move.has_side(
  self,
  region: Region,
  side: Direction,
  distance: Int,
  cell: Cell,
) -> Bool {
  opaque

  claim if result { region.has(cell) }

  region.has(cell) and any stop: Cell { @can_stop(stop) and is_on_side(stop, cell, side, distance) }
}

pub spec fn Move.has_ring(self, distance: Int, cell: Cell) -> Bool {
  opaque

  claim if result { distance >= 0 }

  any stop: Cell { @can_stop(stop) and steps_between(stop, cell) == distance }
}

pub proof fn sides_start(move: Move, region: Region) {
  require move.stays_in(region)
  claim every side: Direction {
    every cell: Cell { move.has_side(region, side, 0, cell) == move.can_stop(cell) }
  }
}

pub proof fn sides_grow(move: Move, region: Region, side: Direction, distance: Int) {
  require move.stays_in(region), distance >= 0
  claim every cell: Cell {
    move.has_side(region, side, distance + 1, cell)
      == (region.has(cell)
        and (move.has_side(region, side, distance, cell.neighbor(side.opposite()))
          or move.has_side(region, side, distance, cell.neighbor(side.clockwise().opposite()))))
  } by {
    if region.has(cell) { side_takes_in_a_cell(move, region, side, distance, cell) }
  }
}

proof fn side_takes_in_a_cell(
  move: Move,
  region: Region,
  side: Direction,
  distance: Int,
  cell: Cell,
) {
  require move.stays_in(region), distance >= 0, region.has(cell)

  spec (first, second) =
    (cell.neighbor(side.opposite()), cell.neighbor(side.clockwise().opposite()))
  claim move.has_side(region, side, distance + 1, cell)
    == (move.has_side(region, side, distance, first)
      or move.has_side(region, side, distance, second))

  prove every stop: Cell {
    if move.can_stop(stop) {
      is_on_side(stop, cell, side, distance + 1)
        == (region.has(first) and is_on_side(stop, first, side, distance)
          or region.has(second) and is_on_side(stop, second, side, distance))
    }
  } by {
    side_grows(region, stop, cell, side, distance)
  }
}

pub proof fn an_empty_side_stays_empty(
  move: Move,
  region: Region,
  side: Direction,
  distance: Int,
  later: Int,
) {
  require move.stays_in(region), 0 <= distance <= later
  require every cell: Cell { not move.has_side(region, side, distance, cell) }
  claim every cell: Cell { not move.has_side(region, side, later, cell) }
  decreases later

  if later > distance {
    an_empty_side_stays_empty(move, region, side, distance, later - 1)
    sides_grow(move, region, side, later - 1)
  }
}

pub proof fn ring_has_six_sides(move: Move, region: Region, distance: Int, cell: Cell) {
  require region.has(cell)
  claim move.has_ring(distance, cell)
    == any side: Direction { move.has_side(region, side, distance, cell) }

  prove every stop: Cell {
    (steps_between(stop, cell) == distance)
      == any side: Direction { is_on_side(stop, cell, side, distance) }
  }
}

pub proof fn strikes_are_rings(move: Move, cell: Cell) {
  claim move.has_in_range(cell)
    == (move.board.has(cell) and any distance: Size {
      move.has_ring(distance, cell) and is_in_range(move.unit, distance)
    })
}

pub proof fn a_ring_is_beside_the_last(move: Move, region: Region, distance: Int, cell: Cell) {
  require move.stays_in(region), region.has(cell), distance >= 0
  claim if move.has_ring(distance + 1, cell) {
    any side: Direction {
      region.has(cell.neighbor(side)) and move.has_ring(distance, cell.neighbor(side))
    }
  }

  ring_has_six_sides(move, region, distance + 1, cell)
  prove every side: Direction {
    if move.has_side(region, side, distance + 1, cell) {
      any back: Direction {
        region.has(cell.neighbor(back)) and move.has_ring(distance, cell.neighbor(back))
      }
    }
  } by {
    side_takes_in_a_cell(move, region, side, distance, cell)
  }
}

pub proof fn a_neighbor_is_a_ring_away(move: Move, distance: Int, cell: Cell, side: Direction) {
  require cell.is_finite(), move.has_ring(distance, cell.neighbor(side))
  claim move.has_ring(distance - 1, cell)
    or move.has_ring(distance, cell)
    or move.has_ring(distance + 1, cell)
}

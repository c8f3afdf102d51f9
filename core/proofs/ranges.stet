// Why growing rings, and then a disc, gives just the cells that are in range.
part of ranges

// A cell of the region is within some distance of a stop.
spec fn is_near(move: Move, region: Region, limit: Int, cell: Cell) -> Bool {
  opaque

  claim if result { region.has(cell) }

  region.has(cell) and any distance in 0..=limit { move.has_ring(distance, cell) }
}

spec fn is_on_sides(move: Move, region: Region, sides: Int, distance: Int, cell: Cell) -> Bool {
  any side: Direction {
    Int(side) < sides and move.has_side(region, side, distance, cell)
  }
}

proof fn sides_close(move: Move, region: Region, distance: Int) {
  claim every cell: Cell {
    is_on_sides(move, region, 6, distance, cell)
      == (region.has(cell) and move.has_ring(distance, cell))
  }
}

pub proof fn rings_start(ranges: Ranges, move: Move, region: Region) {
  require move.stays_in(region)
  claim every cell: Cell { is_near(move, region, 0, cell) == move.can_stop(cell) }

  claim every cell: Cell {
    ranges.hit(move, region, 0, cell) == (move.can_stop(cell) and ranges.holds(0))
  }
}

pub proof fn hits_end(ranges: Ranges, move: Move, region: Region, longest: Int) {
  require 0 <= longest <= far,
    every distance in 0..64 {
      if ranges.holds(distance) { distance <= longest }
    }

  claim every cell: Cell {
    ranges.hit(move, region, far, cell) == ranges.hit(move, region, longest, cell)
  }
}

proof fn one_more_ring(ranges: Ranges, move: Move, region: Region, limit: Int) {
  require limit >= 0
  claim every cell: Cell {
    is_near(move, region, limit + 1, cell)
      == (is_near(move, region, limit, cell) or region.has(cell) and move.has_ring(limit + 1, cell))
  }

  claim every cell: Cell {
    ranges.hit(move, region, limit + 1, cell)
      == (ranges.hit(move, region, limit, cell)
        or region.has(cell) and move.has_ring(limit + 1, cell) and ranges.holds(limit + 1))
  }

  claim every cell: Cell {
    if ranges.hit(move, region, limit, cell) { is_near(move, region, limit, cell) }
  }
}

spec fn is_beside<Bitboard: Plain, P: Place of Bitboard>(
  place: P,
  bitboard: Bitboard,
  beside: Bitboard,
) -> Bool {
  every cell: Cell {
    place.shows(beside, cell)
      == (place.region().has(cell)
        and any side: Direction { place.shows(bitboard, cell.neighbor(side)) })
  }
}

proof fn first_ring<Bitboard: Plain, P: Place of Bitboard>(
  place: P,
  move: Move,
  origins: Bitboard,
  beside: Bitboard,
) {
  require move.stays_in(place.region()), is_beside(place, origins, beside)
  require every cell: Cell { place.shows(origins, cell) == move.can_stop(cell) }
  claim every cell: Cell {
    place.shows(beside, cell) == (place.region().has(cell) and move.has_ring(1, cell))
  } by {
    if place.region().has(cell) { stops_are_beside(move, place.region(), cell) }
  }
}

proof fn stops_are_beside(move: Move, region: Region, cell: Cell) {
  require move.stays_in(region), region.has(cell)
  claim move.has_ring(1, cell) == any side: Direction { move.can_stop(cell.neighbor(side)) }

  prove every side: Direction {
    if move.can_stop(cell.neighbor(side)) { move.has_ring(1, cell) }
  } by {
    prove grid.steps_between(cell.neighbor(side), cell) == 1
  }
}

proof fn disc_grows<Bitboard: Plain, P: Place of Bitboard>(
  place: P,
  move: Move,
  limit: Int,
  disc: Bitboard,
  around: Bitboard,
) {
  require move.stays_in(place.region()), limit >= 0, is_beside(place, disc, around)
  require every cell: Cell {
    place.shows(disc, cell) == is_near(move, place.region(), limit, cell)
  }

  claim every cell: Cell {
    is_near(move, place.region(), limit + 1, cell)
      == (place.shows(disc, cell) or place.shows(around, cell))
  } by {
    if place.region().has(cell) { disc_takes_in_a_cell(move, place.region(), limit, cell) }
  }
}

proof fn disc_takes_in_a_cell(move: Move, region: Region, limit: Int, cell: Cell) {
  require move.stays_in(region), limit >= 0, region.has(cell)
  claim is_near(move, region, limit + 1, cell)
    == (is_near(move, region, limit, cell)
      or any side: Direction { is_near(move, region, limit, cell.neighbor(side)) })

  rules.a_ring_is_beside_the_last(move, region, limit, cell)

  prove every side: Direction {
    if is_near(move, region, limit, cell.neighbor(side)) { is_near(move, region, limit + 1, cell) }
  } by {
    prove every distance in 0..=limit {
      if move.has_ring(distance, cell.neighbor(side)) { is_near(move, region, limit + 1, cell) }
    } by {
      rules.a_neighbor_is_a_ring_away(move, distance, cell, side)
    }
  }
}

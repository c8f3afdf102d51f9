// Direct and standing attacks. What they strike depends on which cell they're made from, so they
// can't be grown as rings. Each is tried at every offset in its range, from a word of cells at
// once. That's too slow for a long direct one, which strikes.stet gives to volleys.stet instead.
part proofs/shots

import ./area { Canvas, Piece, any_holds, are_apart, are_on }
import ./board { Board }
import ./grid { Cell, steps_between }
import ./lines { Sight, east_of, hits_from_cell, hits_from_origins, is_lane_start }
import ./planes { strip_width }
import ./units { Attack, Unit }

// Adds the cells that an attack strikes from any of some origins. The nearest rows go first, since
// their lines are the likeliest to be clear, and a cell that's struck isn't tried again.
pub fn add_strikes(edit struck: Canvas, sight: Sight, attack: Attack, origins: [Piece]) {
  spec layout = sight.board.layout
  proved require struck.layout == layout and are_on(layout, origins)
  claim struck.layout == layout
  claim every cell: Cell {
    struck.holds(cell)
      == ((old struck).holds(cell)
        or layout.has(cell) and hits_from_origins(sight, attack, origins, cell))
  } by {
    origins_are_pieces(sight, attack, origins, cell)
  }

  height = struck.layout.height
  for rows in 0..min(attack.max_range + 1, height) {
    for at, origin in origins {
      invariant every cell: Cell {
        struck.holds(cell)
          == ((old struck).holds(cell)
            or layout.has(cell) and any i in 0..origins.size {
              hits_from_piece(sight, attack, origins[i], cell)
                and (cell.row - origins[i].row).abs() < rows + Int(i < at)
            })
      }

      (north, south) = (origin.row - rows, origin.row + rows)
      if north >= 0 { strike_row(edit struck, sight, attack, origin, north) }
      if rows > 0 and south < height { strike_row(edit struck, sight, attack, origin, south) }
    }
  }
}

// A board with no high ground gets its own copy of the walk, which spends nothing on height.
// Choosing for each line instead costs such a board about 10%.
inline fn strike_row(edit struck: Canvas, sight: Sight, attack: Attack, origin: Piece, row: Int) {
  if sight.board.high_ground is none {
    strike_level_row(edit struck, sight, attack, origin, row)
  } else {
    strike_hilly_row(edit struck, sight, attack, origin, row)
  }
}

fn strike_level_row(edit struck: Canvas, sight: Sight, attack: Attack, origin: Piece, row: Int) {
  proved require struck.layout == sight.board.layout and origin.is_on(struck.layout)
  proved require sight.board.high_ground is none

  strike_words(edit struck, sight, attack, origin, row, has_high_ground: false)
}

fn strike_hilly_row(edit struck: Canvas, sight: Sight, attack: Attack, origin: Piece, row: Int) {
  proved require struck.layout == sight.board.layout and origin.is_on(struck.layout)

  strike_words(edit struck, sight, attack, origin, row, has_high_ground: true)
}

inline fn strike_words(
  edit struck: Canvas,
  sight: Sight,
  attack: Attack,
  origin: Piece,
  row: Int,
  has_high_ground: Bool,
) {
  spec layout = sight.board.layout
  proved require struck.layout == layout and origin.is_on(layout)
  proved require has_high_ground or sight.board.high_ground is none
  claim struck.layout == layout
  claim every cell: Cell {
    struck.holds(cell)
      == ((old struck).holds(cell)
        or layout.has(cell) and cell.row == row and hits_from_piece(sight, attack, origin, cell))
  }

  left = origin.strip * strip_width
  (west, east) = (left + origin.bits.trailing_zeros(), left + origin.bits.bit_width() - 1)
  last_column = min(east + attack.max_range, struck.layout.width - 1)
  prove every cell: Cell {
    if hits_from_piece(sight, attack, origin, cell) {
      west - attack.max_range <= cell.column <= east + attack.max_range
    }
  }

  for strip in max(west - attack.max_range, 0) / strip_width..last_column / strip_width + 1 {
    invariant every cell: Cell {
      struck.holds(cell)
        == ((old struck).holds(cell)
          or layout.has(cell)
            and cell.row == row
            and cell.column >> 5 < strip
            and hits_from_piece(sight, attack, origin, cell))
    }

    struck.add(hits(sight, attack, origin, struck.missing(strip, row), has_high_ground))
  }
}

// Returns those of some targets that an attack strikes from any cell of a piece.
inline fn hits(
  sight: Sight,
  attack: Attack,
  origin: Piece,
  targets: Piece,
  has_high_ground: Bool,
) -> Piece {
  proved require origin.is_on(sight.board.layout) and targets.is_on(sight.board.layout)
  proved require has_high_ground or sight.board.high_ground is none
  claim every cell: Cell {
    result.holds(cell) == (targets.holds(cell) and hits_from_piece(sight, attack, origin, cell))
  }

  end = Cell(targets.strip * strip_width, targets.row)
  apart = (targets.strip - origin.strip) * strip_width
  first =
    max(targets.bits.trailing_zeros() + 1 - origin.bits.bit_width(), -attack.max_range - apart)
  last = min(targets.bits.bit_width() - 1 - origin.bits.trailing_zeros(), attack.max_range - apart)
  var missed = targets.bits
  prove every cell: Cell {
    if targets.holds(cell) {
      not hits_before_shift(sight, attack, origin, cell, first)
        and hits_before_shift(sight, attack, origin, cell, max(first, last + 1))
          == hits_from_piece(sight, attack, origin, cell)
    }
  } by {
    area.bits_are_within(origin.bits)
    area.bits_are_within(targets.bits)
  }

  // Each shift lines up the origins with the targets that are one offset from them.
  for shift in first..last + 1 {
    invariant every lane in 0..32 {
      has_bit32(missed, lane)
        == (has_bit32(targets.bits, lane)
          and not hits_before_shift(sight, attack, origin, east_of(end, lane), shift))
    }

    start = Cell(origin.strip * strip_width - shift, origin.row)
    proof shift_lines_up(origin, targets, shift, start, end)
    proof one_more_shift(sight, attack, origin, shift, start, end)
    lanes = missed & shifted(origin.bits, shift)
    if lanes == 0 or not attack.covers(start.distance(end)) { continue }
    raised_lanes = if has_high_ground {
      raised_lanes_at(sight.board, origin, targets, shift)
    } else {
      0
    }

    hit = if attack.is_direct { sight.clear_lanes(start, end, lanes, raised_lanes) } else { lanes }
    missed &= ~hit
  }

  prove every cell: Cell {
    if targets.holds(cell) { cell == east_of(end, cell.column & 31) }
  }

  targets.only(~missed)
}

// Returns the lanes that are raised at a shift, since their origin or their target is high.
inline fn raised_lanes_at(board: Board, origin: Piece, targets: Piece, shift: Int) -> u32 {
  shifted(board.high_in(origin.strip, origin.row), shift)
    | board.high_in(targets.strip, targets.row)
}

inline fn shifted(bits: u32, shift: Int) -> u32 {
  claim every lane in 0..32 { has_bit32(result, lane) == has_bit32(bits, lane - shift) }

  u32.wrap((u64(bits) << strip_width) >> (strip_width - shift))
}

// Returns those of a unit's stops from which one of its attacks can strike a cell of the board.
pub fn positions(sight: Sight, unit: Unit, stops: [Piece], target: Cell) -> List<Piece> {
  proved require are_apart(stops)
  claim are_apart(result)
  claim every cell: Cell {
    any_holds(result, cell)
      == (any_holds(stops, cell) and any_attack_hits(sight, unit, cell, target))
  }

  var found = List<Piece>()
  for at, piece in stops {
    invariant are_apart(found) and every each in found {
      any i in 0..at { stops[i].row == each.row and stops[i].strip == each.strip }
    }

    invariant every cell: Cell {
      (any each in found { each.holds(cell) })
        == ((any i in 0..at { stops[i].holds(cell) })
          and any_attack_hits(sight, unit, cell, target))
    }

    kept = positions_in(sight, unit, piece, target)
    if kept.bits != 0 { found.push(kept) }
  }

  found
}

inline fn positions_in(sight: Sight, unit: Unit, stops: Piece, target: Cell) -> Piece {
  claim result.row == stops.row and result.strip == stops.strip
  claim every cell: Cell {
    result.holds(cell) == (stops.holds(cell) and any_attack_hits(sight, unit, cell, target))
  }

  var untried = stops.bits, kept: u32 = 0
  while untried != 0 {
    invariant every cell: Cell {
      if stops.holds(cell) {
        has_bit32(kept, cell.column & 31)
          == (not has_bit32(untried, cell.column & 31)
            and any_attack_hits(sight, unit, cell, target))
      }
    }

    lane = untried.trailing_zeros()
    untried &= untried - 1
    stop = Cell(stops.strip * strip_width + lane, stops.row)
    if can_fire(sight, unit, stop, target) { kept |= u32(1) << lane }
  }

  stops.only(kept)
}

inline fn can_fire(sight: Sight, unit: Unit, stop: Cell, target: Cell) -> Bool {
  claim result == any_attack_hits(sight, unit, stop, target)

  unit.attacks.any(attack => {
    attack.covers(stop.distance(target))
      and (not attack.is_standing or stop == unit.cell)
      and (not attack.is_direct or sight.is_clear(stop, target))
  })
}

// The claims above are written in terms of these definitions, which are never compiled.

// One attack hits a target from some cell of a piece.
spec fn hits_from_piece(sight: Sight, attack: Attack, origin: Piece, target: Cell) -> Bool {
  opaque

  claim if result { (target.row - origin.row).abs() <= attack.max_range }

  any stop: Cell {
    origin.holds(stop) and hits_from_cell(sight, attack, stop, target)
  }
}

// At least one of a unit's attacks hits a target from a stop.
pub spec fn any_attack_hits(sight: Sight, unit: Unit, stop: Cell, target: Cell) -> Bool {
  opaque

  any attack in unit.attacks {
    (not attack.is_standing or stop == unit.cell) and hits_from_cell(sight, attack, stop, target)
  }
}

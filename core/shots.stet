// Direct and standing attacks. What they strike depends on which cell they're made from, so they
// can't be grown as rings. Each is tried at every offset in its range, from a word of cells at
// once.
import ./area { Canvas, Piece }
import ./grid { Cell }
import ./lines { Sight }
import ./planes { strip_width }
import ./units { Attack, Unit }

// Adds the cells that an attack strikes from any of some origins. The nearest rows go first, since
// their lines are the likeliest to be clear, and a cell that's struck isn't tried again.
pub fn add_strikes(edit struck: Canvas, sight: Sight, attack: Attack, origins: [Piece]) {
  height = struck.layout.height
  for rows in 0..min(attack.max_range + 1, height) {
    for origin in origins {
      (north, south) = (origin.row - rows, origin.row + rows)
      if north >= 0 { strike_row(edit struck, sight, attack, origin, north) }
      if rows > 0 and south < height { strike_row(edit struck, sight, attack, origin, south) }
    }
  }
}

fn strike_row(edit struck: Canvas, sight: Sight, attack: Attack, origin: Piece, row: Int) {
  left = origin.strip * strip_width
  (west, east) = (left + origin.bits.trailing_zeros(), left + origin.bits.bit_width() - 1)
  last_column = min(east + attack.max_range, struck.layout.width - 1)
  for strip in max(west - attack.max_range, 0) / strip_width..last_column / strip_width + 1 {
    struck.add(hits(sight, attack, origin, struck.missing(strip, row)))
  }
}

// Returns those of some targets that an attack strikes from any cell of a piece.
inline fn hits(sight: Sight, attack: Attack, origin: Piece, targets: Piece) -> Piece {
  end = Cell(targets.strip * strip_width, targets.row)
  apart = (targets.strip - origin.strip) * strip_width
  first =
    max(targets.bits.trailing_zeros() + 1 - origin.bits.bit_width(), -attack.max_range - apart)
  last = min(targets.bits.bit_width() - 1 - origin.bits.trailing_zeros(), attack.max_range - apart)
  var missed = targets.bits

  // Each shift lines up the origins with the targets that are one offset from them.
  for shift in first..last + 1 {
    start = Cell(origin.strip * strip_width - shift, origin.row)
    lanes = missed & shifted(origin.bits, shift)
    if lanes == 0 or not attack.covers(start.distance(end)) { continue }
    missed &= ~(if attack.is_direct { sight.clear_lanes(start, end, lanes) } else { lanes })
  }

  targets.only(~missed)
}

inline fn shifted(bits: u32, shift: Int) -> u32 {
  u32.wrap((u64(bits) << strip_width) >> (strip_width - shift))
}

// Returns those of a unit's stops from which one of its attacks can strike a cell of the board.
pub fn positions(sight: Sight, unit: Unit, stops: [Piece], target: Cell) -> List<Piece> {
  var found = List<Piece>()
  for piece in stops {
    kept =
      piece.filter(stop => unit.attacks.any(attack => can_use(sight, unit, attack, stop, target)))
    if kept.bits != 0 { found.push(kept) }
  }

  found
}

inline fn can_use(sight: Sight, unit: Unit, attack: Attack, stop: Cell, target: Cell) -> Bool {
  attack.covers(stop.distance(target))
    and (not attack.is_standing or stop == unit.cell)
    and (not attack.is_direct or sight.is_clear(stop, target))
}

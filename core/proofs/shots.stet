// Why trying each shift of each word finds every shot.
part of shots

proof fn origins_are_pieces(sight: Sight, attack: Attack, origins: [Piece], target: Cell) {
  claim hits_from_origins(sight, attack, origins, target)
    == any origin in origins { hits_from_piece(sight, attack, origin, target) }
}

// A shift lines up each target with just one origin.
proof fn shift_lines_up(origin: Piece, targets: Piece, shift: Int, start: Cell, end: Cell) {
  require is_lane_start(start),
    start.column == origin.strip * strip_width - shift,
    start.row == origin.row
  require is_lane_start(end), end.column == targets.strip * strip_width, end.row == targets.row
  claim every lane in 0..32 {
    origin.holds(east_of(start, lane)) == has_bit32(origin.bits, lane - shift)
      and targets.holds(east_of(end, lane)) == has_bit32(targets.bits, lane)
      and steps_between(east_of(start, lane), east_of(end, lane)) == steps_between(start, end)
  }
}

// A target is hit from one of the origins that a smaller shift than this lines up with it.
spec fn hits_before_shift(
  sight: Sight,
  attack: Attack,
  origin: Piece,
  target: Cell,
  shift: Int,
) -> Bool {
  opaque

  any stop: Cell {
    origin.holds(stop)
      and (target.column & 31) - (stop.column & 31) < shift
      and hits_from_cell(sight, attack, stop, target)
  }
}

proof fn one_more_shift(
  sight: Sight,
  attack: Attack,
  origin: Piece,
  shift: Int,
  start: Cell,
  end: Cell,
) {
  require is_lane_start(start),
    start.column == origin.strip * strip_width - shift,
    start.row == origin.row
  require is_lane_start(end), end.column & 31 == 0
  claim every lane in 0..32 {
    (stop, target) = (east_of(start, lane), east_of(end, lane))
    hits_before_shift(sight, attack, origin, target, shift + 1)
      == (hits_before_shift(sight, attack, origin, target, shift)
        or origin.holds(stop) and hits_from_cell(sight, attack, stop, target))
  }
}

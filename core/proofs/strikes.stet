// Why a unit's ordinary attacks and its shots add up to all that it can strike.
part of strikes

// A direct or standing attack hits a cell from some stop that its unit can move to this turn.
spec fn hits_this_turn(move: Move, attack: Attack, cell: Cell) -> Bool {
  opaque

  claim if result { not attack.is_ordinary() }

  not attack.is_ordinary()
    and move.board.has(cell)
    and any stop: Cell { move.can_stop(stop) and move.can_use(attack, stop, cell) }
}

proof fn strikes_are_of_two_sorts(move: Move) {
  claim every cell: Cell {
    move.can_strike(cell)
      == (move.has_in_range(cell)
        or any attack in move.unit.attacks { hits_this_turn(move, attack, cell) })
  }
}

proof fn origins_are_this_turns(move: Move, sight: Sight, attack: Attack, origins: [Piece]) {
  require identical(sight.board, move.board),
    sight.units == rules.others(move.units, move.unit.cell)
  require not attack.is_ordinary(),
    every stop: Cell {
      any_holds(origins, stop)
        == if attack.is_standing { stop == move.unit.cell } else { move.can_stop(stop) }
    }

  claim every cell: Cell {
    hits_this_turn(move, attack, cell)
      == (move.board.has(cell) and hits_from_origins(sight, attack, origins, cell))
  }
}

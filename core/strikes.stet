// Finds all that a unit can strike. Each sort of attack is found in its own way, and they're merged
// into one set of cells.
part proofs/strikes

import ./area { Area, Canvas, Piece, any_holds, are_on }
import ./board { Board }
import ./findings { Findings }
import ./grid { Cell }
import ./lines { Sight, hits_from_origins }
import ./planes { Layout }
import ./rules { Move }
import ./scout { Scout }
import ./shots
import ./units { Attack, Occupancy, Unit }
import ./volleys { Battery }

// Up to about this range, walking 32 lines at once is as quick as casting shadows, or quicker.
pub const max_walked_range = 40

// It keeps its scratch space from one unit to the next, and makes each part when that's first
// needed.
pub type Spotter { pub readonly scout: Scout, struck: Canvas? = none, battery: Battery = Battery() }

pub inline fn Spotter.new(board: Board, occupancy: Occupancy) -> Spotter {
  Spotter { scout: Scout(board, occupancy) }
}

// Finds the cells that any of a unit's attacks can strike.
pub inline fn Spotter.find_strikes(edit self, unit: Unit, edit found: Findings) {
  spec move = (old @scout.occupancy).move(old @scout.board, unit)
  proved require @scout.occupancy.suits(@scout.board, unit)
    and @is_ready()
    and found.is_ready(@scout.board.layout)
  claim @is_ready() and @has_placement_of(old self)
  claim found.follows(old found, @scout.board.layout)
  claim every cell: Cell {
    if @scout.board.has(cell) {
      found.tally(cell) == (old found).tally(cell) + Int(move.can_strike(cell))
    }
  }

  if unit.attacks.all(attack => attack.is_ordinary()) {
    proof strikes_are_of_two_sorts(move)
    @scout.search(unit, :strikes, edit found)
  } else {
    found.add_pieces(@scout.board.layout, @merge_strikes(unit))
  }
}

// The ordinary attacks go first, since no line has to be walked to a cell that's already struck.
fn Spotter.merge_strikes(edit self, unit: Unit) -> List<Piece> {
  spec move = (old @scout.occupancy).move(old @scout.board, unit)
  proved require @scout.occupancy.suits(@scout.board, unit) and @is_ready()
  claim @is_ready() and @has_placement_of(old self)
  claim are_on(@scout.board.layout, result)
  claim every cell: Cell { any_holds(result, cell) == move.can_strike(cell) }

  in_range = @scout.list(unit, :strikes)
  is_mobile = unit.attacks.any(attack => attack.is_direct and not attack.is_standing)
  stops = if is_mobile { @scout.list(unit, :stops) } else { List<Piece>() }
  home = [Piece.of(unit.cell)]

  if @struck is none { @struck = Canvas(@scout.board.layout) }
  edit struck = @struck else panic("it was just made")
  struck.add_all(in_range)
  sight = Sight(@scout.board, @scout.occupancy, unit.cell)
  for at, attack in unit.attacks {
    invariant struck.layout == move.board.layout
    invariant every cell: Cell {
      struck.holds(cell)
        == (move.has_in_range(cell)
          or any i in 0..at { hits_this_turn(move, unit.attacks[i], cell) })
    }

    if attack.is_ordinary() { continue }
    origins = if attack.is_standing { home[..] } else { stops[..] }
    proof origins_are_this_turns(move, sight, attack, origins)
    if is_long_and_direct(attack, struck.layout) {
      @battery.add_strikes(edit struck, sight, attack, origins)
    } else {
      shots.add_strikes(edit struck, sight, attack, origins)
    }
  }

  proof strikes_are_of_two_sorts(move)
  struck.drain()
}

inline fn is_long_and_direct(attack: Attack, layout: Layout) -> Bool {
  attack.is_direct and min(attack.max_range, max(layout.width, layout.height)) > max_walked_range
}

pub fn strike_area(board: Board, occupancy: Occupancy, unit: Unit) -> Area {
  proved require occupancy.suits(board, unit)
  claim every cell: Cell {
    result.holds(cell) == occupancy.move(board, unit).can_strike(cell)
  }

  var spotter = Spotter(board, occupancy), found = Findings.pieces([])
  spotter.find_strikes(unit, edit found)
  Area.of(found.into_pieces())
}

// The claims above are written in terms of these definitions, which are never compiled.

pub spec fn Spotter.is_ready(self) -> Bool {
  @scout.is_ready()
    and if @struck is some(struck) { struck.layout == @scout.board.layout and struck.is_clear() }
}

pub spec fn Spotter.has_placement_of(self, other: Spotter) -> Bool {
  identical(@scout.board, other.scout.board) and identical(@scout.occupancy, other.scout.occupancy)
}

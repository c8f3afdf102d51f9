// Finds where a unit can go and strike, however far that is, with sparse bitboards.
//
// Wave n is the cells that the unit first reaches by spending n points. Each wave takes a step in
// all six directions, and the cells that it lands on join later waves, by what they cost. A wave
// that gets no cells is never visited, so large costs take no longer than small ones.
import sorted { SortedMap }
import ./area { Canvas, Piece }
import ./board { Board }
import ./goings { Going }
import ./grid { Direction }
import ./planes { Layout }
import ./units { Occupancy, Unit }

// Scratch space for one board, which is empty between calls.
pub type Sweep {
  reached: Canvas,
  wave: Canvas,
  // Where the wave's steps land, for those that don't cross a river and those that do.
  dry: Canvas,
  wet: Canvas,
}

// The cells that will join each later wave, unless an earlier one reaches them.
type Arrivals = SortedMap<Int, List<Piece>>

pub fn Sweep.new(layout: Layout) -> Sweep {
  Sweep { reached: Canvas(layout), wave: Canvas(layout), dry: Canvas(layout), wet: Canvas(layout) }
}

// Returns the cells where a unit can end its move.
pub fn Sweep.stops(edit self, board: Board, occupancy: Occupancy, unit: Unit) -> List<Piece> {
  going = board.goings[unit.gait]
  start = Piece.of(unit.cell)
  var arrivals = Arrivals.new()
  _ = arrivals.put(0, [start])
  while arrivals.pop_first() is some(next) {
    spent = next.key
    for piece in next.value { @wave.add(@reached.add(piece)) }
    for piece in @wave.drain() {
      // Only entering a zone stops a unit, so it can leave the one that it starts in.
      leaving = if spent == 0 { piece } else { piece.only(~zones_in(piece, occupancy, unit.side)) }
      @step(board, leaving)
    }

    dry = without_enemies(@dry.drain(), occupancy, unit.side)
    wet = without_enemies(@wet.drain(), occupancy, unit.side)
    schedule(edit arrivals, board.layout, going, dry, spent, unit.allowance)
    if going.river is some(toll) {
      schedule(edit arrivals, board.layout, going, wet, spent + toll, unit.allowance)
    }
  }

  for piece in @reached.drain() {
    @wave.add(piece.only(~occupancy.units_in(board.layout.index(piece.strip, piece.row))))
  }

  @wave.add(start)
  @wave.drain()
}

// Returns the cells that a unit can attack from any of its stops.
//
// The ring at some distance from a cell has six sides. Each side is where that many steps lead, if
// they all go in one of two adjacent directions, so the sides grow outward apart from each other.
// Taking one disc from another wouldn't do, since what's too near one stop may be in range of the
// next.
pub fn Sweep.strikes(edit self, board: Board, occupancy: Occupancy, unit: Unit) -> List<Piece> {
  stops = @stops(board, occupancy, unit)
  longest = unit.longest_range()
  for direction in Direction.all {
    var side = stops, distance = 0
    while not side.is_empty() {
      if unit.strikes_at(distance) {
        for piece in side { @reached.add(piece) }
      }

      if distance == longest { break }
      for piece in side {
        @wave.add_step(piece, direction)
        @wave.add_step(piece, direction.clockwise())
      }

      side = @wave.drain()
      distance += 1
    }
  }

  @reached.drain()
}

fn Sweep.step(edit self, board: Board, piece: Piece) {
  index = board.layout.index(piece.strip, piece.row)
  for direction in Direction.all {
    river = board.rivers[Int(direction) * board.layout.size + index]
    @dry.add_step(piece.only(~river), direction)
    @wet.add_step(piece.only(river), direction)
  }
}

// Puts each cell that a step landed on in the wave that has paid for it, if the unit can afford to.
fn schedule(
  edit arrivals: Arrivals,
  layout: Layout,
  going: Going,
  landed: [Piece],
  spent: Int,
  allowance: Size,
) {
  for ground in going.grounds {
    total = spent + ground.cost
    if total > allowance { return }
    entered = landed.filter_map(piece => {
      part = piece.only(going.planes[ground.offset + layout.index(piece.strip, piece.row)])
      if part.bits == 0 { none } else { part }
    })

    if not entered.is_empty() { arrivals.get_or_insert(total, []).append(entered) }
  }
}

fn without_enemies(take pieces: List<Piece>, occupancy: Occupancy, side: Size) -> List<Piece> {
  for edit piece in pieces { piece.bits &= ~enemies_in(piece, occupancy, side) }
  pieces
}

// Returns the bits of a piece whose cells hold an enemy. The piece may be off the board.
inline fn enemies_in(piece: Piece, occupancy: Occupancy, side: Size) -> u32 {
  layout = occupancy.marks.layout
  if piece.bits & layout.bits_on_board(piece.strip, piece.row) == 0 { return 0 }
  piece.bits & occupancy.enemies_in(side, layout.index(piece.strip, piece.row))
}

// Returns the bits of a piece whose cells are beside an enemy. It steps out to find the enemies,
// and steps back from them.
fn zones_in(piece: Piece, occupancy: Occupancy, side: Size) -> u32 {
  var zones: u32 = 0
  for direction in Direction.all {
    for beside in piece.step(direction) {
      enemies = beside.only(enemies_in(beside, occupancy, side))
      if enemies.bits == 0 { continue }
      for back in enemies.step(direction.opposite()) { zones |= back.bits }
    }
  }

  zones
}

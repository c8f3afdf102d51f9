// Long direct attacks, whose lines are too many to walk. A lamp on an origin shows all that's
// struck from there. Lines go both ways, so a lamp on a target shows whether it's struck from
// anywhere. Trying every origin is enough, and so is trying every target that isn't struck yet.
// Either can be thousands of times quicker than the other, so the two race until one has finished.
part proofs/volleys

import random
import ./area { Area, Canvas, Piece, any_holds, are_on }
import ./beams { Lamp }
import ./grid { Cell }
import ./hulls { Hull }
import ./intervals { Interval }
import ./lines { Sight, hits_from_cell, hits_from_origins }
import ./rules
import ./units { Attack }

// Fires one volley after another. It keeps a canvas for their origins, since a new one would cost
// as much as the whole board, and makes that when it's first needed.
pub type Battery { origins: Canvas? = none }

pub inline fn Battery.new() -> Battery { Battery {} }

// Adds the cells that a direct attack strikes from any of some origins.
pub fn Battery.add_strikes(
  edit self,
  edit struck: Canvas,
  sight: Sight,
  attack: Attack,
  origins: [Piece],
) {
  spec layout = sight.board.layout
  proved require attack.is_direct and struck.layout == layout and are_on(layout, origins)
  claim struck.layout == layout
  claim every cell: Cell {
    struck.holds(cell)
      == ((old struck).holds(cell) or hits_from_origins(sight, attack, origins, cell))
  }

  if @origins?.layout != struck.layout { @origins = Canvas(struck.layout) }
  edit canvas = @origins else panic("it was just made")
  _ = canvas.drain()
  canvas.add_all(origins)
  Volley(sight, attack, origins, canvas).fire(edit struck)
}

// One attack, from all of its origins.
data Volley {
  sight: read Sight,
  attack: Attack,
  origins: [Piece],
  // The same cells, which are quicker to look up in this.
  origin_canvas: read Canvas,
  around_origins: Hull,
  everywhere: Hull,
  // Every target is in these.
  rows: Interval,
  columns: Interval,
  untried: List<Cell>,
  // Neighbors see much the same, so the origins go in a scattered order.
  rng: random.Rng = random.new(0),
  lamp: Lamp = Lamp(),
  race: Race,
}

inline fn Volley.new(
  sight: Sight,
  attack: Attack,
  origins: [Piece],
  origin_canvas: Canvas,
) -> Volley {
  proved require attack.is_direct and are_on(sight.board.layout, origins)
  proved require origin_canvas.layout == sight.board.layout
    and every cell: Cell { origin_canvas.holds(cell) == any_holds(origins, cell) }

  claim result.is_valid() and result.is_of(sight, attack, origins)
  claim every cell: Cell { result.untried.has(cell) == any_holds(origins, cell) }

  (layout, untried) = (sight.board.layout, Area.of(origins).cells())
  around_origins = Hull.of(untried)
  rows = around_origins.rows_near(attack.max_range).within(0, layout.height - 1)
  columns = around_origins.columns_near(attack.max_range).within(0, layout.width - 1)
  Volley {
    sight,
    attack,
    origins,
    origin_canvas,
    around_origins,
    everywhere: Hull.of_board(layout),
    rows,
    columns,
    untried,
    race: Race { targets_left: rows.size() * columns.size() },
  }
}

// Settles each target in turn, unless every origin has been tried first.
inline fn Volley.fire(take self, edit struck: Canvas) {
  spec start = old self
  proved require @is_under_way(struck, struck)
  claim struck.layout == old struck.layout
  claim every cell: Cell {
    struck.holds(cell) == ((old struck).holds(cell) or start.hits(cell))
  }

  (rows, columns) = (@rows, @columns)
  for row in rows.least..rows.most + 1 {
    invariant @is_like(start) and @is_under_way(old struck, struck)

    for column in columns.least..columns.most + 1 {
      invariant start.is_done_before(struck, Cell(column, row))

      if struck.has(Cell(column, row)) { continue }
      if @untried.is_empty() { return }
      @settle(edit struck, Cell(column, row))
    }
  }
}

// Tries origins while it's their turn, and then the target itself, if that's still in doubt.
inline fn Volley.settle(edit self, edit struck: Canvas, target: Cell) {
  proved require @is_under_way(struck, struck) and struck.layout.has(target)
  claim @is_like(old self) and @is_under_way(old struck, struck)
  claim if @hits(target) { struck.holds(target) }

  while not struck.has(target) and not @untried.is_empty() {
    if not @race.is_origins_turn(@untried.size) { return @try_target(edit struck, target) }
    @try_origin(edit struck, take_any(edit @untried, edit @rng))
  }
}

// Adds all that's struck from one origin.
fn Volley.try_origin(edit self, edit struck: Canvas, origin: Cell) {
  proved require @is_valid()
    and struck.layout == @sight.board.layout
    and any_holds(@origins, origin)
  claim @is_like(old self) and @untried == old @untried and struck.layout == old struck.layout
  claim every cell: Cell {
    struck.holds(cell)
      == ((old struck).holds(cell) or hits_from_cell(@sight, @attack, origin, cell))
  }

  @lamp.shine(@sight, @attack, origin, @everywhere)
  @race.note_origin(@lamp.work, add_counting(edit struck, @lamp.lit))
}

// Adds one target, if it's struck from any origin.
fn Volley.try_target(edit self, edit struck: Canvas, target: Cell) {
  proved require @is_under_way(struck, struck) and struck.layout.has(target)
  claim @is_like(old self) and @is_under_way(old struck, struck)
  claim if @hits(target) { struck.holds(target) }

  @lamp.shine(@sight, @attack, target, @around_origins)
  found = first_shared(@origin_canvas, @lamp.lit)
  proof shots_go_both_ways(@sight, @attack, target)
  prove (found is not none) == @hits(target)
  @race.note_target(@lamp.work, is_struck: found is not none)
  origin = found else return
  struck.add(Piece.of(target))

  // An origin that strikes a cell which others missed is likely to strike more.
  if @race.owes_origins() { @try_origin(edit struck, origin) }
}

fn take_any(edit cells: List<Cell>, edit rng: random.Rng) -> Cell {
  claim (old cells).has(result)
  claim every cell: Cell { cell == result or cells.has(cell) == (old cells).has(cell) }

  cells.swap_remove(rng.below(cells.size))
}

// Returns how many of the cells are new.
fn add_counting(edit struck: Canvas, pieces: [Piece]) -> Int {
  claim struck.layout == old struck.layout
  claim every cell: Cell {
    struck.holds(cell)
      == ((old struck).holds(cell) or struck.layout.has(cell) and any_holds(pieces, cell))
  }

  var count = 0
  for piece in pieces { count += struck.add(piece).bits.count_ones() }
  count
}

fn first_shared(canvas: Canvas, pieces: [Piece]) -> Cell? {
  proved require every cell: Cell {
    if any_holds(pieces, cell) { canvas.layout.has(cell) }
  }

  claim if result is some(cell) { any_holds(pieces, cell) and canvas.holds(cell) }
  claim every cell: Cell {
    if any_holds(pieces, cell) and canvas.holds(cell) { result is not none }
  }

  for piece in pieces {
    shared = canvas.among(piece)
    if shared.bits != 0 { return shared.westmost() }
  }

  none
}

// How the two ways are getting on. It only decides which goes next, so it can't change an answer.
data Race {
  targets_left: Int,
  origins: Effort = Effort {},
  targets: Effort = Effort {},
  // The work on targets that turned out to be struck, which more origins might have saved.
  avoidable_work: Int = 0,
}

data Effort { lamps: Int = 0, work: Int = 0 }

// The way that seems quicker gets this many times the other's work. That limits what a wrong guess
// can cost.
const favor = 16

fn Race.is_origins_turn(self, origins_left: Int) -> Bool {
  if @origins.estimate(origins_left) <= @targets.estimate(@targets_left) {
    @origins.work <= @targets.work * favor
  } else {
    @origins.work * favor <= @targets.work
  }
}

fn Race.owes_origins(self) -> Bool { @origins.work <= @avoidable_work }

fn Race.note_origin(edit self, work: Int, newly_struck: Int) {
  @origins.add(work)
  @targets_left -= newly_struck
}

fn Race.note_target(edit self, work: Int, is_struck: Bool) {
  @targets.add(work)
  @targets_left -= 1
  if is_struck { @avoidable_work += work }
}

fn Effort.add(edit self, work: Int) {
  @lamps += 1
  @work += work
}

fn Effort.estimate(self, lamps: Int) -> F64 { F64(lamps) * F64(@work) / F64(max(@lamps, 1)) }

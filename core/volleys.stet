// Long direct attacks, whose lines are too many to walk. A lamp on an origin shows all that's
// struck from there. Lines go both ways, so a lamp on a target shows whether it's struck from
// anywhere. Trying every origin is enough, and so is trying every target that isn't struck yet.
// Either can be thousands of times quicker than the other, so the two race until one has finished.
part proofs/volleys

import random
import ./area { Area, Canvas, Piece, any_holds, are_on }
import ./beams { Lamp }
import ./grid { Cell }
import ./hulls { Hull }
import ./lines { Sight, hits_from_cell, hits_from_origins }
import ./units { Attack }

// Adds the cells that a direct attack strikes from any of some origins. The spare canvas is scratch
// space, which is made when it's first needed.
pub fn add_strikes(
  edit struck: Canvas,
  edit spare: Canvas?,
  sight: Sight,
  attack: Attack,
  origins: [Piece],
) {
  proved require attack.is_direct and struck.layout == sight.board.layout
  proved require are_on(struck.layout, origins)
  claim struck.layout == old struck.layout
  claim every cell: Cell {
    struck.holds(cell)
      == ((old struck).holds(cell) or hits_from_origins(sight, attack, origins, cell))
  }

  layout = struck.layout
  if spare?.layout != layout { spare = Canvas(layout) }
  edit stops = spare else panic("it was just made")
  _ = stops.drain()
  stops.add_all(origins)

  var untried = Area.of(origins).cells()
  (around_stops, everywhere) = (Hull.of(untried), Hull.of_board(layout))
  rows = around_stops.rows_near(attack.max_range).within(0, layout.height - 1)
  columns = around_stops.columns_near(attack.max_range).within(0, layout.width - 1)
  prove every cell: Cell {
    if hits_from_origins(sight, attack, origins, cell) {
      rows.has(cell.row) and columns.has(cell.column)
    }
  }

  // Neighbors see much the same, so the origins go in a scattered order.
  var rng = random.new(0), lamp = Lamp()
  var race = Race { targets_left: rows.size() * columns.size() }
  for row in rows.least..rows.most + 1 {
    invariant is_under_way(sight, attack, origins, old struck, struck, untried)
    invariant is_done_before(sight, attack, origins, struck, Cell(columns.least, row))

    for column in columns.least..columns.most + 1 {
      target = Cell(column, row)
      while not struck.has(target) {
        if untried.is_empty() { return }
        if race.is_origins_turn(untried.size) {
          lamp.shine(sight, attack, take_any(edit untried, edit rng), everywhere)
        } else {
          lamp.shine(sight, attack, target, around_stops)
          found = first_shared(stops, lamp.lit)
          proof shots_go_both_ways(sight, attack, target)
          prove (found is not none) == hits_from_origins(sight, attack, origins, target)
          race.note_target(lamp.work, is_struck: found is not none)
          origin = found else break
          struck.add(Piece.of(target))

          // An origin that strikes a cell which others missed is likely to strike more.
          if not race.owes_origins() { break }
          lamp.shine(sight, attack, origin, everywhere)
        }

        race.note_origin(lamp.work, add_counting(edit struck, lamp.lit))
      }
    }
  }
}

fn take_any(edit cells: List<Cell>, edit rng: random.Rng) -> Cell {
  claim (old cells).has(result)
  claim every cell: Cell { cell == result or cells.has(cell) == (old cells).has(cell) }

  cells.swap_remove(rng.below(cells.size))
}

// Returns how many of the cells are new.
fn add_counting(edit struck: Canvas, pieces: [Piece]) -> Int {
  claim struck.layout == old struck.layout
  claim every cell: Cell {
    struck.holds(cell)
      == ((old struck).holds(cell) or struck.layout.has(cell) and any_holds(pieces, cell))
  }

  var count = 0
  for piece in pieces { count += struck.add(piece).bits.count_ones() }
  count
}

fn first_shared(canvas: Canvas, pieces: [Piece]) -> Cell? {
  proved require every cell: Cell {
    if any_holds(pieces, cell) { canvas.layout.has(cell) }
  }

  claim if result is some(cell) { any_holds(pieces, cell) and canvas.holds(cell) }
  claim every cell: Cell {
    if any_holds(pieces, cell) and canvas.holds(cell) { result is not none }
  }

  for piece in pieces {
    shared = canvas.among(piece)
    if shared.bits != 0 { return shared.westmost() }
  }

  none
}

// How the two ways are getting on. It only decides which goes next, so it can't change an answer.
data Race {
  targets_left: Int,
  origins: Effort = Effort {},
  targets: Effort = Effort {},
  // The work on targets that turned out to be struck, which more origins might have saved.
  avoidable_work: Int = 0,
}

data Effort { lamps: Int = 0, work: Int = 0 }

// The way that seems quicker gets this many times the other's work. That limits what a wrong guess
// can cost.
const favor = 16

fn Race.is_origins_turn(self, origins_left: Int) -> Bool {
  if @origins.estimate(origins_left) <= @targets.estimate(@targets_left) {
    @origins.work <= @targets.work * favor
  } else {
    @origins.work * favor <= @targets.work
  }
}

fn Race.owes_origins(self) -> Bool { @origins.work <= @avoidable_work }

fn Race.note_origin(edit self, work: Int, newly_struck: Int) {
  @origins.add(work)
  @targets_left -= newly_struck
}

fn Race.note_target(edit self, work: Int, is_struck: Bool) {
  @targets.add(work)
  @targets_left -= 1
  if is_struck { @avoidable_work += work }
}

fn Effort.add(edit self, work: Int) {
  @lamps += 1
  @work += work
}

fn Effort.estimate(self, lamps: Int) -> F64 { F64(lamps) * F64(@work) / F64(max(@lamps, 1)) }

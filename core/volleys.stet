// Long direct attacks, whose lines are too many to walk. A lamp on an origin shows all that's
// struck from there. Lines go both ways, so a lamp on a target shows whether it's struck from
// anywhere. Trying every origin is enough, and so is trying every target that isn't struck yet.
// Either can be thousands of times quicker than the other, so the two race until one has finished.
import random
import ./area { Area, Canvas, Piece }
import ./beams { Lamp }
import ./grid { Cell }
import ./lines { Sight }
import ./quadrants { Hull }
import ./units { Attack }

// Adds the cells that a direct attack strikes from any of some origins. The spare canvas is scratch
// space, which is made when it's first needed.
pub fn add_strikes(
  edit struck: Canvas,
  edit spare: Canvas?,
  sight: Sight,
  attack: Attack,
  origins: [Piece],
) {
  layout = struck.layout
  if spare?.layout != layout { spare = Canvas(layout) }
  edit stops = spare else panic("it was just made")
  _ = stops.drain()
  stops.add_all(origins)

  var untried = Area.of(origins).cells()
  (around_stops, everywhere) = (Hull.of(untried), Hull.of_board(layout))
  rows = around_stops.rows_near(attack.max_range).within(0, layout.height - 1)
  columns = around_stops.columns_near(attack.max_range).within(0, layout.width - 1)

  // Neighbors see much the same, so the origins go in a scattered order.
  var rng = random.new(0), lamp = Lamp()
  var race = Race { targets_left: rows.size() * columns.size() }
  for row in rows.least..rows.most + 1 {
    for column in columns.least..columns.most + 1 {
      target = Cell(column, row)
      while not struck.has_any(Piece.of(target)) {
        if untried.is_empty() { return }
        if race.is_origins_turn(untried.size) {
          lamp.shine(sight, attack, untried.swap_remove(rng.below(untried.size)), everywhere)
          race.note_origin(lamp.work, add_counting(edit struck, lamp.lit))
          continue
        }

        lamp.shine(sight, attack, target, around_stops)
        is_struck = lamp.lit.any(piece => stops.has_any(piece))
        race.note_target(lamp.work, is_struck)
        if not is_struck { break }
        struck.add(Piece.of(target))
      }
    }
  }
}

// Returns how many of the cells are new.
fn add_counting(edit struck: Canvas, pieces: [Piece]) -> Int {
  var count = 0
  for piece in pieces { count += struck.add(piece).bits.count_ones() }
  count
}

// How the two ways are getting on. It only decides which goes next, so it can't change an answer.
data Race {
  targets_left: Int,
  origins: Effort = Effort {},
  targets: Effort = Effort {},
  // The work on targets that turned out to be struck, which more origins might have saved.
  avoidable_work: Int = 0,
}

data Effort { lamps: Int = 0, work: Int = 0 }

// The way that seems quicker gets this many times the other's work. That limits what a wrong guess
// can cost.
const favor = 16

fn Race.is_origins_turn(self, origins_left: Int) -> Bool {
  if @origins.work <= @avoidable_work { return true }
  if @origins.estimate(origins_left) <= @targets.estimate(@targets_left) {
    @origins.work <= @targets.work * favor
  } else {
    @origins.work * favor <= @targets.work
  }
}

fn Race.note_origin(edit self, work: Int, newly_struck: Int) {
  @origins.add(work)
  @targets_left -= newly_struck
}

fn Race.note_target(edit self, work: Int, is_struck: Bool) {
  @targets.add(work)
  @targets_left -= 1
  if is_struck { @avoidable_work += work }
}

fn Effort.add(edit self, work: Int) {
  @lamps += 1
  @work += work
}

fn Effort.estimate(self, lamps: Int) -> F64 { F64(lamps) * F64(@work) / F64(max(@lamps, 1)) }

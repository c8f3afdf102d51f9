// Finds all the cells that one cell has a direct shot at, without walking a line to each. A beam of
// light spreads over each quadrant a row at a time, and each obstacle that it meets splits it in
// two.
import ./area { Piece }
import ./grid { Cell }
import ./lines { Sight }
import ./planes { strip_width }
import ./quadrants { Hull, Interval, Point, Quadrant, Span }
import ./units { Attack }
import ./wedges { Wedge }

// Nothing before the point `next` blocks any direction of the wedge. Points go row by row, and
// outward in each row.
data Beam { wedge: Wedge, next: Point }

// It keeps its lists from one use to the next.
pub type Lamp {
  // The cells that were last lit. Some may be in more than one piece.
  pub readonly lit: List<Piece> = [],
  // Roughly how long that took, where lighting a piece counts as 1.
  pub readonly work: Int = 0,
  beams: List<Beam> = [],
}

// The work of taking a beam across a row.
const step_work = 4

pub fn Lamp.new() -> Lamp { Lamp {} }

// Lights just the cells that a direct attack can hit from the eye, but may leave out those that
// aren't in the hull.
pub fn Lamp.shine(edit self, sight: Sight, attack: Attack, eye: Cell, hull: Hull) {
  @lit.clear()
  @work = step_work
  for corner in 0..4 {
    @fill(sight, attack, Quadrant { eye, is_east: corner % 2 == 0, is_south: corner < 2 }, hull)
  }
}

// One pass over a quadrant, as far as the point `last`. A raised one goes over units, so it only
// lights the cells whose lines have a high end.
data Pass { sight: read Sight, attack: Attack, quadrant: Quadrant, last: Point, is_raised: Bool }

inline fn Lamp.fill(edit self, sight: Sight, attack: Attack, quadrant: Quadrant, hull: Hull) {
  seen = hull.seen_in(quadrant)
  xs = seen.xs.within(0, 2 * attack.max_range)
  ys = seen.ys.within(0, attack.max_range)
  sums = seen.sums.within(0, 2 * attack.max_range)
  if xs.is_empty() or ys.is_empty() or sums.is_empty() { return }
  if max(ys.most, sums.most / 2) < attack.min_range { return }

  last = Point { x: xs.most, y: ys.most }
  wedge = Wedge.around(Point { x: xs.least, y: ys.least }, last)
  if not sight.board.has_high(quadrant.eye) {
    @spread(Pass { sight, attack, quadrant, last, is_raised: false }, wedge)
  }

  if sight.board.high_ground is not none {
    @spread(Pass { sight, attack, quadrant, last, is_raised: true }, wedge)
  }
}

fn Lamp.spread(edit self, pass: Pass, wedge: Wedge) {
  @light(pass, 0, Interval { least: 0, most: 0 })
  @beams.push(Beam { wedge, next: Point { x: 1, y: 0 } })
  while @beams.pop() is some(beam) {
    obstacle = @follow(pass, beam) else continue
    (inner, outer) = beam.wedge.without(pass.shadow(obstacle))
    next = Point { ..obstacle, x: obstacle.x + 1 }
    if not outer.is_empty() { @beams.push(Beam { wedge: outer, next }) }
    if not inner.is_empty() { @beams.push(Beam { wedge: inner, next }) }
  }
}

// Lights a beam's cells as far as the first obstacle that may touch it, and returns that.
inline fn Lamp.follow(edit self, pass: Pass, beam: Beam) -> Point? {
  (inner, outer, limit) = (beam.wedge.inner, beam.wedge.outer, pass.last.x + 1)
  for y in beam.next.y..pass.last.y + 1 {
    @work += step_work
    inside = Interval { least: inner.first_x(y, limit), most: outer.first_x(y, limit) - 1 }
    if inside.least == limit { return none }

    // A cell reaches less than a row up and down, and half a cell to each side.
    near = Interval {
      least: inner.first_x(max(y - 1, 0), limit) - 1,
      most: outer.first_x(y + 1, limit),
    }

    start = if y == beam.next.y { beam.next.x } else { 0 }
    obstacle = pass.first_obstacle(y, near.within(start, max(pass.last.x, 1)))
    @light(pass, y, inside.within(start, obstacle?.x else limit))
    if obstacle is not none { return obstacle }
  }

  none
}

// Lights the cells of part of a row, where the pass has met nothing in their way.
inline fn Lamp.light(edit self, pass: Pass, y: Int, xs: Interval) {
  (board, attack) = (pass.sight.board, pass.attack)
  in_range = xs.within(
    if y < attack.min_range { 2 * attack.min_range - y } else { 0 },
    2 * attack.max_range - y,
  )
  span = pass.quadrant.span(y, in_range)
  if span.west > span.east { return }
  needs_height = pass.is_raised and not board.has_high(pass.quadrant.eye)
  for strip in span.west >> 5..(span.east >> 5) + 1 {
    piece = span.piece(strip).only(board.layout.bits_on_board(strip, span.row))
    if piece.bits == 0 { continue }
    @lit.push(if needs_height { piece.only(board.high_in(strip, span.row)) } else { piece })
    @work += 1
  }
}

// Returns the blocking cell that's nearest to the eye, in part of a row.
inline fn Pass.first_obstacle(self, y: Int, xs: Interval) -> Point? {
  span = @quadrant.span(y, xs)
  (west, east) = (span.west >> 5, span.east >> 5)
  for passed in 0..east - west + 1 {
    strip = if @quadrant.is_east { west + passed } else { east - passed }
    open = @sight.open_in(strip, span.row, if @is_raised { u32.max_value() } else { 0 })
    blocked = span.piece(strip).bits & ~open
    if blocked == 0 { continue }
    lane = if @quadrant.is_east { blocked.trailing_zeros() } else { blocked.bit_width() - 1 }
    return @quadrant.point(Cell(strip * strip_width + lane, span.row))
  }

  none
}

inline fn Pass.shadow(self, obstacle: Point) -> Wedge {
  is_closed = wedges.across_seam(obstacle) is some(other)
    and @first_obstacle(other.y, Interval { least: other.x, most: other.x }) is not none
  Wedge.behind(obstacle, is_closed)
}

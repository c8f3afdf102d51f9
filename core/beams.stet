// Finds all the cells that one cell has a direct shot at, without walking a line to each. A beam of
// light spreads over each quadrant a row at a time, and each obstacle that it meets splits it in
// two.
import ./area { Piece }
import ./grid { Cell }
import ./lines { Sight }
import ./planes { strip_width }
import ./quadrants { Hull, Interval, Point, Quadrant, Span }
import ./units { Attack }
import ./wedges { Wedge }

// Nothing before the point `next` blocks any direction of the wedge. Points go row by row, and
// outward in each row.
data Beam { wedge: Wedge, next: Point }

// It keeps its lists from one use to the next.
pub type Lamp {
  // The cells that were last lit. Some may be in more than one piece.
  pub readonly lit: List<Piece> = [],
  // Roughly how long that took, where lighting a piece counts as 1.
  pub readonly work: Int = 0,
  beams: List<Beam> = [],
}

// The work of taking a beam across a row.
const step_work = 4

pub fn Lamp.new() -> Lamp { Lamp {} }

// Lights just the cells that a direct attack can hit from the eye, but may leave out those that
// aren't in the hull.
pub fn Lamp.shine(edit self, sight: Sight, attack: Attack, eye: Cell, hull: Hull) {
  @lit.clear()
  @work = step_work
  for corner in 0..4 {
    @fill(sight, attack, Quadrant { eye, is_east: corner % 2 == 0, is_south: corner < 2 }, hull)
  }
}

// One pass over the part of a hull that's in a quadrant. A raised one goes over units, so it only
// lights the cells whose lines have a high end.
data Pass { sight: read Sight, attack: Attack, quadrant: Quadrant, hull: Hull, is_raised: Bool }

inline fn Lamp.fill(edit self, sight: Sight, attack: Attack, quadrant: Quadrant, whole: Hull) {
  hull = whole.seen_in(quadrant).within(attack.max_range)
  if not hull.reaches(attack.min_range) { return }
  if not sight.board.has_high(quadrant.eye) {
    @spread(Pass { sight, attack, quadrant, hull, is_raised: false })
  }

  if sight.board.high_ground is not none {
    @spread(Pass { sight, attack, quadrant, hull, is_raised: true })
  }
}

fn Lamp.spread(edit self, pass: Pass) {
  @light_row(pass, 0, Interval { least: 0, most: 0 })
  @beams.push(Beam { wedge: Wedge.around(pass.hull), next: Point { x: 1, y: 0 } })
  while @beams.pop() is some(beam) {
    found = pass.follow(beam)
    @light(pass, beam, found else Point { x: pass.hull.xs.most, y: pass.last_row(beam) })
    obstacle = found else continue
    (inner, outer) = beam.wedge.without(pass.shadow(obstacle))
    next = Point { ..obstacle, x: obstacle.x + 1 }
    if not outer.is_empty() { @beams.push(Beam { wedge: outer, next }) }
    if not inner.is_empty() { @beams.push(Beam { wedge: inner, next }) }
  }
}

inline fn Pass.last_row(self, beam: Beam) -> Int {
  beam.wedge.inner.last_y(@hull.xs.most, @hull.ys.most)
}

inline fn Beam.start(self, y: Int) -> Int {
  if y == @next.y { @next.x } else { 0 }
}

// Returns the first obstacle that may touch a beam.
inline fn Pass.follow(self, beam: Beam) -> Point? {
  limit = max(@hull.xs.most, 1)
  for y in beam.next.y..@last_row(beam) + 1 {
    obstacle = @first_obstacle(y, beam.wedge.touched(y, limit).within(beam.start(y), limit))
    if obstacle is not none { return obstacle }
  }

  none
}

// Lights a beam's cells, up to and including a point.
inline fn Lamp.light(edit self, pass: Pass, beam: Beam, end: Point) {
  @work += step_work * max(end.y - beam.next.y + 1, 1)
  limit = pass.hull.xs.most
  for y in max(beam.next.y, pass.hull.ys.least)..end.y + 1 {
    @light_row(
      pass,
      y,
      beam.wedge.inside(y, limit).within(beam.start(y), if y == end.y { end.x } else { limit }),
    )
  }
}

// Lights the cells of part of a row, where the pass has met nothing in their way.
inline fn Lamp.light_row(edit self, pass: Pass, y: Int, xs: Interval) {
  (board, attack) = (pass.sight.board, pass.attack)
  in_range = xs.within(
    if y < attack.min_range { 2 * attack.min_range - y } else { 0 },
    2 * attack.max_range - y,
  )
  span = pass.quadrant.span(y, in_range)
  if span.west > span.east { return }
  needs_height = pass.is_raised and not board.has_high(pass.quadrant.eye)
  for strip in span.west >> 5..(span.east >> 5) + 1 {
    piece = span.piece(strip).only(board.layout.bits_on_board(strip, span.row))
    if piece.bits == 0 { continue }
    @lit.push(if needs_height { piece.only(board.high_in(strip, span.row)) } else { piece })
    @work += 1
  }
}

// Returns the blocking cell that's nearest to the eye, in part of a row.
inline fn Pass.first_obstacle(self, y: Int, xs: Interval) -> Point? {
  span = @quadrant.span(y, xs)
  (west, east) = (span.west >> 5, span.east >> 5)
  for passed in 0..east - west + 1 {
    strip = if @quadrant.is_east { west + passed } else { east - passed }
    open = @sight.open_in(strip, span.row, if @is_raised { u32.max_value() } else { 0 })
    blocked = span.piece(strip).bits & ~open
    if blocked == 0 { continue }
    lane = if @quadrant.is_east { blocked.trailing_zeros() } else { blocked.bit_width() - 1 }
    return @quadrant.point(Cell(strip * strip_width + lane, span.row))
  }

  none
}

inline fn Pass.shadow(self, obstacle: Point) -> Wedge {
  is_closed = wedges.across_seam(obstacle) is some(other)
    and @first_obstacle(other.y, Interval { least: other.x, most: other.x }) is not none
  Wedge.behind(obstacle, is_closed)
}

// Finds all the cells that one cell has a direct shot at, without walking a line to each. A beam of
// light spreads over each quadrant a row at a time, and each obstacle that it meets splits it.
part proofs/beams

import ./area { Piece, any_holds }
import ./grid { Cell, Direction, steps_between }
import ./hulls { Hull }
import ./intervals { Interval }
import ./lines { Sight, hits_from_cell }
import ./planes { strip_width }
import ./quadrants { Point, Quadrant }
import ./rules { Line }
import ./units { Attack }
import ./wedges { Wedge }

// It keeps its lists from one use to the next.
pub type Lamp {
  // The cells that were last lit. Some may be in more than one piece.
  pub readonly lit: List<Piece> = [],
  // Roughly how long that took, where lighting a piece counts as 1.
  pub readonly work: Int = 0,
  beams: List<Beam> = [],
}

// The work of taking a beam across a row.
const row_work = 4

pub fn Lamp.new() -> Lamp { Lamp {} }

// Lights just the cells that a direct attack can hit from the eye, but may leave out those that
// aren't in the hull.
pub fn Lamp.shine(edit self, sight: Sight, attack: Attack, eye: Cell, hull: Hull) {
  proved require attack.is_direct and sight.board.has(eye)
  claim every cell: Cell {
    if any_holds(@lit, cell) or hull.surrounds(cell) {
      any_holds(@lit, cell) == hits_from_cell(sight, attack, eye, cell)
    }
  }

  @lit.clear()
  @work = row_work
  @fill(sight, attack, Quadrant { eye, is_east: true, is_south: true }, hull)
  @fill(sight, attack, Quadrant { eye, is_east: true, is_south: false }, hull)
  @fill(sight, attack, Quadrant { eye, is_east: false, is_south: true }, hull)
  @fill(sight, attack, Quadrant { eye, is_east: false, is_south: false }, hull)
}

// One pass over the part of a hull that's in a quadrant. A raised one goes over units, so it only
// lights the cells whose lines have a high end.
data Pass { sight: read Sight, attack: Attack, quadrant: Quadrant, hull: Hull, is_raised: Bool }

inline fn Lamp.fill(edit self, sight: Sight, attack: Attack, quadrant: Quadrant, whole: Hull) {
  proved require attack.is_direct and sight.board.has(quadrant.eye)
  claim every cell: Cell {
    if any_holds(old @lit, cell) {
      any_holds(@lit, cell)
    } else if any_holds(@lit, cell) or (quadrant.has(cell) and whole.surrounds(cell)) {
      any_holds(@lit, cell) == hits_from_cell(sight, attack, quadrant.eye, cell)
    }
  } by {
    quadrants.steps_are_kept(quadrant, quadrant.eye, cell)
    two_passes_decide(sight, Line { start: quadrant.eye, end: cell })
  }

  hull = whole.seen_in(quadrant).within(attack.max_range)
  if not hull.extends_to(attack.min_range) { return }
  if not sight.board.has_high(quadrant.eye) {
    @spread(Pass { sight, attack, quadrant, hull, is_raised: false })
  }

  if sight.board.high_ground is not none {
    @spread(Pass { sight, attack, quadrant, hull, is_raised: true })
  }
}

// Nothing before the point `next` blocks any direction of the wedge. Points go row by row, and
// outward in each row.
data Beam { wedge: Wedge, next: Point }

// Returns the least x that it has yet to pass, in a row.
inline fn Beam.start(self, y: Int) -> Int {
  if y == @next.y { @next.x } else { 0 }
}

fn Lamp.spread(edit self, pass: Pass) {
  proved require pass.is_valid()
  claim every cell: Cell {
    if any_holds(old @lit, cell) {
      any_holds(@lit, cell)
    } else if any_holds(@lit, cell) or pass.surrounds(cell) {
      any_holds(@lit, cell) == (pass.wants(cell) and pass.gets_to(cell))
    }
  } by {
    if pass.wants(cell) { shadows_are_the_rule(pass, cell) }
  }

  @light_row(pass, 0, Interval { least: 0, most: 0 })
  @beams.clear()
  @beams.push(Beam { wedge: Wedge.around(pass.hull), next: Point { x: 1, y: 0 } })
  while not @beams.is_empty() {
    invariant every beam in @beams { pass.is_unbroken(beam) }
    invariant pass.is_lighting(old @lit, @lit, @beams)

    @advance(pass)
  }
}

// Follows the last beam to its next obstacle, and leaves what gets past that in its place.
inline fn Lamp.advance(edit self, pass: Pass) {
  proved require pass.is_valid() and every beam in @beams { pass.is_unbroken(beam) }
  claim every beam in @beams { pass.is_unbroken(beam) }
  claim pass.lights_fairly(old @lit, @lit)
  claim every cell: Cell {
    if pass.shows(cell) and pass.is_pending(old @beams, pass.quadrant.at(cell)) {
      any_holds(@lit, cell) or pass.is_pending(@beams, pass.quadrant.at(cell))
    }
  }

  beam = @beams.pop() else return
  found = pass.follow(beam)
  @light(pass, beam, found else Point { ..pass.far(), y: beam.wedge.last_row(pass.far()) })
  obstacle = found else return
  (inner, outer) = pass.split(beam, obstacle)
  if not outer.wedge.is_empty() { @beams.push(outer) }
  if not inner.wedge.is_empty() { @beams.push(inner) }
}

// A line whose x is 0 runs along the cells whose x is 1, so those always matter.
inline fn Pass.far(self) -> Point { Point { x: max(@hull.xs.most, 1), y: @hull.ys.most } }

// Returns the first obstacle that may touch a beam.
inline fn Pass.follow(self, beam: Beam) -> Point? {
  proved require @is_unbroken(beam)
  claim if result is some(obstacle) {
    @is_first(beam, obstacle)
  } else {
    every point: Point {
      if @covers(beam, point) { @sees(point) }
    }
  }

  far = @far()
  for y in beam.next.y..beam.wedge.last_row(far) + 1 {
    invariant every point: Point {
      every other: Point {
        if @covers(beam, point) and @hides(other, point) { other.y >= y }
      }
    }

    obstacle = @first_obstacle(y, beam.wedge.touched(y, far.x).within(beam.start(y), far.x))
    if obstacle is not none { return obstacle }
  }

  none
}

// Returns the blocking cell that's nearest to the eye, in part of a row.
inline fn Pass.first_obstacle(self, y: Int, xs: Interval) -> Point? {
  claim if result is some(first) { first.y == y and xs.has(first.x) and @is_blocked(first) }
  claim every point: Point {
    if point.y == y and xs.has(point.x) and @is_blocked(point) {
      result is some(first) and first.x <= point.x
    }
  }

  span = @quadrant.span(y, xs)
  (west, east) = (span.west >> 5, span.east >> 5)
  for passed in 0..east - west + 1 {
    invariant every cell: Cell {
      if span.has(cell) and @blocks(cell) {
        if @quadrant.is_east {
          cell.column >> 5 >= west + passed
        } else {
          cell.column >> 5 <= east - passed
        }
      }
    }

    strip = if @quadrant.is_east { west + passed } else { east - passed }
    blocked = @sight.obstacles_in(span.piece(strip), @is_raised)
    if blocked.bits == 0 { continue }
    return @quadrant.point(if @quadrant.is_east { blocked.westmost() } else { blocked.eastmost() })
  }

  none
}

// Returns the beams on each side of an obstacle.
inline fn Pass.split(self, beam: Beam, obstacle: Point) -> (Beam, Beam) {
  proved require @is_first(beam, obstacle)
  claim @is_unbroken(result.0) and @is_unbroken(result.1)
  claim every point: Point {
    if @covers(beam, point) and @sees(point) and obstacle.is_before(point) {
      @covers(result.0, point) or @covers(result.1, point)
    }
  }

  is_closed = wedges.across_seam(obstacle) is some(other)
    and @first_obstacle(other.y, Interval { least: other.x, most: other.x }) is not none
  shadow = Wedge.behind(obstacle, is_closed)
  prove every point: Point {
    if point.is_ahead() and obstacle.is_before(point) {
      shadow.has(point) == @hides(obstacle, point)
    }
  }

  (inner, outer) = beam.wedge.without(shadow)
  next = Point { ..obstacle, x: obstacle.x + 1 }
  (Beam { wedge: inner, next }, Beam { wedge: outer, next })
}

// Lights a beam's cells, up to and including a point.
inline fn Lamp.light(edit self, pass: Pass, beam: Beam, end: Point) {
  proved require pass.is_valid() and beam.next.is_ahead() and pass.is_in_bounds(end)
  claim @beams == old @beams
  claim every cell: Cell {
    point = pass.quadrant.at(cell)
    any_holds(@lit, cell)
      == (any_holds(old @lit, cell)
        or pass.wants(cell) and pass.covers(beam, point) and not end.is_before(point))
  }

  @work += row_work * max(end.y - beam.next.y + 1, 1)
  far = pass.far()
  for y in max(beam.next.y, pass.hull.ys.least)..end.y + 1 {
    invariant every cell: Cell {
      point = pass.quadrant.at(cell)
      any_holds(@lit, cell)
        == (any_holds(old @lit, cell)
          or pass.wants(cell)
            and pass.covers(beam, point)
            and not end.is_before(point)
            and point.y < y)
    }

    last = if y == end.y { end.x } else { far.x }
    @light_row(pass, y, beam.wedge.inside(y, far.x).within(beam.start(y), last))
  }
}

// Lights the cells of part of a row, if they're in range and the pass is for their height.
inline fn Lamp.light_row(edit self, pass: Pass, y: Int, xs: Interval) {
  proved require pass.is_valid() and 0 <= y <= pass.attack.max_range
  claim @beams == old @beams
  claim every cell: Cell {
    point = pass.quadrant.at(cell)
    any_holds(@lit, cell)
      == (any_holds(old @lit, cell) or pass.wants(cell) and point.y == y and xs.has(point.x))
  } by {
    quadrants.steps_are_kept(pass.quadrant, pass.quadrant.eye, cell)
  }

  (board, attack) = (pass.sight.board, pass.attack)
  nearest = if y < attack.min_range { 2 * attack.min_range - y } else { 0 }
  span = pass.quadrant.span(y, xs.within(nearest, 2 * attack.max_range - y))
  if span.west > span.east { return }
  needs_height = pass.is_raised and not board.has_high(pass.quadrant.eye)
  for strip in span.west >> 5..(span.east >> 5) + 1 {
    invariant every cell: Cell {
      any_holds(@lit, cell)
        == (any_holds(old @lit, cell)
          or span.has(cell)
            and cell.column >> 5 < strip
            and board.has(cell)
            and (board.is_high(cell) or not needs_height))
    }

    on_board = board.layout.bits_on_board(strip, span.row)
    if on_board == 0 { continue }
    piece = span.piece(strip).only(on_board)
    @add(if needs_height { piece.only(board.high_in(strip, span.row)) } else { piece })
  }
}

inline fn Lamp.add(edit self, piece: Piece) {
  claim every cell: Cell {
    any_holds(@lit, cell) == (any_holds(old @lit, cell) or piece.holds(cell))
  }

  @lit.push(piece)
  @work += 1
}

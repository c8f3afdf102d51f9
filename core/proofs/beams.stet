// What a beam stands for, and why the shadows that it meets are just what stops a line.
part of beams

// A line that gets past the units would get over them too.
proof fn two_passes_decide(sight: Sight, line: Line) {
  spec raised = rules.is_raised(sight.board, line)
  claim rules.is_clear(sight.board, sight.units, line)
    == (sight.board.has(line.start)
      and sight.board.has(line.end)
      and line.gets_through(sight.board, sight.units, raised))
  claim if line.gets_through(sight.board, sight.units, false) {
    line.gets_through(sight.board, sight.units, true)
  }

  claim if raised { sight.board.high_ground is not none }

  rules.clear_lines_get_through(sight.board, sight.units, line)
}

spec fn Pass.is_valid(self) -> Bool {
  @sight.board.has(@quadrant.eye) and @hull.xs.least >= 0 and @hull.ys.most <= @attack.max_range
}

spec fn Pass.line(self, cell: Cell) -> Line { Line { start: @quadrant.eye, end: cell } }

spec fn Pass.surrounds(self, cell: Cell) -> Bool {
  @hull.has(@quadrant.x_of(cell), @quadrant.y_of(cell))
}

spec fn Pass.is_in_bounds(self, point: Point) -> Bool {
  point.x <= @far().x and point.y <= @far().y
}

// The pass lights this cell if nothing is in its way.
spec fn Pass.wants(self, cell: Cell) -> Bool {
  @sight.board.has(cell)
    and @quadrant.has(cell)
    and @attack.min_range <= steps_between(@quadrant.eye, cell) <= @attack.max_range
    and (not @is_raised or rules.is_raised(@sight.board, @line(cell)))
}

spec fn Pass.blocks(self, cell: Cell) -> Bool {
  rules.blocks(@sight.board, @sight.units, cell, @is_raised)
}

spec fn Pass.stops(self, target: Cell, cell: Cell) -> Bool {
  @line(target).is_stopped_at(@sight.board, @sight.units, @is_raised, cell)
}

spec fn Pass.gets_to(self, target: Cell) -> Bool {
  @line(target).gets_through(@sight.board, @sight.units, @is_raised)
}

spec fn Pass.is_blocked(self, point: Point) -> Bool {
  opaque

  any cell: Cell { @quadrant.is_at(cell, point) and @blocks(cell) }
}

spec fn Pass.is_closed(self, point: Point) -> Bool {
  opaque

  any other: Point { wedges.is_seam(point, other) and @is_blocked(other) }
}

// A point is in the shadow of an obstacle that comes before it.
spec fn Pass.hides(self, obstacle: Point, point: Point) -> Bool {
  opaque

  claim if result {
    @is_blocked(obstacle) and wedges.touches(point, obstacle) and is_between(obstacle, point)
  }

  claim if result { obstacle.x <= max(point.x, 1) } by {
    wedges.crossed_cells_lie_along(point, obstacle)
  }

  @is_blocked(obstacle)
    and is_between(obstacle, point)
    and wedges.is_behind(point, obstacle, @is_closed(obstacle))
}

spec fn is_between(obstacle: Point, point: Point) -> Bool {
  obstacle.is_ahead() and point.is_ahead() and obstacle.is_before(point)
}

spec fn Pass.sees(self, point: Point) -> Bool {
  opaque

  every obstacle: Point { not @hides(obstacle, point) }
}

spec fn Pass.shows(self, cell: Cell) -> Bool { @wants(cell) and @sees(@quadrant.at(cell)) }

// The beam will get to a point, unless something hides it.
spec fn Pass.covers(self, beam: Beam, point: Point) -> Bool {
  beam.wedge.has(point)
    and not point.is_before(beam.next)
    and point.y >= @hull.ys.least
    and @is_in_bounds(point)
}

spec fn Pass.is_pending(self, beams: [Beam], point: Point) -> Bool {
  any beam in beams { @covers(beam, point) }
}

// Nothing before some point hides any of a beam's.
spec fn Pass.is_clear_to(self, beam: Beam, end: Point) -> Bool {
  opaque

  every point: Point {
    every obstacle: Point {
      if @covers(beam, point) and @hides(obstacle, point) { not obstacle.is_before(end) }
    }
  }
}

spec fn Pass.is_unbroken(self, beam: Beam) -> Bool {
  beam.next.is_ahead() and @is_clear_to(beam, beam.next)
}

spec fn Pass.is_first(self, beam: Beam, obstacle: Point) -> Bool {
  @is_blocked(obstacle)
    and obstacle.is_ahead()
    and @is_in_bounds(obstacle)
    and not obstacle.is_before(beam.next)
    and @is_clear_to(beam, obstacle)
}

// No cell has gone dark, and each new one is in sight.
spec fn Pass.lights_fairly(self, before: [Piece], lit: [Piece]) -> Bool {
  every cell: Cell {
    if any_holds(before, cell) {
      any_holds(lit, cell)
    } else if any_holds(lit, cell) {
      @shows(cell)
    }
  }
}

// Besides that, a beam is on its way to each cell that has yet to be lit.
spec fn Pass.is_lighting(self, before: [Piece], lit: [Piece], beams: [Beam]) -> Bool {
  @lights_fairly(before, lit) and every cell: Cell {
    if @shows(cell) and @surrounds(cell) {
      any_holds(lit, cell) or @is_pending(beams, @quadrant.at(cell))
    }
  }
}

// Mirroring a quadrant may swap the left and the right of a line.
proof fn offsets_agree(quadrant: Quadrant, target: Cell, cell: Cell) {
  require quadrant.eye.is_finite(), target.is_finite(), cell.is_finite()

  spec offset = wedges.offset(quadrant.at(target), quadrant.at(cell))
  spec line = Line { start: quadrant.eye, end: target }
  claim line.offset(cell) == if quadrant.is_east == quadrant.is_south { offset } else { -offset }
}

proof fn crossings_agree(quadrant: Quadrant, target: Cell, cell: Cell) {
  require quadrant.eye.is_finite(), target.is_finite(), cell.is_finite(), quadrant.has(target)

  spec line = Line { start: quadrant.eye, end: target }
  claim line.crosses(cell) == wedges.crosses(quadrant.at(target), quadrant.at(cell))

  offsets_agree(quadrant, target, cell)
  rules.crossing_is_known(line, cell)
}

// The only edges that a line can follow are seams.
proof fn edges_agree(quadrant: Quadrant, target: Cell, cell: Cell, side: Direction) {
  require quadrant.eye.is_finite(), target.is_finite(), quadrant.at(target).is_ahead()
  require cell.is_finite() and cell.neighbor(side).is_finite()

  spec line = Line { start: quadrant.eye, end: target }
  spec (point, a, b) = (quadrant.at(target), quadrant.at(cell), quadrant.at(cell.neighbor(side)))
  claim line.follows(cell, side) == wedges.runs_between(point, a, b)

  rules.edge_is_known(line, cell, side)
  offsets_agree(quadrant, target, cell)
  offsets_agree(quadrant, target, cell.neighbor(side))
  wedges.only_seams_are_followed(point, a, b)
}

// A cell that a line touches is between its ends just when a beam gets to it before the target.
proof fn orders_agree(quadrant: Quadrant, target: Cell, cell: Cell) {
  spec (point, other) = (quadrant.at(target), quadrant.at(cell))

  require quadrant.eye.is_finite(), target.is_finite(), cell.is_finite()
  require point.is_ahead(), wedges.touches(point, other)

  claim Line { start: quadrant.eye, end: target }.passes(cell) == is_between(other, point)

  wedges.touched_cells_are_in_order(point, other)
  quadrants.steps_are_kept(quadrant, quadrant.eye, target)
  quadrants.steps_are_kept(quadrant, quadrant.eye, cell)
}

proof fn what_stops_hides(pass: Pass, target: Cell, cell: Cell) {
  spec (quadrant, line, point) = (pass.quadrant, pass.line(target), pass.quadrant.at(target))

  require pass.is_valid(), pass.wants(target), pass.stops(target, cell)

  claim not pass.sees(point)

  crossings_agree(quadrant, target, cell)
  if line.crosses(cell) {
    orders_agree(quadrant, target, cell)
    prove pass.hides(quadrant.at(cell), point)
    return
  }

  prove every side: Direction {
    if line.follows(cell, side) and pass.blocks(cell.neighbor(side)) { not pass.sees(point) }
  } by {
    spec other = cell.neighbor(side)
    edges_agree(quadrant, target, cell, side)
    seams_are_passed_whole(quadrant, target, cell, other)
    prove pass.is_blocked(quadrant.at(cell)) and pass.is_blocked(quadrant.at(other))
    spec outer = if wedges.is_seam(quadrant.at(cell), quadrant.at(other)) { cell } else { other }
    prove pass.is_closed(quadrant.at(outer))
    orders_agree(quadrant, target, outer)
    prove pass.hides(quadrant.at(outer), point)
  }
}

proof fn seams_are_passed_whole(quadrant: Quadrant, target: Cell, a: Cell, b: Cell) {
  require quadrant.eye.is_finite(), target.is_finite(), a.is_finite(), b.is_finite()
  require wedges.runs_between(quadrant.at(target), quadrant.at(a), quadrant.at(b))
  claim steps_between(quadrant.eye, a) == steps_between(quadrant.eye, b)
  claim steps_between(a, target) == steps_between(b, target) and steps_between(b, a) == 1

  quadrants.steps_are_kept(quadrant, a, target)
  quadrants.steps_are_kept(quadrant, b, target)
}

proof fn what_hides_stops(pass: Pass, target: Cell, cell: Cell, obstacle: Point) {
  spec (quadrant, line, point) = (pass.quadrant, pass.line(target), pass.quadrant.at(target))

  require pass.is_valid(), pass.wants(target)
  require quadrant.is_at(cell, obstacle), pass.blocks(cell), pass.hides(obstacle, point)

  claim pass.stops(target, cell)

  prove cell.is_finite() and quadrant.at(cell) == obstacle
  crossings_agree(quadrant, target, cell)
  orders_agree(quadrant, target, cell)
  if line.crosses(cell) { return }

  prove pass.is_closed(obstacle) and wedges.follows_seam(point, obstacle)
  prove any other: Cell {
    other.is_finite() and wedges.is_seam(obstacle, quadrant.at(other)) and pass.blocks(other)
  }

  prove every other: Cell {
    if other.is_finite() and wedges.is_seam(obstacle, quadrant.at(other)) {
      any side: Direction { cell.neighbor(side) == other and line.follows(cell, side) }
    }
  } by {
    seams_are_passed_whole(quadrant, target, cell, other)
    grid.some_step_is_nearer(other, cell)
    prove every side: Direction {
      if cell.neighbor(side) == other { line.follows(cell, side) }
    } by {
      edges_agree(quadrant, target, cell, side)
    }
  }
}

proof fn shadows_are_the_rule(pass: Pass, target: Cell) {
  require pass.is_valid(), pass.wants(target)

  spec point = pass.quadrant.at(target)
  claim pass.sees(point) == pass.gets_to(target)

  prove every cell: Cell {
    if pass.stops(target, cell) { not pass.sees(point) }
  } by {
    what_stops_hides(pass, target, cell)
  }

  prove every obstacle: Point {
    if pass.hides(obstacle, point) { not pass.gets_to(target) }
  } by {
    prove every cell: Cell {
      if pass.quadrant.is_at(cell, obstacle) and pass.blocks(cell) { pass.stops(target, cell) }
    } by {
      what_hides_stops(pass, target, cell, obstacle)
    }
  }
}

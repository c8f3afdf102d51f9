// Why a line can only meet two cells of each ring around its start, and what its gap says of them.
part of lines

// How many steps in one direction, and in the next one clockwise, lead from a start to a cell.
// Either may be negative.
spec data Steps { firsts: Int, seconds: Int }

spec fn steps_to(first: Direction, start: Cell, cell: Cell) -> Steps {
  opaque

  south = cell.row - start.row
  east = cell.column - start.column - (cell.row >> 1) + (start.row >> 1)
  match first {
    :east => Steps { firsts: east, seconds: south }
    :south_east => Steps { firsts: east + south, seconds: -east }
    :south_west => Steps { firsts: south, seconds: -east - south }
    :west => Steps { firsts: -east, seconds: -south }
    :north_west => Steps { firsts: -east - south, seconds: east }
    :north_east => Steps { firsts: -south, seconds: east + south }
  }
}

spec fn Steps.ring(self) -> Int { @firsts + @seconds }

spec fn Course.length(self) -> Int { @firsts + @seconds }

spec fn Course.half_width(self) -> Int { @length() + max(@firsts, @seconds) }

spec fn Course.is_of(self, line: Line) -> Bool {
  steps = steps_to(@first, line.start, line.end)
  @firsts >= 0 and @seconds >= 0 and steps.firsts == @firsts and steps.seconds == @seconds
}

// The line goes through a ring at some gap to the right of a cell's center.
spec fn Course.is_beside(self, line: Line, ring: Int, left: Cell, gap: Int) -> Bool {
  steps_to(@first, line.start, left).ring() == ring
    and line.offset(left) == -2 * gap
    and 0 <= gap < @length()
    and (left.column - line.start.column).abs() <= ring
    and (left.row - line.start.row).abs() <= ring
}

// Says whether a line gets between two cells of a ring.
spec fn Course.gets_by(self, gap: Int, is_left_open: Bool, is_right_open: Bool) -> Bool {
  (is_left_open or is_right_open)
    and (is_left_open or 3 * gap >= @half_width())
    and (is_right_open or 3 * (@length() - gap) >= @half_width())
}

spec fn Sight.is_clear_to(self, line: Line, first: Direction, ring: Int) -> Bool {
  opaque

  every cell: Cell {
    if line.is_stopped_at(@board, @units, is_raised(@board, line), cell) {
      steps_to(first, line.start, cell).ring() > ring
    }
  }
}

proof fn offset_in_steps(course: Course, line: Line, cell: Cell) {
  require course.is_of(line)

  spec steps = steps_to(course.first, line.start, cell)
  claim line.offset(cell)
      == 2 * (course.firsts * steps.seconds - course.seconds * steps.firsts) by {
    cases course.first
  }

  spec (way, part) = (steps_to(:east, line.start, line.end), steps_to(:east, line.start, cell))
  prove line.end.half_cells() - line.start.half_cells() == 2 * way.firsts + way.seconds
  prove cell.half_cells() - line.start.half_cells() == 2 * part.firsts + part.seconds
  prove line.offset(cell) == 2 * (way.firsts * part.seconds - way.seconds * part.firsts)
}

proof fn distance_in_steps(first: Direction, start: Cell, a: Cell, b: Cell) {
  spec firsts = steps_to(first, start, b).firsts - steps_to(first, start, a).firsts
  spec seconds = steps_to(first, start, b).seconds - steps_to(first, start, a).seconds
  claim steps_between(a, b) == max(max(firsts.abs(), seconds.abs()), (firsts + seconds).abs())

  claim steps_to(first, start, start) == Steps { firsts: 0, seconds: 0 }
}

proof fn steps_and_rings(first: Direction, start: Cell, cell: Cell) {
  require cell.is_finite()

  spec (ring, second) = (steps_to(first, start, cell).ring(), first.clockwise())
  claim steps_to(first, start, cell.neighbor(first)).ring() == ring + 1
    and steps_to(first, start, cell.neighbor(second)).ring() == ring + 1
    and steps_to(first, start, cell.neighbor(second.clockwise())).ring() == ring
}

// A course has its line's drifts and half width, at half their scale.
proof fn course_says(course: Course, line: Line) {
  require course.is_of(line)

  spec (first, second) = (course.first, course.first.clockwise())
  spec across = second.clockwise()
  claim line.drift(first) == -2 * course.seconds and line.drift(second) == 2 * course.firsts
  claim line.drift(across) == 2 * course.length()
    and line.drift(across.opposite()) == -2 * course.length()
  claim line.half_width() == 2 * course.half_width()
  claim every side: Direction {
    course.length() == 0
      or line.is_parallel(side)
        == (course.firsts == course.seconds and (side == across or side == across.opposite()))
  }
}

// A line crosses the cells that are less than half a width from it, and only follows an edge
// between two cells of one ring.
proof fn offset_says(course: Course, line: Line, cell: Cell) {
  require course.is_of(line), course.length() > 0, cell.is_finite()

  spec (offset, across) = (line.offset(cell), course.first.clockwise().clockwise())
  claim line.crosses(cell) == (3 * offset.abs() < 2 * course.half_width())
  claim every side: Direction {
    line.follows(cell, side)
      == (course.firsts == course.seconds
        and (side == across and offset == -course.length()
          or side == across.opposite() and offset == course.length()))
  } by {
    rules.edge_is_known(line, cell, side)
    rules.a_step_drifts(line, cell, side)
  }

  course_says(course, line)
  rules.crossing_is_known(line, cell)
}

proof fn passed_cells_are_in_rings(course: Course, line: Line, cell: Cell) {
  require course.is_of(line), line.passes(cell)
  claim 0 < steps_to(course.first, line.start, cell).ring() < course.length()
}

// A cell that's less than a step from the line takes no more steps of either sort than it does.
proof fn near_steps_are_within(way: Steps, part: Steps) {
  require way.firsts >= 0, way.seconds >= 0, 0 < part.ring() < way.ring()
  require (way.firsts * part.seconds - way.seconds * part.firsts).abs() < way.ring()
  claim 0 <= part.seconds <= way.seconds
}

proof fn near_cells_are_passed(course: Course, line: Line, cell: Cell) {
  spec part = steps_to(course.first, line.start, cell)

  require course.is_of(line), cell.is_finite()
  require 0 < part.ring() < course.length(), line.offset(cell).abs() < 2 * course.length()

  claim line.passes(cell)

  offset_in_steps(course, line, cell)
  near_steps_are_within(Steps { firsts: course.firsts, seconds: course.seconds }, part)
  near_steps_are_within(
    Steps { firsts: course.seconds, seconds: course.firsts },
    Steps { firsts: part.seconds, seconds: part.firsts },
  )
  distance_in_steps(course.first, line.start, line.start, cell)
  distance_in_steps(course.first, line.start, cell, line.end)
}

// Two cells of one ring are at least a step apart.
proof fn ring_cells_are_apart(course: Course, line: Line, a: Cell, b: Cell) {
  spec (to_a, to_b) = (steps_to(course.first, line.start, a), steps_to(course.first, line.start, b))

  require course.is_of(line), to_a.ring() == to_b.ring()

  claim a == b or (line.offset(a) - line.offset(b)).abs() >= 2 * course.length()

  // Each step along a ring changes the offset by the same amount.
  offset_in_steps(course, line, a)
  offset_in_steps(course, line, b)
  prove line.offset(a) - line.offset(b) == 2 * course.length() * (to_a.seconds - to_b.seconds)
}

proof fn ring_is_passed(sight: Sight, course: Course, line: Line, ring: Int, left: Cell, gap: Int) {
  require course.is_of(line), 0 < ring < course.length(), course.is_beside(line, ring, left, gap)
  require left.column.abs() < 1 << 58, left.row.abs() < 1 << 58

  spec (first, across) = (course.first, course.first.clockwise().clockwise())
  spec right = left.neighbor(across)
  spec (board, units, raised) = (sight.board, sight.units, is_raised(sight.board, line))
  spec gets_by = course.gets_by(gap, sight.is_open(left, raised), sight.is_open(right, raised))
  claim sight.is_clear_to(line, first, ring)
    == (sight.is_clear_to(line, first, ring - 1) and gets_by)

  prove line.offset(right) == 2 * (course.length() - gap) by {
    course_says(course, line)
    rules.a_step_drifts(line, left, across)
  }

  steps_and_rings(first, line.start, left)
  prove gets_by
      == not (line.is_stopped_at(board, units, raised, left)
        or line.is_stopped_at(board, units, raised, right)) by {
    grid.steps_lead_back(left, across)
    offset_says(course, line, left)
    offset_says(course, line, right)
    near_cells_are_passed(course, line, left)
    if gap > 0 { near_cells_are_passed(course, line, right) }
  }

  prove every cell: Cell {
    if line.is_stopped_at(board, units, raised, cell)
        and steps_to(first, line.start, cell).ring() == ring {
      cell == left or cell == right
    }
  } by {
    offset_says(course, line, cell)
    prove line.offset(cell).abs() < 2 * course.length()
    ring_cells_are_apart(course, line, cell, left)
    ring_cells_are_apart(course, line, cell, right)
  }
}

// Only the rings between its ends can stop a line.
spec fn Sight.is_decided_by_rings(self, course: Course, line: Line) -> Bool {
  @is_clear_to(line, course.first, 0) and every ring: Int {
    if rules.is_clear(@board, @units, line) {
      @is_clear_to(line, course.first, ring)
    } else if @board.has(line.start) and @board.has(line.end) and ring >= course.length() - 1 {
      not @is_clear_to(line, course.first, ring)
    }
  }
}

proof fn rings_are_all(sight: Sight, course: Course, line: Line) {
  require course.is_of(line)
  claim sight.is_decided_by_rings(course, line)

  spec (board, units, raised) = (sight.board, sight.units, is_raised(sight.board, line))
  prove every cell: Cell {
    if line.is_stopped_at(board, units, raised, cell) {
      0 < steps_to(course.first, line.start, cell).ring() < course.length()
    }
  } by {
    passed_cells_are_in_rings(course, line, cell)
  }

  rules.clear_lines_get_through(board, units, line)
}

// Each lane's line has the same shape.
proof fn lane_is_alike(first: Direction, line: Line, cell: Cell, lane: Int) {
  require line.start.is_finite(), line.end.is_finite(), cell.is_finite(), 0 <= lane < 32
  claim steps_to(first, east_of(line.start, lane), east_of(cell, lane))
    == steps_to(first, line.start, cell)
  claim in_lane(line, lane).offset(east_of(cell, lane)) == line.offset(cell)
}

proof fn lanes_pass_ring(
  sight: Sight,
  course: Course,
  line: Line,
  ring: Int,
  left: Cell,
  gap: Int,
) {
  require is_lane_start(line.start), is_lane_start(line.end), course.is_of(line)
  require 0 < ring < course.length() <= 1 << 57, course.is_beside(line, ring, left, gap)

  spec across = course.first.clockwise().clockwise()
  spec right = left.neighbor(across)
  claim every lane in 0..32 {
    sight.is_clear_to(in_lane(line, lane), course.first, ring)
      == (sight.is_clear_to(in_lane(line, lane), course.first, ring - 1)
        and course.gets_by(
          gap,
          sight.is_open(east_of(left, lane), is_raised(sight.board, in_lane(line, lane))),
          sight.is_open(east_of(right, lane), is_raised(sight.board, in_lane(line, lane))),
        ))
  } by {
    lane_is_alike(course.first, line, line.end, lane)
    lane_is_alike(course.first, line, left, lane)
    prove east_of(left, lane).neighbor(across) == east_of(right, lane)
    ring_is_passed(sight, course, in_lane(line, lane), ring, east_of(left, lane), gap)
  }
}

proof fn lanes_have_rings(sight: Sight, course: Course, line: Line) {
  require is_lane_start(line.start), is_lane_start(line.end), course.is_of(line)
  claim every lane in 0..32 { sight.is_decided_by_rings(course, in_lane(line, lane)) } by {
    rings_are_all(sight, course, in_lane(line, lane))
  }
}

proof fn walk_goes_on(course: Course, line: Line, ring: Int, left: Cell, gap: Int) {
  require course.is_of(line), left.is_finite(), course.is_beside(line, ring, left, gap)

  spec wider = gap + course.seconds
  claim if wider >= course.length() {
    course.is_beside(
      line,
      ring + 1,
      left.neighbor(course.first.clockwise()),
      wider - course.length(),
    )
  } else {
    course.is_beside(line, ring + 1, left.neighbor(course.first), wider)
  }

  steps_and_rings(course.first, line.start, left)
  course_says(course, line)
  rules.a_step_drifts(line, left, course.first)
}

pub proof fn rows_are_straight(board: Board, units: [Unit], line: Line) {
  spec (start, end) = (line.start, line.end)

  require board.has(start), board.has(end), start.row == end.row, start.column < end.column

  claim rules.is_clear(board, units, line) == every cell: Cell {
    if cell.row == start.row and start.column < cell.column < end.column {
      not rules.blocks(board, units, cell, is_raised(board, line))
    }
  }

  spec course = Course { first: :east, firsts: end.column - start.column, seconds: 0 }
  prove every cell: Cell {
    if cell.row == start.row {
      line.passes(cell) == (start.column < cell.column < end.column)
    }
  }

  prove every cell: Cell {
    if cell.is_finite() {
      line.crosses(cell) == (cell.row == start.row)
        and every side: Direction { not line.follows(cell, side) }
    }
  } by {
    prove line.offset(cell) == 2 * course.firsts * (cell.row - start.row)
    offset_says(course, line, cell)
  }
}

pub proof fn shots_need_a_way_out(sight: Sight, line: Line) {
  require rules.is_clear(sight.board, sight.units, line), steps_between(line.start, line.end) > 1
  claim any side: Direction {
    not rules.blocks(
      sight.board,
      sight.units,
      line.start.neighbor(side),
      is_raised(sight.board, line),
    )
  }

  spec course = Course(line.start, line.end)
  spec side = if course.firsts == 0 { course.first.clockwise() } else { course.first }
  spec (left, across) = (line.start.neighbor(side), course.first.clockwise().clockwise())
  distance_in_steps(course.first, line.start, line.start, line.end)
  rings_are_all(sight, course, line)
  walk_goes_on(course, line, 0, line.start, 0)
  ring_is_passed(sight, course, line, 1, left, if course.firsts == 0 { 0 } else { course.seconds })
  prove course.firsts == 0 or left.neighbor(across) == line.start.neighbor(side.clockwise())
}

// Why each search's answer is the whole answer, whenever it doesn't give up.
part of scout

// Only the scratch space of the frames and the field may differ.
spec fn Scout.is_like(self, other: Scout) -> Bool {
  identical(@board, other.board)
    and identical(@occupancy, other.occupancy)
    and identical(@sweep, other.sweep)
}

spec fn Task.is_done(self, has_answered: Bool, before: Findings, found: Findings) -> Bool {
  if has_answered { is_answered(@move, @question, before, found) } else { identical(found, before) }
}

spec fn Task.is_valid(self) -> Bool {
  identical(@move.unit, @unit)
    and @move.counts_in(@going, @waves)
    and @move.board.has(@unit.cell)
    and if @question is :stops { @ranges == ranges.in_place } else { @ranges.are_of(@unit.attacks) }
}

spec fn Task.suits(self, board: Board, occupancy: Occupancy) -> Bool {
  @is_valid() and occupancy.suits(board, @unit) and identical(@move, occupancy.move(board, @unit))
}

spec fn Task.has_room(self, layout: Layout) -> Bool {
  @waves < (frame_radius + 1 - @ranges.longest()) * @going.least_delay or layout.is_small()
}

// The window has the unit's stops, and its frame has every column that they could strike.
spec fn Task.is_framed(self, layout: Layout, frame: Frame, stops: [u32]) -> Bool {
  @is_valid()
    and layout == @move.board.layout
    and frame.layout == layout
    and frame.top + stops.size <= layout.stride
    and @move.has_columns_in(frame.region(stops.size), @ranges.longest())
    and every cell: Cell { frame.shows(stops, cell) == @move.can_stop(cell) }
}

proof fn no_ranges_strike_nothing(task: Task) {
  require task.is_valid(), task.ranges.is_empty()
  claim every cell: Cell { not answers(task.move, task.question, cell) }

  prove every attack in task.unit.attacks {
    not attack.is_ordinary() or task.ranges.holds(min(attack.min_range, ranges.far))
  }
}

proof fn columns_fit(task: Task, frame: Frame, rows: Int) {
  spec (move, layout, margin) = (task.move, task.move.board.layout, task.ranges.longest())

  require task.is_valid(), frame.is_around(layout, task.unit.cell, rows)
  require task.has_room(layout) or task.waves + margin <= frame_radius

  claim move.has_columns_in(frame.region(rows), margin)

  if layout.is_small() { return }
  prove every cell: Cell {
    if move.can_stop(cell) {
      grid.steps_between(task.unit.cell, cell) + margin <= frame_radius
    }
  } by {
    rules.stops_are_near_in_waves(move, task.going, task.waves, cell)
  }
}

// Nothing outside the region can be struck. Distances from `far` on share a bit of the ranges,
// which does no harm in a region that's as small as a frame.
proof fn hits_are_the_answer(task: Task, region: Region) {
  spec (move, margin) = (task.move, task.ranges.longest())

  require task.is_valid(),
    move.stays_in(region),
    move.has_rows_in(region, margin),
    move.has_columns_in(region, margin)
  require margin < ranges.far
    or (region.right - region.left <= 32 and region.bottom - region.top <= 32)

  claim every cell: Cell {
    if move.board.has(cell) {
      task.ranges.hit(move, region, ranges.far, cell) == answers(move, task.question, cell)
    }
  } by {
    hit_is_the_answer(task, region, cell)
  }
}

proof fn hit_is_the_answer(task: Task, region: Region, cell: Cell) {
  spec (move, margin) = (task.move, task.ranges.longest())

  require task.is_valid(),
    move.stays_in(region),
    move.has_rows_in(region, margin),
    move.has_columns_in(region, margin)
  require margin < ranges.far
      or (region.right - region.left <= 32 and region.bottom - region.top <= 32),
    move.board.has(cell)

  claim task.ranges.hit(move, region, ranges.far, cell) == answers(move, task.question, cell)

  if task.question is :stops { return }

  rules.strikes_are_rings(move, cell)
  prove every distance: Size {
    if move.has_ring(distance, cell)
        and (task.ranges.holds(distance) or rules.is_in_range(task.unit, distance)) {
      region.has(cell)
        and distance < ranges.far
        and task.ranges.holds(distance)
        and rules.is_in_range(task.unit, distance)
    }
  } by {
    prove task.ranges.holds(min(distance, ranges.far))
    ring_is_in_sight(move, region, margin, distance, cell)
  }
}

proof fn ring_is_in_sight(move: Move, region: Region, margin: Int, distance: Int, cell: Cell) {
  require move.stays_in(region),
    move.has_rows_in(region, margin),
    move.has_columns_in(region, margin)
  require move.board.has(cell), move.has_ring(distance, cell), min(distance, ranges.far) <= margin
  require margin < ranges.far
    or (region.right - region.left <= 32 and region.bottom - region.top <= 32)
  claim region.has(cell) and distance < ranges.far
}

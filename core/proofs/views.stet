// A search in a frame or a field only sees a part of the board, and counts in waves. This is a
// model of it, a cell at a time. It follows the rules as long as the unit keeps off that part's
// rim.
part of rules

import ../goings { Going, impassable, slots }
import ../planes { Layout }

pub spec data View { move: Move, going: Going, region: Region }

pub spec fn View.is_valid(self) -> Bool {
  @move.unit.gait < @move.board.goings.size
    and identical(@going, @move.board.goings[@move.unit.gait])
    and @move.board.has(@move.unit.cell)
    and @region.has(@move.unit.cell)
}

pub spec fn View.waves(self) -> Int { @move.unit.allowance / @going.scale }

// The waves that it takes to enter a cell, or 0 if that's impossible.
pub spec fn View.delay(self, cell: Cell) -> Int {
  opaque

  claim result >= 0

  @going.price(@move.board.layout, cell) / @going.scale
}

pub spec fn View.toll(self, cell: Cell, side: Direction) -> Int {
  if @move.board.river(cell, side) { @going.toll } else { 0 }
}

pub spec fn View.sees_enemy(self, cell: Cell) -> Bool {
  @region.has(cell) and is_enemy(@move.units, @move.unit.side, cell)
}

pub spec fn View.is_blocked(self, cell: Cell) -> Bool {
  opaque

  @region.has(cell)
    and (@sees_enemy(cell) or any side: Direction { @sees_enemy(cell.neighbor(side)) })
}

// The unit can get to a cell within some waves, and go on from it.
pub spec fn View.leaves(self, waves: Int, cell: Cell) -> Bool {
  opaque

  decreases max(waves + 1, 0)
  claim if result { waves >= 0 and @region.has(cell) }

  if waves < 0 or not @region.has(cell) { return false }
  if cell == @move.unit.cell { return true }
  @delay(cell) > 0 and not @is_blocked(cell) and any side: Direction {
    @leaves(waves - @delay(cell) - @toll(cell, side), cell.neighbor(side))
  }
}

// A step leads to the cell, once any river has been paid for.
pub spec fn View.borders(self, waves: Int, cell: Cell) -> Bool {
  opaque

  claim if result { waves >= 0 and @region.has(cell) }

  @region.has(cell)
    and any side: Direction { @leaves(waves - @toll(cell, side), cell.neighbor(side)) }
}

pub spec fn View.enters(self, waves: Int, cell: Cell) -> Bool {
  @delay(cell) > 0 and @borders(waves - @delay(cell), cell)
}

// A step leads to the cell, whether or not it crosses a river.
pub spec fn View.touches(self, waves: Int, cell: Cell) -> Bool {
  opaque

  claim if result { waves >= 0 and @region.has(cell) }

  @region.has(cell) and any side: Direction { @leaves(waves, cell.neighbor(side)) }
}

// A step leads to the cell, and either crosses a river or doesn't.
pub spec fn View.lands(self, waves: Int, is_wet: Bool, cell: Cell) -> Bool {
  opaque

  claim if result { waves >= 0 and @region.has(cell) }

  @region.has(cell) and any side: Direction {
    @move.board.river(cell, side) == is_wet and @leaves(waves, cell.neighbor(side))
  }
}

pub proof fn a_wave_is_entered(view: View, waves: Int) {
  require view.is_valid(), waves >= 0
  claim every cell: Cell {
    view.leaves(waves, cell)
      == (cell == view.move.unit.cell or view.enters(waves, cell) and not view.is_blocked(cell))
  }
}

pub proof fn waves_grow(view: View, waves: Int, later: Int, cell: Cell) {
  require view.leaves(waves, cell), waves <= later
  claim view.leaves(later, cell)
  decreases waves

  unfold view.leaves(later, cell)
  prove every side: Direction {
    delay = view.delay(cell) + view.toll(cell, side)
    if view.delay(cell) > 0 and view.leaves(waves - delay, cell.neighbor(side)) {
      view.leaves(later - delay, cell.neighbor(side))
    }
  } by {
    spec delay = view.delay(cell) + view.toll(cell, side)
    waves_grow(view, waves - delay, later - delay, cell.neighbor(side))
  }
}

pub proof fn borders_grow(view: View, waves: Int, later: Int) {
  require waves <= later
  claim every cell: Cell {
    if view.leaves(waves, cell) { view.leaves(later, cell) }
  } by {
    waves_grow(view, waves, later, cell)
  }

  claim every cell: Cell {
    if view.touches(waves, cell) { view.touches(later, cell) }
  }

  claim every cell: Cell {
    if view.borders(waves, cell) { view.borders(later, cell) }
  }
}

// A border is where the dry steps land, and where the wet ones did as long ago as a toll takes. It
// does no harm to take all the steps of that earlier wave.
pub proof fn borders_have_fords(view: View, waves: Int) {
  spec earlier = waves - view.going.toll
  claim every cell: Cell {
    view.borders(waves, cell) == (view.lands(waves, false, cell) or view.lands(earlier, true, cell))
  }

  claim every cell: Cell {
    if view.touches(earlier, cell) { view.borders(waves, cell) }
  } by {
    borders_grow(view, earlier, waves)
  }

  claim every cell: Cell {
    if view.lands(waves, true, cell) { view.touches(waves, cell) }
  }
}

// No cell that the unit has got to, and can go on from, is on a river's bank.
pub spec fn View.is_inland(self, waves: Int) -> Bool {
  opaque

  every cell: Cell {
    if @leaves(waves, cell) { not @move.board.layout.bit(@move.board.banks, 0, cell) }
  }
}

pub proof fn inland_steps_are_dry(view: View, waves: Int, earlier: Int) {
  require view.is_valid(), view.is_inland(waves), earlier <= waves
  claim every cell: Cell { not view.lands(earlier, true, cell) } by {
    unfold view.lands(earlier, true, cell)
  }

  borders_grow(view, earlier, waves)
  rivers_are_sound(view.move.board)
  delays_are_prices(view)
}

// Rivers make no difference until a wave gets to a bank.
pub proof fn dry_borders_touch(view: View, waves: Int) {
  require view.is_valid(), view.going.toll == 0 or view.is_inland(waves)
  claim every cell: Cell { view.borders(waves, cell) == view.touches(waves, cell) }

  borders_have_fords(view, waves)
  if view.going.toll != 0 {
    inland_steps_are_dry(view, waves, waves - view.going.toll)
    inland_steps_are_dry(view, waves, waves)
  }
}

pub proof fn delays_are_prices(view: View) {
  require view.is_valid()

  spec (going, layout) = (view.going, view.move.board.layout)
  claim every cell: Cell {
    view.delay(cell) * going.scale == going.price(layout, cell)
      and if view.delay(cell) > 0 {
        layout.has(cell) and any ground in going.grounds { ground.delay == view.delay(cell) }
      }
  }

  going_is_sound(view.move.board, view.move.unit.gait)
}

// Says whether a cell of a slot's plane has been on the border for as long as that slot takes.
pub spec fn View.enters_slot(self, waves: Int, slot: Int, cell: Cell) -> Bool {
  require 0 <= slot < slots

  @move.board.layout.bit(@going.planes, slot * @move.board.layout.size, cell)
    and @borders(waves - @going.delays[slot], cell)
}

// The same, for the grounds that have no slots, up to some index.
pub spec fn View.enters_others(self, waves: Int, end: Int, cell: Cell) -> Bool {
  opaque

  any i in @going.slotted..min(end, @going.grounds.size) {
    @move.board.layout.bit(@going.planes, @going.grounds[i].offset, cell)
      and @borders(waves - @going.grounds[i].delay, cell)
  }
}

pub proof fn grounds_make_a_wave(view: View, waves: Int) {
  require view.is_valid()

  spec (going, layout) = (view.going, view.move.board.layout)
  claim going.has_delays() and going.slotted <= going.grounds.size
  claim going.toll < going.lag or going.toll == impassable
  claim every cell: Cell {
    view.enters(waves, cell)
      == (view.enters_slot(waves, 0, cell)
        or view.enters_slot(waves, 1, cell)
        or view.enters_slot(waves, 2, cell)
        or view.enters_slot(waves, 3, cell)
        or view.enters_others(waves, going.grounds.size, cell))
  } by {
    a_cell_is_in_a_ground(view, waves, cell)
  }

  claim if going.is_simple {
    every cell: Cell { not view.enters_others(waves, going.grounds.size, cell) }
  }

  claim if going.is_even {
    every cell: Cell { view.delay(cell) == Int(layout.bit(going.planes, 0, cell)) }
  }
}

proof fn a_cell_is_in_a_ground(view: View, waves: Int, cell: Cell) {
  require view.is_valid()

  spec (going, layout) = (view.going, view.move.board.layout)
  claim view.enters(waves, cell)
    == ((any slot in 0..slots { view.enters_slot(waves, slot, cell) })
      or view.enters_others(waves, going.grounds.size, cell))

  delays_are_prices(view)
  going_is_sound(view.move.board, view.move.unit.gait)
  unfold going.fits(layout)

  prove every slot in 0..slots {
    if layout.bit(going.planes, slot * layout.size, cell) { view.delay(cell) == going.delays[slot] }
  }
}

// No wave gets more than a step further.
pub proof fn waves_are_near(view: View, waves: Int, cell: Cell) {
  require view.leaves(waves, cell)
  claim steps_between(view.move.unit.cell, cell) <= waves
  decreases waves

  unfold view.leaves(waves, cell)
  prove every side: Direction {
    if view.delay(cell) > 0
        and view.leaves(waves - view.delay(cell) - view.toll(cell, side), cell.neighbor(side)) {
      steps_between(view.move.unit.cell, cell) <= waves
    }
  } by {
    grid.a_step_is_one(view.move.unit.cell, cell, side)
    waves_are_near(view, waves - view.delay(cell) - view.toll(cell, side), cell.neighbor(side))
  }
}

// The region has every row of the board that's within a margin of a cell, or every such column.
pub spec fn Region.has_rows_near(self, layout: Layout, cell: Cell, margin: Int) -> Bool {
  (@top == 0 or cell.row - margin >= @top)
    and (@bottom >= layout.height or cell.row + margin < @bottom)
}

pub spec fn Region.has_columns_near(self, layout: Layout, cell: Cell, margin: Int) -> Bool {
  (@left == 0 or cell.column - margin >= @left)
    and (@right >= layout.width or cell.column + margin < @right)
}

// The unit never went on from a cell that has a neighbor out of sight.
pub spec fn View.keeps_off_rim(self) -> Bool {
  every cell: Cell {
    if @leaves(@waves() - 1, cell) {
      @region.has_rows_near(@move.board.layout, cell, 1)
        and @region.has_columns_near(@move.board.layout, cell, 1)
    }
  }
}

spec fn View.is_trusted(self) -> Bool {
  opaque

  @is_valid() and @keeps_off_rim() and every cell: Cell {
    if is_enemy(@move.units, @move.unit.side, cell) { @move.board.has(cell) }
  }
}

proof fn steps_in_waves(view: View, cell: Cell, side: Direction) {
  require view.is_valid(), cell.is_finite()

  spec (move, waves) = (view.move, view.delay(cell) + view.toll(cell, side))
  claim move.step_into(cell, side)
    == if view.delay(cell) > 0
        and view.toll(cell, side) != impassable
        and move.may_leave(cell.neighbor(side))
        and not is_enemy(move.units, move.unit.side, cell) {
          waves * view.going.scale
        } else {
          none
        }

  steps_in_planes(move, cell)
  delays_are_prices(view)
  going_is_sound(move.board, move.unit.gait)
}

// What the view knows of a cell that the unit goes on from is the whole truth.
proof fn sight_is_enough(view: View, waves: Int, cell: Cell) {
  require view.is_trusted(), waves < view.waves(), view.leaves(waves, cell)
  claim view.move.may_leave(cell)
  claim every side: Direction {
    if view.move.board.has(cell.neighbor(side)) { view.region.has(cell.neighbor(side)) }
  }

  claim cell == view.move.unit.cell or not is_enemy(view.move.units, view.move.unit.side, cell)

  waves_grow(view, waves, view.waves() - 1, cell)
  delays_are_prices(view)
}

proof fn entered_is_reached(view: View, waves: Int, cell: Cell) {
  spec (move, scale) = (view.move, view.going.scale)

  require view.is_trusted(), view.is_valid(), waves <= view.waves(), view.enters(waves, cell)
  require not is_enemy(move.units, move.unit.side, cell)

  claim move.reaches(cell, waves * scale)

  decreases waves

  prove every side: Direction {
    if view.leaves(waves - view.delay(cell) - view.toll(cell, side), cell.neighbor(side)) {
      move.reaches(cell, waves * scale)
    }
  } by {
    spec (start, earlier) = (cell.neighbor(side), waves - view.delay(cell) - view.toll(cell, side))
    sight_is_enough(view, earlier, start)
    a_wave_is_entered(view, earlier)
    steps_in_waves(view, cell, side)
    if start != move.unit.cell { entered_is_reached(view, earlier, start) }
    unfold move.reaches(start, earlier * scale)
    prove move.reaches(start, earlier * scale)
    prove move.step_into(cell, side) == waves * scale - earlier * scale
  }
}

proof fn reached_is_entered(view: View, waves: Int, cell: Cell, points: Int) {
  spec (move, scale) = (view.move, view.going.scale)

  require view.is_trusted(), view.is_valid(), waves <= view.waves(), points < (waves + 1) * scale
  require move.reaches(cell, points), cell != move.unit.cell

  claim view.enters(waves, cell) and not is_enemy(move.units, move.unit.side, cell)

  decreases points

  prove every side: Direction {
    if move.step_into(cell, side) is some(cost)
        and move.reaches(cell.neighbor(side), points - cost) {
      view.enters(waves, cell) and not is_enemy(move.units, move.unit.side, cell)
    }
  } by {
    spec (start, earlier) = (cell.neighbor(side), waves - view.delay(cell) - view.toll(cell, side))
    spec left = points - (view.delay(cell) + view.toll(cell, side)) * scale
    steps_in_waves(view, cell, side)
    if start != move.unit.cell { reached_is_entered(view, earlier, start, left) }
    sight_is_enough(view, earlier, start)
    grid.steps_lead_back(cell, side)
  }
}

pub proof fn the_view_is_right(view: View) {
  spec move = view.move

  require view.is_valid(), view.keeps_off_rim()
  require every unit in move.units { move.board.has(unit.cell) }

  claim every cell: Cell {
    move.can_stop(cell)
      == (cell == move.unit.cell
        or view.enters(view.waves(), cell) and not is_taken(move.units, cell))
  } by {
    if view.enters(view.waves(), cell) and not is_taken(move.units, cell) {
      entered_is_reached(view, view.waves(), cell)
      more_points_reach(move, cell, view.waves() * view.going.scale, move.unit.allowance)
    }

    if move.reaches(cell, move.unit.allowance) and cell != move.unit.cell {
      reached_is_entered(view, view.waves(), cell, move.unit.allowance)
    }
  }
}

// The unit's gait is this going, and its allowance pays for this many waves.
pub spec fn Move.counts_in(self, going: Going, waves: Int) -> Bool {
  @unit.gait < @board.goings.size
    and identical(going, @board.goings[@unit.gait])
    and waves == @unit.allowance / going.scale
}

pub proof fn the_first_wave(view: View) {
  require view.is_valid()
  claim every cell: Cell { view.leaves(0, cell) == (cell == view.move.unit.cell) }
}

pub proof fn no_waves_go_nowhere(view: View) {
  require view.is_valid(),
    view.waves() == 0,
    every unit in view.move.units { view.move.board.has(unit.cell) }
  claim every cell: Cell { view.move.can_stop(cell) == (cell == view.move.unit.cell) }

  the_view_is_right(view)
}

// If every step costs the same, each wave is the last one and its neighbors.
pub proof fn even_waves(view: View, wave: Int) {
  require view.is_valid(), view.going.is_even, wave >= 1
  claim every cell: Cell {
    view.enters(wave, cell)
      == (view.region.has(cell)
        and view.delay(cell) == 1
        and any side: Direction { view.leaves(wave - 1, cell.neighbor(side)) })
  }

  claim every cell: Cell {
    view.leaves(wave, cell)
      == (view.leaves(wave - 1, cell) or view.enters(wave, cell) and not view.is_blocked(cell))
  }

  grounds_make_a_wave(view, wave)
  dry_borders_touch(view, wave - 1)
  borders_grow(view, wave - 1, wave)
}

pub proof fn no_other_grounds(view: View, wave: Int) {
  claim every cell: Cell { not view.enters_others(wave, view.going.slotted, cell) }
}

// The grounds are in order, so if one is too dear for a wave then the rest are too.
pub proof fn one_more_ground(view: View, wave: Int, index: Int) {
  require view.going.has_delays(), view.going.slotted <= index < view.going.grounds.size

  spec (going, ground) = (view.going, view.going.grounds[index])
  claim every cell: Cell {
    view.enters_others(wave, index + 1, cell)
      == (view.enters_others(wave, index, cell)
        or view.move.board.layout.bit(going.planes, ground.offset, cell)
          and view.borders(wave - ground.delay, cell))
  }

  claim every cell: Cell {
    if ground.delay > wave {
      view.enters_others(wave, going.grounds.size, cell) == view.enters_others(wave, index, cell)
    }
  }
}

// A step in one of the first few directions leads to a cell, perhaps without crossing a river.
pub spec fn steps_land(
  view: View,
  wave: Int,
  directions: Int,
  must_be_dry: Bool,
  cell: Cell,
) -> Bool {
  opaque

  claim if result { directions > 0 }

  view.region.has(cell) and any side: Direction {
    Int(side.opposite()) < directions
      and view.leaves(wave, cell.neighbor(side))
      and not (must_be_dry and view.move.board.river(cell, side))
  }
}

pub proof fn one_more_side(view: View, wave: Int, at: Int) {
  require 0 <= at < 6

  spec side = Direction.all[at].opposite()
  claim Int(side) == (at + 3) % 6
  claim every cell: Cell {
    every must_be_dry: Bool {
      steps_land(view, wave, at + 1, must_be_dry, cell)
        == (steps_land(view, wave, at, must_be_dry, cell)
          or view.region.has(cell)
            and view.leaves(wave, cell.neighbor(side))
            and not (must_be_dry and view.move.board.river(cell, side)))
    }
  }
}

pub proof fn all_six_sides(view: View, wave: Int) {
  claim every cell: Cell {
    steps_land(view, wave, 6, false, cell) == view.touches(wave, cell)
  }

  claim every cell: Cell {
    steps_land(view, wave, 6, true, cell) == view.lands(wave, false, cell)
  }
}

pub proof fn borders_are_touched(view: View, wave: Int, later: Int, cell: Cell) {
  claim if view.borders(wave, cell) and wave <= later { view.touches(later, cell) }

  if wave > later { return }
  borders_grow(view, wave, later)
}

// The region has every row of the board that's within a margin of a stop, or every such column.
pub spec fn Move.has_rows_in(self, region: Region, margin: Int) -> Bool {
  every cell: Cell {
    if @can_stop(cell) { region.has_rows_near(@board.layout, cell, margin) }
  }
}

pub spec fn Move.has_columns_in(self, region: Region, margin: Int) -> Bool {
  every cell: Cell {
    if @can_stop(cell) { region.has_columns_near(@board.layout, cell, margin) }
  }
}

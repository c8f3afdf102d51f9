// A search in a frame or a field keeps its last few borders in one circular buffer, and its fords
// in another.
part of rules

// The place of a wave in a buffer.
pub spec fn place(wave: Int, span: Int) -> Int {
  claim if span >= 1 { 0 <= result < span }

  wave & (span - 1)
}

pub spec fn is_span(span: Int) -> Bool { 1 <= span <= 1 << 57 and span & (span - 1) == 0 }

// A buffer of this size goes as far back as any step that the unit can afford.
pub spec fn View.has_room(self, span: Int) -> Bool {
  is_span(span) and span > min(@going.lag - 1, @waves())
}

// A lag is one less than a ground's delay, unless the unit can't afford that ground at all.
pub spec fn View.is_lag(self, lag: Int, delay: Int, span: Int) -> Bool {
  0 <= lag < span and (lag == delay - 1 or min(lag, delay - 1) >= @waves())
}

proof fn two_places_differ(wave: Int, other: Int, span: Int) {
  require is_span(span), 0 <= wave <= 1 << 58, wave - span < other < wave + span, other != wave
  claim place(wave, span) != place(other, span) by bits
}

pub proof fn places_differ(wave: Int, span: Int) {
  require is_span(span), 0 <= wave <= 1 << 58
  claim every other in wave - span + 1..wave + span {
    other == wave or place(other, span) != place(wave, span)
  } by {
    two_places_differ(wave, other, span)
  }

  claim place(wave + span, span) == place(wave, span) by bits
  claim place(wave - span, span) == place(wave, span) by bits
}

// Whether a cell is in the ford for a coming wave is right: it only is if a step can lead there by
// then, and it is if a step over a river that's been taken is due then.
pub spec fn View.is_ford(self, spent: Int, wave: Int, cell: Cell, is_set: Bool) -> Bool {
  opaque

  earlier = wave - @going.toll
  if is_set {
    @touches(earlier, cell)
  } else {
    earlier >= spent or wave >= @waves() or not @lands(earlier, true, cell)
  }
}

pub proof fn no_ford_is_due(view: View, spent: Int) {
  require view.is_valid(), view.is_inland(spent - 1)
  claim every wave: Int {
    every cell: Cell { view.is_ford(spent, wave, cell, false) }
  } by {
    if wave - view.going.toll < spent {
      inland_steps_are_dry(view, spent - 1, wave - view.going.toll)
    }
  }
}

pub proof fn fords_move_on(view: View, spent: Size, span: Int) {
  spec toll = view.going.toll

  require view.is_valid(), view.has_room(span), toll != 0, spent < view.waves()

  claim toll < span or toll >= view.waves()
  claim every cell: Cell {
    view.is_ford(spent + 1, spent + toll, cell, view.touches(spent, cell))
  }

  claim every cell: Cell {
    every is_set: Bool {
      if view.is_ford(spent, spent, cell, is_set) {
        view.borders(spent, cell) == (is_set or view.lands(spent, false, cell))
          and view.is_ford(spent + 1, spent + span, cell, is_set)
      }
    }
  }

  claim every wave: Int {
    every cell: Cell {
      every is_set: Bool {
        if view.is_ford(spent, wave, cell, is_set)
            and (wave != spent + toll or wave >= view.waves()) {
          view.is_ford(spent + 1, wave, cell, is_set)
        }
      }
    }
  }

  borders_have_fords(view, spent)
  borders_grow(view, spent - toll, spent + span - toll)
}

// A cell that no step has led to has been on no border, and is due in no ford.
pub proof fn untouched_cells_are_clear(view: View, last: Int, cell: Cell) {
  require not view.touches(last, cell)
  claim every wave: Int {
    if view.borders(wave, cell) { wave > last }
  }

  claim every wave: Int { view.is_ford(last + 1, wave, cell, false) } by {
    if wave - view.going.toll <= last { borders_grow(view, wave - view.going.toll, last) }
  }
}

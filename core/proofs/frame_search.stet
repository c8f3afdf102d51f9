// Why a search in a frame keeps up with the model in views.stet.
part of frame_search

spec fn is_framed(
  view: View,
  board: Board,
  going: Going,
  waves: Int,
  frame: Frame,
  rows: Int,
) -> Bool {
  view.is_valid()
    and identical(view.move.board, board)
    and identical(view.going, going)
    and waves == view.waves()
    and waves >= 1
    and frame.layout == board.layout
    and frame.top + rows <= board.layout.stride
    and view.region == frame.region(rows)
}

spec fn is_opening(view: View, frame: Frame, start: [u32], blocked: [u32]) -> Bool {
  every cell: Cell {
    frame.shows(start, cell) == (cell == view.move.unit.cell)
      and frame.shows(blocked, cell) == view.is_blocked(cell)
  }
}

spec fn Visited.is_right(self, view: View, frame: Frame) -> Bool {
  every cell: Cell {
    frame.shows(@entered, cell) == view.enters(view.waves(), cell)
      and frame.shows(@left, cell) == view.leaves(view.waves() - 1, cell)
  }
}

spec fn is_border(view: View, frame: Frame, window: [u32], wave: Int) -> Bool {
  every cell: Cell { frame.shows(window, cell) == view.borders(wave, cell) }
}

spec fn are_blank<n>(buffer: [[u32; n]]) -> Bool {
  every window in buffer {
    every k in 0..n { window[k] == 0 }
  }
}

// The buffer has the border of each of the last few waves before some wave.
spec fn are_borders<n>(view: View, frame: Frame, buffer: [[u32; n]], end: Int) -> Bool {
  opaque

  every wave in end - buffer.size..end {
    buffer.get(place(wave, buffer.size)) is some(window) and is_border(view, frame, window, wave)
  }
}

// Each ford leads only where it may by its wave, and has all the wet steps that are due then.
spec fn are_fords<n>(view: View, frame: Frame, buffer: [[u32; n]], spent: Int) -> Bool {
  opaque

  every wave in spent..spent + buffer.size {
    buffer.get(place(wave, buffer.size)) is some(window)
      and every cell: Cell { view.is_ford(spent, wave, cell, frame.shows(window, cell)) }
  }
}

spec fn is_prepared<n>(search: Search<n>, frame: Frame, span: Int) -> Bool {
  view = search.view
  view.has_room(span)
    and is_opening(view, frame, search.start, search.blocked)
    and (every i in 0..2 { view.is_lag(search.lags[i], view.going.delays[2 + i], span) })
    and every slot in 0..slots {
      every cell: Cell {
        frame.shows(search.grounds[slot], cell)
          == (view.region.has(cell)
            and frame.layout.bit(view.going.planes, slot * frame.layout.size, cell))
      }
    }
}

spec fn is_under_way<n>(search: Search<n>, frame: Frame, borders: [[u32; n]]) -> Bool {
  opaque

  is_prepared(search, frame, borders.size)
    and search.spent < search.view.waves()
    and (every cell: Cell {
      frame.shows(search.leaving, cell) == search.view.leaves(search.spent, cell)
    })
    and is_border(search.view, frame, search.last_border, search.spent - 1)
    and are_borders(search.view, frame, borders, search.spent)
}

// A wave enters a cell from a ground that has no slot, or the second slot, or the next few.
spec fn is_slower(view: View, wave: Int, more: Int, cell: Cell) -> Bool {
  view.enters_others(wave, view.going.grounds.size, cell)
    or view.enters_slot(wave, 1, cell)
    or (more > 0 and view.enters_slot(wave, 2, cell))
    or (more > 1 and view.enters_slot(wave, 3, cell))
}

proof fn search_starts<n>(search: Search<n>, frame: Frame, borders: [[u32; n]]) {
  require search.view.is_valid(),
    search.view.waves() >= 1,
    is_prepared(search, frame, borders.size),
    are_blank(borders)
  require search.spent == 0,
    search.leaving == search.start,
    every k in 0..n { search.last_border[k] == 0 }
  claim is_under_way(search, frame, borders)
}

proof fn what_is_known<n>(search: Search<n>, frame: Frame, borders: [[u32; n]]) {
  require is_under_way(search, frame, borders)
  claim search.view.has_room(borders.size) and search.spent < search.view.waves()
  claim every cell: Cell {
    frame.shows(search.leaving, cell) == search.view.leaves(search.spent, cell)
  }
}

proof fn bank_is_not_reached<n>(
  search: Search<n>,
  frame: Frame,
  borders: [[u32; n]],
  banks: [u32; n],
) {
  spec (view, spent) = (search.view, search.spent)

  require view.is_valid(), is_under_way(search, frame, borders), view.region == frame.region(n)
  require view.going.toll == 0 or every cell: Cell {
    not (frame.shows(search.leaving, cell)
      and view.move.board.layout.bit(view.move.board.banks, 0, cell))
  }

  claim view.going.toll == 0 or view.is_inland(spent)
  claim every cell: Cell {
    view.borders(spent, cell)
      == (view.region.has(cell)
        and any side: Direction { frame.shows(search.leaving, cell.neighbor(side)) })
  }

  rules.dry_borders_touch(view, spent)
}

proof fn border_is_kept<n>(
  view: View,
  frame: Frame,
  before: [[u32; n]],
  spent: Size,
  border: [u32; n],
  buffer: [[u32; n]],
) {
  require view.has_room(before.size),
    are_borders(view, frame, before, spent),
    is_border(view, frame, border, spent)
  require buffer == before.with_item_at(place(spent, before.size), border)
  claim are_borders(view, frame, buffer, spent + 1)

  rules.places_differ(spent, buffer.size)
}

proof fn border_is_recalled<n>(
  view: View,
  frame: Frame,
  buffer: [[u32; n]],
  spent: Size,
  lag: Int,
  delay: Int,
) {
  require view.has_room(buffer.size),
    are_borders(view, frame, buffer, spent + 1),
    spent < view.waves(),
    view.is_lag(lag, delay, buffer.size)
  claim place(spent - lag, buffer.size) == (spent - lag) & (buffer.size - 1)
  claim is_border(view, frame, buffer[place(spent - lag, buffer.size)], spent + 1 - delay)
}

proof fn fords_start<n>(search: Search<n>, frame: Frame, borders: [[u32; n]], fords: [[u32; n]]) {
  require search.view.is_valid(),
    is_under_way(search, frame, borders),
    search.view.is_inland(search.spent - 1)
  require fords.size == borders.size, are_blank(fords)
  claim are_fords(search.view, frame, fords, search.spent)

  rules.no_ford_is_due(search.view, search.spent)
}

proof fn ford_is_kept<n>(
  view: View,
  frame: Frame,
  before: [[u32; n]],
  spent: Size,
  ford: [u32; n],
  border: [u32; n],
  buffer: [[u32; n]],
) {
  spec (toll, span) = (view.going.toll, before.size)

  require view.is_valid(),
    view.has_room(span),
    toll != 0,
    spent < view.waves(),
    are_fords(view, frame, before, spent)
  require every cell: Cell { frame.shows(ford, cell) == view.touches(spent, cell) }
  require every cell: Cell {
    frame.shows(border, cell)
      == (frame.shows(before[place(spent, span)], cell) or view.lands(spent, false, cell))
  }

  require buffer
    == if spent + toll < view.waves() {
      before.with_item_at(place(spent + toll, span), ford)
    } else {
      before
    }

  claim is_border(view, frame, border, spent) and are_fords(view, frame, buffer, spent + 1)

  unfold are_fords(view, frame, before, spent)
  rules.fords_move_on(view, spent, span)
  rules.places_differ(spent, span)
  if spent + toll < view.waves() { rules.places_differ(spent + toll, span) }
  prove every wave in spent + 1..spent + 1 + span {
    every cell: Cell {
      view.is_ford(spent + 1, wave, cell, frame.shows(buffer[place(wave, span)], cell))
    }
  } by {
    cases wave == spent + span, wave == spent + toll
    prove view.is_ford(
      spent,
      if wave == spent + span { spent } else { wave },
      cell,
      frame.shows(before[place(wave, span)], cell),
    )
  }

  prove is_border(view, frame, border, spent)
  unfold are_fords(view, frame, buffer, spent + 1)
}

// These tell the proof of `Ranges.strikes` which cells a window stands for.
data Framing<n> { frame: Frame }

Framing<n> is ranges.Place {
  Bitboard = [u32; n]

  spec fn region(self) -> rules.Region { @frame.region(n) }

  spec fn shows(self, window: [u32; n], cell: Cell) -> Bool { @frame.shows(window, cell) }
}

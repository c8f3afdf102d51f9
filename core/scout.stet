// Tries the fastest search that a unit's reach is likely to fit, and then the larger ones. It keeps
// their scratch space from one unit to the next.
import ./area { Piece }
import ./numbers { Numbers }
import ./planes { Layout }
import ./board { Board }
import ./goings { Going }
import ./fields { Notes }
import ./tiles { Field }
import ./frames { Block, Frame, frame_radius, short_rows, tall_rows }
import ./ranges { Ranges }
import ./units { Occupancy, Unit }
import ./waves { Sweep }
import ./windows

// A window has to take every wave, even an empty one, so past this the sparse search is better.
const max_waves = 500

// A unit that gets this many steps on its usual ground is likely to fit in a short frame.
const short_radius = 6

pub type Question = stops | strikes

// Each search's scratch space is made when a unit first needs it.
pub type Scout {
  board: read Board,
  occupancy: read Occupancy,
  short_history: List<[u32; short_rows]> = [],
  tall_history: List<[u32; tall_rows]> = [],
  notes: Notes = Notes(),
  sweep: Sweep? = none,
}

pub fn Scout.new(board: Board, occupancy: Occupancy) -> Scout { Scout { board, occupancy } }

// What a search in a window is asked.
data Task { unit: read Unit, going: read Going, waves: Size, ranges: Ranges }

// Finds the cells that answer a question about a unit, and hands each of them over just once. If a
// window has them, they go to `put_block`, which may get some that are off the board too.
pub inline fn Scout.search(
  edit self,
  unit: Unit,
  question: Question,
  put_block: fn(Int, Int, Block),
) -> List<Piece> {
  going = @board.goings[unit.gait]
  task = Task {
    unit,
    going,
    waves: going.waves(unit.allowance),
    ranges: if question is :stops { ranges.in_place } else { Ranges.of(unit.attacks) },
  }

  if task.ranges.is_empty() { return [] }
  if task.waves <= max_waves and @search_windows(task, put_block) { return [] }
  @search_sparse(unit, question)
}

// Returns false, and hands nothing over, if the unit gets too far.
inline fn Scout.search_windows(edit self, task: Task, put_block: fn(Int, Int, Block)) -> Bool {
  // How far a unit gets on its usual ground is only a guess, but a wrong one just wastes a search.
  usual = task.going.usual_delay
  is_near = task.waves <= short_radius * usual
  if is_near and @search_short(task, put_block) { return true }

  margin = task.ranges.longest()
  if (task.waves + margin <= frame_radius or @board.layout.is_small())
      and @search_tall(task, put_block) {
    return true
  }

  margin < ranges.far and @search_field(task, put_block)
}

inline fn Scout.search_short(edit self, task: Task, put_block: fn(Int, Int, Block)) -> Bool {
  (layout, margin) = (@board.layout, task.ranges.longest())
  frame = Frame.around<short_rows>(layout, task.unit.cell)
  stops = windows.stops(
    @board,
    @occupancy,
    task.unit,
    task.going,
    task.waves,
    frame,
    edit @short_history,
  ) else return false
  if task.waves + margin > frame_radius and not frame.has_columns_near(layout, stops, margin) {
    return false
  }

  if frame.has_rows_near(layout, stops, margin) {
    frame.split(windows.strikes(task.ranges, stops), put_block)
    return true
  }

  tall = Frame.around<tall_rows>(layout, task.unit.cell)
  strike_tall(layout, tall, tall.heighten(frame, stops), task.ranges, put_block)
}

simd fn Scout.search_tall(edit self, task: Task, put_block: fn(Int, Int, Block)) -> Bool {
  layout = @board.layout
  frame = Frame.around<tall_rows>(layout, task.unit.cell)
  stops = windows.stops(
    @board,
    @occupancy,
    task.unit,
    task.going,
    task.waves,
    frame,
    edit @tall_history,
  ) else return false
  frame.has_columns_near(layout, stops, task.ranges.longest())
    and strike_tall(layout, frame, stops, task.ranges, put_block)
}

simd fn strike_tall(
  layout: Layout,
  frame: Frame,
  stops: [u32; tall_rows],
  ranges: Ranges,
  put_block: fn(Int, Int, Block),
) -> Bool {
  if not frame.has_rows_near(layout, stops, ranges.longest()) { return false }
  frame.split(windows.strikes(ranges, stops), put_block)
  true
}

simd fn Scout.search_field(edit self, task: Task, put_block: fn(Int, Int, Block)) -> Bool {
  field = Field.around(@board.layout, task.unit.cell)
  stops = fields.stops(
    @board,
    @occupancy,
    task.unit,
    task.going,
    task.waves,
    field,
    task.ranges.longest(),
    edit @notes,
  ) else return false
  field.split(fields.strikes(task.ranges, stops), put_block)
  true
}

fn Scout.search_sparse(edit self, unit: Unit, question: Question) -> List<Piece> {
  if @sweep is none { @sweep = Sweep(@board.layout) }
  edit sweep = @sweep else panic("it was just made")
  match question {
    :stops => sweep.stops(@board, @occupancy, unit)
    :strikes => sweep.strikes(@board, @occupancy, unit)
  }
}

pub simd fn Scout.find(edit self, unit: Unit, question: Question) -> List<Piece> {
  layout = @board.layout
  var pieces = List<Piece>()
  sparse = @search(
    unit,
    question,
    (strip, top, block) => add_pieces(layout, strip, top, block, edit pieces),
  )
  if sparse.is_empty() { pieces } else { sparse }
}

fn add_pieces(layout: Layout, strip: Int, top: Int, block: Block, edit pieces: List<Piece>) {
  for lane, row_bits in block {
    bits = row_bits & layout.bits_on_board(strip, top + lane)
    if bits != 0 { pieces.push(Piece { row: top + lane, strip, bits }) }
  }
}

// Adds 1 to the count of each cell that a unit can strike.
pub inline fn Scout.count_strikes(edit self, unit: Unit, edit counts: Numbers) {
  layout = @board.layout
  sparse = @search(
    unit,
    :strikes,
    (strip, top, block) => counts.increment_block(layout.index(strip, top), block),
  )
  for piece in sparse {
    counts.increment(layout.index(piece.strip, piece.row), piece.bits)
  }
}

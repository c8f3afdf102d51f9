// Tries the fastest search that a unit's reach is likely to fit, and then the larger ones. It keeps
// their scratch space from one unit to the next.
import ./area { Area, Piece }
import ./board { Board }
import ./fields { Notes }
import ./frames { Block, Frame, frame_radius, short_rows, tall_rows }
import ./goings { Going }
import ./grid { Cell }
import ./numbers { Numbers }
import ./planes { Layout }
import ./ranges { Ranges }
import ./rules { Move }
import ./tiles { Field }
import ./units { Occupancy, Unit }
import ./waves { Sweep }
import ./windows

// A window has to take every wave, even an empty one, so past this the sparse search is better.
const max_waves = 500

// A unit that gets this many steps on its usual ground is likely to fit in a short frame.
const short_radius = 6

pub type Question = stops | strikes

// The search that answered a question. A unit with no attacks needs none to say what it strikes.
pub type Method = needless | short_frame | tall_frame | field | sparse

// Where a scout puts the cells that it finds for a unit. Each of them is put there just once.
type Findings = counts(Numbers) | pieces(List<Piece>)

// Each search's scratch space is made when a unit first needs it.
type Scout {
  board: read Board,
  occupancy: read Occupancy,
  short_history: List<[u32; short_rows]> = [],
  tall_history: List<[u32; tall_rows]> = [],
  notes: Notes = Notes(),
  sweep: Sweep? = none,
}

spec fn Scout.is_ready(self) -> Bool {
  if @sweep is some(sweep) { sweep.is_clear(@board.layout) }
}

fn Scout.new(board: Board, occupancy: Occupancy) -> Scout { Scout { board, occupancy } }

// What a search in a window is asked.
data Task { unit: read Unit, going: read Going, waves: Size, ranges: Ranges, move: ProofOnly<Move> }

spec fn Task.suits(self, board: Board, occupancy: Occupancy) -> Bool {
  occupancy.suits(board, @unit)
    and identical(@move, occupancy.move(board, @unit))
    and @move.counts_in(@going, @waves)
}

inline fn Task.new(board: Board, occupancy: Occupancy, unit: Unit, question: Question) -> Task {
  going = board.goings[unit.gait]
  Task {
    unit,
    going,
    waves: going.waves(unit.allowance),
    ranges: if question is :stops { ranges.in_place } else { Ranges.of(unit.attacks) },
    move: proof_only(occupancy.move(board, unit)),
  }
}

// Finds the cells that answer a question about a unit.
simd fn Scout.search(
  edit self,
  unit: Unit,
  question: Question,
  edit found: Findings,
) -> ignorable Method {
  proved require @occupancy.suits(@board, unit) and @is_ready()
  claim @is_ready() and identical(@board, old @board) and identical(@occupancy, old @occupancy)

  task = Task(@board, @occupancy, unit, question)
  if task.ranges.is_empty() { return :needless }
  if task.waves <= max_waves and @search_windows(task, edit found) is some(method) { return method }
  @search_sparse(unit, question, edit found)
  :sparse
}

// Each of these searches returns false, and adds nothing, if the unit gets too far for it.
inline fn Scout.search_windows(edit self, task: Task, edit found: Findings) -> Method? {
  // How far a unit gets on its usual ground is only a guess, but a wrong one just wastes a search.
  is_near = task.waves <= short_radius * task.going.usual_delay
  if is_near and @search_short(task, edit found) { return :short_frame }
  if task.fits_columns(@board.layout) and @search_tall(task, edit found) { return :tall_frame }
  if task.ranges.longest() < ranges.far and @search_field(task, edit found) { return :field }
  none
}

// Says whether a frame is sure to have every column that the unit could strike.
inline fn Task.fits_columns(self, layout: Layout) -> Bool {
  @waves < (frame_radius + 1 - @ranges.longest()) * @going.least_delay or layout.is_small()
}

inline fn Scout.search_short(edit self, task: Task, edit found: Findings) -> Bool {
  proved require task.suits(@board, @occupancy)

  (layout, margin) = (@board.layout, task.ranges.longest())
  frame = Frame.around<short_rows>(layout, task.unit.cell)
  stops = stops_in(@board, @occupancy, task, frame, edit @short_history) else return false
  if task.waves + margin > frame_radius and not frame.has_columns_near(layout, stops, margin) {
    return false
  }

  if frame.has_rows_near(layout, stops, margin) {
    frame.split(
      windows.strikes(task.ranges, stops, task.move, frame),
      (strip, top, block) => found.add_block(layout, strip, top, block),
    )
    return true
  }

  tall = Frame.around<tall_rows>(layout, task.unit.cell)
  strike_tall(layout, tall, tall.heighten(frame, stops), task.ranges, task.move, edit found)
}

// The frame must have every column that the unit could strike.
simd fn Scout.search_tall(edit self, task: Task, edit found: Findings) -> Bool {
  proved require task.suits(@board, @occupancy)

  layout = @board.layout
  frame = Frame.around<tall_rows>(layout, task.unit.cell)
  stops = stops_in(@board, @occupancy, task, frame, edit @tall_history) else return false
  strike_tall(layout, frame, stops, task.ranges, task.move, edit found)
}

inline fn stops_in<n>(
  board: Board,
  occupancy: Occupancy,
  task: Task,
  frame: Frame,
  edit history: List<[u32; n]>,
) -> [u32; n]? {
  windows.stops<n>(board, occupancy, task.unit, task.going, task.waves, frame, edit history)
}

simd fn strike_tall(
  layout: Layout,
  frame: Frame,
  stops: [u32; tall_rows],
  ranges: Ranges,
  move: ProofOnly<Move>,
  edit found: Findings,
) -> Bool {
  proved require every cell: Cell { frame.shows(stops, cell) == move.can_stop(cell) }

  if not frame.has_rows_near(layout, stops, ranges.longest()) { return false }
  frame.split(
    windows.strikes(ranges, stops, move, frame),
    (strip, top, block) => found.add_block(layout, strip, top, block),
  )
  true
}

simd fn Scout.search_field(edit self, task: Task, edit found: Findings) -> Bool {
  proved require task.suits(@board, @occupancy)

  layout = @board.layout
  field = Field.around(layout, task.unit.cell)
  stops = fields.stops(
    @board,
    @occupancy,
    task.unit,
    task.going,
    task.waves,
    field,
    task.ranges.longest(),
    edit @notes,
  ) else return false
  field.split(
    fields.strikes(task.ranges, stops, task.move, field),
    (strip, top, block) => found.add_block(layout, strip, top, block),
  )
  true
}

fn Scout.search_sparse(edit self, unit: Unit, question: Question, edit found: Findings) {
  proved require @occupancy.suits(@board, unit) and @is_ready()
  claim @is_ready()

  if @sweep is none { @sweep = Sweep(@board.layout) }
  edit sweep = @sweep else panic("it was just made")
  pieces = match question {
    :stops => sweep.stops(@board, @occupancy, unit)
    :strikes => sweep.strikes(@board, @occupancy, unit)
  }

  match edit found {
    :counts(counts) => for piece in pieces {
      counts.increment(@board.layout.index(piece.strip, piece.row), piece.bits)
    }
    :pieces(all) => all.append(pieces)
  }
}

// Some of a block's cells may be off the board. They're counted, since no one can ask about them.
inline fn Findings.add_block(edit self, layout: Layout, strip: Int, top: Int, block: Block) {
  match edit self {
    :counts(counts) => counts.increment_block(layout.index(strip, top), block)
    :pieces(pieces) => add_pieces(layout, strip, top, block, edit pieces)
  }
}

simd fn add_pieces(layout: Layout, strip: Int, top: Int, block: Block, edit pieces: List<Piece>) {
  var lanes = frames.used_rows(block)
  pieces.reserve(short_rows)
  while lanes != 0 {
    lane = lanes.trailing_zeros()
    lanes &= lanes - 1
    bits = block[lane] & layout.bits_on_board(strip, top + lane)
    if bits != 0 { pieces.push(Piece { row: top + lane, strip, bits }) }
  }
}

// Returns the cells that answer a question about one unit.
pub fn area(board: Board, occupancy: Occupancy, unit: Unit, question: Question) -> Area {
  proved require occupancy.suits(board, unit)

  var scout = Scout(board, occupancy), found = Findings.pieces([])
  scout.search(unit, question, edit found)
  :pieces(pieces) = take found else panic("a scout keeps the kind of findings that it's given")
  Area.of(pieces)
}

// Returns the search that `area` would use, so that a test can be sure of what it compares.
pub fn method(board: Board, occupancy: Occupancy, unit: Unit, question: Question) -> Method {
  proved require occupancy.suits(board, unit)

  var scout = Scout(board, occupancy), found = Findings.pieces([])
  scout.search(unit, question, edit found)
}

// Returns how many of the units that pass a test can strike each cell.
pub fn counts(
  board: Board,
  occupancy: Occupancy,
  units: [Unit],
  is_counted: fn(Unit) -> Bool,
) -> Numbers {
  proved require every unit in units { occupancy.suits(board, unit) or not is_counted(unit) }

  var scout = Scout(board, occupancy)
  var found = Findings.counts(Numbers.for_counting(board.layout, units.size))
  for unit in units {
    invariant scout.is_ready()
      and identical(scout.board, board)
      and identical(scout.occupancy, occupancy)

    if is_counted(unit) { scout.search(unit, :strikes, edit found) }
  }

  :counts(totals) = take found else panic("a scout keeps the kind of findings that it's given")
  totals
}

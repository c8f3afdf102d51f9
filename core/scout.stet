// Tries the fastest search that a unit's move is likely to fit, and then the larger ones. It keeps
// their scratch space from one unit to the next.
part proofs/scout

import ./area { Area, Piece, any_holds, are_on }
import ./board { Board }
import ./field_search { Notes }
import ./fields { Field }
import ./findings { Findings }
import ./frame_search
import ./frames { Frame, frame_radius, short_rows, tall_rows }
import ./goings { Going }
import ./grid { Cell }
import ./planes { Layout }
import ./ranges { Ranges }
import ./rules { Move, Region }
import ./sparse_search { Sweep }
import ./units { Occupancy, Unit }

// A search in a frame or a field has to take every wave, even an empty one, so past this the sparse
// search is better.
const max_waves = 500

// A unit that gets this many steps on its usual ground is likely to fit in a short frame.
const short_radius = 6

// A search says where a unit can stop, or what its ordinary attacks strike from there.
pub type Question = stops | strikes

// The search that answered a question. A unit with no ordinary attacks needs none for those.
pub type Method = needless | short_frame | tall_frame | field | sparse

// Each search's scratch space is made when a unit first needs it.
pub type Scout {
  pub readonly board: read Board,
  pub readonly occupancy: read Occupancy,
  short_history: List<[u32; short_rows]> = [],
  tall_history: List<[u32; tall_rows]> = [],
  notes: Notes = Notes(),
  sweep: Sweep? = none,
}

pub fn Scout.new(board: Board, occupancy: Occupancy) -> Scout { Scout { board, occupancy } }

// What a search in a frame or a field is asked.
data Task {
  unit: read Unit,
  going: read Going,
  waves: Size,
  ranges: Ranges,
  move: ProofOnly<Move>,
  question: ProofOnly<Question>,
}

inline fn Task.new(board: Board, occupancy: Occupancy, unit: Unit, question: Question) -> Task {
  proved require occupancy.suits(board, unit)
  claim result.suits(board, occupancy)
    and result.question == question
    and identical(result.unit, unit)

  going = board.goings[unit.gait]
  Task {
    unit,
    going,
    waves: going.waves(unit.allowance),
    ranges: if question is :stops { ranges.in_place } else { Ranges.of(unit.attacks) },
    move: proof_only(occupancy.move(board, unit)),
    question: proof_only(question),
  }
}

// Finds the cells that answer a question about a unit.
pub simd fn Scout.search(
  edit self,
  unit: Unit,
  question: Question,
  edit found: Findings,
) -> ignorable Method {
  proved require @occupancy.suits(@board, unit) and @is_ready() and found.is_ready(@board.layout)
  claim @is_ready() and identical(@board, old @board) and identical(@occupancy, old @occupancy)
  claim is_answered(@occupancy.move(@board, unit), question, old found, found)

  task = Task(@board, @occupancy, unit, question)
  proof if task.ranges.is_empty() { no_ranges_strike_nothing(task) }
  if task.ranges.is_empty() { return :needless }
  if task.waves <= max_waves and @search_frames_or_field(task, edit found) is some(method) {
    return method
  }

  @search_sparse(unit, question, edit found)
  :sparse
}

// Tries a short frame, a tall one and then a field, and returns the one that answered. It adds
// nothing, and returns none, if the unit gets too far for them all.
inline fn Scout.search_frames_or_field(edit self, task: Task, edit found: Findings) -> Method? {
  proved require task.suits(@board, @occupancy) and found.is_ready(@board.layout)
  claim @is_like(old self) and task.is_done(result is not none, old found, found)

  // How far a unit gets on its usual ground is only a guess, but a wrong one just wastes a search.
  is_near = task.waves <= short_radius * task.going.usual_delay
  if is_near and @search_short(task, edit found) { return :short_frame }
  if task.fits_columns(@board.layout) and @search_tall(task, edit found) { return :tall_frame }
  if task.ranges.longest() < ranges.far and @search_field(task, edit found) { return :field }
  none
}

// Says whether a frame is sure to have every column that the unit could strike.
inline fn Task.fits_columns(self, layout: Layout) -> Bool {
  claim if result { @has_room(layout) }

  @waves < (frame_radius + 1 - @ranges.longest()) * @going.least_delay or layout.is_small()
}

// This search and the next two return false, and add nothing, if the unit gets too far for them.
inline fn Scout.search_short(edit self, task: Task, edit found: Findings) -> Bool {
  proved require task.suits(@board, @occupancy) and found.is_ready(@board.layout)
  claim @is_like(old self) and task.is_done(result, old found, found)

  (layout, margin) = (@board.layout, task.ranges.longest())
  frame = Frame.around<short_rows>(layout, task.unit.cell)
  stops = stops_in(@board, @occupancy, task, frame, edit @short_history) else return false
  if task.waves + margin > frame_radius and not frame.has_columns_near(layout, stops, margin) {
    return false
  }

  proof if task.waves + margin <= frame_radius { columns_fit(task, frame, short_rows) }
  if strike(layout, task, frame, stops, edit found) { return true }

  tall = Frame.around<tall_rows>(layout, task.unit.cell)
  strike_tall(layout, task, tall, tall.heighten(frame, stops), edit found)
}

simd fn Scout.search_tall(edit self, task: Task, edit found: Findings) -> Bool {
  proved require task.suits(@board, @occupancy)
    and found.is_ready(@board.layout)
    and task.has_room(@board.layout)
  claim @is_like(old self) and task.is_done(result, old found, found)

  layout = @board.layout
  frame = Frame.around<tall_rows>(layout, task.unit.cell)
  stops = stops_in(@board, @occupancy, task, frame, edit @tall_history) else return false
  proof columns_fit(task, frame, tall_rows)
  strike_tall(layout, task, frame, stops, edit found)
}

inline fn stops_in<n>(
  board: Board,
  occupancy: Occupancy,
  task: Task,
  frame: Frame,
  edit history: List<[u32; n]>,
) -> [u32; n]? {
  frame_search.stops<n>(board, occupancy, task.unit, task.going, task.waves, frame, edit history)
}

// Adds the cells that are in range of some stops, unless those are too near the frame's top or
// bottom.
inline fn strike<n>(
  layout: Layout,
  task: Task,
  frame: Frame,
  stops: [u32; n],
  edit found: Findings,
) -> Bool {
  proved require task.is_framed(layout, frame, stops) and found.is_ready(layout)
  claim task.is_done(result, old found, found)

  if not frame.has_rows_near(layout, stops, task.ranges.longest()) { return false }
  proof hits_are_the_answer(task, frame.region(n))
  found.add_window(layout, frame, frame_search.strikes(task.ranges, stops, task.move, frame))
  true
}

simd fn strike_tall(
  layout: Layout,
  task: Task,
  frame: Frame,
  stops: [u32; tall_rows],
  edit found: Findings,
) -> Bool {
  proved require task.is_framed(layout, frame, stops) and found.is_ready(layout)
  claim task.is_done(result, old found, found)

  strike(layout, task, frame, stops, edit found)
}

simd fn Scout.search_field(edit self, task: Task, edit found: Findings) -> Bool {
  proved require task.suits(@board, @occupancy)
    and found.is_ready(@board.layout)
    and task.ranges.longest() < ranges.far
  claim @is_like(old self) and task.is_done(result, old found, found)

  layout = @board.layout
  field = Field.around(layout, task.unit.cell)
  stops = field_search.stops(
    @board,
    @occupancy,
    task.unit,
    task.going,
    task.waves,
    field,
    task.ranges.longest(),
    edit @notes,
  ) else return false
  proof hits_are_the_answer(task, field.region())
  found.add_tiles(layout, field, field_search.strikes(task.ranges, stops, task.move, field))
  true
}

fn Scout.search_sparse(edit self, unit: Unit, question: Question, edit found: Findings) {
  proved require @occupancy.suits(@board, unit) and @is_ready() and found.is_ready(@board.layout)
  claim @is_ready() and identical(@board, old @board) and identical(@occupancy, old @occupancy)
  claim is_answered(@occupancy.move(@board, unit), question, old found, found)

  if @sweep is none { @sweep = Sweep(@board.layout) }
  edit sweep = @sweep else panic("it was just made")
  pieces = match question {
    :stops => sweep.stops(@board, @occupancy, unit)
    :strikes => sweep.strikes(@board, @occupancy, unit)
  }

  found.add_pieces(@board.layout, pieces)
}

// Returns the cells that answer a question about a unit.
pub inline fn Scout.list(edit self, unit: Unit, question: Question) -> List<Piece> {
  proved require @occupancy.suits(@board, unit) and @is_ready()
  claim @is_ready() and identical(@board, old @board) and identical(@occupancy, old @occupancy)
  claim are_on(@board.layout, result)
  claim every cell: Cell {
    if @board.has(cell) {
      any_holds(result, cell) == answers(@occupancy.move(@board, unit), question, cell)
    }
  }

  var found = Findings.pieces([])
  @search(unit, question, edit found)
  found.into_pieces()
}

pub fn movement_area(board: Board, occupancy: Occupancy, unit: Unit) -> Area {
  proved require occupancy.suits(board, unit)
  claim every cell: Cell {
    result.holds(cell) == occupancy.move(board, unit).can_stop(cell)
  }

  var scout = Scout(board, occupancy)
  Area.of(scout.list(unit, :stops))
}

// Returns the search that answers a question, so that a test can be sure of what it compares.
pub fn method(board: Board, occupancy: Occupancy, unit: Unit, question: Question) -> Method {
  proved require occupancy.suits(board, unit)

  var scout = Scout(board, occupancy), found = Findings.pieces([])
  scout.search(unit, question, edit found)
}

// The claims above are written in terms of these definitions, which are never compiled.

pub spec fn Scout.is_ready(self) -> Bool {
  if @sweep is some(sweep) { sweep.is_clear(@board.layout) }
}

pub spec fn answers(move: Move, question: Question, cell: Cell) -> Bool {
  if question is :stops { move.can_stop(cell) } else { move.has_in_range(cell) }
}

// Each cell of the answer has been found once more, and no other cell of the board has.
pub spec fn is_answered(move: Move, question: Question, before: Findings, found: Findings) -> Bool {
  found.follows(before, move.board.layout) and every cell: Cell {
    if move.board.has(cell) {
      found.tally(cell) == before.tally(cell) + Int(answers(move, question, cell))
    }
  }
}

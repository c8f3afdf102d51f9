// Chooses the fastest search that a unit's reach allows, and keeps scratch space between units.
import ./area { Piece }
import ./board { Board }
import ./frames { short_rows, tall_rows }
import ./numbers { Numbers }
import ./units { Occupancy, Unit }
import ./waves { Sweep }
import ./windows { Plan, Question }

// The sweep is as large as the board, so it isn't made until a unit needs it.
pub type Scout { board: read Board, occupancy: read Occupancy, history: List<u32>, sweep: Sweep? }

pub fn Scout.new(board: Board, occupancy: Occupancy) -> Scout {
  Scout { board, occupancy, history: [], sweep: none }
}

pub fn Scout.find(edit self, unit: Unit, question: Question) -> List<Piece> {
  if windows.plan_for(@board, unit, question) is some(plan) {
    if plan.frame.rows == short_rows {
      if @find_near<short_rows>(unit, plan, question) is some(window) {
        return plan.frame.pieces(window)
      }
    } else if @find_near<tall_rows>(unit, plan, question) is some(window) {
      return plan.frame.pieces(window)
    }
  }

  @find_far(unit, question)
}

// Adds 1 to the count of each cell that a unit can strike.
pub fn Scout.count_strikes(edit self, unit: Unit, edit counts: Numbers) {
  is_counted = match windows.plan_for(@board, unit, :strikes) {
    some(plan) if plan.frame.rows == short_rows => @count_near<short_rows>(unit, plan, edit counts)
    some(plan) => @count_near<tall_rows>(unit, plan, edit counts)
    none => false
  }

  if is_counted { return }
  for piece in @find_far(unit, :strikes) {
    counts.increment(@board.layout.index(piece.strip, piece.row), piece.bits)
  }
}

inline fn Scout.count_near<n>(edit self, unit: Unit, plan: Plan, edit counts: Numbers) -> Bool {
  window = @find_near<n>(unit, plan, :strikes) else return false
  counts.increment_window(plan.frame, window)
  true
}

inline fn Scout.find_near<n>(edit self, unit: Unit, plan: Plan, question: Question) -> [u32; n]? {
  windows.search<n>(@board, @occupancy, unit, plan, question, edit @history)
}

fn Scout.find_far(edit self, unit: Unit, question: Question) -> List<Piece> {
  if @sweep is none { @sweep = Sweep(@board.layout) }
  edit sweep = @sweep else panic("it was just made")
  match question {
    :stops => sweep.stops(@board, @occupancy, unit)
    :strikes => sweep.strikes(@board, @occupancy, unit)
  }
}

// Chooses the fastest search that a unit's reach allows, and keeps scratch space between units.
import ./area { Piece }
import ./board { Board }
import ./frames { Frame, short_rows, tall_rows }
import ./numbers { Numbers }
import ./units { Occupancy, Unit }
import ./waves { Sweep }
import ./windows { Question }

// The sweep is as large as the board, so it isn't made until a unit needs it.
pub type Scout { board: read Board, occupancy: read Occupancy, history: List<u32>, sweep: Sweep? }

pub fn Scout.new(board: Board, occupancy: Occupancy) -> Scout {
  Scout { board, occupancy, history: [], sweep: none }
}

pub fn Scout.find(edit self, unit: Unit, question: Question) -> List<Piece> {
  frame = windows.frame_for(@board, unit, question) else return @find_far(unit, question)
  if frame.rows == short_rows {
    frame.pieces(@find_near<short_rows>(unit, frame, question))
  } else {
    frame.pieces(@find_near<tall_rows>(unit, frame, question))
  }
}

// Adds 1 to the count of each cell that a unit can strike.
pub fn Scout.count_strikes(edit self, unit: Unit, edit counts: Numbers) {
  match windows.frame_for(@board, unit, :strikes) {
    some(frame) if frame.rows == short_rows =>
      counts.increment_window(frame, @find_near<short_rows>(unit, frame, :strikes))
    some(frame) => counts.increment_window(frame, @find_near<tall_rows>(unit, frame, :strikes))
    none => for piece in @find_far(unit, :strikes) {
      counts.increment(@board.layout.index(piece.strip, piece.row), piece.bits)
    }
  }
}

inline fn Scout.find_near<n>(edit self, unit: Unit, frame: Frame, question: Question) -> [u32; n] {
  windows.search<n>(@board, @occupancy, unit, frame, question, edit @history)
}

fn Scout.find_far(edit self, unit: Unit, question: Question) -> List<Piece> {
  if @sweep is none { @sweep = Sweep(@board.layout) }
  edit sweep = @sweep else panic("it was just made")
  match question {
    :stops => sweep.stops(@board, @occupancy, unit)
    :strikes => sweep.strikes(@board, @occupancy, unit)
  }
}

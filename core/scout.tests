import /tests/fixtures { friend, ordinary }
import /tests/plain { Rules }
import /tests/scenes { Scene, campaign, generated, open_board }

// Runs one search, whichever the thresholds would have picked. It returns false if that search
// isn't meant for the task, or gives up.
fn Scout.force(
  edit self,
  method: Method,
  unit: Unit,
  question: Question,
  edit found: Findings,
) -> Bool {
  task = Task(@board, @occupancy, unit, question)
  if task.ranges.is_empty() and method is not :sparse { return method is :needless }
  match method {
    :needless => false
    :short_frame => @search_short(task, edit found)
    :tall_frame => task.fits_columns(@board.layout) and @search_tall(task, edit found)
    :field => {
      not @board.layout.is_small()
        and task.ranges.longest() < ranges.far
        and @search_field(task, edit found)
    }
    :sparse => {
      @search_sparse(unit, question, edit found)
      true
    }
  }
}

// Puts every question to every search, and returns the search that gave each answer. One scout does
// it all, so a search also meets what the others have left in their scratch space.
fn expect_plain_answers(scene: Scene) -> List<Method> {
  (board, rules) = (scene.board(), Rules(scene))
  occupancy = Occupancy(board, scene.units)
  var scout = Scout(board, occupancy), answered = List<Method>()
  for unit in scene.units {
    for question in Question.all {
      expected = if question is :stops { rules.stops(unit) } else { rules.strikes(unit) }
      for method in Method.all {
        var found = Findings.pieces([])
        has_answered = scout.force(method, unit, question, edit found)
        expect Area.of(found.into_pieces()).cells() == if has_answered { expected } else { [] }
        if has_answered { answered.push(method) }
      }
    }
  }

  answered
}

test "each search gives the plain version's answer, or gives up and adds nothing" (seed: u64) {
  _ = expect_plain_answers(generated(seed))
}

test "each search gives the plain version's answer across a large board" (seed: u64) {
  set_time_limit(120s)
  _ = expect_plain_answers(campaign(seed))
}

// A search that always gave up would pass the two tests above.
test "each search answers many of the generated questions" {
  set_time_limit(120s)
  var answered = List<Method>()
  for seed in 0..8 { answered += expect_plain_answers(campaign(u64(seed))) }
  asked = answered.count(method => method is :sparse)
  for method in [Method.short_frame, :tall_frame, :field] {
    expect answered.count(each => each == method) >= asked / 4
  }
}

// Returns the search that's picked for a unit in the middle of an open square.
fn method_in_the_open(width: Size, allowance: Size, range: Size) -> Method {
  unit = friend(Cell(width / 2, width / 2), allowance, [ordinary(0, range)])
  board = open_board(width, width).board()
  method(board, Occupancy(board, [unit]), unit, :strikes)
}

// These are the limits that SPEED.md gives, and that tests/strikes.tests tries each side of.
test method_in_the_open {
  100, 6, 1   => :short_frame
  100, 7, 1   => :tall_frame
  100, 14, 1  => :tall_frame
  100, 15, 1  => :field
  100, 30, 1  => :field
  100, 31, 1  => :sparse
  32, 500, 99 => :tall_frame
  32, 501, 1  => :sparse
  64, 500, 62 => :field
  64, 500, 63 => :sparse
}

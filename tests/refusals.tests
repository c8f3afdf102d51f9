import hexthreat { Board, Cell, Gait, Placement, River, Unit }
import ./scenes { Scene, drawn }

fn refusal(terrain: [List<Size>], rivers: [River], units: [Unit]) -> Text {
  board = Board(terrain, rivers, [Gait { costs: [1], river: 0 }]) catch error { return "{error}" }
  _ = Placement(board, units) catch error { return "{error}" }
  "accepted"
}

test "a refusal says what's at fault" {
  unit = Unit { cell: Cell(0, 0), side: 0, allowance: 1 }
  river = River { cell: Cell(1, 0), side: :west }
  expect refusal([[0]], [], [unit]) == "accepted"
  expect refusal([[0], []], [], []) == "row 1 isn't as long as row 0"
  expect refusal([[0, 1]], [], []) == "a gait doesn't list the terrain at (1, 0)"
  expect refusal([[0]], [river], []) == "the river at (1, 0) is off the board"
  expect refusal([], [], [unit]) == "unit 0 is off the board"
  expect refusal([[0]], [], [unit, unit]) == "unit 1 is on the same cell as an earlier unit"
  expect refusal([[0]], [], [Unit { ..unit, gait: 1 }])
    == "unit 0 has a gait that the board doesn't have"
}

// Each test below puts one fault in this scene, in every place that it could go.
fn sound_scene() -> Scene {
  var scene = drawn(["@ . 2 E", " F # . .", ". 3 T ."], 1)
  scene.rivers = List.filled_by(3, row => River { cell: Cell(1, row), side: :east })
  scene.gaits.push(Gait { costs: List.filled(20, 1), river: none })
  scene
}

test "a refusal names the row that's too short or too long" {
  var scene = sound_scene()
  row = each(1, 2)
  scene.terrain[row] = List.filled(each(0, 3, 5), 1)
  expect scene.board() fails :uneven_row(named) and named == row
}

test "a refusal names the cell whose terrain any one gait doesn't list" {
  var scene = sound_scene()
  cell = each(scene.cells())
  scene.terrain[cell.row][cell.column] = 10
  scene.gaits.swap(0, each(0, 1))
  expect scene.board() fails :unknown_terrain(named) and named == cell
}

test "a refusal names the river that's off the board" {
  var scene = sound_scene()
  cell = each(Cell(-1, 1), Cell(4, 1), Cell(2, -1), Cell(2, 3))
  scene.rivers[each(0..3)].cell = cell
  expect scene.board() fails :river_off_board(named) and named == cell
}

test "a refusal names the unit that's off the board" {
  var scene = sound_scene()
  (board, index) = (scene.board(), each(0..4))
  scene.units[index].cell = each(Cell(-1, 1), Cell(4, 1), Cell(2, -1), Cell(2, 3))
  expect Placement(board, scene.units) fails :off_board(named) and named == index
}

test "a refusal names the unit whose gait is unknown" {
  var scene = sound_scene()
  (board, index) = (scene.board(), each(0..4))
  scene.units[index].gait = 2
  expect Placement(board, scene.units) fails :unknown_gait(named) and named == index
}

test "a refusal names the later of two units that share a cell" {
  var scene = sound_scene()
  (board, later) = (scene.board(), each(1..4))
  scene.units[later].cell = scene.units[each(0..later)].cell
  expect Placement(board, scene.units) fails :cell_taken(named) and named == later
}

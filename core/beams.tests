import random
import ./area { Area, Canvas }
import ./board { Board, Gait }
import ./units { Occupancy, Unit }

// Terrain 1 blocks, 2 is high if there are hills, and 3 is both.
fn board_of(terrain: [List<Size>], has_hills: Bool) -> Board {
  high: List<Size> = if has_hills { [2, 3] } else { [] }
  Board(terrain, [], [Gait { costs: [1, 1, 1, 1], river: 0 }], [1, 3], high)
}

fn cells_of(width: Size, height: Size) -> List<Cell> {
  List.filled_by(width * height, at => Cell(at % width, at / width))
}

// Each wanted cell is lit if the walk finds a shot at it, and no cell is lit otherwise.
fn expect_shots(board: Board, units: [Unit], attack: Attack, eye: Cell, wanted: [Cell]) {
  occupancy = Occupancy(board, units)
  sight = Sight(board, occupancy, units.first()?.cell)
  var lamp = Lamp(), canvas = Canvas(board.layout)
  lamp.shine(sight, attack, eye, Hull.of(wanted))
  canvas.add_all(lamp.lit)
  lit = Area.of(canvas.drain())
  wrong = (wanted + lit.cells()).filter(cell => {
    lit.has(cell) != (attack.covers(eye.distance(cell)) and sight.is_clear(eye, cell))
  })

  expect wrong == []
}

test "any two walls hide just the cells whose lines they stop" {
  set_time_limit(120s)
  (cells, eye) = (cells_of(11, 11), Cell(5, each(4, 5)))
  near = cells.filter(cell => cell.distance(eye) <= 3)
  for at, one in near {
    for other in near[at..] {
      var terrain = List.filled(11, List.filled(11, Size(0)))
      for wall in [one, other] { terrain[wall.row][wall.column] = 1 }
      attack = Attack { min_range: 0, max_range: 1 << 56, is_direct: true }
      expect_shots(board_of(terrain, has_hills: false), [], attack, eye, cells)
    }
  }
}

test "a lamp agrees with the walk, whatever the cover, the heights and the range" (seed: u64) {
  set_time_limit(120s)
  var rng = random.new(seed)
  (width, height) = [(1, 30), (70, 1), (2, 40), (100, 5), (33, 33), (70, 40)][rng.below(6)]
  (cells, rough) = (cells_of(width, height), [0.0, 0.02, 0.1, 0.4][rng.below(4)])
  terrain = List.filled_by(height, _ => {
    List.filled_by(width, _ => Size(if rng.chance(rough) { rng.below(4) } else { 0 }))
  })

  board = board_of(terrain, has_hills: rng.chance(0.5))
  units = rng.sample(cells, rng.below(cells.size / 10))
    .map(cell => { Unit { cell, side: 0, allowance: 0 } })

  for eye in rng.sample(cells, 4) {
    min_range = [0, 1, rng.below(40)][rng.below(3)]
    max_range = if rng.chance(0.5) { 1 << 56 } else { min_range + rng.below(30) }
    wanted = if rng.chance(0.5) { copy cells } else { rng.sample(cells, rng.below(4)) }
    expect_shots(board, units, Attack { min_range, max_range, is_direct: true }, eye, wanted)
  }
}

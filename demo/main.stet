// A scout has to reach the far side of a river. This draws where it can go and where it's in
// danger, finds its safest way there, and then imagines a friend on every cell, to see where it
// would help most.
import hexthreat { Attack, Board, Cell, Gait, Placement, River, Unit }

// The kinds of terrain are grass, forest, hills and a lake, in the order of each gait's costs.
const legend = ".f^~"
const gaits = [Gait { costs: [1, 2, 2, none], river: 1 }, Gait { costs: [1, 3, 3, none], river: 2 }]
const on_foot = 0
const on_horseback = 1

const drawing = [
  "....f.....^^",
  ".f..ff.....^",
  "......^.....",
  "..~~........",
  "..~~....f...",
  ".......ff...",
  "f...........",
  "ff.......f..",
]

const blue = 0
const red = 1

fn valley() -> Board {
  terrain = drawing.map(line => {
    line.bytes.map(symbol => Size(legend.find(symbol) else panic("it's in the legend")))
  })

  // A river runs from north to south, down the east side of column 5.
  var rivers = List<River>()
  for row in 0..drawing.size {
    cell = Cell(5, row)
    rivers.push(River { cell, side: :east })
    if row % 2 == 1 {
      rivers.extend([River { cell, side: :north_east }, River { cell, side: :south_east }])
    }
  }

  Board(terrain, rivers, gaits)
}

// Prints a symbol for each cell, or else its unit's letter, and a bar for a river on its east side.
fn draw(title: Str, board: Board, units: [Unit], symbol: fn(Cell) -> Text) {
  Console.print(title)
  for row in 0..board.height() {
    var line = " ".repeat(2 + 2 * (row % 2))
    for column in 0..board.width() {
      cell = Cell(column, row)
      match units.first_where(unit => unit.cell == cell) {
        some(unit) => line.add(if unit.side == blue { "B" } else { "R" })
        none => line.add(symbol(cell))
      }

      line.add(if board.has_river(cell, :east) { " | " } else { "   " })
    }

    Console.print(line.trim_end())
  }

  Console.print("")
}

// Tries a blue spearman on every free cell, and returns where it leaves the fewest in danger.
fn best_post(board: Board, units: [Unit]) -> (Cell, Int)? {
  var imagined = units + [Unit { cell: Cell(0, 0), side: blue, allowance: 0 }]
  var results = List<(Cell, Int)>()
  for row in 0..board.height() {
    for column in 0..board.width() {
      imagined[units.size].cell = Cell(column, row)
      placement = Placement(board, imagined) catch :cell_taken(_) { continue }
      results.push((Cell(column, row), placement.threats_to(blue).at_least(1).count()))
    }
  }

  results.min_by(result => result.1)
}

fn main() {
  board = valley()
  sword = Attack {}
  bow = Attack { min_range: 2, max_range: 3 }
  units = [
    Unit { cell: Cell(1, 2), side: blue, allowance: 12, gait: on_horseback, attacks: [sword] },
    Unit { cell: Cell(7, 1), side: red, allowance: 1, gait: on_foot, attacks: [sword, bow] },
    Unit { cell: Cell(8, 3), side: red, allowance: 3, gait: on_foot, attacks: [sword] },
  ]

  placement = Placement(board, units)
  draw("The valley", board, units, cell => "{Char(drawing[cell.row][cell.column])}")

  area = placement.movement_area(0)
  draw("Where the scout can stop", board, units, cell => if area.has(cell) { "o" } else { "." })

  threats = placement.threats_to(blue)
  draw("How many enemies can strike each cell", board, units, cell => {
    if threats.at(cell) == 0 { "." } else { "{threats.at(cell)}" }
  })

  if placement.safest_route(0, Cell(7, 7)) is some(route) {
    title = "The safest route to (7, 7) costs {route.cost}, with an exposure of {route.exposure}"
    draw(title, board, units, cell => if route.cells.has(cell) { "*" } else { "." })
  }

  if best_post(board, units) is some((post, in_danger)) {
    before = threats.at_least(1).count()
    Console.print(
      "A spearman at {post} would cut the cells in danger from {before} to {in_danger}."
    )
  }
}

import hexthreat { Attack, Board, Cell, Gait, Placement, Unit }
import ./fixtures { direct, enemy, friend }
import ./questions { is_clear, positions, strike_area, strikes, threats, totals }
import ./scenes { Scene }

// The kinds of terrain are open ground, a rise, a hill and a wall.
const symbols = ".^A#"

// Rises and hills cost 2 and are high, walls are closed, and hills and walls block fire.
fn landscape(rows: [Str], units: [Unit] = []) -> Scene {
  terrain = rows.map(row => {
    row.bytes.map(symbol => Size(symbols.find(symbol) else panic("no terrain has that symbol")))
  })

  gait = Gait { costs: [1, 2, 2, none], river: 0 }
  Scene { terrain, rivers: [], gaits: [gait], units, blocking: [2, 3], high: [1, 2] }
}

const battery = [friend(Cell(0, 0), 0, [direct(1, 5)]), friend(Cell(1, 0)), enemy(Cell(3, 0))]

test "a line from high ground passes over friends and enemies" {
  var scene = landscape(["^......"], battery)
  expect strikes(scene) == ["-ooooo-"] and is_clear(scene, Cell(0, 0), Cell(6, 0))
  scene.high = []
  expect strikes(scene) == ["-o-----"] and not is_clear(scene, Cell(0, 0), Cell(6, 0))
}

test "a line from high ground passes over a unit on high ground, but not through a hill" {
  expect strikes(landscape(["^..^.."], battery)) == ["-ooooo"]
  expect strikes(landscape(["^..A.."], battery[..each(2, 3)])) == ["-ooo--"]
  expect strikes(landscape(["A..^.."], battery)) == ["-ooooo"]
}

test "along an edge, only walls and the board's rim stop a line from high ground" {
  (scene, is_inner_clear, is_rim_clear) = each(
    (landscape(["^^.", "...", "..."], [friend(Cell(0, 1)), enemy(Cell(1, 1))]), true, true),
    (landscape(["^^.", "#..", "..."], [enemy(Cell(1, 1))]), true, false),
    (landscape(["^^.", "##.", "..."]), false, false),
  )
  expect is_clear(scene, Cell(1, 0), Cell(1, 2)) == is_inner_clear
  expect is_clear(scene, Cell(0, 0), Cell(0, 2)) == is_rim_clear
}

test "a unit can climb and then fire over heads" {
  var scene = landscape(["^....."], [friend(Cell(1, 0), 2, [direct(3, 4)]), friend(Cell(2, 0))])
  expect positions(scene, Cell(4, 0)) == [Cell(0, 0)]
  edit unit = scene.units[0]
  if each(true, false) { unit.allowance = 1 } else { unit.attacks[0].is_standing = true }
  expect positions(scene, Cell(4, 0)) == []
}

test "a unit takes no height with it when it comes down" {
  expect strikes(landscape(["^....."], [friend(Cell(0, 0), 1, [direct(3, 3)]), friend(Cell(2, 0))]))
    == ["---o--"]
}

test "high ground that a line only crosses changes nothing" {
  expect is_clear(landscape([".^.."]), Cell(0, 0), Cell(3, 0))
  expect not is_clear(landscape([".^.."], [friend(Cell(each(1, 2), 0))]), Cell(0, 0), Cell(3, 0))
}

test "no unit screens a cell or a route from a gun on high ground" {
  units = [friend(Cell(3, 0), 3), friend(Cell(2, 0)), enemy(Cell(0, 0), 0, [direct(1, 5)])]
  scene = landscape(["^......"], units)
  expect threats(scene) == ["0111110"] and totals(scene, Cell(6, 0)) == (3, 2)
}

// A line is clear one way exactly when it's clear the other way.
test "a shot at high ground passes over heads, as one from it does" {
  scene = landscape(["....^."], battery)
  expect strikes(scene) == ["-o--o-"] and positions(scene, Cell(4, 0)) == [Cell(0, 0)]
  expect strikes(landscape(["..#.^."], battery)) == ["-o----"]
}

test "a board may name a high kind twice, or one that no cell has, and by default has none" {
  terrain: List<List<Size>> = [[1, 0, 0, 0]]
  (gaits, units) = ([Gait { costs: [1, none, 1], river: 0 }], [friend(Cell(2, 0))])
  (named, unnamed) =
    (Board(terrain, [], gaits, high: [1, 2, 1 << 56, 1]), Board(terrain, [], gaits))
  expect Placement(named, units).is_line_clear(Cell(0, 0), Cell(3, 0))
  expect not Placement(named, units).is_line_clear(Cell(1, 0), Cell(3, 0))
  expect not Placement(unnamed, units).is_line_clear(Cell(0, 0), Cell(3, 0))
}

// Its three stops' lines are walked together, and only the middle one is raised.
test "height lifts just its own line, wherever the strips end" {
  (column, step) = (each(10..80), each(-1, 1))
  var scene = landscape(
    [".".repeat(90)],
    [friend(Cell(column, 0), 1, [direct(7, 7)]), friend(Cell(column + 3 * step, 0))],
  )
  scene.terrain[0][column + each(0, 7) * step] = 1
  struck = strike_area(scene)
  expect [6, 7, 8].map(steps => struck.has(Cell(column + steps * step, 0))) == [false, true, false]
}

test "an odd row's neighbors are further east than an even row's" {
  expect Direction.all.map(direction => Cell(4, 2).neighbor(direction))
    == [Cell(5, 2), Cell(4, 3), Cell(3, 3), Cell(3, 2), Cell(3, 1), Cell(4, 1)]
  expect Direction.all.map(direction => Cell(4, 3).neighbor(direction))
    == [Cell(5, 3), Cell(5, 4), Cell(4, 4), Cell(3, 3), Cell(4, 2), Cell(5, 2)]
}

test "the opposite step leads back" (column: i16, row: i16, direction: Direction) {
  cell = Cell(column, row)
  expect cell.neighbor(direction).neighbor(direction.opposite()) == cell
}

test "a distance is the fewest steps" {
  start = Cell(1, each(-1, 0))
  var seen = Set.of([start]), ring: List<Cell> = [start]
  for steps in 0..8 {
    expect ring.all(cell => start.distance(cell) == steps and cell.distance(start) == steps)
    var next = List<Cell>()
    for cell in ring {
      for direction in Direction.all {
        if seen.add(cell.neighbor(direction)) { next.push(cell.neighbor(direction)) }
      }
    }

    ring = next
  }
}

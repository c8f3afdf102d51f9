type Column = Int where 0 <= it < 34
type Row = Int where 0 <= it < 2

test "each cell keeps the last number that it was given" (changes: List<(Column, Row, u8)>) {
  var numbers = Numbers.for_counting(Layout(34, 2), 0), model = Map<Cell, Int>()
  for (column, row, number) in changes {
    numbers.set(Cell(column, row), number)
    model[Cell(column, row)] = number
  }

  for row in 0..2 {
    for column in 0..34 {
      expect numbers.get<2>(Cell(column, row)) == (model.get(Cell(column, row)) else 0)
    }
  }
}

test "a cell goes round the field clockwise" {
  cell = Cell { column: 1, row: 0 }
  expect Year.all.map(year => cell.turned(year.turns, 4).name()) == ["B1", "D2", "C4", "A3"]
}

test "the middle of an odd field never moves" {
  middle = Cell { column: 2, row: 2 }
  expect Year.all.all(year => middle.turned(year.turns, 5) == middle)
}

expect cells_of(2).map(cell => cell.name()) == ["A1", "B1", "A2", "B2"]

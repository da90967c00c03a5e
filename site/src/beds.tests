import ./grid { cells_of }

fn hook() -> Bed {
  Bed.of(:wheat, [(0, 0), (0, 1), (0, 2), (1, 2)].map(((column, row)) => Cell { column, row }))
}

fn names(cells: [Cell]) -> List<Text> { cells.map(cell => cell.name()) }

test "a bed turns clockwise about its handle" {
  handle = Cell { column: 1, row: 1 }
  expect names(hook().cells_at(Spot { handle, turns: 0 })) == ["B1", "B2", "B3", "C3"]
  expect names(hook().cells_at(Spot { handle, turns: 1 })) == ["C2", "B2", "A2", "A3"]
}

test "the block that's held lands on the cell that it's aimed at" (turns: Turns) {
  cell = Cell { column: 3, row: 4 }
  block = each(0..4)
  expect hook().cells_at(Spot.placing(hook().shape[block], cell, turns))[block] == cell
}

test "turning a spot with the plan carries each of the bed's cells along" (
  own: Turns,
  turns: Turns,
) {
  for handle in cells_of(5) {
    spot = Spot { handle, turns: own }
    carried = hook().cells_at(spot).map(cell => cell.turned(turns, 5))
    expect hook().cells_at(spot.turned(turns, 5)) == carried
  }
}

expect bounds_of(hook().shape)
  == Bounds { corner: Cell { column: 0, row: -1 }, width: 2, height: 3 }

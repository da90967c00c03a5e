fn sample() -> Field {
  Field.drawn("""
    c1 W1 W1 | ~ . .
    c1 c1 W1 | . . .
    b1 b1 b1 | . 3 .
    """)
}

test "a picture gives the beds in crop order, with the staked ones planted where they're drawn" {
  field = sample()
  expect field.side() == 3
  expect field.beds.map(bed => (bed.crop, bed.shape.size))
    == [(:beans, 3), (:wheat, 3), (:clover, 3)]
  expect [0, 1, 2].map(bed => field.is_staked(bed)) == [false, true, false]
  expect field.start.plantings[0].cells.map(cell => cell.name()).sorted() == ["B1", "C1", "C2"]
}

test "a picture gives the marshes and the floods" {
  ground = sample().ground
  expect ground.water.size == 2
  expect ground.wetness(Cell { column: 0, row: 0 }, :second) == :marshy
  expect ground.wetness(Cell { column: 1, row: 2 }, :third) == :flooded
}

test "beds of one shape face the same way, whichever way they were drawn" {
  expect sample().beds[1].shape == sample().beds[2].shape
}

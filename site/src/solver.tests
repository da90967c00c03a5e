fn quarters() -> Field {
  Field.drawn("""
    C1 C1 b1 b1
    C1 C1 b1 b1
    w1 w1 r1 r1
    w1 w1 r1 r1
    """)
}

test "after clover and wheat, roots and beans can come in either order" {
  field = quarters()
  expect endings(field.start, field, 10).size == 2
  expect endings(field.start, field, 1).size == 1
  finished = finish(field.start, field) else panic("it has an answer")
  expect finished.crop_on(Cell { column: 0, row: 3 }, :first) == Crop.wheat
}

test "a plan that's already failing can't be finished" {
  field = quarters()
  var plan = copy field.start
  expect plan.plant(field.planting(0, Spot { handle: Cell { column: 0, row: 2 }, turns: 0 }))
  expect finish(plan, field) is none
}

// Tries every spot for every bed, with no cleverness, and keeps a picture of each healthy plan.
fn try_everything(plan: Plan, field: Field, bed: Int, edit pictures: Set<Text>) {
  if bed == field.beds.size {
    if is_healthy(plan, field.ground) { pictures.add(picture_of(plan.plantings)) }
    return
  }

  for spot in spots_in(field.side()) {
    var next = copy plan
    if next.plant(field.planting(bed, spot)) { try_everything(next, field, bed + 1, edit pictures) }
  }
}

fn picture_of(plantings: [Planting]) -> Text {
  beds = plantings.map(it => it.crop.name + it.cells.map(cell => cell.name()).sorted().join(""))
  beds.sorted().join(" ")
}

test "the search finds just the plans that trying everything does" {
  picture = each(
    "c1 c1 w1\nw2 c2 w1\nw2 c3 c3",
    "r1 b1 b1 | 2 . .\nw1 c1 r2 | . . 1\nw1 c1 c1",
    "c1 c1 c1 b1 | . ~ . .\nc1 c1 c1 c1\nc2 c2 w1 w1\nc2 c2 w1 w1",
    "c1 c1 b1 b1 | 3 . . .\nc1 c1 b1 b1\nw1 w1 r1 r1\nw1 w1 r1 r1",
  )
  field = Field.drawn(picture)
  var expected = Set<Text>()
  try_everything(field.start, field, 0, edit expected)

  found = endings(field.start, field, 1000).map(ending => picture_of(ending))
  expect not found.is_empty()
  expect found.size == expected.size and found.all(it => expected.has(it))
}

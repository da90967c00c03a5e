import random

fn quarters() -> Field {
  Field.drawn("""
    C1 C1 b1 b1
    C1 C1 b1 b1
    w1 w1 r1 r1
    w1 w1 r1 r1
    """)
}

test "after clover and wheat, roots and beans can come in either order" {
  field = quarters()
  expect endings(field.start, field, 10).size == 2
  expect endings(field.start, field, 1).size == 1
  finished = finish(field.start, field) else panic("it has an answer")
  expect finished.crop_on(Cell { column: 0, row: 3 }, :first) == Crop.wheat
}

test "a plan that's already failing can't be finished" {
  field = quarters()
  var plan = copy field.start
  expect plan.plant(field.planting(0, Spot { handle: Cell { column: 0, row: 2 }, turns: 0 }))
  expect finish(plan, field) is none
}

// Tries every spot for every bed, with no cleverness, and keeps a picture of each healthy plan.
fn try_everything(plan: Plan, field: Field, bed: Int, edit pictures: Set<Text>) {
  if bed == field.beds.size {
    if is_healthy(plan, field.ground) { pictures.add(picture_of(plan.plantings)) }
    return
  }

  if plan.has_bed(bed) { return try_everything(plan, field, bed + 1, edit pictures) }
  for spot in spots_in(field.side()) {
    var next = copy plan
    if next.plant(field.planting(bed, spot)) { try_everything(next, field, bed + 1, edit pictures) }
  }
}

fn picture_of(plantings: [Planting]) -> Text {
  beds = plantings.map(it => it.crop.name + it.cells.map(cell => cell.name()).sorted().join(""))
  beds.sorted().join(" ")
}

test "the search finds just the plans that trying everything does" {
  picture = each(
    "c1 c1 w1\nw2 c2 w1\nw2 c3 c3",
    "r1 b1 b1 | 2 . .\nw1 c1 r2 | . . 1\nw1 c1 c1",
    "c1 c1 c1 b1 | . ~ . .\nc1 c1 c1 c1\nc2 c2 w1 w1\nc2 c2 w1 w1",
    "c1 c1 b1 b1 | 3 . . .\nc1 c1 b1 b1\nw1 w1 r1 r1\nw1 w1 r1 r1",
  )
  field = Field.drawn(picture)
  var expected = Set<Text>()
  try_everything(field.start, field, 0, edit expected)

  found = endings(field.start, field, 1000).map(ending => picture_of(ending))
  expect not found.is_empty()
  expect found.size == expected.size and found.all(it => expected.has(it))
}

// A hint asks about plans that the player has begun, where the later of two twins may be planted.
test "from any beginning, it finds just the endings that trying everything does" {
  picture = each(
    "c1 c1 w1\nw2 c2 w1\nw2 c3 c3",
    "W1 W1 c1 | 2 . .\nb1 c1 c1 | . . 1\nb1 r1 r2",
    "C1 C1 c2 c2 | . . ~ .\nc3 c3 c2 c2\nc4 c4 w1 w1\nc4 c4 b1 b1",
  )
  field = Field.drawn(picture)
  var answers = Set<Text>()
  try_everything(field.start, field, 0, edit answers)

  var rng = random.new(1), can_be_finished = 0
  spots = spots_in(field.side())
  for _ in 0..300 {
    var plan = copy field.start
    for _ in 0..4 {
      _ = plan.plant(field.planting(rng.below(field.beds.size), spots[rng.below(spots.size)]))
    }

    var expected = List<Text>()
    for answer in answers {
      if plan.plantings.all(it => answer.words().list().has(picture_of([it]))) {
        expected.push(answer)
      }
    }

    found = endings(plan, field, 1000).map(ending => picture_of(plan.plantings + ending))
    expect found.sorted() == expected.sorted()
    expect (finish(plan, field) is none) == expected.is_empty()
    if plan != field.start and not expected.is_empty() { can_be_finished += 1 }
  }

  expect can_be_finished >= 5
}

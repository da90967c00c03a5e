import ./solver

fn answers(field: Field) -> Int { solver.endings(field.start, field, 100).size }

test "every field can be won, with all of its beds" {
  field = (chapter(each(1..=12)) else panic("there are twelve")).field
  finished = solver.finish(field.start, field) else panic("it has no healthy plan")
  expect finished.plantings.size == field.beds.size
}

test "each field has as few answers as when it was chosen, by another solver" {
  counts = chapters.map(it => answers(Field.drawn(it.picture)))
  expect counts == [2, 2, 1, 1, 2, 1, 1, 1, 2, 2, 1, 2]
}

test "an id finds its field, however its numbers are spelled" {
  expect find("3")?.name == "Rushy Bottom"
  expect find("03")?.id == "3"
  expect find("wild-5-012")?.id == "wild-5-12"
  expect find("wild-6-9223372036854775807").map(entry => entry.field.side()) == 6
}

test "an id that's made up finds nothing" {
  expect find(each("", "0", "13", "-1", "wild", "wild-3-1", "wild-8-1", "wild-5-x")) is none
}

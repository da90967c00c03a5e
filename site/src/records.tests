import ./solver
import ./wild

test "a plan comes back just as it was saved" (seed: u8) {
  field = wild.field(5, seed)
  plan = solver.finish(field.start, field) else panic("it has an answer")
  expect restore(saved_beds(plan, field), field) == plan
}

test "beds that are unknown, staked, overlapping or outside are left out" {
  field = Field.drawn("C1 b1\nw1 r1")
  beds = [(9, 1, 0), (3, 1, 0), (0, 0, 0), (0, 2, 0), (1, 1, 1), (1, 0, 1)]
  saved = beds.map(((bed, column, row)) => {
    SavedBed { bed: u8(bed), column: u8(column), row: u8(row), turns: 0 }
  })

  expect saved_beds(restore(saved, field), field) == [saved[4]]
}

import ./grid { cells_of }
import ./solver
import ./wild

test "a bed that's picked up and put down on the same soil hasn't moved" (year: Year, seed: u8) {
  field = wild.field(5, seed)
  plan = solver.finish(field.start, field) else panic("it has an answer")
  for soil in cells_of(5) {
    planting = plan.planting_on(soil, year) else panic("the plan is full")
    held = held_from(planting, soil, year, field)
    expect aim(held, soil, year, Plan(5), field) == planting
  }
}

test "a bed that's aimed over the fence slides back in" {
  field = Field.drawn("b1 b1 b1\nc1 c1 c1\nc1 c1 c1")
  planting = aim(Held { bed: 0 }, Cell { column: 2, row: 1 }, :first, field.start, field)
  expect planting.cells.map(cell => cell.name()) == ["A2", "B2", "C2"]
}

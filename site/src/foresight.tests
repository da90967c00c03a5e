import ./beds { Bed, Spot }
import ./harvest { failures_of }
import ./plan { Planting }
import ./wild

test "soil is unsuited just where planting would add a failure" (crop: Crop, year: Year, seed: u8) {
  field = wild.field(5, seed)
  unsuited = unsuited_soil(crop, year, field.start, field.ground)
  for handle in cells_of(5) {
    var plan = copy field.start
    is_planted = plan.plant(Planting.of(99, Bed.of(crop, [handle]), Spot { handle, turns: 0 }))
    expect unsuited.has(handle.turned(year.turns, 5))
      == (is_planted and not failures_of(plan, field.ground).is_empty())
  }
}

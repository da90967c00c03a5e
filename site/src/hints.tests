import ./beds { Spot }
import ./grid { Cell, Turns }
import ./harvest { is_healthy }
import ./wild

type Place = Int where 0 <= it <= 4

test "hints lead from any muddle to a healthy plan" (seed: u8, moves: List<(Place, Place, Turns)>) {
  field = wild.field(5, seed)
  var plan = copy field.start
  for i, move in moves {
    spot = Spot { handle: Cell { column: move.0, row: move.1 }, turns: move.2 }
    _ = plan.plant(field.planting(i % field.beds.size, spot))
  }

  // At worst, every bed is lifted and then planted.
  for _ in 0..2 * field.beds.size {
    if hint_for(plan, field) is some(hint) { plan = hint.applied_to(plan) }
  }

  expect is_healthy(plan, field.ground)
  expect field.start.plantings.all(staked => plan.plantings.has(staked))
}

import ./almanac { wild_id }
import ./beds { Spot }
import ./grid { Cell, Turns }

type Place = Int where 0 <= it <= 4

test "hints lead from any muddle to a healthy plan" (seed: u8, moves: List<(Place, Place, Turns)>) {
  entry = almanac.find(wild_id(5, seed)) else panic("every seed has a field")
  field = entry.field
  var plan = copy field.start
  for i, move in moves {
    spot = Spot { handle: Cell { column: move.0, row: move.1 }, turns: move.2 }
    _ = plan.plant(field.planting(i % field.beds.size, spot))
  }

  // At worst, every bed is lifted and then planted.
  var game = Game(entry, plan)
  for _ in 0..2 * field.beds.size {
    if hint_for(game.plan, field) is some(hint) { game = hint.applied_to(game) }
  }

  expect is_healthy(game.plan, field.ground)
  expect field.start.plantings.all(staked => game.plan.plantings.has(staked))
}

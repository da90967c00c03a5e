import ./almanac { wild_id }
import ./beds { Spot }
import ./grid { Cell, Turns }

type Place = Int where 0 <= it <= 4
type Moves = List<(Place, Place, Turns)>

fn muddled(side: Int, seed: Int, moves: Moves) -> Game {
  entry = almanac.find(wild_id(side, seed)) else panic("every seed has a field")
  var plan = copy entry.field.start
  for i, move in moves {
    spot = Spot { handle: Cell { column: move.0, row: move.1 }, turns: move.2 }
    _ = plan.plant(entry.field.planting(i % entry.field.beds.size, spot))
  }

  Game(entry, plan)
}

test "hints lead from any muddle to a healthy plan" (seed: u8, moves: Moves) {
  var game = muddled(5, seed, moves)
  field = copy game.entry.field

  // At worst, every bed is lifted and then planted.
  for _ in 0..2 * field.beds.size {
    if hint_for(game.plan, field) is some(hint) { game = hint.applied_to(game) }
  }

  expect is_healthy(game.plan, field.ground)
  expect field.start.plantings.all(staked => game.plan.plantings.has(staked))
}

test "a hint takes up the first bed that led to a dead end, or else adds one that leads on" (
  seed: u8,
  moves: Moves,
) {
  game = muddled(each(4, 5), seed, moves)
  field = game.entry.field

  // This goes forward from the staked beds, where the hint goes back from the newest.
  var so_far = copy field.start
  for planting in game.plan.plantings[so_far.plantings.size..] {
    expect so_far.plant(planting)
    if finish(so_far, field) is none {
      expect hint_for(game.plan, field) == Hint.lift(planting)
      return
    }
  }

  hint = hint_for(game.plan, field) else return
  expect hint is :plant(_) and finish(hint.applied_to(game).plan, field) is not none
}

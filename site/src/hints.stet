// Chooses one step toward a healthy plan, keeping as much of the player's work as it can.
import ./field { Field }
import ./game { Game }
import ./harvest { is_healthy }
import ./plan { Plan, Planting }
import ./solver { finish }

pub type Hint = plant(Planting) | lift(Planting)

// This is none if the plan is healthy already.
pub fn hint_for(plan: Plan, field: Field) -> Hint? {
  claim if result is none { is_healthy(plan, field.ground) }
  claim if result is some(:plant(planting)) {
    not plan.has_bed(planting.bed) and plan.has_room_for(planting.cells)
  }

  // The page says that the player is on the right track, so there has to be a way on from there.
  claim if result is some(:plant(planting)) {
    any finished: Plan {
      is_healthy(finished, field.ground)
        and finished.plantings.starts_with(plan.plantings)
        and finished.plantings.has(planting)
    }
  }

  claim if result is some(:lift(planting)) {
    plan.plantings.has(planting) and not field.is_staked(planting.bed)
  }

  if finish(plan, field) is some(finished) {
    return :plant(try finished.plantings.get(plan.plantings.size))
  }

  // Take beds away, newest first, until the rest can be finished. The last to go was the first
  // wrong turning.
  var earlier = copy plan
  for planting in reverse plan.plantings {
    if field.is_staked(planting.bed) { continue }
    earlier = earlier.without(planting.bed)
    if finish(earlier, field) is not none { return :lift(planting) }
  }

  panic("every field has a healthy plan")
}

pub fn Hint.applied_to(self, game: Game) -> Game {
  claim identical(result.entry, game.entry)
  claim match self {
    :plant(planting) =>
      result.plan.plantings.any(it => it.bed == planting.bed and it.spot == planting.spot)
    :lift(planting) =>
      game.entry.field.is_staked(planting.bed) or not result.plan.has_bed(planting.bed)
  }

  // It changes no bed but the one that it names.
  spec bed = match self {
    :plant(planting) | :lift(planting) => planting.bed
  }

  claim result.plan.without(bed).plantings == game.plan.without(bed).plantings

  match self {
    :lift(planting) => game.without(planting.bed)
    :plant(planting) => {
      var next = copy game
      if not next.put(planting.bed, planting.spot) {
        panic("a hint is for the plan that it was asked about")
      }

      next
    }
  }
}

// Chooses one step toward a healthy plan, keeping as much of the player's work as it can.
import ./field { Field }
import ./game { Game }
import ./grid { Cell, Year, cells_of }
import ./harvest { failures_of, is_healthy }
import ./mistakes { Mistake, mistakes_among }
import ./plan { Plan, Planting }
import ./solver { finish, ways_on }

pub type Hint = plant(Planting) | lift(Planting)

// This is none if the plan is healthy already.
pub fn hint_for(plan: Plan, field: Field) -> Hint? {
  claim if result is none { is_healthy(plan, field.ground) }
  claim if result is some(:plant(planting)) {
    not plan.has_bed(planting.bed) and plan.has_room_for(planting.cells)
  }

  // The page says that the player is on the right track, so there has to be a way on from there.
  claim if result is some(:plant(planting)) {
    any finished: Plan {
      is_healthy(finished, field.ground)
        and finished.plantings.starts_with(plan.plantings)
        and finished.plantings.has(planting)
    }
  }

  claim if result is some(:lift(planting)) {
    plan.plantings.has(planting) and not field.is_staked(planting.bed)
  }

  if finish(plan, field) is some(finished) {
    return :plant(try finished.plantings.get(plan.plantings.size))
  }

  // Take beds away, newest first, until the rest can be finished. The last to go was the first
  // wrong turning.
  var earlier = copy plan
  for planting in reverse plan.plantings {
    if field.is_staked(planting.bed) { continue }
    earlier = earlier.without(planting.bed)
    if finish(earlier, field) is not none { return :lift(planting) }
  }

  panic("every field has a healthy plan")
}

// Why a hint plants a bed or takes one up. The patches are soil in the year that's showing.
pub type Why = only_way(Cell) | mistake(Mistake) | no_way(Cell)

// `plan` is the one that the hint was asked about. This is none if there's no short reason to give.
pub fn Hint.why(self, year: Year, plan: Plan, field: Field) -> Why? {
  claim if result is some(:only_way(patch)) {
    self is :plant(planting) and planting.soil_in(year, plan.side).has(patch)
  }

  match self {
    :plant(planting) => {
      soil = planting.soil_in(year, plan.side)
      :only_way(try patches_with_ways(1, year, plan, field).first_where(it => soil.has(it)))
    }
    :lift(planting) => {
      so_far = up_to(planting, plan, field)
      mistakes = mistakes_among(failures_of(so_far, field.ground), so_far)
      if mistakes.first() is some(first) { return :mistake(first) }
      :no_way(try patches_with_ways(0, year, so_far, field).first())
    }
  }
}

// The plan with just this bed, the staked ones and those that were planted before it.
fn up_to(last: Planting, plan: Plan, field: Field) -> Plan {
  var earlier = copy plan
  for planting in reverse plan.plantings {
    if planting == last { break }
    if not field.is_staked(planting.bed) { earlier = earlier.without(planting.bed) }
  }

  earlier
}

// The bare patches that there are just this many ways to cover, in reading order.
fn patches_with_ways(count: Int, year: Year, plan: Plan, field: Field) -> List<Cell> {
  ways = ways_on(plan, field).map(way => way.soil_in(year, plan.side))
  cells_of(plan.side).filter(soil => {
    plan.crop_on(soil, year) is none and ways.count(way => way.has(soil)) == count
  })
}

pub fn Hint.applied_to(self, game: Game) -> Game {
  claim identical(result.entry, game.entry)
  claim match self {
    :plant(planting) =>
      result.plan.plantings.any(it => it.bed == planting.bed and it.spot == planting.spot)
    :lift(planting) =>
      game.entry.field.is_staked(planting.bed) or not result.plan.has_bed(planting.bed)
  }

  // It changes no bed but the one that it names.
  spec bed = match self {
    :plant(planting) | :lift(planting) => planting.bed
  }

  claim result.plan.without(bed).plantings == game.plan.without(bed).plantings

  match self {
    :lift(planting) => game.without(planting.bed)
    :plant(planting) => {
      var next = copy game
      if not next.put(planting.bed, planting.spot) {
        panic("a hint is for the plan that it was asked about")
      }

      next
    }
  }
}

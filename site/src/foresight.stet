// Which patches to cross out for the bed in hand, and why. A cross judges that bed's crop on one
// patch, among the beds that would still be there once it was planted. So whatever is named for a
// cross leaves out the beds that would go to the shed, and only `reasons_if_no_bed_leaves` and its
// helpers count them.
import ./aim { Held, aim, displaced_by }
import ./beds { Spot }
import ./crops { Crop, Rule, succession_rule, wetness_rule }
import ./field { Field }
import ./game { Game }
import ./grid { Cell, Year, cells_of, opposite, year_after, year_before }
import ./ground { Ground }
import ./plan { Plan, Planting }

// What would go wrong for a crop, or for the bed that comes after it.
pub type Trouble =
  | follows(Planting)
  | follows_itself
  | is_followed_by(Planting)
  | meets_water(patch: Cell, year: Year)

pub data Reason { rule: Rule, trouble: Trouble }

fn Reason.other_bed(self) -> Planting? {
  match @trouble {
    :follows(bed) | :is_followed_by(bed) => bed
    :follows_itself | :meets_water(_, _) => none
  }
}

// Whether all that a reason says would come true, if the crop were on this soil in `year`.
spec fn is_true(
  reason: Reason,
  crop: Crop,
  soil: Cell,
  year: Year,
  plan: Plan,
  ground: Ground,
) -> Bool {
  side = plan.side
  match reason.trouble {
    :follows(bed) => plan.planting_on(soil, year_before(year)) == bed
      and succession_rule(crop, bed.crop) == reason.rule
    :follows_itself => 2 * soil.column + 1 == side
      and 2 * soil.row + 1 == side
      and succession_rule(crop, crop) == reason.rule
    :is_followed_by(bed) => plan.planting_on(soil, year_after(year)) == bed
      and succession_rule(bed.crop, crop) == reason.rule
    :meets_water(patch, wet_year) => patch.is_inside(side)
      and patch.turned(opposite(wet_year.turns), side) == soil.turned(opposite(year.turns), side)
      and wetness_rule(crop, ground.wetness(patch, wet_year)) == reason.rule
  }
}

spec fn rank(reason: Reason) -> Int {
  match reason.trouble {
    :follows(_) | :follows_itself => -1
    :is_followed_by(_) => 0
    :meets_water(_, year) => year.number
  }
}

// The bare soil on which the crop in hand, planted in the year that's showing, would cost some
// harvest. That may be its own, in any year, or that of the crop which follows it.
pub fn crossed_soil(held: Held, year: Year, plan: Plan, field: Field) -> List<Cell> {
  claim every soil: Cell {
    result.has(soil)
      == (soil.is_inside(plan.side)
        and not reasons_for_cross(held, soil, year, plan, field).is_empty())
  }

  cells_of(plan.side)
    .filter(soil => not reasons_for_cross(held, soil, year, plan, field).is_empty())
}

// Why it would, on one patch. `plan` leaves out the bed in hand.
pub fn reasons_for_cross(
  held: Held,
  soil: Cell,
  year: Year,
  plan: Plan,
  field: Field,
) -> List<Reason> {
  require soil.is_inside(plan.side)

  // It leaves out just the beds that the one in hand would land on, unless the move is refused.
  spec landing = aim(held, soil, year, plan, field)
  claim every reason: Reason {
    result.has(reason)
      == (plan.crop_on(soil, year) is none
        and is_true(reason, field.beds[held.bed].crop, soil, year, plan, field.ground)
        and not (reason.other_bed() is some(bed)
          and bed.is_under(landing)
          and field.start.has_room_for(landing.cells)))
  }

  claim every at in 1..result.size { rank(result[at - 1]) < rank(result[at]) }

  leaving = displaced_by(aim(held, soil, year, plan, field), year, plan, field)
  reasons_if_no_bed_leaves(field.beds[held.bed].crop, soil, year, plan, field.ground)
    .filter(reason => not (reason.other_bed() is some(bed) and leaving.has(bed)))
}

// The plan once the player has made a move, or has had it refused. Only the proof below uses this,
// since a claim can't call a function that edits.
fn plan_after(game: Game, bed: Int, spot: Spot) -> Plan {
  require 0 <= bed < game.entry.field.beds.size

  spec landing = game.entry.field.planting(bed, spot)
  claim every other in game.plan.without(bed).plantings {
    result.plantings.has(other)
      or (other.is_under(landing) and game.entry.field.start.has_room_for(landing.cells))
  }

  var next = copy game
  _ = next.put_over(bed, spot)
  next.plan
}

// Whatever bed a cross blames is still there once the player has chosen that patch.
pub proof fn a_cross_blames_no_bed_that_leaves(
  game: Game,
  held: Held,
  soil: Cell,
  year: Year,
  reason: Reason,
  bed: Planting,
) {
  spec field = game.entry.field
  spec plan = game.plan.without(held.bed)

  require 0 <= held.bed < field.beds.size, soil.is_inside(plan.side)
  require reasons_for_cross(held, soil, year, plan, field).has(reason), reason.other_bed() == bed

  spec landing = aim(held, soil, year, plan, field)
  claim if plan_after(game, held.bed, landing.spot) returns after { after.plantings.has(bed) }

  prove plan.plantings.has(bed)
  prove landing == field.planting(held.bed, landing.spot)
  prove not (bed.is_under(landing) and field.start.has_room_for(landing.cells))
}

// What's against a crop on one patch while every bed is where it is. There's nothing if the soil
// isn't bare.
fn reasons_if_no_bed_leaves(
  crop: Crop,
  soil: Cell,
  year: Year,
  plan: Plan,
  ground: Ground,
) -> List<Reason> {
  require soil.is_inside(plan.side)
  claim every reason: Reason {
    result.has(reason)
      == (plan.crop_on(soil, year) is none and is_true(reason, crop, soil, year, plan, ground))
  }

  claim every at in 1..result.size { rank(result[at - 1]) < rank(result[at]) }

  if plan.crop_on(soil, year) is not none { return [] }
  clashes(crop, soil, year, plan) + soakings(crop, soil, year, plan, ground)
}

fn clashes(crop: Crop, soil: Cell, year: Year, plan: Plan) -> List<Reason> {
  if soil.turned(1, plan.side) == soil {
    rule = succession_rule(crop, crop) else return []
    return [Reason { rule, trouble: :follows_itself }]
  }

  var reasons = List<Reason>()
  if plan.planting_on(soil, year_before(year)) is some(bed) {
    if succession_rule(crop, bed.crop) is some(rule) {
      reasons.push(Reason { rule, trouble: :follows(bed) })
    }
  }

  if plan.planting_on(soil, year_after(year)) is some(bed) {
    if succession_rule(bed.crop, crop) is some(rule) {
      reasons.push(Reason { rule, trouble: :is_followed_by(bed) })
    }
  }

  reasons
}

fn soakings(crop: Crop, soil: Cell, year: Year, plan: Plan, ground: Ground) -> List<Reason> {
  require soil.is_inside(plan.side)
  claim every reason: Reason {
    result.has(reason) == (rank(reason) > 0 and is_true(reason, crop, soil, year, plan, ground))
  }

  claim every at in 1..result.size { rank(result[at - 1]) < rank(result[at]) }

  drawn_at = soil.turned(opposite(year.turns), plan.side)
  var reasons = List<Reason>()
  for at, wet_year in Year.all {
    // The list has the reasons of the years so far, in order.
    invariant every i in 1..reasons.size { rank(reasons[i - 1]) < rank(reasons[i]) }
    invariant every reason: Reason {
      reasons.has(reason)
        == (0 < rank(reason) <= at and is_true(reason, crop, soil, year, plan, ground))
    }

    patch = drawn_at.turned(wet_year.turns, plan.side)
    if wetness_rule(crop, ground.wetness(patch, wet_year)) is some(rule) {
      reasons.push(Reason { rule, trouble: :meets_water(patch, wet_year) })
    }
  }

  reasons
}

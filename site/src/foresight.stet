// What a farmer could tell in advance about planting one crop on one patch.
import ./crops { Crop, Rule, succession_rule, wetness_rule }
import ./grid { Cell, Year, cells_of, opposite, year_after, year_before }
import ./ground { Ground }
import ./plan { Plan, Planting }

// What would go wrong for a crop, or for the bed that comes after it.
pub type Trouble =
  | follows(Planting)
  | follows_itself
  | is_followed_by(Planting)
  | meets_water(patch: Cell, year: Year)

pub data Reason { rule: Rule, trouble: Trouble }

// The bare soil on which planting this crop, in the year that's showing, would cost some harvest.
// That may be its own, in any year, or that of the crop which follows it.
pub fn unsuited_soil(crop: Crop, year: Year, plan: Plan, ground: Ground) -> List<Cell> {
  cells_of(plan.side).filter(soil => not reasons_against(crop, soil, year, plan, ground).is_empty())
}

// Why it would, on one patch. There's no reason if the soil isn't bare.
pub fn reasons_against(
  crop: Crop,
  soil: Cell,
  year: Year,
  plan: Plan,
  ground: Ground,
) -> List<Reason> {
  if plan.crop_on(soil, year) is not none { return [] }
  clashes(crop, soil, year, plan) + soakings(crop, soil, year, plan, ground)
}

fn clashes(crop: Crop, soil: Cell, year: Year, plan: Plan) -> List<Reason> {
  if soil.turned(1, plan.side) == soil {
    rule = succession_rule(crop, crop) else return []
    return [Reason { rule, trouble: :follows_itself }]
  }

  var reasons = List<Reason>()
  if plan.planting_on(soil, year_before(year)) is some(bed) {
    if succession_rule(crop, bed.crop) is some(rule) {
      reasons.push(Reason { rule, trouble: :follows(bed) })
    }
  }

  if plan.planting_on(soil, year_after(year)) is some(bed) {
    if succession_rule(bed.crop, crop) is some(rule) {
      reasons.push(Reason { rule, trouble: :is_followed_by(bed) })
    }
  }

  reasons
}

fn soakings(crop: Crop, soil: Cell, year: Year, plan: Plan, ground: Ground) -> List<Reason> {
  drawn_at = soil.turned(opposite(year.turns), plan.side)
  Year.all.filter_map(it => {
    patch = drawn_at.turned(it.turns, plan.side)
    Reason {
      rule: try wetness_rule(crop, ground.wetness(patch, it)),
      trouble: :meets_water(patch, it),
    }
  })
}

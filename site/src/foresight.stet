// What a farmer could tell in advance about planting one crop on one patch.
import ./crops { Crop }
import ./grid { Cell, Year, cells_of, opposite, year_after, year_before }
import ./ground { Ground }
import ./plan { Plan }

// The bare soil on which planting this crop, in the year that's showing, would cost some harvest.
// That may be its own, in any year, or that of the crop which follows it.
pub fn unsuited_soil(crop: Crop, year: Year, plan: Plan, ground: Ground) -> List<Cell> {
  cells_of(plan.side).filter(soil => {
    plan.crop_on(soil, year) is none
      and (clashes(crop, soil, year, plan) or gets_too_wet(crop, soil, year, plan, ground))
  })
}

fn clashes(crop: Crop, soil: Cell, year: Year, plan: Plan) -> Bool {
  if soil.turned(1, plan.side) == soil { return not crop.may_follow(crop) }
  (plan.crop_on(soil, year_before(year)) is some(previous) and not crop.may_follow(previous))
    or (plan.crop_on(soil, year_after(year)) is some(next) and not next.may_follow(crop))
}

fn gets_too_wet(crop: Crop, soil: Cell, year: Year, plan: Plan, ground: Ground) -> Bool {
  drawn_at = soil.turned(opposite(year.turns), plan.side)
  Year.all.any(it => not crop.grows_in(ground.wetness(drawn_at.turned(it.turns, plan.side), it)))
}

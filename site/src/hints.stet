// Chooses one step toward a healthy plan, keeping as much of the player's work as it can.
import ./field { Field }
import ./plan { Plan, Planting }
import ./solver { finish }

pub type Hint = plant(Planting) | lift(Planting)

// This is none if the plan is healthy already.
pub fn hint_for(plan: Plan, field: Field) -> Hint? {
  if finish(plan, field) is some(finished) {
    return :plant(try finished.plantings.get(plan.plantings.size))
  }

  // Take beds away, newest first, until the rest can be finished. The last to go was the first
  // wrong turning.
  var earlier = copy plan
  for planting in reverse plan.plantings {
    if field.is_staked(planting.bed) { continue }
    earlier = earlier.without(planting.bed)
    if finish(earlier, field) is not none { return :lift(planting) }
  }

  panic("every field has a healthy plan")
}

pub fn Hint.applied_to(self, plan: Plan) -> Plan {
  match self {
    :lift(planting) => plan.without(planting.bed)
    :plant(planting) => {
      var next = copy plan
      if not next.plant(planting) { panic("a hint is for the plan that it was asked about") }
      next
    }
  }
}

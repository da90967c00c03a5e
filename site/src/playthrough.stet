// How far the seasons have got with one plan. There's no playthrough of a plan that has bare soil.
import ./grid { Year }
import ./plan { Plan }

pub type Playthrough { pub readonly plan: Plan, pub readonly years_reaped: Int }
  claim @plan.is_full()

pub fn Playthrough.of(plan: Plan) -> Playthrough? {
  claim (result is not none) == plan.is_full()
  claim if result is some(begun) { begun.plan == plan and begun.years_reaped == 0 }

  if plan.is_full() { Playthrough { plan, years_reaped: 0 } } else { none }
}

// The same playthrough, once this year's harvest is in.
pub fn Playthrough.after(self, year: Year) -> Playthrough {
  claim result.plan == @plan and result.years_reaped == year.number

  Playthrough { ..self, years_reaped: year.number }
}

// A harvest says nothing about any plan but the one that was played.
pub fn Playthrough.years_reaped_of(self, plan: Plan) -> Int {
  claim result == if plan == @plan { @years_reaped } else { 0 }
  claim result == 0 or plan.is_full()

  if plan == @plan { @years_reaped } else { 0 }
}

// Gathers failures into mistakes, by the beds and the rule that are to blame for them.
import ./crops { Rule }
import ./grid { Cell, year_before }
import ./harvest { Failure }
import ./plan { Plan, Planting }

// `bed` breaks `rule`, by following `followed`, which may be itself, or else by standing in water.
pub data Blame { rule: Rule, bed: Planting, followed: Planting? }

pub data Mistake { blame: Blame, failures: List<Failure> }

fn blame_for(failure: Failure, plan: Plan) -> Blame {
  bed = plan.planting_on(failure.cell, failure.year) else panic("only a bed can fail")
  before = plan.planting_on(failure.cell, year_before(failure.year))
  Blame { rule: failure.rule, bed, followed: if failure.previous is none { none } else { before } }
}

// `failures` are some of this plan's. The costliest mistake comes first, and ties go by whose first
// failure does.
pub fn mistakes_among(failures: [Failure], plan: Plan) -> List<Mistake> {
  groups = failures.group_by(failure => blame_for(failure, plan))
  groups.map((blame, its) => Mistake { blame, failures: its }).sorted_by(it => -it.cost())
}

// How many harvests it costs. No harvest fails twice in one mistake.
pub fn Mistake.cost(self) -> Int { @failures.size }

// The bed that's followed, unless that's the one that fails.
pub fn Mistake.other_bed(self) -> Planting? {
  if @blame.followed == @blame.bed { none } else { @blame.followed }
}

// The patches whose water is to blame.
pub fn Mistake.water(self) -> List<Cell> {
  var patches = List<Cell>()
  for failure in @failures {
    if failure.previous is none { patches.push_unique(failure.cell) }
  }

  patches
}

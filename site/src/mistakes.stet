// Gathers failures into mistakes, by the beds and the rule that are to blame for them.
import ./crops { Rule }
import ./grid { Cell, Year, year_before }
import ./ground { Ground }
import ./harvest { Failure, is_real }
import ./plan { Plan, Planting, visits }

// `bed` breaks `rule`, by following `followed`, which may be itself, or else by standing in water.
pub data Blame { rule: Rule, bed: Planting, followed: Planting? }

pub data Mistake { blame: Blame, failures: List<Failure> }

// Whether a failure comes of this. The bed is on its patch in its year, and the one that's followed
// was there the year before.
spec fn explains(blame: Blame, failure: Failure, plan: Plan) -> Bool {
  blame.rule == failure.rule
    and plan.planting_on(failure.cell, failure.year) == blame.bed
    and if failure.previous is none {
      blame.followed is none
    } else {
      blame.followed == plan.planting_on(failure.cell, year_before(failure.year))
    }
}

// Whether a mistake has some failures, and they're just those of these that come of its blame.
spec fn is_whole(mistake: Mistake, failures: [Failure], plan: Plan) -> Bool {
  0 < mistake.failures.size
    and mistake.failures.size == failures.count(failure => explains(mistake.blame, failure, plan))
    and every failure: Failure {
      mistake.failures.has(failure)
        == (failures.has(failure) and explains(mistake.blame, failure, plan))
    }
}

fn blame_for(failure: Failure, plan: Plan) -> Blame {
  claim every blame: Blame { explains(blame, failure, plan) == (blame == result) }

  bed = plan.planting_on(failure.cell, failure.year) else panic("only a bed can fail")
  before = plan.planting_on(failure.cell, year_before(failure.year))
  Blame { rule: failure.rule, bed, followed: if failure.is_from_water() { none } else { before } }
}

// `failures` are some of this plan's. The costliest mistake comes first, and ties go by whose first
// failure does.
pub fn mistakes_among(failures: [Failure], plan: Plan) -> List<Mistake> {
  claim every failure in failures { result.count(mistake => mistake.failures.has(failure)) == 1 }
  claim every mistake in result { is_whole(mistake, failures, plan) }
  claim every at in 1..result.size { result[at - 1].failures.size >= result[at].failures.size }

  gathered(failures, plan).sorted_by(mistake => -mistake.cost())
}

// They're in the order of their first failures.
fn gathered(failures: [Failure], plan: Plan) -> List<Mistake> {
  claim every failure in failures { result.count(mistake => mistake.failures.has(failure)) == 1 }
  claim every mistake in result { is_whole(mistake, failures, plan) }

  var mistakes = List<Mistake>()
  for at, failure in failures {
    // Each blame so far has one mistake, with all of its failures so far.
    invariant mistakes.all_distinct(mistake => mistake.blame)
    invariant every mistake in mistakes { is_whole(mistake, failures[..at], plan) }
    invariant every done in failures[..at] {
      any mistake in mistakes { explains(mistake.blame, done, plan) }
    }

    blame = blame_for(failure, plan)
    if mistakes.find_where(mistake => mistake.blame == blame) is some(found) {
      mistakes[found].failures.push(failure)
    } else {
      mistakes.push(Mistake { blame, failures: [failure] })
    }
  }

  mistakes
}

// How many harvests it costs. No harvest fails twice in one mistake.
pub fn Mistake.cost(self) -> Int { @failures.size }

// The bed that's followed, unless that's the one that fails.
pub fn Mistake.other_bed(self) -> Planting? {
  if @blame.followed == @blame.bed { none } else { @blame.followed }
}

// The patches whose water is to blame.
pub fn Mistake.water(self) -> List<Cell> {
  claim every cell: Cell {
    result.has(cell) == @failures.any(failure => failure.cell == cell and failure.previous is none)
  }

  var patches = List<Cell>()
  for failure in @failures {
    if failure.is_from_water() { patches.push_unique(failure.cell) }
  }

  patches
}

// How a patch comes into a mistake. A bed that follows itself is only the failing one.
pub type Part = failing_bed | followed_bed | water

// A patch's parts in the year that's showing. It has two if one of the beds is on the water.
pub fn Mistake.parts_of(self, soil: Cell, year: Year, plan: Plan) -> List<Part> {
  bed = plan.planting_on(soil, year)
  Part.all.filter(part => match part {
    :failing_bed => bed == @blame.bed
    :followed_bed => bed is not none and bed == @other_bed()
    :water => @water().has(soil)
  })
}

// A player would hate to move a bed that did no wrong. So whatever is blamed for a real failure is
// in the plan, and its crop can't follow the other bed's, or can't stand that patch's water.
pub proof fn no_bed_is_wrongly_blamed(blame: Blame, failure: Failure, plan: Plan, ground: Ground) {
  require is_real(failure, plan, ground), explains(blame, failure, plan)
  claim plan.plantings.has(blame.bed) and visits(blame.bed, failure.cell, failure.year, plan.side)
  claim match blame.followed {
    some(followed) => plan.plantings.has(followed)
      and visits(followed, failure.cell, year_before(failure.year), plan.side)
      and not blame.bed.crop.may_follow(followed.crop)
    none => not blame.bed.crop.grows_in(ground.wetness(failure.cell, failure.year))
  }
}

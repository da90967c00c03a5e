// Runs a plan through its four years, and finds each harvest that fails.
import ./crops { Crop, Rule, succession_rule, wetness_rule }
import ./grid { Cell, Side, Year, cells_of, is_read_before, year_before }
import ./ground { Ground }
import ./plan { Plan, one_crop_each_year }

// `crop` failed on this cell of soil in `year`. If the crop of the year before is to blame, that's
// `previous`, and otherwise the ground was too wet.
pub data Failure { cell: Cell, year: Year, crop: Crop, previous: Crop?, rule: Rule }

pub fn Failure.is_from_water(self) -> Bool { @previous is none }

// Whether all that a failure says is true of this plan.
pub spec fn is_real(failure: Failure, plan: Plan, ground: Ground) -> Bool {
  opaque
  (cell, year, crop) = (failure.cell, failure.year, failure.crop)
  cell.is_inside(plan.side) and plan.crop_on(cell, year) == crop and match failure.previous {
    some(previous) => plan.crop_on(cell, year_before(year)) == previous
      and succession_rule(crop, previous) == failure.rule
    none => wetness_rule(crop, ground.wetness(cell, year)) == failure.rule
  }
}

// A patch that breaks two rules in a year has the one about the crop before listed first.
spec fn is_listed_before(a: Failure, b: Failure) -> Bool {
  if a.year != b.year { return a.year.number < b.year.number }
  if a.cell != b.cell { return is_read_before(a.cell, b.cell) }
  a.previous is not none and b.previous is none
}

// Nothing comes before itself, so a list that's in order has no failure twice.
spec fn is_in_order(failures: [Failure]) -> Bool {
  every j in 0..failures.size {
    every i in 0..j { is_listed_before(failures[i], failures[j]) }
  }
}

// Every failure, year by year and then in reading order. Soil that's bare in an unfinished plan
// breaks no rule, so this also warns of trouble while the plan is being made.
pub fn failures_of(plan: Plan, ground: Ground) -> List<Failure> {
  claim every failure: Failure { result.has(failure) == is_real(failure, plan, ground) }
  claim is_in_order(result)
  claim result.all_distinct(failure => failure)

  Year.all.flat_map(year => failures_in(year, plan, ground))
}

fn failures_in(year: Year, plan: Plan, ground: Ground) -> List<Failure> {
  claim every failure: Failure {
    result.has(failure) == (failure.year == year and is_real(failure, plan, ground))
  }

  claim is_in_order(result)

  cells = cells_of(plan.side)
  var failures = List<Failure>()
  for at, cell in cells {
    // The list has the failures of the cells so far, which are all read before this one.
    invariant is_in_order(failures)
    invariant every failure: Failure {
      failures.has(failure)
        == (cells[..at].has(failure.cell)
          and failure.year == year
          and is_real(failure, plan, ground))
    }

    failures.append(failures_on(cell, year, plan, ground))
  }

  failures
}

fn failures_on(cell: Cell, year: Year, plan: Plan, ground: Ground) -> List<Failure> {
  require cell.is_inside(plan.side)
  claim every failure: Failure {
    result.has(failure)
      == (failure.cell == cell and failure.year == year and is_real(failure, plan, ground))
  }

  claim is_in_order(result)

  crop = plan.crop_on(cell, year) else return []
  var failures = List<Failure>()
  if plan.crop_on(cell, year_before(year)) is some(previous) {
    if succession_rule(crop, previous) is some(rule) {
      failures.push(Failure { cell, year, crop, previous, rule })
    }
  }

  if wetness_rule(crop, ground.wetness(cell, year)) is some(rule) {
    failures.push(Failure { cell, year, crop, previous: none, rule })
  }

  failures
}

// A plan wins its field if it leaves no soil bare and no harvest fails.
pub fn is_healthy(plan: Plan, ground: Ground) -> Bool {
  plan.is_full() and failures_of(plan, ground).is_empty()
}

// In a healthy plan, every cell has a crop in every year, which suits its ground and may follow the
// crop of the year before.
pub proof fn healthy_keeps_the_rules(plan: Plan, ground: Ground, cell: Cell, year: Year) {
  require is_healthy(plan, ground) and cell.is_inside(plan.side)
  claim plan.crop_on(cell, year) is some(crop)
    and plan.crop_on(cell, year_before(year)) is some(previous)
    and crop.may_follow(previous)
    and crop.grows_in(ground.wetness(cell, year))

  // The soil has a crop in both years, so a broken rule would have been listed as a failure.
  one_crop_each_year(plan, cell, year)
  prove every failure: Failure { not failures_on(cell, year, plan, ground).has(failure) }
  prove failures_on(cell, year, plan, ground).is_empty()
}

// What a farmer would hate to find in a plan that was passed as healthy, on any soil in any year.
pub proof fn healthy_does_no_harm(plan: Plan, ground: Ground, cell: Cell, year: Year) {
  require is_healthy(plan, ground) and cell.is_inside(plan.side)

  spec crop = plan.crop_on(cell, year)
  claim crop == Crop.clover or plan.crop_on(cell, year_before(year)) != crop
  claim if crop == Crop.roots { ground.wetness(cell, year) == :dry }
  claim if plan.crop_on(cell, :fourth) == Crop.roots { plan.crop_on(cell, :first) != Crop.wheat }

  healthy_keeps_the_rules(plan, ground, cell, year)
}

// Whether the harvest on this soil is lost. It's worded from the farm's rules, and not from the
// list of failures, so that the marks and the counts can be checked against it.
pub spec fn is_lost(cell: Cell, year: Year, plan: Plan, ground: Ground) -> Bool {
  crop = plan.crop_on(cell, year) else return false
  (plan.crop_on(cell, year_before(year)) is some(previous) and not crop.may_follow(previous))
    or not crop.grows_in(ground.wetness(cell, year))
}

pub fn has_failed(cell: Cell, year: Year, failures: [Failure]) -> Bool {
  failures.any(failure => failure.cell == cell and failure.year == year)
}

// A patch is marked as failed just when its harvest is lost.
pub proof fn the_lost_patches_are_marked(plan: Plan, ground: Ground, cell: Cell, year: Year) {
  require cell.is_inside(plan.side)
  claim has_failed(cell, year, failures_of(plan, ground)) == is_lost(cell, year, plan, ground)

  prove failures_on(cell, year, plan, ground).is_empty() == not is_lost(cell, year, plan, ground)
}

// Counts the harvests that are lost, and those that come in.
import ./crops { Crop }
import ./grid { Cell, Side, Year, cells_of }
import ./ground { Ground }
import ./harvest {
  Failure, failures_of, has_failed, is_healthy, is_lost, is_real, the_lost_patches_are_marked,
}
import ./plan { Plan, one_crop_each_year }

// How many harvests are lost in one year. A cell that breaks two rules is lost only once.
pub fn losses_in(year: Year, side: Side, failures: [Failure]) -> Int {
  cells_of(side).count(cell => has_failed(cell, year, failures))
}

pub fn total_losses(side: Side, failures: [Failure]) -> Int {
  claim result
    == losses_in(:first, side, failures)
      + losses_in(:second, side, failures)
      + losses_in(:third, side, failures)
      + losses_in(:fourth, side, failures)

  Year.all.sum(year => losses_in(year, side, failures))
}

// How many of a plan's harvests of one crop come in.
pub fn yield_of(crop: Crop, plan: Plan, failures: [Failure]) -> Int {
  Year.all.sum(year => yield_on(cells_of(plan.side), year, crop, plan, failures))
}

fn yield_on(cells: [Cell], year: Year, crop: Crop, plan: Plan, failures: [Failure]) -> Int {
  cells.count(cell => plan.crop_on(cell, year) == crop and not has_failed(cell, year, failures))
}

// What the counts ought to be, going by the farm's rules and not by any list of failures.
spec fn true_losses(cells: [Cell], year: Year, plan: Plan, ground: Ground) -> Int {
  cells.count(cell => is_lost(cell, year, plan, ground))
}

spec fn true_yield(cells: [Cell], year: Year, crop: Crop, plan: Plan, ground: Ground) -> Int {
  cells.count(cell => plan.crop_on(cell, year) == crop and not is_lost(cell, year, plan, ground))
}

pub proof fn the_counts_are_true(
  plan: Plan,
  ground: Ground,
  failures: [Failure],
  year: Year,
  crop: Crop,
) {
  require identical(failures, failures_of(plan, ground))

  spec cells = cells_of(plan.side)
  claim losses_in(year, plan.side, failures) == true_losses(cells, year, plan, ground)
  claim yield_of(crop, plan, failures)
    == Year.all.sum(it => true_yield(cells, it, crop, plan, ground))

  prove every it: Year {
    every cell in cells {
      has_failed(cell, it, failures) == is_lost(cell, it, plan, ground)
    }
  } by {
    the_lost_patches_are_marked(plan, ground, cell, it)
  }

  counts_agree(cells, :first, crop, plan, ground, failures)
  counts_agree(cells, :second, crop, plan, ground, failures)
  counts_agree(cells, :third, crop, plan, ground, failures)
  counts_agree(cells, :fourth, crop, plan, ground, failures)
}

proof fn counts_agree(
  cells: [Cell],
  year: Year,
  crop: Crop,
  plan: Plan,
  ground: Ground,
  failures: [Failure],
) {
  require every cell in cells { cell.is_inside(plan.side) }
  require every cell in cells {
    has_failed(cell, year, failures) == is_lost(cell, year, plan, ground)
  }

  claim cells.count(cell => has_failed(cell, year, failures))
    == true_losses(cells, year, plan, ground)
  claim yield_on(cells, year, crop, plan, failures) == true_yield(cells, year, crop, plan, ground)

  if cells.size > 0 { counts_agree(cells[1..], year, crop, plan, ground, failures) }
}

// In a full plan, each of the four years' harvests is either lost or in a basket, and never both.
pub proof fn every_harvest_is_counted_once(plan: Plan, failures: [Failure]) {
  require plan.is_full()
  claim total_losses(plan.side, failures) + Crop.all.sum(crop => yield_of(crop, plan, failures))
    == 4 * plan.side * plan.side

  prove every year: Year {
    every cell in cells_of(plan.side) { plan.crop_on(cell, year) is not none }
  } by {
    one_crop_each_year(plan, cell, year)
  }

  counts_add_up(cells_of(plan.side), :first, plan, failures)
  counts_add_up(cells_of(plan.side), :second, plan, failures)
  counts_add_up(cells_of(plan.side), :third, plan, failures)
  counts_add_up(cells_of(plan.side), :fourth, plan, failures)
}

proof fn counts_add_up(cells: [Cell], year: Year, plan: Plan, failures: [Failure]) {
  require every cell in cells {
    cell.is_inside(plan.side) and plan.crop_on(cell, year) is not none
  }

  claim cells.size
    == cells.count(cell => has_failed(cell, year, failures))
      + yield_on(cells, year, :beans, plan, failures)
      + yield_on(cells, year, :wheat, plan, failures)
      + yield_on(cells, year, :roots, plan, failures)
      + yield_on(cells, year, :clover, plan, failures)

  if cells.size > 0 { counts_add_up(cells[1..], year, plan, failures) }
}

// The report says that all of a full plan's harvests came in just when that plan wins.
pub proof fn no_losses_means_healthy(plan: Plan, ground: Ground) {
  require plan.is_full()

  spec failures = failures_of(plan, ground)
  claim is_healthy(plan, ground) == (total_losses(plan.side, failures) == 0)

  if failures.size > 0 {
    spec first = failures[0]
    prove failures.has(first) and is_real(first, plan, ground)
    prove cells_of(plan.side).has(first.cell) and has_failed(first.cell, first.year, failures)
  }
}

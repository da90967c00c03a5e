import ./beds { Bed, Spot }
import ./plan { Planting }
import ./tally { losses_in, total_losses, yield_of }
import ./wording { place_and_years, what_happened }

// A plan of one-cell beds, in reading order.
fn plan_of(side: Side, crops: [Crop?]) -> Plan {
  var plan = Plan(side)
  for number, handle in cells_of(side) {
    if crops[number] is some(crop) {
      expect plan.plant(Planting.of(number, Bed.of(crop, [handle]), Spot { handle, turns: 0 }))
    }
  }

  plan
}

fn report(plan: Plan, ground: Ground) -> List<Text> {
  failures_of(plan, ground).map(it => "{place_and_years(it)}: {what_happened(it)}, {it.rule.title}")
}

fn four_course() -> Plan { plan_of(2, [:clover, :beans, :wheat, :roots]) }

test "clover, wheat, roots and beans is healthy, and the other way round isn't" {
  expect is_healthy(four_course(), Ground {})
  expect not is_healthy(plan_of(2, [:clover, :wheat, :beans, :roots]), Ground {})
}

test "a bad step fails once on each cell that it visits, even from year 4 to year 1" {
  expect report(plan_of(2, [:beans, :clover, :clover, :clover]), Ground {}) == [
    "A1, year 4 → year 1: Beans after clover, Bean blight",
    "B1, year 1 → year 2: Beans after clover, Bean blight",
    "B2, year 2 → year 3: Beans after clover, Bean blight",
    "A2, year 3 → year 4: Beans after clover, Bean blight",
  ]
}

test "a marsh is wet whenever roots come, and a flood only in its year" {
  var ground = Ground {}
  ground.water[Cell { column: 0, row: 0 }] = :marsh
  ground.water[Cell { column: 1, row: 0 }] = :flood(:third)
  ground.water[Cell { column: 1, row: 1 }] = :flood(:second)
  expect report(four_course(), ground)
    == ["A1, year 3: Roots in a marsh, Marsh rot", "B1, year 3: Wheat in a flood, Flood water"]
}

test "a cell that breaks two rules names both, and loses one harvest" {
  plan = plan_of(2, [:roots, :clover, :clover, :clover])
  var ground = Ground {}
  ground.water[Cell { column: 0, row: 0 }] = :marsh
  failures = failures_of(plan, ground)
  expect failures[..2].map(failure => failure.rule) == [:wireworm, :marsh_rot]
  expect Crop.all.map(crop => yield_of(crop, plan, failures)) == [0, 0, 0, 12]
  expect losses_in(:first, 2, failures) == 1 and total_losses(2, failures) == 4
}

test "an unfinished plan isn't healthy, though nothing in it has failed" {
  plan = plan_of(2, [:clover, none, :wheat, none])
  expect failures_of(plan, Ground {}).is_empty() and not is_healthy(plan, Ground {})
}

// This turns a whole picture as one would a sheet of paper, and shares no code with the grid's.
fn turned_picture(picture: [Crop]) -> List<Crop> {
  [6, 3, 0, 7, 4, 1, 8, 5, 2].map(from => picture[from])
}

test "the failures are those found by turning a picture by hand" (crops: [Crop; 9]) {
  var expected = List<(Int, Int)>()
  var picture: List<Crop> = crops.map(crop => crop)
  for year in [2, 3, 4, 1] {
    next = turned_picture(picture)
    for at in 0..9 {
      if not next[at].may_follow(picture[at]) { expected.push((year, at)) }
    }

    picture = next
  }

  failures = failures_of(plan_of(3, crops.map(crop => some(crop))), Ground {})
  expect failures.map(it => (it.year.number, it.cell.row * 3 + it.cell.column)) == expected.sorted()
}

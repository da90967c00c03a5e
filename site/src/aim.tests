import random
import ./game { Game }
import ./grid { cells_of }
import ./sample_games { answer_to, jumble }
import ./wild

test "a bed that's picked up and put down on the same soil hasn't moved" (year: Year, seed: u8) {
  field = wild.field(5, seed)
  plan = answer_to(field)
  for soil in cells_of(5) {
    planting = plan.planting_on(soil, year) else panic("the plan is full")
    held = held_from(planting, soil, year, field)
    expect aim(held, soil, year, Plan(5), field) == planting
  }
}

test "a bed that's aimed over the fence slides back in" {
  field = Field.drawn("b1 b1 b1\nc1 c1 c1\nc1 c1 c1")
  planting = aim(Held { bed: 0 }, Cell { column: 2, row: 1 }, :first, field.start, field)
  expect planting.cells.map(cell => cell.name()) == ["A2", "B2", "C2"]
}

// A slow model of `aim`, which tries every place on the screen for the bed as it faces. Of those
// that cover the soil inside the fence, it prefers the ones with room, and keeps those that slide
// the least and miss the stakes. There are none if the bed is refused.
fn landings(held: Held, soil: Cell, year: Year, plan: Plan, field: Field) -> List<List<Cell>> {
  shape = field.beds[held.bed].shape.map(block => block.minus(held.grip).spun(held.turns))
  inside = cells_of(plan.side)
    .map(grip => (grip.distance_squared(soil), shape.map(it => it.plus(grip))))
    .filter(((_, cells)) => cells.has(soil) and cells.all(cell => cell.is_inside(plan.side)))
  with_room = inside.filter(((_, cells)) => cells.all(cell => plan.crop_on(cell, year) is none))
  choices = if with_room.is_empty() { inside } else { with_room }
  least = choices.map(((slide, _)) => slide).min()
  choices
    .filter(((slide, _)) => slide == least)
    .map(((_, cells)) => cells)
    .filter(cells => cells.all(cell => field.start.crop_on(cell, year) is none))
}

// The beds on some soil, in the order that a reader of the whole field would meet them.
fn beds_on(cells: [Cell], year: Year, plan: Plan) -> List<Planting> {
  var beds = List<Planting>()
  for soil in cells_of(plan.side) {
    bed = plan.planting_on(soil, year) else continue
    if cells.any(cell => plan.planting_on(cell, year) == bed) { beds.push_unique(bed) }
  }

  beds
}

fn check_move(game: Game, held: Held, soil: Cell, year: Year) {
  (field, plan) = (game.entry.field, game.plan.without(held.bed))
  allowed = landings(held, soil, year, plan, field)
  landing = aim(held, soil, year, plan, field)
  leaving = displaced_by(landing, year, plan, field)
  var next = copy game
  if next.put_over(held.bed, landing.spot) {
    cells = landing.soil_in(year, plan.side)
    expect allowed.has(cells) and leaving == beds_on(cells, year, plan)
    expect next.plan.plantings == plan.plantings.filter(bed => not leaving.has(bed)) + [landing]
  } else {
    expect allowed.is_empty() and leaving.is_empty() and next == game
  }
}

test "a bed lands, and others leave, as trying every place says" {
  (side, seed) = (each(4..=7), each(0..4))
  game = jumble(side, seed, beds: each(1, 3, 12))
  field = game.entry.field
  var rng = random.new(seed)
  for number, bed in field.beds {
    if field.is_staked(number) { continue }
    for soil in cells_of(side) {
      held = Held { bed: number, turns: rng.below(4), grip: bed.shape[rng.below(bed.shape.size)] }
      check_move(game, held, soil, Year.all[rng.below(4)])
    }
  }
}

// The beans are a C, held by the middle of its back, and the wheat is on the patch that's chosen.
// To cover that from inside the right fence, the C has to slide a row, either up or down.
test "of two equal slides, a bed takes the one that misses the stakes" {
  (top, bottom, first_patch) = each(("C1", "c2", "D3"), ("c1", "C2", "D1"))
  field = Field.drawn("""
    b1 b1 r1 {top} {top}
    b1 w1 r1 r1 r1
    b1 b1 r1 r1 r1
    c3 c3 c3 c3 c3
    c3 c3 c3 {bottom} {bottom}
    """)

  soil = Cell { column: 4, row: 2 }
  var plan = copy field.start
  expect plan.plant(field.planting(1, Spot { handle: soil, turns: 0 }))
  landing = aim(Held { bed: 0, turns: 3 }, soil, :first, plan, field)
  expect landing.first_patch(:first, 5).name() == first_patch
}

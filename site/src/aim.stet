// Works out where a bed that's being held would land.
import ./beds { Spot }
import ./field { Field }
import ./grid { Cell, Side, Turns, Year, is_read_before, opposite }
import ./plan { Plan, Planting }

// A bed in the player's hand. `turns` is how it faces on the screen, whichever year is showing, and
// `grip` is the block of its shape that it's held by.
pub data Held { bed: Int, turns: Turns = 0, grip: Cell = Cell { column: 0, row: 0 } }

// The bed on this soil, as it would be held if it were picked up there.
pub fn held_from(planting: Planting, soil: Cell, year: Year, field: Field) -> Held {
  seen = planting.spot.turned(year.turns, field.side())
  Held {
    bed: planting.bed,
    turns: seen.turns,
    grip: soil.minus(seen.handle).spun(opposite(seen.turns)),
  }
}

// The planting that puts one of the bed's blocks on this soil.
fn Held.landing(self, block: Cell, soil: Cell, year: Year, side: Side, field: Field) -> Planting {
  claim if field.beds[@bed].shape.has(block) { result.soil_in(year, side).has(soil) }
  claim result == field.planting(@bed, result.spot)

  seen = Spot.placing(block, soil, @turns)
  field.planting(@bed, seen.turned(opposite(year.turns), side))
}

// The planting that puts the grip on this soil. If there's no room for that, the bed slides as
// little as it can to fit while still covering the soil, so that a rough aim is good enough.
// If it fits nowhere, it goes over the beds in its way, and only the fence makes it slide.
pub fn aim(held: Held, soil: Cell, year: Year, plan: Plan, field: Field) -> Planting {
  // It covers the soil, and it's only aimed at other beds if no block has room on that soil.
  claim result.soil_in(year, plan.side).has(soil)
  claim plan.has_room_for(result.cells) == any block in field.beds[held.bed].shape {
    plan.has_room_for(held.landing(block, soil, year, plan.side, field).cells)
  }

  // A move is asked for by its spot, and that gives the very bed that was shown.
  claim result == field.planting(held.bed, result.spot)

  blocks = field.beds[held.bed].shape.sorted_by(block => block.distance_squared(held.grip))
  plantings = blocks.map(block => held.landing(block, soil, year, plan.side, field))
  prove every planting in plantings { planting.soil_in(year, plan.side).has(soil) }
  prove every planting in plantings { planting == field.planting(held.bed, planting.spot) }
  if plantings.first_where(it => plan.has_room_for(it.cells)) is some(fitting) { return fitting }

  unslid = plantings[0]
  inside = plantings.filter(it => it.cells.all(cell => cell.is_inside(plan.side)))
  least = inside.map(it => slide_between(unslid, it)).min()
  nearest = inside.filter(it => slide_between(unslid, it) == least)
  nearest.first_where(it => field.can_plant_over(it.cells)) else unslid
}

fn slide_between(from: Planting, to: Planting) -> Int {
  from.spot.handle.distance_squared(to.spot.handle)
}

// The beds that a landing would send to the shed, in the reading order of their first patches.
// `plan` leaves out the bed that's landing.
pub fn displaced_by(landing: Planting, year: Year, plan: Plan, field: Field) -> List<Planting> {
  spec is_allowed = field.start.has_room_for(landing.cells)
  claim every bed: Planting {
    result.has(bed) == (is_allowed and plan.plantings.has(bed) and bed.is_under(landing))
  }

  claim every number: Int { result.count(bed => bed.bed == number) <= 1 }
  claim every at in 1..result.size {
    not is_read_before(
      result[at].first_patch(year, plan.side),
      result[at - 1].first_patch(year, plan.side),
    )
  }

  if not field.can_plant_over(landing.cells) { return [] }
  plan.plantings
    .filter(bed => bed.is_under(landing))
    .sorted_by(bed => bed.first_patch(year, plan.side).reading_order())
}

// The bed that the player is holding, and the patch of soil that they've chosen. This knows
// nothing of the mouse or the keys: pointing.stet and keys.stet say which move is wanted.
import ./aim { Held, aim, displaced_by, held_from }
import ./farm
import ./grid { Cell }
import ./plan { Planting }
import ./reaping
import ./remarks
import ./seasons
import ./spotlight
import ./wording { bed_names }

// A bed that's picked up from the field stays in the farm's plan until it's put somewhere else, so
// nothing is lost if the move is never finished.
pub var held: Held? = none

// The patch that was last clicked with an empty hand.
pub var chosen: Cell? = none

// The plan as it's drawn, which leaves out the bed in hand.
pub live plan = if @held is some(held) { farm.game.without(held.bed).plan } else { farm.plan }

pub fn choose(soil: Cell?) {
  @chosen = soil
  remarks.drop()
}

pub fn hold(bed: Held) {
  reaping.forget()
  if @held?.bed != bed.bed { spotlight.let_go() }
  @held = bed
  @chosen = none
  remarks.drop()
}

pub fn let_go() {
  @held = none
  remarks.drop()
}

pub fn start_over() {
  let_go()
  @chosen = none
}

fn turned(bed: Held) -> Held { Held { ..bed, turns: (bed.turns + 1) % 4 } }

pub fn turn_bed() { hold(turned(@held else return)) }

// A bed as it would be if it were taken from the shed now.
pub fn from_shed(bed: Int) -> Held {
  Held { bed, turns: if @held is some(held) and held.bed == bed { held.turns } else { 0 } }
}

// The bed on a patch as it would be if it were picked up there, unless it's staked.
pub fn from_field(soil: Cell) -> Held? {
  planting = try farm.plan.planting_on(soil, seasons.year)
  if farm.field.is_staked(planting.bed) { return none }
  held_from(planting, soil, seasons.year, farm.field)
}

// What a drag from a patch would carry.
pub fn grabbed_at(soil: Cell) -> Held? {
  if @held is none { from_field(soil) } else { @held }
}

pub fn pick_up(soil: Cell) {
  if from_field(soil) is some(bed) {
    hold(bed)
  } else if farm.plan.planting_on(soil, seasons.year) is not none {
    remarks.refuse("That bed is staked down, and can't be moved.")
  }
}

// Where the bed in hand would land, if it were planted on this patch.
pub fn landing_on(soil: Cell) -> Planting? { aim(try @held, soil, seasons.year, @plan, farm.field) }

// The beds that a landing would send to the shed.
pub fn in_way_of(landing: Planting) -> List<Planting> {
  displaced_by(landing, seasons.year, @plan, farm.field)
}

pub fn plant_on(soil: Cell) {
  landing = landing_on(soil) else return
  var next = copy farm.game
  if farm.plan.planting_of(landing.bed) == landing {
    let_go()
  } else if next.put_over(landing.bed, landing.spot) {
    displaced = in_way_of(landing)
    farm.change_plan(next)

    // The move is dropped if another tab has changed the plan, and then nothing went anywhere.
    if farm.plan == next.plan and not displaced.is_empty() {
      remarks.say(
        "To make room, {bed_names(displaced, seasons.year, farm.field)} went to the shed."
      )
    }
  } else {
    remarks.refuse("There's no room at {soil.name()}. Turn the bed, or try another patch.")
  }
}

pub fn return_to_shed() {
  if @held is some(held) { farm.change_plan(farm.game.without(held.bed)) }
}

// What a click on a bed in the shed leaves in hand.
pub fn after_click(bed: Int) -> Held {
  if @held is some(held) and held.bed == bed { turned(held) } else { from_shed(bed) }
}

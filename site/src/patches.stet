// An unseen button over each patch of soil, which takes the clicks and speaks to screen readers.
import ./drag
import ./farm
import ./grid { Cell, cells_of }
import ./hand
import ./marks { has_red_sign }
import ./plan { Planting }
import ./reasons { why_crossed }
import ./seasons
import ./spotlight
import ./wording { bed_names }

// The one patch that Tab stops at. The arrow keys move it.
var cursor = Cell { column: 0, row: 0 }

live tab_stop = if @cursor.is_inside(farm.side) { @cursor } else { Cell { column: 0, row: 0 } }

// Someone who takes a bed by the keyboard is brought to the field, to put it down. If the mouse is
// resting there, they start from its patch, since that's where the bed is shown.
pub fn take_focus() {
  soil = hand.pointed_at else @tab_stop
  Window.focus("patch-{soil.name()}")
  point_at(soil)
}

// A bed that's being dragged stays with its pointer, whatever the focus or another finger does.
fn point_at(soil: Cell?) {
  if not drag.is_carrying { hand.point_at(soil) }
}

fn focus_on(soil: Cell) {
  @cursor = soil
  point_at(soil)
}

table step_for(key: Str) -> Cell? {
  "ArrowLeft"  => Cell { column: -1, row: 0 }
  "ArrowRight" => Cell { column: 1, row: 0 }
  "ArrowUp"    => Cell { column: 0, row: -1 }
  "ArrowDown"  => Cell { column: 0, row: 1 }
  else         => none
}

fn move_focus(event: KeyEvent, from: Cell) {
  if event.alt or event.meta { return }
  next = from.plus(step_for(event.key) else return)
  event.prevent_default()
  if next.is_inside(farm.side) { Window.focus("patch-{next.name()}") }
}

// A bed that a key picks up is shown where it was, wherever the mouse has been.
fn click_patch(event: PointerEvent, soil: Cell) {
  if event.click_count == 0 { point_at(soil) }
  if drag.is_real_click(event) { hand.click_patch(soil) }
}

pub view Patches() {
  <div
    class="patches"
    style.--side={farm.side}
    role="group"
    aria-label="The field"
    key={farm.entry.id}
  >
    for soil in cells_of(farm.side) key soil.name() { <Patch soil={soil}/> }
  </div>
}

view Patch(soil: Cell) {
  live grabbed = if hand.held is none { hand.from_field(soil) } else { hand.held }
  live leaving = if hand.pointed_at == soil { hand.leaving } else { [] }

  <button
    id="patch-{soil.name()}"
    class="patch"
    class.is-chosen={hand.chosen == soil and hand.held is none}
    class.can-drag={@grabbed is not none}
    tabindex={if @tab_stop == soil { 0 } else { -1 }}
    aria-label={description(soil, @leaving)}
    on.click={click_patch(event, soil)}
    on.pointerdown={drag.start(event, @grabbed, :field)}
    on.pointermove={drag.move(event)}
    on.pointerup={drag.finish(event)}
    on.pointercancel={drag.cancel(event)}
    on.keydown={move_focus(event, soil)}
    on.focus={focus_on(soil)}
    on.blur={if hand.pointed_at == soil { point_at(none) }}
    on.pointerenter={point_at(soil)}
    on.pointerleave={point_at(none)}
  ></button>
}

// Such as "B3: wheat, staked, marsh".
fn description(soil: Cell, leaving: [Planting]) -> Text {
  planting = hand.plan.planting_on(soil, seasons.year)
  var text = "{soil.name()}: {planting?.crop.name else "bare"}"
  if planting is some(found) and farm.field.is_staked(found.bed) { text.add(", staked") }
  match farm.field.ground.water.get(soil) {
    some(:marsh) => text.add(", marsh")
    some(:flood(year)) => text.add(", floods in year {year.number}")
    none => {}
  }

  if has_red_sign(soil) { text.add(", harvest fails") }
  if spotlight.chosen is some(mistake) {
    if planting == mistake.blame.bed { text.add(", the failing bed") }
    if planting is not none and planting == mistake.other_bed() {
      text.add(", the bed that's followed")
    }

    if mistake.water().has(soil) { text.add(", the water to blame") }
  }

  if not leaving.is_empty() {
    text.add(", planting here sends {bed_names(leaving, seasons.year, farm.field)} to the shed")
  }

  reasons = why_crossed(soil)
  if not reasons.is_empty() { text.add(", crossed out.") }
  for (rule, words) in reasons { text.add(" {rule}: {words}.") }
  text
}

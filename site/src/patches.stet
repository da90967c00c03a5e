// An unseen button over each patch of soil, which takes the clicks and speaks to screen readers.
import ./crosses { cross_in_words }
import ./farm
import ./grid { Cell, cells_of }
import ./hand
import ./marks { has_red_sign }
import ./plan { Planting }
import ./pointing
import ./seasons
import ./spotlight
import ./wording { bed_names, part_in_words }

pub view Patches() {
  <div
    class="patches"
    style.--side={farm.side}
    role="group"
    aria-label="The field"
    key={farm.entry.id}
  >
    for soil in cells_of(farm.side) key soil.name() { <Patch soil={soil}/> }
  </div>
}

view Patch(soil: Cell) {
  live can_drag = hand.grabbed_at(soil) is not none
  live leaving = if pointing.pointed_at == soil { pointing.leaving } else { [] }

  <button
    id="patch-{soil.name()}"
    class="patch"
    class.is-chosen={hand.chosen == soil and hand.held is none}
    class.can-drag={@can_drag}
    tabindex={if pointing.tab_stop == soil { 0 } else { -1 }}
    aria-label={description(soil, @leaving)}
    on.click={pointing.click_patch(event, soil)}
    on.pointerdown={pointing.press_patch(event, soil)}
    on.pointermove={pointing.move(event)}
    on.pointerup={pointing.release(event)}
    on.pointercancel={pointing.cancel(event)}
    on.keydown={pointing.move_focus(event, soil)}
    on.focus={pointing.follow_focus(soil)}
    on.blur={pointing.lose_focus(soil)}
    on.pointerenter={pointing.point_at(soil)}
    on.pointerleave={pointing.point_at(none)}
  ></button>
}

// Such as "B3: wheat, staked, marsh".
fn description(soil: Cell, leaving: [Planting]) -> Text {
  planting = hand.plan.planting_on(soil, seasons.year)
  var text = "{soil.name()}: {planting?.crop.name else "bare"}"
  if planting is some(found) and farm.field.is_staked(found.bed) { text.add(", staked") }
  match farm.field.ground.water.get(soil) {
    some(:marsh) => text.add(", marsh")
    some(:flood(year)) => text.add(", floods in year {year.number}")
    none => {}
  }

  if has_red_sign(soil) { text.add(", harvest fails") }
  if spotlight.chosen is some(mistake) {
    for part in mistake.parts_of(soil, seasons.year, hand.plan) {
      text.add(", {part_in_words(part)}")
    }
  }

  if not leaving.is_empty() {
    text.add(", planting here sends {bed_names(leaving, seasons.year, farm.field)} to the shed")
  }

  reasons = cross_in_words(soil)
  if not reasons.is_empty() { text.add(", crossed out.") }
  for (rule, words) in reasons { text.add(" {rule}: {words}.") }
  text
}

// An unseen button over each patch of soil, which takes the clicks and speaks to screen readers.
import ./drag
import ./farm
import ./grid { Cell, cells_of }
import ./hand
import ./seasons

pub view Patches() {
  <div
    class="patches"
    style.--side={farm.side}
    role="group"
    aria-label="The field"
    key={farm.entry.id}
  >
    for soil in cells_of(farm.side) key soil.name() { <Patch soil={soil}/> }
  </div>
}

view Patch(soil: Cell) {
  live grabbed = if hand.held is none { hand.from_field(soil) } else { hand.held }

  <button
    id="patch-{soil.name()}"
    class="patch"
    class.is-chosen={hand.chosen == soil and hand.held is none}
    class.can-drag={@grabbed is not none}
    aria-label={description(soil)}
    on.click={if drag.is_real_click(event) { hand.click_patch(soil) }}
    on.pointerdown={drag.start(event, @grabbed)}
    on.pointermove={drag.move(event)}
    on.pointerup={drag.finish(event)}
    on.pointercancel={drag.cancel(event)}
    on.pointerenter={hand.point_at(soil)}
    on.pointerleave={hand.point_at(none)}
  ></button>
}

// Such as "B3: wheat, staked, marsh".
fn description(soil: Cell) -> Text {
  planting = hand.plan.planting_on(soil, seasons.year)
  var text = "{soil.name()}: {planting?.crop.name else "bare"}"
  if planting is some(found) and farm.field.is_staked(found.bed) { text.add(", staked") }
  match farm.field.ground.water.get(soil) {
    some(:marsh) => text.add(", marsh")
    some(:flood(year)) => text.add(", floods in year {year.number}")
    none => {}
  }

  text
}

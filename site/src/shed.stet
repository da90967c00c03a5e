// The shed, which has a place for each bed that the player has to plant.
import icons { Icon }
import ./art { PlantedBed }
import ./beds { bounds_of }
import ./farm
import ./grid { Turns }
import ./hand
import ./outline { cell_size }
import ./pointing
import ./reaping
import ./remarks { ShedRemark }

pub view Shed() {
  live waiting = farm.loose_beds.count(bed => not hand.plan.has_bed(bed))

  <section class="panel" aria-label="The shed">
    <header>
      <h2>"The shed"</h2>
      <span class="aside" id="waiting">"{@waiting.with_noun("bed", "beds")} to plant"</span>
    </header>
    <div class="beds" style.--side={farm.side} key={farm.entry.id}>
      for bed in farm.loose_beds { <Place bed={bed}/> }
    </div>
    <ShedRemark otherwise={what_to_do_next()}/>
    <div class="tools">
      <button class="small" disabled={hand.held is none} on.click={hand.turn_bed()}>
        <Icon name={icons.rotate_cw}/>"Turn bed"
      </button>
      <button class="small" disabled={hand.held is none} on.click={hand.return_to_shed()}>
        <Icon name={icons.warehouse}/>"To the shed"
      </button>
    </div>
  </section>
}

fn what_to_do_next() -> Text {
  if hand.held is some(held) {
    return "Choose a patch for the {farm.field.beds[held.bed].crop.name}."
  }

  if reaping.is_playing { return "The seasons are turning." }
  if reaping.has_won { return "The harvest is in, and every patch is healthy." }
  if reaping.is_over {
    return "Some harvests failed. Move a bed or two, and try again."
  }

  if farm.plan.is_full() {
    "Every patch is planted. Play the seasons to see how it does."
  } else {
    "Drag a bed onto the field, or choose a bed and then a patch."
  }
}

view Place(bed: Int) {
  live is_held = hand.held?.bed == bed
  live is_planted = hand.plan.has_bed(bed)
  live crop = farm.field.beds[bed].crop
  live size = farm.field.beds[bed].shape.size

  <button
    id="bed-{bed}"
    class="plain place"
    class.is-planted={@is_planted}
    aria-label="{@crop.title} bed of {@size} patches{if @is_planted { ", planted" } else { "" }}"
    aria-pressed={@is_held}
    on.click={pointing.click_shed_bed(event, bed)}
    on.pointerdown={pointing.press_shed_bed(event, bed)}
    on.pointermove={pointing.move(event)}
    on.pointerup={pointing.release(event)}
    on.pointercancel={pointing.cancel(event)}
  >
    <LooseBed bed={bed} turns={hand.from_shed(bed).turns}/>
  </button>
}

// The drawing keeps its height when the bed is turned, so that the shed's rows stay still.
view LooseBed(bed: Int, turns: Turns) {
  live flat = bounds_of(farm.field.beds[bed].shape)
  live cells = farm.field.beds[bed].shape.map(cell => cell.spun(turns))
  live box = bounds_of(@cells)

  <svg
    viewBox="{@box.corner.column * cell_size} {@box.corner.row * cell_size} {@box.width * cell_size} {@box.height * cell_size}"
    style.--columns={@flat.width}
    style.--rows={max(@flat.height, 2)}
    aria-hidden="true"
  >
    <PlantedBed crop={farm.field.beds[bed].crop} cells={@cells}/>
  </svg>
}

// One patch's history: what grows on it in each year, and how each step between them goes.
import icons { Icon }
import ./art { CropIcon, WaterIcon }
import ./farm
import ./grid { Cell, Year }
import ./hand
import ./harvest { has_failed }
import ./pointing
import ./reaping
import ./seasons
import ./wording { place_and_years }

pub view History() {
  <section id="history" class="panel" aria-label="Patch history">
    if hand.chosen is some(soil) {
      <PatchHistory soil={soil}/>
    } else {
      <p class="aside">"Choose any patch to see what grows there in each of the four years."</p>
    }
  </section>
}

view PatchHistory(soil: Cell) {
  <header>
    <h2>"Patch {soil.name()}"</h2>
    if hand.held is none and hand.from_field(soil) is not none {
      <button class="small" on.click={pointing.click_pick_up(event, soil)}>
        "Pick up its bed"
      </button>
    }
    <button class="small ghost icon" aria-label="Close the history" on.click={hand.choose(none)}>
      <Icon name={icons.x}/>
    </button>
  </header>
  <ol class="steps">
    for year in Year.all { <Step soil={soil} year={year} is_again={false}/> }
    <Step soil={soil} year={:first} is_again={true}/>
  </ol>
  for i, failure in reaping.known_failures.filter(it => it.cell == soil) key i {
    <p class="trouble">
      <strong>"{place_and_years(failure)}: "</strong>
      {failure.rule.wording}
    </p>
  }
}

// The first year comes again at the end, to show the step that closes the circle.
view Step(soil: Cell, year: Year, is_again: Bool) {
  live crop = hand.plan.crop_on(soil, year)
  live is_bad_step = reaping.known_failures.any(failure => {
    failure.cell == soil and failure.year == year and not failure.is_from_water()
  })

  <li
    class.is-again={is_again}
    class.is-now={year == seasons.year and not is_again}
    class.has-failed={has_failed(soil, year, reaping.known_failures)}
  >
    if year != :first or is_again {
      <span class="arrow" class.is-bad={@is_bad_step}>
        <Icon name={if @is_bad_step { icons.x } else { icons.chevron_right }}/>
      </span>
    }
    <span class="year">"Year {year.number} "</span>
    <span class="tile" aria-hidden="true">
      if @crop is some(crop) { <CropIcon crop={crop}/> }
      if farm.field.ground.wetness(soil, year) != :dry
          and farm.field.ground.water.get(soil) is some(water) {
        <span class="wet"><WaterIcon water={water}/></span>
      }
    </span>
    <span>{@crop?.name else "bare"}</span>
  </li>
}

// The row of four years under the field, each with a small picture of how the plan lies then.
import icons { Icon }
import widgets/tabs
import ./farm
import ./grid { Year }
import ./reaping
import ./seasons
import ./tally { losses_in }
import ./thumbnail { Thumbnail }

pub view Years() {
  <tabs.Tabs
    id="years"
    class="years"
    aria-label="Years"
    items={Year.all}
    selected={seasons.year}
    on.select={reaping.look_at(value)}
  >
    view label(year) {
      <Thumbnail plan={farm.plan} year={year} wet={farm.field.ground.wet_in(year)}/>
      <span class="year-name">"Year {year.number}"</span>
      <Outcome year={year}/>
    }
  </tabs.Tabs>
}

view Outcome(year: Year) {
  live lost = losses_in(year, farm.side, reaping.known_failures)

  if @lost > 0 {
    <span class="outcome is-bad">"{@lost}"<span class="sr-only">" lost"</span></span>
  } else if reaping.is_reaped(year) {
    <span class="outcome"><Icon name={icons.check}/><span class="sr-only">"healthy"</span></span>
  }
}

pub view PlayButton() {
  <button
    class="primary play"
    disabled={not reaping.can_play}
    on.click={if reaping.is_playing { reaping.skip_to_end() } else { reaping.play() }}
  >
    <Icon name={if reaping.is_playing { icons.fast_forward } else { icons.play }}/>
    if reaping.is_playing { "Skip to the end" } else { "Play the seasons" }
  </button>
}

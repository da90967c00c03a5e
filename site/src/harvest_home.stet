// The celebration when a plan has come through all four years.
import icons { Icon }
import widgets/dialog
import ./art { CropIcon }
import ./crops { Crop }
import ./farm
import ./reaping
import ./tally { yield_of }
import ./thumbnail { Thumbnail }
import ./travel

pub view HarvestHome() {
  <dialog.Dialog
    class="harvest-home"
    aria-label="Harvest home"
    on.close={reaping.stop_celebrating()}
  >
    <div class="wheel"><Thumbnail plan={farm.plan} year={:first}/></div>
    <h2>"Harvest home!"</h2>
    <p>
      "Every patch of {farm.entry.name} stayed healthy, and this plan can go on turning for ever."
    </p>
    <ul class="baskets" aria-label="Baskets from the four years">
      for crop in Crop.all {
        <li>
          <span aria-hidden="true"><CropIcon crop={crop}/></span>
          <strong>"{yield_of(crop, farm.plan, reaping.known_failures)}"</strong>
          " {crop.name}"
        </li>
      }
    </ul>
    if not farm.record.has_had_hint {
      <p class="unaided"><Icon name={icons.star}/>" Won without hints"</p>
    }
    <div class="choices">
      <button on.click={reaping.stop_celebrating()}>"Stay and look"</button>
      <button class="primary" autofocus on.click={travel.go_on()}>
        "Next field"<Icon name={icons.arrow_right}/>
      </button>
    </div>
  </dialog.Dialog>
}

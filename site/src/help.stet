// How to play.
import widgets/dialog
import widgets/shortcuts
import ./field { Field }
import ./grid { Cell, Year }
import ./keys
import ./thumbnail { Thumbnail }

const top_left = Cell { column: 0, row: 0 }

// Every bed is staked, so this field starts with its whole plan. Each of the farm's twelve has
// roots, and this has none, so it answers none of them however it's turned.
const example = Field.drawn("""
  B1 B1 W1 W1
  B1 B1 W1 W1
  W2 W2 C1 C1
  W2 W2 C1 C1
  """)

pub view Help(on.close) {
  <dialog.Dialog class="help" aria-label="How to play" on.close={on.close()}>
    <h2 tabindex="-1" autofocus>"How to play"</h2>
    <div class="parts">
      <div class="words">
        <p>
          "The farmer owns just one planting plan, and gives it a quarter turn clockwise every spring. "
          "Fill the square with beds so that every patch of soil gets a healthy sequence of crops."
        </p>
        <Example/>
        <p>
          "Each crop has to be one that may follow last year's, and year 1 follows year 4. "
          "Marshes and floods stay where they are while the plan turns over them."
        </p>
        <p>
          "Drag a bed from the shed, or choose it and then a patch. To turn it, choose it again, or "
          "right-click. Beds with pegs and twine are staked down, and can't be planted over. "
          "If a bed has no room, plant it anyway. The beds in its way go back to the shed."
        </p>
        <p>
          "Dashed outlines show where a bed will be in the other years. While “Warn me” is on, "
          "crosses mark the soil where the crop in your hand would cost a harvest. "
          "Point at a cross, with the mouse, the arrows or a bed that you're dragging, to see why."
        </p>
        <p>
          "The harvest report lists your mistakes, the costliest first. Choose one to see its beds: "
          "a solid line goes round the bed that fails, a dotted one round the bed that it follows, "
          "and a ring round any water to blame. Hints say why too, and only hints cost the star."
        </p>
      </div>
      <div>
        <h3>"Keys"</h3>
        <p class="aside">"On the field, the arrows move and Enter plants."</p>
        <shortcuts.Sheet commands={keys.commands}/>
      </div>
    </div>
    <footer><button class="primary" on.click={on.close()}>"Back to the field"</button></footer>
  </dialog.Dialog>
}

// One plan in each of its years, with a ring round the same patch of soil.
view Example() {
  plan = example.start

  <ol class="example" aria-label="What one patch grows">
    for year in Year.all {
      <li>
        <span class="ringed"><Thumbnail plan={plan} year={year}/></span>
        "Year {year.number}: {plan.crop_on(top_left, year)?.name else "bare"}"
      </li>
    }
  </ol>
}

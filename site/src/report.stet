// The harvest report, which names the patch, the years and the rule behind each failure.
import ./art { CropIcon }
import ./farm
import ./hand
import ./harvest { Failure }
import ./reaping
import ./tally { total_losses }
import ./travel

live lost = total_losses(farm.side, reaping.known_failures)

pub view Report() {
  <section id="report" class="panel" aria-label="Harvest report">
    <header>
      <h2>"Harvest report"</h2>
      <label>
        <input
          type="checkbox"
          role="switch"
          checked={farm.warns}
          on.change={farm.set_warns(checked)}
        />
        "Warn me"
      </label>
    </header>
    <p class="summary" class.is-bad={@lost > 0} role="status">{summary()}</p>
    if reaping.has_won {
      <button on.click={travel.go_on()}>"On to the next field"</button>
    }
    if @lost > 0 {
      <ul class="failures">
        for i, failure in reaping.known_failures key i { <FailureRow failure={failure}/> }
      </ul>
    }
  </section>
}

fn summary() -> Text {
  if reaping.is_playing and reaping.years_reaped == 0 { return "The first year is being sown." }
  if reaping.years_reaped > 0 {
    total = reaping.years_reaped * farm.side * farm.side
    so_far = if reaping.is_over { "" } else { " so far" }
    if @lost == 0 { return "All {total} harvests came in{so_far}." }
    return "{@lost} of {total} harvests failed{so_far}."
  }

  if not farm.warns { return "You'll find out when you play the seasons." }
  if @lost == 0 { return "Nothing that's planted breaks a rule." }
  "{@lost.with_noun("harvest", "harvests")} would fail."
}

view FailureRow(failure: Failure) {
  fn show_on_field() {
    reaping.look_at(failure.year)
    hand.choose(failure.cell)
  }

  <li>
    <button class="plain" on.click={show_on_field()}>
      <span class="picture" aria-hidden="true"><CropIcon crop={failure.crop}/></span>
      <strong>{failure.place_and_years()}</strong>
      <span class="cause">" {failure.rule.title}: {failure.what_happened().lower_ascii()}"</span>
    </button>
  </li>
}

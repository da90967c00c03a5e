// The harvest report, which lists the mistakes. The chosen one names the patch, the years and the
// rule behind each of its failures.
import icons { Icon }
import ./art { CropIcon }
import ./farm
import ./hand
import ./harvest { Failure }
import ./mistakes { Blame, Mistake }
import ./reaping
import ./seasons
import ./spotlight
import ./tally { total_losses }
import ./travel
import ./wording { blame_in_words, place_and_years, what_happened }

live lost = total_losses(farm.side, reaping.known_failures)

pub view Report() {
  <section id="report" class="panel" aria-label="Harvest report">
    <header>
      <h2>"Harvest report"</h2>
      <label>
        <input
          type="checkbox"
          role="switch"
          checked={farm.warns}
          on.change={farm.set_warns(checked)}
        />
        "Warn me"
      </label>
    </header>
    <p class="summary" class.is-bad={@lost > 0} role="status">{summary()}</p>
    if reaping.has_won {
      <button on.click={travel.go_on()}>"On to the next field"</button>
    }
    if @lost > 0 {
      <ul class="mistakes" aria-label="Mistakes">
        for mistake in spotlight.listed key key_of(mistake.blame) {
          <MistakeRow mistake={mistake}/>
        }
      </ul>
    }
  </section>
}

fn summary() -> Text {
  if reaping.is_playing and reaping.years_reaped == 0 { return "The first year is being sown." }
  if reaping.years_reaped > 0 {
    total = reaping.years_reaped * farm.side * farm.side
    so_far = if reaping.is_over { "" } else { " so far" }
    if @lost == 0 { return "All {total} harvests came in{so_far}." }
    return "{@lost} of {total} harvests failed{so_far}."
  }

  if not farm.warns { return "You'll find out when you play the seasons." }
  if @lost == 0 { return "Nothing that's planted breaks a rule." }
  "{@lost.with_noun("harvest", "harvests")} would fail."
}

fn key_of(blame: Blame) -> Text {
  "{blame.rule.name} {blame.bed.bed} {blame.followed?.bed else -1}"
}

// The report moves on a small screen, and has less room once a history is open.
task keep_choice_in_view {
  run while spotlight.chosen is not none
  restart on spotlight.chosen?.blame, hand.chosen

  await next_draw()
  Window.scroll_into_view("chosen-mistake")
}

// On a phone, the field is a long way above the years and the report's usual place.
task show_chosen_beds {
  run while spotlight.chosen is not none
  restart on spotlight.chosen?.blame, seasons.year

  show_field()
}

action show_field() {
  restart if running

  await next_draw()
  Window.scroll_into_view("fence")
}

view MistakeRow(mistake: Mistake) {
  live blame = mistake.blame
  live is_chosen = spotlight.chosen?.blame == @blame

  <li id={if @is_chosen { "chosen-mistake" } else { none }}>
    <button class="plain mistake" aria-expanded={@is_chosen} on.click={spotlight.toggle(@blame)}>
      <span class="picture" aria-hidden="true"><CropIcon crop={@blame.bed.crop}/></span>
      <span>
        <strong>"{@blame.rule.title}: "</strong>
        "{blame_in_words(@blame, seasons.year, farm.field)}, "
        <span class="cost">{mistake.cost().with_noun("harvest", "harvests")}</span>
      </span>
      <Icon name={if @is_chosen { icons.chevron_up } else { icons.chevron_down }}/>
    </button>
    if @is_chosen {
      <p class="wording">{@blame.rule.wording}</p>
      <ul class="failures" aria-label="Its failures">
        for i, failure in mistake.failures key i { <FailureRow failure={failure}/> }
      </ul>
    }
  </li>
}

view FailureRow(failure: Failure) {
  fn show_on_field() {
    reaping.look_at(failure.year)
    hand.choose(failure.cell)
    show_field()
  }

  <li>
    <button class="plain" on.click={show_on_field()}>
      <span class="picture" aria-hidden="true"><CropIcon crop={failure.crop}/></span>
      <strong>{place_and_years(failure)}</strong>
      <span class="cause">" {failure.rule.title}: {what_happened(failure).lower_ascii()}"</span>
    </button>
  </li>
}

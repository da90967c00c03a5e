// Plays the four seasons, and keeps track of which failures the player has been told about.
import ./farm
import ./grid { Year }
import ./hand
import ./harvest { failures_of }
import ./seasons

const growing_time = 1200ms

// How many years have been harvested since the plan was last touched.
pub var years_reaped = 0

pub var is_celebrating = false

pub live is_playing = play_out.running
pub live is_over = @years_reaped == Year.all.size and not @is_playing
pub live can_play = hand.plan.is_full()

live all_failures = failures_of(hand.plan, farm.field.ground)
pub live known_failures = @all_failures.filter(failure => is_known(failure.year))
pub live has_won = @is_over and @all_failures.is_empty()

pub fn is_reaped(year: Year) -> Bool { year.number <= @years_reaped }

pub fn is_known(year: Year) -> Bool { is_reaped(year) or (farm.warns and not @is_playing) }

pub fn play() {
  if @can_play { play_out() }
}

action play_out() {
  skip if running

  hand.drop_remark()
  @years_reaped = 0
  for year in Year.all {
    await turn_to(year)
    @years_reaped = year.number
    await sleep(growing_time)
  }

  await turn_to(:first)
  bring_harvest_home()
}

fn turn_to(year: Year) {
  if year == seasons.year { return }
  seasons.show(year)
  await sleep(seasons.turning_time)
}

pub fn skip_to_end() {
  if not @is_playing { return }
  play_out.stop()
  bring_harvest_home()
}

fn bring_harvest_home() {
  @years_reaped = Year.all.size
  @is_celebrating = farm.record_win()
}

pub fn stop_celebrating() { @is_celebrating = false }

// Someone who picks a year for themselves has stopped watching.
pub fn look_at(year: Year) {
  skip_to_end()
  seasons.show(year)

  // A remark may name a patch, which is another patch once the plan has turned.
  hand.drop_remark()
}

// A harvest says nothing about a plan that has changed since.
pub fn forget() {
  play_out.stop()
  @years_reaped = 0
  @is_celebrating = false
}

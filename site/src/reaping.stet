// Plays the four seasons, and keeps track of which failures the player has been told about.
import ./farm
import ./grid { Year }
import ./hand
import ./harvest { failures_of, is_healthy }
import ./playthrough { Playthrough }
import ./remarks
import ./seasons
import ./spotlight

const growing_time = 1200ms

var playthrough: Playthrough? = none

pub var is_celebrating = false

// How many years have been harvested since the plan was last touched.
pub live years_reaped = @playthrough?.years_reaped_of(hand.plan) else 0

pub live is_playing = play_out.running
pub live is_over = @years_reaped == Year.all.size and not @is_playing
pub live can_play = hand.plan.is_full()

live all_failures = failures_of(hand.plan, farm.field.ground)
pub live known_failures = @all_failures.filter(failure => is_known(failure.year))
pub live has_won = @is_over and @all_failures.is_empty()

// Whatever lifts a bed or changes the plan has to stop the seasons, and throw their result away.
tested claim if @is_playing { @playthrough is not none }
tested claim if @playthrough is some(played) { played.plan == hand.plan and hand.held is none }
tested claim if @is_celebrating { is_healthy(farm.plan, farm.field.ground) }

pub fn is_reaped(year: Year) -> Bool { year.number <= @years_reaped }

pub fn is_known(year: Year) -> Bool { is_reaped(year) or (farm.warns and not @is_playing) }

pub fn play() {
  if Playthrough.of(hand.plan) is some(begun) { play_out(begun) }
}

action play_out(begun: Playthrough) {
  skip if running

  remarks.drop()
  spotlight.let_go()
  @playthrough = copy begun
  for year in Year.all {
    await turn_to(year)
    @playthrough = begun.after(year)
    await sleep(growing_time)
  }

  await turn_to(:first)
  bring_harvest_home()
}

fn turn_to(year: Year) {
  if year == seasons.year { return }
  seasons.show(year)
  await sleep(seasons.turning_time)
}

pub fn skip_to_end() {
  if not @is_playing { return }
  play_out.stop()
  bring_harvest_home()
}

fn bring_harvest_home() {
  @playthrough = @playthrough?.after(:fourth)
  @is_celebrating = farm.record_win()
}

pub fn stop_celebrating() { @is_celebrating = false }

// Someone who picks a year for themselves has stopped watching.
pub fn look_at(year: Year) {
  skip_to_end()
  seasons.show(year)

  // A remark may name a patch, which is another patch once the plan has turned.
  remarks.drop()
}

// A harvest says nothing about a plan that has changed since.
pub fn forget() {
  play_out.stop()
  @playthrough = none
  @is_celebrating = false
}

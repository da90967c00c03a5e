// Whole sessions on the first field, in two tabs, with the rules checked on the screen after each
// step. These also give the tested claims in reaping.stet their odd orders of events.
import random
import test_tabs { BrowserTab, css, open_tab, wait }
import ./grid { Year }
import ./playing {
  bed, miss_a_save, patch, plant_blighted, plant_healthy, saved_text, showing_year, summary,
}
import ./sample_games { beans, wheat }

with test_tabs

type Step =
  | take_wheat
  | take_beans
  | click_top_left
  | click_top_right
  | click_bottom_left
  | click_bottom_right
  | turn
  | to_shed
  | let_go
  | undo
  | redo
  | hint
  | clear
  | next_year
  | play
  | pause
  | long_pause
  | reload

fn take_step(tab: BrowserTab, step: Step) {
  match step {
    :take_wheat => tab.click(bed(wheat))
    :take_beans => tab.click(bed(beans))
    :click_top_left => tab.click(patch("A1"))
    :click_top_right => tab.click(patch("D1"))
    :click_bottom_left => tab.click(patch("A4"))
    :click_bottom_right => tab.click(patch("D4"))
    :turn => tab.press("r")
    :to_shed => tab.press("backspace")
    :let_go => tab.press("escape")
    :undo => tab.press("ctrl+z")
    :redo => tab.press("ctrl+shift+z")
    :hint => tab.click("Hint")
    :clear => if tab.is_enabled("Clear") { tab.click("Clear") }
    :next_year => tab.press("y")
    :play => tab.press("p")
    :pause => wait(2s)
    :long_pause => wait(10s)
    :reload => tab.reload()
  }
}

fn start_seasons(tab: BrowserTab, is_healthy: Bool = true) {
  tab.press("escape")
  take_step(tab, :clear)
  tab.click(css("[role=tab]:first-child"))
  if is_healthy { plant_healthy(tab) } else { plant_blighted(tab) }
  tab.press("p")
}

// The crops in the four corners, clockwise from the top left. Each bed here is one quarter.
fn corners(tab: BrowserTab) -> Text {
  ["A1", "D1", "D4", "A4"].map(name => "{tab.name_of(patch(name))[4..5]}").join("")
}

// The staked clover starts at the top left, and is in the next quarter each year.
table staked_patches(year: Year) -> Str {
  :first  => "#patch-A1, #patch-B1, #patch-A2, #patch-B2"
  :second => "#patch-C1, #patch-D1, #patch-C2, #patch-D2"
  :third  => "#patch-C3, #patch-D3, #patch-C4, #patch-D4"
  :fourth => "#patch-A3, #patch-B3, #patch-A4, #patch-B4"
}

fn clover_is_staked(tab: BrowserTab) -> Bool {
  year = showing_year(tab)
  tab.count(css(":is({staked_patches(year)})[aria-label*='clover, staked']")) == 4
}

fn has_bare_soil(tab: BrowserTab) -> Bool { tab.count(css(".patch[aria-label*=': bare']")) > 0 }

// Worked out by hand: wheat has to follow the clover, and then beans and roots in either order.
fn looks_healthy(tab: BrowserTab) -> Bool {
  twice = corners(tab).repeat(2)
  not has_bare_soil(tab) and (twice.contains("cbrw") or twice.contains("crbw"))
}

fn is_saved_as_won(tab: BrowserTab) -> Bool { saved_text(tab).contains(`"is_won":true`) }

// Opening a tab is slow, so these are a few long sessions and not many generated ones.
test "no session moves the stakes, plays bare soil or wins unfairly" {
  set_time_limit(240s)
  var rng = random.new(each(0..8))
  tabs = [open_tab("/"), open_tab("/")]
  var has_won = false
  for number in 0..48 {
    actor = tabs[rng.below(2)]
    if number % 6 == 0 {
      start_seasons(actor, is_healthy: rng.below(2) == 0)
    } else {
      take_step(actor, Step.all[rng.below(Step.all.size)])
    }

    for tab in tabs {
      if tab.count(css(".harvest-home")) > 0 {
        expect looks_healthy(tab)
        has_won = true
        tab.click("Stay and look")
      }

      expect clover_is_staked(tab)
      if has_bare_soil(tab) {
        expect tab.is_disabled("Play the seasons") and not summary(tab).contains("came in")
      }
    }

    expect is_saved_as_won(tabs[0]) == has_won
  }
}

test "whatever changes the plan while its seasons play, they stop and win nothing" {
  (first, second) = (open_tab("/"), open_tab("/"))
  start_seasons(first)
  wait(3s)
  expect summary(first) == "All 32 harvests came in so far."
  each(
    take_step(first, :take_wheat),
    take_step(first, :undo),
    take_step(first, :clear),
    take_step(second, :clear),
  )

  expect first.is_disabled("Play the seasons")
  wait(20s)
  expect summary(first) == "Nothing that's planted breaks a rule." and not is_saved_as_won(first)
}

test "a plan that's mended while its seasons play has to be played again" {
  tab = open_tab("/")
  plant_healthy(tab)
  start_seasons(tab, is_healthy: false)
  wait(3s)
  for _ in 0..4 { take_step(tab, :undo) }
  wait(20s)
  expect looks_healthy(tab) and not is_saved_as_won(tab)
  tab.press("p")
  wait(20s)
  expect is_saved_as_won(tab)
}

// A tab in which most steps would save something: its seasons are playing, or else it has a bed in
// hand, a move to undo and a move to redo.
fn busy_tab(is_playing: Bool, browser: Str = "tab") -> BrowserTab {
  tab = open_tab("/", browser: browser)
  plant_healthy(tab)
  if is_playing {
    tab.press("p")
  } else {
    take_step(tab, :undo)
    take_step(tab, :take_beans)
  }

  tab
}

test "no step saves anything over a plan that its tab hasn't seen" {
  set_time_limit(120s)
  tab = busy_tab(each(false, true))
  miss_a_save(tab, field: "1")
  unseen = saved_text(tab)
  take_step(tab, each(Step.all))
  wait(10s)
  expect saved_text(tab) == unseen
}

test "a missed save of another field makes no difference to any step" {
  set_time_limit(120s)
  (is_playing, step) = (each(false, true), each(Step.all))
  (behind, up_to_date) = (busy_tab(is_playing), busy_tab(is_playing, browser: "other"))
  miss_a_save(behind, field: "2")
  miss_a_save(up_to_date, field: "2")
  up_to_date.store(:local, "turning-field", saved_text(up_to_date))
  for tab in [behind, up_to_date] { take_step(tab, step) }
  wait(10s)
  expect behind.screen() == up_to_date.screen() and saved_text(behind) == saved_text(up_to_date)
}

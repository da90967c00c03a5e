// A bed lands just where it was shown, and only the beds that were marked leave, whatever has
// pointed at the field and whatever lets go of the bed. No warning is about a bed that leaves.
import random
import test_tabs { BrowserTab, css, open_tab, wait }
import ./grid { Year, cells_of }
import ./outline { outline }
import ./plan { Plan }
import ./playing { bed, drag_over, is_hand_empty, marked, open_with, patch, saved_plan, showing_year }
import ./sample_games { full_plan, roots }

with test_tabs

// What the field promises. `rim` is the line round the bed in hand, unless it looks refused.
data Promise { plan: Plan, year: Year, rim: Text?, leaving: Text }

fn promise_of(tab: BrowserTab, field: Str) -> Promise {
  rim = css(".aimed:not(.has-no-room) .rim")
  Promise {
    plan: saved_plan(tab, field),
    year: showing_year(tab),
    rim: if tab.count(rim) == 1 { tab.attribute(rim, "d") } else { none },
    leaving: marked(tab, "leaving"),
  }
}

fn Promise.is_kept_by(self, next: Plan, held: Int) -> Bool {
  rim = @rim else return next == @plan
  landed = next.planting_of(held) else return false
  unmarked = @plan.without(held).plantings
    .filter(other => not @leaving.contains(other.first_patch(@year, 4).name()))
  outline(landed.soil_in(@year, 4), 2) == rim and next.without(held).plantings == unmarked
}

// The second field has five beds, and the fourth of them is staked.
const loose_beds = [0, 1, 2, 4]

type Step =
  | take_by_click
  | take_by_enter
  | take_next
  | pick_up_by_clicks
  | pick_up_from_history
  | turn_by_key
  | turn_by_button
  | mouse_to_patch
  | mouse_off_field
  | arrow
  | next_year

fn take_step(tab: BrowserTab, step: Step, edit rng: random.Rng) {
  (some_bed, some_patch) = (bed(loose_beds[rng.below(4)]), patch(cells_of(4)[rng.below(16)].name()))
  match step {
    :take_by_click => tab.click(some_bed)
    :take_by_enter => tab.press_in(some_bed, "enter")
    :take_next => tab.press("n")
    :pick_up_by_clicks => if is_hand_empty(tab) { tab.double_click(some_patch) }
    :pick_up_from_history => if is_hand_empty(tab) {
      tab.click(some_patch)
      if tab.is_visible("Pick up its bed") { tab.click("Pick up its bed") }
    }
    :turn_by_key => tab.press("r")
    :turn_by_button => if not is_hand_empty(tab) { tab.click("Turn bed") }
    :mouse_to_patch => tab.hover(some_patch)
    :mouse_off_field => tab.hover(css("h1"))
    :arrow => tab.press(["left", "right", "up", "down"][rng.below(4)])
    :next_year => {
      tab.press("y")
      wait(1s)
    }
  }
}

// A button keeps its keys, except that the shed's button for the bed in hand gives up Enter.
fn is_for_the_field(tab: BrowserTab, key: Str) -> Bool {
  if tab.count(css(".patch:focus")) == 1 { return true }
  key == "enter" and tab.count(css("button:focus")) == tab.count(css("[aria-pressed=true]:focus"))
}

test "after any mix of mouse and keys, Enter or Space does just what the field shows" {
  set_time_limit(120s)
  var rng = random.new(each(0..4)), landings = 0
  tab = open_tab("/?field=2")
  for _ in 0..40 {
    for _ in 0..3 { take_step(tab, Step.all[rng.below(Step.all.size)], edit rng) }
    if rng.below(2) == 0 { take_step(tab, :mouse_to_patch, edit rng) }
    held = loose_beds.first_where(it => tab.attribute(bed(it), "aria-pressed") == "true")
    key = if rng.below(4) == 0 { "space" } else { "enter" }
    (promise, is_heard) = (promise_of(tab, "2"), is_for_the_field(tab, key))
    tab.press(key)
    next = saved_plan(tab, "2")
    if held is some(number) and is_heard {
      expect promise.is_kept_by(next, number)
      if promise.rim is not none { landings += 1 }
    } else {
      expect next == promise.plan
    }
  }

  expect landings >= 5
}

test "whatever key is pressed during a drag, the bed lands where it's shown" {
  set_time_limit(120s)
  tab = open_with(1, full_plan)
  drag_over(tab, patch("A3"), patch("D1"))
  key = each("right", "down", "r", "tab")
  tab.press(key)
  promise = promise_of(tab, "1")

  // Tab goes on to a button, which Enter would press.
  if key != "tab" and each(true, false) { tab.press("enter") } else { tab.pointer_up() }
  expect promise.rim is not none and promise.is_kept_by(saved_plan(tab, "1"), roots)
}

test "so it does while a second finger rests on the field" {
  tab = open_with(1, full_plan)
  tab.finger_down(patch("A3"), 10.0, 10.0)
  tab.finger_move(patch("C1"), 10.0, 10.0)
  tab.finger_down(patch("C3"), 10.0, 10.0, finger: 2)
  promise = promise_of(tab, "1")
  tab.finger_up()
  expect promise.rim is not none and promise.is_kept_by(saved_plan(tab, "1"), roots)
}

test "wherever a bed is shown, the crosses stay put, and no leaving bed is blamed or has a sign" {
  set_time_limit(120s)
  tab = open_with(5, ["wheat B2 C2 B3 C3", "roots D3 C4 D4"])
  for _ in 0..each(0, 1) { tab.press("y") }
  wait(1s)
  for _ in 0..each(1, 2) { tab.click(bed(0)) }
  (signs, crosses) = (marked(tab, "loss"), marked(tab, "cross"))
  for name in cells_of(4).map(cell => cell.name()) {
    tab.hover(patch(name))
    promise = promise_of(tab, "5")
    staying = signs.words().list().filter(sign => {
      soil = cells_of(4).first_where(cell => cell.name() == sign) else panic("it's a patch")
      failing = promise.plan.planting_on(soil, promise.year) else panic("a sign is on a bed")
      not promise.leaving.contains(failing.first_patch(promise.year, 4).name())
    })

    expect marked(tab, "loss") == staying.join(" ") and marked(tab, "cross") == crosses
    reasons = tab.texts(css("#reasons li")).join(" ")
    expect reasons.is_empty() != crosses.contains(name)
    expect not promise.leaving.words().list().any(first => reasons.contains(" at {first}"))
  }
}

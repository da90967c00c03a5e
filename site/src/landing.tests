// Where a bed lands on the page, and which beds leave to make room for it.
import random
import test_tabs { BrowserTab, css, open_tab, wait }
import ./grid { Year, cells_of }
import ./outline { outline }
import ./plan { Plan }
import ./playing {
  bed, drag_over, is_drawn_round, is_hand_empty, leaving, marked, miss_a_save, open_with, patch,
  picture, plant, play_to_end, press_all, saved_plan, saved_text, shed_says, showing_year,
}
import ./sample_games { beans, full_plan, roots, wheat }

with test_tabs

fn looks_refused(tab: BrowserTab) -> Bool { tab.count(css(".aimed.has-no-room")) == 1 }

type Way = mouse | keys | finger

test "a bed that has no room is planted, and the one in its way goes to the shed" {
  tab = open_with(1, full_plan[..2])
  saved = saved_text(tab)
  way = each(Way.all)
  match way {
    :mouse => {
      tab.click(bed(roots))
      tab.hover(patch("D1"))
    }
    :keys => press_all(tab, "n right right right")
    :finger => {
      tab.tap(bed(roots))
      tab.finger_down(patch("D1"), 10.0, 10.0)
    }
  }

  expect leaving(tab) == "C1" and tab.texts(css(".leaving text")) == ["Wheat", "to shed"]
  expect tab.name_of(patch("D1")) == "D1: wheat, planting here sends the wheat at C1 to the shed"
  expect is_drawn_round(tab, ".aimed .rim", "C1 D1 C2 D2") and not looks_refused(tab)
  expect tab.count(css(".visit")) == 3
  expect picture(tab) == "ccww/ccww/..bb/..bb" and saved_text(tab) == saved
  match way {
    :mouse => tab.click(patch("D1"))
    :keys => tab.press("enter")
    :finger => tab.finger_up()
  }

  expect picture(tab) == "ccrr/ccrr/..bb/..bb" and is_hand_empty(tab) and leaving(tab) == ""
  expect shed_says(tab) == "To make room, the wheat at C1 went to the shed."
  tab.reload()
  expect picture(tab) == "ccrr/ccrr/..bb/..bb"
}

test "a drag sends two beds to the shed, in one move for Undo and Redo" {
  tab = open_with(1, full_plan)
  is_by_finger = each(false, true)
  if is_by_finger {
    tab.finger_down(patch("A3"), 10.0, 10.0)
    tab.finger_move(patch("C2"), 10.0, 10.0)
  } else {
    drag_over(tab, patch("A3"), patch("C2"))
  }

  expect leaving(tab) == "C1 C3" and is_drawn_round(tab, ".aimed .rim", "C2 D2 C3 D3")
  if is_by_finger { tab.finger_up() } else { tab.pointer_up() }
  expect picture(tab) == "cc../ccrr/..rr/...."
  expect shed_says(tab) == "To make room, the wheat at C1 and the beans at C3 went to the shed."
  expect tab.texts(css("#waiting")) == ["2 beds to plant"]
  tab.click("Undo")
  expect picture(tab) == "ccww/ccww/rrbb/rrbb" and tab.is_disabled("Undo")
  expect not shed_says(tab).contains("went to the shed")
  expect picture(open_tab("/")) == "ccww/ccww/rrbb/rrbb"
  tab.click("Redo")
  expect picture(tab) == "cc../ccrr/..rr/...." and tab.is_disabled("Redo")
}

test "a bed that can slide into some room does, and nothing leaves" {
  tab = open_with(1, ["wheat C1 D1 C2 D2", "beans A3 B3 A4 B4"])
  always(
    () => tab.count(css(".leaving, .is-leaving")) == 0,
    () => {
      drag_over(tab, patch("B4"), patch("D3"))
      tab.pointer_up()
    },
  )

  expect picture(tab) == "ccww/ccww/..bb/..bb"
  expect shed_says(tab) == "Drag a bed onto the field, or choose a bed and then a patch."
}

test "a bed that leaves is named in the year that's showing, and costs no star" {
  tab = open_with(1, full_plan[..1])
  tab.press("y")
  wait(1s)
  tab.click(bed(beans))
  tab.hover(patch("D4"))
  expect leaving(tab) == "C3" and is_drawn_round(tab, ".leaving .line", "C3 D3 C4 D4", inset: 4)
  tab.click(patch("D4"))
  expect shed_says(tab) == "To make room, the wheat at C3 went to the shed."
  tab.click(css("[role=tab]:first-child"))
  expect picture(tab) == "ccbb/ccbb/..../...."
  plant(tab, wheat, "A3")
  plant(tab, roots, "C3")
  play_to_end(tab)
  expect tab.is_visible("Won without hints")
}

test "three beds are named in the reading order of the year that's showing" {
  tab = open_with(5, ["beans A1 B1 A2", "clover C1 D1 D2", "roots B2 C2 B3"])
  for _ in 0..2 { tab.press("y") }
  wait(1s)
  plant(tab, 2, "B3")
  expect shed_says(tab)
    == "To make room, the roots at C2, the clover at A3 and the beans at D3 went to the shed."
}

test "a bed that would cross the fence is refused, and nothing leaves" {
  tab = open_with(5, ["wheat C3 D3 C4 D4", "beans A1 B1 A2"])
  saved = saved_text(tab)
  drag_over(tab, patch("A1"), patch("D4"))
  expect leaving(tab) == "" and looks_refused(tab)
  tab.pointer_up()
  expect shed_says(tab) == "There's no room at D4. Turn the bed, or try another patch."
  expect picture(tab) == "..../..../..ww/..ww" and saved_text(tab) == saved
  expect not is_hand_empty(tab)
}

test "a bed that would land on the stakes is refused, and the others under it stay too" {
  tab = open_with(1, full_plan)
  saved = saved_text(tab)
  drag_over(tab, patch("B4"), patch("C2"))
  expect leaving(tab) == "" and looks_refused(tab)
  tab.pointer_up()
  expect shed_says(tab) == "There's no room at C2. Turn the bed, or try another patch."
  expect picture(tab) == "ccww/ccww/..bb/..bb" and saved_text(tab) == saved
  expect not is_hand_empty(tab)
}

test "a move that's dropped for another tab's plan doesn't say that a bed left" {
  tab = open_with(1, full_plan[..2])
  tab.click(bed(roots))
  miss_a_save(tab, field: "1")
  tab.click(patch("D1"))
  expect picture(tab) == "cc../cc../..ww/..ww"
  expect shed_says(tab) == "Drag a bed onto the field, or choose a bed and then a patch."
}

test "the mouse still points at its patch after a click whose move is dropped" {
  tab = open_with(1, [])
  tab.click(bed(roots))
  miss_a_save(tab, field: "1")
  tab.click(patch("C3"))
  expect picture(tab) == "cc../cc../..ww/..ww" and is_hand_empty(tab)
  expect tab.count(css(".visit.crop-wheat")) == 3
}

test "a drag whose move is dropped doesn't end as a click on its bed in the shed" {
  tab = open_with(1, [])
  drag_over(tab, bed(roots), patch("A3"))
  miss_a_save(tab, field: "1")
  tab.pointer_up()
  expect picture(tab) == "cc../cc../..ww/..ww" and is_hand_empty(tab)
}

// Whatever has pointed at the field and whatever lets go, a bed has to land as the field promised.
// `rim` is the line round the bed in hand, unless it looks refused.
data Promise { plan: Plan, year: Year, rim: Text?, leaving: Text }

fn promise_of(tab: BrowserTab, field: Str) -> Promise {
  rim = css(".aimed:not(.has-no-room) .rim")
  Promise {
    plan: saved_plan(tab, field),
    year: showing_year(tab),
    rim: if tab.count(rim) == 1 { tab.attribute(rim, "d") } else { none },
    leaving: marked(tab, "leaving"),
  }
}

fn Promise.is_kept_by(self, next: Plan, held: Int) -> Bool {
  rim = @rim else return next == @plan
  landed = next.planting_of(held) else return false
  unmarked = @plan.without(held).plantings
    .filter(other => not @leaving.contains(other.first_patch(@year, 4).name()))
  outline(landed.soil_in(@year, 4), 2) == rim and next.without(held).plantings == unmarked
}

// The second field has five beds, and the fourth of them is staked.
const loose_beds = [0, 1, 2, 4]

type Step =
  | take_by_click
  | take_by_enter
  | take_next
  | pick_up_by_clicks
  | pick_up_from_history
  | turn_by_key
  | turn_by_button
  | mouse_to_patch
  | mouse_off_field
  | arrow
  | next_year

fn take_step(tab: BrowserTab, step: Step, edit rng: random.Rng) {
  (some_bed, some_patch) = (bed(loose_beds[rng.below(4)]), patch(cells_of(4)[rng.below(16)].name()))
  match step {
    :take_by_click => tab.click(some_bed)
    :take_by_enter => tab.press_in(some_bed, "enter")
    :take_next => tab.press("n")
    :pick_up_by_clicks => if is_hand_empty(tab) { tab.double_click(some_patch) }
    :pick_up_from_history => if is_hand_empty(tab) {
      tab.click(some_patch)
      if tab.is_visible("Pick up its bed") { tab.click("Pick up its bed") }
    }
    :turn_by_key => tab.press("r")
    :turn_by_button => if not is_hand_empty(tab) { tab.click("Turn bed") }
    :mouse_to_patch => tab.hover(some_patch)
    :mouse_off_field => tab.hover(css("h1"))
    :arrow => tab.press(["left", "right", "up", "down"][rng.below(4)])
    :next_year => {
      tab.press("y")
      wait(1s)
    }
  }
}

// A button keeps its keys, except that the shed's button for the bed in hand gives up Enter.
fn is_for_the_field(tab: BrowserTab, key: Str) -> Bool {
  if tab.count(css(".patch:focus")) == 1 { return true }
  key == "enter" and tab.count(css("button:focus")) == tab.count(css("[aria-pressed=true]:focus"))
}

test "after any mix of mouse and keys, Enter or Space does just what the field shows" {
  set_time_limit(120s)
  var rng = random.new(each(0..4)), landings = 0
  tab = open_tab("/?field=2")
  for _ in 0..40 {
    for _ in 0..3 { take_step(tab, Step.all[rng.below(Step.all.size)], edit rng) }
    if rng.below(2) == 0 { take_step(tab, :mouse_to_patch, edit rng) }
    held = loose_beds.first_where(it => tab.attribute(bed(it), "aria-pressed") == "true")
    key = if rng.below(4) == 0 { "space" } else { "enter" }
    (promise, is_heard) = (promise_of(tab, "2"), is_for_the_field(tab, key))
    tab.press(key)
    next = saved_plan(tab, "2")
    if held is some(number) and is_heard {
      expect promise.is_kept_by(next, number)
      if promise.rim is not none { landings += 1 }
    } else {
      expect next == promise.plan
    }
  }

  expect landings >= 5
}

test "whatever key is pressed during a drag, the bed lands where it's shown" {
  set_time_limit(120s)
  tab = open_with(1, full_plan)
  drag_over(tab, patch("A3"), patch("D1"))
  key = each("right", "down", "r", "tab")
  tab.press(key)
  promise = promise_of(tab, "1")

  // Tab goes on to a button, which Enter would press.
  if key != "tab" and each(true, false) { tab.press("enter") } else { tab.pointer_up() }
  expect promise.rim is not none and promise.is_kept_by(saved_plan(tab, "1"), roots)
}

test "so it does while a second finger rests on the field" {
  tab = open_with(1, full_plan)
  tab.finger_down(patch("A3"), 10.0, 10.0)
  tab.finger_move(patch("C1"), 10.0, 10.0)
  tab.finger_down(patch("C3"), 10.0, 10.0, finger: 2)
  promise = promise_of(tab, "1")
  tab.finger_up()
  expect promise.rim is not none and promise.is_kept_by(saved_plan(tab, "1"), roots)
}

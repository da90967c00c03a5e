import random
import test_tabs { BrowserTab, css, open_tab }
import ./playing {
  bed, drag_over, is_hand_empty, open_with, patch, picture, plant, saved_text, shed_says,
}
import ./sample_games { beans, roots, wheat }

with test_tabs

test "a bed is dragged from the shed, across the field, and off it again" {
  tab = open_tab("/")
  drag_over(tab, bed(wheat), css("h1"))
  expect tab.count(css(".carried")) == 1
  tab.hover(patch("A3"))
  expect tab.count(css(".carried")) == 0 and tab.count(css(".aimed")) == 1
  tab.pointer_up()
  expect picture(tab) == "cc../cc../ww../ww.." and is_hand_empty(tab)

  // It's held by its bottom right block, which stays under the pointer.
  drag_over(tab, patch("B4"), patch("D3"))
  tab.pointer_up()
  expect picture(tab) == "cc../ccww/..ww/...."

  drag_over(tab, patch("D3"), css("h1"))
  tab.pointer_up()
  expect picture(tab) == "cc../cc../..../...." and is_hand_empty(tab)
}

test "a bed that's dropped on a staked one replaces nothing, and can still be planted" {
  tab = open_tab("/")
  drag_over(tab, bed(beans), patch("A1"))
  tab.pointer_up()
  expect picture(tab) == "cc../cc../..../...."
  tab.click(patch("C1"))
  expect picture(tab) == "ccbb/ccbb/..../...."
}

test "a finger drags a bed, and an interrupted drag puts it back" {
  tab = open_tab("/")
  plant(tab, roots, "A3")
  tab.finger_down(css("#soil"), 20.0, 300.0)
  tab.finger_move(css("#soil"), 300.0, 300.0)
  expect picture(tab) == "cc../cc../..../...."
  tab.cancel_touch()
  expect picture(tab) == "cc../cc../rr../rr.."

  tab.finger_down(css("#soil"), 20.0, 300.0)
  tab.finger_move(css("#soil"), 300.0, 300.0)
  tab.finger_up()
  expect picture(tab) == "cc../cc../..rr/..rr"
  tab.tap(bed(wheat))
  tab.tap(patch("A4"))
  expect picture(tab) == "cc../cc../wwrr/wwrr"
}

test "a second finger doesn't take over a drag" {
  tab = open_tab("/")
  plant(tab, roots, "A3")
  tab.finger_down(css("#soil"), 20.0, 300.0)
  tab.finger_move(css("#soil"), 300.0, 300.0)
  tab.finger_down(css("#soil"), 300.0, 20.0, finger: 2)
  tab.finger_up(finger: 2)
  tab.finger_up()
  expect picture(tab) == "cc../cc../..rr/..rr"
}

test "a press that barely moves, or another finger's move, lifts nothing" {
  tab = open_tab("/")
  plant(tab, roots, "A3")
  tab.finger_down(css("#soil"), 20.0, 20.0, finger: 2)
  tab.finger_down(css("#soil"), 20.0, 300.0)
  tab.finger_move(css("#soil"), 23.0, 300.0)
  tab.finger_move(css("#soil"), 300.0, 20.0, finger: 2)
  expect picture(tab) == "cc../cc../rr../rr.."
  tab.finger_move(css("#soil"), 60.0, 300.0)
  expect picture(tab) == "cc../cc../..../...."
}

// Presses the middle of a bed in the shed, moves by each of these offsets from there, and lets go.
fn slide_from(tab: BrowserTab, number: Int, offsets: [(F64, F64)], is_touch: Bool) {
  tab.hover(bed(number))
  box = tab.bounding_box(bed(number))
  (x, y) = (box.width / 2.0, box.height / 2.0)
  if is_touch {
    tab.finger_down(bed(number), x, y)
    for (right, down) in offsets { tab.finger_move(bed(number), x + right, y + down) }
    tab.finger_up()
  } else {
    tab.pointer_down()
    for (right, down) in offsets { tab.point_at(bed(number), x + right, y + down) }
    tab.pointer_up()
  }
}

test "a tap that slips on a planted bed in the shed takes it in hand, and leaves it planted" {
  tab = open_with(1, ["wheat C1 D1 C2 D2"])
  tab.resize(390, 664)
  slide_from(tab, wheat, [(7.0, 0.0)], each(true, false))
  expect shed_says(tab) == "Choose a patch for the wheat."
  tab.reload()
  expect picture(tab) == "ccww/ccww/..../...."
}

// The second field's shed, with two of its beds planted, on a phone. The field is above the shed.
fn begun_on_phone(browser: Str) -> BrowserTab {
  tab = open_tab("/?field=2", browser: browser)
  tab.resize(390, 900)
  plant(tab, 0, "A3")
  plant(tab, 4, "A1")
  tab
}

// Which bed is in hand, which way it faces and how it's held, as the field shows it.
fn bed_in_hand(tab: BrowserTab) -> Text? {
  tab.hover(patch("C3"))
  if tab.count(css(".aimed")) == 0 { none } else { tab.attribute(css(".aimed .rim"), "d") }
}

test "a press that stays in the shed changes no plan, and is a tap if it ends on its own bed" {
  set_time_limit(120s)
  is_touch = each(true, false)
  (slipping, still) = (begun_on_phone("slipping"), begun_on_phone("still"))
  saved = saved_text(slipping)
  var rng = random.new(if is_touch { 1 } else { 2 })
  for _ in 0..16 {
    if rng.below(3) == 0 {
      for tab in [slipping, still] {
        tab.press("escape")
        tab.double_click(patch("A4"))
      }
    }

    // A bed reaches about 37 pixels below its middle, and at least as far to each side.
    number = [0, 0, 1, 4][rng.below(4)]
    ends_on_bed = rng.below(3) > 0
    detour = (F64(rng.below(81) - 40), F64(rng.below(100)))
    end = (F64(rng.below(31) - 15), if ends_on_bed { F64(rng.below(31) - 15) } else { 60.0 })
    slide_from(slipping, number, [detour, end], is_touch)
    if ends_on_bed { still.tap(bed(number)) } else { still.press("escape") }
    expect saved_text(slipping) == saved and bed_in_hand(slipping) == bed_in_hand(still)
    expect picture(slipping) == picture(still)
  }
}

test "a bed that's dragged from the shed to the field and off it again goes to the shed" {
  tab = open_with(1, ["wheat C1 D1 C2 D2"])
  drag_over(tab, bed(wheat), patch("A3"))
  tab.hover(each(bed(wheat), css("h1")))
  tab.pointer_up()
  expect picture(tab) == "cc../cc../..../...." and is_hand_empty(tab)
}

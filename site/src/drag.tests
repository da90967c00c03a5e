import test_tabs { BrowserTab, css, open_tab }
import ./playing { advice, beans, bed, drag_over, open_with, patch, picture, plant, roots, wheat }

with test_tabs

test "a bed is dragged from the shed, across the field, and off it again" {
  tab = open_tab("/")
  drag_over(tab, bed(wheat), css("h1"))
  expect tab.count(css(".carried")) == 1
  tab.hover(patch("A3"))
  expect tab.count(css(".carried")) == 0 and tab.count(css(".aimed")) == 1
  tab.pointer_up()
  expect picture(tab) == "cc../cc../ww../ww.." and tab.is_disabled("Turn bed")

  // It's held by its bottom right block, which stays under the pointer.
  drag_over(tab, patch("B4"), patch("D3"))
  tab.pointer_up()
  expect picture(tab) == "cc../ccww/..ww/...."

  drag_over(tab, patch("D3"), css("h1"))
  tab.pointer_up()
  expect picture(tab) == "cc../cc../..../...." and tab.is_disabled("Turn bed")
}

test "a bed that's dropped on a staked one replaces nothing, and can still be planted" {
  tab = open_tab("/")
  drag_over(tab, bed(beans), patch("A1"))
  tab.pointer_up()
  expect picture(tab) == "cc../cc../..../...."
  tab.click(patch("C1"))
  expect picture(tab) == "ccbb/ccbb/..../...."
}

test "a finger drags a bed, and an interrupted drag puts it back" {
  tab = open_tab("/")
  plant(tab, roots, "A3")
  tab.finger_down(css("#soil"), 20.0, 300.0)
  tab.finger_move(css("#soil"), 300.0, 300.0)
  expect picture(tab) == "cc../cc../..../...."
  tab.cancel_touch()
  expect picture(tab) == "cc../cc../rr../rr.."

  tab.finger_down(css("#soil"), 20.0, 300.0)
  tab.finger_move(css("#soil"), 300.0, 300.0)
  tab.finger_up()
  expect picture(tab) == "cc../cc../..rr/..rr"
  tab.tap(bed(wheat))
  tab.tap(patch("A4"))
  expect picture(tab) == "cc../cc../wwrr/wwrr"
}

test "a second finger doesn't take over a drag" {
  tab = open_tab("/")
  plant(tab, roots, "A3")
  tab.finger_down(css("#soil"), 20.0, 300.0)
  tab.finger_move(css("#soil"), 300.0, 300.0)
  tab.finger_down(css("#soil"), 300.0, 20.0, finger: 2)
  tab.finger_up(finger: 2)
  tab.finger_up()
  expect picture(tab) == "cc../cc../..rr/..rr"
}

test "a press that barely moves, or another finger's move, lifts nothing" {
  tab = open_tab("/")
  plant(tab, roots, "A3")
  tab.finger_down(css("#soil"), 20.0, 20.0, finger: 2)
  tab.finger_down(css("#soil"), 20.0, 300.0)
  tab.finger_move(css("#soil"), 23.0, 300.0)
  tab.finger_move(css("#soil"), 300.0, 20.0, finger: 2)
  expect picture(tab) == "cc../cc../rr../rr.."
  tab.finger_move(css("#soil"), 60.0, 300.0)
  expect picture(tab) == "cc../cc../..../...."
}

// Presses the middle of a bed in the shed, moves by each of these offsets from there, and lets go.
fn slide_from(tab: BrowserTab, number: Int, offsets: [(F64, F64)], is_by_finger: Bool) {
  tab.hover(bed(number))
  box = tab.bounding_box(bed(number))
  (x, y) = (box.width / 2.0, box.height / 2.0)
  if is_by_finger {
    tab.finger_down(bed(number), x, y)
    for (right, down) in offsets { tab.finger_move(bed(number), x + right, y + down) }
    tab.finger_up()
  } else {
    tab.pointer_down()
    for (right, down) in offsets { tab.point_at(bed(number), x + right, y + down) }
    tab.pointer_up()
  }
}

test "a tap that slips on a planted bed in the shed takes it in hand, and leaves it planted" {
  tab = open_with(1, ["wheat C1 D1 C2 D2"])
  tab.resize(390, 664)
  slide_from(tab, wheat, [(7.0, 0.0)], each(true, false))
  expect advice(tab) == "Choose a patch for the wheat."
  tab.reload()
  expect picture(tab) == "ccww/ccww/..../...."
}

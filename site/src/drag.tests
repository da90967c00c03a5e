import test_tabs { css, open_tab }
import ./playing { beans, bed, drag_over, patch, picture, plant, roots, wheat }

with test_tabs

test "a bed is dragged from the shed, across the field, and off it again" {
  tab = open_tab("/")
  drag_over(tab, bed(wheat), css("h1"))
  expect tab.count(css(".carried")) == 1
  tab.hover(patch("A3"))
  expect tab.count(css(".carried")) == 0 and tab.count(css(".aimed")) == 1
  tab.pointer_up()
  expect picture(tab) == "cc../cc../ww../ww.." and tab.is_disabled("Turn bed")

  // It's held by its bottom right block, which stays under the pointer.
  drag_over(tab, patch("B4"), patch("D3"))
  tab.pointer_up()
  expect picture(tab) == "cc../ccww/..ww/...."

  drag_over(tab, patch("D3"), css("h1"))
  tab.pointer_up()
  expect picture(tab) == "cc../cc../..../...." and tab.is_disabled("Turn bed")
}

test "a bed that's dropped on a staked one replaces nothing, and can still be planted" {
  tab = open_tab("/")
  drag_over(tab, bed(beans), patch("A1"))
  tab.pointer_up()
  expect picture(tab) == "cc../cc../..../...."
  tab.click(patch("C1"))
  expect picture(tab) == "ccbb/ccbb/..../...."
}

test "a finger drags a bed, and an interrupted drag puts it back" {
  tab = open_tab("/")
  plant(tab, roots, "A3")
  tab.finger_down(css("#soil"), 20.0, 300.0)
  tab.finger_move(css("#soil"), 300.0, 300.0)
  expect picture(tab) == "cc../cc../..../...."
  tab.cancel_touch()
  expect picture(tab) == "cc../cc../rr../rr.."

  tab.finger_down(css("#soil"), 20.0, 300.0)
  tab.finger_move(css("#soil"), 300.0, 300.0)
  tab.finger_up()
  expect picture(tab) == "cc../cc../..rr/..rr"
  tab.tap(bed(wheat))
  tab.tap(patch("A4"))
  expect picture(tab) == "cc../cc../wwrr/wwrr"
}

test "a second finger doesn't take over a drag" {
  tab = open_tab("/")
  plant(tab, roots, "A3")
  tab.finger_down(css("#soil"), 20.0, 300.0)
  tab.finger_move(css("#soil"), 300.0, 300.0)
  tab.finger_down(css("#soil"), 300.0, 20.0, finger: 2)
  tab.finger_up(finger: 2)
  tab.finger_up()
  expect picture(tab) == "cc../cc../..rr/..rr"
}

test "a press that barely moves, or another finger's move, lifts nothing" {
  tab = open_tab("/")
  plant(tab, roots, "A3")
  tab.finger_down(css("#soil"), 20.0, 20.0, finger: 2)
  tab.finger_down(css("#soil"), 20.0, 300.0)
  tab.finger_move(css("#soil"), 23.0, 300.0)
  tab.finger_move(css("#soil"), 300.0, 20.0, finger: 2)
  expect picture(tab) == "cc../cc../rr../rr.."
  tab.finger_move(css("#soil"), 60.0, 300.0)
  expect picture(tab) == "cc../cc../..../...."
}

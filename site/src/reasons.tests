import test_tabs { BrowserTab, css, open_tab, wait }
import ./grid { cells_of }
import ./playing { bed, is_on_screen, marked, open_with, patch, plant, play_to_end, press_all, saved_text }

with test_tabs

// These are beds in the sixth field's shed.
const small_wheat = 3
const roots = 4

const reasons_on_c5: List<Text> = [
  "Hungry wheat: the staked wheat at D1 would follow the roots.",
  "Marsh rot: too wet on C1 in year 3.",
]

fn shown(tab: BrowserTab) -> List<Text> { tab.texts(css("#reasons li")) }

test "pointing at a cross gives its reasons, and costs no star" {
  tab = open_with(6, [])
  saved = saved_text(tab)
  tab.click(bed(roots))
  tab.hover(patch("C5"))
  expect shown(tab) == reasons_on_c5
  tab.hover(patch("A4"))
  expect shown(tab) == ["Marsh rot: too wet on B1 in year 2."]
  tab.click(bed(small_wheat))
  expect shown(tab) == []
  tab.hover(patch("C3"))
  expect shown(tab) == ["Hungry wheat: the wheat would follow itself."]
  expect saved_text(tab) == saved

  tab.press("escape")
  expect shown(tab) == []
  for (number, name, turns) in [
    (0, "A1", 0), (3, "A3", 0), (5, "C3", 3), (1, "E5", 2), (4, "B5", 2),
  ] {
    plant(tab, number, name, turns: turns)
  }

  play_to_end(tab)
  expect tab.is_visible("Won without hints")
}

test "the keys reach a cross's reasons, which are read out with its patch" {
  tab = open_tab("/?field=6")
  tab.press_in(bed(roots), "enter")
  press_all(tab, "right right down down down down")
  expect tab.is_focused(patch("C5")) and shown(tab) == reasons_on_c5
  expect tab.name_of(patch("C5")) == "C5: bare, crossed out. {reasons_on_c5.join(" ")}"
}

test "every cross has a reason, in any year, and no other patch has" {
  tab = open_with(6, ["beans A1 B1 A2 B2"])
  for _ in 0..each(0, 1) { tab.press("y") }
  tab.click(bed(roots))
  warns = each(true, false)
  if not warns { tab.click("Warn me") }
  wait(1s)
  crosses = marked(tab, "cross", side: 5)
  expect crosses.is_empty() != warns
  for name in cells_of(5).map(cell => cell.name()) {
    tab.hover(patch(name))
    expect shown(tab).is_empty() != crosses.contains(name)
    expect tab.name_of(patch(name)).contains("crossed out") == crosses.contains(name)
  }
}

test "a finger that drags a bed over a cross gets its reasons, clear of a field that stays still" {
  set_time_limit(120s)
  (width, height) = each((320, 480), (390, 700), (844, 390), (1280, 800))
  tab = open_with(6, ["roots A1 B1 A2"])
  tab.resize(width, height)
  tab.hover(patch("C5"))
  tab.finger_down(patch("A2"), 10.0, 10.0)
  field = tab.bounding_box(css("#soil"))
  tab.finger_move(patch("C5"), 10.0, 10.0)
  expect shown(tab) == reasons_on_c5
  box = tab.bounding_box(css("#reasons"))
  expect is_on_screen(box, width, height)
  expect not box.overlaps(field) and tab.bounding_box(css("#soil")) == field
  tab.cancel_touch()
  expect shown(tab) == [] and tab.bounding_box(css("#soil")) == field
}

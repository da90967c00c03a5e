import test_tabs { BrowserTab, css, open_tab, wait }
import ./grid { cells_of }
import ./playing {
  bed, is_on_screen, leaving, marked, open_with, patch, picture, plant, play_to_end, press_all,
  saved_text,
}
import ./sample_games { beans, roots, wheat }

with test_tabs

// These are beds in the sixth field's shed.
const sixth_beans = 0
const sixth_wheat = 3
const sixth_roots = 4

test "a bed in hand crosses out the soil where its crop would fail" {
  tab = open_tab("/")
  tab.click(bed(beans))
  expect marked(tab, "cross") == "A3 B3 A4 B4"
  tab.click("Year 2")
  wait(1s)
  expect marked(tab, "cross") == "A1 B1 A2 B2"
  tab.click(bed(wheat))
  expect marked(tab, "cross") == ""
}

test "a bed that's picked up again isn't crossed out by its own old place" {
  tab = open_tab("/")
  plant(tab, beans, "C3")
  tab.click(bed(beans))
  expect marked(tab, "cross") == "A3 B3 A4 B4"
}

const reasons_on_c5: List<Text> = [
  "Hungry wheat: the staked wheat at D1 would follow the roots.",
  "Marsh rot: too wet on C1 in year 3.",
]

fn shown(tab: BrowserTab) -> List<Text> { tab.texts(css("#reasons li")) }

test "pointing at a cross gives its reasons, and costs no star" {
  tab = open_with(6, [])
  saved = saved_text(tab)
  tab.click(bed(sixth_roots))
  tab.hover(patch("C5"))
  expect shown(tab) == reasons_on_c5
  tab.hover(patch("A4"))
  expect shown(tab) == ["Marsh rot: too wet on B1 in year 2."]
  tab.click(bed(sixth_wheat))
  expect shown(tab) == []
  tab.hover(patch("C3"))
  expect shown(tab) == ["Hungry wheat: the wheat would follow itself."]
  expect saved_text(tab) == saved

  tab.press("escape")
  expect shown(tab) == []
  for (number, name, turns) in [
    (0, "A1", 0), (3, "A3", 0), (5, "C3", 3), (1, "E5", 2), (4, "B5", 2),
  ] {
    plant(tab, number, name, turns: turns)
  }

  play_to_end(tab)
  expect tab.is_visible("Won without hints")
}

test "on the middle patch, beans would follow themselves" {
  tab = open_with(6, [])
  tab.click(bed(sixth_beans))
  tab.hover(patch("C3"))
  expect shown(tab) == ["Bean blight: the beans would follow themselves."]
}

test "the keys reach a cross's reasons, which are read out with its patch" {
  tab = open_tab("/?field=6")
  tab.press_in(bed(sixth_roots), "enter")
  press_all(tab, "right right down down down down")
  expect tab.is_focused(patch("C5")) and shown(tab) == reasons_on_c5
  expect tab.name_of(patch("C5")) == "C5: bare, crossed out. {reasons_on_c5.join(" ")}"
}

test "every cross has a reason, in any year, and no other patch has" {
  tab = open_with(6, ["beans A1 B1 A2 B2"])
  for _ in 0..each(0, 1) { tab.press("y") }
  tab.click(bed(sixth_roots))
  warns = each(true, false)
  if not warns { tab.click("Warn me") }
  wait(1s)
  crosses = marked(tab, "cross", side: 5)
  expect crosses.is_empty() != warns
  for name in cells_of(5).map(cell => cell.name()) {
    tab.hover(patch(name))
    expect shown(tab).is_empty() != crosses.contains(name)
    expect tab.name_of(patch(name)).contains("crossed out") == crosses.contains(name)
  }
}

test "a finger that drags a bed over a cross gets its reasons, clear of a field that stays still" {
  set_time_limit(120s)
  (width, height) = each((320, 480), (390, 700), (844, 390), (1280, 800))
  tab = open_with(6, ["roots A1 B1 A2"])
  tab.resize(width, height)
  tab.hover(patch("C5"))
  tab.finger_down(patch("A2"), 10.0, 10.0)
  field = tab.bounding_box(css("#soil"))
  tab.finger_move(patch("C5"), 10.0, 10.0)
  expect shown(tab) == reasons_on_c5
  box = tab.bounding_box(css("#reasons"))
  expect is_on_screen(box, width, height)
  expect not box.overlaps(field) and tab.bounding_box(css("#soil")) == field
  tab.cancel_touch()
  expect shown(tab) == [] and tab.bounding_box(css("#soil")) == field
}

test "a bed is marked as leaving with or without warnings, and its soil gets no cross" {
  warns = each(true, false)
  tab = open_with(1, ["wheat A3 B3 A4 B4"], warns: warns)
  tab.click(bed(beans))
  crosses = marked(tab, "cross")
  tab.hover(patch("A4"))
  expect leaving(tab) == "A3" and marked(tab, "cross") == crosses
  expect not crosses.contains("A4") and tab.count(css("#reasons li")) == 0
  tab.press("escape")
  expect leaving(tab) == "" and picture(tab) == "cc../cc../ww../ww.."
}

test "no cross blames a bed that planting there would send away" {
  tab = open_with(1, ["roots C2 D2 C3 D3"])
  tab.click(bed(wheat))
  tab.hover(patch("C1"))
  expect leaving(tab) == "C2" and not marked(tab, "cross").contains("C1")
  expect tab.count(css("#reasons li")) == 0
  expect tab.name_of(patch("C1")) == "C1: bare, planting here sends the roots at C2 to the shed"
}

test "a cross keeps its other reasons" {
  tab = open_with(1, ["wheat B3 C3 B4 C4"])
  tab.click(bed(roots))
  tab.hover(patch("A3"))
  expect leaving(tab) == "B3" and marked(tab, "cross").contains("A3")
  expect tab.texts(css("#reasons li"))
    == ["Wireworm: the roots would follow the staked clover at A1."]
}

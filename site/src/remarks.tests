// What the page says of a move can be read on a phone, wherever that's been scrolled to.
import test_tabs { BrowserTab, css }
import ./playing { bed, drag_over, is_on_screen, mistake, open_with, patch, shed_says }
import ./sample_games { full_plan, roots }

with test_tabs

// Whether these words are wholly on the screen somewhere, with nothing floating over them.
fn can_read(tab: BrowserTab, words: Str, width: Int, height: Int) -> Bool {
  reasons = if tab.count(css("#reasons")) > 0 { tab.bounding_box(css("#reasons")) } else { none }
  tab.bounding_boxes(css("p", text: words))
    .any(box => is_on_screen(box, width, height) and reasons?.overlaps(box) != true)
}

test "on a sideways phone, a move that's made from the report is answered on the screen" {
  set_time_limit(120s)
  (width, height) = each((844, 390), (740, 340))
  (grip, words) = each(
    ("A3", "To make room, the wheat at C1 and the beans at C3 went to the shed."),
    ("B4", "There's no room at C2. Turn the bed, or try another patch."),
  )

  tab = open_with(1, full_plan)
  tab.resize(width, height)
  tab.click(mistake(1))
  field = tab.bounding_box(css("#soil"))
  drag_over(tab, patch(grip), patch("C2"))
  tab.pointer_up()
  expect can_read(tab, words, width, height) and tab.bounding_box(css("#soil")) == field
}

// Each of these makes the page say something, without scrolling it.
type Deed = plant_over | drop_on_stakes | tap_on_cross | lift_stakes

fn slide(tab: BrowserTab, from: Str, to: Str) {
  tab.finger_down(patch(from), 10.0, 10.0)
  tab.finger_move(patch(to), 10.0, 10.0)
  tab.finger_up()
}

// Returns some of what the page should say. The twelfth field has the tallest shed.
fn perform(tab: BrowserTab, deed: Deed) -> Text {
  match deed {
    :plant_over => {
      slide(tab, "A4", "D3")
      "went to the shed"
    }
    :drop_on_stakes => {
      slide(tab, "A4", "C5")
      "There's no room at C5"
    }
    :tap_on_cross => {
      slide(tab, "A4", "C5")
      tab.tap(patch("G5"))
      expect tab.count(css("#reasons li")) > 0
      "There's no room at G5"
    }
    :lift_stakes => {
      tab.hover(patch("C6"))
      tab.press("r")
      "staked down"
    }
  }
}

test "on any phone, scrolled anywhere, a remark can be read, and the field stays still" {
  set_time_limit(240s)
  (width, height) = each((320, 480), (375, 553), (390, 664), (568, 320), (740, 340), (932, 430))
  tab = open_with(12, [
    "beans D1 E1 F1 D2 E2 F2",
    "wheat C3 D3 E3 C4 D4 E4",
    "clover F3 G3 F4 G4",
    "beans A4 B4 A5 B5",
  ])
  tab.resize(width, height)
  for scrolled in [0.0, 90.0, 900.0] {
    for deed in Deed.all {
      tab.scroll_by(css("#soil"), 0.0, -5000.0)
      tab.scroll_by(css("h1"), 0.0, scrolled)
      tab.hover(patch("A3"))
      tab.hover(patch("A6"))
      field = tab.bounding_box(css("#soil"))
      wanted = perform(tab, deed)
      expect shed_says(tab).contains(wanted) and can_read(tab, shed_says(tab), width, height)
      expect tab.bounding_box(css("#soil")) == field
      tab.press(if deed == :plant_over { "ctrl+z" } else { "escape" })
    }
  }
}

test "a remark floats only if the shed's is out of sight, and until the next press" {
  tab = open_with(1, full_plan)
  drag_over(tab, patch("B4"), patch("C2"))
  tab.pointer_up()
  expect shed_says(tab).contains("no room") and tab.count(css("#floating-remark")) == 0

  // The same words have to float when they're said again.
  tab.resize(740, 340)
  tab.hover("Warn me")
  each(tab.click(patch("C2")), tab.press_in(patch("C2"), "enter"))
  expect tab.texts(css("#floating-remark")) == [shed_says(tab)]
  expect not tab.bounding_box(css("#floating-remark")).overlaps(tab.bounding_box(css("#soil")))
  each(tab.tap(css(".summary")), tab.press("left"))
  expect shed_says(tab).contains("no room") and tab.count(css("#floating-remark")) == 0
}

test "a turn of the wheel ends the floating, and leaves the shed's words and the bed in hand" {
  words = "There's no room at C2. Turn the bed, or try another patch."
  tab = open_with(1, full_plan)
  tab.resize(740, 340)
  tab.click(mistake(1))
  drag_over(tab, patch("B4"), patch("C2"))
  tab.pointer_up()
  expect tab.texts(css("#floating-remark")) == [words]
  tab.scroll_by(patch("C2"), 0.0, 10.0)
  expect tab.count(css("#floating-remark")) == 0 and shed_says(tab) == words
  expect tab.attribute(bed(roots), "aria-pressed") == "true"
}

test "a remark floats if a history or a chosen mistake's report lies over the shed's" {
  tab = open_with(1, full_plan)
  tab.resize(390, 800)
  cover = each(".history-place", ".findings")
  tab.click(if cover == ".findings" { mistake(1) } else { patch("A1") })
  tab.scroll_by(css("#soil"), 0.0, -5000.0)
  tab.hover(patch("B1"))
  tab.press("r")
  line = tab.bounding_box(css("#shed-remark"))
  expect is_on_screen(line, 390, 800) and line.overlaps(tab.bounding_box(css(cover)))
  expect tab.texts(css("#floating-remark")) == ["That bed is staked down, and can't be moved."]
}

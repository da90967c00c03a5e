// Where app.css puts things, in windows of every size. board.tests has the field's own shape.
import test_tabs { BrowserTab, css, open_tab }
import ./playing { drag_over, is_on_screen, mistake, open_with, patch }

with test_tabs

test "the largest field fits a phone, a tablet and a laptop" {
  set_time_limit(120s)
  tab = open_tab("/?field=12")
  tab.click(patch("G7"))
  for width in [340, 720, 1060, 1280] {
    tab.resize(width, 800)
    expect not tab.overflows_horizontally(css("html"))
  }
}

test "on a phone, a patch's history comes into view" {
  tab = open_tab("/")
  tab.resize(390, 700)
  tab.click(patch("A1"))
  expect is_on_screen(tab.bounding_box(css("#history")), 390, 700)
}

test "so it does on a phone that's held sideways" {
  tab = open_tab("/?field=12")
  tab.resize(844, 390)
  tab.click(patch("A1"))
  expect is_on_screen(tab.bounding_box(css("#history")), 844, 390)
}

// The widths are those on either side of each change of layout, and this field has a tall shed.
test "in every layout, all of a patch's history is on the screen once the patch is chosen" {
  set_time_limit(120s)
  tab = open_tab("/?field=wild-7-582")
  for width in [340, 704, 705, 1056, 1057] {
    for height in [360, 700] {
      tab.resize(width, height)
      for name in ["G7", "A1"] {
        tab.click(patch(name))
        expect is_on_screen(tab.bounding_box(css("#history")), width, height)
        tab.click("Close the history")
      }
    }
  }
}

// These make many mistakes, on the largest field.
const muddle = [
  "beans A1 B1 C1 A2 B2 C2", "beans D1 E1 F1 D2 E2 F2", "wheat C3 D3 E3 C4 D4 E4", "roots F4 F5 E5",
  "beans A3 B3 A4 B4", "clover A5 B5 A6 B6 A7 B7",
]

// Phones both ways up, tablets and laptops.
const screens = [
  (320, 480), (375, 600), (430, 932), (704, 700), (568, 320), (667, 340), (844, 390), (768, 1024),
  (1056, 700), (1057, 600), (1280, 800),
]

fn sees_words_and_field(tab: BrowserTab, width: Int, height: Int) -> Bool {
  (field, report) = (tab.bounding_box(css("#soil")), tab.bounding_box(css("#report")))
  words = tab.bounding_box(css(".mistake[aria-expanded=true]"))
  history = if tab.is_visible(css("#history")) {
    tab.bounding_box(css(".history-place"))
  } else {
    none
  }

  [field, words].all(box => is_on_screen(box, width, height) and history?.overlaps(box) != true)
    and report.y - 1.0 <= words.y
    and words.y + words.height <= report.y + report.height
    and not report.overlaps(field)
}

test "on any screen, a chosen mistake's words and the whole field are seen together" {
  set_time_limit(240s)
  tab = open_with(12, muddle)
  for (width, height) in screens {
    tab.resize(width, height)
    for number in [tab.count(css(".mistake")), 1] {
      tab.click(mistake(number))
      expect sees_words_and_field(tab, width, height)
      tab.click(css(".failures li:last-child button"))
      expect sees_words_and_field(tab, width, height)
        and not tab.overflows_horizontally(css("html"))
      tab.click("Close the history")
    }

    tab.click(mistake(1))
  }
}

test "the field stays where it is as a mistake is swapped, or let go by taking a bed" {
  set_time_limit(120s)
  tab = open_with(12, muddle)
  for (width, height) in screens {
    tab.resize(width, height)
    tab.click(mistake(1))
    field = tab.bounding_box(css("#soil"))
    tab.click(mistake(5))
    expect tab.bounding_box(css("#soil")) == field
    tab.hover(patch("D3"))
    tab.press("r")
    expect tab.count(css(".failures")) == 0 and tab.bounding_box(css("#soil")) == field
    tab.press("escape")
  }
}

test "on a phone, looking at another year brings a chosen mistake's beds back into view" {
  tab = open_with(12, muddle)
  tab.resize(375, 667)
  tab.click(mistake(1))
  tab.scroll_by(css("#soil"), 0.0, 400.0)
  expect not sees_words_and_field(tab, 375, 667)
  tab.click(css("[role=tab]:nth-child(2)"))
  expect sees_words_and_field(tab, 375, 667)
}

test "in a window that's too small for both, a chosen mistake's words stay on the screen" {
  tab = open_with(12, muddle)
  tab.resize(455, 217)
  tab.click(mistake(1))
  expect is_on_screen(tab.bounding_box(css(".mistake[aria-expanded=true]")), 455, 217)
}

test "on a phone, a button that gets the focus comes out from under the report" {
  tab = open_with(12, muddle)
  tab.resize(375, 667)
  tab.click(mistake(1))
  tab.focus("Clear")
  tab.press("tab")
  expect tab.is_focused("Hint")
  expect not tab.bounding_box("Hint").overlaps(tab.bounding_box(css("#report")))
}

test "a hint's reason doesn't move the field" {
  set_time_limit(120s)
  tab = open_with(1, ["beans A3 B3 A4 B4"])
  for (width, height) in screens {
    tab.resize(width, height)
    tab.hover("Hint")
    field = tab.bounding_box(css("#soil"))
    tab.click("Hint")
    expect tab.has_text(css("#shed-remark"), "Bean blight")
      and tab.bounding_box(css("#soil")) == field
    tab.press("ctrl+z")
    expect tab.bounding_box(css("#soil")) == field
  }
}

test "naming the beds that went to the shed doesn't move the field" {
  set_time_limit(120s)
  tab = open_with(12, muddle)
  for (width, height) in screens {
    tab.resize(width, height)
    drag_over(tab, patch("A6"), patch("B3"))
    field = tab.bounding_box(css("#soil"))
    tab.pointer_up()
    expect tab.has_text(css("#shed-remark"), "the beans at A1, the beans at A3 and the wheat at C3")
    expect tab.bounding_box(css("#soil")) == field
    tab.press("ctrl+z")
  }
}

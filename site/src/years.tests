import test_tabs { BrowserTab, css, open_tab, wait }
import ./playing { open_still }

with test_tabs

// Which quarter of a drawing something is in, as the eye would see it.
fn quarter_of(tab: BrowserTab, part: Str, whole: Str) -> Text {
  (inner, outer) = (tab.bounding_box(css(part)), tab.bounding_box(css(whole)))
  is_top = inner.y < outer.y + outer.height / 4.0
  is_left = inner.x < outer.x + outer.width / 4.0
  "{if is_top { "top" } else { "bottom" }} {if is_left { "left" } else { "right" }}"
}

test "the field and its thumbnails turn clockwise, a quarter each year" {
  tab = open_still("/")
  for i, expected in ["top left", "top right", "bottom right", "bottom left"] {
    tab.click("Year {i + 1}")
    thumbnail = "[aria-selected=true] .thumbnail"
    expect quarter_of(tab, ".plan .crop-clover", "#soil") == expected
    expect quarter_of(tab, "{thumbnail} .crop-clover", thumbnail) == expected
  }
}

test "from the fourth year the plan turns on to the first, and not all the way back" {
  tab = open_tab("/")
  for year in [2, 3, 4, 1] { tab.click("Year {year}") }
  expect (tab.attribute(css(".plan"), "style") else "").contains("360deg")
  expect tab.count(css(".plan.is-turning")) == 1
  wait(1s)
  expect tab.count(css(".plan.is-turning")) == 0
}

test "a flood is under water only in its year" {
  tab = open_tab("/?field=5")
  for i, expected in [0, 3, 0, 0] {
    tab.click("Year {i + 1}")
    expect tab.count(css(".water.is-wet")) == expected
    expect tab.count(css("[aria-selected=true] .wet")) == expected
  }
}

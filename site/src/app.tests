import test_tabs { css, open_tab }
import ./playing { patch }

with test_tabs

test "the address chooses the field, and its staked beds and water are drawn" {
  tab = open_tab("/?field=3")
  expect tab.texts(css(".intro h2")) == ["Rushy Bottom"]
  expect tab.count(css(".plan .bed")) == 1 and tab.count(css(".plan .crop-clover")) == 1
  expect tab.count(css(".water")) == 2
}

test "an address with no such field says so, and shows the first" {
  tab = open_tab("/?field=99")
  expect tab.is_visible("There's no such field.")
  expect tab.texts(css(".intro h2")) == ["Four Corners"]
}

test "the largest field fits a phone, a tablet and a laptop" {
  set_time_limit(120s)
  tab = open_tab("/?field=12")
  tab.click(patch("G7"))
  for width in [340, 720, 1060, 1280] {
    tab.resize(width, 800)
    expect not tab.overflows_horizontally(css("html"))
  }
}

test "on a phone, a patch's history comes into view" {
  tab = open_tab("/")
  tab.resize(390, 700)
  tab.click(patch("A1"))
  history = tab.bounding_box(css("#history"))
  expect history.y + history.height <= 700.0
}

test "so it does on a phone that's held sideways" {
  tab = open_tab("/?field=12")
  tab.resize(844, 390)
  tab.click(patch("A1"))
  history = tab.bounding_box(css("#history"))
  expect history.y + history.height <= 390.0
}

// The widths are those on either side of each change of layout, and this field has a tall shed.
test "in every layout, all of a patch's history is on the screen once the patch is chosen" {
  set_time_limit(120s)
  tab = open_tab("/?field=wild-7-582")
  for width in [340, 704, 705, 1056, 1057] {
    for height in [360, 700] {
      tab.resize(width, height)
      for name in ["G7", "A1"] {
        tab.click(patch(name))
        history = tab.bounding_box(css("#history"))
        expect 0.0 <= history.y and history.y + history.height <= F64(height)
        tab.click("Close the history")
      }
    }
  }
}

test "nothing that's done at random breaks the page" {
  set_time_limit(120s)
  open_tab("/?field=3").run_random_steps(60)
}

import test_tabs { css, open_tab, wait }
import ./playing { patch, picture, plant, summary }
import ./sample_games { beans, roots, wheat }

with test_tabs

test "the example in README.md wins the first field" {
  tab = open_tab("/?field=1")
  plant(tab, beans, "A3")
  expect tab.texts(css(".mistake"))
    == ["Bean blight: the beans at A3 follow the staked clover at A1, 16 harvests"]
  tab.click("Undo")
  plant(tab, wheat, "A3")
  plant(tab, roots, "C3")
  plant(tab, beans, "C1")
  expect picture(tab) == "ccbb/ccbb/wwrr/wwrr"

  tab.click("Play the seasons")
  wait(100ms)
  for crop in ["clover, staked", "wheat", "roots", "beans"] {
    expect tab.name_of(patch("A1")) == "A1: {crop}"
    wait(2100ms)
  }

  expect tab.is_visible("Harvest home!") and summary(tab) == "All 64 harvests came in."
}

test "nothing that's done at random breaks the page" {
  set_time_limit(120s)
  open_tab("/?field=3").run_random_steps(60)
}

import test_tabs { css, open_tab }
import ./playing { patch, picture, plant, plant_blighted, plant_healthy }

with test_tabs

test "a patch's history has its crop in each year, and then the first again" {
  tab = open_tab("/")
  tab.click(patch("D1"))
  expect tab.texts(css(".steps li"))[..2] == ["Year 1 bare", "Year 2 clover"]
  plant_healthy(tab)
  tab.click("Year 3")
  tab.click(patch("D1"))
  expect tab.texts(css(".steps li"))
    == ["Year 1 beans", "Year 2 clover", "Year 3 wheat", "Year 4 roots", "Year 1 beans"]
  expect tab.texts(css(".steps .is-now")) == ["Year 3 wheat"]
  expect tab.count(css(".trouble")) == 0
  tab.click("Close the history")
  expect tab.count(css(".steps")) == 0
}

test "the history marks the step from the fourth year back to the first" {
  tab = open_tab("/")
  plant_blighted(tab)
  tab.click(patch("A3"))
  expect tab.texts(css(".trouble")) == ["A3, year 4 → year 1: Beans follow only wheat or roots."]
  expect tab.count(css(".arrow.is-bad")) == 1 and tab.count(css(".is-again .arrow.is-bad")) == 1
}

test "the history shows a flood in its year, and doesn't blame the crop before" {
  tab = open_tab("/?field=5")
  plant(tab, 2, "C1")
  tab.click(patch("D4"))
  expect tab.texts(css(".trouble")) == ["D4, year 2: A flood drowns wheat and roots."]
  expect tab.count(css(".steps .wet")) == 1 and tab.count(css(".steps li:nth-child(2) .wet")) == 1
  expect tab.count(css(".arrow.is-bad")) == 0
}

test "a bed can be picked up from its patch's history" {
  tab = open_tab("/")
  plant_healthy(tab)
  tab.click(patch("D1"))
  tab.click("Pick up its bed")
  expect picture(tab) == "cc../cc../wwrr/wwrr"
}

test "a patch's trouble is listed whichever year it comes in" {
  tab = open_tab("/")
  plant_blighted(tab)
  for i, name in ["A1", "D1", "D4"] {
    tab.click(patch(name))
    expect tab.texts(css(".trouble"))
      == ["{name}, year {i + 1} → year {i + 2}: Beans follow only wheat or roots."]
  }
}

import test_tabs { css, open_tab }
import ./playing { bed, patch, picture, plant, shed_says }
import ./sample_games { beans, roots, wheat }

with test_tabs

test "a bed is planted by a click on it and a click on the field" {
  tab = open_tab("/")
  expect tab.texts(css("#waiting")) == ["3 beds to plant"]
  plant(tab, wheat, "A3")
  plant(tab, roots, "D4")
  expect picture(tab) == "cc../cc../wwrr/wwrr"
  expect tab.texts(css("#waiting")) == ["1 bed to plant"]
  expect tab.name_of(bed(wheat)) == "Wheat bed of 4 patches, planted"
}

test "a bed that has no room stays in hand, and the page says why" {
  tab = open_tab("/")
  plant(tab, beans, "B2")
  expect shed_says(tab) == "There's no room at B2. Turn the bed, or try another patch."
  expect picture(tab) == "cc../cc../..../...." and tab.count(css(".aimed.has-no-room")) == 1
  tab.click(patch("C1"))
  expect picture(tab) == "ccbb/ccbb/..../...."
}

test "a bed turns clockwise, by its button or by another click on it" {
  tab = open_tab("/?field=2")
  plant(tab, 0, "A3")
  expect picture(tab) == "..cc/..c./bb../b..."
  tab.click(bed(0))
  tab.click(bed(0))
  tab.click("Turn bed")
  tab.click(patch("B4"))
  expect picture(tab) == "..cc/..c./.b../bb.."
}

test "a second click on a planted bed picks it up, and it can go back to the shed" {
  tab = open_tab("/")
  plant(tab, wheat, "A3")
  tab.double_click(patch("A3"))
  tab.click(patch("C3"))
  expect picture(tab) == "cc../cc../..ww/..ww"
  tab.double_click(patch("C3"))
  tab.click("To the shed")
  expect picture(tab) == "cc../cc../..../...." and tab.is_disabled("To the shed")
}

test "taking another bed leaves the first where it was" {
  tab = open_tab("/")
  plant(tab, wheat, "A3")
  tab.click(bed(wheat))
  tab.click(bed(roots))
  expect picture(tab) == "cc../cc../ww../ww.."
}

test "a staked bed can't be picked up" {
  tab = open_tab("/")
  tab.double_click(patch("A1"))
  expect shed_says(tab) == "That bed is staked down, and can't be moved."
  expect tab.name_of(patch("A1")) == "A1: clover, staked"
}

test "a bed that's planted in a later year lands where it was aimed" {
  tab = open_tab("/?field=2")
  tab.click("Year 2")
  plant(tab, 0, "A1")
  expect picture(tab) == "bb../b.../..cc/...c"
  tab.click("Year 1")
  expect picture(tab) == "..cc/..c./b.../bb.."
}

test "a finger that has planted a bed and lifted points at nothing" {
  tab = open_tab("/")
  tab.press_in(bed(wheat), "enter")
  for _ in 0..2 { tab.press("down") }
  expect tab.count(css(".visit")) == 3
  tab.tap(patch("A3"))
  expect picture(tab) == "cc../cc../ww../ww.." and tab.count(css(".visit")) == 0
}

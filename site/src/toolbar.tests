import test_tabs { css, open_tab }
import ./playing {
  bed, is_hand_empty, open_with, picture, plant, plant_healthy, play_to_end, shed_says,
}
import ./sample_games { beans, roots, wheat }

with test_tabs

test "a hint takes up the bed that went wrong, and then builds on the rest" {
  tab = open_tab("/")
  plant(tab, beans, "A3")
  plant(tab, roots, "C1")
  tab.click("Hint")
  expect shed_says(tab)
    == "The farmer takes up the beans at A3. "
      + "Bean blight: the beans at A3 follow the staked clover at A1, which costs 16 harvests."
  expect picture(tab) == "ccrr/ccrr/..../...."
  tab.click("Hint")
  expect shed_says(tab)
    == "You're on the right track. "
      + "The farmer adds the wheat at A3, since there was no other way to cover A3."
  tab.click("Hint")
  expect picture(tab) == "ccrr/ccrr/wwbb/wwbb"
  tab.click("Undo")
  expect picture(tab) == "ccrr/ccrr/ww../ww.."
}

test "a win that had a hint earns no star, even after a reload" {
  tab = open_tab("/")
  tab.click("Hint")
  tab.click("Clear")
  tab.reload()
  plant_healthy(tab)
  play_to_end(tab)
  expect not tab.is_visible("Won without hints")
  tab.click("Stay and look")
  tab.click("Fields")
  expect tab.texts(css(".medal")) == ["won"] and tab.count(css(".medal.is-gold")) == 0
}

test "asking about a healthy plan doesn't cost the star" {
  tab = open_tab("/")
  plant_healthy(tab)
  tab.click("Hint")
  expect shed_says(tab) == "This plan is healthy. Play the seasons!"
  play_to_end(tab)
  expect tab.is_visible("Won without hints")
  tab.click("Stay and look")
  tab.click("Fields")
  expect tab.texts(css(".medal")) == ["won without hints"] and tab.count(css(".medal.is-gold")) == 1
}

test "the largest fields can be won by hints alone" {
  tab = open_tab("/?field={each("12", "wild-7-1")}")
  while tab.is_disabled("Play the seasons") { tab.click("Hint") }
  play_to_end(tab)
  expect tab.texts(css(".summary")) == ["All 196 harvests came in."]
}

test "a hint names the patch in the year that's showing, and goes when the plan turns" {
  tab = open_tab("/")
  tab.click("Year 3")
  tab.click("Hint")
  expect shed_says(tab)
    == "You're on the right track. "
      + "The farmer adds the wheat at C1, since there was no other way to cover C1."
  tab.click("Year 4")
  expect shed_says(tab) == "Drag a bed onto the field, or choose a bed and then a patch."
}

test "a hint that takes up a bed gives its mistake, even with warnings off" {
  tab = open_with(1, ["beans A3 B3 A4 B4"], warns: each(true, false))
  tab.press("y")
  tab.click("Hint")
  expect shed_says(tab)
    == "The farmer takes up the beans at A1. "
      + "Bean blight: the beans at A1 follow the staked clover at C1, which costs 16 harvests."
}

test "a hint that plants a bed names a patch only if it had no other way" {
  tab = open_tab("/?field=1")
  tab.click("Hint")
  expect shed_says(tab).ends_with("the wheat at A3, since there was no other way to cover A3.")
  tab.click("Hint")
  expect shed_says(tab) == "You're on the right track. The farmer adds the beans at C1."
}

test "with no mistake to give, a hint names a patch that can't be covered" {
  tab = open_with(1, ["wheat C1 D1 C2 D2", "beans C3 D3 C4 D4"])
  expect tab.count(css(".mistake")) == 0
  tab.click("Hint")
  expect shed_says(tab) == "The farmer takes up the wheat at C1, which left no way to cover A3."
}

test "with neither, it says only that the bed led to a dead end" {
  tab = open_with(2, ["beans A3 A4 B4"])
  tab.click("Hint")
  expect shed_says(tab) == "The farmer takes up the beans at A3, which led to a dead end."
}

test "a hint puts back the bed in hand, and one Undo takes away just its own bed and words" {
  tab = open_with(1, ["wheat A3 B3 A4 B4"])
  tab.click(bed(wheat))
  tab.click("Hint")
  expect is_hand_empty(tab) and picture(tab) == "ccbb/ccbb/ww../ww.."
  expect shed_says(tab) == "You're on the right track. The farmer adds the beans at C1."
  tab.click("Undo")
  expect picture(tab) == "cc../cc../ww../ww.."
  expect shed_says(tab) == "Drag a bed onto the field, or choose a bed and then a patch."
}

test "a hint that takes up a bed for its water names the rule and the one harvest" {
  tab = open_with(6, ["roots A1 B1 A2"])
  tab.click("Hint")
  expect shed_says(tab)
    == "The farmer takes up the roots at A1. "
      + "Marsh rot: the roots at A1 meet a marsh, which costs 1 harvest."
}

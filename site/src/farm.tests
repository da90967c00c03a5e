import test_tabs { open_tab }
import ./playing { bed, is_hand_empty, picture, plant }
import ./sample_games { roots, wheat }

with test_tabs

test "a move is one step to undo, and so is clearing the field" {
  tab = open_tab("/")
  expect tab.is_disabled("Undo") and tab.is_disabled("Clear")
  plant(tab, wheat, "A3")
  plant(tab, wheat, "C3")
  tab.click("Clear")
  expect picture(tab) == "cc../cc../..../...."
  tab.click("Undo")
  tab.click(bed(roots))
  tab.press("ctrl+z")
  expect picture(tab) == "cc../cc../ww../ww.." and is_hand_empty(tab)
  tab.click("Redo")
  tab.reload()
  expect picture(tab) == "cc../cc../..ww/..ww"
}

test "a bed that's put back where it was leaves nothing to undo" {
  tab = open_tab("/")
  tab.click(bed(wheat))
  tab.click("To the shed")
  expect tab.is_disabled("Undo")
  plant(tab, wheat, "A3")
  plant(tab, roots, "C3")
  plant(tab, wheat, "A3")
  tab.click("Undo")
  expect picture(tab) == "cc../cc../ww../ww.."
}

test "an undo is saved too" {
  tab = open_tab("/")
  plant(tab, wheat, "A3")
  plant(tab, roots, "C3")
  tab.click("Undo")
  tab.reload()
  expect picture(tab) == "cc../cc../ww../ww.."
}

import test_tabs { BrowserTab, css, open_tab }
import ./playing {
  bed, drag_over, is_hand_empty, marked, open_with, patch, picture, plant, press_all, saved_text,
  shed_says,
}
import ./sample_games { beans, full_plan, roots, wheat }

with test_tabs

test "a whole field can be planted by the keyboard" {
  tab = open_tab("/")
  tab.press_in(bed(wheat), "enter")
  expect tab.is_focused(patch("A1"))
  press_all(tab, "left down down enter n right right enter n up up enter")
  expect picture(tab) == "ccrr/ccrr/wwbb/wwbb"
}

test "N, the arrows and Enter plant a bed while the mouse rests on the field" {
  tab = open_tab("/")
  tab.click("Hint")
  tab.hover(patch("C1"))
  press_all(tab, "n down down enter")
  expect picture(tab) == "cc../cc../wwbb/wwbb"
}

type Taking = next_key | turn_key | from_shed | from_field | from_history

test "however a key takes a bed, it's shown at the focus, and the arrows and Enter plant it" {
  tab = open_tab("/")
  plant(tab, wheat, "A3")
  tab.click(patch("A3"))
  tab.click(css("[role=tab]:first-child"))
  taking = each(Taking.all)
  is_mouse_on_field = each(true, false)
  tab.hover(if is_mouse_on_field { patch("A3") } else { css("h1") })
  match taking {
    :next_key => tab.press("n")
    :turn_key => {
      if not is_mouse_on_field { tab.focus(patch("A3")) }
      tab.press("r")
    }
    :from_shed => tab.press_in(bed(wheat), "enter")
    :from_field => tab.press_in(patch("A3"), "enter")
    :from_history => tab.press_in("Pick up its bed", "enter")
  }

  expect tab.is_focused(patch("A3")) and tab.count(css(".aimed")) == 1
  press_all(tab, "right right right down enter")
  expect is_hand_empty(tab) and not tab.name_of(patch("D4")).contains("bare")
}

// The last patch to have the focus is C3, under the beans.
fn tab_holding_roots(is_taken_by_key: Bool) -> BrowserTab {
  tab = open_tab("/")
  plant(tab, wheat, "C1")
  plant(tab, beans, "C3")
  if is_taken_by_key { tab.press("n") } else { tab.click(bed(roots)) }
  tab
}

test "Enter plants a bed where the mouse shows it, and only the marked bed leaves" {
  tab = tab_holding_roots(each(true, false))
  tab.hover(patch("D1"))
  expect marked(tab, "leaving") == "C1"
  tab.press("enter")
  expect picture(tab) == "ccrr/ccrr/..bb/..bb"
  expect shed_says(tab) == "To make room, the wheat at C1 went to the shed."
}

test "Enter sends no bed away if the mouse shows the one in hand on bare soil" {
  tab = tab_holding_roots(each(true, false))
  tab.hover(patch("A3"))
  tab.press("enter")
  expect picture(tab) == "ccww/ccww/rrbb/rrbb"
}

test "Enter changes no plan once the mouse has taken the bed off the field" {
  tab = tab_holding_roots(each(true, false))
  tab.hover(patch("D1"))
  tab.hover(css("h1"))
  expect tab.count(css(".aimed")) == 0
  tab.press("enter")
  expect picture(tab) == "ccww/ccww/..bb/..bb"
  expect tab.attribute(bed(roots), "aria-pressed") == "true"
}

test "the keys go on from where Enter planted, and a bed that they pick up is shown there" {
  tab = tab_holding_roots(true)
  tab.hover(patch("D1"))
  tab.press("enter")
  tab.hover(patch("A3"))
  press_all(tab, "enter enter")
  expect tab.is_focused(patch("D1")) and picture(tab) == "cc../cc../..bb/..bb"
  tab.press("enter")
  expect picture(tab) == "ccrr/ccrr/..bb/..bb"
}

test "Enter still presses a button while the mouse shows a bed on the field" {
  tab = open_tab("/?field=2")
  tab.click(bed(0))
  tab.click("Turn bed")
  tab.hover(patch("B4"))
  tab.press("enter")
  expect picture(tab) == "..cc/..c./..../...."
  tab.click(patch("B4"))
  expect picture(tab) == "..cc/..c./.b../bb.."

  tab.click(bed(1))
  tab.hover(patch("D4"))
  tab.press_in(bed(2), "enter")
  expect picture(tab) == "..cc/..c./.b../bb.."
  expect tab.attribute(bed(2), "aria-pressed") == "true"
}

test "R and a right click each turn the bed in hand" {
  tab = open_tab("/?field=2")
  press_all(tab, "n r")
  tab.right_click(patch("B4"))
  tab.click(patch("B4"))
  expect picture(tab) == "..cc/..c./.b../bb.."
}

test "Escape puts a bed back, and Backspace sends it to the shed" {
  tab = open_tab("/")
  plant(tab, wheat, "A3")
  tab.press("r")
  expect picture(tab) == "cc../cc../..../...."
  tab.press("escape")
  expect picture(tab) == "cc../cc../ww../ww.."
  tab.press("backspace")
  expect picture(tab) == "cc../cc../..../...." and is_hand_empty(tab)
}

test "N goes round the beds that are still in the shed" {
  tab = open_with(1, ["wheat A3 B3 A4 B4"])
  for wanted in [beans, roots, beans] {
    tab.press("n")
    expect tab.attribute(bed(wanted), "aria-pressed") == "true"
  }
}

test "with every bed planted, N takes nothing" {
  tab = open_with(1, full_plan)
  tab.press("n")
  expect is_hand_empty(tab) and picture(tab) == "ccww/ccww/rrbb/rrbb"
}

test "with an empty hand, a right click takes no bed, and Backspace lifts no staked one" {
  tab = open_with(1, ["wheat A3 B3 A4 B4"])
  saved = saved_text(tab)
  tab.right_click(patch("A3"))
  expect is_hand_empty(tab) and picture(tab) == "cc../cc../ww../ww.." and saved_text(tab) == saved
  tab.hover(patch("A1"))
  tab.press("backspace")
  expect picture(tab) == "cc../cc../ww../ww.." and saved_text(tab) == saved
  expect shed_says(tab) == "That bed is staked down, and can't be moved."
}

test "Escape ends a drag, and letting go afterwards plants nothing" {
  tab = open_tab("/")
  tab.hover(bed(wheat))
  tab.pointer_down()
  tab.hover(patch("A3"))
  tab.press("escape")
  tab.hover(patch("C3"))
  tab.pointer_up()
  expect picture(tab) == "cc../cc../..../...." and is_hand_empty(tab)
}

test "nor does letting go on the bed's own place in the shed take it again" {
  tab = open_tab("/")
  drag_over(tab, bed(wheat), css("h1"))
  tab.press("escape")
  tab.hover(bed(wheat))
  tab.pointer_up()
  expect is_hand_empty(tab)
}

test "Y goes on to the next year" {
  tab = open_tab("/")
  tab.press("y")
  expect tab.texts(css("[aria-selected=true]")) == ["Year 2"]
}

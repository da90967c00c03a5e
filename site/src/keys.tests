import test_tabs { BrowserTab, css, open_tab }
import ./playing { bed, patch, picture, plant, wheat }

with test_tabs

fn press_all(tab: BrowserTab, keys: Str) {
  for key in keys.words() { tab.press(key) }
}

test "a whole field can be planted by the keyboard" {
  tab = open_tab("/")
  tab.press_in(bed(wheat), "enter")
  expect tab.is_focused(patch("A1"))
  press_all(tab, "left down down enter n right right enter n up up enter")
  expect picture(tab) == "ccrr/ccrr/wwbb/wwbb"
}

test "N, the arrows and Enter plant a bed while the mouse rests on the field" {
  tab = open_tab("/")
  tab.click("Hint")
  tab.hover(patch("C1"))
  press_all(tab, "n down down enter")
  expect picture(tab) == "cc../cc../wwbb/wwbb"
}

type Taking = next_key | turn_key | from_shed | from_field | from_history

test "however a key takes a bed, it's shown at the focus, and the arrows and Enter plant it" {
  tab = open_tab("/")
  plant(tab, wheat, "A3")
  tab.click(patch("A3"))
  tab.click(css("[role=tab]:first-child"))
  taking = each(Taking.all)
  is_mouse_on_field = each(true, false)
  tab.hover(if is_mouse_on_field { patch("A3") } else { css("h1") })
  match taking {
    :next_key => tab.press("n")
    :turn_key => {
      if not is_mouse_on_field { tab.focus(patch("A3")) }
      tab.press("r")
    }
    :from_shed => tab.press_in(bed(wheat), "enter")
    :from_field => tab.press_in(patch("A3"), "enter")
    :from_history => tab.press_in("Pick up its bed", "enter")
  }

  expect tab.is_focused(patch("A3")) and tab.count(css(".aimed")) == 1
  press_all(tab, "right right right down enter")
  expect tab.is_disabled("Turn bed") and not tab.name_of(patch("D4")).contains("bare")
}

test "R and a right click each turn the bed in hand" {
  tab = open_tab("/?field=2")
  press_all(tab, "n r")
  tab.right_click(patch("B4"))
  tab.click(patch("B4"))
  expect picture(tab) == "..cc/..c./.b../bb.."
}

test "Escape puts a bed back, and Backspace sends it to the shed" {
  tab = open_tab("/")
  plant(tab, wheat, "A3")
  tab.press("r")
  expect picture(tab) == "cc../cc../..../...."
  tab.press("escape")
  expect picture(tab) == "cc../cc../ww../ww.."
  tab.press("backspace")
  expect picture(tab) == "cc../cc../..../...." and tab.is_disabled("Turn bed")
}

test "Escape ends a drag, and letting go afterwards plants nothing" {
  tab = open_tab("/")
  tab.hover(bed(wheat))
  tab.pointer_down()
  tab.hover(patch("A3"))
  tab.press("escape")
  tab.hover(patch("C3"))
  tab.pointer_up()
  expect picture(tab) == "cc../cc../..../...." and tab.is_disabled("Turn bed")
}

test "Y goes on to the next year" {
  tab = open_tab("/")
  tab.press("y")
  expect tab.texts(css("[aria-selected=true]")) == ["Year 2"]
}

// Planting a bed where others are in its way.
import test_tabs { BrowserTab, css, open_tab, wait }
import ./playing { advice, bed, drag_over, is_drawn_round, is_hand_empty, leaving, marked, miss_a_save, open_with, patch, picture, plant, play_to_end, press_all, saved_text, summary }
import ./sample_games { beans, full_plan, roots, wheat }

with test_tabs

fn looks_refused(tab: BrowserTab) -> Bool { tab.count(css(".aimed.has-no-room")) == 1 }

type Way = mouse | keys | finger

test "a bed that has no room is planted, and the one in its way goes to the shed" {
  tab = open_with(1, full_plan[..2])
  saved = saved_text(tab)
  way = each(Way.all)
  match way {
    :mouse => {
      tab.click(bed(roots))
      tab.hover(patch("D1"))
    }
    :keys => press_all(tab, "n right right right")
    :finger => {
      tab.tap(bed(roots))
      tab.finger_down(patch("D1"), 10.0, 10.0)
    }
  }

  expect leaving(tab) == "C1" and tab.texts(css(".leaving text")) == ["Wheat", "to shed"]
  expect tab.name_of(patch("D1")) == "D1: wheat, planting here sends the wheat at C1 to the shed"
  expect is_drawn_round(tab, ".aimed .rim", "C1 D1 C2 D2") and not looks_refused(tab)
  expect tab.count(css(".visit")) == 3
  expect picture(tab) == "ccww/ccww/..bb/..bb" and saved_text(tab) == saved
  match way {
    :mouse => tab.click(patch("D1"))
    :keys => tab.press("enter")
    :finger => tab.finger_up()
  }

  expect picture(tab) == "ccrr/ccrr/..bb/..bb" and is_hand_empty(tab) and leaving(tab) == ""
  expect advice(tab) == "To make room, the wheat at C1 went to the shed."
  tab.reload()
  expect picture(tab) == "ccrr/ccrr/..bb/..bb"
}

test "a drag sends two beds to the shed, in one move for Undo and Redo" {
  tab = open_with(1, full_plan)
  is_by_finger = each(false, true)
  if is_by_finger {
    tab.finger_down(patch("A3"), 10.0, 10.0)
    tab.finger_move(patch("C2"), 10.0, 10.0)
  } else {
    drag_over(tab, patch("A3"), patch("C2"))
  }

  expect leaving(tab) == "C1 C3" and is_drawn_round(tab, ".aimed .rim", "C2 D2 C3 D3")
  if is_by_finger { tab.finger_up() } else { tab.pointer_up() }
  expect picture(tab) == "cc../ccrr/..rr/...."
  expect advice(tab) == "To make room, the wheat at C1 and the beans at C3 went to the shed."
  expect tab.texts(css("#waiting")) == ["2 beds to plant"]
  tab.click("Undo")
  expect picture(tab) == "ccww/ccww/rrbb/rrbb" and tab.is_disabled("Undo")
  expect not advice(tab).contains("went to the shed")
  expect picture(open_tab("/")) == "ccww/ccww/rrbb/rrbb"
  tab.click("Redo")
  expect picture(tab) == "cc../ccrr/..rr/...." and tab.is_disabled("Redo")
}

test "a bed that can slide into some room does, and nothing leaves" {
  tab = open_with(1, ["wheat C1 D1 C2 D2", "beans A3 B3 A4 B4"])
  always(
    () => tab.count(css(".leaving, .is-leaving")) == 0,
    () => {
      drag_over(tab, patch("B4"), patch("D3"))
      tab.pointer_up()
    },
  )

  expect picture(tab) == "ccww/ccww/..bb/..bb"
  expect advice(tab) == "Drag a bed onto the field, or choose a bed and then a patch."
}

test "a bed that leaves is named in the year that's showing, and costs no star" {
  tab = open_with(1, full_plan[..1])
  tab.press("y")
  wait(1s)
  tab.click(bed(beans))
  tab.hover(patch("D4"))
  expect leaving(tab) == "C3" and is_drawn_round(tab, ".leaving .line", "C3 D3 C4 D4", inset: 4)
  tab.click(patch("D4"))
  expect advice(tab) == "To make room, the wheat at C3 went to the shed."
  tab.click(css("[role=tab]:first-child"))
  expect picture(tab) == "ccbb/ccbb/..../...."
  plant(tab, wheat, "A3")
  plant(tab, roots, "C3")
  play_to_end(tab)
  expect tab.is_visible("Won without hints")
}

test "three beds are named in the reading order of the year that's showing" {
  tab = open_with(5, ["beans A1 B1 A2", "clover C1 D1 D2", "roots B2 C2 B3"])
  for _ in 0..2 { tab.press("y") }
  wait(1s)
  plant(tab, 2, "B3")
  expect advice(tab)
    == "To make room, the roots at C2, the clover at A3 and the beans at D3 went to the shed."
}

test "a bed that would cross the fence is refused, and nothing leaves" {
  tab = open_with(5, ["wheat C3 D3 C4 D4", "beans A1 B1 A2"])
  saved = saved_text(tab)
  drag_over(tab, patch("A1"), patch("D4"))
  expect leaving(tab) == "" and looks_refused(tab)
  tab.pointer_up()
  expect advice(tab) == "There's no room at D4. Turn the bed, or try another patch."
  expect picture(tab) == "..../..../..ww/..ww" and saved_text(tab) == saved
  expect not is_hand_empty(tab)
}

test "a bed that would land on the stakes is refused, and the others under it stay too" {
  tab = open_with(1, full_plan)
  saved = saved_text(tab)
  drag_over(tab, patch("B4"), patch("C2"))
  expect leaving(tab) == "" and looks_refused(tab)
  tab.pointer_up()
  expect advice(tab) == "There's no room at C2. Turn the bed, or try another patch."
  expect picture(tab) == "ccww/ccww/..bb/..bb" and saved_text(tab) == saved
  expect not is_hand_empty(tab)
}

test "a move that's dropped for another tab's plan doesn't say that a bed left" {
  tab = open_with(1, full_plan[..2])
  tab.click(bed(roots))
  miss_a_save(tab, field: "1")
  tab.click(patch("D1"))
  expect picture(tab) == "cc../cc../..ww/..ww"
  expect advice(tab) == "Drag a bed onto the field, or choose a bed and then a patch."
}

test "a bed is marked as leaving with or without warnings, and its soil gets no cross" {
  warns = each(true, false)
  tab = open_with(1, ["wheat A3 B3 A4 B4"], warns: warns)
  tab.click(bed(beans))
  crosses = marked(tab, "cross")
  tab.hover(patch("A4"))
  expect leaving(tab) == "A3" and marked(tab, "cross") == crosses
  expect not crosses.contains("A4") and tab.count(css("#reasons li")) == 0
  tab.press("escape")
  expect leaving(tab) == "" and picture(tab) == "cc../cc../ww../ww.."
}

test "no cross blames a bed that planting there would send away" {
  tab = open_with(1, ["roots C2 D2 C3 D3"])
  tab.click(bed(wheat))
  tab.hover(patch("C1"))
  expect leaving(tab) == "C2" and not marked(tab, "cross").contains("C1")
  expect tab.count(css("#reasons li")) == 0
  expect tab.name_of(patch("C1")) == "C1: bare, planting here sends the roots at C2 to the shed"
}

test "a cross keeps its other reasons" {
  tab = open_with(1, ["wheat B3 C3 B4 C4"])
  tab.click(bed(roots))
  tab.hover(patch("A3"))
  expect leaving(tab) == "B3" and marked(tab, "cross").contains("A3")
  expect tab.texts(css("#reasons li"))
    == ["Wireworm: the roots would follow the staked clover at A1."]
}

test "a bed has no red signs while it's marked as leaving, and the report stays as it is" {
  tab = open_with(1, ["roots C2 D2 C3 D3"])
  tab.click(bed(wheat))
  (signs, report) = (marked(tab, "loss"), tab.texts(css("#report")))
  expect signs.contains("C2") and tab.name_of(patch("C2")) == "C2: roots, harvest fails"
  tab.hover(patch("C1"))
  expect marked(tab, "loss") == "" and tab.name_of(patch("C2")) == "C2: roots"
  expect tab.texts(css("#report")) == report
  tab.hover(patch("A3"))
  expect marked(tab, "loss") == signs
  tab.click(patch("C1"))
  expect summary(tab) == "Nothing that's planted breaks a rule."
}

import test_tabs { BrowserTab, css, open_tab, wait }
import ./playing { bed, is_drawn_round, marked, mistake, open_with, patch, plant }
import ./sample_games { beans, roots, wheat }

with test_tabs

test "a bed in hand crosses out the soil where its crop would fail" {
  tab = open_tab("/")
  tab.click(bed(beans))
  expect marked(tab, "cross") == "A3 B3 A4 B4"
  tab.click("Year 2")
  wait(1s)
  expect marked(tab, "cross") == "A1 B1 A2 B2"
  tab.click(bed(wheat))
  expect marked(tab, "cross") == ""
}

test "an aimed bed shows where it will be in each other year" {
  tab = open_tab("/")
  tab.click(bed(roots))
  tab.hover(patch("C1"))
  expect tab.texts(css(".visit text")) == ["Year 2", "Year 3", "Year 4"]
  for i, corner in ["D4", "A4", "A1"] {
    visit = tab.bounding_boxes(css(".visit .line"))[i]
    expect visit.overlaps(tab.bounding_box(patch(corner)))
  }
}

test "a bed that's picked up again isn't crossed out by its own old place" {
  tab = open_tab("/")
  plant(tab, beans, "C3")
  tab.click(bed(beans))
  expect marked(tab, "cross") == "A3 B3 A4 B4"
}

const failing_line = ".blamed.is-failing .line"
const followed_line = ".blamed.is-followed .line"

test "a chosen mistake's beds are outlined and tagged, wherever the year has turned them" {
  tab = open_with(1, ["beans A3 B3 A4 B4"])
  expect tab.count(css(".blamed")) == 0
  tab.click(mistake(1))
  expect is_drawn_round(tab, failing_line, "A3 B3 A4 B4")
    and is_drawn_round(tab, followed_line, "A1 B1 A2 B2")
  expect tab.texts(css(".is-failing text")) == ["Fails"]
  expect tab.texts(css(".is-followed text")) == ["Before"]
  expect tab.name_of(patch("B4")) == "B4: beans, harvest fails, the failing bed"
  expect tab.name_of(patch("A1")) == "A1: clover, staked, the bed that's followed"
  expect tab.name_of(patch("D4")) == "D4: bare"

  tab.press("y")
  wait(1s)
  expect is_drawn_round(tab, failing_line, "A1 B1 A2 B2")
    and is_drawn_round(tab, followed_line, "C1 D1 C2 D2")
  tab.click("Warn me")
  expect tab.count(css(".blamed")) == 0 and tab.name_of(patch("A1")) == "A1: beans"
}

test "only the water that's to blame is marked, in every year" {
  tab = open_with(6, ["roots A1 B1 A2", "wheat E4 D5 E5"])
  tab.click(mistake(1))
  expect is_drawn_round(tab, failing_line, "D1 E1 D2 E2 D3 E3")
    and is_drawn_round(tab, followed_line, "E4 D5 E5")
  expect marked(tab, "blamed-water", side: 5) == ""
  tab.click(mistake(2))
  expect is_drawn_round(tab, failing_line, "A1 B1 A2") and tab.count(css(".blamed")) == 1
  expect marked(tab, "blamed-water", side: 5) == "B1"
  tab.press("y")
  wait(1s)
  expect marked(tab, "blamed-water", side: 5) == "B1"
  expect tab.name_of(patch("B1")) == "B1: bare, marsh, the water to blame"
  expect tab.name_of(patch("C1")) == "C1: bare, marsh"
}

test "a bed that follows itself has one outline" {
  tab = open_with(5, ["wheat B2 C2 B3 C3"])
  tab.click(mistake(1))
  expect is_drawn_round(tab, failing_line, "B2 C2 B3 C3") and tab.count(css(".blamed")) == 1
}

fn bright_signs(tab: BrowserTab) -> Text { marked(tab, "loss:not(.is-dim)", side: 5) }

fn dim_signs(tab: BrowserTab) -> Text { marked(tab, "loss.is-dim", side: 5) }

test "while a mistake is chosen, only its own signs are bright" {
  tab = open_with(6, ["roots A1 B1 A2", "wheat E4 D5 E5"])
  tab.click(css(".mistake", showing: "Hungry wheat"))
  expect bright_signs(tab) == "D1 E1 E2" and dim_signs(tab) == "B1"
  tab.click(css(".mistake", showing: "Marsh rot"))
  expect bright_signs(tab) == "B1" and dim_signs(tab) == "D1 E1 E2"
  tab.click(css(".mistake", showing: "Marsh rot"))
  expect bright_signs(tab) == "B1 D1 E1 E2" and dim_signs(tab) == ""
}

test "a sign on the chosen mistake's own bed is dim, unless that mistake fails it that year" {
  tab = open_with(5, ["wheat B2 C2 B3 C3"])
  tab.click(css(".mistake", showing: "Flood water"))
  expect bright_signs(tab) == "" and dim_signs(tab) == "B2 C2 B3 C3"
  tab.press("y")
  wait(1s)
  expect bright_signs(tab) == "C3" and dim_signs(tab) == "B2 C2 B3"
  tab.click(css(".mistake", showing: "Hungry wheat"))
  expect bright_signs(tab) == "B2 C2 B3 C3"
}

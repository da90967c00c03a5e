import test_tabs { BrowserTab, css, open_tab, wait }
import ./playing {
  bed, is_drawn_round, leaving, marked, mistake, open_with, patch, saved_plan, showing_year,
  summary,
}
import ./sample_games { roots, wheat }

with test_tabs

test "an aimed bed shows where it will be in each other year" {
  tab = open_tab("/")
  tab.click(bed(roots))
  tab.hover(patch("C1"))
  expect tab.texts(css(".visit text")) == ["Year 2", "Year 3", "Year 4"]
  for i, corner in ["D4", "A4", "A1"] {
    visit = tab.bounding_boxes(css(".visit .line"))[i]
    expect visit.overlaps(tab.bounding_box(patch(corner)))
  }
}

const failing_line = ".blamed.is-failing .line"
const followed_line = ".blamed.is-followed .line"

test "a chosen mistake's beds are outlined and tagged, wherever the year has turned them" {
  tab = open_with(1, ["beans A3 B3 A4 B4"])
  expect tab.count(css(".blamed")) == 0
  tab.click(mistake(1))
  expect is_drawn_round(tab, failing_line, "A3 B3 A4 B4")
    and is_drawn_round(tab, followed_line, "A1 B1 A2 B2")
  expect tab.texts(css(".is-failing text")) == ["Fails"]
  expect tab.texts(css(".is-followed text")) == ["Before"]
  expect tab.name_of(patch("B4")) == "B4: beans, harvest fails, the failing bed"
  expect tab.name_of(patch("A1")) == "A1: clover, staked, the bed that's followed"
  expect tab.name_of(patch("D4")) == "D4: bare"

  tab.press("y")
  wait(1s)
  expect is_drawn_round(tab, failing_line, "A1 B1 A2 B2")
    and is_drawn_round(tab, followed_line, "C1 D1 C2 D2")
  tab.click("Warn me")
  expect tab.count(css(".blamed")) == 0 and tab.name_of(patch("A1")) == "A1: beans"
}

test "only the water that's to blame is marked, in every year" {
  tab = open_with(6, ["roots A1 B1 A2", "wheat E4 D5 E5"])
  tab.click(mistake(1))
  expect is_drawn_round(tab, failing_line, "D1 E1 D2 E2 D3 E3")
    and is_drawn_round(tab, followed_line, "E4 D5 E5")
  expect marked(tab, "blamed-water", side: 5) == ""
  tab.click(mistake(2))
  expect is_drawn_round(tab, failing_line, "A1 B1 A2") and tab.count(css(".blamed")) == 1
  expect marked(tab, "blamed-water", side: 5) == "B1"
  tab.press("y")
  wait(1s)
  expect marked(tab, "blamed-water", side: 5) == "B1"
  expect tab.name_of(patch("B1")) == "B1: bare, marsh, the water to blame"
  expect tab.name_of(patch("C1")) == "C1: bare, marsh"
}

test "a bed that follows itself has one outline" {
  tab = open_with(5, ["wheat B2 C2 B3 C3"])
  tab.click(mistake(1))
  expect is_drawn_round(tab, failing_line, "B2 C2 B3 C3") and tab.count(css(".blamed")) == 1
  expect tab.name_of(patch("B2")) == "B2: wheat, harvest fails, the failing bed"
}

// The patches of a 5 by 5 field that aren't shaded.
fn unshaded(tab: BrowserTab) -> Text {
  lit = cells_of(5).filter(cell => tab.count(css(".shade[transform='{to_middle_of(cell)}']")) == 0)
  lit.map(cell => cell.name()).join(" ")
}

test "all is shaded but the patches that have a part in the chosen mistake" {
  tab = open_with(6, ["roots A1 B1 A2", "wheat E4 D5 E5"])
  tab.click(mistake(1))
  expect unshaded(tab) == "D1 E1 D2 E2 D3 E3 E4 D5 E5"
  tab.click(mistake(2))
  expect unshaded(tab) == "A1 B1 A2"
  expect tab.name_of(patch("B1"))
    == "B1: roots, marsh, harvest fails, the failing bed, the water to blame"
  tab.press("y")
  wait(1s)
  expect unshaded(tab) == "B1 D1 E1 E2"
}

fn bright_signs(tab: BrowserTab) -> Text { marked(tab, "loss:not(.is-dim)", side: 5) }

fn dim_signs(tab: BrowserTab) -> Text { marked(tab, "loss.is-dim", side: 5) }

test "while a mistake is chosen, only its own signs are bright" {
  tab = open_with(6, ["roots A1 B1 A2", "wheat E4 D5 E5"])
  tab.click(css(".mistake", showing: "Hungry wheat"))
  expect bright_signs(tab) == "D1 E1 E2" and dim_signs(tab) == "B1"
  tab.click(css(".mistake", showing: "Marsh rot"))
  expect bright_signs(tab) == "B1" and dim_signs(tab) == "D1 E1 E2"
  tab.click(css(".mistake", showing: "Marsh rot"))
  expect bright_signs(tab) == "B1 D1 E1 E2" and dim_signs(tab) == ""
}

test "a sign on the chosen mistake's own bed is dim, unless that mistake fails it that year" {
  tab = open_with(5, ["wheat B2 C2 B3 C3"])
  tab.click(css(".mistake", showing: "Flood water"))
  expect bright_signs(tab) == "" and dim_signs(tab) == "B2 C2 B3 C3"
  tab.press("y")
  wait(1s)
  expect bright_signs(tab) == "C3" and dim_signs(tab) == "B2 C2 B3"
  tab.click(css(".mistake", showing: "Hungry wheat"))
  expect bright_signs(tab) == "B2 C2 B3 C3"
}

test "a bed has no red signs while it's marked as leaving, and the report stays as it is" {
  tab = open_with(1, ["roots C2 D2 C3 D3"])
  tab.click(bed(wheat))
  (signs, report) = (marked(tab, "loss"), tab.texts(css("#report")))
  expect signs.contains("C2") and tab.name_of(patch("C2")) == "C2: roots, harvest fails"
  tab.hover(patch("C1"))
  expect marked(tab, "loss") == "" and tab.name_of(patch("C2")) == "C2: roots"
  expect tab.texts(css("#report")) == report
  tab.hover(patch("A3"))
  expect marked(tab, "loss") == signs
  tab.click(patch("C1"))
  expect summary(tab) == "Nothing that's planted breaks a rule."
}

test "wherever a bed is shown, the crosses stay put, and no leaving bed is blamed or has a sign" {
  set_time_limit(120s)
  tab = open_with(5, ["wheat B2 C2 B3 C3", "roots D3 C4 D4"])
  for _ in 0..each(0, 1) { tab.press("y") }
  wait(1s)
  for _ in 0..each(1, 2) { tab.click(bed(0)) }
  (signs, crosses) = (marked(tab, "loss"), marked(tab, "cross"))
  for name in cells_of(4).map(cell => cell.name()) {
    tab.hover(patch(name))
    (plan, year, going) = (saved_plan(tab, "5"), showing_year(tab), leaving(tab))
    staying = signs.words().list().filter(sign => {
      soil = cells_of(4).first_where(cell => cell.name() == sign) else panic("it's a patch")
      failing = plan.planting_on(soil, year) else panic("a sign is on a bed")
      not going.contains(failing.first_patch(year, 4).name())
    })

    expect marked(tab, "loss") == staying.join(" ") and marked(tab, "cross") == crosses
    reasons = tab.texts(css("#reasons li")).join(" ")
    expect reasons.is_empty() != crosses.contains(name)
    expect not going.words().list().any(first => reasons.contains(" at {first}"))
  }
}

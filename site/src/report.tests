import test_tabs { BrowserTab, css, open_tab, wait }
import ./playing { bed, mistake, open_with, patch, plant_blighted, play_to_end, saved_text }
import ./sample_games { roots }

with test_tabs

fn listed(tab: BrowserTab) -> List<Text> { tab.texts(css(".mistake")) }

fn chosen(tab: BrowserTab) -> List<Text> { tab.texts(css(".mistake[aria-expanded=true]")) }

fn rows(tab: BrowserTab) -> List<Text> { tab.texts(css(".failures strong")) }

test "a chosen mistake shows its rule and its rows, and stays chosen in other years" {
  tab = open_with(1, ["beans A3 B3 A4 B4"])
  expect listed(tab) == ["Bean blight: the beans at A3 follow the staked clover at A1, 16 harvests"]
  expect chosen(tab) == [] and rows(tab) == []
  saved = saved_text(tab)

  tab.press_in(mistake(1), "enter")
  expect tab.texts(css("#report .wording")) == ["Beans follow only wheat or roots."]
  expect rows(tab).size == 16 and rows(tab)[0] == "A3, year 4 → year 1"
  tab.click(css("[role=tab]:nth-child(2)"))
  expect chosen(tab) == ["Bean blight: the beans at A1 follow the staked clover at C1, 16 harvests"]
  tab.press_in(css(".failures li:last-child button"), "enter")
  expect chosen(tab) == ["Bean blight: the beans at C3 follow the staked clover at A3, 16 harvests"]
  expect tab.is_focused(css(".failures li:last-child button")) and saved_text(tab) == saved
}

test "one mistake is chosen at a time, and a harvest that's in two is lost once" {
  tab = open_with(5, ["wheat B2 C2 B3 C3"])
  expect listed(tab) == [
    "Hungry wheat: the wheat at B2 follows itself, 16 harvests",
    "Flood water: the wheat at B2 meets a flood, 1 harvest",
  ]
  tab.click(mistake(1))
  tab.click(mistake(2))
  expect chosen(tab) == listed(tab)[1..] and rows(tab) == ["C3, year 2"]
  expect playing.summary(tab) == "16 harvests would fail."
}

test "roots follow themselves, where wheat follows itself" {
  tab = open_with(1, ["roots C2 D2 C3 D3"])
  expect listed(tab) == ["Wireworm: the roots at C2 follow themselves, 4 harvests"]
}

test "mistakes keep their order as the plan turns" {
  tab = open_with(5, ["beans A1 B1 A2", "clover C1 D1 D2", "beans A3 A4 B4"])
  tab.click(css("[role=tab]:nth-child(2)"))
  expect listed(tab) == [
    "Bean blight: the beans at C1 follow the clover at D3, 12 harvests",
    "Bean blight: the beans at A1 follow the beans at C1, 12 harvests",
  ]
}

test "a mistake isn't listed until one of its years has been harvested" {
  beds = [
    "wheat C1 D1 C2 D2", "beans A1 B1 A2", "beans D3 C4 D4", "clover B2 B3 C3", "roots A3 A4 B4",
  ]
  tab = open_with(5, beds, warns: false)
  expect listed(tab) == []
  tab.click("Play the seasons")
  wait(100ms)
  expect playing.summary(tab) == "All 16 harvests came in so far." and listed(tab) == []
  wait(2100ms)
  expect listed(tab) == ["Flood water: the wheat at C3 meets a flood, 3 harvests"]
  tab.click(mistake(1))
  expect rows(tab) == ["C3, year 2", "D3, year 2", "D4, year 2"]
}

test "a mistake that's chosen while the seasons play gains its rows year by year" {
  tab = open_tab("/")
  plant_blighted(tab)
  tab.click("Play the seasons")
  wait(100ms)
  tab.click(mistake(1))
  for year in 1..=4 {
    expect rows(tab).size == 4 * year and chosen(tab)[0].ends_with(", {4 * year} harvests")
    wait(2100ms)
  }
}

type LettingGo =
  | choose_again
  | take_from_shed
  | take_from_field
  | undo_and_redo
  | visit_and_return
  | change_in_other_tab
  | play

test "whatever lets a mistake go, it isn't chosen when it's next listed" {
  tab = open_tab("/")
  plant_blighted(tab)
  tab.click(mistake(1))
  match each(LettingGo.all) {
    :choose_again => tab.click(mistake(1))
    :take_from_shed => tab.click(bed(roots))
    :take_from_field => {
      tab.double_click(patch("A3"))
      tab.press("escape")
    }
    :undo_and_redo => {
      tab.click("Undo")
      tab.click("Redo")
    }
    :visit_and_return => {
      tab.click("Fields")
      tab.click(css("dialog button", showing: "Crooked Furrows"))
      tab.back()
    }
    :change_in_other_tab => {
      other = open_tab("/")
      other.click(bed(roots))
      other.click("To the shed")
    }
    :play => play_to_end(tab)
  }

  expect listed(tab).size == 1 and chosen(tab) == [] and rows(tab) == []
}

test "a mistake stays chosen through whatever isn't a move" {
  tab = open_with(1, ["beans A3 B3 A4 B4"])
  tab.click(bed(roots))
  tab.click(mistake(1))
  for key in ["r", "p", "escape"] { tab.press(key) }
  tab.double_click(patch("A1"))
  expect chosen(tab).size == 1
  tab.click("Warn me")
  expect listed(tab) == [] and rows(tab) == []
  tab.click("Warn me")
  expect chosen(tab).size == 1
}

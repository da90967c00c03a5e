import json
import test_tabs { BrowserTab, css, open_blank_tab, open_tab, wait }
import ./almanac { wild_id }
import ./grid { Side, Year, cells_of }
import ./outline { to_middle_of }
import ./playing { own_beds, plant, play_to_end }
import ./records { saved_beds }
import ./sample_games { answer_to, field_of }

with test_tabs

// The patches that have a dot for water, in the small picture that's inside `place`.
fn wet_patches(tab: BrowserTab, place: Str, side: Side) -> Text {
  wet = cells_of(side).filter(cell => {
    tab.count(css("{place} .wet[transform='{to_middle_of(cell)}']")) > 0
  })

  wet.map(cell => cell.name()).join(" ")
}

test "a card marks the floods of every year, and a small plan only those of its own" {
  tab = open_tab("/?field=5")
  expect [1, 2, 3, 4].map(year => wet_patches(tab, "[role=tab]:nth-child({year})", 4))
    == ["", "C3 D3 D4", "", ""]
  tab.click("Fields")
  expect wet_patches(tab, ".field-card:nth-child(5)", 4) == "C3 D3 D4"
  expect wet_patches(tab, ".field-card:nth-child(7)", 5) == "C2 A3 B3 C3 A4"
}

test "every card marks just the patches that are wet in some year" {
  tab = open_tab("/")
  tab.click("Fields")
  for number in 1..=chapters.size {
    field = field_of("{number}")
    wet = cells_of(field.side()).filter(cell => {
      Year.all.any(year => field.ground.wetness(cell, year) != :dry)
    })

    expect wet_patches(tab, ".field-card:nth-child({number})", field.side())
      == wet.map(cell => cell.name()).join(" ")
  }
}

// What the wild fields' cards say, in order.
fn wild_cards(tab: BrowserTab) -> List<Text> {
  tab.click("Fields")
  cards = tab.texts(css("#begun .field-card"))
  expect tab.is_visible("Your wild fields") == not cards.is_empty()
  tab.click("Close")
  cards
}

fn choose_card(tab: BrowserTab, place: Int) {
  tab.click("Fields")
  tab.click(css("#begun .field-card:nth-child({place})"))
}

fn begin(tab: BrowserTab, id: Str) {
  tab.visit("/?field={id}")
  tab.click("Hint")
}

fn win_by_hand(tab: BrowserTab, id: Str) {
  field = field_of(id)
  answer = answer_to(field)
  for planting in answer.plantings.filter(it => not field.is_staked(it.bed)) {
    plant(tab, planting.bed, planting.spot.handle.name(), turns: planting.spot.turns)
  }

  play_to_end(tab)
  tab.click("Stay and look")
}

const lea = "Tinker's Lea 7 × 7, no. 3"
const headland = "Tinker's Headland 5 × 5, no. 1207"

test "begun wild fields are listed with the latest to change first, and open with their plans" {
  tab = open_tab("/?field=wild-4-7")
  expect wild_cards(tab) == []
  begin(tab, "wild-5-1207")
  begin(tab, "wild-7-3")
  tab.reload()
  expect wild_cards(tab) == [lea, headland]
  choose_card(tab, 2)
  expect tab.address() == "/?field=wild-5-1207" and own_beds(tab) == 1
  expect wild_cards(tab) == [lea, headland]
  tab.click("Hint")
  expect wild_cards(tab) == [headland, lea]
}

test "a wild field's card has its plan and all of its water, and is marked if it's open" {
  tab = open_tab("/")
  begin(tab, "wild-7-3")
  begin(tab, "wild-5-01207")
  tab.click("Fields")
  expect tab.texts(css(".field-card[aria-current=true]")) == [headland]
  expect tab.count(css("#begun .field-card:first-child .bed-top")) == 2
  expect wet_patches(tab, "#begun .field-card:first-child", 5) == "A2 D2 D4 C5"
}

test "a bed that goes from the shed straight back to it doesn't change the order" {
  tab = open_tab("/")
  begin(tab, "wild-5-1207")
  begin(tab, "wild-7-3")
  choose_card(tab, 2)
  tab.press("n")
  tab.click("To the shed")
  expect wild_cards(tab) == [lea, headland]
}

test "a cleared field leaves the list, but its hint still costs the star" {
  tab = open_tab("/")
  begin(tab, "wild-7-3")
  tab.click("Clear")
  expect wild_cards(tab) == []
  tab.click("Undo")
  expect wild_cards(tab) == [lea]
  tab.click("Clear")
  win_by_hand(tab, "wild-7-3")
  expect wild_cards(tab) == ["{lea} won"]
}

test "a won field stays in the list when it's cleared, and isn't counted among the twelve" {
  tab = open_tab("/?field=wild-4-7")
  win_by_hand(tab, "wild-4-7")
  tab.click("Clear")
  expect wild_cards(tab) == ["Badger's Headland 4 × 4, no. 7 won without hints"]
  tab.click("Fields")
  expect tab.texts(css("#won")) == ["0 of 12 won"] and tab.count(css("#begun .is-gold")) == 1
}

test "only a 6 × 6 whose number is a date gives that date" {
  tab = open_tab("/")
  for id in ["wild-5-20270107", "wild-6-20271301", "wild-6-20270107"] { begin(tab, id) }
  tab.click("Fields")
  expect tab.texts(css(".details"))
    == ["6 × 6, 7 January 2027", "6 × 6, no. 20271301", "5 × 5, no. 20270107"]
  expect tab.texts(css("#begun .field-card:first-child .name")) == ["Widow's Lea"]
}

test "a plan that's saved late is listed by when it changed" {
  (first, second) = (open_tab("/?field=wild-7-3"), open_tab("/?field=wild-5-1207"))
  first.set_storage_full(true)
  for _ in 0..2 { first.click("Hint") }
  first.set_storage_full(false)
  wait(1s)
  second.click("Hint")
  expect wild_cards(first) == [headland, lea] and wild_cards(second) == [headland]
  first.click("Warn me")
  expect wild_cards(second) == [headland, lea]
}

// A tab with a bed planted on each of these fields, saved as it was before plans had times.
fn tab_with_older_save(ids: [Text]) -> BrowserTab {
  saves = ids.map(id => {
    field = field_of(id)
    answer = answer_to(field)
    beds = json.encode(saved_beds(answer, field).first() else panic("it has a loose bed"))
    "\"{id}\":\{\"beds\":[{beds}]," + `"has_had_hint":true,"is_won":false,"is_won_unaided":false}`
  })

  tab = open_blank_tab()
  tab.store(:local, "turning-field", `{"fields":{` + saves.join(",") + `},"warns":true}`)
  tab.visit("/")
  tab
}

// Opens the list, and presses "Show more" until it goes.
fn all_wild_cards(tab: BrowserTab, total: Int) -> List<Text> {
  tab.click("Fields")
  for shown in 12..total by 12 {
    expect tab.count(css("#begun .field-card")) == shown
    tab.click("Show more")
  }

  cards = tab.texts(css("#begun .field-card"))
  expect cards.size == total and Set.of(cards).size == total and not tab.is_visible("Show more")
  cards
}

test "an older save's fields are shown twelve at a time, and keep their order" {
  total = each(12, 24, 30)
  tab = tab_with_older_save(List.filled_by(total, seed => wild_id(4, seed)))
  before = all_wild_cards(tab, total)
  tab.click(css("#begun .field-card:last-child"))
  expect own_beds(tab) == 1
  tab.click("Hint")
  tab.reload()
  expect all_wild_cards(tab, total) == before[total - 1..] + before[..total - 1]
}

test "with a thousand fields saved, only twelve are drawn at first" {
  saves = List.filled_by(1000, seed => "\"{wild_id(7, seed)}\":" + `{"is_won":true}`)
  tab = open_blank_tab()
  tab.store(:local, "turning-field", `{"fields":{` + saves.join(",") + "}}")
  tab.visit("/")
  expect wild_cards(tab).size == 12
}

test "the list works by keyboard, and \"Show more\" leads to the first new card" {
  tab = tab_with_older_save(List.filled_by(14, at => wild_id(4, 10 + at)))
  tab.click("Fields")
  tab.focus(css("#card-wild-4-21"))
  tab.press("tab")
  expect tab.is_focused("Show more")
  tab.press("enter")
  expect tab.is_focused(css("#card-wild-4-22"))
  tab.press("tab")
  tab.press("enter")
  expect tab.address() == "/?field=wild-4-23" and own_beds(tab) == 1
}

test "on a phone, the list fits the screen and its last card can be chosen" {
  set_time_limit(120s)
  tab = tab_with_older_save(List.filled_by(13, at => wild_id(4, Int.max_value() - at)))
  tab.resize(320, 600)
  tab.click("Fields")
  tab.click("Show more")
  expect not tab.overflows_horizontally(css("dialog"))
  boxes = tab.bounding_boxes(css("#begun .details"))
  expect boxes.size == 13 and boxes.all(box => 0.0 <= box.x and box.x + box.width <= 320.0)
  tab.click(css("#begun .field-card:last-child"))
  expect tab.address() == "/?field=wild-4-9223372036854775807"
}

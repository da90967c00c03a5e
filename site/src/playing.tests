// Steps and questions that the page tests share.
import json
import random
import test_tabs { BrowserTab, css, open_blank_tab }
import ./almanac
import ./beds { Spot }
import ./game { Game }
import ./grid { Cell, cells_of }
import ./plan { Plan, Planting }
import ./records { Records, restore }

pub fn bed(number: Int) -> Text { css("#bed-{number}") }

pub fn patch(name: Str) -> Text { css("#patch-{name}") }

// The report's mistakes are counted from 1.
pub fn mistake(number: Int) -> Text { css(".mistakes > li:nth-child({number}) .mistake") }

pub fn plant(tab: BrowserTab, number: Int, name: Str, turns: Int = 0) {
  for _ in 0..=turns { tab.click(bed(number)) }
  tab.click(patch(name))
}

// The mouse's button is still down afterwards.
pub fn drag_over(tab: BrowserTab, from: Str, to: Str) {
  tab.hover(from)
  tab.pointer_down()
  tab.hover(to)
}

// One of the twelve fields, with beds such as "beans A3 B3 A4 B4" planted in the order given.
pub fn game_with(number: Int, beds: [Str]) -> Game {
  entry = almanac.chapter(number) else panic("there's such a field")
  var game = Game(entry, entry.field.start)
  for wanted in beds {
    names = wanted.words().list().map(word => "{word}").sorted()
    found = places_in(game).first_where(it => {
      (it.cells.map(cell => cell.name()) + [it.crop.name]).sorted() == names
    })

    planting = found else panic("there's room for {wanted}")
    expect game.put(planting.bed, planting.spot)
  }

  game
}

// A tab that's open at that field, with those beds planted.
pub fn open_with(number: Int, beds: [Str], warns: Bool = true) -> BrowserTab {
  var records = Records()
  records.keep_plan(game_with(number, beds), now_ms: 0)
  records.set_warns(warns)
  tab = open_blank_tab()
  tab.store(:local, "turning-field", json.encode(records))
  tab.visit("/?field={number}")
  tab
}

// Every place that has room for an unplanted bed.
pub fn places_in(game: Game) -> List<Planting> {
  var places = List<Planting>()
  for number in 0..game.entry.field.beds.size {
    if game.plan.has_bed(number) { continue }
    for handle in cells_of(game.plan.side) {
      for turns in 0..4 {
        planting = game.entry.field.planting(number, Spot { handle, turns })
        if game.plan.has_room_for(planting.cells) { places.push(planting) }
      }
    }
  }

  places
}

// A wild field with up to this many beds planted anywhere that they fit.
pub fn jumble(side: Int, seed: Int, beds: Int) -> Game {
  entry = almanac.find(almanac.wild_id(side, seed)) else panic("every seed has a field")
  var game = Game(entry, entry.field.start), rng = random.new(seed)
  for _ in 0..beds {
    for planting in rng.sample(places_in(game), 1) { expect game.put(planting.bed, planting.spot) }
  }

  game
}

// The field as a screen reader would hear it, by each crop's first letter, such as "cc../cc../…".
pub fn picture(tab: BrowserTab, side: Int = 4) -> Text {
  var rows = List<Text>()
  for row in 1..=side {
    var line = ""
    for column in "ABCDEFG"[..side].chars {
      contents = tab.name_of(patch("{column}{row}"))[4..]
      line.add(if contents.starts_with("bare") { "." } else { contents[..1] })
    }

    rows.push(line)
  }

  rows.join("/")
}

// How many beds are on the field besides the staked ones.
pub fn own_beds(tab: BrowserTab) -> Int {
  tab.count(css(".plan .bed")) - tab.count(css(".plan .twine"))
}

pub fn advice(tab: BrowserTab) -> Text { tab.texts(css(".advice")).join("") }

// In the first field, the beds in the shed are these.
pub const beans = 0
pub const wheat = 1
pub const roots = 2

// The patches that have a mark of this class, in reading order.
pub fn marked(tab: BrowserTab, mark: Str, side: Int = 4) -> Text {
  names = cells_of(side).map(cell => cell.name())
  names.filter(name => tab.count(css(".{mark}[data-patch={name}]")) > 0).join(" ")
}

pub fn plant_healthy(tab: BrowserTab) {
  plant(tab, wheat, "A3")
  plant(tab, roots, "C3")
  plant(tab, beans, "C1")
}

// The beans follow the clover here, and nothing else is wrong.
pub fn plant_blighted(tab: BrowserTab) {
  plant(tab, beans, "A3")
  plant(tab, wheat, "C3")
  plant(tab, roots, "C1")
}

pub fn play_to_end(tab: BrowserTab) {
  tab.click("Play the seasons")
  tab.click("Skip to the end")
}

pub fn summary(tab: BrowserTab) -> Text { tab.texts(css(".summary")).join("") }

pub fn saved_text(tab: BrowserTab) -> Text { tab.stored(:local, "turning-field") else "\{}" }

pub fn saved_plan(tab: BrowserTab, field: Str) -> Plan {
  entry = almanac.find(field) else panic("there's such a field")
  restore(json.decode<Records>(saved_text(tab)).of_field(field).beds, entry.field)
}

// Saves a plan for the first or second field, with just its wheat at C3, as another tab would. This
// tab isn't told.
pub fn miss_a_save(tab: BrowserTab, field: Str) {
  entry = almanac.find(field) else panic("there's such a field")
  var game = Game(entry, entry.field.start), records = json.decode<Records>(saved_text(tab))
  expect game.put(wheat, Spot { handle: Cell { column: 2, row: 2 }, turns: 0 })
  records.keep_plan(game, now_ms: 0)
  tab.store(:local, "turning-field", json.encode(records), is_heard: false)
}

// Steps and questions that the page tests share.
import json
import test_tabs { BrowserTab, css }
import ./almanac
import ./beds { Spot }
import ./game { Game }
import ./grid { Cell, cells_of }
import ./records { Records }

pub fn bed(number: Int) -> Text { css("#bed-{number}") }

pub fn patch(name: Str) -> Text { css("#patch-{name}") }

pub fn plant(tab: BrowserTab, number: Int, name: Str, turns: Int = 0) {
  for _ in 0..=turns { tab.click(bed(number)) }
  tab.click(patch(name))
}

// The field as a screen reader would hear it, by each crop's first letter, such as "cc../cc../…".
pub fn picture(tab: BrowserTab, side: Int = 4) -> Text {
  var rows = List<Text>()
  for row in 1..=side {
    var line = ""
    for column in "ABCDEFG"[..side].chars {
      contents = tab.name_of(patch("{column}{row}"))[4..]
      line.add(if contents.starts_with("bare") { "." } else { contents[..1] })
    }

    rows.push(line)
  }

  rows.join("/")
}

// How many beds are on the field besides the staked ones.
pub fn own_beds(tab: BrowserTab) -> Int {
  tab.count(css(".plan .bed")) - tab.count(css(".plan .twine"))
}

pub fn advice(tab: BrowserTab) -> Text { tab.texts(css(".advice")).join("") }

// In the first field, the beds in the shed are these.
pub const beans = 0
pub const wheat = 1
pub const roots = 2

// The patches that have a mark of this class, in reading order.
pub fn marked(tab: BrowserTab, mark: Str, side: Int = 4) -> Text {
  names = cells_of(side).map(cell => cell.name())
  names.filter(name => tab.count(css(".{mark}[data-patch={name}]")) > 0).join(" ")
}

pub fn plant_healthy(tab: BrowserTab) {
  plant(tab, wheat, "A3")
  plant(tab, roots, "C3")
  plant(tab, beans, "C1")
}

// The beans follow the clover here, and nothing else is wrong.
pub fn plant_blighted(tab: BrowserTab) {
  plant(tab, beans, "A3")
  plant(tab, wheat, "C3")
  plant(tab, roots, "C1")
}

pub fn play_to_end(tab: BrowserTab) {
  tab.click("Play the seasons")
  tab.click("Skip to the end")
}

pub fn summary(tab: BrowserTab) -> Text { tab.texts(css(".summary")).join("") }

pub fn saved_text(tab: BrowserTab) -> Text { tab.stored(:local, "turning-field") else "\{}" }

// Saves a plan for the first or second field, with just its wheat at C3, as another tab would. This
// tab isn't told.
pub fn miss_a_save(tab: BrowserTab, field: Str) {
  entry = almanac.find(field) else panic("there's such a field")
  var game = Game(entry, entry.field.start), records = json.decode<Records>(saved_text(tab))
  expect game.put(wheat, Spot { handle: Cell { column: 2, row: 2 }, turns: 0 })
  records.keep_plan(game, now_ms: 0)
  tab.store(:local, "turning-field", json.encode(records), is_heard: false)
}

// What the page tests share: ways to open a tab, steps to take in it, and questions to ask of it.
import json
import test_tabs { BoundingBox, BrowserTab, css, open_blank_tab }
import ./beds { Spot }
import ./grid { Cell, Year, cells_of }
import ./outline { outline }
import ./plan { Plan }
import ./records { Records, restore }
import ./sample_games { beans, field_of, game_with, new_game, roots, wheat }

pub fn bed(number: Int) -> Text { css("#bed-{number}") }

pub fn patch(name: Str) -> Text { css("#patch-{name}") }

// The report's mistakes are counted from 1.
pub fn mistake(number: Int) -> Text { css(".mistakes > li:nth-child({number}) .mistake") }

// A tab that's open at one of the twelve fields, with beds such as "beans A3 B3 A4 B4" planted.
pub fn open_with(number: Int, beds: [Str], warns: Bool = true) -> BrowserTab {
  var records = Records()
  records.keep_plan(game_with(number, beds), now_ms: 0)
  records.set_warns(warns)
  tab = open_blank_tab()
  tab.store(:local, "turning-field", json.encode(records))
  tab.visit("/?field={number}")
  tab
}

// Nothing moves in this tab, so each drawing is where it will end up.
pub fn open_still(address: Str) -> BrowserTab {
  tab = open_blank_tab()
  tab.set_reduced_motion(true)
  tab.visit(address)
  tab
}

pub fn plant(tab: BrowserTab, number: Int, name: Str, turns: Int = 0) {
  for _ in 0..=turns { tab.click(bed(number)) }
  tab.click(patch(name))
}

pub fn plant_healthy(tab: BrowserTab) {
  plant(tab, wheat, "A3")
  plant(tab, roots, "C3")
  plant(tab, beans, "C1")
}

// The beans follow the clover here, and nothing else is wrong.
pub fn plant_blighted(tab: BrowserTab) {
  plant(tab, beans, "A3")
  plant(tab, wheat, "C3")
  plant(tab, roots, "C1")
}

// The mouse's button is still down afterwards.
pub fn drag_over(tab: BrowserTab, from: Str, to: Str) {
  tab.hover(from)
  tab.pointer_down()
  tab.hover(to)
}

pub fn press_all(tab: BrowserTab, keys: Str) {
  for key in keys.words() { tab.press(key) }
}

pub fn play_to_end(tab: BrowserTab) {
  tab.click("Play the seasons")
  tab.click("Skip to the end")
}

// Saves a plan for the first or second field, with just its wheat at C3, as another tab would. This
// tab isn't told.
pub fn miss_a_save(tab: BrowserTab, field: Str) {
  var game = new_game(field), records = json.decode<Records>(saved_text(tab))
  expect game.put(wheat, Spot { handle: Cell { column: 2, row: 2 }, turns: 0 })
  records.keep_plan(game, now_ms: 0)
  tab.store(:local, "turning-field", json.encode(records), is_heard: false)
}

// The field as a screen reader would hear it, by each crop's first letter, such as "cc../cc../…".
pub fn picture(tab: BrowserTab, side: Int = 4) -> Text {
  var rows = List<Text>()
  for row in 1..=side {
    var line = ""
    for column in "ABCDEFG"[..side].chars {
      contents = tab.name_of(patch("{column}{row}"))[4..]
      line.add(if contents.starts_with("bare") { "." } else { contents[..1] })
    }

    rows.push(line)
  }

  rows.join("/")
}

// How many beds are on the field besides the staked ones.
pub fn own_beds(tab: BrowserTab) -> Int {
  tab.count(css(".plan .bed")) - tab.count(css(".plan .twine"))
}

pub fn is_hand_empty(tab: BrowserTab) -> Bool { tab.is_disabled("Turn bed") }

pub fn showing_year(tab: BrowserTab) -> Year {
  name = tab.texts(css("[aria-selected=true] .year-name")).join("")
  Year.all.first_where(year => name == "Year {year.number}") else panic("one year is showing")
}

pub fn shed_says(tab: BrowserTab) -> Text { tab.texts(css("#shed-remark")).join("") }

pub fn summary(tab: BrowserTab) -> Text { tab.texts(css(".summary")).join("") }

// The patches that have a mark of this class, in reading order.
pub fn marked(tab: BrowserTab, mark: Str, side: Int = 4) -> Text {
  names = cells_of(side).map(cell => cell.name())
  names.filter(name => tab.count(css(".{mark}[data-patch={name}]")) > 0).join(" ")
}

// The first patches of the beds that are marked as leaving.
pub fn leaving(tab: BrowserTab) -> Text {
  expect tab.count(css(".bed.is-leaving")) == tab.count(css(".leaving"))
  marked(tab, "leaving")
}

// Whether a line goes round just these patches, `inset` inside their edge.
pub fn is_drawn_round(tab: BrowserTab, line: Str, names: Str, inset: Int = 2) -> Bool {
  cells = cells_of(7).filter(cell => names.contains(cell.name()))
  tab.attribute(css(line), "d") == outline(cells, inset)
}

// Whether all of a box is inside a window of this size.
pub fn is_on_screen(box: BoundingBox, width: Int, height: Int) -> Bool {
  0.0 <= box.x
    and box.x + box.width <= F64(width)
    and 0.0 <= box.y
    and box.y + box.height <= F64(height)
}

pub fn saved_text(tab: BrowserTab) -> Text { tab.stored(:local, "turning-field") else "\{}" }

pub fn saved_plan(tab: BrowserTab, field: Str) -> Plan {
  restore(json.decode<Records>(saved_text(tab)).of_field(field).beds, field_of(field))
}

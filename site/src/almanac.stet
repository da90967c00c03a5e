// Finds a field by its id, which is a number such as "3", or a wild field's such as "wild-5-1207".
import time { Date }
import ./chapters { chapters }
import ./field { Field }
import ./grid { Side }
import ./wild { WildSide }

pub data Entry { id: Text, label: Text, name: Text, note: Text, field: Field }

// What a wild field grows from.
pub data Wild { side: WildSide, seed: Int }

const daily_side = 6
const wild_owners = ["Badger's", "Hare's", "Crow's", "Tinker's", "Widow's", "Drover's", "Otter's"]
const wild_places = ["Acre", "Croft", "Furlong", "Lea", "Patch", "Garth", "Close", "Headland"]

pub fn find(id: Str) -> Entry? {
  if Wild.from_id(id) is some(found) { return wild_entry(found.side, found.seed) }
  chapter(try id.to_int())
}

pub fn Wild.from_id(id: Str) -> Wild? {
  ["wild", side, seed] = id.split('-').list() else return none
  Wild { side: try WildSide.of(try side.to_int()), seed: try seed.to_int() }
}

pub fn chapter(number: Int) -> Entry? {
  if not (1 <= number <= chapters.size) { return none }
  found = chapters[number - 1]
  Entry {
    id: "{number}",
    label: "Field {number} of {chapters.size}",
    name: found.name,
    note: found.note,
    field: Field.drawn(found.picture),
  }
}

pub fn wild_id(side: Side, seed: Int) -> Text { "wild-{side}-{seed}" }

// An address may spell its numbers in other ways, but a field is only saved under this one.
pub fn is_wild_id(id: Str) -> Bool {
  Wild.from_id(id) is some(found) and wild_id(found.side, found.seed) == id
}

// So whichever wild field an address opens, its plan is saved under an id that can be listed.
pub proof fn a_wild_id_reads_back(side: WildSide, seed: Int) {
  require seed >= 0
  claim is_wild_id(wild_id(side, seed))
}

pub fn daily_id(day: Date) -> Text {
  wild_id(daily_side, Int(day.year) * 10_000 + Int(day.month) * 100 + day.day)
}

// The day that this is the field of, if any.
fn Wild.day(self) -> Date? {
  if @side != daily_side or not (10_000_000 <= @seed <= 99_999_999) { return none }
  Date.of(@seed / 10_000, @seed / 100 % 100, @seed % 100)
}

pub fn Wild.number_or_date(self) -> Text {
  day = @day() else return "no. {@seed}"
  "{day.day} {time.month_names[day.month - 1]} {day.year}"
}

fn wild_entry(side: WildSide, seed: Int) -> Entry {
  owner = wild_owners[seed.floor_mod(wild_owners.size)]
  place = wild_places[seed.floor_mod(wild_places.size)]
  Entry {
    id: wild_id(side, seed),
    label: "Wild field no. {seed}",
    name: "{owner} {place}",
    note: "This field grew wild, but it does have a healthy plan. Its address is its own, so "
      + "you can send it to a friend.",
    field: wild.field(side, seed),
  }
}

// Finds a field by its id, which is a number such as "3", or a wild field's such as "wild-5-1207".
import ./chapters { chapters }
import ./field { Field }
import ./grid { Side }
import ./wild { WildSide }

pub data Entry { id: Text, label: Text, name: Text, note: Text, field: Field }

const wild_owners = ["Badger's", "Hare's", "Crow's", "Tinker's", "Widow's", "Drover's", "Otter's"]
const wild_places = ["Acre", "Croft", "Furlong", "Lea", "Patch", "Garth", "Close", "Headland"]

pub fn find(id: Str) -> Entry? {
  match id.split('-').list() {
    [number] => chapter(try number.to_int())
    ["wild", side, seed] => wild_entry(try WildSide.of(try side.to_int()), try seed.to_int())
    else => none
  }
}

pub fn chapter(number: Int) -> Entry? {
  if not (1 <= number <= chapters.size) { return none }
  found = chapters[number - 1]
  Entry {
    id: "{number}",
    label: "Field {number} of {chapters.size}",
    name: found.name,
    note: found.note,
    field: Field.drawn(found.picture),
  }
}

pub fn wild_id(side: Side, seed: Int) -> Text { "wild-{side}-{seed}" }

fn wild_entry(side: WildSide, seed: Int) -> Entry {
  owner = wild_owners[seed.floor_mod(wild_owners.size)]
  place = wild_places[seed.floor_mod(wild_places.size)]
  Entry {
    id: wild_id(side, seed),
    label: "Wild field no. {seed}",
    name: "{owner} {place}",
    note: "This field grew wild, but it does have a healthy plan. Its address is its own, so "
      + "you can send it to a friend.",
    field: wild.field(side, seed),
  }
}

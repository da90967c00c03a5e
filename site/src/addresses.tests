// An address has to open the same puzzle for ever. Links are shared, the field of the day is one,
// and a saved plan has only each bed's number, handle and turns.
//
// So if one of these tests fails, don't update it: the change would break those links and plans.
// Give new or changed fields new addresses.
import codec
import sha256
import test_tabs { open_blank_tab, open_tab }
import ./almanac { wild_id }
import ./beds { Bed, bounds_of }
import ./field { Field }
import ./grid { Cell, cells_of }
import ./playing { patch, picture, play_to_end, summary }

// The field's name, its staked beds by number with its water beside them, and then its beds.
fn portrait(id: Str) -> Text {
  entry = almanac.find(id) else panic("there's no such field")
  var lines: List<Text> = [entry.name]
  for row in cells_of(entry.field.side()).chunks(entry.field.side()) {
    stakes = row.map(cell => stake_mark(cell, entry.field)).join(" ")
    water = row.map(cell => water_mark(cell, entry.field)).join(" ")
    lines.push("{stakes} | {water}")
  }

  for number, bed in entry.field.beds {
    lines.push("{number.hex(1)} {bed.crop.name} {sketch(bed)}")
  }

  lines.join("\n")
}

fn stake_mark(cell: Cell, field: Field) -> Text {
  field.start.planting_on(cell, :first).map(staked => staked.bed.hex(1)) else "."
}

fn water_mark(cell: Cell, field: Field) -> Text {
  match field.ground.water.get(cell) {
    some(:marsh) => "~"
    some(:flood(year)) => "{year.number}"
    none => "."
  }
}

// A bed as it lies in the shed, row by row, with an o for its handle.
fn sketch(bed: Bed) -> Text {
  box = bounds_of(bed.shape)
  var drawing = ""
  for row in 0..box.height {
    if row > 0 { drawing.add("/") }
    for column in 0..box.width {
      drawing.add(block_mark(box.corner.plus(Cell { column, row }), bed))
    }
  }

  drawing
}

fn block_mark(block: Cell, bed: Bed) -> Str {
  if not bed.shape.has(block) { return "." }
  if block == Cell { column: 0, row: 0 } { "o" } else { "#" }
}

fn fingerprint(ids: [Text]) -> Text {
  codec.hex(sha256.sha256(ids.map(id => portrait(id)).join("\n\n"))[..8])
}

test "a wild field's address gives these beds, stakes and water" {
  expect portrait("wild-5-1207") == """
    Tinker's Headland
    . . . . . | . . . . .
    . . . . 5 | 3 . . ~ .
    . . . . 5 | . . . . .
    . . . . 5 | . . . 1 .
    . . . . . | . . 4 . .
    0 beans #o#/##.
    1 wheat o#/#.
    2 wheat #o#
    3 roots #o#/..#
    4 clover .o#/##.
    5 clover #o#
    6 clover o#/#.
    """
}

test "the first wild fields of each size are as they were" {
  prints = [4, 5, 6, 7].map(side => fingerprint(List.filled_by(40, seed => wild_id(side, seed))))
  expect prints == ["5e934a6ffb34c133", "47a8e812a359a34a", "9c70e8342158d356", "32b807dc1f724036"]
}

test "wild fields are as they were for seeds of every length, up to the largest" {
  seeds = List.filled_by(10, at => Int.max_value() / 37.pow(at))
  prints = [4, 5, 6, 7].map(side => fingerprint(seeds.map(seed => wild_id(side, seed))))
  expect prints == ["32a678e082248634", "7ea56dd3df360aee", "4eea008b4229f40a", "388953211e935328"]
}

test "a month of daily fields are as they were" {
  expect fingerprint(List.filled_by(31, day => wild_id(6, 20270101 + day))) == "812639030dd262e2"
}

test "the farm's twelve fields are as they were" {
  expect List.filled_by(12, at => fingerprint(["{at + 1}"])) == [
    "eae34bbfee7b299e", "dffb6d705e7ed44c", "a7085266f968caf6", "ce5cdf092c1d4f1d",
    "8389cd8ba1cafc52", "9477400dcb5e7733", "74406268d413b732", "ec29b8956aac77b8",
    "55dd84d44b12fa2d", "f835afe0ea8bf03a", "fc382537361ad102", "770f311e60f119f7",
  ]
}

// The tests above run as native code, and these run the JavaScript that's shipped.
test "a wild plan that the first version saved still wins its field" with test_tabs {
  tab = open_blank_tab()
  tab.store(
    :local,
    "turning-field",
    `{"fields": {"wild-5-1207": {"beds": [`
      + `{"bed":3,"column":3,"row":4,"turns":2}, {"bed":4,"column":3,"row":0,"turns":0},`
      + `{"bed":0,"column":0,"row":3,"turns":3}, {"bed":6,"column":3,"row":2,"turns":1},`
      + `{"bed":2,"column":1,"row":0,"turns":0}, {"bed":1,"column":1,"row":1,"turns":1}]}}}`,
  )
  tab.visit("/?field=wild-5-1207")
  expect picture(tab, side: 5) == "wwwcc/wwccc/bwccc/bbrcc/bbrrr"
  play_to_end(tab)
  expect summary(tab) == "All 100 harvests came in."
}

test "the page opens the right field for a seed that JavaScript's numbers can't hold"
    with test_tabs {
  tab = open_tab("/?field=wild-7-9223372036854775807")
  expect picture(tab, side: 7) == "rr..www/rr.www./...ww../......./......./......./......."
  expect tab.name_of(patch("E2")) == "E2: wheat, staked, marsh"
}

test "today's field goes by the player's own date" with test_tabs {
  tab = open_blank_tab()

  // It's 09:00 on 1 March in London, and still February here.
  tab.set_time_zone("Pacific/Pago_Pago")
  tab.visit("/")
  tab.click("Fields")
  tab.click("Today's field")
  expect tab.address() == "/?field=wild-6-20270228"
}

import ./almanac
import ./sample_games { answer_to, finished_game, new_game }
import ./wild

test "a plan comes back just as it was saved" (seed: u8) {
  field = wild.field(5, seed)
  plan = answer_to(field)
  expect restore(saved_beds(plan, field), field) == plan
}

test "beds that are unknown, staked, overlapping or outside are left out" {
  field = Field.drawn("C1 b1\nw1 r1")
  beds = [(9, 1, 0), (3, 1, 0), (0, 0, 0), (0, 2, 0), (1, 1, 1), (1, 0, 1)]
  saved = beds.map(((bed, column, row)) => {
    SavedBed { bed: u8(bed), column: u8(column), row: u8(row), turns: 0 }
  })

  expect saved_beds(restore(saved, field), field) == [saved[4]]
}

test "a win needs a healthy plan, and a star outlasts later hints and changes" {
  var records = Records()
  game = finished_game("1")
  expect not records.record_win(game.without(0)) and records == Records()
  expect records.record_win(game)
  records.record_hint("1")
  records.record_hint("2")
  records.keep_plan(game.cleared(), now_ms: 0)
  expect records.record_win(finished_game("2")) and records.record_win(game)

  medals =
    ["1", "2", "3"].map(id => (records.of_field(id).is_won, records.of_field(id).is_won_unaided))
  expect medals == [(true, true), (true, false), (false, false)]
}

test "a plan is dated when it changes, and after all others even if the clock goes back" {
  var records = Records()
  records.keep_plan(finished_game("1"), now_ms: 500)
  records.keep_plan(finished_game("2"), now_ms: 100)
  records.keep_plan(finished_game("1"), now_ms: 900)
  expect ["1", "2"].map(id => records.of_field(id).changed_at) == [500, 501]
}

test "wild fields are listed once if they're begun or won, and those from older saves come last" {
  begun = `{"beds": [{"bed": 0, "column": 1, "row": 1, "turns": 0}]}`
  older = [
    ("wild-5-2", begun), ("wild-5-02", begun), ("wild-9-2", begun), ("3", begun),
    ("wild-4-1", `{"is_won": true}`), ("wild-4-2", `{"has_had_hint": true}`),
  ]

  fields = older.map(((id, record)) => "\"{id}\": {record}").join(", ")
  var records = json.decode<Records>("\{\"fields\": \{{fields}}}")
  expect records.wild_fields() == ["wild-4-1", "wild-5-2"]
  for id in ["wild-4-8", "wild-4-9", "1", "wild-4-7"] {
    records.keep_plan(finished_game(id), now_ms: 0)
  }

  records.keep_plan(finished_game("wild-4-9").cleared(), now_ms: 0)
  records.record_hint("wild-4-8")
  expect records.record_win(finished_game("wild-4-8"))
  expect records.wild_fields() == ["wild-4-7", "wild-4-8", "wild-4-1", "wild-5-2"]
}

type Place = Int where 0 <= it <= 6

// A hint goes by the order of the beds, which the proofs leave out.
test "any muddle of moves comes back through JSON, in the order that it was planted" (
  seed: u8,
  moves: List<(u8, Place, Place, Turns)>,
) {
  var game = new_game(almanac.wild_id(4 + seed % 4, seed)), records = Records()
  entry = copy game.entry
  for (bed, column, row, turns) in moves {
    _ = game.put(Int(bed) % entry.field.beds.size, Spot { handle: Cell { column, row }, turns })
    records.keep_plan(game, now_ms: 0)
  }

  loaded = json.decode<Records>(json.encode(records))
  expect restore(loaded.of_field(entry.id).beds, entry.field) == game.plan
}

// Fields and games for tests to start from. Nothing here opens the page.
import random
import ./almanac { Entry, wild_id }
import ./beds { Spot }
import ./field { Field }
import ./game { Game }
import ./grid { cells_of }
import ./plan { Plan, Planting }
import ./solver

// In the first field, the beds in the shed are these.
pub const beans = 0
pub const wheat = 1
pub const roots = 2

// These fill the first field, and make one mistake: the roots follow the clover.
pub const full_plan = ["wheat C1 D1 C2 D2", "beans C3 D3 C4 D4", "roots A3 B3 A4 B4"]

pub fn entry_of(id: Str) -> Entry { almanac.find(id) else panic("there's no field {id}") }

pub fn field_of(id: Str) -> Field { entry_of(id).field }

// Only the staked beds are planted.
pub fn new_game(id: Str) -> Game {
  entry = entry_of(id)
  Game(entry, entry.field.start)
}

pub fn answer_to(field: Field) -> Plan {
  solver.finish(field.start, field) else panic("it has no healthy plan")
}

pub fn finished_game(id: Str) -> Game {
  entry = entry_of(id)
  Game(entry, answer_to(entry.field))
}

// One of the twelve fields, with beds such as "beans A3 B3 A4 B4" planted in the order given.
pub fn game_with(number: Int, beds: [Str]) -> Game {
  var game = new_game("{number}")
  for wanted in beds {
    names = wanted.words().list().map(word => "{word}").sorted()
    found = places_in(game).first_where(it => {
      (it.cells.map(cell => cell.name()) + [it.crop.name]).sorted() == names
    })

    planting = found else panic("there's room for {wanted}")
    expect game.put(planting.bed, planting.spot)
  }

  game
}

// A wild field with up to this many beds planted anywhere that they fit.
pub fn jumble(side: Int, seed: Int, beds: Int) -> Game {
  var game = new_game(wild_id(side, seed)), rng = random.new(seed)
  for _ in 0..beds {
    for planting in rng.sample(places_in(game), 1) { expect game.put(planting.bed, planting.spot) }
  }

  game
}

// Every place that has room for an unplanted bed.
pub fn places_in(game: Game) -> List<Planting> {
  var places = List<Planting>()
  for number in 0..game.entry.field.beds.size {
    if game.plan.has_bed(number) { continue }
    for handle in cells_of(game.plan.side) {
      for turns in 0..4 {
        planting = game.entry.field.planting(number, Spot { handle, turns })
        if game.plan.has_room_for(planting.cells) { places.push(planting) }
      }
    }
  }

  places
}

import ./almanac { wild_id }
import ./beds { Spot }
import ./crops { Crop }
import ./grid { Turns }
import ./sample_games { entry_of, jumble, places_in }

type Place = Int where 0 <= it <= 4
type Moves = List<(Place, Place, Turns)>

fn muddled(side: Int, seed: Int, moves: Moves) -> Game {
  entry = entry_of(wild_id(side, seed))
  var plan = copy entry.field.start
  for i, move in moves {
    spot = Spot { handle: Cell { column: move.0, row: move.1 }, turns: move.2 }
    _ = plan.plant(entry.field.planting(i % entry.field.beds.size, spot))
  }

  Game(entry, plan)
}

test "hints lead from any muddle to a healthy plan" (seed: u8, moves: Moves) {
  var game = muddled(5, seed, moves)
  field = copy game.entry.field

  // At worst, every bed is lifted and then planted.
  for _ in 0..2 * field.beds.size {
    if hint_for(game.plan, field) is some(hint) { game = hint.applied_to(game) }
  }

  expect is_healthy(game.plan, field.ground)
  expect field.start.plantings.all(staked => game.plan.plantings.has(staked))
}

test "a hint takes up the first bed that led to a dead end, or else adds one that leads on" (
  seed: u8,
  moves: Moves,
) {
  game = muddled(each(4, 5), seed, moves)
  field = game.entry.field

  // This goes forward from the staked beds, where the hint goes back from the newest.
  var so_far = copy field.start
  for planting in game.plan.plantings[so_far.plantings.size..] {
    expect so_far.plant(planting)
    if finish(so_far, field) is none {
      expect hint_for(game.plan, field) == Hint.lift(planting)
      return
    }
  }

  hint = hint_for(game.plan, field) else return
  expect hint is :plant(_) and finish(hint.applied_to(game).plan, field) is not none
}

// Tries each place that has room, and counts the different ones that cover each bare patch.
fn ways_by_trying(game: Game, year: Year) -> List<(Cell, Int)> {
  (plan, ground) = (game.plan, game.entry.field.ground)
  var ways = List<(Crop, List<Text>)>()
  for place in places_in(game) {
    var next = copy plan
    expect next.plant(place)
    if failures_of(next, ground) == failures_of(plan, ground) {
      ways.push_unique((place.crop, place.soil_in(year, plan.side).map(it => it.name()).sorted()))
    }
  }

  bare = cells_of(plan.side).filter(soil => plan.planting_on(soil, year) is none)
  bare.map(soil => (soil, ways.count(way => way.1.has(soil.name()))))
}

fn why_by_trying(hint: Hint, game: Game, year: Year) -> Why? {
  match hint {
    :plant(planting) => {
      soil = planting.soil_in(year, game.plan.side)
      found = ways_by_trying(game, year).first_where(((it, ways)) => ways == 1 and soil.has(it))
      :only_way((try found).0)
    }
    :lift(planting) => {
      var so_far = game.cleared()
      for it in game.plan.plantings[so_far.plan.plantings.size..] {
        if not so_far.plan.has_bed(planting.bed) { expect so_far.put(it.bed, it.spot) }
      }

      failures = failures_of(so_far.plan, game.entry.field.ground)
      if not failures.is_empty() { return :mistake(mistakes_among(failures, so_far.plan)[0]) }
      :no_way((try ways_by_trying(so_far, year).first_where(((_, ways)) => ways == 0)).0)
    }
  }
}

test "from any muddle to the win, each hint's reason is the one found by trying every place" {
  set_time_limit(120s)
  side = each(4, 5, 6)
  var kinds = Set<Text>()
  for seed in 0..24 {
    var game = jumble(side, seed, seed % 6)
    year = Year.all[seed % 4]
    while hint_for(game.plan, game.entry.field) is some(hint) {
      why = hint.why(year, game.plan, game.entry.field)
      expect why == why_by_trying(hint, game, year)
      kinds.add(match why {
        some(:only_way(_)) => "only way"
        some(:mistake(_)) => "mistake"
        some(:no_way(_)) => "no way"
        none => if hint is :lift(_) { "dead end" } else { "one of several ways" }
      })

      game = hint.applied_to(game)
    }
  }

  expect kinds.size == 5
}

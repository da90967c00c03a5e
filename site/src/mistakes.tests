import ./game { Game }
import ./grid { year_after }
import ./harvest { failures_of }
import ./sample_games { game_with, jumble }
import ./wording { blame_in_words }

fn mistakes_in(game: Game) -> List<Mistake> {
  mistakes_among(failures_of(game.plan, game.entry.field.ground), game.plan)
}

fn report(game: Game, year: Year = :first) -> List<Text> {
  mistakes_in(game).map(it => {
    "{it.blame.rule.title}: {blame_in_words(it.blame, year, game.entry.field)}, {it.cost()}"
  })
}

test "a bed that follows another is one mistake, named as the beds lie in each year" {
  expect report(game_with(1, [])) == []
  game = game_with(1, ["beans A3 B3 A4 B4"])
  expect report(game) == ["Bean blight: the beans at A3 follow the staked clover at A1, 16"]
  expect report(game, year: :second)
    == ["Bean blight: the beans at A1 follow the staked clover at C1, 16"]
}

test "a staked bed can be the one that fails, and only the water that's met is to blame" {
  game = game_with(6, ["roots A1 B1 A2", "wheat E4 D5 E5"])
  expect report(game) == [
    "Hungry wheat: the staked wheat at D1 follows the wheat at E4, 12",
    "Marsh rot: the roots at A1 meet a marsh, 1",
  ]
  expect mistakes_in(game).map(it => it.water().map(cell => cell.name()).join(" ")) == ["", "B1"]
}

test "a bed can follow itself" {
  expect report(game_with(5, ["wheat B2 C2 B3 C3"])) == [
    "Hungry wheat: the wheat at B2 follows itself, 16",
    "Flood water: the wheat at B2 meets a flood, 1",
  ]
}

test "mistakes that cost the same go by their first failures, whichever year is showing" {
  game = game_with(5, ["beans A1 B1 A2", "clover C1 D1 D2", "beans A3 A4 B4"])
  expect report(game) == [
    "Bean blight: the beans at A1 follow the clover at C1, 12",
    "Bean blight: the beans at A3 follow the beans at A1, 12",
  ]
  expect report(game, year: :second) == [
    "Bean blight: the beans at C1 follow the clover at D3, 12",
    "Bean blight: the beans at A1 follow the beans at C1, 12",
  ]
}

test "the mistakes are those found by trying each bed with each other and each rule" (seed: u8) {
  game = jumble(each(4, 7), seed, 12)
  years_known = each(1, 4)
  (plan, side) = (game.plan, game.plan.side)
  failures = failures_of(plan, game.entry.field.ground).filter(it => it.year.number <= years_known)
  var expected = List<Mistake>()
  for bed in plan.plantings {
    own = failures.filter(it => bed.soil_in(it.year, side).has(it.cell))
    for rule in Rule.all {
      wet = own.filter(it => it.rule == rule and it.previous is none)
      expected.push(Mistake { blame: Blame { rule, bed, followed: none }, failures: wet })
      for followed in plan.plantings {
        after = own.filter(it => {
          it.rule == rule and it.previous is not none and Year.all.any(year => {
            year_after(year) == it.year and followed.soil_in(year, side).has(it.cell)
          })
        })

        expected.push(Mistake { blame: Blame { rule, bed, followed }, failures: after })
      }
    }
  }

  expected.retain(it => not it.failures.is_empty())
  expected.sort_by(it => (-it.failures.size, failures.find(it.failures[0]) else panic("it's one")))
  expect mistakes_among(failures, plan) == expected
  expect expected.sum(it => it.cost()) == failures.size
}

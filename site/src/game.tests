import ./sample_games { beans, new_game, roots, wheat }

fn at(column: Int, row: Int) -> Spot { Spot { handle: Cell { column, row }, turns: 0 } }

const staked_clover = 3

test "a staked bed can't be moved or lifted, even if the page asks" {
  var game = new_game("1")
  expect not game.put(staked_clover, at(2, 2))
  expect game == new_game("1") and game.without(staked_clover) == game
}

test "a bed can be moved onto its own soil, and stays where it was if there's no room" {
  var game = new_game("1")
  expect game.put(wheat, at(0, 2)) and game.put(wheat, at(1, 2))
  expect not game.put(wheat, at(1, 1)) and not game.put(wheat, at(3, 2))
  expect game.plan.planting_of(wheat)?.spot == at(1, 2)
  expect game.without(wheat) == new_game("1") and game.cleared() == new_game("1")
}

test "a bed that's put over others sends away just those that it lands on" {
  var game = new_game("1")
  expect game.put(wheat, at(2, 0)) and game.put(beans, at(2, 2)) and game.put(roots, at(0, 2))
  expect game.put_over(roots, at(1, 2))
  expect game.plan.plantings.map(planting => planting.bed) == [staked_clover, wheat, roots]
  expect game.put_over(beans, at(2, 1))
  expect game.plan.plantings.map(planting => planting.bed) == [staked_clover, beans]
}

test "a bed isn't put over the fence or the stakes, and then nothing leaves" {
  var game = new_game("1")
  expect game.put(wheat, at(2, 0))
  before = copy game
  expect not game.put_over(beans, at(3, 0)) and not game.put_over(beans, at(1, 0))
  expect not game.put_over(staked_clover, at(2, 0)) and game == before
}

fn block(number: Int, crop: Crop, column: Int, row: Int) -> Planting {
  Planting.of(number, Bed.of(crop, cells_of(2)), Spot { handle: Cell { column, row }, turns: 0 })
}

test "a bed is refused if it overlaps another, crosses the fence or is planted already" {
  var plan = Plan(4)
  expect plan.plant(block(0, :wheat, 0, 0))
  expect not plan.plant(block(1, :beans, 1, 1))
  expect not plan.plant(block(1, :beans, 3, 0))
  expect not plan.plant(block(0, :wheat, 2, 2))
  expect plan.plantings.size == 1 and not plan.is_full()
  expect plan.without(0).has_room_for(block(1, :beans, 1, 1).cells)
}

test "a corner of the soil gets the beds that come round to it clockwise" {
  var plan = Plan(4)
  expect plan.plant(block(0, :clover, 0, 0)) and plan.plant(block(1, :beans, 2, 0))
  expect plan.plant(block(2, :roots, 2, 2)) and plan.plant(block(3, :wheat, 0, 2))
  expect plan.is_full()

  history = Year.all.filter_map(year => plan.crop_on(Cell { column: 0, row: 0 }, year))
  expect history == [:clover, :wheat, :roots, :beans]
}

import ./solver

test "every wild field can be won, and has all four crops and some water" (seed: u16) {
  side = each(4, 5, 6)
  wild = field(side, seed)
  expect solver.finish(wild.start, wild) is not none
  expect wild.beds.sum(bed => bed.shape.size) == side * side
  expect Crop.all.all(crop => wild.beds.any(bed => bed.crop == crop))
  expect wild.ground.water.size > 0 and wild.start.plantings.size > 0
}

test "a seed always gives the same field, and the next seed another" {
  expect field(5, 7).beds == field(5, 7).beds
  expect field(5, 7).beds != field(5, 8).beds
}

import ./sample_games { answer_to }

test "every wild field can be won, and has all four crops and some water" (seed: u16) {
  set_time_limit(120s)
  check_field(each(4, 5, 6, 7), seed)
}

test "so can the fields of the largest seeds, and of dates far in the future" {
  check_field(each(4, 5, 6, 7), each(999_999, 20280229, 99991231, Int.max_value()))
}

fn check_field(side: WildSide, seed: Int) {
  wild = field(side, seed)
  expect answer_to(wild).plantings.size == wild.beds.size
  expect wild.beds.sum(bed => bed.shape.size) == side * side
  expect Crop.all.all(crop => wild.beds.any(bed => bed.crop == crop))
  expect wild.ground.water.size > 0 and wild.start.plantings.size > 0
}

// If good mixes became rare, some seeds would run out of tries long before a test met one.
test "at least one try in a hundred gives a good mix" {
  side = each(4, 5, 6, 7)
  var rng = random.new(0), mixes = 0
  for _ in 0..2000 {
    if varied_plots(side, 1, edit rng) is not none { mixes += 1 }
  }

  expect mixes >= 20
}

test "a seed always gives the same field, and the next seed another" {
  expect field(5, 7).beds == field(5, 7).beds
  expect field(5, 7).beds != field(5, 8).beds
}

import ./wild

test "one cell is a rounded square, inset from its edges" {
  expect outline([Cell { column: 1, row: 0 }], 2)
    == "M62 11Q62 2 71 2L109 2Q118 2 118 11L118 49Q118 58 109 58L71 58Q62 58 62 49Z"
}

test "a crooked bed has a corner wherever its edge bends, and nowhere else" {
  cells = [(0, 0), (0, 1), (0, 2), (1, 2)].map(((column, row)) => Cell { column, row })
  expect corners_of(cells).map(corner => (corner.point.column, corner.point.row))
    == [(0, 0), (1, 0), (1, 2), (2, 2), (2, 3), (0, 3)]
}

test "every wild bed has one closed outline, which turns through a full circle" (seed: u16) {
  for bed in wild.field(6, seed).beds {
    corners = corners_of(bed.shape)
    right_turns = corners.count(corner => corner.leaving == corner.arriving.spun(1))
    expect right_turns - (corners.size - right_turns) == 4
  }
}

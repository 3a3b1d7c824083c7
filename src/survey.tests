test "failed pieces that touch are one stretch" {
  pieces = [true, true, false, false, true, false, true].map(has_failed => Piece { has_failed })
  expect failed_stretches(pieces).map(stretch => (stretch.from, stretch.to))
    == [(0, 2), (4, 5), (6, 7)]
  expect failed_stretches([Piece { wear: 900 }]) == []
}

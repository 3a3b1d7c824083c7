test "the piece that reaches the limit soonest decides how many hauls are left" {
  pieces = [99, 70, 10].map(wear => Piece { wear })
  expect hauls_left(pieces, [0, 8, 20], 2, 100) == 7
  expect hauls_left(pieces, [0, 2, 20], 2, 100) == 9
  expect hauls_left(pieces, [0, 0, 0], each(0, 2), 100) is none
  expect hauls_left(pieces, [0, 0, 0], 2, 99) == 0
  expect hauls_left([Piece { has_failed: true }], [0], 0, 100) == 0
}

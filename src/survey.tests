test "failed pieces that touch are one stretch" {
  pieces = [true, true, false, false, true, false, true].map(has_failed => Piece { has_failed })
  expect failed_stretches(pieces).map(stretch => (stretch.from, stretch.to))
    == [(0, 2), (4, 5), (6, 7)]
  expect failed_stretches([Piece { wear: 900 }]) == []
}

fn starts(ranked: [Section]) -> List<Int> { ranked.map(each => each.distances.from) }

test "one bad piece makes its section the worst, and a tie goes to the nearer" {
  pieces = [5, 5, 0, 0, 0, 6, 5, 1, 2].map(wear => Piece { wear })
  ranked = worst(sections(pieces, 2))
  expect starts(ranked) == [4, 0, 6, 8]
  expect ranked[0].peak_at == 5 and ranked[1].peak_at == 0
  expect ranked[3].distances == Span { from: 8, to: 9 }
}

test "a failed piece is the worst of all, but isn't one to inspect" {
  pieces = [
    Piece { wear: 50, since_inspection: 2 },
    Piece { wear: 9, since_inspection: 9, has_failed: true },
    Piece { wear: 3, since_inspection: 3 },
    Piece { wear: 60, since_inspection: 2 },
    Piece { wear: 70 },
  ]

  expect starts(worst(sections(pieces, 1))) == [1, 4, 3, 0, 2]
  expect starts(to_inspect(sections(pieces, 1))) == [2, 3, 0]
}

import ./lay { Span }

// The wear is by mark.
fn rope_with(wear: [Wear]) -> Rope {
  var rope = Rope(wear.size)
  rope.add_wear(wear, List.filled(wear.size, false))
  rope
}

fn figures(rope: Rope, limit: WearLimit) -> (Wear, Int, Condition) {
  Assessment { peak_wear, used_percent, condition } = assess(rope, limit)
  (peak_wear, used_percent, condition)
}

test "the percentage is rounded down, at the smallest and largest limits too" {
  expect figures(rope_with([0, 7_875, 3]), 9_000) == (7_875, 87, :watch)
  expect figures(rope_with([0]), 1) == (0, 0, :good)
  expect figures(rope_with([1]), 1) == (1, 100, :stop)
  expect figures(rope_with([160_000_000_000]), 1) == (160_000_000_000, 16_000_000_000_000, :stop)

  most: WearLimit = 1_000_000_000_000
  expect figures(rope_with([799_999_999_999]), most) == (799_999_999_999, 79, :good)
  expect figures(rope_with([most - 1]), most) == (most - 1, 99, :watch)
  expect figures(rope_with([most]), most) == (most, 100, :stop)
}

test "a failed or worn-out piece stops the rope until it's cut off, from either end" {
  var rope = rope_with([100, 85, 2, 0])
  rope.inspect(Span { from: 3, to: 4 }, :failed, [0, 0, 0, 0])
  expect figures(rope, 100) == (100, 100, :stop)
  rope.cut(:working, 1)
  expect figures(rope, 100) == (85, 85, :stop)
  rope.reverse()
  rope.cut(:working, 1)
  expect figures(rope, 100) == (85, 85, :watch)
  rope.cut(:drum, 1)
  expect figures(rope, 100) == (2, 2, :good)
}

test "a plan trims the ends as they are, and then reverses" {
  rope = Plan { trim_working: 1, trim_drum: 3, reverses: true }.applied_to(Rope(10))
  expect rope.lay.length() == 6 and rope.lay.mark_at(0) == 6 and rope.lay.mark_at(5) == 1
}

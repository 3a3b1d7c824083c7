fn Rope.marks(self) -> List<Int> { List.filled_by(@lay.length(), at => @lay.mark_at(at)) }

test "pieces keep their marks through cuts and reversals" {
  var rope = Rope(8)
  rope.cut(:working, 2)
  expect rope.marks() == [2, 3, 4, 5, 6, 7]
  rope.reverse()
  expect rope.marks() == [7, 6, 5, 4, 3, 2]
  rope.cut(:working, 1)
  rope.cut(:drum, 2)
  expect rope.marks() == [6, 5, 4]
  rope.reverse()
  rope.cut(:drum, 1)
  expect rope.marks() == [4, 5]
  expect rope.removed_length() == 6
}

test "a cut has to leave some rope" {
  var rope = Rope(8)
  expect rope.cut(:working, each(8, 9)) fails NothingLeft {}
  rope.cut(:working, 7)
  expect rope.marks() == [7]
}

// Returns the rope as a release that didn't keep true wear would have saved it.
pub fn as_saved_of_old(rope: Rope) -> Rope { Rope { ..rope, knows_true_wear: false } }

// The routes never break a rule in `State.rules`, so these tests do, to show that each one refuses.

// Returns whether the rules let a stored rope be replaced by this one, or removed.
fn may_become(was: Rope, now: Rope?) -> Bool {
  var before = State {}
  before.ropes.insert("main", was)
  var after = copy before, tx = saved_state.fake_tx("hemi", Moment.epoch())
  if now is some(rope) { after.ropes.put("main", rope) } else { after.ropes.remove("main") }
  saved_state.run_rules(before, after, edit tx)
  tx.broken_rule is none
}

test "a rope keeps its original length, and isn't forgotten" {
  expect not may_become(Rope(5), none)
  expect not may_become(Rope(5), Rope(each(4, 6)))
}

test "rope that was cut off doesn't come back" {
  var trimmed = Rope(5)
  trimmed.cut(each(:working, :drum), 1)
  expect may_become(Rope(5), trimmed)
  expect not may_become(trimmed, Rope(5))
}

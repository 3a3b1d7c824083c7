// The routes never break a rule in `State.rules`, so these tests do, to show that each one refuses.
import ./lay { Span }

fn is_allowed(before: State, make_edit: fn(edit State)) -> Bool {
  var after = copy before, tx = saved_state.fake_tx("hemi", Moment.epoch())
  make_edit(edit after)
  saved_state.run_rules(before, after, edit tx)
  tx.broken_rule is none
}

// Returns whether the rules let a stored rope be replaced by this one, or removed.
fn may_become(was: Rope, now: Rope?) -> Bool {
  var before = State {}
  before.ropes.insert("main", was)
  is_allowed(before, state => {
    if now is some(rope) { state.ropes.put("main", rope) } else { state.ropes.remove("main") }
  })
}

test "a rope keeps its original length, and isn't forgotten" {
  expect not may_become(Rope(5), none)
  expect not may_become(Rope(5), Rope(each(4, 6)))
}

test "rope that was cut off doesn't come back" {
  var trimmed = Rope(5)
  trimmed.cut(each(:working, :drum), 1)
  expect may_become(Rope(5), trimmed)
  expect not may_become(trimmed, Rope(5))
}

test "a logbook is only added to" (entry: Entry) {
  var before = State {}
  first = ("main", Moment.epoch(), 0)
  before.entries.insert(first, entry)
  expect is_allowed(before, state => state.entries.insert(("main", Moment.epoch(), 1), entry))
  expect not is_allowed(before, state => state.entries.remove(first))
  expect not is_allowed(before, state => state.entries.put(first, Entry {
    ..entry,
    by: entry.by + "x",
  }))
}

test "wear never goes down" {
  var worn = Rope(3)
  worn.add_wear([0, 0, 1], [false, false, false])
  expect may_become(Rope(3), worn) and not may_become(worn, Rope(3))
}

test "a flag is never cleared" {
  var flagged = Rope(3)
  flagged.inspect(Span { from: 2, to: 3 }, :failed, [0, 0, 0])
  expect may_become(Rope(3), flagged) and not may_become(flagged, Rope(3))
}

test "a haul is never removed" (haul: Haul) {
  var before = State {}
  before.hauls.insert(("main", Moment.epoch()), haul)
  expect not is_allowed(before, state => state.hauls.remove(("main", Moment.epoch())))
}

// The routes never break a rule in `State.rules`, so these tests do, to show that each one refuses.
import ./entries { Setup }
import ./haul { Reading }
import ./lay { Span }
import ./rope { as_saved_of_old }
import ./rigging { Rigging, WearRow, WearTable }

fn is_allowed(before: State, make_edit: fn(edit State), role: Int = foreman_role) -> Bool {
  var after = copy before, tx = saved_state.fake_tx("hemi", Moment.epoch(), role)
  make_edit(edit after)
  saved_state.run_rules(before, after, edit tx)
  tx.broken_rule is none
}

// What a change adds to a rope's log. The rules that run don't read what it says.
type Addition = entry | haul

fn State.add(edit self, id: Str, addition: Addition) {
  match addition {
    :entry => {
      rows = [WearRow { pulleys_up_to_mm: 1, from_kn: 0, wear: 1 }]
      rigging = Rigging { pulleys: [], wear_table: WearTable { rows, discard_at: 1 } }
      entry = Entry { by: "hemi", event: :reversal, setup: Setup { lay: Rope(1).lay, rigging } }
      @entries.insert((id, Moment.epoch(), 0), entry)
    }
    :haul => {
      readings = List.filled(2, Reading { paid_out_m: 0, tension_kn: 0 })
      @hauls.insert((id, Moment.epoch()), Haul(readings))
    }
  }
}

// Returns whether the rules let a stored rope be replaced by this one, or removed, in a change that
// adds these to the log of the rope `logged_for`.
fn may_become(
  was: Rope,
  now: Rope?,
  additions: [Addition] = [:entry, :haul],
  logged_for: Str = "main",
) -> Bool {
  var before = State {}
  before.ropes.insert("main", was)
  is_allowed(before, state => {
    if now is some(rope) { state.ropes.put("main", rope) } else { state.ropes.remove("main") }
    for addition in additions { state.add(logged_for, addition) }
  })
}

test "a rope keeps its original length, and isn't forgotten" {
  expect not may_become(Rope(5), none)
  expect not may_become(Rope(5), Rope(each(4, 6)))
}

test "rope that was cut off doesn't come back" {
  var trimmed = Rope(5)
  trimmed.cut(each(:working, :drum), 1)
  expect may_become(Rope(5), trimmed)
  expect not may_become(trimmed, Rope(5))
}

test "a logbook is only added to" (entry: Entry) {
  var before = State {}
  first = ("main", Moment.epoch(), 0)
  before.entries.insert(first, entry)
  expect is_allowed(before, state => state.entries.insert(("main", Moment.epoch(), 1), entry))
  expect not is_allowed(before, state => state.entries.remove(first))
  expect not is_allowed(before, state => state.entries.put(first, Entry {
    ..entry,
    by: entry.by + "x",
  }))
}

test "wear never goes down" {
  var worn = Rope(3)
  worn.add_wear([0, 0, 1], [false, false, false])
  expect may_become(Rope(3), worn) and not may_become(worn, Rope(3))
}

test "a flag is never cleared" {
  var flagged = Rope(3)
  flagged.inspect(Span { from: 2, to: 3 }, :failed, [0, 0, 0])
  expect may_become(Rope(3), flagged) and not may_become(flagged, Rope(3))
}

test "a haul is never removed" (haul: Haul) {
  var before = State {}
  before.hauls.insert(("main", Moment.epoch()), haul)
  expect not is_allowed(before, state => state.hauls.remove(("main", Moment.epoch())))
}

test "offcuts aren't rewritten" {
  var once = Rope(5), twice = Rope(5)
  once.cut(:working, 2)
  twice.cut(:working, 1)
  twice.cut(:working, 1)
  expect once.lay == twice.lay
  expect not may_become(once, twice) and not may_become(twice, once)
}

test "a rope is only cut, turned round or flagged by an entry of its own" {
  var changed = Rope(3)
  match each(0..3) {
    0 => changed.cut(:drum, 1)
    1 => changed.reverse()
    else => changed.inspect(Span { from: 0, to: 1 }, :failed, [0, 0, 0])
  }

  expect may_become(Rope(3), changed, [:entry])
  expect not may_become(Rope(3), changed, [:haul])
  expect not may_become(Rope(3), changed, [:entry], logged_for: "other")
}

fn worn_by(wear: Int) -> Rope {
  var rope = Rope(1)
  rope.add_wear([wear], [false])
  rope
}

test "wear only comes from a rope's own haul or entry" {
  expect may_become(Rope(1), worn_by(6), [each(:entry, :haul)])
  expect not may_become(Rope(1), worn_by(6), [])
  expect not may_become(Rope(1), worn_by(6), logged_for: "other")
}

test "only an entry clears the wear since an inspection, or corrects true wear" {
  var inspected = worn_by(6), corrected = worn_by(6)
  inspected.inspect(Span { from: 0, to: 1 }, :passed, [0])
  corrected.count_again([6], [0])
  expect may_become(worn_by(6), inspected, [:entry]) and not may_become(worn_by(6), inspected, [])
  expect may_become(worn_by(6), corrected, [:entry])
  expect not may_become(worn_by(6), corrected, [:haul])
}

test "an entry doesn't raise wear above the true wear" {
  var overstated = worn_by(6)
  overstated.count_again([6], [0])
  var doubled = copy overstated
  doubled.add_wear([6], [false])
  expect may_become(overstated, doubled, [:haul]) and not may_become(overstated, doubled, [:entry])
}

test "an entry raises no wear until the rope's been rebuilt, and that happens only once" {
  (sound, worn) = (as_saved_of_old(Rope(1)), as_saved_of_old(worn_by(6)))
  expect may_become(sound, worn, [:haul]) and not may_become(sound, worn, [:entry])
  expect may_become(sound, worn_by(6), []) and not may_become(Rope(1), sound)
}

test "a rope is installed whole and unworn" {
  var changed = Rope(2)
  match each(0..4) {
    0 => changed.cut(:drum, 1)
    1 => changed.reverse()
    2 => changed.add_wear([0, 1], [false, false])
    else => changed = as_saved_of_old(changed)
  }

  expect is_allowed(State {}, state => state.ropes.insert("main", Rope(2)))
  expect not is_allowed(State {}, state => state.ropes.insert("main", changed))
}

test "a winch may add a haul, but not an entry" {
  expect is_allowed(State {}, state => state.add("main", :haul), role: 0)
  expect not is_allowed(State {}, state => state.add("main", :entry), role: 0)
}

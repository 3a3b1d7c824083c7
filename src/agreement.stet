// What it means for a stored rope to agree with its log, and why each kind of post keeps that so.
// `State.rules` asks it of every change. None of this is built.
import ./history { Entries, EntryKey, has_entry, last_of }
import ./entries { Entry }
import ./rope { Piece }
import ./state { State }

// The rope lies as its log's cuts and reversals left it, and has just the flags that its
// inspections gave it.
pub spec fn lies_as_logged(state: State, id: Str) -> Bool {
  rope = state.ropes.row(id) else return last_of(state.entries, id) is none
  last_of(state.entries, id) is some((_, last))
    and rope.lay == last.setup.lay
    and setups_follow(state.entries, id)
    and every mark, piece in rope.pieces {
      piece.has_failed == history.is_flagged(state.entries, id, mark)
    }
}

// Each entry's setup is what its event makes of the one before.
spec fn setups_follow(entries: Entries, id: Str) -> Bool {
  every earlier: EntryKey {
    every later: EntryKey {
      if are_neighbours(entries, id, earlier, later)
          and entries.row(earlier) is some(first)
          and entries.row(later) is some(second) {
        first.setup.after(second.event) == second.setup
      }
    }
  }
}

spec fn are_neighbours(entries: Entries, id: Str, earlier: EntryKey, later: EntryKey) -> Bool {
  earlier.0 == id
    and later.0 == id
    and earlier < later
    and every key: EntryKey { not (has_entry(entries, id, key) and earlier < key < later) }
}

pub spec fn is_kept(before: State, after: State) -> Bool {
  opaque

  every id: Text {
    if lies_as_logged(before, id) { lies_as_logged(after, id) }
  }
}

pub proof fn new_state_agrees(id: Str) { claim lies_as_logged(State {}, id) }

// A change that leaves a rope's entries alone leaves all that they say.
proof fn same_entries(before: Entries, after: Entries, id: Str) {
  require every key: EntryKey {
    if key.0 == id { after.row(key) == before.row(key) }
  }

  claim last_of(after, id) == last_of(before, id)
  claim setups_follow(after, id) == setups_follow(before, id)
  claim every mark: Int {
    history.is_flagged(after, id, mark) == history.is_flagged(before, id, mark)
  }
}

proof fn next_entry(
  before: Entries,
  after: Entries,
  id: Str,
  last_key: EntryKey,
  last: Entry,
  key: EntryKey,
  entry: Entry,
) {
  require last_of(before, id) == (last_key, last), key.0 == id, last_key < key
  require after.differs_only_at(before, key), after.row(key) == entry

  claim last_of(after, id) == (key, entry)
  claim if setups_follow(before, id) and last.setup.after(entry.event) == entry.setup {
    setups_follow(after, id)
  }

  claim every mark: Int {
    history.is_flagged(after, id, mark)
      == (history.is_flagged(before, id, mark) or history.flags(entry, mark))
  }
}

pub proof fn entry_keeps_it(before: State, after: State, key: EntryKey, entry: Entry) {
  require history.adds_entry(before, after, key, entry)

  claim last_of(after.entries, key.0) == (key, entry)
  claim is_kept(before, after)

  id = key.0
  if last_of(before.entries, id) is some((last_key, last)) {
    next_entry(before.entries, after.entries, id, last_key, last, key, entry)
  }

  prove if lies_as_logged(before, id) { lies_as_logged(after, id) }
  others_are_left_alone(before, after, key)
}

pub proof fn new_rope_keeps_it(before: State, after: State, key: EntryKey) {
  require before.ropes.row(key.0) is none, identical(after.hauls, before.hauls)
  require after.ropes.differs_only_at(before.ropes, key.0)
  require after.entries.differs_only_at(before.entries, key)
  require after.ropes.row(key.0) is some(rope)
    and after.entries.row(key) is some(entry)
    and entry.event is :installed
    and entry.setup.lay == rope.lay
    and every piece in rope.pieces { piece == Piece {} }

  claim is_kept(before, after)

  id = key.0
  if lies_as_logged(before, id) {
    prove every other: EntryKey { has_entry(after.entries, id, other) == (other == key) }
    prove setups_follow(after.entries, id)
    prove every mark: Int { not history.is_flagged(after.entries, id, mark) }
    prove lies_as_logged(after, id)
  }

  others_are_left_alone(before, after, key)
}

proof fn others_are_left_alone(before: State, after: State, key: EntryKey) {
  require identical(after.hauls, before.hauls), after.ropes.differs_only_at(before.ropes, key.0)
  require after.entries.differs_only_at(before.entries, key)

  claim every id: Text {
    if id != key.0 and lies_as_logged(before, id) { lies_as_logged(after, id) }
  } by {
    same_entries(before.entries, after.entries, id)
  }
}

// What a rope's entries and hauls say of it, in order of time. None of this is built. The claims in
// logbook.stet and hauling.stet hold the code to it.
import server/store
import ./entries { Entry, Event, Setup }
import ./haul { Haul }
import ./lay { Lay, Span }
import ./rigging { Run }
import ./rope { Rope }
import ./state { State }

pub type EntryKey = (Text, Moment, Int)
pub type Entries = store.Table<EntryKey, Entry>
pub type HaulKey = (Text, Moment)
pub type Hauls = store.Table<HaulKey, Haul, store.OnDisk>

pub spec fn has_entry(entries: Entries, id: Str, key: EntryKey) -> Bool {
  key.0 == id and entries.row(key) is not none
}

pub spec fn has_event(entries: Entries, id: Str, at: Moment, event: Event) -> Bool {
  any key: EntryKey {
    key.0 == id and key.1 == at and entries.row(key)?.event == event
  }
}

pub spec fn is_last(entries: Entries, id: Str, key: EntryKey) -> Bool {
  has_entry(entries, id, key) and every other: EntryKey {
    if has_entry(entries, id, other) { other <= key }
  }
}

// This is none if there's no such rope.
pub spec fn last_of(entries: Entries, id: Str) -> (EntryKey, Entry)? {
  opaque

  claim if result is some((key, entry)) {
    is_last(entries, id, key) and entries.row(key) == entry
  } else {
    every key: EntryKey { not has_entry(entries, id, key) }
  }

  rows = entries.entries()
  rows[try rows.find_last_where(((key, _)) => key.0 == id)]
}

// Whether this is the rope's last entry at or before that time.
pub spec fn is_in_force(entries: Entries, id: Str, at: Moment, key: EntryKey) -> Bool {
  has_entry(entries, id, key) and key.1 <= at and every other: EntryKey {
    if has_entry(entries, id, other) and other.1 <= at { other <= key }
  }
}

// This is none before the rope was installed.
pub spec fn setup_in_force(entries: Entries, id: Str, at: Moment) -> Setup? {
  opaque

  claim every key: EntryKey {
    if is_in_force(entries, id, at, key) { result == entries.row(key)?.setup }
  }

  claim (result is none)
    == every key: EntryKey { not (has_entry(entries, id, key) and key.1 <= at) }
  claim result is none or any key: EntryKey { is_in_force(entries, id, at, key) }

  rows = entries.entries()
  last = try rows.find_last_where(((key, _)) => key.0 == id and key.1 <= at)
  prove is_in_force(entries, id, at, rows[last].0)
  rows[last].1.setup
}

// Whether the entry is an inspection that took in the piece with this mark.
pub spec fn inspects(entry: Entry, mark: Int) -> Bool {
  entry.event is :inspection(inspection) and inspection.takes_in(entry.setup.lay, mark)
}

pub spec fn flags(entry: Entry, mark: Int) -> Bool {
  inspects(entry, mark) and entry.event is :inspection(inspection) and inspection.verdict is :failed
}

pub spec fn is_flagged(entries: Entries, id: Str, mark: Int) -> Bool {
  opaque

  any key: EntryKey {
    key.0 == id and entries.row(key) is some(entry) and flags(entry, mark)
  }
}

pub spec fn is_inspected_after(entries: Entries, id: Str, at: Moment, mark: Int) -> Bool {
  opaque

  any key: EntryKey {
    key.0 == id and key.1 > at and entries.row(key) is some(entry) and inspects(entry, mark)
  }
}

// The runs of all of a rope's hauls that started at or after that time.
pub spec fn runs_since(hauls: Hauls, id: Str, at: Moment) -> [Run] {
  runs_among(hauls.entries(), id, at)
}

pub spec fn runs_among(rows: [(HaulKey, Haul)], id: Str, at: Moment) -> [Run] {
  rows.flat_map(((key, haul)) => if key.0 == id and key.1 >= at { haul.as_runs() } else { [] })
}

// These two lemmas take `lookups.runs_since` through its loop.
pub proof fn runs_split(rows: [(HaulKey, Haul)], id: Str, at: Moment, middle: Int) {
  require 0 <= middle <= rows.size

  claim runs_among(rows, id, at)
    == runs_among(rows[..middle], id, at) + runs_among(rows[middle..], id, at)
}

pub proof fn runs_up_to(rows: [(HaulKey, Haul)], id: Str, at: Moment, done: Int, next: Int) {
  require 0 <= done <= next < rows.size
  require rows[next].0.0 == id and rows[next].0.1 >= at
  require every i in done..next { not (rows[i].0.0 == id and rows[i].0.1 >= at) }

  claim runs_among(rows[..next + 1], id, at)
    == runs_among(rows[..done], id, at) + rows[next].1.as_runs()
}

// The wear that a haul puts on a piece, by the rope, pulleys and table of its own time.
pub spec fn haul_wear(entries: Entries, id: Str, started: Moment, haul: Haul, mark: Int) -> Int {
  opaque

  setup = setup_in_force(entries, id, started) else return 0
  setup.wear_on(haul.as_runs(), mark)
}

// The part of that which no inspection has seen.
pub spec fn unseen_wear(entries: Entries, id: Str, started: Moment, haul: Haul, mark: Int) -> Int {
  opaque

  if is_inspected_after(entries, id, started, mark) { return 0 }
  haul_wear(entries, id, started, haul, mark)
}

// What a piece would have if everything had been posted in order of time.
pub spec fn true_wear(entries: Entries, rows: [(HaulKey, Haul)], id: Str, mark: Int) -> Int {
  rows.sum(((key, haul)) => if key.0 == id { haul_wear(entries, id, key.1, haul, mark) } else { 0 })
}

pub spec fn since_inspection(entries: Entries, rows: [(HaulKey, Haul)], id: Str, mark: Int) -> Int {
  rows.sum(((key, haul)) => if key.0 == id {
    unseen_wear(entries, id, key.1, haul, mark)
  } else {
    0
  })
}

// Whether the only change is that this haul is saved, and its rope has the wear from it.
pub spec fn adds_haul(before: State, after: State, id: Str, started: Moment, haul: Haul) -> Bool {
  was = before.ropes.row(id) else return false
  now = after.ropes.row(id) else return false
  identical(after.entries, before.entries)
    and after.ropes.differs_only_at(before.ropes, id)
    and after.hauls.differs_only_at(before.hauls, (id, started))
    and before.hauls.row((id, started)) is none
    and after.hauls.row((id, started)) == haul
    and now.lay == was.lay
    and now.offcuts == was.offcuts
    and now.knows_true_wear == was.knows_true_wear
    and now.pieces.size == was.pieces.size
    and every mark, piece in was.pieces {
      worn = now.pieces[mark]
      worn.wear == piece.wear + haul_wear(before.entries, id, started, haul, mark)
        and worn.overstated == piece.overstated
        and worn.since_inspection
          == piece.since_inspection + unseen_wear(before.entries, id, started, haul, mark)
        and worn.has_failed == piece.has_failed
    }
}

// Whether the only change is that this entry is put at the end of its rope's log, and carried out
// on `was`.
pub spec fn adds_entry(
  before: State,
  after: State,
  was: Rope,
  key: EntryKey,
  entry: Entry,
) -> Bool {
  (id, at, _) = key
  now = after.ropes.row(id) else return false
  (last_key, last) = last_of(before.entries, id) else return false
  identical(after.hauls, before.hauls)
    and after.ropes.differs_only_at(before.ropes, id)
    and after.entries.differs_only_at(before.entries, key)
    and after.entries.row(key) == entry
    and last_key < key
    and takes_entry(was, now, last.setup, entry, runs_since(before.hauls, id, at))
}

pub spec fn has_haul_since(hauls: Hauls, id: Str, at: Moment) -> Bool {
  any key: HaulKey { key.0 == id and key.1 >= at and hauls.row(key) is not none }
}

// Whether an entry at or after that time could change which pieces some haul wore.
pub spec fn may_move_hauls(hauls: Hauls, id: Str, at: Moment, event: Event) -> Bool {
  event is not :inspection(_) and has_haul_since(hauls, id, at)
}

spec fn cut_off(lay: Lay, event: Event) -> [Span] {
  if event is :refit(refit) and refit.done_to(lay) is some((_, offcuts)) { return offcuts }
  :cut(cut) = event else return []
  if cut.length_m.units < lay.length() { [lay.split(cut.end, cut.length_m.units).1] } else { [] }
}

// Whether `now` is the rope `was` after an entry was posted. The `later` runs came after that
// entry, but had been counted under the setup before it, which is `last`.
pub spec fn takes_entry(was: Rope, now: Rope, last: Setup, entry: Entry, later: [Run]) -> Bool {
  was.lay == last.lay
    and last.after(entry.event) == entry.setup
    and now.lay == entry.setup.lay
    and now.offcuts == was.offcuts + cut_off(was.lay, entry.event)
    and now.knows_true_wear == was.knows_true_wear
    and now.pieces.size == was.pieces.size
    and every mark, before in was.pieces {
      after = now.pieces[mark]
      (counted, due) = (last.wear_on(later, mark), entry.setup.wear_on(later, mark))
      after.true_wear() == before.true_wear() - counted + due
        and after.wear == max(before.wear, after.true_wear())
        and after.since_inspection
          == (if inspects(entry, mark) { due } else { before.since_inspection - counted + due })
        and after.has_failed == (before.has_failed or flags(entry, mark))
    }
}

// An entry that can't move a haul leaves each piece's wear as it was.
pub proof fn no_haul_moves(
  hauls: Hauls,
  id: Str,
  at: Moment,
  was: Rope,
  now: Rope,
  last: Setup,
  entry: Entry,
) {
  require takes_entry(was, now, last, entry, runs_since(hauls, id, at))

  claim if not may_move_hauls(hauls, id, at, entry.event) {
    every mark, piece in was.pieces {
      now.pieces[mark].wear == piece.wear and now.pieces[mark].true_wear() == piece.true_wear()
    }
  }
}

// Finds things in the stored data, and changes nothing.
import error
import ./entries { Event, Setup }
import ./haul { Haul }
import ./history { EntryKey, HaulKey, has_entry, is_in_force, is_last, setup_in_force }
import ./lay { Span, covered_by }
import ./refusals { Refusal }
import ./rigging { Run }
import ./rope { Rope }
import ./state { State }

pub fn find_rope(state: State, id: Str) -> Rope { error.found(state.ropes.get(id)) }

// Returns the key of a rope's last entry, and the setup since then.
pub fn last_entry(state: State, id: Str) -> (EntryKey, Setup) {
  claim history.last_of(state.entries, id) is some((key, entry)) and result == (key, entry.setup)

  for row in state.entries.all().under(id).reversed() {
    prove is_last(state.entries, id, row.key())
    return (row.key(), row.value().setup)
  }

  panic("a rope's logbook begins when it's installed")
}

pub fn current_setup(state: State, id: Str) -> Setup {
  claim history.last_of(state.entries, id) is some((_, entry)) and result == entry.setup

  last_entry(state, id).1
}

// Returns none if the rope wasn't yet installed. An entry is in force from its own moment.
pub fn setup_at(state: State, id: Str, at: Moment) -> Setup? {
  claim result == setup_in_force(state.entries, id, at)

  // This tests each time itself, since the prover can't follow `through` on a key of three parts.
  for row in state.entries.all().under(id).reversed() {
    invariant every key: EntryKey {
      if has_entry(state.entries, id, key) and key.1 <= at { _rest.rows_left().has(key) }
    }

    if row.key().1 <= at {
      prove is_in_force(state.entries, id, at, row.key())
      return row.value().setup
    }
  }

  none
}

pub fn is_repeat(state: State, id: Str, at: Moment, event: Event) -> Bool {
  claim result == history.has_event(state.entries, id, at, event)

  state.entries.all().under((id, at)).values().any(entry => entry.event == event)
}

// Returns how many of a rope's failed inspections are dated after that time.
pub fn failed_after(state: State, id: Str, at: Moment) -> Int {
  var count = 0
  for row in state.entries.all().under(id).reversed() {
    if row.key().1 <= at { break }
    if row.value().event.is_failed_inspection() { count += 1 }
  }

  count
}

// Returns whether each mark of a rope that had `original` pieces was inspected after that time.
pub fn inspected_after(state: State, id: Str, at: Moment, original: Size) -> List<Bool> {
  claim result.size == original
  claim every mark, is_seen in result {
    is_seen == history.is_inspected_after(state.entries, id, at, mark)
  }

  var inspected = List<Span>()
  for row in state.entries.all().under(id).reversed() {
    invariant every mark: Int {
      inspected.any(marks => marks.has(mark)) == any key: EntryKey {
        key.0 == id
          and key.1 > at
          and not _rest.rows_left().has(key)
          and state.entries.row(key) is some(entry)
          and history.inspects(entry, mark)
      }
    }

    if row.key().1 <= at { break }
    entry = row.value()
    :inspection(inspection) = entry.event else continue
    inspected.push(entry.setup.lay.marks_of(inspection.distances()))
  }

  covered_by(inspected, original)
}

pub fn latest_hauls(state: State, id: Str, count: Int) -> List<Haul> {
  state.hauls.all().under(id).reversed().limit(count).values()
}

// Returns the start of a rope's latest haul, if that's at or after this time.
pub fn latest_haul_since(state: State, id: Str, at: Moment) -> Moment? {
  claim (result is not none) == history.has_haul_since(state.hauls, id, at)
  claim if result is some(latest) {
    state.hauls.row((id, latest)) is not none and every key: HaulKey {
      if key.0 == id and state.hauls.row(key) is not none { key.1 <= latest }
    }
  }

  for row in state.hauls.all().under(id).from((id, at)).reversed() { return row.key().1 }
  none
}

// Other writers wait while hauls are counted again. At one reading a second, this is over 50 hours.
const max_later_runs = 200_000

pub fn runs_since(state: State, id: Str, at: Moment) -> List<Run> {
  claim fails == (history.runs_since(state.hauls, id, at).size > max_later_runs)
  claim if succeeds {
    result == history.runs_since(state.hauls, id, at)
  } else {
    fails Refusal.too_late
  }

  var runs = List<Run>()

  // The proof follows the walk along all of the table's rows, and has got past `done` of them.
  spec all = state.hauls.entries()
  spec var done = 0
  for row in state.hauls.all().under(id).from((id, at)) {
    invariant 0 <= done <= all.size and runs.size <= max_later_runs
    invariant runs == history.runs_among(all[..done], id, at)
    invariant every i, (key, _) in all {
      _rest.rows_left().has(key) == (i >= done and key.0 == id and key.1 >= at)
    }

    spec next = all.find_where(((key, _)) => key == row.key()) else 0
    prove all[next].0 == row.key() and next >= done
    prove every i in done..next { not (all[i].0.0 == id and all[i].0.1 >= at) }
    proof history.runs_up_to(all, id, at, done, next)
    runs.append(row.value().runs())
    spec done = next + 1
    prove runs == history.runs_among(all[..done], id, at)
    if runs.size > max_later_runs {
      proof history.runs_split(all, id, at, done)
      fail Refusal.too_late
    }
  }

  proof history.runs_split(all, id, at, done)
  prove history.runs_among(all[done..], id, at) == []
  runs
}

// Why installing a rope, making an entry and posting a haul each keep a rope as its log says.
part of agreement

// A change that leaves a rope's entries alone leaves all that they say.
proof fn same_entries(before: Entries, after: Entries, id: Str) {
  require every key: EntryKey {
    if key.0 == id { after.row(key) == before.row(key) }
  }

  claim last_of(after, id) == last_of(before, id)
  claim setups_follow(after, id) == setups_follow(before, id)
  claim every mark: Int {
    history.is_flagged(after, id, mark) == history.is_flagged(before, id, mark)
  }
}

// What a new last entry does to the order of the log, and to its flags.
proof fn next_entry(
  before: Entries,
  after: Entries,
  id: Str,
  last_key: EntryKey,
  last: Entry,
  key: EntryKey,
  entry: Entry,
) {
  require last_of(before, id) == (last_key, last), key.0 == id, last_key < key
  require after.differs_only_at(before, key), after.row(key) == entry

  claim last_of(after, id) == (key, entry)
  claim if setups_follow(before, id) and last.setup.after(entry.event) == entry.setup {
    setups_follow(after, id)
  }

  claim every mark: Int {
    history.is_flagged(after, id, mark)
      == (history.is_flagged(before, id, mark) or history.flags(entry, mark))
  }
}

pub proof fn entry_keeps_it(before: State, after: State, was: Rope, key: EntryKey, entry: Entry) {
  require before.ropes.row(key.0) is some(saved) and is_same_or_rebuilt(saved, was)
  require history.adds_entry(before, after, was, key, entry)

  claim last_of(after.entries, key.0) == (key, entry)
  claim is_kept(before, after)

  id = key.0
  if last_of(before.entries, id) is some((last_key, last)) {
    next_entry(before.entries, after.entries, id, last_key, last, key, entry)
    prove if is_worn_as_logged(before, id) and not is_rebuilt(before, after, id) {
      is_worn_as_logged(after, id)
    } by {
      prove every mark: Int {
        rows = before.hauls.entries()
        later = history.runs_among(rows, id, key.1)
        (counted, due) = (last.setup.wear_on(later, mark), entry.setup.wear_on(later, mark))
        history.true_wear(after.entries, rows, id, mark)
            == history.true_wear(before.entries, rows, id, mark) - counted + due
          and history.since_inspection(after.entries, rows, id, mark)
            == if history.inspects(entry, mark) {
              due
            } else {
              history.since_inspection(before.entries, rows, id, mark) - counted + due
            }
      } by {
        next_entry_moves_wear(
          before.entries,
          after.entries,
          last_key,
          last,
          key,
          entry,
          before.hauls.entries(),
          mark,
        )
      }
    }
  }

  others_are_left_alone(before, after, key)
}

pub proof fn new_rope_keeps_it(before: State, after: State, key: EntryKey) {
  require before.ropes.row(key.0) is none, identical(after.hauls, before.hauls)
  require after.ropes.differs_only_at(before.ropes, key.0)
  require after.entries.differs_only_at(before.entries, key)
  require after.ropes.row(key.0) is some(rope)
    and after.entries.row(key) is some(entry)
    and entry.event is :installed
    and entry.setup.lay == rope.lay
    and every piece in rope.pieces { piece == Piece {} }

  claim is_kept(before, after)

  others_are_left_alone(before, after, key)
}

proof fn others_are_left_alone(before: State, after: State, key: EntryKey) {
  require identical(after.hauls, before.hauls), after.ropes.differs_only_at(before.ropes, key.0)
  require after.entries.differs_only_at(before.entries, key)

  claim every id: Text {
    if id != key.0 { is_kept_for(before, after, id) }
  } by {
    same_entries(before.entries, after.entries, id)
    same_wear(before.entries, after.entries, before.hauls.entries(), id)
  }
}

proof fn same_wear(before: Entries, after: Entries, rows: [(HaulKey, Haul)], id: Str) {
  require every key: EntryKey {
    if key.0 == id { after.row(key) == before.row(key) }
  }

  claim every mark: Int {
    history.true_wear(after, rows, id, mark) == history.true_wear(before, rows, id, mark)
      and history.since_inspection(after, rows, id, mark)
        == history.since_inspection(before, rows, id, mark)
  }

  prove every at: Moment {
    history.setup_in_force(after, id, at) == history.setup_in_force(before, id, at)
  }

  prove every at: Moment {
    every mark: Int {
      history.is_inspected_after(after, id, at, mark)
        == history.is_inspected_after(before, id, at, mark)
    }
  }
}

// A new last entry takes over the hauls from its own time on, and has seen those before it.
proof fn next_entry_moves_one_haul(
  before: Entries,
  after: Entries,
  last_key: EntryKey,
  last: Entry,
  key: EntryKey,
  entry: Entry,
  started: Moment,
  mark: Int,
) {
  require last_of(before, key.0) == (last_key, last), last_key < key
  require after.differs_only_at(before, key), after.row(key) == entry

  claim if started >= key.1 {
    history.setup_in_force(before, key.0, started) == last.setup
      and history.setup_in_force(after, key.0, started) == entry.setup
      and not history.is_inspected_after(before, key.0, started, mark)
      and not history.is_inspected_after(after, key.0, started, mark)
  } else {
    history.setup_in_force(after, key.0, started) == history.setup_in_force(before, key.0, started)
      and history.is_inspected_after(after, key.0, started, mark)
        == (history.is_inspected_after(before, key.0, started, mark)
          or history.inspects(entry, mark))
  }
}

// So it swaps what the later hauls were counted as for what they really did.
proof fn next_entry_moves_wear(
  before: Entries,
  after: Entries,
  last_key: EntryKey,
  last: Entry,
  key: EntryKey,
  entry: Entry,
  rows: [(HaulKey, Haul)],
  mark: Int,
) {
  require last_of(before, key.0) == (last_key, last), last_key < key
  require after.differs_only_at(before, key), after.row(key) == entry
  decreases rows.size

  spec id = key.0
  spec later = history.runs_among(rows, id, key.1)
  spec counted = last.setup.wear_on(later, mark)
  spec due = entry.setup.wear_on(later, mark)
  claim history.true_wear(after, rows, id, mark)
    == history.true_wear(before, rows, id, mark) - counted + due
  claim history.since_inspection(after, rows, id, mark)
    == if history.inspects(entry, mark) {
      due
    } else {
      history.since_inspection(before, rows, id, mark) - counted + due
    }

  if rows.last() is some((haul_key, haul)) {
    earlier = rows[..rows.size - 1]
    next_entry_moves_wear(before, after, last_key, last, key, entry, earlier, mark)
    next_entry_moves_one_haul(before, after, last_key, last, key, entry, haul_key.1, mark)
    runs = history.runs_among(earlier, id, key.1)
    if haul_key.0 == id and haul_key.1 >= key.1 {
      prove later == runs + haul.as_runs()
      wear_adds_up(last.setup, runs, haul.as_runs(), mark)
      wear_adds_up(entry.setup, runs, haul.as_runs(), mark)
    } else {
      prove later == runs
    }
  }
}

proof fn wear_adds_up(setup: Setup, first: [Run], second: [Run], mark: Int) {
  claim setup.wear_on(first + second, mark)
    == setup.wear_on(first, mark) + setup.wear_on(second, mark)
}

pub proof fn haul_keeps_it(before: State, after: State, id: Str, started: Moment, haul: Haul) {
  require history.adds_haul(before, after, id, started, haul)

  claim is_kept(before, after)

  prove every other: Text { is_kept_for(before, after, other) } by {
    next_haul_adds_wear(before.entries, before.hauls, after.hauls, (id, started), haul, other)
  }
}

proof fn next_haul_adds_wear(
  entries: Entries,
  before: Hauls,
  after: Hauls,
  key: HaulKey,
  haul: Haul,
  id: Str,
) {
  require after.differs_only_at(before, key), before.row(key) is none, after.row(key) == haul

  claim every mark: Int {
    history.true_wear(entries, after.entries(), id, mark)
      == history.true_wear(entries, before.entries(), id, mark)
        + (if key.0 == id { history.haul_wear(entries, id, key.1, haul, mark) } else { 0 })
  }

  claim every mark: Int {
    history.since_inspection(entries, after.entries(), id, mark)
      == history.since_inspection(entries, before.entries(), id, mark)
        + (if key.0 == id { history.unseen_wear(entries, id, key.1, haul, mark) } else { 0 })
  }
}

// What a rope's entries and hauls say of it, in order of time. None of this is built. The claims in
// logbook.stet hold the code to it.
import server/store
import ./entries { Entry, Setup }

pub type EntryKey = (Text, Moment, Int)
pub type Entries = store.Table<EntryKey, Entry>

pub spec fn has_entry(entries: Entries, id: Str, key: EntryKey) -> Bool {
  key.0 == id and entries.row(key) is not none
}

pub spec fn is_last(entries: Entries, id: Str, key: EntryKey) -> Bool {
  has_entry(entries, id, key) and every other: EntryKey {
    if has_entry(entries, id, other) { other <= key }
  }
}

// Whether this is the rope's last entry at or before that time.
pub spec fn is_in_force(entries: Entries, id: Str, at: Moment, key: EntryKey) -> Bool {
  has_entry(entries, id, key) and key.1 <= at and every other: EntryKey {
    if has_entry(entries, id, other) and other.1 <= at { other <= key }
  }
}

// This is none before the rope was installed.
pub spec fn setup_in_force(entries: Entries, id: Str, at: Moment) -> Setup? {
  opaque

  claim every key: EntryKey {
    if is_in_force(entries, id, at, key) { result == entries.row(key)?.setup }
  }

  claim (result is none)
    == every key: EntryKey { not (has_entry(entries, id, key) and key.1 <= at) }
  claim result is none or any key: EntryKey { is_in_force(entries, id, at, key) }

  rows = entries.entries()
  last = try rows.find_last_where(((key, _)) => key.0 == id and key.1 <= at)
  prove is_in_force(entries, id, at, rows[last].0)
  rows[last].1.setup
}

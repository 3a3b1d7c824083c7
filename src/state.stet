// The stored data, and the rules that every change to it follows.
import server/saved_state { Tx }
import server/store
import ./entries { Entry }
import ./haul { Haul }
import ./rope { Rope }

const id_characters = ascii_set("abcdefghijklmnopqrstuvwxyz0123456789-")

// The crew's own name for a rope, which goes in paths.
pub type RopeId = Text
  where 1 <= it.size <= 64 and it.bytes.all(byte => id_characters.has(byte)),
    "must be 1 to 64 lower-case letters, digits and hyphens"

pub type State {
  pub ropes: store.Table<Text, Rope> = store.Table(),

  // By rope, time and number. The number keeps entries with the same time in order.
  pub entries: store.Table<(Text, Moment, Int), Entry> = store.Table(),

  // By rope and starting time, which is all that tells one haul from another.
  pub hauls: store.Table<(Text, Moment), Haul, store.OnDisk> = store.Table(),
}

pub State is store.Tables

pub const database = saved_state.Database<State>.new()

pub State is saved_state.Stored {
  fn rules(before: State, after: State, edit tx: Tx) {
    State { ropes, entries, hauls } = after

    all_follow = ropes.all_changes(before.ropes, (_, old_rope, new_rope) => {
      was = old_rope else return true
      new_rope is some(now) and may_follow(was, now)
    })

    kept_ropes = tx.keeps_rule("a rope never regains length, or loses wear or a flag", all_follow)
    proved require kept_ropes

    only_added = entries.all_old_rows(before.entries, _ => false)
      and hauls.all_old_rows(before.hauls, _ => false)

    kept_history = tx.keeps_rule("entries and hauls are only added to", only_added)
    proved require kept_history
  }
}

fn may_follow(was: Rope, now: Rope) -> Bool {
  now.pieces.size == was.pieces.size
    and was.lay.kept.from <= now.lay.kept.from
    and now.lay.kept.to <= was.lay.kept.to
    and every mark, piece in was.pieces {
      now.pieces[mark].wear >= piece.wear and (now.pieces[mark].has_failed or not piece.has_failed)
    }
}

// The stored data, and the rules that every change to it follows.
import server/saved_state { Tx }
import server/store
import ./access { foreman_role }
import ./agreement
import ./entries { Entry }
import ./haul { Haul }
import ./rope { Piece, Rope }

const id_characters = ascii_set("abcdefghijklmnopqrstuvwxyz0123456789-")

// The crew's own name for a rope, which goes in paths.
pub type RopeId = Text
  where 1 <= it.size <= 64 and it.bytes.all(byte => id_characters.has(byte)),
    "must be 1 to 64 lower-case letters, digits and hyphens"

pub type State {
  pub ropes: store.Table<Text, Rope> = store.Table(),

  // By rope, time and number. The number keeps entries with the same time in order.
  pub entries: store.Table<(Text, Moment, Int), Entry> = store.Table(),

  // By rope and starting time, which is all that tells one haul from another.
  pub hauls: store.Table<(Text, Moment), Haul, store.OnDisk> = store.Table(),
}

pub State is store.Tables

pub const database = saved_state.Database<State>.new()

pub State is saved_state.Stored {
  fn rules(before: State, after: State, edit tx: Tx) {
    State { ropes, entries, hauls } = after

    all_follow = ropes.all_changes(before.ropes, (_, old_rope, new_rope) => {
      was = old_rope else return true
      new_rope is some(now) and may_follow(was, now)
    })

    kept_ropes = tx.keeps_rule("a rope never regains length, or loses wear or a flag", all_follow)
    proved require kept_ropes

    only_added = entries.all_old_rows(before.entries, _ => false)
      and hauls.all_old_rows(before.hauls, _ => false)

    kept_history = tx.keeps_rule("entries and hauls are only added to", only_added)
    proved require kept_history

    all_have_cause = ropes.all_changes(before.ropes, (id, old_rope, new_rope) => {
      now = new_rope else return true
      was = old_rope else return is_unused(now)
      has_entry = not entries.all_changes(before.entries, (key, _, _) => key.0 != id)
      has_haul = not hauls.all_changes(before.hauls, (key, _, _) => key.0 != id)
      has_cause(was, now, has_entry, has_haul)
    })

    kept_causes = tx.keeps_rule("a rope changes only by its own hauls and entries", all_have_cause)
    proved require kept_causes

    is_by_foreman = entries.all_changes(before.entries, (_, _, _) => tx.role >= foreman_role)
    kept_roles = tx.keeps_rule("only a foreman makes an entry", is_by_foreman)
    proved require kept_roles

    // This one is only proved, since a test of it would read every haul.
    if not tx.skips_proof {
      proved require agreement.is_kept(before, after)
    }
  }
}

pub fn may_follow(was: Rope, now: Rope) -> Bool {
  now.pieces.size == was.pieces.size
    and was.lay.kept.from <= now.lay.kept.from
    and now.lay.kept.to <= was.lay.kept.to
    and (now.knows_true_wear or not was.knows_true_wear)
    and keeps_offcuts(was, now)
    and every mark, piece in was.pieces {
      now.pieces[mark].wear >= piece.wear and (now.pieces[mark].has_failed or not piece.has_failed)
    }
}

// The old offcuts stay as they are, and any new one is of rope that this change took off.
fn keeps_offcuts(was: Rope, now: Rope) -> Bool {
  was.offcuts.size <= now.offcuts.size and every at, offcut in now.offcuts {
    if at < was.offcuts.size {
      offcut == was.offcuts[at]
    } else {
      was.lay.kept.from <= offcut.from and offcut.to <= now.lay.kept.from
        or now.lay.kept.to <= offcut.from and offcut.to <= was.lay.kept.to
    }
  }
}

fn is_unused(rope: Rope) -> Bool {
  rope.knows_true_wear
    and rope.offcuts.is_empty()
    and rope.lay.working_end is :a
    and rope.pieces.all(piece => piece == Piece {})
}

// Whether a rope changed only in ways that a new entry or a new haul can explain. The one other
// cause is the rebuild of a rope that was saved without its true wear. Until that, nothing says how
// far an entry may raise its wear.
pub fn has_cause(was: Rope, now: Rope, has_entry: Bool, has_haul: Bool) -> Bool {
  is_rebuilt = now.knows_true_wear and not was.knows_true_wear
  may_recount = has_entry or is_rebuilt
  now.pieces.size == was.pieces.size
    and (has_entry or now.lay == was.lay)
    and every mark, before in was.pieces {
      after = now.pieces[mark]
      (has_entry or after.has_failed == before.has_failed)
        and (has_haul or after.wear == max(before.wear, after.true_wear()))
        and (has_haul or now.knows_true_wear or after.wear == before.wear)
        and (may_recount or after.overstated == before.overstated)
        and (may_recount or has_haul or after == before)
    }
}

// What it means for a stored rope to agree with its log. A new server's ropes do, and `State.rules`
// has every change prove that it keeps them so. None of this is built.
part proofs/agreement

import ./entries { Entry, Setup }
import ./haul { Haul }
import ./history { Entries, EntryKey, HaulKey, Hauls, has_entry, last_of }
import ./rigging { Run }
import ./rope { Piece, Rope }
import ./state { State }

// The rope lies as its log's cuts and reversals left it, and has just the flags that its
// inspections gave it.
pub spec fn lies_as_logged(state: State, id: Str) -> Bool {
  opaque

  rope = state.ropes.row(id) else return last_of(state.entries, id) is none
  last_of(state.entries, id) is some((_, last))
    and rope.lay == last.setup.lay
    and setups_follow(state.entries, id)
    and every mark, piece in rope.pieces {
      piece.has_failed == history.is_flagged(state.entries, id, mark)
    }
}

// Each entry's setup is what its event makes of the one before.
spec fn setups_follow(entries: Entries, id: Str) -> Bool {
  opaque

  every earlier: EntryKey {
    every later: EntryKey {
      if are_neighbours(entries, id, earlier, later)
          and entries.row(earlier) is some(first)
          and entries.row(later) is some(second) {
        first.setup.after(second.event) == second.setup
      }
    }
  }
}

spec fn are_neighbours(entries: Entries, id: Str, earlier: EntryKey, later: EntryKey) -> Bool {
  earlier.0 == id
    and later.0 == id
    and earlier < later
    and every key: EntryKey { not (has_entry(entries, id, key) and earlier < key < later) }
}

// Each piece has the true wear, and the wear since an inspection, that the log gives it. A rope
// that's still to be rebuilt may have more.
pub spec fn is_worn_as_logged(state: State, id: Str) -> Bool {
  opaque

  rope = state.ropes.row(id)
    else return every key: HaulKey { key.0 != id or state.hauls.row(key) is none }
  every mark, piece in rope.pieces {
    wear = history.true_wear(state.entries, state.hauls.entries(), id, mark)
    unseen = history.since_inspection(state.entries, state.hauls.entries(), id, mark)
    if rope.knows_true_wear {
      piece.true_wear() == wear and piece.since_inspection == unseen
    } else {
      piece.true_wear() >= wear and piece.since_inspection >= unseen
    }
  }
}

// What a rebuild finds is only tested. At startup it's worked out before its change begins, so a
// proof couldn't tell that it's of the same log.
spec fn is_rebuilt(before: State, after: State, id: Str) -> Bool {
  before.ropes.row(id)?.knows_true_wear == false and after.ropes.row(id)?.knows_true_wear == true
}

// Whether `rope` is the saved one, apart from a rebuild that leaves its wear and flags as they
// were.
pub spec fn is_same_or_rebuilt(saved: Rope, rope: Rope) -> Bool {
  (rope == saved or rope.knows_true_wear and not saved.knows_true_wear)
    and rope.lay == saved.lay
    and rope.offcuts == saved.offcuts
    and rope.pieces.size == saved.pieces.size
    and every mark, piece in saved.pieces {
      rope.pieces[mark].wear == piece.wear and rope.pieces[mark].has_failed == piece.has_failed
    }
}

spec fn is_kept_for(before: State, after: State, id: Str) -> Bool {
  (if lies_as_logged(before, id) { lies_as_logged(after, id) })
    and (if is_worn_as_logged(before, id) and not is_rebuilt(before, after, id) {
      is_worn_as_logged(after, id)
    })
}

pub spec fn is_kept(before: State, after: State) -> Bool {
  opaque

  every id: Text { is_kept_for(before, after, id) }
}

pub proof fn new_state_agrees(id: Str) {
  claim lies_as_logged(State {}, id) and is_worn_as_logged(State {}, id)
}

// Brings ropes that an earlier release saved up to date.
import server/rules
import server/store
import ./logbook { rebuild, take_rebuilt }
import ./lookups { find_rope }
import ./state { database }

// Gives each rope its true wear, if it was saved without. Call this before any request is served,
// or a post could come between a rebuild and its change.
pub fn find_true_wear() {
  for id in database.state().ropes.all().keys() {
    // Until a later start succeeds, the rope's figures may be too high, but never too low.
    find_true_wear_of(id) catch e { Log.line("couldn't find the true wear of rope {id}: {e}") }
  }
}

fn find_true_wear_of(id: Str) {
  if find_rope(database.state(), id).knows_true_wear { return }

  // This reads every haul, which could take longer than a change is allowed.
  rebuilt = store.read_state(database.state(), state => rebuild(state, id))
  database.change(rules.no_caller(), (state, _) => take_rebuilt(edit state, id, rebuilt))
}

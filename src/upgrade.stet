// Brings ropes that an earlier release saved up to date. That release didn't keep each piece's true
// wear, so it's rebuilt from the rope's log, once.
import server/rules
import server/store
import ./agreement
import ./entries { Event }
import ./history
import ./lookups { find_rope, latest_haul_since }
import ./rope { Piece, Rope, Wear }
import ./state { State, database }

// Gives each rope its true wear, if it was saved without. Call this before any request is served,
// or a post could come between a rebuild and its change.
pub fn find_true_wear() {
  for id in database.state().ropes.all().keys() {
    // Until a later start succeeds, the rope's figures may be too high, but never too low.
    find_true_wear_of(id) catch e { Log.line("couldn't find the true wear of rope {id}: {e}") }
  }
}

fn find_true_wear_of(id: Str) {
  if find_rope(database.state(), id).knows_true_wear { return }

  // This reads every haul, which could take longer than a change is allowed.
  rebuilt = store.read_state(database.state(), state => rebuild(state, id))
  database.change(rules.no_caller(), (state, _) => take_rebuilt(edit state, id, rebuilt))
}

// Gives a rope the true wear that `rebuild` found, unless it already has it.
fn take_rebuilt(edit state: State, id: Str, rebuilt: [Piece]) {
  claim agreement.is_kept(old state, state)
  claim if succeeds { state.ropes.row(id)?.knows_true_wear == true }

  var rope = find_rope(state, id)
  if rope.knows_true_wear { return }
  rope.take_true_wear(rebuilt)
  state.ropes.put(id, rope)
}

// Returns the rope that an entry is to be done to, which is nearly always just the one that's
// saved.
//
// But if a rope's rebuild couldn't be saved at startup, it doesn't know which wear is overstated.
// An entry that moves its hauls could count one twice, for good, so it's rebuilt first.
pub fn rope_for_entry(state: State, id: Str, dated: Moment?, event: Event) -> Rope {
  claim fails == (state.ropes.row(id) is none)
  claim if succeeds { is_rope_for_entry(result, state, id, dated, event) }

  var rope = find_rope(state, id)
  if rope.knows_true_wear or event is :inspection(_) { return rope }
  at = dated else return rope
  if latest_haul_since(state, id, at) is none { return rope }
  rebuilt = rebuild(state, id)

  // Earlier releases may have counted a haul twice, but never left one out, so this shouldn't find
  // more wear than the rope shows. That's only tested. If it did, the entry could then move that
  // wear away and leave a piece raised above its true wear, which `State.rules` forbids. The panic
  // fails this request alone, and the next start rebuilds the rope.
  for mark, piece in rope.pieces {
    if rebuilt[mark].wear > piece.wear { panic("no release has missed any wear") }
  }

  rope.take_true_wear(rebuilt)
  rope
}

pub spec fn is_rope_for_entry(
  rope: Rope,
  state: State,
  id: Str,
  dated: Moment?,
  event: Event,
) -> Bool {
  saved = state.ropes.row(id) else return false
  may_move_hauls = dated is some(at) and history.may_move_hauls(state.hauls, id, at, event)
  if not may_move_hauls { return rope == saved }
  rope.knows_true_wear and agreement.is_same_or_rebuilt(saved, rope)
}

// Returns a rope's pieces, by mark, as they'd be if its entries and hauls had come in order of
// time.
pub fn rebuild(state: State, id: Str) -> List<Piece> {
  original = find_rope(state, id).pieces.size
  (no_wear, unseen) = (List.filled(original, Wear(0)), List.filled(original, false))
  var rebuilt = Rope(original)
  log = state.entries.all().under(id).to_list()
  for number, ((_, at, _), entry) in log {
    if entry.event is :inspection(inspection) {
      rebuilt.inspect(entry.setup.lay.marks_of(inspection.distances()), inspection.verdict, no_wear)
    }

    var hauls = state.hauls.all().under(id).from((id, at))
    if log.get(number + 1) is some(((_, until, _), _)) { hauls = hauls.before((id, until)) }
    for row in take hauls {
      rebuilt.add_wear(entry.setup.wear_from(row.value().runs(), original), unseen)
    }
  }

  rebuilt.pieces
}

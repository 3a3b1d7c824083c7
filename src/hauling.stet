// Saves a haul, and adds its wear to the rope.
import ./agreement
import ./haul { Haul, Readings, staying_put_wears_nothing, stays_put }
import ./history { setup_in_force }
import ./lookups { find_rope, inspected_after, setup_at }
import ./refusals { Refusal, refuse_future }
import ./state { State }

pub type Outcome = added | already_added

// A haul may arrive long after it was made, so it goes by the setup of its own time, and the
// inspections since then have already seen its wear.
pub fn add_haul(
  edit state: State,
  id: Str,
  started: Moment,
  readings: Readings,
  now: Moment,
) -> Outcome {
  // A haul is refused only for these reasons, and one that's sent again changes nothing.
  claim fails
    == ((old state).ropes.row(id) is none or match (old state).hauls.row((id, started)) {
      some(earlier) => earlier.readings != readings
      none => started > now + 5m
        or not (setup_in_force((old state).entries, id, started) is some(setup)
          and Haul(readings).fits(setup.lay.length()))
    })

  claim if succeeds {
    (result is :added) == ((old state).hauls.row((id, started)) is none)
  }

  claim if fails or result is :already_added { identical(state, old state) }

  claim if succeeds and result is :added {
    history.adds_haul(old state, state, id, started, Haul(readings))
  }

  claim agreement.is_kept(old state, state)

  // A winch that's holding still wears nothing, however long its counter flickers.
  claim if succeeds and stays_put(readings) {
    (old state).ropes.row(id) is some(was)
      and state.ropes.row(id) is some(worn)
      and worn.pieces == was.pieces
  }

  var rope = find_rope(state, id)
  if state.hauls.get((id, started)) is some(earlier) {
    if earlier.readings == readings { return :already_added }
    fail Refusal.haul_differs
  }

  refuse_future(started, now)
  setup = setup_at(state, id, started) else fail Refusal.before_installation

  haul = Haul(readings)
  if not haul.fits(setup.lay.length()) { fail Refusal.haul_too_long }

  added = setup.wear_from(haul.runs(), rope.pieces.size)
  proof staying_put_wears_nothing(readings, setup.rigging)
  rope.add_wear(added, inspected_after(state, id, started, rope.pieces.size))
  state.ropes.put(id, rope)
  state.hauls.insert((id, started), haul)
  proof agreement.haul_keeps_it(old state, state, id, started, Haul(readings))
  :added
}

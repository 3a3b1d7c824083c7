// Makes the foreman's entries. A rope's logbook has them in order of time, from its installation.
import ./agreement
import ./entries { Entry, Event, Inspection, Setup }
import ./history { EntryKey }
import ./lay { Lay, Span }
import ./lookups { failed_after, is_repeat, last_entry, latest_haul_since, runs_since }
import ./refusals { OutOfOrder, Refusal, refuse_future }
import ./rigging { Rigging, Run }
import ./rope { NothingLeft, Piece, Rope, Wear }
import ./state { State, has_cause, may_follow }
import ./units { Length, pieces_in }
import ./upgrade

// Who makes an entry, when they say that it happened, and the time by the server's clock.
pub data Stamp { by: Text, at: Moment?, now: Moment }

fn add_entry(edit state: State, key: EntryKey, entry: Entry) {
  if not entry.setup.rigging.has_row_for_each_pulley() { fail Refusal.no_wear_row }

  state.entries.insert(key, entry)
}

pub fn install(edit state: State, id: Str, stamp: Stamp, length: Length, rigging: Rigging) {
  claim fails
    == ((old state).ropes.row(id) is not none
      or stamp.at is some(at) and at > stamp.now + 5m
      or not rigging.has_row_for_each_pulley())

  claim if succeeds {
    state.ropes.row(id) is some(rope)
      and rope.pieces.size == length.units
      and rope.lay == Lay { kept: Span { from: 0, to: length.units }, working_end: :a }
      and every piece in rope.pieces { piece == Piece {} }
      and state.entries.row((id, stamp.at else stamp.now, 0))
        == Entry { by: stamp.by, event: :installed, setup: Setup { lay: rope.lay, rigging } }
  }

  claim if succeeds { agreement.is_kept(old state, state) }

  if state.ropes.has(id) { fail Refusal.id_taken }
  at = stamp.at else stamp.now
  refuse_future(at, stamp.now)
  rope = Rope(pieces_in(length))
  setup = Setup { lay: rope.lay, rigging }
  add_entry(edit state, (id, at, 0), Entry { by: stamp.by, event: :installed, setup })
  state.ropes.insert(id, rope)
  proof agreement.new_rope_keeps_it(old state, state, (id, at, 0))
}

// This has all the reasons for which an entry is refused.
spec fn may_enter(state: State, id: Str, stamp: Stamp, event: Event) -> Bool {
  if state.ropes.row(id) is none { return false }
  ((_, last_at, _), last) = history.last_of(state.entries, id) else return false
  setup = last.setup.after(event) else return false
  at = stamp.at else max(stamp.now, last_at)
  later = history.runs_since(state.hauls, id, at)
  is_timely = stamp.at is none
    or last_at <= at <= stamp.now + 5m and not history.has_event(state.entries, id, at, event)

  is_timely
    and not is_clock_behind(state, id, stamp, event)
    and later.size <= 200_000
    and every run in later { run.longer <= setup.lay.length() }
    and setup.rigging.has_row_for_each_pulley()
}

spec fn was_entered(state: State, id: Str, stamp: Stamp, event: Event) -> Bool {
  state.ropes.row(id) is not none
    and stamp.at is some(at)
    and history.has_event(state.entries, id, at, event)
}

spec fn is_clock_behind(state: State, id: Str, stamp: Stamp, event: Event) -> Bool {
  state.ropes.row(id) is not none
    and stamp.at is none
    and not (event is :inspection(inspection) and inspection.verdict is :failed)
    and history.last_of(state.entries, id) is some(((_, last_at, _), _))
    and history.has_haul_since(state.hauls, id, max(stamp.now, last_at))
}

// Enters something that was done to a rope after it was installed.
pub fn enter(edit state: State, id: Str, stamp: Stamp, event: Event) {
  require event is not :installed

  // A foreman who retries is told whether it's in the log, and so has no cause to enter it twice.
  claim (fails Refusal.already_entered) == was_entered(old state, id, stamp, event)

  claim (fails Refusal.clock_behind(_)) == is_clock_behind(old state, id, stamp, event)
  claim fails == not may_enter(old state, id, stamp, event)

  // The entry goes at the end of the log, and is done to the rope.
  claim if succeeds {
    history.last_of((old state).entries, id) is some(((_, last_at, _), _))
      and history.last_of(state.entries, id) is some((key, entry))
      and key.1 == (stamp.at else max(stamp.now, last_at))
      and entry.by == stamp.by
      and entry.event == event
      and any was: Rope {
        upgrade.is_rope_for_entry(was, old state, id, stamp.at, event)
          and history.adds_entry(old state, state, was, key, entry)
      }
  }

  claim if succeeds { agreement.is_kept(old state, state) }

  // No wear changes unless a haul may move. Work that was done just now came after every saved
  // haul, whatever the clocks say.
  claim if succeeds
      and not (stamp.at is some(at) and history.may_move_hauls((old state).hauls, id, at, event)) {
    (old state).ropes.row(id) is some(was)
      and state.ropes.row(id) is some(now)
      and every mark, piece in was.pieces {
        now.pieces[mark].wear == piece.wear and now.pieces[mark].true_wear() == piece.true_wear()
      }
  }

  // A refit that's made now leaves the very rope that a what-if describes.
  claim if succeeds and stamp.at is none and event is :refit(refit) {
    (old state).ropes.row(id) is some(was)
      and state.ropes.row(id) is some(now)
      and if refit.plan().applied_to(was) returns planned {
        now.lay == planned.lay and every mark, piece in planned.pieces {
          now.pieces[mark].wear == piece.wear and now.pieces[mark].has_failed == piece.has_failed
        }
      }
  }

  // This is what `State.rules` needs.
  claim if succeeds {
    (old state).ropes.row(id) is some(was)
      and state.ropes.row(id) is some(now)
      and may_follow(was, now)
      and has_cause(was, now, has_entry: true, has_haul: false)
      and state.ropes.differs_only_at((old state).ropes, id)
      and identical(state.hauls, (old state).hauls)
      and history.last_of(state.entries, id) is some((key, _))
      and (old state).entries.row(key) is none
      and state.entries.differs_only_at((old state).entries, key)
  }

  var rope = upgrade.rope_for_entry(state, id, stamp.at, event)
  spec rope_before = rope
  if stamp.at is some(dated) and is_repeat(state, id, dated, event) { fail Refusal.already_entered }

  ((_, last_at, last_number), last_setup) = last_entry(state, id)
  at = time_of_entry(state, id, stamp, event, last_at)

  // Nobody can tell which clock is right, so the entry has to wait. A flag mustn't.
  if stamp.at is none and not event.is_failed_inspection() {
    if latest_haul_since(state, id, at) is some(latest_haul) {
      fail Refusal.clock_behind(latest_haul)
    }
  }

  entry = carry_out(edit rope, last_setup, stamp.by, event, runs_since(state, id, at))
  proof history.no_haul_moves(state.hauls, id, at, rope_before, rope, last_setup, entry)
  key: EntryKey = (id, at, last_number + 1)
  add_entry(edit state, key, entry)
  state.ropes.put(id, rope)
  proof agreement.entry_keeps_it(old state, state, rope_before, key, entry)
}

// Does an event to a rope, and returns its entry. The winch may have posted later hauls first, and
// `last_setup` was in force for all of their runs until now.
fn carry_out(
  edit rope: Rope,
  last_setup: Setup,
  by: Str,
  event: Event,
  later_runs: [Run],
) -> Entry {
  require event is not :installed, rope.lay == last_setup.lay

  claim succeeds
    == (last_setup.after(event) is some(setup)
      and every run in later_runs { run.longer <= setup.lay.length() })

  claim if succeeds {
    result.by == by
      and result.event == event
      and history.takes_entry(old rope, rope, last_setup, result, later_runs)
  }

  counted = last_setup.wear_from(later_runs, rope.pieces.size)
  var rigging = copy last_setup.rigging
  match event {
    :installed => panic("that's ruled out above")
    :layout(layout) => rigging.pulleys = layout.pulleys
    :wear_table(wear_table) => rigging.wear_table = wear_table
    :cut(cut) => rope.cut(cut.end, pieces_in(cut.length_m)) catch NothingLeft {} {
      fail Refusal.cut_leaves_nothing
    }
    :reversal => rope.reverse()
    :inspection(inspection) => inspect(edit rope, inspection, counted)
    :refit(refit) => rope = refit.plan().applied_to(copy rope) catch NothingLeft {} {
      fail Refusal.refit_leaves_nothing
    }
  }

  setup = Setup { lay: rope.lay, rigging }
  if setup != last_setup { count_again(edit rope, setup, later_runs, counted) }
  Entry { by, event, setup }
}

// An entry is measured on the rope as the one before left it, so none can go in between two others.
fn time_of_entry(state: State, id: Str, stamp: Stamp, event: Event, last_at: Moment) -> Moment {
  claim if succeeds { result >= last_at }

  at = stamp.at else return max(stamp.now, last_at)  // The clock may have been set back.
  refuse_future(at, stamp.now)
  if at < last_at {
    fail Refusal.out_of_order(OutOfOrder {
      event,
      last_at,
      failed_since: failed_after(state, id, at),
    })
  }

  at
}

// These runs put `counted` on the rope, but were really made under `setup`.
fn count_again(edit rope: Rope, setup: Setup, runs: [Run], counted: [Wear]) {
  require counted.size == rope.pieces.size, setup.lay.kept.to <= rope.pieces.size

  claim fails == any run in runs { run.longer > setup.lay.length() }
  claim rope.lay == old rope.lay and rope.offcuts == old rope.offcuts
  claim rope.pieces.size == old rope.pieces.size
    and rope.knows_true_wear == old rope.knows_true_wear
  claim if succeeds {
    every mark, was in old rope.pieces {
      now = rope.pieces[mark]
      change = setup.wear_on(runs, mark) - counted[mark]
      now.true_wear() == was.true_wear() + change
        and now.wear == max(was.wear, now.true_wear())
        and now.since_inspection == was.since_inspection + change
        and now.has_failed == was.has_failed
    }
  }

  if not runs.all(run => run.longer <= setup.lay.length()) { fail Refusal.later_haul_too_long }

  rope.count_again(counted, setup.wear_from(runs, rope.pieces.size))
}

fn inspect(edit rope: Rope, inspection: Inspection, later_wear: [Wear]) {
  require later_wear.size == rope.pieces.size

  claim fails == (inspection.to_m.units > (old rope).lay.length())
  claim rope.lay == old rope.lay and rope.offcuts == old rope.offcuts
  claim rope.pieces.size == old rope.pieces.size
    and rope.knows_true_wear == old rope.knows_true_wear
  claim if succeeds {
    every mark, was in old rope.pieces {
      now = rope.pieces[mark]
      is_inside = inspection.takes_in(rope.lay, mark)
      now.wear == was.wear
        and now.true_wear() == was.true_wear()
        and now.since_inspection
          == (if is_inside { later_wear[mark] } else { was.since_inspection })
        and now.has_failed == (was.has_failed or (is_inside and inspection.verdict is :failed))
    }
  }

  distances = inspection.distances()
  if distances.to > rope.lay.length() { fail Refusal.stretch_past_end }

  rope.inspect(rope.lay.marks_of(distances), inspection.verdict, later_wear)
}

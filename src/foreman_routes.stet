// The routes by which the foreman says what was done to a rope. Each replies with its summary.
// A body's `at` says when it was done, if that wasn't just now.
import error
import json { Json }
import server/http { Request, Response }
import server/verbs { Verbs }
import ./access { Foreman }
import ./entries { Cut, Event, Inspection, Layout, Note, Refit }
import ./lay { Side }
import ./logbook { Stamp }
import ./lookups { find_rope }
import ./query { NoQuery }
import ./refusals { Refusal }
import ./rigging { Pulleys, Rigging, WearLimit, WearRows, WearTable }
import ./rope { Verdict }
import ./state { database, RopeId }
import ./units { Distance, Length }
import ./views

pub fn add_routes(edit router: http.Router<Text>) {
  router.write("POST /ropes", install)
  router.write("POST /ropes/:id/layouts", set_layout)
  router.write("POST /ropes/:id/wear-tables", set_wear_table)
  router.write("POST /ropes/:id/cuts", cut)
  router.write("POST /ropes/:id/reversals", reverse_rope)
  router.write("POST /ropes/:id/refits", refit)
  router.write("POST /ropes/:id/inspections", inspect)
}

data NewRope is Json {
  id: RopeId,
  length_m: Length,
  pulleys: Pulleys,
  wear_table: WearTable,
  at: Moment?,
}

fn install(caller: Foreman, _: NoQuery, request: Request, new: NewRope) -> Response {
  database.write(request, caller, (state, tx) => {
    rigging = Rigging { pulleys: new.pulleys, wear_table: new.wear_table }
    stamp = Stamp { by: tx.user_id, at: new.at, now: tx.now }
    logbook.install(edit state, new.id, stamp, new.length_m, rigging) catch Refusal(refusal) {
      fail refusal.explained()
    }

    http.json_of(201, views.summary(new.id, find_rope(state, new.id)))
  })
}

fn enter(caller: Foreman, request: Request, id: Str, at: Moment?, event: Event) -> Response {
  database.write(request, caller, (state, tx) => {
    stamp = Stamp { by: tx.user_id, at, now: tx.now }
    logbook.enter(edit state, id, stamp, event) catch Refusal(refusal) { fail refusal.explained() }

    http.json_of(201, views.summary(id, find_rope(state, id)))
  })
}

data NewLayout is Json { pulleys: Pulleys, at: Moment? }

fn set_layout(caller: Foreman, _: NoQuery, request: Request, id: Str, new: NewLayout) -> Response {
  enter(caller, request, id, new.at, :layout(Layout { pulleys: new.pulleys }))
}

data NewWearTable is Json { rows: WearRows, discard_at: WearLimit, at: Moment? }

fn set_wear_table(
  caller: Foreman,
  _: NoQuery,
  request: Request,
  id: Str,
  new: NewWearTable,
) -> Response {
  enter(caller, request, id, new.at, :wear_table(WearTable {
    rows: new.rows,
    discard_at: new.discard_at,
  }))
}

data NewCut is Json { end: Side, length_m: Length, at: Moment? }

fn cut(caller: Foreman, _: NoQuery, request: Request, id: Str, new: NewCut) -> Response {
  enter(caller, request, id, new.at, :cut(Cut { end: new.end, length_m: new.length_m }))
}

data NewReversal is Json { at: Moment? }

fn reverse_rope(
  caller: Foreman,
  _: NoQuery,
  request: Request,
  id: Str,
  new: NewReversal,
) -> Response {
  enter(caller, request, id, new.at, :reversal)
}

data NewRefit is Json {
  trim_working_m: Distance = 0,
  trim_drum_m: Distance = 0,
  reversed: Bool = false,
  at: Moment?,
}

fn refit(caller: Foreman, _: NoQuery, request: Request, id: Str, new: NewRefit) -> Response {
  NewRefit { trim_working_m, trim_drum_m, reversed, at } = new
  if trim_working_m == 0 and trim_drum_m == 0 and not reversed {
    fail error.bad_request("A refit has to trim or reverse the rope.")
  }

  enter(caller, request, id, at, :refit(Refit { trim_working_m, trim_drum_m, reversed }))
}

data NewInspection is Json {
  from_m: Distance,
  to_m: Distance,
  verdict: Verdict,
  note: Note = "",
  at: Moment?,
}

fn inspect(caller: Foreman, _: NoQuery, request: Request, id: Str, new: NewInspection) -> Response {
  NewInspection { from_m, to_m, verdict, note, at } = new
  if from_m >= to_m { fail error.bad_request("to_m must be more than from_m.") }
  enter(caller, request, id, at, :inspection(Inspection { from_m, to_m, verdict, note }))
}

// The route by which a winch posts its hauls.
import json { Json }
import server/http { Request, Response }
import server/rules
import server/verbs { Verbs }
import ./access { Crew }
import ./hauling
import ./query { NoQuery }
import ./refusals { Refusal }
import ./state { database }
import ./winch_input { SentReadings }

pub fn add_routes(edit router: http.Router<Text>) {
  options = http.Options { max_body: 2_000_000 }
  router.with(options, group => group.write("POST /ropes/:id/hauls", add_haul))
}

data NewHaul is Json { started_at: Moment, readings: SentReadings }
data Receipt is Json { started_at: Moment, readings: Int }

fn add_haul(caller: Crew, _: NoQuery, request: Request, id: Str, new: NewHaul) -> Response {
  // A haul is known by its start. Keys are kept for good, so a winch that used one again would have
  // a new haul refused.
  database.write(request, rules.caller(caller).ignore_idempotency_key(), (state, tx) => {
    (started, readings) = (new.started_at, new.readings.map(reading => reading.tidied()))
    outcome = hauling.add_haul(edit state, id, started, readings, tx.now) catch Refusal(refusal) {
      fail refusal.explained()
    }

    status: u16 = if outcome is :added { 201 } else { 200 }
    http.json_of(status, Receipt { started_at: started, readings: readings.size })
  })
}

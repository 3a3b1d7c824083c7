// The routes that only read.
import error
import json { Json }
import server/http { Request }
import server/verbs { Verbs }
import ./access { Crew }
import ./entries { Event }
import ./lookups { current_setup, find_rope, latest_hauls }
import ./plan { Plan }
import ./query { NoQuery, Only }
import ./refusals { Refusal }
import ./state { database }
import ./survey { Section }
import ./trims { Needs }
import ./units { Distance, Length, pieces_in }
import ./views { Details, Overview, Ranking, Scope, TrimPlans, WearMap, WhatIf }

pub fn add_routes(edit router: http.Router<Text>) {
  router.read("GET /ropes", list)
  router.read("GET /ropes/:id", show)
  router.read("GET /ropes/:id/log", show_log)
  router.read("GET /ropes/:id/wear", show_wear)
  router.read("GET /ropes/:id/worst", show_worst)
  router.read("GET /ropes/:id/next-inspections", show_next_inspections)
  router.read("GET /ropes/:id/what-if", show_what_if)
  router.read("GET /ropes/:id/trim-plans", show_trim_plans)
}

const page_size = 100

data Cursor is http.Query { from: Text = "" }
data Ropes is Json { ropes: List<Overview>, next: Text? }

fn list(_: Crew, _: Only<Cursor>, request: Request, cursor: Cursor) -> Ropes {
  database.read(request, state => {
    page = state.ropes.all().page(cursor.from, page_size, (id, rope) => {
      some(views.overview(id, rope, current_setup(state, id).rigging.wear_table))
    })

    Ropes { ropes: page.items, next: page.next }
  })
}

fn show(_: Crew, _: NoQuery, request: Request, id: Str) -> Details {
  database.read(request, state => {
    rope = find_rope(state, id)
    views.details(id, rope, current_setup(state, id).rigging)
  })
}

data LoggedEvent { at: Moment, by: Text, event: Event }
data LogPage is Json { entries: List<LoggedEvent>, next: Text? }

fn show_log(_: Crew, _: Only<Cursor>, request: Request, id: Str, cursor: Cursor) -> LogPage {
  database.read(request, state => {
    if not state.ropes.has(id) { fail error.not_found() }
    page = state.entries.all().under(id).page(cursor.from, page_size, ((_, at, _), entry) => {
      some(LoggedEvent { at, by: entry.by, event: entry.event })
    })

    LogPage { entries: page.items, next: page.next }
  })
}

fn show_wear(_: Crew, _: NoQuery, request: Request, id: Str) -> WearMap {
  database.read(request, state => views.wear_map(find_rope(state, id)))
}

type Count = Int where 1 <= it <= 1_000

const usual_section: Length = 10
const usual_count = 5

data RankingQuestion is http.Query { section_m: Length = usual_section, count: Count = usual_count }

fn show_ranking(
  request: Request,
  id: Str,
  question: RankingQuestion,
  rank: fn([Section]) -> List<Section>,
) -> Ranking {
  scope = Scope { section_length: pieces_in(question.section_m), count: question.count }
  database.read(request, state => {
    rope = find_rope(state, id)
    views.ranking(rope, current_setup(state, id).rigging.wear_table, scope, rank)
  })
}

fn show_worst(
  _: Crew,
  _: Only<RankingQuestion>,
  request: Request,
  id: Str,
  question: RankingQuestion,
) -> Ranking {
  show_ranking(request, id, question, survey.worst)
}

fn show_next_inspections(
  _: Crew,
  _: Only<RankingQuestion>,
  request: Request,
  id: Str,
  question: RankingQuestion,
) -> Ranking {
  show_ranking(request, id, question, survey.to_inspect)
}

type HaulCount = Int where 1 <= it <= 50

const usual_hauls = 20

data WhatIfQuestion is http.Query {
  trim_working_m: Distance = 0,
  trim_drum_m: Distance = 0,
  reversed: Bool = false,
  hauls: HaulCount = usual_hauls,
  section_m: Length = usual_section,
  count: Count = usual_count,
}

fn show_what_if(
  _: Crew,
  _: Only<WhatIfQuestion>,
  request: Request,
  id: Str,
  question: WhatIfQuestion,
) -> WhatIf {
  scope = Scope { section_length: pieces_in(question.section_m), count: question.count }
  plan = Plan {
    trim_working: pieces_in(question.trim_working_m),
    trim_drum: pieces_in(question.trim_drum_m),
    reverses: question.reversed,
  }

  database.read(request, state => {
    rope = find_rope(state, id)
    rigging = current_setup(state, id).rigging
    hauls = latest_hauls(state, id, question.hauls)
    views.what_if(rope, plan, rigging, hauls, scope) catch Refusal(refusal) {
      fail refusal.explained()
    }
  })
}

type WantedHauls = Int where 1 <= it <= 1_000_000_000

data TrimQuestion is http.Query {
  hauls: HaulCount = usual_hauls,
  step_m: Length = 1,
  keep_m: Distance = 0,
  want_hauls: WantedHauls = 1,
}

fn show_trim_plans(
  _: Crew,
  _: Only<TrimQuestion>,
  request: Request,
  id: Str,
  question: TrimQuestion,
) -> TrimPlans {
  needs = Needs {
    step: pieces_in(question.step_m),
    keep: pieces_in(question.keep_m),
    wanted_hauls: question.want_hauls,
  }

  database.read(request, state => {
    rope = find_rope(state, id)
    rigging = current_setup(state, id).rigging
    hauls = latest_hauls(state, id, question.hauls)
    views.trim_plans(rope, rigging, hauls, needs) catch Refusal(refusal) {
      fail refusal.explained()
    }
  })
}

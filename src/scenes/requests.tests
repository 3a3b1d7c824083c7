// What holds for a request to any route: which are refused, and that a refusal does no harm.
import json
import server/access_test { Customer }
import server/request_search
import server/scenarios { anonymous, wait }
import ./crew {
  all_reports, cut, foreman, haul, haul_through, inspection, is_unknown_name, layout, light,
  log_size, new_rope, past, pulley, refit, refusal, report, reversal, row, wear_table, winch,
  with_rope, with_server,
}

with scenarios

// The query names that README.md gives each route.
table names_taken(method: Str, pattern: Str) -> Str {
  "GET" | "/ropes" or "/ropes/:id/log" => "from"
  "GET" | "/ropes/:id/worst" or "/ropes/:id/next-inspections" => "section_m count"
  "GET" | "/ropes/:id/what-if"         => "section_m count hauls trim_working_m trim_drum_m reversed"
  "GET" | "/ropes/:id/trim-plans"      => "hauls step_m keep_m want_hauls"
  _     | _                            => ""
}

// Every route's names, and some that none takes.
const query_pairs = [
  "from=", "section_m=5", "count=2", "hauls=3", "trim_working_m=1", "trim_drum_m=1",
  "reversed=true", "step_m=2", "keep_m=5", "want_hauls=4", "at=2027-01-05T06:00:00Z", "id=main",
  "Count=2", "reverse",
]

type Pick = Int where 0 <= it < query_pairs.size
type Picks = List<Pick> where it.size <= 4

// There's one crew, so every customer of the search is the same people.
fn set_up_crew(_name: Str) -> Customer {
  for post in [
    new_rope(),
    haul(50, 30, light),
    inspection(10, 20, "failed"),
    cut("working", 15),
    layout([pulley(10)]),
    wear_table(discard_at: 100),
    reversal(),
    refit(working_m: 1, drum_m: 1, reversed: true),
  ] {
    _ = post.send()
  }

  Customer { people: [foreman(), winch()] }
}

test "a misspelt question is refused, once the token has been checked" {
  with_rope(() => {
    for (question, name) in [
      ("/what-if?reverse=true", "reverse"),
      ("/worst?count=2&sections_m=5", "sections_m"),
      ("/wear?count=2", "count"),
      ("/worst?count=0&se%63tion=5", "section"),
    ] {
      expect is_unknown_name(report(question), name)
      expect anonymous().get("/ropes/main{question}").status() == 401
    }

    expect report("/what-if?reversed=true").status() == 200
  })
}

test "a post with a query is refused, and doesn't use up its key" {
  with_rope(() => {
    keyed = foreman().with_header("idempotency-key", "reversal-1")
    path = "/ropes/main/reversals?at=2027-01-05T06:00:00Z"
    expect is_unknown_name(keyed.post(path, "\{}"), "at")
    expect winch().post(path, "\{}").status() == 403
    expect report().text_at("working_end") == "a"
    expect reversal().by(keyed).send().text_at("working_end") == "b"
  })
}

// This asks the server for its routes, so it covers any that are added.
test "each route under /ropes refuses the first query name that it doesn't take" (picks: Picks) {
  pairs = Set.of(picks).keys().map(pick => query_pairs[pick])
  with_rope(() => {
    haul(50, 30, light).save()
    routes = scenarios.served_routes().filter(((_, pattern)) => pattern.starts_with("/ropes"))
    expect routes.size >= 16
    for (method, pattern) in routes {
      target = "{pattern.replace(":id", "main")}?{pairs.join("&")}"
      body = if method == "GET" { "" } else { "\{}" }
      names = pairs.map(pair => pair.cut('=').0)
      if names.first_where(name => not names_taken(method, pattern).words().has(name))
          is some(name) {
        expect is_unknown_name(foreman().call(method, target, body), name)
        expect anonymous().call(method, target, body).status() == 401
      } else if method == "GET" {
        expect foreman().get(target).status() == 200
      }
    }

    expect log_size() == 1
    expect anonymous().get("/healthz?{pairs.join("&")}").status() == 200
  })
}

test "a refused request changes nothing, and doesn't use up its key" {
  with_rope(() => {
    reversal().at(past("08:00")).save()
    haul(50, 30).at(Clock.now() + 4m).save()
    (before, keyed) = (all_reports(), foreman().with_header("idempotency-key", "work-1"))
    for (path, body, expected) in [
      ("reversals?at=2027-01-05T10:00:00Z", `{}`, "400 unknown_name"),
      ("cuts", `{"end":"drum"}`, "400 bad_request"),
    ] {
      expect refusal(keyed.post("/ropes/main/{path}", body)) == expected
      expect all_reports() == before
    }

    for (post, code) in [
      (reversal(), "clock_behind"),
      (reversal().at(past("08:00")), "already_entered"),
      (reversal().at(past("07:00")), "out_of_order"),
      (reversal().at(Clock.now() + 24h * 26_000), "in_future"),
      (cut("drum", 100).at(past("10:00")), "nothing_left"),
      (cut("drum", 60).at(past("10:00")), "rope_too_short"),
      (layout([pulley(20, diameter_mm: 700)]).at(past("10:00")), "no_wear_row"),
    ] {
      expect post.by(keyed).refusal() == "409 {code}"
      expect all_reports() == before
    }

    wait(5m)
    cut("drum", 1).by(keyed).save()
  })
}

test "each of the largest sizes is taken, and one more is refused" {
  (more, of_post, of_report) = each((0, 201, 200), (1, 400, 400))
  with_rope(() => {
    for post in [
      layout(List.filled_by(16 + more, out => pulley(out))),
      layout([pulley(10, name: "n".repeat(100 + more))]),
      wear_table(discard_at: 100, List.filled_by(64 + more, kn => row(F64(kn), 1))),
      inspection(0, 5, "passed").set("note", json.quote("n".repeat(4_000 + more))),
      haul_through("50 " + "30 ".repeat(9_999 + more)),
    ] {
      expect post.send().status() == of_post
    }

    expect report("/worst?count={1_000 + more}").status() == of_report
  })
}

test "no sequence of requests breaks a rule or causes a panic" (seed: request_search.Seed) {
  request_search.run(scene => with_server(scene), seed, set_up_crew)
}

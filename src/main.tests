// These tests run the real server on a simulated network, disk and clock.
import tasks
import server/scenarios { Reply, TestClient, anonymous, as_user, kill, start }

with scenarios

const foreman_token = "the-token-of-the-foreman"
const winch_token = "the-token-of-the-winch"

fn with_server(scene: fn()) {
  tokens = ["FOREMAN_TOKENS=hemi:{foreman_token}", "WINCH_TOKENS=yarder:{winch_token}"]
  scenarios.run(main, settings: tokens, scene)
}

fn bearer(name: Str, token: Str) -> TestClient {
  as_user(name).with_header("authorization", "Bearer {token}")
}

fn foreman() -> TestClient { bearer("hemi", foreman_token) }
fn winch() -> TestClient { bearer("yarder", winch_token) }

// A bend costs 1 from 20 kN, and 4 from 100 kN.
const crew_table = `{"rows":[{"pulleys_up_to_mm":600,"from_kn":20,"wear":1},`
  + `{"pulleys_up_to_mm":600,"from_kn":100,"wear":4}],"discard_at":100}`

const fairlead = `[{"name":"fairlead","from_drum_m":10,"diameter_mm":400}]`

fn post_rope(id: Str, length: Str) -> Reply {
  rigging = "\"pulleys\":{fairlead},\"wear_table\":{crew_table}"
  foreman().post("/ropes", "\{\"id\":\"{id}\",\"length_m\":{length},{rigging}}")
}

// Installs a rope of 100 m, with one pulley that's 10 m from the drum.
fn register() { expect post_rope("main", "100").status() == 201 }

fn cut(end: Str, length: Str) -> Reply {
  foreman().post("/ropes/main/cuts", "\{\"end\":\"{end}\",\"length_m\":{length}}")
}

fn reverse_rope() -> Reply { foreman().post("/ropes/main/reversals", "\{}") }

test "a rope survives a crash, and its id can't be used again" {
  with_server(() => {
    expect post_rope("main", "100.5").json_at("original_m") == "100.5"
    kill()
    start([])
    expect foreman().get("/ropes").text_at("ropes.0.id") == "main"
    expect foreman().get("/ropes/main").json_at("original_m") == "100.5"
    expect foreman().get("/ropes/other").status() == 404
    expect post_rope("main", "100.5").text_at("error") == "id_taken"
  })
}

test "a rope needs a plain id, and a length in tenths of a metre" {
  with_server(() => {
    for length in ["0", "-1", "10.05", "10000.1"] {
      expect post_rope("main", length).status() == 400
    }

    expect post_rope("a/b", "1").status() == 400
  })
}

test "only a foreman changes a rope" {
  with_server(() => {
    entries = ["layouts", "wear-tables", "cuts", "reversals"]
    for path in ["/ropes"] + entries.map(kind => "/ropes/main/{kind}") {
      expect winch().post(path, "\{}").status() == 403
      expect anonymous().post(path, "\{}").status() == 401
    }
  })
}

test "only the crew reads" {
  with_server(() => {
    register()
    for path in ["/ropes", "/ropes/main", "/ropes/main/log"] {
      expect winch().get(path).status() == 200
      expect anonymous().get(path).status() == 401
      expect bearer("stranger", "a-token-that-nobody-has").get(path).status() == 401
    }
  })
}

test "remaining and removed lengths add up exactly" {
  with_server(() => {
    register()
    expect cut("working", "0.1").status() == 201
    expect reverse_rope().text_at("working_end") == "b"
    expect cut("drum", "0.2").json_at("removed_m") == "0.3"
    expect cut("working", "99.7").text_at("error") == "nothing_left"
    expect cut("working", "0").status() == 400
    expect foreman().get("/ropes/main").json_at("remaining_m") == "99.7"
  })
}

test "when two cuts want the same rope, only one is made" {
  with_server(() => {
    register()
    statuses = simulate(only: [], () => tasks.map_index(2, _ => cut("working", "60").status()))
    expect statuses.sorted() == [201, 409]
    expect foreman().get("/ropes/main").json_at("remaining_m") == "40.0"
  })
}

test "whatever fails, a retry doesn't cut the rope twice" {
  with_server(() => {
    register()
    keyed = foreman().with_header("idempotency-key", "cut-1")
    body = `{"end":"working","length_m":10}`
    _ = simulate(() => keyed.post("/ropes/main/cuts", body))
    expect keyed.post("/ropes/main/cuts", body).status() == 201
    expect foreman().get("/ropes/main").json_at("remaining_m") == "90.0"
  })
}

test "a pulley is refused until the wear table has a row for it" {
  with_server(() => {
    register()
    large = `{"pulleys":[{"name":"tail block","from_drum_m":80,"diameter_mm":700}]}`
    expect foreman().post("/ropes/main/layouts", large).text_at("error") == "no_wear_row"

    wider = `{"rows":[{"pulleys_up_to_mm":700,"from_kn":20,"wear":2}],"discard_at":50}`
    expect foreman().post("/ropes/main/wear-tables", wider).status() == 201
    expect foreman().post("/ropes/main/layouts", large).status() == 201
    expect foreman().post("/ropes/main/wear-tables", crew_table).text_at("error") == "no_wear_row"

    rope = foreman().get("/ropes/main")
    expect rope.text_at("pulleys.0.name") == "tail block"
    expect rope.int_at("wear_table.discard_at") == 50
  })
}

test "the log has what was done, in order, and nothing that was refused" {
  with_server(() => {
    register()
    _ = cut("drum", "5")
    _ = cut("drum", "500")
    _ = reverse_rope()
    log = foreman().get("/ropes/main/log")
    expect log.int_at("entries.size") == 3
    expect log.text_at("entries.0.by") == "hemi"
    expect log.json_at("entries.1.event") == `{"type":"cut","end":"drum","length_m":5.0}`
    expect log.text_at("entries.2.event.type") == "reversal"
    expect foreman().get("/ropes/other/log").status() == 404
  })
}

// These tests run the real server on a simulated network, disk and clock.
import tasks
import server/scenarios { Reply, TestClient, anonymous, as_user, kill, start }

with scenarios

const foreman_token = "the-token-of-the-foreman"
const winch_token = "the-token-of-the-winch"

fn with_server(scene: fn()) {
  tokens = ["FOREMAN_TOKENS=hemi:{foreman_token}", "WINCH_TOKENS=yarder:{winch_token}"]
  scenarios.run(main, settings: tokens, scene)
}

fn bearer(name: Str, token: Str) -> TestClient {
  as_user(name).with_header("authorization", "Bearer {token}")
}

fn foreman() -> TestClient { bearer("hemi", foreman_token) }
fn winch() -> TestClient { bearer("yarder", winch_token) }

fn register() {
  expect foreman().post("/ropes", `{"id":"main","length_m":100}`).status() == 201
}

fn cut(end: Str, length: Str) -> Reply {
  foreman().post("/ropes/main/cuts", "\{\"end\":\"{end}\",\"length_m\":{length}}")
}

fn reverse_rope() -> Reply { foreman().post("/ropes/main/reversals", "\{}") }

test "a rope survives a crash, and its id can't be used again" {
  with_server(() => {
    rope = `{"id":"main","length_m":100.5}`
    expect foreman().post("/ropes", rope).json_at("original_m") == "100.5"
    kill()
    start([])
    expect foreman().get("/ropes").text_at("ropes.0.id") == "main"
    expect foreman().get("/ropes/main").json_at("original_m") == "100.5"
    expect foreman().get("/ropes/other").status() == 404
    expect foreman().post("/ropes", rope).text_at("error") == "id_taken"
  })
}

test "a rope needs a plain id, and a length in tenths of a metre" {
  with_server(() => {
    for length in ["0", "-1", "10.05", "10000.1"] {
      expect foreman().post("/ropes", `{"id":"main","length_m":` + length + "}").status() == 400
    }

    expect foreman().post("/ropes", `{"id":"a/b","length_m":1}`).status() == 400
  })
}

test "only a foreman changes a rope" {
  with_server(() => {
    for path in ["/ropes", "/ropes/main/cuts", "/ropes/main/reversals"] {
      expect winch().post(path, "\{}").status() == 403
      expect anonymous().post(path, "\{}").status() == 401
    }
  })
}

test "only the crew reads" {
  with_server(() => {
    register()
    for path in ["/ropes", "/ropes/main"] {
      expect winch().get(path).status() == 200
      expect anonymous().get(path).status() == 401
      expect bearer("stranger", "a-token-that-nobody-has").get(path).status() == 401
    }
  })
}

test "remaining and removed lengths add up exactly" {
  with_server(() => {
    register()
    expect cut("working", "0.1").status() == 201
    expect reverse_rope().text_at("working_end") == "b"
    expect cut("drum", "0.2").json_at("removed_m") == "0.3"
    expect cut("working", "99.7").text_at("error") == "nothing_left"
    expect cut("working", "0").status() == 400
    expect foreman().get("/ropes/main").json_at("remaining_m") == "99.7"
  })
}

test "when two cuts want the same rope, only one is made" {
  with_server(() => {
    register()
    statuses = simulate(only: [], () => tasks.map_index(2, _ => cut("working", "60").status()))
    expect statuses.sorted() == [201, 409]
    expect foreman().get("/ropes/main").json_at("remaining_m") == "40.0"
  })
}

test "whatever fails, a retry doesn't cut the rope twice" {
  with_server(() => {
    register()
    keyed = foreman().with_header("idempotency-key", "cut-1")
    body = `{"end":"working","length_m":10}`
    _ = simulate(() => keyed.post("/ropes/main/cuts", body))
    expect keyed.post("/ropes/main/cuts", body).status() == 201
    expect foreman().get("/ropes/main").json_at("remaining_m") == "90.0"
  })
}

// These tests run the real server on a simulated network, disk and clock.
import server/scenarios { TestClient, anonymous, as_user, kill, start }

with scenarios

const foreman_token = "the-token-of-the-foreman"
const winch_token = "the-token-of-the-winch"

fn with_server(scene: fn()) {
  tokens = ["FOREMAN_TOKENS=hemi:{foreman_token}", "WINCH_TOKENS=yarder:{winch_token}"]
  scenarios.run(main, settings: tokens, scene)
}

fn bearer(name: Str, token: Str) -> TestClient {
  as_user(name).with_header("authorization", "Bearer {token}")
}

fn foreman() -> TestClient { bearer("hemi", foreman_token) }
fn winch() -> TestClient { bearer("yarder", winch_token) }

test "a rope survives a crash, and its id can't be used again" {
  with_server(() => {
    rope = `{"id":"main","length_m":100.5}`
    expect foreman().post("/ropes", rope).json_at("original_m") == "100.5"
    kill()
    start([])
    expect foreman().get("/ropes").text_at("ropes.0.id") == "main"
    expect foreman().get("/ropes/main").json_at("original_m") == "100.5"
    expect foreman().get("/ropes/other").status() == 404
    expect foreman().post("/ropes", rope).text_at("error") == "id_taken"
  })
}

test "a rope needs a plain id, and a length in tenths of a metre" {
  with_server(() => {
    for length in ["0", "-1", "10.05", "10000.1"] {
      expect foreman().post("/ropes", `{"id":"main","length_m":` + length + "}").status() == 400
    }

    expect foreman().post("/ropes", `{"id":"a/b","length_m":1}`).status() == 400
  })
}

test "only a foreman changes a rope" {
  with_server(() => {
    for path in ["/ropes"] {
      expect winch().post(path, "\{}").status() == 403
      expect anonymous().post(path, "\{}").status() == 401
    }
  })
}

test "only the crew reads" {
  with_server(() => {
    _ = foreman().post("/ropes", `{"id":"main","length_m":100}`)
    for path in ["/ropes", "/ropes/main"] {
      expect winch().get(path).status() == 200
      expect anonymous().get(path).status() == 401
      expect bearer("stranger", "a-token-that-nobody-has").get(path).status() == 401
    }
  })
}

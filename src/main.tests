// These tests run the real server on a simulated network, disk and clock.
import server/scenarios { anonymous, kill, start }

with scenarios

fn with_server(scene: fn()) { scenarios.run(main, scene) }

test "a rope survives a crash, and its id can't be used again" {
  with_server(() => {
    rope = `{"id":"main","length_m":100.5}`
    expect anonymous().post("/ropes", rope).json_at("original_m") == "100.5"
    kill()
    start([])
    expect anonymous().post("/ropes", rope).text_at("error") == "id_taken"
  })
}

test "a rope needs a plain id, and a length in tenths of a metre" {
  with_server(() => {
    for length in ["0", "-1", "10.05", "10000.1"] {
      expect anonymous().post("/ropes", `{"id":"main","length_m":` + length + "}").status() == 400
    }

    expect anonymous().post("/ropes", `{"id":"a/b","length_m":1}`).status() == 400
  })
}

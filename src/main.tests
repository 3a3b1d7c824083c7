// These tests run the real server on a simulated network, disk and clock.
import json
import tasks
import server/scenarios {
  Reply, TestClient, anonymous, as_user, kill, power_loss, set_disk_fault, start, wait,
}

with scenarios

const foreman_token = "the-token-of-the-foreman"
const winch_token = "the-token-of-the-winch"

fn run_scene(autostart: Bool, scene: fn()) {
  tokens = ["FOREMAN_TOKENS=hemi:{foreman_token}", "WINCH_TOKENS=yarder:{winch_token}"]
  scenarios.run(main, autostart, settings: tokens, scene)
}

fn bearer(name: Str, token: Str) -> TestClient {
  as_user(name).with_header("authorization", "Bearer {token}")
}

fn foreman() -> TestClient { bearer("hemi", foreman_token) }
fn winch() -> TestClient { bearer("yarder", winch_token) }

fn cut(end: Str, length: Str) -> Reply {
  foreman().post("/ropes/main/cuts", "\{\"end\":\"{end}\",\"length_m\":{length}}")
}

fn reverse_rope() -> Reply { foreman().post("/ropes/main/reversals", "\{}") }

// The winch pulls the rope in from one paid-out length to another.
fn haul_body(started: Moment, from: Int, to: Int, tension: Int) -> Text {
  readings = [from, to].map(out => "\{\"paid_out_m\":{out},\"tension_kn\":{tension}}").join(",")
  "\{\"started_at\":\"{started}\",\"readings\":[{readings}]}"
}

fn haul_at(started: Moment, from: Int, to: Int, tension: Int = 50) -> Reply {
  winch().post("/ropes/main/hauls", haul_body(started, from, to, tension))
}

// Lets a minute pass on each side, so that nothing else has the time that's returned.
fn quiet_moment() -> Moment {
  wait(1m)
  now = Clock.now()
  wait(1m)
  now
}

fn haul(from: Int, to: Int, tension: Int = 50) {
  expect haul_at(quiet_moment(), from, to, tension).status() == 201
}

// Writes each item of a reply's list as "FROM-TO", and then "=VALUE" for each of these fields.
fn listed(reply: Reply, list: Str, fields: [Str] = []) -> Text {
  items = List.filled_by(reply.int_at("{list}.size"), at => {
    from = reply.json_at("{list}.{at}.from_m")
    to = reply.json_at("{list}.{at}.to_m")
    values = fields.map(field => "=" + reply.json_at("{list}.{at}.{field}"))
    "{from.trim_suffix(".0")}-{to.trim_suffix(".0")}{values.join("")}"
  })

  items.join(" ")
}

fn wear() -> Text {
  listed(foreman().get("/ropes/main/wear"), "stretches", ["wear"])
}

fn inspect(from: Int, to: Int, verdict: Str) -> Reply {
  body = json.object().put("from_m", from).put("to_m", to).put("verdict", verdict)
  foreman().post("/ropes/main/inspections", body.finish())
}

fn flagged() -> Text { listed(foreman().get("/ropes/main"), "flagged") }

// Posts an entry as having happened at that time. Each of `fields` ends with a comma.
fn enter_at(at: Moment, kind: Str, fields: Str = "") -> Reply {
  foreman().post("/ropes/main/{kind}", "\{{fields}\"at\":\"{at}\"}")
}

fn next_inspections() -> Text {
  listed(foreman().get("/ropes/main/next-inspections"), "stretches", ["since_inspection"])
}

fn what_if(query: Str) -> Reply { foreman().get("/ropes/main/what-if?{query}") }

// The next scenes post one past day's work out of order. That's 2027-01-05, as in `old_data`.
const past_day = Moment.epoch() + 24h * 20_823

fn past(time: Str) -> Moment {
  (hour, minute) = (time[..2].to_int(), time[3..].to_int())
  past_day + 1h * (hour else panic("a bad hour")) + 1m * (minute else panic("a bad minute"))
}

fn block_at(out: Int) -> Text {
  "[\{\"name\":\"block\",\"from_drum_m\":{out},\"diameter_mm\":500}]"
}

fn hauled(time: Str, from: Int, to: Int, tension: Int) {
  expect haul_at(past(time), from, to, tension).status() == 201
}

fn entered(time: Str, kind: Str, fields: Str = "") {
  expect enter_at(past(time), kind, fields).status() == 201
}

fn passed(time: Str, from: Int, to: Int) {
  entered(time, "inspections", "\"from_m\":{from},\"to_m\":{to},\"verdict\":\"passed\",")
}

fn rigged(time: Str, pulleys: Str) { entered(time, "layouts", "\"pulleys\":{pulleys},") }

// Posts a haul from a winch whose clock is four minutes fast, and returns its start.
fn haul_ahead() -> Moment {
  started = Clock.now() + 4m
  expect haul_at(started, 50, 30, 150).status() == 201
  started
}

fn trim_plans(query: Str = "") -> Reply { foreman().get("/ropes/main/trim-plans?{query}") }

// Writes one kind's `least_cut` and `most_hauls`, each as "WORKING,DRUM,HAULS" or "null".
fn plans(kind: Str, query: Str = "") -> Text {
  reply = trim_plans(query)
  ["least_cut", "most_hauls"]
    .map(best => {
      if reply.json_at("{kind}.{best}") == "null" { return "null" }
      ["trim_working_m", "trim_drum_m", "hauls_left"]
        .map(field => "{reply.json_at("{kind}.{best}.{field}").trim_suffix(".0")}")
        .join(",")
    })
    .join(" ")
}

fn least_cut(query: Str = "") -> Text { plans("unreversed", query).cut(' ').0 }

// Writes a rope's `peak_wear`, `used_percent` and `condition`. `prefix` is the path to them.
fn three_fields(reply: Reply, prefix: Str = "") -> Text {
  (peak, used) = (reply.int_at("{prefix}peak_wear"), reply.int_at("{prefix}used_percent"))
  "{peak} {used} {reply.text_at("{prefix}condition")}"
}

// Returns those as the winch reads them, having checked them against the list and the wear map.
fn at_a_glance(id: Str = "main") -> Text {
  (own, list) = (winch().get("/ropes/{id}"), winch().get("/ropes"))
  ids = List.filled_by(list.int_at("ropes.size"), at => list.text_at("ropes.{at}.id"))
  place = ids.find(id) else panic("the list has every rope")
  expect three_fields(list, "ropes.{place}.") == three_fields(own)

  map = winch().get("/ropes/{id}/wear")
  wear = List.filled_by(map.int_at("stretches.size"), at => map.int_at("stretches.{at}.wear"))
  expect wear.max() == own.int_at("peak_wear")
  three_fields(own)
}

// Posts a haul on the past day. Each reading is a length and a tension, as they're written in JSON.
fn post_readings(time: Str, readings: [(Text, Text)], id: Str = "main") -> Reply {
  items = readings.map(((out, tension)) => "\{\"paid_out_m\":{out},\"tension_kn\":{tension}}")
  body = "\{\"started_at\":\"{past(time)}\",\"readings\":[{items.join(",")}]}"
  winch().post("/ropes/{id}/hauls", body)
}

// The same, for lengths that are all at 150 kN, with spaces between them.
fn post_lengths(time: Str, lengths: Str, id: Str = "main") -> Reply {
  post_readings(time, lengths.words().map(out => ("{out}", "150")), id)
}

fn flicker() -> Text { "30.049 30.051 ".repeat(30) }

// The release before sway was ignored saved this. It has the past day's rope, with `discard_at`
// 100, and `flicker` as a haul that started at 08:00.
const old_flicker = embed "../test/old_flicker/"

fn with_old_flicker(scene: fn()) {
  run_scene(autostart: false, () => {
    for (name, bytes) in old_flicker { scenarios.write_file("data/{name}", bytes) }
    start([])
    scene()
  })
}

test "a haul that was saved before sway was ignored keeps its wear, and counts once" {
  with_old_flicker(() => {
    expect wear() == "0-20=0 20-20.1=354 20.1-100=0"
    expect post_lengths("08:00", flicker()).status() == 200
    expect listed(what_if(""), "as_is.busiest", ["added_wear"]) == "20-30=354"
    entered("07:00", "reversals")
    expect wear() == "0-20=0 20-20.1=354 20.1-79.9=0 79.9-80=354 80-100=0"
    expect next_inspections() == "20-30=354"
  })
}

test "an old haul and a new one are each counted again by their own rule, after a restart" {
  with_old_flicker(() => {
    expect post_lengths("09:00", flicker()).status() == 201
    power_loss()
    start([])
    entered("07:00", "reversals")
    expect wear() == "0-20=0 20-20.1=354 20.1-79.9=0 79.9-80=354 80-100=0"
    expect next_inspections() == "20-30=354"
    expect listed(what_if(""), "as_is.busiest", ["added_wear"]) == "20-30=354"
  })
}

// A release that didn't keep true wear saved this. test/upgrade.py lists what was posted to it.
const old_data = embed "../test/old_data/"

// The scene has to start the server itself.
fn with_old_data(scene: fn()) {
  run_scene(autostart: false, () => {
    for (name, bytes) in old_data { scenarios.write_file("data/{name}", bytes) }
    scene()
  })
}

// Starts the server, and returns whether it logged that it couldn't replay the rope.
fn start_fails_to_replay() -> Bool {
  since = scenarios.checkpoint()
  start([])
  since.was_logged("couldn't find the true wear of rope")
}

// Leaves the server running, with a rope that it hasn't replayed and a disk that has room again.
fn with_unreplayed_rope(scene: fn()) {
  with_old_data(() => {
    // The store has to record its new types before it can start on a full disk. So each try gets
    // one sync further, until it's the replay's that fails.
    var syncs = 0
    loop {
      set_disk_fault(:error_after(syncs))
      since = scenarios.checkpoint()
      if start_fails_to_replay() { break }
      expect since.exit_codes() == [1]
      power_loss()
      syncs += 1
      expect syncs < 20
    }

    power_loss()
    set_disk_fault(:full)
    expect start_fails_to_replay()
    expect wear() == "0-10=0 10-40=6 40-50=0 50-60=1 60-90=0"
    expect next_inspections() == "10-20=6 20-30=6 30-40=6 50-60=1"
    expect haul_at(past("11:00"), 60, 50).status() == 507
    set_disk_fault(:ok)
    wait(1m)
    scene()
  })
}

test "a rope whose replay can't be saved is served, takes posts, and is put right at the next start" {
  with_unreplayed_rope(() => {
    hauled("11:00", 60, 50, 50)
    passed("10:30", 30, 50)
    expect inspect(80, 81, "failed").status() == 201
    expect cut("drum", "5").status() == 201
    expect wear() == "0-10=0 10-40=6 40-60=1 60-85=0"
    expect next_inspections() == "10-20=6 20-30=6 40-50=1 50-60=1"

    power_loss()
    expect not start_fails_to_replay()
    expect wear() == "0-10=0 10-40=6 40-60=1 60-85=0"
    expect next_inspections() == "20-30=6 40-50=1"
    expect flagged() == "80-81"

    // It's only replayed once, so a full disk no longer matters.
    kill()
    set_disk_fault(:full)
    expect not start_fails_to_replay()
    expect next_inspections() == "20-30=6 40-50=1"
  })
}

test "a rope that an earlier release saved has a condition, before its replay and after" {
  with_unreplayed_rope(() => {
    expect at_a_glance() == "6 0 good"
    power_loss()
    expect not start_fails_to_replay()
    expect at_a_glance() == "6 0 good"
  })
}

test "a late entry doesn't count a haul twice on a rope that's still to be replayed" {
  with_unreplayed_rope(() => {
    // This moves the 10:00 haul back onto 10 m to 20 m, which was already charged for it.
    rigged("07:30", block_at(20))
    expect wear() == "0-10=0 10-40=6 40-50=0 50-60=1 60-90=0"
    expect next_inspections() == "10-20=6 20-30=6"
  })
}

test "nor does a late refit count a haul twice on a rope that's still to be replayed" {
  with_unreplayed_rope(() => {
    // This moves the 10:00 haul from marks 30 m to 50 m, onto 35 m to 55 m.
    entered("07:30", "refits", `"trim_working_m":5,"trim_drum_m":5,`)
    expect wear() == "0-5=0 5-40=6 40-45=0 45-55=1 55-80=0"
    expect next_inspections() == "20-30=6 30-40=6"
  })
}

test "a wrong clock is reported on a rope that's still to be replayed" {
  with_unreplayed_rope(() => {
    _ = haul_ahead()
    expect reverse_rope().text_at("error") == "clock_behind"
    expect next_inspections() == "20-30=12 30-40=12 10-20=6 50-60=1"
  })
}

test "whatever fails during the first start on old data, a later one finds the true wear" {
  set_time_limit(120s)
  with_old_data(() => {
    simulate(() => start([]))
    expect not start_fails_to_replay()
    rigged("07:30", block_at(20))
    expect wear() == "0-10=0 10-40=6 40-50=0 50-60=1 60-90=0"
    expect next_inspections() == "10-20=6 20-30=6"
  })
}

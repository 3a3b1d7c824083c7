// What the scenes in this folder share. A scene runs the real server on a simulated network, disk
// and clock. It builds a post, and then sends it:
//
//     cut("working", 10).at(past("07:00")).save()  // This expects 201.
//     expect cut("drum", 500).refusal() == "409 nothing_left"
//     expect haul(50, 30).on("other").send().status() == 404
import json
import time
import server/scenarios { Reply, TestClient, as_user, wait }
import ../main

const tokens = [
  "FOREMAN_TOKENS=hemi:the-token-of-hemi,aroha:the-token-of-aroha",
  "WINCH_TOKENS=yarder:the-token-of-yarder",
]

pub fn signed_in(name: Str) -> TestClient {
  as_user(name).with_header("authorization", "Bearer the-token-of-{name}")
}

pub fn foreman() -> TestClient { signed_in("hemi") }
pub fn winch() -> TestClient { signed_in("yarder") }

pub fn with_server(autostart: Bool = true, scene: fn()) {
  scenarios.run(main.main, autostart, settings: tokens, scene)
}

// Starts with the usual rope, "main", which was installed at 06:00 on the past day.
pub fn with_rope(discard_at: Int = 100, scene: fn()) {
  with_server(() => {
    new_rope(discard_at: discard_at).at(past("06:00")).save()
    scene()
  })
}

// Returns a time such as "07:30" on 2027-01-05, which is some weeks before a scene begins.
pub fn past(time_of_day: Str) -> Moment {
  time.parse("2027-01-05T{time_of_day}:00Z") else panic("that isn't a time")
}

// Lets a minute pass on each side, so that nothing else has the time that's returned.
pub fn quiet_moment() -> Moment {
  wait(1m)
  now = Clock.now()
  wait(1m)
  now
}

// A post that hasn't been sent. `kind` ends its path, and each field's value is JSON.
pub type Post {
  kind: Text,
  fields: Map<Text, Text>,
  rope: Text = "main",
  client: TestClient = foreman(),
}

fn post(kind: Str, fields: [(Text, Text)]) -> Post { Post { kind, fields: Map.of_pairs(fields) } }

pub fn Post.set(take self, name: Str, value: Str) -> Post {
  var changed = self
  changed.fields[name] = value
  changed
}

// An entry that isn't given a time has no `at`, and a haul starts at a quiet moment as it's sent.
pub fn Post.at(take self, moment: Moment) -> Post {
  name = if @kind == "hauls" { "started_at" } else { "at" }
  @set(name, json.encode(moment))
}

pub fn Post.on(take self, rope: Str) -> Post { Post { ..self, rope } }
pub fn Post.by(take self, client: TestClient) -> Post { Post { ..self, client } }

pub fn Post.with_key(self, key: Str) -> Post { @by(@client.with_header("idempotency-key", key)) }

pub fn Post.send(self) -> Reply {
  var body = json.object()
  for name, value in @fields { body = body.raw(name, value) }
  if @kind == "hauls" and not @fields.has("started_at") {
    body = body.put("started_at", quiet_moment())
  }

  path = if @kind == "ropes" { "/ropes" } else { "/ropes/{@rope}/{@kind}" }
  @client.post(path, body.finish())
}

pub fn Post.save(self, times: Int = 1) {
  for _ in 0..times { expect @send().status() == 201 }
}

pub fn Post.refusal(self) -> Text { refusal(@send()) }

// Writes a reply's status and `error`, as in "409 nothing_left".
pub fn refusal(reply: Reply) -> Text { "{reply.status()} {reply.text_at("error")}" }

pub fn is_unknown_name(reply: Reply, name: Str) -> Bool {
  refusal(reply) == "400 unknown_name" and reply.text_at("field") == name
}

// With the usual rows, a bend costs nothing when slack, 1 when light, and 6 when heavy.
pub const slack = 5
pub const light = 50
pub const heavy = 150

pub fn row(from_kn: F64, wear: Int, up_to_mm: Int = 600) -> Text {
  json.object().put("pulleys_up_to_mm", up_to_mm).put("from_kn", from_kn).put("wear", wear).finish()
}

fn usual_rows() -> List<Text> { [row(20, 1), row(120, 6)] }

pub fn pulley(from_drum_m: Int, diameter_mm: Int = 500, name: Str = "block") -> Text {
  json.object()
    .put("name", name)
    .put("from_drum_m", from_drum_m)
    .put("diameter_mm", diameter_mm)
    .finish()
}

fn array(items: [Text]) -> Text { "[{items.join(",")}]" }

// The rope has the usual rows, and one pulley that's 10 m from the drum.
pub fn new_rope(id: Str = "main", length_m: F64 = 100, discard_at: Int = 100) -> Post {
  usual_table = json.object().raw_list("rows", usual_rows()).put("discard_at", discard_at).finish()
  post("ropes", [
    ("id", json.quote(id)),
    ("length_m", "{length_m}"),
    ("pulleys", array([pulley(10)])),
    ("wear_table", usual_table),
  ])
}

pub fn layout(pulleys: [Text]) -> Post { post("layouts", [("pulleys", array(pulleys))]) }

pub fn wear_table(discard_at: Int, rows: List<Text> = usual_rows()) -> Post {
  post("wear-tables", [("rows", array(rows)), ("discard_at", "{discard_at}")])
}

pub fn cut(end: Str, length_m: F64) -> Post {
  post("cuts", [("end", json.quote(end)), ("length_m", "{length_m}")])
}

pub fn reversal() -> Post { post("reversals", []) }

// Only the fields that are given are sent.
pub fn refit(working_m: F64? = none, drum_m: F64? = none, reversed: Bool? = none) -> Post {
  var work = post("refits", [])
  if working_m is some(trim) { work = work.set("trim_working_m", "{trim}") }
  if drum_m is some(trim) { work = work.set("trim_drum_m", "{trim}") }
  if reversed is some(is_reversed) { work = work.set("reversed", "{is_reversed}") }
  work
}

pub fn inspection(from_m: F64, to_m: F64, verdict: Str) -> Post {
  post("inspections", [
    ("from_m", "{from_m}"),
    ("to_m", "{to_m}"),
    ("verdict", json.quote(verdict)),
  ])
}

// The winch pulls the rope from one paid-out length to another.
pub fn haul(from_m: Int, to_m: Int, tension_kn: Int = heavy) -> Post {
  haul_through("{from_m}@{tension_kn} {to_m}@{tension_kn}")
}

// `readings` is like "50@80 30.5", where a length with no tension is heavy. Each figure is sent
// just as it's written.
pub fn haul_through(readings: Str) -> Post {
  items = readings.words().map(reading => {
    (length, tension) = reading.cut('@')
    "\{\"paid_out_m\":{length},\"tension_kn\":{tension else "{heavy}"}}"
  })

  post("hauls", [("readings", array(items))]).by(winch())
}

// The readings of a winch that's holding still, with its counter either side of 30.05 m.
pub fn flicker() -> Text { "30.049 30.051 ".repeat(30) }

// One entry of each kind, for a scene that tries them all.
pub type Work = cut | reversal | refit | layout | inspection | wear_table

pub fn Work.post(self) -> Post {
  match self {
    :cut => cut("working", 10)
    :reversal => reversal()
    :refit => refit(working_m: 10, drum_m: 5, reversed: true)
    :layout => layout([])
    :inspection => inspection(0, 5, "passed")
    :wear_table => wear_table(discard_at: 50, [row(0, 2)])
  }
}

// Asks for the usual rope's own reply, or for a report such as "/worst?count=2".
pub fn report(path: Str = "") -> Reply { foreman().get("/ropes/main{path}") }

// Writes each item of a reply's list as "FROM-TO", and then "=VALUE" for each of these fields.
pub fn listed(reply: Reply, list: Str, fields: [Str] = []) -> Text {
  items = List.filled_by(reply.int_at("{list}.size"), at => {
    from = reply.json_at("{list}.{at}.from_m")
    to = reply.json_at("{list}.{at}.to_m")
    values = fields.map(field => "=" + reply.json_at("{list}.{at}.{field}"))
    "{from.trim_suffix(".0")}-{to.trim_suffix(".0")}{values.join("")}"
  })

  items.join(" ")
}

pub fn wear() -> Text { listed(report("/wear"), "stretches", ["wear"]) }
pub fn flagged() -> Text { listed(report(), "flagged") }
pub fn log_size() -> Int { report("/log").int_at("entries.size") }

pub fn next_inspections() -> Text {
  listed(report("/next-inspections"), "stretches", ["since_inspection"])
}

// Writes a rope's `peak_wear`, `used_percent` and `condition`. `prefix` is the path to them.
pub fn condition_in(reply: Reply, prefix: Str = "") -> Text {
  (peak, used) = (reply.int_at("{prefix}peak_wear"), reply.int_at("{prefix}used_percent"))
  "{peak} {used} {reply.text_at("{prefix}condition")}"
}

// Returns those as the winch reads them, having checked them against the list and the wear map.
pub fn at_a_glance(id: Str = "main") -> Text {
  (own, list) = (winch().get("/ropes/{id}"), winch().get("/ropes"))
  ids = List.filled_by(list.int_at("ropes.size"), at => list.text_at("ropes.{at}.id"))
  place = ids.find(id) else panic("the list has every rope")
  expect condition_in(list, "ropes.{place}.") == condition_in(own)

  map = winch().get("/ropes/{id}/wear")
  amounts = List.filled_by(map.int_at("stretches.size"), at => map.int_at("stretches.{at}.wear"))
  expect amounts.max() == own.int_at("peak_wear")
  condition_in(own)
}

// Writes a what-if's "HAULS_LEFT/HAULS_OUT_OF_REACH", as the rope is and then changed.
pub fn prospects(query: Str = "") -> Text {
  reply = report("/what-if?{query}")
  ["as_is", "changed"]
    .map(rope => {
      reply.json_at("{rope}.hauls_left") + "/" + reply.json_at("{rope}.hauls_out_of_reach")
    })
    .join(" ")
}

// Writes the `least_cut` and `most_hauls` of the "unreversed" or "reversed" trim plans, each as
// "WORKING,DRUM,HAULS" or "null".
pub fn plans(kind: Str, query: Str = "") -> Text {
  reply = report("/trim-plans?{query}")
  ["least_cut", "most_hauls"]
    .map(best => {
      if reply.json_at("{kind}.{best}") == "null" { return "null" }
      ["trim_working_m", "trim_drum_m", "hauls_left"]
        .map(field => "{reply.json_at("{kind}.{best}.{field}").trim_suffix(".0")}")
        .join(",")
    })
    .join(" ")
}

// For a scene that expects nothing to change.
pub fn all_reports() -> List<Text> {
  ["", "/log", "/wear", "/next-inspections"].map(path => report(path).body)
}

// Follows `next` to a list's last page, and returns that field of each item.
pub fn on_all_pages(path: Str, list: Str, field: Str) -> List<Text> {
  var found = List<Text>(), from = ""
  loop {
    page = foreman().get("{path}?from={from}")
    for at in 0..page.int_at("{list}.size") { found.push(page.text_at("{list}.{at}.{field}")) }
    if not page.body.contains(`"next":`) { return found }
    expect page.text_at("next") != from
    from = page.text_at("next")
  }
}

// The trims that the service suggests. trims.tests compares the search with trying every plan.
import server/scenarios { Reply }
import ./crew {
  all_reports, cut, haul, inspection, is_unknown_name, light, listed, new_rope, plans, prospects,
  refusal, report, slack, with_rope, with_server,
}

with scenarios

// These put 60 points on 20 m to 30 m, and 30 on 30 m to 40 m.
fn ten_hauls() {
  haul(50, 30).save(times: 5)
  haul(40, 30).save(times: 5)
}

fn trim_plans(query: Str = "") -> Reply { report("/trim-plans?{query}") }
fn least_cut(query: Str = "") -> Text { plans("unreversed", query).cut(' ').0 }

fn all_four_plans_are(plan: Str, query: Str = "") -> Bool {
  ["unreversed", "reversed"].all(kind => plans(kind, query) == "{plan} {plan}")
}

fn has_nothing_to_go_by(query: Str) -> Bool {
  reply = trim_plans(query)
  refusal(reply) == "409 nothing_to_go_by"
    and reply.contains("Try more `hauls`, or leave out `want_hauls`.")
}

test "trim plans give the least cut for the hauls that are wanted, and the most hauls" {
  with_rope(() => {
    ten_hauls()
    before = all_reports()
    reply = trim_plans()
    expect reply.int_at("hauls_replayed") == 10 and reply.int_at("hauls_left") == 6
    expect reply.json_at("unreversed.most_hauls")
      == `{"trim_working_m":20.0,"trim_drum_m":0.0,"reversed":false,"remaining_m":80.0,"hauls_left":16}`
    expect reply.json_at("reversed.least_cut.reversed") == "true"
    expect plans("unreversed") == "0,0,6 20,0,16" and plans("reversed") == "0,0,16 0,0,16"
    expect plans("unreversed", "want_hauls=7") == "10,0,11 20,0,16"
    expect plans("unreversed", "want_hauls=12") == "20,0,16 20,0,16"
    expect plans("unreversed", "want_hauls=17") == "null 20,0,16"
    expect plans("reversed", "want_hauls=17") == "null 0,0,16"

    // The last five hauls only wear 20 m to 30 m.
    expect trim_plans("hauls=5").int_at("hauls_replayed") == 5
    expect plans("unreversed", "hauls=5&want_hauls=12") == "20,0,16 20,0,16"
    expect all_reports() == before
  })
}

test "trim plans go by the step, and keep the rope that's needed" {
  with_rope(() => {
    ten_hauls()
    expect plans("unreversed", "step_m=7&want_hauls=7") == "14,0,11 21,0,16"
    expect plans("unreversed", "step_m=10000") == "0,0,6 0,0,6"
    expect plans("unreversed", "keep_m=90") == "0,0,6 10,0,11"
    expect plans("unreversed", "keep_m=90.1") == "0,0,6 0,0,6"
    expect all_four_plans_are("null", "keep_m=100.1")
  })
}

test "trim plans cut off the failed stretches at both ends" {
  with_rope(() => {
    ten_hauls()
    inspection(3.5, 4.5, "failed").save()
    inspection(92.3, 93, "failed").save()
    expect trim_plans().int_at("hauls_left") == 0
    expect listed(trim_plans(), "flagged") == "3.5-4.5 92.3-93"
    expect plans("unreversed") == "5,8,6 20,8,16" and plans("reversed") == "5,8,16 5,8,16"
    expect plans("unreversed", "step_m=0.5") == "4.5,8,6 20,8,16"
    expect plans("reversed", "step_m=0.5") == "4.5,8,16 4.5,8,16"
  })
}

test "trim plans keep a sound side only if it's long enough for the work" {
  with_rope(() => {
    ten_hauls()
    inspection(45, 46, "failed").save()
    expect all_four_plans_are("46,0,16")
    inspection(60, 61, "failed").save()
    expect all_four_plans_are("null")
  })
}

test "trim plans cut off rope that's worn out" {
  with_rope(() => {
    ten_hauls()
    haul(40, 30).save(times: 7)
    expect all_four_plans_are("30,0,16")
  })
}

test "a haul that's already out of reach doesn't rule out a trim plan" {
  with_rope(discard_at: 1000, () => {
    haul(90, 70).save()
    haul(50, 30, light).save()
    cut("drum", 15).save()
    inspection(50, 51, "failed").save()
    expect trim_plans().int_at("hauls_replayed") == 2
    expect trim_plans().int_at("hauls_out_of_reach") == 1
    expect plans("unreversed") == "0,35,999 0,35,999"
  })
}

test "with no hauls, any sound rope will do, and a tie goes to the smaller working trim" {
  with_rope(() => {
    expect trim_plans().json_at("hauls_left") == "null"
    inspection(49, 51, "failed").save()
    expect all_four_plans_are("0,51,null") and has_nothing_to_go_by("want_hauls=500")
  })
}

test "trim plans can't promise hauls if every replayed one is out of reach" {
  with_rope(() => {
    haul(95, 30).save(times: 16)
    cut("drum", 6).save()
    expect has_nothing_to_go_by("want_hauls=1000000") and has_nothing_to_go_by("want_hauls=2")
    expect least_cut("want_hauls=1") == "0,0,null" and least_cut() == "0,0,null"
    expect prospects() == "null/16 null/16"

    haul(50, 30, light).save()
    expect least_cut("want_hauls=2") == "0,0,3"
  })
}

test "trim plans can't promise hauls if the replayed ones were slack, even on a failed rope" {
  with_rope(() => {
    haul(50, 30).save()
    haul(50, 30, slack).save(times: 20)
    inspection(0, 5, "failed").save()
    expect has_nothing_to_go_by("want_hauls=2")
    expect least_cut() == "5,0,null"
    expect least_cut("want_hauls=2&hauls=21") == "5,0,329"
  })
}

test "trim plans can't promise hauls if there are none, though a bad question is refused first" {
  with_server(() => {
    expect trim_plans("want_hauls=2").status() == 404
    new_rope(length_m: 200.1).save()
    expect trim_plans("want_hauls=2&hauls=51").status() == 400
    expect refusal(trim_plans("want_hauls=2&step_m=0.1")) == "409 step_too_small"
    expect has_nothing_to_go_by("want_hauls=2") and has_nothing_to_go_by("want_hauls=2&keep_m=300")
  })
}

test "trim plans refuse a bad question, and say what step would do" {
  with_server(() => {
    expect trim_plans().status() == 404
    new_rope(length_m: 200.1).save()
    reply = trim_plans("step_m=0.1")
    expect refusal(reply) == "409 step_too_small"
    expect reply.contains("0.2 m") and trim_plans("step_m=0.2").status() == 200
    cut("drum", 0.1).save()
    expect trim_plans("step_m=0.1").status() == 200

    haul(50, 30, light).save()
    expect trim_plans("hauls=50&step_m=10000&keep_m=10000&want_hauls=1000000000").status() == 200
    for query in [
      "step_m=0", "step_m=0.15", "step_m=10000.1", "keep_m=-1", "keep_m=10000.1", "want_hauls=0",
      "want_hauls=1000000001", "hauls=0", "hauls=51",
    ] {
      expect trim_plans(query).status() == 400
    }

    expect is_unknown_name(trim_plans("keep=5"), "keep")
  })
}

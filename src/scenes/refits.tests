// Trims and a reversal that are entered as one.
import tasks
import server/scenarios { power_loss, start }
import ./crew {
  flagged, haul, inspection, is_unknown_name, log_size, next_inspections, past, plans, refit,
  report, wear, winch, with_rope,
}

with scenarios

test "a refit trims both ends and reverses, in one entry that survives a restart" {
  with_rope(() => {
    haul(50, 30).save(times: 5)
    haul(40, 30).save(times: 5)
    inspection(3.5, 4.5, "failed").save()
    inspection(92.3, 93, "failed").save()
    reply = refit(working_m: 5, drum_m: 8, reversed: true).send()
    expect reply.status() == 201 and reply.text_at("working_end") == "b"
    expect reply.json_at("remaining_m") == "87.0" and reply.json_at("removed_m") == "13.0"

    for _ in 0..2 {
      rope = report()
      expect rope.int_at("offcuts.size") == 2
      expect rope.json_at("offcuts.0")
        == `{"marks":{"from_m":0.0,"to_m":5.0},"length_m":5.0,"peak_wear":0,"flagged":true}`
      expect rope.json_at("offcuts.1")
        == `{"marks":{"from_m":92.0,"to_m":100.0},"length_m":8.0,"peak_wear":0,"flagged":true}`
      expect flagged() == "" and wear() == "0-52=0 52-62=30 62-72=60 72-87=0"
      expect log_size() == 4
      expect report("/trim-plans").int_at("hauls_left") == 16
      expect plans("reversed") == "0,0,6 0,15,16"
      expect report("/log").json_at("entries.3.event")
        == `{"type":"refit","trim_working_m":5.0,"trim_drum_m":8.0,"reversed":true}`
      power_loss()
      start([])
    }
  })
}

test "a refit trims the ends as they lie, and a trim of nothing makes no offcut" {
  with_rope(() => {
    expect refit(reversed: true).send().text_at("working_end") == "b"
    expect refit(working_m: 3, drum_m: 0).send().text_at("working_end") == "b"
    expect refit(drum_m: 0.1).send().json_at("remaining_m") == "96.9"
    rope = report()
    expect rope.int_at("offcuts.size") == 2
    expect rope.json_at("offcuts.0.marks") == `{"from_m":97.0,"to_m":100.0}`
    expect rope.json_at("offcuts.1.marks") == `{"from_m":0.0,"to_m":0.1}`
    expect report("/log").json_at("entries.1.event")
      == `{"type":"refit","trim_working_m":0.0,"trim_drum_m":0.0,"reversed":true}`
  })
}

test "a late refit counts no haul on a half-refitted rope" {
  with_rope(() => {
    haul(50, 30).at(past("10:00")).save()
    late = refit(working_m: 10, drum_m: 5, reversed: true).at(past("07:00"))
    late.save()
    expect wear() == "0-20=0 20-40=6 40-55=0 55-75=6 75-85=0"
    expect next_inspections() == "20-30=6 30-40=6"
    expect late.refusal() == "409 already_entered"
  })
}

test "a refit that's refused does none of its work" {
  with_rope(() => {
    haul(50, 30).at(past("10:00")).save()
    for bad in [
      refit(),
      refit(working_m: 0, drum_m: 0, reversed: false),
      refit(working_m: -1, reversed: true),
      refit(drum_m: 1.05),
      refit(drum_m: 10000.1),
    ] {
      expect bad.send().status() == 400
    }

    expect is_unknown_name(refit(drum_m: 1).set("reverse", "true").send(), "reverse")
    turn = refit(reversed: true)
    expect turn.on("other").send().status() == 404
    expect turn.by(winch()).send().status() == 403

    expect refit(working_m: 60, drum_m: 40).refusal() == "409 nothing_left"
    expect refit(working_m: 30, drum_m: 20.1).at(past("07:00")).refusal() == "409 rope_too_short"
    expect turn.at(past("05:00")).refusal() == "409 out_of_order"
    expect turn.at(Clock.now() + 6m).refusal() == "409 in_future"
    haul(50, 30).at(Clock.now() + 4m).save()
    expect turn.refusal() == "409 clock_behind"

    rope = report()
    expect rope.json_at("remaining_m") == "100.0" and rope.text_at("working_end") == "a"
    expect rope.int_at("offcuts.size") == 0 and log_size() == 1
  })
}

test "whatever fails, a refit is made whole or not at all, and a retry doesn't repeat it" {
  with_rope(() => {
    keyed = refit(working_m: 10, drum_m: 5, reversed: true).with_key("refit-1")
    _ = simulate(() => keyed.send())
    rope = report()
    (length, end) = (rope.json_at("remaining_m"), rope.text_at("working_end"))
    outcome = "{length} {end} {rope.int_at("offcuts.size")} {log_size()}"
    expect outcome is "100.0 a 0 1" | "85.0 b 2 2"

    expect keyed.send().json_at("remaining_m") == "85.0" and log_size() == 2
  })
}

test "when a haul and two tries at the refit before it are posted together, it's made once" {
  with_rope(() => {
    late = refit(working_m: 10, drum_m: 5, reversed: true).at(past("07:00"))
    posts = [haul(50, 30).at(past("10:00")), late, late]
    statuses = simulate(only: [], () => tasks.map_index(3, i => posts[i].send().status()))

    // If the haul went first, the pieces that it was put on keep what they were given.
    expect statuses[0] == 201 and statuses.sorted() == [201, 201, 409]
    expect wear() is "0-20=0 20-40=6 40-85=0" | "0-20=0 20-40=6 40-55=0 55-75=6 75-85=0"
    expect next_inspections() == "20-30=6 30-40=6"
  })
}

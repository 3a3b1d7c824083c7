// The wear that a haul adds, and hauls that are refused or sent again.
import tasks
import server/scenarios { anonymous, wait }
import ./crew {
  cut, haul, haul_through, layout, light, new_rope, past, pulley, quiet_moment, report, reversal,
  wear, with_rope, with_server,
}

with scenarios

test "wear stays with its piece of rope through cuts and reversals" {
  with_rope(() => {
    haul(50, 30, light).save()
    expect wear() == "0-20=0 20-40=1 40-100=0"
    cut("working", 5).save()
    expect wear() == "0-15=0 15-35=1 35-95=0"
    haul(50, 30, tension_kn: 120).save()  // That's just enough for the second row.
    expect wear() == "0-15=0 15-20=1 20-35=7 35-40=6 40-95=0"
    reversal().save()
    expect wear() == "0-55=0 55-60=6 60-75=7 75-80=1 80-95=0"
    cut("drum", 18).save()
    expect wear() == "0-55=0 55-60=6 60-75=7 75-77=1"
    expect report("/wear").json_at("stretches.3.marks") == `{"from_m":23.0,"to_m":25.0}`
  })
}

test "each pulley wears the rope on the way out and on the way back, even one at the drum" {
  with_rope(() => {
    layout([pulley(0), pulley(10)]).at(past("07:00")).save()
    haul_through("30 50 30").at(past("08:00")).save()
    expect wear() == "0-20=0 20-30=12 30-40=24 40-50=12 50-100=0"
  })
}

test "a haul that can't have happened is refused" {
  with_server(() => {
    expect haul(50, 30).at(Clock.now()).send().status() == 404
    early = quiet_moment()
    new_rope().save()
    expect haul(50, 30).at(early).refusal() == "409 before_installation"
    expect haul(50, 30).at(Clock.now() + 6m).refusal() == "409 in_future"
    expect haul(101, 30).refusal() == "409 rope_too_short"
    expect haul(50, -2).send().status() == 400
    expect anonymous().post("/ropes/main/hauls", "\{}").status() == 401
    expect wear() == "0-100=0"
    haul(100, 0, light).at(Clock.now() + 4m).save()
    expect wear() == "0-90=1 90-100=0"
  })
}

test "a haul that's sent again counts once, even weeks later" {
  with_rope(() => {
    started = quiet_moment()
    haul(50, 30).at(started).save()
    wait(24h * 20)
    expect haul(50, 30).at(started).send().status() == 200
    expect haul(50, 20).at(started).refusal() == "409 haul_differs"
    expect wear() == "0-20=0 20-40=6 40-100=0"
  })
}

test "a haul is known by its start, whatever its idempotency key" {
  with_rope(() => {
    keyed = haul(50, 30).with_key("haul-1")
    (first, second) = (quiet_moment(), quiet_moment())
    keyed.at(first).save()
    expect keyed.at(first).send().status() == 200
    keyed.at(second).save()
    expect wear() == "0-20=0 20-40=12 40-100=0"
  })
}

test "a haul is known by the moment of its start, in whatever zone that's written" {
  with_rope(() => {
    (in_utc, in_new_zealand) = (`"2027-01-05T08:00:00Z"`, `"2027-01-05T21:00:00+13:00"`)
    haul(50, 30).set("started_at", in_utc).save()
    expect haul(50, 30).set("started_at", in_new_zealand).send().status() == 200
    expect haul(50, 20).set("started_at", in_new_zealand).refusal() == "409 haul_differs"
    expect wear() == "0-20=0 20-40=6 40-100=0"
  })
}

test "whatever fails, an acknowledged haul is kept, and a retry doesn't count it twice" {
  set_time_limit(120s)
  with_rope(() => {
    hauls = [haul(50, 30).at(quiet_moment()), haul(50, 30).at(quiet_moment())]

    // The third request repeats the first, at the same time.
    replies = simulate(() => tasks.map_index(3, i => hauls[i % 2].send()))
    for i, reply in replies {
      status = hauls[i % 2].send().status()
      if reply.end is :status(200 | 201) { expect status == 200 }
    }

    expect wear() == "0-20=0 20-40=12 40-100=0"
  })
}

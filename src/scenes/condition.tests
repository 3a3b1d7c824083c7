// A rope's `peak_wear`, `used_percent` and `condition`.
import tasks
import server/scenarios { kill, start }
import ./crew {
  at_a_glance, condition_in, cut, haul, inspection, light, new_rope, on_all_pages, past, refit,
  report, reversal, row, wear, wear_table, winch, with_rope, with_server,
}

with scenarios

test "a new rope is good, and is one to watch from 80 percent" {
  with_rope(() => {
    expect at_a_glance() == "0 0 good"
    haul(50, 30).save(times: 13)
    haul(50, 30, light).save()
    expect at_a_glance() == "79 79 good"
    haul(50, 30, light).save()
    expect at_a_glance() == "80 80 watch"
  })
}

test "a rope says stop from 100 percent, and still takes hauls" {
  with_rope(() => {
    haul(50, 30).save(times: 16)
    haul(50, 30, light).save(times: 3)
    expect at_a_glance() == "99 99 watch"
    haul(50, 30, light).save()
    expect at_a_glance() == "100 100 stop"
    haul(50, 30).save()
    expect at_a_glance() == "106 106 stop"
  })
}

test "a rope's percentage is rounded down" {
  with_rope(discard_at: 301, () => {
    haul(50, 30).save(times: 40)
    expect at_a_glance() == "240 79 good"
    haul(50, 30, light).save()
    expect at_a_glance() == "241 80 watch"
    haul(50, 30).save(times: 9)
    haul(50, 30, light).save(times: 5)
    expect at_a_glance() == "300 99 watch"
  })
}

test "a rope with a failed stretch says stop whatever its wear, until all of that is cut off" {
  with_rope(() => {
    inspection(0, 5, "failed").save()
    expect at_a_glance() == "0 0 stop"
    haul(50, 30).save(times: 14)
    inspection(0, 100, "passed").save()
    reversal().save()
    expect at_a_glance() == "84 84 stop"
    cut("drum", 4.9).save()
    expect at_a_glance() == "84 84 stop"
    cut("drum", 0.1).save()
    expect at_a_glance() == "84 84 watch"
  })
}

test "offcuts don't count in a rope's condition, and a post's reply doesn't give it" {
  with_rope(() => {
    haul(50, 30).save(times: 5)
    haul(40, 30).save(times: 12)
    expect wear() == "0-20=0 20-30=102 30-40=30 40-100=0"
    expect at_a_glance() == "102 102 stop"

    expect cut("working", 29.9).send().body
      == `{"id":"main","original_m":100.0,"remaining_m":70.1,"removed_m":29.9,"working_end":"a"}`
    expect at_a_glance() == "102 102 stop"

    expect refit(working_m: 0.1, reversed: true).send().body
      == `{"id":"main","original_m":100.0,"remaining_m":70.0,"removed_m":30.0,"working_end":"b"}`
    expect at_a_glance() == "30 30 good"
    rope = report()
    expect rope.int_at("offcuts.0.peak_wear") == 102 and rope.int_at("offcuts.1.peak_wear") == 102
  })
}

test "a rope's condition goes by its latest table" {
  with_rope(() => {
    haul(50, 30).save(times: 10)
    expect at_a_glance() == "60 60 good"
    for (discard_at, shown) in [(75, "60 80 watch"), (60, "60 100 stop"), (1000, "60 6 good")] {
      wear_table(discard_at).save()
      expect at_a_glance() == shown
    }

    wear_table(discard_at: 50).at(Clock.now() + 4m).save()
    expect at_a_glance() == "60 120 stop"
  })
}

test "a rope's condition goes by the wear map, even where a late table shows less true wear" {
  with_rope(() => {
    haul(50, 30).save(times: 10)
    wear_table(discard_at: 70, [row(20, 1)]).at(past("07:00")).save()
    expect at_a_glance() == "60 85 watch"
  })
}

test "the list gives each rope its own condition, in order of id, and after a restart" {
  with_server(() => {
    for id in ["a", "b", "c"] { new_rope(id).save() }
    haul(50, 30).on("a").save(times: 17)
    haul(50, 30).on("c").save(times: 14)
    for _ in 0..2 {
      expect on_all_pages("/ropes", "ropes", "id") == ["a", "b", "c"]
      expect ["a", "b", "c"].map(id => at_a_glance(id))
        == ["102 102 stop", "0 0 good", "84 84 watch"]
      kill()
      start([])
    }

    // Nor does one rope's table stand in for another's.
    wear_table(discard_at: 50).on("c").save()
    expect at_a_glance("a") == "102 102 stop" and at_a_glance("c") == "84 168 stop"
  })
}

test "a list that's read during a haul and a new table shows a state that the rope was in" {
  with_rope(discard_at: 7, () => {
    haul(50, 30).at(past("09:00")).save()
    replies = simulate(only: [], () => tasks.map_index(2, i => {
      if i == 0 { return winch().get("/ropes") }
      haul(50, 30).at(past("10:00")).save()
      wear_table(discard_at: 50).with_key("table-1").send()
    }))

    // The old wear with the new table would be "6 12 good".
    expect condition_in(replies[0], "ropes.0.") is "6 85 watch" | "12 171 stop" | "12 24 good"
    expect condition_in(winch().get("/ropes/main")) == "12 24 good"
  })
}

// Hauls that are posted after a later entry, and entries that are posted after a later haul.
import tasks
import server/scenarios { kill, start }
import ./crew {
  cut, haul, inspection, layout, light, next_inspections, past, pulley, quiet_moment, report,
  reversal, wear, with_rope,
}

with scenarios

fn haul_then_trim_and_move_block() {
  haul(50, 30).at(past("10:00")).save()
  cut("working", 10).at(past("07:00")).save()
  layout([pulley(20)]).at(past("07:30")).save()
}

test "a haul that arrives late goes by the rope and the pulleys of its own time" {
  with_rope(() => {
    started = quiet_moment()
    cut("working", 30).save()
    reversal().save()
    layout([]).save()
    haul(90, 30, light).at(started).save()
    expect wear() == "0-20=0 20-70=1"
  })
}

test "a late haul wears the offcut of a cut that came after it" {
  with_rope(() => {
    cut("working", 30).at(past("09:00")).save()
    expect report().int_at("offcuts.0.peak_wear") == 0
    haul(50, 30).at(past("08:00")).save()
    expect report().int_at("offcuts.0.peak_wear") == 6
    expect wear() == "0-10=6 10-70=0"
  })
}

test "a late haul doesn't undo an inspection that came after it" {
  with_rope(() => {
    inspection(20, 30, "passed").at(past("12:00")).save()
    haul(40, 30).at(past("08:00")).save()
    haul(70, 60, light).at(past("09:00")).save()
    expect wear() == "0-20=0 20-30=6 30-50=0 50-60=1 60-100=0"
    expect next_inspections() == "50-60=1"
  })
}

test "an inspection covers a late haul on its own pieces, across a cut and a reversal" {
  with_rope(() => {
    cut("working", 10).at(past("10:00")).save()
    reversal().at(past("10:30")).save()
    inspection(70, 80, "passed").at(past("12:00")).save()
    haul(50, 30).at(past("08:00")).save()
    expect wear() == "0-60=0 60-80=6 80-90=0"
    expect next_inspections() == "60-70=6"
  })
}

test "each piece goes by its own latest inspection" {
  with_rope(() => {
    inspection(20, 40, "passed").at(past("09:00")).save()
    inspection(20, 30, "passed").at(past("12:00")).save()
    haul(50, 30).at(past("10:00")).save()
    haul(50, 30, light).at(past("08:00")).save()
    expect wear() == "0-20=0 20-40=7 40-100=0"
    expect next_inspections() == "30-40=6"
  })
}

test "a haul at the very time of an entry comes after it, whichever is posted first" {
  with_rope(() => {
    haul(50, 30, light).at(past("08:00")).save()
    reversal().at(past("08:00")).save()
    expect wear() == "0-20=0 20-40=1 40-60=0 60-80=1 80-100=0"

    reversal().at(past("09:00")).save()
    haul(20, 10, light).at(past("09:00")).save()
    expect wear() == "0-10=1 10-20=0 20-40=1 40-60=0 60-80=1 80-100=0"
  })
}

test "an inspection doesn't cover a haul that started at its very time" {
  with_rope(() => {
    inspection(20, 30, "passed").at(past("12:00")).save()
    haul(40, 30, light).at(past("12:00")).save()
    haul(40, 30).at(past("08:00")).save()
    expect wear() == "0-20=0 20-30=7 30-100=0"
    expect next_inspections() == "20-30=1"
  })
}

test "an inspection that's entered late doesn't cover the hauls that came after it" {
  with_rope(() => {
    haul(40, 30).at(past("08:00")).save()
    haul(40, 30, light).at(past("10:00")).save()
    inspection(0, 100, "passed").at(past("09:00")).save()
    expect next_inspections() == "20-30=1"
  })
}

test "a cut that's entered late puts later hauls on the right pieces, and takes no wear back" {
  with_rope(() => {
    haul(20, 10, light).at(past("08:00")).save()
    haul(50, 30, light).at(past("10:00")).save()
    expect wear() == "0-10=1 10-20=0 20-40=1 40-100=0"
    cut("working", 5).at(past("09:00")).save()
    expect wear() == "0-5=1 5-15=0 15-40=1 40-95=0"
  })
}

test "a piece that turns out not to have bent keeps its wear, but needs no inspection" {
  with_rope(() => {
    haul(50, 30).at(past("10:00")).save()
    layout([pulley(20)]).at(past("07:00")).save()
    expect wear() == "0-10=0 10-40=6 40-100=0"
    expect next_inspections() == "10-20=6 20-30=6"
  })
}

test "two late entries don't count a haul twice" {
  with_rope(() => {
    haul_then_trim_and_move_block()
    expect wear() == "0-10=0 10-40=6 40-90=0"
    expect next_inspections() == "10-20=6 20-30=6"
  })
}

test "a haul adds its full wear to a piece whose wear is overstated" {
  with_rope(() => {
    haul_then_trim_and_move_block()
    haul(60, 50, light).at(past("11:00")).save()
    expect wear() == "0-10=0 10-30=6 30-40=7 40-90=0"
    expect next_inspections() == "10-20=6 20-30=6 30-40=1"
  })
}

test "a pulley that's taken off and put back, both entered late, bends the rope once" {
  with_rope(() => {
    haul(50, 30).at(past("10:00")).save()
    layout([]).at(past("07:00")).save()
    layout([pulley(10)]).at(past("07:30")).save()
    expect wear() == "0-20=0 20-40=6 40-100=0"
    expect next_inspections() == "20-30=6 30-40=6"
  })
}

test "two late reversals don't count a haul twice, with a restart between them" {
  with_rope(() => {
    haul(50, 30).at(past("10:00")).save()
    reversal().at(past("07:00")).save()
    kill()
    start([])
    reversal().at(past("07:30")).save()
    expect wear() == "0-20=0 20-40=6 40-60=0 60-80=6 80-100=0"
    expect next_inspections() == "20-30=6 30-40=6"
  })
}

test "when a haul and the reversal before it are posted together, the right pieces wear" {
  with_rope(() => {
    posts = [haul(50, 30, light).at(past("10:00")), reversal().at(past("07:00"))]
    statuses = simulate(only: [], () => tasks.map_index(2, i => posts[i].send().status()))

    // If the haul went first, the other end keeps what it was given.
    expect statuses == [201, 201]
    expect wear() is "0-20=0 20-40=1 40-100=0" | "0-20=0 20-40=1 40-60=0 60-80=1 80-100=0"
  })
}

test "hauls and entries that are posted together leave the same stretches to inspect" {
  with_rope(() => {
    _ = simulate(only: [], () => tasks.map_index(3, i => match i {
      0 => haul(50, 30).at(past("08:00")).save()
      1 => haul(40, 30, light).at(past("10:00")).save()
      else => {
        reversal().at(past("07:00")).save()
        inspection(20, 35, "passed").at(past("09:00")).save()
      }
    }))

    expect next_inspections() == "30-40=6 20-30=1"
  })
}

// Entries without `at`, when the winch's clock is fast or the server's is slow.
import tasks
import server/scenarios { move_clock, wait }
import ./crew {
  Work, cut, flagged, haul, inspection, layout, light, log_size, new_rope, next_inspections, past,
  pulley, refusal, reversal, wear, with_rope,
}

with scenarios

// How far the server's clock is set back, in minutes.
type Setback = Int where 0 <= it <= 3_000

test "an entry without a time waits until the clock has passed the rope's latest haul" {
  with_rope(() => {
    new_rope("spare").save()
    ahead = Clock.now() + 4m
    haul(50, 30).at(ahead).save()
    for work in Work.all {
      reply = work.post().with_key(work.name).send()
      expect refusal(reply) == "409 clock_behind"
      expect reply.contains("{ahead}") and reply.contains("Check the clocks")
    }

    expect log_size() == 1 and wear() == "0-20=0 20-40=6 40-100=0"
    reversal().on("spare").save()

    wait(5m)
    reversal().with_key(Work.reversal.name).save()
    expect wear() == "0-60=0 60-80=6 80-100=0"
    expect next_inspections() == "60-70=6 70-80=6"
  })
}

test "a failed inspection doesn't wait for the clock, and nor does an entry with a time" {
  with_rope(() => {
    ahead = Clock.now() + 4m
    haul(50, 30).at(ahead).save()
    inspection(0, 5, "failed").save()
    expect flagged() == "0-5"
    reversal().at(ahead + 1s).save()
    expect flagged() == "95-100" and wear() == "0-60=0 60-80=6 80-100=0"
  })
}

test "an entry without a time is taken just if the clock is past every haul" (
  work: Work,
  minutes: Setback,
) {
  with_rope(() => {
    haul(70, 60, light).at(past("08:00")).save()

    // The store's time stands still if the clock lands up to a minute before its last change. So
    // this haul is older than that.
    started = Clock.now() - 90s
    haul(50, 30).at(started).save()
    move_clock(-1m * minutes)

    reply = work.post().with_key("work-1").send()
    if minutes <= 1 {
      expect reply.status() == 201 and log_size() == 2
    } else {
      expect refusal(reply) == "409 clock_behind"
      expect reply.contains("{started}") and log_size() == 1
      expect wear() == "0-20=0 20-40=6 40-50=0 50-60=1 60-100=0"
    }
  })
}

test "an entry without a time goes by the last entry's, if that's ahead of the clock" {
  with_rope(() => {
    ahead = Clock.now() + 4m
    haul(50, 30).at(ahead).save()

    // A haul comes after an entry with the very same time.
    layout([pulley(10)]).at(ahead).save()
    expect reversal().refusal() == "409 clock_behind"
    layout([]).at(ahead + 1s).save()
    reversal().save()
    expect wear() == "0-60=0 60-80=6 80-100=0"
  })
}

test "a wrong clock is reported with the latest haul, before any is counted again" {
  with_rope(() => {
    latest = Clock.now() + 4m
    haul(50, 30).at(latest).save()
    haul(95, 90, light).at(latest - 1m).save()
    reply = cut("drum", 10).send()
    expect refusal(reply) == "409 clock_behind" and reply.contains("{latest}")
  })
}

test "when a fast clock's haul and a reversal are posted together, only one stretch wears" {
  with_rope(() => {
    posts = [haul(50, 30).at(Clock.now() + 4m), reversal()]
    replies = simulate(only: [], () => tasks.map_index(2, i => posts[i].send()))
    expect replies[0].status() == 201
    expect replies[1].status() == 201 or refusal(replies[1]) == "409 clock_behind"
    expect wear() == "0-20=0 20-40=6 40-100=0"
  })
}

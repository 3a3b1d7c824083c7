// An entry that's sent again, with the same `at` or the same idempotency key.
import server/scenarios { move_clock, power_loss, start, wait }
import ./crew { Work, cut, log_size, quiet_moment, refusal, report, reversal, with_rope }

with scenarios

type Retry = by_time | by_key
type Days = Int where 0 <= it <= 10_000

test "whatever fails, a retry doesn't cut the rope twice" {
  with_rope(() => {
    keyed = cut("working", 10).with_key("cut-1")
    _ = simulate(() => keyed.send())
    keyed.save()
    expect report().json_at("remaining_m") == "90.0"
  })
}

test "a cut that's retried by its key after a weekend is made once" {
  with_rope(() => {
    keyed = cut("working", 10).with_key("cut-1")
    keyed.save()
    wait(64h)
    keyed.save()
    expect report().json_at("remaining_m") == "90.0"
  })
}

test "a cut that's sent again is known as a repeat, even after a later entry" {
  with_rope(() => {
    dated = cut("working", 10).at(quiet_moment())
    dated.save()
    reversal().save()
    expect dated.refusal() == "409 already_entered"
    expect report().json_at("remaining_m") == "90.0"
  })
}

test "a retry makes no second entry, however late it comes" (
  work: Work,
  retry: Retry,
  days: Days,
  restarts: Bool,
) {
  with_rope(() => {
    post = match retry {
      :by_time => work.post().at(quiet_moment())
      :by_key => work.post().set("at", "null").with_key("work-1")
    }

    first = post.send()
    expect first.status() == 201

    move_clock(24h * days)
    wait(1m)
    cut("drum", 1).save()
    if restarts {
      power_loss()
      start([])
    }

    again = post.send()
    expect log_size() == 3
    match retry {
      :by_time => expect refusal(again) == "409 already_entered"
      :by_key => expect again.status() == 201 and again.body == first.body
    }
  })
}

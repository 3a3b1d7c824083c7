// An entry that's sent again, with the same `at` or the same idempotency key.
import server/scenarios { move_clock, power_loss, start, wait }
import ./crew {
  Post, Work, cut, log_size, on_all_pages, past, quiet_moment, refit, refusal, report, reversal,
  signed_in, with_rope,
}

with scenarios

type Retry = by_time | by_key
type Days = Int where 0 <= it <= 10_000

// Sends a post that has to get 201, and returns the `remaining_m` of its reply.
fn remaining_after(post: Post) -> Text {
  reply = post.send()
  expect reply.status() == 201
  reply.json_at("remaining_m")
}

test "whatever fails, a retry doesn't cut the rope twice" {
  with_rope(() => {
    keyed = cut("working", 10).with_key("cut-1")
    _ = simulate(() => keyed.send())
    keyed.save()
    expect report().json_at("remaining_m") == "90.0"
  })
}

test "a cut that's retried by its key after a weekend is made once" {
  with_rope(() => {
    keyed = cut("working", 10).with_key("cut-1")
    keyed.save()
    wait(64h)
    keyed.save()
    expect report().json_at("remaining_m") == "90.0"
  })
}

test "a cut that's sent again is known as a repeat, even after a later entry" {
  with_rope(() => {
    dated = cut("working", 10).at(quiet_moment())
    dated.save()
    reversal().save()
    expect dated.refusal() == "409 already_entered"
    expect report().json_at("remaining_m") == "90.0"
  })
}

test "a retry makes no second entry, however late it comes" (
  work: Work,
  retry: Retry,
  days: Days,
  restarts: Bool,
) {
  with_rope(() => {
    post = match retry {
      :by_time => work.post().at(quiet_moment())
      :by_key => work.post().set("at", "null").with_key("work-1")
    }

    first = post.send()
    expect first.status() == 201

    move_clock(24h * days)
    wait(1m)
    cut("drum", 1).save()
    if restarts {
      power_loss()
      start([])
    }

    again = post.send()
    expect log_size() == 3
    match retry {
      :by_time => expect refusal(again) == "409 already_entered"
      :by_key => expect again.status() == 201 and again.body == first.body
    }
  })
}

test "an idempotency key belongs to one foreman, and to one request of theirs" {
  with_rope(() => {
    first = cut("working", 10).with_key("cut-1")
    second = cut("working", 10).by(signed_in("aroha")).with_key("cut-1")
    expect remaining_after(first) == "90.0"
    expect cut("working", 5).with_key("cut-1").refusal() == "409 key_reused"
    expect remaining_after(second) == "80.0"
    expect remaining_after(first) == "90.0"

    expect report().json_at("remaining_m") == "80.0"
    expect on_all_pages("/ropes/main/log", "entries", "event.type") == ["installed", "cut", "cut"]
    expect on_all_pages("/ropes/main/log", "entries", "by") == ["hemi", "hemi", "aroha"]
  })
}

test "a cut and a refit with the same time and effect are both done, but each only once" {
  with_rope(() => {
    posts = [cut("working", 10).at(past("07:00")), refit(working_m: 10).at(past("07:00"))]
    for post in posts { post.save() }
    for post in posts { expect post.refusal() == "409 already_entered" }

    rope = report()
    expect rope.json_at("remaining_m") == "80.0" and rope.int_at("offcuts.size") == 2
    expect rope.json_at("offcuts.0.marks") == `{"from_m":0.0,"to_m":10.0}`
    expect rope.json_at("offcuts.1.marks") == `{"from_m":10.0,"to_m":20.0}`
  })
}

// What a what-if says of a rope, as it is and after a trim or a reversal.
import server/scenarios { Reply }
import ./crew {
  cut, haul, inspection, light, listed, log_size, new_rope, past, plans, prospects, refusal, report,
  slack, wear, with_rope,
}

with scenarios

fn what_if(query: Str = "") -> Reply { report("/what-if?{query}") }

test "a what-if shows where the wear would lie and fall, and changes nothing" {
  with_rope(discard_at: 150, () => {
    expect what_if().json_at("as_is.hauls_left") == "null"
    haul(40, 30).save(times: 5)

    reply = what_if("trim_working_m=10&hauls=2")
    expect reply.int_at("hauls_replayed") == 2
    expect listed(reply, "as_is.worst", ["peak_wear"]) == "20-30=30"
    expect listed(reply, "as_is.busiest", ["peak_wear", "added_wear"]) == "20-30=30=12"
    expect reply.int_at("as_is.hauls_left") == 20
    expect listed(reply, "changed.worst", ["peak_wear"]) == "10-20=30"
    expect listed(reply, "changed.busiest", ["peak_wear", "added_wear"]) == "20-30=0=12"
    expect reply.int_at("changed.hauls_left") == 25

    expect listed(what_if("reversed=true"), "changed.worst") == "70-80"
    expect what_if("reversed=true&trim_drum_m=50").int_at("changed.hauls_left") == 20
    expect wear() == "0-20=0 20-30=30 30-100=0"
    expect log_size() == 1
  })
}

test "a what-if says when a trim leaves a failed stretch, or too little rope" {
  with_rope(() => {
    haul(90, 80, light).save()
    haul(40, 30, light).save()
    inspection(10, 20, "failed").save()
    expect listed(what_if("trim_working_m=19.9"), "changed.flagged") == "0-0.1"
    expect what_if("trim_working_m=19.9").int_at("changed.hauls_left") == 0

    reply = what_if("trim_working_m=20")
    expect listed(reply, "changed.flagged") == "" and reply.int_at("changed.hauls_left") == 0
    expect reply.int_at("as_is.hauls_out_of_reach") == 0
    expect reply.int_at("changed.hauls_out_of_reach") == 1
    expect what_if("trim_working_m=19.9&hauls=1").int_at("changed.hauls_left") == 0
    expect what_if("trim_working_m=20&hauls=1").int_at("changed.hauls_left") == 100
    expect refusal(what_if("trim_working_m=60&trim_drum_m=40")) == "409 nothing_left"
  })
}

test "a what-if replays its own rope's latest hauls by time, with the busiest stretch first" {
  with_rope(() => {
    new_rope("spare").save()
    haul(70, 60, light).save()
    haul(40, 30, light).save()
    haul(90, 80).save()
    haul(70, 60, light).save()
    haul(20, 10, light).at(past("08:00")).save()
    haul(60, 50, light).on("spare").save()
    inspection(0, 100, "passed").save()

    reply = what_if("hauls=3")
    expect listed(reply, "as_is.busiest", ["added_wear"]) == "70-80=6 50-60=1 20-30=1"
    expect listed(reply, "as_is.worst", ["peak_wear"]) == "70-80=6 50-60=2 0-10=1 20-30=1"
    expect listed(what_if("hauls=3&count=1"), "as_is.busiest") == "70-80"
  })
}

test "a trim that puts a haul out of reach leaves no hauls" {
  with_rope(discard_at: 1000, () => {
    haul(90, 70).save()
    haul(50, 30, light).save()
    expect prospects("trim_drum_m=10") == "331/0 331/0"
    expect prospects("trim_drum_m=10.1") == "331/0 0/1"
    expect prospects("trim_drum_m=60") == "331/0 0/2"
    expect prospects("trim_drum_m=10.1&hauls=1") == "999/0 999/0"
  })
}

test "a slack haul needs its rope too, in a what-if and in trim plans" {
  with_rope(() => {
    haul(90, 70, slack).save()
    haul(50, 30).save()
    expect prospects("trim_drum_m=10") == "31/0 31/0"
    expect prospects("trim_drum_m=10.1") == "31/0 0/1"

    inspection(89, 90, "failed").save()
    expect plans("unreversed") == "null null" and plans("reversed") == "null null"
  })
}

test "a haul that's already out of reach doesn't count against a trim" {
  with_rope(discard_at: 1000, () => {
    haul(90, 70).save()
    haul(50, 30, light).save()
    cut("drum", 15).save()
    expect prospects("trim_drum_m=35") == "999/1 999/1"
    expect prospects("trim_drum_m=35.1") == "999/1 0/2"
  })
}

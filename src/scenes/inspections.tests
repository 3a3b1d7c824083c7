// Flags, the worst stretches, and where to inspect next.
import server/scenarios { power_loss, start }
import ./crew {
  cut, flagged, haul, inspection, light, listed, next_inspections, report, reversal, with_rope,
}

with scenarios

fn worst(query: Str = "") -> Text {
  listed(report("/worst?{query}"), "stretches", ["peak_wear", "worn_out", "flagged"])
}

test "a stretch that failed stays flagged, with no wear, after a pass, a reversal and a cut" {
  with_rope(() => {
    inspection(10, 20, "failed").save()
    inspection(0, 100, "passed").save()
    expect flagged() == "10-20"
    reversal().save()
    inspection(0, 1, "failed").save()
    expect flagged() == "0-1 80-90"
    cut("drum", 15).save()
    cut("drum", 5).save()
    cut("drum", 2).save()
    power_loss()
    start([])
    expect flagged() == "0-1"
    expect listed(report("/wear"), "flagged") == "0-1"

    expect report().json_at("offcuts.1")
      == `{"marks":{"from_m":15.0,"to_m":20.0},"length_m":5.0,"peak_wear":0,"flagged":true}`
    expect report().json_at("offcuts.2.flagged") == "false"
  })
}

test "an inspection has to be of rope that's there" {
  with_rope(() => {
    expect inspection(20, 20, "failed").send().status() == 400
    expect inspection(20, 10, "failed").send().status() == 400
    expect inspection(90, 101, "failed").refusal() == "409 rope_too_short"
    expect flagged() == ""
  })
}

test "the worst stretches are those that failed, and then the most worn" {
  with_rope(() => {
    expect worst() == ""
    haul(45, 43).save(times: 16)
    haul(50, 30, light).save()
    expect worst() == "30-40=97=false=false 20-30=1=false=false"
    haul(44, 43, light).save(times: 3)
    inspection(71, 72, "failed").save()
    inspection(98, 99, "failed").save()
    expect worst("section_m=50") == "50-100=0=false=true 0-50=100=true=false"

    shortest = report("/worst?count=1")
    expect listed(shortest, "stretches") == "70-80" and listed(shortest, "flagged") == "71-72 98-99"
    expect report("/worst").json_at("stretches.2.peak_at_m") == "33.0"
    expect report("/worst?section_m=0").status() == 400
  })
}

test "the next place to inspect has worn the most since it was looked at" {
  with_rope(() => {
    haul(40, 30).save()
    haul(70, 60, light).save()
    expect next_inspections() == "20-30=6 50-60=1"
    inspection(20, 29, "passed").save()
    expect next_inspections() == "20-30=6 50-60=1"
    inspection(29, 30, "passed").save()
    expect next_inspections() == "50-60=1"
    haul(40, 30, light).save()
    reversal().save()
    expect next_inspections() == "70-80=1 40-50=1"
  })
}

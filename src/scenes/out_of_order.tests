// Entries that can't go in the log at their own time, and the advice that the foreman gets.
import json
import server/scenarios
import ./crew {
  Work, at_a_glance, cut, flagged, haul, inspection, listed, log_size, new_rope, past, refusal,
  report, reversal, with_rope,
}

with scenarios

// When an inspection was made, in microseconds from some work that wasn't written up.
table Timing | micros: Int {
  earlier    | -60_000_000
  tied       | 0
  just_after | 1
  later      | 3_600_123_456
}

type Metre = Int where 0 <= it < 85
data Finding { timing: Timing, metre: Metre, has_failed: Bool, is_of_spare: Bool }
type Findings = List<Finding> where it.size <= 5

test "an entry is refused if its time can't be right, or it's a repeat" {
  with_rope(() => {
    haul(90, 30).at(past("10:00")).save()
    reversal().at(past("08:00")).save()
    expect reversal().at(past("08:00")).refusal() == "409 already_entered"
    expect reversal().at(past("07:00")).refusal() == "409 out_of_order"
    expect reversal().at(Clock.now() + 6m).refusal() == "409 in_future"
    expect cut("drum", 10.1).at(past("08:00")).refusal() == "409 rope_too_short"
    cut("drum", 10).at(past("08:00")).save()
    expect log_size() == 3
  })
}

test "new work that looks like a repeat is told to take a later time, and is then flagged" {
  with_rope(() => {
    failed = inspection(0, 5, "failed")
    failed.at(past("08:00")).save()
    reversal().at(past("08:00")).save()
    reply = failed.at(past("08:00")).send()
    expect refusal(reply) == "409 already_entered"
    expect reply.contains("new work, give it a later `at`")
    failed.at(past("08:00") + 1s).save()
    expect flagged() == "0-5 95-100"
  })
}

test "an inspection that's out of order is told to go in as the rope now lies" {
  with_rope(() => {
    reversal().at(past("09:00")).save()
    reply = inspection(0, 5, "failed").at(past("08:00")).send()
    expect refusal(reply) == "409 out_of_order"
    expect reply.contains("again without `at`, measured as the rope now lies")
    inspection(95, 100, "failed").save()
    expect report().json_at("flagged.0.marks") == `{"from_m":0.0,"to_m":5.0}`
  })
}

test "work that's out of order is told the last entry's time, and how to keep a flag" {
  with_rope(() => {
    inspection(0, 5, "failed").at(past("08:00")).save()
    inspection(50, 60, "passed").at(past("09:00")).save()
    for work in [Work.cut, Work.reversal, Work.refit] {
      reply = work.post().at(past("07:00")).send()
      expect refusal(reply) == "409 out_of_order"
      expect reply.text_at("message")
        == "The log's last entry is later, at 2027-01-05T09:00:00.000Z."
          + " Post the work again with that `at`, naming the ends as they were then."
          + " 1 failed inspection is dated after the work, so fail that stretch again afterwards,"
          + " without `at`, measured as the rope now lies."
    }

    tied = cut("working", 10).at(past("08:00")).send().text_at("message")
    expect tied.contains("T09:00:00") and not tied.contains("inspection")

    cut("working", 10).at(past("09:00")).save()
    inspection(0, 5, "failed").save()
    expect at_a_glance() == "0 0 stop" and flagged() == "0-5"
    expect report().json_at("flagged.0.marks") == `{"from_m":10.0,"to_m":15.0}`
  })
}

test "a layout or a table that's out of order isn't told to fail anything again" {
  with_rope(() => {
    inspection(0, 5, "failed").at(past("08:00")).save()
    for work in [Work.layout, Work.wear_table, Work.inspection] {
      expect work.post().at(past("07:00")).send().text_at("message")
        == "The log already has a later entry."
          + " Post an inspection again without `at`, measured as the rope now lies."
    }
  })
}

test "a foreman who does as a refusal says leaves every failed stretch flagged" (
  work: Work,
  findings: Findings,
) {
  if work is :layout | :inspection | :wear_table { return }
  with_rope(() => {
    new_rope("spare").at(past("06:00")).save()
    var failed_since = List<Int>(), last_at = past("07:00")
    for number, finding in findings.sorted_by(finding => finding.timing.micros) {
      at = past("07:00") + 1us * finding.timing.micros
      verdict = if finding.has_failed { "failed" } else { "passed" }
      inspection(F64(finding.metre), F64(finding.metre + 1), verdict)
        .set("note", json.quote("{number}"))
        .on(if finding.is_of_spare { "spare" } else { "main" })
        .at(at)
        .save()
      if finding.is_of_spare or at <= past("07:00") { continue }
      last_at = at
      if finding.has_failed { failed_since.push(finding.metre) }
    }

    reply = work.post().at(past("07:00")).send()
    if last_at == past("07:00") {
      expect reply.status() == 201
      return
    }

    words = reply.text_at("message").words().list()
    told_at = words.first_where(word => word.starts_with("2027-"))?.trim_suffix(".") else ""
    told_count = words.filter_map(word => word.to_int()).first() else 0
    expect told_at == "{last_at}" and told_count == failed_since.size
    work.post().set("at", json.quote(told_at)).save()
    for metre in failed_since.last_items(told_count) {
      inspection(F64(metre), F64(metre + 1), "failed").save()
    }

    // The crew found these on the rope as it now lies, so a driver must be warned of each.
    stretches = report("/worst?section_m=1&count=1000")
    for metre in failed_since {
      expect listed(stretches, "stretches", ["flagged"]).words().has("{metre}-{metre + 1}=true")
    }
  })
}

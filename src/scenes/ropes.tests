// Installing, cutting and rigging a rope, and its log.
import tasks
import server/scenarios { kill, start }
import ./crew {
  cut, foreman, layout, new_rope, on_all_pages, pulley, report, reversal, row, wear_table,
  with_rope, with_server,
}

with scenarios

test "a rope survives a crash, and its id can't be used again" {
  with_server(() => {
    expect new_rope("main", 100.5).send().json_at("original_m") == "100.5"
    kill()
    start([])
    expect foreman().get("/ropes").text_at("ropes.0.id") == "main"
    expect report().json_at("original_m") == "100.5"
    expect foreman().get("/ropes/other").status() == 404
    expect new_rope("main", 100.5).refusal() == "409 id_taken"
  })
}

test "a rope needs a plain id, and a length in tenths of a metre" {
  with_server(() => {
    for length in [0.0, -1.0, 10.05, 10000.1] {
      expect new_rope("main", length).send().status() == 400
    }

    expect new_rope("a/b", 1).send().status() == 400
  })
}

test "remaining and removed lengths add up exactly" {
  with_rope(() => {
    cut("working", 0.1).save()
    expect reversal().send().text_at("working_end") == "b"
    expect cut("drum", 0.2).send().json_at("removed_m") == "0.3"
    expect cut("working", 99.7).refusal() == "409 nothing_left"
    expect cut("working", 0).send().status() == 400
    expect report().json_at("remaining_m") == "99.7"
  })
}

test "when two cuts want the same rope, only one is made" {
  with_rope(() => {
    replies = simulate(only: [], () => tasks.map_index(2, _ => cut("working", 60).send()))
    expect replies.map(reply => reply.status()).sorted() == [201, 409]
    expect report().json_at("remaining_m") == "40.0"
  })
}

test "a pulley is refused until the wear table has a row for it" {
  with_rope(() => {
    large = layout([pulley(80, diameter_mm: 700, name: "tail block")])
    expect large.refusal() == "409 no_wear_row"

    wear_table(discard_at: 50, [row(20, 2, up_to_mm: 700)]).save()
    large.save()
    expect wear_table(discard_at: 100).refusal() == "409 no_wear_row"

    expect report().text_at("pulleys.0.name") == "tail block"
    expect report().int_at("wear_table.discard_at") == 50
  })
}

test "the log has what was done, in order, and nothing that was refused" {
  with_rope(() => {
    cut("drum", 5).save()
    expect cut("drum", 500).refusal() == "409 nothing_left"
    reversal().save()
    log = report("/log")
    expect log.int_at("entries.size") == 3
    expect log.text_at("entries.0.by") == "hemi"
    expect log.json_at("entries.1.event") == `{"type":"cut","end":"drum","length_m":5.0}`
    expect log.text_at("entries.2.event.type") == "reversal"
    expect foreman().get("/ropes/other/log").status() == 404
  })
}

test "the pages of the ropes, and of a log, have each item once" {
  with_rope(() => {
    spares = List.filled_by(120, number => "spare-{number.zero_pad(3)}")
    for id in spares { new_rope(id, 1).save() }
    expect on_all_pages("/ropes", "ropes", "id") == ["main"] + spares

    var kinds: List<Text> = ["installed"]
    for _ in 0..60 {
      cut("drum", 0.1).save()
      reversal().save()
      kinds += ["cut", "reversal"]
    }

    expect on_all_pages("/ropes/main/log", "entries", "event.type") == kinds
  })
}

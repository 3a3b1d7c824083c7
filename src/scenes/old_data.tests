// Starting on data that an earlier release saved. Each folder has the usual rope.
import server/scenarios { checkpoint, kill, power_loss, set_disk_fault, start, wait, write_file }
import ./crew {
  at_a_glance, cut, flagged, flicker, haul, haul_through, inspection, layout, light, listed,
  next_inspections, past, pulley, refit, report, reversal, wear, with_server,
}

with scenarios

// A release that counted every sway saved this, with `flicker` as a haul that started at 08:00.
const old_flicker = embed "../../test/old_flicker/"

// A release that didn't keep true wear saved this. test/upgrade.py lists what was posted to it.
const without_true_wear = embed "../../test/old_data/"

// The scene has to start the server itself.
fn with_data(files: [(Str, [u8])], scene: fn()) {
  with_server(autostart: false, () => {
    for (name, bytes) in files { write_file("data/{name}", bytes) }
    scene()
  })
}

// Starts the server, and returns whether it logged that it couldn't rebuild the rope's true wear.
fn start_fails_to_rebuild() -> Bool {
  since = checkpoint()
  start([])
  since.was_logged("couldn't find the true wear of rope")
}

// Leaves the server running, with a rope that it hasn't rebuilt and a disk that has room again.
fn with_rope_to_rebuild(scene: fn()) {
  with_data(without_true_wear, () => {
    // The store has to record its new types before it can start on a full disk. So each try gets
    // one sync further, until it's the rebuild's that fails.
    var syncs = 0
    loop {
      set_disk_fault(:error_after(syncs))
      since = checkpoint()
      if start_fails_to_rebuild() { break }
      expect since.exit_codes() == [1]
      power_loss()
      syncs += 1
      expect syncs < 20
    }

    power_loss()
    set_disk_fault(:full)
    expect start_fails_to_rebuild()
    expect wear() == "0-10=0 10-40=6 40-50=0 50-60=1 60-90=0"
    expect next_inspections() == "10-20=6 20-30=6 30-40=6 50-60=1"
    expect haul(60, 50, light).at(past("11:00")).send().status() == 507
    set_disk_fault(:ok)
    wait(1m)
    scene()
  })
}

test "a haul that was saved before sway was ignored keeps its wear, and counts once" {
  with_data(old_flicker, () => {
    start([])
    expect wear() == "0-20=0 20-20.1=354 20.1-100=0"
    expect haul_through(flicker()).at(past("08:00")).send().status() == 200
    expect listed(report("/what-if"), "as_is.busiest", ["added_wear"]) == "20-30=354"
    reversal().at(past("07:00")).save()
    expect wear() == "0-20=0 20-20.1=354 20.1-79.9=0 79.9-80=354 80-100=0"
    expect next_inspections() == "20-30=354"
  })
}

test "an old haul and a new one are each counted again by their own rule, after a restart" {
  with_data(old_flicker, () => {
    start([])
    haul_through(flicker()).at(past("09:00")).save()
    power_loss()
    start([])
    reversal().at(past("07:00")).save()
    expect wear() == "0-20=0 20-20.1=354 20.1-79.9=0 79.9-80=354 80-100=0"
    expect next_inspections() == "20-30=354"
    expect listed(report("/what-if"), "as_is.busiest", ["added_wear"]) == "20-30=354"
  })
}

test "a rope whose rebuild can't be saved is served, takes posts, and is put right at the next start" {
  with_rope_to_rebuild(() => {
    haul(60, 50, light).at(past("11:00")).save()
    inspection(30, 50, "passed").at(past("10:30")).save()
    inspection(80, 81, "failed").save()
    cut("drum", 5).save()
    expect wear() == "0-10=0 10-40=6 40-60=1 60-85=0"
    expect next_inspections() == "10-20=6 20-30=6 40-50=1 50-60=1"

    power_loss()
    expect not start_fails_to_rebuild()
    expect wear() == "0-10=0 10-40=6 40-60=1 60-85=0"
    expect next_inspections() == "20-30=6 40-50=1"
    expect flagged() == "80-81"

    // It's only rebuilt once, so a full disk no longer matters.
    kill()
    set_disk_fault(:full)
    expect not start_fails_to_rebuild()
    expect next_inspections() == "20-30=6 40-50=1"
  })
}

test "a rope that an earlier release saved has a condition, before its rebuild and after" {
  with_rope_to_rebuild(() => {
    expect at_a_glance() == "6 0 good"
    power_loss()
    expect not start_fails_to_rebuild()
    expect at_a_glance() == "6 0 good"
  })
}

test "a late entry doesn't count a haul twice on a rope that's still to be rebuilt" {
  with_rope_to_rebuild(() => {
    // This moves the 10:00 haul back onto 10 m to 20 m, which was already charged for it.
    layout([pulley(20)]).at(past("07:30")).save()
    expect wear() == "0-10=0 10-40=6 40-50=0 50-60=1 60-90=0"
    expect next_inspections() == "10-20=6 20-30=6"
  })
}

test "a late refit doesn't count a haul twice on a rope that's still to be rebuilt" {
  with_rope_to_rebuild(() => {
    // This moves the 10:00 haul from marks 30 m to 50 m, onto 35 m to 55 m.
    refit(working_m: 5, drum_m: 5).at(past("07:30")).save()
    expect wear() == "0-5=0 5-40=6 40-45=0 45-55=1 55-80=0"
    expect next_inspections() == "20-30=6 30-40=6"
  })
}

test "a wrong clock is reported on a rope that's still to be rebuilt" {
  with_rope_to_rebuild(() => {
    haul(50, 30).at(Clock.now() + 4m).save()
    expect reversal().refusal() == "409 clock_behind"
    expect next_inspections() == "20-30=12 30-40=12 10-20=6 50-60=1"
  })
}

test "whatever fails during the first start on old data, a later one finds the true wear" {
  set_time_limit(120s)
  with_data(without_true_wear, () => {
    simulate(() => start([]))
    expect not start_fails_to_rebuild()
    layout([pulley(20)]).at(past("07:30")).save()
    expect wear() == "0-10=0 10-40=6 40-50=0 50-60=1 60-90=0"
    expect next_inspections() == "10-20=6 20-30=6"
  })
}

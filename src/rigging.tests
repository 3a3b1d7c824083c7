const crew_table = WearTable {
  rows: [
    WearRow { pulleys_up_to_mm: 600, from_kn: 100, wear: 4 },
    WearRow { pulleys_up_to_mm: 300, from_kn: 100, wear: 9 },
    WearRow { pulleys_up_to_mm: 600, from_kn: 20, wear: 1 },
  ],
  discard_at: 1000,
}

fn rigged(distances: [Distance]) -> Rigging {
  pulleys = distances.map(from_drum_m => Pulley { name: "block", from_drum_m, diameter_mm: 600 })
  Rigging { pulleys, wear_table: crew_table }
}

test "a bend costs the most of the rows that apply, in whatever order they come" {
  expect crew_table.bend_wear(600, each(-0.5, 0, 19.999)) == 0
  expect crew_table.bend_wear(600, 20) == 1
  expect crew_table.bend_wear(301, each(100, 10_000)) == 4
  expect crew_table.bend_wear(each(1, 300), 100) == 9
}

test "every pulley needs a row" {
  expect rigged([1]).has_row_for_each_pulley()
  large = Pulley { name: "large", from_drum_m: 1, diameter_mm: 601 }
  expect not Rigging { pulleys: [large], wear_table: crew_table }.has_row_for_each_pulley()
}

test "a run wears the pieces that pass each pulley" {
  run = Run { shorter: 3, longer: 6, tension: 20 }
  expect rigged([0]).wear_along([run], 6) == [0, 0, 0, 1, 1, 1]
  expect rigged([0.2]).wear_along([run], 6) == [0, 1, 1, 1, 0, 0]
  expect rigged([0.4]).wear_along([run], 6) == [1, 1, 0, 0, 0, 0]
  expect rigged([0.6, 900]).wear_along([run], 6) == [0, 0, 0, 0, 0, 0]
  expect rigged([0.4, 0.2]).wear_along([run, run], 6) == [2, 4, 2, 2, 0, 0]
}

test "a rope that stands still doesn't wear" {
  expect rigged([0.1]).wear_along([Run { shorter: 2, longer: 2, tension: 500 }], 3) == [0, 0, 0]
}

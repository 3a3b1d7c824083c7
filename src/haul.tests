test "a run is at the higher tension, between the nearest pieces" {
  haul = Haul([
    Reading { paid_out_m: 1.049, tension_kn: 5 },
    Reading { paid_out_m: 0.25, tension_kn: 90 },
    Reading { paid_out_m: 0.5, tension_kn: -1 },
  ])

  expect haul.runs()
    == [Run { shorter: 3, longer: 10, tension: 90 }, Run { shorter: 3, longer: 5, tension: 90 }]

  expect haul.fits(10) and not haul.fits(9)
}

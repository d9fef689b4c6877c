const young = Gear { start: 0, end: 3, others: 0.0 }
const middling = Gear { start: 2, end: 4, others: 0.25 }

test "a fleet counts the ages that it doesn't prefer by its liking for them" {
  sea = [F32(16), 200.0, 3000.0, 40_000.0, 4.0].map(tons => [tons; lanes.width])
  expect young.available(sea)[0] == 3216.0
  expect middling.available(sea)[0] == 43_055.0
}

test "a band ends wherever a fleet changes its net" {
  expect bands([young, middling], 6) == [
    Band { start: 0, end: 2, nets: [main_net(0), side_net(1)], is_peak: false },
    Band { start: 2, end: 3, nets: [main_net(0), main_net(1)], is_peak: true },
    Band { start: 3, end: 4, nets: [main_net(1)], is_peak: false },
    Band { start: 4, end: 6, nets: [side_net(1)], is_peak: false },
  ]
}

test "the fleets that prefer any one age all prefer one of the peaks" (spans: List<(u8, u8)>) {
  var fleets: List<Gear> = [young]
  for (from, length) in spans.first_items(5) {
    fleets.push(Gear { start: from % 8, end: from % 8 + length % 4 + 1, others: 0.5 })
  }

  peaks = bands(fleets, 12).filter(band => band.is_peak)
  for age in 0..12 {
    keen = fleets.filter(gear => gear.start <= age < gear.end)
    expect peaks.any(peak => keen.all(gear => gear.start <= peak.start < gear.end))
  }
}

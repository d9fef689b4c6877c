import sim
import ./samples

test "countries and fleets get the plain run's quotas, for a limit of any size" (parties: u8) {
  countries = samples.any_shares(parties % 6 + 1)
  fleets = countries.map(_ => samples.any_shares(1 + Sim.below(3)))
  sharing = Sharing(countries, fleets)
  var national = List.filled(countries.size, lanes.no_tons)
  var by_fleet = FleetQuotas(fleets.sum(shares => shares.size))

  // Each way of splitting is tried at both of its ends, after a year that may have used another.
  for _ in 0..2 {
    edges = [0, sharing.countries.max_quick_tons, float_share.max_tons, units.max_tons - 1]
    largest = sim.one_of(edges) + Sim.below(2)
    var limit = lanes.no_tons
    for edit tons in limit { tons = u32(Sim.below(largest + 1)) }
    limit[Sim.below(width)] = u32(largest)
    sharing.allot(limit, edit national, edit by_fleet)
    for k in 0..width {
      var expected = List<Tons>()
      for country, quota in national { expected.append(plain.split(quota[k], fleets[country])) }
      expect national.map(quota => quota[k]) == plain.split(limit[k], countries)
      expect by_fleet.as_floats.map(quota => quota[k]) == expected.map(tons => F32(tons))
      expect by_fleet.in_whole_tons(k % expected.size)[k] == expected[k % expected.size]
    }
  }
}

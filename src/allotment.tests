import sim
import ./cuts { Cut }
import ./lanes { width }
import ./samples
import ./units { Tons }

test "countries and fleets get the plain run's quotas, for a limit of any size" (parties: u8) {
  countries = samples.any_shares(parties % 6 + 1)
  fleets = countries.map(_ => samples.any_shares(1 + Sim.below(3)))
  has_bases = each(false, true)
  base_tons = countries.map(_ => if has_bases { samples.any_base() } else { Tons(0) })
  sharing = Sharing(base_tons, countries, fleets)
  var national = List.filled(countries.size, lanes.no_tons)
  var by_fleet = List.filled(fleets.sum(shares => shares.size), lanes.no_tons)

  // Each way of splitting is tried at both of its ends, after a year that may have used another.
  for _ in 0..2 {
    last_quick = Int(Cut(units.basis_points(countries[0])).max_quick_tons)
    edges = [0, last_quick, 8_388_607, units.max_tons - 1]
    largest = min(sim.one_of(edges) + Sim.below(2), units.max_tons)
    var limit = lanes.no_tons
    for edit tons in limit { tons = u32(Sim.below(largest + 1)) }
    limit[Sim.below(width)] = u32(largest)
    sharing.allot(limit, edit national, edit by_fleet)
    for k in 0..width {
      var expected = List<Tons>()
      for country, quota in national { expected.append(plain.split(quota[k], fleets[country])) }
      in_lane = national.map(quota => quota[k])
      expect in_lane == plain.national_quotas(limit[k], base_tons, countries)
      expect has_bases or in_lane == plain.split(limit[k], countries)
      expect by_fleet.map(quota => quota[k]) == expected
    }
  }
}

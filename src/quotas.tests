fn split_one(limit: Tons, percents: [Percent]) -> List<Int> {
  var quotas = List.filled(percents.size, lanes.no_tons)
  Division(percents).split([limit; width], limit, edit quotas)
  quotas.map(quota => Int(quota[0]))
}

expect split_one(1000, [45, 37.5, 17.5]) == [450, 375, 175]
expect split_one(100, [33.33, 33.33, 33.34]) == [33, 34, 33]
expect split_one(1, [0, 50, 50, 0]) == [0, 1, 0, 0]
expect split_one(0, [60, 40]) == [0, 0]
expect split_one(999_999_999, [0.01, 99.99]) == [100_000, 999_899_999]

test "each lane's quotas add up, and are the plain run's" (
  limit: TonsRow,
  cuts: List<BasisPoints>,
) {
  var ends = cuts.sorted()
  ends.push(whole)
  among: Shares =
    List.filled_by(ends.size, i => if i == 0 { ends[0] } else { ends[i] - ends[i - 1] })
  var quotas = List.filled(among.size, lanes.no_tons)
  division = Division(among.map(share => Percent(units.Hundredths.units(share))))
  division.split(limit, lanes.largest(limit), edit quotas)
  for k in 0..width {
    expect quotas.sum(quota => Int(quota[k])) == limit[k]
    for party, quota in quotas { expect quota[k] == plain.quota(limit[k], among, party) }
  }
}

// A country's fleets land no more than their quotas, which add up to its own.
part of simulation

spec fn fills_every_quota(seasons: Seasons) -> Bool {
  every fleet, quota in seasons.quotas, k in 0..width { seasons.lane(k).landed(fleet) == quota[k] }
}

proof fn whole_quotas_are_landed(
  sharing: Sharing,
  limit: TonsRow,
  quotas: [TonsRow],
  seasons: Seasons,
) {
  require sharing.is_allotted(limit, quotas, seasons.quotas), fills_every_quota(seasons)

  claim are_landed(quotas, sharing, seasons)

  prove every country in 0..quotas.size, k in 0..width {
    quotas[country][k]
      == landed_by(seasons.lane(k), sharing.first_fleet(country), sharing.first_fleet(country + 1))
  } by {
    allotment.fleet_quotas_add_up(sharing, limit, quotas, seasons.quotas, country)
  }
}

proof fn landings_balance(entry: Entry, policy: Policy) {
  spec year = entry.year

  require policy.sharing.is_allotted(year.limit, year.quotas, entry.seasons.quotas)
  require are_landed(year.catches, policy.sharing, entry.seasons)

  claim entry.balances(policy)
}

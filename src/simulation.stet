// The yearly round of survey, limit, quotas, fishing and breeding, for a block of futures.
import ./fishing { Fishery }
import ./futures { Futures }
import ./lanes { Row, TonsRow, row }
import ./quotas { Shares }
import ./rules { Manager }
import ./stock { Stock }
import ./survey { Survey }
import ./treaty { Proposal, Treaty }
import ./logbook { Year }

pub simd fn follow(
  draft: Treaty,
  proposal: Proposal,
  drawn: Futures,
  record: fn(Year<Row, TonsRow>),
) {
  country_shares = quotas.shares(draft.shares_under(proposal))
  fleet_shares = draft.countries.map(country => {
    quotas.shares(country.fleets.map(fleet => fleet.share_percent))
  })

  fleets = draft.countries.flat_map(country => country.fleets)

  var fish = Stock(draft.stock, drawn), manager = Manager(proposal.rule)
  var fishery = Fishery(draft.stock, fleets)
  var fleet_quotas = List.filled(fleets.size, lanes.no_tons)
  var landings = List.filled(fleets.size, lanes.no_tons)
  var year = Year {
    spawners: lanes.zeros,
    surveyed: lanes.zeros,
    limit: lanes.no_tons,
    quotas: List.filled(draft.countries.size, lanes.no_tons),
    catches: List.filled(draft.countries.size, lanes.no_tons),
    ending_share: lanes.zeros,
  }

  var spawners = fish.spawning_tons()
  for luck in drawn.years {
    year.spawners = spawners
    latest = Survey(spawners, luck.survey_error)
    year.surveyed = latest.tons
    year.limit = manager.set_limit(latest)
    quotas.split(year.limit, country_shares, edit year.quotas)
    split_among_fleets(year.quotas, fleet_shares, edit fleet_quotas)
    fishery.fish(edit fish.tons_by_age, fleet_quotas, edit landings)
    total_by_country(landings, fleet_shares, edit year.catches)
    fish.pass_year(spawners, luck.spawning)
    spawners = fish.spawning_tons()
    year.ending_share = row(k => spawners[k] / drawn.unfished_tons[k])
    record(year)
  }
}

inline fn split_among_fleets(
  national: [TonsRow],
  fleet_shares: [Shares],
  edit by_fleet: [TonsRow],
) {
  var first = 0
  for country, shares in fleet_shares {
    quotas.split(national[country], shares, edit by_fleet[first..first + shares.size])
    first += shares.size
  }
}

inline fn total_by_country(by_fleet: [TonsRow], fleet_shares: [Shares], edit national: [TonsRow]) {
  var first = 0
  for country, shares in fleet_shares {
    var total = lanes.no_tons
    for tons in by_fleet[first..first + shares.size] { total = lanes.add_tons(total, tons) }
    national[country] = total
    first += shares.size
  }
}

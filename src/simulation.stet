// The yearly round of survey, limit, quotas, fishing and breeding, for a block of futures.
import ./fishing { Fishery }
import ./futures { Futures }
import ./lanes { Row, TonsRow, row }
import ./quotas { Shares }
import ./rules { Manager }
import ./stock { Stock }
import ./survey { Survey }
import ./treaty { Proposal, Rule, Treaty }
import ./logbook { Year }

// What a proposal decides, in the form that the yearly round needs.
pub type Policy { rule: Rule, country_shares: Shares }

pub fn Policy.new(draft: Treaty, proposal: Proposal) -> Policy {
  Policy { rule: proposal.rule, country_shares: quotas.shares(draft.shares_under(proposal)) }
}

// All that's the same under every proposal, which is worked out once for a block of futures.
pub type Simulation {
  drawn: Futures,
  starting_stock: Stock,
  fishery: Fishery,
  fleet_shares: List<Shares>,

  // The rest is scratch space, which each year overwrites.
  fleet_quotas: List<TonsRow>,
  landings: List<TonsRow>,
  year: Year<Row, TonsRow>,
}

pub fn Simulation.new(draft: Treaty, take drawn: Futures) -> Simulation {
  fleets = draft.countries.flat_map(country => country.fleets)
  Simulation {
    starting_stock: Stock(draft.stock, drawn),
    drawn,
    fishery: Fishery(draft.stock, fleets),
    fleet_shares: draft.countries.map(country => {
      quotas.shares(country.fleets.map(fleet => fleet.share_percent))
    }),
    fleet_quotas: List.filled(fleets.size, lanes.no_tons),
    landings: List.filled(fleets.size, lanes.no_tons),
    year: Year {
      spawners: lanes.zeros,
      surveyed: lanes.zeros,
      limit: lanes.no_tons,
      quotas: List.filled(draft.countries.size, lanes.no_tons),
      catches: List.filled(draft.countries.size, lanes.no_tons),
      ending_share: lanes.zeros,
    },
  }
}

pub simd fn Simulation.follow(edit self, policy: Policy, record: fn(Year<Row, TonsRow>)) {
  var fish = copy @starting_stock, manager = Manager(policy.rule)
  edit year = @year
  var spawners = fish.spawning_tons()
  for luck in @drawn.years {
    year.spawners = spawners
    latest = Survey(spawners, luck.survey_error)
    year.surveyed = latest.tons
    year.limit = manager.set_limit(latest)
    quotas.split(year.limit, policy.country_shares, edit year.quotas)
    split_among_fleets(year.quotas, @fleet_shares, edit @fleet_quotas)
    match @fishery.fish(edit fish.tons_by_age, @fleet_quotas, edit @landings) {
      :whole_quotas => for country, quota in year.quotas { year.catches[country] = quota }
      :counted => total_by_country(@landings, @fleet_shares, edit year.catches)
    }

    fish.pass_year(spawners, luck.spawning)
    spawners = fish.spawning_tons()
    year.ending_share = row(k => spawners[k] / @drawn.unfished_tons[k])
    record(year)
  }
}

inline fn split_among_fleets(
  national: [TonsRow],
  fleet_shares: [Shares],
  edit by_fleet: [TonsRow],
) {
  var first = 0
  for country, shares in fleet_shares {
    quotas.split(national[country], shares, edit by_fleet[first..first + shares.size])
    first += shares.size
  }
}

inline fn total_by_country(by_fleet: [TonsRow], fleet_shares: [Shares], edit national: [TonsRow]) {
  var first = 0
  for country, shares in fleet_shares {
    var total = lanes.no_tons
    for tons in by_fleet[first..first + shares.size] { total = lanes.add_tons(total, tons) }
    national[country] = total
    first += shares.size
  }
}

// The yearly round of survey, limit, quotas, fishing and breeding, for a block of futures.
import ./allotment { Sharing }
import ./fishing { Fishery }
import ./futures { Futures }
import ./lanes { Row, TonsRow }
import ./rules { Manager }
import ./stock { Stock }
import ./survey { Survey }
import ./treaty { Proposal, Rule, Treaty }
import ./logbook { Year }

// What a proposal decides, in the form that the yearly round needs.
pub type Policy { rule: Rule, sharing: Sharing }

pub fn Policy.new(draft: Treaty, proposal: Proposal) -> Policy {
  fleet_shares = draft.countries.map(country => country.fleets.map(fleet => fleet.share_percent))
  Policy { rule: proposal.rule, sharing: Sharing(draft.shares_under(proposal), fleet_shares) }
}

// All that's the same under every proposal, which is worked out once for a block of futures.
pub type Simulation {
  drawn: Futures,
  starting_stock: Stock,
  fishery: Fishery,
  fleet_counts: List<Size>,  // for each country

  // The rest is scratch space, which each year overwrites.
  fleet_quotas: List<TonsRow>,
  year: Year<Row, TonsRow>,
}
  claim if @starting_stock.is_in_range { stock.all_in_range(@starting_stock.tons_by_age) }

pub fn Simulation.new(draft: Treaty, take drawn: Futures) -> Simulation {
  fleets = draft.countries.flat_map(country => country.fleets)
  Simulation {
    starting_stock: Stock(draft.stock, drawn),
    drawn,
    fishery: Fishery(draft.stock, fleets),
    fleet_counts: draft.countries.map(country => country.fleets.size),
    fleet_quotas: List.filled(fleets.size, lanes.no_tons),
    year: Year {
      spawners: lanes.zeros,
      surveyed: lanes.zeros,
      limit: lanes.no_tons,
      quotas: List.filled(draft.countries.size, lanes.no_tons),
      catches: List.filled(draft.countries.size, lanes.no_tons),
      ending_share: lanes.zeros,
    },
  }
}

pub simd fn Simulation.follow(edit self, policy: Policy, record: fn(Year<Row, TonsRow>)) {
  var fish = copy @starting_stock, manager = Manager(policy.rule)
  edit year = @year
  for index, luck in @drawn.years {
    invariant if fish.is_in_range { stock.all_in_range(fish.tons_by_age) }

    year.spawners = fish.spawners
    latest = Survey(fish.spawners, luck.survey_error)
    year.surveyed = latest.tons

    // A fixed rule keeps its first year's limit and quotas.
    if index == 0 or policy.rule is not :fixed(_) {
      year.limit = manager.set_limit(latest)
      policy.sharing.allot(year.limit, edit year.quotas, edit @fleet_quotas)
    }

    match @fishery.fish(edit fish.tons_by_age, @fleet_quotas, fish.is_in_range) {
      :whole_quotas => for country, quota in year.quotas { year.catches[country] = quota }
      :counted => total_by_country(@fishery, @fleet_quotas, @fleet_counts, edit year.catches)
    }

    fish.pass_year(luck.spawning)
    year.ending_share = fish.spawner_share
    record(year)
  }
}

simd fn total_by_country(
  fishery: Fishery,
  quotas: [TonsRow],
  fleet_counts: [Size],
  edit catches: [TonsRow],
) {
  var first = 0
  for country, count in fleet_counts {
    var total = lanes.no_tons
    for fleet in first..first + count {
      total = lanes.add_tons(total, fishery.landed(fleet, quotas[fleet]))
    }

    catches[country] = total
    first += count
  }
}

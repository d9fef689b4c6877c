// The yearly round of survey, limit, quotas, fishing and breeding, for a block of futures.
part proofs/books

import ./allotment { Sharing }
import ./fishing { Fishery }
import ./futures { Futures }
import ./lanes { Row, TonsRow, width }
import ./logbook { Year }
import ./outcome { Runaway }
import ./rules { Manager }
import ./season_model { Season, Seasons }
import ./stock { Stock }
import ./survey { Survey }
import ./treaty { Proposal, Rule, Treaty }
import ./units

// What a proposal decides, in the form that the yearly round needs.
pub type Policy { rule: Rule, pub readonly sharing: Sharing }

pub fn Policy.new(draft: Treaty, proposal: Proposal) -> Policy {
  claim result.rule == proposal.rule
  claim result.sharing.bases.tons == draft.bases_under(proposal)
  claim result.sharing.countries.shares == draft.shares_under(proposal).map(units.basis_points)
  claim result.sharing.fleets.size == draft.countries.size
    and every index, country in draft.countries {
      result.sharing.fleets[index].shares
        == country.fleets.map(fleet => fleet.share_percent).map(units.basis_points)
    }

  fleet_shares = draft.countries.map(country => country.fleets.map(fleet => fleet.share_percent))
  sharing = Sharing(draft.bases_under(proposal), draft.shares_under(proposal), fleet_shares)
  Policy { rule: proposal.rule, sharing }
}

// All that's the same under every proposal, which is worked out once for a block of futures.
pub type Simulation {
  drawn: Futures,
  starting_stock: Stock,
  fishery: Fishery,
  pub readonly history: ProofOnly<List<Entry>> = proof_only([]),  // of the last policy followed

  // The rest is scratch space, which each year overwrites.
  fleet_quotas: List<TonsRow>,
  year: Year<Row, TonsRow>,
} where starting_stock.is_in_range
  claim if @starting_stock.is_in_range { stock.all_in_range(@starting_stock.tons_by_age) }
  claim @year.catches.size == @year.quotas.size

// A year that was recorded, with the sea and the fleets' quotas as its fishing began.
pub spec data Entry { year: Year<Row, TonsRow>, seasons: Seasons }

// The quotas are a fair split of the limit. Each country's catch is what its own fleets landed, and
// is no more than its quota.
pub spec fn Entry.balances(self, policy: Policy) -> Bool {
  opaque

  Year { limit, quotas, catches, .. } = @year
  policy.sharing.is_allotted(limit, quotas, @seasons.quotas)
    and are_landed(catches, policy.sharing, @seasons)
    and every country in 0..quotas.size, k in 0..width { catches[country][k] <= quotas[country][k] }
}

// Nothing has overflowed. The sea is one for which season_model proves that fleets only take what's
// there, and the year ends on a share that can be compared with the level of a collapse.
spec fn Entry.is_meaningful(self) -> Bool {
  every k in 0..width {
    @seasons.lane(k).is_in_range() and @year.ending_share[k] >= 0.0
  }
}

spec fn are_landed(catches: [TonsRow], sharing: Sharing, seasons: Seasons) -> Bool {
  catches.size == sharing.fleets.size and every country in 0..catches.size, k in 0..width {
    catches[country][k]
      == landed_by(seasons.lane(k), sharing.first_fleet(country), sharing.first_fleet(country + 1))
  }
}

// What the fleets in `first..end` landed.
spec fn landed_by(season: Season, first: Int, end: Int) -> Int {
  decreases max(end - first, 0)

  if end <= first { 0 } else { landed_by(season, first, end - 1) + season.landed(end - 1) }
}

pub fn Simulation.new(draft: Treaty, take drawn: Futures) -> Simulation {
  fleets = draft.countries.flat_map(country => country.fleets)
  Simulation {
    starting_stock: Stock(draft.stock, drawn),
    drawn,
    fishery: Fishery(draft.stock, fleets),
    fleet_quotas: List.filled(fleets.size, lanes.no_tons),
    year: Year {
      spawners: lanes.zeros,
      surveyed: lanes.zeros,
      limit: lanes.no_tons,
      quotas: List.filled(draft.countries.size, lanes.no_tons),
      catches: List.filled(draft.countries.size, lanes.no_tons),
      ending_share: lanes.zeros,
    },
  }
}

pub simd fn Simulation.follow(edit self, policy: Policy, record: fn(Year<Row, TonsRow>)) {
  // Every year is recorded, and its books balance.
  claim if succeeds { @history.size == @drawn.years.size }
  claim every entry in @history { entry.balances(policy) }
  claim every entry in @history { entry.is_meaningful() }

  @history = proof_only([])
  var fish = copy @starting_stock, manager = Manager(policy.rule)
  edit year = @year
  for index, luck in @drawn.years {
    // This is what lets the fishery take its shortcuts.
    invariant stock.all_in_range(fish.tons_by_age)
    invariant index == 0 or policy.sharing.is_allotted(year.limit, year.quotas, @fleet_quotas)

    year.spawners = fish.spawners
    latest = Survey(fish.spawners, luck.survey_error)
    year.surveyed = latest.tons

    // A fixed rule keeps its first year's limit and quotas.
    if index == 0 or policy.rule is not :fixed(_) {
      year.limit = manager.set_limit(latest)
      policy.sharing.allot(year.limit, edit year.quotas, edit @fleet_quotas)
    }

    spec sea = fish.tons_by_age
    landings = @fishery.fish(edit fish.tons_by_age, @fleet_quotas)
    seasons: ProofOnly<Seasons> = proof_only(@fishery.seasons(sea, @fleet_quotas))
    match landings {
      :whole_quotas => {
        for country, quota in year.quotas { year.catches[country] = quota }
        proof whole_quotas_are_landed(policy.sharing, year.limit, year.quotas, seasons)
      }
      :counted =>
        total_by_country(@fishery, policy.sharing, @fleet_quotas, edit year.catches, seasons)
    }

    fish.pass_year(luck.spawning)
    if not fish.is_in_range { fail Runaway {} }
    year.ending_share = fish.spawner_share
    proof landings_balance(Entry { year, seasons }, policy)
    enter(year, record, seasons, edit @history)
  }
}

// Claims can't name a closure's calls, so `history` keeps what `record` was given.
inline fn enter(
  year: Year<Row, TonsRow>,
  record: fn(Year<Row, TonsRow>),
  seasons: ProofOnly<Seasons>,
  edit history: ProofOnly<List<Entry>>,
) {
  record(year)
  history = proof_only(history + [Entry { year, seasons }])
}

simd fn total_by_country(
  fishery: Fishery,
  sharing: Sharing,
  quotas: [TonsRow],
  edit catches: [TonsRow],
  seasons: ProofOnly<Seasons>,
) {
  proved require catches.size == sharing.fleets.size, fishery.quotas == quotas
  proved require every fleet in 0..quotas.size, k in 0..width {
    fishery.landing(fleet, k) == seasons.lane(k).landed(fleet)
  }

  claim are_landed(catches, sharing, seasons)

  var first = 0
  for country, division in sharing.fleets {
    invariant first == sharing.first_fleet(country)
    invariant every done in 0..country, k in 0..width {
      catches[done][k]
        == landed_by(seasons.lane(k), sharing.first_fleet(done), sharing.first_fleet(done + 1))
    }

    var total = lanes.no_tons
    for fleet in first..first + division.shares.size {
      invariant every k in 0..width { total[k] == landed_by(seasons.lane(k), first, fleet) }

      total = lanes.add_tons(total, fishery.landed(fleet, quotas[fleet]))
    }

    catches[country] = total
    first += division.shares.size
  }
}

import ./samples { fixed, named, rate, with_bases }
import ./treaty { Range, SurveyError }
import ./units
import ./plain

fn history(draft: Treaty, proposal: Proposal, first: Size = 0) -> List<Year<Row, TonsRow>> {
  var years = List<Year<Row, TonsRow>>()
  var model = Simulation(draft, futures.draw(draft.terms, draft.stock, draft.survey, first))
  model.follow(Policy(draft, proposal), year => years.push(year))
  years
}

test "a modest fixed limit is shared out and landed in full" {
  draft = samples.herring()
  years = history(draft, named(draft, "Deep cut"))
  expect years.size == 40
  expect years[0].quotas.map(tons => Int(tons[7])) == [85_500, 71_250, 33_250]
  expect years[0].catches == years[0].quotas
}

test "a proposal's own shares go to the countries that it names" {
  draft = samples.herring()
  shares: Map<Text, units.Percent> =
    Map.of_pairs([("Skerry Isles", 90), ("Norland", 10), ("Vestmark", 0)])
  years = history(draft, Proposal { ..named(draft, "Deep cut"), share_percents: shares })
  expect years[0].quotas.map(tons => Int(tons[0])) == [19_000, 0, 171_000]
}

test "a country gets its base, and its share of the rest" {
  draft = samples.herring()
  proposal = with_bases(fixed("Island base", 120_000), [("Skerry Isles", 20_000)])
  year = history(draft, proposal)[each(0, 1)]
  expect year.quotas.map(tons => Int(tons[7])) == [45_000, 37_500, 37_500]
  expect year.catches == year.quotas
}

test "a base doesn't open a fishery that its rule has closed" {
  draft = samples.herring()
  closed = rate("Closed", treaty.RateRule { percent: 20, closed_below_tons: units.max_tons })
  proposal = with_bases(closed, [("Skerry Isles", 20_000), ("Norland", 1)])
  for year in history(draft, proposal) {
    expect year.quotas == [lanes.no_tons; 3] and year.catches == year.quotas
  }
}

test "a rule is fooled by a survey that counts every fish twice" {
  honest = Treaty { ..samples.herring(), survey: SurveyError { noise: 0.2 } }
  var fooled = copy honest
  fooled.survey.bias = Range { low: 2.0, high: 2.0 }
  fooled.stock.starting_percent = Range { low: 20, high: 27.5 }

  proposal = each(honest.proposals.filter(proposal => proposal.rule is :rate(_)))
  real = history(honest, proposal)[0]
  halved = history(fooled, proposal)[0]
  expect halved.spawners == lanes.row(k => real.spawners[k] / 2.0)
  expect halved.limit == real.limit
}

fn lane(year: Year<Row, TonsRow>, k: Int) -> Year<F32, units.Tons> {
  Year {
    spawners: year.spawners[k],
    surveyed: year.surveyed[k],
    limit: year.limit[k],
    quotas: year.quotas.map(tons => tons[k]),
    catches: year.catches.map(tons => tons[k]),
    ending_share: year.ending_share[k],
  }
}

fn expect_plain_answers(draft: Treaty, proposal: Proposal, first: Size) {
  years = history(draft, proposal, first)
  for k in 0..lanes.width {
    expect years.map(year => lane(year, k)) == plain.follow(draft, proposal, first + k)
  }
}

test "each lane of the example matches a plain run, to the last bit" {
  draft = samples.herring()
  expect_plain_answers(draft, each(draft.proposals), 32)
}

test "each lane of any treaty matches a plain run" (first: u16) {
  draft = each(samples.any_treaty(), samples.any_treaty_with_bases())
  expect_plain_answers(draft, draft.proposals[0], first)
}

test "every limit can be worked out again from the surveys alone" (first: u16) {
  draft = each(samples.any_treaty(), samples.any_treaty_with_bases())
  var surveys = List<F32>(), limit: units.Tons = 0
  for year in history(draft, draft.proposals[0], first) {
    surveys.push(year.surveyed[3])
    limit = plain.next_limit(draft.proposals[0].rule, surveys, limit)
    expect year.limit[3] == limit
  }
}

test "every year's books balance" (first: u16) {
  draft = each(samples.any_treaty(), samples.any_treaty_with_bases())
  for rows in history(draft, draft.proposals[0], first) {
    for k in 0..lanes.width {
      year = lane(rows, k)
      expect year.quotas.sum(tons => Int(tons)) == year.limit
      for country, tons in year.catches { expect tons <= year.quotas[country] }
      expect year.ending_share.is_finite() and year.ending_share >= 0.0
    }
  }
}

test "a stock that dwindles to nothing still matches a plain run" {
  var draft = samples.pond()
  draft.terms.years = 70
  draft.stock.steepness = Range { low: 0.2, high: 0.3 }
  greedy = named(draft, "Greedy")
  expect history(draft, greedy)[69].spawners == lanes.zeros
  expect_plain_answers(draft, greedy, 0)
}

import ./samples
import ./treaty { Range, SurveyError }
import ./units

fn history(draft: Treaty, proposal: Proposal, first: Size = 0) -> List<Year<Row, TonsRow>> {
  var years = List<Year<Row, TonsRow>>()
  drawn = futures.draw(draft.terms, draft.stock, draft.survey, first)
  follow(draft, proposal, drawn, year => years.push(year))
  years
}

test "a modest fixed limit is shared out and landed in full" {
  draft = samples.herring()
  years = history(draft, draft.proposals[1])
  expect years.size == 40
  expect years[0].quotas.map(tons => Int(tons[7])) == [85_500, 71_250, 33_250]
  expect years[0].catches == years[0].quotas
}

test "a proposal's own shares go to the countries that it names" {
  draft = samples.herring()
  shares: Map<Text, units.Percent> =
    Map.of_pairs([("Skerry Isles", 90), ("Norland", 10), ("Vestmark", 0)])
  years = history(draft, Proposal { ..draft.proposals[1], share_percents: shares })
  expect years[0].quotas.map(tons => Int(tons[0])) == [19_000, 0, 171_000]
}

test "a rule is fooled by a survey that counts half the fish twice" {
  honest = Treaty { ..samples.herring(), survey: SurveyError { noise: 0.2 } }
  var fooled = copy honest
  fooled.survey.bias = Range { low: 2.0, high: 2.0 }
  fooled.stock.starting_percent = Range { low: 20, high: 27.5 }

  proposal = honest.proposals[each(2..7)]
  real = history(honest, proposal)[0]
  halved = history(fooled, proposal)[0]
  expect halved.spawners == row(k => real.spawners[k] / 2.0)
  expect halved.limit == real.limit
}

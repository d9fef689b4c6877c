import ./outcome { Prospect }
import ./plain
import ./samples
import ./treaty { FixedRule, Proposal, Range }

fn with_fixed_limit(tons: units.Tons) -> Treaty {
  var draft = samples.herring()
  draft.terms.futures = 21
  draft.proposals = [Proposal { name: "fixed", rule: :fixed(FixedRule { tons }) }]
  draft
}

test "with no fishing, the stock is safe and every year is lean" {
  idle = Prospect { average_tons: 0, low_tons: 0, high_tons: 0, lean_years: 40 }
  expect run(with_fixed_limit(0))
    == [Outcome { futures: 21, collapses: 0, prospects: [idle, idle, idle] }]
}

test "unlimited fishing ruins every future" {
  expect run(with_fixed_limit(units.max_tons))[0].collapses == 21
}

test "a year is lean only if the catch is below the country's level" {
  var draft = with_fixed_limit(1000)
  draft.countries[0].lean_below_tons = 450
  draft.countries[1].lean_below_tons = 376
  prospects = run(draft)[0].prospects
  expect prospects[0]
    == Prospect { average_tons: 450, low_tons: 450, high_tons: 450, lean_years: 0 }
  expect prospects[1].lean_years == 40
}

test "a collapse counts even if the stock recovers" {
  var draft = with_fixed_limit(0)
  draft.stock.starting_percent = Range { low: 10, high: 10 }
  expect plain.follow(draft, draft.proposals[0], 0)[39].ending_share > 0.5
  expect run(draft)[0].collapses == 21
}

test "any treaty's outcomes match a plain run's" (seed: Int) {
  var draft = samples.any_treaty()
  draft.terms.seed = seed
  expect run(draft) == plain.run(draft)
}

test "a proposal's outcome doesn't depend on what else is proposed" {
  var draft = samples.herring()
  draft.terms.futures = 21
  expect run(Treaty { ..draft, proposals: [draft.proposals[5]] }) == [run(draft)[5]]
}

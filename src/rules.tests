import server/scenarios
import ./main { expected, output_for }
import ./samples
import ./treaty { RateRule }

fn limits(rule: Rule, surveys: [F32]) -> List<Int> {
  var manager = Manager(rule)
  surveys.map(tons => Int(manager.set_limit(Survey([tons; width], [1.0; width]))[0]))
}

const sliding = RateRule { percent: 20, closed_below_tons: 1000, full_above_tons: 3000 }

test "a fixed rule ignores the surveys" {
  expect limits(:fixed(treaty.FixedRule { tons: 20_000_001 }), [0.0, 1e9])
    == [20_000_001, 20_000_001]
}

test "a rate takes its share of the survey, up to its cap" {
  expect limits(:rate(RateRule { percent: 10, max_tons: 900 }), [0.0, 5006.0, 1e30])
    == [0, 501, 900]
}

test "a sliding rate falls to nothing as the survey falls" {
  expect limits(:rate(sliding), [5000.0, 3000.0, 2000.0, 1000.0, 999.0]) == [1000, 600, 200, 0, 0]
}

test "a closing level by itself is a step" {
  expect limits(:rate(RateRule { percent: 20, closed_below_tons: 1000 }), [999.0, 1000.0])
    == [0, 200]
}

test "the latest surveys are averaged, or as many as there have been" {
  rule = RateRule { percent: 10, surveys_averaged: 2 }
  expect limits(:rate(rule), [1000.0, 3000.0, 7000.0]) == [100, 200, 500]
}

test "the limit changes slowly while the stock looks healthy" {
  rule = RateRule { ..sliding, max_change_percent: 10 }
  expect limits(:rate(rule), [5000.0, 9000.0, 9000.0, 3000.0, 5200.0])
    == [1000, 1100, 1210, 1089, 1040]
}

test "a low survey cuts the limit at once, and a good one restores it" {
  rule = RateRule { ..sliding, max_change_percent: 10 }
  expect limits(:rate(rule), [5000.0, 2000.0, 500.0, 5000.0]) == [1000, 200, 0, 1000]
}

test "a limit that has shrunk to little or nothing can grow again" {
  rule = RateRule { percent: 10, max_change_percent: 10 }
  expect limits(:rate(rule), [10.0, 5000.0, 5000.0]) == [1, 2, 3]
  expect limits(:rate(rule), [1.0, 5000.0]) == [0, 500]
}

test "a rate with every clause, and bases, can be followed as a stock recovers" with scenarios {
  var draft = samples.small_depleted(years: 14, futures: 2)
  draft.terms.rebuilding = none
  proposal = samples.rate("Every clause", RateRule {
    percent: 15,
    closed_below_tons: 600,
    full_above_tons: 1000,
    surveys_averaged: 2,
    max_change_percent: 10,
    max_tons: 210,
  })

  draft.proposals = [samples.with_bases(proposal, [("Norland", 50), ("Skerry Isles", 25)])]
  expect output_for(draft, "--follow 2") == expected("every_clause_followed")
}

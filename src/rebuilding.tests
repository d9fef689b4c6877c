import server/scenarios { CommandResult }
import ./main { expected, output_for, run_on }
import ./plain
import ./samples { fixed, named, rate, recovering }
import ./treaty { Proposal, Range, RateRule, Terms, Treaty }
import ./trials
import ./units { Hundredths }

test "a future is rebuilt just if it ends the deadline year on target" {
  (by_year, rebuilt) = each((3, 0), (4, 3))
  draft = recovering(Plan { target_percent: 30, by_year, min_chance_percent: 70 })
  recovery = each(trials.run(draft), plain.run(draft))[0].under_plan()
  expect recovery.on_target == [0, 0, 0, 3, 3, 3] and recovery.rebuilt() == rebuilt
}

// The fishery only opens in year 5, when it takes 40% of 3,132 tons, of which East has 60%.
test "reaching the target and falling back doesn't count, and the deadline year's catch is early" {
  var draft = recovering(Plan { target_percent: 30, by_year: 5, min_chance_percent: 70 })
  draft.proposals[0].rule = :rate(treaty.RateRule { percent: 40, closed_below_tons: 3000 })
  recovery = each(trials.run(draft), plain.run(draft))[0].under_plan()
  expect recovery.on_target == [0, 0, 0, 3, 0, 3] and recovery.rebuilt() == 0
  expect recovery.early_tons == [150, 100]
}

test "a stock that's exactly at the target is rebuilt" {
  (target_percent, rebuilt) = each((Hundredths.units(0), 3), (Hundredths.units(1), 0))
  var draft = recovering(Plan { target_percent: 30, by_year: 5, min_chance_percent: 70 })
  draft.stock.starting_percent = Range { low: 0, high: 0 }
  draft.terms = Terms {
    ..draft.terms,
    collapse_below_percent: 0,
    rebuilding: Plan { target_percent, by_year: 5, min_chance_percent: 70 },
  }

  expect each(trials.run(draft), plain.run(draft))[0].under_plan().rebuilt() == rebuilt
}

test "a plan changes no year of any future, and no country's catches" (seed: Int) {
  var draft = samples.any_treaty()
  draft.terms.seed = seed
  planned = Treaty {
    ..draft,
    terms: Terms { ..draft.terms, rebuilding: samples.any_plan(draft.terms) },
  }

  (with_plan, without) = (trials.run(planned), trials.run(draft))
  for index, proposal in draft.proposals {
    expect plain.follow(planned, proposal, 0) == plain.follow(draft, proposal, 0)
    expect with_plan[index].prospects == without[index].prospects
  }
}

test "a future is followed in the same way with a plan or without" with scenarios {
  draft = samples.depleted()
  unplanned = Treaty { ..draft, terms: Terms { ..draft.terms, rebuilding: none } }
  expect output_for(draft, "--follow 17") == output_for(unplanned, "--follow 17")
}

test "a plan that can be worked out by hand gives its briefing, in lanes or not" with scenarios {
  expect run_on(samples.depleted_pond_text(), each("", "--plain"))
    == CommandResult { stdout: expected("depleted_pond") }
}

test "with the last year as the deadline, the early catch is the average one" with scenarios {
  var draft = samples.depleted()
  plan = Plan { target_percent: 32.5, by_year: 12, min_chance_percent: 62.25, floor_percent: 0 }
  draft.terms = Terms { ..draft.terms, years: 12, futures: 301, seed: 1, rebuilding: plan }
  late_start = named(draft, "Late start")
  draft.proposals = [
    fixed("Token", 40_000),
    named(draft, "One quarter"),
    rate("One tenth", RateRule { percent: 10 }),
    late_start,
    Proposal { ..named(samples.herring(), "Island deal"), rule: late_start.rule },
  ]
  expect output_for(draft, each("", "--plain")) == expected("last_year_deadline")
}

test "without a floor, a depleted stock collapses even if it's then rebuilt" with scenarios {
  var draft = samples.depleted_pond()
  draft.terms.rebuilding = Plan { target_percent: 30, by_year: 5, min_chance_percent: 95 }
  draft.proposals = [fixed("Closure", 0), fixed("Token", 100)]
  expect output_for(draft) == expected("plan_without_floor")
}

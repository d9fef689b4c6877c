import sim
import ./outcome { Prospect }
import ./plain
import ./samples { fixed, herring_at, herring_for, only }
import ./treaty { Plan, Range }
import ./units { Hundredths }

test "with no fishing, the stock is safe and every year is lean" {
  idle = Prospect { average_tons: 0, low_tons: 0, high_tons: 0, lean_years: 40 }
  expect run(herring_at(0))
    == [Outcome { futures: 21, collapses: 0, prospects: [idle, idle, idle] }]
}

test "unlimited fishing ruins every future" {
  expect run(herring_at(units.max_tons))[0].collapses == 21
}

test "a year is lean only if the catch is below the country's level" {
  var draft = herring_at(1000)
  draft.countries[0].lean_below_tons = 450
  draft.countries[1].lean_below_tons = 376
  prospects = run(draft)[0].prospects
  expect prospects[0]
    == Prospect { average_tons: 450, low_tons: 450, high_tons: 450, lean_years: 0 }
  expect prospects[1].lean_years == 40
}

test "a collapse counts even if the stock recovers" {
  var draft = herring_at(0)
  draft.stock.starting_percent = Range { low: 10, high: 10 }
  expect plain.follow(draft, draft.proposals[0], 0)[39].ending_share > 0.5
  expect run(draft)[0].collapses == 21
}

test "any treaty's outcomes match a plain run's" (seed: Int) {
  var draft = samples.any_treaty()
  draft.terms.seed = seed
  expect run(draft) == plain.run(draft)
}

test "so do those of any treaty with a plan" (seed: Int) {
  var draft = samples.any_treaty()
  draft.terms.seed = seed
  draft.terms.rebuilding = samples.any_plan(draft.terms)
  expect run(draft) == plain.run(draft)
}

test "so do those of any treaty with base tons, with a plan or without" (
  seed: Int,
  has_plan: Bool,
) {
  var draft = samples.any_treaty_with_bases()
  draft.terms.seed = seed
  if has_plan { draft.terms.rebuilding = samples.any_plan(draft.terms) }
  expect run(draft) == plain.run(draft)
}

test "a proposal's outcome doesn't depend on what else is proposed" {
  var draft = samples.herring()
  draft.terms.futures = 21
  outcomes = run(draft)
  for index, proposal in draft.proposals {
    expect run(only(draft, [proposal.name])) == [outcomes[index]]
  }
}

test "a percentile that's missed is found on another try" {
  herring = herring_for(years: 2, futures: 700, seed: 2027)
  draft = only(herring, ["One quarter", "Status quo", "Deep cut"])
  var tallies = tally_all(draft, cores: 1, margin: 0.0)
  expect tallies[0].outcome() is none
  expect run(draft, cores: each(1, 3), margin: 0.0) == plain.run(draft)
}

test "jobs that overlap may finish in any order" (seed: Int) {
  draft = only(herring_for(years: 1, futures: 300, seed), ["One quarter"])
  policies = [Policy(draft, draft.proposals[0])]
  var agenda = Agenda { tallies: [Tally(draft.terms, 3, usual_margin)] }, running = List<Job>()
  loop {
    while running.size < 3 and agenda.take_job(300, cores: 3) is some(job) { running.push(job) }
    if running.is_empty() { break }
    branches = carry_out(running.remove(Sim.below(running.size)), draft, policies)
    agenda.tallies[0].merge(branches[0])
  }

  expect agenda.tallies[0].outcome() == run(draft)[0]
}

// Nothing limits this stock's young, and it runs away in about one future in a hundred.
fn booming(seed: Int) -> Treaty {
  var draft = only(herring_for(years: 40, futures: 1, seed), ["Deep cut", "Steady hand"])
  draft.stock = treaty.Biology {
    ..draft.stock,
    steepness: Range { low: 0.2, high: 0.2 },
    natural_death_percent: Range { low: 90, high: 90 },
    growth_rate: Range { low: 10.0, high: 10.0 },
    first_spawning_age: 1,
    full_spawning_age: 2,
    spawning_noise: 2.0,
    spawning_persistence: 0.9,
  }

  draft
}

test "a stock that runs away is refused from the same year on, in lanes or not" {
  (first_spawning_age, seed, fatal_year) = each((1, 169, 36), (2, 8071, 25))
  var draft = booming(seed)
  draft.stock.first_spawning_age = first_spawning_age
  draft.terms.years = fatal_year - 1
  expect plain.follow(draft, draft.proposals[0], 0).any(year => year.spawners > 1e20)
  expect run(draft) == plain.run(draft)

  draft.terms.years = each(fatal_year, 200)
  expect run(draft) fails Runaway {}
  expect plain.run(draft) fails Runaway {}
}

test "a runaway in a later job stops the run, but one past the last future doesn't" {
  var draft = booming(seed: 3)
  draft.terms.futures = 70
  expect run(draft) == plain.run(draft)

  draft.terms.futures = each(71, 200)
  expect run(draft, cores: 3) fails Runaway {}
  expect plain.run(draft) fails Runaway {}
}

test "each proposal gets the count of its own collapses, over many jobs and after a retry" {
  var draft = samples.herring()
  draft.terms = Terms { ..draft.terms, years: 3, futures: 391, collapse_below_percent: 35 }
  draft.proposals.truncate(4)
  expected = draft.proposals.map(proposal => {
    histories = List.filled_by(391, future => plain.follow(draft, proposal, future))
    histories.count(years => years.any(year => year.ending_share < 0.35))
  })

  expect Set.of(expected).size == 4  // Or else two could be swapped unnoticed.
  outcomes = run(draft, cores: 3, margin: each(usual_margin, 0.0))
  expect outcomes.map(tried => tried.collapses) == expected
}

test "a stock that's exactly at the agreed level hasn't collapsed" {
  var draft = herring_at(0)
  draft.stock.starting_percent = Range { low: 0, high: 0 }
  draft.terms.collapse_below_percent = 0
  expect run(draft)[0].collapses == 0
  draft.terms.collapse_below_percent = 0.01
  expect run(draft)[0].collapses == 21
}

// Every future of this stock is the same. Unfished, it ends its years at 16.4%, 21.2%, 26.3%,
// 31.3%, 36.3% and 41.1%.
fn recovering(plan: Plan) -> Treaty {
  var draft = samples.depleted_pond()
  draft.terms = Terms { ..draft.terms, years: 6, futures: 3, rebuilding: plan }
  draft.proposals = [fixed("closed", 0)]
  draft
}

fn collapses_with(by_year: treaty.Years, floor_percent: Percent?) -> Size {
  draft = recovering(Plan { target_percent: 30, by_year, min_chance_percent: 70, floor_percent })
  expect run(draft) == plain.run(draft)
  run(draft)[0].collapses
}

test "the floor holds before the deadline year, and the usual level from that year on" {
  expect collapses_with(by_year: each(2, 6), floor_percent: 16) == 0
  expect collapses_with(by_year: 2, floor_percent: 17) == 3
  expect collapses_with(by_year: 2, floor_percent: none) == 3
  expect collapses_with(by_year: 1, floor_percent: 0) == 3
}

test "a future is rebuilt just if it ends the deadline year on target" {
  (by_year, rebuilt) = each((3, 0), (4, 3))
  draft = recovering(Plan { target_percent: 30, by_year, min_chance_percent: 70 })
  tried = each(run(draft), plain.run(draft))[0]
  expect tried.on_target == [0, 0, 0, 3, 3, 3] and tried.rebuilt == rebuilt
}

// The fishery only opens in year 5, when it takes 40% of 3,132 tons, of which East has 60%.
test "reaching the target and falling back doesn't count, and the deadline year's catch is early" {
  var draft = recovering(Plan { target_percent: 30, by_year: 5, min_chance_percent: 70 })
  draft.proposals[0].rule = :rate(treaty.RateRule { percent: 40, closed_below_tons: 3000 })
  tried = each(run(draft), plain.run(draft))[0]
  expect tried.on_target == [0, 0, 0, 3, 0, 3] and tried.rebuilt == 0
  expect tried.prospects.map(prospect => prospect.early_tons) == [150, 100]
}

test "a stock that's exactly at the target is rebuilt" {
  (target_percent, rebuilt) = each((Hundredths.units(0), 3), (Hundredths.units(1), 0))
  var draft = recovering(Plan { target_percent: 30, by_year: 5, min_chance_percent: 70 })
  draft.stock.starting_percent = Range { low: 0, high: 0 }
  draft.terms = Terms {
    ..draft.terms,
    collapse_below_percent: 0,
    rebuilding: Plan { target_percent, by_year: 5, min_chance_percent: 70 },
  }

  expect each(run(draft), plain.run(draft))[0].rebuilt == rebuilt
}

test "each proposal gets its own figures for a plan, over many jobs and after a retry" {
  var draft = samples.depleted()
  plan = Plan { target_percent: 18, by_year: 3, min_chance_percent: 70, floor_percent: 10 }
  draft.terms = Terms { ..draft.terms, years: 4, futures: 391, rebuilding: plan }
  draft.proposals.truncate(3)
  expected = plain.run(draft)
  expect Set.of(expected.map(tried => tried.rebuilt)).size == 3
  expect run(draft, cores: 3, margin: each(usual_margin, 0.0)) == expected
}

test "a plan changes no year of any future, and no country's catches" (seed: Int) {
  var draft = samples.any_treaty()
  draft.terms.seed = seed
  planned = Treaty {
    ..draft,
    terms: Terms { ..draft.terms, rebuilding: samples.any_plan(draft.terms) },
  }

  (with_plan, without) = (run(planned), run(draft))
  for index, proposal in draft.proposals {
    expect plain.follow(planned, proposal, 0) == plain.follow(draft, proposal, 0)
    expect with_plan[index].prospects.map(prospect => Prospect { ..prospect, early_tons: 0 })
      == without[index].prospects
  }
}

test "each proposal gets its own short years, over many jobs and after a retry" {
  var draft = samples.depleted()
  draft.terms = Terms { ..draft.terms, years: 4, futures: 391, rebuilding: none }
  draft.proposals.truncate(3)
  for edit proposal in draft.proposals { proposal.base_tons["Skerry Isles"] = 100_000 }
  expected = plain.run(draft)
  expect Set.of(expected.map(tried => tried.short_years.units)).size == 3
  expect run(draft, cores: 3, margin: each(usual_margin, 0.0)) == expected
}

test "the largest limit covers bases of a billion tons, and not a ton more" {
  (more, short_years) = each((0, 0), (1, 40))
  var draft = herring_at(units.max_tons)
  draft.proposals[0].base_tons = Map.of_pairs([("Norland", units.max_tons), ("Vestmark", more)])
  expect each(run(draft), plain.run(draft))[0].short_years.units == short_years * 100
}

import sim
import ./outcome { Prospect }
import ./plain
import ./samples { herring_at, herring_for, only }
import ./treaty { Plan }

test "with no fishing, the stock is safe and every year is lean" {
  idle = Prospect { average_tons: 0, low_tons: 0, high_tons: 0, lean_years: 40 }
  expect run(herring_at(0))
    == [Outcome { futures: 21, collapses: 0, prospects: [idle, idle, idle] }]
}

test "a year is lean only if the catch is below the country's level" {
  var draft = herring_at(1000)
  draft.countries[0].lean_below_tons = 450
  draft.countries[1].lean_below_tons = 376
  prospects = run(draft)[0].prospects
  expect prospects[0]
    == Prospect { average_tons: 450, low_tons: 450, high_tons: 450, lean_years: 0 }
  expect prospects[1].lean_years == 40
}

test "any treaty's outcomes match a plain run's" (seed: Int) {
  var draft = samples.any_treaty()
  draft.terms.seed = seed
  expect run(draft) == plain.run(draft)
}

test "so do those of any treaty with a plan" (seed: Int) {
  var draft = samples.any_treaty()
  draft.terms.seed = seed
  draft.terms.rebuilding = samples.any_plan(draft.terms)
  expect run(draft) == plain.run(draft)
}

test "so do those of any treaty with base tons, with a plan or without" (
  seed: Int,
  has_plan: Bool,
) {
  var draft = samples.any_treaty_with_bases()
  draft.terms.seed = seed
  if has_plan { draft.terms.rebuilding = samples.any_plan(draft.terms) }
  expect run(draft) == plain.run(draft)
}

test "a proposal's outcome doesn't depend on what else is proposed" {
  var draft = samples.herring()
  draft.terms.futures = 21
  outcomes = run(draft)
  for index, proposal in draft.proposals {
    expect run(only(draft, [proposal.name])) == [outcomes[index]]
  }
}

test "a percentile that's missed is found on another try" {
  herring = herring_for(years: 2, futures: 700, seed: 2027)
  draft = only(herring, ["One quarter", "Status quo", "Deep cut"])
  var tallies = tally_all(draft, cores: 1, margin: 0.0)
  expect tallies[0].outcome() is none
  expect run(draft, cores: each(1, 3), margin: 0.0) == plain.run(draft)
}

test "jobs that overlap may finish in any order" (seed: Int) {
  draft = only(herring_for(years: 1, futures: 300, seed), ["One quarter"])
  policies = [Policy(draft, draft.proposals[0])]
  var agenda = Agenda { tallies: [Tally(draft.terms, 3, usual_margin)] }, running = List<Job>()
  loop {
    while running.size < 3 and agenda.take_job(300, cores: 3) is some(job) { running.push(job) }
    if running.is_empty() { break }
    branches = carry_out(running.remove(Sim.below(running.size)), draft, policies)
    agenda.tallies[0].merge(branches[0])
  }

  expect agenda.tallies[0].outcome() == run(draft)[0]
}

test "each proposal gets the count of its own collapses, over many jobs and after a retry" {
  var draft = samples.herring()
  draft.terms = Terms { ..draft.terms, years: 3, futures: 391, collapse_below_percent: 35 }
  draft.proposals.truncate(4)
  expected = draft.proposals.map(proposal => {
    histories = List.filled_by(391, future => plain.follow(draft, proposal, future))
    histories.count(years => years.any(year => year.ending_share < 0.35))
  })

  expect Set.of(expected).size == 4  // Or else two could be swapped unnoticed.
  outcomes = run(draft, cores: 3, margin: each(usual_margin, 0.0))
  expect outcomes.map(tried => tried.collapses) == expected
}

test "each proposal gets its own figures for a plan, over many jobs and after a retry" {
  var draft = samples.depleted()
  plan = Plan { target_percent: 18, by_year: 3, min_chance_percent: 70, floor_percent: 10 }
  draft.terms = Terms { ..draft.terms, years: 4, futures: 391, rebuilding: plan }
  draft.proposals.truncate(3)
  expected = plain.run(draft)
  expect Set.of(expected.map(tried => tried.rebuilt)).size == 3
  expect run(draft, cores: 3, margin: each(usual_margin, 0.0)) == expected
}

test "each proposal gets its own short years, over many jobs and after a retry" {
  var draft = samples.depleted()
  draft.terms = Terms { ..draft.terms, years: 4, futures: 391, rebuilding: none }
  draft.proposals.truncate(3)
  for edit proposal in draft.proposals { proposal.base_tons["Skerry Isles"] = 100_000 }
  expected = plain.run(draft)
  expect Set.of(expected.map(tried => tried.short_years.units)).size == 3
  expect run(draft, cores: 3, margin: each(usual_margin, 0.0)) == expected
}

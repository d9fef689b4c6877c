import sim
import ./outcome { Prospect }
import ./plain
import ./samples { herring_at, herring_for, only }
import ./treaty { Plan }

test "with no fishing, the stock is safe and every year is lean" {
  idle = Prospect { average_tons: 0, poor_tons: 0, good_tons: 0, lean_years: 40 }
  expect run(herring_at(0))
    == [Outcome { futures: 21, collapses: 0, prospects: [idle, idle, idle] }]
}

test "a year is lean only if the catch is below the country's level" {
  var draft = herring_at(1000)
  draft.countries[0].lean_below_tons = 450
  draft.countries[1].lean_below_tons = 376
  prospects = run(draft)[0].prospects
  expect prospects[0]
    == Prospect { average_tons: 450, poor_tons: 450, good_tons: 450, lean_years: 0 }
  expect prospects[1].lean_years == 40
}

// A slow test gets only so many runs, so each of them draws several treaties.
test "any treaty's outcomes match a plain run's, with or without bases or a plan" (seed: Int) {
  (has_plan, has_bases) = (each(false, true), each(false, true))
  for _ in 0..20 {
    var draft = if has_bases { samples.any_treaty_with_bases() } else { samples.any_treaty() }
    draft.terms.seed = seed
    if has_plan { draft.terms.rebuilding = samples.any_plan(draft.terms) }
    expect run(draft) == plain.run(draft)
  }
}

test "a proposal's outcome doesn't depend on what else is proposed" {
  var draft = samples.herring()
  draft.terms.futures = 21
  outcomes = run(draft)
  for index, proposal in draft.proposals {
    expect run(only(draft, [proposal.name])) == [outcomes[index]]
  }
}

test "a percentile that's missed is found on another try" {
  herring = herring_for(years: 2, futures: 700, seed: 2027)
  draft = only(herring, ["One quarter", "Status quo", "Deep cut"])
  var tallies = tally_all(draft, cores: 1, margin: 0.0)
  expect tallies[0].outcome() is none
  expect run(draft, cores: each(1, 3), margin: 0.0) == plain.run(draft)
}

test "jobs that overlap may finish in any order" (seed: Int) {
  draft = only(herring_for(years: 1, futures: 300, seed), ["One quarter"])
  policies = [Policy(draft, draft.proposals[0])]
  var agenda = Agenda { tallies: [Tally(draft.terms, 3, usual_margin)] }, running = List<Job>()
  loop {
    while running.size < 3 and agenda.take_job(300, cores: 3) is some(job) { running.push(job) }
    if running.is_empty() { break }
    branches = carry_out(running.remove(Sim.below(running.size)), draft, policies)
    agenda.tallies[0].merge(branches[0])
  }

  expect agenda.tallies[0].outcome() == run(draft)[0]
}

test "each proposal gets its own figures, over many jobs and after a retry" {
  (has_plan, has_bases) = (each(false, true), each(false, true))
  herring = herring_for(years: 4, futures: 391, seed: 2027)
  var draft = only(herring, ["Status quo", "Deep cut", "One quarter", "One tenth"])
  draft.terms.collapse_below_percent = 35
  if has_plan {
    draft.terms.rebuilding = Plan {
      target_percent: 36,
      by_year: 3,
      min_chance_percent: 70,
      floor_percent: 33,
    }
  }

  if has_bases {
    for edit proposal in draft.proposals { proposal.base_tons["Skerry Isles"] = 250_000 }
  }

  plainly = plain.run(draft)
  expect run(draft, cores: 3, margin: each(usual_margin, 0.0)) == plainly

  // No two proposals have the same figure, or else they could be swapped unnoticed.
  expect Set.of(plainly.map(tried => tried.collapses)).size == 4
  if has_plan {
    expect Set.of(plainly.map(tried => tried.under_plan().rebuilt())).size == 4
  }

  if has_bases {
    expect Set.of(plainly.map(tried => tried.short_years.units)).size == 4
  }
}

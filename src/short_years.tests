// A year is short if its limit is less than the bases together.
import server/scenarios
import ./briefing
import ./main { expected, output_for }
import ./plain
import ./samples { fixed, herring_at, herring_for, sliding, small_depleted, with_bases }
import ./treaty { Treaty }
import ./trials
import ./units { Hundredths }

test "a year is short if its limit is even a ton under the bases, or is closed" with scenarios {
  var draft = herring_for(years: 5, futures: 200)
  based = [
    fixed("Far short", 20_000),
    fixed("A ton short", 99_999),
    fixed("Just enough", 100_000),
    fixed("Closed with bases", 0),
  ]
  draft.proposals = based.map(proposal => {
    with_bases(proposal, [("Norland", 90_000), ("Skerry Isles", 10_000)])
  })

  draft.proposals.push(fixed("Closed", 0))
  expect output_for(draft, each("", "--plain")) == expected("short_fixed")
}

test "the largest limit covers bases of a billion tons, and not a ton more" {
  (more, short_years) = each((0, 0), (1, 40))
  var draft = herring_at(units.max_tons)
  draft.proposals[0].base_tons = Map.of_pairs([("Norland", units.max_tons), ("Vestmark", more)])
  expect each(trials.run(draft), plain.run(draft))[0].short_years.units == short_years * 100
}

test "a rate's short years come after a plan's columns, and so does their legend" with scenarios {
  var draft = small_depleted(years: 12, futures: 200, seed: 2)
  draft.proposals = [
    sliding("Sliding scale", 500, 1400),
    with_bases(sliding("Island base", 500, 1400), [("Skerry Isles", 20)]),
    sliding("Late start", 900, 1800),
  ]
  expect output_for(draft, each("", "--plain")) == expected("short_plan")
}

// In all the futures together, the years in which some country's quota is under its base.
fn years_unpaid(draft: Treaty, proposal: treaty.Proposal) -> Int {
  var unpaid = 0
  for future in 0..draft.terms.futures {
    for year in plain.follow(draft, proposal, future) {
      var is_paid = true
      for country, base in draft.bases_under(proposal) {
        if year.quotas[country] < base { is_paid = false }
      }

      unpaid += Int(not is_paid)
    }
  }

  unpaid
}

test "no base goes unpaid without the briefing saying how often" (seed: Int, has_plan: Bool) {
  var draft = samples.any_treaty_with_bases()
  draft.terms.seed = seed
  if has_plan { draft.terms.rebuilding = samples.any_plan(draft.terms) }
  printed = briefing.write(draft, trials.run(draft))
  has_base = draft.proposals.any(proposal => proposal.base_tons.any((_, tons) => tons > 0))
  expect printed.contains("  Short years  Standing") == has_base
  expect printed.ends_with("a country without one gets nothing.\n") == has_base
  if not has_base { return }

  futures = draft.terms.futures
  for proposal in draft.proposals {
    average = Hundredths.units((200 * years_unpaid(draft, proposal) + futures) / (2 * futures))
    row = printed.lines().filter(line => line.starts_with(proposal.name))[0]
    expect ["acceptable", "UNCERTAIN", "TOO"].any(
      standing => row.contains(" {average}  {standing}")
    )
  }
}

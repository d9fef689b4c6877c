import server/scenarios
import ./main { expected, output_for, run_on }
import ./outcome { offer, planned_offer }
import ./samples { chance_of, fixed, only, risk_of }
import ./treaty { Plan }

test "a risk at the limit is uncertain, and one more collapse is too risky" {
  expect standing(offer([], collapses: 50), risk_of(5)) == :uncertain
  expect standing(offer([], collapses: 51), risk_of(5)) == :too_risky
}

// A 70% chance gives 700 rebuilt in 1,000, and three standard deviations are 43.5.
test "with a plan, a standing is the first of too risky, too slow and uncertain that applies" {
  terms = chance_of(70)
  expect standing(planned_offer(each(0, 700, 1000), collapses: 51), terms) == :too_risky
  expect standing(planned_offer(each(0, 699), collapses: each(0, 50)), terms) == :too_slow
  expect standing(planned_offer(each(700, 743)), terms) == :uncertain
  expect standing(planned_offer(1000, collapses: 30), terms) == :uncertain
  expect standing(planned_offer(744, collapses: 29), terms) == :acceptable
}

test "nothing is recommended if every proposal is too risky" with scenarios {
  output = run_on(samples.pond_text().replace(`below_percent": 20`, `below_percent": 99`)).stdout
  expect output.contains("No proposal is recommended: each is over the agreed risk.\n")
  expect not output.contains("Recommended:") and not output.contains("acceptable")
}

test "nothing is recommended on too few futures, even if none collapsed" with scenarios {
  ended = run_on(samples.pond_text().replace("171", "170"), each("", "--plain"))
  expect ended.exit_code == 0
  expect ended.stdout.contains("""
    No proposal is recommended: none is shown to be within the agreed risk.

    Proposal  Collapse risk  Could be  Standing   Improved on by
    Greedy          100.00%   100.00%  TOO RISKY  -
    Timid             0.00%     5.03%  UNCERTAIN  A fifth
    A fifth           0.00%     5.03%  UNCERTAIN  -
    Westward          0.00%     5.03%  UNCERTAIN  -

    """)
}

test "an uncertain proposal is marked, and a safer one is recommended" with scenarios {
  var draft = samples.herring()
  draft.terms.seed = 1
  draft.proposals = [fixed("Modest", 170_000), fixed("Close call", 188_000), fixed("Bold", 200_000)]
  expect output_for(draft).contains("""
    Recommended: Modest
    Each country gets at least 100% of its best average catch within the agreed risk.

    Proposal    Collapse risk  Could be  Standing    Improved on by
    Modest              1.88%     2.34%  acceptable  -
    Close call          4.63%     5.31%  UNCERTAIN   -
    Bold                8.18%     9.05%  TOO RISKY   -

    Norland (a lean year is under 80,000 tons)
    Proposal     Share  Average catch    Poor    Good  Lean years
    Modest      45.00%         76,374  76,500  76,500       40.00
    Close call  45.00%         84,061  84,600  84,600        0.30  UNCERTAIN
    Bold        45.00%         88,877  90,000  90,000        0.57  TOO RISKY

    """)
}

test "a proposal that's too risky also shows what its risk could be" with scenarios {
  var draft = only(samples.herring(), ["Status quo", "One quarter"])
  draft.terms.futures = 1000
  expect output_for(draft).contains("""
    No proposal is recommended: each is over the agreed risk.

    Proposal     Collapse risk  Could be  Standing   Improved on by
    Status quo          96.30%    97.72%  TOO RISKY  One quarter
    One quarter         29.50%    34.00%  TOO RISKY  -

    """)
}

// Over ten million futures, this proposal's risk is 5.26%.
test "a lucky seed doesn't get a risky proposal recommended" with scenarios {
  var draft = samples.herring()
  draft.terms.seed = 1
  draft.proposals = [fixed("Close call", 188_000)]
  output = output_for(draft)
  expect output.contains("4.63%")
  expect not output.contains("Recommended:") and not output.contains("acceptable")
}

test "a depleted herring's proposals get each of the four standings" with scenarios {
  var draft = samples.depleted()
  draft.terms = Terms { ..draft.terms, years: 20, futures: 600, seed: 4 }
  expect output_for(draft) == expected("depleted")
}

test "too few futures can't show the agreed chance, even if all are rebuilt" with scenarios {
  var draft = samples.depleted_pond()
  plan = Plan { target_percent: 30, by_year: 5, min_chance_percent: 95, floor_percent: 14 }
  draft.terms = Terms { ..draft.terms, futures: 170, max_risk_percent: 10, rebuilding: plan }
  draft.proposals = [fixed("Token", 100), fixed("Small", 200), fixed("Modest", 300)]
  expect output_for(draft) == expected("plan_too_few_futures")
}

// These tests run the real main on a simulated machine.
import json
import server/scenarios { CommandResult, run_command }
import ./futures
import ./samples {
  all_prefer, fixed, herring_for, in_halves, named, only, rate, sliding, small_depleted,
  small_herring, with_bases, with_shares,
}
import ./treaty { Plan, Proposal, Range, RateRule, Terms }
import ./units

// Runs `fishstock ARGUMENTS` on a machine whose treaty.json holds `source`.
fn run_with(arguments: Str, source: Str) -> CommandResult {
  var ended = CommandResult {}
  scenarios.run(main, autostart: false, files: [("treaty.json", source)], () => {
    ended = run_command(arguments)
  })

  ended
}

pub fn run_on(source: Str, options: Str = "") -> CommandResult {
  run_with("treaty.json {options}", source)
}

// Returns what's printed for a treaty that has to get an answer.
pub fn output_for(draft: Treaty, options: Str = "") -> Text {
  ended = run_on(json.encode(draft), options)
  expect ended.exit_code == 0
  ended.stdout
}

const saved_outputs = embed "../test/expected/"

// Whole briefings and logbooks are kept in test/expected. A test only spells out an excerpt.
pub fn expected(name: Str) -> Text {
  (_, bytes) =
    saved_outputs.first_where(((file, _)) => file == "{name}.out") else panic("no such output")
  bytes.utf8_lossy()
}

test "a treaty that can be worked out by hand gives its briefing, in lanes or not" with scenarios {
  expect run_on(samples.pond_text(), each("", "--plain"))
    == CommandResult { stdout: expected("pond") }
}

test "nothing is recommended if every proposal is too risky" with scenarios {
  output = run_on(samples.pond_text().replace(`below_percent": 20`, `below_percent": 99`)).stdout
  expect output.contains("No proposal is recommended: each is over the agreed risk.\n")
  expect not output.contains("Recommended:") and not output.contains("acceptable")
}

test "nothing is recommended on too few futures, even if none collapsed" with scenarios {
  ended = run_on(samples.pond_text().replace("171", "170"), each("", "--plain"))
  expect ended.exit_code == 0
  expect ended.stdout.contains("""
    No proposal is recommended: none is shown to be within the agreed risk.

    Proposal  Collapse risk  Could be  Standing   Improved on by
    Greedy          100.00%   100.00%  TOO RISKY  -
    Timid             0.00%     5.03%  UNCERTAIN  A fifth
    A fifth           0.00%     5.03%  UNCERTAIN  -
    Westward          0.00%     5.03%  UNCERTAIN  -

    """)
}

test "an uncertain proposal is marked, and a safer one is recommended" with scenarios {
  var draft = samples.herring()
  draft.terms.seed = 1
  draft.proposals = [fixed("Modest", 170_000), fixed("Close call", 188_000), fixed("Bold", 200_000)]
  expect output_for(draft).contains("""
    Recommended: Modest
    Each country gets at least 100% of its best average catch within the agreed risk.

    Proposal    Collapse risk  Could be  Standing    Improved on by
    Modest              1.88%     2.34%  acceptable  -
    Close call          4.63%     5.31%  UNCERTAIN   -
    Bold                8.18%     9.05%  TOO RISKY   -

    Norland (a lean year is under 80,000 tons)
    Proposal     Share  Average catch    Poor    Good  Lean years
    Modest      45.00%         76,374  76,500  76,500       40.00
    Close call  45.00%         84,061  84,600  84,600        0.30  UNCERTAIN
    Bold        45.00%         88,877  90,000  90,000        0.57  TOO RISKY

    """)
}

test "a proposal that's too risky also shows what its risk could be" with scenarios {
  var draft = only(samples.herring(), ["Status quo", "One quarter"])
  draft.terms.futures = 1000
  expect output_for(draft).contains("""
    No proposal is recommended: each is over the agreed risk.

    Proposal     Collapse risk  Could be  Standing   Improved on by
    Status quo          96.30%    97.72%  TOO RISKY  One quarter
    One quarter         29.50%    34.00%  TOO RISKY  -

    """)
}

// Over ten million futures, this proposal's risk is 5.26%.
test "a lucky seed doesn't get a risky proposal recommended" with scenarios {
  var draft = samples.herring()
  draft.terms.seed = 1
  draft.proposals = [fixed("Close call", 188_000)]
  output = output_for(draft)
  expect output.contains("4.63%")
  expect not output.contains("Recommended:") and not output.contains("acceptable")
}

test "one future can be followed year by year" with scenarios {
  greedy = """
    Greedy, in future 3
    Year  Spawners  Survey  Limit  East quota  caught  West quota  caught  Stock left
       1      1001    1001   1500         900     540         600     360       19.0%

    Timid, in future 3
    """
  expect run_on(samples.pond_text(), "--follow 3").stdout.starts_with(greedy)
  expect run_on(samples.pond_text(), "--follow 172") == CommandResult {
    exit_code: 2,
    stderr: "fishstock: --follow must be 1 to 171 for this treaty\n",
  }

  expect run_on(samples.pond_text(), "--follow 0").exit_code == 2
}

test "each kind of mistake has its exit code" with scenarios {
  expect run_on(`{}`)
    == CommandResult { exit_code: 1, stderr: "fishstock: invalid treaty: \"terms\": is needed\n" }
  expect run_with("x", source: "")
    == CommandResult { exit_code: 2, stderr: "fishstock: \"x\": no such file or folder\n" }
  expect run_with("", source: "").exit_code == 2
}

test "the help lists the options" with scenarios {
  help = """
    usage: fishstock [options] TREATY
    Tests proposed catch rules on thousands of possible fish stocks.
      TREATY      a JSON file with the stock, the countries and the proposals
      --plain     follow one future at a time: much slower, with the same answers
      --follow N  print future N year by year, in place of the briefing (1 to 10000000)
      -h, --help

    """
  expect run_with(each("--help", "-h"), source: "") == CommandResult { stdout: help }
}

// This stock booms past the largest F32 in its 43rd year, and later dies out even with no fishing.
test "a stock that grows too large to count isn't taken for a safe one" with scenarios {
  var draft = only(samples.pond(), ["Timid"])
  draft.terms = treaty.Terms { ..draft.terms, years: 1000, futures: 1, seed: 8071 }
  draft.stock = treaty.Biology {
    ..draft.stock,
    unfished_tons: Range { low: 1_000_000, high: 1_000_000 },
    natural_death_percent: Range { low: 50, high: 50 },
    steepness: Range { low: 0.2, high: 0.2 },
    spawning_noise: 2.0,
    spawning_persistence: 0.9,
  }

  var share: F64 = 1.0
  for luck in futures.draw(draft.terms, draft.stock, draft.survey, 0).years {
    share *= 0.5 + 0.5 * F64(luck.spawning[0])
  }

  expect share < 1e-6
  expect run_on(json.encode(draft), each("", "--plain", "--follow 1")) == CommandResult {
    exit_code: 1,
    stderr: "fishstock: invalid treaty: has a stock that grows past 10^24 tons, so raise its steepness\n",
  }
}

test "a plan that can be worked out by hand gives its briefing, in lanes or not" with scenarios {
  expect run_on(samples.depleted_pond_text(), each("", "--plain"))
    == CommandResult { stdout: expected("depleted_pond") }
}

test "a depleted herring's proposals get each of the four standings" with scenarios {
  var draft = samples.depleted()
  draft.terms = Terms { ..draft.terms, years: 20, futures: 600, seed: 4 }
  expect output_for(draft) == expected("depleted")
}

test "with the last year as the deadline, the early catch is the average one" with scenarios {
  var draft = samples.depleted()
  plan = Plan { target_percent: 32.5, by_year: 12, min_chance_percent: 62.25, floor_percent: 0 }
  draft.terms = Terms { ..draft.terms, years: 12, futures: 301, seed: 1, rebuilding: plan }
  late_start = named(draft, "Late start")
  draft.proposals = [
    fixed("Token", 40_000),
    named(draft, "One quarter"),
    rate("One tenth", RateRule { percent: 10 }),
    late_start,
    Proposal { ..named(samples.herring(), "Island deal"), rule: late_start.rule },
  ]
  expect output_for(draft, each("", "--plain")) == expected("last_year_deadline")
}

test "too few futures can't show the agreed chance, even if all are rebuilt" with scenarios {
  var draft = samples.depleted_pond()
  plan = Plan { target_percent: 30, by_year: 5, min_chance_percent: 95, floor_percent: 14 }
  draft.terms = Terms { ..draft.terms, futures: 170, max_risk_percent: 10, rebuilding: plan }
  draft.proposals = [fixed("Token", 100), fixed("Small", 200), fixed("Modest", 300)]
  expect output_for(draft) == expected("plan_too_few_futures")
}

test "without a floor, a depleted stock collapses even if it's then rebuilt" with scenarios {
  var draft = samples.depleted_pond()
  draft.terms.rebuilding = Plan { target_percent: 30, by_year: 5, min_chance_percent: 95 }
  draft.proposals = [fixed("Closure", 0), fixed("Token", 100)]
  expect output_for(draft) == expected("plan_without_floor")
}

test "a plan that doesn't fit the terms is refused by its field's name" with scenarios {
  (field, fitting, unfit) = each(
    ("by_year", "5", "13"),
    ("floor_percent", "10", "20.01"),
    ("target_percent", "30", "19.99"),
  )
  ended = run_on(samples.depleted_pond_text().replace("{field}\": {fitting}", "{field}\": {unfit}"))
  expect ended.exit_code == 1 and ended.stdout == "" and ended.stderr.contains(field)
}

test "a future is followed in the same way with a plan or without" with scenarios {
  draft = samples.depleted()
  unplanned = Treaty { ..draft, terms: Terms { ..draft.terms, rebuilding: none } }
  expect output_for(draft, "--follow 17") == output_for(unplanned, "--follow 17")
}

test "base tons come out of a fixed limit before the shares do" with scenarios {
  var draft = herring_for(years: 8, futures: 200)
  traded = with_shares(fixed("Base for share", 120_000), [51, 42.5, 6.5])
  draft.proposals = [
    fixed("By shares", 120_000),
    with_bases(fixed("Island base", 120_000), [("Skerry Isles", 20_000)]),
    with_bases(traded, [("Skerry Isles", 30_000), ("Norland", 0)]),
  ]
  expect output_for(draft, each("", "--plain")) == expected("bases_fixed")
}

test "a future that's followed shows whole quotas, with their bases" with scenarios {
  var draft = small_herring(years: 6, futures: 3, seed: 6)
  steady = rate("Two bases", RateRule { percent: 15, max_change_percent: 20 })
  draft.proposals = [
    with_bases(steady, [("Skerry Isles", 25), ("Vestmark", 8)]),
    with_bases(fixed("Odd tons", 101), [("Norland", 1), ("Skerry Isles", 97)]),
  ]
  expect output_for(draft, "--follow 2") == expected("bases_followed")
}

test "a rate can have base tons, for several countries" with scenarios {
  var draft = small_herring(years: 10, futures: 200)
  traded = with_shares(rate("Base for share", RateRule { percent: 15 }), [51, 42.5, 6.5])
  averaged = rate("Two bases", RateRule { percent: 12, surveys_averaged: 2 })
  draft.proposals = [
    rate("By shares", RateRule { percent: 15 }),
    with_bases(traded, [("Skerry Isles", 30)]),
    with_bases(averaged, [("Skerry Isles", 15), ("Vestmark", 10)]),
  ]
  expect output_for(draft, each("", "--plain")) == expected("bases_rates")
}

test "base tons and a plan each add their own column" with scenarios {
  var draft = small_herring(years: 10, futures: 200)
  draft.terms.rebuilding = Plan { target_percent: 45, by_year: 6, min_chance_percent: 60 }
  draft.proposals = [
    rate("By shares", RateRule { percent: 10 }),
    with_bases(rate("Island base", RateRule { percent: 10 }), [("Skerry Isles", 20)]),
    with_bases(rate("More for all", RateRule { percent: 22 }), [("Skerry Isles", 20)]),
  ]
  expect output_for(draft, each("", "--plain")) == expected("bases_plan")
}

test "bases of nothing leave the briefing as it was" with scenarios {
  var draft = herring_for(years: 5, futures: 200, seed: 2027)
  draft.proposals = [
    with_bases(fixed("Empty", 120_000), []),
    with_bases(fixed("Zero", 100_001), [("Skerry Isles", 0)]),
  ]
  expect output_for(draft) == expected("bases_zero")
}

test "a base that's out of range, or for no country, makes the treaty invalid" with scenarios {
  (base, reason) = each(
    (`"Skerry Isle": 20000`, "the treaty's countries"),
    (`"Skerry Isles": -1`, "0 to 1000000000"),
  )
  source = samples.herring_text().replace(`"Deep cut"`, "\"Typo\", \"base_tons\": \{ {base} }")
  ended = run_on(source)
  expect ended.exit_code == 1 and ended.stdout == ""
  expect ended.stderr.contains("base_tons") and ended.stderr.contains(reason)
}

test "a fleet that's entered as two halves doesn't change a risk" with scenarios {
  draft = all_prefer(only(samples.herring(), ["One quarter"]), 12, other_ages_percent: 5)
  expect output_for(each(draft, in_halves(draft, "Norland"))).contains("One quarter         13.15%")
}

test "scarce fish are landed in proportion to the quotas" with scenarios {
  first_year = output_for(all_prefer(samples.herring(), 11), "--follow 1").lines()[2]
  expect first_year.words().list()[4..10].join(" ") == "171000 48480 142500 40400 66500 18853"
}

test "two halves land what the whole fleet does, but for rounding each down" with scenarios {
  var whole = all_prefer(small_herring(years: 4, futures: 1), 11)
  whole.proposals = [fixed("Status quo", 380)]
  (draft, saved) = each((whole, "whole"), (in_halves(whole, "Vestmark"), "halves"))
  expect output_for(draft, "--follow 1") == expected("{saved}_followed")
}

test "a stock that's fished to nothing still gets a briefing, in lanes or not" with scenarios {
  var draft = small_herring(years: 300, futures: 3)
  draft.proposals = [fixed("Everything", units.max_tons)]
  expect output_for(draft, "--follow 1").lines()[301].words().list().join(" ")
    == "300 0 0 1000000000 450000000 0 375000000 0 175000000 0 0.0%"
  expect output_for(draft).contains("Everything        100.00%   100.00%  TOO RISKY")
  expect output_for(draft) == output_for(draft, "--plain")
}

test "fleets that all run short of their fish get a briefing, in lanes or not" with scenarios {
  whole = all_prefer(small_herring(years: 25, futures: 200, seed: 13), 12, other_ages_percent: 5)
  var draft = in_halves(whole, "Norland")
  draft.proposals = [
    fixed("Status quo", 380),
    named(draft, "One quarter"),
    Proposal { ..named(draft, "Island deal"), rule: sliding("Island deal", 500, 1400).rule },
  ]
  expect output_for(draft, each("", "--plain")) == expected("halves")
}

test "a year is short if its limit is even a ton under the bases, or is closed" with scenarios {
  var draft = herring_for(years: 5, futures: 200)
  based = [
    fixed("Far short", 20_000),
    fixed("A ton short", 99_999),
    fixed("Just enough", 100_000),
    fixed("Closed with bases", 0),
  ]
  draft.proposals = based.map(proposal => {
    with_bases(proposal, [("Norland", 90_000), ("Skerry Isles", 10_000)])
  })

  draft.proposals.push(fixed("Closed", 0))
  expect output_for(draft, each("", "--plain")) == expected("short_fixed")
}

test "a rate's short years come after a plan's columns, and so does their legend" with scenarios {
  var draft = small_depleted(years: 12, futures: 200, seed: 2)
  draft.proposals = [
    sliding("Sliding scale", 500, 1400),
    with_bases(sliding("Island base", 500, 1400), [("Skerry Isles", 20)]),
    sliding("Late start", 900, 1800),
  ]
  expect output_for(draft, each("", "--plain")) == expected("short_plan")
}

test "closing the fishery isn't recommended for being listed first" with scenarios {
  var draft = small_depleted(years: 15, futures: 200)
  draft.proposals = [
    fixed("Closure", 0),
    with_shares(sliding("Mainland", 900, 1800), [50, 50, 0]),
    with_shares(sliding("North", 900, 1800), [80, 0, 20]),
  ]
  expect output_for(draft) == expected("closure")
}

// A's smallest share is 94.221%, and B's is 94.222%.
test "a near tie goes to the fairer proposal" with scenarios {
  var draft = herring_for(years: 5, futures: 200)
  draft.proposals = [fixed("A", 100_000), with_shares(fixed("B", 100_000), [42.4, 39.8, 17.8])]
  expect output_for(draft) == expected("near_tie")
}

test "two proposals whose names differ by a blank make the treaty invalid" with scenarios {
  source = samples.herring_text().replace("Status quo", `Island deal\u2800`)
  expect run_on(source) == CommandResult {
    exit_code: 1,
    stderr: "fishstock: invalid treaty: has two proposals with one name\n",
  }
}

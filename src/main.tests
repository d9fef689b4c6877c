// These tests run the real main on a simulated machine.
import json
import server/scenarios { CommandResult, run_command, write_file }
import ./futures
import ./samples {
  all_prefer, fixed, herring_for, in_halves, named, only, rate, sliding, small_depleted,
  small_herring, with_bases, with_shares,
}
import ./treaty { Plan, Proposal, Range, RateRule, Terms }
import ./units

const pond_briefing: [u8] = embed "../test/pond.out"
const depleted_pond_briefing: [u8] = embed "../test/depleted_pond.out"
const depleted_briefing: [u8] = embed "../test/depleted.out"
const bases_fixed: [u8] = embed "../test/bases_fixed.out"
const bases_followed: [u8] = embed "../test/bases_followed.out"
const bases_rates: [u8] = embed "../test/bases_rates.out"
const bases_plan: [u8] = embed "../test/bases_plan.out"
const bases_zero: [u8] = embed "../test/bases_zero.out"
const halves_briefing: [u8] = embed "../test/halves.out"
const short_fixed: [u8] = embed "../test/short_fixed.out"
const short_plan: [u8] = embed "../test/short_plan.out"
const closure_briefing: [u8] = embed "../test/closure.out"
const near_tie_briefing: [u8] = embed "../test/near_tie.out"

fn with_tool(scene: fn()) {
  scenarios.run(main, autostart: false, files: [("pond.json", samples.pond_text())], scene)
}

test "a treaty that can be worked out by hand gives its briefing, in lanes or not" with scenarios {
  with_tool(() => {
    expect run_command(each("pond.json", "pond.json --plain"))
      == CommandResult { stdout: pond_briefing.utf8_lossy() }
  })
}

test "nothing is recommended if every proposal is too risky" with scenarios {
  with_tool(() => {
    write_file(
      "strict.json",
      samples.pond_text().replace(`below_percent": 20`, `below_percent": 99`),
    )
    output = run_command("strict.json").stdout
    expect output.contains("No proposal is recommended: each is over the agreed risk.\n")
    expect not output.contains("Recommended:") and not output.contains("acceptable")
  })
}

test "nothing is recommended on too few futures, even if none collapsed" with scenarios {
  with_tool(() => {
    write_file("few.json", samples.pond_text().replace("171", "170"))
    ended = run_command(each("few.json", "few.json --plain"))
    expect ended.exit_code == 0
    expect ended.stdout.contains("""
      No proposal is recommended: none is shown to be within the agreed risk.

      Proposal  Collapse risk  Could be  Standing   Improved on by
      Greedy          100.00%   100.00%  TOO RISKY  -
      Timid             0.00%     5.03%  UNCERTAIN  A fifth
      A fifth           0.00%     5.03%  UNCERTAIN  -
      Westward          0.00%     5.03%  UNCERTAIN  -

      """)
  })
}

fn briefing_on(draft: Treaty, options: Str = "") -> Text {
  write_file("treaty.json", json.encode(draft))
  ended = run_command("treaty.json {options}")
  expect ended.exit_code == 0
  ended.stdout
}

test "an uncertain proposal is marked, and a safer one is recommended" with scenarios {
  var draft = samples.herring()
  draft.terms.seed = 1
  draft.proposals = [fixed("Modest", 170_000), fixed("Close call", 188_000), fixed("Bold", 200_000)]
  with_tool(() => {
    expect briefing_on(draft).contains("""
      Recommended: Modest
      Each country gets at least 100% of its best average catch within the agreed risk.

      Proposal    Collapse risk  Could be  Standing    Improved on by
      Modest              1.88%     2.34%  acceptable  -
      Close call          4.63%     5.31%  UNCERTAIN   -
      Bold                8.18%     9.05%  TOO RISKY   -

      Norland (a lean year is under 80,000 tons)
      Proposal     Share  Average catch    Poor    Good  Lean years
      Modest      45.00%         76,374  76,500  76,500       40.00
      Close call  45.00%         84,061  84,600  84,600        0.30  UNCERTAIN
      Bold        45.00%         88,877  90,000  90,000        0.57  TOO RISKY

      """)
  })
}

test "a proposal that's too risky also shows what its risk could be" with scenarios {
  var draft = only(samples.herring(), ["Status quo", "One quarter"])
  draft.terms.futures = 1000
  with_tool(() => {
    expect briefing_on(draft).contains("""
      No proposal is recommended: each is over the agreed risk.

      Proposal     Collapse risk  Could be  Standing   Improved on by
      Status quo          96.30%    97.72%  TOO RISKY  One quarter
      One quarter         29.50%    34.00%  TOO RISKY  -

      """)
  })
}

// Over ten million futures, this proposal's risk is 5.26%.
test "a lucky seed doesn't get a risky proposal recommended" with scenarios {
  var draft = samples.herring()
  draft.terms.seed = 1
  draft.proposals = [fixed("Close call", 188_000)]
  with_tool(() => {
    output = briefing_on(draft)
    expect output.contains("4.63%")
    expect not output.contains("Recommended:") and not output.contains("acceptable")
  })
}

test "one future can be followed year by year" with scenarios {
  with_tool(() => {
    greedy = """
      Greedy, in future 3
      Year  Spawners  Survey  Limit  East quota  caught  West quota  caught  Stock left
         1      1001    1001   1500         900     540         600     360       19.0%

      Timid, in future 3
      """
    expect run_command("pond.json --follow 3").stdout.starts_with(greedy)
    expect run_command("pond.json --follow 172") == CommandResult {
      exit_code: 2,
      stderr: "fishstock: --follow must be 1 to 171 for this treaty\n",
    }

    expect run_command("pond.json --follow 0").exit_code == 2
  })
}

test "each kind of mistake has its exit code" with scenarios {
  with_tool(() => {
    write_file("empty.json", `{}`)
    expect run_command("empty.json")
      == CommandResult { exit_code: 1, stderr: "fishstock: invalid treaty: \"terms\": is needed\n" }
    expect run_command("x")
      == CommandResult { exit_code: 2, stderr: "fishstock: \"x\": no such file or folder\n" }
    expect run_command("").exit_code == 2
  })
}

test "the help lists the options" with scenarios {
  help = """
    usage: fishstock [options] TREATY
    Tests proposed catch rules on thousands of possible fish stocks.
      TREATY      a JSON file with the stock, the countries and the proposals
      --plain     follow one future at a time: much slower, with the same answers
      --follow N  print future N year by year, in place of the briefing (1 to 10000000)
      -h, --help

    """
  with_tool(() => {
    expect run_command(each("--help", "-h")) == CommandResult { stdout: help }
  })
}

// This stock booms past the largest F32 in its 43rd year, and later dies out even with no fishing.
test "a stock that grows too large to count isn't taken for a safe one" with scenarios {
  var draft = only(samples.pond(), ["Timid"])
  draft.terms = treaty.Terms { ..draft.terms, years: 1000, futures: 1, seed: 8071 }
  draft.stock = treaty.Biology {
    ..draft.stock,
    unfished_tons: Range { low: 1_000_000, high: 1_000_000 },
    natural_death_percent: Range { low: 50, high: 50 },
    steepness: Range { low: 0.2, high: 0.2 },
    spawning_noise: 2.0,
    spawning_persistence: 0.9,
  }

  var share: F64 = 1.0
  for luck in futures.draw(draft.terms, draft.stock, draft.survey, 0).years {
    share *= 0.5 + 0.5 * F64(luck.spawning[0])
  }

  expect share < 1e-6
  with_tool(() => {
    write_file("boom.json", json.encode(draft))
    expect run_command(each("boom.json", "boom.json --plain", "boom.json --follow 1"))
      == CommandResult {
        exit_code: 1,
        stderr: "fishstock: invalid treaty: has a stock that grows past 10^24 tons, so raise its steepness\n",
      }
  })
}

test "a plan that can be worked out by hand gives its briefing, in lanes or not" with scenarios {
  with_tool(() => {
    write_file("plan.json", samples.depleted_pond_text())
    expect run_command(each("plan.json", "plan.json --plain"))
      == CommandResult { stdout: depleted_pond_briefing.utf8_lossy() }
  })
}

test "a depleted herring's proposals get each of the four standings" with scenarios {
  var draft = samples.depleted()
  draft.terms = Terms { ..draft.terms, years: 20, futures: 600, seed: 4 }
  with_tool(() => { expect briefing_on(draft) == depleted_briefing.utf8_lossy() })
}

test "with the last year as the deadline, the early catch is the average one" with scenarios {
  var draft = samples.depleted()
  plan = Plan { target_percent: 32.5, by_year: 12, min_chance_percent: 62.25, floor_percent: 0 }
  draft.terms = Terms { ..draft.terms, years: 12, futures: 301, seed: 1, rebuilding: plan }
  late_start = named(draft, "Late start")
  draft.proposals = [
    fixed("Token", 40_000),
    named(draft, "One quarter"),
    rate("One tenth", RateRule { percent: 10 }),
    late_start,
    Proposal { ..named(samples.herring(), "Island deal"), rule: late_start.rule },
  ]
  with_tool(() => {
    expect briefing_on(draft, each("", "--plain")).starts_with("""
      Northern Shelf herring: 301 futures of 12 years (seed 1)
      A collapse is a fall below 15% of the unfished spawning stock.
      The agreed risk of one is at most 5%.
      The plan is to rebuild to 32.5% by year 12, with a chance of at least 62.25%.
      Before that year, a collapse is a fall below 0%.

      Recommended: Island deal
      Each country gets at least 96% of its best average catch within the agreed risk and the plan.

      Proposal     Collapse risk  Could be  Rebuilt  At least  First year  Standing    Improved on by
      Token                0.34%     3.52%   88.37%    81.68%          10  acceptable  -
      One quarter         17.61%    25.11%   13.62%     8.73%       never  TOO RISKY   -
      One tenth            0.34%     3.52%   73.42%    65.18%          12  acceptable  Late start
      Late start           0.00%     2.91%   83.72%    76.37%          10  acceptable  -
      Island deal          0.00%     2.91%   83.72%    76.37%          10  acceptable  -

      Norland (a lean year is under 80,000 tons)
      Proposal      Share  Average catch   Early    Poor    Good  Lean years
      Token        45.00%         18,000  18,000  18,000  18,000       12.00
      One quarter  45.00%         65,550  65,550  43,458  93,165        8.94  TOO RISKY
      One tenth    45.00%         39,704  39,704  27,774  54,252       11.18
      Late start   45.00%         40,597  40,597  14,639  70,799        9.51
      Island deal  43.50%         39,339  39,339  14,168  68,592        9.61

      Vestmark (a lean year is under 60,000 tons)
      Proposal      Share  Average catch   Early    Poor    Good  Lean years
      Token        37.50%         15,000  15,000  15,000  15,000       12.00
      One quarter  37.50%         54,625  54,625  36,214  77,638        8.17  TOO RISKY
      One tenth    37.50%         33,087  33,087  23,145  45,210       10.84
      Late start   37.50%         33,831  33,831  12,199  58,999        9.33
      Island deal  36.50%         33,009  33,009  11,888  57,554        9.37

      Skerry Isles (a lean year is under 34,000 tons)
      Proposal      Share  Average catch   Early    Poor    Good  Lean years
      Token        17.50%          7,000   7,000   7,000   7,000       12.00
      One quarter  17.50%         25,488  25,488  16,900  36,231        9.55  TOO RISKY
      One tenth    17.50%         15,441  15,441  10,801  21,098       11.46
      Late start   17.50%         15,788  15,788   5,693  27,533        9.74
      Island deal  20.00%         18,087  18,087   6,514  31,537        9.42

      """)
  })
}

test "too few futures can't show the agreed chance, even if all are rebuilt" with scenarios {
  var draft = samples.depleted_pond()
  plan = Plan { target_percent: 30, by_year: 5, min_chance_percent: 95, floor_percent: 14 }
  draft.terms = Terms { ..draft.terms, futures: 170, max_risk_percent: 10, rebuilding: plan }
  draft.proposals = [fixed("Token", 100), fixed("Small", 200), fixed("Modest", 300)]
  with_tool(() => {
    expect briefing_on(draft).starts_with("""
      Pond carp: 170 futures of 12 years (seed 1)
      A collapse is a fall below 20% of the unfished spawning stock.
      The agreed risk of one is at most 10%.
      The plan is to rebuild to 30% by year 5, with a chance of at least 95%.
      Before that year, a collapse is a fall below 14%.

      No proposal is recommended: none is shown to be within the agreed risk and the plan.

      Proposal  Collapse risk  Could be  Rebuilt  At least  First year  Standing   Improved on by
      Token             0.00%     5.03%  100.00%    94.97%       never  UNCERTAIN  -
      Small             0.00%     5.03%    0.00%     0.00%       never  TOO SLOW   -
      Modest          100.00%   100.00%    0.00%     0.00%       never  TOO RISKY  -

      East (a lean year is under 0 tons)
      Proposal   Share  Average catch  Early  Poor  Good  Lean years
      Token     60.00%             60     60    60    60        0.00  UNCERTAIN
      Small     60.00%            120    120   120   120        0.00  TOO SLOW
      Modest    60.00%            180    180   180   180        0.00  TOO RISKY

      West (a lean year is under 0 tons)
      Proposal   Share  Average catch  Early  Poor  Good  Lean years
      Token     40.00%             40     40    40    40        0.00  UNCERTAIN
      Small     40.00%             80     80    80    80        0.00  TOO SLOW
      Modest    40.00%            120    120   120   120        0.00  TOO RISKY

      """)
  })
}

test "without a floor, a depleted stock collapses even if it's then rebuilt" with scenarios {
  var draft = samples.depleted_pond()
  draft.terms.rebuilding = Plan { target_percent: 30, by_year: 5, min_chance_percent: 95 }
  draft.proposals = [fixed("Closure", 0), fixed("Token", 100)]
  with_tool(() => {
    expect briefing_on(draft).starts_with("""
      Pond carp: 171 futures of 12 years (seed 1)
      A collapse is a fall below 20% of the unfished spawning stock.
      The agreed risk of one is at most 5%.
      The plan is to rebuild to 30% by year 5, with a chance of at least 95%.
      Before that year, a collapse is a fall below 20%.

      No proposal is recommended: each is over the agreed risk.

      Proposal  Collapse risk  Could be  Rebuilt  At least  First year  Standing   Improved on by
      Closure         100.00%   100.00%  100.00%    95.00%           4  TOO RISKY  Token
      Token           100.00%   100.00%  100.00%    95.00%           5  TOO RISKY  -

      East (a lean year is under 0 tons)
      Proposal   Share  Average catch  Early  Poor  Good  Lean years
      Closure   60.00%              0      0     0     0        0.00  TOO RISKY
      Token     60.00%             60     60    60    60        0.00  TOO RISKY

      West (a lean year is under 0 tons)
      Proposal   Share  Average catch  Early  Poor  Good  Lean years
      Closure   40.00%              0      0     0     0        0.00  TOO RISKY
      Token     40.00%             40     40    40    40        0.00  TOO RISKY

      """)
  })
}

test "a plan that doesn't fit the terms is refused by its field's name" with scenarios {
  (field, fitting, unfit) = each(
    ("by_year", "5", "13"),
    ("floor_percent", "10", "20.01"),
    ("target_percent", "30", "19.99"),
  )
  with_tool(() => {
    write_file(
      "plan.json",
      samples.depleted_pond_text().replace("{field}\": {fitting}", "{field}\": {unfit}"),
    )
    ended = run_command("plan.json")
    expect ended.exit_code == 1 and ended.stdout == "" and ended.stderr.contains(field)
  })
}

test "a future is followed in the same way with a plan or without" with scenarios {
  draft = samples.depleted()
  unplanned = Treaty { ..draft, terms: Terms { ..draft.terms, rebuilding: none } }
  with_tool(() => {
    expect briefing_on(draft, "--follow 17") == briefing_on(unplanned, "--follow 17")
  })
}

test "base tons come out of a fixed limit before the shares do" with scenarios {
  var draft = herring_for(years: 8, futures: 200)
  traded = with_shares(fixed("Base for share", 120_000), [51, 42.5, 6.5])
  draft.proposals = [
    fixed("By shares", 120_000),
    with_bases(fixed("Island base", 120_000), [("Skerry Isles", 20_000)]),
    with_bases(traded, [("Skerry Isles", 30_000), ("Norland", 0)]),
  ]
  with_tool(() => {
    expect briefing_on(draft, each("", "--plain")) == bases_fixed.utf8_lossy()
  })
}

test "a future that's followed shows whole quotas, with their bases" with scenarios {
  var draft = small_herring(years: 6, futures: 3, seed: 6)
  steady = rate("Two bases", RateRule { percent: 15, max_change_percent: 20 })
  draft.proposals = [
    with_bases(steady, [("Skerry Isles", 25), ("Vestmark", 8)]),
    with_bases(fixed("Odd tons", 101), [("Norland", 1), ("Skerry Isles", 97)]),
  ]
  with_tool(() => {
    expect briefing_on(draft, "--follow 2") == bases_followed.utf8_lossy()
  })
}

test "a rate can have base tons, for several countries" with scenarios {
  var draft = small_herring(years: 10, futures: 200)
  traded = with_shares(rate("Base for share", RateRule { percent: 15 }), [51, 42.5, 6.5])
  averaged = rate("Two bases", RateRule { percent: 12, surveys_averaged: 2 })
  draft.proposals = [
    rate("By shares", RateRule { percent: 15 }),
    with_bases(traded, [("Skerry Isles", 30)]),
    with_bases(averaged, [("Skerry Isles", 15), ("Vestmark", 10)]),
  ]
  with_tool(() => {
    expect briefing_on(draft, each("", "--plain")) == bases_rates.utf8_lossy()
  })
}

test "base tons and a plan each add their own column" with scenarios {
  var draft = small_herring(years: 10, futures: 200)
  draft.terms.rebuilding = Plan { target_percent: 45, by_year: 6, min_chance_percent: 60 }
  draft.proposals = [
    rate("By shares", RateRule { percent: 10 }),
    with_bases(rate("Island base", RateRule { percent: 10 }), [("Skerry Isles", 20)]),
    with_bases(rate("More for all", RateRule { percent: 22 }), [("Skerry Isles", 20)]),
  ]
  with_tool(() => {
    expect briefing_on(draft, each("", "--plain")) == bases_plan.utf8_lossy()
  })
}

test "bases of nothing leave the briefing as it was" with scenarios {
  var draft = herring_for(years: 5, futures: 200, seed: 2027)
  draft.proposals = [
    with_bases(fixed("Empty", 120_000), []),
    with_bases(fixed("Zero", 100_001), [("Skerry Isles", 0)]),
  ]
  with_tool(() => { expect briefing_on(draft) == bases_zero.utf8_lossy() })
}

test "a base that's out of range, or for no country, makes the treaty invalid" with scenarios {
  (base, reason) = each(
    (`"Skerry Isle": 20000`, "the treaty's countries"),
    (`"Skerry Isles": -1`, "0 to 1000000000"),
  )
  source = samples.herring_text().replace(`"Deep cut"`, "\"Typo\", \"base_tons\": \{ {base} }")
  with_tool(() => {
    write_file("bases.json", source)
    ended = run_command("bases.json")
    expect ended.exit_code == 1 and ended.stdout == ""
    expect ended.stderr.contains("base_tons") and ended.stderr.contains(reason)
  })
}

test "a fleet that's entered as two halves doesn't change a risk" with scenarios {
  draft = all_prefer(only(samples.herring(), ["One quarter"]), 12, other_ages_percent: 5)
  with_tool(() => {
    expect briefing_on(each(draft, in_halves(draft, "Norland")))
      .contains("One quarter         13.15%")
  })
}

test "scarce fish are landed in proportion to the quotas" with scenarios {
  with_tool(() => {
    first_year = briefing_on(all_prefer(samples.herring(), 11), "--follow 1").lines()[2]
    expect first_year.words().list()[4..10].join(" ") == "171000 48480 142500 40400 66500 18853"
  })
}

test "two halves land what the whole fleet does, but for rounding each down" with scenarios {
  var whole = all_prefer(small_herring(years: 4, futures: 1), 11)
  whole.proposals = [fixed("Status quo", 380)]
  (draft, tons) = each((whole, 34), (in_halves(whole, "Vestmark"), 33))
  with_tool(() => {
    expect briefing_on(draft, "--follow 1") == """
      Status quo, in future 1
      Year  Spawners  Survey  Limit  Norland quota  caught  Vestmark quota  caught  Skerry Isles quota  caught  Stock left
         1      1811    2743    380            171      40             143      {tons}                  66      15       46.7%
         2      1737    1946    380            171      40             143      {tons}                  66      15       45.1%
         3      1678    1594    380            171      40             143      {tons}                  66      15       46.5%
         4      1730    1646    380            171      40             143      {tons}                  66      15       49.8%

      """
  })
}

test "a stock that's fished to nothing still gets a briefing, in lanes or not" with scenarios {
  var draft = small_herring(years: 300, futures: 3)
  draft.proposals = [fixed("Everything", units.max_tons)]
  with_tool(() => {
    expect briefing_on(draft, "--follow 1").lines()[301].words().list().join(" ")
      == "300 0 0 1000000000 450000000 0 375000000 0 175000000 0 0.0%"
    expect briefing_on(draft).contains("Everything        100.00%   100.00%  TOO RISKY")
    expect briefing_on(draft) == briefing_on(draft, "--plain")
  })
}

test "fleets that all run short of their fish get a briefing, in lanes or not" with scenarios {
  whole = all_prefer(small_herring(years: 25, futures: 200, seed: 13), 12, other_ages_percent: 5)
  var draft = in_halves(whole, "Norland")
  draft.proposals = [
    fixed("Status quo", 380),
    named(draft, "One quarter"),
    Proposal { ..named(draft, "Island deal"), rule: sliding("Island deal", 500, 1400).rule },
  ]
  with_tool(() => {
    expect briefing_on(draft, each("", "--plain")) == halves_briefing.utf8_lossy()
  })
}

test "a year is short if its limit is even a ton under the bases, or is closed" with scenarios {
  var draft = herring_for(years: 5, futures: 200)
  based = [
    fixed("Far short", 20_000),
    fixed("A ton short", 99_999),
    fixed("Just enough", 100_000),
    fixed("Closed with bases", 0),
  ]
  draft.proposals = based.map(proposal => {
    with_bases(proposal, [("Norland", 90_000), ("Skerry Isles", 10_000)])
  })

  draft.proposals.push(fixed("Closed", 0))
  with_tool(() => {
    expect briefing_on(draft, each("", "--plain")) == short_fixed.utf8_lossy()
  })
}

test "a rate's short years come after a plan's columns, and so does their legend" with scenarios {
  var draft = small_depleted(years: 12, futures: 200, seed: 2)
  draft.proposals = [
    sliding("Sliding scale", 500, 1400),
    with_bases(sliding("Island base", 500, 1400), [("Skerry Isles", 20)]),
    sliding("Late start", 900, 1800),
  ]
  with_tool(() => {
    expect briefing_on(draft, each("", "--plain")) == short_plan.utf8_lossy()
  })
}

test "closing the fishery isn't recommended for being listed first" with scenarios {
  var draft = small_depleted(years: 15, futures: 200)
  draft.proposals = [
    fixed("Closure", 0),
    with_shares(sliding("Mainland", 900, 1800), [50, 50, 0]),
    with_shares(sliding("North", 900, 1800), [80, 0, 20]),
  ]
  with_tool(() => { expect briefing_on(draft) == closure_briefing.utf8_lossy() })
}

// A's smallest share is 94.221%, and B's is 94.222%.
test "a near tie goes to the fairer proposal" with scenarios {
  var draft = herring_for(years: 5, futures: 200)
  draft.proposals = [fixed("A", 100_000), with_shares(fixed("B", 100_000), [42.4, 39.8, 17.8])]
  with_tool(() => { expect briefing_on(draft) == near_tie_briefing.utf8_lossy() })
}

test "two proposals whose names differ by a blank make the treaty invalid" with scenarios {
  with_tool(() => {
    write_file("twins.json", samples.herring_text().replace("Status quo", `Island deal\u2800`))
    expect run_command("twins.json") == CommandResult {
      exit_code: 1,
      stderr: "fishstock: invalid treaty: has two proposals with one name\n",
    }
  })
}

// These tests run the real main on a simulated machine.
import json
import server/scenarios { CommandResult, run_command, write_file }
import ./futures
import ./samples
import ./treaty { Range }

const pond: [u8] = embed "../test/pond.json"
const pond_briefing: [u8] = embed "../test/pond.out"
const depleted_pond: [u8] = embed "../test/depleted_pond.json"
const depleted_pond_briefing: [u8] = embed "../test/depleted_pond.out"

fn with_tool(scene: fn()) {
  scenarios.run(main, autostart: false, files: [("pond.json", pond.utf8_lossy())], scene)
}

test "a treaty that can be worked out by hand gives its briefing, in lanes or not" with scenarios {
  with_tool(() => {
    expect run_command(each("pond.json", "pond.json --plain"))
      == CommandResult { stdout: pond_briefing.utf8_lossy() }
  })
}

test "nothing is recommended if every proposal is too risky" with scenarios {
  with_tool(() => {
    write_file("strict.json", pond.replace(`below_percent": 20`, `below_percent": 99`))
    output = run_command("strict.json").stdout
    expect output.contains("No proposal is recommended: each is over the agreed risk.\n")
    expect not output.contains("Recommended:") and not output.contains("acceptable")
  })
}

test "nothing is recommended on too few futures, even if none collapsed" with scenarios {
  with_tool(() => {
    write_file("few.json", pond.replace("171", "170"))
    ended = run_command(each("few.json", "few.json --plain"))
    expect ended.exit_code == 0
    expect ended.stdout.contains("""
      No proposal is recommended: none is shown to be within the agreed risk.

      Proposal  Collapse risk  Could be  Standing   Improved on by
      Greedy          100.00%   100.00%  TOO RISKY  -
      Timid             0.00%     5.03%  UNCERTAIN  A fifth
      A fifth           0.00%     5.03%  UNCERTAIN  -
      Westward          0.00%     5.03%  UNCERTAIN  -

      """)
  })
}

fn fixed(name: Text, tons: Int) -> treaty.Proposal {
  treaty.Proposal { name, rule: :fixed(treaty.FixedRule { tons }) }
}

fn briefing_on(draft: Treaty) -> Text {
  write_file("treaty.json", json.encode(draft))
  ended = run_command("treaty.json")
  expect ended.exit_code == 0
  ended.stdout
}

test "an uncertain proposal is marked, and a safer one is recommended" with scenarios {
  var draft = samples.herring()
  draft.terms.seed = 1
  draft.proposals = [fixed("Modest", 170_000), fixed("Close call", 188_000), fixed("Bold", 200_000)]
  with_tool(() => {
    expect briefing_on(draft).contains("""
      Recommended: Modest
      Each country gets at least 100% of its best average catch within the agreed risk.

      Proposal    Collapse risk  Could be  Standing    Improved on by
      Modest              1.88%     2.34%  acceptable  -
      Close call          4.63%     5.31%  UNCERTAIN   -
      Bold                8.18%     9.05%  TOO RISKY   -

      Norland (a lean year is under 80,000 tons)
      Proposal     Share  Average catch    Poor    Good  Lean years
      Modest      45.00%         76,375  76,500  76,500       40.00
      Close call  45.00%         84,066  84,600  84,600        0.30  UNCERTAIN
      Bold        45.00%         88,888  90,000  90,000        0.57  TOO RISKY

      """)
  })
}

test "a proposal that's too risky also shows what its risk could be" with scenarios {
  var draft = samples.herring()
  draft.terms.futures = 1000
  draft.proposals = [draft.proposals[0], draft.proposals[2]]
  with_tool(() => {
    expect briefing_on(draft).contains("""
      No proposal is recommended: each is over the agreed risk.

      Proposal     Collapse risk  Could be  Standing   Improved on by
      Status quo          96.30%    97.72%  TOO RISKY  One quarter
      One quarter         29.50%    34.00%  TOO RISKY  -

      """)
  })
}

// Over ten million futures, this proposal's risk is 5.26%.
test "a lucky seed doesn't get a risky proposal recommended" with scenarios {
  var draft = samples.herring()
  draft.terms.seed = 1
  draft.proposals = [fixed("Close call", 188_000)]
  with_tool(() => {
    output = briefing_on(draft)
    expect output.contains("4.63%")
    expect not output.contains("Recommended:") and not output.contains("acceptable")
  })
}

test "one future can be followed year by year" with scenarios {
  with_tool(() => {
    greedy = """
      Greedy, in future 3
      Year  Spawners  Survey  Limit  East quota  caught  West quota  caught  Stock left
         1      1001    1001   1500         900     540         600     360       19.0%

      Timid, in future 3
      """
    expect run_command("pond.json --follow 3").stdout.starts_with(greedy)
    expect run_command("pond.json --follow 172") == CommandResult {
      exit_code: 2,
      stderr: "fishstock: --follow must be 1 to 171 for this treaty\n",
    }

    expect run_command("pond.json --follow 0").exit_code == 2
  })
}

test "each kind of mistake has its exit code" with scenarios {
  with_tool(() => {
    write_file("empty.json", `{}`)
    expect run_command("empty.json")
      == CommandResult { exit_code: 1, stderr: "fishstock: invalid treaty: \"terms\": is needed\n" }
    expect run_command("x")
      == CommandResult { exit_code: 2, stderr: "fishstock: \"x\": no such file or folder\n" }
    expect run_command("").exit_code == 2
  })
}

test "the help lists the options" with scenarios {
  help = """
    usage: fishstock [options] TREATY
    Tests proposed catch rules on thousands of possible fish stocks.
      TREATY      a JSON file with the stock, the countries and the proposals
      --plain     follow one future at a time: much slower, with the same answers
      --follow N  print future N year by year, in place of the briefing (1 to 10000000)
      -h, --help

    """
  with_tool(() => {
    expect run_command(each("--help", "-h")) == CommandResult { stdout: help }
  })
}

// This stock booms past the largest F32 in its 43rd year, and later dies out even with no fishing.
test "a stock that grows too large to count isn't taken for a safe one" with scenarios {
  var draft = treaty.parse(pond)
  draft.terms = treaty.Terms { ..draft.terms, years: 1000, futures: 1, seed: 8071 }
  draft.proposals = [draft.proposals[1]]
  draft.stock = treaty.Biology {
    ..draft.stock,
    unfished_tons: Range { low: 1_000_000, high: 1_000_000 },
    natural_death_percent: Range { low: 50, high: 50 },
    steepness: Range { low: 0.2, high: 0.2 },
    spawning_noise: 2.0,
    spawning_persistence: 0.9,
  }

  var share: F64 = 1.0
  for luck in futures.draw(draft.terms, draft.stock, draft.survey, 0).years {
    share *= 0.5 + 0.5 * F64(luck.spawning[0])
  }

  expect share < 1e-6
  with_tool(() => {
    write_file("boom.json", json.encode(draft))
    expect run_command(each("boom.json", "boom.json --plain", "boom.json --follow 1"))
      == CommandResult {
        exit_code: 1,
        stderr: "fishstock: invalid treaty: has a stock that grows past 10^24 tons, so raise its steepness\n",
      }
  })
}

test "a plan that can be worked out by hand gives its briefing, in lanes or not" with scenarios {
  with_tool(() => {
    write_file("plan.json", depleted_pond)
    expect run_command(each("plan.json", "plan.json --plain"))
      == CommandResult { stdout: depleted_pond_briefing.utf8_lossy() }
  })
}

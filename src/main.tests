// These tests run the real main on a simulated machine.
import json
import server/scenarios { CommandResult, run_command, write_file }
import ./futures
import ./samples
import ./treaty { Range }

const pond: [u8] = embed "../test/pond.json"
const pond_briefing: [u8] = embed "../test/pond.out"

fn with_tool(scene: fn()) {
  scenarios.run(main, autostart: false, files: [("pond.json", pond.utf8_lossy())], scene)
}

test "a treaty that can be worked out by hand gives its briefing, in lanes or not" with scenarios {
  with_tool(() => {
    expect run_command(each("pond.json", "pond.json --plain"))
      == CommandResult { stdout: pond_briefing.utf8_lossy() }
  })
}

test "nothing is recommended if every proposal is too risky" with scenarios {
  with_tool(() => {
    write_file("strict.json", pond.replace(`below_percent": 20`, `below_percent": 99`))
    output = run_command("strict.json").stdout
    expect output.contains("No proposal is recommended: each is over the agreed risk.\n")
    expect not output.contains("Recommended:") and not output.contains("acceptable")
  })
}

test "nothing is recommended on too few futures, even if none collapsed" with scenarios {
  with_tool(() => {
    write_file("few.json", pond.replace("171", "170"))
    ended = run_command(each("few.json", "few.json --plain"))
    expect ended.exit_code == 0
    expect ended.stdout.lines()[4]
      == "No proposal is recommended: none is shown to be within the agreed risk."
  })
}

// Over ten million futures, this proposal's risk is 5.26%.
test "a lucky seed doesn't get a risky proposal recommended" with scenarios {
  var draft = samples.herring()
  draft.terms.seed = 1
  rule: treaty.Rule = :fixed(treaty.FixedRule { tons: 188_000 })
  draft.proposals = [treaty.Proposal { name: "Close call", rule }]
  with_tool(() => {
    write_file("lucky.json", json.encode(draft))
    output = run_command("lucky.json").stdout
    expect output.contains("4.63%")
    expect not output.contains("Recommended:") and not output.contains("acceptable")
  })
}

test "one future can be followed year by year" with scenarios {
  with_tool(() => {
    greedy = """
      Greedy, in future 3
      Year  Spawners  Survey  Limit  East quota  caught  West quota  caught  Stock left
         1      1001    1001   1500         900     540         600     360       19.0%

      Timid, in future 3
      """
    expect run_command("pond.json --follow 3").stdout.starts_with(greedy)
    expect run_command("pond.json --follow 172") == CommandResult {
      exit_code: 2,
      stderr: "fishstock: --follow must be 1 to 171 for this treaty\n",
    }

    expect run_command("pond.json --follow 0").exit_code == 2
  })
}

test "each kind of mistake has its exit code" with scenarios {
  with_tool(() => {
    write_file("empty.json", `{}`)
    expect run_command("empty.json")
      == CommandResult { exit_code: 1, stderr: "fishstock: invalid treaty: \"terms\": is needed\n" }
    expect run_command("x")
      == CommandResult { exit_code: 2, stderr: "fishstock: \"x\": no such file or folder\n" }
    expect run_command("").exit_code == 2
    expect run_command("--help").stdout.contains("usage")
  })
}

// This stock booms past the largest F32 in its 43rd year, and later dies out even with no fishing.
test "a stock that grows too large to count isn't taken for a safe one" with scenarios {
  var draft = treaty.parse(pond)
  draft.terms = treaty.Terms { ..draft.terms, years: 1000, futures: 1, seed: 8071 }
  draft.proposals = [draft.proposals[1]]
  draft.stock = treaty.Biology {
    ..draft.stock,
    unfished_tons: Range { low: 1_000_000, high: 1_000_000 },
    natural_death_percent: Range { low: 50, high: 50 },
    steepness: Range { low: 0.2, high: 0.2 },
    spawning_noise: 2.0,
    spawning_persistence: 0.9,
  }

  var share: F64 = 1.0
  for luck in futures.draw(draft.terms, draft.stock, draft.survey, 0).years {
    share *= 0.5 + 0.5 * F64(luck.spawning[0])
  }

  expect share < 1e-6
  with_tool(() => {
    write_file("boom.json", json.encode(draft))
    expect run_command(each("boom.json", "boom.json --plain", "boom.json --follow 1"))
      == CommandResult {
        exit_code: 1,
        stderr: "fishstock: invalid treaty: has a stock that grows past 10^24 tons, so raise its steepness\n",
      }
  })
}

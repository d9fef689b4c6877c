// The command line. Other subjects' tests run the real main through the helpers here.
import json
import server/scenarios { CommandResult, run_command }
import ./samples

// Runs `fishstock ARGUMENTS` on a machine whose treaty.json holds `source`.
fn run_with(arguments: Str, source: Str) -> CommandResult {
  var ended = CommandResult {}
  scenarios.run(main, autostart: false, files: [("treaty.json", source)], () => {
    ended = run_command(arguments)
  })

  ended
}

pub fn run_on(source: Str, options: Str = "") -> CommandResult {
  run_with("treaty.json {options}", source)
}

// Returns what's printed for a treaty that has to get an answer.
pub fn output_for(draft: Treaty, options: Str = "") -> Text {
  ended = run_on(json.encode(draft), options)
  expect ended.exit_code == 0
  ended.stdout
}

const saved_outputs = embed "../test/expected/"

// Whole briefings and logbooks are kept in test/expected. A test only spells out an excerpt.
pub fn expected(name: Str) -> Text {
  (_, bytes) =
    saved_outputs.first_where(((file, _)) => file == "{name}.out") else panic("no such output")
  bytes.utf8_lossy()
}

test "a treaty that can be worked out by hand gives its briefing, in lanes or not" with scenarios {
  expect run_on(samples.pond_text(), each("", "--plain"))
    == CommandResult { stdout: expected("pond") }
}

test "each kind of mistake has its exit code" with scenarios {
  expect run_on(`{}`)
    == CommandResult { exit_code: 1, stderr: "fishstock: invalid treaty: \"terms\": is needed\n" }
  expect run_with("x", source: "")
    == CommandResult { exit_code: 2, stderr: "fishstock: \"x\": no such file or folder\n" }
  expect run_with("", source: "").exit_code == 2
}

test "the help lists the options" with scenarios {
  help = """
    usage: fishstock [options] TREATY
    Tests proposed catch rules on thousands of possible fish stocks.
      TREATY      a JSON file with the stock, the countries and the proposals
      --plain     follow one future at a time: much slower, with the same answers
      --follow N  print future N year by year, in place of the briefing (1 to 10000000)
      -h, --help

    """
  expect run_with(each("--help", "-h"), source: "") == CommandResult { stdout: help }
}

// fishstock TREATY [--plain] [--follow N]
import cli
import cores
import io
import system
import ./briefing
import ./logbook
import ./plain
import ./treaty { FutureCount, Treaty }
import ./trials

// Tests proposed catch rules on thousands of possible fish stocks.
data Options {
  file: cli.File,        // a JSON file with the stock, the countries and the proposals
  plain: Bool,           // follow one future at a time: much slower, with the same answers
  follow: FutureCount?,  // print future N year by year, in place of the briefing
}

Options is cli.Cli { file as "TREATY", follow as "--follow N" }

// Nothing is printed but a logbook, a briefing or the help.
claim before io.write_stdout(output) {
  (any logbooks returned pages { output == pages.bytes })
    or (any briefing.write returned text { output == text.bytes })
    or any help_text returned help { output == help.bytes }
}

// A briefing goes by a run of the treaty that was read.
claim before briefing.write(draft, outcomes) {
  in_lanes = any trials.run(tried, _, _) returned found {
    identical(tried, draft) and found == outcomes
  }

  plainly = any plain.run(tried) returned found { identical(tried, draft) and found == outcomes }
  (in_lanes or plainly) and any treaty.parse returned parsed { identical(parsed, draft) }
}

// Only `io.write_stdout` says if its output was lost, so nothing else prints, not even cli.
claim never uses Stdout except [io.write_stdout, cli.read, cli.report]
claim before cli.read(prints_help: is_printing) { not is_printing }
claim before cli.report(stop) { stop.reason is not :help }

fn logbooks(draft: Treaty, number: FutureCount) -> Text {
  pages = draft.proposals.map(proposal => {
    years = plain.follow(draft, proposal, number - 1)
    "{proposal.name}, in future {number}\n{logbook.write(draft.countries, years)}"
  })

  pages.join("\n")
}

fn answer(draft: Treaty, options: Options) -> Text {
  if options.follow is some(number) { return logbooks(draft, number) }
  briefing.write(
    draft,
    if options.plain { plain.run(draft) } else { trials.run(draft, cores.count()) },
  )
}

fn help_text(request: cli.Error) -> Text {
  request.help.map(line => "{line.unquoted()}\n").join("")
}

fn report_error(exit_code: u8, message: Str) -> u8 {
  io.report(exit_code, "fishstock: {system.unquoted_line(message)}")
}

fn print_answer(output: Str) -> u8 {
  io.write_stdout(output) catch e { return report_error(3, "the output is incomplete: {e}") }

  0
}

fn main() -> u8 {
  claim if io.write_stdout failed _ { result == 3 }

  options = cli.read<Options>("fishstock", prints_help: false) catch e {
    return if e.reason is :help { print_answer(help_text(e)) } else { cli.report(e) }
  }

  source = io.read(options.file.path()) catch e { return report_error(2, "{e}") }
  draft = treaty.parse(source) catch e { return report_error(1, "invalid treaty: {e}") }
  if options.follow is some(number) and number > draft.terms.futures {
    return report_error(2, "--follow must be 1 to {draft.terms.futures} for this treaty")
  }

  output = answer(draft, options) catch e { return report_error(1, "invalid treaty: {e}") }
  print_answer(output)
}

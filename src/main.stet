// fishstock TREATY [--plain]
import cli
import io
import system
import ./briefing
import ./plain
import ./treaty
import ./trials

// Tests proposed catch rules on thousands of possible fish stocks.
data Options {
  file: cli.File,  // a JSON file with the stock, the countries and the proposals
  plain: Bool,     // follow one future at a time: much slower, with the same answers
}

Options is cli.Cli { file as "TREATY" }

fn report_error(exit_code: u8, message: Str) -> u8 {
  io.report(exit_code, "fishstock: {system.unquoted_line(message)}")
}

fn main() -> u8 {
  options = cli.read<Options>("fishstock") catch e { return cli.report(e) }
  source = io.read(options.file.path()) catch e { return report_error(2, "{e}") }
  draft = treaty.parse(source) catch e { return report_error(1, "invalid treaty: {e}") }
  outcomes = if options.plain { plain.run(draft) } else { trials.run(draft) }
  io.write_stdout(briefing.write(draft, outcomes)) catch e {
    return report_error(3, "the output is incomplete: {e}")
  }

  0
}

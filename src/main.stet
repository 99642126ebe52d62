// The fair-turns command. It reads a term, replays it, and prints a report.
import cli
import io
import system
import ./term_file

// Replays a term of studio requests through the old queue and the new one.
data Options { term: cli.File }

Options is cli.Cli { term as "TERM" }

fn report_error(exit_code: u8, message: Str) -> u8 {
  io.report(exit_code, "fair-turns: {system.unquoted_line(message)}")
}

fn main() -> u8 {
  options = cli.read<Options>("fair-turns") catch e { return cli.report(e) }
  source = io.read(options.term.path()) catch e { return report_error(2, "{e}") }
  term = term_file.parse(source) catch e { return report_error(2, e.message) }
  Console.print(term.requests.size.with_noun("request", "requests"))
  0
}

// The fair-turns command. It reads a term, replays it through both queues, and prints a report.
import cli
import io
import system
import time { Date }
import ./answers { WrongAnswer }
import ./calendar_report
import ./compare_report
import ./comparison { Comparison }
import ./term { Term }
import ./term_file

// Replays a term of studio requests through the old queue and the new one.
type Command =
  // show the first award that differs, and how its effects spread
  | compare(term: cli.File, CompareOptions)
  // show what each queue does with every request
  | calendar(term: cli.File, CalendarOptions)

data CompareOptions {
  exact: Bool,  // make no moves to other hours
}

data CalendarOptions {
  date: Date?,  // show only this day, as YYYY-MM-DD
  exact: Bool,  // make no moves to other hours
}

Command is cli.Cli
CalendarOptions is cli.Cli { date as "--date DATE" }

data Failure { exit_code: u8, message: Text }

fn read_term(file: cli.File, is_exact: Bool) -> Term {
  source = io.read(file.path()) catch e { fail Failure { exit_code: 2, message: "{e}" } }
  read = term_file.parse(source) catch e { fail Failure { exit_code: 2, message: e.message } }
  if is_exact { read.without_windows() } else { read }
}

fn report_for(command: Command) -> Text {
  match command {
    :compare(file, options) => compare_report.render(Comparison(read_term(file, options.exact)))
    :calendar(file, options) =>
      calendar_report.render(Comparison(read_term(file, options.exact)), options.date)
  }
}

fn run(command: Command) {
  report = report_for(command) catch WrongAnswer(wrong) {
    fail Failure { exit_code: 1, message: "the Python module's answer is wrong: {wrong.message}" }
  }

  io.with_stdout(print => print(report)) catch e {
    fail Failure { exit_code: 3, message: "the output is incomplete: {e}" }
  }
}

fn main() -> u8 {
  command = cli.read<Command>("fair-turns") catch e { return cli.report(e) }
  run(command) catch failure {
    return io.report(failure.exit_code, "fair-turns: {system.unquoted_line(failure.message)}")
  }

  0
}

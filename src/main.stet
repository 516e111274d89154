// restplan FILE: reads a tour, plans its rests, and prints the timetable.
import cli
import io
import system
import ./input
import ./passes { Outcome }
import ./planner
import ./report

type Effort = Int where 1 <= it <= 1_000_000_000

// Places a coach driver's breaks and rests in a tour.
//
// Exits with 0 if it finds a plan, 1 if none exists, 2 for a mistake in the input, 3 if the search
// gave up, and 4 if output was lost.
data Options {
  file: cli.FileOrDash,   // the tour as JSON, or - for standard input
  effort: Effort = 2000,  // how many million steps the search may take
}

Options is cli.Cli { file as "FILE" }

table exit_code(outcome: Outcome) -> u8 {
  :found(_)      => 0
  :impossible(_) => 1
  :gave_up(_)    => 3
}

fn complain(code: u8, message: Str) -> u8 {
  io.report(code, "restplan: {system.unquoted_line(message)}")
}

fn main() -> u8 {
  options = cli.read<Options>("restplan") catch e { return cli.report(e) }
  source = io.reader_or_stdin(options.file.path()).read_all() catch e { return complain(2, "{e}") }
  tour = input.read_tour(source) catch e {
    return complain(2, if e.path.is_empty() { e.reason } else { "{e.path}: {e.reason}" })
  }

  outcome = planner.plan(tour, options.effort * 1_000_000)
  text = report.describe(tour, outcome)
  io.with_stdout(print => print(text)) catch e {
    return complain(4, "the output is incomplete: {e}")
  }

  exit_code(outcome)
}

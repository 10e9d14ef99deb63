// tricks [--short] [FILE]
//
// Reads a deal, and prints what every legal card was worth and which plays gave away a trick
// or a point.
import cli
import cores
import io
import system
import ./deal
import ./report { report }
import ./review { review }
import ./solver { Effort }

// A deal has too few hard questions to keep more than these busy.
const most_workers = 8

// Solves a deal of a trick-taking game with every card face up. It prints the tricks or points that
// each legal card can get, and marks the plays that gave some away.
data Options {
  file: cli.FileOrDash?,  // the deal, which is otherwise read from standard input
  short: Bool,            // write a suit's name in a row when any of its cards will do
}

Options is cli.Cli { file as "FILE" }

// Prints the message on standard error, with any control characters escaped, and returns the code.
fn report_error(exit_code: u8, message: Str) -> u8 {
  io.report(exit_code, "tricks: {system.unquoted_line(message)}")
}

fn main() -> u8 {
  options = cli.read<Options>("tricks") catch e { return cli.report(e) }
  bytes = io.reader_or_stdin(options.file?.path()).read_all() catch e {
    return report_error(2, "{e}")
  }

  text = bytes.utf8() else return report_error(1, "the deal isn't UTF-8 text")
  given = deal.parse(text) catch e {
    return report_error(1, if e.line is some(n) { "line {n}: {e.message}" } else { e.message })
  }

  found = review(given, Effort { workers: min(cores.count(), most_workers) })
  io.with_stdout(add => add(report(given, found, is_short: options.short))) catch e {
    return report_error(3, "the output is incomplete: {e}")
  }

  0
}

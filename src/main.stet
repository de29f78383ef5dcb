// folded [LOG]
//
// Reads a practice log, and prints it as a reel of dumplings.
import cli
import io
import system
import ./log_file

// Charts practice sessions as pleated dumplings, each against the example that you're trying to
// match.
data Options {
  log: cli.FileOrDash?,  // a CSV file (standard input if it's left out)
}

Options is cli.Cli { log as "LOG" }

fn report_error(exit_code: u8, message: Str) -> u8 {
  io.report(exit_code, "folded: {system.unquoted_line(message)}")
}

fn main() -> u8 {
  options = cli.read<Options>("folded") catch e { return cli.report(e) }
  bytes = io.reader_or_stdin(options.log?.path()).read_all() catch e {
    return report_error(2, "{e}")
  }

  practice = log_file.parse(bytes) catch mistake {
    place = if mistake.line is some(line) { "line {line}: " } else { "" }
    return report_error(1, "{place}{mistake.message}")
  }

  for session in practice.sessions { Console.print("{session.date}") }
  0
}

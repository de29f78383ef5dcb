// folded [LOG]
//
// Reads a practice log, and prints it as a reel of dumplings.
import cli
import colors { ColorSupport }
import io
import system
import terminal
import ./log_file
import ./reel

// Charts practice sessions as pleated dumplings, each against the example that you're trying to
// match.
data Options {
  log: cli.FileOrDash?,        // a CSV file (standard input if it's left out)
  color: ColorChoice = :auto,  // when to use color
}

Options is cli.Cli { log as "LOG", color as "--color" }

type ColorChoice = auto | always | off

ColorChoice is cli.Cli { off as "never" }

fn ColorChoice.palette(self) -> ColorSupport {
  match self {
    :auto => terminal.palette(:output)
    :always => :true_color
    :off => :plain
  }
}

fn report_error(exit_code: u8, message: Str) -> u8 {
  io.report(exit_code, "folded: {system.unquoted_line(message)}")
}

fn main() -> u8 {
  options = cli.read<Options>("folded") catch e { return cli.report(e) }
  bytes = io.reader_or_stdin(options.log?.path()).read_all() catch e {
    return report_error(2, "{e}")
  }

  practice = log_file.parse(bytes) catch mistake {
    place = if mistake.line is some(line) { "line {line}: " } else { "" }
    return report_error(1, "{place}{mistake.message}")
  }

  palette = options.color.palette()
  reel.play(practice, lines => {
    for line in lines { Console.print(line.render(palette)) }
  })

  0
}

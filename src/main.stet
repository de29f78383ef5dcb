// folded [LOG | --sample | --sample-log] [--by day|week|month]
//
// Reads a practice log, and prints it as a reel of dumplings.
import cli
import colors { ColorSupport }
import io
import system
import tasks
import terminal
import ./footage { Footage }
import ./log_file
import ./period { Period }
import ./reel

// Charts practice sessions as pleated dumplings, each against the example that you're trying to
// match.
data Options {
  log: cli.FileOrDash?,        // a CSV file (standard input if it's left out)
  sample: Bool,                // play the made-up sample
  sample_log: Bool,            // print the sample's CSV, to start your own from
  by: Period?,                 // draw one frame for each period
  color: ColorChoice = :auto,  // when to use color
  pause: Duration?,            // wait this long after each frame, as in 1.5s
}
  where [log is not none, sample, sample_log].count(is_given => is_given) <= 1,
    "give only one of LOG, --sample and --sample-log"

Options is cli.Cli { log as "LOG", by as "--by", color as "--color" }

const sample_csv: [u8] = embed "../sample/dumplings.csv"

type ColorChoice = auto | always | off

ColorChoice is cli.Cli { off as "never" }

fn ColorChoice.palette(self) -> ColorSupport {
  match self {
    :auto => terminal.palette(:output)
    :always => :true_color
    :off => :plain
  }
}

fn report_error(exit_code: u8, message: Str) -> u8 {
  io.report(exit_code, "folded: {system.unquoted_line(message)}")
}

fn read_log(options: Options) -> List<u8> {
  if options.sample { return copy sample_csv }
  io.reader_or_stdin(options.log?.path()).read_all()
}

fn print_reel(log: [u8], options: Options) {
  practice = log_file.parse(log)
  palette = options.color.palette()
  reel.play(Footage(practice, options.by), lines => {
    for line in lines { Console.print(line.render(palette)) }
    if options.pause is some(pause) { _ = tasks.sleep(pause) }
  })
}

fn main() -> u8 {
  options = cli.read<Options>("folded") catch e { return cli.report(e) }
  if options.sample_log {
    for line in sample_csv.utf8_lossy().lines() { Console.print(line) }
    return 0
  }

  if options.log is none and not options.sample and Terminal.is_terminal(:input) {
    return report_error(2, "name a log, or try --sample")
  }

  bytes = read_log(options) catch e { return report_error(2, "{e}") }

  print_reel(bytes, options) catch mistake {
    place = if mistake.line is some(line) { "line {line}: " } else { "" }
    return report_error(1, "{place}{mistake.message}")
  }

  0
}

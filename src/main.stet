// pilot-rest [OPTIONS] [FILE]
import cli
import io
import system
import tasks
import ./comparison { Comparison }
import ./daily { WrongDay }
import ./periods { WrongPeriods }
import ./records
import ./report
import ./rest_rules { Positive, Rules }
import ./spans { DayMinutes }

const usual = Rules {}

// Lists the pilots' rosters that the daily rest check and the rolling one judge differently.
data Options {
  file: cli.File?,  // CSV with the columns pilot, start, end and journey_home
  all: Bool,  // also list the rosters that the checks agree on
  min_rest: DayMinutes = usual.min_rest,  // the rest that a day needs
  min_unbroken: DayMinutes = usual.min_unbroken,  // how long one piece of it has to be
  max_pieces: Positive = usual.max_pieces,  // how many pieces it may come in
  min_gap: Positive = usual.min_gap,  // the shortest gap that counts as rest
}

Options is cli.Cli {
  file as "FILE",
  min_rest as "--min-rest MINUTES",
  min_unbroken as "--min-unbroken MINUTES",
  min_gap as "--min-gap MINUTES"
}

// The ways that a run can end without a verdict. Each holds the message for the user.
type Failure = bad_input(Text) | unfinished(Text)

// Returns whether every roster passes the rolling check.
fn run(options: Options) -> Bool {
  // If the C module is wrong about one roster, there's no report on anyone.
  claim if Comparison.of failed _ { fails and io.with_stdout never called }

  Options { min_rest, min_unbroken, max_pieces, min_gap, .. } = options
  rules = Rules { min_rest, min_unbroken, max_pieces, min_gap }

  input = io.reader_or_stdin(options.file?.path()).read_all() catch e {
    fail Failure.bad_input("{e}")
  }

  text = input.utf8() else fail Failure.bad_input("the records aren't in UTF-8")
  rosters = records.read_rosters(text) catch e { fail Failure.bad_input("{e}") }
  comparisons = rosters.map(roster => Comparison.of(roster, rules)) catch e {
    fail Failure.unfinished(match e {
      WrongPeriods(_) => "the C module's duty periods don't match the records"
      WrongDay(_) => "the C module's daily check doesn't match the records"
    })
  }

  io.with_stdout(
    print => report.write(comparisons, rules, options.all, piece => print(piece))
  ) catch e {
    fail Failure.unfinished("the output is incomplete: {e.text()}")
  }

  comparisons.all(roster => roster.passes_rolling())
}

fn report_error(exit_code: u8, message: Str) -> u8 {
  io.report(exit_code, "pilot-rest: {system.unquoted_line(message)}")
}

fn main() -> u8 {
  options = cli.read<Options>("pilot-rest") catch e { return cli.report(e) }

  // A call of the C module panics if it crashes, or if a period that it returns has no length.
  all_pass = tasks.isolated(() => run(options)) catch failure {
    return match failure {
      Failure(:bad_input(message)) => report_error(2, message)
      Failure(:unfinished(message)) => report_error(3, message)
      tasks.StopReport(stop) => report_error(3, "couldn't finish: {stop}")
    }
  }

  if all_pass { 0 } else { 1 }
}

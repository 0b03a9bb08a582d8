// pilot-rest [OPTIONS] [FILE]
import cli
import io
import system
import tasks
import ./availability { Availability }
import ./comparison { Comparison }
import ./daily { WrongDay }
import ./jobs { Job, Roster }
import ./options { BadOptions, Options }
import ./periods { WrongPeriods }
import ./records
import ./report
import ./rest_rules { Rules }
import ./spans { Minute, minutes_per_day }

fn not_utf8(input: [u8]) -> Failure {
  first_bad = input.find_invalid_utf8() else panic("the input isn't UTF-8")
  line = input[..first_bad].count(byte => byte == '\n') + 1
  :bad_input("line {line}: the records aren't in UTF-8")
}

// The ways that a run can end without a verdict. Each holds the message for the user.
type Failure = bad_input(Text) | unfinished(Text)

// Returns whether every roster passes the rolling check or, given a new job, whether anyone can
// start it on time.
fn run(options: Options) -> Bool {
  // If the C module is wrong about one roster, there's no report on anyone.
  claim if Comparison.of failed _ { fails and io.with_stdout never called }
  claim if Availability.of failed _ { fails and io.with_stdout never called }

  // Nor is there if a record is refused.
  claim if records.read_rosters failed _ { fails and io.with_stdout never called }

  wanted = options.report()

  input = io.reader_or_stdin(options.file?.path()).read_all() catch e {
    fail Failure.bad_input("{e}")
  }

  text = input.utf8() else fail not_utf8(input)
  rosters = records.read_rosters(text, needs_records: wanted is :comparison(_, _)) catch e {
    fail Failure.bad_input("{e}")
  }

  if wanted is :comparison(some(time), _) { refuse_if_too_late(time, rosters) }
  {
    match wanted {
      :comparison(from, lists_all) => compare(rosters, options.rules(), from, lists_all)
      :starts(new_job, explains) => offer(new_job, rosters, options.rules(), explains)
    }
  } catch failure {
    fail Failure.unfinished(match failure {
      WrongPeriods(_) => "the C module's duty periods don't match the records"
      WrongDay(_) => "the C module's daily check doesn't match the records"
      io.Error(e) => "the output is incomplete: {e.text()}"
    })
  }
}

fn refuse_if_too_late(from: Minute, rosters: [Roster]) {
  claim succeeds == is_within_reach(from, rosters)

  if rosters.all(roster => roster.jobs.all(job => from - job.home > minutes_per_day)) {
    fail Failure.bad_input("--from is more than 24 hours after the last time that anyone gets home")
  }
}

// Whether the time is no more than 24 hours after someone gets home.
spec fn is_within_reach(time: Int, rosters: [Roster]) -> Bool {
  any roster in rosters {
    any job in roster.jobs { time <= job.home + 24 * 60 }
  }
}

fn compare(rosters: [Roster], rules: Rules, from: Minute?, lists_all: Bool) -> Bool {
  // A comparison that had no work to judge would look like a clean one.
  proved require not rosters.is_empty()
  proved require if from is some(time) { is_within_reach(time, rosters) }

  comparisons = rosters.map(roster => Comparison.of(roster, rules, from))
  io.with_stdout(print => report.write(comparisons, rules, lists_all, piece => print(piece)))
  comparisons.all(roster => roster.passes_rolling())
}

fn offer(new_job: Job, rosters: [Roster], rules: Rules, explains: Bool) -> Bool {
  answers = rosters.map(roster => Availability.of(roster, new_job, rules, explains))
  pilots = availability.in_calling_order(answers)
  io.with_stdout(print => report.write_starts(pilots, new_job, rules, piece => print(piece)))
  pilots.any(pilot => pilot.delay(new_job) == 0)
}

fn report_error(exit_code: u8, message: Str) -> u8 {
  io.report(exit_code, "pilot-rest: {system.unquoted_line(message)}")
}

fn main() -> u8 {
  options = cli.read<Options>("pilot-rest") catch e { return cli.report(e) }

  // A call of the C module panics if it crashes, or if a period that it returns has no length.
  is_yes = tasks.isolated(() => run(options)) catch failure {
    return match failure {
      BadOptions(bad) => report_error(2, bad.message)
      Failure(:bad_input(message)) => report_error(2, message)
      Failure(:unfinished(message)) => report_error(3, message)
      tasks.StopReport(stop) => report_error(3, "couldn't finish: {stop}")
    }
  }

  if is_yes { 0 } else { 1 }
}

// pilot-rest [OPTIONS] [FILE]
import cli
import io
import system
import tasks
import unicode
import ./availability { Availability }
import ./comparison { Comparison }
import ./daily { WrongDay }
import ./jobs { Job, Roster, new_job_line }
import ./periods { WrongPeriods }
import ./records
import ./report
import ./rest_rules { Positive, Rules }
import ./spans { DayMinutes, Minute, minutes_per_day }
import ./times { WrittenTime }

const usual = Rules {}

type JobMinutes = Int where 1 <= it <= minutes_per_day

// Lists the pilots' rosters that the daily rest check and the rolling one judge differently. Given
// a new job, it says instead who can take it, and when.
data Options {
  file: cli.File?,  // CSV with the columns pilot, start, end and journey_home
  all: Bool,  // also list the rosters that the checks agree on
  from: Text?,  // leave out the breaches and days that are over by this time
  min_rest: DayMinutes = usual.min_rest,  // the rest that a day needs
  min_unbroken: DayMinutes = usual.min_unbroken,  // how long one piece of it has to be
  max_pieces: Positive = usual.max_pieces,  // how many pieces it may come in
  min_gap: Positive = usual.min_gap,  // the shortest gap that counts as rest
  job_at: Text?,  // when a new job is wanted, such as 2027-01-08T06:30+01:00
  job_minutes: JobMinutes?,  // its time on the ship
  job_home: DayMinutes?,  // the minutes of its journey home
  why: Bool,  // give the reason for each pilot who can't start it on time
}

Options is cli.Cli {
  file as "FILE",
  from as "--from TIME",
  min_rest as "--min-rest MINUTES",
  min_unbroken as "--min-unbroken MINUTES",
  min_gap as "--min-gap MINUTES",
  job_at as "--job-at TIME"
}

// Returns the time that the comparison begins at, if any.
fn Options.from_minute(self) -> Minute? {
  time = try @from
  if @job_at is not none or @job_minutes is not none or @job_home is not none or @why {
    fail Failure.bad_input("--from can't go with --job-at, --job-minutes, --job-home or --why")
  }

  read_time("--from", time).minute
}

// Returns the job that the options describe, if any.
fn Options.new_job(self) -> Job? {
  if @job_at is none and @job_minutes is none and @job_home is none {
    if @why {
      fail Failure.bad_input("--why needs --job-at, --job-minutes and --job-home")
    }

    return none
  }

  if @all {
    fail Failure.bad_input("--all can't go with --job-at, --job-minutes or --job-home")
  }

  time = @job_at else fail missing("--job-at")
  on_ship = @job_minutes else fail missing("--job-minutes")
  journey = @job_home else fail missing("--job-home")
  WrittenTime { minute: start, utc_offset } = read_time("--job-at", time)
  off_ship = start + on_ship
  Job { line: new_job_line, start, off_ship, home: off_ship + journey, utc_offset }
}

fn read_time(option: Str, time: Str) -> WrittenTime {
  times.parse(unicode.trim(time)) catch problem {
    fail Failure.bad_input("{option} {problem.message}")
  }
}

fn missing(option: Str) -> Failure {
  :bad_input("{option} is missing: a new job needs --job-at, --job-minutes and --job-home")
}

fn not_utf8(input: [u8]) -> Failure {
  first_bad = input.find_invalid_utf8() else panic("the input isn't UTF-8")
  line = input[..first_bad].count(byte => byte == '\n') + 1
  :bad_input("line {line}: the records aren't in UTF-8")
}

// The ways that a run can end without a verdict. Each holds the message for the user.
type Failure = bad_input(Text) | unfinished(Text)

// Returns whether every roster passes the rolling check or, given a new job, whether anyone can
// start it on time.
fn run(options: Options) -> Bool {
  // If the C module is wrong about one roster, there's no report on anyone.
  claim if Comparison.of failed _ { fails and io.with_stdout never called }
  claim if Availability.of failed _ { fails and io.with_stdout never called }

  // Nor is there if a record is refused.
  claim if records.read_rosters failed _ { fails and io.with_stdout never called }

  Options { min_rest, min_unbroken, max_pieces, min_gap, .. } = options
  rules = Rules { min_rest, min_unbroken, max_pieces, min_gap }
  from = options.from_minute()
  new_job = options.new_job()

  input = io.reader_or_stdin(options.file?.path()).read_all() catch e {
    fail Failure.bad_input("{e}")
  }

  text = input.utf8() else fail not_utf8(input)
  rosters = records.read_rosters(text, needs_records: new_job is none) catch e {
    fail Failure.bad_input("{e}")
  }

  if from is some(time) { refuse_if_too_late(time, rosters) }
  {
    if new_job is some(job) {
      offer(job, rosters, rules, options.why)
    } else {
      compare(rosters, rules, from, options.all)
    }
  } catch failure {
    fail Failure.unfinished(match failure {
      WrongPeriods(_) => "the C module's duty periods don't match the records"
      WrongDay(_) => "the C module's daily check doesn't match the records"
      io.Error(e) => "the output is incomplete: {e.text()}"
    })
  }
}

fn refuse_if_too_late(from: Minute, rosters: [Roster]) {
  claim succeeds == is_within_reach(from, rosters)

  if rosters.all(roster => roster.jobs.all(job => from - job.home > minutes_per_day)) {
    fail Failure.bad_input("--from is more than 24 hours after the last time that anyone gets home")
  }
}

// Whether the time is no more than 24 hours after someone gets home.
spec fn is_within_reach(time: Int, rosters: [Roster]) -> Bool {
  any roster in rosters {
    any job in roster.jobs { time <= job.home + 24 * 60 }
  }
}

fn compare(rosters: [Roster], rules: Rules, from: Minute?, lists_all: Bool) -> Bool {
  // A comparison that had no work to judge would look like a clean one.
  proved require not rosters.is_empty()
  proved require if from is some(time) { is_within_reach(time, rosters) }

  comparisons = rosters.map(roster => Comparison.of(roster, rules, from))
  io.with_stdout(print => report.write(comparisons, rules, lists_all, piece => print(piece)))
  comparisons.all(roster => roster.passes_rolling())
}

fn offer(new_job: Job, rosters: [Roster], rules: Rules, explains: Bool) -> Bool {
  answers = rosters.map(roster => Availability.of(roster, new_job, rules, explains))
  pilots = availability.in_calling_order(answers)
  io.with_stdout(print => report.write_starts(pilots, new_job, rules, piece => print(piece)))
  pilots.any(pilot => pilot.delay(new_job) == 0)
}

fn report_error(exit_code: u8, message: Str) -> u8 {
  io.report(exit_code, "pilot-rest: {system.unquoted_line(message)}")
}

fn main() -> u8 {
  options = cli.read<Options>("pilot-rest") catch e { return cli.report(e) }

  // A call of the C module panics if it crashes, or if a period that it returns has no length.
  is_yes = tasks.isolated(() => run(options)) catch failure {
    return match failure {
      Failure(:bad_input(message)) => report_error(2, message)
      Failure(:unfinished(message)) => report_error(3, message)
      tasks.StopReport(stop) => report_error(3, "couldn't finish: {stop}")
    }
  }

  if is_yes { 0 } else { 1 }
}

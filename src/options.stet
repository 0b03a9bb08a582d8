// The command line, and the report that it asks for. The comments in Options are the --help text.
import cli
import unicode
import ./jobs { Job, new_job_line }
import ./rest_rules { Positive, Rules }
import ./spans { DayMinutes, Minute, minutes_per_day }
import ./times { WrittenTime }

const usual = Rules {}

type JobMinutes = Int where 1 <= it <= minutes_per_day

// Lists the pilots' rosters that the daily rest check and the rolling one judge differently. Given
// a new job, it says instead who can take it, and when.
pub data Options {
  file: cli.File?,  // CSV with the columns pilot, start, end and journey_home
  all: Bool,  // also list the rosters that the checks agree on
  from: Text?,  // leave out the breaches and days that are over by this time
  min_rest: DayMinutes = usual.min_rest,  // the rest that a day needs
  min_unbroken: DayMinutes = usual.min_unbroken,  // how long one piece of it has to be
  max_pieces: Positive = usual.max_pieces,  // how many pieces it may come in
  min_gap: Positive = usual.min_gap,  // the shortest gap that counts as rest
  job_at: Text?,  // when a new job is wanted, such as 2027-01-08T06:30+01:00
  job_minutes: JobMinutes?,  // its time on the ship
  job_home: DayMinutes?,  // the minutes of its journey home
  why: Bool,  // give the reason for each pilot who can't start it on time
}

pub Options is cli.Cli {
  file as "FILE",
  from as "--from TIME",
  min_rest as "--min-rest MINUTES",
  min_unbroken as "--min-unbroken MINUTES",
  min_gap as "--min-gap MINUTES",
  job_at as "--job-at TIME"
}

pub type Report = comparison(from: Minute?, lists_all: Bool) | starts(new_job: Job, explains: Bool)

pub data BadOptions { message: Text }

pub fn Options.rules(self) -> Rules {
  Options { min_rest, min_unbroken, max_pieces, min_gap, .. } = self
  Rules { min_rest, min_unbroken, max_pieces, min_gap }
}

pub fn Options.report(self) -> Report {
  has_new_job = @job_at is not none or @job_minutes is not none or @job_home is not none
  if @from is not none and (has_new_job or @why) {
    fail BadOptions { message: "--from can't go with --job-at, --job-minutes, --job-home or --why" }
  }

  if @all and has_new_job {
    fail BadOptions { message: "--all can't go with --job-at, --job-minutes or --job-home" }
  }

  if @why and not has_new_job {
    fail BadOptions { message: "--why needs --job-at, --job-minutes and --job-home" }
  }

  if has_new_job { return :starts(@new_job(), @why) }
  :comparison(@from.map(time => read_time("--from", time).minute), @all)
}

fn Options.new_job(self) -> Job {
  time = @job_at else fail missing("--job-at")
  on_ship = @job_minutes else fail missing("--job-minutes")
  journey = @job_home else fail missing("--job-home")
  WrittenTime { minute: start, utc_offset } = read_time("--job-at", time)
  off_ship = start + on_ship
  Job { line: new_job_line, start, off_ship, home: off_ship + journey, utc_offset }
}

fn read_time(option: Str, time: Str) -> WrittenTime {
  times.parse(unicode.trim(time)) catch problem {
    fail BadOptions { message: "{option} {problem.message}" }
  }
}

fn missing(option: Str) -> BadOptions {
  BadOptions {
    message: "{option} is missing: a new job needs --job-at, --job-minutes and --job-home",
  }
}

// pilot-rest [OPTIONS] [FILE]
import cli
import io
import system
import tasks
import ./availability { Availability }
import ./comparison { Comparison }
import ./daily { WrongDay }
import ./jobs { Job, Roster }
import ./options { BadOptions, Options }
import ./periods { WrongPeriods }
import ./records { Records }
import ./report
import ./rest_rules { Rules }
import ./spans { Minute, minutes_per_day }

// The records can't be read, or leave nothing to judge.
data BadInput { message: Text }

// Returns whether every roster passes the rolling check or, given a new job, whether anyone can
// start it on time.
fn run(options: Options) -> Bool {
  // If the C module is wrong about one roster, there's no report on anyone.
  claim if Comparison.of failed _ { fails and io.with_stdout never called }
  claim if Availability.of failed _ { fails and io.with_stdout never called }

  // Nor is there if a record is refused.
  claim if Records.read failed _ { fails and io.with_stdout never called }

  wanted = options.report()
  records = read_records(options.file?.path())
  match wanted {
    :comparison(from, lists_all) => {
      refuse_if_nothing_to_judge(records, from)
      compare(records.rosters, options.rules(), from, lists_all)
    }
    :starts(new_job, explains) => offer(new_job, records.rosters, options.rules(), explains)
  }
}

fn read_records(path: Path?) -> Records {
  Records.read(io.reader_or_stdin(path).read_all()) catch e { fail BadInput { message: "{e}" } }
}

fn refuse_if_nothing_to_judge(records: Records, from: Minute?) {
  claim succeeds == has_work_to_judge(records.rosters, from)

  if records.rosters.is_empty() {
    fail BadInput { message: "line {records.header_line}: there are no records after the header" }
  }

  time = from else return
  if records.rosters.all(roster => roster.jobs.all(job => time - job.home > minutes_per_day)) {
    fail BadInput {
      message: "--from is more than 24 hours after the last time that anyone gets home",
    }
  }
}

// There's a roster, and any `from` is no more than 24 hours after someone gets home.
spec fn has_work_to_judge(rosters: [Roster], from: Minute?) -> Bool {
  time = from else return rosters.size > 0
  any roster in rosters {
    any job in roster.jobs { time <= job.home + 24 * 60 }
  }
}

fn compare(rosters: [Roster], rules: Rules, from: Minute?, lists_all: Bool) -> Bool {
  // A comparison that had no work to judge would look like a clean one.
  proved require has_work_to_judge(rosters, from)

  comparisons = rosters.map(roster => Comparison.of(roster, rules, from))
  io.with_stdout(print => {
    report.write_comparison(comparisons, rules, lists_all, piece => print(piece))
  })

  comparisons.all(roster => roster.passes_rolling())
}

fn offer(new_job: Job, rosters: [Roster], rules: Rules, explains: Bool) -> Bool {
  answers = rosters.map(roster => Availability.of(roster, new_job, rules, explains))
  pilots = availability.in_calling_order(answers)
  io.with_stdout(print => report.write_starts(pilots, new_job, rules, piece => print(piece)))
  pilots.any(pilot => pilot.timing is :on_time)
}

fn report_error(exit_code: u8, message: Str) -> u8 {
  io.report(exit_code, "pilot-rest: {system.unquoted_line(message)}")
}

fn main() -> u8 {
  options = cli.read<Options>("pilot-rest") catch e { return cli.report(e) }

  // A call of the C module panics if it crashes, or if a period that it returns has no length.
  is_yes = tasks.isolated(() => run(options)) catch failure {
    return match failure {
      BadOptions(bad) => report_error(2, bad.message)
      BadInput(bad) => report_error(2, bad.message)
      WrongPeriods(wrong) => report_error(3, wrong.text())
      WrongDay(wrong) => report_error(3, wrong.text())
      io.Error(e) => report_error(3, "the output is incomplete: {e.text()}")
      tasks.StopReport(stop) => report_error(3, "couldn't finish: {stop}")
    }
  }

  if is_yes { 0 } else { 1 }
}

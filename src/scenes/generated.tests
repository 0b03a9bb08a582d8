// The command on generated records, compared with the slow model.
import random
import server/scenarios { CommandResult, run_command }
import ../jobs { Job, Roster, new_job_line }
import ../model
import ../model_report { expected_report, expected_starts, local_time, offset_text }
import ../rest_rules { Rules }
import ../samples {
  DrawnJob, DrawnRules, Nudge, StartHour, days_of_jobs, job_between, jobs_of, likely_new_job,
  likely_rules, month_of_jobs, moved_to, rules_of, shifted,
}
import ../spans { UtcOffset }
import ../times { WrittenTime }
import ./tool { from_too_late, header, no_records, refused, with_tool }

const usual = Rules {}

type Pilot = ann | bo | cy
type Spelling = plain | capitals | padded

// Whose a record is, and how it's written.
data Writing { pilot: Pilot, spelling: Spelling, start_offset: UtcOffset, end_offset: UtcOffset }

fn Writing.name(self) -> Text {
  name = "{@pilot.name} lee"
  if @spelling is :capitals { name.upper_ascii() } else { name }
}

fn Writing.row(self, job: Job) -> Text {
  name = if @spelling is :padded { " {@name().replace(" ", "  ")} " } else { @name() }
  (start, end) = (cell_time(job.start, @start_offset), cell_time(job.off_ship, @end_offset))
  "{name},{start},{end},{job.home - job.off_ship}\n"
}

fn cell_time(minute: Int, utc_offset: Int) -> Text {
  "{local_time(minute, utc_offset)}{offset_text(utc_offset)}"
}

// A space would split the argument in two.
fn option_time(minute: Int, utc_offset: Int) -> Text {
  cell_time(minute, utc_offset).replace(" ", "T")
}

fn rows_of(drawn: [(Writing, DrawnJob)], shift: Int = 0) -> List<(Writing, Job)> {
  jobs = shifted(jobs_of(drawn.map(row => row.1)), shift)
  List.filled_by(drawn.size, at => (drawn[at].0, jobs[at]))
}

// Each job gets the line that it ends up on.
fn shuffle_rows(edit rows: List<(Writing, Job)>, edit rng: random.Rng) {
  rng.shuffle(edit rows)
  for at in 0..rows.size { rows[at].1.line = at + 2 }
}

fn csv_of(rows: [(Writing, Job)]) -> Text {
  header + rows.map(((writing, job)) => writing.row(job)).join("")
}

fn expected_rosters(rows: [(Writing, Job)]) -> List<Roster> {
  var pilots = List<Pilot>()
  for (writing, _) in rows { pilots.push_unique(writing.pilot) }
  pilots.map(pilot => {
    own = rows.filter(((writing, _)) => writing.pilot == pilot)
    (earliest, _) = own.sorted_by(((writing, job)) => (job.start, writing.start_offset))[0]
    Roster {
      pilot: earliest.name(),
      jobs: own.map(((writing, job)) => Job { ..job, utc_offset: writing.start_offset }),
    }
  })
}

fn rule_options(rules: Rules) -> Text {
  "--min-rest {rules.min_rest} --min-unbroken {rules.min_unbroken}"
    + " --max-pieces {rules.max_pieces} --min-gap {rules.min_gap}"
}

// Gives the command these rows and options, and expects all that it prints to be the model's.
fn expect_models_report(
  rows: [(Writing, Job)],
  rules: Rules,
  lists_all: Bool,
  from: WrittenTime? = none,
) {
  rosters = expected_rosters(rows)
  stdout = expected_report(rosters, rules, lists_all, from?.minute else Int.min_value())
  all_pass = stdout.contains(" 0 judged differently, 0 failing both")
  expected = match rows.map(((_, job)) => job.home).max() {
    none => refused(no_records)
    some(last_home) if from is some(time) and time.minute - last_home > 1440 =>
      refused(from_too_late)
    else => CommandResult { exit_code: if all_pass { 0 } else { 1 }, stdout }
  }

  options = rule_options(rules)
    + (if lists_all { " --all" } else { "" })
    + (if from is some(time) { " --from {option_time(time.minute, time.utc_offset)}" } else { "" })
  with_tool(() => { expect run_command(options, input: csv_of(rows)) == expected })
}

// Where in the calendar a generated roster lies.
table Era   | minute: Int {
  year_1    | -1_035_586_080  // 0001-01-06
  epoch     | 0
  leap_day  | 30_589_920     // 2028-02-29
  year_9998 | 4_222_838_880  // 9998-12-27
}

test "lists just the rosters that the two models judge differently" (
  anns: List<DrawnJob>,
  bos: List<DrawnJob>,
) with scenarios {
  var input = "{header}", differing = List<Text>(), exit_code = 0
  for (pilot, jobs) in [(Pilot.ann, jobs_of(anns)), (Pilot.bo, jobs_of(bos))] {
    writing = Writing { pilot, spelling: :plain, start_offset: 0, end_offset: 0 }
    for job in jobs { input.add(writing.row(job)) }
    passes_rolling = model.failing_ends(jobs, usual).is_empty()
    passes_daily = model.first_short_day(jobs, usual) is none
    if passes_rolling != passes_daily { differing.push(writing.name()) }
    if not passes_rolling { exit_code = 1 }
  }

  if anns.is_empty() and bos.is_empty() { exit_code = 2 }
  with_tool(() => {
    outcome = run_command("", input: input)
    headings = outcome.stdout.lines().filter(line => line.ends_with("the rolling check"))
    expect headings.map(line => "{line.cut(':').0}") == differing
    expect outcome.exit_code == exit_code
  })
}

test "mixed records get the model's report, on any clocks and with any options" (
  drawn: List<(Writing, DrawnJob)>,
  era: Era,
  limits: DrawnRules,
  lists_all: Bool,
) with scenarios {
  expect_models_report(rows_of(drawn, era.minute), rules_of(limits), lists_all)
}

test "from any time, mixed records get the model's report" (
  drawn: List<(Writing, DrawnJob)>,
  era: Era,
  limits: DrawnRules,
  lists_all: Bool,
  from_hour: StartHour,
  nudge: Nudge,
  utc_offset: UtcOffset,
) with scenarios {
  // Half a day is added so that the time is often after the last job.
  from = WrittenTime { minute: era.minute + (from_hour + 12) * 60 + nudge, utc_offset }
  expect_models_report(rows_of(drawn, era.minute), rules_of(limits), lists_all, from)
}

test "a day after any job's journey home, --from gets the model's report or refusal" (
  drawn: List<(Writing, DrawnJob)>,
  chosen: u8,
  nudge: Nudge,
  utc_offset: UtcOffset,
) with scenarios {
  if drawn.is_empty() { return }
  rows = rows_of(drawn)
  (_, job) = rows[Int(chosen) % rows.size]
  from = WrittenTime { minute: job.home + 1440 + nudge, utc_offset }
  expect_models_report(rows, usual, lists_all: true, from)
}

test "a month of mixed records gets the model's report" (seed: u64) with scenarios {
  set_time_limit(120s)
  var rng = random.new(seed), rows = List<(Writing, Job)>()
  for pilot in [Pilot.ann, :bo] {
    winter = rng.between(-48, 52) * 15
    for job in month_of_jobs(edit rng) {
      // The clocks go forward at minute 0.
      start_offset = winter + 60 * Int(job.start >= 0)
      end_offset = winter + 60 * Int(job.off_ship >= 0)
      rows.push((Writing { pilot, spelling: :plain, start_offset, end_offset }, job))
    }
  }

  shuffle_rows(edit rows, edit rng)
  expect_models_report(rows, likely_rules(edit rng), rng.chance(0.5))
}

test "a minute's work in another season changes nothing in the report" (
  drawn: List<(Writing, DrawnJob)>,
  other_offset: UtcOffset,
) with scenarios {
  if drawn.is_empty() { return }
  input =
    csv_of(rows_of(drawn.map(((writing, job)) => (Writing { ..writing, spelling: :plain }, job))))
  start = each(-180, 180) * 1440
  writing = Writing { ..drawn[0].0, spelling: :plain, start_offset: other_offset }
  other_row = writing.row(job_between(start, start + 1))
  with_tool(() => {
    expect run_command("--all", input: input + other_row) == run_command("--all", input: input)
  })
}

// The model tries every window for every start, so this has a few fixed seeds.
test "mixed records get the model's starts, on any clocks and with any options" with scenarios {
  set_time_limit(120s)
  var rng = random.new(each(0..12)), rows = List<(Writing, Job)>()
  wanted = Era.all[rng.below(4)].minute
  for pilot in Pilot.all {
    for job in shifted(days_of_jobs(edit rng), wanted) {
      (start_offset, end_offset) = (rng.between(-48, 52) * 15, rng.between(-48, 52) * 15)
      rows.push((Writing { pilot, spelling: :plain, start_offset, end_offset }, job))
    }
  }

  shuffle_rows(edit rows, edit rng)
  utc_offset = rng.between(-48, 52) * 15
  new_job = Job { ..moved_to(likely_new_job(edit rng), wanted), line: new_job_line, utc_offset }
  (rules, explains) = (likely_rules(edit rng), rng.chance(0.75))

  stdout = expected_starts(expected_rosters(rows), new_job, rules, explains)
  exit_code: u8 = if stdout.contains("can start on time") { 0 } else { 1 }
  options = "--job-at {option_time(wanted, utc_offset)}"
    + " --job-minutes {new_job.off_ship - wanted} --job-home {new_job.home - new_job.off_ship}"
    + " {rule_options(rules)}"
    + (if explains { " --why" } else { "" })
  with_tool(() => {
    expect run_command(options, input: csv_of(rows)) == CommandResult { exit_code, stdout }
  })
}

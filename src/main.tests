// These tests run the real main, and the real C code, on a simulated machine.
import random
import server/scenarios { CommandResult, run_command, start_command }
import ./jobs { Job, Roster, new_job_line }
import ./model
import ./model_report { expected_report, expected_starts, local_time, offset_text }
import ./samples {
  DrawnJob, DrawnRules, Nudge, StartHour, days_of_jobs, job_between, jobs_of, likely_new_job,
  likely_rules, minutes, month_of_jobs, moved_to, rules_of, shifted,
}
import ./scenes/tool {
  from_too_late, header, no_records, refused, sample, sample_report, with_tool,
}
import ./spans { UtcOffset }

test "the sample's report, from a file or from standard input" with scenarios {
  with_tool(() => {
    expected = CommandResult { exit_code: 1, stdout: sample_report }
    expect run_command("jobs.csv") == expected
    expect run_command("", input: sample) == expected
  })
}

fn passing_pilots(options: Str) -> Text {
  output = run_command("jobs.csv --all {options}").stdout
  passing = output.lines().filter(line => line.ends_with("passes the rolling check"))
  passing.map(line => "{line.cut(':').0}").join(" ")
}

test "each option changes its own rule" with scenarios {
  with_tool(() => {
    expect passing_pilots("") == "Di"
    expect passing_pilots("--min-rest 515") == "Bo Di Ed"
    expect passing_pilots("--min-rest 515 --min-gap 20") == "Ann Bo Di Ed"
    expect passing_pilots("--min-unbroken 240") == "Di"
    expect passing_pilots("--max-pieces 3") == "Di"
    expect passing_pilots("--min-unbroken 240 --max-pieces 3") == "Cy Di"
    expect run_command("jobs.csv --min-rest 540").stdout.contains("Ed: passes the daily check")
  })
}

test "the exit code is the rolling check's verdict, even if the checks agree" with scenarios {
  with_tool(() => {
    expect run_command("", input: header + "A,2027-01-04T00:00Z,2027-01-04T14:00Z,0").exit_code == 0
    expect run_command("", input: header + "A,2027-01-04T00:00Z,2027-01-04T14:01Z,0").exit_code == 1
  })
}

test "a gap of 60 minutes is rest, and one of 59 isn't" with scenarios {
  input = header
    + "Ann,2027-03-01T16:00Z,2027-03-01T22:30Z,30\n"
    + "Ann,2027-03-02T00:00Z,2027-03-02T07:00Z,0\n"
    + "Bo,2027-03-01T16:00Z,2027-03-01T22:30Z,30\n"
    + "Bo,2027-03-01T23:59Z,2027-03-02T06:59Z,0\n"
  stdout = """
    Ann: passes the daily check, passes the rolling check

    Bo: passes the daily check, fails the rolling check
      Window 2027-03-01 06:59 to 2027-03-02 06:59 (UTC+00:00)
        Too little rest: 541 min, where 600 are required
        line 4      420  2027-03-01 16:00 to 2027-03-01 23:00
        line 5      420  2027-03-01 23:59 to 2027-03-02 06:59
        all duty    840
        rest 1      541  2027-03-01 06:59 to 2027-03-01 16:00
        all rest    541  in 1 piece
        short gaps   59

    2 rosters: 1 judged differently, 0 failing both, 1 passing both

    """
  with_tool(() => {
    expect run_command("--all", input: input) == CommandResult { exit_code: 1, stdout }
  })
}

test "records that overlap or repeat give each minute once" with scenarios {
  input = header
    + "Cy,2027-03-02T01:00Z,2027-03-02T08:00Z,15\n"
    + "Cy,2027-03-01T17:00Z,2027-03-01T22:00Z,0\n"
    + "Cy,2027-03-01T17:00Z,2027-03-02T01:00Z,40\n"
    + "Cy,2027-03-01T18:00Z,2027-03-01T19:00Z,0\n"
    + "Cy,2027-03-02T01:00Z,2027-03-02T08:00Z,15\n"
  stdout = """
    Cy: passes the daily check, fails the rolling check
      Window 2027-03-01 08:15 to 2027-03-02 08:15 (UTC+00:00)
        Too little rest: 525 min, where 600 are required
        line 3    300  2027-03-01 17:00 to 2027-03-01 22:00
        line 4    220  2027-03-01 22:00 to 2027-03-02 01:40
        line 2    395  2027-03-02 01:40 to 2027-03-02 08:15
        all duty  915
        rest 1    525  2027-03-01 08:15 to 2027-03-01 17:00
        all rest  525  in 1 piece

    1 roster: 1 judged differently, 0 failing both, 0 passing both

    """
  with_tool(() => {
    expect run_command("", input: input) == CommandResult { exit_code: 1, stdout }
  })
}

test "too many pieces can be a roster's only fault" with scenarios {
  input = header
    + "Di,2027-03-01T00:00-03:30,2027-03-01T03:00-03:30,0\n"
    + "Di,2027-03-01T09:00-03:30,2027-03-01T12:00-03:30,0\n"
    + "Di,2027-03-01T15:00-03:30,2027-03-01T18:00-03:30,0\n"
    + "Di,2027-03-01T21:00-03:30,2027-03-01T23:30-03:30,30\n"
  stdout = """
    Di: passes the daily check, fails the rolling check
      Window 2027-03-01 00:00 to 2027-03-02 00:00 (UTC-03:30)
        Too many pieces: 540 min in the longest 2, where 600 are required
        line 2    180  2027-03-01 00:00 to 2027-03-01 03:00
        line 3    180  2027-03-01 09:00 to 2027-03-01 12:00
        line 4    180  2027-03-01 15:00 to 2027-03-01 18:00
        line 5    180  2027-03-01 21:00 to 2027-03-02 00:00
        all duty  720
        rest 1    360  2027-03-01 03:00 to 2027-03-01 09:00
        rest 2    180  2027-03-01 12:00 to 2027-03-01 15:00
        rest 3    180  2027-03-01 18:00 to 2027-03-01 21:00
        all rest  720  in 3 pieces

    1 roster: 1 judged differently, 0 failing both, 0 passing both

    """
  with_tool(() => {
    expect run_command("", input: input) == CommandResult { exit_code: 1, stdout }
  })
}

type Pilot = ann | bo | cy
type Spelling = plain | capitals | padded

// Whose a record is, and how it's written.
data Writing { pilot: Pilot, spelling: Spelling, start_offset: UtcOffset, end_offset: UtcOffset }

fn Writing.name(self) -> Text {
  name = "{@pilot.name} lee"
  if @spelling is :capitals { name.upper_ascii() } else { name }
}

fn Writing.row(self, job: Job) -> Text {
  name = if @spelling is :padded { " {@name().replace(" ", "  ")} " } else { @name() }
  (start, end) = (cell_time(job.start, @start_offset), cell_time(job.off_ship, @end_offset))
  "{name},{start},{end},{job.home - job.off_ship}\n"
}

fn cell_time(minute: Int, utc_offset: Int) -> Text {
  "{local_time(minute, utc_offset)}{offset_text(utc_offset)}"
}

// A space would split the argument in two.
fn option_time(minute: Int, utc_offset: Int) -> Text {
  cell_time(minute, utc_offset).replace(" ", "T")
}

fn rows_of(drawn: [(Writing, DrawnJob)], shift: Int = 0) -> List<(Writing, Job)> {
  jobs = shifted(jobs_of(drawn.map(row => row.1)), shift)
  List.filled_by(drawn.size, at => (drawn[at].0, jobs[at]))
}

// Each job gets the line that it ends up on.
fn shuffle_rows(edit rows: List<(Writing, Job)>, edit rng: random.Rng) {
  rng.shuffle(edit rows)
  for at in 0..rows.size { rows[at].1.line = at + 2 }
}

fn csv_of(rows: [(Writing, Job)]) -> Text {
  header + rows.map(((writing, job)) => writing.row(job)).join("")
}

fn expected_rosters(rows: [(Writing, Job)]) -> List<Roster> {
  var pilots = List<Pilot>()
  for (writing, _) in rows { pilots.push_unique(writing.pilot) }
  pilots.map(pilot => {
    own = rows.filter(((writing, _)) => writing.pilot == pilot)
    (earliest, _) = own.sorted_by(((writing, job)) => (job.start, writing.start_offset))[0]
    Roster {
      pilot: earliest.name(),
      jobs: own.map(((writing, job)) => Job { ..job, utc_offset: writing.start_offset }),
    }
  })
}

fn rule_options(rules: Rules) -> Text {
  "--min-rest {rules.min_rest} --min-unbroken {rules.min_unbroken}"
    + " --max-pieces {rules.max_pieces} --min-gap {rules.min_gap}"
}

// Gives the command these rows and options, and expects all that it prints to be the model's.
fn expect_models_report(
  rows: [(Writing, Job)],
  rules: Rules,
  lists_all: Bool,
  from: WrittenTime? = none,
) {
  rosters = expected_rosters(rows)
  stdout = expected_report(rosters, rules, lists_all, from?.minute else Int.min_value())
  all_pass = stdout.contains(" 0 judged differently, 0 failing both")
  expected = match rows.map(((_, job)) => job.home).max() {
    none => refused(no_records)
    some(last_home) if from is some(time) and time.minute - last_home > 1440 =>
      refused(from_too_late)
    else => CommandResult { exit_code: if all_pass { 0 } else { 1 }, stdout }
  }

  options = rule_options(rules)
    + (if lists_all { " --all" } else { "" })
    + (if from is some(time) { " --from {option_time(time.minute, time.utc_offset)}" } else { "" })
  with_tool(() => { expect run_command(options, input: csv_of(rows)) == expected })
}

test "lists just the rosters that the two models judge differently" (
  anns: List<DrawnJob>,
  bos: List<DrawnJob>,
) with scenarios {
  var input = "{header}", differing = List<Text>(), exit_code = 0
  for (pilot, jobs) in [(Pilot.ann, jobs_of(anns)), (Pilot.bo, jobs_of(bos))] {
    writing = Writing { pilot, spelling: :plain, start_offset: 0, end_offset: 0 }
    for job in jobs { input.add(writing.row(job)) }
    passes_rolling = model.failing_ends(jobs, usual).is_empty()
    passes_daily = model.first_short_day(jobs, usual) is none
    if passes_rolling != passes_daily { differing.push(writing.name()) }
    if not passes_rolling { exit_code = 1 }
  }

  if anns.is_empty() and bos.is_empty() { exit_code = 2 }
  with_tool(() => {
    outcome = run_command("", input: input)
    headings = outcome.stdout.lines().filter(line => line.ends_with("the rolling check"))
    expect headings.map(line => "{line.cut(':').0}") == differing
    expect outcome.exit_code == exit_code
  })
}

// Where in the calendar a generated roster lies.
table Era   | minute: Int {
  year_1    | -1_035_586_080  // 0001-01-06
  epoch     | 0
  leap_day  | 30_589_920     // 2028-02-29
  year_9998 | 4_222_838_880  // 9998-12-27
}

test "mixed records get the model's report, on any clocks and with any options" (
  drawn: List<(Writing, DrawnJob)>,
  era: Era,
  limits: DrawnRules,
  lists_all: Bool,
) with scenarios {
  expect_models_report(rows_of(drawn, era.minute), rules_of(limits), lists_all)
}

test "from any time, mixed records get the model's report" (
  drawn: List<(Writing, DrawnJob)>,
  era: Era,
  limits: DrawnRules,
  lists_all: Bool,
  from_hour: StartHour,
  nudge: Nudge,
  utc_offset: UtcOffset,
) with scenarios {
  // Half a day is added so that the time is often after the last job.
  from = WrittenTime { minute: era.minute + (from_hour + 12) * 60 + nudge, utc_offset }
  expect_models_report(rows_of(drawn, era.minute), rules_of(limits), lists_all, from)
}

test "a day after any job's journey home, --from gets the model's report or refusal" (
  drawn: List<(Writing, DrawnJob)>,
  chosen: u8,
  nudge: Nudge,
  utc_offset: UtcOffset,
) with scenarios {
  if drawn.is_empty() { return }
  rows = rows_of(drawn)
  (_, job) = rows[Int(chosen) % rows.size]
  from = WrittenTime { minute: job.home + 1440 + nudge, utc_offset }
  expect_models_report(rows, usual, lists_all: true, from)
}

test "a month of mixed records gets the model's report" (seed: u64) with scenarios {
  set_time_limit(120s)
  var rng = random.new(seed), rows = List<(Writing, Job)>()
  for pilot in [Pilot.ann, :bo] {
    winter = rng.between(-48, 52) * 15
    for job in month_of_jobs(edit rng) {
      // The clocks go forward at minute 0.
      start_offset = winter + 60 * Int(job.start >= 0)
      end_offset = winter + 60 * Int(job.off_ship >= 0)
      rows.push((Writing { pilot, spelling: :plain, start_offset, end_offset }, job))
    }
  }

  shuffle_rows(edit rows, edit rng)
  expect_models_report(rows, likely_rules(edit rng), rng.chance(0.5))
}

test "a minute's work in another season changes nothing in the report" (
  drawn: List<(Writing, DrawnJob)>,
  other_offset: UtcOffset,
) with scenarios {
  if drawn.is_empty() { return }
  input =
    csv_of(rows_of(drawn.map(((writing, job)) => (Writing { ..writing, spelling: :plain }, job))))
  start = each(-180, 180) * 1440
  writing = Writing { ..drawn[0].0, spelling: :plain, start_offset: other_offset }
  other_row = writing.row(job_between(start, start + 1))
  with_tool(() => {
    expect run_command("--all", input: input + other_row) == run_command("--all", input: input)
  })
}

// Changes one byte of the sample, or truncates it there.
test "damaged records don't crash or hang the reader" (position: u16, new_byte: u8?) {
  var input = copy sample.bytes
  index = Int(position) % input.size
  if new_byte is some(byte) { input[index] = byte } else { input.truncate(index) }
  tasks.isolated(limits: tasks.Limits { cpu: :total(1s), memory: 1 << 28 }, () => {
    _ = records.read_rosters(input.utf8_lossy()) catch _ {}
  })
}

test "a reader that goes away ends the tool with 141" with scenarios {
  with_tool(() => {
    process = start_command("jobs.csv")
    process.close_output()
    expect process.wait_for_exit(1m) == 141
  })
}

// The model tries every window for every start, so this has a few fixed seeds.
test "mixed records get the model's starts, on any clocks and with any options" with scenarios {
  set_time_limit(120s)
  var rng = random.new(each(0..12)), rows = List<(Writing, Job)>()
  wanted = Era.all[rng.below(4)].minute
  for pilot in Pilot.all {
    for job in shifted(days_of_jobs(edit rng), wanted) {
      (start_offset, end_offset) = (rng.between(-48, 52) * 15, rng.between(-48, 52) * 15)
      rows.push((Writing { pilot, spelling: :plain, start_offset, end_offset }, job))
    }
  }

  shuffle_rows(edit rows, edit rng)
  utc_offset = rng.between(-48, 52) * 15
  new_job = Job { ..moved_to(likely_new_job(edit rng), wanted), line: new_job_line, utc_offset }
  (rules, explains) = (likely_rules(edit rng), rng.chance(0.75))

  stdout = expected_starts(expected_rosters(rows), new_job, rules, explains)
  exit_code: u8 = if stdout.contains("can start on time") { 0 } else { 1 }
  options = "--job-at {option_time(wanted, utc_offset)}"
    + " --job-minutes {new_job.off_ship - wanted} --job-home {new_job.home - new_job.off_ship}"
    + " {rule_options(rules)}"
    + (if explains { " --why" } else { "" })
  with_tool(() => {
    expect run_command(options, input: csv_of(rows)) == CommandResult { exit_code, stdout }
  })
}

import ./jobs { Job, Roster, new_job_line }
import ./model
import ./model_report { expected_report, why_text }
import ./samples { DrawnJob, DrawnRules, Hours, job_between, jobs_of, on_clock, rules_of }

fn judged(pilot: Str, jobs: [Job]) -> Comparison {
  numbered = List.filled_by(jobs.size, at => Job { ..jobs[at], line: at + 2 })
  Comparison.of(Roster { pilot, jobs: on_clock(numbered, -210) }, Rules {})
}

fn render(comparisons: [Comparison], rules: Rules, lists_all: Bool) -> Text {
  var text = ""
  write_comparison(comparisons, rules, lists_all, piece => text.add(piece))
  text
}

test "a breach accounts for every minute of its window" {
  ann = judged("Ann", [job_between(1200, 1650, journey: 30), job_between(1700, 2100)])
  expect render([ann], Rules {}, false) == """
    Ann: passes the daily check, fails the rolling check
      Window 1970-01-01 07:30 to 1970-01-02 07:30 (UTC-03:30)
        Too little rest: 540 min, where 600 are required
        line 2      480  1970-01-01 16:30 to 1970-01-02 00:30
        line 3      400  1970-01-02 00:50 to 1970-01-02 07:30
        all duty    880
        rest 1      540  1970-01-01 07:30 to 1970-01-01 16:30
        all rest    540  in 1 piece
        short gaps   20

    1 roster: 1 judged differently, 0 failing both, 0 passing both

    """
}

test "rosters that the checks agree on are only listed on request" {
  agreed = [judged("Bo", [job_between(210, 1200)]), judged("Cy", [job_between(0, 60)])]
  expect render(agreed, Rules {}, false)
    == "2 rosters: 0 judged differently, 1 failing both, 1 passing both\n"

  lines = render(agreed, Rules {}, true).lines().map(line => "{line}")
  expect lines[..3] == [
    "Bo: fails the daily check, fails the rolling check",
    "  Calendar day 1970-01-01 (UTC-03:30)",
    "    Too little rest: 450 min, where 600 are required",
  ]
  expect lines.has("Cy: passes the daily check, passes the rolling check")
}

test "no count in the last line of either report has commas" {
  expect render(List.filled(3000, judged("Ann", [])), Rules {}, false)
    == "3000 rosters: 0 judged differently, 0 failing both, 3000 passing both\n"

  new_job = job_between(0, 60)
  pilot = Availability.of(Roster { pilot: "Ann", jobs: [] }, new_job, Rules {}, false)
  var text = ""
  write_starts(List.filled(3000, pilot), new_job, Rules {}, piece => text.add(piece))
  expect text.ends_with("\n3000 pilots: 3000 on time, 0 late, 0 not within 24 hours\n")
}

test "every window, line number, time and total is the model's" (
  drawn: List<DrawnJob>,
  limits: DrawnRules,
  utc_offset: UtcOffset,
) {
  roster = Roster { pilot: "Ann", jobs: on_clock(jobs_of(drawn), utc_offset) }
  rules = rules_of(limits)
  expect render([Comparison.of(roster, rules)], rules, true)
    == expected_report([roster], rules, true)
}

test "the reason that a pilot can't start on time is the model's" (
  drawn: List<(DrawnJob, UtcOffset)>,
  hours: Hours,
  limits: DrawnRules,
  utc_offset: UtcOffset,
) {
  var jobs = jobs_of(drawn.map(row => row.0))
  for at in 0..jobs.size { jobs[at].utc_offset = drawn[at].1 }
  (roster, rules) = (Roster { pilot: "Ann", jobs }, rules_of(limits))
  new_job = Job { ..job_between(0, hours * 60, journey: 30), line: new_job_line, utc_offset }

  plain = starts_text(Availability.of(roster, new_job, rules, false), new_job, rules)
  why = if model.is_allowed(jobs, new_job, rules) { "" } else { why_text(roster, new_job, rules) }
  expect starts_text(Availability.of(roster, new_job, rules, true), new_job, rules) == plain + why
}

test "the breach that's in the way may end days later, on a booked job's clock" {
  booked = Job { ..job_between(600, 6000), line: 2, utc_offset: 60 }
  new_job = Job { ..job_between(0, 60), line: new_job_line }
  ann = Availability.of(Roster { pilot: "Ann", jobs: [booked] }, new_job, Rules {}, true)
  expect starts_text(ann, new_job, Rules {}).lines()[..2] == [
    "Ann: can't start within 24 hours",
    "  Window 1970-01-04 05:00 to 1970-01-05 05:00 (UTC+01:00)",
  ]
}

test "a name can't send commands to the terminal" {
  expect not render([judged("A\u{1b}[2J", [])], Rules {}, true).contains("\u{1b}")

  new_job = job_between(0, 60)
  pilot = Availability.of(Roster { pilot: "A\u{1b}[2J", jobs: [] }, new_job, Rules {}, true)
  expect not starts_text(pilot, new_job, Rules {}).contains("\u{1b}")
}

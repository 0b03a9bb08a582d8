import ./jobs { Job, Roster }
import ./model_report { expected_report }
import ./samples { DrawnJob, DrawnRules, job_between, jobs_of, on_clock, rules_of }

fn judged(pilot: Str, jobs: [Job]) -> Comparison {
  numbered = List.filled_by(jobs.size, at => Job { ..jobs[at], line: at + 2 })
  Comparison.of(Roster { pilot, jobs: on_clock(numbered, -210) }, Rules {})
}

fn render(comparisons: [Comparison], rules: Rules, lists_all: Bool) -> Text {
  var text = ""
  write(comparisons, rules, lists_all, piece => text.add(piece))
  text
}

test "a breach accounts for every minute of its window" {
  ann = judged("Ann", [job_between(1200, 1650, journey: 30), job_between(1700, 2100)])
  expect render([ann], Rules {}, false) == """
    Ann: passes the daily check, fails the rolling check
      Window 1970-01-01 07:30 to 1970-01-02 07:30 (UTC-03:30)
        Too little rest: 540 min, where 600 are required
        line 2      480  1970-01-01 16:30 to 1970-01-02 00:30
        line 3      400  1970-01-02 00:50 to 1970-01-02 07:30
        all duty    880
        rest 1      540  1970-01-01 07:30 to 1970-01-01 16:30
        all rest    540  in 1 piece
        short gaps   20

    1 roster: 1 judged differently, 0 failing both, 0 passing both

    """
}

test "rosters that the checks agree on are only listed on request" {
  agreed = [judged("Bo", [job_between(210, 1200)]), judged("Cy", [job_between(0, 60)])]
  expect render(agreed, Rules {}, false)
    == "2 rosters: 0 judged differently, 1 failing both, 1 passing both\n"

  lines = render(agreed, Rules {}, true).lines().map(line => "{line}")
  expect lines[..3] == [
    "Bo: fails the daily check, fails the rolling check",
    "  Calendar day 1970-01-01 (UTC-03:30)",
    "    Too little rest: 450 min, where 600 are required",
  ]
  expect lines.has("Cy: passes the daily check, passes the rolling check")
}

test "every window, line number, time and total is the model's" (
  drawn: List<DrawnJob>,
  limits: DrawnRules,
  utc_offset: UtcOffset,
) {
  roster = Roster { pilot: "Ann", jobs: on_clock(jobs_of(drawn), utc_offset) }
  rules = rules_of(limits)
  expect render([Comparison.of(roster, rules)], rules, true)
    == expected_report([roster], rules, true)
}

test "a name can't send commands to the terminal" {
  expect not render([judged("A\u{1b}[2J", [])], Rules {}, true).contains("\u{1b}")
}

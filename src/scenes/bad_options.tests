// Options that the command refuses.
import server/scenarios { run_command }
import ./tool { header, new_job_options, refused, with_tool }

test "a new job's options come together, and a bad one is named" with scenarios {
  (at, on_ship, home) = ("--job-at 2027-01-05T08:00+01:00", "--job-minutes 240", "--job-home 45")
  needs = "is missing: a new job needs --job-at, --job-minutes and --job-home"
  (options, message) = each(
    ("{at} {on_ship}", "--job-home {needs}"),
    ("{at} {home}", "--job-minutes {needs}"),
    ("{on_ship} {home}", "--job-at {needs}"),
    ("{at}", "--job-minutes {needs}"),
    ("{on_ship}", "--job-at {needs}"),
    ("{home}", "--job-at {needs}"),
    ("--why", "--why needs --job-at, --job-minutes and --job-home"),
    ("{at} {on_ship} {home} --all", "--all can't go with --job-at, --job-minutes or --job-home"),
    (
      "--job-at 2027-01-05T08:00 {on_ship} {home}",
      "--job-at must be a time with its offset, such as 2027-01-08T06:30+01:00",
    ),
    ("--job-at 2027-01-05T08:00:30Z {on_ship} {home}", "--job-at must be on a whole minute"),
    (
      "--job-at 9999-01-05T08:00Z {on_ship} {home}",
      "--job-at must stay within the years 1 to 9998",
    ),
  )
  with_tool(() => { expect run_command("jobs.csv {options}") == refused(message) })
}

test "a new job has 1 to 1440 minutes on the ship, and 0 to 1440 for the journey" with scenarios {
  with_tool(() => {
    for bad in [
      "--job-minutes=0", "--job-minutes=1441", "--job-minutes=4h", "--job-home=-1",
      "--job-home=1441",
    ] {
      outcome = run_command("jobs.csv {new_job_options} {bad}")
      expect (outcome.exit_code, outcome.stdout) == (2, "")
      expect outcome.stderr.contains(bad.cut('=').0)
    }

    for time in ["0001-01-01T00:00Z", "9998-12-31T23:59Z"] {
      expect run_command("jobs.csv --job-at {time} --job-minutes 1 --job-home 0").exit_code == 0
      expect run_command("jobs.csv --job-at {time} --job-minutes 1440 --job-home 1440").exit_code
        == 1
    }
  })
}

test "--from is named if its time is bad, or if it comes with a new job" with scenarios {
  from = "--from 2027-02-01T00:00+01:00"
  clash = "--from can't go with --job-at, --job-minutes, --job-home or --why"
  (options, message) = each(
    ("--from 2027-02-01", "--from must be a time with its offset, such as 2027-01-08T06:30+01:00"),
    ("--from 2027-02-01T00:00:30Z", "--from must be on a whole minute"),
    ("--from 9999-02-01T00:00Z", "--from must stay within the years 1 to 9998"),
    ("{from} --job-at 2027-02-02T08:00+01:00 --job-minutes 240 --job-home 45", clash),
    ("{from} {new_job_options} --all", clash),
    ("{from} --job-at 2027-02-02T08:00+01:00", clash),
    ("{from} --job-minutes 240", clash),
    ("{from} --job-home 45", clash),
    ("{from} --why", clash),
  )
  with_tool(() => { expect run_command("jobs.csv {options}") == refused(message) })
}

test "options that clash are named before any other mistake" with scenarios {
  with_tool(() => {
    expect run_command("--all --job-minutes 90 --from 2027-03-01", input: header + "-,x,y,z\n")
      == refused("--from can't go with --job-at, --job-minutes, --job-home or --why")
  })
}

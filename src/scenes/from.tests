// The comparison from a given time.
import server/scenarios { CommandResult, run_command }
import ./tool { from_too_late, header, refused, sample_report, sixteen_hours, with_tool }

test "--from leaves January out, and so lists a breach that the daily check misses" with scenarios {
  input = header
    + "Ann,2027-01-12T05:00+01:00,2027-01-12T20:00+01:00,30\n"
    + "Bo,2027-01-20T16:00+01:00,2027-01-21T07:00+01:00,30\n"
    + "Ann,2027-02-09T15:00+01:00,2027-02-09T22:30+01:00,30\n"
    + "Ann,2027-02-09T23:20+01:00,2027-02-10T06:00+01:00,45\n"
    + "Bo,2027-02-10T08:00+01:00,2027-02-10T12:00+01:00,30\n"
  stdout = """
    Ann: passes the daily check, fails the rolling check
      Window 2027-02-09 06:45 to 2027-02-10 06:45 (UTC+01:00)
        Too little rest: 495 min, where 600 are required
        line 4      480  2027-02-09 15:00 to 2027-02-09 23:00
        line 5      445  2027-02-09 23:20 to 2027-02-10 06:45
        all duty    925
        rest 1      495  2027-02-09 06:45 to 2027-02-09 15:00
        all rest    495  in 1 piece
        short gaps   20

    2 rosters: 1 judged differently, 0 failing both, 1 passing both

    """
  with_tool(() => {
    expect run_command("--from 2027-02-01T00:00+01:00", input: input)
      == CommandResult { exit_code: 1, stdout }
  })
}

test "a day that ends at --from is left out, and its pilot is still counted" with scenarios {
  input = header
    + "Cy,2027-01-31T00:00+01:00,2027-01-31T14:01+01:00,0\n"
    + "Di,2027-02-01T08:00+01:00,2027-02-01T12:00+01:00,30\n"
  stdout = """
    Cy: passes the daily check, passes the rolling check

    Di: passes the daily check, passes the rolling check

    2 rosters: 0 judged differently, 0 failing both, 2 passing both

    """
  with_tool(() => {
    expect run_command("--from 2027-02-01T00:00+01:00 --all", input: input)
      == CommandResult { exit_code: 0, stdout }
  })
}

test "work before --from still counts as duty" with scenarios {
  input = header
    + "Ann,2027-01-31T12:00+01:00,2027-01-31T21:00+01:00,60\n"
    + "Ann,2027-02-01T03:00+01:00,2027-02-01T08:00+01:00,30\n"
  stdout = """
    Ann: passes the daily check, fails the rolling check
      Window 2027-01-31 08:30 to 2027-02-01 08:30 (UTC+01:00)
        Too little rest: 510 min, where 600 are required
        Longest rest too short: 300 min, where 360 are required
        line 2    600  2027-01-31 12:00 to 2027-01-31 22:00
        line 3    330  2027-02-01 03:00 to 2027-02-01 08:30
        all duty  930
        rest 1    210  2027-01-31 08:30 to 2027-01-31 12:00
        rest 2    300  2027-01-31 22:00 to 2027-02-01 03:00
        all rest  510  in 2 pieces

    1 roster: 1 judged differently, 0 failing both, 0 passing both

    """
  with_tool(() => {
    expect run_command("--from 2027-02-01T00:00+01:00", input: input)
      == CommandResult { exit_code: 1, stdout }
  })
}

test "a breach is shown until the minute at which its window ends" with scenarios {
  input = header
    + "Bo,2027-02-03T00:00+01:00,2027-02-03T01:00+01:00,0\n"
    + "Bo,2027-02-03T06:00+01:00,2027-02-03T08:00+01:00,0\n"
    + "Bo,2027-02-03T13:00+01:00,2027-02-03T15:00+01:00,0\n"
    + "Bo,2027-02-03T20:00+01:00,2027-02-03T22:30+01:00,30\n"
  stdout = """
    Bo: passes the daily check, fails the rolling check
      Window 2027-02-02 23:00 to 2027-02-03 23:00 (UTC+01:00)
        Longest rest too short: 300 min, where 360 are required
        line 2     60  2027-02-03 00:00 to 2027-02-03 01:00
        line 3    120  2027-02-03 06:00 to 2027-02-03 08:00
        line 4    120  2027-02-03 13:00 to 2027-02-03 15:00
        line 5    180  2027-02-03 20:00 to 2027-02-03 23:00
        all duty  480
        rest 1     60  2027-02-02 23:00 to 2027-02-03 00:00
        rest 2    300  2027-02-03 01:00 to 2027-02-03 06:00
        rest 3    300  2027-02-03 08:00 to 2027-02-03 13:00
        rest 4    300  2027-02-03 15:00 to 2027-02-03 20:00
        all rest  960  in 4 pieces

    1 roster: 1 judged differently, 0 failing both, 0 passing both

    """
  with_tool(() => {
    expect run_command("--from 2027-02-03T21:59Z", input: input)
      == CommandResult { exit_code: 1, stdout }
    expect run_command("--from 2027-02-03T22:00Z", input: input) == CommandResult {
      exit_code: 0,
      stdout: "1 roster: 0 judged differently, 0 failing both, 1 passing both\n",
    }
  })
}

test "the first short day that remains is shown whole, though --from falls in it" with scenarios {
  input = header
    + "Cy,2027-02-01T05:00+01:00,2027-02-01T20:00+01:00,30\n"
    + "Cy,2027-02-08T02:00+01:00,2027-02-08T10:00+01:00,30\n"
    + "Cy,2027-02-08T14:00+01:00,2027-02-08T21:00+01:00,30\n"
  stdout = """
    Cy: fails the daily check, fails the rolling check
      Calendar day 2027-02-08 (UTC+01:00)
        Too little rest: 540 min, where 600 are required
      Window 2027-02-07 21:30 to 2027-02-08 21:30 (UTC+01:00)
        Too little rest: 480 min, where 600 are required
        Longest rest too short: 270 min, where 360 are required
        line 3    510  2027-02-08 02:00 to 2027-02-08 10:30
        line 4    450  2027-02-08 14:00 to 2027-02-08 21:30
        all duty  960
        rest 1    270  2027-02-07 21:30 to 2027-02-08 02:00
        rest 2    210  2027-02-08 10:30 to 2027-02-08 14:00
        all rest  480  in 2 pieces

    1 roster: 0 judged differently, 1 failing both, 0 passing both

    """
  with_tool(() => {
    expect run_command("--from 2027-02-08T12:00+01:00 --all", input: input)
      == CommandResult { exit_code: 1, stdout }
  })
}

test "a pilot who's still short of rest after --from doesn't pass the rolling check"
    with scenarios {
  input = header + "Ann,2027-02-01T00:00Z,2027-02-01T15:00Z,0\n"
  stdout = """
    Ann: fails the daily check, fails the rolling check
      Calendar day 2027-02-01 (UTC+00:00)
        Too little rest: 540 min, where 600 are required
      Window 2027-01-31 15:00 to 2027-02-01 15:00 (UTC+00:00)
        Too little rest: 540 min, where 600 are required
        line 2    900  2027-02-01 00:00 to 2027-02-01 15:00
        all duty  900
        rest 1    540  2027-01-31 15:00 to 2027-02-01 00:00
        all rest  540  in 1 piece

    1 roster: 0 judged differently, 1 failing both, 0 passing both

    """
  with_tool(() => {
    expect run_command("--all --from 2027-02-01T16:00Z", input: input)
      == CommandResult { exit_code: 1, stdout }
    expect run_command("--from 2027-02-02T00:58Z", input: input).exit_code == 1
    expect run_command("--from 2027-02-02T00:59Z", input: input).exit_code == 0
  })
}

test "a pilot who's still short of rest after --from gets just their last breach" with scenarios {
  input = header
    + "Ann,2027-01-10T05:00+01:00,2027-01-10T20:00+01:00,30\n"
    + "Ann,2027-01-31T05:00+01:00,2027-01-31T20:00+01:00,30\n"
  stdout = """
    Ann: passes the daily check, fails the rolling check
      Window 2027-01-30 20:30 to 2027-01-31 20:30 (UTC+01:00)
        Too little rest: 510 min, where 600 are required
        line 3    930  2027-01-31 05:00 to 2027-01-31 20:30
        all duty  930
        rest 1    510  2027-01-30 20:30 to 2027-01-31 05:00
        all rest  510  in 1 piece

    1 roster: 1 judged differently, 0 failing both, 0 passing both

    """
  with_tool(() => {
    expect run_command("--from 2027-02-01T00:00+01:00", input: input)
      == CommandResult { exit_code: 1, stdout }
  })
}

test "--from may be the first minute of the calendar, or the last" with scenarios {
  last_job = header + "Ann,9998-12-30T00:00Z,9998-12-30T23:59Z,0\n"
  with_tool(() => {
    expect run_command("jobs.csv --from 0001-01-01T00:00Z")
      == CommandResult { exit_code: 1, stdout: sample_report }
    expect run_command("jobs.csv --from 9998-12-31T23:59Z") == refused(from_too_late)
    expect run_command("--from 9998-12-31T23:59Z", input: last_job) == CommandResult {
      exit_code: 0,
      stdout: "1 roster: 0 judged differently, 0 failing both, 1 passing both\n",
    }
  })
}

test "--from may be 24 hours after anyone last gets home, and no later" with scenarios {
  input = header
    + "Ann,2027-01-04T00:00Z,2027-01-04T16:00Z,45\n"
    + "Bo,2027-01-02T08:00Z,2027-01-02T12:00Z,30\n"
  with_tool(() => {
    expect run_command("--from 2072-01-01T00:00Z", input: sixteen_hours("Ann", "Ann"))
      == refused(from_too_late)
    expect run_command("--from 2027-01-05T17:46+01:00", input: input) == refused(from_too_late)
    expect run_command("--from 2027-01-05T17:45+01:00", input: input) == CommandResult {
      exit_code: 0,
      stdout: "2 rosters: 0 judged differently, 0 failing both, 2 passing both\n",
    }
  })
}

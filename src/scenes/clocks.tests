// Which clock a day is judged on, and a window printed on.
import server/scenarios { CommandResult, run_command }
import ./tool { header, with_tool }

test "a January job doesn't hide a July difference between the checks" with scenarios {
  input = header
    + "Ann,2027-01-04T08:00+01:00,2027-01-04T10:00+01:00,0\n"
    + "Ann,2027-07-04T10:00+02:00,2027-07-05T01:00+02:00,0\n"
  stdout = """
    Ann: passes the daily check, fails the rolling check
      Window 2027-07-04 01:00 to 2027-07-05 01:00 (UTC+02:00)
        Too little rest: 540 min, where 600 are required
        line 3    900  2027-07-04 10:00 to 2027-07-05 01:00
        all duty  900
        rest 1    540  2027-07-04 01:00 to 2027-07-04 10:00
        all rest  540  in 1 piece

    1 roster: 1 judged differently, 0 failing both, 0 passing both

    """
  with_tool(() => {
    expect run_command("", input: input) == CommandResult { exit_code: 1, stdout }
  })
}

test "a January job doesn't move July's midnight" with scenarios {
  input = header
    + "Ann,2027-01-04T08:00+01:00,2027-01-04T10:00+01:00,0\n"
    + "Ann,2027-07-04T00:00+02:00,2027-07-04T14:30+02:00,0\n"
  stdout = """
    Ann: fails the daily check, fails the rolling check
      Calendar day 2027-07-04 (UTC+02:00)
        Too little rest: 570 min, where 600 are required
      Window 2027-07-03 14:30 to 2027-07-04 14:30 (UTC+02:00)
        Too little rest: 570 min, where 600 are required
        line 3    870  2027-07-04 00:00 to 2027-07-04 14:30
        all duty  870
        rest 1    570  2027-07-03 14:30 to 2027-07-04 00:00
        all rest  570  in 1 piece

    1 roster: 0 judged differently, 1 failing both, 0 passing both

    """
  with_tool(() => {
    expect run_command("--all", input: input) == CommandResult { exit_code: 1, stdout }
  })
}

test "a window is on the clock of the record that its last minute is counted for" with scenarios {
  input = header
    + "Bo,2027-03-27T15:00+01:00,2027-03-27T22:30+01:00,30\n"
    + "Bo,2027-03-27T23:20+01:00,2027-03-28T04:00+02:00,0\n"
    + "Bo,2027-03-28T04:30+02:00,2027-03-28T07:00+02:00,45\n"
    + "Cy,2027-03-27T15:00+01:00,2027-03-28T07:00+02:00,0\n"
    + "Cy,2027-03-28T05:00+02:00,2027-03-28T07:00+02:00,0\n"
  stdout = """
    Bo: passes the daily check, fails the rolling check
      Window 2027-03-27 07:45 to 2027-03-28 07:45 (UTC+02:00)
        Too little rest: 495 min, where 600 are required
        line 2      480  2027-03-27 16:00 to 2027-03-28 00:00
        line 3      220  2027-03-28 00:20 to 2027-03-28 04:00
        line 4      195  2027-03-28 04:30 to 2027-03-28 07:45
        all duty    895
        rest 1      495  2027-03-27 07:45 to 2027-03-27 16:00
        all rest    495  in 1 piece
        short gaps   50

    Cy: passes the daily check, fails the rolling check
      Window 2027-03-27 06:00 to 2027-03-28 06:00 (UTC+01:00)
        Too little rest: 540 min, where 600 are required
        line 5    900  2027-03-27 15:00 to 2027-03-28 06:00
        all duty  900
        rest 1    540  2027-03-27 06:00 to 2027-03-27 15:00
        all rest  540  in 1 piece

    2 rosters: 2 judged differently, 0 failing both, 0 passing both

    """
  with_tool(() => {
    expect run_command("", input: input) == CommandResult { exit_code: 1, stdout }
  })
}

test "a date is judged on both clocks, and each counts all of its time on ships" with scenarios {
  input = header
    + "Di,2027-10-31T00:00+02:00,2027-10-31T07:00+01:00,0\n"
    + "Di,2027-10-31T16:00+01:00,2027-10-31T23:00+01:00,0\n"
  stdout = """
    Di: fails the daily check, fails the rolling check
      Calendar day 2027-10-31 (UTC+02:00)
        Too little rest: 540 min, where 600 are required
      Window 2027-10-30 23:00 to 2027-10-31 23:00 (UTC+01:00)
        Too little rest: 540 min, where 600 are required
        line 2    480  2027-10-30 23:00 to 2027-10-31 07:00
        line 3    420  2027-10-31 16:00 to 2027-10-31 23:00
        all duty  900
        rest 1    540  2027-10-31 07:00 to 2027-10-31 16:00
        all rest  540  in 1 piece

    1 roster: 0 judged differently, 1 failing both, 0 passing both

    """
  with_tool(() => {
    expect run_command("--all", input: input) == CommandResult { exit_code: 1, stdout }
  })
}

test "each window of a roster has its own clock" with scenarios {
  input = header
    + "Ed,2027-07-04T10:00+02:00,2027-07-05T01:00+02:00,0\n"
    + "Ed,2027-12-04T06:00+01:00,2027-12-04T20:30+01:00,0\n"
  stdout = """
    Ed: fails the daily check, fails the rolling check
      Calendar day 2027-12-04 (UTC+01:00)
        Too little rest: 570 min, where 600 are required
      Window 2027-07-04 01:00 to 2027-07-05 01:00 (UTC+02:00)
        Too little rest: 540 min, where 600 are required
        line 2    900  2027-07-04 10:00 to 2027-07-05 01:00
        all duty  900
        rest 1    540  2027-07-04 01:00 to 2027-07-04 10:00
        all rest  540  in 1 piece
      Window 2027-12-03 20:30 to 2027-12-04 20:30 (UTC+01:00)
        Too little rest: 570 min, where 600 are required
        line 3    870  2027-12-04 06:00 to 2027-12-04 20:30
        all duty  870
        rest 1    570  2027-12-03 20:30 to 2027-12-04 06:00
        all rest  570  in 1 piece

    1 roster: 0 judged differently, 1 failing both, 0 passing both

    """
  with_tool(() => {
    expect run_command("--all", input: input) == CommandResult { exit_code: 1, stdout }
  })
}

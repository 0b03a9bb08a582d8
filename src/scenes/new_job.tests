// The report of who can take a new job.
import server/scenarios { CommandResult, run_command }
import ./tool { header, new_job_options, with_tool }

test "a later start can be worse than an earlier one" with scenarios {
  input = header
    + "Ann,2027-01-04T18:00+01:00,2027-01-05T06:30+01:00,30\n"
    + "Bo,2027-01-04T23:00+01:00,2027-01-05T01:00+01:00,30\n"
    + "Bo,2027-01-05T03:00+01:00,2027-01-05T06:00+01:00,30\n"
  stdout = """
    Job of 240 min and 45 min home, wanted at 2027-01-05 08:00 (UTC+01:00)
    Bo: can start on time
      Starts 2027-01-05 08:00 to 2027-01-05 12:15
      Starts 2027-01-05 12:30 to 2027-01-06 08:00
    Ann: can start 540 min late
      Starts 2027-01-05 17:00 to 2027-01-06 08:00
    2 pilots: 1 on time, 1 late, 0 not within 24 hours

    """
  with_tool(() => {
    expect run_command(new_job_options, input: input) == CommandResult { exit_code: 0, stdout }
  })
}

test "nobody can take a job that's too long by itself" with scenarios {
  input = header + "Ann,2027-01-01T08:00Z,2027-01-01T10:00Z,0\n"
  stdout = """
    Job of 800 min and 41 min home, wanted at 2027-01-05 08:00 (UTC+00:00)
    Ann: can't start within 24 hours
    1 pilot: 0 on time, 0 late, 1 not within 24 hours

    """
  options = "--job-at 2027-01-05T08:00Z --job-minutes 800 --job-home 41"
  with_tool(() => {
    expect run_command(options, input: input) == CommandResult { exit_code: 1, stdout }
  })
}

test "--why names the duty that's in the way, or shows the breach" with scenarios {
  input = header
    + "Ann,2027-01-04T18:00+01:00,2027-01-05T06:30+01:00,30\n"
    + "Cy,2027-01-05T05:00+01:00,2027-01-05T07:45+01:00,30\n"
    + "Di,2027-01-05T12:30+01:00,2027-01-06T01:30+01:00,30\n"
    + "Di,2027-01-06T12:00+01:00,2027-01-07T01:00+01:00,30\n"
  stdout = """
    Job of 240 min and 45 min home, wanted at 2027-01-05 08:00 (UTC+01:00)
    Cy: can start 15 min late
      Starts 2027-01-05 08:15 to 2027-01-06 08:00
      On duty: line 3
    Ann: can start 540 min late
      Starts 2027-01-05 17:00 to 2027-01-06 08:00
      Window 2027-01-04 12:45 to 2027-01-05 12:45 (UTC+01:00)
        Too little rest: 375 min, where 600 are required
        Longest rest too short: 315 min, where 360 are required
        line 2     780  2027-01-04 18:00 to 2027-01-05 07:00
        new job    285  2027-01-05 08:00 to 2027-01-05 12:45
        all duty  1065
        rest 1     315  2027-01-04 12:45 to 2027-01-04 18:00
        rest 2      60  2027-01-05 07:00 to 2027-01-05 08:00
        all rest   375  in 2 pieces
    Di: can't start within 24 hours
      On duty: line 4
    3 pilots: 0 on time, 2 late, 1 not within 24 hours

    """
  options = "{new_job_options} --why"
  with_tool(() => {
    expect run_command(options, input: input) == CommandResult { exit_code: 1, stdout }
  })
}

test "a booked job can rule out a start by one minute" with scenarios {
  input = header
    + "Ann,2027-01-05T12:30Z,2027-01-05T22:00Z,0\n"
    + "Bo,2027-01-05T12:30Z,2027-01-05T22:00Z,1\n"
  stdout = """
    Job of 210 min and 30 min home, wanted at 2027-01-05 08:00 (UTC+00:00)
    Ann: can start on time
      Starts 2027-01-05 08:00 to 2027-01-05 08:30
      Starts 2027-01-05 22:00 to 2027-01-05 22:30
      Starts 2027-01-05 23:00 to 2027-01-06 02:30
      Starts 2027-01-06 04:00 to 2027-01-06 08:00
    Bo: can start 1 min late
      Starts 2027-01-05 08:01 to 2027-01-05 08:30
      Starts 2027-01-05 22:01 to 2027-01-05 22:30
      Starts 2027-01-05 23:01 to 2027-01-06 02:30
      Starts 2027-01-06 04:01 to 2027-01-06 08:00
      Window 2027-01-04 22:01 to 2027-01-05 22:01 (UTC+00:00)
        Too little rest: 599 min, where 600 are required
        new job     240  2027-01-05 08:00 to 2027-01-05 12:00
        line 3      571  2027-01-05 12:30 to 2027-01-05 22:01
        all duty    811
        rest 1      599  2027-01-04 22:01 to 2027-01-05 08:00
        all rest    599  in 1 piece
        short gaps   30
    2 pilots: 1 on time, 1 late, 0 not within 24 hours

    """
  options = "--job-at 2027-01-05T08:00Z --job-minutes 210 --job-home 30 --why"
  with_tool(() => {
    expect run_command(options, input: input) == CommandResult { exit_code: 0, stdout }
  })
}

test "a new job is judged by the rule options, and printed on its own clock" with scenarios {
  input = header
    + "Ann,2027-03-27T20:00+01:00,2027-03-28T01:00+01:00,0\n"
    + "Ann,2027-03-28T15:00+02:00,2027-03-28T18:00+02:00,0\n"
  stdout = """
    Job of 120 min and 30 min home, wanted at 2027-03-28 05:00 (UTC+00:00)
    Ann: can start 660 min late
      Starts 2027-03-28 16:00 to 2027-03-28 22:30
      Starts 2027-03-29 04:00 to 2027-03-29 05:00
      Window 2027-03-27 07:30 to 2027-03-28 07:30 (UTC+00:00)
        Too many pieces: 690 min in the longest 1, where 720 are required
        line 2    300  2027-03-27 19:00 to 2027-03-28 00:00
        new job   150  2027-03-28 05:00 to 2027-03-28 07:30
        all duty  450
        rest 1    690  2027-03-27 07:30 to 2027-03-27 19:00
        rest 2    300  2027-03-28 00:00 to 2027-03-28 05:00
        all rest  990  in 2 pieces
    1 pilot: 0 on time, 1 late, 0 not within 24 hours

    """
  options = "--job-at 2027-03-28T05:00Z --job-minutes 120 --job-home 30 --why"
    + " --min-rest 720 --max-pieces 1 --min-gap 120"
  with_tool(() => {
    expect run_command(options, input: input) == CommandResult { exit_code: 1, stdout }
  })
}

test "of pilots who are on time, the one who has been home longest comes first" with scenarios {
  input = header
    + "Ann,2027-01-04T10:00Z,2027-01-04T12:00Z,60\n"
    + "Bo,2027-01-04T10:00Z,2027-01-04T12:30Z,0\n"
    + "Cy,2027-01-02T00:00Z,2027-01-02T20:00Z,0\n"
    + "Di,2027-01-20T10:00Z,2027-01-20T12:00Z,0\n"
    + "Ed,2027-01-04T09:00Z,2027-01-04T12:00Z,30\n"
    + "ANN,2027-01-03T10:00Z,2027-01-03T12:00Z,0\n"
  stdout = """
    Job of 120 min and 0 min home, wanted at 2027-01-05 08:00 (UTC+00:00)
    Di: can start on time
      Starts 2027-01-05 08:00 to 2027-01-06 08:00
    Cy: can start on time
      Starts 2027-01-05 08:00 to 2027-01-06 08:00
    Bo: can start on time
      Starts 2027-01-05 08:00 to 2027-01-06 08:00
    Ed: can start on time
      Starts 2027-01-05 08:00 to 2027-01-06 08:00
    ANN: can start on time
      Starts 2027-01-05 08:00 to 2027-01-06 08:00
    5 pilots: 5 on time, 0 late, 0 not within 24 hours

    """
  options = "--job-at 2027-01-05T08:00Z --job-minutes 120 --job-home 0 --why"
  with_tool(() => {
    expect run_command(options, input: input) == CommandResult { exit_code: 0, stdout }
  })
}

test "late pilots tie by time at home, and those with no start by appearance" with scenarios {
  input = header
    + "Ann,2027-01-04T00:00Z,2027-01-09T00:00Z,0\n"
    + "Bo,2027-01-03T00:00Z,2027-01-08T00:00Z,0\n"
    + "Cy,2027-01-05T08:00Z,2027-01-05T17:00Z,0\n"
    + "Di,2027-01-04T17:00Z,2027-01-05T07:00Z,0\n"
  stdout = """
    Job of 240 min and 0 min home, wanted at 2027-01-05 08:00 (UTC+00:00)
    Di: can start 540 min late
      Starts 2027-01-05 17:00 to 2027-01-06 08:00
    Cy: can start 540 min late
      Starts 2027-01-05 17:00 to 2027-01-05 22:00
      Starts 2027-01-05 23:00 to 2027-01-06 08:00
    Ann: can't start within 24 hours
    Bo: can't start within 24 hours
    4 pilots: 0 on time, 2 late, 2 not within 24 hours

    """
  options = "--job-at 2027-01-05T08:00Z --job-minutes 240 --job-home 0"
  with_tool(() => {
    expect run_command(options, input: input) == CommandResult { exit_code: 1, stdout }
  })
}

test "with no records, nobody can start" with scenarios {
  stdout = "Job of 240 min and 45 min home, wanted at 2027-01-05 08:00 (UTC+01:00)\n"
    + "0 pilots: 0 on time, 0 late, 0 not within 24 hours\n"
  with_tool(() => {
    expect run_command(new_job_options, input: header) == CommandResult { exit_code: 1, stdout }
  })
}

test "with no records, --why has nobody to give a reason for" with scenarios {
  stdout = "Job of 90 min and 20 min home, wanted at 2027-03-01 08:00 (UTC+00:00)\n"
    + "0 pilots: 0 on time, 0 late, 0 not within 24 hours\n"
  options = "--job-at 2027-03-01T08:00Z --job-minutes 90 --job-home 20 --why"
  with_tool(() => {
    expect run_command(options, input: header) == CommandResult { exit_code: 1, stdout }
  })
}

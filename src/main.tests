// The plain comparison, from the command line to the exit code. Each other subject has a file in
// scenes/.
import server/scenarios { CommandResult, run_command, start_command }
import ./scenes/tool { header, sample, sample_report, with_tool }

test "the sample's report, from a file or from standard input" with scenarios {
  with_tool(() => {
    expected = CommandResult { exit_code: 1, stdout: sample_report }
    expect run_command("jobs.csv") == expected
    expect run_command("", input: sample) == expected
  })
}

fn passing_pilots(options: Str) -> Text {
  output = run_command("jobs.csv --all {options}").stdout
  passing = output.lines().filter(line => line.ends_with("passes the rolling check"))
  passing.map(line => "{line.cut(':').0}").join(" ")
}

test "each option changes its own rule" with scenarios {
  with_tool(() => {
    expect passing_pilots("") == "Di"
    expect passing_pilots("--min-rest 515") == "Bo Di Ed"
    expect passing_pilots("--min-rest 515 --min-gap 20") == "Ann Bo Di Ed"
    expect passing_pilots("--min-unbroken 240") == "Di"
    expect passing_pilots("--max-pieces 3") == "Di"
    expect passing_pilots("--min-unbroken 240 --max-pieces 3") == "Cy Di"
    expect run_command("jobs.csv --min-rest 540").stdout.contains("Ed: passes the daily check")
  })
}

test "the exit code is the rolling check's verdict, even if the checks agree" with scenarios {
  with_tool(() => {
    expect run_command("", input: header + "A,2027-01-04T00:00Z,2027-01-04T14:00Z,0").exit_code == 0
    expect run_command("", input: header + "A,2027-01-04T00:00Z,2027-01-04T14:01Z,0").exit_code == 1
  })
}

test "a gap of 60 minutes is rest, and one of 59 isn't" with scenarios {
  input = header
    + "Ann,2027-03-01T16:00Z,2027-03-01T22:30Z,30\n"
    + "Ann,2027-03-02T00:00Z,2027-03-02T07:00Z,0\n"
    + "Bo,2027-03-01T16:00Z,2027-03-01T22:30Z,30\n"
    + "Bo,2027-03-01T23:59Z,2027-03-02T06:59Z,0\n"
  stdout = """
    Ann: passes the daily check, passes the rolling check

    Bo: passes the daily check, fails the rolling check
      Window 2027-03-01 06:59 to 2027-03-02 06:59 (UTC+00:00)
        Too little rest: 541 min, where 600 are required
        line 4      420  2027-03-01 16:00 to 2027-03-01 23:00
        line 5      420  2027-03-01 23:59 to 2027-03-02 06:59
        all duty    840
        rest 1      541  2027-03-01 06:59 to 2027-03-01 16:00
        all rest    541  in 1 piece
        short gaps   59

    2 rosters: 1 judged differently, 0 failing both, 1 passing both

    """
  with_tool(() => {
    expect run_command("--all", input: input) == CommandResult { exit_code: 1, stdout }
  })
}

test "records that overlap or repeat give each minute once" with scenarios {
  input = header
    + "Cy,2027-03-02T01:00Z,2027-03-02T08:00Z,15\n"
    + "Cy,2027-03-01T17:00Z,2027-03-01T22:00Z,0\n"
    + "Cy,2027-03-01T17:00Z,2027-03-02T01:00Z,40\n"
    + "Cy,2027-03-01T18:00Z,2027-03-01T19:00Z,0\n"
    + "Cy,2027-03-02T01:00Z,2027-03-02T08:00Z,15\n"
  stdout = """
    Cy: passes the daily check, fails the rolling check
      Window 2027-03-01 08:15 to 2027-03-02 08:15 (UTC+00:00)
        Too little rest: 525 min, where 600 are required
        line 3    300  2027-03-01 17:00 to 2027-03-01 22:00
        line 4    220  2027-03-01 22:00 to 2027-03-02 01:40
        line 2    395  2027-03-02 01:40 to 2027-03-02 08:15
        all duty  915
        rest 1    525  2027-03-01 08:15 to 2027-03-01 17:00
        all rest  525  in 1 piece

    1 roster: 1 judged differently, 0 failing both, 0 passing both

    """
  with_tool(() => {
    expect run_command("", input: input) == CommandResult { exit_code: 1, stdout }
  })
}

test "too many pieces can be a roster's only fault" with scenarios {
  input = header
    + "Di,2027-03-01T00:00-03:30,2027-03-01T03:00-03:30,0\n"
    + "Di,2027-03-01T09:00-03:30,2027-03-01T12:00-03:30,0\n"
    + "Di,2027-03-01T15:00-03:30,2027-03-01T18:00-03:30,0\n"
    + "Di,2027-03-01T21:00-03:30,2027-03-01T23:30-03:30,30\n"
  stdout = """
    Di: passes the daily check, fails the rolling check
      Window 2027-03-01 00:00 to 2027-03-02 00:00 (UTC-03:30)
        Too many pieces: 540 min in the longest 2, where 600 are required
        line 2    180  2027-03-01 00:00 to 2027-03-01 03:00
        line 3    180  2027-03-01 09:00 to 2027-03-01 12:00
        line 4    180  2027-03-01 15:00 to 2027-03-01 18:00
        line 5    180  2027-03-01 21:00 to 2027-03-02 00:00
        all duty  720
        rest 1    360  2027-03-01 03:00 to 2027-03-01 09:00
        rest 2    180  2027-03-01 12:00 to 2027-03-01 15:00
        rest 3    180  2027-03-01 18:00 to 2027-03-01 21:00
        all rest  720  in 3 pieces

    1 roster: 1 judged differently, 0 failing both, 0 passing both

    """
  with_tool(() => {
    expect run_command("", input: input) == CommandResult { exit_code: 1, stdout }
  })
}

test "a reader that goes away ends the tool with 141" with scenarios {
  with_tool(() => {
    process = start_command("jobs.csv")
    process.close_output()
    expect process.wait_for_exit(1m) == 141
  })
}

// Records that the command refuses, and some like them that it doesn't.
import server/scenarios { CommandResult, run_command, write_file }
import ./tool { header, no_records, refused, sixteen_hours, with_tool }

const job_at_ten = "--job-at 2027-01-04T10:00Z --job-minutes 120 --job-home 0"

test "bad input gets a message and no verdict" with scenarios {
  with_tool(() => {
    expect run_command("x") == refused("\"x\": no such file or folder")
    expect run_command("", input: header + "A,2027-01-04T09:00Z,2027-01-04T08:00Z,0")
      == refused("line 2: end must be after start")
    expect run_command("", input: header + "A,B")
      == refused("a row has a different number of cells than the header, on line 2")
    expect run_command("", input: [0xff]) == refused("line 1: the records aren't in UTF-8")
    expect run_command("jobs.csv --min-rest 1441").exit_code == 2
    expect run_command("jobs.csv --max-pieces 0").exit_code == 2
  })
}

test "a bad record stops the run, however long before --from it is" with scenarios {
  input = header + "A,2020-01-04T09:00Z,2020-01-04T08:00Z,0"
  with_tool(() => {
    expect run_command("--from 2027-02-01T00:00Z", input: input)
      == refused("line 2: end must be after start")
  })
}

test "a header with no records is refused" with scenarios {
  options = each("", "--all", "--from 2027-01-01T00:00Z")
  with_tool(() => {
    expect run_command(options, input: header) == refused(no_records)
    expect run_command(options, input: "\n\n{header}\n")
      == refused("line 3: there are no records after the header")
  })
}

test "having no records is named before --from is found to be too late" with scenarios {
  with_tool(() => {
    expect run_command("--from 2027-02-01T00:00Z", input: "\n{header}")
      == refused("line 2: there are no records after the header")
  })
}

test "a Latin-1 letter's line is named" with scenarios {
  var input = copy sixteen_hours("Ann", "Bj?rn").bytes
  input[input.find('?') else panic("it's in the name")] = 0xf8
  with_tool(() => {
    expect run_command("", input: input) == refused("line 3: the records aren't in UTF-8")
  })
}

table BadBytes | bytes: [u8] {
  latin_1      | [0xf8]
  no_lead      | [0x80]
  cut_short    | [0xe2, 0x82]
  overlong     | [0xc0, 0x8a]
  surrogate    | [0xed, 0xa0, 0x80]
}

test "wherever bad bytes are, the first one's line is named" (
  bad: BadBytes,
  position: u16,
  is_repeated: Bool,
) with scenarios {
  lines = [
    "\u{feff}pilot,start,end,journey_home,note",
    "",
    "Åse,2027-01-04T00:00Z,2027-01-04T08:00Z,0,\"tåke,",
    "så is\"",
    "李,2027-01-04T08:00Z,2027-01-04T16:00Z,0,",
  ]
  bad_line = each(0..lines.size)
  line_ending = each("\n", "\r\n")
  var input = List<u8>()
  for at, line in lines {
    if at > 0 { input.extend(line_ending) }
    start = line.first_bytes(Int(position) % (line.size + 1))
    input.extend(start)
    if at == bad_line or (is_repeated and at > bad_line) { input.extend(bad.bytes) }
    input.extend(line[start.size..])
  }

  with_tool(() => {
    expect run_command("", input: input)
      == refused("line {bad_line + 1}: the records aren't in UTF-8")
  })
}

test "a file with semicolons is told that it needs commas" with scenarios {
  with_tool(() => {
    expect run_command("", input: sixteen_hours("Ann", "Ann").replace(",", ";"))
      == refused("line 1: cells need commas between them, not semicolons")
  })
}

test "sixty seconds are refused, in the records and the options" with scenarios {
  time = "2027-01-04T00:00:60Z"
  with_tool(() => {
    expect run_command("", input: header + "Ann,{time},2027-01-04T14:01Z,0\n")
      == refused("line 2: start must be on a whole minute")
    expect run_command("", input: header + "Ann,2027-01-03T23:00Z,{time},0\n")
      == refused("line 2: end must be on a whole minute")
    expect run_command("", input: header + "Ann,2027-03-01T00:00Z,2027-03-01T07:59:60Z,0\n")
      == refused("line 2: end must be on a whole minute")
    expect run_command("jobs.csv --from {time}") == refused("--from must be on a whole minute")
    expect run_command("jobs.csv --job-at {time} --job-minutes 1 --job-home 0")
      == refused("--job-at must be on a whole minute")
  })
}

test "two ditto marks don't hide the job between them" with scenarios {
  in_the_middle = "pilot,ship,start,end,journey_home\n"
    + "Ann,\",2027-01-04T00:00Z,2027-01-04T08:00Z,0\n"
    + "Ann,\",2027-01-04T08:00Z,2027-01-04T16:00Z,0\n"
  at_the_end = "pilot,start,end,journey_home,ship\r\n"
    + "Ann,2027-01-04T00:00Z,2027-01-04T08:00Z,0,\"\r\n"
    + "Ann,2027-01-04T08:00Z,2027-01-04T16:00Z,0,\"\r\n"
  expected =
    refused("line 2: an opening quote before a comma or a line ending looks like a ditto mark")
  with_tool(() => {
    expect run_command("", input: in_the_middle) == expected
    write_file("jobs.csv", at_the_end)
    expect run_command("jobs.csv") == expected
  })
}

test "a remark may have several lines, or begin with a comma" with scenarios {
  input = "pilot,remark,start,end,journey_home\n"
    + "Ann,\"Fog,\nwaited\",2027-01-04T00:00Z,2027-01-04T08:00Z,0\n"
    + "Ann,\", late\",2027-01-04T08:00Z,2027-01-04T16:00Z,0\n"
  stdout = """
    Ann: fails the daily check, fails the rolling check
      Calendar day 2027-01-04 (UTC+00:00)
        Too little rest: 480 min, where 600 are required
      Window 2027-01-03 16:00 to 2027-01-04 16:00 (UTC+00:00)
        Too little rest: 480 min, where 600 are required
        line 2    480  2027-01-04 00:00 to 2027-01-04 08:00
        line 4    480  2027-01-04 08:00 to 2027-01-04 16:00
        all duty  960
        rest 1    480  2027-01-03 16:00 to 2027-01-04 00:00
        all rest  480  in 1 piece

    1 roster: 0 judged differently, 1 failing both, 0 passing both

    """
  with_tool(() => {
    expect run_command("--all", input: input) == CommandResult { exit_code: 1, stdout }
  })
}

test "a mark in place of the pilot stops either report" with scenarios {
  with_tool(() => {
    for mark in ["\"\"\"\"", "”", "\u{3003}", "''", "-", "\u{2800}", "ʻ", "ʼ"] {
      for options in ["", job_at_ten] {
        expect run_command(options, input: sixteen_hours("Ann", mark))
          == refused("line 3: pilot must have a letter or a digit")
      }
    }
  })
}

test "a job that two pilots share stops either report" with scenarios {
  with_tool(() => {
    for pilots in ["Ann/Bo", "Ann & Bo", "Ann+Bo", "Ann\u{ff0f}Bo", "Ann＆Bo", "Ann＋Bo"] {
      for options in ["", job_at_ten] {
        expect run_command(options, input: sixteen_hours("Ann", pilots))
          == refused("line 3: pilot can't hold /, & or +: each pilot needs a record of their own")
      }
    }
  })
}

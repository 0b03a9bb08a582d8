// Which records the command takes for one pilot's.
import server/scenarios { CommandResult, run_command }
import ./tool { header, sixteen_hours, with_tool }

test "sixteen hours on end fail, though the name is typed in two ways" with scenarios {
  (first, second) = each(
    ("Ann Lee", "Ann Lee\u{200b}"),
    ("Ann Lee", "\u{202a}Ann Lee\u{202c}"),
    ("J.R. de Vries", "J. R. DeVries"),
    ("Işık", "IŞIK"),
    ("İlker", "ilker"),
    ("O'Neil", "O’Neil"),
    ("Anne-Marie", "Anne\u{2011}Marie"),
    ("Ka'ai", "Kaʻai"),
    ("O'Neil", "O\u{2032}Neil"),
    ("O`Neil", "O\u{ff40}Neil"),
    ("Anne-Li", "Anne Li"),
  )
  with_tool(() => {
    expect run_command("", input: sixteen_hours(first, second)) == CommandResult {
      exit_code: 1,
      stdout: "1 roster: 0 judged differently, 1 failing both, 0 passing both\n",
    }
  })
}

test "punctuation splits no roster, but accents and a hyphen in a number do" with scenarios {
  pairs = [
    ("Ka'ai", "Kaʻai"),
    ("O\u{2032}Neil", "O'Neil"),
    ("Anne-Li", "Anne Li"),
    ("1-12", "11-2"),
    ("Åse", "Ase"),
    ("李", "王"),
  ]
  input = header + pairs.map(((a, b)) => "{sixteen_hours(a, b).trim_prefix(header)}").join("")

  var stdout = ""
  for (pilot, line) in [("Ka'ai", 2), ("O\u{2032}Neil", 4), ("Anne-Li", 6)] {
    stdout += """
      {pilot}: fails the daily check, fails the rolling check
        Calendar day 2027-01-04 (UTC+00:00)
          Too little rest: 480 min, where 600 are required
        Window 2027-01-03 16:00 to 2027-01-04 16:00 (UTC+00:00)
          Too little rest: 480 min, where 600 are required
          line {line}    480  2027-01-04 00:00 to 2027-01-04 08:00
          line {line + 1}    480  2027-01-04 08:00 to 2027-01-04 16:00
          all duty  960
          rest 1    480  2027-01-03 16:00 to 2027-01-04 00:00
          all rest  480  in 1 piece


      """
  }

  for pilot in ["1-12", "11-2", "Åse", "Ase", "李", "王"] {
    stdout += "{pilot}: passes the daily check, passes the rolling check\n\n"
  }

  stdout += "9 rosters: 0 judged differently, 3 failing both, 6 passing both\n"
  with_tool(() => {
    expect run_command("--all", input: input) == CommandResult { exit_code: 1, stdout }
  })
}

test "a name with a comma is one pilot's" with scenarios {
  with_tool(() => {
    report = run_command("--all", input: sixteen_hours("\"Lee, Ann\"", "\"Lee, Ann\"")).stdout
    expect report.starts_with("Lee, Ann: fails the daily check, fails the rolling check\n")
    expect report.ends_with("1 roster: 0 judged differently, 1 failing both, 0 passing both\n")
  })
}

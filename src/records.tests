import random
import tasks

const sample: Str = embed "../test/jobs.csv"
pub const header = "pilot,start,end,journey_home\n"

fn read_rosters(text: Str) -> List<Roster> { Records.read(text).rosters }

pub fn read_rows(rows: [Str]) -> List<Roster> { read_rosters(header + rows.join("\n")) }

// Returns the message that the text is refused with, or else "accepted".
pub fn refusal(text: Str) -> Text {
  _ = read_rosters(text) catch e { return "{e}" }
  "accepted"
}

test "each pilot's records make one roster, however the name is typed" {
  rosters = read_rows([
    "ann  LEE ,1970-01-01T05:00Z,1970-01-01T06:00Z,0",
    "Bo,1969-12-31 23:00Z,1970-01-01T00:01:00Z,5",
    "Ann\u{a0}Lee,1970-01-01T02:00+01:00,1970-01-01T03:00+01:00, 30",
  ])
  anns = [
    Job { line: 2, start: 300, off_ship: 360, home: 360, utc_offset: 0 },
    Job { line: 4, start: 60, off_ship: 120, home: 150, utc_offset: 60 },
  ]
  expect rosters == [
    Roster { pilot: "Ann Lee", jobs: anns },
    Roster {
      pilot: "Bo",
      jobs: [Job { line: 3, start: -60, off_ship: 1, home: 6, utc_offset: 0 }],
    },
  ]
}

test "a pilot's name is shown with the punctuation of their earliest job" {
  rosters = read_rows([
    "Anne Li,1970-01-01T08:00Z,1970-01-01T16:00Z,0",
    "Anne-Li*,1970-01-01T00:00Z,1970-01-01T08:00Z,0",
  ])
  expect rosters.map(roster => roster.pilot) == ["Anne-Li*"]
}

test "a record's line is the one that it begins on, after blank lines and cells of several" {
  times = "1970-01-01T00:00Z,1970-01-01T01:00Z,0"
  lines = [
    "pilot,start,end,journey_home,note",
    "",
    "A,{times},\"fog,",
    "then ice\"",
    "",
    "A,{times},",
  ]
  text = "{each("", "\u{feff}")}{lines.join(each("\n", "\r\n"))}"
  expect read_rosters(text)[0].jobs.map(job => job.line) == [3, 6]
}

test "a pilot's spelling doesn't depend on the order of jobs that tie for earliest" {
  east = "ANN,1970-01-01T02:00+02:00,1970-01-01T01:00Z,0"
  west = "Ann,1970-01-01T01:00+01:00,1970-01-01T02:00Z,0"
  expect read_rows(each([east, west], [west, east]))[0].pilot == "Ann"
}

test "a job across a clock change has its real length, and the clock of its start" {
  job = read_rows(["Ann,2027-10-31T01:00+02:00,2027-10-31T04:00+01:00,0"])[0].jobs[0]
  expect job.off_ship - job.start == 240
  expect job.utc_offset == 120
}

test "columns are found by name, and others are ignored" {
  text = "Ship, Journey_Home,End,Start,Pilot\r\nAda,7,1970-01-01T01:00Z,1970-01-01T00:00Z,Ann\r\n"
  expect read_rosters(text)[0].jobs
    == [Job { line: 2, start: 0, off_ship: 60, home: 67, utc_offset: 0 }]
}

test "other columns are ignored even if they share a name" {
  headings = "pilot,Port,start,{each("Port", "port")},end,journey_home\n"
  text = headings + "Ann,Oslo,1970-01-01T00:00Z,Moss,1970-01-01T01:00Z,7\n"
  expect read_rosters(text)[0].jobs
    == [Job { line: 2, start: 0, off_ship: 60, home: 67, utc_offset: 0 }]
}

table Column   | heading: Str    | cell: Str {
  pilot        | "pilot"         | "Ann"
  start        | "start"         | "1970-01-01T00:00Z"
  end          | "end"           | "1970-01-01T01:00Z"
  journey_home | "journey_home"  | "7"
  port_name    | "port"          | "Oslo"
  unnamed      | ""              | ""
  second_pilot | "pilot 2"       | "Bo"
  note         | "\"end, note\"" | "\"fog, \"\"ice\"\"\""
}

const needed: [Column] = [:pilot, :start, :end, :journey_home]

test "a file is read if it has each needed column once, whatever else it has" (
  others: List<Column>,
  seed: u64,
) {
  var rng = random.new(seed), layout = needed + others
  rng.shuffle(edit layout)
  headings = layout.map(column => {
    if rng.chance(0.5) { column.heading.upper_ascii() } else { column.heading }
  })

  text = "{headings.join(",")}\n{layout.map(column => column.cell).join(",")}\n"
  if others.any(column => needed.has(column)) {
    // There's no telling which of the two is meant.
    expect refusal(text).ends_with(" is in the header more than once")
  } else {
    job = Job { line: 2, start: 0, off_ship: 60, home: 67, utc_offset: 0 }
    expect read_rosters(text) == [Roster { pilot: "Ann", jobs: [job] }]
  }
}

test "semicolons are blamed if they hide a column, and otherwise one that's gone is missing" (
  others: List<Column>,
  lost: Column,
  blank_lines: Bool,
  seed: u64,
) {
  var rng = random.new(seed)
  var layout = (needed + others.filter(other => not needed.has(other))).filter(kept => kept != lost)
  rng.shuffle(edit layout)
  quoted_share = each(0.0, 0.5, 1.0)
  headings = layout.map(column => {
    heading = if rng.chance(0.5) { column.heading.upper_ascii() } else { " {column.heading}" }
    if column is :note {
      "{column.heading}"
    } else if rng.chance(quoted_share) {
      "\"{heading}\""
    } else {
      heading
    }
  })

  (before, line) = if blank_lines { ("\u{feff}\n\n", 3) } else { ("", 1) }
  expect refusal("{before}{headings.join(";")}\n")
    == "line {line}: cells need commas between them, not semicolons"

  // A semicolon in another heading is no fault.
  expect refusal("{before}{headings.join(",")},from;to\n")
    == if needed.has(lost) {
      "line {line}: {lost.heading} is missing from the header"
    } else {
      "accepted"
    }
}

test "one semicolon is blamed too, but not for other faults" {
  semicolons = "line 1: cells need commas between them, not semicolons"
  expect refusal("pilot,start;end,journey_home\n") == semicolons
  expect refusal("\"pilot;start;end;journey_home\"\n") == semicolons
  expect refusal("pilot,start,end,journey_home,start;end\n") == "accepted"
  expect read_rosters("\"pilot\"s,start,end,journey_home,from;to\n") fails csv.ParseError {
    line: 1,
    kind: :text_after_quote,
  }
}

test "a row with a cell too many or too few is refused" {
  row = "Ann,1970-01-01T00:00Z,1970-01-01T01:00Z{each("", ",1,30", ",0,")}"
  expect read_rows([row]) fails csv.ParseError { line: 2, kind: :wrong_cell_count }
}

test "a file needs its header, even if it has no records" {
  expect read_rows([]).is_empty()
  expect refusal("") == "line 1: pilot is missing from the header"
  expect refusal("pilot,start,end\n") == "line 1: journey_home is missing from the header"
}

test "a missing column is reported on the header's own line" {
  expect refusal("\n\npilot,start,end\n") == "line 3: journey_home is missing from the header"
}

type Mistake =
  | lost_column
  | repeated_column
  | blank_name
  | bad_time
  | lost_cell
  | extra_cell
  | ditto_marks

test "a refusal names the line on which the bad row begins" (mistake: Mistake, seed: u64) {
  headings = "pilot,start,end,journey_home,note"
  record = "Ann,1970-01-01T00:00Z,1970-01-01T01:00Z,0,\"fog,\nthen ice\""
  var rng = random.new(seed), before = "\n".repeat(rng.below(3))
  if mistake is not :lost_column | :repeated_column {
    before.add("{headings}\n")
    for _ in 0..rng.below(4) { before.add(record + "\n".repeat(rng.between(1, 3))) }
  }

  bad_row = match mistake {
    :lost_column => headings.replace("end", "finish")
    :repeated_column => headings.replace("note", "end")
    :blank_name => record.replace("Ann", "")
    :bad_time => record.replace("Z", "")
    :lost_cell => record.replace("Ann,", "")
    :extra_cell => "{record},"
    :ditto_marks => record.replace("fog,", "")
  }

  text = "{before}{bad_row}\n{record}\n".replace("\n", each("\n", "\r\n"))
  line = before.count("\n") + 1
  if mistake is :lost_cell | :extra_cell {
    expect refusal(text).ends_with(", on line {line}")
  } else {
    expect refusal(text).starts_with("line {line}: ")
  }
}

// A header and five records, with other columns before, among and after the needed ones.
fn full_sheet() -> List<List<Text>> {
  layout = [Column.port_name, :pilot, :start, :port_name, :unnamed, :end, :journey_home, :port_name]
  record = layout.map(column => "{column.cell}")
  [layout.map(column => "{column.heading}")] + List.filled(5, record)
}

fn sheet_text(sheet: [List<Text>], line_ending: Str) -> Text {
  sheet.map(row => row.join(",")).join(line_ending)
}

type SheetRow = Int where 0 <= it < 6
type SheetColumn = Int where 0 <= it < 8

test "wherever ditto marks are typed, a file is refused or has all of its records" (
  column: SheetColumn,
  rows: List<SheetRow>,
  elsewhere: List<(SheetRow, SheetColumn)>,
) {
  var sheet = full_sheet()
  for row in rows { sheet[row][column] = "\"" }
  for (row, other_column) in elsewhere.first_items(each(0, 2, 9)) {
    sheet[row][other_column] = "\""
  }

  line_ending = each("\n", "\r\n")
  text = sheet_text(sheet, line_ending) + each("", line_ending)
  rosters = read_rosters(text) catch _ { return }
  expect rosters.flat_map(roster => roster.jobs.map(job => job.line)) == [2, 3, 4, 5, 6]
}

// What a quoted cell can hold, as it's written in the file.
table Piece | written: Str {
  comma     | ","
  lf        | "\n"
  crlf      | "\r\n"
  bare_cr   | "\rx"
  space     | " "
  quote     | "\"\""
  word      | "fog"
}

test "a quoted cell is taken for a ditto mark just if it spans lines and begins as one would" (
  first: Piece,
  others: List<Piece>,
  row: SheetRow,
  column: SheetColumn,
) {
  var sheet = full_sheet()
  pieces = [first] + others
  sheet[row][column] = "\"{pieces.map(piece => piece.written).join("")}\""
  is_ditto = first is :comma | :lf | :crlf and pieces.any(piece => piece is :lf | :crlf)

  message = refusal(sheet_text(sheet, each("\n", "\r\n")))
  expect message.contains("ditto mark") == is_ditto
  if is_ditto {
    expect message.starts_with("line {row + 1}: ")
  } else if full_sheet()[0][column] == "port" {
    expect message == "accepted"
  }
}

test "the first and last minutes that a record can have" {
  expect read_rows(["Ann,0001-01-01T00:00Z,9998-12-31T23:58Z,1"]).size == 1
}

test "a bad record is refused, with its line and column" {
  not_a_time = "must be a time with its offset, such as 2027-01-08T06:30+01:00"
  out_of_range = "must stay within the years 1 to 9998"
  not_minutes = "must be a whole number of minutes, 0 or more"
  (row, reason) = each(
    (" ,2027-01-08T06:00Z,2027-01-08T07:00Z,0", "pilot can't be blank"),
    ("\u{200b},2027-01-08T06:00Z,2027-01-08T07:00Z,0", "pilot can't be blank"),
    ("A,2027-01-08T06:00,2027-01-08T07:00Z,0", "start {not_a_time}"),
    ("A,2027-01-08T06:00Z,2027-02-30T07:00Z,0", "end {not_a_time}"),
    ("A,2027-01-08T06:00:01Z,2027-01-08T07:00Z,0", "start must be on a whole minute"),
    ("A,2027-01-08T06:00Z,2027-01-08T07:00+01:00,0", "end must be after start"),
    ("A,0000-12-31T23:59Z,2027-01-08T07:00Z,0", "start {out_of_range}"),
    ("A,2027-01-08T06:00Z,2027-01-08T07:00Z,", "journey_home {not_minutes}"),
    ("A,2027-01-08T06:00Z,2027-01-08T07:00Z,-1", "journey_home {not_minutes}"),
    ("A,2027-01-08T06:00Z,2027-01-08T07:00Z,1.5", "journey_home {not_minutes}"),
    ("A,2027-01-08T06:00Z,9998-12-31T23:59Z,1", "journey_home {out_of_range}"),
    ("A,2027-01-08T06:00Z,9998-12-31T23:59Z,9223372036854775807", "journey_home {out_of_range}"),
  )
  expect refusal(header + row) == "line 2: {reason}"
}

// Changes one byte of the sample, or truncates it there.
test "damaged records don't crash or hang the reader" (position: u16, new_byte: u8?) {
  var input = copy sample.bytes
  index = Int(position) % input.size
  if new_byte is some(byte) { input[index] = byte } else { input.truncate(index) }
  tasks.isolated(limits: tasks.Limits { cpu: :total(1s), memory: 1 << 28 }, () => {
    _ = read_rosters(input.utf8_lossy()) catch _ {}
  })
}

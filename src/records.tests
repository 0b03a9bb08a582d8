import random

const header = "pilot,start,end,journey_home\n"

fn read_rows(rows: [Str]) -> List<Roster> { read_rosters(header + rows.join("\n")) }

// Returns the message that the text is refused with, or else "accepted".
fn refusal(text: Str) -> Text {
  _ = read_rosters(text) catch e { return "{e}" }
  "accepted"
}

test "each pilot's records make one roster, however the name is typed" {
  rosters = read_rows([
    "ann  LEE ,1970-01-01T05:00Z,1970-01-01T06:00Z,0",
    "Bo,1969-12-31 23:00Z,1970-01-01T00:01:00Z,5",
    "Ann\u{a0}Lee,1970-01-01T02:00+01:00,1970-01-01T03:00+01:00, 30",
  ])
  anns = [
    Job { line: 2, start: 300, off_ship: 360, home: 360, utc_offset: 0 },
    Job { line: 4, start: 60, off_ship: 120, home: 150, utc_offset: 60 },
  ]
  expect rosters == [
    Roster { pilot: "Ann Lee", jobs: anns },
    Roster {
      pilot: "Bo",
      jobs: [Job { line: 3, start: -60, off_ship: 1, home: 6, utc_offset: 0 }],
    },
  ]
}

test "no kind of space splits a roster" {
  space = each("  ", "\t", "\u{a0}", " \u{2003}", "\u{2009}", "\u{202f}", "\u{3000}")
  rosters = read_rows([
    "Ann{space}Lee,1970-01-01T00:00Z,1970-01-01T08:00Z,0",
    "Ann Lee,1970-01-01T08:00Z,1970-01-01T16:00Z,0",
  ])
  expect rosters.map(roster => roster.pilot) == ["Ann Lee"]
}

// Different pilots, some of whose names are close. Each has their name as usual and in capitals.
const pilots: [(Str, Str)] = [
  ("Åse de Vries", "ÅSE DE VRIES"),
  ("Ase de Vries", "ASE DE VRIES"),
  ("İlker Işık", "İLKER IŞIK"),
  ("Anne-Marie O'Neil", "ANNE-MARIE O'NEIL"),
  ("J. R. Strauß", "J. R. STRAUSS"),
  ("J. P. Strauß", "J. P. STRAUSS"),
  ("山田 太郎", "山田 太郎"),
  ("Pilot 1-12", "PILOT 1-12"),
  ("Pilot 11-2", "PILOT 11-2"),
]

// Draws a range of the property and then a character, so that a huge range can't crowd out the
// rest.
fn char_with(property: Str, edit rng: random.Rng) -> Text {
  bounds = unicode.property_ranges(property) else panic("no such property")
  at = 2 * rng.below(bounds.size / 2)
  char = Char.of(u32(rng.between(bounds[at], bounds[at + 1]))) else panic("a surrogate")
  "{char}"
}

// Up to two characters that leave no mark on the page.
fn filler(edit rng: random.Rng) -> Text {
  properties = ["White_Space", "Default_Ignorable_Code_Point", "Cc"]
  var text = ""
  for _ in 0..rng.below(3) { text.add(char_with(properties[rng.below(3)], edit rng)) }
  text
}

// Every punctuation mark and symbol that a name may hold.
const name_marks: List<Char> = all_punctuation().filter(char => not joins_pilots(char))

// Half are hyphens and apostrophes, which would be lost among the thousands of symbols.
fn any_mark(edit rng: random.Rng) -> Text {
  match rng.below(4) {
    0 => char_with("Pd", edit rng)
    1 => "{"'’‘ʼ`´＇".char_list()[rng.below(7)]}"
    else => "{name_marks[rng.below(name_marks.size)]}"
  }
}

// The same name, as another person or another keyboard might give it.
fn retyped(name: Str, edit rng: random.Rng) -> Text {
  composed = if rng.chance(0.5) { unicode.nfd(name) } else { unicode.nfc(name) }
  has_number = name.bytes.any(byte => byte.is_digit())
  var text = filler(edit rng)
  for char in composed.chars {
    if not has_number and rng.chance(0.2) { text.add(any_mark(edit rng)) }
    text.add(match char {
      ' ' => ""
      '-' if has_number => any_mark(edit rng)
      '-' | '\'' | '.' => if rng.chance(0.3) { "" } else { any_mark(edit rng) }
      'A'..='Z' if rng.chance(0.1) => "{Char.of(u32(Int(char) + 0xfee0)) else panic("full width")}"
      else => "{char}"
    })

    text.add(filler(edit rng))
  }

  text
}

// A cell that began with a line ending would be refused as a ditto mark, so that one gets a space.
fn quoted(name: Str) -> Text {
  cell = name.replace("\"", "\"\"")
  if cell.starts_with("\n") or cell.starts_with("\r\n") { "\" {cell}\"" } else { "\"{cell}\"" }
}

test "each pilot gets one roster, of all their records and nobody else's" (seed: u64) {
  var rng = random.new(seed), rows = List<Text>(), journeys_by_pilot = Map<Int, List<Int>>()
  for journey in 0..30 {  // The journey's length tells the records apart.
    pilot = rng.below(pilots.size)
    name = retyped(if rng.chance(0.5) { pilots[pilot].0 } else { pilots[pilot].1 }, edit rng)
    rows.push("{quoted(name)},1970-01-01T00:00Z,1970-01-01T01:00Z,{journey}")
    journeys_by_pilot.get_or_insert(pilot, []).push(journey)
  }

  rosters = read_rows(rows.map(row => row[..]))
  expect rosters.map(roster => roster.jobs.map(job => job.home - job.off_ship))
    == journeys_by_pilot.values()
}

test "a name that leaves no mark is blank" (seed: u64) {
  var rng = random.new(seed)
  expect refusal(header + row_of(filler(edit rng))) == "line 2: pilot can't be blank"
}

fn all_chars_with(properties: [Str]) -> List<Char> {
  var chars = List<Char>()
  for property in properties {
    bounds = unicode.property_ranges(property) else panic("no such property")
    for at in 0..bounds.size by 2 {
      for code in bounds[at]..=bounds[at + 1] {
        chars.push(Char.of(u32(code)) else panic("a surrogate"))
      }
    }
  }

  chars
}

// Unicode's punctuation and symbols, without those that are a letter in another form, such as Ⓐ.
fn all_punctuation() -> List<Char> {
  marks = all_chars_with(["P", "S"]).filter(char => {
    not (unicode.nfkc("{char}").char_list() is [plain] and unicode.is_letter(plain))
  })

  marks + ['ʻ', 'ʼ']
}

fn joins_pilots(char: Char) -> Bool {
  unicode.nfkc("{char}").chars.any(part => part is '/' | '&' | '+')
}

fn row_of(name: Str) -> Text { "{quoted(name)},1970-01-01T00:00Z,1970-01-01T01:00Z,0" }

test "nothing but a letter or a digit makes a name" {
  others = all_chars_with(["M", "Z", "Cc", "Cf", "Default_Ignorable_Code_Point"])
  accepted = (all_punctuation() + others + ['\u{e000}']).filter(char => {
    ["{char}", "({char} {char})"].any(
      name => not refusal(header + row_of(name)).starts_with("line 2: pilot ")
    )
  })

  expect accepted.first_items(9) == []
}

test "one letter or digit makes a name, in any script or form" (seed: u64) {
  var rng = random.new(seed)
  for name in [char_with("Lu", edit rng), char_with("Nd", edit rng), "李", "ע", "Ⓐ", "②", "Ⅳ"] {
    expect refusal(header + row_of(name)) == "accepted"
    expect refusal(header + row_of("\"{filler(edit rng)}{name}.")) == "accepted"
  }
}

test "a name is refused just if a mark in it is some form of /, & or +" {
  (before, after) = each(("Ann", "Bo"), ("", "Ann"), ("Ann ", ""), ("1", "2"))
  shared = "line 2: pilot can't hold /, & or +: each pilot needs a record of their own"
  misjudged = all_punctuation().filter(char => {
    expected = if joins_pilots(char) { shared } else { "accepted" }
    refusal(header + row_of("{before}{char}{after}")) != expected
  })

  expect misjudged == []
}

fn count_pilots(spellings: [Text]) -> Int {
  rows = spellings.map(name => row_of(name))
  read_rows(rows.map(row => row[..])).size
}

test "no mark makes a difference to a name, unless it's between digits" {
  (before, after) = each(
    ("O", "Neil"),
    ("", "Ann"),
    ("Ann", ""),
    ("A", "\u{30a}se"),
    ("山", "田"),
    ("", "7"),
    ("7", ""),
    ("A", "7"),
    ("7", "A"),
    ("1A", "2"),
  )
  spellings = name_marks.map(mark => "{before}{mark}{after}")
  expect count_pilots(spellings + ["{before}{after}"]) == 1
}

test "between digits, spaces aside, each mark counts as a hyphen" {
  (before, after) = each(("1", "12"), ("Pilot 1 ", " \u{200b}2"), ("١", "٢"), ("①", "２"))
  once = name_marks.map(mark => "{before}{mark}{after}")
  twice = name_marks.map(mark => "{before}{mark} .{after}")
  expect count_pilots(once) == 1
  expect count_pilots(twice) == 1
  expect count_pilots([once[0], twice[0], "{before}{after}"]) == 3
}

test "a letter or a symbol is the same in any of its forms" {
  (first, second) = each(
    ("Ann", "Ⓐnn"),
    ("山田", "\u{2f2d}\u{2f65}"),
    ("Gal·la", "Ga\u{140}la"),
    ("Ann≠", "Ann=\u{338}"),
    ("Ann #", "Ann #\u{fe0f}\u{20e3}"),
  )
  expect count_pilots([first, second]) == 1
}

test "a pilot's name is shown with the punctuation of their earliest job" {
  rosters = read_rows([
    "Anne Li,1970-01-01T08:00Z,1970-01-01T16:00Z,0",
    "Anne-Li*,1970-01-01T00:00Z,1970-01-01T08:00Z,0",
  ])
  expect rosters.map(roster => roster.pilot) == ["Anne-Li*"]
}

test "a record's line is the one that it begins on, after blank lines and cells of several" {
  times = "1970-01-01T00:00Z,1970-01-01T01:00Z,0"
  lines = [
    "pilot,start,end,journey_home,note",
    "",
    "A,{times},\"fog,",
    "then ice\"",
    "",
    "A,{times},",
  ]
  text = "{each("", "\u{feff}")}{lines.join(each("\n", "\r\n"))}"
  expect read_rosters(text)[0].jobs.map(job => job.line) == [3, 6]
}

test "a pilot's spelling doesn't depend on the order of jobs that tie for earliest" {
  east = "ANN,1970-01-01T02:00+02:00,1970-01-01T01:00Z,0"
  west = "Ann,1970-01-01T01:00+01:00,1970-01-01T02:00Z,0"
  expect read_rows(each([east, west], [west, east]))[0].pilot == "Ann"
}

test "a job across a clock change has its real length, and the clock of its start" {
  job = read_rows(["Ann,2027-10-31T01:00+02:00,2027-10-31T04:00+01:00,0"])[0].jobs[0]
  expect job.off_ship - job.start == 240
  expect job.utc_offset == 120
}

test "columns are found by name, and others are ignored" {
  text = "Ship, Journey_Home,End,Start,Pilot\r\nAda,7,1970-01-01T01:00Z,1970-01-01T00:00Z,Ann\r\n"
  expect read_rosters(text)[0].jobs
    == [Job { line: 2, start: 0, off_ship: 60, home: 67, utc_offset: 0 }]
}

test "other columns are ignored even if they share a name" {
  headings = "pilot,Port,start,{each("Port", "port")},end,journey_home\n"
  text = headings + "Ann,Oslo,1970-01-01T00:00Z,Moss,1970-01-01T01:00Z,7\n"
  expect read_rosters(text)[0].jobs
    == [Job { line: 2, start: 0, off_ship: 60, home: 67, utc_offset: 0 }]
}

table Column   | heading: Str    | cell: Str {
  pilot        | "pilot"         | "Ann"
  start        | "start"         | "1970-01-01T00:00Z"
  end          | "end"           | "1970-01-01T01:00Z"
  journey_home | "journey_home"  | "7"
  port_name    | "port"          | "Oslo"
  unnamed      | ""              | ""
  second_pilot | "pilot 2"       | "Bo"
  note         | "\"end, note\"" | "\"fog, \"\"ice\"\"\""
}

const needed: [Column] = [:pilot, :start, :end, :journey_home]

test "a file is read if it has each needed column once, whatever else it has" (
  others: List<Column>,
  seed: u64,
) {
  var rng = random.new(seed), layout = needed + others
  rng.shuffle(edit layout)
  headings = layout.map(column => {
    if rng.chance(0.5) { column.heading.upper_ascii() } else { column.heading }
  })

  text = "{headings.join(",")}\n{layout.map(column => column.cell).join(",")}\n"
  if others.any(column => needed.has(column)) {
    // There's no telling which of the two is meant.
    expect refusal(text).ends_with(" is in the header more than once")
  } else {
    job = Job { line: 2, start: 0, off_ship: 60, home: 67, utc_offset: 0 }
    expect read_rosters(text) == [Roster { pilot: "Ann", jobs: [job] }]
  }
}

test "semicolons are blamed if they hide a column, and otherwise one that's gone is missing" (
  others: List<Column>,
  lost: Column,
  blank_lines: Bool,
  seed: u64,
) {
  var rng = random.new(seed)
  var layout = (needed + others.filter(other => not needed.has(other))).filter(kept => kept != lost)
  rng.shuffle(edit layout)
  quoted_share = each(0.0, 0.5, 1.0)
  headings = layout.map(column => {
    heading = if rng.chance(0.5) { column.heading.upper_ascii() } else { " {column.heading}" }
    if column is :note {
      "{column.heading}"
    } else if rng.chance(quoted_share) {
      "\"{heading}\""
    } else {
      heading
    }
  })

  (before, line) = if blank_lines { ("\u{feff}\n\n", 3) } else { ("", 1) }
  expect refusal("{before}{headings.join(";")}\n")
    == "line {line}: cells need commas between them, not semicolons"

  // A semicolon in another heading is no fault.
  expect refusal("{before}{headings.join(",")},from;to\n")
    == if needed.has(lost) {
      "line {line}: {lost.heading} is missing from the header"
    } else {
      "accepted"
    }
}

test "one semicolon is blamed too, but not for other faults" {
  semicolons = "line 1: cells need commas between them, not semicolons"
  expect refusal("pilot,start;end,journey_home\n") == semicolons
  expect refusal("\"pilot;start;end;journey_home\"\n") == semicolons
  expect refusal("pilot,start,end,journey_home,start;end\n") == "accepted"
  expect read_rosters("\"pilot\"s,start,end,journey_home,from;to\n") fails csv.ParseError {
    line: 1,
    kind: :text_after_quote,
  }
}

test "a row with a cell too many or too few is refused" {
  row = "Ann,1970-01-01T00:00Z,1970-01-01T01:00Z{each("", ",1,30", ",0,")}"
  expect read_rows([row]) fails csv.ParseError { line: 2, kind: :wrong_cell_count }
}

test "a file needs its header, even if it has no records" {
  expect read_rows([]).is_empty()
  expect refusal("") == "line 1: pilot is missing from the header"
  expect refusal("pilot,start,end\n") == "line 1: journey_home is missing from the header"
}

test "a missing column is reported on the header's own line" {
  expect refusal("\n\npilot,start,end\n") == "line 3: journey_home is missing from the header"
}

type Mistake =
  | lost_column
  | repeated_column
  | blank_name
  | bad_time
  | lost_cell
  | extra_cell
  | ditto_marks

test "a refusal names the line on which the bad row begins" (mistake: Mistake, seed: u64) {
  headings = "pilot,start,end,journey_home,note"
  record = "Ann,1970-01-01T00:00Z,1970-01-01T01:00Z,0,\"fog,\nthen ice\""
  var rng = random.new(seed), before = "\n".repeat(rng.below(3))
  if mistake is not :lost_column | :repeated_column {
    before.add("{headings}\n")
    for _ in 0..rng.below(4) { before.add(record + "\n".repeat(rng.between(1, 3))) }
  }

  bad_row = match mistake {
    :lost_column => headings.replace("end", "finish")
    :repeated_column => headings.replace("note", "end")
    :blank_name => record.replace("Ann", "")
    :bad_time => record.replace("Z", "")
    :lost_cell => record.replace("Ann,", "")
    :extra_cell => "{record},"
    :ditto_marks => record.replace("fog,", "")
  }

  text = "{before}{bad_row}\n{record}\n".replace("\n", each("\n", "\r\n"))
  line = before.count("\n") + 1
  if mistake is :lost_cell | :extra_cell {
    expect refusal(text).ends_with(", on line {line}")
  } else {
    expect refusal(text).starts_with("line {line}: ")
  }
}

// A header and five records, with other columns before, among and after the needed ones.
fn full_sheet() -> List<List<Text>> {
  layout = [Column.port_name, :pilot, :start, :port_name, :unnamed, :end, :journey_home, :port_name]
  record = layout.map(column => "{column.cell}")
  [layout.map(column => "{column.heading}")] + List.filled(5, record)
}

fn sheet_text(sheet: [List<Text>], line_ending: Str) -> Text {
  sheet.map(row => row.join(",")).join(line_ending)
}

type SheetRow = Int where 0 <= it < 6
type SheetColumn = Int where 0 <= it < 8

test "wherever ditto marks are typed, a file is refused or has all of its records" (
  column: SheetColumn,
  rows: List<SheetRow>,
  elsewhere: List<(SheetRow, SheetColumn)>,
) {
  var sheet = full_sheet()
  for row in rows { sheet[row][column] = "\"" }
  for (row, other_column) in elsewhere.first_items(each(0, 2, 9)) {
    sheet[row][other_column] = "\""
  }

  line_ending = each("\n", "\r\n")
  text = sheet_text(sheet, line_ending) + each("", line_ending)
  rosters = read_rosters(text) catch _ { return }
  expect rosters.flat_map(roster => roster.jobs.map(job => job.line)) == [2, 3, 4, 5, 6]
}

// What a quoted cell can hold, as it's written in the file.
table Piece | written: Str {
  comma     | ","
  lf        | "\n"
  crlf      | "\r\n"
  bare_cr   | "\rx"
  space     | " "
  quote     | "\"\""
  word      | "fog"
}

test "a quoted cell is taken for a ditto mark just if it spans lines and begins as one would" (
  first: Piece,
  others: List<Piece>,
  row: SheetRow,
  column: SheetColumn,
) {
  var sheet = full_sheet()
  pieces = [first] + others
  sheet[row][column] = "\"{pieces.map(piece => piece.written).join("")}\""
  is_ditto = first is :comma | :lf | :crlf and pieces.any(piece => piece is :lf | :crlf)

  message = refusal(sheet_text(sheet, each("\n", "\r\n")))
  expect message.contains("ditto mark") == is_ditto
  if is_ditto {
    expect message.starts_with("line {row + 1}: ")
  } else if full_sheet()[0][column] == "port" {
    expect message == "accepted"
  }
}

test "the first and last minutes that a record can have" {
  expect read_rows(["Ann,0001-01-01T00:00Z,9998-12-31T23:58Z,1"]).size == 1
}

test "a bad record is refused, with its line and column" {
  not_a_time = "must be a time with its offset, such as 2027-01-08T06:30+01:00"
  out_of_range = "must stay within the years 1 to 9998"
  not_minutes = "must be a whole number of minutes, 0 or more"
  (row, reason) = each(
    (" ,2027-01-08T06:00Z,2027-01-08T07:00Z,0", "pilot can't be blank"),
    ("\u{200b},2027-01-08T06:00Z,2027-01-08T07:00Z,0", "pilot can't be blank"),
    ("A,2027-01-08T06:00,2027-01-08T07:00Z,0", "start {not_a_time}"),
    ("A,2027-01-08T06:00Z,2027-02-30T07:00Z,0", "end {not_a_time}"),
    ("A,2027-01-08T06:00:01Z,2027-01-08T07:00Z,0", "start must be on a whole minute"),
    ("A,2027-01-08T06:00Z,2027-01-08T07:00+01:00,0", "end must be after start"),
    ("A,0000-12-31T23:59Z,2027-01-08T07:00Z,0", "start {out_of_range}"),
    ("A,2027-01-08T06:00Z,2027-01-08T07:00Z,", "journey_home {not_minutes}"),
    ("A,2027-01-08T06:00Z,2027-01-08T07:00Z,-1", "journey_home {not_minutes}"),
    ("A,2027-01-08T06:00Z,2027-01-08T07:00Z,1.5", "journey_home {not_minutes}"),
    ("A,2027-01-08T06:00Z,9998-12-31T23:59Z,1", "journey_home {out_of_range}"),
    ("A,2027-01-08T06:00Z,9998-12-31T23:59Z,9223372036854775807", "journey_home {out_of_range}"),
  )
  expect refusal(header + row) == "line 2: {reason}"
}

// Reads job records from CSV, and sorts them into a roster for each pilot.
import csv
import unicode
import ./jobs { Job, Roster }
import ./names { Name }
import ./times { RecordMinute }

const columns: [Str; 4] = ["pilot", "start", "end", "journey_home"]

// The rosters are in the order in which their pilots first appear.
pub data Records { header_line: Size, rosters: List<Roster> }

data Record { pilot: Text, job: Job }

// What can be wrong with a cell, besides how a time is written.
table Problem     | message: Str {
  blank           | "can't be blank"
  no_letter       | "must have a letter or a digit"
  shared_job      | "can't hold /, & or +: each pilot needs a record of their own"
  not_after_start | "must be after start"
  not_minutes     | "must be a whole number of minutes, 0 or more"
}

pub data Refusal { line: Size, reason: Text }

pub Refusal is Shown {
  fn text(self) -> Text { "line {@line}: {@reason}" }
}

fn column_refusal(line: Size, column: Str, message: Str) -> Refusal {
  Refusal { line, reason: "{column} {message}" }
}

pub fn Records.read(input: [u8]) -> Records {
  text = input.utf8() else fail not_utf8(input)
  refuse_semicolons(text)

  // A named_reader would refuse two columns of one name, even if both are to be ignored.
  var reader = csv.reader(text, ',')
  headings = read_header(edit reader)
  header_line = reader.line

  var by_pilot = Map<names.Key, List<Record>>(), spellings = Map<Text, Name>()
  while next_row(edit reader) {
    (key, record) = read_record(reader, headings, edit spellings)
    by_pilot.get_or_insert(key, []).push(record)
  }

  Records { header_line, rosters: by_pilot.map((_, records) => roster_of(records)) }
}

fn not_utf8(input: [u8]) -> Refusal {
  first_bad = input.find_invalid_utf8() else panic("the input isn't UTF-8")
  line = input[..first_bad].count(byte => byte == '\n') + 1
  Refusal { line, reason: "the records aren't in UTF-8" }
}

// Returns false if no rows are left.
fn next_row(edit reader: csv.Reader) -> Bool {
  if not reader.next() { return false }
  if reader.row.any(looks_like_ditto) {
    reason = "an opening quote before a comma or a line ending looks like a ditto mark"
    fail Refusal { line: reader.line, reason }
  }

  true
}

// A " that's typed for "the same again" opens a quoted cell, which takes in all the records up to
// the next one. Only a quoted cell can hold a comma or a line ending.
fn looks_like_ditto(cell: Str) -> Bool {
  cell.has('\n') and (cell[0] is ',' | '\n' or cell.starts_with("\r\n"))
}

fn read_header(edit reader: csv.Reader) -> List<Text> {
  headings = read_headings(edit reader)
  for column in columns {
    count = headings.count(heading => heading == column)
    if count == 0 {
      fail column_refusal(reader.line, column, "is missing from the header")
    }

    if count > 1 {
      fail column_refusal(reader.line, column, "is in the header more than once")
    }
  }

  headings
}

// Fails if the header has a column that would only be found by splitting it at semicolons.
fn refuse_semicolons(text: Str) {
  var reader = csv.reader(text, ','), headings = List<Text>()
  parts = {
    headings = read_headings(edit reader)
    headings.flat_map(heading => heading.split(';').map(part => "{part.trim()}"))
  } catch csv.ParseError(_) {
    // Quoted cells with semicolons between them aren't even valid CSV.
    reader = csv.reader(text, ';')
    read_headings(edit reader) catch _ { return }
  }

  if columns.any(column => parts.has(column) and not headings.has(column)) {
    fail Refusal { line: reader.line, reason: "cells need commas between them, not semicolons" }
  }
}

fn read_headings(edit reader: csv.Reader) -> List<Text> {
  if not next_row(edit reader) { return [] }
  reader.row.map(name => name.trim().lower_ascii())
}

// The pilot's name is spelled as in their earliest job.
fn roster_of(records: [Record]) -> Roster {
  earliest = records.min_by(record => (record.job.start, record.job.utc_offset))
    else panic("a pilot is only known from a record")
  Roster { pilot: earliest.pilot, jobs: records.map(record => record.job) }
}

// `spellings` keeps each name that has been read, since reading one is the slowest part of a row.
fn read_record(
  reader: csv.Reader,
  headings: [Text],
  edit spellings: Map<Text, Name>,
) -> (names.Key, Record) {
  if reader.row.size != headings.size {
    fail csv.ParseError { line: reader.line, kind: :wrong_cell_count }
  }

  pilot = read_cell(reader, headings, "pilot", cell => {
    spellings.get_or_insert_by(cell, () => parse_name(cell))
  })

  start = read_cell(reader, headings, "start", times.parse)
  off_ship = read_cell(reader, headings, "end", cell => parse_end(cell, start.minute))
  home = read_cell(reader, headings, "journey_home", cell => parse_arrival(cell, off_ship))
  job = Job { line: reader.line, start: start.minute, off_ship, home, utc_offset: start.utc_offset }
  (pilot.key, Record { pilot: pilot.shown, job })
}

fn read_cell<T: Owned>(
  reader: csv.Reader,
  headings: [Text],
  column: Str,
  parse: fn(Str) -> T fails Problem | times.Problem,
) -> T {
  at = headings.find(column) else panic("the header has every column")
  parse(unicode.trim(reader.row[at])) catch failure {
    fail column_refusal(reader.line, column, match failure {
      Problem(problem) => problem.message
      times.Problem(problem) => problem.message
    })
  }
}

fn parse_name(cell: Str) -> Name {
  if names.is_blank(cell) { fail Problem.blank }
  if names.is_shared(cell) { fail Problem.shared_job }
  Name.read(cell) else fail Problem.no_letter
}

fn parse_end(cell: Str, start: RecordMinute) -> RecordMinute {
  end = times.parse(cell).minute
  if end <= start { fail Problem.not_after_start }
  end
}

// Reads the length of the journey home, and returns when it ends.
fn parse_arrival(cell: Str, off_ship: RecordMinute) -> RecordMinute {
  journey = cell.parse_digits(10) else fail Problem.not_minutes
  RecordMinute.of(i128(journey) + off_ship) else fail times.Problem.out_of_range
}

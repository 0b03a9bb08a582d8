// Reads job records from CSV, and sorts them into a roster for each pilot.
import csv
import unicode
import zone
import ./jobs { Job, Roster }
import ./names { Name }
import ./spans { UtcOffset }

const columns: [Str; 4] = ["pilot", "start", "end", "journey_home"]
const after_date = ascii_set("Tt ")
const in_clock = ascii_set("0123456789:")

// The years 1 to 9998, so that a window around any record can be printed with a four-digit year.
pub type RecordMinute = Int where -1_035_593_280 <= it < 4_222_846_080

pub data WrittenTime { minute: RecordMinute, utc_offset: UtcOffset }
data Record { pilot: Text, job: Job }

pub table Problem | message: Str {
  missing_column  | "is missing from the header"
  repeated_column | "is in the header more than once"
  blank           | "can't be blank"
  no_letter       | "must have a letter or a digit"
  shared_job      | "can't hold /, & or +: each pilot needs a record of their own"
  not_a_time      | "must be a time with its offset, such as 2027-01-08T06:30+01:00"
  has_seconds     | "must be on a whole minute"
  out_of_range    | "must stay within the years 1 to 9998"
  not_after_start | "must be after start"
  not_minutes     | "must be a whole number of minutes, 0 or more"
}

pub data BadRecord { line: Size, column: Text, problem: Problem }

pub BadRecord is Shown {
  fn text(self) -> Text { "line {@line}: {@column} {@problem.message}" }
}

pub data DittoMark { line: Size }

pub DittoMark is Shown {
  fn text(self) -> Text {
    "line {@line}: an opening quote before a comma or a line ending looks like a ditto mark"
  }
}

pub data Semicolons { line: Size }

pub Semicolons is Shown {
  fn text(self) -> Text {
    "line {@line}: cells need commas between them, not semicolons"
  }
}

pub data NoRecords { header_line: Size }

pub NoRecords is Shown {
  fn text(self) -> Text { "line {@header_line}: there are no records after the header" }
}

// Returns the rosters in the order in which their pilots first appear.
pub fn read_rosters(text: Str, needs_records: Bool = false) -> List<Roster> {
  claim if succeeds and needs_records { not result.is_empty() }

  // A named_reader would refuse two columns of one name, even if both are to be ignored.
  var reader = csv.reader(text, ',')
  headings = read_header(edit reader, text)
  header_line = reader.line

  var by_pilot = Map<names.Key, List<Record>>(), spellings = Map<Text, Name>()
  while next_row(edit reader) {
    (key, record) = read_record(reader, headings, edit spellings)
    by_pilot.get_or_insert(key, []).push(record)
  }

  if needs_records and by_pilot.is_empty() { fail NoRecords { header_line } }
  by_pilot.map((_, records) => roster_of(records))
}

// Returns false if no rows are left.
fn next_row(edit reader: csv.Reader) -> Bool {
  if not reader.next() { return false }
  if reader.row.any(looks_like_ditto) { fail DittoMark { line: reader.line } }
  true
}

// A " that's typed for "the same again" opens a quoted cell, which takes in all the records up to
// the next one. Only a quoted cell can hold a comma or a line ending.
fn looks_like_ditto(cell: Str) -> Bool {
  cell.has('\n') and (cell[0] is ',' | '\n' or cell.starts_with("\r\n"))
}

fn read_header(edit reader: csv.Reader, text: Str) -> List<Text> {
  headings = read_headings(edit reader) catch csv.ParseError(invalid) {
    // Quoted cells with semicolons between them aren't even valid CSV.
    var by_semicolons = csv.reader(text, ';')
    cells = read_headings(edit by_semicolons) catch _ { fail invalid }
    if columns.any(column => cells.has(column)) { fail Semicolons { line: by_semicolons.line } }
    fail invalid
  }

  parts = headings.flat_map(heading => heading.split(';').map(part => part.trim()))
  if columns.any(column => parts.has(column) and not headings.has(column)) {
    fail Semicolons { line: reader.line }
  }

  for column in columns {
    count = headings.count(heading => heading == column)
    if count == 0 {
      fail BadRecord { line: reader.line, column, problem: :missing_column }
    }

    if count > 1 {
      fail BadRecord { line: reader.line, column, problem: :repeated_column }
    }
  }

  headings
}

fn read_headings(edit reader: csv.Reader) -> List<Text> {
  if not next_row(edit reader) { return [] }
  reader.row.map(name => name.trim().lower_ascii())
}

// The pilot's name is spelled as in their earliest job.
fn roster_of(records: [Record]) -> Roster {
  earliest = records.min_by(record => (record.job.start, record.job.utc_offset))
    else panic("a pilot is only known from a record")
  Roster { pilot: earliest.pilot, jobs: records.map(record => record.job) }
}

// `spellings` keeps each name that has been read, since reading one is the slowest part of a row.
fn read_record(
  reader: csv.Reader,
  headings: [Text],
  edit spellings: Map<Text, Name>,
) -> (names.Key, Record) {
  if reader.row.size != headings.size {
    fail csv.ParseError { line: reader.line, kind: :wrong_cell_count }
  }

  pilot = read_cell(reader, headings, "pilot", cell => {
    spellings.get_or_insert_by(cell, () => parse_name(cell))
  })

  start = read_cell(reader, headings, "start", parse_time)
  off_ship = read_cell(reader, headings, "end", cell => parse_end(cell, start.minute))
  home = read_cell(reader, headings, "journey_home", cell => parse_arrival(cell, off_ship))
  job = Job { line: reader.line, start: start.minute, off_ship, home, utc_offset: start.utc_offset }
  (pilot.key, Record { pilot: pilot.shown, job })
}

fn read_cell<T: Owned>(
  reader: csv.Reader,
  headings: [Text],
  column: Str,
  parse: fn(Str) -> T fails Problem,
) -> T {
  at = headings.find(column) else panic("the header has every column")
  parse(unicode.trim(reader.row[at])) catch problem {
    fail BadRecord { line: reader.line, column, problem }
  }
}

fn parse_name(cell: Str) -> Name {
  if names.is_blank(cell) { fail Problem.blank }
  if names.is_shared(cell) { fail Problem.shared_job }
  Name.read(cell) else fail Problem.no_letter
}

// The offset is required, because a night on which the clocks change can't be measured without it.
pub fn parse_time(cell: Str) -> WrittenTime {
  parsed = zone.parse_iso8601(cell) else fail Problem.not_a_time
  (some(moment), some(offset_seconds)) =
    (parsed.moment(), parsed.offset) else fail Problem.not_a_time
  if moment.ms() % 60_000 != 0 or parsed.extra_nanos != 0 or offset_seconds % 60 != 0 {
    fail Problem.has_seconds
  }

  if has_leap_second(cell) { fail Problem.has_seconds }

  minute = RecordMinute.of(moment.ms() / 60_000) else fail Problem.out_of_range
  utc_offset = UtcOffset.of(offset_seconds / 60) else fail Problem.not_a_time
  WrittenTime { minute, utc_offset }
}

// The parser turns 60 seconds into the next minute, so only the text of a valid time shows them.
// No hour or minute is 60.
fn has_leap_second(time: Str) -> Bool {
  date_end = time.bytes.find_in(after_date) else panic("an offset follows a time of day")
  clock_end = time.bytes.skip(date_end + 1, in_clock)
  time.bytes[..clock_end].ends_with("60")
}

fn parse_end(cell: Str, start: RecordMinute) -> RecordMinute {
  end = parse_time(cell).minute
  if end <= start { fail Problem.not_after_start }
  end
}

// Reads the length of the journey home, and returns when it ends.
fn parse_arrival(cell: Str, off_ship: RecordMinute) -> RecordMinute {
  journey = cell.parse_digits(10) else fail Problem.not_minutes
  RecordMinute.of(i128(journey) + off_ship) else fail Problem.out_of_range
}

// Reads a time, as the records and the options write it.
import zone
import ./spans { UtcOffset }

const after_date = ascii_set("Tt ")
const in_clock = ascii_set("0123456789:")

// The years 1 to 9998, so that a window around any record can be printed with a four-digit year.
pub type RecordMinute = Int where -1_035_593_280 <= it < 4_222_846_080

pub data WrittenTime { minute: RecordMinute, utc_offset: UtcOffset }

pub table Problem | message: Str {
  not_a_time      | "must be a time with its offset, such as 2027-01-08T06:30+01:00"
  has_seconds     | "must be on a whole minute"
  out_of_range    | "must stay within the years 1 to 9998"
}

// The offset is required, because a night on which the clocks change can't be measured without it.
pub fn parse(text: Str) -> WrittenTime {
  parsed = zone.parse_iso8601(text) else fail Problem.not_a_time
  (some(moment), some(offset_seconds)) =
    (parsed.moment(), parsed.offset) else fail Problem.not_a_time
  if moment.ms() % 60_000 != 0 or parsed.extra_nanos != 0 or offset_seconds % 60 != 0 {
    fail Problem.has_seconds
  }

  if has_leap_second(text) { fail Problem.has_seconds }

  minute = RecordMinute.of(moment.ms() / 60_000) else fail Problem.out_of_range
  utc_offset = UtcOffset.of(offset_seconds / 60) else fail Problem.not_a_time
  WrittenTime { minute, utc_offset }
}

// The parser turns 60 seconds into the next minute, so only the text of a valid time shows them.
// No hour or minute is 60.
fn has_leap_second(time: Str) -> Bool {
  date_end = time.bytes.find_in(after_date) else panic("an offset follows a time of day")
  clock_end = time.bytes.skip(date_end + 1, in_clock)
  time.bytes[..clock_end].ends_with("60")
}

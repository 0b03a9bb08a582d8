test "however a time is written, it's read just if its seconds are zero" {
  // Each date is 1 March 2027. Some of these parts have a 60 that isn't the seconds.
  (date, colon) = each(
    ("2027-03-01T", ":"),
    ("2027-03-01t", ":"),
    ("2027-03-01 ", ":"),
    ("2027-060T", ":"),
    ("2027-W09-1T", ":"),
    ("20270301T", ""),
    ("2027060T", ""),
  )
  (offset, utc_offset) = each(("Z", 0), ("-0600", -360), ("+06:00", 360), ("+01[Etc/GMT-1]", 60))
  six_o_clock = 30_064_320 + 360 - utc_offset
  expect parse("{date}06{offset}") == WrittenTime { minute: six_o_clock, utc_offset }
  for minute in [0, 6, 59] {
    to_the_minute = "{date}06{colon}{minute.zero_pad(2)}"
    expected = WrittenTime { minute: six_o_clock + minute, utc_offset }
    expect parse("{to_the_minute}{offset}") == expected
    for seconds in 0..=60 {
      for fraction in ["", ".000", ",0", ".060", ".000000001"] {
        time = "{to_the_minute}{colon}{seconds.zero_pad(2)}{fraction}{offset}"
        is_whole = seconds == 0 and fraction.trim_chars(ascii_set(".,0")).is_empty()
        if is_whole {
          expect parse(time) == expected
        } else {
          expect parse(time) fails :has_seconds
        }
      }
    }
  }
}

// Stretches of time, in whole minutes.

pub const minutes_per_day = 1440

// Minutes since 1970 began in UTC. The range has room to spare around every four-digit year.
pub type Minute = Int where -5_000_000_000 <= it <= 5_000_000_000

// A length of time that fits in a day.
pub type DayMinutes = Int where 0 <= it <= minutes_per_day

// How many minutes a clock is ahead of UTC.
pub type UtcOffset = Int where -minutes_per_day < it < minutes_per_day

// The minutes from `start` up to `end`, which isn't one of them.
pub data Span { start: Minute, end: Minute } where start < end

pub fn Span.length(self) -> Size { @end - @start }

// Whether a report from this time covers a day that has this end. With no time, it covers them all.
pub spec fn is_after(end: Int, from: Minute?) -> Bool {
  if from is some(time) { end > time } else { true }
}

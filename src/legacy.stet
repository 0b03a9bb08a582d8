// The association's C module, which is in legacy/. legacy.c answers this port by calling it.
import ./spans { DayMinutes, Minute, Span, UtcOffset }

// A calendar day that the daily check fails.
pub data ShortDay { midnight: Minute, rest: DayMinutes }

pub port Legacy {
  // Merges the jobs that overlap or touch into duty periods, in order of time.
  build_periods(jobs: [Span]) readonly -> List<Span>

  // The old check. It builds the periods, subtracts them from each calendar day, and returns the
  // first day that has under `min_rest` left.
  find_short_day(jobs: [Span], utc_offset: UtcOffset, min_rest: DayMinutes) readonly -> ShortDay?
}

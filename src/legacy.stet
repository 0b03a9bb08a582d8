// The association's C module, which is in legacy/. legacy.c answers this port by calling it.
import ./spans { DayMinutes, Minute, Span, UtcOffset }

// A job's time on the ship, and its clock.
pub data ShipTime { span: Span, utc_offset: UtcOffset }

// A calendar day that the daily check fails, and the clock that it was judged on.
pub data ShortDay { midnight: Minute, utc_offset: UtcOffset, rest: DayMinutes }

pub port Legacy {
  // Merges the jobs that overlap or touch into duty periods, in order of time.
  build_periods(jobs: [Span]) readonly -> List<Span>

  // The old check. It builds the periods, subtracts them from each calendar day that a job has a
  // minute in, on that job's clock. Of the days that have under `min_rest` left, it returns the one
  // that begins first, or in a tie the one with the lowest offset. It leaves out the days that
  // end at or before `from`.
  find_short_day(on_ships: [ShipTime], min_rest: DayMinutes, from: Minute?) readonly -> ShortDay?
}

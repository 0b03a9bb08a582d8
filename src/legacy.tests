// These tests call the real C code.
import ./samples { minutes }

test "jobs that overlap, touch, repeat or nest become one period" {
  jobs = [minutes(31, 40), minutes(20, 30), minutes(0, 20), minutes(5, 10), minutes(0, 20)]
  expect Legacy.build_periods(jobs) == [minutes(0, 30), minutes(31, 40)]
  expect Legacy.build_periods([]).is_empty()
}

test "jobs that are thousands of years apart are put in order" {
  early = minutes(-1_000_000_000, -999_999_999)
  late = minutes(2_000_000_000, 2_000_000_001)
  expect Legacy.build_periods([late, early]) == [early, late]
}

type Small = Int where 1 <= it <= 30

test "the periods hold just the minutes of the jobs" (drawn: List<(i8, Small)>) {
  jobs = drawn.map(((start, length)) => minutes(start, Int(start) + length))
  periods = Legacy.build_periods(jobs)
  for minute in -130..160 {
    expect periods.any(period => period.start <= minute < period.end)
      == jobs.any(job => job.start <= minute < job.end)
  }

  for at in 1..periods.size { expect periods[at - 1].end < periods[at].start }
}

fn short_day_on_clock(jobs: [Span], utc_offset: UtcOffset, min_rest: DayMinutes) -> ShortDay? {
  Legacy.find_short_day(jobs.map(span => ShipTime { span, utc_offset }), min_rest, none)
}

test "a calendar day needs the minimum and no more" {
  expect short_day_on_clock([minutes(0, 840)], 0, 600) is none
  expect short_day_on_clock([minutes(0, 841)], 0, 600)
    == ShortDay { midnight: 0, utc_offset: 0, rest: 599 }
  expect short_day_on_clock([], 0, 1440) is none
}

test "the daily check misses 28 hours of duty if midnight falls in the middle" {
  jobs = [minutes(600, 2280)]
  expect short_day_on_clock(jobs, 0, 600) is none
  expect short_day_on_clock(jobs, 60, 600) == ShortDay { midnight: 1380, utc_offset: 60, rest: 540 }
}

test "on one clock, the daily check agrees with counting each day's minutes" (
  drawn: List<(i8, Small)>,
  utc_offset: UtcOffset,
  min_rest: DayMinutes,
) {
  jobs = drawn.map(((start, length)) => minutes(Int(start) * 30, Int(start) * 30 + length * 50))
  days = List.filled_by(10, day => {
    midnight = (day - 5) * 1440 - utc_offset
    var rest = 0
    for minute in midnight..midnight + 1440 {
      if not jobs.any(job => job.start <= minute < job.end) { rest += 1 }
    }

    ShortDay { midnight, utc_offset, rest }
  })

  expect short_day_on_clock(jobs, utc_offset, min_rest)
    == days.first_where(day => day.rest < min_rest)
}

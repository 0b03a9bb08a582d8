// These tests call the real C code.
import ./samples { minutes }

test "jobs that overlap, touch, repeat or nest become one period" {
  jobs = [minutes(31, 40), minutes(20, 30), minutes(0, 20), minutes(5, 10), minutes(0, 20)]
  expect Legacy.build_periods(jobs) == [minutes(0, 30), minutes(31, 40)]
  expect Legacy.build_periods([]).is_empty()
}

test "jobs that are thousands of years apart are put in order" {
  early = minutes(-1_000_000_000, -999_999_999)
  late = minutes(2_000_000_000, 2_000_000_001)
  expect Legacy.build_periods([late, early]) == [early, late]
}

type Small = Int where 1 <= it <= 30

test "the periods hold just the minutes of the jobs" (drawn: List<(i8, Small)>) {
  jobs = drawn.map(((start, length)) => minutes(start, Int(start) + length))
  periods = Legacy.build_periods(jobs)
  for minute in -130..160 {
    expect periods.any(period => period.start <= minute < period.end)
      == jobs.any(job => job.start <= minute < job.end)
  }

  for at in 1..periods.size { expect periods[at - 1].end < periods[at].start }
}

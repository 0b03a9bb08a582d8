import ./samples { job_between, on_clock }

// The first day has 540 minutes off the ship, and the second has 600.
fn two_long_days() -> List<Job> {
  on_clock([job_between(0, 500), job_between(400, 900, journey: 30), job_between(1500, 2340)], 60)
}

test "a short day is added up without journeys, and with shared minutes once" {
  expect find_short_day(two_long_days(), 600)
    == ShortDay { midnight: -60, utc_offset: 60, rest: 540 }
}

test "a day is refused if it has the wrong rest, isn't a calendar day or isn't short" {
  (midnight, rest) = each((-60, 539), (-60, 541), (0, 540), (1380, 540), (1380, 600))
  Legacy.find_short_day.answer_next(ShortDay { midnight, utc_offset: 60, rest })
  expect find_short_day(two_long_days(), 600) fails WrongDay {}
}

test "a day is refused if no job on its clock has a minute on the ship in it" {
  in_utc = each(job_between(-9, 0, journey: 5), job_between(1440, 1441))
  jobs = on_clock([job_between(0, 900)], 60) + [in_utc]
  Legacy.find_short_day.answer_next(ShortDay { midnight: 0, utc_offset: 0, rest: 540 })
  expect find_short_day(jobs, 600) fails WrongDay {}
}

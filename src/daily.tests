import ./samples { job_between }

// The first day has 540 minutes off the ship, and the second has 600.
fn two_long_days() -> Roster {
  jobs = [job_between(0, 500), job_between(400, 900, journey: 30), job_between(1500, 2340)]
  Roster { pilot: "Ann", utc_offset: 60, jobs }
}

test "a short day is added up without journeys, and with shared minutes once" {
  expect find_short_day(two_long_days(), 600) == ShortDay { midnight: -60, rest: 540 }
}

test "a day is refused if it has the wrong rest, isn't a calendar day or isn't short" {
  (midnight, rest) = each((-60, 539), (-60, 541), (0, 540), (1380, 540), (1380, 600))
  Legacy.find_short_day.answer_next(ShortDay { midnight, rest })
  expect find_short_day(two_long_days(), 600) fails WrongDay {}
}

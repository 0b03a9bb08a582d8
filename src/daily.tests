import ./model
import ./rest_rules { Rules }
import ./samples { DrawnJob, Nudge, RestHours, StartHour, job_between, jobs_of, on_clock }
import ./spans { UtcOffset }

// The first day has 540 minutes off the ship, and the second has 600.
fn two_long_days() -> List<Job> {
  on_clock([job_between(0, 500), job_between(400, 900, journey: 30), job_between(1500, 2340)], 60)
}

test "a short day is added up without journeys, and with shared minutes once" {
  expect find_short_day(two_long_days(), 600)
    == ShortDay { midnight: -60, utc_offset: 60, rest: 540 }
}

test "a day is refused if it has the wrong rest, isn't a calendar day or isn't short" {
  (midnight, rest) = each((-60, 539), (-60, 541), (0, 540), (1380, 540), (1380, 600))
  Legacy.find_short_day.answer_next(ShortDay { midnight, utc_offset: 60, rest })
  expect find_short_day(two_long_days(), 600) fails WrongDay {}
}

test "a day is refused if no job on its clock has a minute on the ship in it" {
  in_utc = each(job_between(-9, 0, journey: 5), job_between(1440, 1441))
  jobs = on_clock([job_between(0, 900)], 60) + [in_utc]
  Legacy.find_short_day.answer_next(ShortDay { midnight: 0, utc_offset: 0, rest: 540 })
  expect find_short_day(jobs, 600) fails WrongDay {}
}

fn job_on(utc_offset: UtcOffset, start: Int, off_ship: Int, journey: Int = 0) -> Job {
  Job { ..job_between(start, off_ship, journey), utc_offset }
}

test "a job's clock is only used for the days in which it has a minute on the ship" {
  across_midnight = job_on(0, 900, 1800)
  expect find_short_day([across_midnight, job_on(-600, 590, 600, journey: 60)], 600) is none
  expect find_short_day([across_midnight, job_on(-600, 590, 601)], 600)
    == ShortDay { midnight: 600, utc_offset: -600, rest: 539 }
}

test "the short day that begins first is reported, though its job begins later" {
  (early, late) = (job_on(0, 0, 900), job_on(120, 800, 810))
  expect find_short_day(each([early, late], [late, early]), 600)
    == ShortDay { midnight: -120, utc_offset: 120, rest: 540 }
}

test "of two short days that begin together, the one with the lower offset is reported" {
  (east, west) = (job_on(840, 600, 1500), job_on(-600, 1500, 1510))
  expect find_short_day(each([east, west], [west, east]), 600)
    == ShortDay { midnight: 600, utc_offset: -600, rest: 530 }
}

test "a job of a thousand years has a short day, unless no rest is required" {
  jobs = [job_on(60, 0, 525_960_000)]
  expect find_short_day(jobs, 1) == ShortDay { midnight: 1380, utc_offset: 60, rest: 0 }
  expect find_short_day(jobs, 0) is none
}

test "a day is left out once it has ended, and until then it's judged whole" {
  expect find_short_day(two_long_days(), 601, from: 1379)
    == ShortDay { midnight: -60, utc_offset: 60, rest: 540 }
  expect find_short_day(two_long_days(), 601, from: 1380)
    == ShortDay { midnight: 1380, utc_offset: 60, rest: 600 }
  expect find_short_day(two_long_days(), 601, from: 2820) is none
}

test "a day is refused if it should have been left out" {
  Legacy.find_short_day.answer_next(ShortDay { midnight: -60, utc_offset: 60, rest: 540 })
  expect find_short_day(two_long_days(), 600, from: 1380) fails WrongDay {}
}

test "a job of a thousand years has a short day in its last year" {
  expect find_short_day([job_on(60, 0, 525_960_000)], 1, from: 525_600_000)
    == ShortDay { midnight: 525_599_940, utc_offset: 60, rest: 0 }
}

// There are few, so that jobs often share one. The last two have the same midnights.
table Clock | utc_offset: UtcOffset {
  winter    | 60
  summer    | 120
  half_hour | -210
  far_west  | -600
  far_east  | 840
}

fn jobs_on_clocks(drawn: [(DrawnJob, Clock)]) -> List<Job> {
  jobs = jobs_of(drawn.map(row => row.0))
  List.filled_by(jobs.size, at => Job { ..jobs[at], utc_offset: drawn[at].1.utc_offset })
}

test "on several clocks, the short day is the model's" (
  drawn: List<(DrawnJob, Clock)>,
  hours: RestHours,
) {
  jobs = jobs_on_clocks(drawn)
  expect find_short_day(jobs, hours * 60)
    == model.first_short_day(jobs, Rules { min_rest: hours * 60 })
      .map(day => ShortDay { midnight: day.midnight, utc_offset: day.utc_offset, rest: day.rest })
}

test "from any time, the short day is the model's" (
  drawn: List<(DrawnJob, Clock)>,
  hours: RestHours,
  from_hour: StartHour,
  nudge: Nudge,
) {
  (jobs, from) = (jobs_on_clocks(drawn), from_hour * 60 + nudge)
  expect find_short_day(jobs, hours * 60, from)
    == model.first_short_day(jobs, Rules { min_rest: hours * 60 }, from)
      .map(day => ShortDay { midnight: day.midnight, utc_offset: day.utc_offset, rest: day.rest })
}

test "another job never mends a short day, or changes a day that it has no minute in" (
  drawn: List<(DrawnJob, Clock)>,
  hours: RestHours,
  from_hour: StartHour?,
) {
  jobs = jobs_on_clocks(drawn)
  from: Minute? = from_hour.map(hour => hour * 60)
  for at, added in jobs {
    before = find_short_day(jobs[..at], hours * 60, from)
    after = find_short_day(jobs[..at + 1], hours * 60, from)
    if before is some(was) { expect after is some(now) and now.midnight <= was.midnight }
    if after is some(day)
        and (added.off_ship <= day.midnight or added.start >= day.midnight + 1440) {
      expect before == after
    }
  }
}

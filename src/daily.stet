// The old check, from the C module. Nothing is proved about C, so a day that it fails is added up
// again from the records before it's reported.
import ./jobs { Job, count_duty, count_on_ship, is_on_duty, is_on_ship }
import ./legacy { Legacy, ShipTime, ShortDay }
import ./spans { DayMinutes, Minute, Span, is_after, minutes_per_day }
import ./timesheet { Timesheet }

pub data WrongDay {}

pub WrongDay is Shown {
  fn text(self) -> Text { "the C module's daily check doesn't match the records" }
}

// It's a calendar day on the clock of a job that has a minute on the ship in it.
spec fn is_judged(day: ShortDay, jobs: [Job]) -> Bool {
  (day.midnight + day.utc_offset) % (24 * 60) == 0 and any job in jobs {
    job.utc_offset == day.utc_offset
      and job.start < day.midnight + 24 * 60
      and day.midnight < job.off_ship
  }
}

// The day is judged, and the jobs on all clocks leave it just this rest, which is too little.
pub spec fn is_short(day: ShortDay, jobs: [Job], min_rest: Int) -> Bool {
  is_judged(day, jobs)
    and day.rest == 24 * 60 - count_on_ship(jobs, day.midnight, day.midnight + 24 * 60)
    and day.rest < min_rest
}

// Leaves out the days that end at or before `from`.
pub fn find_short_day(jobs: [Job], min_rest: DayMinutes, from: Minute? = none) -> ShortDay? {
  claim if succeeds and result is some(day) {
    is_short(day, jobs, min_rest) and is_after(day.midnight + 24 * 60, from)
  }

  on_ships = jobs.map(job => ShipTime { span: job.without_journey(), utc_offset: job.utc_offset })
  day = try Legacy.find_short_day(on_ships, min_rest, from)

  window = Span { start: day.midnight, end: day.midnight + minutes_per_day }
  if from is some(time) and window.end <= time { fail WrongDay {} }

  is_calendar_day = (day.midnight + day.utc_offset) % minutes_per_day == 0
  has_job = jobs.any(job => job.utc_offset == day.utc_offset and job.is_on_ship_in(window))
  rest = minutes_per_day - minutes_on_ship(jobs, window)
  if not (is_calendar_day and has_job and day.rest == rest and rest < min_rest) { fail WrongDay {} }
  day
}

fn minutes_on_ship(jobs: [Job], window: Span) -> Int {
  claim result == count_on_ship(jobs, window.start, window.end)

  without_journeys =
    jobs.filter(job => job.is_on_ship_in(window)).map(job => Job { ..job, home: job.off_ship })
  duty = Timesheet.of(without_journeys).during(window)

  proof timesheet.entries_add_up(duty, without_journeys, window.start, window.end)
  prove every minute in window.start..window.end {
    is_on_duty(without_journeys, minute) == is_on_ship(jobs, minute)
  }

  timesheet.total_minutes(duty)
}

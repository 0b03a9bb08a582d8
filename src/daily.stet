// The old check, from the C module. Nothing is proved about C, so a day that it fails is added up
// again from the records before it's reported.
import ./jobs { Job, Roster, count_duty, count_on_ship, is_on_duty, is_on_ship }
import ./legacy { Legacy, ShortDay }
import ./spans { DayMinutes, Span, minutes_per_day }
import ./timesheet { Timesheet }

pub data WrongDay {}

// It's a calendar day on the clock of a job that has a minute on the ship in it. All of the jobs
// together leave it just this rest, which is too little.
pub spec fn is_short(day: ShortDay, roster: Roster, min_rest: Int) -> Bool {
  any job in roster.jobs {
    (day.midnight + job.utc_offset) % (24 * 60) == 0
      and job.start < day.midnight + 24 * 60
      and day.midnight < job.off_ship
  }
    and day.rest == 24 * 60 - count_on_ship(roster.jobs, day.midnight, day.midnight + 24 * 60)
    and day.rest < min_rest
}

pub fn find_short_day(roster: Roster, min_rest: DayMinutes) -> ShortDay? {
  claim if succeeds and result is some(day) { is_short(day, roster, min_rest) }

  on_ships = roster.jobs.map(job => job.without_journey())
  day = try Legacy.find_short_day(on_ships, roster.utc_offset, min_rest)

  is_calendar_day = (day.midnight + roster.utc_offset) % minutes_per_day == 0
  window = Span { start: day.midnight, end: day.midnight + minutes_per_day }
  rest = minutes_per_day - minutes_on_ship(roster.jobs, window)
  if not (is_calendar_day and day.rest == rest and rest < min_rest) { fail WrongDay {} }
  day
}

fn minutes_on_ship(jobs: [Job], window: Span) -> Int {
  claim result == count_on_ship(jobs, window.start, window.end)

  without_journeys = jobs
    .filter(job => job.start < window.end and window.start < job.off_ship)
    .map(job => Job { ..job, home: job.off_ship })
  duty = Timesheet.of(without_journeys).during(window)

  proof timesheet.entries_add_up(duty, without_journeys, window.start, window.end)
  prove every minute in window.start..window.end {
    is_on_duty(without_journeys, minute) == is_on_ship(jobs, minute)
  }

  timesheet.total_minutes(duty)
}

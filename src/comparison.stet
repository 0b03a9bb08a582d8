// Judges a roster by both checks.
import ./jobs { Roster }
import ./legacy { Legacy, ShortDay }
import ./periods { Periods }
import ./rest_rules { Rules }
import ./rolling { Breach }
import ./spans { UtcOffset }
import ./timesheet { Entry, Timesheet }

// A breach, with the duty that the records put in its window.
pub data Finding { breach: Breach, duty: List<Entry>, duty_minutes: Int }

pub data Comparison {
  pilot: Text,
  utc_offset: UtcOffset,
  short_day: ShortDay?,     // from the daily check
  findings: List<Finding>,  // from the rolling check
}

pub fn Comparison.of(roster: Roster, rules: Rules) -> Comparison {
  on_ships = roster.jobs.map(job => job.without_journey())
  short_day = Legacy.find_short_day(on_ships, roster.utc_offset, rules.min_rest)

  periods = Periods.build(roster.jobs)
  sheet = Timesheet.of(roster.jobs)
  findings = rolling.find_breaches(periods, rules).map(breach => with_duty(breach, sheet))
  Comparison { pilot: roster.pilot, utc_offset: roster.utc_offset, short_day, findings }
}

fn with_duty(take breach: Breach, sheet: Timesheet) -> Finding {
  duty = sheet.during(breach.window)
  duty_minutes = timesheet.total_minutes(duty)
  Finding { breach, duty, duty_minutes }
}

pub fn Comparison.passes_daily(self) -> Bool { @short_day is none }
pub fn Comparison.passes_rolling(self) -> Bool { @findings.is_empty() }
pub fn Comparison.differs(self) -> Bool { @passes_daily() != @passes_rolling() }

// A breach as either report shows it, and what it means for one to match the records.
import ./jobs { Job, count_duty, count_rest, is_in_long_gap, is_on_duty }
import ./periods { Periods, have_gaps, is_covered }
import ./rest_rules { Rules }
import ./rolling { Breach }
import ./spans { UtcOffset }
import ./timesheet { Entry, Timesheet }

// A breach, with the duty that the records put in its window.
pub data Finding {
  breach: Breach,
  duty: List<Entry>,
  duty_minutes: Int,
  utc_offset: UtcOffset,  // the clock that all of it is printed on
}

// The finding's entries come from the records, and its total is both their sum and the number of
// minutes in its window that any record covers.
pub spec fn Finding.adds_up(self, jobs: [Job]) -> Bool {
  timesheet.are_from(@duty, jobs)
    and @duty_minutes == @duty.sum(entry => entry.span.end - entry.span.start)
    and @duty_minutes == count_duty(jobs, @breach.window.start, @breach.window.end)
}

// Its entries hold each of the window's minutes of duty once, and no other minute.
pub spec fn Finding.shows_all_its_duty(self, jobs: [Job]) -> Bool {
  window = @breach.window
  timesheet.are_in_turn(@duty) and timesheet.go_to_first_begun(@duty, jobs) and every minute: Int {
    timesheet.is_credited(@duty, minute)
      == (window.start <= minute < window.end and is_on_duty(jobs, minute))
  }
}

// Its clock is that of the record that the window's last minute is counted for.
pub spec fn Finding.is_on_last_clock(self) -> Bool {
  any entry in @duty {
    entry.span.end == @breach.window.end and entry.job.utc_offset == @utc_offset
  }
}

// Its rests are the window's minutes in long gaps, with one rest for each unbroken run of them.
pub spec fn Finding.shows_all_its_rest(self, jobs: [Job], min_gap: Int) -> Bool {
  Breach { window, rests, .. } = @breach
  have_gaps(rests) and every minute: Int {
    is_covered(rests, minute)
      == (window.start <= minute < window.end and is_in_long_gap(jobs, min_gap, minute))
  }
}

// It names just the rules that its rests break, and their total is the one that the records give.
pub spec fn Finding.names_its_faults(self, jobs: [Job], rules: Rules) -> Bool {
  Breach { window, rests, faults } = @breach
  pieces = rests.map(rest => rest.end - rest.start)
  rules.are_the_faults(faults, pieces)
    and pieces.sum() == count_rest(jobs, rules.min_gap, window.start, window.end)
}

pub spec fn Finding.is_real(self, jobs: [Job], rules: Rules) -> Bool {
  any periods: Periods {
    periods.are_of(jobs) and @breach.is_real(periods.spans, rules)
  }
}

pub fn Finding.of(take breach: Breach, sheet: Timesheet) -> Finding {
  claim result.adds_up(sheet.jobs) and result.breach == old breach
  claim result.shows_all_its_duty(sheet.jobs)
  claim if is_on_duty(sheet.jobs, result.breach.window.end - 1) { result.is_on_last_clock() }

  duty = sheet.during(breach.window)
  duty_minutes = timesheet.total_minutes(duty)
  proof timesheet.entries_add_up(duty, sheet.jobs, breach.window.start, breach.window.end)
  last = duty.last() else panic("a breach's window ends on duty")
  Finding { breach, duty, duty_minutes, utc_offset: last.job.utc_offset }
}

// Judges a roster by both checks.
import ./daily
import ./jobs {
  Job, Roster, count_duty, count_on_ship, count_rest, is_in_long_gap, is_on_duty, rest_is_off_ship,
}
import ./legacy { ShortDay }
import ./periods { Periods, have_gaps, is_covered }
import ./rest_rules { Rules }
import ./rolling { Breach }
import ./spans { Minute, UtcOffset, is_after }
import ./timesheet { Entry, Timesheet }
import ./windows

// A breach, with the duty that the records put in its window.
pub data Finding {
  breach: Breach,
  duty: List<Entry>,
  duty_minutes: Int,
  utc_offset: UtcOffset,  // the clock that all of it is printed on
}

pub data Comparison {
  pilot: Text,
  short_day: ShortDay?,     // from the daily check
  findings: List<Finding>,  // from the rolling check
}

// The finding's entries come from the records, and its total is both their sum and the number of
// minutes in its window that any record covers.
pub spec fn Finding.adds_up(self, jobs: [Job]) -> Bool {
  timesheet.are_from(@duty, jobs)
    and @duty_minutes == @duty.sum(entry => entry.span.end - entry.span.start)
    and @duty_minutes == count_duty(jobs, @breach.window.start, @breach.window.end)
}

// Its entries hold each of the window's minutes of duty once, and no other minute.
pub spec fn Finding.shows_all_its_duty(self, jobs: [Job]) -> Bool {
  window = @breach.window
  timesheet.are_in_turn(@duty) and timesheet.go_to_first_begun(@duty, jobs) and every minute: Int {
    timesheet.is_credited(@duty, minute)
      == (window.start <= minute < window.end and is_on_duty(jobs, minute))
  }
}

// Its clock is that of the record that the window's last minute is counted for.
pub spec fn Finding.is_on_last_clock(self) -> Bool {
  any entry in @duty {
    entry.span.end == @breach.window.end and entry.job.utc_offset == @utc_offset
  }
}

pub spec fn Finding.shows_only_long_gaps(self, jobs: [Job], min_gap: Int) -> Bool {
  every rest in @breach.rests {
    every minute in rest.start..rest.end { is_in_long_gap(jobs, min_gap, minute) }
  }
}

// Its rests are the window's minutes in long gaps, with one rest for each unbroken run of them.
pub spec fn Finding.shows_all_its_rest(self, jobs: [Job], min_gap: Int) -> Bool {
  Breach { window, rests, .. } = @breach
  have_gaps(rests) and every minute: Int {
    is_covered(rests, minute)
      == (window.start <= minute < window.end and is_in_long_gap(jobs, min_gap, minute))
  }
}

// It names just the rules that its rests break, and their total is the one that the records give.
pub spec fn Finding.names_its_faults(self, jobs: [Job], rules: Rules) -> Bool {
  Breach { window, rests, faults } = @breach
  pieces = rests.map(rest => rest.end - rest.start)
  rules.are_the_faults(faults, pieces)
    and pieces.sum() == count_rest(jobs, rules.min_gap, window.start, window.end)
}

pub spec fn Finding.is_real(self, jobs: [Job], rules: Rules) -> Bool {
  any periods: Periods {
    periods.are_of(jobs) and @breach.is_real(periods.spans, rules)
  }
}

// Given `from`, it goes only by the days that end after that time.
pub fn Comparison.of(roster: Roster, rules: Rules, from: Minute? = none) -> Comparison {
  claim if succeeds {
    windows.is_verdict(result.passes_rolling(), roster.jobs, rules, from)
  }

  claim if succeeds {
    every finding in result.findings {
      finding.is_real(roster.jobs, rules)
        and finding.adds_up(roster.jobs)
        and finding.shows_all_its_duty(roster.jobs)
        and finding.is_on_last_clock()
        and finding.shows_only_long_gaps(roster.jobs, rules.min_gap)
        and finding.shows_all_its_rest(roster.jobs, rules.min_gap)
        and finding.names_its_faults(roster.jobs, rules)
    }
  }

  claim if succeeds {
    any periods: Periods {
      periods.are_of(roster.jobs)
        and rolling.are_one_for_each_bad_spell(
          result.findings.map(finding => finding.breach),
          periods.spans,
          rules,
          from,
        )
    }
  }

  // A breach that's over by `from` is only ever shown alone.
  claim if succeeds {
    every finding in result.findings {
      is_after(finding.breach.window.end, from) or result.findings.size == 1
    }
  }

  // No pilot passes who, by the records, is short of real rest in any 24 hours that are judged.
  claim if succeeds and result.passes_rolling() {
    every end: Int {
      if is_after(end, from) {
        count_rest(roster.jobs, rules.min_gap, end - 24 * 60, end) >= rules.min_rest
      }
    }
  }

  // Nor does one who breaks the old rule, wherever midnight falls and whatever the C code says.
  claim if succeeds and result.passes_rolling() {
    every end: Int {
      if is_after(end, from) {
        24 * 60 - count_on_ship(roster.jobs, end - 24 * 60, end) >= rules.min_rest
      }
    }
  }

  // The new check never passes a roster that the old one fails.
  claim if succeeds and result.passes_rolling() { result.passes_daily() }
  claim if succeeds and result.short_day is some(day) {
    daily.is_short(day, roster.jobs, rules.min_rest) and is_after(day.midnight + 24 * 60, from)
  }

  short_day = daily.find_short_day(roster.jobs, rules.min_rest, from)
  periods = Periods.build(roster.jobs)
  sheet = Timesheet.of(roster.jobs)
  breaches = rolling.find_remaining_breaches(periods, rules, from)
  findings = breaches.map(breach => with_duty(breach, sheet))
  prove findings.map(finding => finding.breach) == breaches

  prove every minute: Int {
    windows.is_resting(periods.spans, rules.min_gap, minute)
      == is_in_long_gap(roster.jobs, rules.min_gap, minute)
  } by {
    windows.rest_is_the_long_gaps(periods, roster.jobs, rules.min_gap, minute)
  }

  prove every end: Int {
    if findings.is_empty() and is_after(end, from) {
      count_rest(roster.jobs, rules.min_gap, end - 24 * 60, end) >= rules.min_rest
        and 24 * 60 - count_on_ship(roster.jobs, end - 24 * 60, end) >= rules.min_rest
    }
  } by {
    rest_is_off_ship(roster.jobs, rules.min_gap, end - 24 * 60, end)
    windows.pieces_add_up(periods, roster.jobs, rules.min_gap, end - 24 * 60, end)
  }

  // A breach's rests add up to its window's pieces, and those to the rest that the records give.
  prove every finding in findings { finding.names_its_faults(roster.jobs, rules) } by {
    window = finding.breach.window
    windows.pieces_add_up(periods, roster.jobs, rules.min_gap, window.start, window.end)
  }

  Comparison { pilot: roster.pilot, short_day, findings }
}

pub fn with_duty(take breach: Breach, sheet: Timesheet) -> Finding {
  claim result.adds_up(sheet.jobs) and result.breach == old breach
  claim result.shows_all_its_duty(sheet.jobs)
  claim if is_on_duty(sheet.jobs, result.breach.window.end - 1) { result.is_on_last_clock() }

  duty = sheet.during(breach.window)
  duty_minutes = timesheet.total_minutes(duty)
  proof timesheet.entries_add_up(duty, sheet.jobs, breach.window.start, breach.window.end)
  last = duty.last() else panic("a breach's window ends on duty")
  Finding { breach, duty, duty_minutes, utc_offset: last.job.utc_offset }
}

pub fn Comparison.passes_daily(self) -> Bool { @short_day is none }
pub fn Comparison.passes_rolling(self) -> Bool { @findings.is_empty() }
pub fn Comparison.differs(self) -> Bool { @passes_daily() != @passes_rolling() }

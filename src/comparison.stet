// Judges a roster by both checks.
import ./daily
import ./findings { Finding }
import ./jobs { Roster, count_on_ship, count_rest, is_in_long_gap, rest_is_off_ship }
import ./legacy { ShortDay }
import ./periods { Periods }
import ./rest_rules { Rules }
import ./rolling
import ./spans { Minute, is_after }
import ./timesheet { Timesheet }
import ./windows

pub data Comparison {
  pilot: Text,
  short_day: ShortDay?,     // from the daily check
  findings: List<Finding>,  // from the rolling check
}

// Given `from`, it goes only by the days that end after that time.
pub fn Comparison.of(roster: Roster, rules: Rules, from: Minute? = none) -> Comparison {
  claim if succeeds {
    windows.is_verdict(result.passes_rolling(), roster.jobs, rules, from)
  }

  claim if succeeds {
    every finding in result.findings {
      finding.is_real(roster.jobs, rules)
        and finding.adds_up(roster.jobs)
        and finding.shows_all_its_duty(roster.jobs)
        and finding.is_on_last_clock()
        and finding.shows_all_its_rest(roster.jobs, rules.min_gap)
        and finding.names_its_faults(roster.jobs, rules)
    }
  }

  claim if succeeds {
    any periods: Periods {
      periods.are_of(roster.jobs)
        and rolling.are_one_for_each_bad_spell(
          result.findings.map(finding => finding.breach),
          periods.spans,
          rules,
          from,
        )
    }
  }

  // A breach that's over by `from` is only ever shown alone.
  claim if succeeds {
    every finding in result.findings {
      is_after(finding.breach.window.end, from) or result.findings.size == 1
    }
  }

  // No pilot passes who, by the records, is short of real rest in any 24 hours that are judged.
  claim if succeeds and result.passes_rolling() {
    every end: Int {
      if is_after(end, from) {
        count_rest(roster.jobs, rules.min_gap, end - 24 * 60, end) >= rules.min_rest
      }
    }
  }

  // Nor does one who breaks the old rule, wherever midnight falls and whatever the C code says.
  claim if succeeds and result.passes_rolling() {
    every end: Int {
      if is_after(end, from) {
        24 * 60 - count_on_ship(roster.jobs, end - 24 * 60, end) >= rules.min_rest
      }
    }
  }

  // The new check never passes a roster that the old one fails.
  claim if succeeds and result.passes_rolling() { result.passes_daily() }
  claim if succeeds and result.short_day is some(day) {
    daily.is_short(day, roster.jobs, rules.min_rest) and is_after(day.midnight + 24 * 60, from)
  }

  short_day = daily.find_short_day(roster.jobs, rules.min_rest, from)
  periods = Periods.build(roster.jobs)
  sheet = Timesheet.of(roster.jobs)
  breaches = rolling.find_remaining_breaches(periods, rules, from)
  findings = breaches.map(breach => Finding.of(breach, sheet))
  prove findings.map(finding => finding.breach) == breaches

  prove every minute: Int {
    windows.is_resting(periods.spans, rules.min_gap, minute)
      == is_in_long_gap(roster.jobs, rules.min_gap, minute)
  } by {
    windows.rest_is_the_long_gaps(periods, roster.jobs, rules.min_gap, minute)
  }

  prove every end: Int {
    if findings.is_empty() and is_after(end, from) {
      count_rest(roster.jobs, rules.min_gap, end - 24 * 60, end) >= rules.min_rest
        and 24 * 60 - count_on_ship(roster.jobs, end - 24 * 60, end) >= rules.min_rest
    }
  } by {
    rest_is_off_ship(roster.jobs, rules.min_gap, end - 24 * 60, end)
    windows.pieces_add_up(periods, roster.jobs, rules.min_gap, end - 24 * 60, end)
  }

  // A breach's rests add up to its window's pieces, and those to the rest that the records give.
  prove every finding in findings { finding.names_its_faults(roster.jobs, rules) } by {
    window = finding.breach.window
    windows.pieces_add_up(periods, roster.jobs, rules.min_gap, window.start, window.end)
  }

  Comparison { pilot: roster.pilot, short_day, findings }
}

pub fn Comparison.passes_daily(self) -> Bool { @short_day is none }
pub fn Comparison.passes_rolling(self) -> Bool { @findings.is_empty() }
pub fn Comparison.differs(self) -> Bool { @passes_daily() != @passes_rolling() }

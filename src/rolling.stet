// The new check, of every rolling day.
//
// It only has to try the days that end just as a rest begins. Until then the pilot gains no rest,
// so each window has no more than the one before. And from then on, each window gains a minute at
// its end for any that it loses at its start.
import ./periods { Periods }
import ./rest_rules { Fault, Rules }
import ./spans { Minute, Span, minutes_per_day }

// A rolling day that breaks the rules, with the parts of it that count as rest.
pub data Breach { window: Span, rests: List<Span>, faults: List<Fault> }

// Returns the worst window for each spell of work that breaks a rule, in order of time.
pub fn find_breaches(periods: Periods, rules: Rules) -> List<Breach> {
  var breaches = List<Breach>()
  for at, period in periods.spans {
    if not has_rest_before(periods, at + 1, rules.min_gap) { continue }

    window = Span { start: period.end - minutes_per_day, end: period.end }
    rests = rests_since(periods, window.start, at, rules.min_gap)
    faults = rules.faults(rests.map(rest => rest.length()))
    if not faults.is_empty() { breaches.push(Breach { window, rests, faults }) }
  }

  breaches
}

// The time before the first period and after the last is taken to be rest.
fn has_rest_before(periods: Periods, at: Size, min_gap: Int) -> Bool {
  spans = periods.spans
  at == 0 or at >= spans.size or spans[at].start - spans[at - 1].end >= min_gap
}

// Returns the rests between the minute `from` and the period at `last`. A gap is judged by its
// whole length, even where `from` cuts it.
fn rests_since(periods: Periods, from: Minute, last: Size, min_gap: Int) -> List<Span> {
  require last < periods.spans.size

  spans = periods.spans
  first = spans.partition_point(span => span.start <= from)
  var rests = List<Span>()
  for at in first..last + 1 {
    if has_rest_before(periods, at, min_gap) {
      start = if at == 0 { from } else { max(from, spans[at - 1].end) }
      rests.push(Span { start, end: spans[at].start })
    }
  }

  rests
}

// The new check, of every rolling day.
//
// For a whole roster, it only has to try the days that end just as a rest begins. Until then the
// pilot gains no rest, so each window has no more than the one before. And from then on, each
// window gains a minute at its end for any that it loses at its start.
//
// A range of days can be cut partway through a rest or a spell of work. So with `from` it also
// tries the first day that ends after that time, and for a new job, the last day that holds a
// minute of it. proofs/windows.stet shows that those are enough.
import ./periods { Periods, have_gaps, is_covered }
import ./rest_rules { Fault, Rules }
import ./spans { Minute, Span, is_after, minutes_per_day }
import ./windows { day_passes, is_resting, spell_lasts }

// A rolling day that breaks the rules, with the parts of it that count as rest.
pub data Breach { window: Span, rests: List<Span>, faults: List<Fault> }

// The window is a day that ends on duty and breaks the rules. It shows just that day's rest, and
// just its faults.
pub spec fn Breach.is_real(self, spans: [Span], rules: Rules) -> Bool {
  @window.end - @window.start == 24 * 60
    and is_covered(spans, @window.end - 1)
    and not day_passes(spans, rules, @window.end)
    and are_rest(@rests, spans, rules.min_gap)
    and are_all_the_rest(@rests, @window, spans, rules.min_gap)
    and rules.are_the_faults(@faults, @rests.map(rest => rest.end - rest.start))
    and @rests.map(rest => rest.end - rest.start).sum()
      == windows.pieces(spans, rules.min_gap, @window.start, @window.end).sum()
}

spec fn are_rest(rests: [Span], spans: [Span], min_gap: Int) -> Bool {
  every rest in rests {
    every minute in rest.start..rest.end { is_resting(spans, min_gap, minute) }
  }
}

// None of the window's rest is left out, shown twice or split in two.
spec fn are_all_the_rest(rests: [Span], window: Span, spans: [Span], min_gap: Int) -> Bool {
  have_gaps(rests)
    and every rest in rests { window.start <= rest.start and rest.end <= window.end }
    and every minute in window.start..window.end {
      if is_resting(spans, min_gap, minute) { is_covered(rests, minute) }
    }
}

// Each breach ends with a spell of work of its own, and they're in order of time. If any day that
// ends during a spell breaks a rule, that spell has a breach, unless it's over by `from`.
pub spec fn are_one_for_each_bad_spell(
  breaches: [Breach],
  spans: [Span],
  rules: Rules,
  from: Minute?,
) -> Bool {
  every at, breach in breaches {
    spell_lasts(spans, rules.min_gap, breach.window.end - 1, breach.window.end)
      and every earlier in 0..at { breaches[earlier].window.end < breach.window.end }
  }
    and every day_end: Int {
      every spell_end: Int {
        if spell_lasts(spans, rules.min_gap, day_end - 1, spell_end) and is_after(spell_end, from) {
          day_passes(spans, rules, day_end) or has_breach_at(breaches, spell_end)
        }
      }
    }
}

spec fn has_breach_at(breaches: [Breach], end: Int) -> Bool {
  any breach in breaches { breach.window.end == end }
}

// Returns the worst window for each spell of work that breaks a rule, in order of time.
pub fn find_breaches(periods: Periods, rules: Rules) -> List<Breach> {
  claim result.is_empty() == windows.all_days_pass(periods.spans, rules)
  claim every breach in result { breach.is_real(periods.spans, rules) }
  claim are_one_for_each_bad_spell(result, periods.spans, rules, none)

  var breaches = List<Breach>()
  for at in 0..periods.spans.size {
    invariant every i, breach in breaches {
      at > 0
        and breach.window.end <= periods.spans[at - 1].end
        and spell_lasts(periods.spans, rules.min_gap, breach.window.end - 1, breach.window.end)
        and every earlier in 0..i { breaches[earlier].window.end < breach.window.end }
    }

    invariant every done, span in periods.spans[..at] {
      if windows.is_rest_gap(periods.spans, rules.min_gap, done + 1) {
        day_passes(periods.spans, rules, span.end) or has_breach_at(breaches, span.end)
      }
    }

    if not has_rest_before(periods, at + 1, rules.min_gap) { continue }
    if judge_day(periods, periods.spans[at].end, rules) is some(breach) { breaches.push(breach) }
  }

  prove every end: Int {
    if breaches.is_empty() { day_passes(periods.spans, rules, end) }
  } by {
    windows.key_days_decide(periods.spans, rules, none, none, end)
  }

  prove every day_end: Int {
    every spell_end: Int {
      if spell_lasts(periods.spans, rules.min_gap, day_end - 1, spell_end) {
        day_passes(periods.spans, rules, day_end) or has_breach_at(breaches, spell_end)
      }
    }
  } by {
    windows.work_gives_no_rest(periods.spans, rules, day_end, spell_end)
    windows.spell_ends_with_a_period(periods.spans, rules.min_gap, spell_end)
  }

  breaches
}

// Leaves out the breaches that end at or before `from`. But a pilot can still be short of rest for
// some hours after a breach. If nothing else would fail them, that breach stays, or they'd pass
// with a day that ends after `from` and breaks a rule, even one that the daily check fails.
pub fn find_remaining_breaches(periods: Periods, rules: Rules, from: Minute?) -> List<Breach> {
  claim result.is_empty() == windows.days_pass_after(periods.spans, rules, from)
  claim every breach in result { breach.is_real(periods.spans, rules) }
  claim are_one_for_each_bad_spell(result, periods.spans, rules, from)

  // Each is one that's found without `from`, and none that ends after it is lost.
  spec all = find_breaches(periods, rules)
  claim every breach in result { all.has(breach) }
  claim every breach in all {
    if is_after(breach.window.end, from) { result.has(breach) }
  }

  // The only old breach that can stay is the last of all.
  claim every breach in result {
    is_after(breach.window.end, from) or (result.size == 1 and all.last() == breach)
  }

  breaches = find_breaches(periods, rules)
  time = from else return breaches
  later = breaches.filter(breach => breach.window.end > time)
  if not later.is_empty() { return later }
  if passes_day(periods, time + 1, rules) {
    proof windows.rests_end_the_spells(periods.spans, rules.min_gap)
    prove windows.pass_before_rests(periods.spans, rules, from, none)
    prove every end: Int {
      if end > time { day_passes(periods.spans, rules, end) }
    } by {
      windows.key_days_decide(periods.spans, rules, from, none, end)
    }

    return []
  }

  [breaches.last() else panic("a roster with a failing day has a breach")]
}

// Of the days that hold a minute of `duty`, returns the end of one that breaks a rule. `duty` has
// to be part of a period. The day that ends at `suspect` is tried first, which only saves time.
pub fn find_failing_day(
  periods: Periods,
  duty: Span,
  rules: Rules,
  suspect: Minute? = none,
) -> Minute? {
  claim if result is some(end) {
    duty.start < end < duty.end + 24 * 60 and not day_passes(periods.spans, rules, end)
  }

  claim if result is none and is_covered(periods.spans, duty.start) {
    windows.days_pass_around(periods.spans, rules, duty.start, duty.end)
  }

  spans = periods.spans
  last_end = duty.end + minutes_per_day - 1
  if suspect is some(end) and duty.start < end <= last_end and not passes_day(periods, end, rules) {
    return end
  }

  for at in spans.partition_point(span => span.end <= duty.start)..spans.size {
    // The key days so far have all passed.
    invariant if at > 0 {
      windows.pass_before_rests(spans, rules, duty.start, spans[at - 1].end)
    }

    end = spans[at].end
    if end >= last_end { break }
    if has_rest_before(periods, at + 1, rules.min_gap) and not passes_day(periods, end, rules) {
      return end
    }
  }

  // The last day may end partway through a spell, whose own end is too late to count.
  if not passes_day(periods, last_end, rules) { return last_end }

  prove every end in duty.start + 1..last_end + 1 {
    if is_covered(spans, duty.start) { day_passes(spans, rules, end) }
  } by {
    windows.key_days_decide(spans, rules, duty.start, last_end, end)
  }

  none
}

pub fn passes_day(periods: Periods, end: Minute, rules: Rules) -> Bool {
  claim result == day_passes(periods.spans, rules, end)

  judge_day(periods, end, rules) is none
}

// Judges the day that ends at this minute, on duty or not.
fn judge_day(periods: Periods, end: Minute, rules: Rules) -> Breach? {
  claim (result is none) == day_passes(periods.spans, rules, end)
  claim if result is some(breach) and is_covered(periods.spans, end - 1) {
    breach.window.end == end and breach.is_real(periods.spans, rules)
  }

  window = Span { start: end - minutes_per_day, end }
  rests = rests_in(periods, window, rules.min_gap)
  pieces = rests.map(rest => rest.length())
  ends_in_rest = rests.last() is some(last) and last.end == end
  faults = if ends_in_rest { rules.faults_of_total(pieces.sum()) } else { rules.faults(pieces) }

  spec all_pieces = windows.pieces(periods.spans, rules.min_gap, window.start, end)
  proof rest_rules.empty_pieces_are_ignored(all_pieces, 1)
  proof rest_rules.empty_pieces_are_ignored(all_pieces, rules.max_pieces)
  prove ends_in_rest == is_resting(periods.spans, rules.min_gap, end - 1)
  if faults.is_empty() { none } else { Breach { window, rests, faults } }
}

// The time before the first period and after the last is taken to be rest.
fn has_rest_before(periods: Periods, at: Size, min_gap: Int) -> Bool {
  spans = periods.spans
  at == 0 or at >= spans.size or spans[at].start - spans[at - 1].end >= min_gap
}

// Returns the rests in a window. A gap is judged by its whole length, even where the window cuts
// it.
fn rests_in(periods: Periods, window: Span, min_gap: Int) -> List<Span> {
  spec pieces = windows.pieces(periods.spans, min_gap, window.start, window.end)
  claim result.map(rest => rest.end - rest.start) == pieces.filter(piece => piece != 0)
  claim are_rest(result, periods.spans, min_gap)
  claim are_all_the_rest(result, window, periods.spans, min_gap)

  spans = periods.spans
  first = spans.partition_point(span => span.start <= window.start)
  spec last = spans.partition_point(span => span.end < window.end)
  var rests = List<Span>()
  for at in first..spans.size + 1 {
    invariant at <= last + 1
    invariant rests.map(rest => rest.end - rest.start) == pieces[..at].filter(piece => piece != 0)
    invariant every rest in rests {
      at > 0
        and window.start <= rest.start
        and rest.end <= window.end
        and (at > spans.size or rest.end <= spans[at - 1].start)
    }

    invariant if at > 0 {
      every minute in window.start..window.end {
        if (at > spans.size or minute < spans[at - 1].end) and is_resting(spans, min_gap, minute) {
          is_covered(rests, minute)
        }
      }
    }

    if at > 0 and spans[at - 1].end >= window.end { break }
    if has_rest_before(periods, at, min_gap) {
      start = if at == 0 { window.start } else { max(window.start, spans[at - 1].end) }
      end = if at == spans.size { window.end } else { min(window.end, spans[at].start) }
      rests.push(Span { start, end })
    }
  }

  proof filter_none(pieces[last + 1..], piece => piece != 0)
  rests
}

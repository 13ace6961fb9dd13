// The package's promises, stated of one call on any log. This file is only here for its proofs.
//
// A function that takes closures is proved for those that it's given. These just read a line's
// fields, which may hold anything, so they stand for any key, time and role.
part proofs/proved

import ./event { are_in_sequence }
import ./moments { State, is_innermost, is_open_at, is_state_at, state_in }
import ./period { covering }
import ./rules
import ./spans { Event, Figures, Pairing, Period, Policy, Role, Span, Totals }
import ./totals { spans_of }

pub data Line { key: Int, at: Moment, role: Role }

pub fn pair_any_log(log: [Line], period: Period, policy: Policy) -> Pairing<Int> {
  claim every index, line in log {
    result.uses(Event { index, at: line.at, role: line.role }) == 1
  }

  claim every span in result.spans { span.active_time() + span.paused_time() == span.length() }

  // An end is observed only if the log has a stop of that key at that time, and likewise a start.
  claim every span in result.spans {
    if span.end.is_observed() {
      log.has(Line { key: span.key, at: span.end.at, role: :stop })
    }
  }

  claim every span in result.spans {
    if span.start.is_observed() {
      log.has(Line { key: span.key, at: span.start.at, role: :start })
    }
  }

  claim are_tidy(result.spans, log, period)
  claim every span in result.spans { span.depth == 0 or policy.second_start == :nest }
  claim every span in result.spans { agrees_with_last_used(span, result.spans) }

  pairing = spans.pair(log, line => line.key, line => line.at, line => line.role, period, policy)
  proof spans_are_nested(pairing, policy)
  prove every span in pairing.spans {
    any its_log: List<Event> {
      rules.agrees_with_log(pairing, log[span.events[0].index].key, its_log, period, policy)
    }
  }

  prove every inner in pairing.spans {
    every its_log: List<Event> {
      if rules.agrees_with_log(pairing, inner.key, its_log, period, policy) {
        every outer in pairing.spans { is_deeper_if_later(outer, inner) }
      }
    }
  } by {
    later_spans_are_deeper(pairing, inner.key, its_log, period, policy)
  }

  prove every span in pairing.spans { agrees_with_last_used(span, pairing.spans) } by {
    timing_gives_last_used(span, pairing.spans, period, policy)
  }

  pairing
}

// A span that was left open ends at its `last_used` exactly if a span of its key has an event
// there. So in one pairing, any start at that moment is nested in it.
pub spec fn agrees_with_last_used(span: Span<Int>, all: [Span<Int>]) -> Bool {
  span.is_left_open_at_last_used
    == (span.end.basis is :period_edge | :last_event and any other in all {
      other.key == span.key and rules.has_event_at(other.events, span.end.at)
    })
}

pub data Job { host: Text, attempt: (Int, Int) }

// The harms that must never happen, worded without the terms of rules.stet, so that a slip in those
// would show here. The key is a record that holds a tuple, which has `pair` proved for one as well.
pub fn pair_harmlessly(log: [(Job, Moment, Role)], period: Period, policy: Policy) -> Pairing<Job> {
  // Unless spans nest, no moment of a key is counted twice.
  claim every j, later in result.spans {
    every earlier in result.spans[..j] {
      if policy.second_start != :nest and earlier.key == later.key {
        earlier.end.at <= later.start.at or later.end.at <= earlier.start.at
      }
    }
  }

  // The time from a pause to the span's next event is never called active.
  claim every span in result.spans {
    every i in 1..span.events.size {
      (pause, next) = (span.events[i - 1], span.events[i])
      if pause.role == :pause and pause.at < next.at {
        every stretch in span.active { stretch.to <= pause.at or next.at <= stretch.from }
      }
    }
  } by {
    pauses_are_not_active(span)
  }

  // A span that saw no pause or resume loses none of its time.
  claim every span in result.spans {
    if span.events.all(event => event.role is :start | :stop) {
      span.active_time() == span.length()
    }
  } by {
    needs_pause_to_be_paused(span)
  }

  // A stop is never thrown away while its key is running.
  claim every odd in result.anomalies {
    (job, at, role) = log[odd.event.index]
    every span in result.spans {
      not (role == :stop and span.key == job and span.start.at < at < span.end.at)
    }
  }

  // With an allowance, no stop in the period is thrown away at all.
  claim every odd in result.anomalies {
    (_, at, role) = log[odd.event.index]
    not (policy.orphaned_stop is :allowance(_) and role == :stop and period.from <= at <= period.to)
  }

  // Unless spans nest, a run isn't thrown away as unfinished if its key has a later span.
  claim every odd in result.anomalies {
    (job, at, _) = log[odd.event.index]
    every span in result.spans {
      if odd.reason == :never_stopped and policy.second_start != :nest and span.key == job {
        span.start.at <= at
      }
    }
  }

  // A start is never wasted on a span that times out at that very moment.
  claim every span in result.spans {
    every event in span.events {
      not (event.role == :start and span.end.basis == :timeout and event.at == span.end.at)
    }
  } by {
    starts_precede_timeout(span, result.spans, period, policy)
  }

  // A span never outlasts `max_length`.
  claim if policy.max_length is some(limit) {
    every span in result.spans { span.length() <= limit }
  }

  // A span never runs on for more than `max_silence` after the key's last line.
  claim if policy.max_silence is some(limit) {
    every span in result.spans {
      log.any(((job, at, _)) => job == span.key and at <= span.end.at and span.end.at - at <= limit)
    }
  }

  pairing = spans.pair(log, line => line.0, line => line.1, line => line.2, period, policy)
  prove every odd in pairing.anomalies {
    any its_log: List<Event> {
      rules.is_rightly_rejected(odd, log[odd.event.index].0, pairing.spans, its_log, period, policy)
    }
  }

  prove every odd in pairing.anomalies {
    every span in pairing.spans {
      every its_log: List<Event> {
        if rules.is_rightly_rejected(odd, span.key, pairing.spans, its_log, period, policy)
            and odd.reason is :not_started | :never_stopped {
          not (span.start.at < odd.event.at < span.end.at)
        }
      }
    }
  } by {
    rules.stop_is_outside(odd, span, pairing.spans, its_log, period, policy)
  }

  prove every j, later in pairing.spans {
    every i in 0..j { pairing.spans[i].events != later.events }
  } by {
    shared_event_is_used_twice(pairing, i, j)
  }

  prove every span in pairing.spans {
    any other in pairing.spans {
      other.key == span.key and any event in other.events {
        event.at <= span.end.at and policy.allows_silence(event.at, span.end.at)
      }
    }
  } by {
    unfold rules.is_well_timed(span, pairing.spans, period, policy)
  }

  pairing
}

// Each moment counts once, for any key and in any window.
pub proof fn time_adds_up(all: Totals<Int>, key: Int, window: Period) {
  spec got = all.figures(key, window)
  claim got.active + got.paused + got.idle + got.unobserved == window.length()
  claim min(got.active, got.paused) >= 0s and min(got.idle, got.unobserved) >= 0s
}

// Cutting a window in two changes no total.
pub proof fn cut_changes_nothing(all: Totals<Int>, key: Int, first: Period, second: Period) {
  require first.to == second.from
  claim all.figures(key, Period { from: first.from, to: second.to })
    .is_sum_of(all.figures(key, first), all.figures(key, second))
}

// The rule for totals speaks of a key's innermost span, and there always is one if any is open.
pub proof fn one_span_decides(log: [Line], period: Period, policy: Policy, key: Int, now: Moment) {
  spec own = spans_of(pair_any_log(log, period, policy).spans, key)
  claim if any span in own { is_open_at(span, now) } {
    any span in own { is_innermost(span, own, now) }
  } by {
    deepest_is_innermost(own, now)
  }
}

// A guess is never reported as fact. This is worded without the terms of moments.stet. The window
// is one microsecond long, and any other is the sum of such windows.
pub fn total_harmlessly(
  log: [Line],
  period: Period,
  policy: Policy,
  windows: [Period],
  key: Int,
  window: Period,
) -> Figures {
  require window.length() == 1us

  spec now = window.from
  spec all = pair_any_log(log, period, policy).spans

  // Time is only observed between two of the key's lines.
  claim if has_observed_time(result) {
    (any line in log { line.key == key and line.at <= now })
      and any line in log { line.key == key and now < line.at }
  }

  // Nothing is observed between a key's last event and an end that follows it.
  claim every span in all {
    if span.key == key and span.start.at <= now < span.end.at and has_observed_time(result) {
      any other in all {
        other.key == key and any event in other.events { now < event.at <= span.end.at }
      }
    }
  }

  // Unless spans nest, a span's time is only observed between two of its own events.
  claim every span in all {
    if span.key == key
        and span.start.at <= now < span.end.at
        and has_observed_time(result)
        and policy.second_start != :nest {
      span.events[0].at <= now < span.events[span.events.size - 1].at
    }
  }

  // Even if spans nest, all the time that an allowance adds is counted, and as inferred.
  claim every span in all {
    if span.key == key
        and span.start.basis == :assumed
        and span.start.at <= now < span.events[0].at {
      result.inferred_active + result.inferred_paused == 1us and not has_observed_time(result)
    }
  }

  // An end is only observed where the log has a stop.
  claim if result.observed_ends > 0 {
    any line in log {
      line.key == key and line.role == :stop and window.from <= line.at <= window.to
    }
  }

  pairing = pair_any_log(log, period, policy)
  got = spans.total(pairing, period, windows).figures(key, window)
  proof observed_end_has_stop(pairing.spans, log, period, key, got, window)
  proof observed_time_is_shown(pairing.spans, log, period, key, got, window)
  proof lost_start_is_inferred(pairing.spans, log, period, key, got, window)
  got
}

// A day keeps its own active, paused and inferred time when it's joined to others. `before` and
// `after` stand for any number of days. This returns its figures alone, and then once it's joined.
pub fn total_joined(
  before: Pairing<Int>,
  log: [Line],
  after: Pairing<Int>,
  period: Period,
  policy: Policy,
  whole: Period,
  key: Int,
  window: Period,
) -> (Figures, Figures) {
  require before.spans.all(span => span.end.at <= period.from)
  require after.spans.all(span => period.to <= span.start.at)
  require whole.from <= period.from <= window.from and window.to <= period.to <= whole.to
  require window.length() == 1us
  claim have_same_time(result.0, result.1)

  day = pair_any_log(log, period, policy)
  var joined = copy before
  joined.append(day)
  joined.append(after)
  joined.sort()

  alone = spans.total(day, period, []).figures(key, window)
  together = spans.total(joined, whole, []).figures(key, window)
  prove adds_only_outside(day.spans, joined.spans, period)
  proof joined_day_keeps_time(
    day.spans, joined.spans, log, period, whole, key, alone, together, window,
  )
  (alone, together)
}

pub spec fn have_same_time(a: Figures, b: Figures) -> Bool {
  a.active == b.active
    and a.paused == b.paused
    and a.inferred_active == b.inferred_active
    and a.inferred_paused == b.inferred_paused
}

pub spec fn has_observed_time(figures: Figures) -> Bool {
  figures.active > figures.inferred_active or figures.paused > figures.inferred_paused
}

proof fn shared_event_is_used_twice<K: Owned>(pairing: Pairing<K>, i: Int, j: Int) {
  require 0 <= i < j < pairing.spans.size
  claim if pairing.spans[i].events == pairing.spans[j].events {
    pairing.uses(pairing.spans[j].events[0]) >= 2
  }
}

proof fn pauses_are_not_active(span: Span<Job>) {
  require are_in_sequence(span.events)
  claim every i in 1..span.events.size {
    every stretch in span.active {
      (pause, next) = (span.events[i - 1], span.events[i])
      not (pause.role == :pause and max(stretch.from, pause.at) < min(stretch.to, next.at))
    }
  } by {
    now = max(stretch.from, span.events[i - 1].at)
    prove covering(span.active, now) > 0
  }
}

proof fn starts_precede_timeout(span: Span<Job>, all: [Span<Job>], period: Period, policy: Policy) {
  require rules.fits_policy(span, period, policy), rules.is_well_timed(span, all, period, policy)
  require any kept in all { identical(kept, span) }
  claim every event in span.events {
    event.role != :start or span.end.basis != :timeout or event.at < span.end.at
  }
}

proof fn needs_pause_to_be_paused(span: Span<Job>) {
  claim if span.events.all(event => event.role is :start | :stop) { span.paused.is_empty() }

  if span.paused.first() is some(stretch) { prove covering(span.paused, stretch.from) > 0 }
}

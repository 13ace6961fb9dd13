// What the laws about totals need to know of the spans that pairing gives.
part of proved

// The spans use lines of the log, and two of a key that are open together are nested.
pub spec fn are_tidy(all: [Span<Int>], log: [Line], period: Period) -> Bool {
  (every span in all {
    span.is_within(period)
      and are_in_sequence(span.events)
      and (span.start.is_observed() or span.depth == 0)
      and every event in span.events {
        log.has(Line { key: span.key, at: event.at, role: event.role })
      }
  })
    and every a in all {
      every b in all { a.key != b.key or are_apart_or_nested(a, b) }
    }
    and are_deeper_if_later(all)
}

spec fn are_deeper_if_later(all: [Span<Int>]) -> Bool {
  every outer in all {
    every inner in all { is_deeper_if_later(outer, inner) }
  }
}

// A span that never stopped is around any other of its key that has an event after its start.
spec fn is_deeper_if_later(outer: Span<Int>, inner: Span<Int>) -> Bool {
  if outer.key == inner.key
      and outer.end.basis is :period_edge | :last_event
      and outer.start.at < inner.events[inner.events.size - 1].at
      and not identical(outer, inner) {
    outer.depth < inner.depth
  } else {
    true
  }
}

proof fn later_spans_are_deeper(
  pairing: Pairing<Int>,
  key: Int,
  its_log: [Event],
  period: Period,
  policy: Policy,
) {
  require rules.agrees_with_log(pairing, key, its_log, period, policy)
  require every span in pairing.spans { pairing.uses(span.events[0]) == 1 }
  claim every outer in pairing.spans {
    every inner in pairing.spans { inner.key != key or is_deeper_if_later(outer, inner) }
  }
}

spec fn are_apart_or_nested(a: Span<Int>, b: Span<Int>) -> Bool {
  identical(a, b)
    or a.end.at <= b.start.at
    or b.end.at <= a.start.at
    or rules.ran_inside(a, b)
    or rules.ran_inside(b, a)
}

spec fn are_well_nested(own: [Span<Int>]) -> Bool {
  every a in own {
    every b in own { are_apart_or_nested(a, b) }
  }
}

proof fn spans_are_nested(pairing: Pairing<Int>, policy: Policy) {
  require rules.overlap_only_by_nesting(pairing.spans, policy)
  require every span in pairing.spans { pairing.uses(span.events[0]) == 1 }
  claim every a in pairing.spans {
    every b in pairing.spans { a.key != b.key or are_apart_or_nested(a, b) }
  }
}

proof fn key_is_tidy(all: [Span<Int>], log: [Line], period: Period, key: Int) {
  require are_tidy(all, log, period)

  spec own = spans_of(all, key)
  claim are_well_nested(own) and are_deeper_if_later(own)
  claim every span in own {
    span.key == key and span.is_within(period) and (span.start.is_observed() or span.depth == 0)
  }
}

proof fn deepest_is_innermost(own: [Span<Int>], now: Moment) {
  require are_well_nested(own)
  claim if any span in own { is_open_at(span, now) } {
    any span in own { is_innermost(span, own, now) }
  }

  deepest_exists(own, now)
}

proof fn deepest_exists(own: [Span<Int>], now: Moment) {
  claim if any span in own { is_open_at(span, now) } {
    any span in own {
      is_open_at(span, now)
        and every other in own { not is_open_at(other, now) or other.depth <= span.depth }
    }
  }

  if not own.is_empty() { deepest_exists(own[..own.size - 1], now) }
}

proof fn observed_time_is_between_events(
  own: [Span<Int>],
  key: Int,
  got: Figures,
  window: Period,
  period: Period,
) {
  require window.length() == 1us and are_well_nested(own) and are_deeper_if_later(own)
  require got.fills(window) and got.follow(own, window, period)
  require every span in own {
    span.key == key and span.is_within(period) and (span.start.is_observed() or span.depth == 0)
  }

  spec now = window.from
  claim if has_observed_time(got) {
    any span in own {
      is_innermost(span, own, now)
        and span.events[0].at <= now
        and (now < span.events[span.events.size - 1].at or any inner in own {
          inner.start.is_observed() and moments.starts_inside(inner, span, now)
        })
    }
  }

  deepest_is_innermost(own, now)
}

// The span decides the moment, and has an event on either side of it, or a later one inside it.
spec fn is_shown_by(span: Span<Int>, all: [Span<Int>], now: Moment) -> Bool {
  is_open_at(span, now)
    and span.events[0].at <= now
    and (every other in all {
      other.key != span.key
        or not is_open_at(other, now)
        or identical(other, span)
        or rules.is_nested(span, other)
    })
    and (now < span.events[span.events.size - 1].at or any inner in all {
      inner.key == span.key
        and inner.start.is_observed()
        and now < inner.start.at <= span.end.at
        and (inner.start.at < span.end.at or span.end.basis is :period_edge | :last_event)
    })
}

proof fn observed_time_is_shown(
  all: [Span<Int>],
  log: [Line],
  period: Period,
  key: Int,
  got: Figures,
  window: Period,
) {
  require window.length() == 1us and are_tidy(all, log, period)
  require got.fills(window) and got.follow(spans_of(all, key), window, period)
  claim not has_observed_time(got) or is_between_events(all, log, key, window.from)

  if has_observed_time(got) {
    key_is_tidy(all, log, period, key)
    observed_time_is_between_events(spans_of(all, key), key, got, window, period)
    prove any span in all { span.key == key and is_shown_by(span, all, window.from) }
    shown_moment_is_between_events(all, log, period, key, window.from)
  }
}

spec fn is_between_events(all: [Span<Int>], log: [Line], key: Int, now: Moment) -> Bool {
  (any line in log { line.key == key and line.at <= now })
    and (any line in log { line.key == key and now < line.at })
    and (every span in all {
      if span.key == key and is_open_at(span, now) {
        any other in all {
          other.key == key and any event in other.events { now < event.at <= span.end.at }
        }
      }
    })
    and ((any span in all { span.depth > 0 }) or every span in all {
      span.key != key
        or not is_open_at(span, now)
        or span.events[0].at <= now < span.events[span.events.size - 1].at
    })
}

proof fn shown_moment_is_between_events(
  all: [Span<Int>],
  log: [Line],
  period: Period,
  key: Int,
  now: Moment,
) {
  require are_tidy(all, log, period)
  require any span in all { span.key == key and is_shown_by(span, all, now) }
  claim is_between_events(all, log, key, now)
}

// No other span of its key is open before a span's first event, so that span decides.
proof fn lost_start_is_inferred(
  all: [Span<Int>],
  log: [Line],
  period: Period,
  key: Int,
  got: Figures,
  window: Period,
) {
  require window.length() == 1us and are_tidy(all, log, period)
  require got.follow(spans_of(all, key), window, period)

  spec now = window.from
  claim every span in all {
    if span.key == key and span.start.at <= now < span.events[0].at {
      got.inferred_active + got.inferred_paused == 1us and not has_observed_time(got)
    }
  } by {
    key_is_tidy(all, log, period, key)
    prove is_innermost(span, spans_of(all, key), now)
  }
}

proof fn observed_end_has_stop(
  all: [Span<Int>],
  log: [Line],
  period: Period,
  key: Int,
  got: Figures,
  window: Period,
) {
  require are_tidy(all, log, period) and got.follow(spans_of(all, key), window, period)
  claim if got.observed_ends > 0 {
    any line in log {
      line.key == key and line.role == :stop and window.from <= line.at <= window.to
    }
  }

  if got.observed_ends > 0 {
    prove any span in spans_of(all, key) {
      span.end.is_observed() and moments.counts_for(span.end.at, window, period)
    }

    prove every span in all {
      not span.end.is_observed() or log.has(Line { key: span.key, at: span.end.at, role: :stop })
    }
  }
}

proof fn timing_gives_last_used(span: Span<Int>, all: [Span<Int>], period: Period, policy: Policy) {
  require rules.is_well_timed(span, all, period, policy)
  require every other in all { other.is_within(period) }
  claim agrees_with_last_used(span, all)
}

// `joined` has all of a day's spans, and any others are before or after its period.
spec fn adds_only_outside(day: [Span<Int>], joined: [Span<Int>], period: Period) -> Bool {
  (every span in day {
    any kept in joined { identical(kept, span) }
  })
    and every span in joined {
      span.end.at <= period.from
        or period.to <= span.start.at
        or any own in day { identical(own, span) }
    }
}

proof fn joined_day_keeps_time(
  day: [Span<Int>],
  joined: [Span<Int>],
  log: [Line],
  period: Period,
  whole: Period,
  key: Int,
  alone: Figures,
  together: Figures,
  window: Period,
) {
  require are_tidy(day, log, period) and every span in day { agrees_with_last_used(span, day) }
  require adds_only_outside(day, joined, period) and window.length() == 1us
  require whole.from <= period.from <= window.from and window.to <= period.to <= whole.to
  require alone.follow(spans_of(day, key), window, period)
  require together.follow(spans_of(joined, key), window, whole)
  claim have_same_time(alone, together)

  spec own = spans_of(day, key)
  key_is_tidy(day, log, period, key)
  prove every span in own { agrees_with_last_used(span, own) }
  prove adds_only_outside(own, spans_of(joined, key), period)
  joined_day_keeps_state(own, spans_of(joined, key), period, key, window.from)
}

proof fn joined_day_keeps_state(
  own: [Span<Int>],
  joined: [Span<Int>],
  period: Period,
  key: Int,
  now: Moment,
) {
  require are_well_nested(own) and are_deeper_if_later(own)
  require every span in own {
    span.key == key
      and span.is_within(period)
      and are_in_sequence(span.events)
      and agrees_with_last_used(span, own)
  }

  require adds_only_outside(own, joined, period) and period.from <= now < period.to
  claim every alone: State {
    every together: State {
      if is_state_at(alone, own, now) and is_state_at(together, joined, now) { alone == together }
    }
  }

  deepest_is_innermost(own, now)
  prove every span in own {
    if is_innermost(span, own, now) {
      is_innermost(span, joined, now) and state_in(span, joined, now) == state_in(span, own, now)
    }
  } by {
    last_used_is_in_own_day(span, own, key, now)
  }
}

// What showed that a span lasted is in its own day, so a later day's span has nothing to add.
proof fn last_used_is_in_own_day(span: Span<Int>, own: [Span<Int>], key: Int, now: Moment) {
  require are_deeper_if_later(own)
    and every other in own { other.key == key and are_in_sequence(other.events) }
  require any kept in own { identical(kept, span) }
  require is_innermost(span, own, now) and agrees_with_last_used(span, own)
  claim if span.is_left_open_at_last_used and moments.is_after_own_events(span, now) {
    any inner in own { moments.starts_inside(inner, span, now) }
  }
}

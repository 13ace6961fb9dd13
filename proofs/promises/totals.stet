// Why the totals never report a guess as observed.
part of proved

proof fn observed_time_is_between_events(
  own: [Span<Int>],
  key: Int,
  got: Figures,
  window: Period,
  period: Period,
) {
  require window.length() == 1us and are_well_nested(own) and are_deeper_if_later(own)
  require got.fills(window) and got.follow(own, window, period)
  require every span in own {
    span.key == key and span.is_within(period) and (span.start.is_observed() or span.depth == 0)
  }

  spec now = window.from
  claim if has_observed_time(got) {
    any span in own {
      is_innermost(span, own, now)
        and span.events[0].at <= now
        and (now < span.events[span.events.size - 1].at or any inner in own {
          inner.start.is_observed() and moments.starts_inside(inner, span, now)
        })
    }
  }

  deepest_is_innermost(own, now)
}

// The span decides the moment, and has an event on either side of it, or a later one inside it.
spec fn is_shown_by(span: Span<Int>, all: [Span<Int>], now: Moment) -> Bool {
  is_open_at(span, now)
    and span.events[0].at <= now
    and (every other in all {
      other.key != span.key
        or not is_open_at(other, now)
        or identical(other, span)
        or rules.is_nested(span, other)
    })
    and (now < span.events[span.events.size - 1].at or any inner in all {
      inner.key == span.key
        and inner.start.is_observed()
        and now < inner.start.at <= span.end.at
        and (inner.start.at < span.end.at or span.end.basis is :period_edge | :last_event)
    })
}

proof fn observed_time_is_shown(
  all: [Span<Int>],
  log: [Line],
  period: Period,
  key: Int,
  got: Figures,
  window: Period,
) {
  require window.length() == 1us and are_nested_runs_of(all, log, period)
  require got.fills(window) and got.follow(spans_of(all, key), window, period)
  claim not has_observed_time(got) or is_between_events(all, log, key, window.from)

  if has_observed_time(got) {
    key_has_nested_runs(all, log, period, key)
    observed_time_is_between_events(spans_of(all, key), key, got, window, period)
    prove any span in all { span.key == key and is_shown_by(span, all, window.from) }
    shown_moment_is_between_events(all, log, period, key, window.from)
  }
}

spec fn is_between_events(all: [Span<Int>], log: [Line], key: Int, now: Moment) -> Bool {
  (any line in log { line.key == key and line.at <= now })
    and (any line in log { line.key == key and now < line.at })
    and (every span in all {
      if span.key == key and is_open_at(span, now) {
        any other in all {
          other.key == key and any event in other.events { now < event.at <= span.end.at }
        }
      }
    })
    and ((any span in all { span.depth > 0 }) or every span in all {
      span.key != key
        or not is_open_at(span, now)
        or span.events[0].at <= now < span.events[span.events.size - 1].at
    })
}

proof fn shown_moment_is_between_events(
  all: [Span<Int>],
  log: [Line],
  period: Period,
  key: Int,
  now: Moment,
) {
  require are_nested_runs_of(all, log, period)
  require any span in all { span.key == key and is_shown_by(span, all, now) }
  claim is_between_events(all, log, key, now)
}

// No other span of its key is open before a span's first event, so that span decides.
proof fn lost_start_is_inferred(
  all: [Span<Int>],
  log: [Line],
  period: Period,
  key: Int,
  got: Figures,
  window: Period,
) {
  require window.length() == 1us and are_nested_runs_of(all, log, period)
  require got.follow(spans_of(all, key), window, period)

  spec now = window.from
  claim every span in all {
    if span.key == key and span.start.at <= now < span.events[0].at {
      got.inferred_active + got.inferred_paused == 1us and not has_observed_time(got)
    }
  } by {
    key_has_nested_runs(all, log, period, key)
    prove is_innermost(span, spans_of(all, key), now)
  }
}

proof fn observed_end_has_stop(
  all: [Span<Int>],
  log: [Line],
  period: Period,
  key: Int,
  got: Figures,
  window: Period,
) {
  require are_nested_runs_of(all, log, period) and got.follow(spans_of(all, key), window, period)
  claim if got.observed_ends > 0 {
    any line in log {
      line.key == key and line.role == :stop and window.from <= line.at <= window.to
    }
  }

  if got.observed_ends > 0 {
    prove any span in spans_of(all, key) {
      span.end.is_observed() and moments.counts_for(span.end.at, window, period)
    }

    prove every span in all {
      not span.end.is_observed() or log.has(Line { key: span.key, at: span.end.at, role: :stop })
    }
  }
}

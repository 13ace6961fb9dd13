// The rules that relate a span to the policy and to the rest of the result. The claims on `pair`
// are written in these terms, and none of this is compiled.

part proofs/rules

import ./boundary { Boundary }
import ./event { Event, are_in_sequence }
import ./pairing { Anomaly, Pairing }
import ./period { Period }
import ./policy { Policy }
import ./span { OpenSpan, Span }

// A key's spans overlap only if nesting was asked for, and then the deeper lies within the other.
pub spec fn overlap_only_by_nesting<K: Owned>(spans: [Span<K>], policy: Policy) -> Bool {
  every a in spans {
    every b in spans {
      // No event is used twice, so two spans that have the same events are one span.
      if identical(a.key, b.key) and a.events != b.events {
        a.end.at <= b.start.at
          or b.end.at <= a.start.at
          or (policy.second_start == :nest and (ran_inside(a, b) or ran_inside(b, a)))
      }
    }
  }
}

// Nothing is nested in the time before a span's first event.
pub spec fn ran_inside<K: Owned>(inner: Span<K>, outer: Span<K>) -> Bool {
  is_nested(inner, outer) and outer.events[0].at <= inner.start.at
}

pub spec fn is_nested<K: Owned>(inner: Span<K>, outer: Span<K>) -> Bool {
  inner.depth > outer.depth and outer.start.at <= inner.start.at and inner.end.at <= outer.end.at
}

// A span is only what the policy asked for.
pub spec fn fits_policy<K: Owned>(span: Span<K>, period: Period, policy: Policy) -> Bool {
  policy.allows_length(span.start.at, span.end.at)
    and (span.depth == 0 or (policy.second_start == :nest and span.start.is_observed()))
    and began_by_policy(span.start, span.events, period, policy)
    and ended_by_policy(span.end, period, policy)
    and every event in span.events {
      event.role != :start or policy.has_length_left(span.start.at, event.at)
    }
}

// A start is only ever inferred at the period's start or within the allowance, and a span only uses
// a second one as a repeat.
pub spec fn began_by_policy(
  start: Boundary,
  events: [Event],
  period: Period,
  policy: Policy,
) -> Bool {
  is_allowed = match start.basis {
    :observed => true
    :period_edge => policy.orphaned_stop == :from_period_start and start.at == period.from
    :assumed => policy.orphaned_stop is :allowance(allowance)
      and events.first() is some(first)
      and first.at - start.at <= allowance
      and policy.allows_silence(start.at, first.at)
    :restart | :timeout | :last_event => false
  }

  is_allowed
    and every i in 1..events.size { events[i].role != :start or policy.second_start == :repeat }
}

pub spec fn ended_by_policy(end: Boundary, period: Period, policy: Policy) -> Bool {
  match end.basis {
    :observed => true
    :restart => policy.second_start == :restart
    :timeout => policy.max_length is not none or policy.max_silence is not none
    :period_edge => policy.still_open == :until_period_end and end.at == period.to
    :last_event => policy.still_open == :until_last_event
    :assumed => false
  }
}

// The event is a start that comes after all of the span's own, at the very time that it ends.
pub spec fn is_restarted_by<K: Owned>(span: Span<K>, start: Event) -> Bool {
  start.role == :start
    and start.at == span.end.at
    and every event in span.events { event.precedes(start) }
}

// A span ends when a timeout runs out, and isn't ended by inference any sooner. It gets as much of
// an allowance as it can.
pub spec fn is_well_timed<K: Owned>(
  span: Span<K>,
  spans: [Span<K>],
  period: Period,
  policy: Policy,
) -> Bool {
  opaque
  keeps_to_max_silence(span, spans, policy)
    and has_explained_end(span, spans, period, policy)
    and has_explained_start(span.start, span.events[0], span.key, spans, period, policy)
}

// An assumed start is the whole allowance before the span's first event, unless it's at the
// period's start, a timeout before that event, or the end of an earlier span of its key.
pub spec fn has_explained_start<K: Owned>(
  start: Boundary,
  first: Event,
  key: K,
  spans: [Span<K>],
  period: Period,
  policy: Policy,
) -> Bool {
  given = first.at - start.at
  start.basis != :assumed
    or (policy.orphaned_stop is :allowance(allowance) and given == allowance)
    or start.at == period.from
    or policy.max_length == given
    or policy.max_silence == given
    or any earlier in spans {
      identical(earlier.key, key)
        and earlier.end.at == start.at
        and earlier.events[0].precedes(first)
    }
}

// No moment of a span is more than `max_silence` after its start or an event that a span of its key
// used.
pub spec fn keeps_to_max_silence<K: Owned>(
  span: Span<K>,
  spans: [Span<K>],
  policy: Policy,
) -> Bool {
  every now: Moment {
    if span.start.at < now <= span.end.at and not policy.allows_silence(span.start.at, now) {
      any other in spans {
        identical(other.key, span.key) and has_recent_event(other.events, now, policy)
      }
    }
  }
}

pub spec fn has_recent_event(events: [Event], now: Moment, policy: Policy) -> Bool {
  any event in events { event.at < now and policy.allows_silence(event.at, now) }
}

// An end that was inferred is where its basis says. `is_restarted_by` covers a restart.
pub spec fn has_explained_end<K: Owned>(
  span: Span<K>,
  spans: [Span<K>],
  period: Period,
  policy: Policy,
) -> Bool {
  match span.end.basis {
    :observed | :restart => true
    :timeout => span.start.at < span.end.at
      and times_out_with_outermost(span, spans)
      and (has_run_too_long(span, spans, policy) or any last_used: Moment {
        is_last_used(span.key, spans, last_used, span.end.at)
          and policy.max_silence == span.end.at - last_used
      })
    :period_edge | :last_event => any last_used: Moment {
      is_last_used(span.key, spans, last_used, period.to)
        and policy.is_running_at(span.start.at, last_used, period.to)
        and span.end.at == if span.end.basis == :last_event { last_used } else { period.to }
        and span.is_left_open_at_last_used == (last_used == span.end.at)
    }
    :assumed => false
  }
}

// A nested span never times out alone.
pub spec fn times_out_with_outermost<K: Owned>(span: Span<K>, spans: [Span<K>]) -> Bool {
  span.depth == 0 or any outer in spans {
    identical(outer.key, span.key)
      and outer.depth == 0
      and is_nested(span, outer)
      and outer.end == span.end
  }
}

// The span ends exactly `max_length` after its own start, or that of a span around it.
pub spec fn has_run_too_long<K: Owned>(span: Span<K>, spans: [Span<K>], policy: Policy) -> Bool {
  policy.max_length == span.end.at - span.start.at or any outer in spans {
    identical(outer.key, span.key)
      and is_nested(span, outer)
      and outer.end == span.end
      and policy.max_length == outer.end.at - outer.start.at
  }
}

// A span of the key used an event at `last_used`, and none used a later one up to `until`.
pub spec fn is_last_used<K: Owned>(
  key: K,
  spans: [Span<K>],
  last_used: Moment,
  until: Moment,
) -> Bool {
  (any span in spans {
    identical(span.key, key) and has_event_at(span.events, last_used)
  })
    and every span in spans {
      if identical(span.key, key) {
        every event in span.events { not (last_used < event.at <= until) }
      }
    }
}

pub spec fn has_event_at(events: [Event], at: Moment) -> Bool {
  any event in events { event.at == at }
}

// Each of a key's events went where it belongs. `log` has them all.
pub spec fn agrees_with_log<K: Owned>(
  pairing: Pairing<K>,
  key: K,
  log: [Event],
  period: Period,
  policy: Policy,
) -> Bool {
  (every span in pairing.spans {
    if identical(span.key, key) {
      are_in_sequence(span.events)
        and (span.end.basis != :restart or any start in log { is_restarted_by(span, start) })
        and every other in pairing.spans { used_as_innermost(span, other, log, policy) }
    }
  })
    and every odd in pairing.anomalies {
      if log.has(odd.event) {
        is_rightly_rejected(odd, key, pairing.spans, log, period, policy)
          and (odd.reason != :never_stopped
            or lasted_to_end(odd.event, key, pairing.spans, log, period, policy))
          and every later in pairing.anomalies {
            not log.has(later.event) or are_consistent(odd, later, policy)
          }
      }
    }
}

// The span had begun and not yet ended when this event of its key came. `log` has the key's events.
pub spec fn was_open_for<K: Owned>(
  span: Span<K>,
  event: Event,
  log: [Event],
  policy: Policy,
) -> Bool {
  had_begun(span.start, span.events, event) and not had_ended(span, event, log, policy)
}

// An event at the very moment of an assumed start may belong to the span before.
pub spec fn had_begun(start: Boundary, events: [Event], event: Event) -> Bool {
  start.basis == :period_edge
    or start.at < event.at
    or (events.first() is some(first) and first.precedes(event))
}

// A timeout still takes an event at its very moment, unless it has given way to a start by then.
pub spec fn had_ended<K: Owned>(span: Span<K>, event: Event, log: [Event], policy: Policy) -> Bool {
  match span.end.basis {
    :observed => every own in span.events { not event.precedes(own) }
    :restart => had_started_again(span, event, log)
    :timeout => span.end.at < event.at
      or (gives_way_to_start(span, policy) and had_started_again(span, event, log))
    :period_edge | :last_event | :assumed => false
  }
}

// The event is a start at the span's end, or comes after one.
pub spec fn had_started_again<K: Owned>(span: Span<K>, event: Event, log: [Event]) -> Bool {
  any start in log { is_restarted_by(span, start) and not event.precedes(start) }
}

// The span's timeout goes before a start at that very moment. For a nested span, that's decided by
// the outermost, which `times_out_with_outermost` requires to be in the result.
pub spec fn gives_way_to_start<K: Owned>(span: Span<K>, policy: Policy) -> Bool {
  policy.second_start != :restart
    and (span.depth > 0 or policy.max_length == span.end.at - span.start.at)
}

// No span of the anomaly's key could have used it. A doubled pause or resume would have left the
// innermost open span as it was, and any other anomaly came while none of the spans was open.
pub spec fn is_rightly_rejected<K: Owned>(
  odd: Anomaly,
  key: K,
  spans: [Span<K>],
  log: [Event],
  period: Period,
  policy: Policy,
) -> Bool {
  opaque
  is_in_no_span = every span in spans {
    not (identical(span.key, key) and was_open_for(span, odd.event, log, policy))
  }

  match odd.reason {
    :outside_period => true
    :already_paused | :not_paused => every span in spans {
      if identical(span.key, key) and was_open_for(span, odd.event, log, policy) {
        changes_nothing(odd, span.events) or had_inner_span(span, spans, odd.event, log, policy)
      }
    }
    :not_started => is_in_no_span and not shows_presumed_span(odd.event, key, spans, period, policy)
    :never_stopped => is_in_no_span and odd.event.role != :stop
  }
}

// The policy presumes spans, no span of the key came earlier, and no timeout has run out.
pub spec fn shows_presumed_span<K: Owned>(
  event: Event,
  key: K,
  spans: [Span<K>],
  period: Period,
  policy: Policy,
) -> Bool {
  policy.orphaned_stop == :from_period_start
    and policy.allows_length(period.from, event.at)
    and policy.allows_silence(period.from, event.at)
    and every span in spans {
      not (identical(span.key, key) and span.events[0].precedes(event))
    }
}

// The span that had this event was still open at the period's end. No timeout had run out, and
// only a nested span could begin after it.
pub spec fn lasted_to_end<K: Owned>(
  dropped: Event,
  key: K,
  spans: [Span<K>],
  log: [Event],
  period: Period,
  policy: Policy,
) -> Bool {
  (any recent in log {
    recent.at <= period.to and policy.is_running_at(dropped.at, recent.at, period.to)
  })
    and every span in spans {
      if identical(span.key, key) and policy.second_start != :nest {
        every event in span.events { not dropped.precedes(event) }
      }
    }
}

// A span that's dropped was open to the period's end, so no later event of its key lacks a start,
// and none restarted it.
pub spec fn are_consistent(earlier: Anomaly, later: Anomaly, policy: Policy) -> Bool {
  is_restart = later.reason == :never_stopped
    and later.event.role == :start
    and policy.second_start == :restart
  not (earlier.reason == :never_stopped
    and earlier.event.precedes(later.event)
    and (later.reason == :not_started or is_restart))
}

// When `user` got each of its events, `other` wasn't open, or was around it.
pub spec fn used_as_innermost<K: Owned>(
  user: Span<K>,
  other: Span<K>,
  log: [Event],
  policy: Policy,
) -> Bool {
  not identical(user.key, other.key) or user.events == other.events or every event in user.events {
    not was_open_for(other, event, log, policy) or other.depth < user.depth
  }
}

pub spec fn is_doubled(odd: Anomaly) -> Bool { odd.reason is :already_paused | :not_paused }

// The span that has these events was already in the state that the anomaly asked for.
pub spec fn changes_nothing(odd: Anomaly, events: [Event]) -> Bool {
  opaque
  latest = events.last_where(event => event.precedes(odd.event) and event.role is :pause | :resume)
  (latest?.role == :pause) == (odd.reason == :already_paused)
}

// Given that `span` was open for the event, so was a deeper one. Those that time out together stay
// open until the same event.
pub spec fn had_inner_span<K: Owned>(
  span: Span<K>,
  spans: [Span<K>],
  event: Event,
  log: [Event],
  policy: Policy,
) -> Bool {
  was_any_open(span.key, spans, span.depth + 1, event, log, policy) or any inner in spans {
    identical(inner.key, span.key)
      and inner.depth > span.depth
      and inner.end == span.end
      and span.end.basis == :timeout
      and had_begun(inner.start, inner.events, event)
  }
}

// A span of the key, at least this deep, was open for the event.
pub spec fn was_any_open<K: Owned>(
  key: K,
  spans: [Span<K>],
  depth: Int,
  event: Event,
  log: [Event],
  policy: Policy,
) -> Bool {
  any span in spans {
    identical(span.key, key) and span.depth >= depth and was_open_for(span, event, log, policy)
  }
}

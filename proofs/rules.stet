// What the rules say about a span stays true as the list around it grows or is sorted.
part of rules

// `after` has all of the spans in `before`. Any others are of other keys, or are too late to matter
// to this one, as they all are if it ran too long.
pub spec fn adds_only_later<K: Owned>(
  span: Span<K>,
  before: [Span<K>],
  after: [Span<K>],
  policy: Policy,
) -> Bool {
  (every was in before {
    any kept in after { identical(kept, was) }
  })
    and every other in after {
      (any was in before { identical(was, other) })
        or not identical(other.key, span.key)
        or span.end.basis is :observed | :restart
        or (span.end.basis == :timeout
          and (has_run_too_long(span, before, policy)
            or every event in other.events { span.end.at < event.at }))
    }
}

pub proof fn timing_is_kept<K: Owned>(
  span: Span<K>,
  before: [Span<K>],
  after: [Span<K>],
  period: Period,
  policy: Policy,
) {
  about is_well_timed(span, before, period, policy), is_well_timed(span, after, period, policy)

  require is_well_timed(span, before, period, policy), adds_only_later(span, before, after, policy)

  claim is_well_timed(span, after, period, policy)

  if span.end.basis is :period_edge | :last_event
      or (span.end.basis == :timeout and not has_run_too_long(span, before, policy)) {
    until = if span.end.basis == :timeout { span.end.at } else { period.to }
    prove every last_used: Moment {
      if is_last_used(span.key, before, last_used, until) {
        is_last_used(span.key, after, last_used, until)
      }
    }
  }
}

pub spec fn are_well_timed<K: Owned>(spans: [Span<K>], period: Period, policy: Policy) -> Bool {
  every span in spans { is_well_timed(span, spans, period, policy) }
}

pub proof fn other_keys_keep_timing<K: Owned>(
  a: [Span<K>],
  b: [Span<K>],
  period: Period,
  policy: Policy,
) {
  require are_well_timed(a, period, policy), are_well_timed(b, period, policy)
  require every x in a {
    every y in b { not identical(x.key, y.key) }
  }

  claim are_well_timed(a + b, period, policy)
}

pub proof fn sorting_keeps_timing<K: Owned>(
  before: [Span<K>],
  after: [Span<K>],
  period: Period,
  policy: Policy,
) {
  require are_well_timed(before, period, policy), is_permutation(after, before)
  claim are_well_timed(after, period, policy)
}

// Each span of this key that's in `a` is in `b` too.
pub spec fn has_spans_of<K: Owned>(key: K, a: [Span<K>], b: [Span<K>]) -> Bool {
  every span in a {
    if identical(span.key, key) {
      any kept in b { identical(kept, span) }
    }
  }
}

pub proof fn rejection_is_kept<K: Owned>(
  odd: Anomaly,
  key: K,
  before: [Span<K>],
  after: [Span<K>],
  log: [Event],
  period: Period,
  policy: Policy,
) {
  about is_rightly_rejected(odd, key, before, log, period, policy),
    is_rightly_rejected(odd, key, after, log, period, policy)

  require is_rightly_rejected(odd, key, before, log, period, policy)
  require has_spans_of(key, before, after), has_spans_of(key, after, before)

  claim is_rightly_rejected(odd, key, after, log, period, policy)
}

// This span, which is one of `spans`, couldn't have used the event either.
pub spec fn had_no_use_for<K: Owned>(
  span: Span<K>,
  odd: Anomaly,
  spans: [Span<K>],
  log: [Event],
  policy: Policy,
) -> Bool {
  odd.reason == :outside_period
    or not was_open_for(span, odd.event, log, policy)
    or (is_doubled(odd)
      and (changes_nothing(odd, span.events)
        or had_inner_span(span, spans, odd.event, log, policy)))
}

pub proof fn new_spans_keep_rejection<K: Owned>(
  odd: Anomaly,
  key: K,
  before: [Span<K>],
  after: [Span<K>],
  log: [Event],
  period: Period,
  policy: Policy,
) {
  require is_rightly_rejected(odd, key, before, log, period, policy)
  require has_spans_of(key, before, after)
  require every span in after {
    (any was in before { identical(was, span) }) or had_no_use_for(span, odd, after, log, policy)
  }

  claim is_rightly_rejected(odd, key, after, log, period, policy)
}

// An open span's state is that of its latest pause or resume.
pub proof fn doubling_changes_nothing(span: OpenSpan, odd: Anomaly) {
  about changes_nothing(odd, span.events)

  require not span.events.is_empty() and span.is_up_to(odd.event.at)
  require every event in span.events { event.precedes(odd.event) }

  claim changes_nothing(odd, span.events) == (span.is_paused == (odd.reason == :already_paused))
}

pub proof fn later_events_change_nothing(odd: Anomaly, before: [Event], after: [Event]) {
  about changes_nothing(odd, before), changes_nothing(odd, after)

  require after.size == before.size + 1 and after[..before.size] == before
  require odd.event.precedes(after[before.size])

  claim changes_nothing(odd, after) == changes_nothing(odd, before)
}

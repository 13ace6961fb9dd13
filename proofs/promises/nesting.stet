// What the lemmas about totals and joined days need to know of the spans that pairing gives.
part of proved

proof fn pairing_gives_nested_runs(log: [Line], period: Period, policy: Policy) {
  spec pairing = pair_any_log(log, period, policy)
  claim are_nested_runs_of(pairing.spans, log, period)
  claim every span in pairing.spans { span.depth == 0 or policy.second_start == :nest }
  claim every span in pairing.spans { agrees_with_last_used(span, pairing.spans) }

  spans_are_nested(pairing, policy)
  prove every inner in pairing.spans {
    every its_log: List<Event> {
      if rules.agrees_with_log(pairing, inner.key, its_log, period, policy) {
        every outer in pairing.spans { is_deeper_if_later(outer, inner) }
      }
    }
  }

  prove every span in pairing.spans { agrees_with_last_used(span, pairing.spans) } by {
    timing_gives_last_used(span, pairing.spans, period, policy)
  }
}

// Each span is a run of the log, and two of a key that are open together are nested.
spec fn are_nested_runs_of(all: [Span<Int>], log: [Line], period: Period) -> Bool {
  (every span in all { is_run_of(span, log, period) })
    and (every a in all {
      every b in all { a.key != b.key or are_apart_or_nested(a, b) }
    })
    and are_deeper_if_later(all)
}

// The span is in the period and uses lines of the log. If it's nested, those include its start.
spec fn is_run_of(span: Span<Int>, log: [Line], period: Period) -> Bool {
  span.is_within(period)
    and are_in_sequence(span.events)
    and (span.start.is_observed() or span.depth == 0)
    and every event in span.events {
      log.has(Line { key: span.key, at: event.at, role: event.role })
    }
}

spec fn are_deeper_if_later(all: [Span<Int>]) -> Bool {
  every outer in all {
    every inner in all { is_deeper_if_later(outer, inner) }
  }
}

// A span that never stopped is around any other of its key that has an event after its start.
spec fn is_deeper_if_later(outer: Span<Int>, inner: Span<Int>) -> Bool {
  if outer.key == inner.key
      and outer.end.basis is :period_edge | :last_event
      and outer.start.at < inner.events[inner.events.size - 1].at
      and not identical(outer, inner) {
    outer.depth < inner.depth
  } else {
    true
  }
}

spec fn are_apart_or_nested(a: Span<Int>, b: Span<Int>) -> Bool {
  identical(a, b)
    or a.end.at <= b.start.at
    or b.end.at <= a.start.at
    or rules.ran_inside(a, b)
    or rules.ran_inside(b, a)
}

spec fn are_well_nested(own: [Span<Int>]) -> Bool {
  every a in own {
    every b in own { are_apart_or_nested(a, b) }
  }
}

proof fn spans_are_nested(pairing: Pairing<Int>, policy: Policy) {
  require rules.overlap_only_by_nesting(pairing.spans, policy)
  require every span in pairing.spans { pairing.uses(span.events[0]) == 1 }
  claim every a in pairing.spans {
    every b in pairing.spans { a.key != b.key or are_apart_or_nested(a, b) }
  }
}

// A span that was left open ends at its `last_used` exactly if a span of its key has an event
// there. So in one pairing, any start at that moment is nested in it.
spec fn agrees_with_last_used(span: Span<Int>, all: [Span<Int>]) -> Bool {
  span.is_left_open_at_last_used
    == (span.end.basis is :period_edge | :last_event and any other in all {
      other.key == span.key and rules.has_event_at(other.events, span.end.at)
    })
}

proof fn timing_gives_last_used(span: Span<Int>, all: [Span<Int>], period: Period, policy: Policy) {
  require rules.is_well_timed(span, all, period, policy)
  require every other in all { other.is_within(period) }
  claim agrees_with_last_used(span, all)
}

proof fn key_has_nested_runs(all: [Span<Int>], log: [Line], period: Period, key: Int) {
  require are_nested_runs_of(all, log, period)

  spec own = spans_of(all, key)
  claim are_well_nested(own) and are_deeper_if_later(own)
  claim every span in own {
    span.key == key and span.is_within(period) and (span.start.is_observed() or span.depth == 0)
  }
}

proof fn deepest_is_innermost(own: [Span<Int>], now: Moment) {
  require are_well_nested(own)
  claim if any span in own { is_open_at(span, now) } {
    any span in own { is_innermost(span, own, now) }
  }

  deepest_exists(own, now)
}

proof fn deepest_exists(own: [Span<Int>], now: Moment) {
  claim if any span in own { is_open_at(span, now) } {
    any span in own {
      is_open_at(span, now)
        and every other in own { not is_open_at(other, now) or other.depth <= span.depth }
    }
  }

  if not own.is_empty() { deepest_exists(own[..own.size - 1], now) }
}

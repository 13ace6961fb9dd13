// What a key's spans say about each moment. The claims on `total` are written in these terms, and
// none of this is compiled. `spans` is always the spans of one key.

import ./event { is_paused_at }
import ./period { Period }
import ./rules { is_nested }
import ./span { Span }

// What a key was doing. The Bool says whether that's inferred.
pub spec type State = idle | active(Bool) | paused(Bool)

pub spec fn is_open_at<K: Owned>(span: Span<K>, now: Moment) -> Bool {
  span.start.at <= now < span.end.at
}

// The key is idle if none of its spans is open, and otherwise the innermost one decides.
pub spec fn is_state_at<K: Owned>(state: State, spans: [Span<K>], now: Moment) -> Bool {
  (state == :idle) == (not any span in spans { is_open_at(span, now) }) and every span in spans {
    not is_innermost(span, spans, now) or state == state_in(span, spans, now)
  }
}

pub spec fn is_innermost<K: Owned>(span: Span<K>, spans: [Span<K>], now: Moment) -> Bool {
  is_open_at(span, now) and every other in spans {
    not is_open_at(other, now) or identical(other, span) or is_nested(span, other)
  }
}

// The state of the key, if `span` decides it.
pub spec fn state_in<K: Owned>(span: Span<K>, spans: [Span<K>], now: Moment) -> State {
  is_inferred = is_before_own_events(span, now)
    or (is_after_own_events(span, now)
      and not any inner in spans { starts_inside(inner, span, now) })
  if is_paused_at(span.events, now) { :paused(is_inferred) } else { :active(is_inferred) }
}

pub spec fn is_before_own_events<K: Owned>(span: Span<K>, now: Moment) -> Bool {
  not span.start.is_observed() and now < span.events[0].at
}

pub spec fn is_after_own_events<K: Owned>(span: Span<K>, now: Moment) -> Bool {
  not span.end.is_observed() and span.events[span.events.size - 1].at <= now
}

// `inner` starts after `now`, while `outer` is still open. Spans that were nested by `now` have no
// later event, or they'd be open and `outer` wouldn't decide. If `outer` ends after its
// `last_used`, one that starts at that end is from a later pairing.
pub spec fn starts_inside<K: Owned>(inner: Span<K>, outer: Span<K>, now: Moment) -> Bool {
  now < inner.start.at and match outer.end.basis {
    :observed | :restart | :timeout | :assumed => inner.start.at < outer.end.at
    :period_edge | :last_event => inner.start.at < outer.end.at
      or (inner.start.at == outer.end.at and outer.is_left_open_at_last_used)
  }
}

// How many of the spans have an end of this kind that counts for the window.
pub spec fn count_ends<K: Owned>(
  spans: [Span<K>],
  is_observed: Bool,
  window: Period,
  period: Period,
) -> Int {
  spans.count(
    span => span.end.is_observed() == is_observed and counts_for(span.end.at, window, period)
  )
}

pub spec fn counts_for(end: Moment, window: Period, period: Period) -> Bool {
  if end == period.from { window.from <= end < window.to } else { window.from < end <= window.to }
}

// For spans in the order that they opened, the last that's open decides.
pub spec fn state_by_order<K: Owned>(spans: [Span<K>], now: Moment) -> State {
  opaque
  position = spans.find_last_where(span => is_open_at(span, now)) else return :idle
  state_in(spans[position], spans, now)
}

pub spec fn are_by_start<K: Owned>(spans: [Span<K>]) -> Bool {
  every j, span in spans {
    every i in 0..j { spans[i].start.at <= span.start.at }
  }
}

pub proof fn order_finds_innermost<K: Owned>(spans: [Span<K>], sorted: [Span<K>]) {
  require is_permutation(sorted, spans)
  require every j, span in sorted {
    every i in 0..j {
      (sorted[i].start.at, sorted[i].depth) <= (span.start.at, span.depth)
    }
  }

  claim every now: Moment { is_state_at(state_by_order(sorted, now), spans, now) }
}

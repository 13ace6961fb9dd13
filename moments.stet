// What a key's spans say about each moment. The claims on `total` are written in these terms, and
// none of this is compiled. `spans` is always the spans of one key.

import ./span { Span, is_paused_at }

// What a key was doing. The Bool says whether that's inferred.
pub type State = idle | active(Bool) | paused(Bool)

pub spec fn is_open_at<K: Owned>(span: Span<K>, now: Moment) -> Bool {
  span.start.at <= now < span.end.at
}

// The state of the key, if `span` decides it.
pub spec fn state_in<K: Owned>(span: Span<K>, spans: [Span<K>], now: Moment) -> State {
  is_inferred = is_before_first_event(span, now)
    or (is_after_last_event(span, now)
      and not any inner in spans { starts_inside(inner, span, now) })
  if is_paused_at(span.events, now) { :paused(is_inferred) } else { :active(is_inferred) }
}

pub spec fn is_before_first_event<K: Owned>(span: Span<K>, now: Moment) -> Bool {
  not span.start.is_observed() and now < span.events[0].at
}

pub spec fn is_after_last_event<K: Owned>(span: Span<K>, now: Moment) -> Bool {
  not span.end.is_observed() and span.events[span.events.size - 1].at <= now
}

// `inner` starts after `now`, while `outer` is still open. Spans that were nested by `now` have no
// later event, or they'd be open and `outer` wouldn't decide.
pub spec fn starts_inside<K: Owned>(inner: Span<K>, outer: Span<K>, now: Moment) -> Bool {
  now < inner.start.at and match outer.end.basis {
    :observed | :restart | :timeout => inner.start.at < outer.end.at
    :period_edge | :last_event => inner.start.at <= outer.end.at
  }
}

// For spans in the order that they opened, the last that's open decides.
pub spec fn state_by_order<K: Owned>(spans: [Span<K>], now: Moment) -> State {
  opaque
  position = spans.find_last_where(span => is_open_at(span, now)) else return :idle
  state_in(spans[position], spans, now)
}

pub spec fn are_by_start<K: Owned>(spans: [Span<K>]) -> Bool {
  every j, span in spans {
    every i in 0..j { spans[i].start.at <= span.start.at }
  }
}

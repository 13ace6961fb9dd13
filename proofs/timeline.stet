// Why the sweep in `Timeline.of` gives each moment to the right span.
part of timeline

// `open` is in order, and has each of the first `count` spans that ends after `from`.
spec fn has_open_spans<K: Owned>(open: [Size], spans: [Span<K>], count: Int, from: Moment) -> Bool {
  (every j, position in open {
    position < count and every i in 0..j { open[i] < position }
  })
    and every i, span in spans {
      i >= count or span.end.at <= from or any position in open { position == i }
    }
}

spec fn state_given<K: Owned>(span: Span<K>, heard: Moment, now: Moment) -> State {
  is_inferred = not (span.events[0].at <= now < heard)
  if is_paused_at(span.events, now) { :paused(is_inferred) } else { :active(is_inferred) }
}

// `now` is before the start of any span but the first `count`.
spec fn is_before_rest<K: Owned>(spans: [Span<K>], count: Int, now: Moment) -> Bool {
  if spans.get(count) is some(next) { now < next.start.at } else { true }
}

proof fn last_open_decides<K: Owned>(open: [Size], spans: [Span<K>], count: Int, from: Moment) {
  require 0 < count <= spans.size and are_by_start(spans) and spans[count - 1].start.at <= from
  require not open.is_empty() and has_open_spans(open, spans, count, from)

  spec position = open[open.size - 1]
  spec span = spans[position]
  spec heard = if count < spans.size and span.takes_in(spans[count].start.at) {
    spans[count].start.at
  } else {
    span.last_heard()
  }

  claim every now: Moment {
    if from <= now < span.end.at and is_before_rest(spans, count, now) {
      state_by_order(spans, now) == state_given(span, heard, now)
    }
  } by {
    prove spans.find_last_where(other => is_open_at(other, now)) == position
    unfold state_by_order(spans, now)
  }
}

proof fn none_open_is_idle<K: Owned>(open: [Size], spans: [Span<K>], count: Int, from: Moment) {
  require 0 <= count <= spans.size
    and are_by_start(spans)
    and has_open_spans(open, spans, count, from)
  claim every now: Moment {
    if open.is_empty() and from <= now and is_before_rest(spans, count, now) {
      state_by_order(spans, now) == :idle
    }
  } by {
    unfold state_by_order(spans, now)
  }
}

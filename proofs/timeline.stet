// Why the sweep in `Timeline.of` gives each moment to the right span, and why the figures
// that are read from a timeline add up.
part of timeline

// `open` is in order, and has each of the first `count` spans that ends after `from`.
spec fn has_open_spans<K: Owned>(open: [Size], spans: [Span<K>], count: Int, from: Moment) -> Bool {
  (every j, position in open {
    position < count and every i in 0..j { open[i] < position }
  })
    and every i, span in spans {
      i >= count or span.end.at <= from or any position in open { position == i }
    }
}

spec fn state_given<K: Owned>(span: Span<K>, last_used: Moment, now: Moment) -> State {
  is_inferred = not (span.events[0].at <= now < last_used)
  if is_paused_at(span.events, now) { :paused(is_inferred) } else { :active(is_inferred) }
}

// `now` is before the start of any span but the first `count`.
spec fn is_before_rest<K: Owned>(spans: [Span<K>], count: Int, now: Moment) -> Bool {
  if spans.get(count) is some(next) { now < next.start.at } else { true }
}

proof fn last_open_decides<K: Owned>(open: [Size], spans: [Span<K>], count: Int, from: Moment) {
  require 0 < count <= spans.size and are_by_start(spans) and spans[count - 1].start.at <= from
  require not open.is_empty() and has_open_spans(open, spans, count, from)

  spec position = open[open.size - 1]
  spec span = spans[position]
  spec last_used = if count < spans.size and takes_in(span, spans[count].start.at) {
    spans[count].start.at
  } else {
    span.last_own_event_at()
  }

  claim every now: Moment {
    if from <= now < span.end.at and is_before_rest(spans, count, now) {
      state_by_order(spans, now) == state_given(span, last_used, now)
    }
  }
}

proof fn none_open_is_idle<K: Owned>(open: [Size], spans: [Span<K>], count: Int, from: Moment) {
  require 0 <= count <= spans.size
    and are_by_start(spans)
    and has_open_spans(open, spans, count, from)
  claim every now: Moment {
    if open.is_empty() and from <= now and is_before_rest(spans, count, now) {
      state_by_order(spans, now) == :idle
    }
  }
}

// Each figure is the difference between two running totals.
pub spec fn Timeline.gives(self, figures: Figures, window: Period, period: Period) -> Bool {
  from = min(max(window.from, period.from), period.to)
  to = min(max(window.to, period.from), period.to)
  figures.fills(window)
    and figures.active.micros() == growth(@active.all, from, to)
    and figures.paused.micros() == growth(@paused.all, from, to)
    and figures.inferred_active.micros() == growth(@active.inferred, from, to)
    and figures.inferred_paused.micros() == growth(@paused.inferred, from, to)
    and figures.unobserved.micros() == window.length().micros() - (to.micros() - from.micros())
    and figures.observed_ends
      == ends_before(@observed_ends, window.to, period)
        - ends_before(@observed_ends, window.from, period)
    and figures.inferred_ends
      == ends_before(@inferred_ends, window.to, period)
        - ends_before(@inferred_ends, window.from, period)
}

spec fn growth(coverage: Coverage, from: Moment, to: Moment) -> Int {
  coverage.total_by(to) - coverage.total_by(from)
}

spec fn ends_before(ends: [Moment], border: Moment, period: Period) -> Int {
  ends.count(end => counts_before(end, border, period))
}

proof fn totals_are_bounded(timeline: Timeline, from: Moment, to: Moment) {
  require from <= to
  decreases to.micros() - from.micros()

  spec active = growth(timeline.active.all, from, to)
  spec paused = growth(timeline.paused.all, from, to)
  claim 0 <= growth(timeline.active.inferred, from, to) <= active
  claim 0 <= growth(timeline.paused.inferred, from, to) <= paused
  claim active + paused <= to.micros() - from.micros()

  if from < to {
    totals_are_bounded(timeline, from, to - 1us)
    totals_count_moment(timeline, to - 1us, to)
  }
}

proof fn totals_count_moment(timeline: Timeline, now: Moment, next: Moment) {
  require next - now == 1us

  spec state = timeline.state_at(now)
  claim growth(timeline.active.all, now, next) == Int(state is :active(_))
  claim growth(timeline.paused.all, now, next) == Int(state is :paused(_))
  claim growth(timeline.active.inferred, now, next) == Int(state is :active(true))
  claim growth(timeline.paused.inferred, now, next) == Int(state is :paused(true))

  // Each of the four running totals grows by one for a moment that it has. A prune keeps only the
  // first of these steps, so put the others back.
  counts_each_moment(timeline.active.all, now, next)
  counts_each_moment(timeline.paused.all, now, next)
  counts_each_moment(timeline.active.inferred, now, next)
  counts_each_moment(timeline.paused.inferred, now, next)
}

spec fn are_ends_of<K: Owned>(ends: [Moment], spans: [Span<K>], is_observed: Bool) -> Bool {
  every window: Period {
    every period: Period {
      ends.count(end => counts_for(end, window, period))
        == count_ends(spans, is_observed, window, period)
    }
  }
}

pub spec fn Timeline.has_ends_of<K: Owned>(self, spans: [Span<K>]) -> Bool {
  are_ends_of(@observed_ends, spans, true) and are_ends_of(@inferred_ends, spans, false)
}

pub spec fn Timeline.is_of<K: Owned>(self, spans: [Span<K>]) -> Bool {
  opaque
  @has_ends_of(spans) and every now: Moment { is_state_at(@state_at(now), spans, now) }
}

pub proof fn figures_follow_spans<K: Owned>(
  timeline: Timeline,
  spans: [Span<K>],
  figures: Figures,
  window: Period,
  period: Period,
) {
  require timeline.is_of(spans) and timeline.gives(figures, window, period)
  claim figures.follow(spans, window, period)

  ends_are_between(timeline.observed_ends, window, period)
  ends_are_between(timeline.inferred_ends, window, period)
  if window.length() == 1us and period.from <= window.from < period.to {
    totals_count_moment(timeline, window.from, window.to)
    prove is_state_at(timeline.state_at(window.from), spans, window.from)
    prove figures.is_one_moment_of(timeline.state_at(window.from))
  }
}

proof fn ends_are_between(ends: [Moment], window: Period, period: Period) {
  claim ends_before(ends, window.to, period) - ends_before(ends, window.from, period)
    == ends.count(end => counts_for(end, window, period))
}

pub proof fn wider_window_shows_run(
  timeline: Timeline,
  window: Period,
  whole: Period,
  period: Period,
) {
  require whole.from <= window.from and window.to <= whole.to
  claim if timeline.has_run(window, period) { timeline.has_run(whole, period) }

  // The rest of the wider window is in two parts, and no figure of either is negative.
  spec before = Period { from: whole.from, to: window.from }
  spec after = Period { from: window.to, to: whole.to }
  prove timeline.gives(timeline.figures(before, period), before, period)
  prove timeline.gives(timeline.figures(after, period), after, period)
  ends_are_between(timeline.observed_ends, before, period)
  ends_are_between(timeline.observed_ends, after, period)
  ends_are_between(timeline.inferred_ends, before, period)
  ends_are_between(timeline.inferred_ends, after, period)  // That's both kinds, in both parts.
}

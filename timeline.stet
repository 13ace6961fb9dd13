// What one key was doing at each moment, with its nested spans flattened.

import ./coverage { Coverage }
import ./span { Period, Span }

// A key's totals in a window. The first four add up to the window's length.
pub data Figures {
  active: Duration = 0s,
  paused: Duration = 0s,
  // None of its spans was open.
  idle: Duration = 0s,
  // It's outside the log's period, so nobody knows.
  unobserved: Duration = 0s,
  // How much of `active` and of `paused` rests on a start or an end that was inferred.
  inferred_active: Duration = 0s,
  inferred_paused: Duration = 0s,
  // How many of its spans ended, at any depth.
  observed_ends: Int = 0,
  inferred_ends: Int = 0,
}

// It has any active time, paused time or end.
internal fn Figures.shows_run(self) -> Bool {
  @active > 0s or @paused > 0s or @observed_ends > 0 or @inferred_ends > 0
}

pub type Timeline {
  active: Time = Time {},
  paused: Time = Time {},
  // When its spans ended, in order.
  observed_ends: List<Moment> = [],
  inferred_ends: List<Moment> = [],
}

// One kind of time, and the part of it that was inferred.
type Time { all: Coverage = Coverage.empty(), inferred: Coverage = Coverage.empty() }

internal fn Timeline.empty() -> Timeline { Timeline {} }

// The spans are all of one key, in order of their starts and then of their depths.
internal fn Timeline.of<K: Owned>(spans: [Span<K>]) -> Timeline {
  var timeline = Timeline {
    observed_ends: ends_of(spans, is_observed: true),
    inferred_ends: ends_of(spans, is_observed: false),
  }

  // These are the positions of the spans that may still be open, with the innermost last.
  var open = List<Size>()
  for index, span in spans {
    open.push(index)

    // This shares out the time from this span's start to the next one's.
    var from = span.start.at
    while open.last() is some(position) {
      innermost = spans[position]
      if spans.get(index + 1) is some(next) and innermost.takes_in(next.start.at) {
        timeline.add(innermost, from, next.start.at, heard: next.start.at)
        break
      }

      timeline.add(innermost, from, innermost.end.at, heard: innermost.last_heard())
      from = max(from, innermost.end.at)
      _ = open.pop()
    }
  }

  timeline
}

fn ends_of<K: Owned>(spans: [Span<K>], is_observed: Bool) -> List<Moment> {
  var ends = List<Moment>()
  for span in spans {
    if span.end.is_observed() == is_observed { ends.push(span.end.at) }
  }

  ends.sort()
  ends
}

// Lets a span decide the time between `from` and `to`. The log shows that it lasted until `heard`.
fn Timeline.add<K: Owned>(edit self, span: Span<K>, from: Moment, to: Moment, heard: Moment) {
  @active.add(span.active, from, to, span.first_heard(), heard)
  @paused.add(span.paused, from, to, span.first_heard(), heard)
}

// Whatever is before `first` or after `last` is inferred. That's nothing at a start or an end that
// was observed, since it has an event of its own.
fn Time.add(edit self, stretches: [Period], from: Moment, to: Moment, first: Moment, last: Moment) {
  @all.add(stretches, from, to)
  @inferred.add(stretches, from, min(to, first))
  @inferred.add(stretches, max(from, last), to)
}

// `period` is the time that the log covers.
internal fn Timeline.figures(self, window: Period, period: Period) -> Figures {
  // This is the part of the window that's in the period. It takes no time if there's none.
  from = max(window.from, period.from)
  seen = Period { from, to: max(from, min(window.to, period.to)) }
  (active, paused) = (@active.all.time_in(seen), @paused.all.time_in(seen))
  Figures {
    active,
    paused,
    idle: seen.length() - active - paused,
    unobserved: window.length() - seen.length(),
    inferred_active: @active.inferred.time_in(seen),
    inferred_paused: @paused.inferred.time_in(seen),
    observed_ends: ends_in(@observed_ends, window, period),
    inferred_ends: ends_in(@inferred_ends, window, period),
  }
}

fn ends_in(ends: [Moment], window: Period, period: Period) -> Int {
  ends.partition_point(end => counts_before(end, window.to, period))
    - ends.partition_point(end => counts_before(end, window.from, period))
}

// An end on a border belongs to the time before it, unless that's where the log begins.
fn counts_before(end: Moment, border: Moment, period: Period) -> Bool {
  end < border or (end == border and border != period.from)
}

// What one key was doing at each moment, with its nested spans flattened.

import ./coverage { Coverage }
import ./span { Period, Span }

// A key's totals in a window. The first four add up to the window's length.
pub data Figures {
  active: Duration = 0s,
  paused: Duration = 0s,
  // None of its spans was open.
  idle: Duration = 0s,
  // It's outside the log's period, so nobody knows.
  unobserved: Duration = 0s,
}

pub type Timeline { active: Coverage = Coverage.empty(), paused: Coverage = Coverage.empty() }

internal fn Timeline.empty() -> Timeline { Timeline {} }

// The spans are all of one key, in order of their starts and then of their depths.
internal fn Timeline.of<K: Owned>(spans: [Span<K>]) -> Timeline {
  // `open` has the positions of the spans that may still be open, with the innermost last.
  var timeline = Timeline {}, open = List<Size>()
  for index, span in spans {
    open.push(index)

    // This shares out the time from this span's start to the next one's.
    var from = span.start.at
    while open.last() is some(position) {
      innermost = spans[position]
      if spans.get(index + 1) is some(next) and next.start.at < innermost.end.at {
        timeline.add(innermost, from, next.start.at)
        break
      }

      timeline.add(innermost, from, innermost.end.at)
      from = max(from, innermost.end.at)
      _ = open.pop()
    }
  }

  timeline
}

// Lets a span decide the time between `from` and `to`.
fn Timeline.add<K: Owned>(edit self, span: Span<K>, from: Moment, to: Moment) {
  @active.add(span.active, from, to)
  @paused.add(span.paused, from, to)
}

// `period` is the time that the log covers.
internal fn Timeline.figures(self, window: Period, period: Period) -> Figures {
  observed = max(0s, min(window.to, period.to) - max(window.from, period.from))
  (active, paused) = (@active.time_in(window), @paused.time_in(window))
  Figures {
    active,
    paused,
    idle: observed - active - paused,
    unobserved: window.length() - observed,
  }
}

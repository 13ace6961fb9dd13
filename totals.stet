// Each key's totals in the caller's windows.

import ./moments
import ./search { Candidate }
import ./span { Period, Span }
import ./timeline { Figures, Timeline, figures_follow_spans }

// One key's totals in one window. `window` is a position in the caller's list of windows.
pub data Row<K: Owned> { window: Size, key: K, figures: Figures }

pub type Totals<K: Key + Copy + Owned> {
  // There's one for each window and key that has any active time, paused time or end. They're in
  // the order of the windows, and then of the keys' first spans.
  pub readonly rows: List<Row<K>>,
  period: Period,
  // These are in the order of the keys' first spans.
  timelines: Map<K, Timeline>,
}

internal fn Totals.of(spans: [Span<K>], period: Period, windows: [Period]) -> Totals<K> {
  claim every key: K {
    every window: Period {
      result.figures(key, window).follow(spans_of(spans, key), window, period)
    }
  } by {
    figures_follow_spans(
      result.timeline(key),
      spans_of(spans, key),
      result.figures(key, window),
      window,
      period,
    )
  }

  timelines = timelines_of(spans)
  var candidates = List<Candidate<K>>()
  for key, timeline in timelines { candidates.push(Candidate { key, timeline }) }

  var rows = List<Row<K>>()
  for found in search.matches(candidates, windows, period) {
    for one in found.candidates {
      figures = one.timeline.figures(found.window.period, period)
      rows.push(Row { window: found.window.index, key: one.key, figures })
    }
  }

  Totals { rows, period, timelines }
}

fn timelines_of<K: Key + Copy + Owned>(spans: [Span<K>]) -> Map<K, Timeline> {
  claim every key: K {
    (result.get(key) else Timeline.empty()).is_of(spans_of(spans, key))
  }

  var timelines = Map<K, Timeline>()
  by_key = spans.group_by(span => span.key)
  for key, its_spans in by_key {
    invariant every other: K {
      timelines.has(other) == (by_key.has(other) and not _rest.has(other))
    }

    invariant every other, timeline in timelines { timeline.is_of(spans_of(spans, other)) }

    timelines[key] = timeline_of(its_spans)
  }

  timelines
}

fn timeline_of<K: Key + Copy + Owned>(spans: [Span<K>]) -> Timeline {
  claim result.is_of(spans)

  sorted = spans.sorted_by(span => (span.start.at, span.depth))
  proof moments.order_finds_innermost(spans, sorted)
  Timeline.of(sorted)
}

// The figures for any key in any window, even if the key has no row there, or no span at all.
pub fn Totals.figures(self, key: K, window: Period) -> Figures {
  claim result.fills(window) and @timeline(key).gives(result, window, @period)

  timeline = @timelines.get(key) else return Timeline.empty().figures(window, @period)
  timeline.figures(window, @period)
}

pub spec fn spans_of<K: Key + Copy + Owned>(spans: [Span<K>], key: K) -> [Span<K>] {
  spans.filter(span => span.key == key)
}

spec fn Totals.timeline(self, key: K) -> Timeline { @timelines.get(key) else Timeline.empty() }

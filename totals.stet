// Each key's totals in the caller's windows.

import ./span { Period, Span }
import ./timeline { Figures, Timeline }

pub type Totals<K: Key + Copy + Owned> {
  period: Period,
  // These are in the order of the keys' first spans.
  timelines: Map<K, Timeline>,
}

internal fn Totals.of(spans: [Span<K>], period: Period) -> Totals<K> {
  var timelines = Map<K, Timeline>()
  for key, its_spans in spans.group_by(span => span.key) {
    timelines[key] = Timeline.of(its_spans.sorted_by(span => (span.start.at, span.depth)))
  }

  Totals { period, timelines }
}

// The figures for any key in any window, even if the key has no row there, or no span at all.
pub fn Totals.figures(self, key: K, window: Period) -> Figures {
  timeline = @timelines.get(key) else return Timeline.empty().figures(window, @period)
  timeline.figures(window, @period)
}

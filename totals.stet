// Each key's totals in the caller's windows.

import ./search { Candidate }
import ./span { Period, Span }
import ./timeline { Figures, Timeline }

// One key's totals in one window. `window` is a position in the caller's list of windows.
pub data Row<K: Owned> { window: Size, key: K, figures: Figures }

pub type Totals<K: Key + Copy + Owned> {
  // There's one for each window and key that has any active time, paused time or end. They're in
  // the order of the windows, and then of the keys' first spans.
  pub readonly rows: List<Row<K>>,
  period: Period,
  // These are in the order of the keys' first spans.
  timelines: Map<K, Timeline>,
}

internal fn Totals.of(spans: [Span<K>], period: Period, windows: [Period]) -> Totals<K> {
  var timelines = Map<K, Timeline>()
  for key, its_spans in spans.group_by(span => span.key) {
    timelines[key] = Timeline.of(its_spans.sorted_by(span => (span.start.at, span.depth)))
  }

  var candidates = List<Candidate<K>>()
  for key, timeline in timelines { candidates.push(Candidate { key, timeline }) }

  var rows = List<Row<K>>()
  for found in search.matches(candidates, windows, period) {
    for one in found.candidates {
      figures = one.timeline.figures(found.window.period, period)
      rows.push(Row { window: found.window.index, key: one.key, figures })
    }
  }

  Totals { rows, period, timelines }
}

// The figures for any key in any window, even if the key has no row there, or no span at all.
pub fn Totals.figures(self, key: K, window: Period) -> Figures {
  claim result.fills(window)

  timeline = @timelines.get(key) else return Timeline.empty().figures(window, @period)
  timeline.figures(window, @period)
}

// Each key's totals in the caller's windows.

import ./moments
import ./period { Period }
import ./proofs/maps
import ./search { Candidate, Match }
import ./span { Span }
import ./timeline { Figures, Timeline, figures_follow_spans }

// One key's totals in one window. `window` is a position in the caller's list of windows.
pub data Row<K: Owned> { window: Size, key: K, figures: Figures }

pub type Totals<K: Key + Copy + Owned> {
  // There's one for each window and key that has any active time, paused time or end. They're in
  // the order of the windows, and then of the keys' first spans.
  pub readonly rows: List<Row<K>>,
  period: Period,
  // These are in the order of the keys' first spans.
  timelines: Map<K, Timeline>,
}

internal fn Totals.of(spans: [Span<K>], period: Period, windows: [Period]) -> Totals<K> {
  claim every key: K {
    every window: Period {
      result.figures(key, window).follow(spans_of(spans, key), window, period)
    }
  } by {
    figures_follow_spans(
      result.timeline(key),
      spans_of(spans, key),
      result.figures(key, window),
      window,
      period,
    )
  }

  claim result.has_rows_for(windows)

  timelines = timelines_of(spans)
  Totals { rows: rows_of(timelines, windows, period), period, timelines }
}

fn rows_of<K: Key + Copy + Owned>(
  timelines: Map<K, Timeline>,
  windows: [Period],
  period: Period,
) -> List<Row<K>> {
  claim every row in result { is_right(row, timelines, windows, period) }
  claim every index, window in windows {
    every key, timeline in timelines {
      not timeline.has_run(window, period) or has_row(result, index, key)
    }
  }

  claim are_by_window(result)

  var rows = List<Row<K>>()
  proof maps.keys_are_distinct(timelines)  // Some keys need this, as slow/keys.sh shows.
  matches = search.matches(candidates_of(timelines), windows, period)
  for done, found in matches {
    invariant are_by_window(rows)
      and every row in rows { is_right(row, timelines, windows, period) }
    invariant done == matches.size or every row in rows { row.window < matches[done].window.index }
    invariant every earlier in matches[..done] {
      every one in earlier.candidates { has_row(rows, earlier.window.index, one.key) }
    }

    proof search.filter_keeps_keys_distinct(candidates_of(timelines), found.window.period, period)

    // Without this step, the search is too long for some keys.
    prove every one in found.candidates {
      timelines.get(one.key) is some(timeline)
        and identical(timeline, one.timeline)
        and timeline.figures(windows[found.window.index], period).has_time_or_end()
    }

    add_rows(edit rows, found, period)
  }

  rows
}

fn add_rows<K: Key + Copy + Owned>(edit rows: List<Row<K>>, found: Match<K>, period: Period) {
  claim rows.size == old rows.size + found.candidates.size
    and identical(rows[..old rows.size], old rows)
  claim every i, one in found.candidates {
    row = rows[old rows.size + i]
    row.window == found.window.index
      and row.key == one.key
      and row.figures == one.timeline.figures(found.window.period, period)
  }

  for one in found.candidates {
    figures = one.timeline.figures(found.window.period, period)
    rows.push(Row { window: found.window.index, key: one.key, figures })
  }
}

fn candidates_of<K: Key + Copy + Owned>(timelines: Map<K, Timeline>) -> List<Candidate<K>> {
  claim result.size == timelines.size
  claim every i, entry in timelines.entry_list() {
    identical(result[i].key, entry.key) and identical(result[i].timeline, entry.value)
  }

  var candidates = List<Candidate<K>>()
  for key, timeline in timelines { candidates.push(Candidate { key, timeline }) }

  candidates
}

fn timelines_of<K: Key + Copy + Owned>(spans: [Span<K>]) -> Map<K, Timeline> {
  claim every key: K {
    (result.get(key) else Timeline.empty()).is_of(spans_of(spans, key))
  }

  var timelines = Map<K, Timeline>()
  by_key = spans.group_by(span => span.key)
  proof maps.keys_are_distinct(by_key)  // Some keys need this, as slow/keys.sh shows.
  for key, its_spans in by_key {
    invariant every other: K {
      timelines.has(other) == (by_key.has(other) and not _rest.has(other))
    }

    invariant every other, timeline in timelines { timeline.is_of(spans_of(spans, other)) }

    timelines[key] = timeline_of(its_spans)
  }

  timelines
}

fn timeline_of<K: Key + Copy + Owned>(spans: [Span<K>]) -> Timeline {
  claim result.is_of(spans)

  sorted = spans.sorted_by(span => (span.start.at, span.depth))
  proof moments.order_finds_innermost(spans, sorted)
  Timeline.of(sorted)
}

// The figures for any key in any window, even if the key has no row there, or no span at all.
pub fn Totals.figures(self, key: K, window: Period) -> Figures {
  claim result.fills(window) and @timeline(key).gives(result, window, @period)

  timeline = @timelines.get(key) else return Timeline.empty().figures(window, @period)
  timeline.figures(window, @period)
}

pub spec fn spans_of<K: Key + Copy + Owned>(spans: [Span<K>], key: K) -> [Span<K>] {
  spans.filter(span => span.key == key)
}

spec fn Totals.timeline(self, key: K) -> Timeline { @timelines.get(key) else Timeline.empty() }

// The rows are in the order of the windows, and have the figures that a lookup gives. A window and
// a key have one exactly if those show any active time, paused time or end.
pub spec fn Totals.has_rows_for(self, windows: [Period]) -> Bool {
  are_by_window(@rows)
    and (every row in @rows {
      row.window < windows.size and row.figures == @figures(row.key, windows[row.window])
    })
    and every index, window in windows {
      every key: K {
        has_row(@rows, index, key) == @figures(key, window).has_time_or_end()
      }
    }
}

spec fn has_row<K: Key + Copy + Owned>(rows: [Row<K>], window: Int, key: K) -> Bool {
  any row in rows { row.window == window and row.key == key }
}

// No window has two rows for a key.
spec fn are_by_window<K: Key + Copy + Owned>(rows: [Row<K>]) -> Bool {
  every j, row in rows {
    every i in 0..j {
      rows[i].window < row.window or (rows[i].window == row.window and rows[i].key != row.key)
    }
  }
}

spec fn is_right<K: Key + Copy + Owned>(
  row: Row<K>,
  timelines: Map<K, Timeline>,
  windows: [Period],
  period: Period,
) -> Bool {
  row.window < windows.size
    and timelines.get(row.key) is some(timeline)
    and row.figures == timeline.figures(windows[row.window], period)
    and row.figures.has_time_or_end()
}

// A finished span, and what's true of every one.

part open_span

import ./boundary { Boundary, is_honest }
import ./event { Event, all_between, is_paused_at }
import ./period { Period, all_end_by, are_in_order, covering, tiles, total_length, total_micros }

// One run of a key, from its start to its end.
pub type Span<K: Owned> {
  pub readonly key: K,
  pub readonly start: Boundary,
  pub readonly end: Boundary,
  // How many spans were open around it when it started. It's 0 unless spans are nested.
  pub readonly depth: Size,
  // Between them, these cover the span exactly once. Each is in order, and has no empty stretch.
  pub readonly active: List<Period>,
  pub readonly paused: List<Period>,
  // The events that it used, in order of time.
  pub readonly events: List<Event>,
  // The index of the first of those, which orders spans that start together. It's repeated here
  // since the sort is slower if it has to look into each span's list.
  internal readonly first_index: Size,
  // A span's `last_used` is the time of the latest event that it or a span nested in it used, which
  // shows that it lasted until then. This says that the log left the span open, and that its end is
  // at that very time. An event from another pairing never counts.
  internal readonly is_left_open_at_last_used: Bool,
}
  claim @start.at <= @end.at
  claim tiles(@active, @paused, @start.at, @end.at)
  claim not @events.is_empty() and all_between(@events, @start.at, @end.at)
  claim is_honest(@start, @events[0], :start)
  claim is_honest(@end, @events[@events.size - 1], :stop)
  claim not @is_left_open_at_last_used or @end.basis is :period_edge | :last_event
  // It's paused from each pause to the next resume, and active for the rest of its time.
  claim every now: Moment {
    covering(@paused, now) == Int(@start.at <= now < @end.at and is_paused_at(@events, now))
  }
  claim every now: Moment {
    covering(@active, now) == Int(@start.at <= now < @end.at and not is_paused_at(@events, now))
  }
  claim are_in_order(@active) and are_in_order(@paused)
  claim all_end_by(@active, @end.at) and all_end_by(@paused, @end.at)

pub Span is Equal

pub fn Span.length(self) -> Duration { @end.at - @start.at }

pub fn Span.active_time(self) -> Duration {
  claim result.micros() == total_micros(@active)
  claim result + @paused_time() == @length()

  total_length(@active)
}

pub fn Span.paused_time(self) -> Duration {
  claim result.micros() == total_micros(@paused)

  total_length(@paused)
}

// Every span has an event, so neither `else` below is ever taken. They're there because an index
// would be a guard that importers can't prove.
internal fn Span.first_own_event_at(self) -> Moment { @events.first()?.at else @end.at }

internal fn Span.last_own_event_at(self) -> Moment { @events.last()?.at else @start.at }

pub spec fn Span.is_within(self, period: Period) -> Bool {
  period.from <= @start.at and @end.at <= period.to
}

// A finished span and its parts, and the open span that becomes one.

import ./boundary { Boundary, is_honest }
import ./event { Event, all_between, is_paused_at }
import ./period { Period, are_in_order, covering, tiles, total_length, total_micros }

// One run of a key, from its start to its end.
pub type Span<K: Owned> {
  pub readonly key: K,
  pub readonly start: Boundary,
  pub readonly end: Boundary,
  // How many spans were open around it when it started. It's 0 unless spans are nested.
  pub readonly depth: Size,
  // Between them, these cover the span exactly once. Each is in order, and has no empty stretch.
  pub readonly active: List<Period>,
  pub readonly paused: List<Period>,
  // The events that it used, in order of time.
  pub readonly events: List<Event>,
  // The index of the first of those, which orders spans that start together.
  internal readonly first_index: Size,
  // A span's `last_used` is the time of the latest event that it or a span nested in it used, which
  // shows that it lasted until then. This says that the log left the span open, and that its end is
  // at that very time. An event from another pairing never counts.
  internal readonly is_left_open_at_last_used: Bool,
}
  claim @start.at <= @end.at
  claim tiles(@active, @paused, @start.at, @end.at)
  claim not @events.is_empty() and all_between(@events, @start.at, @end.at)
  claim is_honest(@start, @events[0], :start)
  claim is_honest(@end, @events[@events.size - 1], :stop)
  claim not @is_left_open_at_last_used or @end.basis is :period_edge | :last_event
  // It's paused from each pause to the next resume, and active for the rest of its time.
  claim every now: Moment {
    covering(@paused, now) == Int(@start.at <= now < @end.at and is_paused_at(@events, now))
  }
  claim every now: Moment {
    covering(@active, now) == Int(@start.at <= now < @end.at and not is_paused_at(@events, now))
  }
  claim are_in_order(@active, @end.at) and are_in_order(@paused, @end.at)

pub Span is Equal

pub fn Span.length(self) -> Duration { @end.at - @start.at }

pub fn Span.active_time(self) -> Duration {
  claim result.micros() == total_micros(@active)
  claim result + @paused_time() == @length()

  total_length(@active)
}

pub fn Span.paused_time(self) -> Duration {
  claim result.micros() == total_micros(@paused)

  total_length(@paused)
}

// Its time before this is inferred. Every span has an event, but an index here would be a guard
// that importers can't prove, so these two also say that a span without any would all be inferred.
internal fn Span.first_own_event_at(self) -> Moment { @events.first()?.at else @end.at }

// Its time after this is inferred, unless a nested span has a later event.
internal fn Span.last_own_event_at(self) -> Moment { @events.last()?.at else @start.at }

// Whether an allowance put its start before its first event. If so, it follows any others that
// start then, since one of its own key may have ended there without taking any time.
internal fn Span.reaches_back(self) -> Bool {
  @start.basis == :assumed and @start.at < @first_own_event_at()
}

// Whether a later span of its key that starts at `at` is nested in it. Depths can't tell, since the
// span that the later one was in may have been dropped. Nor can times, at its very end, since the
// later one may have followed a timeout or a restart, or be from the next day's pairing.
internal fn Span.takes_in(self, at: Moment) -> Bool {
  at < @end.at or (at == @end.at and @is_left_open_at_last_used)
}

// A span whose end isn't known yet.
//
// Its methods are internal. If a `pub` function has a `proved require`, each program that imports
// the package has to prove that again, and with it most of the package's lemmas.
pub type OpenSpan {
  pub readonly start: Boundary,
  pub readonly events: List<Event>,
  first_index: Size,
  // The finished stretches, which reach up to `since`. The current one began there.
  active: List<Period> = [],
  paused: List<Period> = [],
  since: Moment,
  pub readonly is_paused: Bool = false,
}
  claim @start.at <= @since
  claim tiles(@active, @paused, @start.at, @since)
  claim every event in @events { @start.at <= event.at and event.role != :stop }
  claim if @events.is_empty() {
    not @start.is_observed()
  } else {
    is_honest(@start, @events[0], :start)
  }
  claim are_in_order(@active, @since) and are_in_order(@paused, @since)
  claim if @events.is_empty() {
    every now: Moment {
      covering(@paused, now) == Int(@is_paused and @start.at <= now < @since)
    }
  } else {
    every now: Moment {
      if now < @since {
        covering(@paused, now) == Int(@start.at <= now and is_paused_at(@events, now))
      } else {
        is_paused_at(@events, now) == @is_paused
      }
    }
  }

internal fn OpenSpan.started_by(event: Event) -> OpenSpan {
  proved require event.role == :start

  OpenSpan {
    start: Boundary { at: event.at, basis: :observed },
    events: [event],
    first_index: event.index,
    since: event.at,
  }
}

// A span whose start isn't in the log. It has yet to use `first`, the event that shows it.
internal fn OpenSpan.with_lost_start(start: Boundary, first: Event) -> OpenSpan {
  proved require not start.is_observed()

  OpenSpan {
    start,
    events: [],
    first_index: first.index,
    since: start.at,
    is_paused: first.role == :resume,
  }
}

internal fn OpenSpan.repeat(edit self, start: Event) {
  proved require start.role == :start and not @events.is_empty() and @is_up_to(start.at)

  @events.push(start)
}

// Pauses an active span, or resumes a paused one.
internal fn OpenSpan.toggle(edit self, event: Event) {
  proved require event.role == if @is_paused { :resume } else { :pause }
  proved require @is_up_to(event.at)

  @finish_stretch(event.at)
  @is_paused = not @is_paused
  @events.push(event)
}

internal fn OpenSpan.stopped_by<K: Owned>(
  take self,
  take key: K,
  depth: Size,
  stop: Event,
) -> Span<K> {
  proved require stop.role == :stop and @is_up_to(stop.at)
  proved require not (@events.is_empty() and @is_paused)

  @finish_stretch(stop.at)
  end = Boundary { at: stop.at, basis: :observed }
  Span {
    key,
    start: @start,
    end,
    depth,
    active: @active,
    paused: @paused,
    events: @events + [stop],
    first_index: @first_index,
    is_left_open_at_last_used: false,
  }
}

internal fn OpenSpan.ended<K: Owned>(
  take self,
  take key: K,
  depth: Size,
  end: Boundary,
  last_used: Moment,
) -> Span<K> {
  proved require not end.is_observed() and not @events.is_empty() and @is_up_to(end.at)

  @finish_stretch(end.at)
  Span {
    key,
    start: @start,
    end,
    depth,
    active: @active,
    paused: @paused,
    events: @events,
    first_index: @first_index,
    is_left_open_at_last_used: end.basis is :period_edge | :last_event and last_used == end.at,
  }
}

fn OpenSpan.finish_stretch(edit self, at: Moment) {
  proved require @since <= at

  if @since < at {
    stretch = Period { from: @since, to: at }
    if @is_paused { @paused.push(stretch) } else { @active.push(stretch) }
    @since = at
  }
}

pub spec fn Span.is_within(self, period: Period) -> Bool {
  period.from <= @start.at and @end.at <= period.to
}

// Nothing that the span has recorded is later than `now`.
pub spec fn OpenSpan.is_up_to(self, now: Moment) -> Bool {
  @since <= now and every event in @events { event.at <= now }
}

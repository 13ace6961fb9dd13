// How a span is built. This is a part of span.stet, since no other module may make a Span.
part of span

// A span whose end isn't known yet.
//
// Its methods are internal. If a `pub` function has a `proved require`, each program that imports
// the package has to prove that again, and with it most of the package's lemmas.
pub type OpenSpan {
  pub readonly start: Boundary,
  pub readonly events: List<Event>,
  // This is kept for the Span, since `events[0]` would be a guard that importers can't prove.
  first_index: Size,
  // The finished stretches, which reach up to `since`. The current one began there.
  active: List<Period> = [],
  paused: List<Period> = [],
  since: Moment,
  pub readonly is_paused: Bool = false,
}
  claim @start.at <= @since
  claim tiles(@active, @paused, @start.at, @since)
  claim every event in @events { @start.at <= event.at and event.role != :stop }
  claim if @events.is_empty() {
    not @start.is_observed()
  } else {
    is_honest(@start, @events[0], :start)
  }
  claim are_in_order(@active) and are_in_order(@paused)
  claim all_end_by(@active, @since) and all_end_by(@paused, @since)
  claim if @events.is_empty() {
    every now: Moment {
      covering(@paused, now) == Int(@is_paused and @start.at <= now < @since)
    }
  } else {
    every now: Moment {
      if now < @since {
        covering(@paused, now) == Int(@start.at <= now and is_paused_at(@events, now))
      } else {
        is_paused_at(@events, now) == @is_paused
      }
    }
  }

internal fn OpenSpan.started_by(event: Event) -> OpenSpan {
  proved require event.role == :start

  OpenSpan {
    start: Boundary { at: event.at, basis: :observed },
    events: [event],
    first_index: event.index,
    since: event.at,
  }
}

// A span whose start isn't in the log. It has yet to use `first`, the event that shows it.
internal fn OpenSpan.with_lost_start(start: Boundary, first: Event) -> OpenSpan {
  proved require not start.is_observed()

  OpenSpan {
    start,
    events: [],
    first_index: first.index,
    since: start.at,
    is_paused: first.role == :resume,
  }
}

internal fn OpenSpan.repeat(edit self, start: Event) {
  proved require start.role == :start and not @events.is_empty() and @is_up_to(start.at)

  @events.push(start)
}

// Pauses an active span, or resumes a paused one.
internal fn OpenSpan.toggle(edit self, event: Event) {
  proved require event.role == if @is_paused { :resume } else { :pause }
  proved require @is_up_to(event.at)

  @finish_stretch(event.at)
  @is_paused = not @is_paused
  @events.push(event)
}

internal fn OpenSpan.stopped_by<K: Owned>(
  take self,
  take key: K,
  depth: Size,
  stop: Event,
) -> Span<K> {
  proved require stop.role == :stop and @is_up_to(stop.at)
  proved require not (@events.is_empty() and @is_paused)

  @ended(key, depth, Boundary { at: stop.at, basis: :observed }, last_used: stop.at, stop: stop)
}

// An end that was observed has a `stop`, and one that was inferred has none. Without `inline`,
// pairing is up to a tenth slower.
internal inline fn OpenSpan.ended<K: Owned>(
  take self,
  take key: K,
  depth: Size,
  end: Boundary,
  last_used: Moment,
  stop: Event? = none,
) -> Span<K> {
  proved require @is_up_to(end.at) and end.is_observed() == (stop is not none)
  proved require if stop is some(event) {
    event.role == :stop and event.at == end.at and not (@events.is_empty() and @is_paused)
  } else {
    not @events.is_empty()
  }

  @finish_stretch(end.at)
  Span {
    key,
    start: @start,
    end,
    depth,
    active: @active,
    paused: @paused,
    events: if stop is some(event) { @events + [event] } else { @events },
    first_index: @first_index,
    is_left_open_at_last_used: end.basis is :period_edge | :last_event and last_used == end.at,
  }
}

fn OpenSpan.finish_stretch(edit self, at: Moment) {
  proved require @since <= at

  if @since < at {
    stretch = Period { from: @since, to: at }
    if @is_paused { @paused.push(stretch) } else { @active.push(stretch) }
    @since = at
  }
}

// Nothing that the span has recorded is later than `now`.
pub spec fn OpenSpan.is_up_to(self, now: Moment) -> Bool {
  @since <= now and every event in @events { event.at <= now }
}

// A finished span and its parts, and the open span that becomes one.

// A stretch of time.
pub data Period { from: Moment, to: Moment } where from <= to

// For times that come from outside. Returns none if `to` is before `from`.
pub fn Period.between(from: Moment, to: Moment) -> Period? {
  if from <= to { Period { from, to } } else { none }
}

pub fn Period.length(self) -> Duration { @to - @from }

// What an event says that its key did.
pub type Role = start | pause | resume | stop

// One of the caller's events. `index` is its position in the list that they passed.
pub data Event { index: Size, at: Moment, role: Role }

// How the time of a span's start or end is known. All but the first are inferred.
pub type Basis =
  | observed     // The log has the start or the stop.
  | restart      // The key started again, with no stop before that.
  | timeout      // One of the policy's timeouts ran out.
  | period_edge  // The span was open at the edge of the period that was observed.
  | last_event   // The span never stopped, and this is the last that was seen of its key.

// The start or the end of a span.
pub data Boundary { at: Moment, basis: Basis }

pub fn Boundary.is_observed(self) -> Bool { @basis == :observed }

// One run of a key, from its start to its end.
pub type Span<K: Owned> {
  pub readonly key: K,
  pub readonly start: Boundary,
  pub readonly end: Boundary,
  // How many spans were open around it when it started. It's 0 unless spans are nested.
  pub readonly depth: Size,
  // Between them, these cover the span exactly once. Each is in order, and has no empty stretch.
  pub readonly active: List<Period>,
  pub readonly paused: List<Period>,
  // The events that it used, in order of time.
  pub readonly events: List<Event>,
}

pub fn Span.length(self) -> Duration { @end.at - @start.at }

pub fn Span.active_time(self) -> Duration { @active.sum(stretch => stretch.length()) }

pub fn Span.paused_time(self) -> Duration { @paused.sum(stretch => stretch.length()) }

// A span whose end isn't known yet.
pub type OpenSpan {
  pub readonly start: Boundary,
  pub readonly events: List<Event>,
  // The finished stretches, which reach up to `since`. The current one began there.
  active: List<Period> = [],
  paused: List<Period> = [],
  since: Moment,
  pub readonly is_paused: Bool = false,
}

pub fn OpenSpan.started_by(event: Event) -> OpenSpan {
  OpenSpan { start: Boundary { at: event.at, basis: :observed }, events: [event], since: event.at }
}

// A span that was already open when the period began, at `from`.
pub fn OpenSpan.presumed(from: Moment, is_paused: Bool) -> OpenSpan {
  OpenSpan { start: Boundary { at: from, basis: :period_edge }, events: [], since: from, is_paused }
}

pub fn OpenSpan.repeat(edit self, start: Event) { @events.push(start) }

// Pauses an active span, or resumes a paused one.
pub fn OpenSpan.toggle(edit self, event: Event) {
  @finish_stretch(event.at)
  @is_paused = not @is_paused
  @events.push(event)
}

pub fn OpenSpan.stopped_by<K: Owned>(take self, take key: K, depth: Size, stop: Event) -> Span<K> {
  @events.push(stop)
  @ended(key, depth, Boundary { at: stop.at, basis: :observed })
}

pub fn OpenSpan.ended<K: Owned>(take self, take key: K, depth: Size, end: Boundary) -> Span<K> {
  @finish_stretch(end.at)
  Span { key, start: @start, end, depth, active: @active, paused: @paused, events: @events }
}

fn OpenSpan.finish_stretch(edit self, at: Moment) {
  if at == @since { return }
  stretch = Period { from: @since, to: at }
  if @is_paused { @paused.push(stretch) } else { @active.push(stretch) }
  @since = at
}

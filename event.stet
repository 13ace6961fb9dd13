// An event, and the terms that claims use for a list of them.

// What an event says that its key did.
pub type Role = start | pause | resume | stop

// One of the caller's events. `index` is its position in the list that they passed.
pub data Event { index: Size, at: Moment, role: Role }

// The order in which a key's events are taken: by time, and then as they were given.
pub spec fn Event.precedes(self, other: Event) -> Bool {
  @at < other.at or (@at == other.at and @index < other.index)
}

pub spec fn are_in_sequence(events: [Event]) -> Bool {
  every j, event in events {
    every i in 0..j { events[i].precedes(event) }
  }
}

pub spec fn all_between(events: [Event], from: Moment, to: Moment) -> Bool {
  every event in events { from <= event.at <= to }
}

// The latest pause or resume by `now` decides. Until there's one, a span is active, unless its
// first event is a resume.
pub spec fn is_paused_at(events: [Event], now: Moment) -> Bool {
  if events.last_where(event => event.at <= now and event.role is :pause | :resume)
      is some(latest) {
    latest.role == :pause
  } else {
    events.first()?.role == :resume
  }
}

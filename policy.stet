// The caller's choices for what a log leaves unclear.

// What a start means when its key already has an open span.
pub type SecondStart =
  | restart  // The open span ends there, and a new one begins.
  | nest     // A new span begins inside the open one, and gets the key's events until it stops.
  | repeat   // It says again what was known. The open span uses it, and is otherwise unchanged.

// What a stop means when its key has no open span. It goes for a pause and a resume too.
pub type OrphanedStop =
  | anomaly
  // If it's the key's first event in the period, its span was already open when the period began.
  // A later one is an anomaly, since by then the key is known to have stopped.
  | from_period_start
  // Its span is assumed to have begun this long before it, as often as that's needed. That's cut
  // short at the period's start, at the end of the key's previous span, and to either timeout.
  | allowance(Allowance)

pub type Allowance = Duration where it > 0s

// What becomes of a span that's still open when the period ends.
pub type StillOpen =
  | until_period_end
  | until_last_event  // It ends at the last event that any span of its key used.
  | anomaly           // There's no span, and each of its events is an anomaly.

// For no timeout, write none. Zero is ruled out, since it's often taken to mean that.
pub type Timeout = Duration where it > 0s

pub data Policy {
  // These have no defaults, since each changes the totals, and no choice suits every log.
  second_start: SecondStart,
  orphaned_stop: OrphanedStop,
  still_open: StillOpen,
  // A span ends when either timeout runs out, along with any that are nested in it. This one counts
  // from its start. A start at that very moment is too late to repeat or nest, and begins a new
  // span.
  max_length: Timeout? = none,
  // This one counts from the last event that any span of its key used.
  max_silence: Timeout? = none,
}

// When a span times out, or none if that isn't by `limit`.
internal fn Policy.deadline(self, started: Moment, last_used: Moment, limit: Moment) -> Moment? {
  by_length = runs_out(@max_length, started, limit)
  runs_out(@max_silence, last_used, by_length else limit) else by_length
}

// The earliest that a span can have begun and not have timed out before its first event, at
// `first`, if it began no more than `allowance` before that.
internal fn Policy.reach_back(self, first: Moment, allowance: Allowance) -> Moment {
  first - min(allowance, min(@max_length else allowance, @max_silence else allowance))
}

fn runs_out(timeout: Timeout?, from: Moment, limit: Moment) -> Moment? {
  // This subtracts first, because a sum past the last Moment would be clamped, and seem to be in
  // time.
  if timeout is some(wait) and wait <= limit - from { from + wait } else { none }
}

pub spec fn Policy.allows_length(self, from: Moment, to: Moment) -> Bool {
  if @max_length is some(longest) { to - from <= longest } else { true }
}

pub spec fn Policy.allows_silence(self, from: Moment, to: Moment) -> Bool {
  if @max_silence is some(longest) { to - from <= longest } else { true }
}

// `max_length` hasn't run out by `now`.
pub spec fn Policy.has_length_left(self, started: Moment, now: Moment) -> Bool {
  if @max_length is some(longest) { now - started < longest } else { true }
}

// Neither timeout has run out by `now`.
pub spec fn Policy.is_running_at(self, started: Moment, last_used: Moment, now: Moment) -> Bool {
  @has_length_left(started, now)
    and if @max_silence is some(longest) { now - last_used < longest } else { true }
}

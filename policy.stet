// The caller's choices for what a log leaves unclear.

// What a start means when its key already has an open span.
pub type SecondStart =
  | restart  // The open span ends there, and a new one begins.
  | nest     // A new span begins inside the open one, and gets the key's events until it stops.
  | repeat   // It says again what was known. The open span uses it, and is otherwise unchanged.

// What a stop means when its key has no open span. It goes for a pause and a resume too.
pub type OrphanedStop =
  | anomaly
  // If it's the key's first event in the period, its span was already open when the period began.
  // A later one is an anomaly, since by then the key is known to have stopped.
  | from_period_start

// What becomes of a span that's still open when the period ends.
pub type StillOpen =
  | until_period_end
  | until_last_event  // It ends at the last event that any span of its key used.
  | anomaly           // There's no span, and each of its events is an anomaly.

// These have no defaults, since each changes the totals, and no choice suits every log.
pub data Policy { second_start: SecondStart, orphaned_stop: OrphanedStop, still_open: StillOpen }

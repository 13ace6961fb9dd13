// The caller's choices for what a log leaves unclear.

// What a start means when its key already has an open span.
pub type SecondStart =
  | restart  // The open span ends there, and a new one begins.
  | nest     // A new span begins inside the open one, and gets the key's events until it stops.
  | repeat   // It says again what was known. The open span uses it, and is otherwise unchanged.

// These have no defaults, since each changes the totals, and no choice suits every log.
pub data Policy { second_start: SecondStart }

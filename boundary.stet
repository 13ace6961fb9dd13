// Where a span starts or ends, and how that's known.

import ./event { Event, Role }

// How the time of a span's start or end is known. All but the first are inferred.
pub type Basis =
  | observed     // The log has the start or the stop.
  | restart      // The key started again, with no stop before that.
  | timeout      // One of the policy's timeouts ran out.
  | period_edge  // The span was open at the edge of the period that was observed.
  | last_event   // The span never stopped, and this is the last that was seen of its key.
  | assumed      // The log has no start, so the span was given the policy's allowance.

// The start or the end of a span.
pub data Boundary { at: Moment, basis: Basis }

pub fn Boundary.is_observed(self) -> Bool { @basis == :observed }

// A boundary is marked as observed exactly if the span's event at that end has the role for it, and
// then it has that event's time.
pub spec fn is_honest(boundary: Boundary, event: Event, role: Role) -> Bool {
  if boundary.basis == :observed {
    event.role == role and event.at == boundary.at
  } else {
    event.role != role
  }
}
